// The routes that play a match, and the job that scores its nights.
import json { Json }
import server/http { Request, Response, SignedIn }
import server/jobs
import server/saved_state { Tx }
import server/verbs { Verbs }
import ./access
import ./game/faults { Faults }
import ./game/parcels { Row }
import ./game/steps { Steps }
import ./matches { Paging }
import ./state { State, database }
import ./views { DebriefView, MistakesView, NightsView, PreviewView, TableView }

pub fn add_routes(edit router: http.Router<Text>) {
  router.read("GET /matches/:id/sample", sample)
  router.read("GET /matches/:id/nights", nights)
  router.read("GET /matches/:id/nights/:n/debrief", debrief)
  router.read("GET /matches/:id/nights/:n/mistakes", mistakes)

  // allow(mass-assignment): every field of a fault is the spoiler's to choose.
  router.write("POST /matches/:id/faults", spoil)

  // allow(mass-assignment): every field of a step is the cleaner's to choose.
  router.write("PUT /matches/:id/steps", submit_steps)

  // This saves nothing, but as a `read`, its body's type runs the two-worlds test out of memory.
  // allow(mass-assignment): these steps aren't saved.
  router.write("POST /matches/:id/preview", preview)

  router.background(
    () => jobs.when_due(database, state => state.matches.times(it => it.night), play_night)
  )
}

fn sample_rows(player: Str, id: Str) -> List<Row> {
  game = access.own_match(database.state(), database.members(), player, id)
  game.sample_for(player) catch refusal { fail access.explained(refusal) }
}

fn sample(caller: SignedIn<Text>, id: Str) -> TableView {
  views.table_view(sample_rows(caller.id, id))
}

fn nights(caller: SignedIn<Text>, id: Str) -> NightsView {
  views.nights_view(access.own_match(database.state(), database.members(), caller.id, id))
}

// These two play the night again, on another thread and outside any change, so no move waits.
fn debrief(caller: SignedIn<Text>, request: Request, id: Str, n: Int) -> DebriefView {
  game = access.own_match(database.state(), database.members(), caller.id, id)
  request.compute(() => {
    views.debrief_view(game.debrief_for(caller.id, n) catch refusal {
      fail access.explained(refusal)
    })
  })
}

fn mistakes(
  caller: SignedIn<Text>,
  request: Request,
  id: Str,
  n: Int,
  paging: Paging,
) -> MistakesView {
  game = access.own_match(database.state(), database.members(), caller.id, id)
  request.compute(() => {
    found = game.mistakes_for(caller.id, n) catch refusal { fail access.explained(refusal) }
    views.mistakes_view(found, paging.from, paging.limit)
  })
}

data NewFaults is Json { faults: Faults }

fn spoil(caller: SignedIn<Text>, request: Request, id: Str, new: NewFaults) -> Response {
  database.write(request, caller, (state, tx) => {
    spoiled = access.make_move(
      edit state,
      tx.members,
      tx.user_id,
      id,
      game => game.spoil(tx.user_id, new.faults, tx.now),
    )
    http.json_of(200, views.match_view(id, spoiled, tx.user_id, tx.members))
  })
}

data NewSteps is Json { steps: Steps }

fn submit_steps(caller: SignedIn<Text>, request: Request, id: Str, new: NewSteps) -> Response {
  database.write(request, caller, (state, tx) => {
    submitted = access.make_move(
      edit state,
      tx.members,
      tx.user_id,
      id,
      game => game.submit_steps(tx.user_id, new.steps, tx.now),
    )
    http.json_of(200, views.match_view(id, submitted, tx.user_id, tx.members))
  })
}

// This gives no score, since a cleaner could use one to find the sample's clean values.
fn preview(caller: SignedIn<Text>, id: Str, new: NewSteps) -> PreviewView {
  views.preview_view(steps.run(new.steps, sample_rows(caller.id, id)))
}

fn play_night(edit state: State, edit tx: Tx, id: Str) {
  is_found = state.matches.update(id, game => game.play_due_night(tx.now))
  if not is_found { panic("a match that's due is there") }
}
