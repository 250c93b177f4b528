// The routes that play a match, and the job that scores its nights.
import json { Json }
import server/http { Request, Response, SignedIn }
import server/jobs
import server/saved_state { Tx }
import server/verbs { Verbs }
import ./access
import ./duel { Match, Refusal }
import ./game/faults { Faults }
import ./game/parcels { Row }
import ./game/steps { Steps }
import ./paging { Paging }
import ./refusals
import ./state { State, database }
import ./views { DebriefView, MistakesView, NightsView, PreviewView, TableView }

pub fn add_routes(edit router: http.Router<Text>) {
  router.read("GET /matches/:id/sample", sample)
  router.read("GET /matches/:id/nights", nights)
  router.read("GET /matches/:id/nights/:n/debrief", debrief)
  router.read("GET /matches/:id/nights/:n/mistakes", mistakes)
  router.write("POST /matches/:id/accept", accept)

  // allow(mass-assignment): every field of a fault is the spoiler's to choose.
  router.write("POST /matches/:id/faults", spoil)

  // allow(mass-assignment): every field of a step is the cleaner's to choose.
  router.write("PUT /matches/:id/steps", submit_steps)

  // This saves nothing, but as a `read`, its body's type runs the two-worlds test out of memory.
  // allow(mass-assignment): these steps aren't saved.
  router.write("POST /matches/:id/preview", preview)

  router.background(
    () => jobs.when_due(database, state => state.matches.times(it => it.night), play_night)
  )
}

fn sample_rows(caller: SignedIn<Text>, id: Str) -> List<Row> {
  game = access.saved_match(caller, id)
  refusals.explaining(() => game.sample_for(caller.id))
}

fn sample(caller: SignedIn<Text>, id: Str) -> TableView {
  views.table_view(sample_rows(caller, id))
}

fn nights(caller: SignedIn<Text>, id: Str) -> NightsView {
  views.nights_view(access.saved_match(caller, id))
}

// These two play the night again, on another thread and outside any change, so no move waits.
fn debrief(caller: SignedIn<Text>, request: Request, id: Str, n: Int) -> DebriefView {
  game = access.saved_match(caller, id)
  request.compute(
    () => views.debrief_view(refusals.explaining(() => game.debrief_for(caller.id, n)))
  )
}

fn mistakes(
  caller: SignedIn<Text>,
  request: Request,
  id: Str,
  n: Int,
  paging: Paging,
) -> MistakesView {
  game = access.saved_match(caller, id)
  request.compute(() => {
    found = refusals.explaining(() => game.mistakes_for(caller.id, n))
    views.mistakes_view(found, paging.from, paging.limit)
  })
}

// Makes a move in one of the caller's matches, saves it, and replies with the match as it now is.
// `move` is given the match, the player and the time.
fn make_move(
  caller: SignedIn<Text>,
  request: Request,
  id: Str,
  move: fn(edit Match, Str, Moment) fails Refusal,
) -> Response {
  database.write(request, caller, (state, tx) => {
    var game = access.own_match(state, tx.members, tx.user_id, id)
    refusals.explaining(() => move(edit game, tx.user_id, tx.now))
    state.matches.put(id, game)
    http.json_of(200, views.match_view(id, game, tx.user_id, tx.members))
  })
}

fn accept(caller: SignedIn<Text>, request: Request, id: Str) -> Response {
  make_move(caller, request, id, (game, player, _) => game.accept(player))
}

data NewFaults is Json { faults: Faults }

fn spoil(caller: SignedIn<Text>, request: Request, id: Str, new: NewFaults) -> Response {
  make_move(caller, request, id, (game, player, now) => game.spoil(player, new.faults, now))
}

data NewSteps is Json { steps: Steps }

fn submit_steps(caller: SignedIn<Text>, request: Request, id: Str, new: NewSteps) -> Response {
  make_move(caller, request, id, (game, player, now) => game.submit_steps(player, new.steps, now))
}

// This gives no score, since a cleaner could use one to find the sample's clean values.
fn preview(caller: SignedIn<Text>, id: Str, new: NewSteps) -> PreviewView {
  views.preview_view(steps.run(new.steps, sample_rows(caller, id)))
}

fn play_night(edit state: State, edit tx: Tx, id: Str) {
  is_found = state.matches.update(id, game => game.play_due_night(tx.now))
  if not is_found { panic("a match that's due is there") }
}
