// The routes that play a match.
import json { Json }
import server/http { Request, Response, SignedIn }
import server/verbs { Verbs }
import ./access
import ./game/faults { Faults }
import ./state { database }
import ./views { TableView }

pub fn add_routes(edit router: http.Router<Text>) {
  router.read("GET /matches/:id/sample", sample)

  // allow(mass-assignment): every field of a fault is the spoiler's to choose.
  router.write("POST /matches/:id/faults", spoil)
}

fn sample(caller: SignedIn<Text>, id: Str) -> TableView {
  game = access.own_match(database.state(), caller.id, id)
  rows = game.sample_for(caller.id) catch refusal { fail access.explained(refusal) }
  views.table_view(rows)
}

data NewFaults is Json { faults: Faults }

fn spoil(caller: SignedIn<Text>, request: Request, id: Str, new: NewFaults) -> Response {
  database.write(request, caller, (state, tx) => {
    spoiled =
      access.make_move(edit state, tx.user_id, id, game => game.spoil(tx.user_id, new.faults))
    http.json_of(200, views.match_view(id, spoiled, tx.user_id, tx.members))
  })
}
