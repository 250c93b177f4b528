// The routes that arrange matches.
import error
import json { Json }
import server/http { Created, Reply, Request, Response, SignedIn }
import server/verbs { Verbs }
import ./duel { Match }
import ./state { database }
import ./views

pub fn add_routes(edit router: http.Router<Text>) { router.write("POST /matches", challenge) }

data Challenge is Json { opponent: Text }

fn challenge(caller: SignedIn<Text>, request: Request, wanted: Challenge) -> Response {
  database.write(request, caller, (state, tx) => {
    opponent = tx.members.by_name(wanted.opponent)
      else fail error.new(422, "nobody has that name", code: "unknown_opponent")

    if opponent.id == tx.user_id {
      fail error.new(422, "you can't play against yourself", code: "own_name")
    }

    if state.latest_match_between(tx.user_id, opponent.id) is not none {
      fail error.conflict("you two already have a match", code: "match_open")
    }

    (id, game) = (tx.new_id(), Match(tx.user_id, opponent.id))
    state.matches.insert(id, game)
    Created(views.match_view(id, game, tx.members)).respond()
  })
}
