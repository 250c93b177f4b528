// How a route gets at a match: only as one of its two players.
import error
import server/http { SignedIn }
import server/members { Members }
import ./duel { Match }
import ./state { State, database }

// Someone else's match gets 404, as if it didn't exist.
pub fn own_match(state: State, people: Members, player: Str, id: Str) -> Match {
  claim if succeeds { result.spoiler == player or result.cleaner == player }
  claim if succeeds and not result.has_begun() {
    people.get(result.spoiler) is not none and people.get(result.cleaner) is not none
  }

  game = error.found(state.matches.get(id))
  if game.role_of(player) is none or is_withdrawn(game, people) { fail error.not_found() }
  game
}

// The caller's match as it was last saved, for a route that changes nothing.
pub fn saved_match(caller: SignedIn<Text>, id: Str) -> Match {
  own_match(database.state(), database.members(), caller.id, id)
}

// Leaving withdraws a match at once, though `State.remove_member` only removes it a moment later.
pub fn is_withdrawn(game: Match, people: Members) -> Bool {
  is_deserted = people.get(game.spoiler) is none or people.get(game.cleaner) is none
  is_deserted and not game.has_begun()
}
