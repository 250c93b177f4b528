// How a route gets at a match: only as one of its two players.
import error
import server/members { Members }
import ./duel { Match, Refusal }
import ./game/referee { Objection, budget }
import ./state { State }

// Someone else's match gets 404, as if it didn't exist.
pub fn own_match(state: State, people: Members, player: Str, id: Str) -> Match {
  claim if succeeds { result.spoiler == player or result.cleaner == player }
  claim if succeeds and not result.has_begun() {
    people.get(result.spoiler) is not none and people.get(result.cleaner) is not none
  }

  game = error.found(state.matches.get(id))
  if game.role_of(player) is none or is_withdrawn(game, people) { fail error.not_found() }
  game
}

// Leaving withdraws a match at once, though `State.remove_member` only removes it a moment later.
pub fn is_withdrawn(game: Match, people: Members) -> Bool {
  is_deserted = people.get(game.spoiler) is none or people.get(game.cleaner) is none
  is_deserted and not game.has_begun()
}

// Makes a move in one of the player's matches, saves it, and returns the match as it now is.
pub fn make_move(
  edit state: State,
  people: Members,
  player: Str,
  id: Str,
  move: fn(edit Match) fails Refusal,
) -> Match {
  var game = own_match(state, people, player, id)
  move(edit game) catch refusal { fail explained(refusal) }
  state.matches.put(id, game)
  game
}

pub fn explained(refusal: Refusal) -> error.Error {
  match refusal {
    :not_your_move => error.forbidden("that's for your opponent to do", code: "not_your_move")
    :wrong_phase(phase) => error.conflict("the match's phase is {phase}", code: "wrong_phase")
    :unfair(objection) => explained_objection(objection)
    :no_such_night => error.not_found()
    :no_debrief => error.conflict("that night's steps weren't kept", code: "no_debrief")
  }
}

fn explained_objection(objection: Objection) -> error.Error {
  match objection {
    :no_faults => error.new(422, "at least one fault is needed", code: "no_faults")
    :wrong_column(place) =>
      error.new(422, "faults[{place}] doesn't suit that column", code: "wrong_column")
    :over_budget(cost) =>
      error.new(422, "the faults cost {cost}, and the budget is {budget}", code: "over_budget")
    :shifted_twice(place) => error.new(
      422,
      "faults[{place}] could shift the same parcel as an earlier fault",
      code: "shifted_twice",
    )
    :no_trace(place) =>
      error.new(422, "faults[{place}] leaves no trace in the sample", code: "no_trace")
  }
}
