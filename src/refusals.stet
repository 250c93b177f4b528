// What a player is told when a match refuses them.
import error
import ./duel { Refusal }
import ./game/referee { Objection, budget }

// Asks something of a match. If that's refused, this fails with the error to send.
pub fn explaining<T>(ask: fn() -> T fails Refusal) -> T {
  ask() catch refusal { fail explained(refusal) }
}

pub fn explained(refusal: Refusal) -> error.Error {
  match refusal {
    :not_your_move => error.forbidden("that's for your opponent to do", code: "not_your_move")
    :wrong_phase(phase) => error.conflict("the match's phase is {phase}", code: "wrong_phase")
    :unfair(objection) => explained_objection(objection)
    :no_such_night => error.not_found()
    :no_debrief => error.conflict("that night's steps weren't kept", code: "no_debrief")
  }
}

fn explained_objection(objection: Objection) -> error.Error {
  match objection {
    :no_faults => error.new(422, "at least one fault is needed", code: "no_faults")
    :wrong_column(place) =>
      error.new(422, "faults[{place}] doesn't suit that column", code: "wrong_column")
    :over_budget(cost) =>
      error.new(422, "the faults cost {cost}, and the budget is {budget}", code: "over_budget")
    :shifted_twice(place) => error.new(
      422,
      "faults[{place}] could shift the same parcel as an earlier fault",
      code: "shifted_twice",
    )
    :no_trace(place) =>
      error.new(422, "faults[{place}] leaves no trace in the sample", code: "no_trace")
  }
}
