// Shows that a night's explanation never changes. Nothing calls this.
part of duel

// Every change to a stored match keeps its past. A list that was a secret may have opened since.
pub proof fn debrief_never_changes(earlier: Match, later: Match, player: Str, number: Int) {
  require later.keeps_its_past(earlier)
  claim if earlier.explains(player, number) { later.explains(player, number) }
  claim if earlier.debrief_for(player, number) returns first {
    if later.debrief_for(player, number) returns second {
      (first.by_step is none or first.by_step == second.by_step)
        and (first.by_fault is none or first.by_fault == second.by_fault)
    }
  }
}

pub proof fn mistakes_never_change(earlier: Match, later: Match, player: Str, number: Int) {
  require later.keeps_its_past(earlier)
  claim if earlier.mistakes_for(player, number) returns first {
    if later.mistakes_for(player, number) returns second { first == second }
  }
}
