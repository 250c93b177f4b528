// One match between two players, and the moves that they may make in it.
import server/store

pub type Role = spoiler | cleaner
pub type Phase = invited | spoiling

pub type Refusal = not_your_move | wrong_phase(Phase)

// The players are members' ids.
pub type Match {
  pub readonly challenger: Text,
  pub readonly spoiler: Text,
  pub readonly cleaner: Text,
  is_accepted: Bool = false,
}

pub Match is store.Row
pub Match is Equal

pub fn Match.new(challenger: Str, opponent: Str) -> Match {
  Match { challenger, spoiler: challenger, cleaner: opponent }
}

pub fn Match.role_of(self, member: Str) -> Role? {
  if member == @spoiler { :spoiler } else if member == @cleaner { :cleaner } else { none }
}

pub fn Match.phase(self) -> Phase {
  if @is_accepted { :spoiling } else { :invited }
}

fn Match.check_phase(self, needed: Phase) {
  if @phase() != needed { fail Refusal.wrong_phase(@phase()) }
}

pub fn Match.accept(edit self, player: Str) {
  if @role_of(player) is none or player == @challenger { fail Refusal.not_your_move }
  @check_phase(:invited)
  @is_accepted = true
}
