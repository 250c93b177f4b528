// One match between two players.
import server/store

pub type Role = spoiler | cleaner

// The players are members' ids.
pub type Match {
  pub readonly challenger: Text,
  pub readonly spoiler: Text,
  pub readonly cleaner: Text,
}

pub Match is store.Row
pub Match is Equal

pub fn Match.new(challenger: Str, opponent: Str) -> Match {
  Match { challenger, spoiler: challenger, cleaner: opponent }
}

pub fn Match.role_of(self, member: Str) -> Role? {
  if member == @spoiler { :spoiler } else if member == @cleaner { :cleaner } else { none }
}
