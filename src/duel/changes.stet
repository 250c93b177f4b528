// The comparisons that `State.rules` makes between a match before and after a change. They repeat
// the moves' rules on purpose, so don't have them share the moves' helpers.
part of duel

pub fn Match.keeps_its_past(self, earlier: Match) -> Bool {
  (@challenger, @spoiler, @cleaner) == (earlier.challenger, earlier.spoiler, earlier.cleaner)
    and @seeds == earlier.seeds
    and (@is_accepted or not earlier.is_accepted)
    and (@faults == earlier.faults or earlier.faults.is_empty())
    and @nights.first_items(earlier.nights.size) == earlier.nights
}

pub fn Match.has_only_moves_by(self, player: Str, earlier: Match) -> Bool {
  (@is_accepted == earlier.is_accepted or (@role_of(player) is not none and player != @challenger))
    and (@faults == earlier.faults or player == @spoiler)
    and (@steps == earlier.steps or player == @cleaner)
}

pub fn Match.has_at_most_seven_nights(self) -> Bool { @nights.size <= night_count }

pub fn Match.plays_no_night_early(self, earlier: Match, now: Moment) -> Bool {
  @nights.size == earlier.nights.size or @nights.last() is some(night) and night.at <= now
}

// Steps may only change while the next night is still to come.
pub fn Match.takes_no_late_steps(self, earlier: Match, now: Moment) -> Bool {
  @steps == earlier.steps or @next_night is some(at) and now < at
}

pub fn Match.plays_no_night_over_12h_late(self, earlier: Match, now: Moment) -> Bool {
  every index in earlier.nights.size..@nights.size { now <= @nights[index].at + 12h }
}

// No night is skipped or repeated, and the first is 12 to 36 hours after the faults. One is moved
// only when it's over 12 hours late, and then to 12 to 36 hours from now.
pub fn Match.moves_nights_only_for_outage(self, earlier: Match, now: Moment) -> Bool {
  played = earlier.nights.size
  starts_afresh = @next_night is some(first) and now + 12h < first <= now + 36h
  match earlier.next_night {
    none => @nights.size == played and (@next_night is none or starts_afresh)
    some(due) if due + 12h < now and starts_afresh => @nights.size == played
    some(due) => (@next_night is none or @next_night == due + 24h * (@nights.size - played))
      and every index in played..@nights.size { @nights[index].at == due + 24h * (index - played) }
  }
}

pub fn Match.is_new_challenge_by(self, player: Str) -> Bool {
  @challenger == player
    and @role_of(player) is not none
    and @spoiler != @cleaner
    and not @is_accepted
    and @steps.is_empty()
}
