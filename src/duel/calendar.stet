// When a match's nights are played.
part of duel

const min_notice = 12h
const max_lateness = 12h

// Returns the first midnight that's over `min_notice` away. That's when the first night falls, and
// one that's put off. So faults that go in just before midnight can't cost the cleaner a night, and
// nor can an outage that ends then.
fn midnight_after_notice(now: Moment) -> Moment {
  // This is the server's clock, and `time.date` is only right until the year 9999.
  require 0 <= now.seconds() <= 250_000_000_000
  claim now + 12h < result <= now + 36h

  time.date(now + min_notice).start_of_day() + 24h
}

pub spec fn Match.is_due(self, now: Moment) -> Bool { @next_night is some(at) and at <= now }

spec fn Match.is_overdue(self, now: Moment) -> Bool { @next_night is some(at) and at + 12h < now }

// Plays the night that has come, or puts it off if the server slept through it for too long.
pub fn Match.play_due_night(edit self, now: Moment) {
  // This is the server's clock, so there's always a later midnight.
  require now.seconds() <= 250_000_000_000
  claim @nights.size >= (old @nights).size and @nights[..(old @nights).size] == old @nights
  claim not @is_due(now)
  claim identical(self, Match { ..old self, nights: @nights, next_night: @next_night })
  claim @has_true_reports_since(old self)
  claim if not (old self).is_due(now) { identical(self, old self) }
  claim @nights.size
    == (old @nights).size
      + if (old self).is_due(now) and not (old self).is_overdue(now) { 1 } else { 0 }
  claim if (old self).is_overdue(now) { @next_night is some(at) and now + 12h < at <= now + 36h }

  at = @next_night else return
  if now > at + max_lateness {
    @next_night = midnight_after_notice(now)
  } else if now >= at {
    @nights.push(Night { at, report: @night_report(@nights.size), steps: @steps })
    @next_night = if @nights.size < night_count { at + 24h } else { none }
  }
}
