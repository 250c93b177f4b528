// One match between two players, and the moves that they may make in it. Its secrets are private
// fields, so other modules only get them by saying who is asking.
part duel/calendar, duel/changes, duel/explaining, duel/scoring
part proofs/explanations, proofs/harm, proofs/secrecy, proofs/traces, proofs/waiting

import time
import server/store
import ./game/debrief { FaultShare, Mistake, Replay, StepShare }
import ./game/faults { Faults, Original, Spoiled, dirty_table, draw_originals, spoil }
import ./game/night_run { NightRun }
import ./game/parcels { Column, Row, keeps_rule }
import ./game/proofs/expected
import ./game/referee { Objection }
import ./game/score { Report }
import ./game/steps { Steps }

pub const sample_size = 40
pub const hidden_size = 500
pub const night_count = 7

pub type Role = spoiler | cleaner
pub type Phase = invited | spoiling | cleaning | finished

pub type Winner = spoiler | cleaner | draw
pub type WaitingFor = you | opponent

pub type Refusal =
  | not_your_move
  | wrong_phase(Phase)
  | unfair(Objection)
  | no_such_night
  | no_debrief

// Rows aren't stored. They're drawn again from these whenever they're needed. They're independent,
// so the sample tells nothing about the hidden rows.
pub data Seeds { sample: Int, hidden: Int }

// Each seed is a draw of its own, from too many numbers to try.
pub fn draw_seeds() -> Seeds {
  claim before Random.below(limit) { limit >= 1 << 62 }
  claim Random.below.calls.size == 2
  claim Random.below.calls[0].result == result.sample
  claim Random.below.calls[1].result == result.hidden

  Seeds { sample: Random.below(Int.max_value()), hidden: Random.below(Int.max_value()) }
}

// `steps` are those that it was scored with, or none if it was played before they were kept.
pub type Night { pub readonly at: Moment, pub readonly report: Report, steps: Steps? = none }

pub Night is store.Row
pub Night is Equal

// The players are members' ids. A night's `index` is its position in `nights`, from 0.
pub type Match {
  pub readonly challenger: Text,
  pub readonly spoiler: Text,
  pub readonly cleaner: Text,
  seeds: Seeds,
  is_accepted: Bool = false,
  faults: Faults = [],
  steps: Steps = [],
  pub readonly nights: List<Night> = [],
  pub readonly next_night: Moment? = none,
}
  // Once the faults are in, there's always a night to come, until seven have been played.
  claim @nights.size <= 7
  claim if @faults.is_empty() { @nights.is_empty() } else { @is_accepted }
  claim (@next_night is not none) == (not @faults.is_empty() and @nights.size < 7)

  // No move, including one that's added later, lets in unfair faults or makes up a report.
  claim every method {
    @faults == old @faults or referee.is_fair(@sample_originals(), @faults)
  }
  claim every method { @has_true_reports_since(old self) }
  claim every method {
    if (old self).can_be_replayed() { @can_be_replayed() }
  }

pub Match is store.Row
pub Match is Equal

// `previous` is the last match between the same two players. If there's none, the challenger
// spoils.
pub fn Match.new(challenger: Str, opponent: Str, previous: Match?, seeds: Seeds) -> Match {
  claim (result.spoiler, result.cleaner) == (challenger, opponent)
    or (result.spoiler, result.cleaner) == (opponent, challenger)
  claim if previous is some(last) and challenger != opponent { result.spoiler != last.spoiler }
  claim result.seeds == seeds
  claim result.can_be_replayed()

  if previous is some(last) and last.spoiler == challenger {
    Match { challenger, spoiler: opponent, cleaner: challenger, seeds }
  } else {
    Match { challenger, spoiler: challenger, cleaner: opponent, seeds }
  }
}

pub fn Match.role_of(self, member: Str) -> Role? {
  if member == @spoiler { :spoiler } else if member == @cleaner { :cleaner } else { none }
}

pub fn Match.phase(self) -> Phase {
  if not @is_accepted { return :invited }
  if @faults.is_empty() { return :spoiling }
  if @nights.size < night_count { :cleaning } else { :finished }
}

// Until the faults are in, either player may withdraw.
pub fn Match.has_begun(self) -> Bool { @phase() is not (:invited | :spoiling) }

// Whose move it is, as far as the viewer may know.
pub fn Match.waiting_for(self, viewer: Str) -> WaitingFor? {
  spec is_spoiler = viewer == @spoiler
  spec is_cleaner = viewer == @cleaner and not is_spoiler
  spec is_spoiling = @is_accepted and @faults.is_empty()
  claim (result is some(:you))
    == ((not @is_accepted and (is_spoiler or is_cleaner) and viewer != @challenger)
      or (is_spoiling and is_spoiler)
      or (@next_night is not none and @steps.is_empty() and is_cleaner))
  claim (result is some(:opponent))
    == ((not @is_accepted and (is_spoiler or is_cleaner) and viewer == @challenger)
      or (is_spoiling and is_cleaner))

  role = try @role_of(viewer)
  match @phase() {
    :invited => if viewer == @challenger { :opponent } else { :you }
    :spoiling => if role is :spoiler { :you } else { :opponent }
    // The spoiler is told nothing, since whether there are any steps is the cleaner's secret.
    :cleaning => if role is :cleaner and @steps.is_empty() { :you } else { none }
    :finished => none
  }
}

fn Match.check_phase(self, needed: Phase) {
  if @phase() != needed { fail Refusal.wrong_phase(@phase()) }
}

pub fn Match.accept(edit self, player: Str) {
  if @role_of(player) is none or player == @challenger { fail Refusal.not_your_move }
  @check_phase(:invited)
  @is_accepted = true
}

fn Match.sample_originals(self) -> List<Original> { draw_originals(@seeds.sample, 0, sample_size) }

pub fn Match.spoil(edit self, player: Str, wanted: Faults, now: Moment) {
  claim succeeds
    == (player == old @spoiler
      and (old self).phase() is :spoiling
      and referee.is_fair((old self).sample_originals(), wanted))
  claim if succeeds {
    identical(self, Match { ..old self, faults: wanted, next_night: @next_night })
  } else {
    identical(self, old self)
  }

  if player != @spoiler { fail Refusal.not_your_move }
  @check_phase(:spoiling)
  if referee.objection(@sample_originals(), wanted) is some(why) { fail Refusal.unfair(why) }
  @faults = wanted
  @next_night = midnight_after_notice(now)
}

pub fn Match.submit_steps(edit self, player: Str, wanted: Steps, now: Moment) {
  claim succeeds == (player == @cleaner and @next_night is not none)
  claim if succeeds { @steps == wanted and not @is_due(now) }
  claim if not (old self).is_due(now) {
    identical(self, Match { ..old self, steps: if succeeds { wanted } else { old @steps } })
  }

  // Steps that come after a long outage are in time for the night that it held up.
  claim if player == @cleaner and (old self).is_overdue(now) { succeeds and @nights == old @nights }

  if player != @cleaner { fail Refusal.not_your_move }

  // The nightly job may be late. A night that has come belongs to the old steps, unless it's put
  // off.
  @play_due_night(now)
  @check_phase(:cleaning)
  @steps = wanted
}

// Until the faults are in, the sample is clean, and only the spoiler may study it.
pub fn Match.sample_for(self, player: Str) -> List<Row> {
  claim if succeeds and player != @spoiler { player == @cleaner and not @faults.is_empty() }
  claim if player == @cleaner and @is_accepted and not @faults.is_empty() { succeeds }
  claim if succeeds {
    result == dirty_table(@sample_originals(), @faults).map(it => it.row)
  }

  may_see = match @role_of(player) {
    some(:spoiler) => @is_accepted
    some(:cleaner) => @has_begun()
    none => false
  }

  if not may_see { fail Refusal.wrong_phase(@phase()) }
  dirty_table(@sample_originals(), @faults).map(dirty => dirty.row)
}

pub fn Match.faults_for(self, player: Str) -> Faults? {
  claim if result is not none {
    player == @spoiler or (player == @cleaner and @nights.size >= 7)
  }

  if @may_see_moves(player, :spoiler) { @faults } else { none }
}

pub fn Match.steps_for(self, player: Str) -> Steps? {
  claim if result is not none {
    player == @cleaner or (player == @spoiler and @nights.size >= 7)
  }

  if @may_see_moves(player, :cleaner) { @steps } else { none }
}

fn Match.may_see_moves(self, player: Str, made_by: Role) -> Bool {
  @role_of(player) is some(role) and (role == made_by or @phase() is :finished)
}
