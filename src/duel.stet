// One match between two players, and the moves that they may make in it. Its secrets are private
// fields, so other modules only get them by saying who is asking.
part proofs/explanations, proofs/harm, proofs/traces, proofs/waiting

import time
import server/store
import ./game/debrief { FaultShare, Mistake, Replay, StepShare }
import ./game/faults { Faults, Original, Spoiled, dirty_table, draw_originals, spoil }
import ./game/parcels { Column, Row, keeps_rule }
import ./game/referee { Objection }
import ./game/score { Report }
import ./game/steps { Steps }

pub const sample_size = 40
pub const hidden_size = 500
pub const night_count = 7
const time_before_first_night = 12h
const max_lateness = 12h

pub type Role = spoiler | cleaner
pub type Phase = invited | spoiling | cleaning | finished

pub type Winner = spoiler | cleaner | draw
pub type WaitingFor = you | opponent

pub type Refusal =
  | not_your_move
  | wrong_phase(Phase)
  | unfair(Objection)
  | no_such_night
  | no_debrief

// Rows aren't stored. They're drawn again from these whenever they're needed. They're independent,
// so the sample tells nothing about the hidden rows.
pub data Seeds { sample: Int, hidden: Int }

// Each seed is a draw of its own, from too many numbers to try.
pub fn draw_seeds() -> Seeds {
  claim before Random.below(limit) { limit >= 1 << 62 }
  claim Random.below.calls.size == 2
  claim Random.below.calls[0].result == result.sample
  claim Random.below.calls[1].result == result.hidden

  Seeds { sample: Random.below(Int.max_value()), hidden: Random.below(Int.max_value()) }
}

// `steps` are those that it was scored with, or none if it was played before they were kept.
pub type Night { pub readonly at: Moment, pub readonly report: Report, steps: Steps? = none }

pub Night is store.Row
pub Night is Equal

// The players are members' ids.
pub type Match {
  pub readonly challenger: Text,
  pub readonly spoiler: Text,
  pub readonly cleaner: Text,
  seeds: Seeds,
  is_accepted: Bool = false,
  faults: Faults = [],
  steps: Steps = [],
  pub readonly nights: List<Night> = [],
  pub readonly next_night: Moment? = none,
}
  // Once the faults are in, there's always a night to come, until seven have been played.
  claim @nights.size <= 7
  claim if @faults.is_empty() { @nights.is_empty() } else { @is_accepted }
  claim (@next_night is not none) == (not @faults.is_empty() and @nights.size < 7)

  // No move, including one that's added later, lets in unfair faults or makes up a report.
  claim every method {
    @faults == old @faults or referee.is_fair(@sample_originals(), @faults)
  }
  claim every method { @has_true_reports_since(old self) }
  claim every method {
    if (old self).can_be_replayed() { @can_be_replayed() }
  }

pub Match is store.Row
pub Match is Equal

// `previous` is the last match between the same two players. If there's none, the challenger
// spoils.
pub fn Match.new(challenger: Str, opponent: Str, previous: Match?, seeds: Seeds) -> Match {
  claim (result.spoiler, result.cleaner) == (challenger, opponent)
    or (result.spoiler, result.cleaner) == (opponent, challenger)
  claim if previous is some(last) and challenger != opponent { result.spoiler != last.spoiler }
  claim result.seeds == seeds
  claim result.can_be_replayed()

  if previous is some(last) and last.spoiler == challenger {
    Match { challenger, spoiler: opponent, cleaner: challenger, seeds }
  } else {
    Match { challenger, spoiler: challenger, cleaner: opponent, seeds }
  }
}

pub fn Match.role_of(self, member: Str) -> Role? {
  if member == @spoiler { :spoiler } else if member == @cleaner { :cleaner } else { none }
}

pub fn Match.phase(self) -> Phase {
  if not @is_accepted { return :invited }
  if @faults.is_empty() { return :spoiling }
  if @nights.size < night_count { :cleaning } else { :finished }
}

// Until the faults are in, either player may withdraw.
pub fn Match.has_begun(self) -> Bool { @phase() is not (:invited | :spoiling) }

// Whose move it is, as far as the viewer may know.
pub fn Match.waiting_for(self, viewer: Str) -> WaitingFor? {
  spec is_spoiler = viewer == @spoiler
  spec is_cleaner = viewer == @cleaner and not is_spoiler
  spec is_spoiling = @is_accepted and @faults.is_empty()
  claim (result is some(:you))
    == ((not @is_accepted and (is_spoiler or is_cleaner) and viewer != @challenger)
      or (is_spoiling and is_spoiler)
      or (@next_night is not none and @steps.is_empty() and is_cleaner))
  claim (result is some(:opponent))
    == ((not @is_accepted and (is_spoiler or is_cleaner) and viewer == @challenger)
      or (is_spoiling and is_cleaner))

  role = try @role_of(viewer)
  match @phase() {
    :invited => if viewer == @challenger { :opponent } else { :you }
    :spoiling => if role is :spoiler { :you } else { :opponent }
    // The spoiler is told nothing, since whether there are any steps is the cleaner's secret.
    :cleaning => if role is :cleaner and @steps.is_empty() { :you } else { none }
    :finished => none
  }
}

fn Match.check_phase(self, needed: Phase) {
  if @phase() != needed { fail Refusal.wrong_phase(@phase()) }
}

pub fn Match.accept(edit self, player: Str) {
  if @role_of(player) is none or player == @challenger { fail Refusal.not_your_move }
  @check_phase(:invited)
  @is_accepted = true
}

fn Match.sample_originals(self) -> List<Original> { draw_originals(@seeds.sample, 0, sample_size) }

pub fn Match.spoil(edit self, player: Str, wanted: Faults, now: Moment) {
  claim succeeds
    == (player == old @spoiler
      and (old self).phase() is :spoiling
      and referee.is_fair((old self).sample_originals(), wanted))
  claim if succeeds {
    identical(self, Match { ..old self, faults: wanted, next_night: @next_night })
  } else {
    identical(self, old self)
  }

  if player != @spoiler { fail Refusal.not_your_move }
  @check_phase(:spoiling)
  if referee.objection(@sample_originals(), wanted) is some(why) { fail Refusal.unfair(why) }
  @faults = wanted
  @next_night = first_night(now)
}

// Faults that go in just before midnight can't cost the cleaner a night, and nor can an outage that
// ends then.
fn first_night(now: Moment) -> Moment {
  // This is the server's clock, and `time.date` is only right until the year 9999.
  require 0 <= now.seconds() <= 250_000_000_000
  claim now + 12h < result <= now + 36h

  time.date(now + time_before_first_night).start_of_day() + 24h
}

// Each night has new hidden rows, so earlier reports can't be used to single out a row.
fn Match.night_report(self, night: Size) -> Report {
  // The sample's seed has no part in this, and the steps are given only the dirty cells.
  spec hidden = draw_originals(@seeds.hidden, night, 500)
  spec spoiled = dirty_table(hidden, @faults)
  claim result == score.score(
    hidden.map(it => it.clean),
    spoiled,
    steps.run(@steps, spoiled.map(it => it.row)),
  )

  claim some(result) == replayed_report(@seeds.hidden, night, @faults, @steps)

  originals = draw_originals(@seeds.hidden, night, hidden_size)
  dirty = dirty_table(originals, @faults)
  cleaned = steps.run(@steps, dirty.map(it => it.row))
  score.score(originals.map(original => original.clean), dirty, cleaned)
}

pub spec fn Match.is_due(self, now: Moment) -> Bool { @next_night is some(at) and at <= now }

spec fn Match.is_overdue(self, now: Moment) -> Bool { @next_night is some(at) and at + 12h < now }

// Plays the night that has come, or puts it off if the server slept through it for too long.
pub fn Match.play_due_night(edit self, now: Moment) {
  // This is the server's clock, so there's always a later midnight.
  require now.seconds() <= 250_000_000_000
  claim @nights.size >= (old @nights).size and @nights[..(old @nights).size] == old @nights
  claim not @is_due(now)
  claim identical(self, Match { ..old self, nights: @nights, next_night: @next_night })
  claim @has_true_reports_since(old self)
  claim if not (old self).is_due(now) { identical(self, old self) }
  claim @nights.size
    == (old @nights).size
      + if (old self).is_due(now) and not (old self).is_overdue(now) { 1 } else { 0 }
  claim if (old self).is_overdue(now) { @next_night is some(at) and now + 12h < at <= now + 36h }

  at = @next_night else return
  if now > at + max_lateness {
    @next_night = first_night(now)
  } else if now >= at {
    @nights.push(Night { at, report: @night_report(@nights.size), steps: @steps })
    @next_night = if @nights.size < night_count { at + 24h } else { none }
  }
}

// Each night that's new was scored on its own hidden rows, with the steps that were already in,
// and keeps those steps.
spec fn Match.has_true_reports_since(self, earlier: Match) -> Bool {
  every night in earlier.nights.size..@nights.size {
    @nights[night].report == earlier.night_report(night)
      and @nights[night].steps == some(earlier.steps)
  }
}

// Playing any night again, with the steps that it kept, gives the report that's stored.
pub spec fn Match.can_be_replayed(self) -> Bool {
  every at, night in @nights {
    if night.steps is some(played) {
      replayed_report(@seeds.hidden, at, @faults, played) == some(night.report)
    }
  }
}

fn replayed_report(seed: Int, night: Int, faults: Faults, played: Steps) -> Report? {
  debrief.report_of(draw_originals(seed, night, 500), faults, played)
}

pub fn Match.submit_steps(edit self, player: Str, wanted: Steps, now: Moment) {
  claim succeeds == (player == @cleaner and @next_night is not none)
  claim if succeeds { @steps == wanted and not @is_due(now) }
  claim if not (old self).is_due(now) {
    identical(self, Match { ..old self, steps: if succeeds { wanted } else { old @steps } })
  }

  // Steps that come after a long outage are in time for the night that it held up.
  claim if player == @cleaner and (old self).is_overdue(now) { succeeds and @nights == old @nights }

  if player != @cleaner { fail Refusal.not_your_move }

  // The nightly job may be late. A night that has come belongs to the old steps, unless it's put
  // off.
  @play_due_night(now)
  @check_phase(:cleaning)
  @steps = wanted
}

// Until the faults are in, the sample is clean, and only the spoiler may study it.
pub fn Match.sample_for(self, player: Str) -> List<Row> {
  claim if succeeds and player != @spoiler { player == @cleaner and not @faults.is_empty() }
  claim if player == @cleaner and @is_accepted and not @faults.is_empty() { succeeds }
  claim if succeeds {
    result == dirty_table(@sample_originals(), @faults).map(it => it.row)
  }

  may_see = match @role_of(player) {
    some(:spoiler) => @is_accepted
    some(:cleaner) => @has_begun()
    none => false
  }

  if not may_see { fail Refusal.wrong_phase(@phase()) }
  dirty_table(@sample_originals(), @faults).map(dirty => dirty.row)
}

pub fn Match.faults_for(self, player: Str) -> Faults? {
  claim if result is not none {
    player == @spoiler or (player == @cleaner and @nights.size >= 7)
  }

  if @may_see_moves(player, :spoiler) { @faults } else { none }
}

pub fn Match.steps_for(self, player: Str) -> Steps? {
  claim if result is not none {
    player == @cleaner or (player == @spoiler and @nights.size >= 7)
  }

  if @may_see_moves(player, :cleaner) { @steps } else { none }
}

fn Match.may_see_moves(self, player: Str, made_by: Role) -> Bool {
  @role_of(player) is some(role) and (role == made_by or @phase() is :finished)
}

// A list is none while its moves are a secret from the viewer.
pub data Debrief { by_step: List<StepShare>?, by_fault: List<FaultShare>? }

// Nights are numbered from 1.
pub fn Match.debrief_for(self, player: Str, number: Int) -> Debrief {
  claim succeeds == @explains(player, number)
  claim if succeeds {
    (result.by_step is not none) == (@steps_for(player) is not none)
      and (result.by_fault is not none) == (@faults_for(player) is not none)
  }

  claim if succeeds and result.by_step is some(shares) {
    @nights[number - 1].steps is some(played)
      and shares.map(it => it.step) == played
      and if @can_be_replayed() { debrief.steps_add_up(shares, @nights[number - 1].report) }
  }

  claim if succeeds and result.by_fault is some(shares) {
    shares.map(it => it.fault) == @faults
      and if @can_be_replayed() { debrief.faults_add_up(shares, @nights[number - 1].report) }
  }

  night = @replay(number, @steps_on_night(player, number))
  Debrief {
    by_step: if @may_see_moves(player, :cleaner) { night.by_step() } else { none },
    by_fault: if @may_see_moves(player, :spoiler) { night.by_fault() } else { none },
  }
}

// This is the only way to see a hidden row.
pub fn Match.mistakes_for(self, player: Str, number: Int) -> List<Mistake> {
  claim succeeds == (@explains(player, number) and @nights.size == 7)
  claim if succeeds and @can_be_replayed() {
    debrief.mistakes_add_up(result, @nights[number - 1].report)
  }

  played = @steps_on_night(player, number)
  @check_phase(:finished)
  @replay(number, played).mistakes()
}

spec fn Match.explains(self, player: Str, number: Int) -> Bool {
  (player == @spoiler or player == @cleaner)
    and 1 <= number <= @nights.size
    and @nights[number - 1].steps is not none
}

fn Match.steps_on_night(self, player: Str, number: Int) -> Steps {
  if @role_of(player) is none or not (1 <= number <= @nights.size) { fail Refusal.no_such_night }
  @nights[number - 1].steps else fail Refusal.no_debrief
}

fn Match.replay(self, number: Int, take played: Steps) -> Replay {
  Replay(draw_originals(@seeds.hidden, number - 1, hidden_size), @faults, played)
}

// Every night counts, so a later one can't wipe out the cost of harm.
pub fn Match.cleaner_points(self) -> Int {
  claim result == cleaner_total(@nights)

  @nights.sum(night => night.report.cleaner_points())
}

pub fn Match.spoiler_points(self) -> Int {
  claim result == spoiler_total(@nights)

  @nights.sum(night => night.report.spoiler_points())
}

pub spec fn cleaner_total(nights: [Night]) -> Int {
  nights.sum(night => night.report.cleaner_share())
}

pub spec fn spoiler_total(nights: [Night]) -> Int {
  nights.sum(night => night.report.spoiler_share())
}

pub fn Match.winner(self) -> Winner? {
  claim (result is not none) == (@is_accepted and not @faults.is_empty() and @nights.size >= 7)
  claim match result {
    some(:cleaner) => cleaner_total(@nights) > spoiler_total(@nights)
    some(:spoiler) => cleaner_total(@nights) < spoiler_total(@nights)
    some(:draw) => cleaner_total(@nights) == spoiler_total(@nights)
    none => true
  }

  if @phase() is not :finished { return none }
  lead = @cleaner_points() - @spoiler_points()
  if lead > 0 { :cleaner } else if lead < 0 { :spoiler } else { :draw }
}

// The next three are for the proofs in secrets.stet.

pub spec fn Match.differs_only_in_hidden_seed(self, other: Match) -> Bool {
  @seeds.sample == other.seeds.sample and identical(self, Match { ..other, seeds: @seeds })
}

pub spec fn Match.differs_only_in_steps(self, other: Match) -> Bool {
  identical(self, Match { ..other, steps: @steps, nights: @nights })
    and @nights.map(it => (it.at, it.report, it.steps is none))
      == other.nights.map(it => (it.at, it.report, it.steps is none))
}

// That the faults are in is no secret.
pub spec fn Match.differs_only_in_faults(self, other: Match) -> Bool {
  @faults.is_empty() == other.faults.is_empty()
    and identical(self, Match { ..other, faults: @faults })
}

// The rest are for the store's rules, which compare a match before and after a change.

pub fn Match.keeps_its_past(self, earlier: Match) -> Bool {
  (@challenger, @spoiler, @cleaner) == (earlier.challenger, earlier.spoiler, earlier.cleaner)
    and @seeds == earlier.seeds
    and (@is_accepted or not earlier.is_accepted)
    and (@faults == earlier.faults or earlier.faults.is_empty())
    and @nights.first_items(earlier.nights.size) == earlier.nights
}

pub fn Match.has_only_moves_by(self, player: Str, earlier: Match) -> Bool {
  (@is_accepted == earlier.is_accepted or (@role_of(player) is not none and player != @challenger))
    and (@faults == earlier.faults or player == @spoiler)
    and (@steps == earlier.steps or player == @cleaner)
}

pub fn Match.is_on_schedule(self, earlier: Match, now: Moment) -> Bool {
  @nights.size <= night_count
    and (@nights.size == earlier.nights.size or @nights.last() is some(night) and night.at <= now)
    and (@steps == earlier.steps or @next_night is some(at) and now < at)
}

pub fn Match.has_no_late_night(self, earlier: Match, now: Moment) -> Bool {
  every night in earlier.nights.size..@nights.size { now <= @nights[night].at + 12h }
}

// No night is skipped or repeated, and the first is 12 to 36 hours after the faults. One is moved
// only when it's over 12 hours late, and then to 12 to 36 hours from now.
pub fn Match.keeps_its_calendar(self, earlier: Match, now: Moment) -> Bool {
  played = earlier.nights.size
  starts_afresh = @next_night is some(first) and now + 12h < first <= now + 36h
  match earlier.next_night {
    none => @nights.size == played and (@next_night is none or starts_afresh)
    some(due) if due + 12h < now and starts_afresh => @nights.size == played
    some(due) => (@next_night is none or @next_night == due + 24h * (@nights.size - played))
      and every night in played..@nights.size { @nights[night].at == due + 24h * (night - played) }
  }
}

pub fn Match.is_new_challenge_by(self, player: Str) -> Bool {
  @challenger == player
    and @role_of(player) is not none
    and @spoiler != @cleaner
    and not @is_accepted
    and @steps.is_empty()
}
