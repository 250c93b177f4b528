// One match between two players, and the moves that they may make in it. Its secrets are private
// fields, so other modules only get them by saying who is asking.
import server/store
import ./game/faults { Faults, Original, dirty_table, draw_originals }
import ./game/parcels { Row }
import ./game/referee { Objection }
import ./game/steps { Steps }

pub const sample_size = 40

pub type Role = spoiler | cleaner
pub type Phase = invited | spoiling | cleaning

pub type Refusal = not_your_move | wrong_phase(Phase) | unfair(Objection)

// Rows aren't stored. They're drawn again from these whenever they're needed.
pub data Seeds { sample: Int }

// The players are members' ids.
pub type Match {
  pub readonly challenger: Text,
  pub readonly spoiler: Text,
  pub readonly cleaner: Text,
  seeds: Seeds,
  is_accepted: Bool = false,
  faults: Faults = [],
  steps: Steps = [],
}

pub Match is store.Row
pub Match is Equal

pub fn Match.new(challenger: Str, opponent: Str, seeds: Seeds) -> Match {
  Match { challenger, spoiler: challenger, cleaner: opponent, seeds }
}

pub fn Match.role_of(self, member: Str) -> Role? {
  if member == @spoiler { :spoiler } else if member == @cleaner { :cleaner } else { none }
}

pub fn Match.phase(self) -> Phase {
  if not @is_accepted { :invited } else if @faults.is_empty() { :spoiling } else { :cleaning }
}

// Until the faults are in, either player may withdraw.
pub fn Match.has_begun(self) -> Bool { @phase() is not (:invited | :spoiling) }

fn Match.check_phase(self, needed: Phase) {
  if @phase() != needed { fail Refusal.wrong_phase(@phase()) }
}

pub fn Match.accept(edit self, player: Str) {
  if @role_of(player) is none or player == @challenger { fail Refusal.not_your_move }
  @check_phase(:invited)
  @is_accepted = true
}

fn Match.sample_originals(self) -> List<Original> { draw_originals(@seeds.sample, 0, sample_size) }

pub fn Match.spoil(edit self, player: Str, wanted: Faults) {
  claim succeeds
    == (player == old @spoiler
      and (old self).phase() is :spoiling
      and referee.is_fair((old self).sample_originals(), wanted))
  claim if succeeds {
    @faults == wanted and @seeds == old @seeds
  } else {
    identical(self, old self)
  }

  if player != @spoiler { fail Refusal.not_your_move }
  @check_phase(:spoiling)
  if referee.objection(@sample_originals(), wanted) is some(why) { fail Refusal.unfair(why) }
  @faults = wanted
}

pub fn Match.submit_steps(edit self, player: Str, wanted: Steps) {
  if player != @cleaner { fail Refusal.not_your_move }
  @check_phase(:cleaning)
  @steps = wanted
}

// Until the faults are in, the sample is clean, and only the spoiler may study it.
pub fn Match.sample_for(self, player: Str) -> List<Row> {
  claim if succeeds and player != @spoiler { player == @cleaner and not @faults.is_empty() }

  may_see = match @role_of(player) {
    some(:spoiler) => @is_accepted
    some(:cleaner) => @has_begun()
    none => false
  }

  if not may_see { fail Refusal.wrong_phase(@phase()) }
  dirty_table(@sample_originals(), @faults).map(dirty => dirty.row)
}

pub fn Match.faults_for(self, player: Str) -> Faults? {
  claim if result is not none { player == @spoiler }

  if player == @spoiler { @faults } else { none }
}

pub fn Match.steps_for(self, player: Str) -> Steps? {
  claim if result is not none { player == @cleaner }

  if player == @cleaner { @steps } else { none }
}

// The next two are for the store's rules, which compare a match before and after a change.

pub fn Match.keeps_its_past(self, earlier: Match) -> Bool {
  (@challenger, @spoiler, @cleaner) == (earlier.challenger, earlier.spoiler, earlier.cleaner)
    and @seeds == earlier.seeds
    and (@is_accepted or not earlier.is_accepted)
    and (@faults == earlier.faults or earlier.faults.is_empty())
}

pub fn Match.has_only_moves_by(self, player: Str, earlier: Match) -> Bool {
  (@is_accepted == earlier.is_accepted or (@role_of(player) is not none and player != @challenger))
    and (@faults == earlier.faults or player == @spoiler)
    and (@steps == earlier.steps or player == @cleaner)
}
