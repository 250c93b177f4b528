// Who may have a night explained, and how much of it.
part of duel

// A list is none while its moves are a secret from the viewer.
pub data Debrief { by_step: List<StepShare>?, by_fault: List<FaultShare>? }

pub fn Match.debrief_for(self, player: Str, number: Int) -> Debrief {
  claim succeeds == @explains(player, number)
  claim if succeeds {
    (result.by_step is not none) == (@steps_for(player) is not none)
      and (result.by_fault is not none) == (@faults_for(player) is not none)
  }

  claim if succeeds and result.by_step is some(shares) {
    @night_numbered(number) is some(night)
      and night.steps is some(played)
      and shares.map(it => it.step) == played
      and if @can_be_replayed() { debrief.steps_add_up(shares, night.report) }
  }

  claim if succeeds and result.by_fault is some(shares) {
    @night_numbered(number) is some(night)
      and shares.map(it => it.fault) == @faults
      and if @can_be_replayed() { debrief.faults_add_up(shares, night.report) }
  }

  index = @index_of_night(player, number)
  replay = @replay(index, @steps_on_night(index))
  Debrief {
    by_step: if @may_see_moves(player, :cleaner) { replay.by_step() } else { none },
    by_fault: if @may_see_moves(player, :spoiler) { replay.by_fault() } else { none },
  }
}

// This is the only way to see a hidden row.
pub fn Match.mistakes_for(self, player: Str, number: Int) -> List<Mistake> {
  claim succeeds == (@explains(player, number) and @nights.size == 7)
  claim if succeeds and @can_be_replayed() {
    @night_numbered(number) is some(night) and debrief.mistakes_add_up(result, night.report)
  }

  index = @index_of_night(player, number)
  played = @steps_on_night(index)
  @check_phase(:finished)
  @replay(index, played).mistakes()
}

// Players ask for a night by its `number`, from 1. Only this turns that into an index.
fn Match.index_of_night(self, player: Str, number: Int) -> Size {
  if @role_of(player) is none or not (1 <= number <= @nights.size) { fail Refusal.no_such_night }
  number - 1
}

fn Match.steps_on_night(self, index: Size) -> Steps {
  @nights[index].steps else fail Refusal.no_debrief
}

fn Match.replay(self, index: Size, take played: Steps) -> Replay {
  Replay(@hidden_originals(index), @faults, played)
}

// The rest is only for claims.

spec fn Match.night_numbered(self, number: Int) -> Night? {
  if 1 <= number <= @nights.size { @nights[number - 1] } else { none }
}

spec fn Match.explains(self, player: Str, number: Int) -> Bool {
  (player == @spoiler or player == @cleaner)
    and @night_numbered(number) is some(night)
    and night.steps is not none
}
