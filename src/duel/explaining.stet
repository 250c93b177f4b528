// Who may have a night explained, and how much of it.
part of duel

// A list is none while its moves are a secret from the viewer.
pub data Debrief { by_step: List<StepShare>?, by_fault: List<FaultShare>? }

// Nights are numbered from 1.
pub fn Match.debrief_for(self, player: Str, number: Int) -> Debrief {
  claim succeeds == @explains(player, number)
  claim if succeeds {
    (result.by_step is not none) == (@steps_for(player) is not none)
      and (result.by_fault is not none) == (@faults_for(player) is not none)
  }

  claim if succeeds and result.by_step is some(shares) {
    @nights[number - 1].steps is some(played)
      and shares.map(it => it.step) == played
      and if @can_be_replayed() { debrief.steps_add_up(shares, @nights[number - 1].report) }
  }

  claim if succeeds and result.by_fault is some(shares) {
    shares.map(it => it.fault) == @faults
      and if @can_be_replayed() { debrief.faults_add_up(shares, @nights[number - 1].report) }
  }

  night = @replay(number, @steps_on_night(player, number))
  Debrief {
    by_step: if @may_see_moves(player, :cleaner) { night.by_step() } else { none },
    by_fault: if @may_see_moves(player, :spoiler) { night.by_fault() } else { none },
  }
}

// This is the only way to see a hidden row.
pub fn Match.mistakes_for(self, player: Str, number: Int) -> List<Mistake> {
  claim succeeds == (@explains(player, number) and @nights.size == 7)
  claim if succeeds and @can_be_replayed() {
    debrief.mistakes_add_up(result, @nights[number - 1].report)
  }

  played = @steps_on_night(player, number)
  @check_phase(:finished)
  @replay(number, played).mistakes()
}

spec fn Match.explains(self, player: Str, number: Int) -> Bool {
  (player == @spoiler or player == @cleaner)
    and 1 <= number <= @nights.size
    and @nights[number - 1].steps is not none
}

fn Match.steps_on_night(self, player: Str, number: Int) -> Steps {
  if @role_of(player) is none or not (1 <= number <= @nights.size) { fail Refusal.no_such_night }
  @nights[number - 1].steps else fail Refusal.no_debrief
}

fn Match.replay(self, number: Int, take played: Steps) -> Replay {
  Replay(draw_originals(@seeds.hidden, number - 1, hidden_size), @faults, played)
}
