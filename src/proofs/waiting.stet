// Shows that a player can rely on `waiting_for`. Nothing calls this.
part of duel

// A player who is told that it's their move has one that will be accepted.
pub proof fn awaited_player_can_move(
  game: Match,
  player: Str,
  faults: Faults,
  steps: Steps,
  now: Moment,
) {
  require referee.is_fair(game.sample_originals(), faults) and not game.is_due(now)
  claim if game.waiting_for(player) is some(:you) {
    if can_move(game, player, faults, steps, now) returns can { can }
  }
}

fn can_move(take game: Match, player: Str, faults: Faults, steps: Steps, now: Moment) -> Bool {
  match game.phase() {
    :invited => game.accept(player) catch _ { return false }
    :spoiling => game.spoil(player, faults, now) catch _ { return false }
    else => game.submit_steps(player, steps, now) catch _ { return false }
  }

  true
}

// A cleaner never gives away a night without being told that it was their move.
pub proof fn idle_night_was_announced(game: Match, now: Moment) {
  require game.spoiler != game.cleaner
  claim if after_due_night(game, now) returns later {
    every index in game.nights.size..later.nights.size {
      if later.nights[index].steps == some([]) { game.waiting_for(game.cleaner) is some(:you) }
    }
  }
}

fn after_due_night(take game: Match, now: Moment) -> Match {
  game.play_due_night(now)
  game
}

// Two players never both wait for each other.
pub proof fn awaited_opponent_is_told(game: Match) {
  require game.spoiler != game.cleaner and game.role_of(game.challenger) is not none
  claim if game.waiting_for(game.spoiler) is some(:opponent) {
    game.waiting_for(game.cleaner) is some(:you)
  }

  claim if game.waiting_for(game.cleaner) is some(:opponent) {
    game.waiting_for(game.spoiler) is some(:you)
  }
}
