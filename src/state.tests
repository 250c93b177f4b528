// These tests break each rule in `State.rules` on purpose. The routes never do, so nothing else
// would notice if a rule were weakened or removed.
import ./duel { Seeds }
import ./game/faults { Fault }
import ./game/steps { Step }

// Returns whether the rules let `user_id` turn one version of a match into another.
fn is_allowed(user_id: Str, was: Match?, now: Match?, hours: Int = 0) -> Bool {
  var before = State {}, tx = saved_state.fake_tx(user_id, Moment.epoch() + 1h * hours)
  if was is some(game) { before.matches.put("m", game) }
  var after = copy before
  if now is some(game) { after.matches.put("m", game) } else { after.matches.remove("m") }
  saved_state.run_rules(before, after, edit tx)
  tx.broken_rule is none
}

fn invited(opponent: Str = "bo", seed: Int = 1) -> Match {
  Match("ann", opponent, none, Seeds { sample: 1, hidden: seed })
}

fn accepted() -> Match {
  var game = invited()
  game.accept("bo")
  game
}

fn spoiled(percent: Int = 50) -> Match {
  var game = accepted()
  game.spoil("ann", [Fault { kind: :typo, column: :depot, percent }], Moment.epoch())
  game
}

fn with_steps() -> Match {
  var game = spoiled()
  game.submit_steps("bo", [Step { repair: :delete_row }], Moment.epoch())
  game
}

test "a match is between its challenger and someone else" {
  expect is_allowed("ann", none, invited())
  expect not is_allowed("cy", none, invited())
  expect not is_allowed("ann", none, invited(opponent: "ann"))
  expect not is_allowed("bo", none, invited())
  expect not is_allowed("ann", none, accepted())
}

// Plays each night at its midnight, until there have been `count`.
fn after_nights(take game: Match, count: Int) -> Match {
  while game.nights.size < count and game.next_night is some(at) { game.play_due_night(at) }
  game
}

fn finished() -> Match { after_nights(spoiled(), 7) }

// Returns whether the rules let Ann challenge Bo again, as spoiler or as cleaner.
fn may_follow(last: Match, swaps_roles: Bool) -> Bool {
  var before = State {}, tx = saved_state.fake_tx("ann", Moment.epoch())
  before.matches.put("m", last)
  var after = copy before
  previous: Match? = if swaps_roles { last } else { none }
  after.matches.put("n", Match("ann", "bo", previous, Seeds { sample: 3, hidden: 4 }))
  saved_state.run_rules(before, after, edit tx)
  tx.broken_rule is none
}

test "two players take turns, one match at a time" {
  expect may_follow(finished(), swaps_roles: true)
  expect not may_follow(finished(), swaps_roles: false)
  expect not may_follow(spoiled(), swaps_roles: true)
}

type Player = ann | bo | cy

test "a pair's latest match is found among everyone's" (pairs: List<(Player, Player)>) {
  var state = State {}, tx = saved_state.fake_tx("", Moment.epoch()), games = List<Match>()
  for at, (one, other) in pairs {
    games.push(Match(one.name, other.name, none, Seeds { sample: at, hidden: 0 }))
    state.matches.insert(tx.new_id(), games[at])
  }

  for (one, other) in [("ann", "bo"), ("bo", "ann"), ("bo", "cy"), ("cy", "ann")] {
    theirs = games.filter(game => game.role_of(one) is not none and game.role_of(other) is not none)
    expect state.latest_match_between(one, other) == theirs.last()
  }
}

test "nobody makes another player's move" {
  for player in ["ann", "bo", "cy", ""] {
    expect is_allowed(player, invited(), none) == (player == "ann" or player == "bo")
    expect is_allowed(player, invited(), accepted()) == (player == "bo")
    expect is_allowed(player, accepted(), spoiled()) == (player == "ann")
    expect is_allowed(player, spoiled(), with_steps()) == (player == "bo")
  }
}

test "what has been played can't be taken back" {
  player = each("ann", "bo")
  expect not is_allowed(player, invited(), invited(opponent: "cy"))
  expect not is_allowed(player, invited(), invited(seed: 2))
  expect not is_allowed(player, accepted(), invited())
  expect not is_allowed(player, spoiled(), spoiled(percent: 60))
  expect not is_allowed(player, spoiled(), none)
  expect not is_allowed(player, after_nights(spoiled(), 1), spoiled())
}

test "a night's steps can't be changed, even for others that score the same" {
  var one = spoiled(), other = spoiled()
  delete_all = Step { repair: :delete_row }
  one.submit_steps("bo", [delete_all], Moment.epoch())
  other.submit_steps("bo", [delete_all, delete_all], Moment.epoch())
  one.submit_steps("bo", [], Moment.epoch() + 24h)
  other.submit_steps("bo", [], Moment.epoch() + 24h)
  expect one.nights[0].report == other.nights[0].report
  expect not is_allowed("bo", one, other, hours: 24)
}

test "no night is played early, and no steps come in late" {
  expect is_allowed("", spoiled(), after_nights(spoiled(), 1), hours: 24)
  expect not is_allowed("", spoiled(), after_nights(spoiled(), 1), hours: 23)
  expect is_allowed("bo", spoiled(), with_steps(), hours: 23)
  expect not is_allowed("bo", spoiled(), with_steps(), hours: 24)
}

test "no night is played over 12 hours late" {
  expect is_allowed("", spoiled(), after_nights(spoiled(), 1), hours: 36)
  expect not is_allowed("", spoiled(), after_nights(spoiled(), 1), hours: 37)
  expect not is_allowed("", spoiled(), after_nights(spoiled(), 2), hours: 48)
}

test "the first night is 12 to 36 hours after the faults" {
  expect is_allowed("ann", accepted(), spoiled(), hours: 11)
  expect not is_allowed("ann", accepted(), spoiled(), hours: 12)
  expect is_allowed("ann", accepted(), spoiled(), hours: -12)
  expect not is_allowed("ann", accepted(), spoiled(), hours: -13)
}

fn spoiled_days_later(days: Int) -> Match {
  var game = accepted()
  game.spoil("ann", spoiled().faults_for("ann") else [], Moment.epoch() + 24h * days)
  game
}

test "only an outage moves a night" {
  expect not is_allowed("", spoiled(), spoiled_days_later(1))

  // The night was due at hour 24, and these move it to hour 48, 72 and 96.
  for hours in [24, 36, 37, 59, 60] {
    expect not is_allowed("", spoiled(), spoiled_days_later(1), hours)
    expect is_allowed("", spoiled(), spoiled_days_later(2), hours) == (36 < hours < 60)
    expect is_allowed("", spoiled(), spoiled_days_later(3), hours) == (hours == 60)
  }

  // A night can't be moved and played at once.
  expect not is_allowed("", spoiled(), after_nights(spoiled_days_later(1), 1), hours: 48)

  // The last night has no next one to give it away.
  six = after_nights(spoiled(), 6)
  var put_off = copy six
  put_off.play_due_night(Moment.epoch() + 24h * 8)
  expect is_allowed("", six, finished(), hours: 24 * 7)
  expect is_allowed("", six, put_off, hours: 24 * 8)
  expect not is_allowed("", six, after_nights(put_off, 7), hours: 24 * 9)
}

test "a member who leaves is withdrawn only from their matches that haven't begun" {
  var state = State {}, tx = saved_state.fake_tx("bo", Moment.epoch())
  state.matches.put("accepted", accepted())
  state.matches.put("other", invited(opponent: "cy"))
  state.matches.put("spoiled", spoiled())
  state.remove_member(edit tx, "bo")
  expect state.matches.all().keys() == ["other", "spoiled"]
}
