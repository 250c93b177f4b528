// These tests break each rule in `State.rules` on purpose. The routes never do, so nothing else
// would notice if a rule were weakened or removed.

// Returns whether the rules let `user_id` turn one version of a match into another.
fn is_allowed(user_id: Str, was: Match?, now: Match?) -> Bool {
  var before = State {}, tx = saved_state.fake_tx(user_id, Moment.epoch())
  if was is some(game) { before.matches.put("m", game) }
  var after = copy before
  if now is some(game) { after.matches.put("m", game) } else { after.matches.remove("m") }
  saved_state.run_rules(before, after, edit tx)
  tx.broken_rule is none
}

test "a match is between its challenger and someone else" {
  expect is_allowed("ann", none, Match("ann", "bo"))
  expect not is_allowed("cy", none, Match("ann", "bo"))
  expect not is_allowed("ann", none, Match("ann", "ann"))
}

test "only its players change a match" {
  expect is_allowed("bo", Match("ann", "bo"), none)
  expect not is_allowed("cy", Match("ann", "bo"), none)
}
