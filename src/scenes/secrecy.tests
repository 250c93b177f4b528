// What a player, or an outsider, mustn't be able to tell.
import server/scenarios { Reply, TestClient, anonymous, day }
import server/two_worlds
import ../main { with_server }
import ./helpers {
  all_in_cents, all_in_grams, arrange, challenge, delete_all, fault_list, merge_on_id, newest_match,
  path_of, sign_up, skip_ahead, step_list, to_kilograms, waiting, waiting_at,
}

test "the spoiler isn't told whether the cleaner has steps in" with scenarios {
  with_server(() => {
    (ann, bo) = (sign_up("ann"), sign_up("bo"))
    path = arrange(ann, bo)
    spoiled = ann.post("{path}/faults", all_in_cents)
    expect waiting(spoiled) == "null"
    for steps in [delete_all, step_list([])] {
      expect bo.put("{path}/steps", steps).status() == 200
      expect ann.get(path).body == spoiled.body and waiting_at(ann, path) == "null"
    }
  })
}

// Returns the path of a match against Ann. Each one has the same rows.
fn same_rows(ann: TestClient, cleaner: TestClient, faults: Str, steps: Str) -> Text {
  for seed in [1, 2] { Random.below.answer_next(seed) }
  path = arrange(ann, cleaner)
  expect ann.post("{path}/faults", faults).status() == 200
  expect cleaner.put("{path}/steps", steps).status() == 200
  path
}

test "a debrief doesn't tell what the opponent's moves are, or how many" with scenarios {
  comma = `{"kind":"decimal_comma","column":"price_usd","percent":100}`
  by_carrier =
    ["post", "courier", "freight"].map(it => comma.replace("}", ",\"carrier\":\"{it}\"}"))
  (one_fault, three_faults) = (fault_list([comma]), fault_list(by_carrier.map(it => it[..])))
  mend = `{"repair":{"do":"replace","column":"price_usd","find":",","text":"."}}`
  with_server(() => {
    (ann, bo, cy, di) = (sign_up("ann"), sign_up("bo"), sign_up("cy"), sign_up("di"))
    plain = same_rows(ann, bo, one_fault, step_list([mend]))
    more_faults = same_rows(ann, cy, three_faults, step_list([mend]))
    more_steps = same_rows(ann, di, one_fault, step_list([merge_on_id, mend, mend]))
    skip_ahead(day)
    debrief = "/nights/1/debrief"
    expect bo.get(plain + debrief).int_at("by_step.0.rescued") == 500
    expect bo.get(plain + debrief).body == cy.get(more_faults + debrief).body
    expect ann.get(plain + debrief).body == ann.get(more_steps + debrief).body
  })
}

// The next tests run in two worlds, and fail if an outsider is sent anything different by any
// route. They're slow, since they try each word as :id with each number as :n. This sends the
// requests that they can't make up by themselves.
fn try_moves(player: TestClient, path: Str) {
  _ = player.post("{path}/faults", all_in_grams)
  _ = player.post("{path}/preview", to_kilograms)
  _ = player.delete(path)
}

test "nobody else can tell which steps the cleaner has in, if any, before the night"
    with scenarios {
  set_time_limit(10m)
  other_steps = each(copy delete_all, step_list([]))

  // With weights in grams, each one in the sample would be tried as :n, which is too many requests.
  commas = all_in_grams.replace("in_grams", "decimal_comma")
  two_worlds.run(with_server, worlds => {
    (ann, bo, cy) = (sign_up("ann"), sign_up("bo"), sign_up("cy"))
    path = arrange(ann, bo)
    expect ann.post("{path}/faults", commas).status() == 200
    _ = worlds.secretly_either(
      owner: bo,
      outsiders: [ann, cy, anonymous()],
      () => bo.put("{path}/steps", to_kilograms),
      () => bo.put("{path}/steps", other_steps),
    )

    for outsider in [ann, cy] { try_moves(outsider, path) }
    worlds.also_get(["/matches?waiting_for=you", "/matches?waiting_for=opponent"])
  })
}

// Both lists make the same rows, so not even the sample or the reports may tell them apart.
test "nobody else can tell which faults made the sample and the report" with scenarios {
  swapped = `{"faults":[{"kind":"swapped_dates","column":"ordered","percent":50}]}`
  set_time_limit(10m)
  two_worlds.run(with_server, worlds => {
    (ann, bo, cy) = (sign_up("ann"), sign_up("bo"), sign_up("cy"))
    path = arrange(ann, bo)
    spoiled = worlds.secretly_either(
      owner: ann,
      outsiders: [bo, cy, anonymous()],
      () => ann.post("{path}/faults", swapped),
      () => ann.post("{path}/faults", swapped.replace("ordered", "delivered")),
    )

    expect spoiled.status() == 200
    skip_ahead(day)
    for outsider in [bo, cy] { try_moves(outsider, path) }
    worlds.also_get(["{path}/nights/1/debrief", "{path}/nights/1/mistakes"])
  })
}

// Makes Cy's match with `seed` for its sample, and then Ann's with `seed` for its hidden rows.
fn matches_from_seed(ann: TestClient, cy: TestClient, seed: Int) -> Reply {
  for drawn in [seed, 1, 1, seed] { Random.below.answer_next(drawn) }
  _ = challenge(cy, "di")
  challenge(ann, "bo")
}

// The secret is Ann and Bo's hidden seed. It needs an owner who can tell the worlds apart, so it's
// also the seed of Cy's sample, in another match.
test "neither player can tell what the hidden rows are before their night" with scenarios {
  set_time_limit(10m)
  two_worlds.run(with_server, worlds => {
    (ann, bo, cy, di) = (sign_up("ann"), sign_up("bo"), sign_up("cy"), sign_up("di"))
    made = worlds.secretly_either(
      owner: cy,
      outsiders: [ann, bo],
      () => matches_from_seed(ann, cy, 2),
      () => matches_from_seed(ann, cy, 3),
    )

    _ = di.post("{newest_match(di)}/accept", "")
    path = path_of(made)
    _ = bo.post("{path}/accept", "")
    _ = ann.get("{path}/sample")
    for percent in 1..=10 {
      _ = ann.post("{path}/faults", all_in_grams.replace("100", "{percent}"))
    }

    expect bo.put("{path}/steps", to_kilograms).status() == 200
    for player in [ann, bo] { try_moves(player, path) }
    skip_ahead(14h)
  })
}

test "other people can't tell that a match exists" with scenarios {
  set_time_limit(10m)
  two_worlds.run(with_server, worlds => {
    (ann, _, cy, _) = (sign_up("ann"), sign_up("bo"), sign_up("cy"), sign_up("di"))
    made = worlds.secretly(owner: ann, outsiders: [cy, anonymous()], () => challenge(ann, "bo"))
    try_moves(cy, path_of(made))
    expect challenge(cy, "ann").status() == 201
  })
}
