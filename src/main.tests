// These tests run the real server on a simulated network, disk and clock.
import tasks
import server/access_test { Customer }
import server/request_search
import server/scenarios { Reply, TestClient, anonymous, day, kill, start, wait }
import server/two_worlds
import ./scenes/helpers {
  all_in_cents, all_in_grams, arrange, challenge, delete_all, fault_list, log_in, match_path,
  merge_on_id, newest_match, path_of, refusal, reports, sign_up, skip_ahead, spoiled_match,
  step_list, to_kilograms, waiting, waiting_at,
}

pub fn with_server(scene: fn()) { scenarios.run(main, scene) }

// The scene starts the server itself, once it has set the clock or the disk.
pub fn with_stopped_server(scene: fn()) { scenarios.run(main, autostart: false, scene) }

// Returns the path of a match against Ann. Each one has the same rows.
fn same_rows(ann: TestClient, cleaner: TestClient, faults: Str, steps: Str) -> Text {
  for seed in [1, 2] { Random.below.answer_next(seed) }
  path = arrange(ann, cleaner)
  expect ann.post("{path}/faults", faults).status() == 200
  expect cleaner.put("{path}/steps", steps).status() == 200
  path
}

test "a debrief doesn't tell what the opponent's moves are, or how many" with scenarios {
  comma = `{"kind":"decimal_comma","column":"price_usd","percent":100}`
  by_carrier =
    ["post", "courier", "freight"].map(it => comma.replace("}", ",\"carrier\":\"{it}\"}"))
  (one_fault, three_faults) = (fault_list([comma]), fault_list(by_carrier.map(it => it[..])))
  mend = `{"repair":{"do":"replace","column":"price_usd","find":",","text":"."}}`
  with_server(() => {
    (ann, bo, cy, di) = (sign_up("ann"), sign_up("bo"), sign_up("cy"), sign_up("di"))
    plain = same_rows(ann, bo, one_fault, step_list([mend]))
    more_faults = same_rows(ann, cy, three_faults, step_list([mend]))
    more_steps = same_rows(ann, di, one_fault, step_list([merge_on_id, mend, mend]))
    skip_ahead(day)
    debrief = "/nights/1/debrief"
    expect bo.get(plain + debrief).int_at("by_step.0.rescued") == 500
    expect bo.get(plain + debrief).body == cy.get(more_faults + debrief).body
    expect ann.get(plain + debrief).body == ann.get(more_steps + debrief).body
  })
}

const no_matches = `{"matches":[],"next":null}`

fn filtered_lists(player: TestClient) -> List<Text> {
  ["you", "opponent"].map(whom => player.get("/matches?waiting_for={whom}").body)
}

test "a challenge waits for the player who was challenged" with scenarios {
  with_server(() => {
    (ann, bo) = (sign_up("ann"), sign_up("bo"))
    made = challenge(ann, "bo")
    path = path_of(made)
    expect waiting(made) == "opponent"
    expect waiting_at(bo, path) == "you" and waiting_at(ann, path) == "opponent"
    expect filtered_lists(bo) == [bo.get("/matches").body, no_matches]
    expect filtered_lists(ann) == [no_matches, ann.get("/matches").body]

    expect bo.delete(path).status() == 204
    for player in [ann, bo] { expect filtered_lists(player) == [no_matches, no_matches] }
  })
}

test "an accepted match waits for the spoiler, until their faults are taken" with scenarios {
  with_server(() => {
    (ann, bo) = (sign_up("ann"), sign_up("bo"))
    path = path_of(challenge(ann, "bo"))
    expect waiting(bo.post("{path}/accept", "")) == "opponent"
    expect waiting_at(ann, path) == "you"

    too_dear = all_in_grams.replace("grams", "pounds")
    expect refusal(ann.post("{path}/faults", too_dear)) == "422 over_budget"
    expect waiting_at(ann, path) == "you" and waiting_at(bo, path) == "opponent"
  })
}

test "a spoiled match waits for the cleaner, whenever they have no steps in" with scenarios {
  with_server(() => {
    (ann, bo) = (sign_up("ann"), sign_up("bo"))
    path = arrange(ann, bo)
    expect ann.post("{path}/faults", all_in_cents).status() == 200
    expect waiting_at(bo, path) == "you"
    expect bo.post("{path}/preview", delete_all).status() == 200
    expect waiting_at(bo, path) == "you"
    kill()
    start([])
    expect waiting_at(bo, path) == "you"
    skip_ahead(day)
    expect reports(bo, path).size == 1 and waiting_at(bo, path) == "you"

    expect waiting(bo.put("{path}/steps", delete_all)) == "null"
    expect waiting_at(bo, path) == "null"
    expect waiting(bo.put("{path}/steps", step_list([]))) == "you"
    expect waiting_at(bo, path) == "you"
  })
}

test "the spoiler isn't told whether the cleaner has steps in" with scenarios {
  with_server(() => {
    (ann, bo) = (sign_up("ann"), sign_up("bo"))
    path = arrange(ann, bo)
    spoiled = ann.post("{path}/faults", all_in_cents)
    expect waiting(spoiled) == "null"
    for steps in [delete_all, step_list([])] {
      expect bo.put("{path}/steps", steps).status() == 200
      expect ann.get(path).body == spoiled.body and waiting_at(ann, path) == "null"
    }
  })
}

test "a finished match waits for nobody, and the next for its new spoiler" with scenarios {
  with_server(() => {
    (ann, bo) = (sign_up("ann"), sign_up("bo"))
    path = spoiled_match(ann, bo)
    skip_ahead(day * 7)
    expect waiting_at(ann, path) == "null" and waiting_at(bo, path) == "null"

    again = path_of(challenge(ann, "bo"))
    expect bo.get(again).text_at("spoiler") == "bo" and waiting_at(bo, again) == "you"
    expect waiting(bo.post("{again}/accept", "")) == "you"
    expect waiting_at(ann, again) == "opponent"
  })
}

// Ann, Cy and Di challenge Bo, in that order, and then he challenges Eve.
fn busy_bo() -> TestClient {
  bo = sign_up("bo")
  for name in ["ann", "cy", "di"] { expect challenge(sign_up(name), "bo").status() == 201 }
  _ = sign_up("eve")
  expect challenge(bo, "eve").status() == 201
  bo
}

// Returns whom Bo plays in each match on a page.
fn rivals(page: Reply) -> List<Text> {
  List.filled_by(page.int_at("matches.size"), i => {
    spoiler = page.text_at("matches.{i}.spoiler")
    if spoiler == "bo" { page.text_at("matches.{i}.cleaner") } else { spoiler }
  })
}

test "a filtered list pages through just its own matches, newest first" with scenarios {
  with_server(() => {
    bo = busy_bo()
    first = bo.get("/matches?waiting_for=you&limit=2")
    expect rivals(first) == ["di", "cy"]
    second = bo.get("/matches?waiting_for=you&limit=2&from={first.text_at("next")}")
    expect rivals(second) == ["ann"] and second.json_at("next") == "null"
    expect rivals(bo.get("/matches")) == ["eve", "di", "cy", "ann"]

    // No empty page follows a full one, though he has older matches.
    theirs = bo.get("/matches?waiting_for=opponent&limit=1")
    expect rivals(theirs) == ["eve"] and theirs.json_at("next") == "null"

    for other_list in ["/matches?limit=9", "/matches?waiting_for=opponent"] {
      expect bo.get("{other_list}&from={first.text_at("next")}").body == bo.get(other_list).body
    }
  })
}

test "answering challenges between pages skips and repeats none" with scenarios {
  (method, part, status) = each(("POST", "/accept", 200), ("DELETE", "", 204))
  with_server(() => {
    bo = busy_bo()
    ids = ids_on(bo.get("/matches"))
    first = bo.get("/matches?waiting_for=you&limit=1")
    expect rivals(first) == ["di"]
    for id in ids[1..3] {
      expect bo.call(method, match_path(id) + part, "").status() == status
    }

    second = bo.get("/matches?waiting_for=you&limit=1&from={first.text_at("next")}")
    expect rivals(second) == ["ann"] and second.json_at("next") == "null"
  })
}

test "any other waiting_for is refused, as a bad limit is" with scenarios {
  with_server(() => {
    ann = sign_up("ann")
    for value in ["me", "null", "", "You", "0"] {
      for name in ["waiting_for", "limit"] {
        expect refusal(ann.get("/matches?{name}={value}")) == "400 bad_request"
      }
    }

    expect ann.get("/matches?waiting_for=you&from=").body == no_matches
  })
}

// The library removes a member's matches in a later change, so these requests race with that.
test "a match that's withdrawn by leaving at once waits for nobody" with scenarios {
  with_server(() => {
    (ann, bo, cy) = (sign_up("ann"), sign_up("bo"), sign_up("cy"))
    whom = each("you", "opponent")
    for (rival, name) in [(cy, "cy"), (ann, "ann")] {
      made = if whom == "you" { challenge(rival, "bo") } else { challenge(bo, name) }
      expect made.status() == 201
    }

    (filtered, full) = simulate(only: [], () => {
      expect ann.delete("/me").status() == 204
      tasks.all(() => bo.get("/matches?waiting_for={whom}&limit=1"), () => bo.get("/matches"))
    })

    expect rivals(filtered) == ["cy"] and filtered.json_at("next") == "null"
    expect full.body.count("\"waiting_for\":\"{whom}\"") == 1
  })
}

test "a match that has begun still waits for its cleaner after the spoiler leaves" with scenarios {
  with_server(() => {
    (ann, bo) = (sign_up("ann"), sign_up("bo"))
    path = spoiled_match(ann, bo)
    expect ann.delete("/me").status() == 204
    wait(1m)
    expect waiting_at(bo, path) == "you"
  })
}

test "a match that still waits is on one page, whatever moves race with the reads" with scenarios {
  with_server(() => {
    bo = busy_bo()
    (ids, ann, eve) = (ids_on(bo.get("/matches")), log_in("ann"), log_in("eve"))
    [with_eve, with_di, with_cy, with_ann] = ids else panic("he has four matches")
    (listed, statuses) = simulate(
      only: [],
      () => tasks.all(
        () => ids_in_pages(bo, "waiting_for=you", 1),
        () => tasks.all(
          () => bo.post("{match_path(with_di)}/accept", "").status(),
          () => eve.post("{match_path(with_eve)}/accept", "").status(),
          () => ann.delete(match_path(with_ann)).status(),
        ),
      ),
    )

    expect statuses == (200, 200, 204)
    expect listed.has(with_cy)
    expect listed == ids.filter(id => listed.has(id))
    expect ids_in_pages(bo, "waiting_for=you", 1) == [with_eve, with_cy]
  })
}

fn ids_on(page: Reply) -> List<Text> {
  List.filled_by(page.int_at("matches.size"), i => page.text_at("matches.{i}.id"))
}

// Follows `next` to the end of a list. Only the last page may be short.
fn ids_in_pages(player: TestClient, filter: Str, limit: Int) -> List<Text> {
  var ids = List<Text>(), from = ""
  loop {
    page = player.get("/matches?{filter}&limit={limit}&from={from}")
    ids.append(ids_on(page))
    if page.json_at("next") == "null" { return ids }
    expect page.int_at("matches.size") == limit
    from = page.text_at("next")
  }
}

// Twenty steps of eight conditions and a `replace`, with every text 100 bytes long.
fn longest_steps() -> Text {
  four = List.filled(4, `{"test":"equals","column":"id","text":"TEXT"}`).join(",")
  repair = `{"do":"replace","column":"note","find":"TEXT","text":"TEXT"}`
  step = "\{\"when\":[{four}],\"unless\":[{four}],\"repair\":{repair}}"
  step_list(List.filled(20, step[..])).replace("TEXT", "x".repeat(100))
}

test "long steps make a page short, and following next still gives each match once" with scenarios {
  set_time_limit(2m)
  with_server(() => {
    bo = sign_up("bo")
    var made = List<Text>()
    for i in 0..45 {
      wait(10m, jumps: 1)  // Sign-ups have a rate limit.
      rival = sign_up("rival{i}")
      path = arrange(rival, bo)
      made.push(rival.post("{path}/faults", all_in_cents).text_at("id"))
    }

    // A match that's in a filtered list shows no steps, so those pages are full.
    expect ids_in_pages(bo, "waiting_for=you", 40) == made.reversed()

    for id in made {
      expect bo.put("{match_path(id)}/steps", longest_steps()).status() == 200
    }

    first = bo.get("/matches?limit=50")
    rest = bo.get("/matches?limit=50&from={first.text_at("next")}")
    expect first.int_at("matches.size") == 34 and rest.json_at("next") == "null"
    expect ids_on(first) + ids_on(rest) == made.reversed()
  })
}

type Member = ann | bo | cy
type Stage = invited | spoiling | no_steps | has_steps | finished
data ModelMatch { id: Text, challenged: Member, spoiler: Member, cleaner: Member, stage: Stage }

fn ModelMatch.has(self, member: Member) -> Bool { member == @spoiler or member == @cleaner }

fn ModelMatch.told_to(self, member: Member) -> Str {
  awaited = match @stage {
    :invited => @challenged
    :spoiling => @spoiler
    :no_steps if member == @cleaner => @cleaner  // Rule 4 keeps this from the spoiler.
    else => return "null"
  }

  if awaited == member { "you" } else { "opponent" }
}

// Makes the next move in a match that isn't over. Once the faults are in, steps go in and out.
fn ModelMatch.advance(edit self, clients: [TestClient]) {
  path = match_path(@id)
  (reply, stage) = match @stage {
    :invited => (clients[Int(@challenged)].post("{path}/accept", ""), Stage.spoiling)
    :spoiling => (clients[Int(@spoiler)].post("{path}/faults", all_in_grams), Stage.no_steps)
    :no_steps => (clients[Int(@cleaner)].put("{path}/steps", delete_all), Stage.has_steps)
    else => (clients[Int(@cleaner)].put("{path}/steps", step_list([])), Stage.no_steps)
  }

  expect reply.status() == 200
  @stage = stage
}

// `moves` are made in the pair's open match, and the first is a challenge if they have none.
type MoveCount = Int where 1 <= it <= 5
type Action = moves(Member, Member, MoveCount) | withdraw(Member) | week | crash
type Actions = List<Action> where it.size <= 10

fn act(action: Action, clients: [TestClient], edit model: List<ModelMatch>) {
  match action {
    :moves(one, other, count) => if one != other {
      for _ in 0..count {
        last = model.find_last_where(it => it.has(one) and it.has(other))
        if last is some(at) and model[at].stage is not :finished {
          model[at].advance(clients)
          continue
        }

        id = challenge(clients[Int(one)], other.name).text_at("id")
        swaps = last is some(at) and model[at].spoiler == one
        (spoiler, cleaner) = if swaps { (other, one) } else { (one, other) }
        model.push(ModelMatch { id, challenged: other, spoiler, cleaner, stage: :invited })
      }
    }
    :withdraw(member) => {
      at = model.find_where(it => it.has(member) and it.stage is :invited | :spoiling) else return
      expect clients[Int(member)].delete(match_path(model.remove(at).id)).status() == 204
    }
    :week => {
      skip_ahead(day * 8)
      for edit game in model {
        if game.stage is :no_steps | :has_steps { game.stage = :finished }
      }
    }
    :crash => {
      kill()
      start([])
    }
  }
}

test "the field and the filter agree with a plain list" (actions: Actions) with scenarios {
  set_time_limit(5m)
  with_server(() => {
    var model = List<ModelMatch>(), clients = Member.all.map(member => sign_up(member.name))
    for action in actions {
      act(action, clients, edit model)

      // Several weeks could outlast a session.
      if action is :week { clients = Member.all.map(member => log_in(member.name)) }
      for member in Member.all {
        (player, mine) = (clients[Int(member)], model.reversed().filter(it => it.has(member)))
        expect ids_on(player.get("/matches")) == mine.map(it => it.id)
        for game in mine {
          expect waiting(player.get(match_path(game.id))) == game.told_to(member)
        }

        for whom in ["you", "opponent"] {
          expect ids_in_pages(player, "waiting_for={whom}", 1)
            == mine.filter(it => it.told_to(member) == whom).map(it => it.id)
        }
      }
    }
  })
}

// The next tests run in two worlds, and fail if an outsider is sent anything different by any
// route. They're slow, since they try each word as :id with each number as :n. This sends the
// requests that they can't make up by themselves.
fn try_moves(player: TestClient, path: Str) {
  _ = player.post("{path}/faults", all_in_grams)
  _ = player.post("{path}/preview", to_kilograms)
  _ = player.delete(path)
}

test "nobody else can tell which steps the cleaner has in, if any, before the night"
    with scenarios {
  set_time_limit(10m)
  other_steps = each(copy delete_all, step_list([]))

  // With weights in grams, each one in the sample would be tried as :n, which is too many requests.
  commas = all_in_grams.replace("in_grams", "decimal_comma")
  two_worlds.run(with_server, worlds => {
    (ann, bo, cy) = (sign_up("ann"), sign_up("bo"), sign_up("cy"))
    path = arrange(ann, bo)
    expect ann.post("{path}/faults", commas).status() == 200
    _ = worlds.secretly_either(
      owner: bo,
      outsiders: [ann, cy, anonymous()],
      () => bo.put("{path}/steps", to_kilograms),
      () => bo.put("{path}/steps", other_steps),
    )

    for outsider in [ann, cy] { try_moves(outsider, path) }
    worlds.also_get(["/matches?waiting_for=you", "/matches?waiting_for=opponent"])
  })
}

// Both lists make the same rows, so not even the sample or the reports may tell them apart.
test "nobody else can tell which faults made the sample and the report" with scenarios {
  swapped = `{"faults":[{"kind":"swapped_dates","column":"ordered","percent":50}]}`
  set_time_limit(10m)
  two_worlds.run(with_server, worlds => {
    (ann, bo, cy) = (sign_up("ann"), sign_up("bo"), sign_up("cy"))
    path = arrange(ann, bo)
    spoiled = worlds.secretly_either(
      owner: ann,
      outsiders: [bo, cy, anonymous()],
      () => ann.post("{path}/faults", swapped),
      () => ann.post("{path}/faults", swapped.replace("ordered", "delivered")),
    )

    expect spoiled.status() == 200
    skip_ahead(day)
    for outsider in [bo, cy] { try_moves(outsider, path) }
    worlds.also_get(["{path}/nights/1/debrief", "{path}/nights/1/mistakes"])
  })
}

// Makes Cy's match with `seed` for its sample, and then Ann's with `seed` for its hidden rows.
fn matches_from_seed(ann: TestClient, cy: TestClient, seed: Int) -> Reply {
  for drawn in [seed, 1, 1, seed] { Random.below.answer_next(drawn) }
  _ = challenge(cy, "di")
  challenge(ann, "bo")
}

// The secret is Ann and Bo's hidden seed. It needs an owner who can tell the worlds apart, so it's
// also the seed of Cy's sample, in another match.
test "neither player can tell what the hidden rows are before their night" with scenarios {
  set_time_limit(10m)
  two_worlds.run(with_server, worlds => {
    (ann, bo, cy, di) = (sign_up("ann"), sign_up("bo"), sign_up("cy"), sign_up("di"))
    made = worlds.secretly_either(
      owner: cy,
      outsiders: [ann, bo],
      () => matches_from_seed(ann, cy, 2),
      () => matches_from_seed(ann, cy, 3),
    )

    _ = di.post("{newest_match(di)}/accept", "")
    path = path_of(made)
    _ = bo.post("{path}/accept", "")
    _ = ann.get("{path}/sample")
    for percent in 1..=10 {
      _ = ann.post("{path}/faults", all_in_grams.replace("100", "{percent}"))
    }

    expect bo.put("{path}/steps", to_kilograms).status() == 200
    for player in [ann, bo] { try_moves(player, path) }
    skip_ahead(14h)
  })
}

test "other people can't tell that a match exists" with scenarios {
  set_time_limit(10m)
  two_worlds.run(with_server, worlds => {
    (ann, _, cy, _) = (sign_up("ann"), sign_up("bo"), sign_up("cy"), sign_up("di"))
    made = worlds.secretly(owner: ann, outsiders: [cy, anonymous()], () => challenge(ann, "bo"))
    try_moves(cy, path_of(made))
    expect challenge(cy, "ann").status() == 201
  })
}

// A customer is three people who play each other. The next two tests find each route by themselves.
fn set_up_customer(name: Str) -> Customer {
  (host, rival, friend) = (sign_up(name), sign_up("{name}-rival"), sign_up("{name}-friend"))
  path = arrange(host, rival)
  _ = host.post("{path}/faults", all_in_grams)
  _ = rival.post("{path}/preview", to_kilograms)
  _ = rival.put("{path}/steps", to_kilograms)

  // These two can still be withdrawn, and the second can be accepted.
  _ = arrange(host, friend)
  _ = challenge(friend, "{name}-rival")

  spare = log_in(name)
  Customer {
    people: [host, rival, friend],
    leavers: [(spare, spare.new_request("POST", "/logout", ""))],
  }
}

test "each route keeps one group's matches from another" with scenarios {
  set_time_limit(5m)

  // Any member may be challenged by name.
  access_test.run(with_server, set_up_customer, [
    :shared_input("POST /matches", "opponent"),
    :untested("/matches/:id/nights/:n/*"),  // The next test has those.
  ])
}

// This moves the clock, which would end the other customer's match too, so it's kept apart.
fn set_up_finished_match(name: Str) -> Customer {
  (host, rival) = (sign_up(name), sign_up("{name}-rival"))
  path = arrange(host, rival)
  _ = host.post("{path}/faults", all_in_grams)
  sign = `{"repair":{"do":"set","column":"note","text":"NAME"}}`.replace("NAME", name)
  _ = rival.put("{path}/steps", step_list([sign]))
  skip_ahead(day * 8)
  _ = host.get("{path}/nights/1/debrief")
  _ = host.get("{path}/nights/1/mistakes?limit=1")
  Customer { people: [host, rival] }
}

test "a finished match is explained to no other group" with scenarios {
  set_time_limit(5m)
  access_test.run(with_server, set_up_finished_match, [
    :shared_input("POST /matches", "opponent"),
    :untested("/matches/:id/accept"),
    :untested("/matches/:id/faults"),
    :untested("/matches/:id/steps"),
    :untested("DELETE /matches/:id"),
    :untested("DELETE /me"),
  ])
}

test "no sequence of requests breaks a rule" (seed: request_search.Seed) with scenarios {
  request_search.run(with_server, seed, set_up_customer)
}
