// These tests run the real server on a simulated network, disk and clock.
import codec
import json { Json }
import sha256
import tasks
import time
import server/access_test { Customer }
import server/request_search
import server/scenarios {
  Reply, TestClient, anonymous, becomes_true, day, kill, move_clock, power_loss, start, wait,
}
import server/two_worlds
import ./scenes/helpers {
  all_in_cents, all_in_grams, arrange, challenge, delete_all, fault_list, log_in, match_path,
  merge_on_id, newest_match, path_of, refusal, reports, sign_up, skip_ahead, spoiled_match,
  step_list, to_dollars, to_kilograms, waiting, waiting_at,
}

pub fn with_server(scene: fn()) { scenarios.run(main, scene) }

// The scene starts the server itself, once it has set the clock or the disk.
pub fn with_stopped_server(scene: fn()) { scenarios.run(main, autostart: false, scene) }

// Starts the server on 3 March at 10:00, on a store that an older version wrote.
fn with_upgraded_server(store: [(Str, [u8])], scenario: fn()) {
  with_stopped_server(() => {
    for (name, contents) in store { scenarios.write_file("data/{name}", contents) }
    move_clock(day * 2 + 1h)
    start([])
    scenario()
  })
}

test "each night scores the steps that were in at midnight" with scenarios {
  with_server(() => {
    (ann, bo) = (sign_up("ann"), sign_up("bo"))
    path = spoiled_match(ann, bo)
    skip_ahead(14h)
    expect reports(bo, path).is_empty()
    skip_ahead(1h)
    _ = bo.put("{path}/steps", delete_all)
    skip_ahead(day)
    _ = bo.put("{path}/steps", to_kilograms)
    skip_ahead(day)
    expect reports(bo, path) == [[0, 500, 0, 0], [0, 500, 4_000, -12_000], [500, 0, 0, 500]]
    expect ann.get("{path}/nights").int_at("nights.2.columns.weight_kg.rescued") == 500

    // The server is down over the last midnight, and is back within 12 hours.
    skip_ahead(day * 3)
    power_loss()
    move_clock(day + 11h)
    start([])
    expect refusal(bo.put("{path}/steps", delete_all)) == "409 wrong_phase"
    wait(5s)
    expect reports(ann, path)[2..] == List.filled(5, [500, 0, 0, 500])
    over = ann.get(path)
    expect over.text_at("phase") == "finished" and over.text_at("winner") == "spoiler"
    expect over.int_at("cleaner_points") == -9_500 and over.int_at("spoiler_points") == 1_000
  })
}

fn midnight(january: Int) -> Text { "2027-01-{january}T00:00:00.000Z" }

// Starts the server, which has been down, on a day of January 2027.
fn come_back(january: Int, at: Duration) {
  move_clock((time.parse(midnight(january)) else panic("it's a date")) + at - Clock.now())
  start([])
}

// Ann puts every price in cents on 11 January at 10:00. The scene gets her, Bo and their match.
fn with_january_match(scene: fn(TestClient, TestClient, Text)) {
  with_stopped_server(() => {
    come_back(11, 10h)
    (ann, bo) = (sign_up("ann"), sign_up("bo"))
    path = arrange(ann, bo)
    expect ann.post("{path}/faults", all_in_cents).text_at("next_night") == midnight(12)
    scene(ann, bo, path)
  })
}

fn night_times(player: TestClient, path: Str) -> List<Text> {
  reply = player.get("{path}/nights")
  List.filled_by(reply.int_at("nights.size"), i => reply.text_at("nights.{i}.at"))
}

test "the cleaner still has their week after an outage" with scenarios {
  with_january_match((_, bo, path) => {
    skip_ahead(1h)
    kill()
    come_back(19, 9h)
    submitted = bo.put("{path}/steps", to_dollars)
    expect submitted.status() == 200
    expect submitted.text_at("phase") == "cleaning" and night_times(bo, path).is_empty()
    expect submitted.text_at("next_night") == midnight(20)

    skip_ahead(day * 7)
    expect night_times(bo, path) == List.filled_by(7, i => midnight(20 + i))
    over = bo.get(path)
    expect over.text_at("winner") == "cleaner"
    expect over.int_at("cleaner_points") == 3_500 and over.int_at("spoiler_points") == 0
  })
}

test "a night is played up to 12 hours late, and after that it's put off" with scenarios {
  // Starting takes a moment, so duel.tests has the limit itself.
  (back_at, played, next) = each((12h - 1s, 1, 13), (12h + 1s, 0, 14))
  with_january_match((ann, _, path) => {
    kill()
    come_back(12, back_at)
    wait(3s)
    expect night_times(ann, path) == List.filled(played, midnight(12))
    expect ann.get(path).int_at("spoiler_points") == 500 * played
    expect ann.get(path).text_at("next_night") == midnight(next)
  })
}

test "an outage in the middle of the week moves only the nights to come" with scenarios {
  with_january_match((ann, bo, path) => {
    expect bo.put("{path}/steps", to_dollars).status() == 200
    skip_ahead(day * 2 - 2h)
    played = ann.get("{path}/nights").body
    for back_at in [13h, 14h] {
      power_loss()
      come_back(16, back_at)
      wait(3s)
      for player in [ann, bo] {
        expect player.get("{path}/nights").body == played
        expect player.get(path).text_at("next_night") == midnight(18)
      }
    }

    skip_ahead(day * 6)
    expect night_times(ann, path) == [12, 13, 18, 19, 20, 21, 22].map(midnight)
  })
}

test "whatever fails or races after an outage, new steps count for the night" with scenarios {
  set_time_limit(5m)
  with_january_match((ann, bo, path) => {
    sent = simulate(() => {
      move_clock(day * 8)
      tasks.all(() => bo.put("{path}/steps", to_dollars), () => ann.get(path), () => wait(3s)).0
    })

    expect becomes_true(5m, () => ann.get(path).json_at("next_night") == "\"{midnight(20)}\"")
    has_steps = bo.get(path).int_at("steps.size") == 1
    if sent.end is :status(200) { expect has_steps }
    expect sent.end is not :status(409)

    skip_ahead(14h)
    expect becomes_true(5m, () => night_times(ann, path) == [midnight(20)])
    expect reports(ann, path) == if has_steps { [[500, 0, 0, 500]] } else { [[0, 500, 0, 0]] }
  })
}

test "each match has its own sample and its own hidden rows" with scenarios {
  with_server(() => {
    ann = sign_up("ann")
    paths = ["bo", "cy"].map(name => arrange(ann, sign_up(name)))
    samples = paths.map(path => ann.get("{path}/sample").json_at("rows"))
    for path in paths {
      expect ann.post("{path}/faults", all_in_grams.replace("100", "50")).status() == 200
    }

    skip_ahead(day * 7)
    expect samples[0] != samples[1]
    expect reports(ann, paths[0]) != reports(ann, paths[1])
  })
}

test "whatever fails around midnight, the night is scored once, with the old steps" with scenarios {
  set_time_limit(5m)
  with_server(() => {
    (ann, bo) = (sign_up("ann"), sign_up("bo"))
    path = spoiled_match(ann, bo)
    _ = bo.put("{path}/steps", to_kilograms)
    late = simulate(() => {
      move_clock(15h)
      tasks.all(() => bo.put("{path}/steps", delete_all), () => wait(3s)).0
    })

    expect becomes_true(5m, () => not reports(ann, path).is_empty())
    expect reports(ann, path) == [[500, 0, 0, 500]]
    if late.end is :status(200) {
      expect bo.get(path).text_at("steps.0.repair.do") == "delete_row"
    }
  })
}

const all_copied = `{"faults":[{"kind":"near_duplicate","column":"depot","percent":100}]}`

// Plays two nights against a copy of every row. The copies are merged, and on the second night
// every row is then deleted.
fn merged_then_deleted(ann: TestClient, bo: TestClient) -> Text {
  path = arrange(ann, bo)
  expect ann.post("{path}/faults", all_copied).status() == 200
  expect bo.put("{path}/steps", step_list([merge_on_id])).status() == 200
  skip_ahead(day)
  expect bo.put("{path}/steps", step_list([merge_on_id, `{"repair":{"do":"delete_row"}}`])).status()
    == 200
  skip_ahead(day)
  path
}

test "a night is explained with its own steps, whatever comes after it" with scenarios {
  with_server(() => {
    (ann, bo) = (sign_up("ann"), sign_up("bo"))
    path = merged_then_deleted(ann, bo)
    first = bo.get("{path}/nights/1/debrief")
    expect first.body
      == `{"by_step":[{"step":{"when":[],"unless":[],"repair":{"do":"merge_duplicates","on":["id"]}},`
        + `"rescued":500,"damaged":0,"duplicates_removed":500,"points":1000}],"by_fault":null}`
    second = bo.get("{path}/nights/2/debrief")
    expect second.int_at("by_step.0.points") == 0 and second.int_at("by_step.1.points") == -25_500
    expect ann.get("{path}/nights/2/debrief").body
      == `{"by_step":null,"by_fault":[{"fault":{"kind":"near_duplicate","column":"depot","percent":100},`
        + `"price":200,"rescued":0,"left_wrong":500,"duplicates_removed":0,"duplicates_left":500,"points":1000}]}`

    // A night with no steps is explained too, and isn't taken for one whose steps weren't kept.
    _ = bo.put("{path}/steps", step_list([]))
    skip_ahead(day)
    power_loss()
    start([])
    expect bo.get("{path}/nights/1/debrief").body == first.body
    expect bo.get("{path}/nights/3/debrief").json_at("by_step") == "[]"

    skip_ahead(day * 3)
    expect ann.get("{path}/nights/1/debrief").json_at("by_step") == "null"
    expect bo.get("{path}/nights/6/debrief").json_at("by_fault") == "null"

    skip_ahead(day)
    over = ann.get("{path}/nights/1/debrief")
    expect over.json_at("by_step") == first.json_at("by_step")
    expect over.int_at("by_fault.0.duplicates_removed") == 500
    expect bo.get("{path}/nights/1/debrief").body == over.body
  })
}

test "only a night that has been played is explained, and only to its players" with scenarios {
  with_server(() => {
    (ann, bo, cy) = (sign_up("ann"), sign_up("bo"), sign_up("cy"))
    path = spoiled_match(ann, bo)
    for played in [3, 7] {
      skip_ahead(day * if played == 3 { 3 } else { 4 })
      for player in [ann, bo] {
        expect player.get("{path}/nights/{played}/debrief").status() == 200
        mistakes = player.get("{path}/nights/3/mistakes")
        expect if played == 3 {
          refusal(mistakes) == "409 wrong_phase"
        } else {
          mistakes.status() == 200
        }
      }

      for part in ["debrief", "mistakes"] {
        for n in ["0", "{played + 1}", "8", "-1", "{Int.min_value()}", "1.5", "last"] {
          for player in [ann, bo] {
            expect player.get("{path}/nights/{n}/{part}").status() == 404
          }
        }

        for n in ["0", "3", "4", "8", "last"] {
          refused = cy.get("{path}/nights/{n}/{part}")
          expect refused.status() == 404
          expect refused.body == cy.get("/matches/none/nights/{n}/{part}").body
        }
      }
    }
  })
}

data SentMistake is Json {
  row: Int,
  clean: List<Text>,
  dirty: List<Text>,
  cleaned: List<Text>?,
  wrong: List<json.RawJson>,
}

fn pages_of(player: TestClient, mistakes: Str, limit: Int) -> List<List<SentMistake>> {
  var pages = List<List<SentMistake>>(), from = ""
  loop {
    reply = player.get("{mistakes}?limit={limit}&from={from}")
    pages.push(json.decode<List<SentMistake>>(reply.json_at("rows")))
    if reply.json_at("next") == "null" { return pages }
    from = reply.text_at("next")
  }
}

test "the mistakes open when the match is over, and come in pages" with scenarios {
  set_time_limit(2m)
  set_depot = `{"repair":{"do":"set","column":"depot","text":"x"}}`
  divide = `{"repair":{"do":"divide","column":"price_usd","by":10}}`
  with_server(() => {
    (ann, bo) = (sign_up("ann"), sign_up("bo"))
    path = arrange(ann, bo)
    _ = ann.post("{path}/faults", all_in_cents)
    _ = bo.put("{path}/steps", step_list([
      set_depot,
      set_depot.replace(`"x"`, `"y"`),
      divide,
      divide,
    ]))
    skip_ahead(day)
    _ = bo.put("{path}/steps", step_list([
      `{"repair":{"do":"trim","column":"note"}}`,
      divide.replace("10", "100"),
    ]))
    skip_ahead(day * 5)
    mistakes = "{path}/nights/1/mistakes"
    for player in [ann, bo] { expect refusal(player.get(mistakes)) == "409 wrong_phase" }

    skip_ahead(day)
    expect ann.get("{path}/nights/7/mistakes").body == `{"rows":[],"next":null}`
    pages = pages_of(ann, mistakes, 200)
    expect pages.map(page => page.size) == [200, 200, 100]
    for at, sent in pages.flat_map(page => page) {
      expect sent.row == at and sent.dirty[7] == sent.clean[7].replace(".", "")
      expect sent.cleaned == some(sent.clean[..2] + ["y"] + sent.clean[3..])
      expect json.encode(sent.wrong) == `[{"outcome":"damaged","column":"depot","step":0}]`
    }

    first = bo.get(mistakes)
    expect first.int_at("rows.size") == 50 and first.body == ann.get(mistakes).body
    for from in ["nonsense", "-1", "500"] {
      expect bo.get("{mistakes}?from={from}").body == first.body
    }

    for limit in [0, 201] { expect bo.get("{mistakes}?limit={limit}").status() == 400 }
  })
}

test "a deleted row's mistakes have no cleaned row, and every cell wrong" with scenarios {
  set_time_limit(2m)
  with_server(() => {
    (ann, bo) = (sign_up("ann"), sign_up("bo"))
    mistakes = "{merged_then_deleted(ann, bo)}/nights/2/mistakes"
    skip_ahead(day * 5)
    expect bo.get(mistakes).json_at("rows.0.cleaned") == "null"

    // The last page is full, and no empty one follows it.
    pages = pages_of(bo, mistakes, 200)
    expect pages.map(page => page.size) == List.filled(5, 200)
    expect pages.all(page => page.all(sent => sent.cleaned is none and sent.wrong.size == 9))
    expect json.encode(pages[4][199].wrong[1..3])
      == `[{"outcome":"damaged","column":"customer","step":1},`
        + `{"outcome":"left_wrong","column":"depot","fault":0}]`
  })
}

// A store that was written before nights kept their steps, by a scene that ended on 3 March. Ann
// put every weight in grams. Bo deleted every row on night 1, and went back to kilograms on
// night 2.
const old_store: [(Str, [u8])] = embed "old_store/"

test "nights from before steps were kept have no debrief, and later ones do" with scenarios {
  with_upgraded_server(old_store, () => {
    (ann, bo) = (log_in("ann"), log_in("bo"))
    path = newest_match(ann)
    for (days, phase) in [(1, "cleaning"), (4, "finished")] {
      skip_ahead(day * days)
      kill()
      start([])
      expect ann.get(path).text_at("phase") == phase
      expect reports(ann, path)[..3]
        == [[0, 500, 4_000, -12_000], [500, 0, 0, 500], [500, 0, 0, 500]]
      for part in ["1/debrief", "2/debrief", "1/mistakes", "2/mistakes"] {
        for player in [ann, bo] {
          expect refusal(player.get("{path}/nights/{part}")) == "409 no_debrief"
        }
      }

      third = bo.get("{path}/nights/3/debrief")
      expect third.json_at("by_step.0.step") == bo.get(path).json_at("steps.0")
      expect third.int_at("by_step.size") == 1 and third.int_at("by_step.0.rescued") == 500
    }

    expect ann.get("{path}/nights/3/mistakes").int_at("rows.size") == 0
    expect sign_up("cy").get("{path}/nights/1/debrief").status() == 404
  })
}

// A store that was written while two shifts could strike one parcel, by a scene that ended on
// 3 March. Ann shifted the price twice, at 90% of post, and Bo shifts it back. They've had two
// nights. A third member is named bob@example.com.
const two_shifts_store: [(Str, [u8])] = embed "two_shifts_store/"

// The expected values are what the version that wrote the store answered.
test "two shifts that were already in play carry on as before" with scenarios {
  with_upgraded_server(two_shifts_store, () => {
    (ann, bo) = (log_in("ann"), log_in("bo"))
    path = newest_match(ann)
    fingerprints = ["sample", "nights", "nights/1/debrief", "nights/2/debrief"].map(part => {
      bodies = ann.get("{path}/{part}").body + bo.get("{path}/{part}").body
      copy codec.hex(sha256.sha256(bodies))[..16]
    })

    expect fingerprints
      == ["70525876806f2ce3", "4525d08c93a01383", "69583728ac74f497", "61f89efef8cd3ea9"]

    skip_ahead(day * 5)
    expect reports(ann, path).map(night => (night[0], night[1]))
      == [(50, 162), (54, 192), (38, 165), (45, 179), (52, 154), (61, 155), (76, 154)]
  })
}

test "a member named by an email address can be challenged, whenever they joined" with scenarios {
  with_upgraded_server(two_shifts_store, () => {
    (ann, earlier, _) = (log_in("ann"), log_in("bob@example.com"), sign_up("cy@home"))
    made = challenge(ann, "BOB@example.com")
    expect made.status() == 201
    path = path_of(made)
    expect waiting_at(earlier, path) == "you" and earlier.post("{path}/accept", "").status() == 200

    expect challenge(earlier, "cy@home").status() == 201
    expect refusal(challenge(earlier, "bob@example.com")) == "422 own_name"
    expect refusal(challenge(earlier, "nobody@example.com")) == "422 unknown_opponent"
  })
}

// Returns the path of a match against Ann. Each one has the same rows.
fn same_rows(ann: TestClient, cleaner: TestClient, faults: Str, steps: Str) -> Text {
  for seed in [1, 2] { Random.below.answer_next(seed) }
  path = arrange(ann, cleaner)
  expect ann.post("{path}/faults", faults).status() == 200
  expect cleaner.put("{path}/steps", steps).status() == 200
  path
}

test "a debrief doesn't tell what the opponent's moves are, or how many" with scenarios {
  comma = `{"kind":"decimal_comma","column":"price_usd","percent":100}`
  by_carrier =
    ["post", "courier", "freight"].map(it => comma.replace("}", ",\"carrier\":\"{it}\"}"))
  (one_fault, three_faults) = (fault_list([comma]), fault_list(by_carrier.map(it => it[..])))
  mend = `{"repair":{"do":"replace","column":"price_usd","find":",","text":"."}}`
  with_server(() => {
    (ann, bo, cy, di) = (sign_up("ann"), sign_up("bo"), sign_up("cy"), sign_up("di"))
    plain = same_rows(ann, bo, one_fault, step_list([mend]))
    more_faults = same_rows(ann, cy, three_faults, step_list([mend]))
    more_steps = same_rows(ann, di, one_fault, step_list([merge_on_id, mend, mend]))
    skip_ahead(day)
    debrief = "/nights/1/debrief"
    expect bo.get(plain + debrief).int_at("by_step.0.rescued") == 500
    expect bo.get(plain + debrief).body == cy.get(more_faults + debrief).body
    expect ann.get(plain + debrief).body == ann.get(more_steps + debrief).body
  })
}

test "a debrief that's read while the steps change is the same for every reader" with scenarios {
  with_server(() => {
    (ann, bo) = (sign_up("ann"), sign_up("bo"))
    path = spoiled_match(ann, bo)
    _ = bo.put("{path}/steps", to_kilograms)
    skip_ahead(day)
    before = bo.get("{path}/nights/1/debrief").body
    (bodies, moved) = simulate(
      only: [],
      () => tasks.all(
        () => tasks.map_index(2, _ => bo.get("{path}/nights/1/debrief").body),
        () => bo.put("{path}/steps", delete_all).status(),
      ),
    )

    expect bodies == [before, before] and moved == 200
  })
}

const no_matches = `{"matches":[],"next":null}`

fn filtered_lists(player: TestClient) -> List<Text> {
  ["you", "opponent"].map(whom => player.get("/matches?waiting_for={whom}").body)
}

test "a challenge waits for the player who was challenged" with scenarios {
  with_server(() => {
    (ann, bo) = (sign_up("ann"), sign_up("bo"))
    made = challenge(ann, "bo")
    path = path_of(made)
    expect waiting(made) == "opponent"
    expect waiting_at(bo, path) == "you" and waiting_at(ann, path) == "opponent"
    expect filtered_lists(bo) == [bo.get("/matches").body, no_matches]
    expect filtered_lists(ann) == [no_matches, ann.get("/matches").body]

    expect bo.delete(path).status() == 204
    for player in [ann, bo] { expect filtered_lists(player) == [no_matches, no_matches] }
  })
}

test "an accepted match waits for the spoiler, until their faults are taken" with scenarios {
  with_server(() => {
    (ann, bo) = (sign_up("ann"), sign_up("bo"))
    path = path_of(challenge(ann, "bo"))
    expect waiting(bo.post("{path}/accept", "")) == "opponent"
    expect waiting_at(ann, path) == "you"

    too_dear = all_in_grams.replace("grams", "pounds")
    expect refusal(ann.post("{path}/faults", too_dear)) == "422 over_budget"
    expect waiting_at(ann, path) == "you" and waiting_at(bo, path) == "opponent"
  })
}

test "a spoiled match waits for the cleaner, whenever they have no steps in" with scenarios {
  with_server(() => {
    (ann, bo) = (sign_up("ann"), sign_up("bo"))
    path = arrange(ann, bo)
    expect ann.post("{path}/faults", all_in_cents).status() == 200
    expect waiting_at(bo, path) == "you"
    expect bo.post("{path}/preview", delete_all).status() == 200
    expect waiting_at(bo, path) == "you"
    kill()
    start([])
    expect waiting_at(bo, path) == "you"
    skip_ahead(day)
    expect reports(bo, path).size == 1 and waiting_at(bo, path) == "you"

    expect waiting(bo.put("{path}/steps", delete_all)) == "null"
    expect waiting_at(bo, path) == "null"
    expect waiting(bo.put("{path}/steps", step_list([]))) == "you"
    expect waiting_at(bo, path) == "you"
  })
}

test "the spoiler isn't told whether the cleaner has steps in" with scenarios {
  with_server(() => {
    (ann, bo) = (sign_up("ann"), sign_up("bo"))
    path = arrange(ann, bo)
    spoiled = ann.post("{path}/faults", all_in_cents)
    expect waiting(spoiled) == "null"
    for steps in [delete_all, step_list([])] {
      expect bo.put("{path}/steps", steps).status() == 200
      expect ann.get(path).body == spoiled.body and waiting_at(ann, path) == "null"
    }
  })
}

test "a finished match waits for nobody, and the next for its new spoiler" with scenarios {
  with_server(() => {
    (ann, bo) = (sign_up("ann"), sign_up("bo"))
    path = spoiled_match(ann, bo)
    skip_ahead(day * 7)
    expect waiting_at(ann, path) == "null" and waiting_at(bo, path) == "null"

    again = path_of(challenge(ann, "bo"))
    expect bo.get(again).text_at("spoiler") == "bo" and waiting_at(bo, again) == "you"
    expect waiting(bo.post("{again}/accept", "")) == "you"
    expect waiting_at(ann, again) == "opponent"
  })
}

// Ann, Cy and Di challenge Bo, in that order, and then he challenges Eve.
fn busy_bo() -> TestClient {
  bo = sign_up("bo")
  for name in ["ann", "cy", "di"] { expect challenge(sign_up(name), "bo").status() == 201 }
  _ = sign_up("eve")
  expect challenge(bo, "eve").status() == 201
  bo
}

// Returns whom Bo plays in each match on a page.
fn rivals(page: Reply) -> List<Text> {
  List.filled_by(page.int_at("matches.size"), i => {
    spoiler = page.text_at("matches.{i}.spoiler")
    if spoiler == "bo" { page.text_at("matches.{i}.cleaner") } else { spoiler }
  })
}

test "a filtered list pages through just its own matches, newest first" with scenarios {
  with_server(() => {
    bo = busy_bo()
    first = bo.get("/matches?waiting_for=you&limit=2")
    expect rivals(first) == ["di", "cy"]
    second = bo.get("/matches?waiting_for=you&limit=2&from={first.text_at("next")}")
    expect rivals(second) == ["ann"] and second.json_at("next") == "null"
    expect rivals(bo.get("/matches")) == ["eve", "di", "cy", "ann"]

    // No empty page follows a full one, though he has older matches.
    theirs = bo.get("/matches?waiting_for=opponent&limit=1")
    expect rivals(theirs) == ["eve"] and theirs.json_at("next") == "null"

    for other_list in ["/matches?limit=9", "/matches?waiting_for=opponent"] {
      expect bo.get("{other_list}&from={first.text_at("next")}").body == bo.get(other_list).body
    }
  })
}

test "answering challenges between pages skips and repeats none" with scenarios {
  (method, part, status) = each(("POST", "/accept", 200), ("DELETE", "", 204))
  with_server(() => {
    bo = busy_bo()
    ids = ids_on(bo.get("/matches"))
    first = bo.get("/matches?waiting_for=you&limit=1")
    expect rivals(first) == ["di"]
    for id in ids[1..3] {
      expect bo.call(method, match_path(id) + part, "").status() == status
    }

    second = bo.get("/matches?waiting_for=you&limit=1&from={first.text_at("next")}")
    expect rivals(second) == ["ann"] and second.json_at("next") == "null"
  })
}

test "any other waiting_for is refused, as a bad limit is" with scenarios {
  with_server(() => {
    ann = sign_up("ann")
    for value in ["me", "null", "", "You", "0"] {
      for name in ["waiting_for", "limit"] {
        expect refusal(ann.get("/matches?{name}={value}")) == "400 bad_request"
      }
    }

    expect ann.get("/matches?waiting_for=you&from=").body == no_matches
  })
}

// The library removes a member's matches in a later change, so these requests race with that.
test "a match that's withdrawn by leaving at once waits for nobody" with scenarios {
  with_server(() => {
    (ann, bo, cy) = (sign_up("ann"), sign_up("bo"), sign_up("cy"))
    whom = each("you", "opponent")
    for (rival, name) in [(cy, "cy"), (ann, "ann")] {
      made = if whom == "you" { challenge(rival, "bo") } else { challenge(bo, name) }
      expect made.status() == 201
    }

    (filtered, full) = simulate(only: [], () => {
      expect ann.delete("/me").status() == 204
      tasks.all(() => bo.get("/matches?waiting_for={whom}&limit=1"), () => bo.get("/matches"))
    })

    expect rivals(filtered) == ["cy"] and filtered.json_at("next") == "null"
    expect full.body.count("\"waiting_for\":\"{whom}\"") == 1
  })
}

test "a match that has begun still waits for its cleaner after the spoiler leaves" with scenarios {
  with_server(() => {
    (ann, bo) = (sign_up("ann"), sign_up("bo"))
    path = spoiled_match(ann, bo)
    expect ann.delete("/me").status() == 204
    wait(1m)
    expect waiting_at(bo, path) == "you"
  })
}

test "a match that an older version stored says whose move it is" with scenarios {
  with_upgraded_server(old_store, () => {
    bo = log_in("bo")
    path = newest_match(bo)
    expect waiting_at(bo, path) == "null"
    expect bo.put("{path}/steps", step_list([])).status() == 200
    expect waiting_at(bo, path) == "you"
  })
}

test "a match that still waits is on one page, whatever moves race with the reads" with scenarios {
  with_server(() => {
    bo = busy_bo()
    (ids, ann, eve) = (ids_on(bo.get("/matches")), log_in("ann"), log_in("eve"))
    [with_eve, with_di, with_cy, with_ann] = ids else panic("he has four matches")
    (listed, statuses) = simulate(
      only: [],
      () => tasks.all(
        () => ids_in_pages(bo, "waiting_for=you", 1),
        () => tasks.all(
          () => bo.post("{match_path(with_di)}/accept", "").status(),
          () => eve.post("{match_path(with_eve)}/accept", "").status(),
          () => ann.delete(match_path(with_ann)).status(),
        ),
      ),
    )

    expect statuses == (200, 200, 204)
    expect listed.has(with_cy)
    expect listed == ids.filter(id => listed.has(id))
    expect ids_in_pages(bo, "waiting_for=you", 1) == [with_eve, with_cy]
  })
}

fn ids_on(page: Reply) -> List<Text> {
  List.filled_by(page.int_at("matches.size"), i => page.text_at("matches.{i}.id"))
}

// Follows `next` to the end of a list. Only the last page may be short.
fn ids_in_pages(player: TestClient, filter: Str, limit: Int) -> List<Text> {
  var ids = List<Text>(), from = ""
  loop {
    page = player.get("/matches?{filter}&limit={limit}&from={from}")
    ids.append(ids_on(page))
    if page.json_at("next") == "null" { return ids }
    expect page.int_at("matches.size") == limit
    from = page.text_at("next")
  }
}

// Twenty steps of eight conditions and a `replace`, with every text 100 bytes long.
fn longest_steps() -> Text {
  four = List.filled(4, `{"test":"equals","column":"id","text":"TEXT"}`).join(",")
  repair = `{"do":"replace","column":"note","find":"TEXT","text":"TEXT"}`
  step = "\{\"when\":[{four}],\"unless\":[{four}],\"repair\":{repair}}"
  step_list(List.filled(20, step[..])).replace("TEXT", "x".repeat(100))
}

test "long steps make a page short, and following next still gives each match once" with scenarios {
  set_time_limit(2m)
  with_server(() => {
    bo = sign_up("bo")
    var made = List<Text>()
    for i in 0..45 {
      wait(10m, jumps: 1)  // Sign-ups have a rate limit.
      rival = sign_up("rival{i}")
      path = arrange(rival, bo)
      made.push(rival.post("{path}/faults", all_in_cents).text_at("id"))
    }

    // A match that's in a filtered list shows no steps, so those pages are full.
    expect ids_in_pages(bo, "waiting_for=you", 40) == made.reversed()

    for id in made {
      expect bo.put("{match_path(id)}/steps", longest_steps()).status() == 200
    }

    first = bo.get("/matches?limit=50")
    rest = bo.get("/matches?limit=50&from={first.text_at("next")}")
    expect first.int_at("matches.size") == 34 and rest.json_at("next") == "null"
    expect ids_on(first) + ids_on(rest) == made.reversed()
  })
}

type Member = ann | bo | cy
type Stage = invited | spoiling | no_steps | has_steps | finished
data ModelMatch { id: Text, challenged: Member, spoiler: Member, cleaner: Member, stage: Stage }

fn ModelMatch.has(self, member: Member) -> Bool { member == @spoiler or member == @cleaner }

fn ModelMatch.told_to(self, member: Member) -> Str {
  awaited = match @stage {
    :invited => @challenged
    :spoiling => @spoiler
    :no_steps if member == @cleaner => @cleaner  // Rule 4 keeps this from the spoiler.
    else => return "null"
  }

  if awaited == member { "you" } else { "opponent" }
}

// Makes the next move in a match that isn't over. Once the faults are in, steps go in and out.
fn ModelMatch.advance(edit self, clients: [TestClient]) {
  path = match_path(@id)
  (reply, stage) = match @stage {
    :invited => (clients[Int(@challenged)].post("{path}/accept", ""), Stage.spoiling)
    :spoiling => (clients[Int(@spoiler)].post("{path}/faults", all_in_grams), Stage.no_steps)
    :no_steps => (clients[Int(@cleaner)].put("{path}/steps", delete_all), Stage.has_steps)
    else => (clients[Int(@cleaner)].put("{path}/steps", step_list([])), Stage.no_steps)
  }

  expect reply.status() == 200
  @stage = stage
}

// `moves` are made in the pair's open match, and the first is a challenge if they have none.
type MoveCount = Int where 1 <= it <= 5
type Action = moves(Member, Member, MoveCount) | withdraw(Member) | week | crash
type Actions = List<Action> where it.size <= 10

fn act(action: Action, clients: [TestClient], edit model: List<ModelMatch>) {
  match action {
    :moves(one, other, count) => if one != other {
      for _ in 0..count {
        last = model.find_last_where(it => it.has(one) and it.has(other))
        if last is some(at) and model[at].stage is not :finished {
          model[at].advance(clients)
          continue
        }

        id = challenge(clients[Int(one)], other.name).text_at("id")
        swaps = last is some(at) and model[at].spoiler == one
        (spoiler, cleaner) = if swaps { (other, one) } else { (one, other) }
        model.push(ModelMatch { id, challenged: other, spoiler, cleaner, stage: :invited })
      }
    }
    :withdraw(member) => {
      at = model.find_where(it => it.has(member) and it.stage is :invited | :spoiling) else return
      expect clients[Int(member)].delete(match_path(model.remove(at).id)).status() == 204
    }
    :week => {
      skip_ahead(day * 8)
      for edit game in model {
        if game.stage is :no_steps | :has_steps { game.stage = :finished }
      }
    }
    :crash => {
      kill()
      start([])
    }
  }
}

test "the field and the filter agree with a plain list" (actions: Actions) with scenarios {
  set_time_limit(5m)
  with_server(() => {
    var model = List<ModelMatch>(), clients = Member.all.map(member => sign_up(member.name))
    for action in actions {
      act(action, clients, edit model)

      // Several weeks could outlast a session.
      if action is :week { clients = Member.all.map(member => log_in(member.name)) }
      for member in Member.all {
        (player, mine) = (clients[Int(member)], model.reversed().filter(it => it.has(member)))
        expect ids_on(player.get("/matches")) == mine.map(it => it.id)
        for game in mine {
          expect waiting(player.get(match_path(game.id))) == game.told_to(member)
        }

        for whom in ["you", "opponent"] {
          expect ids_in_pages(player, "waiting_for={whom}", 1)
            == mine.filter(it => it.told_to(member) == whom).map(it => it.id)
        }
      }
    }
  })
}

// The next tests run in two worlds, and fail if an outsider is sent anything different by any
// route. They're slow, since they try each word as :id with each number as :n. This sends the
// requests that they can't make up by themselves.
fn try_moves(player: TestClient, path: Str) {
  _ = player.post("{path}/faults", all_in_grams)
  _ = player.post("{path}/preview", to_kilograms)
  _ = player.delete(path)
}

test "nobody else can tell which steps the cleaner has in, if any, before the night"
    with scenarios {
  set_time_limit(10m)
  other_steps = each(copy delete_all, step_list([]))

  // With weights in grams, each one in the sample would be tried as :n, which is too many requests.
  commas = all_in_grams.replace("in_grams", "decimal_comma")
  two_worlds.run(with_server, worlds => {
    (ann, bo, cy) = (sign_up("ann"), sign_up("bo"), sign_up("cy"))
    path = arrange(ann, bo)
    expect ann.post("{path}/faults", commas).status() == 200
    _ = worlds.secretly_either(
      owner: bo,
      outsiders: [ann, cy, anonymous()],
      () => bo.put("{path}/steps", to_kilograms),
      () => bo.put("{path}/steps", other_steps),
    )

    for outsider in [ann, cy] { try_moves(outsider, path) }
    worlds.also_get(["/matches?waiting_for=you", "/matches?waiting_for=opponent"])
  })
}

// Both lists make the same rows, so not even the sample or the reports may tell them apart.
test "nobody else can tell which faults made the sample and the report" with scenarios {
  swapped = `{"faults":[{"kind":"swapped_dates","column":"ordered","percent":50}]}`
  set_time_limit(10m)
  two_worlds.run(with_server, worlds => {
    (ann, bo, cy) = (sign_up("ann"), sign_up("bo"), sign_up("cy"))
    path = arrange(ann, bo)
    spoiled = worlds.secretly_either(
      owner: ann,
      outsiders: [bo, cy, anonymous()],
      () => ann.post("{path}/faults", swapped),
      () => ann.post("{path}/faults", swapped.replace("ordered", "delivered")),
    )

    expect spoiled.status() == 200
    skip_ahead(day)
    for outsider in [bo, cy] { try_moves(outsider, path) }
    worlds.also_get(["{path}/nights/1/debrief", "{path}/nights/1/mistakes"])
  })
}

// Makes Cy's match with `seed` for its sample, and then Ann's with `seed` for its hidden rows.
fn matches_from_seed(ann: TestClient, cy: TestClient, seed: Int) -> Reply {
  for drawn in [seed, 1, 1, seed] { Random.below.answer_next(drawn) }
  _ = challenge(cy, "di")
  challenge(ann, "bo")
}

// The secret is Ann and Bo's hidden seed. It needs an owner who can tell the worlds apart, so it's
// also the seed of Cy's sample, in another match.
test "neither player can tell what the hidden rows are before their night" with scenarios {
  set_time_limit(10m)
  two_worlds.run(with_server, worlds => {
    (ann, bo, cy, di) = (sign_up("ann"), sign_up("bo"), sign_up("cy"), sign_up("di"))
    made = worlds.secretly_either(
      owner: cy,
      outsiders: [ann, bo],
      () => matches_from_seed(ann, cy, 2),
      () => matches_from_seed(ann, cy, 3),
    )

    _ = di.post("{newest_match(di)}/accept", "")
    path = path_of(made)
    _ = bo.post("{path}/accept", "")
    _ = ann.get("{path}/sample")
    for percent in 1..=10 {
      _ = ann.post("{path}/faults", all_in_grams.replace("100", "{percent}"))
    }

    expect bo.put("{path}/steps", to_kilograms).status() == 200
    for player in [ann, bo] { try_moves(player, path) }
    skip_ahead(14h)
  })
}

test "other people can't tell that a match exists" with scenarios {
  set_time_limit(10m)
  two_worlds.run(with_server, worlds => {
    (ann, _, cy, _) = (sign_up("ann"), sign_up("bo"), sign_up("cy"), sign_up("di"))
    made = worlds.secretly(owner: ann, outsiders: [cy, anonymous()], () => challenge(ann, "bo"))
    try_moves(cy, path_of(made))
    expect challenge(cy, "ann").status() == 201
  })
}

// A customer is three people who play each other. The next two tests find each route by themselves.
fn set_up_customer(name: Str) -> Customer {
  (host, rival, friend) = (sign_up(name), sign_up("{name}-rival"), sign_up("{name}-friend"))
  path = arrange(host, rival)
  _ = host.post("{path}/faults", all_in_grams)
  _ = rival.post("{path}/preview", to_kilograms)
  _ = rival.put("{path}/steps", to_kilograms)

  // These two can still be withdrawn, and the second can be accepted.
  _ = arrange(host, friend)
  _ = challenge(friend, "{name}-rival")

  spare = log_in(name)
  Customer {
    people: [host, rival, friend],
    leavers: [(spare, spare.new_request("POST", "/logout", ""))],
  }
}

test "each route keeps one group's matches from another" with scenarios {
  set_time_limit(5m)

  // Any member may be challenged by name.
  access_test.run(with_server, set_up_customer, [
    :shared_input("POST /matches", "opponent"),
    :untested("/matches/:id/nights/:n/*"),  // The next test has those.
  ])
}

// This moves the clock, which would end the other customer's match too, so it's kept apart.
fn set_up_finished_match(name: Str) -> Customer {
  (host, rival) = (sign_up(name), sign_up("{name}-rival"))
  path = arrange(host, rival)
  _ = host.post("{path}/faults", all_in_grams)
  sign = `{"repair":{"do":"set","column":"note","text":"NAME"}}`.replace("NAME", name)
  _ = rival.put("{path}/steps", step_list([sign]))
  skip_ahead(day * 8)
  _ = host.get("{path}/nights/1/debrief")
  _ = host.get("{path}/nights/1/mistakes?limit=1")
  Customer { people: [host, rival] }
}

test "a finished match is explained to no other group" with scenarios {
  set_time_limit(5m)
  access_test.run(with_server, set_up_finished_match, [
    :shared_input("POST /matches", "opponent"),
    :untested("/matches/:id/accept"),
    :untested("/matches/:id/faults"),
    :untested("/matches/:id/steps"),
    :untested("DELETE /matches/:id"),
    :untested("DELETE /me"),
  ])
}

test "no sequence of requests breaks a rule" (seed: request_search.Seed) with scenarios {
  request_search.run(with_server, seed, set_up_customer)
}
