// When nights are played, with the server up and after an outage.
import tasks
import time
import server/scenarios { TestClient, becomes_true, day, kill, move_clock, power_loss, start, wait }
import ../main { with_server, with_stopped_server }
import ./helpers {
  all_in_cents, all_in_grams, arrange, challenge, delete_all, refusal, reports, sign_up, skip_ahead,
  spoiled_match, step_list, to_dollars, to_kilograms,
}

test "each night scores the steps that were in at midnight" with scenarios {
  with_server(() => {
    (ann, bo) = (sign_up("ann"), sign_up("bo"))
    path = spoiled_match(ann, bo)
    skip_ahead(14h)
    expect reports(bo, path).is_empty()
    skip_ahead(1h)
    _ = bo.put("{path}/steps", delete_all)
    skip_ahead(day)
    _ = bo.put("{path}/steps", to_kilograms)
    skip_ahead(day)
    expect reports(bo, path) == [[0, 500, 0, 0], [0, 500, 4_000, -12_000], [500, 0, 0, 500]]
    expect ann.get("{path}/nights").int_at("nights.2.columns.weight_kg.rescued") == 500

    // The server is down over the last midnight, and is back within 12 hours.
    skip_ahead(day * 3)
    power_loss()
    move_clock(day + 11h)
    start([])
    expect refusal(bo.put("{path}/steps", delete_all)) == "409 wrong_phase"
    wait(5s)
    expect reports(ann, path)[2..] == List.filled(5, [500, 0, 0, 500])
    over = ann.get(path)
    expect over.text_at("phase") == "finished" and over.text_at("winner") == "spoiler"
    expect over.int_at("cleaner_points") == -9_500 and over.int_at("spoiler_points") == 1_000
  })
}

fn counts(kept: Int = 0, rescued: Int = 0, damaged: Int = 0) -> Text {
  "\{\"kept\":{kept},\"rescued\":{rescued},\"left_wrong\":0,\"damaged\":{damaged}}"
}

test "a report counts every cell, in total and by column" with scenarios {
  set_depot = `{"repair":{"do":"set","column":"depot","text":"x"}}`
  divide = `{"repair":{"do":"divide","column":"price_usd","by":100}}`
  with_server(() => {
    (ann, bo) = (sign_up("ann"), sign_up("bo"))
    path = arrange(ann, bo)
    expect ann.post("{path}/faults", all_in_cents).status() == 200
    expect bo.put("{path}/steps", step_list([set_depot, divide])).status() == 200
    skip_ahead(day)

    reply = bo.get("{path}/nights")
    expect reply.json_at("nights.0.cells") == counts(kept: 3_500, rescued: 500, damaged: 500)
    expect reply.int_at("nights.0.cleaner_points") == -1_000
    expect reply.int_at("nights.0.spoiler_points") == 0
    expect reply.int_at("nights.0.duplicates_removed") == 0
    expect reply.int_at("nights.0.duplicates_left") == 0
    expect reply.json_at("nights.0.columns.depot") == counts(damaged: 500)
    expect reply.json_at("nights.0.columns.price_usd") == counts(rescued: 500)
    for column in ["id", "customer", "carrier", "ordered", "delivered", "weight_kg", "note"] {
      expect reply.json_at("nights.0.columns.{column}") == counts(kept: 500)
    }
  })
}

test "each match has its own sample and its own hidden rows" with scenarios {
  with_server(() => {
    ann = sign_up("ann")
    paths = ["bo", "cy"].map(name => arrange(ann, sign_up(name)))
    samples = paths.map(path => ann.get("{path}/sample").json_at("rows"))
    for path in paths {
      expect ann.post("{path}/faults", all_in_grams.replace("100", "50")).status() == 200
    }

    skip_ahead(day * 7)
    expect samples[0] != samples[1]
    expect reports(ann, paths[0]) != reports(ann, paths[1])
  })
}

test "whatever fails around midnight, the night is scored once, with the old steps" with scenarios {
  set_time_limit(5m)
  with_server(() => {
    (ann, bo) = (sign_up("ann"), sign_up("bo"))
    path = spoiled_match(ann, bo)
    _ = bo.put("{path}/steps", to_kilograms)
    late = simulate(() => {
      move_clock(15h)
      tasks.all(() => bo.put("{path}/steps", delete_all), () => wait(3s)).0
    })

    expect becomes_true(5m, () => not reports(ann, path).is_empty())
    expect reports(ann, path) == [[500, 0, 0, 500]]
    if late.end is :status(200) {
      expect bo.get(path).text_at("steps.0.repair.do") == "delete_row"
    }
  })
}

fn midnight(january: Int) -> Text { "2027-01-{january}T00:00:00.000Z" }

// Starts the server, which has been down, on a day of January 2027.
fn come_back(january: Int, at: Duration) {
  move_clock((time.parse(midnight(january)) else panic("it's a date")) + at - Clock.now())
  start([])
}

// Ann puts every price in cents on 11 January at 10:00. The scene gets her, Bo and their match.
fn with_january_match(scene: fn(TestClient, TestClient, Text)) {
  with_stopped_server(() => {
    come_back(11, 10h)
    (ann, bo) = (sign_up("ann"), sign_up("bo"))
    path = arrange(ann, bo)
    expect ann.post("{path}/faults", all_in_cents).text_at("next_night") == midnight(12)
    scene(ann, bo, path)
  })
}

fn night_times(player: TestClient, path: Str) -> List<Text> {
  reply = player.get("{path}/nights")
  List.filled_by(reply.int_at("nights.size"), i => reply.text_at("nights.{i}.at"))
}

test "the cleaner still has their week after an outage" with scenarios {
  with_january_match((_, bo, path) => {
    skip_ahead(1h)
    kill()
    come_back(19, 9h)
    submitted = bo.put("{path}/steps", to_dollars)
    expect submitted.status() == 200
    expect submitted.text_at("phase") == "cleaning" and night_times(bo, path).is_empty()
    expect submitted.text_at("next_night") == midnight(20)

    skip_ahead(day * 7)
    expect night_times(bo, path) == List.filled_by(7, i => midnight(20 + i))
    over = bo.get(path)
    expect over.text_at("winner") == "cleaner"
    expect over.int_at("cleaner_points") == 3_500 and over.int_at("spoiler_points") == 0
  })
}

test "a night is played up to 12 hours late, and after that it's put off" with scenarios {
  // Starting takes a moment, so duel.tests has the limit itself.
  (back_at, played, next) = each((12h - 1s, 1, 13), (12h + 1s, 0, 14))
  with_january_match((ann, _, path) => {
    kill()
    come_back(12, back_at)
    wait(3s)
    expect night_times(ann, path) == List.filled(played, midnight(12))
    expect ann.get(path).int_at("spoiler_points") == 500 * played
    expect ann.get(path).text_at("next_night") == midnight(next)
  })
}

test "an outage in the middle of the week moves only the nights to come" with scenarios {
  with_january_match((ann, bo, path) => {
    expect bo.put("{path}/steps", to_dollars).status() == 200
    skip_ahead(day * 2 - 2h)
    played = ann.get("{path}/nights").body
    for back_at in [13h, 14h] {
      power_loss()
      come_back(16, back_at)
      wait(3s)
      for player in [ann, bo] {
        expect player.get("{path}/nights").body == played
        expect player.get(path).text_at("next_night") == midnight(18)
      }
    }

    skip_ahead(day * 6)
    expect night_times(ann, path) == [12, 13, 18, 19, 20, 21, 22].map(midnight)
  })
}

test "a match isn't over while its last night is put off, even twice" with scenarios {
  with_january_match((ann, bo, path) => {
    skip_ahead(day * 5 + 16h)
    kill()
    come_back(18, 13h)
    wait(3s)
    held_up = ann.get(path)
    expect held_up.text_at("phase") == "cleaning" and held_up.json_at("winner") == "null"
    expect held_up.text_at("next_night") == midnight(20)
    for player in [ann, bo] {
      expect refusal(player.get("{path}/nights/1/mistakes")) == "409 wrong_phase"
      expect player.get("{path}/nights/7/debrief").status() == 404
    }

    expect refusal(challenge(ann, "bo")) == "409 match_open"
    expect refusal(challenge(bo, "ann")) == "409 match_open"
    expect bo.put("{path}/steps", to_dollars).status() == 200
    expect ann.get(path).json_at("steps") == "null"

    skip_ahead(1h)
    kill()
    come_back(21, 9h)
    wait(3s)
    expect ann.get(path).text_at("next_night") == midnight(22)

    skip_ahead(15h)
    expect night_times(ann, path) == [12, 13, 14, 15, 16, 17, 22].map(midnight)
    over = ann.get(path)
    expect over.text_at("winner") == "spoiler"
    expect over.int_at("spoiler_points") == 3_000 and over.int_at("cleaner_points") == 500
  })
}

test "whatever fails or races after an outage, new steps count for the night" with scenarios {
  set_time_limit(5m)
  with_january_match((ann, bo, path) => {
    sent = simulate(() => {
      move_clock(day * 8)
      tasks.all(() => bo.put("{path}/steps", to_dollars), () => ann.get(path), () => wait(3s)).0
    })

    expect becomes_true(5m, () => ann.get(path).json_at("next_night") == "\"{midnight(20)}\"")
    has_steps = bo.get(path).int_at("steps.size") == 1
    if sent.end is :status(200) { expect has_steps }
    expect sent.end is not :status(409)

    skip_ahead(14h)
    expect becomes_true(5m, () => night_times(ann, path) == [midnight(20)])
    expect reports(ann, path) == if has_steps { [[500, 0, 0, 500]] } else { [[0, 500, 0, 0]] }
  })
}
