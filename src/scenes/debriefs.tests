// A night's debrief and its mistakes.
import json { Json }
import tasks
import server/scenarios { TestClient, day, power_loss, start }
import ../main { with_server }
import ./helpers {
  all_in_cents, arrange, delete_all, merge_on_id, refusal, sign_up, skip_ahead, spoiled_match,
  step_list, to_kilograms,
}

const all_copied = `{"faults":[{"kind":"near_duplicate","column":"depot","percent":100}]}`

// Plays two nights against a copy of every row. The copies are merged, and on the second night
// every row is then deleted.
fn merged_then_deleted(ann: TestClient, bo: TestClient) -> Text {
  path = arrange(ann, bo)
  expect ann.post("{path}/faults", all_copied).status() == 200
  expect bo.put("{path}/steps", step_list([merge_on_id])).status() == 200
  skip_ahead(day)
  expect bo.put("{path}/steps", step_list([merge_on_id, `{"repair":{"do":"delete_row"}}`])).status()
    == 200
  skip_ahead(day)
  path
}

test "a night is explained with its own steps, whatever comes after it" with scenarios {
  with_server(() => {
    (ann, bo) = (sign_up("ann"), sign_up("bo"))
    path = merged_then_deleted(ann, bo)
    first = bo.get("{path}/nights/1/debrief")
    expect first.body
      == `{"by_step":[{"step":{"when":[],"unless":[],"repair":{"do":"merge_duplicates","on":["id"]}},`
        + `"rescued":500,"damaged":0,"duplicates_removed":500,"points":1000}],"by_fault":null}`
    second = bo.get("{path}/nights/2/debrief")
    expect second.int_at("by_step.0.points") == 0 and second.int_at("by_step.1.points") == -25_500
    expect ann.get("{path}/nights/2/debrief").body
      == `{"by_step":null,"by_fault":[{"fault":{"kind":"near_duplicate","column":"depot","percent":100},`
        + `"price":200,"rescued":0,"left_wrong":500,"duplicates_removed":0,"duplicates_left":500,"points":1000}]}`

    // A night with no steps is explained too, and isn't taken for one whose steps weren't kept.
    _ = bo.put("{path}/steps", step_list([]))
    skip_ahead(day)
    power_loss()
    start([])
    expect bo.get("{path}/nights/1/debrief").body == first.body
    expect bo.get("{path}/nights/3/debrief").json_at("by_step") == "[]"

    skip_ahead(day * 3)
    expect ann.get("{path}/nights/1/debrief").json_at("by_step") == "null"
    expect bo.get("{path}/nights/6/debrief").json_at("by_fault") == "null"

    skip_ahead(day)
    over = ann.get("{path}/nights/1/debrief")
    expect over.json_at("by_step") == first.json_at("by_step")
    expect over.int_at("by_fault.0.duplicates_removed") == 500
    expect bo.get("{path}/nights/1/debrief").body == over.body
  })
}

test "only a night that has been played is explained, and only to its players" with scenarios {
  with_server(() => {
    (ann, bo, cy) = (sign_up("ann"), sign_up("bo"), sign_up("cy"))
    path = spoiled_match(ann, bo)
    for played in [3, 7] {
      skip_ahead(day * if played == 3 { 3 } else { 4 })
      for player in [ann, bo] {
        expect player.get("{path}/nights/{played}/debrief").status() == 200
        mistakes = player.get("{path}/nights/3/mistakes")
        expect if played == 3 {
          refusal(mistakes) == "409 wrong_phase"
        } else {
          mistakes.status() == 200
        }
      }

      for part in ["debrief", "mistakes"] {
        for n in ["0", "{played + 1}", "8", "-1", "{Int.min_value()}", "1.5", "last"] {
          for player in [ann, bo] {
            expect player.get("{path}/nights/{n}/{part}").status() == 404
          }
        }

        for n in ["0", "3", "4", "8", "last"] {
          refused = cy.get("{path}/nights/{n}/{part}")
          expect refused.status() == 404
          expect refused.body == cy.get("/matches/none/nights/{n}/{part}").body
        }
      }
    }
  })
}

test "a debrief that's read while the steps change is the same for every reader" with scenarios {
  with_server(() => {
    (ann, bo) = (sign_up("ann"), sign_up("bo"))
    path = spoiled_match(ann, bo)
    _ = bo.put("{path}/steps", to_kilograms)
    skip_ahead(day)
    before = bo.get("{path}/nights/1/debrief").body
    (bodies, moved) = simulate(
      only: [],
      () => tasks.all(
        () => tasks.map_index(2, _ => bo.get("{path}/nights/1/debrief").body),
        () => bo.put("{path}/steps", delete_all).status(),
      ),
    )

    expect bodies == [before, before] and moved == 200
  })
}

data SentMistake is Json {
  row: Int,
  clean: List<Text>,
  dirty: List<Text>,
  cleaned: List<Text>?,
  wrong: List<json.RawJson>,
}

fn pages_of(player: TestClient, mistakes: Str, limit: Int) -> List<List<SentMistake>> {
  var pages = List<List<SentMistake>>(), from = ""
  loop {
    reply = player.get("{mistakes}?limit={limit}&from={from}")
    pages.push(json.decode<List<SentMistake>>(reply.json_at("rows")))
    if reply.json_at("next") == "null" { return pages }
    from = reply.text_at("next")
  }
}

test "the mistakes open when the match is over, and come in pages" with scenarios {
  set_time_limit(2m)
  set_depot = `{"repair":{"do":"set","column":"depot","text":"x"}}`
  divide = `{"repair":{"do":"divide","column":"price_usd","by":10}}`
  with_server(() => {
    (ann, bo) = (sign_up("ann"), sign_up("bo"))
    path = arrange(ann, bo)
    _ = ann.post("{path}/faults", all_in_cents)
    _ = bo.put("{path}/steps", step_list([
      set_depot,
      set_depot.replace(`"x"`, `"y"`),
      divide,
      divide,
    ]))
    skip_ahead(day)
    _ = bo.put("{path}/steps", step_list([
      `{"repair":{"do":"trim","column":"note"}}`,
      divide.replace("10", "100"),
    ]))
    skip_ahead(day * 5)
    mistakes = "{path}/nights/1/mistakes"
    for player in [ann, bo] { expect refusal(player.get(mistakes)) == "409 wrong_phase" }

    skip_ahead(day)
    expect ann.get("{path}/nights/7/mistakes").body == `{"rows":[],"next":null}`
    pages = pages_of(ann, mistakes, 200)
    expect pages.map(page => page.size) == [200, 200, 100]
    for at, sent in pages.flat_map(page => page) {
      expect sent.row == at and sent.dirty[7] == sent.clean[7].replace(".", "")
      expect sent.cleaned == some(sent.clean[..2] + ["y"] + sent.clean[3..])
      expect json.encode(sent.wrong) == `[{"outcome":"damaged","column":"depot","step":0}]`
    }

    first = bo.get(mistakes)
    expect first.int_at("rows.size") == 50 and first.body == ann.get(mistakes).body
    for from in ["nonsense", "-1", "500"] {
      expect bo.get("{mistakes}?from={from}").body == first.body
    }

    for limit in [0, 201] { expect bo.get("{mistakes}?limit={limit}").status() == 400 }
  })
}

test "a deleted row's mistakes have no cleaned row, and every cell wrong" with scenarios {
  set_time_limit(2m)
  with_server(() => {
    (ann, bo) = (sign_up("ann"), sign_up("bo"))
    mistakes = "{merged_then_deleted(ann, bo)}/nights/2/mistakes"
    skip_ahead(day * 5)
    expect bo.get(mistakes).json_at("rows.0.cleaned") == "null"

    // The last page is full, and no empty one follows it.
    pages = pages_of(bo, mistakes, 200)
    expect pages.map(page => page.size) == List.filled(5, 200)
    expect pages.all(page => page.all(sent => sent.cleaned is none and sent.wrong.size == 9))
    expect json.encode(pages[4][199].wrong[1..3])
      == `[{"outcome":"damaged","column":"customer","step":1},`
        + `{"outcome":"left_wrong","column":"depot","fault":0}]`
  })
}
