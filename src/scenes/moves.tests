// The spoiler's faults and the cleaner's steps.
import json
import tasks
import server/scenarios { Reply, anonymous, day, kill, start }
import ../main { with_server }
import ./helpers {
  all_in_cents, all_in_grams, arrange, delete_all, fault_list, refusal, sign_up, skip_ahead,
  step_list, to_dollars, to_kilograms,
}

test "anyone can read the rules" with scenarios {
  with_server(() => {
    rules = anonymous().get("/rules")
    expect rules.int_at("columns.size") == 9 and rules.text_at("columns.6.name") == "weight_kg"
    expect rules.json_at("faults.0.columns") == `["ordered","delivered"]`
    expect rules.int_at("conditions.size") == 7 and rules.int_at("repairs.size") == 11
  })
}

test "the cleaner sees the sample once it's spoiled, and not the faults" with scenarios {
  with_server(() => {
    (ann, bo) = (sign_up("ann"), sign_up("bo"))
    path = arrange(ann, bo)
    clean = ann.get("{path}/sample")
    expect refusal(bo.get("{path}/sample")) == "409 wrong_phase"
    expect refusal(bo.post("{path}/faults", all_in_grams)) == "403 not_your_move"
    expect ann.post("{path}/faults", all_in_grams).text_at("faults.0.kind") == "in_grams"

    kill()
    start([])
    dirty = bo.get("{path}/sample")
    expect dirty.int_at("rows.size") == 40 and dirty.text_at("columns.6") == "weight_kg"
    expect dirty.text_at("rows.0.0") == clean.text_at("rows.0.0")
    expect clean.text_at("rows.0.6").contains(".") and not dirty.text_at("rows.0.6").contains(".")
    expect bo.get(path).json_at("faults") == "null"

    expect refusal(ann.post("{path}/faults", all_in_grams)) == "409 wrong_phase"
    expect refusal(bo.delete(path)) == "409 wrong_phase"
  })
}

test "unfair faults are refused with a reason, and the spoiler may try again" with scenarios {
  with_server(() => {
    (ann, bo) = (sign_up("ann"), sign_up("bo"))
    path = "{arrange(ann, bo)}/faults"
    expect refusal(ann.post(path, `{"faults":[]}`)) == "422 no_faults"
    expect refusal(ann.post(path, all_in_grams.replace("weight_kg", "id"))) == "422 wrong_column"
    expect refusal(ann.post(path, all_in_grams.replace("grams", "pounds"))) == "422 over_budget"
    expect ann.post(path, all_in_grams.replace("100", "101")).status() == 400

    typo = `{"kind":"typo","column":"depot","percent":100}`
    undone = ann.post(path, fault_list([typo, typo]))
    expect refusal(undone) == "422 no_trace"
    expect undone.text_at("message") == "faults[0] leaves no trace in the sample"
    expect ann.post(path, all_in_grams).status() == 200
  })
}

test "two shifts that could strike one parcel are refused" with scenarios {
  post = `{"kind":"shifted_columns","column":"price_usd","percent":90,"carrier":"post"}`
  leeds = `{"kind":"shifted_columns","column":"customer","percent":10,"depot":"leeds"}`
  space = `{"kind":"stray_space","column":"price_usd","percent":10}`
  whole = `{"kind":"shifted_columns","column":"price_usd","percent":100}`
  with_server(() => {
    (ann, bo) = (sign_up("ann"), sign_up("bo"))
    path = arrange(ann, bo)
    twice = ann.post("{path}/faults", fault_list([post, post]))
    expect refusal(twice) == "422 shifted_twice"
    expect twice.text_at("message") == "faults[1] could shift the same parcel as an earlier fault"
    expect ann.get(path).text_at("phase") == "spoiling"

    apart = ann.post("{path}/faults", fault_list([leeds, space, post.replace("90", "10")]))
    expect refusal(apart) == "422 shifted_twice"
    expect apart.text_at("message").starts_with("faults[2] ")
    expect refusal(ann.post("{path}/faults", fault_list([whole, whole]))) == "422 over_budget"
  })
}

test "shifts that can't meet are accepted, and undoing them wins" with scenarios {
  (one, other) = each(
    (`"carrier":"post"`, `"carrier":"courier"`),
    (`"depot":"leeds"`, `"depot":"porto"`),
    (`"depot":"leeds","carrier":"post"`, `"depot":"porto","carrier":"post"`),
  )
  shift = `{"kind":"shifted_columns","column":"price_usd","percent":100,ONLY}`
  shift_back = `{"when":[{"test":"is_number","column":"note"}],"repair":{"do":"shift_left","column":"price_usd"}}`
  with_server(() => {
    (ann, bo) = (sign_up("ann"), sign_up("bo"))
    Random.below.answer_next(1)  // This sample has a post parcel from each depot.
    path = arrange(ann, bo)
    shifts = fault_list([shift.replace("ONLY", one), shift.replace("ONLY", other)])
    expect ann.post("{path}/faults", shifts).status() == 200
    expect bo.put("{path}/steps", step_list([shift_back])).status() == 200
    skip_ahead(day * 7)
    expect bo.get(path).text_at("winner") == "cleaner"
    nights = bo.get("{path}/nights")
    for i in 0..7 {
      expect nights.int_at("nights.{i}.cells.damaged") == 0
      expect nights.int_at("nights.{i}.cells.left_wrong")
        == nights.int_at("nights.{i}.columns.note.left_wrong")
    }
  })
}

fn rows_of(reply: Reply) -> List<List<Text>> {
  json.decode<List<List<Text>>>(reply.json_at("rows"))
}

test "the faintest fault that's accepted is in the sample that the cleaner is sent" with scenarios {
  with_server(() => {
    ann = sign_up("ann")
    for name in ["bo", "cy", "di"] {
      cleaner = sign_up(name)
      path = arrange(ann, cleaner)
      clean = rows_of(ann.get("{path}/sample"))
      for percent in 1..=100 {
        reply = ann.post("{path}/faults", all_in_grams.replace("100", "{percent}"))
        if reply.status() == 200 { break }
        expect refusal(reply) == "422 no_trace"
      }

      shown = rows_of(cleaner.get("{path}/sample"))
      expect shown.map(row => copy row[..6]) == clean.map(row => copy row[..6])
      expect shown.any(row => not row[6].contains("."))
    }
  })
}

test "a match is either withdrawn or spoiled, when both happen at once" with scenarios {
  with_server(() => {
    (ann, bo) = (sign_up("ann"), sign_up("bo"))
    path = arrange(ann, bo)
    statuses = simulate(
      only: [],
      () => tasks.all(
        () => ann.post("{path}/faults", all_in_grams).status(),
        () => bo.delete(path).status(),
      ),
    )

    expect statuses == (200, 409) or statuses == (404, 204)
  })
}

test "the cleaner can try steps on the sample, and replace their own" with scenarios {
  with_server(() => {
    (ann, bo) = (sign_up("ann"), sign_up("bo"))
    path = arrange(ann, bo)
    clean = ann.get("{path}/sample").json_at("rows")
    expect refusal(bo.post("{path}/preview", `{"steps":[]}`)) == "409 wrong_phase"
    expect refusal(bo.put("{path}/steps", to_kilograms)) == "409 wrong_phase"
    _ = ann.post("{path}/faults", all_in_grams)

    expect bo.post("{path}/preview", to_kilograms).json_at("rows") == clean
    expect bo.post("{path}/preview", delete_all).json_at("went_to.0") == "null"
    expect bo.get(path).int_at("steps.size") == 0

    expect refusal(ann.put("{path}/steps", delete_all)) == "403 not_your_move"
    expect bo.put("{path}/steps", delete_all.replace("delete_row", "guess")).status() == 400
    expect bo.put("{path}/steps", delete_all).status() == 200
    expect bo.put("{path}/steps", to_kilograms).int_at("steps.size") == 1
    expect bo.get(path).text_at("steps.0.repair.do") == "divide"
    expect ann.get(path).json_at("steps") == "null"
  })
}

test "the spoiler can try steps on the clean sample" with scenarios {
  set_note = `{"repair":{"do":"set","column":"note","text":"x"}}`
  merge_on_note = `{"repair":{"do":"merge_duplicates","on":["note"]}}`
  with_server(() => {
    (ann, bo) = (sign_up("ann"), sign_up("bo"))
    path = arrange(ann, bo)
    clean = rows_of(ann.get("{path}/sample"))
    untouched = ann.post("{path}/preview", step_list([]))
    expect rows_of(untouched) == clean
    expect untouched.json_at("went_to") == json.encode(List.filled_by(40, at => at))

    merged = ann.post("{path}/preview", step_list([set_note, merge_on_note]))
    expect rows_of(merged) == [clean[0][..8] + ["x"]]
    expect merged.json_at("went_to") == json.encode(List.filled(40, 0))
  })
}

// Each list is just outside one of the limits on steps.
fn steps_past_a_limit() -> List<Text> {
  delete = `{"repair":{"do":"delete_row"}}`
  five = List.filled(5, `{"test":"is_date","column":"ordered"}`).join(",")
  [
    step_list(List.filled(21, delete)),
    step_list([`{"when":[FIVE],"repair":{"do":"delete_row"}}`.replace("FIVE", five)]),
    step_list([`{"unless":[FIVE],"repair":{"do":"delete_row"}}`.replace("FIVE", five)]),
    step_list([
      `{"repair":{"do":"set","column":"note","text":"TEXT"}}`.replace("TEXT", "é".repeat(51)),
    ]),
    step_list([`{"repair":{"do":"replace","column":"note","find":"","text":"x"}}`]),
  ]
}

test "faults and steps that are past a limit are refused, and change nothing" with scenarios {
  duplicate = `{"kind":"near_duplicate","column":"id","percent":10}`
  with_server(() => {
    (ann, bo) = (sign_up("ann"), sign_up("bo"))
    path = arrange(ann, bo)
    for faults in [
      fault_list(List.filled(9, duplicate)),
      fault_list([duplicate.replace("10", "0")]),
    ] {
      expect refusal(ann.post("{path}/faults", faults)) == "400 bad_request"
    }

    expect ann.post("{path}/faults", all_in_cents).status() == 200
    submitted = bo.put("{path}/steps", to_dollars)
    expect submitted.int_at("steps.size") == 1
    for steps in steps_past_a_limit() {
      expect refusal(bo.put("{path}/steps", steps)) == "400 bad_request"
      expect refusal(bo.post("{path}/preview", steps)) == "400 bad_request"
      expect bo.get(path).body == submitted.body
    }
  })
}
