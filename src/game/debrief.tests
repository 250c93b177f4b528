import json
import ./examples { everywhere }
import ./faults { dirty_table, draw_originals, max_faults, spoil }
import ./model { Moves, model_clean, steps_of, with_copies }

fn night(wanted: Faults, played: [Str]) -> Replay {
  Replay(draw_originals(2, 0, 500), wanted, played.map(step => json.decode<Step>(step)))
}

// Each step's cells rescued and damaged, its duplicates removed, and its points.
fn step_counts(replay: Replay) -> List<[Int; 4]> {
  replay.by_step().map(it => [it.rescued, it.damaged, it.duplicates_removed, it.points])
}

// Each fault's cells rescued and left wrong, its duplicates removed and left, and its points.
fn fault_counts(replay: Replay) -> List<[Int; 5]> {
  replay.by_fault()
    .map(it => [it.rescued, it.left_wrong, it.duplicates_removed, it.duplicates_left, it.points])
}

const trim_note = `{"repair":{"do":"trim","column":"note"}}`
const set_depot = `{"repair":{"do":"set","column":"depot","text":"x"}}`
const divide_price = `{"repair":{"do":"divide","column":"price_usd","by":10}}`
const merge_on_id = `{"repair":{"do":"merge_duplicates","on":["id"]}}`

test "a step that changes nothing has nothing, and a mended fault earns nothing" {
  replay =
    night([everywhere(:in_cents, :price_usd)], [trim_note, divide_price.replace("10", "100")])
  expect step_counts(replay) == [[0, 0, 0, 0], [500, 0, 0, 500]]
  expect fault_counts(replay) == [[500, 0, 0, 0, 0]]
  expect replay.by_fault()[0].price == 200
}

test "the first of two steps does the damage, and the second of two makes the rescue" {
  replay = night(
    [everywhere(:in_cents, :price_usd)],
    [set_depot, set_depot.replace("\"x\"", "\"y\""), divide_price, divide_price],
  )
  expect step_counts(replay) == [[0, 500, 0, -1_500], [0; 4], [0; 4], [500, 0, 0, 500]]
}

test "a merge loses its credit once the merged rows are deleted" {
  copies: Faults = [everywhere(:near_duplicate, :depot)]
  expect step_counts(night(copies, [merge_on_id])) == [[500, 0, 500, 1_000]]

  deleted = night(copies, [merge_on_id, `{"repair":{"do":"delete_row"}}`])
  expect step_counts(deleted) == [[0; 4], [0, 8_500, 0, -25_500]]
  expect fault_counts(deleted) == [[0, 500, 0, 500, 1_000]]
}

test "deleting the originals removes the duplicates, and damages what the copies mistyped" {
  delete =
    `{"when":[{"test":"equals","column":"depot","text":"DEPOT"}],"repair":{"do":"delete_row"}}`
  played = ["leeds", "porto", "austin", "osaka"].map(depot => delete.replace("DEPOT", depot))
  replay = night([everywhere(:near_duplicate, :depot)], played.map(step => step[..]))
  shares = replay.by_step()
  expect shares.all(it => it.damaged == it.duplicates_removed and it.damaged > 0)
  expect shares.sum(it => it.damaged) == 500 and shares.sum(it => it.rescued) == 0
  expect fault_counts(replay) == [[0, 500, 500, 0, 500]]
}

test "a later fault takes over the cells that it changes" {
  shift = Fault { kind: :shifted_columns, column: :price_usd, percent: 30 }
  replay = night([everywhere(:stray_space, :price_usd), shift], [])
  shifted = replay.followed.count(row => row.outcome(:note) is :left_wrong)
  expect 100 < shifted < 200
  expect replay.by_step().is_empty()
  expect fault_counts(replay)
    == [[0, 500 - shifted, 0, 0, 500 - shifted], [0, 2 * shifted, 0, 0, 2 * shifted]]
}

test "the mistakes are the rows with a wrong cell, and name the move behind each" {
  cents: Faults = [everywhere(:in_cents, :price_usd)]
  expect night(cents, [divide_price, divide_price]).mistakes().is_empty()

  mistakes = night(cents, [trim_note, set_depot, divide_price]).mistakes()
  expect mistakes.map(it => it.at) == List.filled_by(500, at => at)
  expect mistakes.all(
    it => it.wrong == [
      :damaged(ByStep { column: :depot, step: 1 }),
      :left_wrong(ByFault { column: :price_usd, fault: 0 }),
    ]
  )

  // Only the copies are wrong here.
  copies = night([everywhere(:near_duplicate, :depot)], []).mistakes()
  expect copies.map(it => it.at) == List.filled_by(500, at => 500 + at)
}

// A plain model of the rules for explaining a night. Each cell carries its fault along with it, and
// the steps are run again from the start for each place where the list could end.
data Marked { origin: Size, row: Row, faults: [Size?; 9], copied_by: Size? = none }

fn strike(take row: Row, fault: Fault) -> faults.Spoiled {
  spoil(Original { clean: row, rolls: [0; max_faults] }, [everywhere(fault.kind, fault.column)])
}

fn marked_with(take marked: Marked, take row: Row, place: Size) -> Marked {
  for i, text in row.cells {
    if text != marked.row.cells[i] { marked.faults[i] = place }
  }

  Marked { ..marked, row }
}

fn model_spoil(originals: [Original], wanted: Faults) -> List<Marked> {
  var rows = List<Marked>(), copies = List<Marked>()
  for origin, original in originals {
    striking = List.filled_by(wanted.size, place => place).filter(place => {
      fault = wanted[place]
      original.rolls[place] < fault.percent
        and (fault.depot is none or fault.depot?.name == original.clean.get(:depot))
        and (fault.carrier is none or fault.carrier?.name == original.clean.get(:carrier))
    })

    var own = Marked { origin, row: original.clean, faults: [none; 9] }
    for place in striking {
      own = marked_with(own, strike(own.row, wanted[place]).row, place)
    }

    for place in striking {
      for row in strike(own.row, wanted[place]).copies {
        copies.push(Marked { ..marked_with(own, row, place), copied_by: place })
      }
    }

    rows.push(own)
  }

  rows + copies
}

data Judged { by: Row?, is_removed: Bool }

fn model_judge(marked: [Marked], played: [Step]) -> List<Judged> {
  survivors = model_clean(marked.map(it => DirtyRow { origin: it.origin, row: it.row }), played)
  List.filled_by(marked.size, at => {
    own_rows = survivors.filter(one => marked[one.sources[0]].origin == marked[at].origin)
    last = survivors.first_where(one => one.sources.has(at)) else own_rows.first()
    is_gone = not survivors.any(one => one.sources[0] == at)
    is_removed = marked[at].copied_by is not none
      and own_rows.first() is some(first)
      and (is_gone or first.sources[0] == at)
    Judged { by: last?.row, is_removed }
  })
}

data Expected { steps: List<[Int; 4]>, faults: List<[Int; 5]>, mistakes: List<Mistake> }

fn model_explain(originals: [Original], wanted: Faults, played: [Step]) -> Expected {
  marked = model_spoil(originals, wanted)
  stages = List.filled_by(played.size + 1, count => model_judge(marked, played[..count]))
  var by_step = List.filled(played.size, [0; 4]), by_fault = List.filled(wanted.size, [0; 5])
  var mistakes = List<Mistake>()
  for at, one in marked {
    (clean, end) = (originals[one.origin].clean, stages[played.size][at])
    var wrong = List<WrongCell>()
    for i, column in Column.all {
      is_right = stages.map(stage => stage[at].by is some(row) and row.cells[i] == clean.cells[i])
      (started_right, ended_right) = (is_right[0], is_right[played.size])
      if started_right != ended_right {
        step = is_right.find_last_where(it => it != ended_right) else panic("it started otherwise")
        by_step[step][if ended_right { 0 } else { 1 }] += 1
        by_step[step][3] += if ended_right { 1 } else { -3 }
        if not ended_right { wrong.push(:damaged(ByStep { column, step })) }
      }

      if not started_right {
        fault = one.faults[i] else panic("a fault changed it")
        by_fault[fault][if ended_right { 0 } else { 1 }] += 1
        if not ended_right { wrong.push(:left_wrong(ByFault { column, fault })) }
      }
    }

    if one.copied_by is some(fault) {
      by_fault[fault][if end.is_removed { 2 } else { 3 }] += 1
    }

    if end.is_removed {
      step = (stages.find_where(stage => stage[at].is_removed) else panic("the last one is")) - 1
      by_step[step][2] += 1
      by_step[step][3] += 1
    }

    row = Followed { clean, dirty: one.row, cleaned: end.by }
    if not wrong.is_empty() { mistakes.push(Mistake { at, row, wrong }) }
  }

  for edit counts in by_fault { counts[4] = counts[1] + counts[3] }
  Expected { steps: by_step, faults: by_fault, mistakes }
}

test "a night's explanation agrees with a plain model" (
  seed: Int,
  drawn: Faults,
  copied: Column,
  moves: Moves,
  turn: u8,
) {
  // Turning the list puts the near-duplicates before, among and after the other faults.
  listed = with_copies(drawn, copied)
  wanted: Faults = listed[turn % listed.size..] + listed[..turn % listed.size]
  originals = draw_originals(seed, 0, 8)
  played: Steps = steps_of(moves, dirty_table(originals, wanted))
  replay = Replay(originals, wanted, played)
  expected = model_explain(originals, wanted, played)
  expect step_counts(replay) == expected.steps
  expect fault_counts(replay) == expected.faults
  expect replay.mistakes() == expected.mistakes
}
