import json
import ./faults { Kind, draw_originals }

fn everywhere(kind: Kind, column: Column) -> Fault { Fault { kind, column, percent: 100 } }

fn night(wanted: Faults, played: [Str]) -> Replay {
  Replay(draw_originals(2, 0, 500), wanted, played.map(step => json.decode<Step>(step)))
}

// Each step's cells rescued and damaged, its duplicates removed, and its points.
fn step_counts(replay: Replay) -> List<[Int; 4]> {
  replay.by_step().map(it => [it.rescued, it.damaged, it.duplicates_removed, it.points])
}

// Each fault's cells rescued and left wrong, its duplicates removed and left, and its points.
fn fault_counts(replay: Replay) -> List<[Int; 5]> {
  replay.by_fault()
    .map(it => [it.rescued, it.left_wrong, it.duplicates_removed, it.duplicates_left, it.points])
}

const trim_note = `{"repair":{"do":"trim","column":"note"}}`
const set_depot = `{"repair":{"do":"set","column":"depot","text":"x"}}`
const divide_price = `{"repair":{"do":"divide","column":"price_usd","by":10}}`
const merge_on_id = `{"repair":{"do":"merge_duplicates","on":["id"]}}`

test "a step that changes nothing has nothing, and a mended fault earns nothing" {
  replay =
    night([everywhere(:in_cents, :price_usd)], [trim_note, divide_price.replace("10", "100")])
  expect step_counts(replay) == [[0, 0, 0, 0], [500, 0, 0, 500]]
  expect fault_counts(replay) == [[500, 0, 0, 0, 0]]
  expect replay.by_fault()[0].price == 200
}

test "the first of two steps does the damage, and the second of two makes the rescue" {
  replay = night(
    [everywhere(:in_cents, :price_usd)],
    [set_depot, set_depot.replace("\"x\"", "\"y\""), divide_price, divide_price],
  )
  expect step_counts(replay) == [[0, 500, 0, -1_500], [0; 4], [0; 4], [500, 0, 0, 500]]
}

test "a merge loses its credit once the merged rows are deleted" {
  copies: Faults = [everywhere(:near_duplicate, :depot)]
  expect step_counts(night(copies, [merge_on_id])) == [[500, 0, 500, 1_000]]

  deleted = night(copies, [merge_on_id, `{"repair":{"do":"delete_row"}}`])
  expect step_counts(deleted) == [[0; 4], [0, 8_500, 0, -25_500]]
  expect fault_counts(deleted) == [[0, 500, 0, 500, 1_000]]
}

test "deleting the originals removes the duplicates, and damages what the copies mistyped" {
  delete =
    `{"when":[{"test":"equals","column":"depot","text":"DEPOT"}],"repair":{"do":"delete_row"}}`
  played = ["leeds", "porto", "austin", "osaka"].map(depot => delete.replace("DEPOT", depot))
  replay = night([everywhere(:near_duplicate, :depot)], played.map(step => step[..]))
  shares = replay.by_step()
  expect shares.all(it => it.damaged == it.duplicates_removed and it.damaged > 0)
  expect shares.sum(it => it.damaged) == 500 and shares.sum(it => it.rescued) == 0
  expect fault_counts(replay) == [[0, 500, 500, 0, 500]]
}

test "a later fault takes over the cells that it changes" {
  shift = Fault { kind: :shifted_columns, column: :price_usd, percent: 30 }
  replay = night([everywhere(:stray_space, :price_usd), shift], [])
  shifted = replay.followed.count(row => row.outcome(:note) is :left_wrong)
  expect 100 < shifted < 200
  expect replay.by_step().is_empty()
  expect fault_counts(replay)
    == [[0, 500 - shifted, 0, 0, 500 - shifted], [0, 2 * shifted, 0, 0, 2 * shifted]]
}

test "the mistakes are the rows with a wrong cell, and name the move behind each" {
  cents: Faults = [everywhere(:in_cents, :price_usd)]
  expect night(cents, [divide_price, divide_price]).mistakes().is_empty()

  mistakes = night(cents, [trim_note, set_depot, divide_price]).mistakes()
  expect mistakes.map(it => it.at) == List.filled_by(500, at => at)
  expect mistakes.all(
    it => it.wrong == [
      :damaged(ByStep { column: :depot, step: 1 }),
      :left_wrong(ByFault { column: :price_usd, fault: 0 }),
    ]
  )

  // Only the copies are wrong here.
  copies = night([everywhere(:near_duplicate, :depot)], []).mistakes()
  expect copies.map(it => it.at) == List.filled_by(500, at => 500 + at)
}
