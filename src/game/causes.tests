import ./examples { changed, delete_id, everywhere, parcel }
import ./faults { Fault, dirty_table, max_faults }
import ./steps { MergeKey, WithText }

// Each row as its nine cells' causes and then its own, with a dot for none.
fn drawn(rows: [Causes]) -> List<Text> {
  rows.map(row => "{row.cells.map(mark).join("")} {mark(row.duplicate)}")
}

fn mark(cause: Size?) -> Text {
  if cause is some(place) { "{place}" } else { "." }
}

fn blamed(clean: Row, wanted: Faults) -> List<Text> {
  originals = [Original { clean, rolls: [0; max_faults] }]
  drawn(of_faults(originals, wanted, dirty_table(originals, wanted)))
}

test "a cell belongs to the last fault that changed its text" {
  (cents, comma) = (everywhere(:in_cents, :price_usd), everywhere(:decimal_comma, :price_usd))
  expect blamed(parcel(), [cents, everywhere(:stray_space, :price_usd)]) == [".......1. ."]
  expect blamed(parcel(), [cents, everywhere(:shifted_columns, :weight_kg)]) == ["......111 ."]

  // The second fault strikes the cell, but finds nothing to change.
  expect blamed(parcel(), [cents, comma]) == [".......0. ."]
  expect blamed(parcel(), [comma, cents]) == [".......0. ."]
  expect blamed(parcel(), List.filled(3, everywhere(:shifted_columns, :price_usd)))
    == [".......01 ."]
}

test "a copy has its row's faults, even later ones, except where its own typo is" {
  wanted: Faults = [
    everywhere(:near_duplicate, :depot),
    everywhere(:shouting, :depot),
    everywhere(:near_duplicate, :id),
    everywhere(:in_grams, :weight_kg),
  ]

  expect blamed(parcel(), wanted) == ["..1...3.. .", "..0...3.. 0", "2.1...3.. 2"]
}

test "a copy with no typo has only its row's faults" {
  wanted: Faults = [everywhere(:decimal_comma, :weight_kg), everywhere(:near_duplicate, :weight_kg)]
  expect blamed(changed(parcel(), :weight_kg, "2.33"), wanted) == ["......0.. .", "......0.. 1"]
}

test "copies that look alike belong to the faults that struck their parcel" {
  wanted: Faults = List.filled(3, Fault { kind: :near_duplicate, column: :id, percent: 50 })
  originals = [
    Original { clean: parcel(), rolls: [0, 99, 0, 0, 0, 0, 0, 0] },
    Original { clean: parcel(), rolls: [99, 0, 0, 0, 0, 0, 0, 0] },
  ]

  expect drawn(of_faults(originals, wanted, dirty_table(originals, wanted)))[2..]
    == ["0........ 0", "2........ 2", "1........ 1", "2........ 2"]
}

// Every dirty row is from the same parcel.
fn credited(dirty: [Row], played: [Step]) -> List<Text> {
  drawn(of_steps([parcel()], dirty.map(row => DirtyRow { origin: 0, row }), played))
}

fn set_depot(text: Str) -> Step { Step { repair: :set(WithText { column: :depot, text }) } }

test "a cell belongs to the last step that turned it right or wrong, and not the last to edit it" {
  wrong = changed(parcel(), :depot, "leesd")
  expect credited([wrong], []) == ["......... ."]
  expect credited([wrong], ["x", "leeds", "leeds"].map(set_depot)) == ["..1...... ."]
  expect credited([wrong], ["leeds", "x", "leeds"].map(set_depot)) == ["..2...... ."]
  expect credited([parcel()], ["leeds", "x", "y"].map(set_depot)) == ["..1...... ."]
  expect credited([parcel()], ["x", "leeds", "y"].map(set_depot)) == ["..2...... ."]
}

test "a cell that was damaged before its row was deleted stays with the earlier step" {
  expect credited([parcel()], [set_depot("x"), delete_id("P-10234")]) == ["110111111 ."]
}

test "a row that's gone is still turned by what happens to the row that it's judged by" {
  dirty = [parcel(), changed(parcel(), :id, "P-10243")]
  merge = Step { repair: :merge_duplicates(MergeKey { on: [:customer] }) }
  for removal in [merge, delete_id("P-10243")] {
    expect credited(dirty, [removal, set_depot("x")]) == ["..1...... .", "0.1...... 0"]
  }
}

test "the first copy that's left takes its parcel's place, and stays with the step that let it" {
  ids = ["P-10234", "P-10243", "P-10324", "P-12034"]
  dirty = ids.map(id => changed(parcel(), :id, id))
  expect credited(dirty, ids[..1].map(delete_id))
    == ["0........ .", "......... 0", "......... .", "......... ."]
  expect credited(dirty, ids[..2].map(delete_id))
    == ["0........ .", "......... 0", "......... 1", "......... ."]
}
