import ./examples { changed, parcel }
import ./faults { Fault, Kind, dirty_table, max_faults }

// Each row as its nine cells' causes and then its own, with a dot for none.
fn drawn(rows: [Causes]) -> List<Text> {
  rows.map(row => "{row.cells.map(mark).join("")} {mark(row.duplicate)}")
}

fn mark(cause: Size?) -> Text {
  if cause is some(place) { "{place}" } else { "." }
}

fn everywhere(kind: Kind, column: Column) -> Fault { Fault { kind, column, percent: 100 } }

fn blamed(clean: Row, wanted: Faults) -> List<Text> {
  originals = [Original { clean, rolls: [0; max_faults] }]
  drawn(of_faults(originals, wanted, dirty_table(originals, wanted)))
}

test "a cell belongs to the last fault that changed its text" {
  (cents, comma) = (everywhere(:in_cents, :price_usd), everywhere(:decimal_comma, :price_usd))
  expect blamed(parcel(), [cents, everywhere(:stray_space, :price_usd)]) == [".......1. ."]
  expect blamed(parcel(), [cents, everywhere(:shifted_columns, :weight_kg)]) == ["......111 ."]

  // The second fault strikes the cell, but finds nothing to change.
  expect blamed(parcel(), [cents, comma]) == [".......0. ."]
  expect blamed(parcel(), [comma, cents]) == [".......0. ."]
  expect blamed(parcel(), List.filled(3, everywhere(:shifted_columns, :price_usd)))
    == [".......01 ."]
}

test "a copy has its row's faults, even later ones, except where its own typo is" {
  wanted: Faults = [
    everywhere(:near_duplicate, :depot),
    everywhere(:shouting, :depot),
    everywhere(:near_duplicate, :id),
    everywhere(:in_grams, :weight_kg),
  ]

  expect blamed(parcel(), wanted) == ["..1...3.. .", "..0...3.. 0", "2.1...3.. 2"]
}

test "a copy with no typo has only its row's faults" {
  wanted: Faults = [everywhere(:decimal_comma, :weight_kg), everywhere(:near_duplicate, :weight_kg)]
  expect blamed(changed(parcel(), :weight_kg, "2.33"), wanted) == ["......0.. .", "......0.. 1"]
}

test "copies that look alike belong to the faults that struck their parcel" {
  wanted: Faults = List.filled(3, Fault { kind: :near_duplicate, column: :id, percent: 50 })
  originals = [
    Original { clean: parcel(), rolls: [0, 99, 0, 0, 0, 0, 0, 0] },
    Original { clean: parcel(), rolls: [99, 0, 0, 0, 0, 0, 0, 0] },
  ]

  expect drawn(of_faults(originals, wanted, dirty_table(originals, wanted)))[2..]
    == ["0........ 0", "2........ 2", "1........ 1", "2........ 2"]
}
