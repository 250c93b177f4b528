import ./examples { changed, delete_id, parcel }
import ./faults { Faults, dirty_table, draw_originals }
import ./model { Moves, model_clean, steps_of, with_copies }
import ./steps { InColumn, MergeKey, Repair, Step, Steps, WithText }

fn other_parcel() -> Row {
  changed(changed(parcel(), :id, "P-10240"), :customer, "Noor Berg")
}

// Returns the cells rescued, left wrong and damaged, and then the duplicates removed and left.
fn outcome(clean: [Row], dirty: [(Size, Row)], repairs: [Step]) -> [Int; 5] {
  rows = dirty.map(((origin, row)) => DirtyRow { origin, row })
  night = score(clean, rows, steps.run(repairs, rows.map(it => it.row)))
  total = night.total()
  expect total.kept + total.rescued + total.left_wrong + total.damaged == 9 * dirty.size
  [total.rescued, total.left_wrong, total.damaged, night.duplicates_removed, night.duplicates_left]
}

fn always(take repair: Repair) -> Step { Step { repair } }

test "only the exact original is right" {
  dirty: List<(Size, Row)> = [(0, changed(parcel(), :price_usd, "1250"))]
  set_price = each(("12.50", 1), ("12.5", 0), ("12.50 ", 0))
  step = always(:set(WithText { column: :price_usd, text: set_price.0 }))
  expect outcome([parcel()], dirty, [step]) == [set_price.1, 1 - set_price.1, 0, 0, 0]
}

test "a blanket repair rescues one name and damages another" {
  dirty: List<(Size, Row)> = [(0, parcel()), (1, changed(other_parcel(), :customer, "NOOR BERG"))]
  step = always(:title_case(InColumn { column: :customer }))
  expect outcome([parcel(), other_parcel()], dirty, [step]) == [1, 0, 1, 0, 0]
}

test "deleting a parcel damages its good cells, and doesn't shift the rows below" {
  dirty: List<(Size, Row)> = [(0, changed(parcel(), :depot, "leesd")), (1, other_parcel())]
  expect outcome([parcel(), other_parcel()], dirty, [delete_id("P-10234")]) == [0, 1, 8, 0, 0]
}

test "merging two parcels damages the cells that are lost" {
  dirty: List<(Size, Row)> = [(0, parcel()), (1, other_parcel())]
  step = always(:merge_duplicates(MergeKey { on: [:depot] }))
  expect outcome([parcel(), other_parcel()], dirty, [step]) == [0, 0, 2, 0, 0]
}

test "a near-duplicate is cleared by keeping just the right row" {
  dirty: List<(Size, Row)> = [(0, parcel()), (0, changed(parcel(), :id, "P-10243"))]
  merge = always(:merge_duplicates(MergeKey { on: [:customer] }))
  mend = always(:set(WithText { column: :id, text: "P-10234" }))
  expect outcome([parcel()], dirty, []) == [0, 1, 0, 0, 1]
  expect outcome([parcel()], dirty, [mend]) == [1, 0, 0, 0, 1]
  expect outcome([parcel()], dirty, [merge]) == [1, 0, 0, 1, 0]
  expect outcome([parcel()], dirty, [delete_id("P-10243")]) == [1, 0, 0, 1, 0]
  expect outcome([parcel()], dirty, [delete_id("P-10234")]) == [0, 1, 1, 1, 0]
  expect outcome([parcel()], dirty, [always(:delete_row)]) == [0, 1, 17, 0, 1]
}

test "merging a parcel into another earns nothing for its duplicates" {
  // Both parcels have lost every cell but their ids, and the second has four mistyped copies.
  clean = [parcel(), other_parcel()]
  var dirty = List<(Size, Row)>()
  for (origin, id) in [(0, "P-10234"), (1, "P-10240")] + List.filled(4, (1, "P-10204")) {
    dirty.push((origin, changed(Row { cells: [""; 9] }, :id, id)))
  }

  merge = always(:merge_duplicates(MergeKey { on: [:customer] }))
  expect outcome(clean, dirty, []) == [0, 52, 0, 0, 4]
  expect outcome(clean, dirty, [merge]) == [0, 52, 1, 0, 4]
}

test "a row that's merged into another parcel is gone, and stands for no other row" {
  clean = [parcel(), other_parcel()]
  merge = always(:merge_duplicates(MergeKey { on: [:id] }))

  // The copy's mistyped id is the first parcel's.
  dirty: List<(Size, Row)> = [
    (0, parcel()),
    (1, other_parcel()),
    (1, changed(other_parcel(), :id, "P-10234")),
  ]
  expect outcome(clean, dirty, [merge]) == [0, 1, 1, 1, 0]
  expect outcome(clean, dirty, [merge, delete_id("P-10240")]) == [0, 1, 10, 0, 1]
}

// Which of a parcel's row and its two copies count as removed. Another parcel is in row 0.
fn removed_after(went_to: [Size?; 3]) -> List<Bool> {
  dirty = [0, 1, 1, 1].map(origin => DirtyRow { origin, row: parcel() })
  copy copies_removed(2, dirty, [some(0), went_to[0], went_to[1], went_to[2]])[1..]
}

test removed_after {
  [1, 2, 3]          => [false, false, false]
  [1, 2, 1]          => [false, false, true]
  [1, none, 2]       => [false, true, false]
  [none, 1, 2]       => [false, true, false]
  [0, 1, 2]          => [false, true, false]
  [none, none, 1]    => [false, true, true]
  [none, 1, 1]       => [false, true, true]
  [none, none, none] => [false, false, false]
  [none, 0, 0]       => [false, false, false]
}

test "points can go below zero" {
  night = Report {
    columns: [Tally { rescued: 2, left_wrong: 5 }, Tally { kept: 9, rescued: 1, damaged: 4 }],
    duplicates_removed: 1,
    duplicates_left: 2,
  }

  expect night.cleaner_points() == -8 and night.spoiler_points() == 7
}

fn model_outcome(clean: [Row], dirty: [DirtyRow], repairs: [Step]) -> [Int; 5] {
  survivors = model_clean(dirty, repairs)
  var counts = [0; 5]
  for origin, truth in clean {
    family = List.filled_by(dirty.size, at => at).filter(at => dirty[at].origin == origin)
    own_rows = survivors.filter(one => family.has(one.sources[0]))
    for at in family {
      last = survivors.first_where(one => one.sources.has(at)) else own_rows.first()
      for i, value in truth.cells {
        was_right = dirty[at].row.cells[i] == value
        is_right = last is some(one) and one.row.cells[i] == value
        if not was_right {
          counts[if is_right { 0 } else { 1 }] += 1
        } else if not is_right {
          counts[2] += 1
        }
      }
    }

    extra = if own_rows.is_empty() { family.size - 1 } else { own_rows.size - 1 }
    counts[3] += family.size - 1 - extra
    counts[4] += extra
  }

  counts
}

test "the score agrees with a plain model" (
  seed: Int,
  wanted: Faults,
  copied: Column,
  moves: Moves,
) {
  originals = draw_originals(seed, 0, 8)
  clean = originals.map(original => original.clean)
  played = with_copies(wanted, copied)
  dirty = dirty_table(originals, played)
  repairs = steps_of(moves, dirty)
  real = outcome(clean, dirty.map(it => (it.origin, it.row)), repairs)
  expect real == model_outcome(clean, dirty, repairs)
}
