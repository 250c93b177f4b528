// Compares a cleaned table with its clean original, cell by cell.
part proofs/copies

import ./faults { DirtyRow }
import ./parcels { Column, Row }
import ./steps { Cleaned }

pub const harm_penalty = 3

fn line_up(parcels: Size, dirty: [DirtyRow], cleaned: Cleaned) -> Bool {
  cleaned.went_to.size == dirty.size
    and dirty.all(row => row.origin < parcels)
    and cleaned.went_to.all(went => if went is some(at) { at < cleaned.rows.size } else { true })
}

// The claims' own words for a dirty row that's still in the table. Of rows that were merged, that's
// the first.
spec fn is_left(went_to: [Size?], at: Int) -> Bool {
  went_to.get(at) is some(some(position))
    and every earlier in 0..at { went_to[earlier] != some(position) }
}

// Whether the parcel still has a row of its own. One that was merged into another parcel hasn't.
spec fn survives(origin: Int, dirty: [DirtyRow], went_to: [Size?]) -> Bool {
  any at in 0..dirty.size { dirty[at].origin == origin and is_left(went_to, at) }
}

// Whether no earlier row of the same parcel is left.
spec fn is_first(at: Int, dirty: [DirtyRow], went_to: [Size?]) -> Bool {
  every earlier in 0..at {
    if dirty.get(earlier)?.origin == dirty.get(at)?.origin { not is_left(went_to, earlier) }
  }
}

// A row's parcel survives, and the row is either gone or the first that's left.
spec fn is_accounted_for(at: Int, dirty: [DirtyRow], went_to: [Size?]) -> Bool {
  dirty.get(at) is some(row)
    and survives(row.origin, dirty, went_to)
    and (not is_left(went_to, at) or is_first(at, dirty, went_to))
}

// For each dirty row, its position in the cleaned table, or none if it was deleted or merged away.
fn places_kept(went_to: [Size?]) -> List<Size?> {
  claim result.size == went_to.size
  claim every at in 0..went_to.size {
    result[at] == if is_left(went_to, at) { went_to[at] } else { none }
  }

  var places = List<Size?>(), taken = Set<Size>()
  for done, went in went_to {
    invariant every position in taken { went_to[..done].has(some(position)) }
    invariant every at in 0..done {
      if went_to[at] is some(position) { taken.has(position) }
    }

    places.push(if went is some(position) and taken.add(position) { went } else { none })
  }

  places
}

// For each parcel, the position of the first row of its own that's left.
fn homes_of(parcels: Size, dirty: [DirtyRow], went_to: [Size?]) -> List<Size?> {
  claim result.size == parcels
  claim every origin in 0..parcels {
    if result[origin] is none {
      not survives(origin, dirty, went_to)
    } else {
      any at in 0..dirty.size {
        dirty[at].origin == origin
          and is_left(went_to, at)
          and is_first(at, dirty, went_to)
          and went_to[at] == result[origin]
      }
    }
  }

  places = places_kept(went_to)
  var homes = List.filled<Size?>(parcels, none)
  for at, row in dirty {
    if homes[row.origin] is none { homes[row.origin] = places[at] }
  }

  homes
}

// For each dirty row, whether it's a copy that counts as removed. If a parcel's own row is gone,
// the first copy that's left takes its place, and so is no longer an extra row.
pub fn copies_removed(parcels: Size, dirty: [DirtyRow], went_to: [Size?]) -> List<Bool> {
  require went_to.size == dirty.size
  claim result.size == dirty.size
  claim every at in 0..dirty.size {
    result[at] == (at >= parcels and is_accounted_for(at, dirty, went_to))
  }

  places = places_kept(went_to)
  homes = homes_of(parcels, dirty, went_to)
  List.filled_by(dirty.size, at => {
    home = homes[dirty[at].origin]
    at >= parcels and home is not none and (places[at] is none or places[at] == home)
  })
}

// One row of the dirty table, beside where it came from and where it ended up. `cleaned` is none if
// it was deleted, and no row of its parcel is left.
pub data Followed { clean: Row, dirty: Row, cleaned: Row? }

// A deleted row is followed to another row of the same parcel, if one is left. So deleting a
// duplicate is as good as merging it, and deleting the better of the two does damage.
pub fn follow(clean: [Row], dirty: [DirtyRow], cleaned: Cleaned) -> List<Followed> {
  require line_up(clean.size, dirty, cleaned)
  claim result.size == dirty.size
  claim every at in 0..dirty.size {
    result[at].clean == clean[dirty[at].origin]
      and result[at].dirty == dirty[at].row
      and if cleaned.went_to[at] is some(position) { result[at].cleaned == cleaned.rows[position] }
  }

  // A deleted row is judged by a row that's still its own parcel's, or else by none.
  claim every at in 0..dirty.size {
    if cleaned.went_to[at] is none {
      match result[at].cleaned {
        some(last) => any twin in 0..dirty.size {
          dirty[twin].origin == dirty[at].origin
            and is_left(cleaned.went_to, twin)
            and cleaned.row_for(twin) == some(last)
        }
        none => not survives(dirty[at].origin, dirty, cleaned.went_to)
      }
    }
  }

  homes = homes_of(clean.size, dirty, cleaned.went_to)
  var followed = List<Followed>()
  for at, row in dirty {
    position = cleaned.went_to[at] else homes[row.origin]
    followed.push(Followed {
      clean: clean[row.origin],
      dirty: row.row,
      cleaned: position.map(it => cleaned.rows[it]),
    })
  }

  followed
}

// The claims' own words for a correct value, which the code doesn't use.
spec fn started_right(row: Followed, column: Column) -> Bool {
  row.dirty.cells[Int(column)] == row.clean.cells[Int(column)]
}

spec fn ended_right(row: Followed, column: Column) -> Bool {
  row.cleaned is some(last) and last.cells[Int(column)] == row.clean.cells[Int(column)]
}

pub type Outcome = kept | rescued | left_wrong | damaged

pub fn Followed.outcome(self, column: Column) -> Outcome {
  claim (result is (:kept | :damaged)) == started_right(self, column)
  claim (result is (:kept | :rescued)) == ended_right(self, column)

  truth = @clean.get(column)
  was_right = @dirty.get(column) == truth
  is_right = @cleaned is some(last) and last.get(column) == truth
  match (was_right, is_right) {
    (true, true) => :kept
    (false, true) => :rescued
    (false, false) => :left_wrong
    (true, false) => :damaged
  }
}

// `kept` counts the cells that were right, and still are.
pub data Tally { kept: Size = 0, rescued: Size = 0, left_wrong: Size = 0, damaged: Size = 0 }

pub fn Tally.add(edit self, outcome: Outcome) {
  match outcome {
    :kept => @kept += 1
    :rescued => @rescued += 1
    :left_wrong => @left_wrong += 1
    :damaged => @damaged += 1
  }
}

fn tally(rows: [Followed], column: Column) -> Tally {
  claim result.kept + result.rescued + result.left_wrong + result.damaged == rows.size
  claim result.rescued
    == rows.count(row => not started_right(row, column) and ended_right(row, column))
  claim result.left_wrong
    == rows.count(row => not started_right(row, column) and not ended_right(row, column))
  claim result.damaged
    == rows.count(row => started_right(row, column) and not ended_right(row, column))

  // These follow from the three above. `report_counts_the_rows`, in proofs/shares.stet, needs them
  // in this form, since a debrief counts by `outcome`.
  claim result.rescued == rows.count(row => row.outcome(column) is :rescued)
  claim result.left_wrong == rows.count(row => row.outcome(column) is :left_wrong)
  claim result.damaged == rows.count(row => row.outcome(column) is :damaged)

  var counts = Tally {}
  for row in rows { counts.add(row.outcome(column)) }
  counts
}

// `columns` is in the order of `Column.all`.
pub data Report { columns: List<Tally>, duplicates_removed: Size, duplicates_left: Size }

fn report(rows: [Followed], duplicates_removed: Size, duplicates_left: Size) -> Report {
  claim result.columns.sum(counts => counts.rescued - 3 * counts.damaged)
    == Column.all.sum(column => worth(rows, column))
  claim result.columns.sum(counts => counts.left_wrong)
    == Column.all.sum(column => still_wrong(rows, column))
  claim result.duplicates_removed == duplicates_removed
  claim result.duplicates_left == duplicates_left
  claim result.columns.size == Column.all.size
  claim every column: Column { result.columns[Int(column)] == tally(rows, column) }

  Report {
    columns: Column.all.map(column => tally(rows, column)),
    duplicates_removed,
    duplicates_left,
  }
}

pub fn score(clean: [Row], dirty: [DirtyRow], cleaned: Cleaned) -> Report {
  require line_up(clean.size, dirty, cleaned)
  claim result
    == report(follow(clean, dirty, cleaned), result.duplicates_removed, result.duplicates_left)

  // A row that's gone earns a point only if its parcel isn't. Each other extra row is the
  // spoiler's.
  claim result.duplicates_removed == range_list(0, dirty.size).count(
    at => not is_left(cleaned.went_to, at) and survives(dirty[at].origin, dirty, cleaned.went_to)
  )
  claim result.duplicates_removed + result.duplicates_left == dirty.size - clean.size

  places = places_kept(cleaned.went_to)
  homes = homes_of(clean.size, dirty, cleaned.went_to)
  var removed = 0
  for at, row in dirty {
    if places[at] is none and homes[row.origin] is not none { removed += 1 }
  }

  report(follow(clean, dirty, cleaned), removed, dirty.size - clean.size - removed)
}

// What a night is worth to each player, in the claims' own words.
pub spec fn Report.cleaner_share(self) -> Int {
  @columns.sum(counts => counts.rescued - 3 * counts.damaged) + @duplicates_removed
}

pub spec fn Report.spoiler_share(self) -> Int {
  @columns.sum(counts => counts.left_wrong) + @duplicates_left
}

pub fn Report.total(self) -> Tally {
  Tally {
    kept: @columns.sum(counts => counts.kept),
    rescued: @columns.sum(counts => counts.rescued),
    left_wrong: @columns.sum(counts => counts.left_wrong),
    damaged: @columns.sum(counts => counts.damaged),
  }
}

// There's no floor at zero, since harm below it would be free.
pub fn Report.cleaner_points(self) -> Int {
  claim result == @cleaner_share()

  total = @total()
  total.rescued + @duplicates_removed - harm_penalty * total.damaged
}

pub fn Report.spoiler_points(self) -> Int {
  claim result == @spoiler_share()

  @total().left_wrong + @duplicates_left
}

// Two outcomes for the same dirty rows, where the second ends with no cell right that the first
// has wrong.
spec fn is_no_better(careless: [Followed], careful: [Followed], column: Column) -> Bool {
  careless.size == careful.size and every i in 0..careful.size {
    started_right(careless[i], column) == started_right(careful[i], column)
      and if ended_right(careless[i], column) { ended_right(careful[i], column) }
  }
}

// If such an outcome harms a correct value that the other keeps, it scores at least 3 points less.
pub proof fn harm_always_costs(
  careful: [Followed],
  careless: [Followed],
  at: Size,
  harmed: Column,
  removed: Size,
  left: Size,
) {
  require every column: Column { is_no_better(careless, careful, column) }
  require at < careful.size and at < careless.size
  require started_right(careful[at], harmed) and ended_right(careful[at], harmed)
  require not ended_right(careless[at], harmed)
  claim if report(careful, removed, left).cleaner_points() returns higher {
    if report(careless, removed, left).cleaner_points() returns lower { lower <= higher - 3 }
  }

  prove every column: Column {
    worth(careless, column) <= worth(careful, column) - if column == harmed { 3 } else { 0 }
  } by {
    column_loses(careful, careless, at, column)  // It holds row by row.
  }

  prove Column.all.sum(column => worth(careless, column))
      <= Column.all.sum(column => worth(careful, column)) - 3 by {
    cases harmed  // Just one of the nine columns has to lose.
  }
}

spec fn worth(rows: [Followed], column: Column) -> Int {
  rows.count(row => not started_right(row, column) and ended_right(row, column))
    - 3 * rows.count(row => started_right(row, column) and not ended_right(row, column))
}

proof fn column_loses(careful: [Followed], careless: [Followed], at: Int, column: Column) {
  require is_no_better(careless, careful, column)
  claim worth(careless, column) <= worth(careful, column)
  claim if 0 <= at < careful.size
      and started_right(careful[at], column)
      and ended_right(careful[at], column)
      and not ended_right(careless[at], column) {
    worth(careless, column) <= worth(careful, column) - 3
  }

  last = careful.size - 1
  if last >= 0 { column_loses(careful[..last], careless[..last], at, column) }
}

// Nor can harm pay by taking points from the spoiler.
pub proof fn harm_never_costs_the_spoiler(
  careful: [Followed],
  careless: [Followed],
  removed: Size,
  left: Size,
) {
  require every column: Column { is_no_better(careless, careful, column) }
  claim if report(careful, removed, left) returns better {
    if report(careless, removed, left) returns worse {
      worse.spoiler_share() >= better.spoiler_share()
    }
  }

  prove every column: Column {
    still_wrong(careless, column) >= still_wrong(careful, column)
  }
}

spec fn still_wrong(rows: [Followed], column: Column) -> Int {
  rows.count(row => not started_right(row, column) and not ended_right(row, column))
}
