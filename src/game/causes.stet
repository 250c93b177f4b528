// Finds the move that's behind each cell and each copy in a night's table. It plays the moves one
// more at a time, with the code that scored the night, and looks for the last one that mattered.
import ./faults { DirtyRow, Faults, Original, spoil }
import ./parcels { Column, Row }

// For one row of the dirty table, the position of the move that each cell belongs to, in the order
// of `Column.all`. `duplicate` is for the row itself, if it's a copy.
pub data Causes { cells: List<Size?>, duplicate: Size? }

// `versions` has a value before any move, and then after each. This is the last move to change it.
fn last_change<T: Equal>(versions: [T]) -> Size? {
  for move in reverse 1..versions.size {
    if versions[move] != versions[move - 1] { return move - 1 }
  }

  none
}

// For each dirty row, the last fault that changed each cell's text, and the one that copied it.
pub fn of_faults(originals: [Original], faults: Faults, dirty: [DirtyRow]) -> List<Causes> {
  var causes = List<Causes>()
  for at, row in dirty {
    // A parcel's own row comes first, and then its copies, in the order of their faults.
    nth = dirty[..at].count(earlier => earlier.origin == row.origin)
    causes.push(faults_behind(originals[row.origin], faults, row.row, nth))
  }

  causes
}

// `row` is the parcel's own if `nth` is 0, and otherwise its nth copy.
fn faults_behind(original: Original, faults: Faults, row: Row, nth: Size) -> Causes {
  versions = List.filled_by(faults.size + 1, count => spoil(original, copy faults[..count]))
  duplicate = last_change(versions.map(it => it.copies.size >= nth))
  cells = Column.all.map(column => {
    has_own_typo = row.get(column) != versions[faults.size].row.get(column)
    if has_own_typo { duplicate } else { last_change(versions.map(it => it.row.get(column))) }
  })

  Causes { cells, duplicate }
}
