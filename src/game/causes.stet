// Finds the move that's behind each cell and each copy in a night's table. It plays the moves one
// more at a time, with the code that scored the night, and looks for the last one that mattered.
import ./faults { DirtyRow, Faults, Original, spoil }
import ./parcels { Column, Row }
import ./score { Outcome }
import ./steps { Cleaned, Step }

// For one row of the dirty table, the position of the move that each cell belongs to, in the order
// of `Column.all`. `duplicate` is for the row itself, if it's a copy.
pub data Causes { cells: List<Size?>, duplicate: Size? }

// `versions` has a value before any move, and then after each. This is the last move to change it.
fn last_change<T: Equal>(versions: [T]) -> Size? {
  claim match result {
    some(move) => move + 1 < versions.size
      and versions[move] != versions[move + 1]
      and every later in move + 1..versions.size { versions[later] == versions[versions.size - 1] }
    none => every version in versions { version == versions[versions.size - 1] }
  }

  for move in reverse 1..versions.size {
    if versions[move] != versions[move - 1] { return move - 1 }
  }

  none
}

// For each dirty row, the last fault that changed each cell's text, and the one that copied it.
pub fn of_faults(originals: [Original], faults: Faults, dirty: [DirtyRow]) -> List<Causes> {
  var causes = List<Causes>()
  for at, row in dirty {
    // A parcel's own row comes first, and then its copies, in the order of their faults.
    nth = dirty[..at].count(earlier => earlier.origin == row.origin)
    causes.push(faults_behind(originals[row.origin], faults, row.row, nth))
  }

  causes
}

// `row` is the parcel's own if `nth` is 0, and otherwise its nth copy.
fn faults_behind(original: Original, faults: Faults, row: Row, nth: Size) -> Causes {
  versions = List.filled_by(faults.size + 1, count => spoil(original, copy faults[..count]))
  duplicate = last_change(versions.map(it => it.copies.size >= nth))
  cells = Column.all.map(column => {
    has_own_typo = row.get(column) != versions[faults.size].row.get(column)
    if has_own_typo { duplicate } else { last_change(versions.map(it => it.row.get(column))) }
  })

  Causes { cells, duplicate }
}

// How each dirty row would be judged if the steps ended here.
data Verdicts { cells: List<List<Outcome>>, is_removed: List<Bool> }

fn judge(clean: [Row], dirty: [DirtyRow], cleaned: Cleaned) -> Verdicts {
  followed = score.follow(clean, dirty, cleaned)
  Verdicts {
    cells: followed.map(row => Column.all.map(column => row.outcome(column))),
    is_removed: score.copies_removed(clean.size, dirty, cleaned.went_to),
  }
}

// For each dirty row, the last step that turned each cell from wrong to right or back, and the last
// that changed whether it's a removed copy. A step can do either to a row that it never picks.
pub fn of_steps(clean: [Row], dirty: [DirtyRow], played: [Step]) -> List<Causes> {
  var cleaned = steps.untouched(dirty.map(it => it.row))
  var history: List<Verdicts> = [judge(clean, dirty, cleaned)]
  for step in played {
    cleaned = cleaned.after(step)
    history.push(judge(clean, dirty, cleaned))
  }

  List.filled_by(dirty.size, at => steps_behind(history, at))
}

fn steps_behind(history: [Verdicts], at: Size) -> Causes {
  Causes {
    cells: Column.all.map(column => last_change(history.map(it => it.cells[at][Int(column)]))),
    duplicate: last_change(history.map(it => it.is_removed[at])),
  }
}
