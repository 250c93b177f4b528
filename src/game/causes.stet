// Finds the move that's behind each cell and each copy in a night's table. It plays the moves one
// more at a time, with the code that scored the night, and looks for the last one that mattered.
import ./faults { DirtyRow, Faults, Original, dirty_table, spoil }
import ./parcels { Column, Row }
import ./score { Outcome }
import ./steps { Cleaned, Step }

// For one row of the dirty table, the position of the move that each cell belongs to, in the order
// of `Column.all`. `duplicate` is for the row itself, if it's a copy.
pub data Causes { cells: List<Size?>, duplicate: Size? }

// `versions` has a value before any move, and then after each. This is the last move to change it.
fn last_change<T: Equal>(versions: [T]) -> Size? {
  claim match result {
    some(move) => move + 1 < versions.size
      and versions[move] != versions[move + 1]
      and every later in move + 1..versions.size { versions[later] == versions[versions.size - 1] }
    none => every version in versions { version == versions[versions.size - 1] }
  }

  for move in reverse 1..versions.size {
    if versions[move] != versions[move - 1] { return move - 1 }
  }

  none
}

// For each dirty row, the last fault that changed each cell's text, and the one that copied it.
pub fn of_faults(originals: [Original], faults: Faults, dirty: [DirtyRow]) -> List<Causes> {
  claim result.size == dirty.size

  // Every cell that starts wrong has a fault, and so has every copy, and no other row.
  claim if dirty == dirty_table(originals, faults) {
    every at in 0..dirty.size {
      (result[at].duplicate is not none) == (at >= originals.size)
        and result[at].cells.size == 9
        and every column: Column {
          if dirty[at].row.get(column) != originals[dirty[at].origin].clean.get(column) {
            result[at].cells[Int(column)] is not none
          }
        }
    }
  }

  var causes = List<Causes>()
  for at, row in dirty {
    causes.push(faults_behind(originals[row.origin], faults, row.row, nth_of(dirty, at)))
  }

  causes
}

// A parcel's own row comes first, and then its copies, in the order of their faults.
fn nth_of(dirty: [DirtyRow], at: Size) -> Size {
  dirty[..at].count(earlier => earlier.origin == dirty[at].origin)
}

// `row` is the parcel's own if `nth` is 0, and otherwise its nth copy.
fn faults_behind(original: Original, faults: Faults, row: Row, nth: Size) -> Causes {
  spec finished = spoil(original, faults)
  claim result.cells.size == 9
  claim if nth == 0 { result.duplicate is none }
  claim if 1 <= nth <= finished.copies.size { result.duplicate is not none }
  claim every column: Column {
    if row.get(column) != original.clean.get(column)
        and (row == finished.row or 1 <= nth <= finished.copies.size) {
      result.cells[Int(column)] is not none
    }
  }

  versions = List.filled_by(faults.size + 1, count => spoil(original, copy faults[..count]))
  duplicate = last_change(versions.map(it => it.copies.size >= nth))
  cells = Column.all.map(column => {
    has_own_typo = row.get(column) != versions[faults.size].row.get(column)
    if has_own_typo { duplicate } else { last_change(versions.map(it => it.row.get(column))) }
  })

  Causes { cells, duplicate }
}

// How each dirty row would be judged if the steps ended here.
data Verdicts { cells: List<List<Outcome>>, is_removed: List<Bool> }

fn judge(clean: [Row], dirty: [DirtyRow], cleaned: Cleaned) -> Verdicts {
  claim result.cells.size == dirty.size and result.is_removed.size == dirty.size
  claim result.is_removed == score.copies_removed(clean.size, dirty, cleaned.went_to)
  claim every at in 0..dirty.size {
    result.cells[at].size == 9 and every column: Column {
      result.cells[at][Int(column)] == score.follow(clean, dirty, cleaned)[at].outcome(column)
    }
  }

  followed = score.follow(clean, dirty, cleaned)
  Verdicts {
    cells: followed.map(row => Column.all.map(column => row.outcome(column))),
    is_removed: score.copies_removed(clean.size, dirty, cleaned.went_to),
  }
}

// For each dirty row, the last step that turned each cell from wrong to right or back, and the last
// that changed whether it's a removed copy. A step can do either to a row that it never picks.
pub fn of_steps(clean: [Row], dirty: [DirtyRow], played: [Step]) -> List<Causes> {
  claim result.size == dirty.size
  claim every at in 0..dirty.size {
    result[at].cells.size == 9 and every column: Column {
      is_last_turn(result[at].cells[Int(column)], clean, dirty, played, at, column)
    }
  }

  claim every at in 0..dirty.size {
    is_last_removal(result[at].duplicate, clean, dirty, played, at)
  }

  // So each cell that ends rescued or damaged has a step, and so has each copy that ends removed.
  claim if steps.stage(played, dirty.map(it => it.row)) is some(last) {
    every at in 0..dirty.size {
      every column: Column {
        if score.follow(clean, dirty, last)[at].outcome(column) is (:rescued | :damaged) {
          result[at].cells[Int(column)] is not none
        }
      }
    }
  }

  claim if steps.stage(played, dirty.map(it => it.row)) is some(last)
      and score.starts_with_parcels(clean.size, dirty) {
    every at in 0..dirty.size {
      if score.copies_removed(clean.size, dirty, last.went_to)[at] {
        result[at].duplicate is not none
      }
    }
  }

  var cleaned = steps.untouched(dirty.map(it => it.row))
  var history: List<Verdicts> = [judge(clean, dirty, cleaned)]
  prove every at in 0..dirty.size {
    every column: Column { history[0].cells[at][Int(column)] is (:kept | :left_wrong) }
  }

  proof score.no_copy_starts_removed(clean.size, dirty, cleaned.went_to)
  spec first = history[0]
  for done, step in played {
    invariant history.size > 0
      and history[0] == first
      and history[history.size - 1] == judge(clean, dirty, cleaned)
    invariant steps.stage(played[..done], dirty.map(it => it.row)) == some(cleaned)
    invariant history.size == done + 1
    invariant every count in 0..=done {
      verdicts_after(clean, dirty, played, count) == some(history[count])
    }

    cleaned = cleaned.after(step)
    history.push(judge(clean, dirty, cleaned))
  }

  List.filled_by(dirty.size, at => steps_behind(history, at))
}

fn steps_behind(history: [Verdicts], at: Size) -> Causes {
  claim result.cells.size == 9
  claim every column: Column {
    match result.cells[Int(column)] {
      some(step) => step + 1 < history.size
        and history[step].cells[at][Int(column)] != history[step + 1].cells[at][Int(column)]
        and every later in step + 1..history.size {
          history[later].cells[at][Int(column)] == history[history.size - 1].cells[at][Int(column)]
        }
      none => every count in 0..history.size {
        history[count].cells[at][Int(column)] == history[history.size - 1].cells[at][Int(column)]
      }
    }
  }

  claim match result.duplicate {
    some(step) => step + 1 < history.size
      and history[step].is_removed[at] != history[step + 1].is_removed[at]
      and every later in step + 1..history.size {
        history[later].is_removed[at] == history[history.size - 1].is_removed[at]
      }
    none => every count in 0..history.size {
      history[count].is_removed[at] == history[history.size - 1].is_removed[at]
    }
  }

  Causes {
    cells: Column.all.map(column => last_change(history.map(it => it.cells[at][Int(column)]))),
    duplicate: last_change(history.map(it => it.is_removed[at])),
  }
}

// The rest is for claims.

// The verdicts if the list ended after `count` steps.
spec fn verdicts_after(clean: [Row], dirty: [DirtyRow], played: [Step], count: Int) -> Verdicts? {
  if not (0 <= count <= played.size) { return none }
  known_verdicts(clean, dirty, try steps.stage(played[..count], dirty.map(it => it.row)))
}

// A proof can't suppose that a spec function's calls return, so `verdicts_after` calls `judge`
// through this, whose result a proof takes to be none if that doesn't.
fn known_verdicts(clean: [Row], dirty: [DirtyRow], cleaned: Cleaned) -> Verdicts? {
  judge(clean, dirty, cleaned)
}

spec fn outcome_after(
  clean: [Row],
  dirty: [DirtyRow],
  played: [Step],
  count: Int,
  at: Int,
  column: Column,
) -> Outcome? {
  (try (try verdicts_after(clean, dirty, played, count)).cells.get(at)).get(Int(column))
}

spec fn is_removed_after(
  clean: [Row],
  dirty: [DirtyRow],
  played: [Step],
  count: Int,
  at: Int,
) -> Bool? {
  (try verdicts_after(clean, dirty, played, count)).is_removed.get(at)
}

// The cell's outcome was different just before the step `cause`, and never after it.
spec fn is_last_turn(
  cause: Size?,
  clean: [Row],
  dirty: [DirtyRow],
  played: [Step],
  at: Int,
  column: Column,
) -> Bool {
  last = outcome_after(clean, dirty, played, played.size, at, column)
  match cause {
    some(step) => step < played.size
      and outcome_after(clean, dirty, played, step, at, column) != last
      and every count in step + 1..=played.size {
        outcome_after(clean, dirty, played, count, at, column) == last
      }
    none => every count in 0..=played.size {
      outcome_after(clean, dirty, played, count, at, column) == last
    }
  }
}

spec fn is_last_removal(
  cause: Size?,
  clean: [Row],
  dirty: [DirtyRow],
  played: [Step],
  at: Int,
) -> Bool {
  last = is_removed_after(clean, dirty, played, played.size, at)
  match cause {
    some(step) => step < played.size
      and is_removed_after(clean, dirty, played, step, at) != last
      and every count in step + 1..=played.size {
        is_removed_after(clean, dirty, played, count, at) == last
      }
    none => every count in 0..=played.size {
      is_removed_after(clean, dirty, played, count, at) == last
    }
  }
}
