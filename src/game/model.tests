// What the tests of the score and of the debrief share: a model of the steps, and moves to try.
import ./faults { DirtyRow, Fault, Faults, fits }
import ./parcels { Column, Row }
import ./steps { MergeKey, Step, WithText }

// A plain model, in which each surviving row lists the dirty rows that went into it, starting with
// itself. It only leaves the edits of single rows to the real code.
pub data Survivor { row: Row, sources: List<Size> }

pub fn model_clean(dirty: [DirtyRow], repairs: [Step]) -> List<Survivor> {
  var survivors = List.filled_by(dirty.size, at => Survivor { row: dirty[at].row, sources: [at] })
  for step in repairs {
    probe = Step { ..step, repair: :delete_row }
    var next = List<Survivor>()
    for one in survivors {
      if not steps.run([probe], [one.row]).rows.is_empty() {
        next.push(one)
      } else if step.repair is :merge_duplicates(key) {
        twin = next.find_where(
          earlier => steps.run([probe], [earlier.row]).rows.is_empty()
            and key.on.all(column => earlier.row.get(column) == one.row.get(column))
        )
        if twin is some(at) { next[at].sources.extend(one.sources) } else { next.push(one) }
      } else if step.repair is not :delete_row {
        next.push(Survivor { ..one, row: steps.run([step], [one.row]).rows[0] })
      }
    }

    survivors = next
  }

  survivors
}

// Generated steps seldom merge or delete just some of the rows, or put a cell right, so these are
// mixed in.
pub type Move =
  | any_step(Step)
  | merge_on(Column)
  | delete_like(row: u8, column: Column)
  | set_like(row: u8, column: Column)

pub type Moves = List<Move> where it.size <= 6

pub fn steps_of(moves: Moves, dirty: [DirtyRow]) -> List<Step> {
  moves.map(move => match move {
    :any_step(step) => step
    :merge_on(column) => Step { repair: :merge_duplicates(MergeKey { on: [column] }) }
    :delete_like(row, column) => Step {
      when: [:equals(WithText { column, text: dirty[row % dirty.size].row.get(column) })],
      repair: :delete_row,
    }
    :set_like(row, column) => Step {
      repair: :set(WithText { column, text: dirty[row % dirty.size].row.get(column) }),
    }
  })
}

pub fn with_copies(wanted: Faults, copied: Column) -> Faults {
  wanted.filter(fault => fits(fault.kind, fault.column)).first_items(6)
    + List.filled(2, Fault { kind: :near_duplicate, column: copied, percent: 50 })
}
