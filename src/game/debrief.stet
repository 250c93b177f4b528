// Explains a night's score, by playing the night again.
import json { Json }
import ./causes { Causes }
import ./faults { DirtyRow, Fault, Faults, Original, dirty_table }
import ./parcels { Column, Row }
import ./referee
import ./score { Followed, harm_penalty }
import ./steps { Step, Steps }

// A night's moves, and what became of each dirty row.
pub type Replay {
  originals: List<Original>,
  faults: Faults,
  steps: Steps,
  dirty: List<DirtyRow>,
  followed: List<Followed>,
  is_removed: List<Bool>,
}

pub fn Replay.new(
  take originals: List<Original>,
  take faults: Faults,
  take played: Steps,
) -> Replay {
  dirty = dirty_table(originals, faults)
  cleaned = steps.run(played, dirty.map(it => it.row))
  followed = score.follow(originals.map(it => it.clean), dirty, cleaned)
  is_removed = score.copies_removed(originals.size, dirty, cleaned.went_to)
  Replay { originals, faults, steps: played, dirty, followed, is_removed }
}

fn Replay.step_causes(self) -> List<Causes> {
  causes.of_steps(@originals.map(it => it.clean), @dirty, @steps)
}

fn Replay.fault_causes(self) -> List<Causes> { causes.of_faults(@originals, @faults, @dirty) }

// What became of the cells and copies that belong to one move.
data Share {
  rescued: Size = 0,
  left_wrong: Size = 0,
  damaged: Size = 0,
  duplicates_removed: Size = 0,
  duplicates_left: Size = 0,
}

fn Replay.share_out(self, moves: Size, behind: [Causes]) -> List<Share> {
  var shares = List.filled(moves, Share {})
  for column in Column.all {
    for at, row in @followed {
      move = behind[at].cells[Int(column)] else continue
      match row.outcome(column) {
        :kept => {}
        :rescued => shares[move].rescued += 1
        :left_wrong => shares[move].left_wrong += 1
        :damaged => shares[move].damaged += 1
      }
    }
  }

  for at, is_removed in @is_removed {
    move = behind[at].duplicate else continue
    if is_removed {
      shares[move].duplicates_removed += 1
    } else {
      shares[move].duplicates_left += 1
    }
  }

  shares
}

pub data StepShare { step: Step, rescued: Int, damaged: Int, duplicates_removed: Int, points: Int }

pub fn Replay.by_step(self) -> List<StepShare> {
  shares = @share_out(@steps.size, @step_causes())
  List.filled_by(shares.size, place => {
    Share { rescued, damaged, duplicates_removed, .. } = shares[place]
    points = rescued + duplicates_removed - harm_penalty * damaged
    StepShare { step: @steps[place], rescued, damaged, duplicates_removed, points }
  })
}

pub data FaultShare {
  fault: Fault,
  price: Int,
  rescued: Int,
  left_wrong: Int,
  duplicates_removed: Int,
  duplicates_left: Int,
  points: Int,
}

pub fn Replay.by_fault(self) -> List<FaultShare> {
  shares = @share_out(@faults.size, @fault_causes())
  List.filled_by(shares.size, place => {
    Share { rescued, left_wrong, duplicates_removed, duplicates_left, .. } = shares[place]
    FaultShare {
      fault: @faults[place],
      price: referee.price(@faults[place]),
      rescued,
      left_wrong,
      duplicates_removed,
      duplicates_left,
      points: left_wrong + duplicates_left,
    }
  })
}

pub data ByStep { column: Column, step: Size }
pub data ByFault { column: Column, fault: Size }
pub type WrongCell = damaged(ByStep) | left_wrong(ByFault)
pub WrongCell is Json { tag = :member("outcome") }

// `at` is the row's position in the dirty table.
pub data Mistake { at: Size, row: Followed, wrong: List<WrongCell> }

// Each row with a cell that ended wrong.
pub fn Replay.mistakes(self) -> List<Mistake> {
  (by_steps, by_faults) = (@step_causes(), @fault_causes())
  var mistakes = List<Mistake>()
  for at, row in @followed {
    wrong = Column.all.filter_map(column => wrong_cell(row, column, by_steps[at], by_faults[at]))
    if not wrong.is_empty() { mistakes.push(Mistake { at, row, wrong }) }
  }

  mistakes
}

fn wrong_cell(row: Followed, column: Column, by_steps: Causes, by_faults: Causes) -> WrongCell? {
  match row.outcome(column) {
    :kept | :rescued => none
    :damaged => {
      step = by_steps.cells[Int(column)] else panic("only a step can turn a cell wrong")
      :damaged(ByStep { column, step })
    }
    :left_wrong => {
      fault = by_faults.cells[Int(column)] else panic("only a fault can make a cell start wrong")
      :left_wrong(ByFault { column, fault })
    }
  }
}
