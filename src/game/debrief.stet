// Explains a night's score, by playing the night again.
part proofs/shares

import json { Json }
import ./causes { Causes }
import ./faults { DirtyRow, Fault, Faults, Original }
import ./night_run { NightRun }
import ./parcels { Column, Row }
import ./proofs/expected
import ./referee
import ./score { Followed, Outcome, Report, Tally, harm_penalty }
import ./steps { Step, Steps }

// A night's moves, and what became of each dirty row.
pub type Replay {
  originals: List<Original>,
  faults: Faults,
  steps: Steps,
  dirty: List<DirtyRow>,
  followed: List<Followed>,
  is_removed: List<Bool>,
}
  claim expected.rows(@originals, @faults, @steps) == some((@dirty, @followed, @is_removed))

pub fn Replay.new(
  take originals: List<Original>,
  take faults: Faults,
  take played: Steps,
) -> Replay {
  claim result.report() == expected.report(old originals, old faults, old played)

  NightRun { clean, dirty, cleaned } = NightRun(originals, faults, played)
  followed = score.follow(clean, dirty, cleaned)
  is_removed = score.copies_removed(originals.size, dirty, cleaned.went_to)
  Replay { originals, faults, steps: played, dirty, followed, is_removed }
}

pub spec fn Replay.report(self) -> Report? { expected.report(@originals, @faults, @steps) }

fn Replay.step_causes(self) -> List<Causes> {
  claim result.size == @followed.size
  claim covers(result, @followed, :rescued) and covers(result, @followed, :damaged)
  claim every at in 0..result.size {
    if @is_removed[at] { result[at].duplicate is not none }
  }

  causes.of_steps(@originals.map(it => it.clean), @dirty, @steps)
}

fn Replay.fault_causes(self) -> List<Causes> {
  claim result.size == @followed.size
  claim covers(result, @followed, :rescued) and covers(result, @followed, :left_wrong)
  claim every at in 0..result.size {
    (result[at].duplicate is not none) == (at >= @originals.size)
  }

  causes.of_faults(@originals, @faults, @dirty)
}

// What became of the cells and copies that belong to one move.
data Share { cells: Tally = Tally {}, duplicates_removed: Size = 0, duplicates_left: Size = 0 }

fn Replay.share_out(self, moves: Size, behind: [Causes]) -> List<Share> {
  require behind.size == @followed.size
  claim result.size == moves
  claim every outcome: Outcome {
    if covers(behind, @followed, outcome) {
      shared(result, outcome) == total(@followed, Column.all, outcome)
    }
  }

  claim if every at in 0..behind.size {
    if @is_removed[at] { behind[at].duplicate is not none }
  } {
    result.sum(it => it.duplicates_removed) == @is_removed.count(it => it)
  }

  claim result.sum(it => it.duplicates_removed) + result.sum(it => it.duplicates_left)
    == behind.count(it => it.duplicate is not none)

  var shares = List.filled(moves, Share {})
  for done, column in Column.all {
    invariant shares.sum(it => it.duplicates_removed) == 0
      and shares.sum(it => it.duplicates_left) == 0
    invariant every outcome: Outcome {
      if covers(behind, @followed, outcome) {
        shared(shares, outcome) == total(@followed, Column.all[..done], outcome)
      }
    }

    for at, row in @followed {
      invariant shares.sum(it => it.duplicates_removed) == 0
        and shares.sum(it => it.duplicates_left) == 0
      invariant every outcome: Outcome {
        if covers(behind, @followed, outcome) {
          shared(shares, outcome)
            == total(@followed, Column.all[..done], outcome)
              + @followed[..at].count(it => it.outcome(column) == outcome)
        }
      }

      if behind[at].cells[Int(column)] is some(move) { shares[move].cells.add(row.outcome(column)) }
    }
  }

  for at, is_removed in @is_removed {
    invariant shares.sum(it => it.duplicates_removed) + shares.sum(it => it.duplicates_left)
      == behind[..at].count(it => it.duplicate is not none)

    move = behind[at].duplicate else continue
    if is_removed {
      shares[move].duplicates_removed += 1
    } else {
      shares[move].duplicates_left += 1
    }
  }

  shares
}

pub data StepShare { step: Step, rescued: Int, damaged: Int, duplicates_removed: Int, points: Int }

pub fn Replay.by_step(self) -> List<StepShare> {
  claim result.map(it => it.step) == @steps
  claim if @report() is some(report) { steps_add_up(result, report) }

  proof report_counts_the_rows(self)
  proof report_totals_the_rows(self)
  shares = @share_out(@steps.size, @step_causes())
  List.filled_by(shares.size, place => {
    Share { cells: Tally { rescued, damaged, .. }, duplicates_removed, .. } = shares[place]
    points = rescued + duplicates_removed - harm_penalty * damaged
    StepShare { step: @steps[place], rescued, damaged, duplicates_removed, points }
  })
}

pub data FaultShare {
  fault: Fault,
  price: Int,
  rescued: Int,
  left_wrong: Int,
  duplicates_removed: Int,
  duplicates_left: Int,
  points: Int,
}

pub fn Replay.by_fault(self) -> List<FaultShare> {
  claim result.map(it => it.fault) == @faults
  claim if @report() is some(report) { faults_add_up(result, report) }

  proof report_counts_the_rows(self)
  proof report_totals_the_rows(self)
  proof copies_are_counted(@fault_causes(), @originals.size)
  shares = @share_out(@faults.size, @fault_causes())
  List.filled_by(shares.size, place => {
    Share { cells: Tally { rescued, left_wrong, .. }, duplicates_removed, duplicates_left } =
      shares[place]
    FaultShare {
      fault: @faults[place],
      price: referee.price(@faults[place]),
      rescued,
      left_wrong,
      duplicates_removed,
      duplicates_left,
      points: left_wrong + duplicates_left,
    }
  })
}

pub data ByStep { column: Column, step: Size }
pub data ByFault { column: Column, fault: Size }
pub type WrongCell = damaged(ByStep) | left_wrong(ByFault)
pub WrongCell is Json { tag = :member("outcome") }

// `at` is the row's position in the dirty table.
pub data Mistake { at: Size, row: Followed, wrong: List<WrongCell> }

// Each row with a cell that ended wrong.
pub fn Replay.mistakes(self) -> List<Mistake> {
  claim if @report() is some(report) { mistakes_add_up(result, report) }

  proof report_counts_the_rows(self)
  (by_steps, by_faults) = (@step_causes(), @fault_causes())
  var mistakes = List<Mistake>()
  for at, row in @followed {
    invariant every it in mistakes { it.at < at and not it.wrong.is_empty() }
    invariant every column: Column {
      mistakes.sum(it => damaged_in(it.wrong, column))
          == @followed[..at].count(it => it.outcome(column) == :damaged)
        and mistakes.sum(it => left_wrong_in(it.wrong, column))
          == @followed[..at].count(it => it.outcome(column) == :left_wrong)
    }

    wrong = wrong_cells(row, by_steps[at], by_faults[at])
    if not wrong.is_empty() { mistakes.push(Mistake { at, row, wrong }) }
  }

  mistakes
}

fn wrong_cells(row: Followed, by_steps: Causes, by_faults: Causes) -> List<WrongCell> {
  claim every column: Column {
    damaged_in(result, column) == Int(row.outcome(column) == :damaged)
      and left_wrong_in(result, column) == Int(row.outcome(column) == :left_wrong)
  }

  var wrong = List<WrongCell>()
  for at, column in Column.all {
    invariant every other: Column {
      damaged_in(wrong, other) == Int(Int(other) < at and row.outcome(other) == :damaged)
        and left_wrong_in(wrong, other)
          == Int(Int(other) < at and row.outcome(other) == :left_wrong)
    }

    match row.outcome(column) {
      :kept | :rescued => {}
      :damaged => {
        step = by_steps.cells[at] else panic("only a step can turn a cell wrong")
        wrong.push(:damaged(ByStep { column, step }))
      }
      :left_wrong => {
        fault = by_faults.cells[at] else panic("only a fault can make a cell start wrong")
        wrong.push(:left_wrong(ByFault { column, fault }))
      }
    }
  }

  wrong
}

// What it means for an explanation to add up to a report, in the claims' own words.

pub spec fn steps_add_up(shares: [StepShare], report: Report) -> Bool {
  shares.sum(it => it.rescued) == report.columns.sum(it => it.rescued)
    and shares.sum(it => it.damaged) == report.columns.sum(it => it.damaged)
    and shares.sum(it => it.duplicates_removed) == report.duplicates_removed
    and shares.sum(it => it.points) == report.cleaner_share()
    and every it in shares {
      it.points == it.rescued + it.duplicates_removed - 3 * it.damaged
    }
}

pub spec fn faults_add_up(shares: [FaultShare], report: Report) -> Bool {
  shares.sum(it => it.rescued) == report.columns.sum(it => it.rescued)
    and shares.sum(it => it.left_wrong) == report.columns.sum(it => it.left_wrong)
    and shares.sum(it => it.duplicates_removed) == report.duplicates_removed
    and shares.sum(it => it.duplicates_left) == report.duplicates_left
    and shares.sum(it => it.points) == report.spoiler_share()
    and every it in shares { it.points == it.left_wrong + it.duplicates_left }
}

// The counts agree in every column, and no row is listed twice or without a wrong cell.
pub spec fn mistakes_add_up(mistakes: [Mistake], report: Report) -> Bool {
  report.columns.size == 9
    and every it in mistakes { not it.wrong.is_empty() }
    and every i in 1..mistakes.size { mistakes[i - 1].at < mistakes[i].at }
    and every column: Column {
      mistakes.sum(it => damaged_in(it.wrong, column)) == report.columns[Int(column)].damaged
        and mistakes.sum(it => left_wrong_in(it.wrong, column))
          == report.columns[Int(column)].left_wrong
    }
}

spec fn damaged_in(wrong: [WrongCell], column: Column) -> Int {
  wrong.count(cell => cell is :damaged(it) and it.column == column)
}

spec fn left_wrong_in(wrong: [WrongCell], column: Column) -> Int {
  wrong.count(cell => cell is :left_wrong(it) and it.column == column)
}
