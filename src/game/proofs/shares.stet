part of debrief

// Each cell with this outcome belongs to some move.
spec fn covers(behind: [Causes], rows: [Followed], outcome: Outcome) -> Bool {
  behind.size == rows.size and every at in 0..rows.size {
    every column: Column {
      if rows[at].outcome(column) == outcome { behind[at].cells.get(Int(column)) is some(some(_)) }
    }
  }
}

spec fn total(rows: [Followed], columns: [Column], outcome: Outcome) -> Int {
  columns.sum(column => rows.count(row => row.outcome(column) == outcome))
}

spec fn shared(shares: [Share], outcome: Outcome) -> Int {
  match outcome {
    :kept => shares.sum(it => it.cells.kept)
    :rescued => shares.sum(it => it.cells.rescued)
    :left_wrong => shares.sum(it => it.cells.left_wrong)
    :damaged => shares.sum(it => it.cells.damaged)
  }
}

// Each tally counts the cells of the column that's in the same position.
spec fn are_tallies_of(tallies: [Tally], columns: [Column], rows: [Followed]) -> Bool {
  tallies.size == columns.size and every i in 0..columns.size {
    tallies[i].rescued == rows.count(row => row.outcome(columns[i]) == :rescued)
      and tallies[i].left_wrong == rows.count(row => row.outcome(columns[i]) == :left_wrong)
      and tallies[i].damaged == rows.count(row => row.outcome(columns[i]) == :damaged)
  }
}

// The report, in terms of the rows that the replay keeps.
proof fn report_counts_the_rows(night: Replay) {
  claim if night.report() is some(report) {
    are_tallies_of(report.columns, Column.all, night.followed)
      and report.duplicates_removed == night.is_removed.count(it => it)
      and report.duplicates_removed + report.duplicates_left
        == night.followed.size - night.originals.size
  }

  if night.report() is not none {
    score.removed_copies_add_up(
      night.originals.map(it => it.clean),
      night.dirty,
      steps.run(night.steps, night.dirty.map(it => it.row)),
    )
  }
}

proof fn report_totals_the_rows(night: Replay) {
  claim if night.report() is some(report) {
    report.columns.sum(it => it.rescued) == total(night.followed, Column.all, :rescued)
      and report.columns.sum(it => it.left_wrong) == total(night.followed, Column.all, :left_wrong)
      and report.columns.sum(it => it.damaged) == total(night.followed, Column.all, :damaged)
  }

  if night.report() is some(report) { tallies_add_up(report.columns, Column.all, night.followed) }
}

proof fn tallies_add_up(tallies: [Tally], columns: [Column], rows: [Followed]) {
  require are_tallies_of(tallies, columns, rows)
  claim tallies.sum(it => it.rescued) == total(rows, columns, :rescued)
  claim tallies.sum(it => it.left_wrong) == total(rows, columns, :left_wrong)
  claim tallies.sum(it => it.damaged) == total(rows, columns, :damaged)

  last = columns.size - 1
  if last >= 0 { tallies_add_up(tallies[..last], columns[..last], rows) }
}

// If just the rows from `parcels` on are copies, there are that many fewer copies than rows.
proof fn copies_are_counted(behind: [Causes], parcels: Size) {
  require every at in 0..behind.size { (behind[at].duplicate is not none) == (at >= parcels) }
  claim behind.count(it => it.duplicate is not none) == max(behind.size - parcels, 0)

  if behind.size > 0 { copies_are_counted(behind[..behind.size - 1], parcels) }
}
