// What players are sent. Replies have their own types, so that a field that's added to the stored
// Match isn't sent by accident.
import json { Json }
import server/members { Members }
import ./access
import ./duel { Debrief, Match, Night, Phase, WaitingFor, Winner }
import ./game/debrief { FaultShare, Mistake, StepShare, WrongCell }
import ./game/faults { Fault }
import ./game/parcels { Column, Row }
import ./game/score { Tally }
import ./game/steps { Cleaned, Step }

// A name is none once its player has left, and a move is none while it's a secret from the viewer.
pub data MatchView {
  id: Text,
  phase: Phase,
  waiting_for: WaitingFor?,
  challenger: Text?,
  spoiler: Text?,
  cleaner: Text?,
  faults: List<Fault>?,
  steps: List<Step>?,
  next_night: Moment?,
  cleaner_points: Int,
  spoiler_points: Int,
  winner: Winner?,
}

pub MatchView is Json { writes_null = true }

pub fn match_view(id: Str, game: Match, viewer: Str, people: Members) -> MatchView {
  claim result.cleaner_points == duel.cleaner_total(game.nights)
  claim result.spoiler_points == duel.spoiler_total(game.nights)
  claim result.winner == game.winner()
  spec both_are_here = people.get(game.spoiler) is not none and people.get(game.cleaner) is not none
  claim result.waiting_for
    == if both_are_here or game.has_begun() { game.waiting_for(viewer) } else { none }

  MatchView {
    id,
    phase: game.phase(),
    waiting_for: if access.is_withdrawn(game, people) { none } else { game.waiting_for(viewer) },
    challenger: people.get(game.challenger)?.name,
    spoiler: people.get(game.spoiler)?.name,
    cleaner: people.get(game.cleaner)?.name,
    faults: game.faults_for(viewer),
    steps: game.steps_for(viewer),
    next_night: game.next_night,
    cleaner_points: game.cleaner_points(),
    spoiler_points: game.spoiler_points(),
    winner: game.winner(),
  }
}

pub data TableView is Json { columns: List<Column>, rows: List<List<Text>> }

pub fn table_view(rows: [Row]) -> TableView {
  claim result.rows.size == rows.size
  claim every at in 0..rows.size { result.rows[at] == rows[at].cells[..] }

  TableView { columns: copy Column.all, rows: rows.map(row => copy row.cells[..]) }
}

pub data PreviewView is Json { columns: List<Column>, rows: List<List<Text>>, went_to: List<Size?> }

pub fn preview_view(cleaned: Cleaned) -> PreviewView {
  TableView { columns, rows } = table_view(cleaned.rows)
  PreviewView { columns, rows, went_to: cleaned.went_to }
}

pub data CellCounts { kept: Int, rescued: Int, left_wrong: Int, damaged: Int }

pub data NightView {
  at: Moment,
  cells: CellCounts,
  duplicates_removed: Int,
  duplicates_left: Int,
  cleaner_points: Int,
  spoiler_points: Int,
  columns: Map<Text, CellCounts>,
}

pub data NightsView is Json { nights: List<NightView> }

pub fn nights_view(game: Match) -> NightsView {
  claim result.nights.size == game.nights.size
  claim every at, night in game.nights { identical(result.nights[at], night_view(night)) }

  NightsView { nights: game.nights.map(night_view) }
}

fn night_view(night: Night) -> NightView {
  claim result.at == night.at
  claim result.cells.kept == night.report.columns.sum(counts => counts.kept)
  claim result.cells.rescued == night.report.columns.sum(counts => counts.rescued)
  claim result.cells.left_wrong == night.report.columns.sum(counts => counts.left_wrong)
  claim result.cells.damaged == night.report.columns.sum(counts => counts.damaged)
  claim result.duplicates_removed == night.report.duplicates_removed
  claim result.duplicates_left == night.report.duplicates_left
  claim result.cleaner_points == night.report.cleaner_share()
  claim result.spoiler_points == night.report.spoiler_share()

  report = night.report
  NightView {
    at: night.at,
    cells: cell_counts(report.total()),
    duplicates_removed: report.duplicates_removed,
    duplicates_left: report.duplicates_left,
    cleaner_points: report.cleaner_points(),
    spoiler_points: report.spoiler_points(),
    columns: Map.of(
      Column.all,
      column => (copy column.name, cell_counts(report.columns[Int(column)])),
    ),
  }
}

fn cell_counts(tally: Tally) -> CellCounts {
  Tally { kept, rescued, left_wrong, damaged } = tally
  CellCounts { kept, rescued, left_wrong, damaged }
}

pub data DebriefView { by_step: List<StepShare>?, by_fault: List<FaultShare>? }
pub DebriefView is Json { writes_null = true }

pub fn debrief_view(take debrief: Debrief) -> DebriefView {
  claim result.by_step == (old debrief).by_step and result.by_fault == (old debrief).by_fault

  Debrief { by_step, by_fault } = take debrief
  DebriefView { by_step, by_fault }
}

pub data MistakeView {
  row: Int,
  clean: List<Text>,
  dirty: List<Text>,
  cleaned: List<Text>?,
  wrong: List<WrongCell>,
}

pub MistakeView is Json { writes_null = true }

pub data MistakesView { rows: List<MistakeView>, next: Text? }
pub MistakesView is Json { writes_null = true }

// A cursor is the position of its page's first row. Any other text gets the first page.
pub fn mistakes_view(mistakes: [Mistake], from: Str, limit: Size) -> MistakesView {
  // A page has as many rows as fit, in order, and `next` names the one after them.
  spec start = mistakes.find_where(it => cursor(it) == from) else 0
  claim result.rows.size == min(limit, mistakes.size - start)
  claim every at, sent in result.rows {
    sent.row == mistakes[start + at].at and sent.wrong == mistakes[start + at].wrong
  }

  claim result.next == mistakes.get(start + limit).map(cursor)

  rest = mistakes[(mistakes.find_where(it => cursor(it) == from) else 0)..]
  MistakesView {
    rows: rest.first_items(limit).map(mistake_view),
    next: rest.get(limit).map(cursor),
  }
}

fn cursor(mistake: Mistake) -> Text { "{mistake.at}" }

fn mistake_view(mistake: Mistake) -> MistakeView {
  MistakeView {
    row: mistake.at,
    clean: copy mistake.row.clean.cells[..],
    dirty: copy mistake.row.dirty.cells[..],
    cleaned: mistake.row.cleaned.map(row => copy row.cells[..]),
    wrong: mistake.wrong,
  }
}
