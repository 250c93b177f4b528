import codec
import json
import sha256
import ./game/faults { Fault, Kind, fits }
import ./game/steps { Condition, Conditions, Division, Step, WithText }
import ./views

fn hour(hours: Int) -> Moment { Moment.epoch() + 1h * hours }

// Ann has put `percent` of the weights in grams, and the first night is at hour 24.
fn in_grams(percent: Int = 100) -> Match {
  var game = Match("ann", "bo", none, Seeds { sample: 1, hidden: 2 })
  game.accept("bo")
  game.spoil("ann", [Fault { kind: :in_grams, column: :weight_kg, percent }], hour(0))
  game
}

// Plays the nights up to `end` as a server that's never down does.
fn Match.run_until(edit self, end: Moment) {
  while @next_night is some(at) and at <= end { @play_due_night(at) }
}

fn to_kilograms() -> Steps {
  [Step { repair: :divide(Division { column: :weight_kg, by: 1000 }) }]
}

test "a night is set for the first midnight that's over 12 hours away" {
  expect midnight_after_notice(hour(12) - 1ms) == hour(24)
  expect midnight_after_notice(hour(12)) == hour(48)
  expect midnight_after_notice(hour(24) - 1ms) == hour(48)
}

test "steps that come at midnight are too late for that night, even if it hasn't been played" {
  var on_time = in_grams(), late = in_grams()
  on_time.submit_steps("bo", to_kilograms(), hour(24) - 1ms)
  late.submit_steps("bo", to_kilograms(), hour(24))
  on_time.run_until(hour(48))
  late.run_until(hour(48))
  expect on_time.nights.map(night => night.report.total().rescued) == [500, 500]
  expect late.nights.map(night => night.report.total().rescued) == [0, 500]
}

test "a night that's exactly 12 hours late is still played, with the old steps" {
  var just = in_grams(), over = in_grams()
  just.submit_steps("bo", to_kilograms(), hour(36))
  expect just.nights.map(night => night.at) == [hour(24)] and just.spoiler_points() == 500
  expect just.next_night == hour(48)

  over.submit_steps("bo", to_kilograms(), hour(36) + 1us)
  expect over.nights.is_empty() and over.next_night == hour(72)
}

test "each night keeps the steps that it was scored with, even if there were none" {
  var game = in_grams()
  game.submit_steps("bo", to_kilograms(), hour(24))
  game.run_until(hour(24 * 2))
  game.submit_steps("bo", [Step { repair: :delete_row }], hour(24 * 3))
  expect game.nights.map(night => night.steps)
    == [some([]), some(to_kilograms()), some(to_kilograms())]
}

test "there are seven nights, on different rows, and no more" {
  var game = in_grams(percent: 50)
  game.run_until(hour(24 * 6))
  expect game.submit_steps("bo", to_kilograms(), hour(24 * 7)) fails :wrong_phase(:finished)
  game.play_due_night(hour(1_000_000))
  expect game.nights.map(night => night.at) == List.filled_by(7, day => hour(24 * (day + 1)))
  expect game.next_night is none
  expect game.nights.any(night => night.report != game.nights[0].report)
}

// After this many hours, the server gets to the match by its job, or by the cleaner's steps.
type Hours = Int where 0 <= it <= 100
type Visits = List<(Hours, Bool)> where it.size <= 20

test "whatever the outages, a match gets the same seven nights, each on time" (visits: Visits) {
  var game = in_grams(percent: 50), undisturbed = in_grams(percent: 50)
  var now = 0, due = 24, midnights = List<Moment>()
  for (gap, sends_steps) in visits {
    now += gap
    if now > due + 12 {
      while due <= now + 12 { due += 24 }
    } else if now >= due {
      midnights.push(hour(due))
      due += 24
    }

    if midnights.size == 7 {
      game.play_due_night(hour(now))
      break
    }

    if sends_steps {
      game.submit_steps("bo", [], hour(now))
    } else {
      game.play_due_night(hour(now))
    }

    expect game.nights.map(night => night.at) == midnights and game.next_night == hour(due)
  }

  game.run_until(hour(due + 24 * 7))
  undisturbed.run_until(hour(24 * 7))
  expect game.nights.map(night => night.at)
    == midnights + List.filled_by(7 - midnights.size, i => hour(due + 24 * i))
  expect game.nights.map(night => night.report) == undisturbed.nights.map(night => night.report)
}

// Deletes the rows that have this parcel's customer and both of its dates.
fn delete_like(row: Row) -> Step {
  same: Conditions = [Column.customer, :ordered, :delivered].map(
    column => Condition.equals(WithText { column, text: row.get(column) })
  )
  Step { when: same, repair: :delete_row }
}

test "steps that name the sample's parcels find none of them at night" {
  var game = in_grams()
  sample = game.sample_for("bo")
  half: Steps = each(sample[..20], sample[20..]).map(delete_like)
  expect steps.run(half, sample).rows.size == 20

  game.submit_steps("bo", half, hour(0))
  game.run_until(hour(24 * 7))
  expect game.nights.map(night => night.report.total().damaged) == List.filled(7, 0)
}

test "the winner has more points over the whole week" {
  (idle_nights, winner) = each((3, Winner.cleaner), (4, Winner.spoiler))
  var game = in_grams()
  game.run_until(hour(24 * idle_nights))
  game.submit_steps("bo", to_kilograms(), hour(24 * idle_nights))
  game.run_until(hour(24 * 6))
  expect game.winner() is none
  game.run_until(hour(24 * 7))
  expect game.spoiler_points() == 500 * idle_nights
  expect game.cleaner_points() == 500 * (7 - idle_nights)
  expect game.winner() == winner
}

test "a night below zero is taken off the week's other nights" {
  var game = in_grams()
  game.submit_steps("bo", [Step { repair: :delete_row }], hour(0))
  game.submit_steps("bo", to_kilograms(), hour(24))
  game.run_until(hour(24 * 7))
  expect game.cleaner_points() == 6 * 500 - 3 * 8 * 500
  expect game.winner() == :spoiler
}

test "equal points are a draw" {
  report = Report { columns: [], duplicates_removed: 1, duplicates_left: 1 }
  game = Match {
    ..in_grams(),
    nights: List.filled(7, Night { at: hour(0), report }),
    next_night: none,
  }

  expect game.winner() == :draw
}

// Scores one night of steps against a believable mix of faults.
fn against_a_mix(repairs: Str) -> Report {
  var game = Match("ann", "bo", none, Seeds { sample: 1, hidden: 2 })
  game.accept("bo")
  game.spoil(
    "ann",
    [
      Fault { kind: :swapped_day_month, column: :ordered, percent: 100, depot: :austin },
      Fault { kind: :in_cents, column: :price_usd, percent: 100, carrier: :post },
      Fault { kind: :shifted_columns, column: :delivered, percent: 15 },
      Fault { kind: :near_duplicate, column: :id, percent: 15 },
    ],
    hour(0),
  )
  game.submit_steps("bo", json.decode<Steps>(repairs), hour(0))
  game.night_report(0)
}

test "careful steps mend all but the notes that fell off, and blanket ones lose points" {
  careful = against_a_mix("""
    [\{"when":[\{"test":"equals","column":"delivered","text":""}],
      "repair":\{"do":"shift_left","column":"delivered"}},
     \{"when":[\{"test":"equals","column":"depot","text":"austin"}],
      "repair":\{"do":"swap_day_month","column":"ordered"}},
     \{"when":[\{"test":"above","column":"price_usd","number":100}],
      "repair":\{"do":"divide","column":"price_usd","by":100}},
     \{"repair":\{"do":"merge_duplicates","on":["customer","ordered","price_usd"]}}]
    """)

  expect careful.total().damaged == 0 and careful.duplicates_left == 0
  expect careful.columns[..8].all(counts => counts.left_wrong == 0)
  expect careful.cleaner_points() > careful.spoiler_points() > 0

  blanket = against_a_mix(`[{"repair":{"do":"divide","column":"price_usd","by":100}}]`)
  expect blanket.total().rescued > 0 and blanket.cleaner_points() < 0
}

// A stored match has only its seeds and its faults, so the next two tests pin what's drawn from
// those. If one fails, the edit has changed the rows of every match under way, whose faults were
// accepted on the old sample. So don't paste in the new values. Store a version in each new match,
// and keep drawing the old rows for the others.
fn fingerprint(rows: [Row]) -> Text {
  codec.hex(sha256.sha256(rows.map(row => row.cells.join("|")).join("\n")))[..16]
}

const stored_seeds = Seeds { sample: 8_120_533_907_114_262_851, hidden: 3_377_190_054_826_613_409 }

fn stored_match() -> Match {
  Match {
    ..Match("ann", "bo", none, stored_seeds),
    is_accepted: true,
    next_night: hour(24),
    faults: [
      Fault { kind: :swapped_day_month, column: :ordered, percent: 40, depot: :austin },
      Fault { kind: :in_pounds, column: :weight_kg, percent: 30, carrier: :freight },
      Fault { kind: :in_cents, column: :price_usd, percent: 90, depot: :leeds, carrier: :post },
      Fault { kind: :near_duplicate, column: :id, percent: 15 },
      Fault { kind: :shouting, column: :customer, percent: 15 },
      Fault { kind: :typo, column: :carrier, percent: 15 },
      Fault { kind: :shifted_columns, column: :delivered, percent: 10 },
      Fault { kind: :near_duplicate, column: :customer, percent: 10 },
    ],
  }
}

test "a stored match keeps its sample, its traces and its hidden rows" {
  game = stored_match()
  expect referee.objection(game.sample_originals(), game.faults) is none
  sample = game.sample_for("bo")
  expect sample[0].cells.join("|")
    == "P-89606|Jonas Kowalski|osaka|freight|2026-08-04|2026-08-16|16.85|92.24|"
  expect fingerprint(sample) == "e8e902033978ea9e"
  expect List.filled_by(7, index => game.night_report(index).spoiler_points())
    == [739, 785, 754, 847, 835, 758, 860]
}

// The rows that one kind of fault makes, in each column that it suits.
fn fingerprint_of(kind: Kind) -> Text {
  originals = draw_originals(stored_seeds.hidden, 6, hidden_size)
  fingerprint(
    Column.all
      .filter(column => fits(kind, column))
      .flat_map(
        column => dirty_table(originals, [Fault { kind, column, percent: 50 }]).map(it => it.row)
      )
  )
}

test fingerprint_of {
  :swapped_day_month => "94f3b0195d73740f"
  :swapped_dates     => "16313146c5bc2721"
  :in_pounds         => "847dcce701b5bf44"
  :in_grams          => "9dbcd6733b099172"
  :in_cents          => "9b222a9c6a0630ad"
  :decimal_comma     => "a7280669602e9f2f"
  :shifted_columns   => "1682840538ba4f16"
  :near_duplicate    => "fe96c6b1bae6e193"
  :typo              => "27a9d7beab894a7e"
  :shouting          => "743480254b9f7282"
  :stray_space       => "f16a8f2a9a531e40"
}

// These use each condition and each repair.
const stored_steps: [Str] = [
  `{"when":[{"test":"equals","column":"delivered","text":""}],"repair":{"do":"shift_left","column":"delivered"}}`,
  `{"unless":[{"test":"is_date","column":"ordered"}],"repair":{"do":"swap_day_month","column":"ordered"}}`,
  `{"when":[{"test":"days_apart","from":"delivered","to":"ordered","min":1,"max":90}],"repair":{"do":"swap_columns","column":"ordered","other":"delivered"}}`,
  `{"when":[{"test":"above","column":"weight_kg","number":25}],"repair":{"do":"divide","column":"weight_kg","by":2.20462}}`,
  `{"when":[{"test":"contains","column":"note","text":"door"}],"repair":{"do":"lower_case","column":"id"}}`,
  `{"repair":{"do":"title_case","column":"customer"}}`,
  `{"repair":{"do":"replace","column":"carrier","find":"pots","text":" post"}}`,
  `{"repair":{"do":"trim","column":"carrier"}}`,
  `{"when":[{"test":"below","column":"price_usd","number":9}],"repair":{"do":"delete_row"}}`,
  `{"when":[{"test":"is_number","column":"price_usd"}],"repair":{"do":"merge_duplicates","on":["depot","ordered","carrier"]}}`,
  `{"when":[{"test":"equals","column":"carrier","text":"courire"}],"repair":{"do":"set","column":"carrier","text":"courier"}}`,
]

// A night is explained by playing it again, so this pins the steps and the scoring as well. If it
// fails, stored nights would no longer add up to their reports, so the comment above applies.
test "a stored night keeps its explanation" {
  var game = Match { ..stored_match(), steps: stored_steps.map(step => json.decode<Step>(step)) }
  game.run_until(hour(24 * 7))
  debrief = views.debrief_view(game.debrief_for("ann", 7))
  expect (debrief.by_step else []).map(it => it.points)
    == [245, 31, -6, 7, -96, -221, 0, 31, -804, -3, 21]

  mistakes = views.mistakes_view(game.mistakes_for("ann", 7), "", 1_000)
  expect codec.hex(sha256.sha256(json.encode(debrief) + json.encode(mistakes)))[..16]
    == "80a508cc57656494"
}
