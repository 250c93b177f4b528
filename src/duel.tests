import json
import ./game/faults { Fault }
import ./game/steps { Division, Step }

fn hour(hours: Int) -> Moment { Moment.epoch() + 1h * hours }

// Ann has put `percent` of the weights in grams, and the first night is at hour 24.
fn in_grams(percent: Int = 100) -> Match {
  var game = Match("ann", "bo", none, Seeds { sample: 1, hidden: 2 })
  game.accept("bo")
  game.spoil("ann", [Fault { kind: :in_grams, column: :weight_kg, percent }], hour(0))
  game
}

fn to_kilograms() -> Steps {
  [Step { repair: :divide(Division { column: :weight_kg, by: 1000 }) }]
}

test "the first night is the first midnight that's over 12 hours away" {
  expect first_night(hour(12) - 1ms) == hour(24)
  expect first_night(hour(12)) == hour(48)
  expect first_night(hour(24) - 1ms) == hour(48)
}

test "steps that come at midnight are too late for that night, even if it hasn't been played" {
  var on_time = in_grams(), late = in_grams()
  on_time.submit_steps("bo", to_kilograms(), hour(24) - 1ms)
  late.submit_steps("bo", to_kilograms(), hour(24))
  on_time.play_due_nights(hour(48))
  late.play_due_nights(hour(48))
  expect on_time.nights.map(night => night.report.total().rescued) == [500, 500]
  expect late.nights.map(night => night.report.total().rescued) == [0, 500]
}

test "there are seven nights, on different rows, however late they're played" {
  var game = in_grams(percent: 50)
  expect game.submit_steps("bo", to_kilograms(), hour(24 * 7)) fails :wrong_phase(:finished)
  game.play_due_nights(hour(1_000_000))
  expect game.nights.map(night => night.at) == List.filled_by(7, day => hour(24 * (day + 1)))
  expect game.next_night is none
  expect game.nights.any(night => night.report != game.nights[0].report)
}

test "the winner has more points over the whole week" {
  (idle_nights, winner) = each((3, Winner.cleaner), (4, Winner.spoiler))
  var game = in_grams()
  game.submit_steps("bo", to_kilograms(), hour(24 * idle_nights))
  game.play_due_nights(hour(24 * 6))
  expect game.winner() is none
  game.play_due_nights(hour(24 * 7))
  expect game.spoiler_points() == 500 * idle_nights
  expect game.cleaner_points() == 500 * (7 - idle_nights)
  expect game.winner() == winner
}

test "equal points are a draw" {
  report = Report { columns: [], duplicates_removed: 1, duplicates_left: 1 }
  game = Match { ..in_grams(), nights: List.filled(7, Night { at: hour(0), report }) }
  expect game.winner() == :draw
}

// Scores one night of steps against a believable mix of faults.
fn against_a_mix(repairs: Str) -> Report {
  var game = Match("ann", "bo", none, Seeds { sample: 1, hidden: 2 })
  game.accept("bo")
  game.spoil(
    "ann",
    [
      Fault { kind: :swapped_day_month, column: :ordered, percent: 100, depot: :austin },
      Fault { kind: :in_cents, column: :price_usd, percent: 100, carrier: :post },
      Fault { kind: :shifted_columns, column: :delivered, percent: 15 },
      Fault { kind: :near_duplicate, column: :id, percent: 15 },
    ],
    hour(0),
  )
  game.submit_steps("bo", json.decode<Steps>(repairs), hour(0))
  game.night_report(0)
}

test "careful steps mend all but the notes that fell off, and blanket ones lose points" {
  careful = against_a_mix("""
    [\{"when":[\{"test":"equals","column":"delivered","text":""}],
      "repair":\{"do":"shift_left","column":"delivered"}},
     \{"when":[\{"test":"equals","column":"depot","text":"austin"}],
      "repair":\{"do":"swap_day_month","column":"ordered"}},
     \{"when":[\{"test":"above","column":"price_usd","number":100}],
      "repair":\{"do":"divide","column":"price_usd","by":100}},
     \{"repair":\{"do":"merge_duplicates","on":["customer","ordered","price_usd"]}}]
    """)

  expect careful.total().damaged == 0 and careful.duplicates_left == 0
  expect careful.columns[..8].all(counts => counts.left_wrong == 0)
  expect careful.cleaner_points() > careful.spoiler_points() > 0

  blanket = against_a_mix(`[{"repair":{"do":"divide","column":"price_usd","by":100}}]`)
  expect blanket.total().rescued > 0 and blanket.cleaner_points() < 0
}
