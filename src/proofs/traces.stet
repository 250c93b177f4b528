// Follows a fault from the spoiler's move to the rows that the cleaner is shown. Nothing calls
// this.
part of duel

// Plays the faults, and returns the cleaner's sample. That's none if the faults are refused, and
// has no rows if the cleaner is then refused it. A claim can't make a move, so this isn't a lemma.
pub fn cleaner_sees_each_fault(
  game: Match,
  player: Str,
  wanted: Faults,
  now: Moment,
) -> List<Row>? {
  claim if result is some(shown) { has_something_wrong(shown) }
  claim if result is some(shown) {
    every place in 0..wanted.size { is_shown(shown, game.sample_originals(), wanted, place) }
  }

  var spoiled = copy game
  spoiled.spoil(player, wanted, now) catch _ { return none }
  shown = spoiled.sample_for(game.cleaner) catch _ { return [] }
  spec originals = game.sample_originals()
  prove originals.size == 40 and shown.size >= 40
  prove every at in 0..40 { shown[at] == spoil(originals[at], wanted).row }
  prove every at in 0..40 { shown.size >= 40 + spoil(originals[at], wanted).copies.size }
  prove referee.is_visible(originals, wanted, 0)

  shown
}

// What a cleaner can tell from the sample and the published rules alone.
spec fn has_something_wrong(shown: [Row]) -> Bool {
  shown.size > 40 or any row in shown {
    any column: Column { not keeps_rule(row, column) }
  }
}

// The parcel in row `at` is shown with an extra row or a wrong cell, which it wouldn't have without
// the fault.
spec fn shows_fault(shown: [Row], at: Size, parcel: Spoiled, otherwise: Spoiled) -> Bool {
  otherwise.copies.size < parcel.copies.size <= shown.size - 40
    or at < shown.size and any column: Column {
      keeps_rule(otherwise.row, column) and not keeps_rule(shown[at], column)
    }
}

// Some parcel shows the fault at `place`.
spec fn is_shown(shown: [Row], originals: [Original], wanted: Faults, place: Int) -> Bool {
  any at in 0..originals.size {
    shows_fault(
      shown,
      at,
      spoil(originals[at], wanted),
      spoil(originals[at], wanted, left_out: place),
    )
  }
}
