// What a night should come to, for claims to compare with. The server never runs this. It repeats
// night_run.stet on purpose, so don't have it call that.
//
// These aren't spec functions, because a proof can't suppose that a spec function's calls return.
// It takes an ordinary function's optional result to be none if one of them doesn't.
import ../faults { DirtyRow, Faults, Original, dirty_table, draw_originals }
import ../night_run { NightRun }
import ../score { Followed, Report }
import ../steps { Steps }

// The steps are given only the dirty cells.
fn run(originals: [Original], faults: Faults, played: Steps) -> NightRun? {
  dirty = dirty_table(originals, faults)
  cleaned = steps.run(played, dirty.map(it => it.row))
  NightRun { clean: originals.map(it => it.clean), dirty, cleaned }
}

pub fn report(originals: [Original], faults: Faults, played: Steps) -> Report? {
  night = try run(originals, faults, played)
  score.score(night.clean, night.dirty, night.cleaned)
}

// The report on the 500 parcels that are drawn for one night of a match.
pub fn hidden_report(seed: Int, index: Int, faults: Faults, played: Steps) -> Report? {
  report(draw_originals(seed, index, 500), faults, played)
}

// The dirty rows, what became of each, and whether each is a copy that counts as removed.
pub fn rows(
  originals: [Original],
  faults: Faults,
  played: Steps,
) -> (List<DirtyRow>, List<Followed>, List<Bool>)? {
  night = try run(originals, faults, played)
  followed = score.follow(night.clean, night.dirty, night.cleaned)
  (night.dirty, followed, score.copies_removed(originals.size, night.dirty, night.cleaned.went_to))
}
