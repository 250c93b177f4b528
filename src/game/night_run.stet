// Runs a night: the faults spoil its parcels, and the steps clean the rows that come of that.
// Scoring a night and explaining it both start here.
import ./faults { DirtyRow, Faults, Original, dirty_table }
import ./parcels { Row }
import ./score { Report }
import ./steps { Cleaned, Steps }

// A night's table as it was generated, as the faults left it, and as the steps left it.
pub data NightRun { clean: List<Row>, dirty: List<DirtyRow>, cleaned: Cleaned }

pub fn NightRun.new(originals: [Original], faults: Faults, played: Steps) -> NightRun {
  dirty = dirty_table(originals, faults)
  cleaned = steps.run(played, dirty.map(it => it.row))
  NightRun { clean: originals.map(it => it.clean), dirty, cleaned }
}

pub fn NightRun.report(self) -> Report { score.score(@clean, @dirty, @cleaned) }
