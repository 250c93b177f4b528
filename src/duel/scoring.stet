// Each night's report, and the week's points and winner.
part of duel

// Each night has new hidden rows, so earlier reports can't be used to single out a row.
fn Match.hidden_originals(self, index: Size) -> List<Original> {
  draw_originals(@seeds.hidden, index, hidden_size)
}

fn Match.night_report(self, index: Size) -> Report {
  // The sample's seed has no part in this.
  claim some(result) == expected.hidden_report(@seeds.hidden, index, @faults, @steps)

  NightRun(@hidden_originals(index), @faults, @steps).report()
}

// Every night counts, so a later one can't wipe out the cost of harm.
pub fn Match.cleaner_points(self) -> Int {
  claim result == cleaner_total(@nights)

  @nights.sum(night => night.report.cleaner_points())
}

pub fn Match.spoiler_points(self) -> Int {
  claim result == spoiler_total(@nights)

  @nights.sum(night => night.report.spoiler_points())
}

pub spec fn cleaner_total(nights: [Night]) -> Int {
  nights.sum(night => night.report.cleaner_share())
}

pub spec fn spoiler_total(nights: [Night]) -> Int {
  nights.sum(night => night.report.spoiler_share())
}

pub fn Match.winner(self) -> Winner? {
  claim (result is not none) == (@is_accepted and not @faults.is_empty() and @nights.size >= 7)
  claim match result {
    some(:cleaner) => cleaner_total(@nights) > spoiler_total(@nights)
    some(:spoiler) => cleaner_total(@nights) < spoiler_total(@nights)
    some(:draw) => cleaner_total(@nights) == spoiler_total(@nights)
    none => true
  }

  if @phase() is not :finished { return none }
  lead = @cleaner_points() - @spoiler_points()
  if lead > 0 { :cleaner } else if lead < 0 { :spoiler } else { :draw }
}

// The rest is only for claims.

// Each night that's new was scored on its own hidden rows, with the steps that were already in,
// and keeps those steps.
spec fn Match.has_true_reports_since(self, earlier: Match) -> Bool {
  every index in earlier.nights.size..@nights.size {
    @nights[index].report == earlier.night_report(index)
      and @nights[index].steps == some(earlier.steps)
  }
}

// Playing any night again, with the steps that it kept, gives the report that's stored.
pub spec fn Match.can_be_replayed(self) -> Bool {
  every index, night in @nights {
    if night.steps is some(played) {
      expected.hidden_report(@seeds.hidden, index, @faults, played) == some(night.report)
    }
  }
}
