// Carries `score.harm_always_costs` from one night to the whole week.
part of duel

// Whatever the other nights were, and however far below zero this one already is, the week loses
// every point that the night does.
pub proof fn week_loses_what_a_night_does(
  earlier: [Night],
  careful: Night,
  careless: Night,
  later: [Night],
) {
  claim cleaner_total(earlier + [careful] + later) - cleaner_total(earlier + [careless] + later)
    == careful.report.cleaner_share() - careless.report.cleaner_share()
}

// The week's points come from its reports, and not from the steps that each night keeps.
pub proof fn same_reports_same_points(one: [Night], other: [Night]) {
  require one.size == other.size and every at in 0..one.size { one[at].report == other[at].report }
  claim cleaner_total(one) == cleaner_total(other) and spoiler_total(one) == spoiler_total(other)

  last = one.size - 1
  if last >= 0 { same_reports_same_points(one[..last], other[..last]) }
}
