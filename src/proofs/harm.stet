// Carries `score.harm_always_costs` from one night to the whole week.
part of duel

// Whatever the other nights were, and however far below zero this one already is, the week loses
// every point that the night does.
pub proof fn week_loses_what_a_night_does(
  earlier: [Night],
  careful: Night,
  careless: Night,
  later: [Night],
) {
  claim cleaner_total(earlier + [careful] + later) - cleaner_total(earlier + [careless] + later)
    == careful.report.cleaner_share() - careless.report.cleaner_share()
}
