// The comparisons that the proofs in secrets.stet make, which need a match's private fields.
part of duel

pub spec fn Match.differs_only_in_hidden_seed(self, other: Match) -> Bool {
  @seeds.sample == other.seeds.sample and identical(self, Match { ..other, seeds: @seeds })
}

pub spec fn Match.differs_only_in_steps(self, other: Match) -> Bool {
  identical(self, Match { ..other, steps: @steps, nights: @nights })
    and @nights.map(it => (it.at, it.report, it.steps is none))
      == other.nights.map(it => (it.at, it.report, it.steps is none))
}

// That the faults are in is no secret.
pub spec fn Match.differs_only_in_faults(self, other: Match) -> Bool {
  @faults.is_empty() == other.faults.is_empty()
    and identical(self, Match { ..other, faults: @faults })
}
