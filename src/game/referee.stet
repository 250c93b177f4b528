// Decides whether the spoiler may play a list of faults.
import ./faults { Fault, Faults, Original, Spoiled, fits, spoil }
import ./parcels { Carrier, Column, Depot }

pub const budget = 200

// A number is the position of the first fault that's to blame, from 0.
pub type Objection = no_faults | wrong_column(Int) | over_budget(cost: Int) | no_trace(Int)

// The kind's rate for each percent of the whole table that the fault is expected to strike,
// rounded up.
pub fn price(fault: Fault) -> Int {
  claim 1 <= result <= 300  // No fault is free.

  depots = if fault.depot is none { 1 } else { Depot.all.size }
  carriers = if fault.carrier is none { 1 } else { Carrier.all.size }
  (fault.kind.rate * fault.percent).ceil_div(depots * carriers)
}

pub fn cost(wanted: Faults) -> Int { wanted.sum(fault => price(fault)) }

// Whether the first version of a parcel shows something wrong that the second doesn't.
fn looks_worse(seen: Spoiled, otherwise: Spoiled) -> Bool {
  seen.copies.size > otherwise.copies.size
    or Column.all.any(
      column => seen.row.looks_wrong(column) and not otherwise.row.looks_wrong(column)
    )
}

// Comparing the finished sample with and without the fault also catches one that a later fault
// undoes or covers up.
pub fn leaves_trace(sample: [Original], wanted: Faults, place: Int) -> Bool {
  // The cleaner would have been shown something else without this fault.
  claim if result {
    any original in sample {
      spoil(original, wanted) != spoil(original, wanted, left_out: place)
    }
  }

  sample.any(
    original => looks_worse(spoil(original, wanted), spoil(original, wanted, left_out: place))
  )
}

pub spec fn is_fair(sample: [Original], wanted: Faults) -> Bool {
  wanted.size >= 1
    and cost(wanted) <= 200
    and every fault in wanted { fits(fault.kind, fault.column) }
    and every place in 0..wanted.size { leaves_trace(sample, wanted, place) }
}

// `sample` is the parcels that the cleaner's sample is made from.
pub fn objection(sample: [Original], wanted: Faults) -> Objection? {
  claim (result is none) == is_fair(sample, wanted)

  if wanted.is_empty() { return :no_faults }
  if wanted.find_where(fault => not fits(fault.kind, fault.column)) is some(place) {
    return :wrong_column(place)
  }

  if cost(wanted) > budget { return :over_budget(cost(wanted)) }
  for place in 0..wanted.size {
    if not leaves_trace(sample, wanted, place) { return :no_trace(place) }
  }

  none
}
