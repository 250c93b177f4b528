// Decides whether the spoiler may play a list of faults.
import ./faults { Fault, Faults, Original, Spoiled, fits, spoil }
import ./parcels { Carrier, Column, Depot, keeps_rule }

pub const budget = 200

// A number is the position of the first fault that's to blame, from 0.
pub type Objection =
  | no_faults
  | wrong_column(Int)
  | over_budget(cost: Int)
  | shifted_twice(Int)
  | no_trace(Int)

// The kind's rate for each percent of the whole table that the fault is expected to strike,
// rounded up.
pub fn price(fault: Fault) -> Int {
  claim 1 <= result <= 300  // No fault is free.
  claim result == listed_price(fault)

  depots = if fault.depot is none { 1 } else { Depot.all.size }
  carriers = if fault.carrier is none { 1 } else { Carrier.all.size }
  (fault.kind.rate * fault.percent).ceil_div(depots * carriers)
}

pub fn cost(wanted: Faults) -> Int {
  claim result == wanted.sum(fault => listed_price(fault))

  wanted.sum(fault => price(fault))
}

// This goes by the faults alone, since a hidden parcel may be struck by both where none in the
// sample is.
fn could_shift_twice(one: Fault, other: Fault) -> Bool {
  depots_differ = one.depot is not none and other.depot is not none and one.depot != other.depot
  carriers_differ =
    one.carrier is not none and other.carrier is not none and one.carrier != other.carrier
  one.kind is :shifted_columns
    and other.kind is :shifted_columns
    and not depots_differ
    and not carriers_differ
}

// Whether the first version of a parcel shows something wrong that the second doesn't.
fn looks_worse(seen: Spoiled, otherwise: Spoiled) -> Bool {
  claim result == shows_more(seen, otherwise)

  seen.copies.size > otherwise.copies.size
    or Column.all.any(
      column => seen.row.looks_wrong(column) and not otherwise.row.looks_wrong(column)
    )
}

// Comparing the finished sample with and without the fault also catches one that a later fault
// undoes or covers up.
pub fn leaves_trace(sample: [Original], wanted: Faults, place: Int) -> Bool {
  claim result == is_visible(sample, wanted, place)

  sample.any(
    original => looks_worse(spoil(original, wanted), spoil(original, wanted, left_out: place))
  )
}

// `sample` is the parcels that the cleaner's sample is made from.
pub fn objection(sample: [Original], wanted: Faults) -> Objection? {
  claim (result is none) == is_fair(sample, wanted)

  // This is about any parcel at all, since the hidden ones aren't in the sample.
  claim if result is none {
    every parcel: Original { faults.spares_values(parcel, wanted) }
  }

  if wanted.is_empty() { return :no_faults }
  if wanted.find_where(fault => not fits(fault.kind, fault.column)) is some(place) {
    return :wrong_column(place)
  }

  if cost(wanted) > budget { return :over_budget(cost(wanted)) }
  for place, fault in wanted {
    if wanted[..place].any(earlier => could_shift_twice(earlier, fault)) {
      return :shifted_twice(place)
    }
  }

  for place in 0..wanted.size {
    if not leaves_trace(sample, wanted, place) { return :no_trace(place) }
  }

  none
}

// The rest is the game's rules in the claims' own words. It calls none of the checks above.

pub spec fn is_fair(sample: [Original], wanted: Faults) -> Bool {
  wanted.size >= 1
    and wanted.sum(fault => listed_price(fault)) <= 200
    and every fault in wanted { suits_its_column(fault) }
    and every later in 0..wanted.size {
      every earlier in 0..later { not shift_the_same_parcels(wanted[earlier], wanted[later]) }
    }
    and every place in 0..wanted.size { is_visible(sample, wanted, place) }
}

spec fn shift_the_same_parcels(one: Fault, other: Fault) -> Bool {
  one.kind is :shifted_columns
    and other.kind is :shifted_columns
    and (one.depot is none or other.depot is none or one.depot == other.depot)
    and (one.carrier is none or other.carrier is none or one.carrier == other.carrier)
}

spec fn listed_price(fault: Fault) -> Int {
  rate = match fault.kind {
    :in_pounds | :shifted_columns => 3
    :swapped_day_month | :swapped_dates | :in_grams | :in_cents | :near_duplicate => 2
    :decimal_comma | :typo | :shouting | :stray_space => 1
  }

  whole = rate * fault.percent
  match (fault.depot, fault.carrier) {
    (none, none) => whole
    (none, some(_)) => (whole + 2) / 3
    (some(_), none) => (whole + 3) / 4
    (some(_), some(_)) => (whole + 11) / 12
  }
}

spec fn suits_its_column(fault: Fault) -> Bool {
  match fault.column {
    :id => fault.kind is :near_duplicate
    :note => false
    else => fault.kind is (:near_duplicate | :shifted_columns | :stray_space)
      or match fault.column {
        :customer => fault.kind is :shouting
        :depot | :carrier => fault.kind is (:shouting | :typo)
        :ordered | :delivered => fault.kind is (:swapped_day_month | :swapped_dates)
        :weight_kg => fault.kind is (:in_pounds | :in_grams | :decimal_comma)
        else => fault.kind is (:in_cents | :decimal_comma)
      }
  }
}

// Some parcel has an extra row, or a cell that breaks its published rule, and wouldn't without the
// fault at `place`.
pub spec fn is_visible(sample: [Original], wanted: Faults, place: Int) -> Bool {
  any original in sample {
    shows_more(spoil(original, wanted), spoil(original, wanted, left_out: place))
  }
}

pub spec fn shows_more(seen: Spoiled, otherwise: Spoiled) -> Bool {
  seen.copies.size > otherwise.copies.size or any column: Column {
    keeps_rule(otherwise.row, column) and not keeps_rule(seen.row, column)
  }
}
