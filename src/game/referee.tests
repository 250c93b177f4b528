import ./examples { changed, parcel }
import ./faults { Kind, dirty_table, draw_originals, max_faults }
import ./parcels { Row }

fn fault(kind: Kind, column: Column, percent: Int = 50) -> Fault { Fault { kind, column, percent } }

// Judges the faults on a sample of one parcel, which has the same roll for each.
fn judged(wanted: Faults, clean: Row = parcel(), roll: Int = 0) -> Objection? {
  objection([Original { clean, rolls: [roll; max_faults] }], wanted)
}

test "a narrower fault is cheaper" {
  shift = fault(:shifted_columns, :ordered)
  expect price(shift) == 150
  expect price(Fault { ..shift, depot: :leeds }) == 38
  expect price(Fault { ..shift, carrier: :post }) == 50
  expect price(Fault { ..shift, depot: :leeds, carrier: :post, percent: 1 }) == 1
}

test "the budget may be spent to the last point" {
  grams = fault(:in_grams, :weight_kg, 100)
  expect judged([grams]) is none
  expect judged([grams, fault(:typo, :depot, 1)]) == :over_budget(201)
}

test "there has to be a fault, and each has to suit its column" {
  expect judged([]) == :no_faults
  expect judged([fault(:typo, :depot), fault(:typo, :customer)]) == :wrong_column(1)
}

test "two shifts have to name different depots or different carriers" {
  depots: List<Depot?> = [none, :leeds, :porto]
  carriers: List<Carrier?> = [none, :post, :courier]
  one = Fault {
    ..fault(:shifted_columns, :customer, 1),
    depot: each(depots),
    carrier: each(carriers),
  }

  other = Fault {
    ..fault(:shifted_columns, :price_usd, 9),
    depot: each(depots),
    carrier: each(carriers),
  }

  could_meet = draw_originals(1, 0, 100).any(it => {
    unlucky = Original { ..it, rolls: [0; max_faults] }
    spoil(unlucky, [one]).row != it.clean and spoil(unlucky, [other]).row != it.clean
  })

  // Neither leaves a trace in an empty sample.
  expect objection([], [one, other]) == if could_meet { :shifted_twice(1) } else { :no_trace(0) }
}

test "the first shift that could meet an earlier one is blamed, once columns and cost are right" {
  shift = fault(:shifted_columns, :ordered, 10)
  (leeds, porto) = (Fault { ..shift, depot: :leeds }, Fault { ..shift, depot: :porto })
  expect judged([leeds, porto, porto, leeds]) == :shifted_twice(2)
  expect judged([shift, shift, fault(:typo, :id)]) == :wrong_column(2)
  expect judged([shift, shift, fault(:in_grams, :weight_kg, 100)]) == :over_budget(260)
}

test "a fault that misses the sample is refused" {
  expect judged([fault(:near_duplicate, :id)], roll: 49) is none
  expect judged([fault(:near_duplicate, :id)], roll: 50) == :no_trace(0)
  expect judged([Fault { ..fault(:typo, :depot), depot: :osaka }]) == :no_trace(0)
}

test "a fault that only makes plausible values is refused" {
  pounds = fault(:in_pounds, :weight_kg)
  expect judged([pounds]) is none
  expect judged([pounds], changed(parcel(), :weight_kg, "3.00")) == :no_trace(0)
}

test "faults that undo each other are refused" {
  swap = fault(:swapped_dates, :ordered)
  expect judged([swap]) is none
  expect judged([swap, swap]) == :no_trace(0)
}

test "a fault can't hide behind another" {
  light = changed(parcel(), :weight_kg, "3.00")
  expect judged([fault(:in_pounds, :weight_kg), fault(:stray_space, :weight_kg)], light)
    == :no_trace(0)
}

test "each accepted fault changes the sample, which then isn't clean" (seed: Int, drawn: Faults) {
  sample = draw_originals(seed, 0, 20)
  var wanted: Faults = []
  for next in drawn {
    if objection(sample, wanted + [next]) is not none { continue }
    before = dirty_table(sample, wanted)
    wanted = wanted + [next]
    expect dirty_table(sample, wanted) != before
    expect dirty_table(sample, wanted) != dirty_table(sample, [])
  }
}

// Turns each fault that doesn't suit its column into a shift, and makes them all affordable.
fn mostly_shifts(drawn: Faults) -> Faults {
  drawn.map(it => Fault {
    ..it,
    kind: if fits(it.kind, it.column) { it.kind } else { :shifted_columns },
    percent: 1,
  })
}

// No fault blanks a value in place, so one that's missing has been pushed off the row. These
// parcels have no notes, and are struck whenever they can be.
test "accepted faults push nothing but the note off a row" (seed: Int, drawn: Faults) {
  unlucky = draw_originals(seed, 0, 40)
    .map(it => Original { clean: changed(it.clean, :note, ""), rolls: [0; max_faults] })

  var wanted: Faults = []
  for next in mostly_shifts(drawn) {
    if objection(unlucky, wanted + [next]) is none { wanted = wanted + [next] }
  }

  for dirty in dirty_table(unlucky, wanted) {
    expect dirty.row.cells.count(cell => not cell.is_blank()) == 8
  }
}
