import ./examples { changed, everywhere, parcel }

fn unlucky() -> Original { Original { clean: parcel(), rolls: [0; max_faults] } }

fn spoiled_cell(kind: Kind, column: Column) -> Text {
  row = spoil(unlucky(), [everywhere(kind, column)]).row
  expect row == changed(parcel(), column, row.get(column))
  row.get(column)
}

test spoiled_cell {
  :swapped_day_month, :ordered => "2026-04-03"
  :in_pounds, :weight_kg       => "11.57"
  :in_grams, :weight_kg        => "5250"
  :in_cents, :price_usd        => "1250"
  :decimal_comma, :price_usd   => "12,50"
  :typo, :depot                => "leesd"
  :shouting, :customer         => "ADA MCKAY"
  :stray_space, :carrier       => "courier "
}

test "swapped dates and shifted columns move whole cells" {
  swapped = spoil(unlucky(), [everywhere(:swapped_dates, :ordered)]).row
  expect swapped.get(:ordered) == "2026-03-15" and swapped.get(:delivered) == "2026-03-04"

  shifted = spoil(unlucky(), [everywhere(:shifted_columns, :delivered)]).row
  expect shifted.cells[4..].join("|") == "2026-03-04||2026-03-15|5.25|12.50"
}

test "a near-duplicate has the row's other faults, and comes at the end" {
  faults: Faults = [everywhere(:near_duplicate, :id), everywhere(:in_grams, :weight_kg)]
  rows = dirty_table([unlucky(), unlucky()], faults)
  expect rows.map(dirty => dirty.origin) == [0, 1, 0, 1]
  expect rows[0].row == changed(parcel(), :weight_kg, "5250")
  expect rows[2].row == changed(rows[0].row, :id, "P-10243")
}

test "a copy is exact if its cell has no two neighbors to swap" {
  clean = changed(parcel(), :weight_kg, each("2.33", "5.00", ""))
  spoiled = spoil(Original { ..unlucky(), clean }, [everywhere(:near_duplicate, :weight_kg)])
  expect spoiled.copies == [clean]
}

test "a fault keeps to its percent, and to the depot and carrier of the clean row" {
  fault = Fault {
    kind: :in_cents,
    column: :price_usd,
    percent: 30,
    depot: :leeds,
    carrier: :courier,
  }

  expect fault.strikes(parcel(), 29) and not fault.strikes(parcel(), 30)
  expect not fault.strikes(changed(parcel(), :depot, "porto"), 0)
  expect not fault.strikes(changed(parcel(), :carrier, "post"), 0)
  expect spoil(unlucky(), [everywhere(:typo, :depot), fault]).row.get(:price_usd) == "1250"
}

test "the same change of unit can be piled up" {
  for kind in [Kind.in_pounds, :in_grams] {
    row = spoil(unlucky(), List.filled(max_faults, everywhere(kind, :weight_kg))).row
    expect row.looks_wrong(:weight_kg)
  }
}

test "whatever the faults, every parcel keeps its place and its id" (seed: Int, wanted: Faults) {
  originals = draw_originals(seed, 0, 10)
  rows = dirty_table(originals, wanted.filter(fault => fits(fault.kind, fault.column)))
  for at, original in originals {
    expect rows[at].origin == at and rows[at].row.get(:id) == original.clean.get(:id)
  }
}

// The referee and its claims both rely on `left_out`.
test "leaving a fault out is the same as never playing it" (seed: Int, drawn: Faults) {
  wanted: Faults = drawn.filter(fault => fits(fault.kind, fault.column))
  for original in draw_originals(seed, 0, 10) {
    for place in 0..wanted.size {
      var rolls = original.rolls
      for later in place + 1..max_faults { rolls[later - 1] = original.rolls[later] }
      expect spoil(original, wanted, left_out: place)
        == spoil(Original { ..original, rolls }, wanted[..place] + wanted[place + 1..])
    }
  }
}
