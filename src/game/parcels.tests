import ./examples { changed, parcel }

fn wrong_looking(row: Row) -> List<Column> { Column.all.filter(column => row.looks_wrong(column)) }

test "generated parcels keep every column's rule, and have different ids" (seed: Int) {
  var rng = random.new(seed)
  rows = generate(edit rng, 100)
  expect rows.all(row => wrong_looking(row).is_empty())
  expect Set.of(rows.map(row => row.get(:id))).size == 100
}

test "a seed gives the same parcels again, and another seed doesn't" {
  var first = random.new(1), again = random.new(1), other = random.new(2)
  rows = generate(edit first, 1_000)
  expect rows == generate(edit again, 1_000) and rows != generate(edit other, 1_000)
  expect rows.all(row => wrong_looking(row).is_empty())
}

fn looks_wrong_as(column: Column, value: Str) -> Bool {
  changed(parcel(), column, value).looks_wrong(column)
}

test looks_wrong_as {
  :id, "P-1023"              => true
  :customer, "Lena van Dijk" => false
  :customer, "ADA MCKAY"     => true
  :customer, "Ada McKay "    => true
  :customer, ""              => true
  :depot, "Leeds"            => true
  :carrier, "pots"           => true
  :ordered, "2026-15-03"     => true
  :ordered, "2026-02-29"     => true
  :ordered, "2026-03-04 "    => true
  :delivered, "2026-03-04"   => true
  :delivered, "2026-03-05"   => false
  :delivered, "2026-03-18"   => false
  :delivered, "2026-03-19"   => true
  :weight_kg, "1.99"         => true
  :weight_kg, "2.00"         => false
  :weight_kg, "8.00"         => false
  :weight_kg, "8.01"         => true
  :weight_kg, "5"            => true
  :price_usd, "12,50"        => true
  :price_usd, "1250"         => true
  :note, ""                  => false
  :note, "12.50"             => true
}

// The claims take these readers on trust, so this shows that they're as strict as the rules.
test "a date or an amount has just one spelling" {
  for date in ["2026-3-04", "2026-03-4", "20260304", "2026/03/04", "2026-03-04T00:00:00Z", ""] {
    expect looks_wrong_as(:ordered, date)
  }

  for amount in ["12.5", "12.500", "012.50", "+12.50", "12.50 ", "3.99", "100.00", ""] {
    expect looks_wrong_as(:price_usd, amount)
  }

  expect not looks_wrong_as(:price_usd, "4.00") and not looks_wrong_as(:price_usd, "99.99")
}

test "a cell isn't blamed for a neighbor that can't be read" {
  expect wrong_looking(changed(parcel(), :ordered, "soon")) == [:ordered]
  expect wrong_looking(changed(parcel(), :carrier, "POST")) == [:carrier]
}
