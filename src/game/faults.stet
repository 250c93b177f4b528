// The spoiler's faults, and what they do to a table.
import json { Json }
import random
import ./cells
import ./parcels { Amount, Carrier, Column, Depot, ParcelCount, Row, column_count }

// `rate` is the price of striking one percent of the table.
pub table Kind      | rate: Int | effect: Str {
  swapped_day_month | 2         | "2026-03-14 becomes 2026-14-03."
  swapped_dates     | 2         | "ordered and delivered change places."
  in_pounds         | 3         | "The weight is multiplied by 2.20462: 5.25 becomes 11.57."
  in_grams          | 2         | "5.25 becomes 5250."
  in_cents          | 2         | "12.50 becomes 1250."
  decimal_comma     | 1         | "12.50 becomes 12,50."
  shifted_columns   | 3         | "Cells from this column on move right, and the note falls off."
  near_duplicate    | 2         | "The row comes again at the end, with a typo in this column, unless that's a blank or a number like 1.99."
  typo              | 1         | "Two characters near the end change places: leeds becomes leesd."
  shouting          | 1         | "The cell is in capitals."
  stray_space       | 1         | "The cell ends with a space."
}

pub Kind is Json

pub table fits(kind: Kind, column: Column) -> Bool {
  :swapped_day_month or :swapped_dates | :ordered or :delivered          => true
  :in_pounds or :in_grams              | :weight_kg                      => true
  :in_cents                            | :price_usd                      => true
  :decimal_comma                       | :weight_kg or :price_usd        => true
  :typo                                | :depot or :carrier              => true
  :shouting                            | :customer or :depot or :carrier => true
  // Ids are never spoiled in place, so deleting a parcel always damages at least one good cell.
  :shifted_columns or :stray_space     | :id or :note                    => false
  :shifted_columns or :stray_space     | _                               => true
  :near_duplicate                      | :note                           => false
  :near_duplicate                      | _                               => true
  _                                    | _                               => false
}

pub type Percent = Int where 1 <= it <= 100

// A fault strikes about `percent` of the parcels, or of those with its depot and carrier.
pub data Fault is Json {
  kind: Kind,
  column: Column,
  percent: Percent,
  depot: Depot? = none,
  carrier: Carrier? = none,
}

pub const max_faults = 8
pub type Faults = List<Fault> where it.size <= max_faults

// A clean row, and its luck: a roll from 0 to 99 for each place in the list of faults. Drawing
// those first means that leaving one fault out doesn't change where the others strike.
pub data Original { clean: Row, rolls: [Int; max_faults] }

pub fn draw_originals(seed: Int, stream: Int, count: ParcelCount) -> List<Original> {
  claim result.size == count

  var rng = random.stream(seed, stream), originals = List<Original>()
  for clean in parcels.generate(edit rng, count) {
    var rolls = [0; max_faults]
    for edit roll in rolls { roll = rng.below(100) }
    originals.push(Original { clean, rolls })
  }

  originals
}

fn Fault.strikes(self, clean: Row, roll: Int) -> Bool {
  if @depot is some(depot) and clean.get(:depot) != depot.name { return false }
  if @carrier is some(carrier) and clean.get(:carrier) != carrier.name { return false }
  roll < @percent
}

// A shift pushes the last cell off a row. The first time that's the note, and after that it's a
// value which no step can bring back.
pub spec fn spares_values(original: Original, faults: Faults) -> Bool {
  every later in 0..faults.size {
    faults[later].column is not :note and every earlier in 0..later {
      not (is_shifted_by(original, faults, earlier) and is_shifted_by(original, faults, later))
    }
  }
}

spec fn is_shifted_by(original: Original, faults: Faults, place: Int) -> Bool {
  faults[place].kind is :shifted_columns
    and faults[place].strikes(original.clean, original.rolls[place])
}

// What the faults make of one parcel.
pub data Spoiled { row: Row, copies: List<Row> }

// Faults act in the order listed, but near-duplicates are copied from the finished row.
pub fn spoil(original: Original, faults: Faults, left_out: Int? = none) -> Spoiled {
  claim if faults.is_empty() { result.row == original.clean and result.copies.is_empty() }

  // What a shift pushes off the row is the parcel's own note.
  claim before shift_right(shifted, _) {
    if spares_values(original, faults) { shifted.get(:note) == original.clean.get(:note) }
  }

  var row = original.clean, copy_typos = List<Column>()
  for place, fault in faults {
    invariant if spares_values(original, faults) {
      row.get(:note) == original.clean.get(:note)
        or any earlier in 0..place { is_shifted_by(original, faults, earlier) }
    }

    if left_out == some(place) or not fault.strikes(original.clean, original.rolls[place]) {
      continue
    }

    column = fault.column
    cell = row.get(column)
    match fault.kind {
      :swapped_day_month => row.set(column, cells.swap_day_month(cell))
      :swapped_dates => row.cells.swap(Int(Column.ordered), Int(Column.delivered))
      :in_pounds => if untouched_amount(cell) is some(kg) { row.set(column, pounds(kg).text()) }
      :in_grams => if untouched_amount(cell) is some(kg) { row.set(column, "{kg.units * 10}") }
      :in_cents => if untouched_amount(cell) is some(usd) { row.set(column, "{usd.units}") }
      :decimal_comma => row.set(column, cell.replace(".", ","))
      :shifted_columns => shift_right(edit row, column)
      :near_duplicate => copy_typos.push(column)
      :typo => row.set(column, with_typo(cell))
      :shouting => row.set(column, cell.upper_ascii())
      :stray_space => row.set(column, "{cell} ")
    }
  }

  copies = copy_typos.map(column => retyped(row, column))
  Spoiled { row, copies }
}

// A unit is only changed in a number that still has its two decimals.
fn untouched_amount(cell: Str) -> Amount? {
  amount = try Amount.read(cell)
  if amount.text() == cell { amount } else { none }
}

fn pounds(kg: Amount) -> Amount {
  kg.mul_div(220_462, 100_000, :half_up) else panic("eight conversions leave it under 20,000")
}

fn shift_right(edit row: Row, from: Column) {
  // Every cell but the last is still in the row.
  claim every at in 0..8 {
    row.cells[if at < Int(from) { at } else { at + 1 }] == (old row).cells[at]
  }

  for at in reverse Int(from) + 1..column_count { row.cells.swap(at - 1, at) }
  row.set(from, "")
}

// Swaps the last two neighboring letters or digits that differ.
fn with_typo(cell: Str) -> Text {
  for at in reverse 1..cell.size {
    (first, second) = (cell[at - 1], cell[at])
    if first != second and [first, second].all(byte => byte.is_letter() or byte.is_digit()) {
      return "{cell[..at - 1]}{Char(second)}{Char(first)}{cell[at + 1..]}"
    }
  }

  cell
}

fn retyped(take row: Row, column: Column) -> Row {
  row.set(column, with_typo(row.get(column)))
  row
}

// `origin` is the position of the parcel that this row came from. Cleaning steps never see it.
pub data DirtyRow { origin: Size, row: Row }

pub fn dirty_table(originals: [Original], faults: Faults) -> List<DirtyRow> {
  // Each parcel keeps its place, and the rows after those are the copies, under their own origins.
  claim result.size >= originals.size
  claim every at in 0..originals.size {
    result[at].origin == at and result[at].row == spoil(originals[at], faults).row
  }

  claim every dirty in result[originals.size..] {
    dirty.origin < originals.size and spoil(originals[dirty.origin], faults).copies.has(dirty.row)
  }

  claim every at in 0..originals.size {
    result.size >= originals.size + spoil(originals[at], faults).copies.size
  }

  claim every at in 0..originals.size {
    result.count(dirty => dirty.origin == at) == 1 + spoil(originals[at], faults).copies.size
  }

  var rows = List<DirtyRow>(), copies = List<DirtyRow>()
  for origin, original in originals {
    invariant every at in 0..originals.size {
      rows.count(dirty => dirty.origin == at) == if at < origin { 1 } else { 0 }
    }

    invariant every at in 0..originals.size {
      copies.count(dirty => dirty.origin == at)
        == if at < origin { spoil(originals[at], faults).copies.size } else { 0 }
    }

    spoiled = spoil(original, faults)
    rows.push(DirtyRow { origin, row: spoiled.row })
    spec before = copies
    for done, row in spoiled.copies {
      invariant every at in 0..originals.size {
        copies.count(dirty => dirty.origin == at)
          == before.count(dirty => dirty.origin == at) + if at == origin { done } else { 0 }
      }

      copies.push(DirtyRow { origin, row })
    }
  }

  rows + copies
}
