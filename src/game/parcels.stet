// The invented table: parcels that were ordered and delivered. Every cell is text, as in a CSV
// file.
import json { Json }
import random { Rng }
import time { Date }

// Both players are told each column's rule. `looks_wrong` tests it.
pub table Column | rule: Str {
  id             | "P- and five digits. No two parcels share one."
  customer       | "A name, with no spaces around it, and not all in capitals."
  depot          | "leeds, porto, austin or osaka."
  carrier        | "post, courier or freight."
  ordered        | "A date, as YYYY-MM-DD."
  delivered      | "A date, as YYYY-MM-DD, 1 to 14 days after ordered."
  weight_kg      | "Two decimals: 0.50 to 2.00 by post, 2.00 to 8.00 by courier, 8.00 to 30.00 by freight."
  price_usd      | "Two decimals: 4.00 to 99.99."
  note           | "Blank, fragile, gift or leave at door."
}

pub Column is Json

pub type Depot = leeds | porto | austin | osaka

pub type Amount = Decimal(2)

pub table Carrier | lightest: Amount | heaviest: Amount {
  post            | 0.50             | 2.00
  courier         | 2.00             | 8.00
  freight         | 8.00             | 30.00
}

const cheapest: Amount = 4.00
const dearest: Amount = 99.99
const max_days_to_deliver = 14
const notes: [Str] = ["fragile", "gift", "leave at door"]

const given_names: [Str] = [
  "Ada", "Bruno", "Chidi", "Dana", "Elif", "Farid", "Greta", "Hiro", "Ines", "Jonas", "Kavya",
  "Lena", "Mateo", "Noor", "Oskar", "Priya", "Quinn", "Rosa", "Sami", "Tomas", "Uma", "Yara",
]

// The last few punish a cleaner who puts every name in title case.
const family_names: [Str] = [
  "Abara", "Berg", "Costa", "Dubois", "Eze", "Fischer", "Garcia", "Haddad", "Ito", "Jensen",
  "Kowalski", "Lopez", "Moreau", "Novak", "Okafor", "Patel", "Rossi", "Sato", "Tran", "Weber",
  "McKay", "O'Neil", "van Dijk", "da Silva",
]

pub const column_count = 9

pub data Row { cells: [Text; column_count] }

pub fn Row.get(self, column: Column) -> Str { @cells[Int(column)] }

pub fn Row.set(edit self, column: Column, take value: Text) { @cells[Int(column)] = value }

// The ids have five digits for up to this many parcels.
pub type ParcelCount = Int where 0 <= it <= 1_000

pub fn generate(edit rng: Rng, count: ParcelCount) -> List<Row> {
  var rows = List<Row>(), number = rng.between(10_000, 90_000)
  for _ in 0..count {
    number += rng.between(1, 9)
    rows.push(invent(edit rng, "P-{number}"))
  }

  rows
}

fn invent(edit rng: Rng, id: Str) -> Row {
  customer = "{pick(edit rng, given_names)} {pick(edit rng, family_names)}"
  (depot, carrier) = (pick(edit rng, Depot.all), pick(edit rng, Carrier.all))
  day = rng.below(365)
  ordered = day_of_2026(day)
  delivered = day_of_2026(day + rng.between(1, max_days_to_deliver))
  weight = amount_between(edit rng, carrier.lightest, carrier.heaviest)
  price = amount_between(edit rng, cheapest, dearest)
  note = if rng.below(5) == 0 { pick(edit rng, notes) } else { "" }
  Row {
    cells: [
      id,
      customer,
      depot.name,
      carrier.name,
      "{ordered}",
      "{delivered}",
      weight.text(),
      price.text(),
      note,
    ],
  }
}

fn pick<T: Copy>(edit rng: Rng, choices: [T]) -> T { choices[rng.below(choices.size)] }

fn amount_between(edit rng: Rng, low: Amount, high: Amount) -> Amount {
  Amount.units(rng.between(low.units, high.units))
}

fn day_of_2026(day: Int) -> Date {
  Date { year: 2026, month: 1, day: 1 }.plus_days(day) else panic("it's a year away at most")
}

// Returns none unless both cells are dates.
pub fn Row.days_between(self, first: Column, second: Column) -> Int? {
  time.days_between(try Date.parse(@get(first)), try Date.parse(@get(second)))
}

// Whether a cell breaks its column's rule, which can be seen without the clean row. Where a rule
// depends on another cell that can't be read, it's that other cell which looks wrong.
pub fn Row.looks_wrong(self, column: Column) -> Bool {
  claim result == not keeps_rule(self, column)

  cell = @get(column)
  looks_right = match column {
    :id => cell.strip_prefix("P-") is some(digits)
      and digits.size == 5
      and digits.to_u64() is not none
    :customer => cell == cell.trim() and cell != cell.upper_ascii()
    :depot => Depot.from_name(cell) is not none
    :carrier => Carrier.from_name(cell) is not none
    :ordered => Date.parse(cell) is not none
    :delivered => match @days_between(:ordered, :delivered) {
      some(days) => 1 <= days <= max_days_to_deliver
      none => Date.parse(cell) is not none
    }
    :weight_kg => match Carrier.from_name(@get(:carrier)) {
      some(carrier) => is_amount(cell, carrier.lightest, carrier.heaviest)
      none => is_amount(cell, Carrier.post.lightest, Carrier.freight.heaviest)
    }
    :price_usd => is_amount(cell, cheapest, dearest)
    :note => cell.is_empty() or notes.has(cell)
  }

  not looks_right
}

fn is_amount(cell: Str, low: Amount, high: Amount) -> Bool {
  Amount.read(cell) is some(amount) and low <= amount <= high and amount.text() == cell
}

// The published rules in the claims' own words, which the code doesn't use.
pub spec fn keeps_rule(row: Row, column: Column) -> Bool {
  cell = row.cells[Int(column)]
  match column {
    :id => cell.strip_prefix("P-") is some(digits)
      and digits.size == 5
      and digits.to_u64() is not none
    :customer => cell == cell.trim() and cell != cell.upper_ascii()
    :depot => cell == "leeds" or cell == "porto" or cell == "austin" or cell == "osaka"
    :carrier => cell == "post" or cell == "courier" or cell == "freight"
    :ordered => Date.parse(cell) is not none
    :delivered => Date.parse(cell) is some(delivered)
      and if Date.parse(row.cells[Int(Column.ordered)]) is some(ordered) {
        1 <= time.days_between(ordered, delivered) <= 14
      }
    :weight_kg => match row.cells[Int(Column.carrier)] {
      "post" => has_hundredths(row, column, 50, 200)
      "courier" => has_hundredths(row, column, 200, 800)
      "freight" => has_hundredths(row, column, 800, 3_000)
      else => has_hundredths(row, column, 50, 3_000)
    }
    :price_usd => has_hundredths(row, column, 400, 9_999)
    :note => cell == "" or cell == "fragile" or cell == "gift" or cell == "leave at door"
  }
}

spec fn has_hundredths(row: Row, column: Column, low: Int, high: Int) -> Bool {
  cell = row.cells[Int(column)]
  Amount.read(cell) is some(amount) and amount.text() == cell and low <= amount.units <= high
}
