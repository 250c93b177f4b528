// The cleaner's menu of conditional repairs, and what they do to a table. Nothing here is given a
// clean row or a fault, so a step can only go by what's in the dirty cells.
import json { Json }
import time { Date }
import ./cells
import ./parcels { Amount, Column, Row, column_count }

pub const max_steps = 20
pub const max_conditions = 4
const max_cell_size = 100

pub type Snippet = Text where it.size <= 100
pub type Needle = Text where 1 <= it.size <= 100
pub type Number = Decimal(5)
pub type Divisor = Number where it > 0
pub type KeyColumns = List<Column> where 1 <= it.size <= column_count

pub data InColumn { column: Column }
pub data WithText { column: Column, text: Snippet }
pub data WithNumber { column: Column, number: Number }
pub data DaysApart { from: Column, to: Column, min: Int, max: Int }
pub data Replacement { column: Column, find: Needle, text: Snippet }
pub data Division { column: Column, by: Divisor }
pub data TwoColumns { column: Column, other: Column }
pub data MergeKey { on: KeyColumns }

pub type Condition =
  | equals(WithText)
  | contains(WithText)
  | is_number(InColumn)
  | above(WithNumber)
  | below(WithNumber)
  | is_date(InColumn)
  | days_apart(DaysApart)

pub Condition is Json { tag = :member("test") }

pub type Repair =
  | trim(InColumn)
  | lower_case(InColumn)
  | title_case(InColumn)
  | replace(Replacement)
  | set(WithText)
  | divide(Division)
  | swap_day_month(InColumn)
  | swap_columns(TwoColumns)
  | shift_left(InColumn)
  | delete_row
  | merge_duplicates(MergeKey)

pub Repair is Json { tag = :member("do") }

pub type Conditions = List<Condition> where it.size <= max_conditions

// A step repairs the rows that meet every condition in `when`, and none in `unless`.
pub data Step is Json { when: Conditions = [], unless: Conditions = [], repair: Repair }

pub type Steps = List<Step> where it.size <= max_steps

fn Condition.holds(self, row: Row) -> Bool {
  match self {
    :equals(it) => row.get(it.column) == it.text
    :contains(it) => row.get(it.column).contains(it.text)
    :is_number(it) => Number.read(row.get(it.column)) is not none
    :above(it) => Number.read(row.get(it.column)) is some(number) and number > it.number
    :below(it) => Number.read(row.get(it.column)) is some(number) and number < it.number
    :is_date(it) => Date.parse(row.get(it.column)) is not none
    :days_apart(it) => row.days_between(it.from, it.to) is some(days) and it.min <= days <= it.max
  }
}

fn Step.picks(self, row: Row) -> Bool {
  @when.all(condition => condition.holds(row))
    and not @unless.any(condition => condition.holds(row))
}

// What a repair does with a row, once it has edited its cells.
type Fate = stays | goes | merges(key: List<Text>)

fn Repair.apply(self, edit row: Row) -> Fate {
  claim match self {
    :delete_row => result is :goes
    :merge_duplicates(it) =>
      row == old row and result is :merges(key) and is_key_of(key, row, it.on)
    else => result is :stays
  }

  // No repair makes a cell long, so a night's work is limited, whatever the steps.
  claim if has_short_cells(old row) { has_short_cells(row) }

  match self {
    :trim(it) => overwrite(edit row, it.column, row.get(it.column).trim())
    :lower_case(it) => overwrite(edit row, it.column, row.get(it.column).lower_ascii())
    :title_case(it) => overwrite(edit row, it.column, title_case(row.get(it.column)))
    :replace(it) =>
      overwrite(edit row, it.column, replace_first(row.get(it.column), it.find, it.text))
    :set(it) => overwrite(edit row, it.column, it.text)
    :divide(it) => if divided(row.get(it.column), it.by) is some(amount) {
      overwrite(edit row, it.column, amount.text())
    }
    :swap_day_month(it) => overwrite(edit row, it.column, cells.swap_day_month(row.get(it.column)))
    :swap_columns(it) => row.cells.swap(Int(it.column), Int(it.other))
    :shift_left(it) => shift_left(edit row, it.column)
    :delete_row => return :goes
    :merge_duplicates(it) => return :merges(it.on.map(column => copy row.get(column)))
  }

  :stays
}

// Every later condition reads the cell, while other players' moves wait for the night to be scored.
// No clean value is nearly this long, so a cell that's cut short was wrong anyway.
fn overwrite(edit row: Row, column: Column, take text: Text) {
  row.set(column, text.first_bytes(max_cell_size))
}

fn title_case(cell: Str) -> Text {
  var cased = "", starts_word = true
  for char in cell.chars {
    cased.push_char(if starts_word { char.upper_ascii() } else { char.lower_ascii() })
    starts_word = char == ' '
  }

  cased
}

fn replace_first(cell: Str, find: Str, text: Str) -> Text {
  (before, some(after)) = cell.cut_text(find) else return cell
  "{before}{text}{after}"
}

// Returns none if the cell isn't a number, or the answer is too large to be one.
fn divided(cell: Str, divisor: Divisor) -> Amount? {
  Amount.from_ratio((try Number.read(cell)).units, divisor.units, :half_up)
}

fn shift_left(edit row: Row, into: Column) {
  row.set(into, "")
  for at in Int(into) + 1..column_count { row.cells.swap(at - 1, at) }
}

// For each row that went in, `went_to` has the position in `rows` where it ended up, or none if it
// was deleted. Rows that were merged share a position.
pub data Cleaned { rows: List<Row>, went_to: List<Size?> }

pub fn run(steps: [Step], take rows: List<Row>) -> Cleaned {
  claim result.went_to.size == (old rows).size
  claim every went in result.went_to {
    if went is some(position) { position < result.rows.size }
  }

  // A row that no step picks is found again unchanged, whatever became of the rows around it.
  claim every at, row in old rows {
    if every step in steps { not step.picks(row) } { result.row_for(at) == some(row) }
  }

  claim stage(steps, old rows) == some(result)

  var cleaned = untouched(rows)
  for done, step in steps {
    invariant stage(steps[..done], old rows) == some(cleaned)

    cleaned = cleaned.after(step)
  }

  cleaned
}

// The table after `steps`, taken one at a time. It's none only if one of those calls doesn't
// return.
pub spec fn stage(steps: [Step], rows: List<Row>) -> Cleaned? {
  last = steps.last() else return known_untouched(rows)
  known_after(try stage(steps[..steps.size - 1], rows), last)
}

// A proof can't suppose that a recursive spec function's calls return, so `stage` makes them
// through these two, whose results a proof takes to be none if a call doesn't. They never run.
fn known_untouched(rows: List<Row>) -> Cleaned? { untouched(rows) }
fn known_after(cleaned: Cleaned, step: Step) -> Cleaned? { cleaned.after(step) }

pub fn untouched(take rows: List<Row>) -> Cleaned {
  claim result.rows == old rows and result.went_to.size == (old rows).size
  claim every at, went in result.went_to { went == some(at) }

  var went_to = List<Size?>()
  for at in 0..rows.size { went_to.push(at) }
  Cleaned { rows, went_to }
}

// The table after one more step. `went_to` is still for the rows that first went in.
pub fn Cleaned.after(take self, step: Step) -> Cleaned {
  next = run_step(step, take @rows)
  var went_to = take @went_to
  for edit position in went_to {
    if position is some(at) { position = next.went_to[at] }
  }

  Cleaned { rows: next.rows, went_to }
}

fn run_step(step: Step, take dirty: List<Row>) -> Cleaned {
  claim result.went_to.size == (old dirty).size
  claim every at in 0..(old dirty).size {
    is_followed(step, old dirty, at, result.rows, result.went_to[at])
  }

  var rows = List<Row>(), went_to = List<Size?>(), first_with = Map<List<Text>, Size>()
  for done, given in take dirty {
    invariant went_to.size == done
    invariant every at in 0..done { is_followed(step, old dirty, at, rows, went_to[at]) }
    invariant every key, position in first_with {
      position < rows.size
        and step.repair is :merge_duplicates(it)
        and is_key_of(key, rows[position], it.on)
        and step.picks(rows[position])
        and (old dirty)[..done].has(rows[position])
    }

    var row = given
    fate = if step.picks(row) { step.repair.apply(edit row) } else { Fate.stays }
    position: Size? = match take fate {
      :stays => rows.size
      :goes => none
      :merges(key) => first_with.get_or_insert(key, rows.size)
    }

    if position == some(rows.size) { rows.push(row) }
    went_to.push(position)
  }

  Cleaned { rows, went_to }
}

pub spec fn Cleaned.row_for(self, at: Int) -> Row? { @rows.get(try try @went_to.get(at)) }

// Whether `went` is where one step should leave the row at `at`.
spec fn is_followed(step: Step, dirty: [Row], at: Int, rows: [Row], went: Size?) -> Bool {
  row = dirty.get(at) else return false
  position = went else return step.picks(row) and step.repair is :delete_row
  last = rows.get(position) else return false
  if not step.picks(row) { return last == row }
  match step.repair {
    :delete_row => false
    :merge_duplicates(it) => dirty[..at + 1].has(last)
      and step.picks(last)
      and every column in it.on { last.get(column) == row.get(column) }
    else => last == edited(step.repair, row)
  }
}

spec fn has_short_cells(row: Row) -> Bool {
  every cell in row.cells { cell.size <= 100 }
}

spec fn is_key_of(key: [Text], row: Row, on: [Column]) -> Bool {
  key.size == on.size and every i in 0..on.size { key[i] == row.get(on[i]) }
}

fn edited(repair: Repair, take row: Row) -> Row {
  _ = repair.apply(edit row)
  row
}
