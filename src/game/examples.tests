// Rows, faults and steps for the game's tests.
import ./faults { Fault, Kind }
import ./parcels { Column, Row }
import ./steps { Step, WithText }

pub fn parcel() -> Row {
  Row {
    cells: [
      "P-10234", "Ada McKay", "leeds", "courier", "2026-03-04", "2026-03-15", "5.25", "12.50",
      "gift",
    ],
  }
}

pub fn changed(take row: Row, column: Column, value: Str) -> Row {
  row.set(column, value)
  row
}

pub fn everywhere(kind: Kind, column: Column) -> Fault { Fault { kind, column, percent: 100 } }

pub fn delete_id(text: Str) -> Step {
  Step { when: [:equals(WithText { column: :id, text })], repair: :delete_row }
}
