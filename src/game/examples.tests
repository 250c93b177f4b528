// Rows for the game's tests.
import ./parcels { Column, Row }

pub fn parcel() -> Row {
  Row {
    cells: [
      "P-10234", "Ada McKay", "leeds", "courier", "2026-03-04", "2026-03-15", "5.25", "12.50",
      "gift",
    ],
  }
}

pub fn changed(take row: Row, column: Column, value: Str) -> Row {
  row.set(column, value)
  row
}
