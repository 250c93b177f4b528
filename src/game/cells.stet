// Edits that serve both as a fault and as its repair.

// Turns 2026-03-14 into 2026-14-03, and back. Text that isn't in three parts is left alone.
pub fn swap_day_month(cell: Str) -> Text {
  [year, month, day] = cell.split('-').list() else return cell
  "{year}-{day}-{month}"
}

test swap_day_month {
  "2026-03-14" => "2026-14-03"
  "2026-14-03" => "2026-03-14"
  "P-10234"    => "P-10234"
  ""           => ""
}
