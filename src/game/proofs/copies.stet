// The score counts the rows that are gone, and a debrief counts copies. This shows that they agree.
part of score

// The first rows are the parcels' own, in order.
pub spec fn starts_with_parcels(parcels: Int, dirty: [DirtyRow]) -> Bool {
  0 <= parcels <= dirty.size and every at in 0..dirty.size {
    dirty[at].origin < parcels and if at < parcels { dirty[at].origin == at }
  }
}

pub proof fn removed_copies_add_up(clean: [Row], dirty: [DirtyRow], cleaned: Cleaned) {
  require starts_with_parcels(clean.size, dirty) and line_up(clean.size, dirty, cleaned)
  claim if score(clean, dirty, cleaned) returns scored {
    if copies_removed(clean.size, dirty, cleaned.went_to) returns removed {
      removed.count(it => it) == scored.duplicates_removed
    }
  }

  went_to = cleaned.went_to
  each_parcel_has_one_first(clean.size, dirty, went_to, dirty.size)
  prove range_list(0, clean.size).count(origin => is_waiting(origin, dirty, went_to, dirty.size))
    == 0
}

// The parcel has a row left, but not before `end`.
spec fn is_waiting(origin: Int, dirty: [DirtyRow], went_to: [Size?], end: Int) -> Bool {
  survives(origin, dirty, went_to) and every at in 0..end {
    if dirty.get(at) is some(row) and row.origin == origin { not is_left(went_to, at) }
  }
}

// Each parcel whose own row is gone waits for one copy to take its place.
proof fn each_parcel_has_one_first(parcels: Int, dirty: [DirtyRow], went_to: [Size?], end: Int) {
  require starts_with_parcels(parcels, dirty) and parcels <= end <= dirty.size
  decreases end
  claim range_list(0, end)
      .count(at => not is_left(went_to, at) and survives(dirty[at].origin, dirty, went_to))
    == range_list(0, end).count(at => at >= parcels and is_accounted_for(at, dirty, went_to))
      + range_list(0, parcels).count(origin => is_waiting(origin, dirty, went_to, end))

  if end == parcels {
    count_same(
      range_list(0, parcels),
      at => not is_left(went_to, at) and survives(dirty[at].origin, dirty, went_to),
      origin => is_waiting(origin, dirty, went_to, end),
    )
  } else {
    each_parcel_has_one_first(parcels, dirty, went_to, end - 1)
    count_differs_at(
      range_list(0, parcels),
      dirty[end - 1].origin,
      origin => is_waiting(origin, dirty, went_to, end - 1),
      origin => is_waiting(origin, dirty, went_to, end),
    )
  }
}

// Before any step, every row is where it was.
pub proof fn no_copy_starts_removed(parcels: Size, dirty: [DirtyRow], went_to: [Size?]) {
  require went_to.size == dirty.size and every at, went in went_to { went == some(at) }
  claim if starts_with_parcels(parcels, dirty) {
    every at in parcels..dirty.size { not is_accounted_for(at, dirty, went_to) }
  }

  prove if starts_with_parcels(parcels, dirty) {
    every at in parcels..dirty.size {
      dirty[dirty[at].origin].origin == dirty[at].origin and not is_first(at, dirty, went_to)
    }
  }
}
