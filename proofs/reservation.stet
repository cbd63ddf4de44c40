part of reservation

// The same as `are_as_described`, when only the first `count` patterns have taken their words.
spec fn have_taken(
  count: Int,
  reservations: [Reservation],
  free: [Patch],
  description: Description,
  wiring: Wiring,
) -> Bool {
  require 0 <= count <= description.reserved.size

  none_is_empty(free)
    and every parts: Parts {
      is_listed = description.reserved[..count].any(each => matches(each.pattern, wiring, parts))
      covers(free, parts) == (wiring.spells(parts) and not is_listed)
        and reservations.any(each => each.patch.has(parts)) == (wiring.spells(parts) and is_listed)
    }
    and every each in reservations { each.is_as_described(description, wiring) }
}
