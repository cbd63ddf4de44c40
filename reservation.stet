// Turns a description's reserved patterns into patches that don't overlap.

import ./coding { Coding }
import ./description { BadDescription, Description, Meaning, Reserved }
import ./patch { Patch, carve_all, covers, none_is_empty }
import ./pattern { has_every_sign, matches, misses_a_sign, patches_of }
import ./wiring { Parts, Wiring }

// The only one that can be unlisted is a two's complement's sign bit alone.
internal data Reservation { patch: Patch, meaning: Meaning, is_unlisted: Bool }

// Only these have payloads.
internal fn Reservation.is_listed_nan(self) -> Bool {
  @meaning is :not_a_number and not @is_unlisted
}

// What the description says that some parts are reserved for, if anything.
internal spec fn described_meaning(
  description: Description,
  wiring: Wiring,
  parts: Parts,
) -> Meaning? {
  listed = description.reserved.first_where(each => matches(each.pattern, wiring, parts))
  if listed is some(first) { return first.meaning }
  if is_unlisted(description, wiring, parts) { :not_a_number } else { none }
}

// Whether the parts are the sign bit alone in whole-word two's complement, and match no pattern.
internal spec fn is_unlisted(description: Description, wiring: Wiring, parts: Parts) -> Bool {
  wiring.negatives is :twos_complement
    and parts.negative
    and wiring.coding.code_of(parts.rank) == 0
    and parts.fraction == 0
    and not description.reserved.any(each => matches(each.pattern, wiring, parts))
}

// Whether the pattern matches a word to which the description gives its meaning.
internal spec fn takes_effect(
  reserved: Reserved,
  description: Description,
  wiring: Wiring,
) -> Bool {
  any parts: Parts {
    wiring.spells(parts)
      and matches(reserved.pattern, wiring, parts)
      and described_meaning(description, wiring, parts) == reserved.meaning
  }
}

// Takes the reserved words out of `free`, in the order that the description gives them.
internal fn reserve(
  edit free: List<Patch>,
  description: Description,
  wiring: Wiring,
) -> List<Reservation> fails BadDescription {
  proved require none_is_empty(free)
  proved require every parts: Parts { covers(free, parts) == wiring.spells(parts) }
  claim if succeeds {
    none_is_empty(free) and every each in result { not each.patch.is_empty() }
  }

  claim if succeeds {
    every parts: Parts {
      is_reserved = described_meaning(description, wiring, parts) is not none
      covers(free, parts) == (wiring.spells(parts) and not is_reserved)
        and result.any(each => each.patch.has(parts)) == (wiring.spells(parts) and is_reserved)
    }
  }

  claim if succeeds {
    every each in result {
      every parts: Parts {
        if each.patch.has(parts) {
          described_meaning(description, wiring, parts) == each.meaning
            and is_unlisted(description, wiring, parts) == each.is_unlisted
        }
      }
    }
  }

  claim if succeeds {
    every each in result {
      if each.is_unlisted { each.meaning is :not_a_number }
    }
  }

  // A pattern is only refused as hidden if it would be ignored, and no other is ignored.
  claim if succeeds {
    every each in description.reserved { takes_effect(each, description, wiring) }
  }

  claim if fails :hidden_pattern(index) {
    description.reserved.get(index) is some(hidden)
      and not takes_effect(hidden, description, wiring)
  }

  // The same goes for one that misses a sign.
  claim if succeeds {
    every each in description.reserved { not misses_a_sign(each.pattern, wiring) }
  }

  claim if fails :one_sided_pattern(index) {
    description.reserved.get(index) is some(refused) and misses_a_sign(refused.pattern, wiring)
  }

  var reservations = List<Reservation>()
  for index, reserved in description.reserved {
    invariant every each in description.reserved[..index] {
      takes_effect(each, description, wiring) and not misses_a_sign(each.pattern, wiring)
    }

    invariant every parts: Parts {
      is_listed = description.reserved[..index].any(each => matches(each.pattern, wiring, parts))
      covers(free, parts) == (wiring.spells(parts) and not is_listed)
        and reservations.any(each => each.patch.has(parts)) == (wiring.spells(parts) and is_listed)
    }

    invariant every each in reservations {
      every parts: Parts {
        if each.patch.has(parts) {
          described_meaning(description, wiring, parts) == each.meaning
            and is_unlisted(description, wiring, parts) == each.is_unlisted
        }
      }
    }

    patches = patches_of(reserved.pattern, wiring) else fail :impossible_pattern(index)
    is_for_either = reserved.pattern is :fields(fields) and fields.sign is :either
    if is_for_either and not has_every_sign(patches, wiring) { fail :one_sided_pattern(index) }

    reservations.append(reserve_as(reserved.meaning, edit free, patches, wiring.coding))
    if not gives_meaning(reservations, patches, reserved.meaning) { fail :hidden_pattern(index) }
  }

  // A sign bit alone is its own two's complement, so it's the negative of no number.
  if wiring.negatives is :twos_complement {
    unlisted = Parts { negative: true, rank: wiring.coding.rank_of(0), fraction: 0 }
    reservations.append(
      reserve_as(:not_a_number, edit free, [Patch.only(unlisted)], wiring.coding, is_unlisted: true)
    )
  }

  reservations
}

// Whether any word of the patches is reserved with this meaning.
fn gives_meaning(reservations: [Reservation], patches: [Patch], meaning: Meaning) -> Bool {
  claim result == any parts: Parts {
    covers(patches, parts)
      and any each in reservations { each.patch.has(parts) and each.meaning == meaning }
  }

  reservations.any(
    each => patches.any(patch => patch.meets(each.patch)) and each.meaning == meaning
  )
}

fn reserve_as(
  meaning: Meaning,
  edit free: List<Patch>,
  wanted: [Patch],
  coding: Coding,
  is_unlisted: Bool = false,
) -> List<Reservation> {
  proved require none_is_empty(free)
  claim none_is_empty(free)
  claim every each in result {
    each.meaning == meaning and each.is_unlisted == is_unlisted and not each.patch.is_empty()
  }

  claim every parts: Parts {
    covers(free, parts) == (covers(old free, parts) and not covers(wanted, parts))
      and result.any(each => each.patch.has(parts))
        == (covers(old free, parts) and covers(wanted, parts))
  }

  // A meaning is written as the lowest word of its first patch, so the lowest has to come first.
  var patches = carve_all(edit free, wanted)
  patches.sort_by(patch => (coding.code_of(patch.lowest(coding).rank), patch.fractions.first))
  patches.map(patch => Reservation { patch, meaning, is_unlisted })
}
