// Turns a description's reserved patterns into patches that don't overlap, and refuses any that
// would miss the words that it's meant to reserve.

part proofs/reservation

import ./coding { Coding }
import ./description { BadDescription, Description, Meaning, Reserved }
import ./patch { Patch, carve_all, covers, none_is_empty }
import ./pattern { are_words_of, has_every_sign, matches, misses_a_sign, patches_of }
import ./wiring { Parts, Wiring }

// The only one that can be unlisted is a two's complement's sign bit alone.
internal data Reservation { patch: Patch, meaning: Meaning, is_unlisted: Bool }

// Only these have payloads.
internal fn Reservation.is_listed_nan(self) -> Bool {
  @meaning is :not_a_number and not @is_unlisted
}

// What the description says that some parts are reserved for, if anything.
internal spec fn described_meaning(
  description: Description,
  wiring: Wiring,
  parts: Parts,
) -> Meaning? {
  listed = description.reserved.first_where(each => matches(each.pattern, wiring, parts))
  if listed is some(first) { return first.meaning }
  if is_unlisted(description, wiring, parts) { :not_a_number } else { none }
}

// Whether the parts are the sign bit alone in whole-word two's complement, and match no pattern.
internal spec fn is_unlisted(description: Description, wiring: Wiring, parts: Parts) -> Bool {
  wiring.negatives is :twos_complement
    and parts.negative
    and wiring.coding.code_of(parts.rank) == 0
    and parts.fraction == 0
    and not description.reserved.any(each => matches(each.pattern, wiring, parts))
}

// Whether the pattern matches a word to which the description gives its meaning.
internal spec fn takes_effect(
  reserved: Reserved,
  description: Description,
  wiring: Wiring,
) -> Bool {
  any parts: Parts {
    wiring.spells(parts)
      and matches(reserved.pattern, wiring, parts)
      and described_meaning(description, wiring, parts) == reserved.meaning
  }
}

// Whether the reservations have just the words that the description reserves, and say of each what
// it does, and `free` has all the others.
internal spec fn are_as_described(
  reservations: [Reservation],
  free: [Patch],
  description: Description,
  wiring: Wiring,
) -> Bool {
  none_is_empty(free)
    and every parts: Parts {
      is_reserved = described_meaning(description, wiring, parts) is not none
      covers(free, parts) == (wiring.spells(parts) and not is_reserved)
        and reservations.any(each => each.patch.has(parts))
          == (wiring.spells(parts) and is_reserved)
    }
    and every each in reservations { each.is_as_described(description, wiring) }
}

spec fn Reservation.is_as_described(self, description: Description, wiring: Wiring) -> Bool {
  not @patch.is_empty() and (@meaning is :not_a_number or not @is_unlisted) and every parts: Parts {
    if @patch.has(parts) {
      described_meaning(description, wiring, parts) == @meaning
        and is_unlisted(description, wiring, parts) == @is_unlisted
    }
  }
}

// Whether neither the pattern nor half of it is ignored.
internal spec fn is_acceptable(
  reserved: Reserved,
  description: Description,
  wiring: Wiring,
) -> Bool {
  takes_effect(reserved, description, wiring) and not misses_a_sign(reserved.pattern, wiring)
}

// Whether a pattern that's refused as hidden or as one-sided really is.
internal spec fn is_deserved(
  refusal: BadDescription,
  description: Description,
  wiring: Wiring,
) -> Bool {
  match refusal {
    :hidden_pattern(index) => description.reserved.get(index) is some(hidden)
      and not takes_effect(hidden, description, wiring)
    :one_sided_pattern(index) =>
      description.reserved.get(index) is some(refused) and misses_a_sign(refused.pattern, wiring)
    else => true
  }
}

// Takes the reserved words out of `free`, in the order that the description gives them.
internal fn reserve(
  edit free: List<Patch>,
  description: Description,
  wiring: Wiring,
) -> List<Reservation> fails BadDescription {
  proved require none_is_empty(free)
  proved require every parts: Parts { covers(free, parts) == wiring.spells(parts) }
  claim if succeeds { are_as_described(result, free, description, wiring) }
  claim if succeeds {
    every each in description.reserved { is_acceptable(each, description, wiring) }
  }

  claim if fails BadDescription(refusal) { is_deserved(refusal, description, wiring) }

  var reservations = List<Reservation>()
  for index, reserved in description.reserved {
    invariant have_taken(index, reservations, free, description, wiring)
    invariant every each in description.reserved[..index] {
      is_acceptable(each, description, wiring)
    }

    patches = check_pattern(index, reservations, free, description, wiring)
    reservations.append(reserve_as(reserved.meaning, edit free, patches, wiring.coding))
  }

  reservations.append(reserve_unlisted(edit free, wiring))
  reservations
}

// Returns the words that the description's pattern at this index matches, unless it's refused.
fn check_pattern(
  index: Size,
  earlier: [Reservation],
  free: [Patch],
  description: Description,
  wiring: Wiring,
) -> List<Patch> fails BadDescription {
  require index < description.reserved.size
  proved require have_taken(index, earlier, free, description, wiring)
  spec reserved = description.reserved[index]
  claim if succeeds { are_words_of(result, reserved.pattern, wiring) }
  claim if succeeds { is_acceptable(reserved, description, wiring) }
  claim if fails BadDescription(refusal) { is_deserved(refusal, description, wiring) }

  Reserved { meaning, pattern } = description.reserved[index]
  patches = patches_of(pattern, wiring) else fail :impossible_pattern(index)

  is_for_either = pattern is :fields(fields) and fields.sign is :either
  if is_for_either and not has_every_sign(patches, wiring) { fail :one_sided_pattern(index) }

  // A pattern may take new words, or repeat what an earlier one says.
  is_heeded = any_meets(patches, free) or gives_meaning(earlier, patches, meaning)
  if not is_heeded { fail :hidden_pattern(index) }

  patches
}

fn any_meets(patches: [Patch], others: [Patch]) -> Bool {
  claim result == any parts: Parts { covers(patches, parts) and covers(others, parts) }

  patches.any(patch => others.any(other => patch.meets(other)))
}

// Whether any word of the patches is reserved with this meaning.
fn gives_meaning(reservations: [Reservation], patches: [Patch], meaning: Meaning) -> Bool {
  claim result == any parts: Parts {
    covers(patches, parts)
      and any each in reservations { each.patch.has(parts) and each.meaning == meaning }
  }

  reservations.any(
    each => patches.any(patch => patch.meets(each.patch)) and each.meaning == meaning
  )
}

// Takes whatever is wanted and still free, and gives it a listed meaning.
fn reserve_as(
  meaning: Meaning,
  edit free: List<Patch>,
  wanted: [Patch],
  coding: Coding,
) -> List<Reservation> {
  proved require none_is_empty(free)
  claim none_is_empty(free)
  claim every each in result {
    each.meaning == meaning and not each.is_unlisted and not each.patch.is_empty()
  }

  claim every parts: Parts {
    covers(free, parts) == (covers(old free, parts) and not covers(wanted, parts))
      and result.any(each => each.patch.has(parts))
        == (covers(old free, parts) and covers(wanted, parts))
  }

  // A meaning is written as the lowest word of its first patch, so the lowest has to come first.
  var patches = carve_all(edit free, wanted)
  patches.sort_by(patch => (coding.code_of(patch.lowest(coding).rank), patch.fractions.first))
  patches.map(patch => Reservation { patch, meaning, is_unlisted: false })
}

// A sign bit alone is its own two's complement, so it's the negative of no number. If no pattern
// has taken it, it's an unlisted NaN.
fn reserve_unlisted(edit free: List<Patch>, wiring: Wiring) -> List<Reservation> {
  if wiring.negatives is not :twos_complement { return [] }

  unlisted = Patch.only(Parts { negative: true, rank: wiring.coding.rank_of(0), fraction: 0 })
  carve_all(edit free, [unlisted])
    .map(patch => Reservation { patch, meaning: :not_a_number, is_unlisted: true })
}
