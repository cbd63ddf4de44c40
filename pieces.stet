// Moves a word's bits so that the pieces of each field come together, and moves them back. A layout
// whose fields are whole already needs no moves.

import ./description { Field, max_width }
import ./wiring { Shift, low_bits }

// Two runs of bits that change places. The low one starts at bit `at`, and the high one is next.
internal data Swap { at: Shift, low_width: Shift, high_width: Shift }
  where at + low_width + high_width <= max_width

inline fn Swap.apply(self, word: u64) -> u64 {
  low = low_bits(@low_width) <<% @at
  high = (low_bits(@high_width) <<% @low_width) <<% @at
  (word & ~(low | high)) | ((word & low) <<% @high_width) | ((word & high) >> @low_width)
}

fn Swap.inverse(self) -> Swap {
  Swap { ..self, low_width: @high_width, high_width: @low_width }
}

// Returns the fields with the pieces of each joined, and the swaps that put a word in that order.
// An exponent's sign becomes the exponent's top bit.
internal fn unite(fields: [Field]) -> (List<Field>, List<Swap>) {
  var whole = List<Field>(), swaps = List<Swap>()
  var at = fields.sum(field => field.width())
  for listed in fields {
    is_top = listed is :exponent_sign(_)
    piece = if is_top { Field.exponent(1) } else { listed }
    at -= piece.width()
    index = whole.find_where(field => joined(field, piece) is not none) else {
      whole.push(piece)
      continue
    }

    // The piece moves up to just under the rest of its field, or else to just over it.
    passed = whole[if is_top { index } else { index + 1 }..].sum(field => field.width())
    if passed > 0 {
      swaps.push(Swap { at, low_width: piece.width(), high_width: passed })
    }

    whole[index] = joined(whole[index], piece) else panic("they were found to join")
  }

  (whole, swaps)
}

// Returns none unless the two are pieces of one field.
fn joined(first: Field, next: Field) -> Field? {
  match (first, next) {
    (:exponent(a), :exponent(b)) => :exponent(a + b)
    (:fraction(a), :fraction(b)) => :fraction(a + b)
    else => none
  }
}

internal fn gather(word: u64, swaps: [Swap]) -> u64 {
  var bits = word
  for swap in swaps { bits = swap.apply(bits) }
  bits
}

// Undoes `gather`.
internal fn scatter(word: u64, swaps: [Swap]) -> u64 {
  var bits = word
  for swap in reverse swaps { bits = swap.inverse().apply(bits) }
  bits
}

// These two do the same to a batch of words, in vector lanes.
internal fn gather_all(edit words: [u64], swaps: [Swap]) {
  for swap in swaps { swap_all(edit words, swap) }
}

internal fn scatter_all(edit words: [u64], swaps: [Swap]) {
  for swap in reverse swaps { swap_all(edit words, swap.inverse()) }
}

simd fn swap_all(edit words: [u64], swap: Swap) {
  for edit word in words { word = swap.apply(word) }
}
