// Moves a word's bits so that the pieces of each field come together, and moves them back. A layout
// whose fields are whole already needs no moves.

part proofs/pieces

import ./description { Field, max_width }
import ./wiring { Shift, low_bits }

// Two runs of bits that change places. The low one starts at bit `at`, and the high one is next.
internal data Swap { at: Shift, low_width: Shift, high_width: Shift }
  where at + low_width + high_width <= max_width

inline fn Swap.apply(self, word: u64) -> u64 {
  low = low_bits(@low_width) <<% @at
  high = (low_bits(@high_width) <<% @low_width) <<% @at
  (word & ~(low | high)) | ((word & low) <<% @high_width) | ((word & high) >> @low_width)
}

fn Swap.inverse(self) -> Swap {
  Swap { ..self, low_width: @high_width, high_width: @low_width }
}

internal spec fn are_within(swaps: [Swap], width: Int) -> Bool {
  every swap in swaps { swap.end() <= width }
}

spec fn Swap.end(self) -> Int { @at + @low_width + @high_width }

// What the swaps from `start` on make of a word.
internal spec fn gathered(word: u64, swaps: [Swap], start: Int) -> u64 {
  decreases swaps.size - start

  if 0 <= start < swaps.size { gathered(swaps[start].apply(word), swaps, start + 1) } else { word }
}

// Whether the swaps from `start` on turn `bits` into the word, and `bits` fits wherever they all
// do.
internal spec fn undoes(word: u64, bits: u64, swaps: [Swap], start: Int) -> Bool {
  gathered(bits, swaps, start) == word
    and (bits.bit_width() <= word.bit_width()
      or any swap in swaps { bits.bit_width() <= swap.end() })
}

// Returns the fields with the pieces of each joined, and the swaps that put a word in that order.
// An exponent's sign becomes the exponent's top bit.
internal fn unite(fields: [Field]) -> (List<Field>, List<Swap>) {
  proved require every field in fields { field.width() >= 1 }
  spec width = fields.sum(field => field.width())
  claim result.0.sum(field => field.width()) == width and are_within(result.1, width)
  claim every field in result.0 { field.width() >= 1 }

  var whole = List<Field>(), swaps = List<Swap>()
  var at = fields.sum(field => field.width())
  for done, listed in fields {
    invariant at + whole.sum(field => field.width()) == width and are_within(swaps, width)
    invariant at == fields[done..].sum(field => field.width())
    invariant every field in whole { field.width() >= 1 }

    is_top = listed is :exponent_sign(_)
    piece = if is_top { Field.exponent(1) } else { listed }
    at -= piece.width()
    index = whole.find_where(field => joined(field, piece) is not none) else {
      whole.push(piece)
      continue
    }

    // The piece moves up to just under the rest of its field, or else to just over it.
    passed = whole[if is_top { index } else { index + 1 }..].sum(field => field.width())
    if passed > 0 {
      swaps.push(Swap { at, low_width: piece.width(), high_width: passed })
    }

    whole[index] = joined(whole[index], piece) else panic("they were found to join")
  }

  (whole, swaps)
}

// Returns none unless the two are pieces of one field.
fn joined(first: Field, next: Field) -> Field? {
  match (first, next) {
    (:exponent(a), :exponent(b)) => :exponent(a + b)
    (:fraction(a), :fraction(b)) => :fraction(a + b)
    else => none
  }
}

internal fn gather(word: u64, swaps: [Swap]) -> u64 {
  claim never panics
  claim result == gathered(word, swaps, 0)

  var bits = word
  for swap in swaps { bits = swap.apply(bits) }

  bits
}

// Undoes `gather`.
internal fn scatter(word: u64, swaps: [Swap]) -> u64 {
  claim undoes(word, result, swaps, 0)

  var bits = word
  for left, swap in reverse swaps {
    invariant undoes(word, bits, swaps, left)

    proof swaps_back(swap, bits)
    bits = swap.inverse().apply(bits)
  }

  bits
}

// These two do the same to a batch of words, in vector lanes.
internal fn gather_all(edit words: [u64], swaps: [Swap]) {
  claim every i, word in words { word == gathered((old words)[i], swaps, 0) }

  for done, swap in swaps {
    invariant every i, word in words {
      gathered(word, swaps, done) == gathered((old words)[i], swaps, 0)
    }

    swap_all(edit words, swap)
  }
}

internal fn scatter_all(edit words: [u64], swaps: [Swap]) {
  claim every i, word in words { undoes((old words)[i], word, swaps, 0) }

  for left, swap in reverse swaps {
    invariant every i, word in words { undoes((old words)[i], word, swaps, left) }

    spec before = words
    swap_all(edit words, swap.inverse())
    prove every i, word in words { undoes((old words)[i], word, swaps, left) } by {
      swaps_back(swap, before[i])
    }
  }
}

simd fn swap_all(edit words: [u64], swap: Swap) {
  claim every i, word in words { word == swap.apply((old words)[i]) }

  for edit word in words { word = swap.apply(word) }
}
