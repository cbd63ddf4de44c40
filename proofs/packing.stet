part of packing

// The same as `Packing.bit`, with no pairs swapped.
spec fn bit_at(bytes: [u8], is_little: Bool, at: Int) -> Bool {
  bit_in_order(bytes.get(at / 8) else 0, 8, is_little, at % 8)
}

// Whether a word's bits are in the bytes, from bit `start` on.
spec fn is_word_at(bytes: [u8], is_little: Bool, start: Int, width: Int, word: u64) -> Bool {
  opaque
  word.bit_width() <= width and every k in 0..width {
    bit_in_order(word, width, is_little, k) == bit_at(bytes, is_little, start + k)
  }
}

spec fn are_loads(bytes: [u8], at: Int) -> Bool {
  require 0 <= at, at + 8 <= bytes.size

  is_word_at(bytes, true, 8 * at, 16, bytes.load_le16(at))
    and is_word_at(bytes, true, 8 * at, 32, bytes.load_le32(at))
    and is_word_at(bytes, true, 8 * at, 64, bytes.load_le64(at))
    and is_word_at(bytes, false, 8 * at, 16, bytes.load_be16(at))
    and is_word_at(bytes, false, 8 * at, 32, bytes.load_be32(at))
    and is_word_at(bytes, false, 8 * at, 64, bytes.load_be64(at))
}

proof fn loads_little(bytes: [u8], at: Int) {
  require 0 <= at, at + 8 <= bytes.size
  claim is_word_at(bytes, true, 8 * at, 16, bytes.load_le16(at))
  claim is_word_at(bytes, true, 8 * at, 32, bytes.load_le32(at))
  claim is_word_at(bytes, true, 8 * at, 64, bytes.load_le64(at))

  prove every k in 0..16 {
    has_bit(bytes.load_le16(at), k) == bit_at(bytes, true, 8 * at + k)
  }

  prove every k in 0..32 {
    has_bit(bytes.load_le32(at), k) == bit_at(bytes, true, 8 * at + k)
  }

  prove every k in 0..64 {
    has_bit(bytes.load_le64(at), k) == bit_at(bytes, true, 8 * at + k)
  }
}

proof fn reversed_bytes(bytes: [u8], at: Int, width: Int, little: u64, big: u64) {
  require 0 <= at, width is 16 | 32 | 64, is_word_at(bytes, true, 8 * at, width, little)
  require big == little.swap_bytes() >> (64 - width)
  claim is_word_at(bytes, false, 8 * at, width, big)

  prove every k in 0..width {
    bit_in_order(big, width, false, k) == bit_at(bytes, false, 8 * at + k)
  } by {
    mirror = k + 7 - 2 * (k % 8)
    prove has_bit(big, width - 1 - k) == has_bit(little, mirror)
  }
}

proof fn loads(bytes: [u8], at: Int) {
  require 0 <= at, at + 8 <= bytes.size
  claim are_loads(bytes, at)

  loads_little(bytes, at)
  reversed_bytes(bytes, at, 16, bytes.load_le16(at), bytes.load_be16(at))
  reversed_bytes(bytes, at, 32, bytes.load_le32(at), bytes.load_be32(at))
  reversed_bytes(bytes, at, 64, bytes.load_le64(at), bytes.load_be64(at))
}

// A word that doesn't start on a byte is in eight bytes and a ninth.
proof fn reads_little(bytes: [u8], at: Int, skip: Int, width: Width) {
  require 0 <= at, at + 9 <= bytes.size, 0 <= skip < 8

  spec eight = bytes.load_le64(at)
  spec ninth = u64(bytes[at + 8])
  spec word = ((eight >> skip) | (ninth <<% 1 <<% (63 - skip))) & u64((1 << width) - 1)
  claim is_word_at(bytes, true, 8 * at + skip, width, word)

  loads(bytes, at)
  prove every k in 0..width { has_bit(word, k) == bit_at(bytes, true, 8 * at + skip + k) }
}

proof fn reads_big(bytes: [u8], at: Int, skip: Int, width: Width) {
  require 0 <= at, at + 9 <= bytes.size, 0 <= skip < 8

  spec eight = bytes.load_be64(at)
  spec ninth = u64(bytes[at + 8])
  spec word = ((eight <<% skip) | (ninth >> (8 - skip))) >> (64 - width)
  claim is_word_at(bytes, false, 8 * at + skip, width, word)

  loads(bytes, at)
  prove every k in 0..width {
    has_bit(word, width - 1 - k) == bit_at(bytes, false, 8 * at + skip + k)
  }
}

spec fn are_words_in(bytes: [u8], is_little: Bool, width: Int, words: [u64]) -> Bool {
  every i, word in words { is_word_at(bytes, is_little, i * width, width, word) }
}

// Whether the buffer starts with these bytes, once any swapping of pairs is undone.
spec fn Packing.is_staged(self, bytes: [u8], buffer: [u8]) -> Bool {
  bytes.size <= buffer.size and every at in 0..bytes.size { bytes.get(@byte_for(at)) == buffer[at] }
}

proof fn staged_words(packing: Packing, bytes: [u8], buffer: [u8], words: [u64]) {
  spec is_little = packing.order is :little_endian

  require packing.is_staged(bytes, buffer), are_words_in(buffer, is_little, packing.width, words)
  require bytes.size == (words.size * packing.width + 7) / 8

  claim packing.spells(bytes, words)
}

// Packed bytes can be joined wherever there's no padding, as after any multiple of 8 words.
internal proof fn joins_up(packing: Packing, a: [u8], in_a: [u64], b: [u8], in_b: [u64]) {
  require packing.spells(a, in_a), packing.spells(b, in_b)
  require in_a.size % 8 == 0 or in_a.size * packing.width == 8 * a.size
  claim packing.spells(a + b, in_a + in_b)

  prove every at in 8 * a.size..8 * (a + b).size {
    packing.bit(a + b, at) == packing.bit(b, at - 8 * a.size)
  }

  prove every i, word in in_a + in_b { packing.has_word(a + b, i, word) }
}

// Padding is under 8 bits, so with words of at least 8, bytes that end with a word have none.
internal proof fn joins_after_whole_words(packing: Packing, a: [u8], b: [u8]) {
  spec is_whole = packing.width % 8 == 0 or 8 * a.size % packing.width == 0
  claim if packing.width >= 8 and (is_whole or b.size == 0) { packing.can_join(a, b) }

  prove every in_a: List<u64> {
    every in_b: List<u64> {
      if packing.width >= 8
          and (is_whole or b.size == 0)
          and packing.spells(a, in_a)
          and packing.spells(b, in_b) {
        packing.spells(a + b, in_a + in_b)
      }
    }
  } by {
    if b.size > 0 { joins_up(packing, a, in_a, b, in_b) }
  }
}

internal spec fn Packing.begins_with(self, bytes: [u8], words: [u64]) -> Bool {
  size = (words.size * @width + 7) / 8
  size <= bytes.size and @spells(bytes[..size], words)
}

internal proof fn goes_on(packing: Packing, bytes: [u8], done: [u64], batch: [u64]) {
  spec start = (done.size * packing.width + 7) / 8
  spec end = ((done.size + batch.size) * packing.width + 7) / 8

  require packing.begins_with(bytes, done), done.size % 8 == 0
  require start <= end <= bytes.size, packing.spells(bytes[start..end], batch)

  claim packing.begins_with(bytes, done + batch)

  joins_up(packing, bytes[..start], done, bytes[start..end], batch)
}

internal proof fn is_found_in(packing: Packing, bytes: [u8], words: [u64], index: Int) {
  require packing.begins_with(bytes, words), 0 <= index < words.size
  claim packing.has_word(bytes, index, words[index])

  size = (words.size * packing.width + 7) / 8
  prove every at in 0..8 * size { packing.bit(bytes, at) == packing.bit(bytes[..size], at) }
}

// Shifting out the first bits of the last byte leaves zero just if none of the others is set.
proof fn ends_with_zeros(bytes: [u8], is_little: Bool, used: Int) {
  require bytes.size > 0, 0 < used < 8

  spec last = bytes[bytes.size - 1]
  spec start = 8 * (bytes.size - 1)
  spec rest = if is_little { last >> used } else { last <<% used }
  claim (rest == 0) == every at in start + used..start + 8 { not bit_at(bytes, is_little, at) }

  if rest != 0 {
    final = if is_little { last.bit_width() - 1 } else { 7 - last.trailing_zeros() }
    prove bit_at(bytes, is_little, start + final)
  }
}

// A bit of what's been packed so far, which is `at` bytes and then the pending bits.
spec fn bit_so_far(bytes: [u8], is_little: Bool, at: Int, pending: u64, p: Int) -> Bool {
  if p < 8 * at {
    bit_at(bytes, is_little, p)
  } else {
    bit_in_order(pending, 64, is_little, p - 8 * at)
  }
}

// Whether `at` bytes, and then `used` of the pending bits, are these words.
spec fn has_packed(
  bytes: [u8],
  is_little: Bool,
  width: Int,
  words: [u64],
  at: Int,
  used: Int,
  pending: u64,
) -> Bool {
  opaque
  (every k in used..64 { not bit_in_order(pending, 64, is_little, k) }) and every i, word in words {
    every k in 0..width {
      bit_in_order(word, width, is_little, k)
        == bit_so_far(bytes, is_little, at, pending, i * width + k)
    }
  }
}

// Whether the eight bytes at `at` now hold this word, and those before them are as they were.
spec fn is_stored(before: [u8], after: [u8], is_little: Bool, at: Int, word: u64) -> Bool {
  0 <= at
    and at + 8 <= after.size
    and before.size == after.size
    and (every i in 0..at { after[i] == before[i] })
    and word == if is_little { after.load_le64(at) } else { after.load_be64(at) }
}

proof fn storing_keeps_bits(before: [u8], after: [u8], is_little: Bool, at: Int, word: u64) {
  require is_stored(before, after, is_little, at, word)
  claim every p in 0..8 * at + 64 {
    bit_at(after, is_little, p) == bit_so_far(before, is_little, at, word, p)
  }

  loads(after, at)
}

// The pending bits with as much of a word as there's room for, and the rest of that word.
spec fn filled(is_little: Bool, width: Width, word: u64, used: Shift, pending: u64) -> u64 {
  pending | if is_little { word <<% used } else { (word <<% (64 - width)) >> used }
}

spec fn left_over(is_little: Bool, width: Width, word: u64, used: Shift) -> u64 {
  if used == 0 {
    0
  } else if is_little {
    word >> (64 - used)
  } else {
    (word <<% (64 - width)) <<% (64 - used)
  }
}

proof fn splits_word(is_little: Bool, width: Width, word: u64, used: Shift, pending: u64) {
  require word.bit_width() <= width

  spec first = filled(is_little, width, word, used, pending)
  spec rest = left_over(is_little, width, word, used)
  claim every k in 0..64 {
    bit_in_order(first, 64, is_little, k)
      == (bit_in_order(pending, 64, is_little, k)
        or used <= k < used + width and bit_in_order(word, width, is_little, k - used))
  }

  claim every k in 0..64 {
    bit_in_order(rest, 64, is_little, k)
      == (k + 64 - used < width and bit_in_order(word, width, is_little, k + 64 - used))
  }
}

proof fn packs_one_more(
  before: [u8],
  after: [u8],
  is_little: Bool,
  width: Width,
  words: [u64],
  word: u64,
  at: Int,
  used: Shift,
  pending: u64,
) {
  spec first = filled(is_little, width, word, used, pending)
  spec is_full = used + width >= 64
  spec next_at = if is_full { at + 8 } else { at }
  spec next_used = if is_full { used + width - 64 } else { used + width }
  spec next = if is_full { left_over(is_little, width, word, used) } else { first }

  require has_packed(before, is_little, width, words, at, used, pending), word.bit_width() <= width
  require at >= 0, 8 * at + used == words.size * width
  require if is_full { is_stored(before, after, is_little, at, first) } else { after == before }

  claim has_packed(after, is_little, width, words + [word], next_at, next_used, next)

  unfold has_packed(before, is_little, width, words, at, used, pending)
  splits_word(is_little, width, word, used, pending)
  if is_full { storing_keeps_bits(before, after, is_little, at, first) }
}

proof fn packs_the_rest(
  before: [u8],
  after: [u8],
  is_little: Bool,
  width: Width,
  words: [u64],
  at: Int,
  used: Shift,
  pending: u64,
) {
  require has_packed(before, is_little, width, words, at, used, pending), all_fit(words, width)
  require 8 * at + used == words.size * width, is_stored(before, after, is_little, at, pending)
  claim are_words_in(after, is_little, width, words)

  storing_keeps_bits(before, after, is_little, at, pending)
}

// Whether words of 16, 32 or 64 bits load back from their places.
spec fn are_aligned_in(bytes: [u8], is_little: Bool, width: Int, words: [u64]) -> Bool {
  8 * words.size + 8 <= bytes.size and every i, word in words {
    word == match width {
      16 => u64(if is_little { bytes.load_le16(2 * i) } else { bytes.load_be16(2 * i) })
      32 => u64(if is_little { bytes.load_le32(4 * i) } else { bytes.load_be32(4 * i) })
      else => if is_little { bytes.load_le64(8 * i) } else { bytes.load_be64(8 * i) }
    }
  }
}

proof fn aligned_words(bytes: [u8], is_little: Bool, width: Int, words: [u64]) {
  claim if width is 16 | 32 | 64 and are_aligned_in(bytes, is_little, width, words) {
    are_words_in(bytes, is_little, width, words)
  }

  if width is 16 | 32 | 64 and are_aligned_in(bytes, is_little, width, words) {
    prove every i, word in words { is_word_at(bytes, is_little, i * width, width, word) } by {
      if width == 16 {
        loads(bytes, 2 * i)
      } else if width == 32 {
        loads(bytes, 4 * i)
      } else {
        loads(bytes, 8 * i)
      }
    }
  }
}
