part of packing

// The same as `Packing.bit`, with no pairs swapped.
spec fn bit_at(bytes: [u8], is_little: Bool, at: Int) -> Bool {
  bit_in_order(bytes.get(at / 8) else 0, 8, is_little, at % 8)
}

// Whether a word's bits are in the bytes, from bit `start` on.
spec fn is_word_at(bytes: [u8], is_little: Bool, start: Int, width: Int, word: u64) -> Bool {
  opaque
  word.bit_width() <= width and every k in 0..width {
    bit_in_order(word, width, is_little, k) == bit_at(bytes, is_little, start + k)
  }
}

spec fn are_loads(bytes: [u8], at: Int) -> Bool {
  require 0 <= at, at + 8 <= bytes.size

  is_word_at(bytes, true, 8 * at, 16, bytes.load_le16(at))
    and is_word_at(bytes, true, 8 * at, 32, bytes.load_le32(at))
    and is_word_at(bytes, true, 8 * at, 64, bytes.load_le64(at))
    and is_word_at(bytes, false, 8 * at, 16, bytes.load_be16(at))
    and is_word_at(bytes, false, 8 * at, 32, bytes.load_be32(at))
    and is_word_at(bytes, false, 8 * at, 64, bytes.load_be64(at))
}

proof fn loads_little(bytes: [u8], at: Int) {
  require 0 <= at, at + 8 <= bytes.size
  claim is_word_at(bytes, true, 8 * at, 16, bytes.load_le16(at))
  claim is_word_at(bytes, true, 8 * at, 32, bytes.load_le32(at))
  claim is_word_at(bytes, true, 8 * at, 64, bytes.load_le64(at))

  prove every k in 0..16 {
    has_bit(bytes.load_le16(at), k) == bit_at(bytes, true, 8 * at + k)
  } by {
    cases k
  }

  prove every k in 0..32 {
    has_bit(bytes.load_le32(at), k) == bit_at(bytes, true, 8 * at + k)
  } by {
    cases k
  }

  prove every k in 0..64 {
    has_bit(bytes.load_le64(at), k) == bit_at(bytes, true, 8 * at + k)
  } by {
    cases k
  }
}

proof fn reversed_bytes(bytes: [u8], at: Int, width: Int, little: u64, big: u64) {
  require 0 <= at, width is 16 | 32 | 64, is_word_at(bytes, true, 8 * at, width, little)
  require big == little.swap_bytes() >> (64 - width)
  claim is_word_at(bytes, false, 8 * at, width, big)

  unfold is_word_at(bytes, true, 8 * at, width, little)
  unfold is_word_at(bytes, false, 8 * at, width, big)
  prove every k in 0..width {
    bit_in_order(big, width, false, k) == bit_at(bytes, false, 8 * at + k)
  } by {
    mirror = k + 7 - 2 * (k % 8)
    prove has_bit(big, width - 1 - k) == has_bit(little, mirror) by { cases width }
    prove bit_in_order(little, width, true, mirror) == bit_at(bytes, true, 8 * at + mirror)
    prove (8 * at + mirror) / 8 == (8 * at + k) / 8
      and (8 * at + mirror) % 8 == 7 - (8 * at + k) % 8
  }
}

proof fn loads(bytes: [u8], at: Int) {
  require 0 <= at, at + 8 <= bytes.size
  claim are_loads(bytes, at)

  loads_little(bytes, at)
  reversed_bytes(bytes, at, 16, bytes.load_le16(at), bytes.load_be16(at))
  reversed_bytes(bytes, at, 32, bytes.load_le32(at), bytes.load_be32(at))
  reversed_bytes(bytes, at, 64, bytes.load_le64(at), bytes.load_be64(at))
}

// A word that doesn't start on a byte is in eight bytes and a ninth.
proof fn reads_little(bytes: [u8], at: Int, skip: Int, width: Width) {
  require 0 <= at, at + 9 <= bytes.size, 0 <= skip < 8

  spec eight = bytes.load_le64(at)
  spec ninth = u64(bytes[at + 8])
  spec word = ((eight >> skip) | (ninth <<% 1 <<% (63 - skip))) & u64((1 << width) - 1)
  claim is_word_at(bytes, true, 8 * at + skip, width, word)

  loads(bytes, at)
  prove every k in 0..width { has_bit(word, k) == bit_at(bytes, true, 8 * at + skip + k) } by {
    prove has_bit(word, k)
      == if skip + k < 64 { has_bit(eight, skip + k) } else { has_bit(ninth, skip + k - 64) }
    if skip + k < 64 {
      prove bit_in_order(eight, 64, true, skip + k) == bit_at(bytes, true, 8 * at + (skip + k))
    }
  }
}

proof fn reads_big(bytes: [u8], at: Int, skip: Int, width: Width) {
  require 0 <= at, at + 9 <= bytes.size, 0 <= skip < 8

  spec eight = bytes.load_be64(at)
  spec ninth = u64(bytes[at + 8])
  spec word = ((eight <<% skip) | (ninth >> (8 - skip))) >> (64 - width)
  claim is_word_at(bytes, false, 8 * at + skip, width, word)

  loads(bytes, at)
  prove every k in 0..width {
    has_bit(word, width - 1 - k) == bit_at(bytes, false, 8 * at + skip + k)
  } by {
    prove has_bit(word, width - 1 - k)
      == if skip + k < 64 {
        has_bit(eight, 63 - (skip + k))
      } else {
        has_bit(ninth, 71 - (skip + k))
      }

    if skip + k < 64 {
      prove bit_in_order(eight, 64, false, skip + k) == bit_at(bytes, false, 8 * at + (skip + k))
    }
  }
}

spec fn are_words_in(bytes: [u8], is_little: Bool, width: Int, words: [u64]) -> Bool {
  every i, word in words { is_word_at(bytes, is_little, i * width, width, word) }
}

// Whether the buffer starts with these bytes, once any swapping of pairs is undone.
spec fn Packing.is_staged(self, bytes: [u8], buffer: [u8]) -> Bool {
  bytes.size <= buffer.size and every at in 0..bytes.size { bytes.get(@byte_for(at)) == buffer[at] }
}

proof fn staged_words(packing: Packing, bytes: [u8], buffer: [u8], words: [u64]) {
  spec is_little = packing.order is :little_endian

  require packing.is_staged(bytes, buffer), are_words_in(buffer, is_little, packing.width, words)
  require bytes.size == (words.size * packing.width + 7) / 8

  claim packing.spells(bytes, words)

  prove every at in 0..8 * bytes.size { packing.bit(bytes, at) == bit_at(buffer, is_little, at) }
  prove every i, word in words { packing.has_word(bytes, i, word) } by {
    prove (i + 1) * packing.width <= words.size * packing.width
    prove is_word_at(buffer, is_little, i * packing.width, packing.width, word)
  }
}

// Packed bytes can be joined after any multiple of 8 words.
internal proof fn joins_up(packing: Packing, a: [u8], in_a: [u64], b: [u8], in_b: [u64]) {
  require packing.spells(a, in_a), packing.spells(b, in_b), in_a.size % 8 == 0
  claim packing.spells(a + b, in_a + in_b)

  width = packing.width
  prove a.size == in_a.size / 8 * width
  prove 8 * a.size == in_a.size * width
  prove if packing.order is :pdp_endian { a.size % 2 == 0 } by {
    prove if width % 16 == 0 { a.size == 16 * (in_a.size / 8 * (width / 16)) }
  }

  prove every at in 0..8 * a.size { packing.bit(a + b, at) == packing.bit(a, at) }
  prove every at in 8 * a.size..8 * (a + b).size {
    packing.bit(a + b, at) == packing.bit(b, at - 8 * a.size)
  }

  prove every i, word in in_a + in_b { packing.has_word(a + b, i, word) } by {
    if i < in_a.size {
      prove packing.has_word(a, i, word) and (i + 1) * width <= 8 * a.size
    } else {
      j = i - in_a.size
      prove packing.has_word(b, j, word) and (j + 1) * width <= 8 * b.size
      prove i * width == 8 * a.size + j * width
    }
  }
}

internal spec fn Packing.begins_with(self, bytes: [u8], words: [u64]) -> Bool {
  size = (words.size * @width + 7) / 8
  size <= bytes.size and @spells(bytes[..size], words)
}

internal proof fn goes_on(packing: Packing, bytes: [u8], done: [u64], batch: [u64]) {
  spec start = (done.size * packing.width + 7) / 8
  spec end = ((done.size + batch.size) * packing.width + 7) / 8

  require packing.begins_with(bytes, done), done.size % 8 == 0
  require start <= end <= bytes.size, packing.spells(bytes[start..end], batch)

  claim packing.begins_with(bytes, done + batch)

  joins_up(packing, bytes[..start], done, bytes[start..end], batch)
  prove bytes[..end] == bytes[..start] + bytes[start..end]
}
