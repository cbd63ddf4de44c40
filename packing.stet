// Moves words into and out of packed bytes, a batch at a time.

part proofs/packing

import ./description { Order }
import ./wiring { Shift, Width }

// This is a multiple of 8, so every batch starts on a byte. It's small enough that a converter's
// working arrays stay in the fastest cache.
internal const batch_size = 256

// A batch's bytes, with room after them for a whole load or store at the last word.
internal const buffer_size = batch_size * 8 + 16
internal type Buffer = [u8; buffer_size]

// Each case holds the number of bytes that are at fault, and `not_the_count` also holds the count.
pub type WrongSize =
  | not_whole_words(Size)
  | needs_count(Size)
  | not_the_count(Size, Size)
  // No count was given, and a bit after the last whole word is set.
  | cut_inside_word(Size)
  // Words that were added to this output wouldn't start where a reader looks for one.
  | output_ends_inside_word(Size)

pub WrongSize is Shown {
  fn text(self) -> Text {
    match self {
      :not_whole_words(size) => "{size} bytes aren't a whole number of words"
      :needs_count(size) => "{size} bytes could end in padding or in a word, so give the count"
      :not_the_count(size, count) => "{size} bytes aren't the size of {count} words"
      :cut_inside_word(size) =>
        "the data may be cut inside a word, since its {size} bytes have a bit set after the last "
          + "whole word; giving the count accepts it"
      :output_ends_inside_word(size) =>
        "the output ends inside a word, after {size} bytes, so no words can be added to it; cut "
          + "the data at multiples of 8 words"
    }
  }
}

internal data Packing { width: Width, order: Order }
  where order is not :pdp_endian or width % 16 == 0

// Whether the bytes are these words, packed. It says nothing of the bits that pad the last byte.
internal spec fn Packing.spells(self, bytes: [u8], words: [u64]) -> Bool {
  bytes.size == (words.size * @width + 7) / 8
    and every i, word in words { @has_word(bytes, i, word) }
}

// Whether any words that `a` is, and then any that `b` is, are what the two are once joined.
internal spec fn Packing.can_join(self, a: [u8], b: [u8]) -> Bool {
  every in_a: List<u64> {
    every in_b: List<u64> {
      if @spells(a, in_a) and @spells(b, in_b) { @spells(a + b, in_a + in_b) }
    }
  }
}

// Whether every bit that's set in the bytes belongs to one of the first `count` words.
internal spec fn Packing.is_clear_after(self, bytes: [u8], count: Int) -> Bool {
  every at in count * @width..8 * bytes.size { not @bit(bytes, at) }
}

internal spec fn Packing.has_word(self, bytes: [u8], index: Int, word: u64) -> Bool {
  word.bit_width() <= @width and every k in 0..@width {
    bit_in_order(word, @width, @order is :little_endian, k) == @bit(bytes, index * @width + k)
  }
}

// The kth bit of a word to be packed.
spec fn bit_in_order(word: u64, width: Int, is_little: Bool, k: Int) -> Bool {
  has_bit(word, if is_little { k } else { width - 1 - k })
}

spec fn Packing.bit(self, bytes: [u8], at: Int) -> Bool {
  bit_in_order(bytes.get(@byte_for(at / 8)) else 0, 8, @order is :little_endian, at % 8)
}

spec fn Packing.byte_for(self, at: Int) -> Int {
  if @order is not :pdp_endian { at } else if at % 2 == 0 { at + 1 } else { at - 1 }
}

internal spec fn all_fit(words: [u64], width: Int) -> Bool {
  every word in words { word.bit_width() <= width }
}

// The last byte is padded with zeros.
internal fn Packing.size_of(self, count: Size) -> Int { (count * @width + 7) / 8 }

// Whether this many words take just that many bytes, and either the caller said so or no other
// number of words does.
internal spec fn Packing.is_count(self, count: Int, size: Int, given: Size?) -> Bool {
  (count * @width + 7) / 8 == size
    and if given is some(wanted) {
      count == wanted
    } else {
      (count == 0 or ((count - 1) * @width + 7) / 8 < size)
        and ((count + 1) * @width + 7) / 8 > size
    }
}

// Whether bytes that are the size of `count` words have to be refused all the same.
internal spec fn Packing.is_cut(self, bytes: [u8], count: Int, given: Size?) -> Bool {
  given is none and not @is_clear_after(bytes, count)
}

// Returns how many words are in the bytes, and checks that against the caller's count.
internal fn Packing.count_in(self, packed: [u8], given: Size?) -> Size fails WrongSize {
  claim if succeeds {
    @is_count(result, packed.size, given) and not @is_cut(packed, result, given)
  }

  claim every count: Size {
    if @is_count(count, packed.size, given) {
      if @is_cut(packed, count, given) {
        fails :cut_inside_word(_)
      } else {
        succeeds and result == count
      }
    }
  }

  size = packed.size
  if given is some(count) {
    if @size_of(count) != size { fail :not_the_count(size, count) }
    return count
  }

  count = size * 8 / @width
  if @size_of(count) != size { fail :not_whole_words(size) }
  if count > 0 and @size_of(count - 1) == size { fail :needs_count(size) }

  // If those bits began another word, the next piece of the data would be misread from its start.
  if @has_bit_after(packed, count) { fail :cut_inside_word(size) }
  count
}

// Whether any bit that's left over in the last byte is set.
fn Packing.has_bit_after(self, packed: [u8], count: Size) -> Bool {
  proved require packed.size == (count * @width + 7) / 8
  claim result == not @is_clear_after(packed, count)

  used = count * @width % 8
  if used == 0 { return false }
  last = packed[packed.size - 1]
  proof ends_with_zeros(packed, @order is :little_endian, used)
  (if @order is :little_endian { last >> used } else { last <<% used }) != 0
}

// Whether words can't be added after this many bytes. Words that are whole bytes can follow
// anything, such as a header.
internal fn Packing.ends_inside_word(self, size: Size) -> Bool {
  @width % 8 != 0 and 8 * size % @width != 0
}

// Fills `words` with the batch that begins at word number `start`.
internal fn Packing.unpack(
  self,
  packed: [u8],
  start: Size,
  edit words: [u64],
  edit buffer: Buffer,
) {
  require start % batch_size == 0, words.size <= batch_size
  claim @spells(packed[@size_of(start)..@size_of(start + words.size)], words)

  bytes = packed[@size_of(start)..@size_of(start + words.size)]
  buffer[..bytes.size].copy_from(bytes)
  if @order is :pdp_endian { swap_pairs(edit buffer[..bytes.size]) }
  if @order is :little_endian {
    unpack_little(buffer, @width, edit words)
  } else {
    unpack_big(buffer, @width, edit words)
  }

  proof staged_words(self, bytes, buffer, words)
}

// Adds a batch to the output. Only the last one may be short, and each word has to fit the width.
internal fn Packing.pack(self, words: [u64], edit output: List<u8>, edit buffer: Buffer) {
  require words.size <= batch_size
  proved require all_fit(words, @width)
  claim (old output).is_prefix_of(output) and @spells(output[old output.size..], words)

  if @order is :little_endian {
    pack_little(words, @width, edit buffer)
  } else {
    pack_big(words, @width, edit buffer)
  }

  size = @size_of(words.size)
  spec staged = buffer
  if @order is :pdp_endian { swap_pairs(edit buffer[..size]) }
  proof staged_words(self, buffer[..size], staged, words)
  output.extend(buffer[..size])
}

simd fn swap_pairs(edit bytes: [u8]) {
  claim every at in 0..bytes.size / 2 * 2 {
    bytes[at] == (old bytes)[if at % 2 == 0 { at + 1 } else { at - 1 }]
  }

  for i in 0..bytes.size / 2 { bytes.store_be16(2 * i, bytes.load_le16(2 * i)) }
}

simd fn unpack_little(buffer: Buffer, width: Width, edit words: [u64]) {
  require words.size <= batch_size
  claim are_words_in(buffer, true, width, words)

  prove every at in 0..buffer_size - 8 { are_loads(buffer, at) } by { loads(buffer, at) }
  match width {
    16 => for i in 0..words.size { words[i] = buffer.load_le16(2 * i) }
    32 => for i in 0..words.size { words[i] = buffer.load_le32(4 * i) }
    64 => for i in 0..words.size { words[i] = buffer.load_le64(8 * i) }
    else => {
      mask = (u64(1) << width) - 1
      for i in 0..words.size {
        (at, skip) = ((i * width) >> 3, (i * width) & 7)
        ninth = u64(buffer[at + 8]) <<% 1 <<% (63 - skip)
        words[i] = ((buffer.load_le64(at) >> skip) | ninth) & mask
        prove is_word_at(buffer, true, i * width, width, words[i]) by {
          reads_little(buffer, at, skip, width)
        }
      }
    }
  }
}

simd fn unpack_big(buffer: Buffer, width: Width, edit words: [u64]) {
  require words.size <= batch_size
  claim are_words_in(buffer, false, width, words)

  prove every at in 0..buffer_size - 8 { are_loads(buffer, at) } by { loads(buffer, at) }
  match width {
    16 => for i in 0..words.size { words[i] = buffer.load_be16(2 * i) }
    32 => for i in 0..words.size { words[i] = buffer.load_be32(4 * i) }
    64 => for i in 0..words.size { words[i] = buffer.load_be64(8 * i) }
    else => for i in 0..words.size {
      (at, skip) = ((i * width) >> 3, (i * width) & 7)
      ninth = u64(buffer[at + 8]) >> (8 - skip)
      words[i] = ((buffer.load_be64(at) <<% skip) | ninth) >> (64 - width)
      prove is_word_at(buffer, false, i * width, width, words[i]) by {
        reads_big(buffer, at, skip, width)
      }
    }
  }
}

simd fn pack_little(words: [u64], width: Width, edit buffer: Buffer) {
  require words.size <= batch_size
  proved require all_fit(words, width)
  claim are_words_in(buffer, true, width, words)

  match width {
    16 => for i, word in words { buffer.store_le16(2 * i, u16.wrap(word)) }
    32 => for i, word in words { buffer.store_le32(4 * i, u32.wrap(word)) }
    64 => for i, word in words { buffer.store_le64(8 * i, word) }
    else => {
      var pending = u64(0), used = 0, at = 0
      for i, word in words {
        // The words so far are in the first `at` bytes, and then in `used` of the pending bits.
        invariant at >= 0 and 0 <= used < 64 and 8 * at + used == i * width
        invariant has_packed(buffer, true, width, words[..i], at, used, pending)

        spec (before, was_at, was_used, was_pending) = (buffer, at, used, pending)
        pending |= word <<% used
        used += width
        if used >= 64 {
          buffer.store_le64(at, pending)
          (at, used) = (at + 8, used - 64)
          pending = word >> (width - used)
        }

        proof packs_one_more(
          before,
          buffer,
          true,
          width,
          words[..i],
          word,
          was_at,
          was_used,
          was_pending,
        )
      }

      spec before = buffer
      buffer.store_le64(at, pending)
      proof packs_the_rest(before, buffer, true, width, words, at, used, pending)
    }
  }

  prove if width is 16 | 32 | 64 { are_aligned_in(buffer, true, width, words) }
  proof aligned_words(buffer, true, width, words)
}

simd fn pack_big(words: [u64], width: Width, edit buffer: Buffer) {
  require words.size <= batch_size
  proved require all_fit(words, width)
  claim are_words_in(buffer, false, width, words)

  match width {
    16 => for i, word in words { buffer.store_be16(2 * i, u16.wrap(word)) }
    32 => for i, word in words { buffer.store_be32(4 * i, u32.wrap(word)) }
    64 => for i, word in words { buffer.store_be64(8 * i, word) }
    else => {
      var pending = u64(0), used = 0, at = 0
      for i, word in words {
        // The words so far are in the first `at` bytes, and then in `used` of the pending bits.
        invariant at >= 0 and 0 <= used < 64 and 8 * at + used == i * width
        invariant has_packed(buffer, false, width, words[..i], at, used, pending)

        spec (before, was_at, was_used, was_pending) = (buffer, at, used, pending)
        at_top = word <<% (64 - width)
        pending |= at_top >> used
        used += width
        if used >= 64 {
          buffer.store_be64(at, pending)
          (at, used) = (at + 8, used - 64)
          pending = at_top <<% (width - used)
        }

        proof packs_one_more(
          before,
          buffer,
          false,
          width,
          words[..i],
          word,
          was_at,
          was_used,
          was_pending,
        )
      }

      spec before = buffer
      buffer.store_be64(at, pending)
      proof packs_the_rest(before, buffer, false, width, words, at, used, pending)
    }
  }

  prove if width is 16 | 32 | 64 { are_aligned_in(buffer, false, width, words) }
  proof aligned_words(buffer, false, width, words)
}
