// A checked description, with its words sorted into reserved patterns, zeros and other numbers.

import ./block { Block, Held, Neighbors, is_among, neighbors_of }
import ./description { BadDescription, Description, LeadingBit, Meaning }
import ./magnitude { Magnitude, product_has_width, products_in_order }
import ./packing { Packing, WrongSize, batch_size, buffer_size, all_fit, goes_on, joins_up }
import ./patch { Patch, Span, all_words, carve_all, covers, none_is_empty }
import ./pattern { misses_a_sign }
import ./reservation { Reservation, described_meaning, is_unlisted, reserve, takes_effect }
import ./scale { Scale }
import ./wiring { Parts, Wiring }

// What a word stands for.
pub data Value { negative: Bool, content: Content }
pub type Content = zero | number(Magnitude) | reserved(Meaning)

pub Value is Shown {
  fn text(self) -> Text {
    sign = if @negative { "-" } else { "" }
    match @content {
      :zero => "{sign}0"
      :number(magnitude) => "{sign}{magnitude}"
      :reserved(:infinity) => "{sign}infinity"
      :reserved(:not_a_number) => "NaN"
      :reserved(:named(name)) => name
    }
  }
}

// The word has a bit set above its layout's width.
pub data WordTooWide { word: u64 }

pub WordTooWide is Shown {
  fn text(self) -> Text { "0x{@word.hex(1)} has more bits than its layout" }
}

// Each word is in exactly one of the patches here.
pub type Layout {
  internal readonly wiring: Wiring,
  internal readonly scale: Scale,
  internal readonly packing: Packing,
  internal readonly reserved: List<Reservation>,
  internal readonly zeros: List<Patch>,
  internal readonly blocks: List<Block>,
}
  claim @packing.width == @wiring.width
  claim @scale.suits(@wiring)
  claim none_is_empty(@zeros) and every each in @reserved { not each.patch.is_empty() }
  claim every each in @reserved {
    if each.is_unlisted { each.meaning is :not_a_number }
  }
  // Each patch has only words of its own kind.
  claim every each in @reserved {
    every parts: Parts {
      if each.patch.has(parts) {
        @wiring.spells(parts)
          and @meaning_of(parts) == each.meaning
          and @reservation_of(parts)?.is_unlisted == each.is_unlisted
      }
    }
  }
  claim every parts: Parts {
    covers(@zeros, parts) == (@is_ordinary(parts) and @scale.significand(parts) == 0)
  }
  claim every block in @blocks {
    block.digit_bits == @scale.digit_bits and every parts: Parts {
      if block.patch.has(parts) { @is_ordinary(parts) and @scale.agrees_with(block, parts) }
    }
  }
  claim every block in @blocks { block.patch.keeps_minus_zero_apart(@wiring.coding) }
  // No number is left out of the blocks.
  claim every parts: Parts {
    if @is_ordinary(parts) and @scale.significand(parts) != 0 {
      any block in @blocks { block.patch.has(parts) }
    }
  }

// These two are none unless the parts are reserved.
spec fn Layout.reservation_of(self, parts: Parts) -> Reservation? {
  @reserved.first_where(each => each.patch.has(parts))
}

internal spec fn Layout.meaning_of(self, parts: Parts) -> Meaning? {
  @reservation_of(parts)?.meaning
}

internal spec fn Layout.is_unlisted(self, word: u64) -> Bool {
  @reservation_of(@wiring.split(word))?.is_unlisted == true
}

internal spec fn Layout.lists_as_nan(self, parts: Parts) -> Bool {
  @reservation_of(parts) is some(found) and found.meaning is :not_a_number and not found.is_unlisted
}

internal spec fn Layout.is_ordinary(self, parts: Parts) -> Bool {
  @wiring.spells(parts) and @meaning_of(parts) is none
}

// Whether these parts spell the number x.
internal spec fn Layout.holds(self, parts: Parts, x: Magnitude) -> Bool {
  @is_ordinary(parts) and x.is_product(@scale.significand(parts), @scale.unit_at(parts.rank))
}

// What a word means, in terms that don't depend on how the layout has sorted its numbers.
internal spec fn Layout.stands_for(self, word: u64, value: Value) -> Bool {
  parts = @wiring.split(word)
  @wiring.fits(word) and match value.content {
    :reserved(meaning) => value.negative == parts.negative and @meaning_of(parts) == meaning
    :zero => value.negative == @is_negative_zero(parts) and covers(@zeros, parts)
    :number(x) => value.negative == parts.negative and @holds(parts, x)
  }
}

internal spec fn Layout.is_number(self, word: u64, negative: Bool, x: Magnitude) -> Bool {
  @stands_for(word, Value { negative, content: :number(x) })
}

internal spec fn Layout.is_reserved_as(self, word: u64, negative: Bool, meaning: Meaning) -> Bool {
  @stands_for(word, Value { negative, content: :reserved(meaning) })
}

// These three say whether any word stands for a value.
internal spec fn Layout.has_number(self, negative: Bool, x: Magnitude) -> Bool {
  any parts: Parts { parts.negative == negative and @holds(parts, x) }
}

internal spec fn Layout.has_zero(self, negative: Bool) -> Bool {
  any parts: Parts {
    covers(@zeros, parts) and @is_negative_zero(parts) == negative
  }
}

// `is_unlisted` is about the word that's being converted. An unlisted sign bit only counts for
// another.
internal spec fn Layout.reserves(
  self,
  negative: Bool,
  meaning: Meaning,
  is_unlisted: Bool,
) -> Bool {
  any parts: Parts {
    parts.negative == negative
      and @reservation_of(parts) is some(found)
      and found.meaning == meaning
      and (is_unlisted or not found.is_unlisted)
  }
}

// Whether all that `held` says is true of one of the layout's numbers of this sign.
internal spec fn Layout.gives(self, negative: Bool, held: Held) -> Bool {
  is_among(held, negative, @blocks) and @holds(held.parts, held.magnitude)
}

pub fn Layout.new(description: Description) -> Layout fails BadDescription {
  // The reserved words are just those that the description gives, with the meanings that it gives.
  claim if succeeds {
    every parts: Parts {
      if result.wiring.spells(parts) {
        result.meaning_of(parts) == described_meaning(description, result.wiring, parts)
          and (result.reservation_of(parts)?.is_unlisted == true)
            == is_unlisted(description, result.wiring, parts)
      }
    }
  }

  // No pattern is ignored.
  claim if succeeds {
    every each in description.reserved { takes_effect(each, description, result.wiring) }
  }

  // Nor is half of one.
  claim if succeeds {
    every each in description.reserved { not misses_a_sign(each.pattern, result.wiring) }
  }

  claim if succeeds { result.packing.order == description.order }

  wiring = Wiring.new(description.fields, description.negatives)
  scale = Scale.new(description, wiring)
  if description.order is :pdp_endian and wiring.width % 16 != 0 { fail :odd_pdp_width }

  var free = all_words(wiring)
  reserved = reserve(edit free, description, wiring)

  zeros = take_zeros(edit free, wiring, scale)

  // Zero is what a number that's too small becomes.
  if zeros.is_empty() { fail :no_zero }

  blocks = blocks_of(free, wiring, scale)
  packing = Packing { width: wiring.width, order: description.order }
  Layout { wiring, scale, packing, reserved, zeros, blocks }
}

// How many bits a word has.
pub fn Layout.width(self) -> Int { @wiring.width }

pub fn Layout.read(self, word: u64) -> Value fails WordTooWide {
  // Every word of the right width has just one value, and this is it.
  claim never panics
  claim fails == not @wiring.fits(word)
  claim if succeeds { @stands_for(word, result) }
  claim every value: Value {
    if @stands_for(word, value) { succeeds and result == value }
  }

  @check_width(word)
  @value_of(word)
}

internal fn Layout.value_of(self, word: u64) -> Value {
  claim never panics
  claim if @wiring.fits(word) { @stands_for(word, result) }
  claim every value: Value {
    if @stands_for(word, value) { result == value }
  }

  parts = @wiring.split(word)
  match @classify(parts) {
    :reserved(index) => Value {
      negative: parts.negative,
      content: :reserved(@reserved[index].meaning),
    }
    :zero => Value { negative: @is_negative_zero(parts), content: :zero }
    :number(magnitude) => Value { negative: parts.negative, content: :number(magnitude) }
  }
}

// How many bytes this many words take.
pub fn Layout.packed_size(self, count: Size) -> Int { @packing.size_of(count) }

pub fn Layout.pack(self, words: [u64]) -> List<u8> fails WordTooWide {
  claim fails == not all_fit(words, @wiring.width)
  claim if succeeds { @packing.spells(result, words) }

  for word in words { @check_width(word) }

  var packed = List<u8>(), buffer = [u8(0); buffer_size]
  for start in 0..words.size by batch_size {
    invariant start % batch_size == 0 and @packing.spells(packed, words[..min(start, words.size)])

    end = min(start + batch_size, words.size)
    spec before = packed
    @packing.pack(words[start..end], edit packed, edit buffer)
    proof joins_up(@packing, before, words[..start], packed[before.size..], words[start..end])
  }

  packed
}

// The count is only needed if the last byte's padding isn't zeros, or could hold a word.
pub fn Layout.unpack(self, packed: [u8], count: Size? = none) -> List<u64> fails WrongSize {
  claim if succeeds {
    @packing.spells(packed, result) and (count is none or count == result.size)
  }

  // With no count, no set bit is dropped as padding.
  claim if succeeds and count is none { @packing.is_clear_after(packed, result.size) }
  claim every n: Size {
    if @packing.is_count(n, packed.size, count) {
      if @packing.is_cut(packed, n, count) { fails :cut_inside_word(_) } else { succeeds }
    }
  }

  var words = List.filled(@packing.count_in(packed, count), u64(0))
  var buffer = [u8(0); buffer_size]
  for start in 0..words.size by batch_size {
    end = min(start + batch_size, words.size)
    spec done = words[..start]
    @packing.unpack(packed, start, edit words[start..end], edit buffer)
    proof goes_on(@packing, packed, done, words[start..end])
  }

  words
}

internal fn Layout.check_width(self, word: u64) fails WordTooWide {
  if word.bit_width() > @wiring.width { fail WordTooWide { word } }
}

// A reserved word has its position in the layout's `reserved`.
internal type Class = reserved(Size) | zero | number(Magnitude)

internal fn Layout.classify(self, parts: Parts) -> Class {
  proved require @wiring.spells(parts)
  claim never panics
  claim match result {
    :reserved(index) => index < @reserved.size
      and @reserved[index].patch.has(parts)
      and @meaning_of(parts) == @reserved[index].meaning
    :zero => covers(@zeros, parts)
    :number(x) => @holds(parts, x) and not covers(@zeros, parts)
  }

  claim every x: Magnitude {
    if @holds(parts, x) { result == :number(x) }
  } by {
    (significand, unit) = (@scale.significand(parts), @scale.unit_at(parts.rank))
    product_has_width(x, significand, unit)
    if result is :number(y) {
      products_in_order(x, significand, unit, y, significand, unit)
    }
  }

  if @reserved.find_where(each => each.patch.has(parts)) is some(index) { return :reserved(index) }
  if @zeros.any(patch => patch.has(parts)) { return :zero }

  block = @blocks.first_where(each => each.patch.has(parts)) else panic("every word is in a patch")
  prove @wiring.spells(block.patch.first()) and @scale.agrees_with(block, parts)
  :number(Magnitude.of(u64(parts.fraction) + block.hidden, block.unit_at(parts.rank)))
}

internal fn Layout.neighbors(self, negative: Bool, x: Magnitude) -> Neighbors {
  // The layout holds both neighbors, and nothing between them.
  claim if result.below is some(low) { low.magnitude <= x and @gives(negative, low) }
  claim if result.above is some(high) { high.magnitude >= x and @gives(negative, high) }
  claim every y: Magnitude {
    if @has_number(negative, y) { result.exclude(x, y) }
  }

  neighbors_of(x, negative, @blocks)
}

// The layout's numbers are just those of its blocks.
internal proof fn numbers_are_in_blocks(layout: Layout, negative: Bool) {
  claim every x: Magnitude {
    if layout.has_number(negative, x) {
      any block in layout.blocks { block.patch.negative == negative and block.has_number(x) }
    }
  }

  claim every block in layout.blocks {
    every x: Magnitude {
      if block.has_number(x) { layout.has_number(block.patch.negative, x) }
    }
  }
}

// Two's complement has only one zero, though an unnormalized one may have its sign bit set.
internal fn Layout.is_negative_zero(self, zero: Parts) -> Bool {
  zero.negative and not @wiring.negatives.is_twos_complement
}

fn take_zeros(edit free: List<Patch>, wiring: Wiring, scale: Scale) -> List<Patch> {
  proved require scale.suits(wiring) and none_is_empty(free)
  proved require every parts: Parts {
    if covers(free, parts) { wiring.spells(parts) }
  }

  claim none_is_empty(free) and none_is_empty(result)
  claim every parts: Parts {
    covers(result, parts) == (covers(old free, parts) and scale.significand(parts) == 0)
      and covers(free, parts) == (covers(old free, parts) and scale.significand(parts) != 0)
  }

  carve_all(edit free, all_words(wiring).map(words => zeros_in(words, scale.leading_bit)))
}

fn zeros_in(words: Patch, leading_bit: LeadingBit) -> Patch {
  match leading_bit {
    :stored => Patch { ..words, fractions: Span.only(0) }
    :hidden_with_zero_exponent => Patch { ..words, ranks: Span.only(0) }
    :hidden_with_subnormals | :hidden_with_zero_word => Patch {
      ..words,
      ranks: Span.only(0),
      fractions: Span.only(0),
    }
  }
}

fn blocks_of(take numbers: List<Patch>, wiring: Wiring, scale: Scale) -> List<Block> {
  proved require scale.suits(wiring) and none_is_empty(numbers)
  proved require every parts: Parts {
    if covers(numbers, parts) { wiring.spells(parts) and scale.significand(parts) != 0 }
  }

  claim every parts: Parts {
    result.any(block => block.patch.has(parts)) == covers(numbers, parts)
  }

  claim every block in result {
    block.digit_bits == scale.digit_bits and every parts: Parts {
      if block.patch.has(parts) { scale.agrees_with(block, parts) }
    }
  }

  claim every block in result { block.patch.keeps_minus_zero_apart(wiring.coding) }

  var normals = numbers, subnormals = List<Patch>()
  if scale.leading_bit is :hidden_with_subnormals {
    subnormals = take_rank(edit normals, 0, wiring)
  }

  with_minus_zero = take_rank(edit normals, wiring.coding.minus_zero(), wiring)

  prove every patch in normals { covers(normals, patch.first()) }
  prove every patch in normals {
    covers(normals, Parts { ..patch.first(), rank: patch.ranks.last })
  }

  prove every patch in normals { patch.ranks.last < wiring.coding.minus_zero() }
  prove every patch in subnormals { covers(subnormals, patch.first()) }
  prove every patch in with_minus_zero { covers(with_minus_zero, patch.first()) }
  (subnormals + normals + with_minus_zero).map(patch => scale.block(patch))
}

fn take_rank(edit free: List<Patch>, rank: Int, wiring: Wiring) -> List<Patch> {
  proved require none_is_empty(free)
  proved require every parts: Parts {
    if covers(free, parts) { wiring.spells(parts) }
  }

  claim none_is_empty(free) and none_is_empty(result)
  claim every patch in result { patch.ranks == Span.only(rank) }
  claim every parts: Parts {
    covers(result, parts) == (covers(old free, parts) and parts.rank == rank)
      and covers(free, parts) == (covers(old free, parts) and parts.rank != rank)
  }

  wanted = all_words(wiring).map(words => Patch { ..words, ranks: Span.only(rank) })
  taken = carve_all(edit free, wanted)
  prove every patch in taken {
    covers(taken, patch.first())
      and covers(taken, Parts { ..patch.first(), rank: patch.ranks.last })
  }

  taken
}
