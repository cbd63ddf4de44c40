// A checked description, with its words sorted into reserved patterns, zeros and other numbers.

import ./block { Block }
import ./description {
  BadDescription, Description, LeadingBit, Meaning, Pattern, Range, max_exponent_width,
}
import ./magnitude { Magnitude }
import ./packing { Packing, WrongSize, batch_size, buffer_size }
import ./patch { Patch, Span, carve_all, covers, none_is_empty }
import ./wiring { Parts, Wiring }

// What a word stands for.
pub data Value { negative: Bool, content: Content }
pub type Content = zero | number(Magnitude) | reserved(Meaning)

pub Value is Shown {
  fn text(self) -> Text {
    sign = if @negative { "-" } else { "" }
    match @content {
      :zero => "{sign}0"
      :number(magnitude) => "{sign}{magnitude}"
      :reserved(:infinity) => "{sign}infinity"
      :reserved(:not_a_number) => "NaN"
      :reserved(:named(name)) => name
    }
  }
}

// The word has a bit set above its layout's width.
pub data WordTooWide { word: u64 }

pub WordTooWide is Shown {
  fn text(self) -> Text { "0x{@word.hex(1)} has more bits than its layout" }
}

internal data Reservation { patch: Patch, meaning: Meaning }

// Each word is in exactly one of the patches here.
pub type Layout {
  internal readonly wiring: Wiring,
  internal readonly scale: Scale,
  internal readonly packing: Packing,
  internal readonly reserved: List<Reservation>,
  internal readonly zeros: List<Patch>,
  internal readonly blocks: List<Block>,
}
  claim @packing.width == @wiring.width
  claim @scale.suits(@wiring)
  claim none_is_empty(@zeros) and every each in @reserved { not each.patch.is_empty() }
  // Each patch has only words of its own kind.
  claim every each in @reserved {
    every parts: Parts {
      if each.patch.has(parts) { @wiring.spells(parts) and @meaning_of(parts) == each.meaning }
    }
  }
  claim every parts: Parts {
    covers(@zeros, parts) == (@is_ordinary(parts) and @scale.significand(parts) == 0)
  }
  claim every block in @blocks {
    block.digit_bits == @scale.digit_bits and every parts: Parts {
      if block.patch.has(parts) { @is_ordinary(parts) and @scale.agrees_with(block, parts) }
    }
  }
  // No number is left out of the blocks.
  claim every parts: Parts {
    if @is_ordinary(parts) and @scale.significand(parts) != 0 {
      any block in @blocks { block.patch.has(parts) }
    }
  }

// This is none unless the parts are reserved.
internal spec fn Layout.meaning_of(self, parts: Parts) -> Meaning? {
  @reserved.first_where(each => each.patch.has(parts))?.meaning
}

internal spec fn Layout.is_ordinary(self, parts: Parts) -> Bool {
  @wiring.spells(parts) and @meaning_of(parts) is none
}

// What the description says that some parts are reserved for, if anything.
spec fn described_meaning(description: Description, wiring: Wiring, parts: Parts) -> Meaning? {
  listed = description.reserved.first_where(each => matches(each.pattern, wiring, parts))
  if listed is some(first) { return first.meaning }
  is_lone_sign = parts == Parts { negative: true, exponent: 0, fraction: 0 }
  if is_lone_sign and wiring.negatives is :twos_complement { :not_a_number } else { none }
}

spec fn matches(pattern: Pattern, wiring: Wiring, parts: Parts) -> Bool {
  match pattern {
    :word(word) => wiring.split(word) == parts
    :fields(fields) => fields.sign != (if parts.negative { :positive } else { :negative })
      and is_in(fields.exponent, parts.exponent)
      and is_in(fields.fraction, parts.fraction)
  }
}

spec fn is_in(range: Range, n: Int) -> Bool {
  match range {
    :all => true
    :only(wanted) => n == wanted
    :between(low, high) => low <= n <= high
  }
}

pub fn Layout.new(description: Description) -> Layout fails BadDescription {
  // The reserved words are just those that the description gives, with the meanings that it gives.
  claim if succeeds {
    every parts: Parts {
      if result.wiring.spells(parts) {
        result.meaning_of(parts) == described_meaning(description, result.wiring, parts)
      }
    }
  }

  wiring = Wiring.new(description.fields, description.negatives)
  scale = Scale.new(description, wiring)
  if description.order is :pdp_endian and wiring.width % 16 != 0 { fail :odd_pdp_width }

  var free = all_words(wiring)
  reserved = reserve(edit free, description, wiring)

  zeros = take_zeros(edit free, wiring, scale)

  // Zero is what a number that's too small becomes.
  if zeros.is_empty() { fail :no_zero }

  blocks = blocks_of(free, wiring, scale)
  packing = Packing { width: wiring.width, order: description.order }
  Layout { wiring, scale, packing, reserved, zeros, blocks }
}

// How many bits a word has.
pub fn Layout.width(self) -> Int { @wiring.width }

pub fn Layout.read(self, word: u64) -> Value fails WordTooWide {
  @check_width(word)
  parts = @wiring.split(word)
  match @classify(parts) {
    :reserved(index) => Value {
      negative: parts.negative,
      content: :reserved(@reserved[index].meaning),
    }
    :zero => Value { negative: @is_negative_zero(parts), content: :zero }
    :number(magnitude) => Value { negative: parts.negative, content: :number(magnitude) }
  }
}

// How many bytes this many words take.
pub fn Layout.packed_size(self, count: Size) -> Int { @packing.size_of(count) }

pub fn Layout.pack(self, words: [u64]) -> List<u8> fails WordTooWide {
  for word in words { @check_width(word) }

  var packed = List<u8>(), buffer = [u8(0); buffer_size]
  for batch in words.chunks(batch_size) { @packing.pack(batch, edit packed, edit buffer) }
  packed
}

// The count is only needed if a word is so narrow that the last byte's padding could hold one.
pub fn Layout.unpack(self, packed: [u8], count: Size? = none) -> List<u64> fails WrongSize {
  var words = List.filled(@packing.count_in(packed.size, count), u64(0))
  var buffer = [u8(0); buffer_size]
  for start in 0..words.size by batch_size {
    end = min(start + batch_size, words.size)
    @packing.unpack(packed, start, edit words[start..end], edit buffer)
  }

  words
}

internal fn Layout.check_width(self, word: u64) fails WordTooWide {
  if word.bit_width() > @wiring.width { fail WordTooWide { word } }
}

// A reserved word has its position in the layout's `reserved`.
internal type Class = reserved(Size) | zero | number(Magnitude)

internal fn Layout.classify(self, parts: Parts) -> Class {
  if @reserved.find_where(each => each.patch.has(parts)) is some(index) { return :reserved(index) }
  if @zeros.any(patch => patch.has(parts)) { return :zero }

  block = @blocks.first_where(each => each.patch.has(parts)) else panic("every word is in a patch")
  :number(Magnitude.of(u64(parts.fraction) + block.hidden, block.unit_at(parts.exponent)))
}

// Two's complement has only one zero, though an unnormalized one may have its sign bit set.
internal fn Layout.is_negative_zero(self, zero: Parts) -> Bool {
  zero.negative and not @wiring.negatives.is_twos_complement
}

// Returns a patch for each sign that the layout has.
fn all_words(wiring: Wiring) -> List<Patch> {
  claim none_is_empty(result)
  claim every parts: Parts { covers(result, parts) == wiring.spells(parts) }

  exponents = Span { first: 0, last: wiring.exponent_mask() }
  positives = Patch {
    negative: false,
    exponents,
    fractions: Span { first: 0, last: wiring.fraction_mask() },
  }

  if wiring.sign_bit == 0 { return [positives] }

  offset = Int(wiring.negatives is :twos_complement_fraction)
  fractions = Span { first: offset, last: wiring.fraction_mask() + offset }
  [positives, Patch { negative: true, exponents, fractions }]
}

// Takes the reserved words out of `free`, in the order that the description gives them.
fn reserve(edit free: List<Patch>, description: Description, wiring: Wiring) -> List<Reservation>
    fails BadDescription {
  proved require none_is_empty(free)
  proved require every parts: Parts { covers(free, parts) == wiring.spells(parts) }
  claim if succeeds {
    none_is_empty(free) and every each in result { not each.patch.is_empty() }
  }

  claim if succeeds {
    every parts: Parts {
      is_listed = described_meaning(description, wiring, parts) is not none
      covers(free, parts) == (wiring.spells(parts) and not is_listed)
        and result.any(each => each.patch.has(parts)) == (wiring.spells(parts) and is_listed)
    }
  }

  claim if succeeds {
    every each in result {
      every parts: Parts {
        if each.patch.has(parts) {
          described_meaning(description, wiring, parts) == each.meaning
        }
      }
    }
  }

  var reservations = List<Reservation>()
  for index, reserved in description.reserved {
    invariant none_is_empty(free) and every each in reservations { not each.patch.is_empty() }
    invariant every parts: Parts {
      is_listed = description.reserved[..index].any(each => matches(each.pattern, wiring, parts))
      covers(free, parts) == (wiring.spells(parts) and not is_listed)
        and reservations.any(each => each.patch.has(parts)) == (wiring.spells(parts) and is_listed)
    }

    invariant every each in reservations {
      every parts: Parts {
        if each.patch.has(parts) {
          described_meaning(description, wiring, parts) == each.meaning
        }
      }
    }

    patches = patches_of(reserved.pattern, wiring) else fail :impossible_pattern(index)
    reservations.append(reserve_as(reserved.meaning, edit free, patches))
  }

  // A sign bit alone is its own two's complement, so it's the negative of no number.
  if wiring.negatives is :twos_complement {
    lone_sign = wiring.split(wiring.sign_bit)
    prove lone_sign == Parts { negative: true, exponent: 0, fraction: 0 }
    reservations.append(reserve_as(:not_a_number, edit free, [Patch.only(lone_sign)]))
  }

  reservations
}

fn reserve_as(meaning: Meaning, edit free: List<Patch>, wanted: [Patch]) -> List<Reservation> {
  proved require none_is_empty(free)
  claim none_is_empty(free)
  claim every each in result { each.meaning == meaning and not each.patch.is_empty() }
  claim every parts: Parts {
    covers(free, parts) == (covers(old free, parts) and not covers(wanted, parts))
      and result.any(each => each.patch.has(parts))
        == (covers(old free, parts) and covers(wanted, parts))
  }

  carve_all(edit free, wanted).map(patch => Reservation { patch, meaning })
}

// Returns none for a pattern that's surely a mistake, since the words that it was meant to reserve
// would otherwise pass for numbers.
fn patches_of(pattern: Pattern, wiring: Wiring) -> List<Patch>? {
  claim if result is some(patches) {
    every parts: Parts {
      if wiring.spells(parts) { covers(patches, parts) == matches(pattern, wiring, parts) }
    }
  }

  match pattern {
    :word(word) => {
      parts = wiring.split(word)
      if wiring.join(parts) == word { [Patch.only(parts)] } else { none }
    }
    :fields(fields) => {
      signs = all_words(wiring)
        .filter(words => fields.sign is :either or words.negative == (fields.sign is :negative))
      largest_fraction = try signs.map(words => words.fractions.last).max()
      exponents = try span_of(fields.exponent, wiring.exponent_mask())
      fractions = try span_of(fields.fraction, largest_fraction)
      patches = signs
        .map(words => Patch { ..words, exponents, fractions: fractions.overlap(words.fractions) })
        .filter(patch => not patch.fractions.is_empty())
      if patches.is_empty() { none } else { patches }
    }
  }
}

fn span_of(range: Range, largest: Int) -> Span? {
  (first, last) = match range {
    :all => (0, largest)
    :only(n) => (n, n)
    :between(low, high) => (low, high)
  }

  if 0 <= first <= last <= largest { Span { first, last } } else { none }
}

fn take_zeros(edit free: List<Patch>, wiring: Wiring, scale: Scale) -> List<Patch> {
  proved require scale.suits(wiring) and none_is_empty(free)
  proved require every parts: Parts {
    if covers(free, parts) { wiring.spells(parts) }
  }

  claim none_is_empty(free) and none_is_empty(result)
  claim every parts: Parts {
    covers(result, parts) == (covers(old free, parts) and scale.significand(parts) == 0)
      and covers(free, parts) == (covers(old free, parts) and scale.significand(parts) != 0)
  }

  carve_all(edit free, all_words(wiring).map(words => zeros_in(words, scale.leading_bit)))
}

fn zeros_in(words: Patch, leading_bit: LeadingBit) -> Patch {
  match leading_bit {
    :stored => Patch { ..words, fractions: Span.only(0) }
    :hidden_with_zero_exponent => Patch { ..words, exponents: Span.only(0) }
    :hidden_with_subnormals | :hidden_with_zero_word => Patch {
      ..words,
      exponents: Span.only(0),
      fractions: Span.only(0),
    }
  }
}

fn blocks_of(take numbers: List<Patch>, wiring: Wiring, scale: Scale) -> List<Block> {
  proved require scale.suits(wiring) and none_is_empty(numbers)
  proved require every parts: Parts {
    if covers(numbers, parts) { wiring.spells(parts) and scale.significand(parts) != 0 }
  }

  claim every parts: Parts {
    result.any(block => block.patch.has(parts)) == covers(numbers, parts)
  }

  claim every block in result {
    block.digit_bits == scale.digit_bits and every parts: Parts {
      if block.patch.has(parts) { scale.agrees_with(block, parts) }
    }
  }

  var normals = numbers, subnormals = List<Patch>()
  if scale.leading_bit is :hidden_with_subnormals {
    lowest = all_words(wiring).map(words => Patch { ..words, exponents: Span.only(0) })
    subnormals = carve_all(edit normals, lowest)
  }

  prove every patch in normals { covers(normals, patch.first()) }
  prove every patch in subnormals {
    covers(subnormals, patch.first())
      and covers(subnormals, Parts { ..patch.first(), exponent: patch.exponents.last })
  }

  (subnormals + normals).map(patch => scale.block(patch))
}

// How a layout's exponents and fractions turn into numbers.
internal data Scale {
  leading_bit: LeadingBit,
  // The significand's width, with any hidden bit.
  precision: Int,
  digit_bits: Int,
  // With an exponent of 0, and apart from subnormals, the significand's last bit is worth 2^unit.
  unit: Int,
}

internal spec fn Scale.suits(self, wiring: Wiring) -> Bool {
  @precision == wiring.fraction_width + Int(@leading_bit is not :stored)
    and 1 <= @digit_bits <= min(@precision, 62)
    and (@leading_bit is :stored or @digit_bits == 1)
    and -(1 << 55) <= @unit <= 1 << 55
}

// A word that isn't reserved stands for its significand × 2^unit_at(its exponent).
internal spec fn Scale.significand(self, parts: Parts) -> Int {
  with_hidden_bit = parts.fraction + (1 << max(@precision - 1, 0))
  match @leading_bit {
    :stored => parts.fraction
    _ if parts.exponent != 0 => with_hidden_bit
    :hidden_with_subnormals => parts.fraction
    :hidden_with_zero_exponent => 0
    :hidden_with_zero_word => if parts.fraction == 0 { 0 } else { with_hidden_bit }
  }
}

internal spec fn Scale.unit_at(self, exponent: Int) -> Int {
  counted = if @leading_bit is :hidden_with_subnormals { max(exponent, 1) } else { exponent }
  @unit + counted * @digit_bits
}

internal spec fn Scale.agrees_with(self, block: Block, parts: Parts) -> Bool {
  @significand(parts) == parts.fraction + block.hidden
    and @unit_at(parts.exponent) == block.exact_unit(parts.exponent)
}

fn Scale.new(description: Description, wiring: Wiring) -> Scale fails BadDescription {
  claim if succeeds { result.suits(wiring) }

  Description { base, bias, whole_bits, leading_bit, .. } = description
  if base < 2 or not base.is_power_of_two() { fail :base_not_power_of_two }
  if leading_bit is not :stored and base != 2 { fail :hidden_bit_needs_base_two }
  if not -(1 << max_exponent_width) <= bias <= 1 << max_exponent_width { fail :bias_out_of_range }

  digit_bits = base.trailing_zeros()
  precision = wiring.fraction_width + Int(leading_bit is not :stored)
  if precision < digit_bits { fail :fraction_narrower_than_digit }
  if not 0 <= whole_bits <= precision { fail :point_outside_significand }
  Scale { leading_bit, precision, digit_bits, unit: whole_bits - precision - bias * digit_bits }
}

fn Scale.block(self, patch: Patch) -> Block {
  // The patch has no zero, and doesn't mix subnormals with other numbers.
  proved require 1 <= @precision <= 64 and not patch.is_empty() and patch.exponents.first >= 0
  proved require @significand(patch.first()) != 0 and patch.fractions.first >= 0
  proved require if @leading_bit is :hidden_with_subnormals and patch.exponents.first == 0 {
    patch.exponents.last == 0
  }

  claim result.patch == patch and result.digit_bits == @digit_bits
  claim every parts: Parts {
    if patch.has(parts) { @agrees_with(result, parts) }
  }

  is_subnormal = @leading_bit is :hidden_with_subnormals and patch.exponents.first == 0
  exponent = if is_subnormal { 1 } else { patch.exponents.first }
  hidden = if is_subnormal or @leading_bit is :stored { 0 } else { u64(1) << (@precision - 1) }
  Block { patch, hidden, first_unit: @unit + exponent * @digit_bits, digit_bits: @digit_bits }
}
