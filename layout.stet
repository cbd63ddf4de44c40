// A checked description, with its words sorted into reserved patterns, zeros and other numbers.

import ./block { Block }
import ./description {
  BadDescription, Description, LeadingBit, Meaning, Pattern, Range, max_exponent_width,
}
import ./magnitude { Magnitude }
import ./packing { Packing, WrongSize, batch_size, buffer_size }
import ./patch { Patch, Span, carve }
import ./wiring { Parts, Wiring }

// What a word stands for.
pub data Value { negative: Bool, content: Content }
pub type Content = zero | number(Magnitude) | reserved(Meaning)

pub Value is Shown {
  fn text(self) -> Text {
    sign = if @negative { "-" } else { "" }
    match @content {
      :zero => "{sign}0"
      :number(magnitude) => "{sign}{magnitude}"
      :reserved(:infinity) => "{sign}infinity"
      :reserved(:not_a_number) => "NaN"
      :reserved(:named(name)) => name
    }
  }
}

// The word has a bit set above its layout's width.
pub data WordTooWide { word: u64 }

pub WordTooWide is Shown {
  fn text(self) -> Text { "0x{@word.hex(1)} has more bits than its layout" }
}

internal data Reservation { patch: Patch, meaning: Meaning }

// Each word is in exactly one of the patches here.
pub type Layout {
  internal readonly wiring: Wiring,
  internal readonly scale: Scale,
  internal readonly packing: Packing,
  internal readonly reserved: List<Reservation>,
  internal readonly zeros: List<Patch>,
  internal readonly blocks: List<Block>,
}

pub fn Layout.new(description: Description) -> Layout fails BadDescription {
  wiring = Wiring.new(description.fields, description.negatives)
  scale = Scale.new(description, wiring)
  if description.order is :pdp_endian and wiring.width % 16 != 0 { fail :odd_pdp_width }

  var free = all_words(wiring)
  reserved = reserve(edit free, description, wiring)

  var zeros = List<Patch>()
  for patch in all_words(wiring) {
    zeros.append(carve(edit free, zeros_in(patch, scale.leading_bit)))
  }

  // Zero is what a number that's too small becomes.
  if zeros.is_empty() { fail :no_zero }

  var blocks = List<Block>()
  if scale.leading_bit is :hidden_with_subnormals {
    for patch in all_words(wiring) {
      subnormals = carve(edit free, Patch { ..patch, exponents: Span.only(0) })
      blocks.append(subnormals.map(piece => scale.block(piece)))
    }
  }

  blocks.append(free.map(piece => scale.block(piece)))
  packing = Packing { width: wiring.width, order: description.order }
  Layout { wiring, scale, packing, reserved, zeros, blocks }
}

// How many bits a word has.
pub fn Layout.width(self) -> Int { @wiring.width }

pub fn Layout.read(self, word: u64) -> Value fails WordTooWide {
  @check_width(word)
  parts = @wiring.split(word)
  match @classify(parts) {
    :reserved(index) => Value {
      negative: parts.negative,
      content: :reserved(@reserved[index].meaning),
    }
    :zero => Value { negative: @is_negative_zero(parts), content: :zero }
    :number(magnitude) => Value { negative: parts.negative, content: :number(magnitude) }
  }
}

// How many bytes this many words take.
pub fn Layout.packed_size(self, count: Size) -> Int { @packing.size_of(count) }

pub fn Layout.pack(self, words: [u64]) -> List<u8> fails WordTooWide {
  for word in words { @check_width(word) }

  var packed = List<u8>(), buffer = [u8(0); buffer_size]
  for batch in words.chunks(batch_size) { @packing.pack(batch, edit packed, edit buffer) }
  packed
}

// The count is only needed if a word is so narrow that the last byte's padding could hold one.
pub fn Layout.unpack(self, packed: [u8], count: Size? = none) -> List<u64> fails WrongSize {
  var words = List.filled(@packing.count_in(packed.size, count), u64(0))
  var buffer = [u8(0); buffer_size]
  for start in 0..words.size by batch_size {
    end = min(start + batch_size, words.size)
    @packing.unpack(packed, start, edit words[start..end], edit buffer)
  }

  words
}

internal fn Layout.check_width(self, word: u64) fails WordTooWide {
  if word.bit_width() > @wiring.width { fail WordTooWide { word } }
}

// A reserved word has its position in the layout's `reserved`.
internal type Class = reserved(Size) | zero | number(Magnitude)

internal fn Layout.classify(self, parts: Parts) -> Class {
  if @reserved.find_where(each => each.patch.has(parts)) is some(index) { return :reserved(index) }
  if @zeros.any(patch => patch.has(parts)) { return :zero }

  block = @blocks.first_where(each => each.patch.has(parts)) else panic("every word is in a patch")
  :number(Magnitude.of(u64(parts.fraction) + block.hidden, block.unit_at(parts.exponent)))
}

// Two's complement has only one zero, though an unnormalized one may have its sign bit set.
internal fn Layout.is_negative_zero(self, zero: Parts) -> Bool {
  zero.negative and not @wiring.negatives.is_twos_complement
}

// Returns a patch for each sign that the layout has.
fn all_words(wiring: Wiring) -> List<Patch> {
  exponents = Span { first: 0, last: wiring.exponent_mask() }
  positives = Patch {
    negative: false,
    exponents,
    fractions: Span { first: 0, last: wiring.fraction_mask() },
  }

  if wiring.sign_bit == 0 { return [positives] }

  offset = Int(wiring.negatives is :twos_complement_fraction)
  fractions = Span { first: offset, last: wiring.fraction_mask() + offset }
  [positives, Patch { negative: true, exponents, fractions }]
}

// Takes the reserved words out of `free`, in the order that the description gives them.
fn reserve(edit free: List<Patch>, description: Description, wiring: Wiring) -> List<Reservation>
    fails BadDescription {
  var reservations = List<Reservation>()
  for index, reserved in description.reserved {
    patches = patches_of(reserved.pattern, wiring) else fail :impossible_pattern(index)
    for patch in patches {
      for piece in carve(edit free, patch) {
        reservations.push(Reservation { patch: piece, meaning: reserved.meaning })
      }
    }
  }

  // A sign bit alone is its own two's complement, so it's the negative of no number.
  if wiring.negatives is :twos_complement {
    for piece in carve(edit free, Patch.only(wiring.split(wiring.sign_bit))) {
      reservations.push(Reservation { patch: piece, meaning: :not_a_number })
    }
  }

  reservations
}

// Returns none for a pattern that's surely a mistake, since the words that it was meant to reserve
// would otherwise pass for numbers.
fn patches_of(pattern: Pattern, wiring: Wiring) -> List<Patch>? {
  match pattern {
    :word(word) => {
      parts = wiring.split(word)
      if wiring.join(parts) == word { [Patch.only(parts)] } else { none }
    }
    :fields(fields) => {
      signs = all_words(wiring)
        .filter(words => fields.sign is :either or words.negative == (fields.sign is :negative))
      largest_fraction = try signs.map(words => words.fractions.last).max()
      exponents = try span_of(fields.exponent, wiring.exponent_mask())
      fractions = try span_of(fields.fraction, largest_fraction)
      patches = signs
        .map(words => Patch { ..words, exponents, fractions: fractions.overlap(words.fractions) })
        .filter(patch => not patch.fractions.is_empty())
      if patches.is_empty() { none } else { patches }
    }
  }
}

fn span_of(range: Range, largest: Int) -> Span? {
  (first, last) = match range {
    :all => (0, largest)
    :only(n) => (n, n)
    :between(low, high) => (low, high)
  }

  if 0 <= first <= last <= largest { Span { first, last } } else { none }
}

fn zeros_in(words: Patch, leading_bit: LeadingBit) -> Patch {
  match leading_bit {
    :stored => Patch { ..words, fractions: Span.only(0) }
    :hidden_with_zero_exponent => Patch { ..words, exponents: Span.only(0) }
    :hidden_with_subnormals | :hidden_with_zero_word => Patch {
      ..words,
      exponents: Span.only(0),
      fractions: Span.only(0),
    }
  }
}

// How a layout's exponents and fractions turn into numbers.
internal data Scale {
  leading_bit: LeadingBit,
  // The significand's width, with any hidden bit.
  precision: Int,
  digit_bits: Int,
  // With an exponent of 0, and apart from subnormals, the significand's last bit is worth 2^unit.
  unit: Int,
}

fn Scale.new(description: Description, wiring: Wiring) -> Scale fails BadDescription {
  Description { base, bias, whole_bits, leading_bit, .. } = description
  if base < 2 or not base.is_power_of_two() { fail :base_not_power_of_two }
  if leading_bit is not :stored and base != 2 { fail :hidden_bit_needs_base_two }
  if not -(1 << max_exponent_width) <= bias <= 1 << max_exponent_width { fail :bias_out_of_range }

  digit_bits = base.trailing_zeros()
  precision = wiring.fraction_width + Int(leading_bit is not :stored)
  if precision < digit_bits { fail :fraction_narrower_than_digit }
  if not 0 <= whole_bits <= precision { fail :point_outside_significand }
  Scale { leading_bit, precision, digit_bits, unit: whole_bits - precision - bias * digit_bits }
}

// The patch can't mix subnormals with other numbers.
fn Scale.block(self, patch: Patch) -> Block {
  is_subnormal = @leading_bit is :hidden_with_subnormals and patch.exponents.first == 0
  exponent = if is_subnormal { 1 } else { patch.exponents.first }
  hidden = if is_subnormal or @leading_bit is :stored { 0 } else { u64(1) << (@precision - 1) }
  Block { patch, hidden, first_unit: @unit + exponent * @digit_bits, digit_bits: @digit_bits }
}
