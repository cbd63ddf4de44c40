// A slow, plain model of what words mean. It works from descriptions alone, with numbers of any
// size, and calls none of the package's code.

import big { Nat }
import ../refloat { Description, Field, Meaning, NegativeExponents, Pattern, Range, Value }

// This is count × 2^power.
pub data Exact { count: Nat, power: Int }

pub fn Exact.of(count: u64, power: Int) -> Exact { Exact { count: Nat.from_u64(count), power } }

// Returns the number as a multiple of 2^power, rounded down.
pub fn Exact.units(self, power: Int) -> Nat {
  if @power >= power { @count.shl(@power - power) } else { @count.shr(power - @power) }
}

pub fn Exact.compare(self, other: Exact) -> Int {
  power = min(@power, other.power)
  @units(power).compare(other.units(power))
}

// A reserved word has a meaning, and its size is of no account. It's unlisted if no pattern matches
// it. `has_minus_zero` is about the exponent.
pub data Reading {
  negative: Bool,
  size: Exact,
  meaning: Meaning?,
  is_unlisted: Bool,
  has_minus_zero: Bool,
}

pub fn Reading.agrees_with(self, value: Value) -> Bool {
  @negative == value.negative and match value.content {
    :reserved(meaning) => @meaning == meaning
    :zero => @meaning is none and @size.count.is_zero()
    :number(number) =>
      @meaning is none and @size.compare(Exact.of(number.bits, number.exponent - 63)) == 0
  }
}

pub fn bits_in(field: Field) -> Int {
  match field {
    :sign | :exponent_sign(_) => 1
    :exponent(bits) | :fraction(bits) | :unused(bits) => bits
  }
}

pub fn width_of(layout: Description) -> Int { layout.fields.sum(field => bits_in(field)) }

fn exponent_sign(layout: Description) -> NegativeExponents? {
  layout.fields.filter_map(field => if field is :exponent_sign(way) { way } else { none }).first()
}

// This leaves out the exponent's sign.
fn exponent_bits(layout: Description) -> Int {
  layout.fields.sum(field => if field is :exponent(bits) { bits } else { 0 })
}

// How many codes the exponent has.
pub fn exponent_count(layout: Description) -> i128 {
  i128(1) << (exponent_bits(layout) + Int(exponent_sign(layout) is not none))
}

// Returns the exponent that a code stands for, and whether it's spelled as a negative one.
pub fn decode(layout: Description, code: i128) -> (Int, Bool) {
  power = 1 << exponent_bits(layout)
  (is_set, m) = (code >= power, Int(code % power))
  way = exponent_sign(layout) else return (m, false)
  match way {
    :sign_magnitude if is_set => (-m, true)
    :twos_complement if is_set => (m - power, true)
    :ones_complement if is_set => (m - (power - 1), true)
    :inverted_ones_complement if not is_set => (m - (power - 1), true)
    else => (m, false)
  }
}

pub fn lowest_exponent(layout: Description) -> Int {
  way = exponent_sign(layout) else return 0
  power = 1 << exponent_bits(layout)
  if way is :twos_complement { -power } else { -(power - 1) }
}

pub fn fraction_bits(layout: Description) -> Int {
  layout.fields.sum(field => if field is :fraction(bits) { bits } else { 0 })
}

pub fn precision(layout: Description) -> Int {
  fraction_bits(layout) + if layout.leading_bit is :stored { 0 } else { 1 }
}

// The exponent here is its code.
pub data Fields { negative: Bool, exponent: i128, fraction: i128 }

// Reads the word a bit at a time, and then undoes any complement.
pub fn fields_of(layout: Description, word: u64) -> Fields {
  var negative = false, exponent = i128(0), fraction = i128(0), at = width_of(layout)
  var top = i128(0)
  for field in layout.fields {
    for _ in 0..bits_in(field) {
      at -= 1
      bit = (word >> at) & 1
      match field {
        :sign => negative = bit == 1
        :exponent_sign(_) => top = i128(bit) << exponent_bits(layout)
        :exponent(_) => exponent = 2 * exponent + bit
        :fraction(_) => fraction = 2 * fraction + bit
        :unused(_) => {}
      }
    }
  }

  exponent += top
  if not negative { return Fields { negative, exponent, fraction } }
  fractions = i128(1) << fraction_bits(layout)
  total = exponent_count(layout) * fractions
  both = exponent * fractions + fraction
  match layout.negatives {
    :sign_magnitude => Fields { negative, exponent, fraction }
    :ones_complement => negative_fields(total - 1 - both, fractions)
    :twos_complement => negative_fields((total - both) % total, fractions)
    :ones_complement_fraction => Fields { negative, exponent, fraction: fractions - 1 - fraction }
    :twos_complement_fraction => Fields { negative, exponent, fraction: fractions - fraction }
  }
}

fn negative_fields(both: i128, fractions: i128) -> Fields {
  Fields { negative: true, exponent: both / fractions, fraction: both % fractions }
}

// The power of two that the significand is multiplied by.
pub fn power_at(layout: Description, exponent: Int) -> Int {
  is_subnormal =
    layout.leading_bit is :hidden_with_subnormals and exponent == lowest_exponent(layout)
  counted = if is_subnormal { exponent + 1 } else { exponent }
  layout.whole_bits - precision(layout) + (counted - layout.bias) * (layout.base - 1).count_ones()
}

fn is_in(range: Range, n: i128) -> Bool {
  match range {
    :all => true
    :only(wanted) => n == wanted
    :between(low, high) => low <= n <= high
  }
}

pub fn matches(layout: Description, pattern: Pattern, found: Fields) -> Bool {
  match pattern {
    :word(word) => fields_of(layout, word) == found
    :fields(wanted) => wanted.sign != (if found.negative { :positive } else { :negative })
      and is_in(wanted.exponent, found.exponent)
      and is_in(wanted.fraction, found.fraction)
  }
}

fn meaning_of(layout: Description, found: Fields) -> Meaning? {
  for reserved in layout.reserved {
    if matches(layout, reserved.pattern, found) { return reserved.meaning }
  }

  is_sign_bit_alone = found == Fields { negative: true, exponent: 0, fraction: 0 }
  if is_sign_bit_alone and layout.negatives is :twos_complement { :not_a_number } else { none }
}

pub fn reading(layout: Description, word: u64) -> Reading {
  reading_of(layout, fields_of(layout, word))
}

pub fn reading_of(layout: Description, found: Fields) -> Reading {
  Fields { negative, exponent: code, fraction } = found
  (exponent, has_minus) = decode(layout, code)
  is_lowest = exponent == lowest_exponent(layout)
  with_hidden_bit = fraction + (i128(1) << fraction_bits(layout))
  significand = match layout.leading_bit {
    :stored => fraction
    :hidden_with_subnormals => if is_lowest { fraction } else { with_hidden_bit }
    :hidden_with_zero_exponent => if is_lowest { 0 } else { with_hidden_bit }
    :hidden_with_zero_word => if is_lowest and fraction == 0 { 0 } else { with_hidden_bit }
  }

  meaning = meaning_of(layout, found)
  has_one_zero = layout.negatives is :twos_complement | :twos_complement_fraction
  Reading {
    negative: negative and not (significand == 0 and has_one_zero and meaning is none),
    size: Exact.of(u64(significand), power_at(layout, exponent)),
    meaning,
    is_unlisted: meaning is not none
      and not layout.reserved.any(each => matches(layout, each.pattern, found)),
    has_minus_zero: has_minus and exponent == 0,
  }
}

// Packs the words a bit at a time.
pub fn pack(layout: Description, words: [u64]) -> List<u8> {
  width = width_of(layout)
  var bytes = List.filled((words.size * width + 7) / 8, u8(0))
  for at in 0..words.size * width {
    (from, to) = if layout.order is :little_endian {
      (at % width, at % 8)
    } else {
      (width - 1 - at % width, 7 - at % 8)
    }

    byte = if layout.order is :pdp_endian { (at / 8) ^ 1 } else { at / 8 }
    bytes[byte] |= u8((words[at / width] >> from) & 1) << to
  }

  bytes
}
