// How a user describes a layout, and which descriptions make sense.

internal const max_width = 64

// With this many bits, an exponent still fits in an Int once it's been turned into a power of two.
internal const max_exponent_width = 48

// A word that isn't reserved stands for
//
//   significand × 2^(whole_bits - precision) × base^(exponent - bias)
//
// where the significand is the fraction field, read as a whole number with any hidden bit in front
// of it, and the precision is how many bits that makes.
pub data Description {
  // From the word's most significant bit to its least.
  fields: List<Field>,
  base: Int = 2,
  bias: Int,
  // How many of the significand's bits are before the point: 0 for 0.fff, and 1 for 1.fff.
  whole_bits: Int = 0,
  leading_bit: LeadingBit = :stored,
  negatives: Negatives = :sign_magnitude,
  // If several of these match a word, the first one gives its meaning. Each has to match some word
  // that ends up with its meaning.
  reserved: List<Reserved> = [],
  order: Order = :big_endian,
}

// A sign is one bit, and the others hold their widths. A layout with no sign has no negative
// numbers. Unused bits are ignored when a word is read, and written as zeros. Several exponents or
// fractions are the pieces of one, with the first on top.
pub type Field =
  | sign
  | exponent_sign(NegativeExponents)
  | exponent(Int)
  | fraction(Int)
  | unused(Int)

// If an exponent's other n bits hold m, then it's m unless its sign makes it negative:
//
//   sign_magnitude            -m if the sign is set
//   twos_complement           m - 2^n if the sign is set
//   ones_complement           m - (2^n - 1) if the sign is set
//   inverted_ones_complement  m - (2^n - 1) if the sign is clear
//
// An exponent's code is its bits, with any sign on top, read as unsigned.
pub type NegativeExponents =
  | sign_magnitude
  | twos_complement
  | ones_complement
  | inverted_ones_complement

// With `stored`, the fraction is the whole significand, and needn't be normalized. The others put a
// hidden 1 in front of it, and differ in what the lowest exponent by value means:
//
//   hidden_with_subnormals     there's no hidden bit, and it counts as the next up, as in IEEE 754
//   hidden_with_zero_exponent  the value is zero, whatever the fraction is, as on a VAX
//   hidden_with_zero_word      the value is zero only if the fraction is 0 too
pub type LeadingBit =
  | stored
  | hidden_with_subnormals
  | hidden_with_zero_exponent
  | hidden_with_zero_word

// What happens to the other fields when the sign bit is set. The first two complements treat the
// exponent's code and the fraction as one number, and the last two leave the exponent alone.
pub table Negatives        | complements_exponent: Bool | is_twos_complement: Bool {
  sign_magnitude           | false                      | false
  ones_complement          | true                       | false
  twos_complement          | true                       | true
  ones_complement_fraction | false                      | false
  twos_complement_fraction | false                      | true
}

// How an array's words are packed into bytes. They follow each other with no gaps, so a word that's
// padded to a whole number of bytes needs an `unused` field.
//
//   big_endian     each word's top bit comes first, and each byte is filled from its top
//   little_endian  each word's lowest bit comes first, and each byte is filled from its bottom
//   pdp_endian     as big_endian, with each pair of bytes swapped, as on a PDP-11 or a VAX
pub type Order = big_endian | little_endian | pdp_endian

// Words that aren't numbers. A meaning is written as the lowest code and fraction of the first
// pattern that has it.
pub data Reserved { meaning: Meaning, pattern: Pattern }

// A pattern is only ever converted to one with the same meaning. An infinity has its word's sign.
// Anything else can be given a name, such as "missing", which two layouts have to spell alike.
pub type Meaning = infinity | not_a_number | named(Text)

// This is one word as it's stored, or all the words whose fields are in some ranges.
pub type Pattern = word(u64) | fields(Fields)

// The exponent and the fraction are the magnitude's, after any complement has been undone, so one
// pattern can cover both signs. Under `twos_complement_fraction`, a negative's fraction then runs
// from 1 to 2^width. The exponent's range is of codes, so it can have -0 without +0. A pattern for
// either sign has to match a word of each that the layout has.
pub data Fields { sign: Signs = :either, exponent: Range = :all, fraction: Range = :all }

pub type Signs = either | positive | negative

// Both ends of `between` are included.
pub type Range = all | only(Int) | between(Int, Int)

pub type BadDescription =
  | empty_field
  | too_wide
  | exponent_too_wide
  | wrong_fields
  | base_not_power_of_two
  | fraction_narrower_than_digit
  | hidden_bit_needs_base_two
  | complement_needs_sign
  | bias_out_of_range
  | point_outside_significand
  // These hold the pattern's position in `reserved`.
  | impossible_pattern(Int)
  | hidden_pattern(Int)
  | one_sided_pattern(Int)
  | no_zero
  | odd_pdp_width

BadDescription is Shown {
  fn text(self) -> Text {
    match self {
      :empty_field => "every field needs at least one bit"
      :too_wide => "a layout can have at most {max_width} bits"
      :exponent_too_wide => "an exponent can have at most {max_exponent_width} bits, with any sign"
      :wrong_fields => "a layout needs an exponent and a fraction, with at most one sign for each"
      :base_not_power_of_two => "the base has to be 2, 4, 8, 16 or a higher power of two"
      :fraction_narrower_than_digit => "the fraction has to hold at least one digit of the base"
      :hidden_bit_needs_base_two => "only a layout in base 2 can hide its leading bit"
      :complement_needs_sign => "a layout with complemented negatives needs a sign field"
      :bias_out_of_range =>
        "the bias has to be between -2^{max_exponent_width} and 2^{max_exponent_width}"
      :point_outside_significand => "whole_bits has to be between 0 and the significand's width"
      :impossible_pattern(index) => "reserved pattern {index} is empty, or doesn't fit the fields"
      :hidden_pattern(index) =>
        "earlier patterns give other meanings to every word of reserved pattern {index}, so list "
          + "it earlier"
      :one_sided_pattern(index) =>
        "reserved pattern {index} is for either sign, but matches words of only one, so give each "
          + "sign its own pattern"
      :no_zero => "every way to write zero is reserved"
      :odd_pdp_width => "pdp_endian needs a width that's a multiple of 16"
    }
  }
}

internal fn Field.width(self) -> Int {
  match self {
    :sign | :exponent_sign(_) => 1
    :exponent(width) | :fraction(width) | :unused(width) => width
  }
}
