// Exponents that have a sign of their own.

import ../refloat { Description, Fields, LeadingBit, NegativeExponents }
import ./helpers { convert_double, shown, with_last }

// Its numbers are a 4-bit whole number times a power of two.
fn byte(way: NegativeExponents) -> Description {
  Description {
    fields: [:sign, :exponent_sign(way), :exponent(2), :fraction(4)],
    bias: 0,
    whole_bits: 4,
  }
}

// The exponent that each code stands for.
fn exponents(way: NegativeExponents) -> Text {
  List
    .filled_by(8, code => shown(byte(way), u64(code * 16 + 1)).trim_prefix("0x1p").replace("+", ""))
    .join(" ")
}

test exponents {
  :sign_magnitude           => "0 1 2 3 0 -1 -2 -3"
  :twos_complement          => "0 1 2 3 -4 -3 -2 -1"
  :ones_complement          => "0 1 2 3 -3 -2 -1 0"
  :inverted_ones_complement => "-3 -2 -1 0 0 1 2 3"
}

test "the bias is taken from the signed exponent" {
  expect shown(Description { ..byte(:sign_magnitude), bias: 5 }, 0x61) == "0x1p-7"
}

test "a number has the lowest exponent by value, and -0 only if +0 is reserved" {
  machine = byte(:sign_magnitude)
  expect convert_double(machine, 1.0) == (0x78, :exact)
  expect convert_double(machine, 9.0) == (0x09, :exact)

  no_plus_zero = with_last(machine, :not_a_number, :word(0x09))
  expect convert_double(no_plus_zero, 9.0) == (0x49, :exact)
  expect convert_double(with_last(no_plus_zero, :not_a_number, :word(0x49)), 9.0)
    == (0x08, :rounded)

  // A -0 is still more normalized than a 1.
  expect convert_double(with_last(machine, :not_a_number, :word(0x08)), 8.0) == (0x48, :exact)

  // Here -0 has the lower code.
  expect convert_double(byte(:inverted_ones_complement), 9.0) == (0x49, :exact)
}

test "a pattern's range is of codes, and its meaning is written with the lowest" {
  plain = byte(:sign_magnitude)
  machine = with_last(plain, :not_a_number, :fields(Fields { exponent: :between(3, 5) }))
  expect [0x21, 0x31, 0x41, 0x51, 0x61, 0x01].map(word => shown(machine, u64(word)))
    == ["0x1p+2", "NaN", "NaN", "NaN", "0x1p-2", "0x1p+0"]
  expect convert_double(machine, 0.0 / 0.0) == (0x30, :reserved)

  negatives = with_last(plain, :not_a_number, :fields(Fields { exponent: :between(5, 7) }))
  expect convert_double(negatives, 0.0 / 0.0) == (0x50, :reserved)
}

test "a zero is written with the lowest code, even if that's -0" {
  machine = byte(each(NegativeExponents.all))
  expect convert_double(machine, 0.0) == (0x00, :exact)

  last = each(0..7)
  holed = with_last(machine, :not_a_number, :fields(Fields { exponent: :between(0, last) }))
  expect convert_double(holed, 0.0) == (u64(last + 1) << 4, :exact)
}

test "a whole-word complement works on the code" {
  machine = Description { ..byte(:sign_magnitude), negatives: :twos_complement }
  expect convert_double(machine, -1.0) == (0x88, :exact)

  // The 1 that's added carries through the exponent, and into its sign.
  hidden = Description { ..machine, leading_bit: :hidden_with_zero_word, whole_bits: 1 }
  expect shown(hidden, 0xc0) == "-0x1p+0"

  // With +0, that number would be the sign bit alone.
  expect shown(hidden, 0x80) == "NaN"
  expect convert_double(hidden, -1.0) == (0xc0, :exact)
}

// The two first words of the most negative exponent, and the first of +0.
fn lowest_words(leading_bit: LeadingBit) -> Text {
  machine = Description { ..byte(:sign_magnitude), leading_bit, whole_bits: 1 }
  [0x70, 0x71, 0x00].map(word => shown(machine, u64(word))).join(", ")
}

test lowest_words {
  :hidden_with_subnormals    => "0, 0x1p-6, 0x1p+0"
  :hidden_with_zero_exponent => "0, 0, 0x1p+0"
  :hidden_with_zero_word     => "0, 0x1.1p-3, 0x1p+0"
}

const sign_in_the_middle = Description {
  fields: [:exponent_sign(:twos_complement), :exponent(7), :sign, :fraction(23)],
  bias: 0,
  whole_bits: 1,
  leading_bit: :hidden_with_zero_exponent,
  negatives: :twos_complement_fraction,
}

test "a word of zeros can be 1" {
  expect convert_double(sign_in_the_middle, 1.0) == (0x0000_0000, :exact)
  expect convert_double(sign_in_the_middle, 0.0) == (0x8000_0000, :exact)
  expect convert_double(sign_in_the_middle, -1.0) == (0xff80_0000, :exact)
  expect shown(sign_in_the_middle, 0x8012_3456) == "0"
}
