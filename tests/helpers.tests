// What the tests of several subjects share.

import ../machines { ieee_double }
import ../refloat {
  Converter, Description, Layout, Meaning, NoCounterpart, Options, Order, Outcome, Pattern,
  Reserved,
}

pub const missing: Meaning = :named("missing")
pub const toward_zero: Options = Options { rounding: :toward_zero }
pub const pdp10_sign_bit: u64 = 0o400_000_000_000

// Its fields are whole hexadecimal digits, so its words are easy to work by hand.
pub const hexadecimal: Description = Description {
  fields: [:sign, :exponent(3), :fraction(8)],
  base: 16,
  bias: 4,
}

// Returns a machine for tests in which only the words' width and order matter.
pub fn of_width(width: Int, order: Order = :big_endian) -> Description {
  Description { fields: [:exponent(1), :fraction(width - 1)], bias: 0, order }
}

// Returns what a word becomes, or fails as its conversion does. It also expects an array of that
// one word to get the same answer, so every line that calls this tests both.
pub fn convert(
  from: Description,
  to: Description,
  word: u64,
  options: Options = Options {},
) -> (u64, Outcome) {
  converter = Converter(Layout(from), Layout(to), options)
  converted = converter.convert_word(word) catch NoCounterpart(refusal) {
    expect converter.convert(Layout(from).pack([word]), 1) fails NoCounterpart { index: 0, .. }
    fail refusal
  }

  array = converter.convert(Layout(from).pack([word]), 1)
  expect array.packed == Layout(to).pack([converted.word])
  expect array.tally.count(converted.outcome) == 1
  (converted.word, converted.outcome)
}

// The same as `convert`, from an IEEE double.
pub fn convert_double(to: Description, x: F64, options: Options = Options {}) -> (u64, Outcome) {
  convert(ieee_double, to, x.bits(), options)
}

// Returns a word's value, as it prints.
pub fn shown(machine: Description, word: u64) -> Text { "{Layout(machine).read(word)}" }

// Returns the machine with one more pattern, ahead of its others.
pub fn with_first(machine: Description, meaning: Meaning, pattern: Pattern) -> Description {
  Description { ..machine, reserved: [Reserved { meaning, pattern }] + machine.reserved }
}

// Returns the machine with one more pattern, after its others.
pub fn with_last(machine: Description, meaning: Meaning, pattern: Pattern) -> Description {
  Description { ..machine, reserved: machine.reserved + [Reserved { meaning, pattern }] }
}
