import random
import ../refloat { Description, Layout, WordTooWide }
import ./invent
import ./model

const hexadecimal = Description { fields: [:sign, :exponent(3), :fraction(8)], base: 16, bias: 4 }

test "words in base 16, worked by hand" {
  layout = Layout(hexadecimal)
  expect "{layout.read(0x5_10)}" == "0x1p+0"
  expect "{layout.read(0x6_01)}" == "0x1p+0"
  expect "{layout.read(0xd_c8)}" == "-0x1.9p+3"
  expect "{layout.read(0x3_80)}" == "0x1p-5"
  expect "{layout.read(0xb_00)}" == "-0"
  expect layout.read(0x1000) fails WordTooWide { word: 0x1000 }
}

test "every word of a tiny layout reads as the model says" (seed: u64) {
  var rng = random.new(seed)
  machine = invent.machine(edit rng, invent.tiny)
  layout = Layout(machine)
  for word in invent.every_word(machine) {
    expect model.reading(machine, word).agrees_with(layout.read(word))
  }
}

test "words of a wide layout read as the model says" (seed: u64) {
  var rng = random.new(seed)
  machine = invent.machine(edit rng, invent.Limits { exponent: 48, fraction: 63 })
  layout = Layout(machine)
  for _ in 0..100 {
    word = invent.word(edit rng, machine)
    expect model.reading(machine, word).agrees_with(layout.read(word))
  }
}

test "a scale that makes no sense is refused" {
  expect Layout(Description {
    ..hexadecimal,
    base: each(-2, 0, 1, 10),
  }) fails :base_not_power_of_two

  expect Layout(Description { ..hexadecimal, base: 512 }) fails :fraction_narrower_than_digit
  expect Layout(Description {
    ..hexadecimal,
    leading_bit: :hidden_with_zero_word,
  }) fails :hidden_bit_needs_base_two

  expect Layout(Description { ..hexadecimal, bias: Int.min_value() }) fails :bias_out_of_range
  expect Layout(Description { ..hexadecimal, whole_bits: 9 }) fails :point_outside_significand
}
