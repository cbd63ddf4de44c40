import random
import ../refloat { Description, Field, Fields, Layout, Pattern, WordTooWide }
import ./helpers { missing, shown, with_last }
import ./invent
import ./model

const hexadecimal = Description { fields: [:sign, :exponent(3), :fraction(8)], base: 16, bias: 4 }

test "words in base 16, worked by hand" {
  expect shown(hexadecimal, 0x5_10) == "0x1p+0"
  expect shown(hexadecimal, 0x6_01) == "0x1p+0"
  expect shown(hexadecimal, 0xd_c8) == "-0x1.9p+3"
  expect shown(hexadecimal, 0x3_80) == "0x1p-5"
  expect shown(hexadecimal, 0xb_00) == "-0"
  expect Layout(hexadecimal).read(0x1000) fails WordTooWide { word: 0x1000 }
}

test "every word of a tiny layout reads as the model says" (seed: u64) {
  var rng = random.new(seed)
  machine = invent.machine(edit rng, invent.tiny)
  layout = Layout(machine)
  for word in invent.every_word(machine) {
    expect model.reading(machine, word).agrees_with(layout.read(word))
  }
}

test "words of a wide layout read as the model says" (seed: u64) {
  var rng = random.new(seed)
  machine = invent.machine(edit rng, invent.Limits { exponent: 48, fraction: 63 })
  layout = Layout(machine)
  for _ in 0..100 {
    word = invent.word(edit rng, machine)
    expect model.reading(machine, word).agrees_with(layout.read(word))
  }
}

test "a scale that makes no sense is refused" {
  expect Layout(Description {
    ..hexadecimal,
    base: each(-2, 0, 1, 10),
  }) fails :base_not_power_of_two

  expect Layout(Description { ..hexadecimal, base: 512 }) fails :fraction_narrower_than_digit
  expect Layout(Description {
    ..hexadecimal,
    leading_bit: :hidden_with_zero_word,
  }) fails :hidden_bit_needs_base_two

  expect Layout(Description {
    ..hexadecimal,
    bias: each(Int.min_value(), -(1 << 48) - 1, (1 << 48) + 1),
  }) fails :bias_out_of_range

  expect Layout(Description {
    ..hexadecimal,
    whole_bits: each(-1, 9),
  }) fails :point_outside_significand
}

test "the first pattern that matches gives the meaning" {
  named = with_last(hexadecimal, missing, :word(0x7_ff))
  machine = with_last(named, :infinity, :fields(Fields { exponent: :only(7) }))
  expect shown(machine, 0x7_ff) == "missing"
  expect shown(machine, 0xf_ff) == "-infinity"
  expect shown(machine, 0x6_ff) == "0x1.fep+7"
}

test "a sign bit alone is no number in two's complement" {
  expect shown(Description { ..hexadecimal, negatives: :twos_complement }, 0x800) == "NaN"
}

test "a pattern that can't mean what it says is refused" {
  pattern = each(
    Pattern.word(0x1000),
    :fields(Fields { exponent: :only(8) }),
    :fields(Fields { exponent: :between(3, 2) }),
    :fields(Fields { fraction: :between(-1, 2) }),
    :fields(Fields { fraction: :only(256) }),
  )
  expect Layout(with_last(hexadecimal, missing, pattern)) fails :impossible_pattern(0)
}

test "so is one that no word of its layout could match" {
  padded = Description { ..hexadecimal, fields: [:sign, :unused(1), :exponent(2), :fraction(8)] }
  expect Layout(with_last(padded, missing, :word(0x400))) fails :impossible_pattern(0)

  // No negative has a fraction of 0 here.
  complemented = Description { ..hexadecimal, negatives: :twos_complement_fraction }
  negative_zeros = Pattern.fields(Fields { sign: :negative, fraction: :only(0) })
  expect Layout(with_last(complemented, missing, negative_zeros)) fails :impossible_pattern(0)

  unsigned = Description { ..hexadecimal, fields: [:exponent(3), :fraction(8)] }
  negatives = Pattern.fields(Fields { sign: :negative })
  expect Layout(with_last(unsigned, missing, negatives)) fails :impossible_pattern(0)
}

test "a layout has to keep a zero" {
  zeros = Pattern.fields(Fields { fraction: :only(0) })
  expect Layout(with_last(hexadecimal, missing, zeros)) fails :no_zero
}

fn is_accepted(machine: Description) -> Bool {
  layout = Layout(machine) catch e {
    expect not "{e}".is_empty()
    return false
  }

  expect layout.width() == model.width_of(machine)
  true
}

test "any description is accepted or refused, and never panics" (machine: Description) {
  _ = is_accepted(machine)
}

test "fields are accepted if there's an exponent, a fraction and at most one sign for each" {
  kinds: List<Field> = [
    :sign,
    :exponent_sign(:ones_complement),
    :exponent(2),
    :fraction(3),
    :unused(1),
  ]
  fields: List<Field> = [each(kinds), each(kinds), each(kinds), each(kinds)]
  counts = kinds.map(kind => fields.count(field => field == kind))
  expect is_accepted(Description { fields, bias: 0 })
    == (counts[0] <= 1 and counts[1] <= 1 and counts[2] >= 1 and counts[3] >= 1)
}
