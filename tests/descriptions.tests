// Which fields and scales are refused. patterns.tests has the refusals of a reserved pattern.

import ../refloat { Description, Field, Layout }
import ./helpers { hexadecimal }
import ./model

fn layout_of(fields: List<Field>) -> Layout { Layout(Description { fields, bias: 0 }) }

test "fields that make no sense are refused" {
  huge = Int.max_value()
  expect layout_of([]) fails :wrong_fields
  expect layout_of([:sign, :sign, :exponent(3), :fraction(4)]) fails :wrong_fields
  expect layout_of([:fraction(4), :fraction(4)]) fails :wrong_fields
  expect layout_of([:exponent(0), :fraction(4)]) fails :empty_field
  expect layout_of([:sign, :exponent(11), :fraction(53)]) fails :too_wide
  expect layout_of([:exponent(huge), :fraction(huge)]) fails :too_wide
  expect layout_of([:exponent(49), :fraction(4)]) fails :exponent_too_wide

  unsigned = Description { fields: [:exponent(3), :fraction(4)], bias: 0 }
  expect Layout(Description {
    ..unsigned,
    negatives: :ones_complement,
  }) fails :complement_needs_sign
}

test "the limit on an exponent is for all its pieces" {
  expect layout_of([:exponent(24), :fraction(4), :exponent(24)]).width() == 52
  expect layout_of([:exponent(24), :fraction(4), :exponent(25)]) fails :exponent_too_wide
}

test "an exponent has at most one sign, some other bit, and 48 bits in all" {
  sign = Field.exponent_sign(:twos_complement)
  machine = Description {
    fields: [sign, :exponent(7), :sign, :fraction(23)],
    bias: 0,
    whole_bits: 1,
    leading_bit: :hidden_with_zero_exponent,
    negatives: :twos_complement_fraction,
  }

  expect Layout(Description { ..machine, fields: machine.fields + [sign] }) fails :wrong_fields
  expect Layout(Description { ..machine, fields: [sign, :sign, :fraction(23)] }) fails :wrong_fields

  widest = Description { ..machine, fields: [sign, :exponent(47), :sign, :fraction(8)] }
  expect Layout(widest).width() == 57

  wider = Description { ..machine, fields: [sign, :exponent(48), :sign, :fraction(8)] }
  expect Layout(wider) fails :exponent_too_wide
}

test "a scale that makes no sense is refused" {
  expect Layout(Description {
    ..hexadecimal,
    base: each(-2, 0, 1, 10),
  }) fails :base_not_power_of_two

  expect Layout(Description { ..hexadecimal, base: 512 }) fails :fraction_narrower_than_digit
  expect Layout(Description {
    ..hexadecimal,
    leading_bit: :hidden_with_zero_word,
  }) fails :hidden_bit_needs_base_two

  expect Layout(Description {
    ..hexadecimal,
    bias: each(Int.min_value(), -(1 << 48) - 1, (1 << 48) + 1),
  }) fails :bias_out_of_range

  expect Layout(Description {
    ..hexadecimal,
    whole_bits: each(-1, 9),
  }) fails :point_outside_significand
}

fn is_accepted(machine: Description) -> Bool {
  layout = Layout(machine) catch e {
    expect not "{e}".is_empty()
    return false
  }

  expect layout.width() == model.width_of(machine)
  true
}

test "any description is accepted or refused, and never panics" (machine: Description) {
  _ = is_accepted(machine)
}

test "fields are accepted if there's an exponent, a fraction and at most one sign for each" {
  kinds: List<Field> = [
    :sign,
    :exponent_sign(:ones_complement),
    :exponent(2),
    :fraction(3),
    :unused(1),
  ]
  fields: List<Field> = [each(kinds), each(kinds), each(kinds), each(kinds)]
  counts = kinds.map(kind => fields.count(field => field == kind))
  expect is_accepted(Description { fields, bias: 0 })
    == (counts[0] <= 1 and counts[1] <= 1 and counts[2] >= 1 and counts[3] >= 1)
}
