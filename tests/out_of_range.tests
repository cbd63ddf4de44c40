// What a number becomes if it's beyond the target's largest, or short of its smallest.

import random
import ../machines { ibm_single, ieee_double, ieee_half, ieee_single, vax_f }
import ../refloat {
  Converter, Description, Fields, Layout, Magnitude, NoCounterpart, Reserved, Value,
}
import ./helpers { convert, convert_double, toward_zero, with_last }
import ./invent

test "values out of range" {
  expect convert(ibm_single, ieee_single, 0xffff_ffff) == (0xff80_0000, :overflow)
  expect convert(ibm_single, ieee_single, 0xffff_ffff, toward_zero) == (0xff7f_ffff, :overflow)
  expect convert(ibm_single, vax_f, 0x7fff_ffff) == (0x7fff_ffff, :overflow)
  expect convert(ibm_single, ieee_single, 0x8010_0000) == (0x8000_0000, :underflow)

  // On a VAX, the word for -0 would be the reserved operand.
  expect convert(ibm_single, vax_f, 0x8010_0000) == (0, :underflow)
  expect convert(ibm_single, vax_f, 0x8000_0000) == (0, :zero_sign_lost)

  unsigned = Description { fields: [:exponent(4), :fraction(4)], bias: 8 }
  expect convert(ieee_half, unsigned, 0xbc00) == (0, :overflow)
}

test "an infinity of one sign is no use to the other" {
  machine = with_last(ibm_single, :infinity, :word(0x7fff_ffff))
  expect convert_double(machine, 1e300) == (0x7fff_ffff, :overflow)
  expect convert_double(machine, 1e300, toward_zero) == (0x7fff_fffe, :overflow)
  expect convert_double(machine, -1e300) == (0xffff_ffff, :overflow)
  expect convert_double(machine, F64.infinity()) == (0x7fff_ffff, :reserved)
  expect convert_double(machine, -F64.infinity()) fails NoCounterpart { .. }
}

test "a number only underflows if it's short of the smallest subnormal" {
  smallest = F64(2).powi(-24)
  expect convert_double(ieee_half, 0.5 * smallest) == (0x0000, :underflow)
  expect convert_double(ieee_half, -0.75 * smallest) == (0x8001, :underflow)
  expect convert_double(ieee_half, -0.75 * smallest, toward_zero) == (0x8000, :underflow)
  expect convert_double(ieee_half, 1.5 * smallest) == (0x0002, :rounded)
}

test "a tie just past the largest number goes to it if it's even, and not to infinity" {
  // The last word of each sign is infinity, so the numbers end 192, 208, 224.
  last_word = Fields { exponent: :only(15), fraction: :only(7) }
  eight_bits = Description {
    fields: [:sign, :exponent(4), :fraction(3)],
    bias: 8,
    whole_bits: 1,
    leading_bit: :hidden_with_subnormals,
    reserved: [Reserved { meaning: :infinity, pattern: :fields(last_word) }],
  }

  expect convert_double(eight_bits, 232.0) == (0x7e, :overflow)
  expect convert(ieee_double, eight_bits, F64(232).bits() + 1) == (0x7f, :overflow)

  // A half's largest number, 65504, is odd.
  expect convert(ieee_double, ieee_half, F64(65520).bits() - 1) == (0x7bff, :overflow)
  expect convert_double(ieee_half, 65520.0) == (0x7c00, :overflow)
}

test "past a two's complement fraction of -1, the steps are a digit longer" {
  // The negatives end -254, -255, -256, and with another exponent the next would be -272.
  machine = Description {
    fields: [:sign, :exponent(2), :fraction(8)],
    base: 16,
    bias: 0,
    negatives: :twos_complement_fraction,
    reserved: [Reserved { meaning: :infinity, pattern: :fields(Fields { exponent: :only(3) }) }],
  }

  expect convert_double(machine, -257.0) == (0x6_00, :overflow)
  expect convert_double(machine, -264.0) == (0x6_00, :overflow)
  expect convert_double(machine, -265.0) == (0x7_ff, :overflow)
}

test "past a largest number that's subnormal, the steps stay the same" {
  // The numbers are the eighths, up to 7/8.
  machine = Description {
    fields: [:exponent(1), :fraction(3)],
    bias: 1,
    whole_bits: 1,
    leading_bit: :hidden_with_subnormals,
    reserved: [Reserved { meaning: :infinity, pattern: :fields(Fields { exponent: :only(1) }) }],
  }

  expect convert(ieee_double, machine, F64(0.9375).bits() - 1) == (0x7, :overflow)
  expect convert_double(machine, 0.9375) == (0x8, :overflow)
}

test "a negative becomes zero in a target with no negative numbers, even if it has -infinity" {
  flagged = with_last(ieee_half, :named("flag"), :fields(Fields { sign: :negative }))
  expect convert_double(flagged, each(-1e-300, -1.0, -1e300)) == (0, :overflow)
  expect convert(ieee_half, flagged, 0xfc00) == (0xfc00, :reserved)
}

fn unreserved_and_wider(
  layout: Description,
  more_exponent: Int,
  more_fraction: Int,
) -> Description {
  fields = invent.widened(layout.fields, more_exponent, more_fraction)
  Description { ..layout, fields, reserved: [], order: :big_endian }
}

fn size_of(value: Value) -> Magnitude? {
  if value.content is :number(x) { x } else { none }
}

// IEEE 754 rounds as if the exponent had no limit, and only then asks whether the result is too
// large.
test "a number becomes infinity just if more exponents would round it past the largest" (
  seed: u64,
) {
  var rng = random.new(seed)
  var machine = invent.machine(edit rng, invent.tiny)
  for edit each in machine.reserved { each.meaning = :infinity }

  // The source has every tie, and the numbers on each side of it.
  finer = unreserved_and_wider(machine, 1, 2)
  (from, to, unlimited) =
    (Layout(finer), Layout(machine), Layout(unreserved_and_wider(machine, 2, 0)))
  (converter, rounder) = (Converter(from, to), Converter(from, unlimited))
  held = invent.every_word(machine).map(word => to.read(word))
  for word in invent.every_word(finer) {
    value = from.read(word)
    x = size_of(value) else continue
    side = held.filter(each => each.negative == value.negative)
    largest = side.filter_map(each => size_of(each)).max() else continue

    rounded = size_of(unlimited.read(rounder.convert_word(word).word))
    is_past = x > largest and rounded is some(y) and y > largest
    infinity = Value { negative: value.negative, content: :reserved(:infinity) }
    written = to.read(converter.convert_word(word).word)
    expect (written == infinity) == (is_past and side.has(infinity))
  }
}
