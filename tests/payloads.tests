// Carrying a NaN's payload across.

import random { Rng }
import ../machines {
  cdc_6600, ibm_single, ieee_double, ieee_half, ieee_single, mil_1750a_extended, pdp10_single,
  vax_f,
}
import ../refloat {
  Converted, Converter, Description, Fields, Layout, NoCounterpart, Options, Rounding, Tally,
}
import ./helpers { convert, pdp10_sign_bit, with_first, with_last }
import ./invent
import ./model

const keeping = Options { keep_payloads: true }

// What a reserved word becomes, in a target that has a counterpart for it.
fn carried(from: Description, to: Description, word: u64) -> u64 {
  (written, outcome) = convert(from, to, word, keeping)
  expect outcome is :reserved
  written
}

test carried {
  ieee_single, ieee_double, 0x7fc0_0001             => 0x7ff8_0000_2000_0000
  ieee_single, ieee_double, 0xffc1_2345             => 0xfff8_2468_a000_0000
  ieee_single, ieee_double, 0x7fa0_0000             => 0x7ff4_0000_0000_0000
  vax_f, ieee_single, 0x8001_2345                   => 0xff81_2345
  ieee_single, vax_f, 0x7fc0_0007                   => 0x8040_0007
  ieee_double, cdc_6600, 0x7ff8_0000_0000_0050      => 0o1777_4000_0000_0000_0005
  ieee_double, cdc_6600, 0xfff8_0000_0000_0050      => 0o6000_3777_7777_7777_7772
  cdc_6600, ieee_double, 0o1777_4000_0000_0000_0005 => 0x7ff8_0000_0000_0050
  cdc_6600, ieee_double, 0o6000_3777_7777_7777_7772 => 0xfff8_0000_0000_0050
}

test "a payload isn't kept unless the caller asks" {
  expect convert(ieee_single, ieee_double, each(0x7fc0_0001, 0x7fa0_0000))
    == (0x7ff8_0000_0000_0000, :reserved)
}

test "a narrower fraction drops the low bits, with no rounding" {
  options = Options { ..keeping, rounding: each(Rounding.all) }
  expect convert(ieee_double, ieee_single, 0x7ff8_2468_bfff_ffff, options)
    == (0x7fc1_2345, :reserved)
}

test "a payload in pieces, in two's complement" {
  flagged = with_first(mil_1750a_extended, :not_a_number, :fields(Fields { exponent: :only(0x7f) }))
  pairs: List<(u64, u64)> = [
    (0x7ff8_0000_0000_2000, 0x400000_7f_0001),
    (0xfff8_0000_0000_2000, 0xbfffff_7f_ffff),
  ]
  for (double, word) in pairs {
    expect carried(ieee_double, flagged, double) == word
    expect carried(flagged, ieee_double, word) == double
  }

  // A negative's fraction of 2^39 and a payload of 0 stand for each other.
  expect carried(flagged, cdc_6600, 0x800000_7f_0000) == 0o6000_7777_7777_7777_7777
  expect carried(vax_f, flagged, 0x8000_0000) == 0x800000_7f_0000
  expect carried(ieee_double, flagged, 0xfff0_0000_0000_0001) == 0x800000_7f_0000
}

test "an array keeps its payloads" {
  (from, to) = (Layout(ieee_single), Layout(ieee_half))
  packed = from.pack([0x3f80_0000, 0x7fc0_2000, 0xff80_0000, 0xffd5_5fff])
  result = Converter(from, to, keeping).convert(packed)
  expect to.unpack(result.packed) == [0x3c00, 0x7e01, 0xfc00, 0xfeaa]
  expect result.tally == Tally { exact: 1, reserved: 3 }
}

test "a NaN with no counterpart is refused, or becomes the stand-in just as it was given" {
  expect convert(ieee_single, ibm_single, 0x7fc0_0001, keeping) fails NoCounterpart {
    word: 0x7fc0_0001,
    ..,
  }

  expect convert(ieee_single, ibm_single, 0x7fc0_0001, Options { ..keeping, stand_in: 0x7fff_ffff })
    == (0x7fff_ffff, :replaced)
}

test "infinities, named patterns and an unlisted sign bit have no payload" {
  expect carried(cdc_6600, cdc_6600, 0o3777_4000_0000_0000_0005) == 0o3777_0000_0000_0000_0000

  blanks = with_first(ibm_single, :named("blank"), :fields(Fields { exponent: :only(0x7f) }))
  expect carried(blanks, blanks, 0x7f12_3456) == 0x7f00_0000

  // This target tells a payload of 0 from none, since its usual NaN has a fraction of 1.
  to = with_first(vax_f, :not_a_number, :word(0x8000_0001))
  listed = with_first(pdp10_single, :not_a_number, :word(pdp10_sign_bit))
  expect carried(pdp10_single, to, pdp10_sign_bit) == 0x8000_0001
  expect carried(listed, to, pdp10_sign_bit) == 0x8000_0000
}

test "a payload is dropped if it would make an infinity" {
  expect carried(ieee_double, ieee_single, 0x7ff0_0000_0000_0001) == 0x7fc0_0000
  expect carried(vax_f, ieee_single, 0x8000_0000) == 0xffc0_0000
}

test "a NaN whose payload was dropped can look like another code" {
  double = carried(vax_f, ieee_double, 0x8000_0000)
  expect carried(ieee_double, vax_f, double) == 0x8040_0000
  expect carried(vax_f, ieee_double, 0x8040_0000) == double
}

test "a payload is dropped if it would make a number, a named pattern or an unlisted sign bit" {
  one_nan = with_first(ibm_single, :not_a_number, :word(0x7fff_ffff))
  expect carried(ieee_single, one_nan, 0x7fc0_0001) == 0x7fff_ffff

  jammed = with_first(ieee_half, :named("jammed"), :word(0x7e05))
  expect carried(ieee_half, jammed, 0x7e05) == 0x7e00

  low_codes = Fields { exponent: :only(0), fraction: :between(1, 7) }
  flagged = with_first(pdp10_single, :not_a_number, :fields(low_codes))
  expect carried(vax_f, flagged, 0x8000_0000) == 0o777_777_777_777
}

// Few invented machines would have room for a payload, so most of these get an exponent for NaNs,
// less whatever their other patterns took.
fn machine_with_nans(edit rng: Rng, limits: invent.Limits) -> Description {
  machine = invent.machine(edit rng, limits)
  if rng.chance(0.2) { return machine }

  code = invent.edgy(edit rng, 0, Int(model.exponent_count(machine) - 1))
  flagged = with_last(machine, :not_a_number, :fields(Fields { exponent: :only(code) }))
  _ = Layout(flagged) catch :hidden_pattern(_) | :no_zero { return machine }
  flagged
}

fn is_listed_nan(layout: Description, fields: model.Fields) -> Bool {
  reading = model.reading_of(layout, fields)
  reading.meaning == :not_a_number and not reading.is_unlisted
}

// The fields that a word has to get, given what it becomes with the option off. This is none if the
// option mustn't change it.
fn expected(from: Description, to: Description, word: u64, usual: Converted) -> model.Fields? {
  given = model.fields_of(from, word)
  if usual.outcome is :replaced or not is_listed_nan(from, given) { return none }

  (had, has) = (i128(1) << model.fraction_bits(from), i128(1) << model.fraction_bits(to))
  var fields = model.fields_of(to, usual.word)
  fields.fraction = (given.fraction % had) * has / had
  if fields.fraction == 0 and fields.negative and to.negatives is :twos_complement_fraction {
    fields.fraction = has
  }

  if is_listed_nan(to, fields) { fields } else { none }
}

// Expects the option to change just what the model says, singly and in an array.
fn check_payloads(from: Description, to: Description, options: Options, words: [u64]) {
  plain = Converter(Layout(from), Layout(to), options)
  keeper = Converter(Layout(from), Layout(to), Options { ..options, keep_payloads: true })
  for word in words {
    (usual, kept) = (plain.convert_word(word), keeper.convert_word(word))
    if expected(from, to, word, usual) is some(fields) {
      expect kept.outcome is :reserved and model.fields_of(to, kept.word) == fields
    } else {
      expect kept == usual
    }
  }

  packed = model.pack(from, words)
  result = keeper.convert(packed, words.size)
  expect result.packed == model.pack(to, words.map(word => keeper.convert_word(word).word))
  expect result.tally == plain.convert(packed, words.size).tally
  expect keeper.forecast() == plain.forecast()
}

test "every word of a tiny layout keeps what the model says" (seed: u64, rounding: Rounding) {
  var rng = random.new(seed)
  (from, to) = (machine_with_nans(edit rng, invent.tiny), machine_with_nans(edit rng, invent.tiny))
  check_payloads(
    from,
    to,
    Options { rounding, stand_in: invent.word(edit rng, to) },
    invent.every_word(from),
  )
}

test "so do words with wide fractions" (seed: u64, rounding: Rounding) {
  var rng = random.new(seed)
  limits = invent.Limits { exponent: 3, fraction: 63 }
  (from, to) = (machine_with_nans(edit rng, limits), machine_with_nans(edit rng, limits))
  words = List.filled_by(100, _ => invent.word(edit rng, from))
  check_payloads(from, to, Options { rounding, stand_in: invent.word(edit rng, to) }, words)
}
