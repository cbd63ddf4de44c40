// What a forecast foretells. test/forecast_times.stet checks how long it takes.

import random
import ../machines {
  bfloat16, burroughs_b5500, cdc_6600, hp_2100, ibm_double, ibm_single, ieee_double, ieee_half,
  ieee_single, mil_1750a_extended, mil_1750a_single, pdp10_single, univac_1100_single, vax_d, vax_f,
}
import ../refloat { Converter, Description, Forecast, Layout, Options, Outcome }
import ./helpers { missing, with_first, with_last }
import ./invent

fn converter_for(from: Description, to: Description) -> Converter {
  Converter(Layout(from), Layout(to), Options { stand_in: 0 })
}

// Returns the forecast as it prints, and expects a stand-in to make no difference to it.
fn outlook(from: Description, to: Description) -> Text {
  forecast = Converter(Layout(from), Layout(to)).forecast()
  expect converter_for(from, to).forecast() == forecast
  "{forecast}"
}

test outlook {
  ieee_single, ieee_double             => "lossless"
  ibm_single, ieee_double              => "lossless"
  vax_f, ieee_double                   => "lossless"
  pdp10_single, ieee_double            => "lossless"
  ibm_double, ibm_double               => "lossless"
  vax_d, ieee_double                   => "at risk: rounding"
  ibm_single, ieee_single              => "at risk: rounding, overflow, underflow"
  ieee_single, ibm_single              => "at risk: rounding, reserved patterns"
  univac_1100_single, pdp10_single     => "at risk: the sign of zero"
  ieee_half, vax_f                     => "at risk: the sign of zero, reserved patterns"
  mil_1750a_single, ieee_double        => "lossless"
  mil_1750a_single, ieee_single        => "at risk: rounding, underflow"
  mil_1750a_single, hp_2100            => "lossless"
  hp_2100, mil_1750a_single            => "lossless"
  mil_1750a_single, mil_1750a_extended => "lossless"
  mil_1750a_extended, mil_1750a_single => "at risk: rounding, overflow, underflow"
  burroughs_b5500, ieee_double         => "lossless"
  cdc_6600, ieee_double                => "at risk: overflow"
}

fn examples(forecast: Forecast) -> List<(Outcome, u64?)> {
  [
    (:rounded, forecast.rounded),
    (:overflow, forecast.overflow),
    (:underflow, forecast.underflow),
    (:zero_sign_lost, forecast.zero_sign_lost),
    (:replaced, forecast.no_counterpart),
  ]
}

// Expects each example to suffer its loss, and each loss among the words to have been foretold.
// Given every word, that leaves only one right forecast.
fn check_forecast(from: Description, to: Description, words: [u64]) {
  converter = converter_for(from, to)
  forecast = converter.forecast()
  seen = Set.of(words.map(word => converter.convert_word(word).outcome))
  for (loss, example) in examples(forecast) {
    expect if example is some(word) {
      converter.convert_word(word).outcome == loss
    } else {
      not seen.has(loss)
    }
  }

  expect forecast.is_lossless() == examples(forecast).all(((_, example)) => example is none)
}

test "the forecast for tiny layouts is what trying every word shows" (seed: u64) {
  var rng = random.new(seed)
  from = invent.machine(edit rng, invent.tiny)
  check_forecast(from, invent.machine(edit rng, invent.tiny), invent.every_word(from))
  check_forecast(from, invent.relative(edit rng, from), invent.every_word(from))
}

// These have enough exponents that the search skips most of them.
test "so is the forecast for layouts with long exponents" (seed: u64) {
  var rng = random.new(seed)
  from = invent.machine(edit rng, invent.Limits { exponent: 10, fraction: 2 })
  check_forecast(from, invent.relative(edit rng, from), invent.every_word(from))
}

test "no word of a wide layout suffers a loss that wasn't foretold" (seed: u64) {
  var rng = random.new(seed)
  from = invent.machine(edit rng, invent.Limits {
    exponent: invent.pick(edit rng, [6, 48]),
    fraction: 63,
  })

  words = List.filled_by(200, _ => invent.word(edit rng, from))
  check_forecast(from, invent.relative(edit rng, from), words)
  check_forecast(from, from, words)
  expect converter_for(from, from).forecast().is_lossless()
}

test "one reserved word among 2^64 is enough for a loss" {
  vast = Description {
    fields: [:sign, :exponent(48), :fraction(15)],
    bias: 1 << 47,
    leading_bit: :hidden_with_zero_word,
  }

  word: u64 = 0xb141_5926_5358_9793
  holed = with_last(vast, missing, :word(word))
  expect converter_for(vast, holed).forecast() == Forecast { rounded: word }
  expect converter_for(holed, vast).forecast() == Forecast { no_counterpart: word }
}

test "a loss that only one exponent in each digit suffers is found" {
  // The target's range is the wider, and its seven bits hold five unless its first digit is 1.
  from = Description {
    fields: [:exponent(20), :fraction(4)],
    bias: (1 << 19) + each(0..4),
    leading_bit: :hidden_with_zero_exponent,
  }

  to = Description { fields: [:exponent(20), :fraction(7)], base: 16, bias: 1 << 19 }
  expect outlook(from, to) == "at risk: rounding"
  expect outlook(from, Description { ..to, fields: [:exponent(20), :fraction(8)] }) == "lossless"
}

test "a lossless pair drops a NaN's payload, unless both descriptions name it" {
  plain = converter_for(ieee_half, ieee_single)
  expect plain.forecast().is_lossless() and plain.convert_word(0x7e05).word == 0x7fc0_0000

  named = converter_for(
    with_first(ieee_half, :named("jammed"), :word(0x7e05)),
    with_first(ieee_single, :named("jammed"), :word(0x7fc0_0005)),
  )
  expect named.forecast().is_lossless() and named.convert_word(0x7e05).word == 0x7fc0_0005
}

test "a lossless pair merges the signs of a named pattern, unless each has a name of its own" {
  high = with_first(ieee_half, :named("off scale"), :word(0x7e05))
  merged = converter_for(with_first(high, :named("off scale"), :word(0xfe05)), high)
  expect merged.forecast().is_lossless() and merged.convert_word(0xfe05).word == 0x7e05

  both = with_first(high, :named("below scale"), :word(0xfe05))
  expect converter_for(both, high).forecast() == Forecast { no_counterpart: 0xfe05 }
  expect converter_for(both, both).convert_word(0xfe05).word == 0xfe05
}

test "a double that reserves the word for 1 can't hold every bfloat16" {
  holed = with_last(ieee_double, missing, :word(0x3ff0_0000_0000_0000))
  expect converter_for(bfloat16, holed).forecast() == Forecast { rounded: 0x3f80 }
}

// The search finds its way by the last bits of the two significands, which these put far apart.
test "a reserved word is found however much wider one fraction is than the other" {
  narrow = Description {
    fields: [:exponent(9), :fraction(1)],
    bias: 256,
    whole_bits: 1,
    leading_bit: :hidden_with_zero_word,
  }

  width = each(1..=55)
  wide = Description { ..narrow, fields: [:exponent(9), :fraction(width)] }
  expect converter_for(narrow, with_last(wide, missing, :word(u64(256) << width))).forecast()
    == Forecast { rounded: 256 << 1 }
}

test "reserving what one word becomes is foretold, in a target with bits to spare" (seed: u64) {
  var rng = random.new(seed)
  from = invent.machine(edit rng, invent.Limits { exponent: 8, fraction: 2 })
  roomy = Description {
    fields: [:sign, :exponent(11), :fraction(invent.edgy(edit rng, 3, 52))],
    bias: 1024 + rng.between(-9, 9),
    leading_bit: :hidden_with_subnormals,
  }

  word = invent.word(edit rng, from)
  if Layout(from).read(word).content is not :number(_) { return }
  holed = with_last(roomy, missing, :word(converter_for(from, roomy).convert_word(word).word))
  expect converter_for(from, holed).forecast().rounded is not none
  check_forecast(from, holed, invent.every_word(from))
}

// Three bits fit unless the target's first digit is 1, which happens to a full significand at one
// exponent in 53. With some of these biases, the first such is over 150 bits from any edge.
test "a loss that only comes round once in many exponents is found" {
  from = Description { fields: [:exponent(7), :fraction(3)], base: 8, bias: each(0..53) }
  to = Description { fields: [:exponent(8), :fraction(54)], base: 1 << 53, bias: 128 }
  expect outlook(from, to) == "at risk: rounding"
  expect outlook(from, Description { ..to, fields: [:exponent(8), :fraction(55)] }) == "lossless"
}
