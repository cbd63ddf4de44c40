// The sign bit alone of a two's complement layout, which reads as a NaN even if it isn't listed.

import random { Rng }
import ../machines { ieee_double, ieee_single, pdp10_single, vax_f }
import ../refloat { Converter, Description, Forecast, Layout, Meaning, NoCounterpart, Options }
import ./helpers { convert, hexadecimal, pdp10_sign_bit, shown, with_last }
import ./invent
import ./model

test "a sign bit alone is no number in two's complement" {
  expect shown(Description { ..hexadecimal, negatives: :twos_complement }, 0x800) == "NaN"
}

test "a NaN has no counterpart on a machine that lists none" {
  (from, to) = (Layout(vax_f), Layout(pdp10_single))
  converter = Converter(from, to)
  expect converter.convert_word(0x8000_0000) fails NoCounterpart { word: 0x8000_0000, .. }
  expect converter.convert(from.pack([0, 0x8000_0000])) fails NoCounterpart { index: 1, .. }
  expect converter.forecast() == Forecast { no_counterpart: 0x8000_0000 }
  expect not converter.forecast().is_lossless()

  stand_in = each(0, pdp10_sign_bit)
  expect convert(vax_f, pdp10_single, 0x8000_0000, Options { stand_in }) == (stand_in, :replaced)
}

test "a NaN of either sign becomes the one that's listed" {
  to = with_last(pdp10_single, :not_a_number, :word(0o377_777_777_777))
  expect convert(ieee_single, to, each(0x7fc0_0000, 0xffc0_0000)) == (0o377_777_777_777, :reserved)
}

test "a sign bit that's listed as a NaN is a counterpart like any other" {
  listed = with_last(pdp10_single, :not_a_number, :word(pdp10_sign_bit))
  expect Converter(Layout(vax_f), Layout(listed)).forecast().is_lossless()
  expect convert(vax_f, listed, 0x8000_0000) == (pdp10_sign_bit, :reserved)

  // So it doesn't become one that isn't listed.
  expect Converter(Layout(listed), Layout(pdp10_single)).forecast()
    == Forecast { no_counterpart: pdp10_sign_bit }
}

// What the PDP-10's unlisted sign bit becomes, in a pair that has to be lossless.
fn unlisted_in(to: Description) -> u64 {
  (written, outcome) = convert(pdp10_single, to, pdp10_sign_bit)
  expect outcome is :reserved
  expect Converter(Layout(pdp10_single), Layout(to)).forecast().is_lossless()
  written
}

test "an unlisted sign bit is a negative NaN, and can become another" {
  expect unlisted_in(pdp10_single) == pdp10_sign_bit
  expect unlisted_in(ieee_double) == 0xfff8_0000_0000_0000

  // It keeps its sign before anything else, and then prefers a word that's listed.
  positive = with_last(pdp10_single, :not_a_number, :word(0o201_000_000_000))
  negative = with_last(pdp10_single, :not_a_number, :word(0o576_777_777_777))
  expect unlisted_in(positive) == pdp10_sign_bit
  expect unlisted_in(negative) == 0o576_777_777_777
}

fn listed_meaning(layout: Description, word: u64) -> Meaning? {
  fields = model.fields_of(layout, word)
  layout.reserved.first_where(each => model.matches(layout, each.pattern, fields))?.meaning
}

// Half of these are in two's complement, which few invented machines would be.
fn machine_often_in_twos(edit rng: Rng) -> Description {
  wants_twos = rng.chance(0.5)
  loop {
    machine = invent.machine(edit rng, invent.tiny)
    if (machine.negatives is :twos_complement) == wants_twos { return machine }
  }
}

test "a listed pattern only becomes a word that the target lists with its meaning" (seed: u64) {
  var rng = random.new(seed)
  (from, to) = (machine_often_in_twos(edit rng), machine_often_in_twos(edit rng))
  converter = Converter(Layout(from), Layout(to))
  for word in invent.every_word(from) {
    meaning = listed_meaning(from, word) else continue
    converted = converter.convert_word(word) catch NoCounterpart(_) {
      expect not converter.forecast().is_lossless()
      continue
    }

    expect listed_meaning(to, converted.word) == meaning
  }
}

test "a layout is lossless to itself, whatever it lists" (seed: u64) {
  var rng = random.new(seed)
  layout = Layout(machine_often_in_twos(edit rng))
  expect Converter(layout, layout).forecast().is_lossless()
}
