// The sign bit alone of a two's complement layout, which reads as a NaN even if it isn't listed.

import ../machines { ieee_single, pdp10_single, vax_f }
import ../refloat {
  Converted, Converter, Description, Forecast, Layout, NoCounterpart, Options, Reserved,
}

const lone_sign: u64 = 0o400_000_000_000

fn pdp10_with_nan(word: u64) -> Layout {
  nan = Reserved { meaning: :not_a_number, pattern: :word(word) }
  Layout(Description { ..pdp10_single, reserved: [nan] })
}

test "a NaN has no counterpart on a machine that lists none" {
  (from, to) = (Layout(vax_f), Layout(pdp10_single))
  converter = Converter(from, to)
  expect converter.convert_word(0x8000_0000) fails NoCounterpart { word: 0x8000_0000, .. }
  expect converter.convert(from.pack([0, 0x8000_0000])) fails NoCounterpart { index: 1, .. }
  expect converter.forecast() == Forecast { no_counterpart: 0x8000_0000 }
  expect not converter.forecast().is_lossless()

  stand_in = each(0, lone_sign)
  expect Converter(from, to, Options { stand_in }).convert_word(0x8000_0000)
    == Converted { word: stand_in, outcome: :replaced }
}

test "a NaN of either sign becomes the one that's listed" {
  converter = Converter(Layout(ieee_single), pdp10_with_nan(0o377_777_777_777))
  expect converter.convert_word(each(0x7fc0_0000, 0xffc0_0000))
    == Converted { word: 0o377_777_777_777, outcome: :reserved }
}
