// The text of refusals and forecasts.

import ../machines { ibm_single, pdp10_single }
import ../refloat {
  BadDescription, Description, Fields, Forecast, Layout, NoCounterpart, WordTooWide, WrongSize,
}
import ./helpers { missing, with_last }

test "a refusal says what was wrong" {
  expect "{NoCounterpart { word: 0x7c00, index: 3 }}"
    == "word 3 is the reserved pattern 0x7c00, which has no counterpart in the target"
  expect "{WordTooWide { word: 0x100 }}" == "0x100 has more bits than its layout"
  expect "{WrongSize.not_whole_words(5)}" == "5 bytes aren't a whole number of words"
  expect "{WrongSize.needs_count(3)}"
    == "3 bytes could end in padding or in a word, so give the count"
  expect "{WrongSize.not_the_count(4, 2)}" == "4 bytes aren't the size of 2 words"
  expect "{WrongSize.cut_inside_word(5)}"
    == "the data may be cut inside a word, since its 5 bytes have a bit set after the last whole "
      + "word; giving the count accepts it"
  expect "{WrongSize.output_ends_inside_word(5)}"
    == "the output ends inside a word, after 5 bytes, so no words can be added to it; cut the data "
      + "at multiples of 8 words"
  expect "{BadDescription.hidden_pattern(3)}"
    == "earlier patterns give other meanings to every word of reserved pattern 3, so list it earlier"
  expect "{BadDescription.one_sided_pattern(0)}"
    == "reserved pattern 0 is for either sign, but matches words of only one, so give each sign its "
      + "own pattern"
}

fn refusal_of(machine: Description) -> Text {
  _ = Layout(machine) catch refusal { return "{refusal}" }
  "accepted"
}

test "a description that's refused is told why" {
  expect refusal_of(Description { ..ibm_single, base: 10 })
    == "the base has to be 2, 4, 8, 16 or a higher power of two"
  expect refusal_of(Description { fields: [:sign, :exponent(15), :fraction(64)], bias: 0 })
    == "a layout can have at most 64 bits"
  expect refusal_of(Description { ..pdp10_single, order: :pdp_endian })
    == "pdp_endian needs a width that's a multiple of 16"
  expect refusal_of(with_last(ibm_single, missing, :fields(Fields { fraction: :only(0) })))
    == "every way to write zero is reserved"
}

test "a forecast names each risk by itself" {
  expect "{Forecast { rounded: 0 }}" == "at risk: rounding"
  expect "{Forecast { overflow: 0 }}" == "at risk: overflow"
  expect "{Forecast { underflow: 0 }}" == "at risk: underflow"
  expect "{Forecast { zero_sign_lost: 0 }}" == "at risk: the sign of zero"
  expect "{Forecast { no_counterpart: 0 }}" == "at risk: reserved patterns"
}
