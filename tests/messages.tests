import ../refloat { BadDescription, Forecast, NoCounterpart, WordTooWide, WrongSize }

test "a refusal says what was wrong" {
  expect "{NoCounterpart { word: 0x7c00, index: 3 }}"
    == "word 3 is the reserved pattern 0x7c00, which has no counterpart in the target"
  expect "{WordTooWide { word: 0x100 }}" == "0x100 has more bits than its layout"
  expect "{WrongSize.not_whole_words(5)}" == "5 bytes aren't a whole number of words"
  expect "{WrongSize.needs_count(3)}"
    == "3 bytes could end in padding or in a word, so give the count"
  expect "{WrongSize.not_the_count(4, 2)}" == "4 bytes aren't the size of 2 words"
  expect "{WrongSize.cut_inside_word(5)}"
    == "the data may be cut inside a word, since its 5 bytes have a bit set after the last whole "
      + "word; giving the count accepts it"
  expect "{WrongSize.output_ends_inside_word(5)}"
    == "the output ends inside a word, after 5 bytes, so no words can be added to it; cut the data "
      + "at multiples of 8 words"
  expect "{BadDescription.hidden_pattern(3)}"
    == "earlier patterns give other meanings to every word of reserved pattern 3, so list it earlier"
  expect "{BadDescription.one_sided_pattern(0)}"
    == "reserved pattern 0 is for either sign, but matches words of only one, so give each sign its "
      + "own pattern"
}

test "a forecast names each risk by itself" {
  expect "{Forecast { rounded: 0 }}" == "at risk: rounding"
  expect "{Forecast { overflow: 0 }}" == "at risk: overflow"
  expect "{Forecast { underflow: 0 }}" == "at risk: underflow"
  expect "{Forecast { zero_sign_lost: 0 }}" == "at risk: the sign of zero"
  expect "{Forecast { no_counterpart: 0 }}" == "at risk: reserved patterns"
}
