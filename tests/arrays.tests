// An array gets the answers that its words do singly, and a tally of them.

import random
import ../machines { ibm_single, ieee_single, vax_f }
import ../refloat { Converter, Description, Layout, NoCounterpart, Options, Outcome, Rounding }
import ./invent
import ./model

test "an array with one of everything" {
  (from, to) = (Layout(ieee_single), Layout(vax_f))
  words: List<u64> = [0x3f80_0000, 0, 0x7f7f_ffff, 1, 0x8000_0000, 0x7fc0_0000, 0x7f80_0000]
  result = Converter(from, to, Options { stand_in: 0x8000_0001 }).convert(from.pack(words))
  expect to.unpack(result.packed) == [0x4080_0000, 0, 0x7fff_ffff, 0, 0, 0x8000_0000, 0x8000_0001]
  expect "{result.tally}"
    == "2 exact, 1 overflow, 1 underflow, 1 zero sign lost, 1 reserved, 1 replaced"
  expect result.tally.total() == 7 and result.tally.lost() == 4 and result.tally.out_of_range() == 2
}

test "an empty array" {
  result = Converter(Layout(ibm_single), Layout(vax_f)).convert([])
  expect result.packed == [] and "{result.tally}" == "no values"
}

test "a refusal says which word it was, and leaves the output alone" {
  from = Layout(ieee_single)
  converter = Converter(from, Layout(vax_f))
  packed = from.pack(List.filled_by(700, i => if i is 600 | 650 { 0x7f80_0000 } else { u64(i) }))
  var output: List<u8> = [1, 2]
  expect converter.convert_into(packed, edit output) fails NoCounterpart {
    word: 0x7f80_0000,
    index: 600,
  }

  expect converter.convert_into(packed[1..], edit output) fails :not_whole_words(2799)
  expect output == [1, 2]
}

// Expects an array to convert just as its words do one at a time.
fn check_array(from: Description, to: Description, rounding: Rounding, words: [u64]) {
  converter = Converter(Layout(from), Layout(to), Options { rounding, stand_in: 1 })
  singly = words.map(word => converter.convert_word(word))
  result = converter.convert(model.pack(from, words), words.size)
  expect Layout(to).unpack(result.packed, words.size) == singly.map(each => each.word)
  for outcome in Outcome.all {
    expect result.tally.count(outcome) == singly.count(each => each.outcome == outcome)
  }
}

test "an array of every word of a tiny layout" (seed: u64, rounding: Rounding) {
  var rng = random.new(seed)
  limits = invent.Limits { exponent: 4, fraction: 5 }
  (from, to) = (invent.machine(edit rng, limits), invent.machine(edit rng, limits))
  check_array(from, to, rounding, invent.every_word(from))
}

test "an array of a wide layout's words" (seed: u64, rounding: Rounding) {
  var rng = random.new(seed)
  limits = invent.Limits { exponent: invent.pick(edit rng, [4, 8, 24, 48]), fraction: 63 }
  (from, to) = (invent.machine(edit rng, limits), invent.machine(edit rng, limits))
  words = List.filled_by(300, _ => invent.word(edit rng, from))
  check_array(from, to, rounding, words)
  check_array(from, invent.relative(edit rng, from), rounding, words)
}

// Lanes only do the 2^24 binades of a target that are nearest to 1.
test "values at the edges of the binades that lanes do" {
  digit_bits = each(1, 3, 7, 31)
  bias = each(0, 1 << 29, 1 << 30)
  from = Description {
    fields: [:sign, :exponent(40), :fraction(23)],
    bias: 1 << 39,
    leading_bit: :hidden_with_zero_word,
  }

  to = Description {
    fields: [:sign, :exponent(30), :fraction(31)],
    base: 1 << digit_bits,
    bias,
    negatives: :twos_complement_fraction,
  }

  var words = List<u64>()
  for edge in [-(1 << 24), -(1 << 23), 0, 1 << 23, 1 << 24] {
    for exponent in edge - 130..edge + 130 {
      word = u64((1 << 39) + exponent) << 23
      words.extend([word, word | (1 << 63), word | 0x7f_ffff, word | 0x2a_aaab | (1 << 63)])
    }
  }

  check_array(from, to, :nearest, words)
}
