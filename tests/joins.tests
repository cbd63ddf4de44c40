// Pieces that are converted onto one output.

import random
import ../machines { ieee_double, ieee_single, pdp10_single }
import ../refloat {
  Converter, Description, Layout, NoCounterpart, Options, Order, Tally, WrongSize,
}
import ./invent
import ./model

// The number 1, as an IEEE single's bytes and as a PDP-10's word.
const one: List<u8> = [0, 0, 0x80, 0x3f]
const pdp10_one: u64 = 0o201_400_000_000

test "no word is added after padding" {
  to = Layout(pdp10_single)
  converter = Converter(Layout(ieee_single), to)
  var output = List<u8>()
  expect converter.convert_into(one, edit output) == Tally { exact: 1 }
  expect converter.convert_into(one, edit output) fails :output_ends_inside_word(5)
  expect converter.convert_into(one, edit output, 1) fails :output_ends_inside_word(5)
  expect converter.convert_into([], edit output) == Tally {}
  expect output == [0x40, 0xc0, 0, 0, 0]

  output.clear()
  for _ in 0..2 {
    expect converter.convert_into(one + one, edit output) == Tally { exact: 2 }
  }

  expect output.size == 18 and to.unpack(output) == List.filled(4, pdp10_one)
}

test "the output is refused after a wrong size or a cut, and before any word" {
  converter = Converter(Layout(ieee_single), Layout(pdp10_single))
  nan: List<u8> = [0, 0, 0xc0, 0x7f]
  var output: List<u8> = [0x40, 0xc0, 0, 0, 0]
  expect converter.convert_into([0, 0, 0x80], edit output) fails :not_whole_words(3)
  expect converter.convert_into(one, edit output, 2) fails :not_the_count(4, 2)
  expect converter.convert_into(nan, edit output) fails :output_ends_inside_word(5)
  expect converter.convert(nan) fails NoCounterpart { index: 0, .. }

  copier = Converter(Layout(pdp10_single), Layout(pdp10_single))
  expect copier.convert_into([0x40, 0xc0, 0, 0, 4], edit output) fails :cut_inside_word(5)
  expect output == [0x40, 0xc0, 0, 0, 0]
}

test "words that are whole bytes can follow any header" {
  var output: List<u8> = [1, 2]
  _ = Converter(Layout(ieee_single), Layout(ieee_double)).convert_into(one, edit output)
  expect output == [1, 2, 0, 0, 0, 0, 0, 0, 0xf0, 0x3f]
}

test "other words can only follow a header that's as long as some number of them" {
  (width, order) = (each(2..=64), each(Order.big_endian, :little_endian))
  to = Description { fields: [:exponent(1), :fraction(width - 1)], bias: 0, order }
  converter = Converter(Layout(ieee_single), Layout(to))
  for size in 0..=width {
    header = List.filled(size, u8(0xff))
    var output = copy header
    if width % 8 == 0 or any count in 0..=8 * size { count * width == 8 * size } {
      _ = converter.convert_into(one, edit output)
      expect output == header + converter.convert(one).packed
    } else {
      expect converter.convert_into(one, edit output) fails :output_ends_inside_word(_)
      expect output == header
    }
  }
}

test "the pieces that are accepted read back as all their words, in order" (seed: u64) {
  var rng = random.new(seed)
  (from, to) = (invent.machine(edit rng, invent.wide), invent.machine(edit rng, invent.wide))
  if model.width_of(to) < 8 { return }

  converter = Converter(Layout(from), Layout(to), Options { stand_in: 1 })
  var output = List<u8>(), written = List<u64>()
  for _ in 0..6 {
    count = invent.pick(edit rng, [0, 1, 2, 4, 8, rng.below(20)])
    words = List.filled_by(count, _ => invent.word(edit rng, from))
    _ = converter.convert_into(model.pack(from, words), edit output, count) catch WrongSize(_) {
      // Only padding can stand in the way of a piece.
      expect count > 0 and written.size * model.width_of(to) % 8 != 0
      continue
    }

    for word in words { written.push(converter.convert_word(word).word) }
    expect output == model.pack(to, written)
  }
}
