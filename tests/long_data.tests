// Long data that's converted in pieces: where it may be cut, and how the output joins up.

import random
import ../machines { ibm_single, ieee_double, ieee_single, pdp10_single, vax_f }
import ../refloat {
  Conversion, Converter, Description, Layout, NoCounterpart, Options, Order, Tally, WrongSize,
}
import ./helpers { of_width }
import ./invent
import ./model

test "converting in pieces gives the same bytes and tally" {
  var rng = random.new(1)
  from = Layout(pdp10_single)
  converter = Converter(from, Layout(ieee_single))
  packed = from.pack(List.filled_by(101, _ => invent.word(edit rng, pdp10_single)))

  var output = List<u8>(), tally = Tally {}
  for piece in packed.chunks(from.packed_size(8)) {
    tally.add(converter.convert_into(piece, edit output))
  }

  whole = converter.convert(packed)
  expect output == whole.packed and tally == whole.tally and tally.total() == 101
}

test "a block of tape that ends inside a word is refused" {
  from = Layout(pdp10_single)
  converter = Converter(from, Layout(ieee_double))
  tape = from.pack(List.filled(2048, u64(0o201_400_000_000)))
  expect tape.size == 9216

  var output: List<u8> = [1, 2]
  expect converter.convert_into(tape[..2048], edit output) fails :cut_inside_word(2048)
  expect output == [1, 2]

  output.clear()
  var tally = Tally {}
  for piece in tape.chunks(2016) { tally.add(converter.convert_into(piece, edit output)) }

  expect Layout(ieee_double).unpack(output) == List.filled(2048, F64(1).bits())
  expect tally == Tally { exact: 2048 }
}

test "a set bit after the last word is refused, unless there's a count" {
  from = Layout(pdp10_single)
  converter = Converter(from, Layout(ieee_double))
  whole = Conversion {
    packed: Layout(ieee_double).pack([F64(1).bits()]),
    tally: Tally { exact: 1 },
  }

  expect converter.convert([0x40, 0xc0, 0, 0, 0]) == whole

  cut: List<u8> = [0x40, 0xc0, 0, 0, 4]
  expect converter.convert(cut) fails :cut_inside_word(5)
  expect from.unpack(cut) fails :cut_inside_word(5)
  expect converter.convert(cut, 1) == whole and from.unpack(cut, 1) == [0o201_400_000_000]
}

test "a little-endian layout's leftover bits are at the top of the last byte" {
  from = Description { fields: [:sign, :exponent(4), :fraction(7)], bias: 8, order: :little_endian }
  converter = Converter(Layout(from), Layout(ieee_single))
  expect Layout(ieee_single).unpack(converter.convert([0xc0, 0x04]).packed) == [0x3f80_0000]
  expect converter.convert([0xc0, 0x14]) fails :cut_inside_word(2)
}

test "a cut is refused after a wrong size, and before any word" {
  converter = Converter(Layout(pdp10_single), Layout(ibm_single))
  expect converter.convert([0x80, 0, 0, 0, 0, 1]) fails :not_whole_words(6)
  expect converter.convert([0x80, 0, 0, 0, 1], 2) fails :not_the_count(5, 2)
  expect converter.convert([0x80, 0, 0, 0, 1]) fails :cut_inside_word(5)
  expect converter.convert([0x80, 0, 0, 0, 0]) fails NoCounterpart { index: 0, .. }

  // A byte holds one word of three bits, or two, and has its last bit left over either way.
  narrow = Layout(of_width(3))
  expect narrow.unpack([1]) fails :needs_count(1)
}

test "with no count, bytes are accepted just if their words pack back into them" {
  (width, order) = (each(2..=64), each(Order.big_endian, :little_endian))
  machine = of_width(width, order)
  layout = Layout(machine)
  converter = Converter(layout, Layout(ieee_double))
  var rng = random.new(1)
  for count in 1..=9 {
    var bytes = rng.bytes(layout.packed_size(count))

    // Bytes that could be another number of words are refused for their size.
    if [count - 1, count + 1].any(other => layout.packed_size(other) == bytes.size) { continue }

    for bit in 0..8 {
      bytes[bytes.size - 1] = u8(1) << bit
      words = layout.unpack(bytes, count)
      whole = model.pack(machine, words)
      expect converter.convert(bytes, count) == converter.convert(whole)
      if whole == bytes {
        expect layout.unpack(bytes) == words
      } else {
        expect layout.unpack(bytes) fails :cut_inside_word(_)
        expect converter.convert(bytes) fails :cut_inside_word(_)
      }
    }
  }
}

// The number 1, as an IEEE single's bytes and as a PDP-10's word.
const one: List<u8> = [0, 0, 0x80, 0x3f]
const pdp10_one: u64 = 0o201_400_000_000

test "no word is added after padding" {
  to = Layout(pdp10_single)
  converter = Converter(Layout(ieee_single), to)
  var output = List<u8>()
  expect converter.convert_into(one, edit output) == Tally { exact: 1 }
  expect converter.convert_into(one, edit output) fails :output_ends_inside_word(5)
  expect converter.convert_into(one, edit output, 1) fails :output_ends_inside_word(5)
  expect converter.convert_into([], edit output) == Tally {}
  expect output == [0x40, 0xc0, 0, 0, 0]

  output.clear()
  for _ in 0..2 {
    expect converter.convert_into(one + one, edit output) == Tally { exact: 2 }
  }

  expect output.size == 18 and to.unpack(output) == List.filled(4, pdp10_one)
}

test "the output is refused after a wrong size or a cut, and before any word" {
  converter = Converter(Layout(ieee_single), Layout(pdp10_single))
  nan: List<u8> = [0, 0, 0xc0, 0x7f]
  var output: List<u8> = [0x40, 0xc0, 0, 0, 0]
  expect converter.convert_into([0, 0, 0x80], edit output) fails :not_whole_words(3)
  expect converter.convert_into(one, edit output, 2) fails :not_the_count(4, 2)
  expect converter.convert_into(nan, edit output) fails :output_ends_inside_word(5)
  expect converter.convert(nan) fails NoCounterpart { index: 0, .. }

  copier = Converter(Layout(pdp10_single), Layout(pdp10_single))
  expect copier.convert_into([0x40, 0xc0, 0, 0, 4], edit output) fails :cut_inside_word(5)
  expect output == [0x40, 0xc0, 0, 0, 0]
}

test "a refused word's index counts from the start of its piece" {
  converter = Converter(Layout(ieee_single), Layout(vax_f))
  infinity: List<u8> = [0, 0, 0x80, 0x7f]
  var output = List<u8>()
  _ = converter.convert_into(Layout(ieee_single).pack([0x3f80_0000; 8]), edit output)
  expect output.size == 32

  before = copy output
  expect converter.convert_into(one + one + infinity, edit output) fails NoCounterpart {
    word: 0x7f80_0000,
    index: 2,
  }

  expect output == before
}

test "padding that's as long as a narrow word reads back as one" {
  to = Layout(Description { fields: [:exponent(2), :fraction(2)], bias: 1 })
  converter = Converter(Layout(ieee_single), to)
  var output = List<u8>()
  for _ in 0..2 { _ = converter.convert_into(one, edit output) }

  expect output == [0xa0, 0xa0]
  expect to.unpack(output, 4) == [10, 0, 10, 0]
  expect to.unpack(output) fails :needs_count(2)
}

test "words that are whole bytes can follow any header" {
  var output: List<u8> = [1, 2]
  _ = Converter(Layout(ieee_single), Layout(ieee_double)).convert_into(one, edit output)
  expect output == [1, 2, 0, 0, 0, 0, 0, 0, 0xf0, 0x3f]
}

test "other words can only follow a header that's as long as some number of them" {
  (width, order) = (each(2..=64), each(Order.big_endian, :little_endian))
  to = of_width(width, order)
  converter = Converter(Layout(ieee_single), Layout(to))
  for size in 0..=width {
    header = List.filled(size, u8(0xff))
    var output = copy header
    if width % 8 == 0 or any count in 0..=8 * size { count * width == 8 * size } {
      _ = converter.convert_into(one, edit output)
      expect output == header + converter.convert(one).packed
    } else {
      expect converter.convert_into(one, edit output) fails :output_ends_inside_word(_)
      expect output == header
    }
  }
}

test "the pieces that are accepted read back as all their words, in order" (seed: u64) {
  var rng = random.new(seed)
  (from, to) = (invent.machine(edit rng, invent.wide), invent.machine(edit rng, invent.wide))
  if model.width_of(to) < 8 { return }

  converter = Converter(Layout(from), Layout(to), Options { stand_in: 1 })
  var output = List<u8>(), written = List<u64>()
  for _ in 0..6 {
    count = invent.pick(edit rng, [0, 1, 2, 4, 8, rng.below(20)])
    words = List.filled_by(count, _ => invent.word(edit rng, from))
    _ = converter.convert_into(model.pack(from, words), edit output, count) catch WrongSize(_) {
      // Only padding can stand in the way of a piece.
      expect count > 0 and written.size * model.width_of(to) % 8 != 0
      continue
    }

    for word in words { written.push(converter.convert_word(word).word) }
    expect output == model.pack(to, written)
  }
}
