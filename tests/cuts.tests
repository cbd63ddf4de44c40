// Data that ends partway through a word.

import random
import ../machines { ibm_single, ieee_double, ieee_single, pdp10_single }
import ../refloat { Conversion, Converter, Description, Layout, NoCounterpart, Order, Tally }
import ./model

test "a block of tape that ends inside a word is refused" {
  from = Layout(pdp10_single)
  converter = Converter(from, Layout(ieee_double))
  tape = from.pack(List.filled(2048, u64(0o201_400_000_000)))
  expect tape.size == 9216

  var output: List<u8> = [1, 2]
  expect converter.convert_into(tape[..2048], edit output) fails :cut_inside_word(2048)
  expect output == [1, 2]

  output.clear()
  var tally = Tally {}
  for piece in tape.chunks(2016) { tally.add(converter.convert_into(piece, edit output)) }

  expect Layout(ieee_double).unpack(output) == List.filled(2048, F64(1).bits())
  expect tally == Tally { exact: 2048 }
}

test "a set bit after the last word is refused, unless there's a count" {
  from = Layout(pdp10_single)
  converter = Converter(from, Layout(ieee_double))
  one = Conversion { packed: Layout(ieee_double).pack([F64(1).bits()]), tally: Tally { exact: 1 } }
  expect converter.convert([0x40, 0xc0, 0, 0, 0]) == one

  cut: List<u8> = [0x40, 0xc0, 0, 0, 4]
  expect converter.convert(cut) fails :cut_inside_word(5)
  expect from.unpack(cut) fails :cut_inside_word(5)
  expect converter.convert(cut, 1) == one and from.unpack(cut, 1) == [0o201_400_000_000]
}

test "a little-endian layout's leftover bits are at the top of the last byte" {
  from = Description { fields: [:sign, :exponent(4), :fraction(7)], bias: 8, order: :little_endian }
  converter = Converter(Layout(from), Layout(ieee_single))
  expect Layout(ieee_single).unpack(converter.convert([0xc0, 0x04]).packed) == [0x3f80_0000]
  expect converter.convert([0xc0, 0x14]) fails :cut_inside_word(2)
}

test "a cut is refused after a wrong size, and before any word" {
  converter = Converter(Layout(pdp10_single), Layout(ibm_single))
  expect converter.convert([0x80, 0, 0, 0, 0, 1]) fails :not_whole_words(6)
  expect converter.convert([0x80, 0, 0, 0, 1], 2) fails :not_the_count(5, 2)
  expect converter.convert([0x80, 0, 0, 0, 1]) fails :cut_inside_word(5)
  expect converter.convert([0x80, 0, 0, 0, 0]) fails NoCounterpart { index: 0, .. }

  // A byte holds one word of three bits, or two, and has its last bit left over either way.
  narrow = Layout(Description { fields: [:exponent(1), :fraction(2)], bias: 0 })
  expect narrow.unpack([1]) fails :needs_count(1)
}

test "with no count, bytes are accepted just if their words pack back into them" {
  (width, order) = (each(2..=64), each(Order.big_endian, :little_endian))
  machine = Description { fields: [:exponent(1), :fraction(width - 1)], bias: 0, order }
  layout = Layout(machine)
  converter = Converter(layout, Layout(ieee_double))
  var rng = random.new(1)
  for count in 1..=9 {
    var bytes = rng.bytes(layout.packed_size(count))

    // Bytes that could be another number of words are refused for their size.
    if [count - 1, count + 1].any(other => layout.packed_size(other) == bytes.size) { continue }

    for bit in 0..8 {
      bytes[bytes.size - 1] = u8(1) << bit
      words = layout.unpack(bytes, count)
      whole = model.pack(machine, words)
      expect converter.convert(bytes, count) == converter.convert(whole)
      if whole == bytes {
        expect layout.unpack(bytes) == words
      } else {
        expect layout.unpack(bytes) fails :cut_inside_word(_)
        expect converter.convert(bytes) fails :cut_inside_word(_)
      }
    }
  }
}
