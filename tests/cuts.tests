// Data that ends partway through a word.

import random
import ../machines { ieee_double, pdp10_single }
import ../refloat { Converter, Description, Layout, Order, WrongSize }
import ./model

test "a block of tape that ends inside a word is refused" {
  from = Layout(pdp10_single)
  converter = Converter(from, Layout(ieee_double))
  tape = from.pack(List.filled(2048, u64(0o201_400_000_000)))
  expect tape.size == 9216

  var output: List<u8> = [1, 2]
  expect converter.convert_into(tape[..2048], edit output) fails WrongSize(_)
  expect output == [1, 2]
}

test "with no count, bytes are accepted just if their words pack back into them" {
  (width, order) = (each(2..=64), each(Order.big_endian, :little_endian))
  machine = Description { fields: [:exponent(1), :fraction(width - 1)], bias: 0, order }
  layout = Layout(machine)
  converter = Converter(layout, Layout(ieee_double))
  var rng = random.new(1)
  for count in 1..=9 {
    var bytes = rng.bytes(layout.packed_size(count))

    // Bytes that could be another number of words are refused for their size.
    if [count - 1, count + 1].any(other => layout.packed_size(other) == bytes.size) { continue }

    for bit in 0..8 {
      bytes[bytes.size - 1] = u8(1) << bit
      words = layout.unpack(bytes, count)
      whole = model.pack(machine, words)
      expect converter.convert(bytes, count) == converter.convert(whole)
      if whole == bytes {
        expect layout.unpack(bytes) == words
      } else {
        expect layout.unpack(bytes) fails WrongSize(_)
        expect converter.convert(bytes) fails WrongSize(_)
      }
    }
  }
}
