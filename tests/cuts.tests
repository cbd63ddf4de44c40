// Data that ends partway through a word.

import ../machines { ieee_double, pdp10_single }
import ../refloat { Converter, Layout, WrongSize }

test "a block of tape that ends inside a word is refused" {
  from = Layout(pdp10_single)
  converter = Converter(from, Layout(ieee_double))
  tape = from.pack(List.filled(2048, u64(0o201_400_000_000)))
  expect tape.size == 9216

  var output: List<u8> = [1, 2]
  expect converter.convert_into(tape[..2048], edit output) fails WrongSize(_)
  expect output == [1, 2]
}
