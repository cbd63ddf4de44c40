// Pieces that are converted onto one output.

import ../machines { ieee_single, pdp10_single }
import ../refloat { Converter, Layout, WrongSize }

// The number 1, as an IEEE single's bytes and as a PDP-10's word.
const one: List<u8> = [0, 0, 0x80, 0x3f]
const pdp10_one: u64 = 0o201_400_000_000

test "a second piece of one word is refused, or reads back" {
  to = Layout(pdp10_single)
  converter = Converter(Layout(ieee_single), to)
  var output = List<u8>()
  _ = converter.convert_into(one, edit output)
  _ = converter.convert_into(one, edit output) catch WrongSize(_) { return }
  expect to.unpack(output[..to.packed_size(2)]) == [pdp10_one, pdp10_one]
}
