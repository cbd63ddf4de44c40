// Pieces that are converted onto one output.

import random
import ../machines { ieee_single, pdp10_single }
import ../refloat { Converter, Layout, Options, WrongSize }
import ./invent
import ./model

// The number 1, as an IEEE single's bytes and as a PDP-10's word.
const one: List<u8> = [0, 0, 0x80, 0x3f]
const pdp10_one: u64 = 0o201_400_000_000

test "a second piece of one word is refused, or reads back" {
  to = Layout(pdp10_single)
  converter = Converter(Layout(ieee_single), to)
  var output = List<u8>()
  _ = converter.convert_into(one, edit output)
  _ = converter.convert_into(one, edit output) catch WrongSize(_) { return }
  expect to.unpack(output[..to.packed_size(2)]) == [pdp10_one, pdp10_one]
}

test "the pieces that are accepted read back as all their words, in order" (seed: u64) {
  var rng = random.new(seed)
  (from, to) = (invent.machine(edit rng, invent.wide), invent.machine(edit rng, invent.wide))
  if model.width_of(to) < 8 { return }

  converter = Converter(Layout(from), Layout(to), Options { stand_in: 1 })
  var output = List<u8>(), written = List<u64>()
  for _ in 0..6 {
    count = invent.pick(edit rng, [0, 1, 2, 4, 8, rng.below(20)])
    words = List.filled_by(count, _ => invent.word(edit rng, from))
    _ = converter.convert_into(model.pack(from, words), edit output, count) catch WrongSize(_) {
      // Only padding can stand in the way of a piece.
      expect count > 0 and written.size * model.width_of(to) % 8 != 0
      continue
    }

    for word in words { written.push(converter.convert_word(word).word) }
    expect output == model.pack(to, written)
  }
}
