// Fields that come in pieces.

import random
import ../refloat { Converter, Description, Field, Layout, Negatives, Options, Rounding }
import ./helpers { shown }
import ./invent
import ./model

const interleaved = Description {
  fields: [:fraction(2), :exponent(1), :sign, :fraction(2), :unused(1), :exponent(2)],
  bias: 0,
  whole_bits: 4,
}

fn interleaved_value(negatives: Negatives, word: u64) -> Text {
  shown(Description { ..interleaved, negatives }, word)
}

// The first piece is on top, and a complement carries from one piece to the next.
test interleaved_value {
  :sign_magnitude, 0b10_0_0_01_0_00           => "0x1.2p+3"
  :sign_magnitude, 0b00_1_0_01_1_01           => "0x1p+5"
  :ones_complement, 0b01_0_1_10_0_11          => "-0x1.2p+7"
  :twos_complement_fraction, 0b01_0_1_00_0_00 => "-0x1.8p+3"
  :twos_complement, 0b01_1_1_00_0_00          => "-0x1.8p+6"
  :twos_complement, 0b00_1_1_00_0_00          => "0"
  :twos_complement, 0b00_0_1_00_0_00          => "NaN"
}

test "a word of 64 pieces" {
  fields = List.filled_by(64, i => if i % 2 == 0 { Field.fraction(1) } else { :exponent(1) })
  check_recut(Description { fields: [:exponent(32), :fraction(32)], bias: 0 }, fields, 1, :nearest)
}

test "cutting and moving fields changes no value or outcome" (seed: u64, rounding: Rounding) {
  var rng = random.new(seed)
  limits = invent.Limits { exponent: invent.pick(edit rng, [3, 8, 48]), fraction: 63 }
  machine = invent.machine(edit rng, limits)
  check_recut(machine, invent.recut(edit rng, machine.fields), rng.next(), rounding)
}

// Expects the machine with other fields to be the same in all but where its bits are, both as a
// source and as a target.
fn check_recut(machine: Description, fields: [Field], seed: u64, rounding: Rounding) {
  var recut = Description { ..machine, fields }
  for edit each in recut.reserved {
    if each.pattern is :word(word) { each.pattern = :word(moved(word, machine.fields, fields)) }
  }

  var rng = random.new(seed)
  other = invent.relative(edit rng, machine)
  (before, after, third) = (Layout(machine), Layout(recut), Layout(other))
  words = List.filled_by(100, _ => invent.word(edit rng, machine))
  moved_words = words.map(word => moved(word, machine.fields, fields))
  expect moved_words.map(word => after.read(word)) == words.map(word => before.read(word))

  options = Options { rounding, stand_in: 0 }
  (from_before, from_after) = (Converter(before, third, options), Converter(after, third, options))
  expect from_after.convert(after.pack(moved_words), 100)
    == from_before.convert(before.pack(words), 100)
  expect "{from_after.forecast()}" == "{from_before.forecast()}"

  (to_before, to_after) = (Converter(third, before, options), Converter(third, after, options))
  packed = model.pack(other, List.filled_by(100, _ => invent.word(edit rng, other)))
  (wanted, found) = (to_before.convert(packed, 100), to_after.convert(packed, 100))
  expect found.tally == wanted.tally and to_after.forecast() == to_before.forecast()
  expect after.unpack(found.packed, 100)
    == before.unpack(wanted.packed, 100).map(word => moved(word, machine.fields, fields))
}

fn moved(word: u64, from: [Field], to: [Field]) -> u64 {
  (sources, targets) = (places(from), places(to))
  var result = u64(0)
  for i, at in sources { result |= ((word >> at) & 1) << targets[i] }
  result
}

// Where each bit of a word is, by its kind of field and then from the top.
fn places(fields: [Field]) -> List<Int> {
  kinds = fields.flat_map(field => List.filled(model.bits_in(field), match field {
    :sign => 0
    :exponent_sign(_) => 1
    :exponent(_) => 2
    :fraction(_) => 3
    :unused(_) => 4
  }))

  List.filled_by(kinds.size, i => i).sorted_by(i => kinds[i]).map(i => kinds.size - 1 - i)
}
