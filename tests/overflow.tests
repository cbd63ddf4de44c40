// Which numbers become infinities. IEEE 754 rounds as if the exponent had no limit, and only then
// asks whether the result is too large.

import random
import ../refloat { Converter, Description, Layout, Magnitude, Value }
import ./invent

// Returns the same layout with wider fields, and nothing reserved.
fn widened(layout: Description, more_exponent: Int, more_fraction: Int) -> Description {
  fields = invent.widened(layout.fields, more_exponent, more_fraction)
  Description { ..layout, fields, reserved: [], order: :big_endian }
}

fn size_of(value: Value) -> Magnitude? {
  if value.content is :number(x) { x } else { none }
}

test "a number becomes infinity just if more exponents would round it past the largest" (
  seed: u64,
) {
  var rng = random.new(seed)
  var machine = invent.machine(edit rng, invent.tiny)
  for edit each in machine.reserved { each.meaning = :infinity }

  // The source has every tie, and the numbers on each side of it.
  finer = widened(machine, 1, 2)
  (from, to, unlimited) = (Layout(finer), Layout(machine), Layout(widened(machine, 2, 0)))
  (converter, rounder) = (Converter(from, to), Converter(from, unlimited))
  held = invent.every_word(machine).map(word => to.read(word))
  for word in invent.every_word(finer) {
    value = from.read(word)
    x = size_of(value) else continue
    side = held.filter(each => each.negative == value.negative)
    largest = side.filter_map(each => size_of(each)).max() else continue

    rounded = size_of(unlimited.read(rounder.convert_word(word).word))
    is_past = x > largest and rounded is some(y) and y > largest
    infinity = Value { negative: value.negative, content: :reserved(:infinity) }
    written = to.read(converter.convert_word(word).word)
    expect (written == infinity) == (is_past and side.has(infinity))
  }
}
