// Which word is written, where the target has several for one value.

import random
import ../refloat { Converter, Description, Fields, Layout, Reserved }
import ./invent
import ./model

// Lower is better: the first pattern, no needless sign bit, and then the lowest fields. A number's
// exponent goes by its value, with +0 before -0, and any other by its code. Words that only differ
// in their unused bits are told apart by the word itself.
fn rank(layout: Description, word: u64) -> (Int, Bool, (Int, Bool), i128, u64) {
  fields = model.fields_of(layout, word)
  pattern = layout.reserved.find_where(each => model.matches(layout, each.pattern, fields))
  reading = model.reading(layout, word)
  exponent = if reading.meaning is none and not reading.size.count.is_zero() {
    model.decode(layout, fields.exponent)
  } else {
    (Int(fields.exponent), false)
  }

  (pattern else layout.reserved.size, fields.negative, exponent, fields.fraction, word)
}

fn are_alike(a: model.Reading, b: model.Reading) -> Bool {
  a.negative == b.negative
    and a.meaning == b.meaning
    and (a.meaning is not none or a.size.compare(b.size) == 0)
}

test "each value is written in its first spelling" (seed: u64) {
  var rng = random.new(seed)
  machine = invent.machine(edit rng, invent.tiny)
  converter = Converter(Layout(machine), Layout(machine))
  words = invent.every_word(machine).sorted_by(word => rank(machine, word))
  readings = words.map(word => model.reading(machine, word))
  for i, word in words {
    first = readings.find_where(each => are_alike(each, readings[i])) else panic("it's like itself")
    expect converter.convert_word(word).word == words[first]
  }
}

test "a meaning is written as its lowest word, even if an earlier pattern cuts into it" {
  machine = Description {
    fields: [:exponent(3), :fraction(4)],
    bias: 4,
    reserved: [
      Reserved { meaning: :named("missing"), pattern: :word(0x6_5) },
      Reserved { meaning: :not_a_number, pattern: :fields(Fields { exponent: :between(6, 7) }) },
    ],
  }

  expect Converter(Layout(machine), Layout(machine)).convert_word(0x7_f).word == 0x6_0
}
