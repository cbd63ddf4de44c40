// Patterns that would miss the words that they're meant to reserve.

import random
import ../machines { ieee_double, ieee_single, mil_1750a_single }
import ../refloat {
  BadDescription, Converted, Converter, Description, Fields, Layout, Meaning, Negatives, Pattern,
  Range, Reserved, Value,
}
import ./invent
import ./model

// Returns the layout with one more pattern, after its others.
fn adding(layout: Description, meaning: Meaning, pattern: Pattern) -> Description {
  Description { ..layout, reserved: layout.reserved + [Reserved { meaning, pattern }] }
}

const missing = Meaning.named("missing")

test "a pattern is refused if earlier ones give other meanings to all its words" {
  // The IEEE single's code 255 is shared among its three patterns.
  pattern = each(Pattern.word(0x7fc0_0001), :fields(Fields { exponent: :only(255) }))
  expect Layout(adding(ieee_single, missing, pattern)) fails :hidden_pattern(3)
}

test "a pattern is accepted if any of its words ends up with its meaning" {
  repeated = Layout(adding(ieee_single, :not_a_number, :word(0x7fc0_0001)))
  expect "{repeated.read(0x7fc0_0001)}" == "NaN"

  wider = Layout(adding(ieee_single, missing, :fields(Fields { exponent: :between(254, 255) })))
  expect "{wider.read(0x7f00_0000)}" == "missing" and "{wider.read(0x7f80_0000)}" == "infinity"
}

test "a name that's listed first is carried across" {
  (single, double) = (u64(0x7fc0_0001), u64(0x7ff8_0000_0000_0001))
  converter = Converter(naming_first(ieee_single, single), naming_first(ieee_double, double))
  expect converter.forecast().is_lossless()
  expect converter.convert_word(single) == Converted { word: double, outcome: :reserved }
}

fn naming_first(layout: Description, word: u64) -> Layout {
  first = Reserved { meaning: missing, pattern: :word(word) }
  Layout(Description { ..layout, reserved: [first] + layout.reserved })
}

// Returns each word of a tiny layout that the pattern matches.
fn matched(layout: Description, pattern: Pattern) -> List<u64> {
  invent.every_word(layout)
    .filter(word => model.matches(layout, pattern, model.fields_of(layout, word)))
}

test "each pattern of an accepted description matches a word that has its meaning" (seed: u64) {
  var rng = random.new(seed)
  var machine = invent.machine(edit rng, invent.tiny)
  machine.reserved.push(invent.reserved(edit rng, machine))
  layout = Layout(machine) catch BadDescription(_) { return }
  for each in machine.reserved {
    expect matched(machine, each.pattern)
      .any(word => layout.read(word).content == :reserved(each.meaning))
  }
}

test "a pattern is refused as hidden just if the model gives none of its words its meaning" (
  seed: u64,
) {
  var rng = random.new(seed)
  start = invent.machine(edit rng, invent.tiny)
  for _ in 0..10 {
    Reserved { meaning, pattern } = invent.reserved(edit rng, start)
    machine = adding(start, meaning, pattern)
    words = matched(machine, pattern)
    is_hidden = words.all(word => model.reading(machine, word).meaning != meaning)
    _ = Layout(machine) catch refusal {
      match refusal {
        :hidden_pattern(index) => expect is_hidden and index == start.reserved.size
        else => expect refusal is :impossible_pattern(_) | :no_zero
      }

      continue
    }

    expect not is_hidden
  }
}

test "a 1750A's infinity for either sign is refused, or has both" {
  top = Fields { exponent: :only(0x7f), fraction: :only(0) }
  layout = Layout(adding(mil_1750a_single, :infinity, :fields(top))) catch BadDescription(_) {
    return
  }

  expect "{layout.read(0x0000_007f)}" == "infinity"
  expect "{layout.read(0x8000_007f)}" == "-infinity"
}

test "an accepted pattern for either sign matches words of both, however negatives are written" {
  machine = Description {
    fields: [:sign, :exponent(2), :fraction(2)],
    bias: 2,
    leading_bit: :hidden_with_zero_exponent,
    negatives: each(Negatives.all),
  }

  pattern = Pattern.fields(Fields {
    exponent: each(Range.all, :only(0), :only(3), :between(1, 3)),
    fraction: :between(each(0..=4), each(0..=4)),
  })

  layout = Layout(adding(machine, missing, pattern)) catch BadDescription(_) { return }
  values = invent.every_word(machine).map(word => layout.read(word))
  for negative in [false, true] {
    expect values.has(Value { negative, content: :reserved(missing) })
  }
}
