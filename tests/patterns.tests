// Patterns that would miss the words that they're meant to reserve.

import random
import ../machines { ieee_double, ieee_single, mil_1750a_single }
import ../refloat {
  BadDescription, Converted, Converter, Description, Fields, Layout, Meaning, Negatives, Pattern,
  Range, Reserved, Signs, Value,
}
import ./invent
import ./model

// Returns the layout with one more pattern, after its others.
fn adding(layout: Description, meaning: Meaning, pattern: Pattern) -> Description {
  Description { ..layout, reserved: layout.reserved + [Reserved { meaning, pattern }] }
}

const missing = Meaning.named("missing")

test "a pattern is refused if earlier ones give other meanings to all its words" {
  // The IEEE single's code 255 is shared among its three patterns.
  pattern = each(Pattern.word(0x7fc0_0001), :fields(Fields { exponent: :only(255) }))
  expect Layout(adding(ieee_single, missing, pattern)) fails :hidden_pattern(3)
}

test "a pattern is accepted if any of its words ends up with its meaning" {
  repeated = Layout(adding(ieee_single, :not_a_number, :word(0x7fc0_0001)))
  expect "{repeated.read(0x7fc0_0001)}" == "NaN"

  wider = Layout(adding(ieee_single, missing, :fields(Fields { exponent: :between(254, 255) })))
  expect "{wider.read(0x7f00_0000)}" == "missing" and "{wider.read(0x7f80_0000)}" == "infinity"
}

test "a name that's listed first is carried across" {
  (single, double) = (u64(0x7fc0_0001), u64(0x7ff8_0000_0000_0001))
  converter = Converter(naming_first(ieee_single, single), naming_first(ieee_double, double))
  expect converter.forecast().is_lossless()
  expect converter.convert_word(single) == Converted { word: double, outcome: :reserved }
}

fn naming_first(layout: Description, word: u64) -> Layout {
  first = Reserved { meaning: missing, pattern: :word(word) }
  Layout(Description { ..layout, reserved: [first] + layout.reserved })
}

// Returns each word of a tiny layout that the pattern matches.
fn matched(layout: Description, pattern: Pattern) -> List<u64> {
  invent.every_word(layout)
    .filter(word => model.matches(layout, pattern, model.fields_of(layout, word)))
}

test "each pattern of an accepted description matches a word that has its meaning" (seed: u64) {
  var rng = random.new(seed)
  var machine = invent.machine(edit rng, invent.tiny)
  machine.reserved.push(invent.reserved(edit rng, machine))
  layout = Layout(machine) catch BadDescription(_) { return }
  for each in machine.reserved {
    expect matched(machine, each.pattern)
      .any(word => layout.read(word).content == :reserved(each.meaning))
  }
}

test "a pattern is refused as hidden just if the model gives none of its words its meaning" (
  seed: u64,
) {
  var rng = random.new(seed)
  start = invent.machine(edit rng, invent.tiny)
  for _ in 0..10 {
    Reserved { meaning, pattern } = invent.reserved(edit rng, start)
    machine = adding(start, meaning, pattern)
    words = matched(machine, pattern)
    is_hidden = words.all(word => model.reading(machine, word).meaning != meaning)
    _ = Layout(machine) catch refusal {
      match refusal {
        :hidden_pattern(index) => expect is_hidden and index == start.reserved.size
        else => expect refusal is :impossible_pattern(_) | :one_sided_pattern(_) | :no_zero
      }

      continue
    }

    expect not is_hidden
  }
}

// Returns the 1750A single with an infinity at its largest exponent, for each sign and fraction.
fn with_infinities(patterns: [(Signs, Range)]) -> Layout {
  reserved = patterns.map(((sign, fraction)) => Reserved {
    meaning: :infinity,
    pattern: :fields(Fields { sign, exponent: :only(0x7f), fraction }),
  })

  Layout(Description { ..mil_1750a_single, reserved })
}

test "a pattern for either sign is refused if only one has its fractions" {
  expect with_infinities([(:either, :only(each(0, 1 << 23)))]) fails :one_sided_pattern(0)
}

test "a pattern for each sign reserves both of a 1750A's infinities" {
  from = with_infinities([(:positive, :only(0)), (:negative, :only(1 << 23))])
  converter = Converter(from, Layout(ieee_double))
  expect converter.convert_word(0x0000_007f)
    == Converted { word: 0x7ff0_0000_0000_0000, outcome: :reserved }
  expect converter.convert_word(0x8000_007f)
    == Converted { word: 0xfff0_0000_0000_0000, outcome: :reserved }
}

test "a range that has words of both signs is accepted, though it starts at 0" {
  layout = with_infinities([(:either, :between(0, 5))])
  expect "{layout.read(0xffff_ff7f)}" == "-infinity" and "{layout.read(0x8000_007f)}" == "-0x1p+127"
}

test "it's what a pattern matches by itself that has to have both signs" {
  // An earlier pattern can neither take a sign from it, nor make up for one.
  expect with_infinities([(:negative, :all), (:either, :only(0))]) fails :one_sided_pattern(1)
  negatives = adding(ieee_single, missing, :fields(Fields { sign: :negative, exponent: :only(1) }))
  layout = Layout(adding(negatives, :infinity, :fields(Fields { exponent: :only(1) })))
  expect "{layout.read(0x0080_0000)}" == "infinity" and "{layout.read(0x8080_0000)}" == "missing"
}

test "an accepted pattern for either sign matches words of both, however negatives are written" {
  machine = Description {
    fields: [:sign, :exponent(2), :fraction(2)],
    bias: 2,
    leading_bit: :hidden_with_zero_exponent,
    negatives: each(Negatives.all),
  }

  pattern = Pattern.fields(Fields {
    exponent: each(Range.all, :only(0), :only(3), :between(1, 3)),
    fraction: :between(each(0..=4), each(0..=4)),
  })

  layout = Layout(adding(machine, missing, pattern)) catch refusal {
    signs = Set.of(matched(machine, pattern).map(word => model.fields_of(machine, word).negative))
    match refusal {
      :one_sided_pattern(_) => expect signs.size == 1
      else => expect refusal is :impossible_pattern(_) | :no_zero
    }

    return
  }

  values = invent.every_word(machine).map(word => layout.read(word))
  for negative in [false, true] {
    expect values.has(Value { negative, content: :reserved(missing) })
  }
}
