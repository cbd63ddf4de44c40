// Which words a reserved pattern takes, and which patterns are refused.

import random
import ../machines { ieee_double, ieee_single, mil_1750a_single }
import ../refloat {
  BadDescription, Converter, Description, Fields, Layout, Negatives, Pattern, Range, Reserved,
  Signs, Value,
}
import ./helpers { convert, hexadecimal, missing, shown, with_first, with_last }
import ./invent
import ./model

test "the first pattern that matches gives the meaning" {
  named = with_last(hexadecimal, missing, :word(0x7_ff))
  machine = with_last(named, :infinity, :fields(Fields { exponent: :only(7) }))
  expect shown(machine, 0x7_ff) == "missing"
  expect shown(machine, 0xf_ff) == "-infinity"
  expect shown(machine, 0x6_ff) == "0x1.fep+7"
}

test "a pattern that can't mean what it says is refused" {
  pattern = each(
    Pattern.word(0x1000),
    :fields(Fields { exponent: :only(8) }),
    :fields(Fields { exponent: :between(3, 2) }),
    :fields(Fields { fraction: :between(-1, 2) }),
    :fields(Fields { fraction: :only(256) }),
  )
  expect Layout(with_last(hexadecimal, missing, pattern)) fails :impossible_pattern(0)
}

test "so is one that no word of its layout could match" {
  padded = Description { ..hexadecimal, fields: [:sign, :unused(1), :exponent(2), :fraction(8)] }
  expect Layout(with_last(padded, missing, :word(0x400))) fails :impossible_pattern(0)

  // No negative has a fraction of 0 here.
  complemented = Description { ..hexadecimal, negatives: :twos_complement_fraction }
  negative_zeros = Pattern.fields(Fields { sign: :negative, fraction: :only(0) })
  expect Layout(with_last(complemented, missing, negative_zeros)) fails :impossible_pattern(0)

  unsigned = Description { ..hexadecimal, fields: [:exponent(3), :fraction(8)] }
  negatives = Pattern.fields(Fields { sign: :negative })
  expect Layout(with_last(unsigned, missing, negatives)) fails :impossible_pattern(0)
}

test "a layout has to keep a zero" {
  zeros = Pattern.fields(Fields { fraction: :only(0) })
  expect Layout(with_last(hexadecimal, missing, zeros)) fails :no_zero
}

test "a pattern is refused if earlier ones give other meanings to all its words" {
  // The IEEE single's code 255 is shared among its three patterns.
  pattern = each(Pattern.word(0x7fc0_0001), :fields(Fields { exponent: :only(255) }))
  expect Layout(with_last(ieee_single, missing, pattern)) fails :hidden_pattern(3)
}

test "a pattern is accepted if any of its words ends up with its meaning" {
  repeated = with_last(ieee_single, :not_a_number, :word(0x7fc0_0001))
  expect shown(repeated, 0x7fc0_0001) == "NaN"

  wider = with_last(ieee_single, missing, :fields(Fields { exponent: :between(254, 255) }))
  expect shown(wider, 0x7f00_0000) == "missing" and shown(wider, 0x7f80_0000) == "infinity"
}

test "a name that's listed first is carried across" {
  single = with_first(ieee_single, missing, :word(0x7fc0_0001))
  double = with_first(ieee_double, missing, :word(0x7ff8_0000_0000_0001))
  expect Converter(Layout(single), Layout(double)).forecast().is_lossless()
  expect convert(single, double, 0x7fc0_0001) == (0x7ff8_0000_0000_0001, :reserved)
}

// Returns each word of a tiny layout that the pattern matches.
fn matched(layout: Description, pattern: Pattern) -> List<u64> {
  invent.every_word(layout)
    .filter(word => model.matches(layout, pattern, model.fields_of(layout, word)))
}

test "each pattern of an accepted description matches a word that has its meaning" (seed: u64) {
  var rng = random.new(seed)
  start = invent.machine(edit rng, invent.tiny)
  Reserved { meaning, pattern } = invent.reserved(edit rng, start)
  machine = with_last(start, meaning, pattern)
  layout = Layout(machine) catch BadDescription(_) { return }
  for each in machine.reserved {
    expect matched(machine, each.pattern)
      .any(word => layout.read(word).content == :reserved(each.meaning))
  }
}

test "a pattern is refused as hidden just if the model gives none of its words its meaning" (
  seed: u64,
) {
  var rng = random.new(seed)
  start = invent.machine(edit rng, invent.tiny)
  for _ in 0..10 {
    Reserved { meaning, pattern } = invent.reserved(edit rng, start)
    machine = with_last(start, meaning, pattern)
    words = matched(machine, pattern)
    is_hidden = words.all(word => model.reading(machine, word).meaning != meaning)
    _ = Layout(machine) catch refusal {
      match refusal {
        :hidden_pattern(index) => expect is_hidden and index == start.reserved.size
        else => expect refusal is :impossible_pattern(_) | :one_sided_pattern(_) | :no_zero
      }

      continue
    }

    expect not is_hidden
  }
}

// Some of the words that have a 1750A's largest exponent.
fn at_top(sign: Signs, fraction: Range) -> Pattern {
  :fields(Fields { sign, exponent: :only(0x7f), fraction })
}

test "a pattern for either sign is refused if only one has its fractions" {
  pattern = at_top(:either, :only(each(0, 1 << 23)))
  expect Layout(with_last(mil_1750a_single, :infinity, pattern)) fails :one_sided_pattern(0)
}

test "a pattern for each sign reserves both of a 1750A's infinities" {
  positive = with_last(mil_1750a_single, :infinity, at_top(:positive, :only(0)))
  both = with_last(positive, :infinity, at_top(:negative, :only(1 << 23)))
  expect convert(both, ieee_double, 0x0000_007f) == (0x7ff0_0000_0000_0000, :reserved)
  expect convert(both, ieee_double, 0x8000_007f) == (0xfff0_0000_0000_0000, :reserved)
}

test "a range that has words of both signs is accepted, though it starts at 0" {
  machine = with_last(mil_1750a_single, :infinity, at_top(:either, :between(0, 5)))
  expect shown(machine, 0xffff_ff7f) == "-infinity" and shown(machine, 0x8000_007f) == "-0x1p+127"
}

test "it's what a pattern matches by itself that has to have both signs" {
  // An earlier pattern can't make up for a sign.
  negative_top = with_last(mil_1750a_single, :infinity, at_top(:negative, :all))
  one_sided = with_last(negative_top, :infinity, at_top(:either, :only(0)))
  expect Layout(one_sided) fails :one_sided_pattern(1)

  // Nor can it take one away.
  negatives =
    with_last(ieee_single, missing, :fields(Fields { sign: :negative, exponent: :only(1) }))
  machine = with_last(negatives, :infinity, :fields(Fields { exponent: :only(1) }))
  expect shown(machine, 0x0080_0000) == "infinity" and shown(machine, 0x8080_0000) == "missing"
}

test "an accepted pattern for either sign matches words of both, however negatives are written" {
  machine = Description {
    fields: [:sign, :exponent(2), :fraction(2)],
    bias: 2,
    leading_bit: :hidden_with_zero_exponent,
    negatives: each(Negatives.all),
  }

  pattern = Pattern.fields(Fields {
    exponent: each(Range.all, :only(0), :only(3), :between(1, 3)),
    fraction: :between(each(0..=4), each(0..=4)),
  })

  layout = Layout(with_last(machine, missing, pattern)) catch refusal {
    signs = Set.of(matched(machine, pattern).map(word => model.fields_of(machine, word).negative))
    match refusal {
      :one_sided_pattern(_) => expect signs.size == 1
      else => expect refusal is :impossible_pattern(_) | :no_zero
    }

    return
  }

  values = invent.every_word(machine).map(word => layout.read(word))
  for negative in [false, true] {
    expect values.has(Value { negative, content: :reserved(missing) })
  }
}
