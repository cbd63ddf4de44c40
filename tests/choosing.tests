// Compares conversions with a model that searches a list of the target's values.

import random
import ../refloat { Converter, Description, Layout, NoCounterpart, Options, Outcome, Rounding }
import ./invent
import ./model { Exact, Fields, Reading }

data Expected { outcome: Outcome, reading: Reading }

// Returns none if the conversion has to be refused.
fn expected(value: Reading, to: Description, held: [Reading], rounding: Rounding) -> Expected? {
  if value.meaning is some(meaning) {
    alike = held.filter(
      each => each.meaning == meaning
        and (meaning is not :infinity or each.negative == value.negative)
        and (value.is_unlisted or not each.is_unlisted)
    )
    return Expected {
      outcome: :reserved,
      reading: try alike.min_by(each => each.negative != value.negative),
    }
  }

  numbers = held.filter(each => each.meaning is none)
  zero = numbers
      .filter(each => each.size.count.is_zero())
      .min_by(each => each.negative != value.negative)
    else panic("a layout has a zero")
  if value.size.count.is_zero() {
    return Expected {
      outcome: if zero.negative == value.negative { :exact } else { :zero_sign_lost },
      reading: zero,
    }
  }

  // The most normalized spellings come first, with +0 before -0, and so win among equals.
  var below: Reading? = none, above: Reading? = none
  for each in numbers.sorted_by(number => (number.size.power, number.has_minus_zero)) {
    if each.negative != value.negative or each.size.count.is_zero() { continue }
    order = each.size.compare(value.size)
    if order == 0 { return Expected { outcome: :exact, reading: each } }
    if order < 0 and each.size.compare(below?.size else zero.size) > 0 { below = each }
    if order > 0 and (above.map(best => each.size.compare(best.size) < 0) else true) {
      above = each
    }
  }

  low = below else zero
  if above is some(high) {
    goes_up = rounding is :nearest and is_nearer_high(value.size, low.size, high.size)
    return Expected {
      outcome: if below is none { :underflow } else { :rounded },
      reading: if goes_up { high } else { low },
    }
  }

  stays = rounding is :toward_zero
    or below is none
    or not is_nearer_high(value.size, low.size, one_past(to, low.size))
  infinity = held.first_where(each => each.meaning == :infinity and each.negative == value.negative)
  Expected {
    outcome: :overflow,
    reading: if not stays and infinity is some(word) { word } else { low },
  }
}

// The number that would follow the largest, if nothing were reserved and the exponent went on.
fn one_past(layout: Description, largest: Exact) -> Exact {
  var exponent = model.lowest_exponent(layout)
  while largest.units(model.power_at(layout, exponent)).bit_length() > model.precision(layout) {
    exponent += 1
  }

  power = model.power_at(layout, exponent)
  Exact { count: largest.units(power).add(Exact.of(1, 0).count), power }
}

fn is_nearer_high(x: Exact, low: Exact, high: Exact) -> Bool {
  power = min(x.power, min(low.power, high.power))
  order = x.units(power).shl(1).compare(low.units(power).add(high.units(power)))
  if order != 0 { return order > 0 }
  low_zeros = low.units(power).trailing_zeros() else return false
  (high.units(power).trailing_zeros() else 0) > low_zeros
}

fn check_word(converter: Converter, to: Description, word: u64, wanted: Expected?) {
  Expected { outcome, reading } = wanted else {
    expect converter.convert_word(word) fails NoCounterpart { .. }
    return
  }

  converted = converter.convert_word(word)
  written = model.reading(to, converted.word)
  expect converted.outcome == outcome
  expect converted.word.bit_width() <= model.width_of(to)
  expect written.meaning == reading.meaning and written.negative == reading.negative
  if reading.meaning is none { expect written.size.compare(reading.size) == 0 }
  if reading.meaning is none and not reading.size.count.is_zero() {
    expect written.size.power == reading.size.power
    expect written.has_minus_zero == reading.has_minus_zero
  }
}

test "every word of a tiny layout converts as the model says" (seed: u64, rounding: Rounding) {
  var rng = random.new(seed)
  (from, to) = (invent.machine(edit rng, invent.tiny), invent.machine(edit rng, invent.tiny))
  converter = Converter(Layout(from), Layout(to), Options { rounding })
  held = invent.every_word(to).map(word => model.reading(to, word))
  for word in invent.every_word(from) {
    check_word(converter, to, word, expected(model.reading(from, word), to, held, rounding))
  }
}

// A wide layout has too many values to list. This has the only ones that could be nearest to x: at
// each exponent, those beside x, at the ends of the field, and beside the ends of a reserved
// pattern.
fn candidates(layout: Description, x: Exact) -> List<Reading> {
  count = i128(1) << model.fraction_bits(layout)
  var marks: List<i128> = [0, count]
  for reserved in layout.reserved {
    match reserved.pattern {
      :word(word) => marks.push(model.fields_of(layout, word).fraction)
      :fields(fields) => match fields.fraction {
        :all => {}
        :only(n) => marks.push(n)
        :between(low, high) => marks.extend([i128(low), i128(high)])
      }
    }
  }

  var readings = List<Reading>()
  for exponent in 0..Int(model.exponent_count(layout)) {
    power = model.power_at(layout, model.decode(layout, exponent).0)
    significand = i128(x.units(power).to_u64() else 0)
    for mark in marks + [significand, significand - count] {
      for fraction in [mark - 1, mark, mark + 1] {
        if 0 <= fraction < count {
          readings.push(model.reading_of(layout, Fields { negative: false, exponent, fraction }))
        }

        stored = if layout.negatives is :twos_complement_fraction {
          count - fraction
        } else {
          fraction
        }

        if 0 <= stored < count and layout.fields.has(:sign) {
          readings.push(model.reading_of(layout, Fields { negative: true, exponent, fraction }))
        }
      }
    }
  }

  readings
}

test "words of a wide layout convert as the model says" (seed: u64, rounding: Rounding) {
  var rng = random.new(seed)
  (from, to) = (invent.machine(edit rng, invent.wide), invent.machine(edit rng, invent.wide))
  converter = Converter(Layout(from), Layout(to), Options { rounding })
  for _ in 0..20 {
    word = invent.word(edit rng, from)
    value = model.reading(from, word)
    check_word(converter, to, word, expected(value, to, candidates(to, value.size), rounding))
  }
}
