// Makes up machines and words for the tests.

import random { Rng }
import ../refloat {
  Description, Field, Fields, Layout, LeadingBit, Meaning, NegativeExponents, Negatives, Order,
  Pattern, Range, Reserved, Signs,
}
import ./model

// The most bits that the exponent and the fraction may have. A word never has more than 64.
pub data Limits { exponent: Int, fraction: Int }

// Small enough to try every word.
pub const tiny = Limits { exponent: 3, fraction: 4 }
pub const wide = Limits { exponent: 5, fraction: 63 }

pub fn pick<T: Copy>(edit rng: Rng, choices: [T]) -> T { choices[rng.below(choices.size)] }

// Returns a number from `low` to `high`, which is often at one end or next to it.
pub fn edgy(edit rng: Rng, low: Int, high: Int) -> Int {
  match rng.below(6) {
    0 => low + min(rng.below(2), high - low)
    1 => high - min(rng.below(2), high - low)
    else => low + Int(rng.next() % (u64(high - low) + 1))
  }
}

// Returns a layout that has up to four reserved patterns, anywhere among its numbers.
pub fn machine(edit rng: Rng, limits: Limits) -> Description {
  var layout = plain_machine(edit rng, limits)
  layout.order = pick(edit rng, Order.all[..if model.width_of(layout) % 16 == 0 { 3 } else { 2 }])
  with_patterns(edit rng, layout, rng.below(5))
}

fn with_patterns(edit rng: Rng, start: Description, tries: Int) -> Description {
  var layout = start
  for _ in 0..tries {
    layout.reserved.push(reserved(edit rng, layout))
    _ = Layout(layout) catch :impossible_pattern(_)
        | :hidden_pattern(_)
        | :one_sided_pattern(_)
        | :no_zero {
      _ = layout.reserved.pop()
    }
  }

  layout
}

// Returns a pattern and a meaning, which the layout may refuse.
pub fn reserved(edit rng: Rng, layout: Description) -> Reserved {
  meanings: List<Meaning> = [:infinity, :not_a_number, :named("missing"), :named("blank")]
  meaning = pick(edit rng, meanings)
  Reserved { meaning, pattern: pattern(edit rng, layout) }
}

fn pattern(edit rng: Rng, layout: Description) -> Pattern {
  if rng.chance(0.3) { return :word(word(edit rng, layout)) }
  past_the_top = Int(layout.negatives is :twos_complement_fraction)
  :fields(Fields {
    sign: if rng.chance(0.6) { :either } else { pick(edit rng, Signs.all) },
    exponent: range(edit rng, Int(model.exponent_count(layout) - 1)),
    fraction: range(edit rng, Int((i128(1) << model.fraction_bits(layout)) - 1) + past_the_top),
  })
}

fn range(edit rng: Rng, largest: Int) -> Range {
  (a, b) = (edgy(edit rng, 0, largest), edgy(edit rng, 0, largest))
  match rng.below(4) {
    0 => :all
    1 => :between(min(a, b), max(a, b))
    else => :only(a)
  }
}

fn plain_machine(edit rng: Rng, limits: Limits) -> Description {
  is_signed = rng.chance(0.9)
  exponent = edgy(edit rng, 1, limits.exponent)
  room = 64 - Int(is_signed) - exponent
  fraction = edgy(edit rng, 1, min(limits.fraction, room))

  has_exponent_sign = exponent > 1 and rng.chance(0.6)
  var fields: List<Field> = [:exponent(exponent - Int(has_exponent_sign)), :fraction(fraction)]
  if has_exponent_sign {
    fields.insert(0, :exponent_sign(pick(edit rng, NegativeExponents.all)))
  }

  if is_signed { fields.insert(0, :sign) }
  if fraction < room and rng.chance(0.15) { fields.push(:unused(1)) }
  if rng.chance(0.5) { rng.shuffle(edit fields) }
  if rng.chance(0.3) { fields = recut(edit rng, fields) }

  leading_bit = if rng.chance(0.4) { LeadingBit.stored } else { pick(edit rng, LeadingBit.all) }
  digit_bits = if leading_bit is :stored {
    min(pick(edit rng, [1, 1, 2, 3, 4, 4, 7, 62]), fraction)
  } else {
    1
  }

  Description {
    fields,
    base: 1 << digit_bits,
    bias: (if has_exponent_sign { 0 } else { 1 << (exponent - 1) }) + rng.between(-2, 2),
    whole_bits: pick(edit rng, [0, 1, rng.below(fraction + 1)]),
    leading_bit,
    negatives: if is_signed { pick(edit rng, Negatives.all) } else { :sign_magnitude },
  }
}

// Returns the same bits in any order, with the exponent and the fraction cut into pieces.
pub fn recut(edit rng: Rng, fields: [Field]) -> List<Field> {
  var pieces = List<Field>()
  for field in fields {
    match field {
      :exponent(width) => pieces.extend(cuts(edit rng, width).map(n => Field.exponent(n)))
      :fraction(width) => pieces.extend(cuts(edit rng, width).map(n => Field.fraction(n)))
      else => pieces.push(field)
    }
  }

  rng.shuffle(edit pieces)
  pieces
}

fn cuts(edit rng: Rng, width: Int) -> List<Int> {
  first = edgy(edit rng, 1, width)
  if first == width { [width] } else { cuts(edit rng, width - first) + [first] }
}

// Returns the fields with more bits in one piece of the exponent, and in one of the fraction.
pub fn widened(fields: [Field], more_exponent: Int, more_fraction: Int) -> List<Field> {
  exponent = fields.find_where(field => field is :exponent(_))
  fraction = fields.find_where(field => field is :fraction(_))
  List.filled_by(fields.size, i => match fields[i] {
    :exponent(width) if exponent == i => :exponent(width + more_exponent)
    :fraction(width) if fraction == i => :fraction(width + more_fraction)
    else => fields[i]
  })
}

pub fn every_word(layout: Description) -> List<u64> {
  List.filled_by(1 << model.width_of(layout), word => u64(word))
}

// Returns a word that's likely to have long runs of zeros or ones, since those make the ties, the
// carries and the unnormalized values.
pub fn word(edit rng: Rng, layout: Description) -> u64 {
  width = model.width_of(layout)
  var bits = rng.next()
  for _ in 0..rng.below(4) {
    run = (u64.max_value() >> rng.below(64)) <<% rng.below(width)
    bits = if rng.chance(0.6) { bits & ~run } else { bits | run }
  }

  bits & (u64.max_value() >> (64 - width))
}

// Returns a layout that holds all or nearly all of another's values, since few pairs that are made
// up separately come anywhere near being lossless.
pub fn relative(edit rng: Rng, layout: Description) -> Description {
  fields = widened(layout.fields, rng.between(-1, 2), rng.between(0, 5))
  var other = Description { ..layout, fields, order: :big_endian }
  if rng.chance(0.4) {
    (other.leading_bit, other.base) = (:stored, 1 << rng.between(1, 5))
  }

  if rng.chance(0.3) { other.negatives = pick(edit rng, Negatives.all) }
  for edit field in other.fields {
    if field is :exponent_sign(_) {
      field = :exponent_sign(pick(edit rng, NegativeExponents.all))
    }
  }

  if rng.chance(0.7) {
    other.bias += pick(edit rng, [1, 2, layout.bias, rng.below(layout.bias.abs() + 1)])
  }

  if rng.chance(0.5) { other.reserved.clear() }
  _ = Layout(other) catch _ { return layout }
  with_patterns(edit rng, other, rng.below(3))
}
