// Chooses the word that a layout has for a value, and says what that loses.

import ./block { Held }
import ./description { Meaning }
import ./layout { Layout, numbers_are_in_blocks }
import ./magnitude { Magnitude, nearer_is_nearest }
import ./reservation { Reservation }
import ./rules { has_counterpart, is_best, is_counterpart, is_right_for_number, is_right_for_zero }

// `nearest` breaks a tie toward the even neighbor.
pub type Rounding = nearest | toward_zero

pub type Outcome =
  // The word has the same value.
  | exact
  // The value lies between two of the target's nonzero numbers, and became one of them.
  | rounded
  // The value is beyond the target's largest number of its sign, or the target has none.
  | overflow
  // The value isn't zero, but is nearer to it than the target's smallest number of its sign.
  | underflow
  // The value is a zero, and the target only has the zero of the other sign.
  | zero_sign_lost
  // A reserved pattern became one with the same meaning.
  | reserved
  // A reserved pattern has no counterpart in the target, and became the caller's stand-in.
  | replaced

pub data Converted { word: u64, outcome: Outcome }

// What a layout holds of one sign.
internal data Side { ends: Ends?, zero: Converted, infinity: u64? }

internal data Ends { smallest: Held, largest: Held }

internal spec fn Ends.have(self, x: Magnitude) -> Bool {
  @smallest.magnitude <= x <= @largest.magnitude
}

internal type Target {
  internal readonly layout: Layout,
  internal readonly rounding: Rounding,
  positive: Side,
  negative: Side,
}
  claim @positive.describes(@layout, false) and @negative.describes(@layout, true)

internal spec fn Side.describes(self, layout: Layout, negative: Bool) -> Bool {
  are_ends(@ends, layout, negative)
    and is_right_for_zero(layout, negative, @zero)
    and if @infinity is some(word) {
      layout.is_reserved_as(word, negative, :infinity)
    } else {
      not layout.reserves(negative, :infinity, is_unlisted: false)
    }
}

internal spec fn are_ends(found: Ends?, layout: Layout, negative: Bool) -> Bool {
  ends = found else return every y: Magnitude { not layout.has_number(negative, y) }
  layout.gives(negative, ends.smallest)
    and layout.gives(negative, ends.largest)
    and every y: Magnitude {
      if layout.has_number(negative, y) { ends.have(y) }
    }
}

internal fn Target.new(layout: Layout, rounding: Rounding) -> Target {
  Target { layout, rounding, positive: Side.new(layout, false), negative: Side.new(layout, true) }
}

fn Side.new(layout: Layout, negative: Bool) -> Side {
  claim result.describes(layout, negative)

  Side {
    ends: ends_of(layout, negative),
    zero: zero_of(layout, negative),
    infinity: word_meaning(layout, :infinity, negative, is_unlisted: false),
  }
}

fn ends_of(layout: Layout, negative: Bool) -> Ends? {
  claim are_ends(result, layout, negative)

  blocks = layout.blocks.filter(block => block.patch.negative == negative)
  proof numbers_are_in_blocks(layout, negative)
  smallest = try blocks.map(block => block.smallest().magnitude).min()
  largest = try blocks.map(block => block.largest().magnitude).max()
  prove layout.has_number(negative, smallest) and layout.has_number(negative, largest)
  prove every y: Magnitude {
    if layout.has_number(negative, y) { smallest <= y <= largest }
  }

  // Looking them up again finds their most normalized spellings.
  Ends {
    smallest: try layout.neighbors(negative, smallest).below,
    largest: try layout.neighbors(negative, largest).below,
  }
}

fn zero_of(layout: Layout, negative: Bool) -> Converted {
  claim is_right_for_zero(layout, negative, result)

  coding = layout.wiring.coding
  zeros = layout.zeros.map(patch => patch.lowest(coding))
  best = zeros.min_by(
    zero => (
      layout.is_negative_zero(zero) != negative,
      zero.negative,
      coding.code_of(zero.rank),
      zero.fraction,
    )
  ) else panic("a layout has a zero")
  outcome = if layout.is_negative_zero(best) == negative { Outcome.exact } else { :zero_sign_lost }
  Converted { word: layout.wiring.join(best), outcome }
}

internal fn Target.side(self, negative: Bool) -> read Side {
  if negative { @negative } else { @positive }
}

internal fn Target.write_number(self, negative: Bool, x: Magnitude) -> Converted {
  claim is_right_for_number(@layout, @rounding, negative, x, result)

  side = @side(negative)
  ends = side.ends else return Converted { word: side.zero.word, outcome: :overflow }
  Ends { smallest, largest } = ends
  if x > largest.magnitude {
    goes_past = @rounding is :nearest and not @rounds_back(x, largest.magnitude)
    return Converted {
      word: if goes_past and side.infinity is some(word) { word } else { @word_for(largest) },
      outcome: :overflow,
    }
  }

  if x < smallest.magnitude {
    goes_up = @rounding is :nearest and x.is_nearer_above(none, smallest.magnitude)
    return Converted {
      word: if goes_up { @word_for(smallest) } else { side.zero.word },
      outcome: :underflow,
    }
  }

  neighbors = @layout.neighbors(negative, x)
  below = neighbors.below else panic("a number in range has a neighbor below")
  above = neighbors.above else panic("a number in range has a neighbor above")
  if below.magnitude == x { return Converted { word: @word_for(below), outcome: :exact } }

  goes_up = @rounding is :nearest and x.is_nearer_above(below.magnitude, above.magnitude)
  chosen = if goes_up { above } else { below }
  prove every other: Magnitude {
    if @rounding is :nearest and @layout.has_number(negative, other) {
      x.is_as_near(chosen.magnitude, other)
    }
  } by {
    nearer_is_nearest(x, below.magnitude, above.magnitude, chosen.magnitude, other)
  }

  prove is_best(@layout, @rounding, negative, x, chosen.magnitude)
  Converted { word: @word_for(chosen), outcome: :rounded }
}

// Whether x, which is above the largest number, would be rounded to it even if the layout's numbers
// went on. As in IEEE 754, such a value becomes that number and not an infinity.
fn Target.rounds_back(self, x: Magnitude, largest: Magnitude) -> Bool {
  if x.exponent != largest.exponent { return false }
  unit = @layout.scale.unit_for(x)
  cut = x.cut(unit)
  cut.kept == largest.cut(unit).kept and not cut.rounds_up()
}

fn Target.word_for(self, number: Held) -> u64 {
  proved require @layout.holds(number.parts, number.magnitude)
  claim @layout.is_number(result, number.parts.negative, number.magnitude)

  @layout.wiring.join(number.parts)
}

// Returns a word with the same meaning as another layout's reserved words. It has the same sign if
// it can, and an infinity has to. It's one that the description lists, unless they're unlisted too.
internal fn Target.write_reserved(self, given: Reservation) -> u64? {
  claim (result is not none)
    == has_counterpart(@layout, given.patch.negative, given.meaning, given.is_unlisted)
  claim if result is some(word) {
    is_counterpart(@layout, word, given.patch.negative, given.meaning, given.is_unlisted)
  }

  negative = given.patch.negative
  if given.meaning is :infinity { return @side(negative).infinity }
  word_meaning(@layout, given.meaning, negative, given.is_unlisted)
    else word_meaning(@layout, given.meaning, not negative, given.is_unlisted)
}

// Returns the NaN with the payload as its fraction. If the description doesn't list that word as a
// NaN, it could pass for an infinity or a number, so the NaN is left as it is.
internal fn Target.write_payload(self, nan: u64, payload: u64) -> u64 {
  spec wanted = @layout.wiring.with_payload(@layout.wiring.split(nan), payload)
  claim if @layout.lists_as_nan(wanted) {
    @layout.wiring.fits(result) and @layout.wiring.split(result) == wanted
  } else {
    result == nan
  }

  wiring = @layout.wiring
  parts = wiring.with_payload(wiring.split(nan), payload)
  stays_nan = @layout.reserved.any(each => each.is_listed_nan() and each.patch.has(parts))
  if stays_nan { wiring.join(parts) } else { nan }
}

// `is_unlisted` is about the word that's being converted, as it is for `Layout.reserves`.
fn word_meaning(layout: Layout, meaning: Meaning, negative: Bool, is_unlisted: Bool) -> u64? {
  claim (result is not none) == layout.reserves(negative, meaning, is_unlisted)
  claim if result is some(word) {
    layout.is_reserved_as(word, negative, meaning) and (is_unlisted or not layout.is_unlisted(word))
  }

  found = try layout.reserved.first_where(
    each => each.meaning == meaning
      and each.patch.negative == negative
      and (is_unlisted or not each.is_unlisted)
  )
  layout.wiring.join(found.patch.lowest(layout.wiring.coding))
}
