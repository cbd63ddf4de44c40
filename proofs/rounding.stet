// Why rounding on the target's grid, as if it had no holes, gives an answer that the rules allow.

part of fast

spec fn Grid.lowest(self) -> Int { max(@levels.first, @first_normal) }

// The highest binade that a level reaches, apart from a two's complement fraction's -1.
spec fn Grid.top_binade(self, level: Int) -> Int { @unit + level * @digit_bits + @precision - 1 }

spec fn Grid.reaches_minus_one(self, negative: Bool) -> Bool {
  negative and @wiring.negatives is :twos_complement_fraction
}

spec fn Grid.renormalized(self, point: Point) -> Point {
  least_normal = (1 << max(@precision - @digit_bits, 0)) - @hidden
  if @reaches_minus_one(point.negative)
      and point.fraction == least_normal
      and point.level > @levels.first {
    Point { ..point, level: point.level - 1, fraction: @wiring.fraction_mask() + 1 }
  } else {
    point
  }
}

spec fn Rounder.is_sound(self) -> Bool {
  1 <= @digit_bits <= min(@precision, 62)
    and @precision <= 64
    and (@hidden == 0 or @hidden == 1 << (@precision - 1) and @digit_bits == 1)
    and @reciprocal == (1 << 31).ceil_div(@digit_bits)
    and (@threshold == top_bit or @threshold == u64.max_value())
    and 0 <= @first_level <= 1 << 48
    and -(1 << 56) <= @first_unit <= 1 << 56
}

spec fn Rounder.suits(self, grid: Grid, target: Target) -> Bool {
  @is_sound()
    and @precision == grid.precision
    and @digit_bits == grid.digit_bits
    and @hidden == grid.hidden
    and (@threshold == top_bit) == (target.rounding is :nearest)
    and @first_level >= grid.lowest()
    and @first_unit == grid.unit_at(@first_level)
    and every negative: Bool {
      every binade: Int {
        if @takes(negative, binade) {
          @can_count(binade)
            and (@first_level == grid.lowest() or binade >= @first_unit + @precision)
            and is_inner(target, negative, binade)
        }
      }
    }
}

spec fn Rounder.takes(self, negative: Bool, binade: Int) -> Bool {
  if negative { @negative.has(binade) } else { @positive.has(binade) }
}

spec fn Rounder.can_count(self, binade: Int) -> Bool {
  @first_unit <= binade <= @first_unit + @precision + max_binades
}

spec fn is_inner(target: Target, negative: Bool, binade: Int) -> Bool {
  target.side(negative).ends is some(ends)
    and ends.smallest.magnitude.exponent < binade < ends.largest.magnitude.exponent
}

// The level goes up from the first by as few digits as let the significand fit.
spec fn Rounder.digits_for(self, binade: Int) -> Int {
  opaque
  max(binade - @first_unit - (@precision - @digit_bits), 0) / max(Int(@digit_bits), 1)
}

spec fn Rounder.unit_for(self, binade: Int) -> Int {
  @first_unit + @digits_for(binade) * @digit_bits
}

spec fn Rounder.quotient(self, x: Magnitude) -> Int {
  x.rounded(@unit_for(x.exponent), @threshold == top_bit)
}

// What `Rounder.round` works out, in plain arithmetic.
spec fn Rounder.gives(self, x: Magnitude, level: Int, fraction: Int, is_inexact: Bool) -> Bool {
  opaque
  unit = @unit_for(x.exponent)
  carries = @quotient(x) == 1 << max(@precision, 0)
  significand = if carries { 1 << max(@precision - @digit_bits, 0) } else { @quotient(x) }
  is_subnormal = significand < @hidden
  level == @first_level + @digits_for(x.exponent) + Int(carries) - Int(is_subnormal)
    and fraction == (if is_subnormal { significand } else { significand - @hidden })
    and is_inexact == not x.is_product(x.floor(unit), unit)
}

proof fn divides_by_reciprocal(n: Int, divisor: Int) {
  require 0 <= n <= max_binades + 64, 1 <= divisor <= 62
  claim (n * (1 << 31).ceil_div(divisor)) >> 31 == n / divisor

  cases divisor
}

proof fn rounds_by_shifts(x: Magnitude, unit: Int, top: Int, threshold: u64) {
  require 0 <= top <= 63,
    top == x.exponent - unit,
    threshold == top_bit or threshold == u64.max_value()

  spec kept = x.bits >> (63 - top)
  spec lost = (x.bits <<% 1) <<% top
  claim (lost != 0) == not x.is_product(x.floor(unit), unit)
  claim x.rounded(unit, threshold == top_bit) == kept + Int((lost | (kept & 1)) > threshold)
}

proof fn drops_hidden_bit(significand: u64, hidden: u64, precision: Int) {
  require 1 <= precision <= 64,
    significand < 1 << precision,
    hidden == 0 or hidden == 1 << (precision - 1)
  claim significand & ~hidden
    == if significand < hidden { significand } else { significand - hidden }
}

proof fn binade_of(grid: Grid, point: Point, x: Magnitude) {
  require grid.is_sound(), grid.wiring.spells(point.as_parts()), grid.spells(point, x)

  spec top = grid.top_binade(point.level)
  claim x.exponent <= top
    or grid.reaches_minus_one(point.negative) and x.exponent == top + 1 and x.bits == top_bit
  claim x.exponent >= grid.unit_at(point.level)
  claim if grid.hidden != 0 and point.level >= grid.first_normal { x.exponent >= top }

  product_in_binade(x, grid.significand(point), grid.unit_at(point.level), grid.precision)
  product_in_binade(x, grid.significand(point), grid.unit_at(point.level), grid.precision - 1)
}

// Where an inner binade lies among the grid's levels.
spec fn Grid.surrounds(self, negative: Bool, binade: Int) -> Bool {
  (@wiring.sign_bit != 0 or not negative)
    and @levels.first <= @levels.last
    and binade < @top_binade(@levels.last) + Int(@reaches_minus_one(negative))
    and if @hidden != 0 and @levels.first >= @first_normal { binade > @top_binade(@levels.first) }
}

proof fn inner_binade_is_surrounded(grid: Grid, target: Target, negative: Bool, binade: Int) {
  require grid.describes(target.layout), is_inner(target, negative, binade)
  claim grid.surrounds(negative, binade)

  if target.side(negative).ends is some(ends) {
    prove are_ends(ends, target.layout, negative)
    binade_of(grid, grid.point_of(ends.smallest.parts), ends.smallest.magnitude)
    binade_of(grid, grid.point_of(ends.largest.parts), ends.largest.magnitude)
  }
}

// What the lemmas below know about a number that lanes round, and the unit that they round it to.
spec fn Rounder.places(self, grid: Grid, negative: Bool, binade: Int) -> Bool {
  level = @first_level + @digits_for(binade)
  top = binade - @unit_for(binade)
  grid.is_sound()
    and @precision == grid.precision
    and @digit_bits == grid.digit_bits
    and @hidden == grid.hidden
    and grid.surrounds(negative, binade)
    and grid.lowest() <= level <= 1 << 49
    and @unit_for(binade) == grid.unit_at(level)
    and 0 <= top < @precision
    and (level == grid.lowest() or top >= @precision - @digit_bits)
}

proof fn is_placed(rounder: Rounder, grid: Grid, target: Target, negative: Bool, binade: Int) {
  require grid.describes(target.layout),
    rounder.suits(grid, target),
    rounder.takes(negative, binade)
  claim rounder.places(grid, negative, binade)

  inner_binade_is_surrounded(grid, target, negative, binade)
}

// The fields that come out are in range, and spell the rounded number.
proof fn fields_spell_quotient(
  rounder: Rounder,
  grid: Grid,
  x: Magnitude,
  point: Point,
  is_inexact: Bool,
  y: Magnitude,
) {
  spec unit = rounder.unit_for(x.exponent)
  spec final = grid.renormalized(point)

  require rounder.places(grid, point.negative, x.exponent)
  require rounder.gives(x, point.level, point.fraction, is_inexact)
  require y.is_product(rounder.quotient(x), unit)

  claim grid.wiring.spells(final.as_parts())
    and grid.levels.has(final.level)
    and grid.spells(final, y)

  (quotient, digit_bits) = (rounder.quotient(x), Int(grid.digit_bits))
  headroom = grid.precision - digit_bits
  rounded_stays_near(x, unit, rounder.threshold == top_bit, y)
  product_in_binade(y, quotient, unit, grid.precision)
  product_in_binade(y, quotient, unit, headroom)
  same_power_of_two(y, grid.precision, unit, headroom, unit + digit_bits)
  prove point.level >= grid.levels.first
  renormalizing_keeps_value(grid, point, y)
  fields_are_in_range(grid, point, x.exponent, y)
}

proof fn renormalizing_keeps_value(grid: Grid, point: Point, y: Magnitude) {
  require grid.is_sound(), grid.spells(point, y)
  claim grid.spells(grid.renormalized(point), y)

  unit = grid.unit_at(point.level)
  same_power_of_two(
    y,
    grid.precision,
    unit - grid.digit_bits,
    grid.precision - grid.digit_bits,
    unit,
  )
}

proof fn fields_are_in_range(grid: Grid, point: Point, binade: Int, y: Magnitude) {
  spec final = grid.renormalized(point)
  spec headroom = grid.precision - grid.digit_bits

  require grid.is_sound(), grid.surrounds(point.negative, binade), grid.spells(point, y)
  require y.exponent == binade or y.exponent == binade + 1 and y.bits == top_bit
  require 0 <= point.fraction <= grid.wiring.fraction_mask(), point.level >= grid.levels.first
  require point.level == grid.levels.first or grid.significand(point) >= 1 << headroom

  claim grid.wiring.spells(final.as_parts()) and grid.levels.has(final.level)

  (significand, unit) = (grid.significand(point), grid.unit_at(point.level))
  product_in_binade(y, significand, unit, headroom)
  if point.level > grid.levels.last {
    prove unit + headroom == grid.top_binade(point.level - 1) + 1
  }
}

// The target has no number between the two points of the grid that are beside x.
proof fn none_is_between(
  rounder: Rounder,
  grid: Grid,
  x: Magnitude,
  low: Magnitude,
  high: Magnitude,
  point: Point,
  z: Magnitude,
) {
  spec unit = rounder.unit_for(x.exponent)

  require rounder.places(grid, point.negative, x.exponent), grid.spells(point, z)
  require grid.wiring.spells(point.as_parts()), grid.levels.has(point.level)
  require low.is_product(x.floor(unit), unit), high.is_product(x.ceiling(unit), unit)
  require low.exponent == x.exponent

  claim z <= low or z >= high

  (s, v) = (grid.significand(point), grid.unit_at(point.level))
  if v < unit {
    binade_of(grid, point, z)
  } else if z <= x {
    floor_is_nearest(x, unit, z, s, v)
  } else {
    ceiling_is_nearest(x, unit, z, s, v, high, x.ceiling(unit))
  }
}

// So an inexact lane's number is the best that the target has.
proof fn quotient_is_best(
  rounder: Rounder,
  grid: Grid,
  target: Target,
  negative: Bool,
  x: Magnitude,
  y: Magnitude,
) {
  spec unit = rounder.unit_for(x.exponent)

  require grid.describes(target.layout), rounder.places(grid, negative, x.exponent)
  require (rounder.threshold == top_bit) == (target.rounding is :nearest)
  require y.is_product(rounder.quotient(x), unit), not x.is_product(x.floor(unit), unit)

  claim not target.layout.has_number(negative, x)
    and is_best(target.layout, target.rounding, negative, x, y)

  is_nearest = target.rounding is :nearest
  quotients_fit(x, unit, is_nearest)
  (low, high) = (product(x.floor(unit), unit), product(x.ceiling(unit), unit))
  rounded_is_nearer(x, unit, is_nearest, low, high, y)
  prove every parts: Parts {
    every z: Magnitude {
      if parts.negative == negative and target.layout.holds(parts, z) { z <= low or z >= high }
    }
  } by {
    none_is_between(rounder, grid, x, low, high, grid.point_of(parts), z)
  }

  prove every z: Magnitude {
    if is_nearest and target.layout.has_number(negative, z) { x.is_as_near(y, z) }
  } by {
    nearer_is_nearest(x, low, high, y, z)
  }
}

// The fields that a lane ends with are a word's, and unless that's in a hole, the rules allow it.
proof fn lane_is_right(
  rounder: Rounder,
  grid: Grid,
  target: Target,
  x: Magnitude,
  point: Point,
  is_inexact: Bool,
) {
  spec final = grid.renormalized(point).as_parts()

  require grid.describes(target.layout), rounder.suits(grid, target)
  require rounder.takes(point.negative, x.exponent),
    rounder.gives(x, point.level, point.fraction, is_inexact)

  claim grid.wiring.spells(final) and grid.levels.has(grid.renormalized(point).level)
  claim every word: u64 {
    if grid.wiring.fits(word)
        and grid.wiring.split(word) == final
        and not covers(grid.holes, final) {
      is_right_for_number(target.layout, target.rounding, point.negative, x, Converted {
        word,
        outcome: if is_inexact { :rounded } else { :exact },
      })
    }
  }

  (to, negative, unit) = (target.layout, point.negative, rounder.unit_for(x.exponent))
  is_placed(rounder, grid, target, negative, x.exponent)
  prove -(1 << 57) <= unit <= 1 << 57
  quotients_fit(x, unit, rounder.threshold == top_bit)
  y = product(rounder.quotient(x), unit)
  fields_spell_quotient(rounder, grid, x, point, is_inexact, y)
  prove if not covers(grid.holes, final) { to.holds(final, y) }
  if not covers(grid.holes, final) {
    product_has_width(y, to.scale.significand(final), to.scale.unit_at(final.rank))
  }

  prove is_inexact == not x.is_product(x.floor(unit), unit) by {
    unfold rounder.gives(x, point.level, point.fraction, is_inexact)
  }

  if not is_inexact {
    products_in_order(x, x.floor(unit), unit, y, x.floor(unit), unit)
  } else if target.side(negative).ends is some(ends) {
    quotient_is_best(rounder, grid, target, negative, x, y)
    prove to.has_number(negative, ends.smallest.magnitude)
      and to.has_number(negative, ends.largest.magnitude)
    prove not is_too_large(to, negative, x) and not is_too_small(to, negative, x)
  }
}

// Whether the rules allow this answer for the magnitude that a lane held.
spec fn Plan.has_written(self, i: Int, before: Lanes, converted: Converted) -> Bool {
  require 0 <= i < batch_size

  (binade, bits) = (before.binade(i), before.fractions[i])
  before.marks[i] == 0
    and bits >= top_bit
    and is_right_for_number(
      @to.layout,
      @to.rounding,
      before.signs[i] != 0,
      Magnitude { exponent: binade, bits },
      converted,
    )
}

// This follows one lane through `Plan.write`.
proof fn written_lane_is_right(
  plan: Plan,
  i: Int,
  before: Lanes,
  rounded: Lanes,
  after: Lanes,
  word: u64,
) {
  require 0 <= i < batch_size, before.marks[i] == hard or before.fractions[i] >= top_bit
  require rounded.has_rounded(i, before, plan.rounder), rounded.signs[i] == before.signs[i]
  require after.point(i) == plan.target.renormalized(rounded.point(i))
  require after.marks[i] == rounded.marks[i], after.marks[i] < hard
  require not covers(plan.target.holes, after.parts(i)),
    is_word_for(plan.target.wiring, after.parts(i), word)
  claim plan.has_written(i, before, after.answer(i, word))

  x = Magnitude { exponent: before.binade(i), bits: before.fractions[i] }
  fraction_is_small(
    plan.rounder,
    x,
    rounded.point(i).level,
    rounded.fractions[i],
    after.is_rounded(i),
  )
  lane_is_right(plan.rounder, plan.target, plan.to, x, rounded.point(i), after.is_rounded(i))
}
