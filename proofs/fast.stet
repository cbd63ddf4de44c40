part of fast

// A word's place on a grid. Words that differ only in having an exponent of +0 or -0 share one.
data Point { negative: Bool, level: Int, fraction: Int }

// A level is also the rank of its exponent, taking 0 as +0.
spec fn Point.as_parts(self) -> Parts {
  Parts { negative: @negative, rank: @level, fraction: @fraction }
}

// Each of these four reads a lane, for the steps at which its exponent is of that kind.
spec fn Lanes.coded(self, i: Int) -> Coded {
  require 0 <= i < batch_size

  Coded { negative: @signs[i] != 0, code: @exponents[i], fraction: Int.wrap(@fractions[i]) }
}

spec fn Lanes.parts(self, i: Int) -> Parts {
  require 0 <= i < batch_size

  Parts { negative: @signs[i] != 0, rank: @exponents[i], fraction: Int.wrap(@fractions[i]) }
}

spec fn Lanes.point(self, i: Int) -> Point {
  require 0 <= i < batch_size

  Point { negative: @signs[i] != 0, level: @exponents[i], fraction: Int.wrap(@fractions[i]) }
}

spec fn Lanes.binade(self, i: Int) -> Int {
  require 0 <= i < batch_size

  @exponents[i]
}

spec fn Lanes.has_signs(self, size: Int) -> Bool {
  size <= batch_size and every i in 0..size { @signs[i] == 0 or @signs[i] == u64.max_value() }
}

// Whether a lane's binade and bits, which needn't be normalized, make significand × 2^unit.
spec fn is_scaled(binade: Int, bits: u64, significand: Int, unit: Int) -> Bool {
  opaque
  significand > 0 and unit <= binade <= unit + 63 and bits == significand << (63 - (binade - unit))
}

spec fn Lanes.is_same_at(self, i: Int, other: Lanes) -> Bool {
  require 0 <= i < batch_size

  @exponents[i] == other.exponents[i]
    and @fractions[i] == other.fractions[i]
    and @marks[i] == other.marks[i]
}

spec fn Lanes.has_scaled(self, i: Int, before: Lanes, grid: Grid) -> Bool {
  require 0 <= i < batch_size

  point = before.point(i)
  @marks[i] == hard
    or @marks[i] == 0
      and before.marks[i] == 0
      and grid.levels.has(point.level)
      and is_scaled(@binade(i), @fractions[i], grid.significand(point), grid.unit_at(point.level))
}

spec fn Grid.significand(self, point: Point) -> Int {
  point.fraction + if point.level < @first_normal { 0 } else { @hidden }
}

spec fn Grid.unit_at(self, level: Int) -> Int { @unit + max(level, @first_normal) * @digit_bits }

spec fn Grid.spells(self, point: Point, x: Magnitude) -> Bool {
  x.is_product(@significand(point), @unit_at(point.level))
}

spec fn Grid.level(self, rank: Int) -> Int {
  if @has_minus_zero { @wiring.coding.level(rank) } else { rank }
}

spec fn Grid.point_of(self, parts: Parts) -> Point {
  Point { negative: parts.negative, level: @level(parts.rank), fraction: parts.fraction }
}

spec fn Grid.is_sound(self) -> Bool {
  @precision == @wiring.fraction_width + Int(@hidden != 0)
    and (@hidden == 0 or @hidden == 1 << @wiring.fraction_width and @digit_bits == 1)
    and (@first_normal == 0 or @first_normal == 1 and @hidden != 0)
    and 1 <= @digit_bits <= min(@precision, 62)
    and -(1 << 55) <= @unit <= 1 << 55
    and 0 <= @levels.first <= @wiring.exponent_mask()
    and -1 <= @levels.last < @wiring.coding.minus_zero()
}

// Whether the grid, less its holes, has just the layout's numbers.
spec fn Grid.describes(self, layout: Layout) -> Bool {
  @is_sound()
    and @wiring == layout.wiring
    and every parts: Parts {
      every x: Magnitude {
        layout.holds(parts, x) == (@has(parts) and @spells(@point_of(parts), x))
      }
    }
    and every parts: Parts {
      if @has(parts) { layout.is_ordinary(parts) }
    }
}

spec fn Grid.has(self, parts: Parts) -> Bool {
  @wiring.spells(parts) and @levels.has(@level(parts.rank)) and not covers(@holes, parts)
}

proof fn field_of_flipped(word: u64, flips: u64, at: Shift, width: Shift) {
  spec field = field_of(word, at, width)
  claim if field_of(flips, at, width) == 0 { field_of(word ^ flips, at, width) == field }
  claim if field_of(flips, at, width) == low_bits(width) {
    field_of(word ^ flips, at, width) == low_bits(width) - field
  }
}

spec fn inverts(bits: u64, wiring: Wiring) -> Bool {
  code = if wiring.negatives.complements_exponent { wiring.exponent_mask() } else { 0 }
  fraction = if wiring.negatives is :sign_magnitude { 0 } else { wiring.fraction_mask() }
  wiring.fits(bits)
    and field_of(bits, wiring.exponent_at, wiring.exponent_width) == code
    and field_of(bits, wiring.fraction_at, wiring.fraction_width) == fraction
}

// Whether `after` has the fields of `before`, inverted as a word of this sign has them.
spec fn is_flipped(wiring: Wiring, before: u64, negative: Bool, after: u64) -> Bool {
  code = Int(field_of(before, wiring.exponent_at, wiring.exponent_width))
  fraction = Int(field_of(before, wiring.fraction_at, wiring.fraction_width))
  flips_code = negative and wiring.negatives.complements_exponent
  flips_fraction = negative and wiring.negatives is not :sign_magnitude
  field_of(after, wiring.exponent_at, wiring.exponent_width)
      == (if flips_code { wiring.exponent_mask() - code } else { code })
    and field_of(after, wiring.fraction_at, wiring.fraction_width)
      == (if flips_fraction { wiring.fraction_mask() - fraction } else { fraction })
}

proof fn flips_fields(wiring: Wiring, word: u64, sign: u64, inverted: u64) {
  require sign == 0 or sign == u64.max_value(), inverts(inverted, wiring)
  claim is_flipped(wiring, word, sign != 0, word ^ (sign & inverted))

  if sign == 0 {
    prove word ^ (sign & inverted) == word
  } else {
    field_of_flipped(word, inverted, wiring.exponent_at, wiring.exponent_width)
    field_of_flipped(word, inverted, wiring.fraction_at, wiring.fraction_width)
  }
}

proof fn carries_within_field(word: u64, carry: u64, at: Shift, width: Shift) {
  require carry <= 1

  spec field = field_of(word, at, width)
  claim ((word >> at) +% carry) & low_bits(width)
    == if field + carry > low_bits(width) { 0 } else { field + carry }
}

proof fn carries_out(fraction: u64, width: Shift, may_carry: Bool, carry: u64) {
  require fraction <= low_bits(width) + 1, carry == fraction & (u64(may_carry) << width)

  spec carries = may_carry and fraction > low_bits(width)
  claim carry >> width == Int(carries)
  claim fraction ^ carry == if carries { 0 } else { fraction }
}

// Inverting a negative's fields, and adding 1 for a two's complement, is what `split` does.
proof fn splits_by_cases(wiring: Wiring, word: u64, coded: Coded, plain: u64) {
  spec negative = (word & wiring.sign_bit) != 0
  spec fraction = field_of(plain, wiring.fraction_at, wiring.fraction_width)
    + Int(negative and wiring.negatives.is_twos_complement)
  spec carries = wiring.negatives is :twos_complement and fraction > wiring.fraction_mask()
  spec code = field_of(plain, wiring.exponent_at, wiring.exponent_width) + Int(carries)

  require is_flipped(wiring, word, negative, plain), coded.negative == negative
  require coded.fraction == if carries { 0 } else { fraction }
  require coded.code == if code > wiring.exponent_mask() { 0 } else { code }

  claim coded == wiring.split_gathered(word)

  stored = Int(field_of(word, wiring.exponent_at, wiring.exponent_width))
  wraps_to_zero(wiring.exponent_mask() - stored + 1, wiring.exponent_width)
}

proof fn scales_up(significand: u64, width: Int, unit: Int) {
  require 1 <= width <= 64, 0 < significand < 1 << width
  claim is_scaled(unit + width - 1, significand <<% (64 - width), significand, unit)
}

proof fn normalizes(binade: Int, bits: u64, significand: Int, unit: Int) {
  require is_scaled(binade, bits, significand, unit)

  spec zeros = bits.leading_zeros() & 63
  claim is_scaled(binade - zeros, bits <<% zeros, significand, unit)
  claim bits <<% zeros >= top_bit and binade - zeros >= unit

  unfold is_scaled(binade, bits, significand, unit)
  unfold is_scaled(binade - zeros, bits <<% zeros, significand, unit)
}

// Whether this is the word that has these parts.
spec fn is_word_for(wiring: Wiring, parts: Parts, word: u64) -> Bool {
  if wiring.spells(parts) { wiring.fits(word) and wiring.split(word) == parts }
}

// The same, of a gathered word.
spec fn is_joined(wiring: Wiring, coded: Coded, word: u64) -> Bool {
  if wiring.spells_coded(coded) { wiring.fits(word) and wiring.split_gathered(word) == coded }
}

proof fn flips_sign(wiring: Wiring, plain: u64, sign: u64, inverted: u64) {
  require sign == 0 or sign == u64.max_value(), wiring.fits(plain), wiring.fits(inverted)
  require plain & wiring.sign_bit == 0

  spec word = plain ^ (sign & (inverted | wiring.sign_bit))
  claim wiring.fits(word)
  claim word & wiring.sign_bit == if sign == 0 { 0 } else { wiring.sign_bit }

  cases sign == 0
}

// Taking 1 from a two's complement's fields, and then inverting them, makes a word that splits
// back.
proof fn joins_by_flipping(
  wiring: Wiring,
  coded: Coded,
  sign: u64,
  inverted: u64,
  code: u64,
  fraction: u64,
) {
  spec less = coded.fraction - Int(coded.negative and wiring.negatives.is_twos_complement)
  spec lower = coded.code - Int(less < 0)
  spec plain = (code <<% wiring.exponent_at) | (fraction <<% wiring.fraction_at)
  spec word = plain ^ (sign & (inverted | wiring.sign_bit))

  require wiring.spells_coded(coded), inverts(inverted, wiring)
  require sign == if coded.negative { u64.max_value() } else { 0 }
  require code == if lower < 0 { wiring.exponent_mask() } else { lower }
  require fraction == if less < 0 { wiring.fraction_mask() } else { less }

  claim wiring.fits(word) and wiring.split_gathered(word) == coded

  fields_read_back(wiring, 0, code, fraction)
  flips_sign(wiring, plain, sign, inverted)
  field_of_union(0, inverted, wiring.sign_bit, wiring.exponent_at, wiring.exponent_width)
  field_of_union(0, inverted, wiring.sign_bit, wiring.fraction_at, wiring.fraction_width)
  width_of_union(0, inverted, wiring.sign_bit)
  flips_fields(wiring, plain, sign, inverted | wiring.sign_bit)
  prove is_flipped(wiring, word, coded.negative, plain)
  splits_by_cases(wiring, word, coded, plain)
}

proof fn borrows(fraction: u64, taken: u64, width: Shift) {
  require taken <= 1, fraction <= low_bits(width) + taken
  claim (fraction -% taken) >> 63 == Int(fraction < taken)
  claim (fraction -% taken) & low_bits(width)
    == if fraction < taken { low_bits(width) } else { fraction - taken }
}

spec fn Lanes.has_rounded(self, i: Int, before: Lanes, rounder: Rounder) -> Bool {
  require 0 <= i < batch_size

  (binade, bits) = (before.binade(i), before.fractions[i])
  @marks[i] <= hard | inexact
    and if @marks[i] < hard {
      before.marks[i] == 0
        and rounder.takes(@signs[i] != 0, binade)
        and if rounder.can_count(binade) and bits >= top_bit {
          rounder.gives(
            Magnitude { exponent: binade, bits },
            @point(i).level,
            @fractions[i],
            @marks[i] == inexact,
          )
        }
    }
}

proof fn fraction_is_small(
  rounder: Rounder,
  x: Magnitude,
  level: Int,
  fraction: Int,
  is_inexact: Bool,
) {
  require rounder.is_sound(),
    rounder.can_count(x.exponent),
    rounder.gives(x, level, fraction, is_inexact)
  require rounder.hidden != 0 or rounder.precision < 64
  claim 0 <= fraction < 1 << 63 and level >= -1
}

// A lane that was read as the number x has no other value.
proof fn only_value(layout: Layout, grid: Grid, word: u64, x: Magnitude) {
  spec parts = grid.wiring.split(word)
  spec point = grid.point_of(parts)

  require grid.describes(layout), grid.has(parts)
  require is_scaled(x.exponent, x.bits, grid.significand(point), grid.unit_at(point.level))

  claim every value: Value {
    if layout.stands_for(word, value) {
      value == Value { negative: parts.negative, content: :number(x) }
    }
  }

  prove grid.spells(point, x)

  (significand, unit) = (layout.scale.significand(parts), layout.scale.unit_at(parts.rank))
  prove every y: Magnitude {
    if layout.holds(parts, y) { y == x }
  } by {
    products_in_order(x, significand, unit, y, significand, unit)
  }
}
