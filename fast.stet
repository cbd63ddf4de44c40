// Converts the ordinary values of a batch in vector lanes, and marks the rest as hard.
//
// It rounds as if the target had no reserved patterns. That grid has all of the target's numbers,
// so if the nearest point on it is one of them, it's the right answer. A value is hard if that
// point is reserved, if the value itself is, or if it's in or beyond the first or last binade of
// the target. The converter does those a word at a time.
//
// Each step is a loop with no branches, over constants that were worked out from the layouts. Hard
// lanes go through every step too, and hold rubbish, which is why the arithmetic wraps and the
// shifts are masked.

part proofs/fast, proofs/rounding

import ./coding { Coding }
import ./layout { Layout, Value }
import ./magnitude {
  Magnitude, ceiling_is_nearest, floor_is_nearest, nearer_is_nearest, product, product_has_width,
  product_in_binade, products_in_order, quotients_fit, rounded_is_nearer, rounded_stays_near,
  same_power_of_two,
}
import ./packing { batch_size }
import ./patch { Patch, Span, covers }
import ./pieces { gather_all, scatter_all }
import ./rules { is_best, is_right_for_number, is_right_for_zero, is_too_large, is_too_small }
import ./target { Converted, Target, are_ends }
import ./wiring {
  Coded, Parts, Shift, Wiring, field_of, field_of_union, fields_read_back, low_bits, width_of_union,
  wraps_to_zero,
}

// The bits of a lane's mark.
const inexact: u64 = 1
const hard: u64 = 2

const top_bit: u64 = 1 << 63

internal data Lanes {
  // All ones for a negative value, and otherwise zero.
  signs: [u64; batch_size] = [0; batch_size],
  // These two hold a word's Parts, then its Magnitude, and then the target's Parts.
  exponents: [Int; batch_size] = [0; batch_size],
  fractions: [u64; batch_size] = [0; batch_size],
  marks: [u64; batch_size] = [0; batch_size],
}

internal type Plan {
  source: Grid,
  target: Grid,
  rounder: Rounder,
  zero: Zero?,
  internal readonly from: ProofOnly<Layout>,
  internal readonly to: ProofOnly<Target>,
}
  claim @source.describes(@from) and @target.describes(@to.layout) and @rounder.suits(@target, @to)
  claim if @zero is some(zero) {
    is_right_in_lane(@from, @to, zero.from, Converted { word: zero.to, outcome: :exact })
  }

// Whether the word isn't reserved, and the rules allow this answer for it.
spec fn is_right_in_lane(from: Layout, to: Target, word: u64, converted: Converted) -> Bool {
  every value: Value {
    if from.stands_for(word, value) {
      match value.content {
        :number(x) => is_right_for_number(to.layout, to.rounding, value.negative, x, converted)
        :zero => is_right_for_zero(to.layout, value.negative, converted)
        :reserved(_) => false
      }
    }
  }
}

// Zeros are too common to be hard, so the source's usual one is looked for by its word.
data Zero { from: u64, to: u64 }

internal fn Plan.new(source: Layout, target: Target) -> Plan {
  claim identical(result.from, source) and identical(result.to, target)

  grid = Grid.new(target.layout)
  Plan {
    source: Grid.new(source),
    target: grid,
    rounder: Rounder.new(grid, target),
    zero: usual_zero(source, target),
    from: proof_only(source),
    to: proof_only(target),
  }
}

fn usual_zero(source: Layout, target: Target) -> Zero? {
  claim if result is some(zero) {
    is_right_in_lane(source, target, zero.from, Converted { word: zero.to, outcome: :exact })
  }

  coding = source.wiring.coding
  zeros = source.zeros.map(patch => patch.lowest(coding)).filter(parts => not parts.negative)
  usual = try zeros.min_by(parts => (coding.code_of(parts.rank), parts.fraction))
  written = target.side(false).zero
  if written.outcome is not :exact { return none }

  prove every x: Magnitude { not source.holds(usual, x) }

  Zero { from: source.wiring.join(usual), to: written.word }
}

// How many of a batch's lanes were rounded, and how many are hard. The others were exact.
internal data Counts { rounded: Int, hard: Int }

// Fills in `written` for each lane that isn't hard.
internal fn Plan.run(self, words: [u64], edit written: [u64], edit lanes: Lanes) -> Counts {
  require words.size <= batch_size, written.size == words.size

  // Each lane that isn't hard has an answer that the rules allow, and so isn't a reserved word's.
  claim every i, word in words {
    lanes.is_hard(i) or is_right_in_lane(@from, @to, word, lanes.answer(i, written[i]))
  }

  claim result.hard == range_list(0, words.size).count(i => lanes.is_hard(i))
  claim result.rounded == range_list(0, words.size).count(i => lanes.is_rounded(i))

  lanes.read(words, @source, scratch: edit written)
  spec read = lanes
  @write(edit lanes, edit written)
  prove every i, word in words {
    lanes.is_hard(i) or is_right_in_lane(@from, @to, word, lanes.answer(i, written[i]))
  } by {
    if not lanes.is_hard(i) {
      only_value(@from, @source, word, Magnitude {
        exponent: read.exponents[i],
        bits: read.fractions[i],
      })
    }
  }

  if @zero is some(zero) { lanes.pass_zeros(words, edit written, zero) }
  lanes.count(words.size)
}

internal spec fn Lanes.is_hard(self, i: Int) -> Bool { 0 <= i < batch_size and @marks[i] >= hard }

internal spec fn Lanes.is_rounded(self, i: Int) -> Bool {
  0 <= i < batch_size and @marks[i] == inexact
}

internal spec fn Lanes.answer(self, i: Int, word: u64) -> Converted {
  Converted { word, outcome: if @is_rounded(i) { :rounded } else { :exact } }
}

// Turns magnitudes into the target's words, and marks those that it can't do as hard.
fn Plan.write(self, edit lanes: Lanes, edit written: [u64]) {
  require written.size <= batch_size
  proved require lanes.has_signs(written.size)
  proved require every i in 0..written.size {
    lanes.marks[i] == hard or lanes.marks[i] == 0 and lanes.fractions[i] >= top_bit
  }

  claim every i in 0..written.size { lanes.marks[i] <= hard | inexact }
  claim every i, word in written {
    lanes.is_hard(i) or @has_written(i, old lanes, lanes.answer(i, word))
  }

  size = written.size
  lanes.round(size, @rounder)
  spec rounded = lanes
  if @target.wiring.negatives is :twos_complement_fraction {
    lanes.renormalize_negatives(size, @target)
  }

  lanes.mark_all(size, @target.holes)
  spec final = lanes
  lanes.join(edit written, @target.wiring)
  prove every i, word in written {
    lanes.is_hard(i) or @has_written(i, old lanes, lanes.answer(i, word))
  } by {
    if not lanes.is_hard(i) {
      written_lane_is_right(self, i, old lanes, rounded, final, word)
    }
  }
}

// A layout's numbers, seen as one formula over a range of exponents, with some holes in it.
data Grid {
  wiring: Wiring,
  exponents: Span,
  // Whether any number has an exponent of -0, which the formula then takes as +0.
  has_minus_zero: Bool,
  holes: List<Patch>,
  hidden: u64,
  // This is 1 if exponent 0 is for subnormals, and otherwise 0.
  first_normal: Int,
  precision: Int,
  digit_bits: u32,
  // At an exponent e that isn't subnormal, the last bit is worth 2^(unit + e × digit_bits).
  unit: Int,
}

fn Grid.new(layout: Layout) -> Grid {
  claim result.describes(layout)

  (scale, coding) = (layout.scale, layout.wiring.coding)
  exponents = Span {
    first: layout.blocks.map(block => coding.level(block.patch.ranks.first)).min() else 0,
    last: layout.blocks.map(block => coding.level(block.patch.ranks.last)).max() else -1,
  }

  has_minus_zero = layout.blocks.any(block => block.patch.ranks.has(coding.minus_zero()))

  // Without a hidden bit, a zero shows itself by its significand, and needs no hole.
  var holes = layout.reserved.map(each => each.patch)
  if scale.leading_bit is :hidden_with_zero_exponent | :hidden_with_zero_word {
    holes.extend(layout.zeros)
  }

  prove every block in layout.blocks {
    layout.wiring.spells(block.patch.first())
      and layout.wiring.spells(Parts { ..block.patch.first(), rank: block.patch.ranks.last })
  }

  grid = Grid {
    wiring: layout.wiring,
    exponents,
    has_minus_zero,
    holes: holes.filter(
      patch => not patch.ranks.overlap(exponents).is_empty()
        or has_minus_zero and patch.ranks.has(coding.minus_zero())
    ),
    hidden: if scale.leading_bit is :stored { 0 } else { u64(1) << (scale.precision - 1) },
    first_normal: Int(scale.leading_bit is :hidden_with_subnormals),
    precision: scale.precision,
    digit_bits: u32(scale.digit_bits),
    unit: scale.unit,
  }

  prove grid.is_sound()
  prove every parts: Parts {
    if exponents.has(grid.level(parts.rank)) { covers(grid.holes, parts) == covers(holes, parts) }
  }

  prove every parts: Parts {
    if grid.has(parts) {
      layout.is_ordinary(parts)
        and scale.significand(parts) == grid.significand(grid.leveled(parts))
        and scale.unit_at(parts.rank) == grid.unit_at(grid.level(parts.rank))
    }
  }

  prove every parts: Parts {
    every x: Magnitude {
      if layout.holds(parts, x) { grid.has(parts) }
    }
  } by {
    product_has_width(x, scale.significand(parts), scale.unit_at(parts.rank))
  }

  grid
}

// Lanes can't divide, so they count a magnitude's digits by multiplying by a reciprocal. That's
// exact across this many binades. If a target has more, the ones nearest to 1 are done in lanes.
const max_binades = 1 << 24

data Rounder {
  // The magnitudes' exponents that aren't hard, for each sign.
  positive: Span,
  negative: Span,
  // No lane's exponent is lower than this one, at which the last bit is worth 2^first_unit.
  first_exponent: Int,
  first_unit: Int,
  precision: Int,
  digit_bits: u32,
  // 2^31 / digit_bits, rounded up.
  reciprocal: u32,
  hidden: u64,
  // A significand goes up if the bits that were shifted out of it come to more than this.
  threshold: u64,
}

fn Rounder.new(grid: Grid, target: Target) -> Rounder {
  proved require grid.is_sound()
  claim result.suits(grid, target)

  digit_bits = Int(grid.digit_bits)
  (lowest, highest) = (max(grid.exponents.first, grid.first_normal), grid.exponents.last)
  digits = max_binades / digit_bits
  centered = (-grid.unit).floor_div(digit_bits) - digits / 2
  first_exponent = max(lowest, min(centered, highest - digits))
  first_unit = grid.unit + first_exponent * digit_bits

  // Below the first exponent's own binades, there's only room for numbers if it's the target's
  // first.
  window = Span {
    first: if first_exponent == lowest { first_unit } else { first_unit + grid.precision },
    last: first_unit + grid.precision + max_binades,
  }

  Rounder {
    positive: window.overlap(inner_binades(target, false)),
    negative: window.overlap(inner_binades(target, true)),
    first_exponent,
    first_unit,
    precision: grid.precision,
    digit_bits: grid.digit_bits,
    reciprocal: u32((1 << 31).ceil_div(digit_bits)),
    hidden: grid.hidden,
    threshold: if target.rounding is :nearest { top_bit } else { u64.max_value() },
  }
}

// A number in one of these is in range, and so is whatever it's rounded to.
fn inner_binades(target: Target, negative: Bool) -> Span {
  ends = target.side(negative).ends else return Span { first: 0, last: -1 }
  Span { first: ends.smallest.magnitude.exponent + 1, last: ends.largest.magnitude.exponent - 1 }
}

// The bits that a negative word has inverted, before any 1 is added for a two's complement.
fn inverted_bits(wiring: Wiring) -> u64 {
  claim inverts(result, wiring)

  code = if wiring.negatives.complements_exponent { low_bits(wiring.exponent_width) } else { 0 }
  fraction = if wiring.negatives is :sign_magnitude { 0 } else { low_bits(wiring.fraction_width) }
  proof fields_read_back(wiring, 0, code, fraction)
  (code << wiring.exponent_at) | (fraction << wiring.fraction_at)
}

// Turns words into magnitudes, and marks those that aren't plain numbers as hard.
fn Lanes.read(edit self, words: [u64], grid: Grid, edit scratch: [u64]) {
  require words.size <= batch_size, scratch.size == words.size
  proved require grid.is_sound()
  claim @has_signs(words.size)
  claim every i, word in words {
    parts = grid.leveled(grid.wiring.split(word))
    @marks[i] == hard
      or @marks[i] == 0
        and grid.has(grid.wiring.split(word))
        and parts.negative == (@signs[i] != 0)
        and @fractions[i] >= top_bit
        and is_scaled(
          @exponents[i],
          @fractions[i],
          grid.significand(parts),
          grid.unit_at(parts.rank),
        )
  }

  size = words.size
  @split(words, grid.wiring, edit scratch)
  @mark_all(size, grid.holes)
  if grid.has_minus_zero { @level(size, grid.wiring.coding) }
  if @scale(size, grid) { return }

  spec scaled = self
  @normalize(size)
  prove every i, word in words {
    parts = grid.leveled(grid.wiring.split(word))
    @marks[i] == hard
      or @fractions[i] >= top_bit
        and is_scaled(
          @exponents[i],
          @fractions[i],
          grid.significand(parts),
          grid.unit_at(parts.rank),
        )
  } by {
    spelled = grid.leveled(grid.wiring.split(word))
    if @marks[i] != hard {
      normalizes(
        scaled.exponents[i],
        scaled.fractions[i],
        grid.significand(spelled),
        grid.unit_at(spelled.rank),
      )
    }
  }
}

fn Lanes.split(edit self, words: [u64], wiring: Wiring, edit scratch: [u64]) {
  require words.size <= batch_size, scratch.size == words.size
  claim @has_signs(words.size)
  claim every i, word in words { @parts(i) == wiring.split(word) and @marks[i] == 0 }

  if wiring.swaps.is_empty() {
    @split_gathered(words, wiring)
  } else {
    scratch.copy_from(words)
    gather_all(edit scratch, wiring.swaps)
    @split_gathered(scratch, wiring)
  }

  if wiring.coding.is_signed() { @codes_to_ranks(words.size, wiring.coding) }
}

simd fn Lanes.codes_to_ranks(edit self, size: Size, coding: Coding) {
  require size <= batch_size
  claim every i in 0..size { @exponents[i] == coding.rank_of((old self).exponents[i]) }

  for i in 0..size { @exponents[i] = coding.rank_of(@exponents[i]) }
}

simd fn Lanes.level(edit self, size: Size, coding: Coding) {
  require size <= batch_size
  claim every i in 0..size { @exponents[i] == coding.level((old self).exponents[i]) }

  for i in 0..size { @exponents[i] = coding.level(@exponents[i]) }
}

simd fn Lanes.split_gathered(edit self, words: [u64], wiring: Wiring) {
  require words.size <= batch_size
  claim @has_signs(words.size)
  claim every i, word in words { @coded(i) == wiring.split_gathered(word) and @marks[i] == 0 }

  Wiring { sign_bit, exponent_at, fraction_at, fraction_width, .. } = wiring
  (exponent_mask, fraction_mask) = (u64(wiring.exponent_mask()), u64(wiring.fraction_mask()))
  inverted = inverted_bits(wiring)
  one = u64(wiring.negatives.is_twos_complement)
  carry_bit = u64(wiring.negatives is :twos_complement) << fraction_width
  for i, word in words {
    sign = if (word & sign_bit) != 0 { u64.max_value() } else { 0 }
    plain = word ^ (sign & inverted)
    fraction = ((plain >> fraction_at) & fraction_mask) +% (sign & one)
    carry = fraction & carry_bit
    code = ((plain >> exponent_at) +% (carry >> fraction_width)) & exponent_mask
    @signs[i] = sign
    @exponents[i] = Int.wrap(code)
    @fractions[i] = fraction ^ carry
    @marks[i] = 0
    prove @coded(i) == wiring.split_gathered(word) by {
      flips_fields(wiring, word, sign, inverted)
      prove fraction == field_of(plain, fraction_at, fraction_width) + Int(sign != 0 and one == 1)
      carries_out(fraction, fraction_width, wiring.negatives is :twos_complement, carry)
      carries_within_field(plain, carry >> fraction_width, exponent_at, wiring.exponent_width)
      spec sum = field_of(plain, exponent_at, wiring.exponent_width) + (carry >> fraction_width)
      prove @exponents[i] == if sum > exponent_mask { 0 } else { sum }
      splits_by_cases(wiring, word, @coded(i), plain)
    }
  }
}

fn Lanes.mark_all(edit self, size: Size, holes: [Patch]) {
  require size <= batch_size
  proved require @has_signs(size)
  claim every i in 0..size {
    @marks[i] == (old self).marks[i] | if covers(holes, @parts(i)) { hard } else { 0 }
  }

  for at, hole in holes {
    invariant every i in 0..size {
      @marks[i] == (old self).marks[i] | if covers(holes[..at], @parts(i)) { hard } else { 0 }
    }

    @mark(size, hole)
  }
}

simd fn Lanes.mark(edit self, size: Size, hole: Patch) {
  require size <= batch_size
  proved require @has_signs(size)
  claim every i in 0..size {
    @marks[i] == (old self).marks[i] | if hole.has(@parts(i)) { hard } else { 0 }
  }

  sign = if hole.negative { u64.max_value() } else { 0 }
  Patch { ranks: exponents, fractions, .. } = hole
  for i in 0..size {
    is_inside = (@signs[i] == sign)
      & is_within(@exponents[i], exponents)
      & is_within(Int.wrap(@fractions[i]), fractions)
    @marks[i] |= if is_inside { hard } else { 0 }
  }
}

inline fn is_within(n: Int, span: Span) -> Bool { (n >= span.first) & (n <= span.last) }

// Turns Parts into magnitudes, and returns whether they're all normalized already.
simd fn Lanes.scale(edit self, size: Size, grid: Grid) -> Bool {
  require size <= batch_size
  proved require grid.is_sound()
  proved require every i in 0..size {
    grid.wiring.spells(@parts(i)) and (@marks[i] == 0 or @marks[i] == hard)
  }

  claim every i in 0..size { @has_scaled(i, old self, grid) }
  claim if result {
    every i in 0..size { @fractions[i] >= top_bit }
  }

  Grid { exponents, hidden, first_normal, digit_bits, .. } = grid

  // A two's complement fraction has one more bit for its most negative value.
  width = grid.precision + Int(grid.wiring.negatives is :twos_complement_fraction)
  spare: Shift = 64 - width
  offset = grid.unit + width - 1
  var unnormalized = u64(0)
  for i in 0..size {
    invariant every done in 0..i { @has_scaled(done, old self, grid) }
    invariant every later in i..size { @is_same_at(later, old self) }
    invariant if unnormalized < top_bit {
      every done in 0..i { @fractions[done] >= top_bit }
    }

    spec parts = @parts(i)
    prove grid.wiring.spells(parts)
    exponent = @exponents[i]
    significand = @fractions[i] +% if exponent < first_normal { 0 } else { hidden }
    is_number = is_within(exponent, exponents) & (significand != 0)
    bits = if is_number { significand <<% spare } else { top_bit }
    @exponents[i] = max(exponent, first_normal) *% Int(digit_bits) +% offset
    @fractions[i] = bits
    @marks[i] |= if is_number { 0 } else { hard }
    unnormalized |= ~bits
    prove significand == grid.significand(parts) and significand < 1 << width
    prove @exponents[i] == grid.unit_at(exponent) + width - 1
    proof if is_number { scales_up(significand, width, grid.unit_at(exponent)) }
    prove @has_scaled(i, old self, grid)
  }

  unnormalized < top_bit
}

// This is a step by itself because only AVX-512 counts leading zeros in lanes.
simd fn Lanes.normalize(edit self, size: Size) {
  require size <= batch_size
  claim every i in 0..size {
    zeros = (old self).fractions[i].leading_zeros() & 63
    @fractions[i] == (old self).fractions[i] <<% zeros
      and @exponents[i] == (old self).exponents[i] -% zeros
  }

  for i in 0..size {
    zeros = @fractions[i].leading_zeros() & 63
    @fractions[i] = @fractions[i] <<% zeros
    @exponents[i] = @exponents[i] -% zeros
  }
}

// Turns magnitudes into the target's Parts.
simd fn Lanes.round(edit self, size: Size, rounder: Rounder) {
  require size <= batch_size
  proved require rounder.is_sound() and every i in 0..size { @marks[i] == 0 or @marks[i] == hard }
  claim every i in 0..size { @has_rounded(i, old self, rounder) }

  Rounder { positive, negative, .. } = rounder
  for i in 0..size {
    invariant every done in 0..i { @has_rounded(done, old self, rounder) }
    invariant every later in i..size { @is_same_at(later, old self) }

    exponent = @exponents[i]
    is_negative = @signs[i] != 0
    first = if is_negative { negative.first } else { positive.first }
    last = if is_negative { negative.last } else { positive.last }
    (field, fraction, is_inexact) = rounder.round(exponent, @fractions[i])
    @exponents[i] = field
    @fractions[i] = fraction
    @marks[i] |= (if is_inexact { inexact } else { 0 })
      | (if (exponent >= first) & (exponent <= last) { 0 } else { hard })
  }
}

// Returns one magnitude's exponent and fraction in the target, and whether it lost any bits.
inline fn Rounder.round(self, exponent: Int, bits: u64) -> (Int, u64, Bool) {
  claim if @is_sound() and @can_count(exponent) and bits >= top_bit {
    @gives(Magnitude { exponent, bits }, result.0, result.1, result.2)
  }

  headroom = @precision -% Int(@digit_bits)
  least_normal = u64(1) <<% (headroom & 63)
  too_full = least_normal <<% (Int(@digit_bits) & 63)

  // Raise the exponent by as few digits as let the significand fit.
  height = exponent -% @first_unit
  digits = (u64(u32.wrap(max(height -% headroom, 0))) * u64(@reciprocal)) >> 31
  top = (height -% Int.wrap(u64(u32.wrap(digits)) * u64(@digit_bits))) & 63
  kept = bits >> (63 - top)

  // All of `lost` below its top bit is sticky. An odd significand adds to that, to break a tie.
  lost = (bits <<% 1) <<% top
  rounded = kept +% if (lost | (kept & 1)) > @threshold { u64(1) } else { 0 }
  carries = rounded == too_full
  significand = if carries { least_normal } else { rounded }
  is_subnormal = significand < @hidden
  field = @first_exponent
    +% Int.wrap(digits)
    +% (if carries { 1 } else { 0 })
    -% (if is_subnormal { 1 } else { 0 })

  proof if @is_sound() and @can_count(exponent) and bits >= top_bit {
    (x, unit) = (Magnitude { exponent, bits }, @unit_for(exponent))
    prove headroom == @precision - @digit_bits and height == exponent - @first_unit
    prove digits == @digits_for(exponent) by {
      unfold @digits_for(exponent)
      divides_by_reciprocal(max(height - headroom, 0), @digit_bits)
    }

    prove u64(u32.wrap(digits)) * u64(@digit_bits) == unit - @first_unit
    rounds_by_shifts(x, unit, top, @threshold)
    quotients_fit(x, unit, @threshold == top_bit)
    prove rounded == @quotient(x) and 1 <= rounded <= 1 << @precision
    prove least_normal == 1 << headroom
    prove carries == (rounded == 1 << @precision)
    drops_hidden_bit(significand, @hidden, @precision)
  }

  (field, significand & ~@hidden, lost != 0)
}

// A two's complement fraction reaches -1, so it writes a negative power of the base with a lower
// exponent than the positive one.
simd fn Lanes.renormalize_negatives(edit self, size: Size, grid: Grid) {
  require size <= batch_size
  proved require grid.is_sound() and grid.wiring.negatives is :twos_complement_fraction
  claim every i in 0..size { @parts(i) == grid.renormalized((old self).parts(i)) }

  first_exponent = grid.exponents.first
  least_normal = (u64(1) << (grid.precision - Int(grid.digit_bits))) - grid.hidden
  full = u64(1) << grid.wiring.fraction_width
  for i in 0..size {
    invariant every done in 0..i { @parts(done) == grid.renormalized((old self).parts(done)) }

    moves = (@signs[i] != 0) & (@fractions[i] == least_normal) & (@exponents[i] > first_exponent)
    @exponents[i] = @exponents[i] -% if moves { 1 } else { 0 }
    @fractions[i] = if moves { full } else { @fractions[i] }
  }
}

fn Lanes.join(edit self, edit written: [u64], wiring: Wiring) {
  require written.size <= batch_size
  proved require @has_signs(written.size)
  claim every i, word in written { is_word_for(wiring, (old self).parts(i), word) }

  if wiring.coding.is_signed() { @ranks_to_codes(written.size, wiring.coding) }
  @join_gathered(edit written, wiring)
  scatter_all(edit written, wiring.swaps)
}

simd fn Lanes.ranks_to_codes(edit self, size: Size, coding: Coding) {
  require size <= batch_size
  claim every i in 0..size { @exponents[i] == coding.code_of((old self).exponents[i]) }

  for i in 0..size { @exponents[i] = coding.code_of(@exponents[i]) }
}

simd fn Lanes.join_gathered(self, edit written: [u64], wiring: Wiring) {
  require written.size <= batch_size
  proved require @has_signs(written.size)
  claim every i, word in written { is_joined(wiring, @coded(i), word) }

  Wiring { exponent_at, fraction_at, .. } = wiring
  (exponent_mask, fraction_mask) = (u64(wiring.exponent_mask()), u64(wiring.fraction_mask()))
  inverted = inverted_bits(wiring) | wiring.sign_bit
  one = u64(wiring.negatives.is_twos_complement)
  for i in 0..written.size {
    // Taking 1 away and then inverting is a two's complement. The code pays for any borrow.
    fraction = @fractions[i] -% (@signs[i] & one)
    code = u64.wrap(@exponents[i]) -% (fraction >> 63)
    plain = ((code & exponent_mask) <<% exponent_at) | ((fraction & fraction_mask) <<% fraction_at)
    written[i] = plain ^ (@signs[i] & inverted)
    prove is_joined(wiring, @coded(i), written[i]) by {
      if wiring.spells_coded(@coded(i)) {
        prove @signs[i] & one == Int(@signs[i] != 0 and wiring.negatives.is_twos_complement)
        borrows(@fractions[i], @signs[i] & one, wiring.fraction_width)
        borrows(u64(@exponents[i]), fraction >> 63, wiring.exponent_width)
        joins_by_flipping(
          wiring,
          @coded(i),
          @signs[i],
          inverted_bits(wiring),
          code & exponent_mask,
          fraction & fraction_mask,
        )
      }
    }
  }
}

simd fn Lanes.pass_zeros(edit self, words: [u64], edit written: [u64], zero: Zero) {
  require words.size <= batch_size, written.size == words.size
  claim every i, word in words {
    if word == zero.from {
      written[i] == zero.to and @marks[i] == 0
    } else {
      written[i] == (old written)[i] and @marks[i] == (old self).marks[i]
    }
  }

  for i, word in words {
    written[i] = if word == zero.from { zero.to } else { written[i] }
    @marks[i] = if word == zero.from { 0 } else { @marks[i] }
  }
}

simd fn Lanes.count(self, size: Size) -> Counts {
  require size <= batch_size
  proved require every i in 0..size { @marks[i] <= hard | inexact }
  claim result.hard == range_list(0, size).count(i => @is_hard(i))
  claim result.rounded == range_list(0, size).count(i => @is_rounded(i))

  var inexact_lanes = u64(0), hard_lanes = u64(0)
  for at, mark in @marks[..size] {
    invariant hard_lanes == range_list(0, at).count(i => @is_hard(i))
    invariant inexact_lanes == range_list(0, at).count(i => @is_rounded(i))

    is_hard = (mark & hard) / hard
    inexact_lanes += mark & inexact & ~is_hard
    hard_lanes += is_hard
  }

  Counts { rounded: Int(inexact_lanes), hard: Int(hard_lanes) }
}

// Returns the first hard lane from `start` on. There has to be one.
internal fn Lanes.next_hard(self, start: Size) -> Size {
  claim result >= start and @is_hard(result)
  claim every i in start..result { not @is_hard(i) }

  var at = start
  while @marks[at] < hard { at += 1 }
  at
}
