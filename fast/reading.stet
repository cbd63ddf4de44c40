// The first half of a batch's work, which turns the source's words into magnitudes. The steps are
// in the order in which they run.

part of fast

// Turns words into magnitudes, and marks those that aren't plain numbers as hard.
fn Lanes.read(edit self, words: [u64], grid: Grid, edit scratch: [u64]) {
  require words.size <= batch_size, scratch.size == words.size
  proved require grid.is_sound()
  claim @has_signs(words.size)
  claim every i, word in words {
    point = grid.point_of(grid.wiring.split(word))
    @marks[i] == hard
      or @marks[i] == 0
        and grid.has(grid.wiring.split(word))
        and point.negative == (@signs[i] != 0)
        and @fractions[i] >= top_bit
        and is_scaled(@binade(i), @fractions[i], grid.significand(point), grid.unit_at(point.level))
  }

  size = words.size
  @split(words, grid.wiring, edit scratch)
  @mark_all(size, grid.holes)
  if grid.has_minus_zero { @ranks_to_levels(size, grid.wiring.coding) }
  form = @levels_to_binades(size, grid)
  spec scaled = self
  if form is :unnormalized { @normalize(size) }

  prove every i, word in words {
    point = grid.point_of(grid.wiring.split(word))
    @marks[i] == hard
      or @fractions[i] >= top_bit
        and is_scaled(@binade(i), @fractions[i], grid.significand(point), grid.unit_at(point.level))
  } by {
    spelled = grid.point_of(grid.wiring.split(word))
    if form is :unnormalized and @marks[i] != hard {
      normalizes(
        scaled.binade(i),
        scaled.fractions[i],
        grid.significand(spelled),
        grid.unit_at(spelled.level),
      )
    }
  }
}

// Takes each word apart into its sign, its rank and its fraction. If a field comes in pieces, the
// words are gathered in `scratch`, since zeros and hard lanes are later done from the originals.
fn Lanes.split(edit self, words: [u64], wiring: Wiring, edit scratch: [u64]) {
  require words.size <= batch_size, scratch.size == words.size
  claim @has_signs(words.size)
  claim every i, word in words { @parts(i) == wiring.split(word) and @marks[i] == 0 }

  if wiring.swaps.is_empty() {
    @split_gathered(words, wiring)
  } else {
    scratch.copy_from(words)
    gather_all(edit scratch, wiring.swaps)
    @split_gathered(scratch, wiring)
  }

  if wiring.coding.is_signed() { @codes_to_ranks(words.size, wiring.coding) }
}

simd fn Lanes.split_gathered(edit self, words: [u64], wiring: Wiring) {
  require words.size <= batch_size
  claim @has_signs(words.size)
  claim every i, word in words { @coded(i) == wiring.split_gathered(word) and @marks[i] == 0 }

  Wiring { sign_bit, exponent_at, fraction_at, fraction_width, .. } = wiring
  (exponent_mask, fraction_mask) = (u64(wiring.exponent_mask()), u64(wiring.fraction_mask()))
  inverted = inverted_bits(wiring)
  one = u64(wiring.negatives.is_twos_complement)
  carry_bit = u64(wiring.negatives is :twos_complement) << fraction_width
  for i, word in words {
    sign = if (word & sign_bit) != 0 { u64.max_value() } else { 0 }
    plain = word ^ (sign & inverted)
    fraction = ((plain >> fraction_at) & fraction_mask) +% (sign & one)
    carry = fraction & carry_bit
    code = ((plain >> exponent_at) +% (carry >> fraction_width)) & exponent_mask
    @signs[i] = sign
    @exponents[i] = Int.wrap(code)
    @fractions[i] = fraction ^ carry
    @marks[i] = 0
    prove @coded(i) == wiring.split_gathered(word) by {
      flips_fields(wiring, word, sign, inverted)
      prove fraction == field_of(plain, fraction_at, fraction_width) + Int(sign != 0 and one == 1)
      carries_out(fraction, fraction_width, wiring.negatives is :twos_complement, carry)
      carries_within_field(plain, carry >> fraction_width, exponent_at, wiring.exponent_width)
      spec sum = field_of(plain, exponent_at, wiring.exponent_width) + (carry >> fraction_width)
      prove code == if sum > exponent_mask { 0 } else { sum }
      splits_by_cases(wiring, word, @coded(i), plain)
    }
  }
}

// The bits that a negative word has inverted, before any 1 is added for a two's complement.
fn inverted_bits(wiring: Wiring) -> u64 {
  claim inverts(result, wiring)

  code = if wiring.negatives.complements_exponent { low_bits(wiring.exponent_width) } else { 0 }
  fraction = if wiring.negatives is :sign_magnitude { 0 } else { low_bits(wiring.fraction_width) }
  proof fields_read_back(wiring, 0, code, fraction)
  (code << wiring.exponent_at) | (fraction << wiring.fraction_at)
}

simd fn Lanes.codes_to_ranks(edit self, size: Size, coding: Coding) {
  require size <= batch_size
  claim every i in 0..size { @parts(i).rank == coding.rank_of((old self).coded(i).code) }

  for i in 0..size { @exponents[i] = coding.rank_of(@exponents[i]) }
}

simd fn Lanes.ranks_to_levels(edit self, size: Size, coding: Coding) {
  require size <= batch_size
  claim every i in 0..size { @point(i).level == coding.level((old self).parts(i).rank) }

  for i in 0..size { @exponents[i] = coding.level(@exponents[i]) }
}

// A batch is unnormalized if any lane's top bit is clear.
type Form = normalized | unnormalized

// Turns points of the grid into magnitudes, though they may still have to be normalized.
simd fn Lanes.levels_to_binades(edit self, size: Size, grid: Grid) -> Form {
  require size <= batch_size
  proved require grid.is_sound()
  proved require every i in 0..size {
    grid.wiring.spells(@point(i).as_parts()) and (@marks[i] == 0 or @marks[i] == hard)
  }

  claim every i in 0..size { @has_scaled(i, old self, grid) }
  claim if result is :normalized {
    every i in 0..size { @fractions[i] >= top_bit }
  }

  Grid { levels, hidden, first_normal, digit_bits, .. } = grid

  // A two's complement fraction has one more bit for its most negative value.
  width = grid.precision + Int(grid.wiring.negatives is :twos_complement_fraction)
  spare: Shift = 64 - width
  offset = grid.unit + width - 1
  var clear_bits = u64(0)
  for i in 0..size {
    invariant every done in 0..i { @has_scaled(done, old self, grid) }
    invariant every later in i..size { @is_same_at(later, old self) }
    invariant if clear_bits < top_bit {
      every done in 0..i { @fractions[done] >= top_bit }
    }

    spec point = @point(i)
    prove grid.wiring.spells(point.as_parts())
    level = @exponents[i]
    significand = @fractions[i] +% if level < first_normal { 0 } else { hidden }
    is_number = is_within(level, levels) & (significand != 0)
    bits = if is_number { significand <<% spare } else { top_bit }
    @exponents[i] = max(level, first_normal) *% Int(digit_bits) +% offset
    @fractions[i] = bits
    @marks[i] |= if is_number { 0 } else { hard }
    clear_bits |= ~bits
    prove significand == grid.significand(point) and significand < 1 << width
    prove @binade(i) == grid.unit_at(level) + width - 1
    proof if is_number { scales_up(significand, width, grid.unit_at(level)) }
    prove @has_scaled(i, old self, grid)
  }

  if clear_bits < top_bit { :normalized } else { :unnormalized }
}

// This is a step by itself because only AVX-512 counts leading zeros in lanes.
simd fn Lanes.normalize(edit self, size: Size) {
  require size <= batch_size
  claim every i in 0..size {
    zeros = (old self).fractions[i].leading_zeros() & 63
    @fractions[i] == (old self).fractions[i] <<% zeros
      and @binade(i) == (old self).binade(i) -% zeros
  }

  for i in 0..size {
    zeros = @fractions[i].leading_zeros() & 63
    @fractions[i] = @fractions[i] <<% zeros
    binade = @exponents[i]
    @exponents[i] = binade -% zeros
  }
}
