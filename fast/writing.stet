// The second half of a batch's work, which turns magnitudes into the target's words. The steps are
// in the order in which they run.

part of fast

// Turns magnitudes into the target's words, and marks those that it can't do as hard.
fn Plan.write(self, edit lanes: Lanes, edit written: [u64]) {
  require written.size <= batch_size
  proved require lanes.has_signs(written.size)
  proved require every i in 0..written.size {
    lanes.marks[i] == hard or lanes.marks[i] == 0 and lanes.fractions[i] >= top_bit
  }

  claim every i in 0..written.size { lanes.marks[i] <= hard | inexact }
  claim every i, word in written {
    lanes.is_hard(i) or @has_written(i, old lanes, lanes.answer(i, word))
  }

  size = written.size
  lanes.binades_to_levels(size, @rounder)
  spec rounded = lanes
  if @target.wiring.negatives is :twos_complement_fraction {
    lanes.renormalize_negatives(size, @target)
  }

  // Lanes never write -0, so each level is now a rank.
  lanes.mark_all(size, @target.holes)
  spec final = lanes
  lanes.join(edit written, @target.wiring)
  prove every i, word in written {
    lanes.is_hard(i) or @has_written(i, old lanes, lanes.answer(i, word))
  } by {
    if not lanes.is_hard(i) {
      written_lane_is_right(self, i, old lanes, rounded, final, word)
    }
  }
}

// Rounds magnitudes to points of the target's grid.
simd fn Lanes.binades_to_levels(edit self, size: Size, rounder: Rounder) {
  require size <= batch_size
  proved require rounder.is_sound() and every i in 0..size { @marks[i] == 0 or @marks[i] == hard }
  claim every i in 0..size { @has_rounded(i, old self, rounder) }

  Rounder { positive, negative, .. } = rounder
  for i in 0..size {
    invariant every done in 0..i { @has_rounded(done, old self, rounder) }
    invariant every later in i..size { @is_same_at(later, old self) }

    binade = @exponents[i]
    is_negative = @signs[i] != 0
    first = if is_negative { negative.first } else { positive.first }
    last = if is_negative { negative.last } else { positive.last }
    (level, fraction, is_inexact) = rounder.round(binade, @fractions[i])
    @exponents[i] = level
    @fractions[i] = fraction
    @marks[i] |= (if is_inexact { inexact } else { 0 })
      | (if (binade >= first) & (binade <= last) { 0 } else { hard })
  }
}

// A two's complement fraction reaches -1, so it writes a negative power of the base with a lower
// level than the positive one.
simd fn Lanes.renormalize_negatives(edit self, size: Size, grid: Grid) {
  require size <= batch_size
  proved require grid.is_sound() and grid.wiring.negatives is :twos_complement_fraction
  claim every i in 0..size { @point(i) == grid.renormalized((old self).point(i)) }

  first_level = grid.levels.first
  least_normal = (u64(1) << (grid.precision - Int(grid.digit_bits))) - grid.hidden
  full = u64(1) << grid.wiring.fraction_width
  for i in 0..size {
    invariant every done in 0..i { @point(done) == grid.renormalized((old self).point(done)) }

    level = @exponents[i]
    moves = (@signs[i] != 0) & (@fractions[i] == least_normal) & (level > first_level)
    @exponents[i] = level -% if moves { 1 } else { 0 }
    @fractions[i] = if moves { full } else { @fractions[i] }
  }
}

// Puts each sign, rank and fraction together as a word.
fn Lanes.join(edit self, edit written: [u64], wiring: Wiring) {
  require written.size <= batch_size
  proved require @has_signs(written.size)
  claim every i, word in written { is_word_for(wiring, (old self).parts(i), word) }

  if wiring.coding.is_signed() { @ranks_to_codes(written.size, wiring.coding) }
  @join_gathered(edit written, wiring)
  scatter_all(edit written, wiring.swaps)
}

simd fn Lanes.ranks_to_codes(edit self, size: Size, coding: Coding) {
  require size <= batch_size
  claim every i in 0..size { @coded(i).code == coding.code_of((old self).parts(i).rank) }

  for i in 0..size { @exponents[i] = coding.code_of(@exponents[i]) }
}

simd fn Lanes.join_gathered(self, edit written: [u64], wiring: Wiring) {
  require written.size <= batch_size
  proved require @has_signs(written.size)
  claim every i, word in written { is_joined(wiring, @coded(i), word) }

  Wiring { exponent_at, fraction_at, .. } = wiring
  (exponent_mask, fraction_mask) = (u64(wiring.exponent_mask()), u64(wiring.fraction_mask()))
  inverted = inverted_bits(wiring) | wiring.sign_bit
  one = u64(wiring.negatives.is_twos_complement)
  for i in 0..written.size {
    // Taking 1 away and then inverting is a two's complement. The code pays for any borrow.
    fraction = @fractions[i] -% (@signs[i] & one)
    code = u64.wrap(@exponents[i]) -% (fraction >> 63)
    plain = ((code & exponent_mask) <<% exponent_at) | ((fraction & fraction_mask) <<% fraction_at)
    written[i] = plain ^ (@signs[i] & inverted)
    prove is_joined(wiring, @coded(i), written[i]) by {
      if wiring.spells_coded(@coded(i)) {
        prove @signs[i] & one == Int(@signs[i] != 0 and wiring.negatives.is_twos_complement)
        borrows(@fractions[i], @signs[i] & one, wiring.fraction_width)
        borrows(u64(@exponents[i]), fraction >> 63, wiring.exponent_width)
        joins_by_flipping(
          wiring,
          @coded(i),
          @signs[i],
          inverted_bits(wiring),
          code & exponent_mask,
          fraction & fraction_mask,
        )
      }
    }
  }
}
