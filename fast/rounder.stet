// Rounds one magnitude to the target's grid, with shifts and no branches.

part of fast

// Lanes can't divide, so they count a magnitude's digits by multiplying by a reciprocal. That's
// exact across this many binades. If a target has more, the ones nearest to 1 are done in lanes.
const max_binades = 1 << 24

data Rounder {
  // The binades that aren't hard, for each sign.
  positive: Span,
  negative: Span,
  // No lane's level is lower than this one, at which the last bit is worth 2^first_unit.
  first_level: Int,
  first_unit: Int,
  precision: Int,
  digit_bits: u32,
  // 2^31 / digit_bits, rounded up.
  reciprocal: u32,
  hidden: u64,
  // A significand goes up if the bits that were shifted out of it come to more than this.
  threshold: u64,
}

fn Rounder.new(grid: Grid, target: Target) -> Rounder {
  proved require grid.is_sound()
  claim result.suits(grid, target)

  digit_bits = Int(grid.digit_bits)
  (lowest, highest) = (max(grid.levels.first, grid.first_normal), grid.levels.last)
  digits = max_binades / digit_bits
  centered = (-grid.unit).floor_div(digit_bits) - digits / 2
  first_level = max(lowest, min(centered, highest - digits))
  first_unit = grid.unit + first_level * digit_bits

  // Below the first level's own binades, there's only room for numbers if it's the target's
  // first.
  window = Span {
    first: if first_level == lowest { first_unit } else { first_unit + grid.precision },
    last: first_unit + grid.precision + max_binades,
  }

  Rounder {
    positive: window.overlap(inner_binades(target, false)),
    negative: window.overlap(inner_binades(target, true)),
    first_level,
    first_unit,
    precision: grid.precision,
    digit_bits: grid.digit_bits,
    reciprocal: u32((1 << 31).ceil_div(digit_bits)),
    hidden: grid.hidden,
    threshold: if target.rounding is :nearest { top_bit } else { u64.max_value() },
  }
}

// A number in one of these is in range, and so is whatever it's rounded to.
fn inner_binades(target: Target, negative: Bool) -> Span {
  ends = target.side(negative).ends else return Span { first: 0, last: -1 }
  Span { first: ends.smallest.magnitude.exponent + 1, last: ends.largest.magnitude.exponent - 1 }
}

// Returns one magnitude's level and fraction in the target, and whether it lost any bits.
inline fn Rounder.round(self, binade: Int, bits: u64) -> (Int, u64, Bool) {
  claim if @is_sound() and @can_count(binade) and bits >= top_bit {
    @gives(Magnitude { exponent: binade, bits }, result.0, result.1, result.2)
  }

  headroom = @precision -% Int(@digit_bits)
  least_normal = u64(1) <<% (headroom & 63)
  too_full = least_normal <<% (Int(@digit_bits) & 63)

  // Raise the level by as few digits as let the significand fit.
  height = binade -% @first_unit
  digits = (u64(u32.wrap(max(height -% headroom, 0))) * u64(@reciprocal)) >> 31
  top = (height -% Int.wrap(u64(u32.wrap(digits)) * u64(@digit_bits))) & 63
  kept = bits >> (63 - top)

  // All of `lost` below its top bit is sticky. An odd significand adds to that, to break a tie.
  lost = (bits <<% 1) <<% top
  rounded = kept +% if (lost | (kept & 1)) > @threshold { u64(1) } else { 0 }
  carries = rounded == too_full
  significand = if carries { least_normal } else { rounded }
  is_subnormal = significand < @hidden
  level = @first_level
    +% Int.wrap(digits)
    +% (if carries { 1 } else { 0 })
    -% (if is_subnormal { 1 } else { 0 })

  proof if @is_sound() and @can_count(binade) and bits >= top_bit {
    (x, unit) = (Magnitude { exponent: binade, bits }, @unit_for(binade))
    prove headroom == @precision - @digit_bits and height == binade - @first_unit
    prove digits == @digits_for(binade) by {
      unfold @digits_for(binade)
      divides_by_reciprocal(max(height - headroom, 0), @digit_bits)
    }

    prove u64(u32.wrap(digits)) * u64(@digit_bits) == unit - @first_unit
    rounds_by_shifts(x, unit, top, @threshold)
    quotients_fit(x, unit, @threshold == top_bit)
    prove rounded == @quotient(x) and 1 <= rounded <= 1 << @precision
    prove least_normal == 1 << headroom
    prove carries == (rounded == 1 << @precision)
    drops_hidden_bit(significand, @hidden, @precision)
  }

  (level, significand & ~@hidden, lost != 0)
}
