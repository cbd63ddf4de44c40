// A layout's numbers, in a form that lanes can use without searching.

part of fast

// One formula gives all the numbers over a range of levels, apart from some holes.
data Grid {
  wiring: Wiring,
  levels: Span,
  // Whether any number has an exponent of -0, which the formula then takes as +0.
  has_minus_zero: Bool,
  holes: List<Patch>,
  hidden: u64,
  // This is 1 if level 0 is for subnormals, and otherwise 0.
  first_normal: Int,
  precision: Int,
  digit_bits: u32,
  // At a level that isn't subnormal, the last bit is worth 2^(unit + level × digit_bits).
  unit: Int,
}

fn Grid.new(layout: Layout) -> Grid {
  claim result.describes(layout)

  (scale, coding) = (layout.scale, layout.wiring.coding)
  levels = Span {
    first: layout.blocks.map(block => coding.level(block.patch.ranks.first)).min() else 0,
    last: layout.blocks.map(block => coding.level(block.patch.ranks.last)).max() else -1,
  }

  has_minus_zero = layout.blocks.any(block => block.patch.ranks.has(coding.minus_zero()))

  // Without a hidden bit, a zero shows itself by its significand, and needs no hole.
  var holes = layout.reserved.map(each => each.patch)
  if scale.leading_bit is :hidden_with_zero_exponent | :hidden_with_zero_word {
    holes.extend(layout.zeros)
  }

  prove every block in layout.blocks {
    layout.wiring.spells(block.patch.first())
      and layout.wiring.spells(Parts { ..block.patch.first(), rank: block.patch.ranks.last })
  }

  grid = Grid {
    wiring: layout.wiring,
    levels,
    has_minus_zero,
    // Each rank is its own level, apart from that of -0.
    holes: holes.filter(
      patch => not patch.ranks.overlap(levels).is_empty()
        or has_minus_zero and patch.ranks.has(coding.minus_zero())
    ),
    hidden: if scale.leading_bit is :stored { 0 } else { u64(1) << (scale.precision - 1) },
    first_normal: Int(scale.leading_bit is :hidden_with_subnormals),
    precision: scale.precision,
    digit_bits: u32(scale.digit_bits),
    unit: scale.unit,
  }

  prove grid.is_sound()
  prove every parts: Parts {
    if levels.has(grid.level(parts.rank)) { covers(grid.holes, parts) == covers(holes, parts) }
  }

  prove every parts: Parts {
    if grid.has(parts) {
      layout.is_ordinary(parts)
        and scale.significand(parts) == grid.significand(grid.point_of(parts))
        and scale.unit_at(parts.rank) == grid.unit_at(grid.level(parts.rank))
    }
  }

  prove every parts: Parts {
    every x: Magnitude {
      if layout.holds(parts, x) { grid.has(parts) }
    }
  } by {
    product_has_width(x, scale.significand(parts), scale.unit_at(parts.rank))
  }

  grid
}
