part of runs

// Whether x lies between the block's least and greatest numbers of this rank.
spec fn is_around(block: Block, rank: Int, x: Magnitude) -> Bool {
  step = block.exact_unit(rank)
  block.patch.ranks.has(rank)
    and x.exponent - step <= 63
    and block.patch.fractions.first + block.hidden <= x.floor(step)
    and x.ceiling(step) <= block.patch.fractions.last + block.hidden
}

// A rank that's around x has it, unless x falls between its steps.
proof fn exact_quotient_is_held(block: Block, rank: Int, x: Magnitude) {
  spec step = block.exact_unit(rank)

  require is_around(block, rank, x), x.is_product(x.floor(step), step)

  claim block.has_number(x)

  fraction = x.floor(step) - block.hidden
  prove block.spells(Parts { negative: block.patch.negative, rank, fraction }, x)
}

// A block has x just if the lowest rank that's around it does.
proof fn finest_steps_decide(block: Block, ranks: Span, x: Magnitude) {
  spec step = block.exact_unit(ranks.first)

  require every rank: Int { ranks.has(rank) == is_around(block, rank, x) }

  claim block.has_number(x) == (not ranks.is_empty() and x.is_product(x.floor(step), step))

  if not ranks.is_empty() and x.is_product(x.floor(step), step) {
    exact_quotient_is_held(block, ranks.first, x)
  }

  prove every parts: Parts {
    if block.spells(parts, x) { not ranks.is_empty() and x.is_product(x.floor(step), step) }
  } by {
    (s, v) = (parts.fraction + block.hidden, block.exact_unit(parts.rank))
    product_has_width(x, s, v)
    on_finer_grid(x, s, v, step)
  }
}

// A rank that's around x has every multiple of its step, and of any coarser one, up to its end.
proof fn fine_steps_make_run(block: Block, rank: Int, x: Magnitude, end: Magnitude, unit: Int) {
  spec step = block.exact_unit(rank)
  spec greatest = block.patch.fractions.last + block.hidden

  require is_around(block, rank, x), step <= unit, end.is_product(greatest, step)

  claim has_run(block, x, end, unit)

  compare_by_quotient(x, end, greatest, step)
  prove every y: Magnitude {
    every s: u64 {
      if y.is_product(s, unit) and x <= y <= end { block.has_number(y) }
    }
  } by {
    on_finer_grid(y, s, unit, step)
    floors_in_order(x, y, step)
    compare_by_quotient(y, end, greatest, step)
    exact_quotient_is_held(block, rank, y)
  }
}
