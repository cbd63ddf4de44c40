part of forecast

spec fn escapes(loss: Outcome, block: Block, to: Layout) -> Bool {
  every x: Magnitude {
    if block.has_number(x) { fate_of_number(to, block.patch.negative, x) != loss }
  }
}

proof fn ends_decide_fate(to: Layout, negative: Bool, ends: Ends) {
  require are_ends(ends, to, negative)
  claim every x: Magnitude {
    (fate_of_number(to, negative, x) is :overflow) == (x > ends.largest.magnitude)
      and (fate_of_number(to, negative, x) is :underflow) == (x < ends.smallest.magnitude)
  }
}

// Whether the target holds each of the block's numbers that has this rank and is in range.
spec fn is_held_at(rank: Int, block: Block, to: Layout, ends: Ends) -> Bool {
  is_held_up_to(block.patch.fractions.last + block.hidden + 1, rank, block, to, ends)
}

// The same, of those whose significands are below a limit.
spec fn is_held_up_to(limit: Int, rank: Int, block: Block, to: Layout, ends: Ends) -> Bool {
  every parts: Parts {
    every y: Magnitude {
      if block.spells(parts, y)
          and parts.rank == rank
          and parts.fraction + block.hidden < limit
          and ends.have(y) {
        to.has_number(block.patch.negative, y)
      }
    }
  }
}

// Whether this rank, and the one a period before it, are both clear of an edge on one side.
spec fn is_clear_of(edge: Int, rank: Int, block: Block, period: Int) -> Bool {
  block.exact_unit(rank) + 64 <= edge or block.exact_unit(rank - period) >= edge + 64
}

// Whether a window has every rank that isn't clear of this edge.
spec fn watches(window: Span, edge: Int, block: Block, period: Int) -> Bool {
  every rank in block.patch.ranks.first..block.patch.ranks.last + 1 {
    window.has(rank) or is_clear_of(edge, rank, block, period)
  }
}

// Whether the search may skip this rank, since it only repeats the one a period before it.
spec fn repeats(rank: Int, block: Block, targets: [Block]) -> Bool {
  rank > block.patch.ranks.first and every target in targets {
    rank - target.digit_bits >= block.patch.ranks.first
      and is_clear_of(target.first_unit, rank, block, target.digit_bits)
      and is_clear_of(target.exact_unit(target.patch.ranks.last), rank, block, target.digit_bits)
  }
}

// Raising a number's rank only raises its binade.
proof fn moved_by(steps: Int, block: Block, parts: Parts, x: Magnitude, y: Magnitude) {
  require block.spells(parts, x), block.patch.ranks.has(parts.rank + steps)
  require y.bits == x.bits, y.exponent == x.exponent + steps * block.digit_bits
  claim block.spells(Parts { ..parts, rank: parts.rank + steps }, y)
  claim block.has_number(y)
}

// The target's smallest number is at the first rank of its block.
proof fn smallest_is_first(to: Layout, negative: Bool, ends: Ends, target: Block) {
  require are_ends(ends, to, negative), to.blocks.has(target), target.gives(ends.smallest)

  spec smallest = ends.smallest
  claim target.first_unit <= smallest.magnitude.exponent <= target.first_unit + 63

  steps = target.patch.ranks.first - smallest.parts.rank
  first = Magnitude {
    ..smallest.magnitude,
    exponent: smallest.magnitude.exponent + steps * target.digit_bits,
  }

  numbers_are_in_blocks(to, negative)
  prove to.wiring.spells(smallest.parts) and to.wiring.spells(target.patch.first())
  moved_by(steps, target, smallest.parts, smallest.magnitude, first)
}

// A number is held if the one a period before it is.
proof fn number_repeats(block: Block, parts: Parts, y: Magnitude, to: Layout, ends: Ends) {
  spec (negative, period) = (block.patch.negative, to.scale.digit_bits)

  require are_ends(ends, to, negative), block.spells(parts, y), ends.have(y)
  require repeats(parts.rank, block, to.blocks), is_held_at(parts.rank - period, block, to, ends)

  claim to.has_number(negative, y)

  if to.blocks.first_where(target => target.gives(ends.smallest)) is some(lowest) {
    prove lowest.digit_bits == period
    smallest_is_first(to, negative, ends, lowest)
    product_has_width(y, parts.fraction + block.hidden, block.exact_unit(parts.rank))
    before = Magnitude { ..y, exponent: y.exponent - period * block.digit_bits }
    moved_by(-period, block, parts, y, before)
    prove ends.have(before)

    numbers_are_in_blocks(to, negative)
    if to.blocks.first_where(each => each.patch.negative == negative and each.has_number(before))
        is some(target) {
      prove target.digit_bits == period
      prove every spelling: Parts {
        if target.spells(spelling, before) { target.has_number(y) }
      } by {
        product_has_width(
          before,
          spelling.fraction + target.hidden,
          target.exact_unit(spelling.rank),
        )
        prove target.exact_unit(spelling.rank + block.digit_bits)
          <= target.exact_unit(target.patch.ranks.last)
        prove spelling.rank + block.digit_bits <= target.patch.ranks.last
        moved_by(block.digit_bits, target, spelling, before, y)
      }
    }
  }
}

// So searching the ranks that don't repeat is as good as searching them all.
proof fn all_are_held(rank: Int, block: Block, to: Layout, ends: Ends) {
  require are_ends(ends, to, block.patch.negative)
  require every each in block.patch.ranks.first..block.patch.ranks.last + 1 {
    repeats(each, block, to.blocks) or is_held_at(each, block, to, ends)
  }

  decreases rank - block.patch.ranks.first
  claim is_held_at(rank, block, to, ends)

  if block.patch.ranks.first <= rank <= block.patch.ranks.last and repeats(rank, block, to.blocks) {
    all_are_held(rank - to.scale.digit_bits, block, to, ends)
    prove every parts: Parts {
      every y: Magnitude {
        if block.spells(parts, y) and parts.rank == rank and ends.have(y) {
          to.has_number(block.patch.negative, y)
        }
      }
    } by {
      number_repeats(block, parts, y, to, ends)
    }
  }
}

// Whether these are blocks of the target, and include each that has a number of the source's block
// at this rank.
spec fn are_near(nearby: [Block], rank: Int, block: Block, to: Layout) -> Bool {
  (every target in nearby {
    to.blocks.has(target) and target.patch.negative == block.patch.negative
  })
    and every target in to.blocks {
      if target.patch.negative == block.patch.negative
          and target.first_unit < block.exact_unit(rank) + 64
          and target.exact_unit(target.patch.ranks.last) > block.exact_unit(rank) - 64 {
        nearby.has(target)
      }
    }
}

// The target has one of the source's numbers only if a nearby block does.
proof fn nearby_blocks_decide(number: Held, block: Block, to: Layout, nearby: [Block]) {
  spec x = number.magnitude

  require block.gives(number), are_near(nearby, number.parts.rank, block, to)

  claim x.is_product(x.floor(number.unit), number.unit)
  claim if to.has_number(block.patch.negative, x) {
    any target in nearby { target.has_number(x) }
  }

  product_has_width(x, number.parts.fraction + block.hidden, number.unit)
  numbers_are_in_blocks(to, block.patch.negative)
}

// So a nearby block's run is the target's, up to any point at which the search stops.
proof fn run_is_held(
  number: Held,
  stop: Magnitude,
  end: Magnitude,
  block: Block,
  to: Layout,
  nearby: [Block],
) {
  spec (x, unit) = (number.magnitude, number.unit)
  spec significand = number.parts.fraction + block.hidden

  require block.gives(number), are_near(nearby, number.parts.rank, block, to)
  require any target in nearby { has_run(target, x, end, unit) }
  require x <= stop <= end, stop.exponent - unit <= 63

  claim significand <= stop.floor(unit)
  claim every y: Magnitude {
    every s: u64 {
      if y.is_product(s, unit) and significand <= s <= stop.floor(unit) {
        to.has_number(block.patch.negative, y)
      }
    }
  }

  compare_by_quotient(stop, x, significand, unit)
  numbers_are_in_blocks(to, block.patch.negative)
  prove every y: Magnitude {
    every s: u64 {
      if y.is_product(s, unit) and significand <= s <= stop.floor(unit) {
        to.has_number(block.patch.negative, y)
      }
    }
  } by {
    products_in_order(x, significand, unit, y, s, unit)
    compare_by_quotient(stop, y, s, unit)
  }
}
