// A layout's numbers come in blocks. This finds the ones that it holds on each side of a given
// number, whatever holes its reserved patterns have left.

import ./magnitude {
  Magnitude, ceiling_is_nearest, compare_by_quotient, floor_is_nearest, reaches_after,
}
import ./patch { Patch }
import ./wiring { Parts }

// A patch of nonzero numbers that all follow one formula.
internal data Block {
  patch: Patch,
  // What's added to the fraction to make the significand.
  hidden: u64,
  // At the block's first rank, the significand's last bit is worth 2^first_unit.
  first_unit: Int,
  // Each step of the rank multiplies that by 2^digit_bits.
  digit_bits: Int,
}
  where not patch.ranks.is_empty()
    and not patch.fractions.is_empty()
    and patch.fractions.first >= 0
    and (patch.fractions.first > 0 or hidden > 0)
    and u64(patch.fractions.last) <= u64.max_value() - hidden
    and 1 <= digit_bits <= 62

// A number that a layout holds, with the fields that spell it.
internal data Held {
  magnitude: Magnitude,
  parts: Parts,
  // The fraction's last bit is worth 2^unit.
  unit: Int,
}

internal fn Block.unit_at(self, rank: Int) -> Int {
  @first_unit + (rank - @patch.ranks.first) * @digit_bits
}

// The same as `unit_at`, in numbers of any size.
internal spec fn Block.exact_unit(self, rank: Int) -> Int {
  @first_unit + (rank - @patch.ranks.first) * @digit_bits
}

// Whether these parts are in the block, and spell the number x.
internal spec fn Block.spells(self, parts: Parts, x: Magnitude) -> Bool {
  @patch.has(parts) and x.is_product(parts.fraction + @hidden, @exact_unit(parts.rank))
}

internal spec fn Block.has_number(self, x: Magnitude) -> Bool {
  any parts: Parts { @spells(parts, x) }
}

// Whether all that `held` says is true of this block.
internal spec fn Block.gives(self, held: Held) -> Bool {
  @spells(held.parts, held.magnitude) and held.unit == @exact_unit(held.parts.rank)
}

internal fn Block.least_significand(self) -> u64 { u64(@patch.fractions.first) + @hidden }
internal fn Block.greatest_significand(self) -> u64 { u64(@patch.fractions.last) + @hidden }

internal fn Block.smallest(self) -> Held {
  claim @gives(result) and @has_number(result.magnitude)
  claim every y: Magnitude {
    if @has_number(y) { result.magnitude <= y }
  }

  first = @held(@patch.ranks.first, @least_significand())
  prove every parts: Parts {
    every y: Magnitude {
      if @spells(parts, y) { first.magnitude <= y }
    }
  } by {
    fields_in_order(self, first.parts, first.magnitude, parts, y)
  }

  first
}

internal fn Block.largest(self) -> Held {
  claim @gives(result) and @has_number(result.magnitude)
  claim every y: Magnitude {
    if @has_number(y) { y <= result.magnitude }
  }

  @last_at(@patch.ranks.last)
}

// Returns the largest number that has this rank or a lower one.
fn Block.last_at(self, rank: Int) -> Held {
  proved require @patch.ranks.has(rank)
  claim @gives(result) and result.parts.rank == rank
  claim result.parts.fraction == @patch.fractions.last
  claim every parts: Parts {
    every y: Magnitude {
      if @spells(parts, y) and parts.rank <= rank { y <= result.magnitude }
    }
  }

  last = @held(rank, @greatest_significand())
  prove every parts: Parts {
    every y: Magnitude {
      if @spells(parts, y) and parts.rank <= rank { y <= last.magnitude }
    }
  } by {
    fields_in_order(self, parts, y, last.parts, last.magnitude)
  }

  last
}

internal proof fn fields_in_order(
  block: Block,
  low: Parts,
  x: Magnitude,
  high: Parts,
  y: Magnitude,
) {
  require block.spells(low, x), block.spells(high, y)
  require low.rank <= high.rank, low.fraction <= high.fraction
  claim x <= y
}

internal fn Block.held(self, rank: Int, significand: u64) -> Held {
  claim if @patch.has(result.parts) { @gives(result) }
  claim result.parts.negative == @patch.negative
  claim result.parts.rank == rank and result.parts.fraction + @hidden == significand

  unit = @unit_at(rank)
  parts = Parts { negative: @patch.negative, rank, fraction: Int(significand - @hidden) }
  Held { magnitude: Magnitude.of(significand, unit), parts, unit }
}

// Returns the lowest rank at which the greatest significand reaches x, even if that's past the
// end of the block. Higher ones have nothing nearer to x, since their steps are only coarser.
fn Block.rank_for(self, x: Magnitude) -> Int {
  spec greatest = @patch.fractions.last + @hidden
  claim result >= @patch.ranks.first
  claim x.exponent - @exact_unit(result) <= 63 and x.ceiling(@exact_unit(result)) <= greatest
  claim every y: Magnitude {
    every rank in @patch.ranks.first..result {
      if y.is_product(greatest, @exact_unit(rank)) { y < x }
    }
  }

  reach = Magnitude.of(@greatest_significand(), @first_unit)
  steps = max(reach.doublings_to_reach(x), 0).ceil_div(@digit_bits)
  proof reaches_after(x, reach, greatest, @first_unit, steps * @digit_bits)

  @patch.ranks.first + steps
}

// The nearest numbers that are at most, and at least, some number. Where one has several spellings,
// this has the most normalized, which is the one with the lowest exponent.
internal data Neighbors { below: Held? = none, above: Held? = none }

// Whether y is no nearer to x than the neighbor on its side.
internal spec fn Neighbors.exclude(self, x: Magnitude, y: Magnitude) -> Bool {
  (y > x or (@below is some(low) and y <= low.magnitude))
    and (y < x or (@above is some(high) and high.magnitude <= y))
}

internal fn neighbors_of(x: Magnitude, negative: Bool, blocks: [Block]) -> Neighbors {
  // The blocks hold both neighbors, and nothing between them.
  claim if result.below is some(low) { low.magnitude <= x and is_among(low, negative, blocks) }
  claim if result.above is some(high) { high.magnitude >= x and is_among(high, negative, blocks) }
  claim every block in blocks {
    if block.patch.negative == negative { result.exclude_all(x, block) }
  }

  var found = Neighbors {}
  for block in blocks {
    if block.patch.negative == negative { found.offer_nearest(x, block) }
  }

  found
}

internal spec fn is_among(held: Held, negative: Bool, blocks: [Block]) -> Bool {
  held.parts.negative == negative and any block in blocks { block.gives(held) }
}

internal spec fn Neighbors.exclude_all(self, x: Magnitude, block: Block) -> Bool {
  every y: Magnitude {
    if block.has_number(y) { @exclude(x, y) }
  }
}

// Offers the only numbers of the block that could be x's neighbors.
inline fn Neighbors.offer_nearest(edit self, x: Magnitude, block: Block) {
  claim @below == old @below or (@below is some(low) and low.magnitude <= x and block.gives(low))
  claim @above == old @above or (@above is some(high) and high.magnitude >= x and block.gives(high))
  claim every y: Magnitude {
    if (old self).exclude(x, y) { @exclude(x, y) }
  }

  claim @exclude_all(x, block)

  ranks = block.patch.ranks
  rank = block.rank_for(x)
  if rank > ranks.first { @offer_below(block.last_at(min(rank - 1, ranks.last))) }

  if rank <= ranks.last { @offer_from(rank, x, block) }
}

// The same, of the numbers that have this rank or a higher one.
inline fn Neighbors.offer_from(edit self, rank: Int, x: Magnitude, block: Block) {
  proved require block.patch.ranks.has(rank)
  proved require x.ceiling(block.exact_unit(rank)) <= block.patch.fractions.last + block.hidden
  claim @below == old @below or (@below is some(low) and low.magnitude <= x and block.gives(low))
  claim @above == old @above or (@above is some(high) and high.magnitude >= x and block.gives(high))
  claim every y: Magnitude {
    if (old self).exclude(x, y) { @exclude(x, y) }
  }

  claim every parts: Parts {
    every y: Magnitude {
      if block.spells(parts, y) and parts.rank >= rank { @exclude(x, y) }
    }
  }

  unit = block.unit_at(rank)
  cut = x.cut(unit)
  least = block.least_significand()
  if cut.kept >= least {
    low = block.held(rank, cut.kept)
    prove block.gives(low) and low.magnitude.is_product(x.floor(unit), unit)
    proof compare_by_quotient(x, low.magnitude, cut.kept, unit)
    @offer_below(low)
  }

  prove every parts: Parts {
    every y: Magnitude {
      if block.spells(parts, y) and parts.rank >= rank and y <= x {
        @below is some(low) and y <= low.magnitude
      }
    }
  } by {
    floor_is_nearest(x, unit, y, parts.fraction + block.hidden, block.exact_unit(parts.rank))
  }

  significand = max(cut.ceiling(), least)
  high = block.held(rank, significand)
  proof compare_by_quotient(x, high.magnitude, significand, unit)
  prove every parts: Parts {
    every y: Magnitude {
      if block.spells(parts, y) and parts.rank >= rank and y >= x { high.magnitude <= y }
    }
  } by {
    (s, v) = (parts.fraction + block.hidden, block.exact_unit(parts.rank))
    ceiling_is_nearest(x, unit, y, s, v, high.magnitude, significand)
  }

  @offer_above(high)
}

fn Neighbors.offer_below(edit self, offer: Held) {
  claim @above == old @above and (@below == old @below or @below == offer)
  claim @below is some(low) and low.magnitude >= offer.magnitude
  claim if old @below is some(was) { @below is some(low) and low.magnitude >= was.magnitude }

  if @below is some(best) and (best.magnitude > offer.magnitude or best.outspells(offer)) { return }
  @below = offer
}

fn Neighbors.offer_above(edit self, offer: Held) {
  claim @below == old @below and (@above == old @above or @above == offer)
  claim @above is some(high) and high.magnitude <= offer.magnitude
  claim if old @above is some(was) { @above is some(high) and high.magnitude <= was.magnitude }

  if @above is some(best) and (best.magnitude < offer.magnitude or best.outspells(offer)) { return }
  @above = offer
}

// Whether this is the same number as the other, and at least as normalized. Of two with the same
// unit, the lower rank is a subnormal's, or is +0 where the other is -0.
fn Held.outspells(self, other: Held) -> Bool {
  @magnitude == other.magnitude and (@unit, @parts.rank) <= (other.unit, other.parts.rank)
}
