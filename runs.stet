// Finds how far some blocks go on holding consecutive multiples of a power of two. A forecast can
// then pass over that whole run of the source's numbers at once.

part proofs/runs

import ./block { Block }
import ./magnitude {
  Magnitude, compare_by_doublings, compare_by_quotient, floors_in_order, on_finer_grid,
  product_has_width,
}
import ./patch { Span }
import ./wiring { Parts }

// Whether the block has every multiple of 2^unit from x to `end`.
internal spec fn has_run(block: Block, x: Magnitude, end: Magnitude, unit: Int) -> Bool {
  x <= end and every y: Magnitude {
    every s: u64 {
      if y.is_product(s, unit) and x <= y <= end { block.has_number(y) }
    }
  }
}

// Returns the end of the longest run from x, which has to be a multiple of 2^unit. This is none if
// no block has x at all.
internal fn end_of_longest_run(x: Magnitude, unit: Int, blocks: [Block]) -> Magnitude? {
  proved require x.is_product(x.floor(unit), unit)
  claim if result is some(end) {
    any block in blocks { has_run(block, x, end, unit) }
  } else {
    every block in blocks { not block.has_number(x) }
  }

  var furthest: Magnitude? = none
  for block in blocks {
    end = end_of_run(block, x, unit) else continue
    if furthest is some(best) and best >= end { continue }
    furthest = end
  }

  furthest
}

fn end_of_run(block: Block, x: Magnitude, unit: Int) -> Magnitude? {
  proved require x.is_product(x.floor(unit), unit)
  claim if result is some(end) { has_run(block, x, end, unit) } else { not block.has_number(x) }

  ranks = ranks_around(block, x)
  proof finest_steps_decide(block, ranks, x)
  if ranks.is_empty() { return none }

  // A higher rank's run goes further, so long as its steps are no coarser than 2^unit.
  last_fine = block.patch.ranks.first + (unit - block.first_unit) / block.digit_bits
  rank = last_fine.clamp(ranks.first, ranks.last)
  step = block.unit_at(rank)
  if step <= unit {
    end = Magnitude.of(block.greatest_significand(), step)
    proof fine_steps_make_run(block, rank, x, end, unit)
    return end
  }

  // Even the finest steps are coarser, so at best the run is x alone. That doesn't slow a search
  // much, since the next multiple is odd, and so either is lost or starts a run in finer steps.
  if x.cut(step).is_exact() { x } else { none }
}

fn ranks_around(block: Block, x: Magnitude) -> Span {
  claim every rank: Int { result.has(rank) == is_around(block, rank, x) }

  // The first rank's numbers have to be doubled until the greatest reaches x, but not so often that
  // the least passes it. That rules out most blocks, and needs no division.
  least = Magnitude.of(block.least_significand(), block.first_unit)
  greatest = Magnitude.of(block.greatest_significand(), block.first_unit)
  (fewest, most) = (max(greatest.doublings_to_reach(x), 0), least.doublings_within(x))
  prove every rank in block.patch.ranks.first..block.patch.ranks.last + 1 {
    is_around(block, rank, x)
      == (fewest <= (rank - block.patch.ranks.first) * block.digit_bits <= most)
  } by {
    doublings = (rank - block.patch.ranks.first) * block.digit_bits
    if x.exponent - block.exact_unit(rank) <= 63 {
      compare_by_doublings(x, least, block.least_significand(), block.first_unit, doublings)
      compare_by_doublings(x, greatest, block.greatest_significand(), block.first_unit, doublings)
    }
  }

  if fewest > most { return Span { first: 0, last: -1 } }

  // Each rank doubles them digit_bits times.
  Span { first, last } = block.patch.ranks
  Span {
    first: first + (fewest + block.digit_bits - 1) / block.digit_bits,
    last: min(first + most / block.digit_bits, last),
  }
}
