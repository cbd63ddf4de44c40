// Finds the numbers that a layout holds on each side of a given one, whatever holes its reserved
// patterns have left.

import ./magnitude { Magnitude }
import ./patch { Patch }
import ./wiring { Parts }

// A patch of nonzero numbers that all follow one formula.
internal data Block {
  patch: Patch,
  // What's added to the fraction to make the significand.
  hidden: u64,
  // At the block's first exponent, the significand's last bit is worth 2^first_unit.
  first_unit: Int,
  // Each step of the exponent multiplies that by 2^digit_bits.
  digit_bits: Int,
}
  where not patch.exponents.is_empty()
    and not patch.fractions.is_empty()
    and patch.fractions.first >= 0
    and (patch.fractions.first > 0 or hidden > 0)
    and u64(patch.fractions.last) <= u64.max_value() - hidden
    and 1 <= digit_bits <= 62

// A number that a layout holds, with the fields that spell it.
internal data Held {
  magnitude: Magnitude,
  parts: Parts,
  // The fraction's last bit is worth 2^unit.
  unit: Int,
  // The layout also holds every multiple of that, from this number up to here.
  end_of_run: Magnitude,
}

internal fn Block.unit_at(self, exponent: Int) -> Int {
  @first_unit + (exponent - @patch.exponents.first) * @digit_bits
}

// The same as `unit_at`, in numbers of any size.
internal spec fn Block.exact_unit(self, exponent: Int) -> Int {
  @first_unit + (exponent - @patch.exponents.first) * @digit_bits
}

internal fn Block.least_significand(self) -> u64 { u64(@patch.fractions.first) + @hidden }
internal fn Block.greatest_significand(self) -> u64 { u64(@patch.fractions.last) + @hidden }

internal fn Block.smallest(self) -> Held { @held(@patch.exponents.first, @least_significand()) }
internal fn Block.largest(self) -> Held { @held(@patch.exponents.last, @greatest_significand()) }

internal fn Block.held(self, exponent: Int, significand: u64) -> Held {
  unit = @unit_at(exponent)
  parts = Parts { negative: @patch.negative, exponent, fraction: Int(significand - @hidden) }
  end_of_run = Magnitude.of(@greatest_significand(), unit)
  Held { magnitude: Magnitude.of(significand, unit), parts, unit, end_of_run }
}

// Returns the lowest exponent at which the greatest significand reaches x, even if that's past the
// end of the block. Higher ones have nothing nearer to x, since their steps are only coarser.
fn Block.exponent_for(self, x: Magnitude) -> Int {
  reach = Magnitude.of(@greatest_significand(), @first_unit)
  doublings = x.exponent - reach.exponent + Int(x.bits > reach.bits)
  @patch.exponents.first + max(doublings, 0).ceil_div(@digit_bits)
}

// The nearest numbers that are at most, and at least, some number. Where one has several spellings,
// this has the most normalized, which is the one with the lowest exponent.
internal data Neighbors { below: Held? = none, above: Held? = none }

internal fn neighbors_of(x: Magnitude, negative: Bool, blocks: [Block]) -> Neighbors {
  var found = Neighbors {}
  for block in blocks {
    if block.patch.negative != negative { continue }
    exponents = block.patch.exponents
    exponent = block.exponent_for(x)
    if exponent > exponents.first {
      found.offer_below(block.held(min(exponent - 1, exponents.last), block.greatest_significand()))
    }

    if exponent <= exponents.last {
      cut = x.cut(block.unit_at(exponent))
      least = block.least_significand()
      if cut.kept >= least { found.offer_below(block.held(exponent, cut.kept)) }
      found.offer_above(block.held(exponent, max(cut.ceiling(), least)))
    }
  }

  found
}

fn Neighbors.offer_below(edit self, offer: Held) {
  if @below is some(best) and (best.magnitude > offer.magnitude or best.outspells(offer)) { return }
  @below = offer
}

fn Neighbors.offer_above(edit self, offer: Held) {
  if @above is some(best) and (best.magnitude < offer.magnitude or best.outspells(offer)) { return }
  @above = offer
}

// Whether this is the same number as the other, and at least as normalized.
fn Held.outspells(self, other: Held) -> Bool {
  @magnitude == other.magnitude and @parts.exponent <= other.parts.exponent
}
