// Works out from two layouts alone which losses are possible, and finds a word that suffers each.

import ./block { Block, Held, neighbors_of }
import ./layout { Layout }
import ./patch { Span }
import ./target { Ends, Target }

// For each kind of loss, this has a word of the source that suffers it, or none if no word does.
pub data Forecast {
  rounded: u64? = none,
  overflow: u64? = none,
  underflow: u64? = none,
  zero_sign_lost: u64? = none,
  // Such a word is refused, or replaced if there's a stand-in.
  no_counterpart: u64? = none,
}

// Whether every value survives.
pub fn Forecast.is_lossless(self) -> Bool { self == Forecast {} }

pub Forecast is Shown {
  fn text(self) -> Text {
    if @is_lossless() { return "lossless" }
    risks: List<(Str, u64?)> = [
      ("rounding", @rounded),
      ("overflow", @overflow),
      ("underflow", @underflow),
      ("the sign of zero", @zero_sign_lost),
      ("reserved patterns", @no_counterpart),
    ]
    "at risk: {risks.filter_map(((name, word)) => word.map(_ => name)).join(", ")}"
  }
}

internal fn Forecast.of(source: Layout, target: Target) -> Forecast {
  var forecast = Forecast {}
  for each in source.reserved {
    if target.write_reserved(each.patch.negative, each.meaning) is none {
      forecast.no_counterpart = forecast.no_counterpart else source.wiring.join(each.patch.first())
    }
  }

  for patch in source.zeros {
    if target.side(source.is_negative_zero(patch.first())).zero.outcome is not :exact {
      forecast.zero_sign_lost = forecast.zero_sign_lost else source.wiring.join(patch.first())
    }
  }

  for block in source.blocks {
    (smallest, largest) = (block.smallest(), block.largest())
    ends = target.side(block.patch.negative).ends else {
      forecast.overflow = forecast.overflow else source.wiring.join(largest.parts)
      continue
    }

    if largest.magnitude > ends.largest.magnitude {
      forecast.overflow = forecast.overflow else source.wiring.join(largest.parts)
    }

    if smallest.magnitude < ends.smallest.magnitude {
      forecast.underflow = forecast.underflow else source.wiring.join(smallest.parts)
    }

    if forecast.rounded is none {
      forecast.rounded = find_rounded(block, target.layout.blocks, ends)
        .map(found => source.wiring.join(found.parts))
    }
  }

  forecast
}

// Returns a number of the block that's within the target's ends, and that the target doesn't hold.
fn find_rounded(block: Block, targets: [Block], ends: Ends) -> Held? {
  var next = block.patch.exponents.first
  for window in windows(block, targets) {
    for exponent in max(next, window.first)..=window.last {
      if find_rounded_at(exponent, block, targets, ends) is some(found) { return found }
    }

    next = max(next, window.last + 1)
  }

  none
}

// Numbers whose last bits are further apart than this can't overlap, since a significand has at
// most 64 bits. That holds even if one of them is moved by a digit, which has fewer.
const apart = 128

// Returns, in order, the ranges of the block's exponents that have to be searched.
//
// A block may have 2^48 exponents. But away from the first and last exponents of the target's
// blocks, multiplying a number by the target's base doesn't change whether it's held. So the
// answers repeat, and it's enough to search near each of those edges, and for one period after it.
fn windows(block: Block, targets: [Block]) -> List<Span> {
  var edges: List<Int> = [block.first_unit], period = 0
  for target in targets {
    edges.extend([target.first_unit, target.unit_at(target.patch.exponents.last)])
    period = max(period, target.digit_bits)
  }

  exponents = block.patch.exponents
  reach = apart / block.digit_bits + 1
  edges.sorted().map(edge => {
    middle = exponents.first + (edge - block.first_unit).floor_div(block.digit_bits)
    exponents.overlap(Span { first: middle - reach, last: middle + reach + period })
  })
}

// Searches the significands at one exponent, passing over each run that the target holds.
fn find_rounded_at(exponent: Int, block: Block, targets: [Block], ends: Ends) -> Held? {
  first = block.held(exponent, block.least_significand())
  last = min(block.held(exponent, block.greatest_significand()).magnitude, ends.largest.magnitude)
  start = max(first.magnitude, ends.smallest.magnitude)
  if start > last { return none }

  var significand = start.cut(first.unit).ceiling()
  final = last.cut(first.unit).kept
  while significand <= final {
    number = block.held(exponent, significand)
    nearest = neighbors_of(number.magnitude, block.patch.negative, targets).below
      else panic("a number in range has a neighbor below")
    if nearest.magnitude != number.magnitude { return number }

    // If the target's steps are as fine as the source's here, it holds everything to the end of
    // its run. Otherwise the next significand is odd, and so either is lost or starts such a run.
    held_to = if nearest.unit <= number.unit {
      min(nearest.end_of_run, last).cut(number.unit).kept
    } else {
      significand
    }

    if held_to == final { break }
    significand = held_to + 1
  }

  none
}
