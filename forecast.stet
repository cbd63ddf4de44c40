// Works out from two layouts alone which losses are possible, and finds a word that suffers each.

part proofs/forecast

import ./block { Block, Held, fields_in_order }
import ./layout { Layout, Value, numbers_are_in_blocks }
import ./magnitude { Magnitude, compare_by_quotient, product_has_width, products_in_order }
import ./patch { Span }
import ./rules { fate_of, fate_of_number, has_counterpart }
import ./runs { end_of_longest_run, has_run }
import ./target { Ends, Outcome, Target, are_ends }
import ./wiring { Parts }

// For each kind of loss, this has a word of the source that suffers it, or none if no word does.
pub data Forecast {
  rounded: u64? = none,
  overflow: u64? = none,
  underflow: u64? = none,
  zero_sign_lost: u64? = none,
  // Such a word is refused, or replaced if there's a stand-in.
  no_counterpart: u64? = none,
}

// Whether every value survives.
pub fn Forecast.is_lossless(self) -> Bool { self == Forecast {} }

pub Forecast is Shown {
  fn text(self) -> Text {
    if @is_lossless() { return "lossless" }
    risks: List<(Str, u64?)> = [
      ("rounding", @rounded),
      ("overflow", @overflow),
      ("underflow", @underflow),
      ("the sign of zero", @zero_sign_lost),
      ("reserved patterns", @no_counterpart),
    ]
    "at risk: {risks.filter_map(((name, word)) => word.map(_ => name)).join(", ")}"
  }
}

// Whether each example suffers its loss, and no word suffers a loss that has no example.
internal spec fn Forecast.is_right(self, from: Layout, to: Layout) -> Bool {
  foretells(@rounded, :rounded, from, to)
    and foretells(@overflow, :overflow, from, to)
    and foretells(@underflow, :underflow, from, to)
    and foretells(@zero_sign_lost, :zero_sign_lost, from, to)
    and foretells(@no_counterpart, :replaced, from, to)
}

spec fn foretells(example: u64?, loss: Outcome, from: Layout, to: Layout) -> Bool {
  if example is some(word) {
    any value: Value {
      from.stands_for(word, value) and fate_of(value, from.is_unlisted(word), to) == loss
    }
  } else {
    every word: u64 {
      every value: Value {
        if from.stands_for(word, value) { fate_of(value, from.is_unlisted(word), to) != loss }
      }
    }
  }
}

internal fn Forecast.of(source: Layout, target: Target) -> Forecast {
  claim result.is_right(source, target.layout)

  Forecast {
    rounded: find_number(:rounded, source, target),
    overflow: find_number(:overflow, source, target),
    underflow: find_number(:underflow, source, target),
    zero_sign_lost: find_lost_zero(source, target),
    no_counterpart: find_unmatched(source, target),
  }
}

fn find_unmatched(source: Layout, target: Target) -> u64? {
  claim foretells(result, :replaced, source, target.layout)

  for at, each in source.reserved {
    invariant every done in source.reserved[..at] {
      has_counterpart(target.layout, done.patch.negative, done.meaning, done.is_unlisted)
    }

    if target.write_reserved(each) is none {
      word = source.wiring.join(each.patch.first())
      prove source.is_reserved_as(word, each.patch.negative, each.meaning)
      return word
    }
  }

  none
}

fn find_lost_zero(source: Layout, target: Target) -> u64? {
  claim foretells(result, :zero_sign_lost, source, target.layout)

  for patch in source.zeros {
    negative = source.is_negative_zero(patch.first())
    if target.side(negative).zero.outcome is not :exact {
      word = source.wiring.join(patch.first())
      prove source.stands_for(word, Value { negative, content: :zero })
      return word
    }
  }

  none
}

fn find_number(loss: Outcome, source: Layout, target: Target) -> u64? {
  proved require loss is :rounded | :overflow | :underflow
  claim foretells(result, loss, source, target.layout)

  for at, block in source.blocks {
    invariant every done in source.blocks[..at] { escapes(loss, done, target.layout) }

    if find_in_block(loss, block, target) is some(found) {
      word = source.wiring.join(found.parts)
      prove source.is_number(word, block.patch.negative, found.magnitude)
      return word
    }
  }

  proof numbers_are_in_blocks(source, false)
  proof numbers_are_in_blocks(source, true)

  none
}

fn find_in_block(loss: Outcome, block: Block, target: Target) -> Held? {
  proved require loss is :rounded | :overflow | :underflow
  claim if result is some(found) {
    block.gives(found)
      and fate_of_number(target.layout, block.patch.negative, found.magnitude) == loss
  } else {
    escapes(loss, block, target.layout)
  }

  (smallest, largest) = (block.smallest(), block.largest())
  ends = target.side(block.patch.negative).ends
    else return if loss is :overflow { largest } else { none }
  proof ends_decide_fate(target.layout, block.patch.negative, ends)
  match loss {
    :overflow => if largest.magnitude > ends.largest.magnitude { largest } else { none }
    :underflow => if smallest.magnitude < ends.smallest.magnitude { smallest } else { none }
    else => find_rounded(block, target.layout, ends)
  }
}

// Returns a number of the block that's within the target's ends, and that the target doesn't hold.
fn find_rounded(block: Block, to: Layout, ends: Ends) -> Held? {
  spec negative = block.patch.negative
  proved require are_ends(ends, to, negative)
  claim if result is some(found) {
    is_lost(found, block, to, ends)
  } else {
    every y: Magnitude {
      if block.has_number(y) and ends.have(y) { to.has_number(negative, y) }
    }
  }

  spans = windows(block, to.blocks)
  var next = block.patch.ranks.first
  for at, window in spans {
    invariant every done in spans[..at] {
      every each in done.first..done.last + 1 { is_held_at(each, block, to, ends) }
    }

    invariant at == spans.size
      or every each in spans[at].first..next { is_held_at(each, block, to, ends) }

    if window.last < next { continue }

    nearby = blocks_near(window, block, to)
    for rank in max(next, window.first)..window.last + 1 {
      invariant every each in window.first..rank { is_held_at(each, block, to, ends) }

      if find_rounded_at(rank, block, to, nearby, ends) is some(found) { return found }
    }

    next = window.last + 1
  }

  prove every parts: Parts {
    every y: Magnitude {
      if block.spells(parts, y) and ends.have(y) { to.has_number(negative, y) }
    }
  } by {
    all_are_held(parts.rank, block, to, ends)
  }

  none
}

spec fn is_lost(number: Held, block: Block, to: Layout, ends: Ends) -> Bool {
  block.gives(number)
    and ends.have(number.magnitude)
    and not to.has_number(block.patch.negative, number.magnitude)
}

// Numbers whose last bits are further apart than this can't overlap, since a significand has at
// most 64 bits.
const apart = 64

// Returns, in order, the ranges of the block's ranks that have to be searched.
//
// A block may have 2^48 ranks. But away from the first and last ranks of the target's
// blocks, multiplying a number by the target's base doesn't change whether it's held. So the
// answers repeat, and it's enough to search near each of those edges, and for one period after it.
fn windows(block: Block, targets: [Block]) -> List<Span> {
  spec first = block.patch.ranks.first
  spec last = block.patch.ranks.last
  claim every window in result { window.first >= first and window.last <= last }
  claim every i in 1..result.size { result[i - 1].first <= result[i].first }
  claim every rank in first..last + 1 {
    repeats(rank, block, targets) or any window in result { window.has(rank) }
  }

  var edges: List<Int> = [block.first_unit], period = 0
  for at, target in targets {
    invariant edges.has(block.first_unit) and period >= 0
    invariant every done in targets[..at] {
      done.digit_bits <= period
        and edges.has(done.first_unit)
        and edges.has(done.exact_unit(done.patch.ranks.last))
    }

    edges.extend([target.first_unit, target.unit_at(target.patch.ranks.last)])
    period = max(period, target.digit_bits)
  }

  // Most edges are nowhere near this block.
  var spans = edges.map(edge => window_at(edge, block, period))
  spans.retain(window => not window.is_empty())
  spans.sort_by(window => window.first)
  prove every edge in edges {
    every rank in first..last + 1 {
      is_clear_of(edge, rank, block, period) or any window in spans { window.has(rank) }
    }
  }

  spans
}

fn window_at(edge: Int, block: Block, period: Int) -> Span {
  claim result.first >= block.patch.ranks.first and result.last <= block.patch.ranks.last
  claim watches(result, edge, block, period)

  ranks = block.patch.ranks
  reach = apart / block.digit_bits + 1
  middle = ranks.first + (edge - block.first_unit).floor_div(block.digit_bits)
  ranks.overlap(Span { first: middle - reach, last: middle + reach + period })
}

// Returns the target's blocks that could share a number with these ranks of the source's.
fn blocks_near(window: Span, block: Block, to: Layout) -> List<Block> {
  claim every rank in window.first..window.last + 1 { are_near(result, rank, block, to) }

  (low, high) = (block.unit_at(window.first) - apart, block.unit_at(window.last) + apart)
  to.blocks.filter(
    target => target.patch.negative == block.patch.negative
      and target.first_unit < high
      and target.unit_at(target.patch.ranks.last) > low
  )
}

// Searches the significands at one rank, passing over each run that the target holds.
fn find_rounded_at(rank: Int, block: Block, to: Layout, nearby: [Block], ends: Ends) -> Held? {
  spec unit = block.exact_unit(rank)
  proved require block.patch.ranks.first <= rank <= block.patch.ranks.last
  proved require are_near(nearby, rank, block, to)
  claim if result is some(found) {
    is_lost(found, block, to, ends)
  } else {
    is_held_at(rank, block, to, ends)
  }

  first = block.held(rank, block.least_significand())
  greatest = block.held(rank, block.greatest_significand())
  last = min(greatest.magnitude, ends.largest.magnitude)
  start = max(first.magnitude, ends.smallest.magnitude)
  prove every parts: Parts {
    every y: Magnitude {
      if block.spells(parts, y) and parts.rank == rank and ends.have(y) { start <= y <= last }
    }
  } by {
    fields_in_order(block, first.parts, first.magnitude, parts, y)
    fields_in_order(block, parts, y, greatest.parts, greatest.magnitude)
  }

  if start > last { return none }

  var significand = start.cut(first.unit).ceiling()
  final = last.cut(first.unit).kept
  proof compare_by_quotient(start, first.magnitude, block.least_significand(), unit)
  proof compare_by_quotient(last, greatest.magnitude, block.greatest_significand(), unit)
  prove every y: Magnitude {
    every s: u64 {
      if y.is_product(s, unit) { (start <= y <= last) == (start.ceiling(unit) <= s <= final) }
    }
  } by {
    compare_by_quotient(start, y, s, unit)
    compare_by_quotient(last, y, s, unit)
  }

  while significand <= final {
    invariant significand >= start.ceiling(unit)
      and is_held_up_to(significand, rank, block, to, ends)

    number = block.held(rank, significand)
    proof nearby_blocks_decide(number, block, to, nearby)
    end = end_of_longest_run(number.magnitude, number.unit, nearby) else return number
    proof run_is_held(number, min(end, last), end, block, to, nearby)
    if end >= last { break }
    significand = end.cut(number.unit).kept + 1
  }

  none
}
