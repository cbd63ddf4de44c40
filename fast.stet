// Converts the ordinary values of a batch in vector lanes, and marks the rest as hard.
//
// It rounds as if the target had no reserved patterns. That grid has all of the target's numbers,
// so if the nearest point on it is one of them, it's the right answer. A value is hard if that
// point is reserved, if the value itself is, or if it's in or beyond the first or last binade of
// the target. The converter does those a word at a time.
//
// Each step is a loop with no branches, over constants that were worked out from the layouts. Hard
// lanes go through every step too, and hold rubbish, which is why the arithmetic wraps and the
// shifts are masked.
//
// This file has the plan for a pair of layouts, and runs it. The parts have the rest.

part fast/lanes, fast/grid, fast/rounder
part fast/reading, fast/writing, fast/zeros
part proofs/fast, proofs/rounding

import ./coding { Coding }
import ./layout { Layout, Value }
import ./magnitude {
  Magnitude, ceiling_is_nearest, floor_is_nearest, nearer_is_nearest, product, product_has_width,
  product_in_binade, products_in_order, quotients_fit, rounded_is_nearer, rounded_stays_near,
  same_power_of_two,
}
import ./packing { batch_size }
import ./patch { Patch, Span, covers }
import ./pieces { gather_all, scatter_all }
import ./rules { is_best, is_right_for_number, is_right_for_zero, is_too_large, is_too_small }
import ./target { Converted, Target, are_ends }
import ./wiring {
  Coded, Parts, Shift, Wiring, field_of, field_of_union, fields_read_back, low_bits, width_of_union,
  wraps_to_zero,
}

internal type Plan {
  source: Grid,
  target: Grid,
  rounder: Rounder,
  zero: Zero?,
  internal readonly from: ProofOnly<Layout>,
  internal readonly to: ProofOnly<Target>,
}
  claim @source.describes(@from) and @target.describes(@to.layout) and @rounder.suits(@target, @to)
  claim if @zero is some(zero) {
    is_right_in_lane(@from, @to, zero.from, Converted { word: zero.to, outcome: :exact })
  }

// Whether the word isn't reserved, and the rules allow this answer for it.
spec fn is_right_in_lane(from: Layout, to: Target, word: u64, converted: Converted) -> Bool {
  every value: Value {
    if from.stands_for(word, value) {
      match value.content {
        :number(x) => is_right_for_number(to.layout, to.rounding, value.negative, x, converted)
        :zero => is_right_for_zero(to.layout, value.negative, converted)
        :reserved(_) => false
      }
    }
  }
}

internal fn Plan.new(source: Layout, target: Target) -> Plan {
  claim identical(result.from, source) and identical(result.to, target)

  grid = Grid.new(target.layout)
  Plan {
    source: Grid.new(source),
    target: grid,
    rounder: Rounder.new(grid, target),
    zero: usual_zero(source, target),
    from: proof_only(source),
    to: proof_only(target),
  }
}

// Fills in `written` for each lane that isn't hard. The others are left with rubbish.
internal fn Plan.run(self, words: [u64], edit written: [u64], edit lanes: Lanes) -> Counts {
  require words.size <= batch_size, written.size == words.size

  // Each lane that isn't hard has an answer that the rules allow, and so isn't a reserved word's.
  claim every i, word in words {
    lanes.is_hard(i) or is_right_in_lane(@from, @to, word, lanes.answer(i, written[i]))
  }

  claim result.hard == range_list(0, words.size).count(i => lanes.is_hard(i))
  claim result.rounded == range_list(0, words.size).count(i => lanes.is_rounded(i))

  // Reading may need a copy of the words, and `written` is free until the last step. An array of
  // its own would have to be zeroed for every piece of data, and would take up more of the cache.
  lanes.read(words, @source, scratch: edit written)
  spec read = lanes
  @write(edit lanes, edit written)
  prove every i, word in words {
    lanes.is_hard(i) or is_right_in_lane(@from, @to, word, lanes.answer(i, written[i]))
  } by {
    if not lanes.is_hard(i) {
      only_value(@from, @source, word, Magnitude {
        exponent: read.binade(i),
        bits: read.fractions[i],
      })
    }
  }

  if @zero is some(zero) { lanes.pass_zeros(words, edit written, zero) }
  lanes.count(words.size)
}
