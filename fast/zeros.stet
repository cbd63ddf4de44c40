// Zeros are too common to be hard, so the source's usual one is looked for by its word.

part of fast

data Zero { from: u64, to: u64 }

fn usual_zero(source: Layout, target: Target) -> Zero? {
  claim if result is some(zero) {
    is_right_in_lane(source, target, zero.from, Converted { word: zero.to, outcome: :exact })
  }

  coding = source.wiring.coding
  zeros = source.zeros.map(patch => patch.lowest(coding)).filter(parts => not parts.negative)
  usual = try zeros.min_by(parts => (coding.code_of(parts.rank), parts.fraction))
  written = target.side(false).zero
  if written.outcome is not :exact { return none }

  prove every x: Magnitude { not source.holds(usual, x) }

  Zero { from: source.wiring.join(usual), to: written.word }
}

simd fn Lanes.pass_zeros(edit self, words: [u64], edit written: [u64], zero: Zero) {
  require words.size <= batch_size, written.size == words.size
  claim every i, word in words {
    if word == zero.from {
      written[i] == zero.to and @marks[i] == 0
    } else {
      written[i] == (old written)[i] and @marks[i] == (old self).marks[i]
    }
  }

  for i, word in words {
    written[i] = if word == zero.from { zero.to } else { written[i] }
    @marks[i] = if word == zero.from { 0 } else { @marks[i] }
  }
}
