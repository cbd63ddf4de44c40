// Times forecasts between made-up layouts of every kind, with a hundred patterns that cross or a
// thousand that are scattered. Each pair is lossless, so nothing cuts the search short.

import random { Rng }
import ../refloat {
  Converter, Description, Fields, Layout, LeadingBit, Negatives, Range, Reserved, Signs,
}

const limit = 10s

// A pattern's code or fraction is none if it has them all.
data Hole { sign: Signs, code: Int?, fraction: Int? }

fn main() -> u8 {
  for seed in 0..24 {
    var rng = random.new(u64(seed))
    (from, to) = pair(edit rng, are_crossing: seed % 2 == 0)
    start = Clock.monotonic()
    forecast = Converter(Layout(from), Layout(to)).forecast()
    time = Clock.monotonic() - start
    Console.print("seed {seed}, {from.fields} to {to.fields}: {forecast}, in {time}")
    if not forecast.is_lossless() or time >= limit { return 1 }
  }

  0
}

// The target has up to 8 more bits of fraction, and reserves the source's values but for a few.
fn pair(edit rng: Rng, are_crossing: Bool) -> (Description, Description) {
  (exponent, more) = (rng.between(8, 24), rng.below(9))
  fraction = 63 - exponent - more
  holes = List.filled_by(if are_crossing { 100 } else { 1000 }, i => Hole {
    sign: if are_crossing { :either } else if rng.chance(0.5) { :positive } else { :negative },
    code: if are_crossing and i % 2 == 0 { none } else { 1 + rng.below((1 << exponent) - 1) },
    fraction: if are_crossing and i % 2 == 1 { none } else { 1 + rng.below((1 << fraction) - 1) },
  })

  leading_bit = if rng.chance(0.5) { LeadingBit.stored } else { LeadingBit.all[rng.below(4)] }
  from = Description {
    fields: [:sign, :exponent(exponent), :fraction(fraction)],
    base: if leading_bit is :stored and rng.chance(0.5) { 1 << rng.between(2, 4) } else { 2 },
    bias: 1 << (exponent - 1),
    leading_bit,
    negatives: Negatives.all[rng.below(Negatives.all.size)],
    reserved: holes.map(hole => nan(hole, 0)),
  }

  to = Description {
    ..from,
    fields: [:sign, :exponent(exponent), :fraction(fraction + more)],
    reserved: holes[rng.below(3)..].map(hole => nan(hole, more)),
  }

  (from, to)
}

fn nan(hole: Hole, more_bits: Int) -> Reserved {
  fields = Fields {
    sign: hole.sign,
    exponent: hole.code.map(code => Range.only(code)) else :all,
    fraction: hole.fraction.map(fraction => Range.only(fraction << more_bits)) else :all,
  }

  Reserved { meaning: :not_a_number, pattern: :fields(fields) }
}
