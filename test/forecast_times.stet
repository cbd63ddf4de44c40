// Times forecasts between layouts with a hundred patterns that cross, or a thousand that are
// scattered. All but one of the pairs are lossless, so nothing cuts their search short.

import random { Rng }
import ../refloat {
  Converter, Description, Fields, Forecast, Layout, LeadingBit, Negatives, Pattern, Range, Reserved,
  Signs,
}

const limit = 10s

fn main() -> u8 {
  (crossed, fewer_crossed) = (crossing(50), crossing(49))
  (all, all_but_one) = (scattered(none), scattered(987))
  var passes: List<Bool> = [
    check("crossing, to itself", crossed, crossed, Forecast {}),
    check("crossing, to fewer", crossed, fewer_crossed, Forecast {}),
    check("scattered, to itself", all, all, Forecast {}),
    check("scattered, to fewer", all, all_but_one, Forecast {}),
    check("scattered, to more", all_but_one, all, Forecast { rounded: 0xffe2_4e2d_c42c_64f7 }),
  ]

  for seed in 0..24 {
    var rng = random.new(u64(seed))
    (from, to) = made_up_pair(edit rng, are_crossing: seed % 2 == 0)
    passes.push(check("seed {seed}, {from.fields} to {to.fields}", from, to, Forecast {}))
  }

  if passes.has(false) { 1 } else { 0 }
}

// Returns whether the forecast was right, and in time.
fn check(name: Str, from: Description, to: Description, expected: Forecast) -> Bool {
  start = Clock.monotonic()
  forecast = Converter(Layout(from), Layout(to)).forecast()
  time = Clock.monotonic() - start
  Console.print("{name}: {forecast}, in {time}")
  forecast == expected and time < limit
}

// Reserves `count` codes with any fraction, and as many fractions with any code.
fn crossing(count: Int) -> Description {
  codes = List.filled_by(count, i => Fields { exponent: :only((i + 1) * 640) })
  fractions = List.filled_by(count, i => Fields { fraction: :only((i + 1) << 42) })
  Description {
    fields: [:sign, :exponent(15), :fraction(48)],
    bias: 1 << 14,
    reserved: (codes + fractions).map(fields => nan(:fields(fields))),
  }
}

// Reserves a thousand words, or all of those but one.
fn scattered(left_out: u64?) -> Description {
  steps = List.filled_by(1000, i => u64(i + 1)).filter(i => left_out != i)
  Description {
    fields: [:sign, :exponent(20), :fraction(43)],
    bias: 1 << 19,
    reserved: steps.map(i => nan(:word(i *% 0x9e37_79b9_7f4a_7c15))),
  }
}

// Returns layouts of any kind. The target has up to 8 more bits of fraction, and reserves the
// source's values but for a few.
fn made_up_pair(edit rng: Rng, are_crossing: Bool) -> (Description, Description) {
  (exponent, more) = (rng.between(8, 24), rng.below(9))
  fraction = 63 - exponent - more
  holes = List.filled_by(if are_crossing { 100 } else { 1000 }, i => Hole {
    sign: if are_crossing { :either } else if rng.chance(0.5) { :positive } else { :negative },
    code: if are_crossing and i % 2 == 0 { none } else { 1 + rng.below((1 << exponent) - 1) },
    fraction: if are_crossing and i % 2 == 1 { none } else { 1 + rng.below((1 << fraction) - 1) },
  })

  leading_bit = if rng.chance(0.5) { LeadingBit.stored } else { LeadingBit.all[rng.below(4)] }
  from = Description {
    fields: [:sign, :exponent(exponent), :fraction(fraction)],
    base: if leading_bit is :stored and rng.chance(0.5) { 1 << rng.between(2, 4) } else { 2 },
    bias: 1 << (exponent - 1),
    leading_bit,
    negatives: Negatives.all[rng.below(Negatives.all.size)],
    reserved: holes.map(hole => nan(hole.pattern(0))),
  }

  to = Description {
    ..from,
    fields: [:sign, :exponent(exponent), :fraction(fraction + more)],
    reserved: holes[rng.below(3)..].map(hole => nan(hole.pattern(more))),
  }

  (from, to)
}

// A pattern's code or fraction is none if it has them all.
data Hole { sign: Signs, code: Int?, fraction: Int? }

fn Hole.pattern(self, more_bits: Int) -> Pattern {
  :fields(Fields {
    sign: @sign,
    exponent: @code.map(code => Range.only(code)) else :all,
    fraction: @fraction.map(fraction => Range.only(fraction << more_bits)) else :all,
  })
}

fn nan(pattern: Pattern) -> Reserved { Reserved { meaning: :not_a_number, pattern } }
