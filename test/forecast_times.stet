// Times forecasts between 64-bit layouts that have many reserved patterns.

import ../refloat { Converter, Description, Fields, Forecast, Layout, Pattern, Reserved }

const limit = 10s

fn main() -> u8 {
  (crossed, fewer_crossed) = (crossing(50), crossing(49))
  (all, all_but_one) = (scattered(none), scattered(987))
  passes = [
    check("crossing, to itself", crossed, crossed, Forecast {}),
    check("crossing, to fewer", crossed, fewer_crossed, Forecast {}),
    check("scattered, to itself", all, all, Forecast {}),
    check("scattered, to fewer", all, all_but_one, Forecast {}),
    check("scattered, to more", all_but_one, all, Forecast { rounded: 0xffe2_4e2d_c42c_64f7 }),
  ]

  if passes.has(false) { 1 } else { 0 }
}

// Returns whether the forecast was right, and in time.
fn check(name: Str, from: Description, to: Description, expected: Forecast) -> Bool {
  start = Clock.monotonic()
  forecast = Converter(Layout(from), Layout(to)).forecast()
  time = Clock.monotonic() - start
  Console.print("{name}: {forecast}, in {time}")
  forecast == expected and time < limit
}

// Reserves `count` codes with any fraction, and as many fractions with any code.
fn crossing(count: Int) -> Description {
  codes = List.filled_by(count, i => Fields { exponent: :only((i + 1) * 640) })
  fractions = List.filled_by(count, i => Fields { fraction: :only((i + 1) << 42) })
  Description {
    fields: [:sign, :exponent(15), :fraction(48)],
    bias: 1 << 14,
    reserved: (codes + fractions).map(fields => nan(:fields(fields))),
  }
}

// Reserves a thousand words, or all of those but one.
fn scattered(left_out: u64?) -> Description {
  steps = List.filled_by(1000, i => u64(i + 1)).filter(i => left_out != i)
  Description {
    fields: [:sign, :exponent(20), :fraction(43)],
    bias: 1 << 19,
    reserved: steps.map(i => nan(:word(i *% 0x9e37_79b9_7f4a_7c15))),
  }
}

fn nan(pattern: Pattern) -> Reserved { Reserved { meaning: :not_a_number, pattern } }
