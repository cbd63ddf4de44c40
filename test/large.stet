// Runs five million values of each of two machines through the built package, and compares them
// with the processor's floats.

import random
import ../machines
import ../refloat { Converter, Layout }

const count = 5_000_000

fn main() -> u8 {
  (ibm, single, double) =
    (Layout(machines.ibm_single), Layout(machines.ieee_single), Layout(machines.ieee_double))
  var rng = random.new(1)
  tape = rng.bytes(ibm.packed_size(count))
  expected = ibm.unpack(tape).map(word => ibm_value(word))

  doubles = Converter(ibm, double).convert(tape)
  singles = Converter(ibm, single).convert(tape)
  back = Converter(double, ibm).convert(doubles.packed)
  extended = Layout(machines.mil_1750a_extended)
  flight_data = rng.bytes(extended.packed_size(count))
  readings = extended.unpack(flight_data).map(word => extended_value(word))
  widened = Converter(extended, double).convert(flight_data)
  narrowed = Converter(double, extended).convert(widened.packed)
  checks: List<(Str, Bool)> = [
    ("doubles", double.unpack(doubles.packed) == expected.map(x => x.bits())),
    ("doubles' tally", doubles.tally.exact == count),
    ("singles", single.unpack(singles.packed) == expected.map(x => u64(F32(x).bits()))),
    ("singles' tally", singles.tally.exact == expected.count(x => F64(F32(x)) == x)),
    ("singles' total", singles.tally.total() == count),
    ("round trip", ibm.unpack(back.packed).map(word => ibm_value(word)) == expected),
    ("round trip's tally", back.tally.exact == count),
    ("1750A's doubles", double.unpack(widened.packed) == readings.map(x => x.bits())),
    (
      "1750A's round trip",
      extended.unpack(narrowed.packed).map(word => extended_value(word)) == readings,
    ),
    ("1750A's tallies", widened.tally.exact == count and narrowed.tally.exact == count),
  ]

  for (name, passed) in checks {
    if not passed { Log.line("wrong: {name}") }
  }

  if checks.all(((_, passed)) => passed) { 0 } else { 1 }
}

// The sign and the fraction's two pieces are one number in two's complement, as the exponent is.
fn extended_value(word: u64) -> F64 {
  fraction = (Int(i32.wrap(word >> 16)) >> 8) * 0x1_0000 + Int(word & 0xffff)
  F64(fraction) * F64(2).powi(Int(i8.wrap(word >> 16)) - 39)
}

// A double holds every IBM single, so this is exact.
fn ibm_value(word: u64) -> F64 {
  size = F64(word & 0xff_ffff) * F64(2).powi(4 * (Int((word >> 24) & 0x7f) - 64) - 24)
  if (word >> 31) == 1 { -size } else { size }
}
