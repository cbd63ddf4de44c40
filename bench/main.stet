// Times conversions of ten million values, as arrays and a word at a time, and checks that the two
// agree.

import random
import ../machines
import ../refloat { Converter, Description, Layout, Options, Tally }

const count = 10_000_000
const rounds = 5

// Readings that span six decades, of which one in twenty is zero and one in a thousand is missing.
fn readings() -> List<u8> {
  var rng = random.new(1)
  Layout(machines.ieee_double).pack(List.filled_by(count, _ => match rng.below(1000) {
    0 => F64(0.0 / 0.0).bits()
    1..=50 => 0
    else => (rng.normal() * F64(10).pow(6.0 * rng.float() - 3.0)).bits()
  }))
}

// Returns whether the two ways agreed.
fn compare(name: Str, from: Layout, to: Layout, packed: [u8]) -> Bool {
  converter = Converter(from, to, Options { stand_in: 0 })
  var output = List<u8>(), tally = Tally {}, best = 1h
  for _ in 0..rounds {
    output.clear()
    start = Clock.monotonic()
    tally = converter.convert_into(packed, edit output)
    best = min(best, Clock.monotonic() - start)
  }

  var words = from.unpack(packed), single_tally = Tally {}
  start = Clock.monotonic()
  for edit word in words {
    converted = converter.convert_word(word)
    word = converted.word
    single_tally.record(converted.outcome)
  }

  singly = Clock.monotonic() - start
  Console.print("{name.pad_end(28)}{per_value(best)}{per_value(singly)}   {tally}")
  tally == single_tally and to.pack(words) == output
}

fn per_value(time: Duration) -> Text {
  "{(time.float_seconds() * 1e9 / F64(count)).to_fixed(1)} ns".pad_start(10)
}

fn main() -> u8 {
  doubles = readings()
  pairs: List<(Str, Description, Description)> = [
    ("IBM single to IEEE single", machines.ibm_single, machines.ieee_single),
    ("IEEE single to IBM single", machines.ieee_single, machines.ibm_single),
    ("IEEE double to IEEE half", machines.ieee_double, machines.ieee_half),
    ("VAX D to IEEE double", machines.vax_d, machines.ieee_double),
    ("PDP-10 to UNIVAC 1100", machines.pdp10_single, machines.univac_1100_single),
    ("1750A single to IEEE single", machines.mil_1750a_single, machines.ieee_single),
    ("IEEE double to 1750A ext.", machines.ieee_double, machines.mil_1750a_extended),
    ("1750A ext. to HP 2100", machines.mil_1750a_extended, machines.hp_2100),
    ("HP 2100 to IEEE single", machines.hp_2100, machines.ieee_single),
    ("Burroughs to IEEE double", machines.burroughs_b5500, machines.ieee_double),
    ("IEEE double to Burroughs", machines.ieee_double, machines.burroughs_b5500),
    ("CDC 6600 to IEEE double", machines.cdc_6600, machines.ieee_double),
    ("IEEE double to CDC 6600", machines.ieee_double, machines.cdc_6600),
  ]

  Console.print("{"".pad_end(28)}  in arrays    singly")
  var agreed = true
  for (name, from, to) in pairs {
    // The PDP-10 lists no NaN, but its sign bit alone is read as one.
    stand_in: u64 = if from == machines.pdp10_single { 1 << 35 } else { 0 }
    packed = Converter(Layout(machines.ieee_double), Layout(from), Options { stand_in })
      .convert(doubles).packed
    agreed &= compare(name, Layout(from), Layout(to), packed)
  }

  // Nearly all of these are out of range, which is the slowest case.
  var rng = random.new(2)
  agreed &= compare(
    "random bits, double to half",
    Layout(machines.ieee_double),
    Layout(machines.ieee_half),
    rng.bytes(8 * count),
  )
  if agreed { return 0 }

  Log.line("arrays and single words disagree")
  1
}
