// Conversions to and from the ready-made machines whose exponents have signs.

import ../machines {
  burroughs_b5500, cdc_6600, hp_2100, ieee_double, ieee_single, mil_1750a_extended,
  mil_1750a_single,
}
import ../refloat { Converter, Description, Layout, Options }
import ./helpers { convert, convert_double, shown }

// Returns the double that holds a word's value exactly.
fn as_double(from: Description, word: u64) -> F64 {
  (bits, outcome) = convert(from, ieee_double, word)
  expect outcome is :exact
  F64.from_bits(bits)
}

fn power(n: Int) -> F64 { F64(2).powi(n) }

fn outlook(from: Description, to: Description) -> Text {
  "{Converter(Layout(from), Layout(to)).forecast()}"
}

test outlook {
  mil_1750a_single, ieee_double        => "lossless"
  mil_1750a_single, ieee_single        => "at risk: rounding, underflow"
  mil_1750a_single, hp_2100            => "lossless"
  hp_2100, mil_1750a_single            => "lossless"
  mil_1750a_single, mil_1750a_extended => "lossless"
  mil_1750a_extended, mil_1750a_single => "at risk: rounding, overflow, underflow"
  burroughs_b5500, ieee_double         => "lossless"
  cdc_6600, ieee_double                => "at risk: overflow"
}

test "from the 1750A single" {
  expect as_double(mil_1750a_single, 0x4000_0001) == 1.0
  expect as_double(mil_1750a_single, 0x4000_00ff) == 0.25
  expect as_double(mil_1750a_single, 0x8000_0000) == -1.0
  expect as_double(mil_1750a_single, 0x4000_0080) == power(-129)
  expect convert(mil_1750a_single, ieee_single, 0x0000_0580) == (0x0000_0001, :rounded)
  expect convert(mil_1750a_single, ieee_single, 0x0000_0180) == (0, :underflow)
}

test "to the 1750A single" {
  expect convert_double(mil_1750a_single, 0.0) == (0x0000_0000, :exact)
  expect convert_double(mil_1750a_single, -0.5) == (0x8000_00ff, :exact)
  expect convert_double(mil_1750a_single, -power(127)) == (0x8000_007f, :exact)
  expect convert_double(mil_1750a_single, 0.1) == (0x6666_66fd, :rounded)
  expect convert_double(mil_1750a_single, power(127)) == (0x7fff_ff7f, :overflow)
}

test "to the 1750A extended" {
  expect convert_double(mil_1750a_extended, 1.0 + power(-38)) == (0x4000_0001_0001, :exact)
  expect convert_double(mil_1750a_extended, -0.1) == (0x9999_99fd_999a, :rounded)

  // Rounding this up carries from one piece of the fraction to the other.
  x = 1.0 + power(-22) - power(-40)
  expect convert_double(mil_1750a_extended, x) == (0x4000_0101_0000, :rounded)
  expect convert_double(mil_1750a_extended, x, Options { rounding: :toward_zero })
    == (0x4000_0001_ffff, :rounded)
}

test "the HP 2100 only moves the 1750A's exponent's sign" {
  result = Converter(Layout(mil_1750a_single), Layout(hp_2100))
    .convert([0x40, 0x00, 0x00, 0x01, 0x40, 0x00, 0x00, 0xfe])
  expect result.packed == [0x40, 0x00, 0x00, 0x02, 0x40, 0x00, 0x00, 0xfd]
  expect "{result.tally}" == "2 exact"
}

test "from and to the Burroughs" {
  word: u64 = each(0o0000_0000_0000_0001, 0o1000_0000_0000_0001, 0o1141_0000_0000_0000)
  expect as_double(burroughs_b5500, word) == 1.0
  expect convert_double(burroughs_b5500, 1.0) == (0o1141_0000_0000_0000, :exact)
  expect convert_double(burroughs_b5500, power(36)) == (0o0001_0000_0000_0000, :exact)
}

test "to the CDC" {
  expect convert_double(cdc_6600, 1.0) == (0o1720_4000_0000_0000_0000, :exact)
  expect convert_double(cdc_6600, -1.0) == (0o6057_3777_7777_7777_7777, :exact)
  expect convert_double(cdc_6600, power(47)) == (0o2000_4000_0000_0000_0000, :exact)
  expect convert_double(cdc_6600, power(46)) == (0o1776_4000_0000_0000_0000, :exact)
  expect convert_double(cdc_6600, -F64.infinity()) == (0o4000_7777_7777_7777_7777, :reserved)
  expect convert(ieee_double, cdc_6600, 0x7ff8_0000_0000_0000)
    == (0o1777_0000_0000_0000_0000, :reserved)
}

test "the CDC's reserved codes have any sign and fraction" {
  fraction: u64 = each(0, 1, (1 << 48) - 1)
  expect [0o3777, 0o4000, 0o1777, 0o6000].map(top => shown(cdc_6600, (u64(top) << 48) | fraction))
    == ["infinity", "-infinity", "NaN", "NaN"]
}
