// The ready-made machines, against words and bytes that were worked by hand.

import codec
import ../machines {
  bfloat16, burroughs_b5500, cdc_6600, hp_2100, ibm_double, ibm_single, ieee_double, ieee_half,
  ieee_single, mil_1750a_extended, mil_1750a_single, pdp10_single, univac_1100_single, vax_d, vax_f,
}
import ../refloat { Converter, Description, Layout }
import ./helpers { convert, convert_double, shown, toward_zero }

test shown {
  ieee_half, 0x7bff                     => "0x1.ffcp+15"
  ieee_half, 0x0001                     => "0x1p-24"
  bfloat16, 0xc049                      => "-0x1.92p+1"
  ieee_single, 0x3dcc_cccd              => "0x1.99999ap-4"
  ieee_single, 0xff80_0000              => "-infinity"
  ieee_single, 0x7f80_0001              => "NaN"
  ieee_double, 0x0000_0000_0000_0001    => "0x1p-1074"
  ibm_single, 0xc276_a000               => "-0x1.da8p+6"
  ibm_double, 0x4110_0000_0000_0001     => "0x1.0000000000001p+0"
  vax_f, 0x4080_0000                    => "0x1p+0"
  vax_f, 0x0012_3456                    => "0"
  vax_f, 0x8000_0000                    => "NaN"
  vax_d, 0xc140_0000_0000_0000          => "-0x1.8p+1"
  pdp10_single, 0o201_400_000_000       => "0x1p+0"
  pdp10_single, 0o576_400_000_000       => "-0x1p+0"
  univac_1100_single, 0o576_377_777_777 => "-0x1p+0"
  univac_1100_single, 0o777_777_777_777 => "-0"
}

// What a double's -π becomes. No two of its bytes are alike, so this pins their order too.
fn stored_minus_pi(machine: Description) -> Text {
  minus_pi: [u8; 8] = [0x18, 0x2d, 0x44, 0x54, 0xfb, 0x21, 0x09, 0xc0]
  codec.hex(Converter(Layout(ieee_double), Layout(machine)).convert(minus_pi).packed)
}

test stored_minus_pi {
  ieee_half          => "48c2"
  bfloat16           => "49c0"
  ieee_single        => "db0f49c0"
  ieee_double        => "182d4454fb2109c0"
  ibm_single         => "c13243f7"
  ibm_double         => "c13243f6a8885a30"
  vax_f              => "49c1db0f"
  vax_d              => "49c1da0f21a2c068"
  pdp10_single       => "be9b7812b0"
  univac_1100_single => "be9b7812a0"
  mil_1750a_single   => "9b781302"
  mil_1750a_extended => "9b781202aeef"
  hp_2100            => "9b781304"
  burroughs_b5500    => "663243f6a888"
  cdc_6600           => "c2e36f0255dde960"
}

// What a machine makes of a word with only its top bit, only its last bit, and all but its top.
fn corners(machine: Description) -> Text {
  top = u64(1) << (Layout(machine).width() - 1)
  [top, 1, top - 1].map(word => shown(machine, word)).join(", ")
}

test corners {
  ieee_half          => "-0, 0x1p-24, NaN"
  bfloat16           => "-0, 0x1p-133, NaN"
  ieee_single        => "-0, 0x1p-149, NaN"
  ieee_double        => "-0, 0x1p-1074, NaN"
  ibm_single         => "-0, 0x1p-280, 0x1.fffffep+251"
  ibm_double         => "-0, 0x1p-312, 0x1.fffffffffffffep+251"
  vax_f              => "NaN, 0, 0x1.fffffep+126"
  vax_d              => "NaN, 0, 0x1.fffffffffffffep+126"
  pdp10_single       => "NaN, 0x1p-155, 0x1.ffffffcp+126"
  univac_1100_single => "-0x1.ffffffcp+126, 0x1p-155, 0x1.ffffffcp+126"
  mil_1750a_single   => "-0x1p+0, 0, 0x1.fffffcp-2"
  mil_1750a_extended => "-0x1p+0, 0x1p-39, 0x1.fffffffffcp-2"
  hp_2100            => "-0x1p+0, 0, 0x1.fffffcp-2"
  burroughs_b5500    => "0, 0x1p+0, -0x1.fffffffffcp-151"
  cdc_6600           => "-infinity, 0x1p-1023, infinity"
}

// The words for a double's infinity and its NaN, if the machine has them.
fn specials(machine: Description) -> Text {
  converter = Converter(Layout(ieee_double), Layout(machine))
  words: List<u64> = [0x7ff0_0000_0000_0000, 0x7ff0_0000_0000_0001]
  words.map(word => converter.convert_word(word).word.hex(1) catch _ { "none" }).join(", ")
}

test specials {
  ieee_half          => "7c00, 7e00"
  bfloat16           => "7f80, 7fc0"
  ieee_single        => "7f800000, 7fc00000"
  ieee_double        => "7ff0000000000000, 7ff8000000000000"
  ibm_single         => "none, none"
  ibm_double         => "none, none"
  vax_f              => "none, 80000000"
  vax_d              => "none, 8000000000000000"
  pdp10_single       => "none, none"
  univac_1100_single => "none, none"
  mil_1750a_single   => "none, none"
  mil_1750a_extended => "none, none"
  hp_2100            => "none, none"
  burroughs_b5500    => "none, none"
  cdc_6600           => "7ff000000000000, 3ff000000000000"
}

// Returns the double that holds a word's value exactly.
fn as_double(from: Description, word: u64) -> F64 {
  (bits, outcome) = convert(from, ieee_double, word)
  expect outcome is :exact
  F64.from_bits(bits)
}

fn power(n: Int) -> F64 { F64(2).powi(n) }

test "from the 1750A single" {
  expect as_double(mil_1750a_single, 0x4000_0001) == 1.0
  expect as_double(mil_1750a_single, 0x4000_00ff) == 0.25
  expect as_double(mil_1750a_single, 0x8000_0000) == -1.0
  expect as_double(mil_1750a_single, 0x4000_0080) == power(-129)
  expect convert(mil_1750a_single, ieee_single, 0x0000_0580) == (0x0000_0001, :rounded)
  expect convert(mil_1750a_single, ieee_single, 0x0000_0180) == (0, :underflow)
}

test "to the 1750A single" {
  expect convert_double(mil_1750a_single, 0.0) == (0x0000_0000, :exact)
  expect convert_double(mil_1750a_single, -0.5) == (0x8000_00ff, :exact)
  expect convert_double(mil_1750a_single, -power(127)) == (0x8000_007f, :exact)
  expect convert_double(mil_1750a_single, 0.1) == (0x6666_66fd, :rounded)
  expect convert_double(mil_1750a_single, power(127)) == (0x7fff_ff7f, :overflow)
}

test "to the 1750A extended" {
  expect convert_double(mil_1750a_extended, 1.0 + power(-38)) == (0x4000_0001_0001, :exact)
  expect convert_double(mil_1750a_extended, -0.1) == (0x9999_99fd_999a, :rounded)

  // Rounding this up carries from one piece of the fraction to the other.
  x = 1.0 + power(-22) - power(-40)
  expect convert_double(mil_1750a_extended, x) == (0x4000_0101_0000, :rounded)
  expect convert_double(mil_1750a_extended, x, toward_zero) == (0x4000_0001_ffff, :rounded)
}

test "the HP 2100 only moves the 1750A's exponent's sign" {
  result = Converter(Layout(mil_1750a_single), Layout(hp_2100))
    .convert([0x40, 0x00, 0x00, 0x01, 0x40, 0x00, 0x00, 0xfe])
  expect result.packed == [0x40, 0x00, 0x00, 0x02, 0x40, 0x00, 0x00, 0xfd]
  expect "{result.tally}" == "2 exact"
}

test "from and to the Burroughs" {
  word: u64 = each(0o0000_0000_0000_0001, 0o1000_0000_0000_0001, 0o1141_0000_0000_0000)
  expect as_double(burroughs_b5500, word) == 1.0
  expect convert_double(burroughs_b5500, 1.0) == (0o1141_0000_0000_0000, :exact)
  expect convert_double(burroughs_b5500, power(36)) == (0o0001_0000_0000_0000, :exact)
}

test "the Burroughs's unused bit is dropped, and that's no loss" {
  word: u64 = 0o4000_0000_0000_0001
  expect as_double(burroughs_b5500, word) == 1.0
  expect convert(burroughs_b5500, burroughs_b5500, word) == (0o1141_0000_0000_0000, :exact)

  to = each(ieee_double, burroughs_b5500)
  expect Converter(Layout(burroughs_b5500), Layout(to)).forecast().is_lossless()
}

test "to the CDC" {
  expect convert_double(cdc_6600, 1.0) == (0o1720_4000_0000_0000_0000, :exact)
  expect convert_double(cdc_6600, -1.0) == (0o6057_3777_7777_7777_7777, :exact)
  expect convert_double(cdc_6600, power(47)) == (0o2000_4000_0000_0000_0000, :exact)
  expect convert_double(cdc_6600, power(46)) == (0o1776_4000_0000_0000_0000, :exact)
  expect convert_double(cdc_6600, -F64.infinity()) == (0o4000_7777_7777_7777_7777, :reserved)
  expect convert(ieee_double, cdc_6600, 0x7ff8_0000_0000_0000)
    == (0o1777_0000_0000_0000_0000, :reserved)
}

test "the CDC's reserved codes have any sign and fraction" {
  fraction: u64 = each(0, 1, (1 << 48) - 1)
  expect [0o3777, 0o4000, 0o1777, 0o6000].map(top => shown(cdc_6600, (u64(top) << 48) | fraction))
    == ["infinity", "-infinity", "NaN", "NaN"]
}
