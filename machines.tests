import codec
import ./refloat { Converter, Layout }
import ./tests/helpers { shown }

test shown {
  ieee_half, 0x7bff                     => "0x1.ffcp+15"
  ieee_half, 0x0001                     => "0x1p-24"
  bfloat16, 0xc049                      => "-0x1.92p+1"
  ieee_single, 0x3dcc_cccd              => "0x1.99999ap-4"
  ieee_single, 0xff80_0000              => "-infinity"
  ieee_single, 0x7f80_0001              => "NaN"
  ieee_double, 0x0000_0000_0000_0001    => "0x1p-1074"
  ibm_single, 0xc276_a000               => "-0x1.da8p+6"
  ibm_double, 0x4110_0000_0000_0001     => "0x1.0000000000001p+0"
  vax_f, 0x4080_0000                    => "0x1p+0"
  vax_f, 0x0012_3456                    => "0"
  vax_f, 0x8000_0000                    => "NaN"
  vax_d, 0xc140_0000_0000_0000          => "-0x1.8p+1"
  pdp10_single, 0o201_400_000_000       => "0x1p+0"
  pdp10_single, 0o576_400_000_000       => "-0x1p+0"
  univac_1100_single, 0o576_377_777_777 => "-0x1p+0"
  univac_1100_single, 0o777_777_777_777 => "-0"
}

// What a double's -π becomes. No two of its bytes are alike, so this pins their order too.
fn stored_minus_pi(machine: Description) -> Text {
  minus_pi: [u8; 8] = [0x18, 0x2d, 0x44, 0x54, 0xfb, 0x21, 0x09, 0xc0]
  codec.hex(Converter(Layout(ieee_double), Layout(machine)).convert(minus_pi).packed)
}

test stored_minus_pi {
  ieee_half          => "48c2"
  bfloat16           => "49c0"
  ieee_single        => "db0f49c0"
  ieee_double        => "182d4454fb2109c0"
  ibm_single         => "c13243f7"
  ibm_double         => "c13243f6a8885a30"
  vax_f              => "49c1db0f"
  vax_d              => "49c1da0f21a2c068"
  pdp10_single       => "be9b7812b0"
  univac_1100_single => "be9b7812a0"
  mil_1750a_single   => "9b781302"
  mil_1750a_extended => "9b781202aeef"
  hp_2100            => "9b781304"
  burroughs_b5500    => "663243f6a888"
  cdc_6600           => "c2e36f0255dde960"
}

// What a machine makes of a word with only its top bit, only its last bit, and all but its top.
fn corners(machine: Description) -> Text {
  top = u64(1) << (Layout(machine).width() - 1)
  [top, 1, top - 1].map(word => shown(machine, word)).join(", ")
}

test corners {
  ieee_half          => "-0, 0x1p-24, NaN"
  bfloat16           => "-0, 0x1p-133, NaN"
  ieee_single        => "-0, 0x1p-149, NaN"
  ieee_double        => "-0, 0x1p-1074, NaN"
  ibm_single         => "-0, 0x1p-280, 0x1.fffffep+251"
  ibm_double         => "-0, 0x1p-312, 0x1.fffffffffffffep+251"
  vax_f              => "NaN, 0, 0x1.fffffep+126"
  vax_d              => "NaN, 0, 0x1.fffffffffffffep+126"
  pdp10_single       => "NaN, 0x1p-155, 0x1.ffffffcp+126"
  univac_1100_single => "-0x1.ffffffcp+126, 0x1p-155, 0x1.ffffffcp+126"
  mil_1750a_single   => "-0x1p+0, 0, 0x1.fffffcp-2"
  mil_1750a_extended => "-0x1p+0, 0x1p-39, 0x1.fffffffffcp-2"
  hp_2100            => "-0x1p+0, 0, 0x1.fffffcp-2"
  burroughs_b5500    => "0, 0x1p+0, -0x1.fffffffffcp-151"
  cdc_6600           => "-infinity, 0x1p-1023, infinity"
}

// The words for a double's infinity and its NaN, if the machine has them.
fn specials(machine: Description) -> Text {
  converter = Converter(Layout(ieee_double), Layout(machine))
  words: List<u64> = [0x7ff0_0000_0000_0000, 0x7ff0_0000_0000_0001]
  words.map(word => converter.convert_word(word).word.hex(1) catch _ { "none" }).join(", ")
}

test specials {
  ieee_half          => "7c00, 7e00"
  bfloat16           => "7f80, 7fc0"
  ieee_single        => "7f800000, 7fc00000"
  ieee_double        => "7ff0000000000000, 7ff8000000000000"
  ibm_single         => "none, none"
  ibm_double         => "none, none"
  vax_f              => "none, 80000000"
  vax_d              => "none, 8000000000000000"
  pdp10_single       => "none, none"
  univac_1100_single => "none, none"
  mil_1750a_single   => "none, none"
  mil_1750a_extended => "none, none"
  hp_2100            => "none, none"
  burroughs_b5500    => "none, none"
  cdc_6600           => "7ff000000000000, 3ff000000000000"
}
