import ./refloat { Layout }

fn shown(machine: Description, word: u64) -> Text { "{Layout(machine).read(word)}" }

test shown {
  ieee_half, 0x7bff                     => "0x1.ffcp+15"
  ieee_half, 0x0001                     => "0x1p-24"
  bfloat16, 0xc049                      => "-0x1.92p+1"
  ieee_single, 0x3dcc_cccd              => "0x1.99999ap-4"
  ieee_single, 0xff80_0000              => "-infinity"
  ieee_single, 0x7f80_0001              => "NaN"
  ieee_double, 0x0000_0000_0000_0001    => "0x1p-1074"
  ibm_single, 0xc276_a000               => "-0x1.da8p+6"
  ibm_double, 0x4110_0000_0000_0001     => "0x1.0000000000001p+0"
  vax_f, 0x4080_0000                    => "0x1p+0"
  vax_f, 0x0012_3456                    => "0"
  vax_f, 0x8000_0000                    => "NaN"
  vax_d, 0xc140_0000_0000_0000          => "-0x1.8p+1"
  pdp10_single, 0o201_400_000_000       => "0x1p+0"
  pdp10_single, 0o576_400_000_000       => "-0x1p+0"
  univac_1100_single, 0o576_377_777_777 => "-0x1p+0"
  univac_1100_single, 0o777_777_777_777 => "-0"
}
