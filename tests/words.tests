// Single words, with answers worked by hand or by this processor's own floats.

import random
import ../machines { ibm_single, ieee_double, ieee_half, ieee_single, pdp10_single, vax_f }
import ../refloat { Converter, Description, Fields, Layout, NoCounterpart, Options, WordTooWide }
import ./helpers { convert, convert_double, missing, toward_zero, with_last }
import ./invent

test "a value that the target holds is exact" {
  expect convert(ibm_single, ieee_single, 0xc276_a000) == (0xc2ed_4000, :exact)
  expect convert(ieee_single, pdp10_single, 0xbf80_0000) == (0o576_400_000_000, :exact)
  expect convert(ibm_single, ibm_single, 0x4600_0001) == (0x4110_0000, :exact)

  // Only an unnormalized word can hold this one.
  expect convert(ibm_single, ibm_single, 0x0100_0001) == (0x0000_0010, :exact)
}

test "base 16 loses up to three bits, and ties go to even" {
  expect convert(ieee_single, ibm_single, 0x3f80_0004) == (0x4110_0000, :rounded)
  expect convert(ieee_single, ibm_single, 0x3f80_0005) == (0x4110_0001, :rounded)
  expect convert(ieee_single, ibm_single, 0x3f80_000c) == (0x4110_0002, :rounded)
  expect convert(ieee_single, ibm_single, 0x3f80_000f, toward_zero) == (0x4110_0001, :rounded)
}

test "a value is rounded only once" {
  // 1 + 2^-11 + 2^-52 would fall on a tie, and then go down, if it went by way of a single.
  expect convert(ieee_double, ieee_half, 0x3ff0_0200_0000_0001) == (0x3c01, :rounded)

  // So would 2^-25 + 2^-77, if it were rounded to 11 bits before it was made subnormal.
  expect convert(ieee_double, ieee_half, 0x3e60_0000_0000_0001) == (0x0001, :underflow)
}

test "a reserved pattern keeps its meaning, or is refused, or becomes the caller's stand-in" {
  expect convert(vax_f, ieee_single, 0x8000_1234) == (0xffc0_0000, :reserved)
  expect convert(ieee_single, vax_f, 0x7fc0_0000) == (0x8000_0000, :reserved)
  expect convert(ieee_single, vax_f, 0x7f80_0000) fails NoCounterpart { word: 0x7f80_0000, .. }
  expect convert(ieee_single, vax_f, 0x7f80_0000, Options { stand_in: 7 }) == (7, :replaced)
}

test "a number steps around a reserved pattern" {
  one_is_missing = with_last(ibm_single, missing, :word(0x4110_0000))
  expect convert(ieee_single, one_is_missing, 0x3f80_0000) == (0x4201_0000, :exact)

  // With no other spelling, it takes the nearest number, which is the one just under 1.
  one_is_blank =
    with_last(Description { ..vax_f, reserved: [] }, :named("blank"), :word(0x4080_0000))
  expect convert(ieee_single, one_is_blank, 0x3f80_0000) == (0x407f_ffff, :rounded)
}

test "a number in a reserved gap is rounded to the gap's edge" {
  // The numbers jump from 1.9990234375, which is 0x3fff, to 8, which is 0x4800.
  gapped = with_last(ieee_half, missing, :fields(Fields { exponent: :between(16, 17) }))
  expect convert_double(gapped, 3.0) == (0x3fff, :rounded)
  expect convert_double(gapped, 4.99951171875) == (0x4800, :rounded)
  expect convert_double(gapped, 7.5) == (0x4800, :rounded)
  expect convert_double(gapped, 7.5, toward_zero) == (0x3fff, :rounded)
}

test "naming a word leaves its value's other spellings as numbers" {
  flagged = with_last(ibm_single, missing, :word(0xc427_0f00))
  expect F32(-9999).bits() == 0xc61c_3c00
  expect convert(flagged, ieee_single, 0xc502_70f0) == (0xc61c_3c00, :exact)
  expect convert(ieee_single, flagged, 0xc61c_3c00) == (0xc502_70f0, :exact)
}

test "a word or a stand-in that's too wide is refused" {
  expect convert(ieee_half, ieee_single, 0x1_0000) fails WordTooWide { word: 0x1_0000 }
  expect convert(ieee_single, ieee_half, 0, Options { stand_in: 0x1_0000 }) fails WordTooWide {
    word: 0x1_0000,
  }
}

test "singles and doubles convert as the processor converts them" (seed: u64) {
  var rng = random.new(seed)
  narrow = Converter(Layout(ieee_double), Layout(ieee_single))
  widen = Converter(Layout(ieee_single), Layout(ieee_double))
  for _ in 0..300 {
    exponent =
      1023 + invent.pick(edit rng, [-151, -150, -149, -127, -126, 127, 128, rng.between(-160, 130)])
    double = (invent.word(edit rng, ieee_double) & 0x800f_ffff_ffff_ffff) | (u64(exponent) << 52)
    single = F32(F64.from_bits(double))
    expect narrow.convert_word(double).word == single.bits()
    expect widen.convert_word(single.bits()).word == F64(single).bits()
  }
}
