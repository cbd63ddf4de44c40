// Descriptions of some real layouts, to convert to or to start a description from.

pub module

import ./refloat { Description, Fields, Reserved }

// These four are little-endian.
pub const ieee_half: Description = ieee(5, 10)
pub const bfloat16: Description = ieee(8, 7)
pub const ieee_single: Description = ieee(8, 23)
pub const ieee_double: Description = ieee(11, 52)

// The IBM System/360's, in base 16.
pub const ibm_single: Description = Description {
  fields: [:sign, :exponent(7), :fraction(24)],
  base: 16,
  bias: 64,
}

pub const ibm_double: Description = Description {
  ..ibm_single,
  fields: [:sign, :exponent(7), :fraction(56)],
}

pub const vax_f: Description = vax(23)
pub const vax_d: Description = vax(55)

pub const pdp10_single: Description = Description {
  fields: [:sign, :exponent(8), :fraction(27)],
  bias: 128,
  negatives: :twos_complement,
}

pub const univac_1100_single: Description = Description {
  ..pdp10_single,
  negatives: :ones_complement,
}

pub const mil_1750a_single: Description = Description {
  fields: [:sign, :fraction(23), :exponent_sign(:twos_complement), :exponent(7)],
  bias: 0,
  negatives: :twos_complement_fraction,
}

pub const mil_1750a_extended: Description = Description {
  ..mil_1750a_single,
  fields: [:sign, :fraction(23), :exponent_sign(:twos_complement), :exponent(7), :fraction(16)],
}

pub const hp_2100: Description = Description {
  ..mil_1750a_single,
  fields: [:sign, :fraction(23), :exponent(7), :exponent_sign(:twos_complement)],
}

pub const burroughs_b5500: Description = Description {
  fields: [:unused(1), :sign, :exponent_sign(:sign_magnitude), :exponent(6), :fraction(39)],
  base: 8,
  bias: 0,
  whole_bits: 39,
}

pub const cdc_6600: Description = Description {
  fields: [:sign, :exponent_sign(:inverted_ones_complement), :exponent(10), :fraction(48)],
  bias: 0,
  whole_bits: 48,
  negatives: :ones_complement,
  reserved: [
    Reserved { meaning: :infinity, pattern: :fields(Fields { exponent: :only(0o3777) }) },
    // This is the code for -0.
    Reserved { meaning: :not_a_number, pattern: :fields(Fields { exponent: :only(0o1777) }) },
  ],
}

fn ieee(exponent_width: Int, fraction_width: Int) -> Description {
  top = Fields { exponent: :only((1 << exponent_width) - 1) }
  quiet_bit = 1 << (fraction_width - 1)
  Description {
    fields: [:sign, :exponent(exponent_width), :fraction(fraction_width)],
    bias: (1 << (exponent_width - 1)) - 1,
    whole_bits: 1,
    leading_bit: :hidden_with_subnormals,
    reserved: [
      Reserved { meaning: :infinity, pattern: :fields(Fields { ..top, fraction: :only(0) }) },
      // The quiet NaN comes before the others, so that it's the one that is written.
      Reserved {
        meaning: :not_a_number,
        pattern: :fields(Fields { ..top, fraction: :only(quiet_bit) }),
      },
      Reserved { meaning: :not_a_number, pattern: :fields(top) },
    ],
    order: :little_endian,
  }
}

fn vax(fraction_width: Int) -> Description {
  reserved_operand = Fields { sign: :negative, exponent: :only(0) }
  Description {
    fields: [:sign, :exponent(8), :fraction(fraction_width)],
    bias: 128,
    leading_bit: :hidden_with_zero_exponent,
    reserved: [Reserved { meaning: :not_a_number, pattern: :fields(reserved_operand) }],
    order: :pdp_endian,
  }
}
