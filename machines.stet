// Descriptions of some real layouts, to convert to or to start a description from.

pub module

import ./refloat { Description, Fields, Reserved }

// These four are little-endian.
pub const ieee_half: Description = ieee(5, 10)
pub const bfloat16: Description = ieee(8, 7)
pub const ieee_single: Description = ieee(8, 23)
pub const ieee_double: Description = ieee(11, 52)

// The IBM System/360's, in base 16.
pub const ibm_single: Description = Description {
  fields: [:sign, :exponent(7), :fraction(24)],
  base: 16,
  bias: 64,
}

pub const ibm_double: Description = Description {
  ..ibm_single,
  fields: [:sign, :exponent(7), :fraction(56)],
}

pub const vax_f: Description = vax(23)
pub const vax_d: Description = vax(55)

pub const pdp10_single: Description = Description {
  fields: [:sign, :exponent(8), :fraction(27)],
  bias: 128,
  negatives: :twos_complement,
}

pub const univac_1100_single: Description = Description {
  ..pdp10_single,
  negatives: :ones_complement,
}

fn ieee(exponent_width: Int, fraction_width: Int) -> Description {
  top = Fields { exponent: :only((1 << exponent_width) - 1) }
  quiet_bit = 1 << (fraction_width - 1)
  Description {
    fields: [:sign, :exponent(exponent_width), :fraction(fraction_width)],
    bias: (1 << (exponent_width - 1)) - 1,
    whole_bits: 1,
    leading_bit: :hidden_with_subnormals,
    reserved: [
      Reserved { meaning: :infinity, pattern: :fields(Fields { ..top, fraction: :only(0) }) },
      // The quiet NaN comes before the others, so that it's the one that is written.
      Reserved {
        meaning: :not_a_number,
        pattern: :fields(Fields { ..top, fraction: :only(quiet_bit) }),
      },
      Reserved { meaning: :not_a_number, pattern: :fields(top) },
    ],
    order: :little_endian,
  }
}

fn vax(fraction_width: Int) -> Description {
  reserved_operand = Fields { sign: :negative, exponent: :only(0) }
  Description {
    fields: [:sign, :exponent(8), :fraction(fraction_width)],
    bias: 128,
    leading_bit: :hidden_with_zero_exponent,
    reserved: [Reserved { meaning: :not_a_number, pattern: :fields(reserved_operand) }],
    order: :pdp_endian,
  }
}
