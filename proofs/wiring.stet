part of wiring

// A value that's shifted into its field is found there, and nowhere else.
proof fn placed_in_field(value: u64, at: Shift, width: Shift) {
  require value <= low_bits(width), at + width <= 64
  claim value <<% at == value << at
  claim field_of(value <<% at, at, width) == value
  claim (value <<% at).bit_width() <= at + width
}

proof fn misses_other_field(
  value: u64,
  at: Shift,
  width: Shift,
  other_at: Shift,
  other_width: Shift,
) {
  require value <= low_bits(width), at + width <= 64
  require at + width <= other_at or other_at + other_width <= at
  claim field_of(value <<% at, other_at, other_width) == 0
}

proof fn bit_is_outside(bit: Shift, at: Shift, width: Shift) {
  require not at <= bit < at + width
  claim field_of(u64(1) << bit, at, width) == 0
}

proof fn misses_sign(value: u64, at: Shift, width: Shift, sign_bit: u64) {
  require value <= low_bits(width), field_of(sign_bit, at, width) == 0
  claim ((value <<% at) & sign_bit) == 0
}

internal proof fn field_of_union(a: u64, b: u64, c: u64, at: Shift, width: Shift) {
  claim field_of(a | b | c, at, width)
    == (field_of(a, at, width) | field_of(b, at, width) | field_of(c, at, width))
}

proof fn sign_of_union(sign: u64, b: u64, c: u64, sign_bit: u64) {
  require sign == 0 or sign == sign_bit, (b & sign_bit) == 0, (c & sign_bit) == 0
  claim ((sign | b | c) & sign_bit) == sign
}

internal proof fn wraps_to_zero(n: Int, width: Shift) {
  spec mask = Int(low_bits(width))

  require 0 <= n <= mask + 1, width <= max_exponent_width

  claim n & mask == if n > mask { 0 } else { n }
}

internal proof fn width_of_union(a: u64, b: u64, c: u64) {
  claim (a | b | c).bit_width() == max(a.bit_width(), max(b.bit_width(), c.bit_width()))
}

// Each field of a word that's put together from three holds what was put there.
internal proof fn fields_read_back(wiring: Wiring, sign: u64, code: u64, fraction: u64) {
  require sign == 0 or sign == wiring.sign_bit
  require code <= low_bits(wiring.exponent_width), fraction <= low_bits(wiring.fraction_width)

  spec high = code <<% wiring.exponent_at
  spec low = fraction <<% wiring.fraction_at
  claim high == code << wiring.exponent_at and low == fraction << wiring.fraction_at
  claim (sign | high | low).bit_width() <= wiring.width
  claim ((sign | high | low) & wiring.sign_bit) == sign
  claim field_of(sign | high | low, wiring.exponent_at, wiring.exponent_width) == code
  claim field_of(sign | high | low, wiring.fraction_at, wiring.fraction_width) == fraction

  Wiring { sign_bit, exponent_at, exponent_width, fraction_at, fraction_width, .. } = wiring
  placed_in_field(code, exponent_at, exponent_width)
  placed_in_field(fraction, fraction_at, fraction_width)
  misses_other_field(code, exponent_at, exponent_width, fraction_at, fraction_width)
  misses_other_field(fraction, fraction_at, fraction_width, exponent_at, exponent_width)
  misses_sign(code, exponent_at, exponent_width, sign_bit)
  misses_sign(fraction, fraction_at, fraction_width, sign_bit)
  field_of_union(sign, high, low, exponent_at, exponent_width)
  field_of_union(sign, high, low, fraction_at, fraction_width)
  sign_of_union(sign, high, low, sign_bit)
  width_of_union(sign, high, low)
}

// Going by way of the top of a word is one shift, by the difference of the widths.
proof fn lines_up(bits: u64, from: Shift, to: Shift) {
  spec moved = (bits <<% (64 - from)) >> (64 - to)

  require from >= 1, to >= 1, bits <= u64(1) << from

  claim if bits == u64(1) << from { moved == 0 }
  claim if bits < u64(1) << from and to >= from { moved == bits << (to - from) }
  claim if bits < u64(1) << from and to < from { moved == bits >> (from - to) }
}

internal proof fn payload_is_carried(from: Wiring, given: Parts, to: Wiring, nan: Parts) {
  require from.spells(given)
  claim to.with_payload(nan, from.payload_of(given)).fraction
    == carried(from, given.fraction, to, nan.negative)

  lines_up(u64(given.fraction), from.fraction_width, to.fraction_width)
}

internal proof fn widening_loses_nothing(from: Wiring, fraction: Int, to: Wiring, negative: Bool) {
  spec widened = carried(from, fraction, to, negative)

  require 1 <= fraction <= from.fraction_mask(), to.fraction_width >= from.fraction_width

  claim 1 <= widened <= to.fraction_mask()
  claim widened >> (to.fraction_width - from.fraction_width) == fraction
}
