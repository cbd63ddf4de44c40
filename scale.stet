// How a layout's exponents and fractions turn into numbers.

import ./block { Block }
import ./coding { Coding }
import ./description { BadDescription, Description, LeadingBit, max_exponent_width }
import ./magnitude { Magnitude }
import ./patch { Patch }
import ./wiring { Parts, Wiring }

internal data Scale {
  leading_bit: LeadingBit,
  // The significand's width, with any hidden bit.
  precision: Int,
  digit_bits: Int,
  coding: Coding,
  // At level 0, and apart from subnormals, the significand's last bit is worth 2^unit.
  unit: Int,
}

internal spec fn Scale.suits(self, wiring: Wiring) -> Bool {
  @precision == wiring.fraction_width + Int(@leading_bit is not :stored)
    and @coding == wiring.coding
    and 1 <= @digit_bits <= min(@precision, 62)
    and (@leading_bit is :stored or @digit_bits == 1)
    and -(1 << 55) <= @unit <= 1 << 55
}

// A word that isn't reserved stands for its significand × 2^unit_at(its rank).
internal spec fn Scale.significand(self, parts: Parts) -> Int {
  with_hidden_bit = parts.fraction + (1 << max(@precision - 1, 0))
  match @leading_bit {
    :stored => parts.fraction
    _ if parts.rank != 0 => with_hidden_bit
    :hidden_with_subnormals => parts.fraction
    :hidden_with_zero_exponent => 0
    :hidden_with_zero_word => if parts.fraction == 0 { 0 } else { with_hidden_bit }
  }
}

internal spec fn Scale.unit_at(self, rank: Int) -> Int {
  level = @coding.level(rank)
  counted = if @leading_bit is :hidden_with_subnormals { max(level, 1) } else { level }
  @unit + counted * @digit_bits
}

internal spec fn Scale.agrees_with(self, block: Block, parts: Parts) -> Bool {
  @significand(parts) == parts.fraction + block.hidden
    and @unit_at(parts.rank) == block.exact_unit(parts.rank)
}

internal fn Scale.new(description: Description, wiring: Wiring) -> Scale fails BadDescription {
  claim if succeeds { result.suits(wiring) }

  Description { base, bias, whole_bits, leading_bit, .. } = description
  if base < 2 or not base.is_power_of_two() { fail :base_not_power_of_two }
  if leading_bit is not :stored and base != 2 { fail :hidden_bit_needs_base_two }
  if not -(1 << max_exponent_width) <= bias <= 1 << max_exponent_width { fail :bias_out_of_range }

  digit_bits = base.trailing_zeros()
  precision = wiring.fraction_width + Int(leading_bit is not :stored)
  if precision < digit_bits { fail :fraction_narrower_than_digit }
  if not 0 <= whole_bits <= precision { fail :point_outside_significand }

  unit = whole_bits - precision - (bias + wiring.coding.zero) * digit_bits
  Scale { leading_bit, precision, digit_bits, coding: wiring.coding, unit }
}

// If nothing were reserved and there were no highest exponent, the numbers in x's binade would be
// 2^result apart.
internal fn Scale.unit_for(self, x: Magnitude) -> Int {
  lowest = Int(@leading_bit is :hidden_with_subnormals)
  finest = x.exponent - (@precision - 1)
  @unit + max((finest - @unit).ceil_div(@digit_bits), lowest) * @digit_bits
}

internal fn Scale.block(self, patch: Patch) -> Block {
  // The patch has no zero, and doesn't mix subnormals or -0 with other ranks.
  proved require 1 <= @precision <= 64 and not patch.is_empty() and patch.ranks.first >= 0
  proved require @significand(patch.first()) != 0 and patch.fractions.first >= 0
  proved require if @leading_bit is :hidden_with_subnormals and patch.ranks.first == 0 {
    patch.ranks.last == 0
  }

  proved require patch.keeps_minus_zero_apart(@coding) and patch.ranks.last < @coding.size()

  claim result.patch == patch and result.digit_bits == @digit_bits
  claim every parts: Parts {
    if patch.has(parts) { @agrees_with(result, parts) }
  }

  is_subnormal = @leading_bit is :hidden_with_subnormals and patch.ranks.first == 0
  level = if is_subnormal { 1 } else { @coding.level(patch.ranks.first) }
  hidden = if is_subnormal or @leading_bit is :stored { 0 } else { u64(1) << (@precision - 1) }
  Block { patch, hidden, first_unit: @unit + level * @digit_bits, digit_bits: @digit_bits }
}
