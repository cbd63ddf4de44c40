// Puts an exponent's codes in order of value, so that the rest of the package can count them up
// from the most negative exponent, whatever kind of sign they have.
//
// The package sees an exponent in four ways, and names each value for the one that it is:
//
//   code    its bits, with any sign on top, read as unsigned
//   rank    its code's position in order of value, which with no sign is the code itself. A -0 is
//           only another spelling of +0, and is ranked last, out of the way of the others.
//   level   how far its value is above the most negative one's. That's its rank, unless it's -0.
//   binade  the power of two of a number's top bit, in any layout. A Magnitude's `exponent` is this.

import ./description { NegativeExponents, max_exponent_width }

internal type Coding {
  // How many exponents aren't negative. If there's a sign, that's also what its bit adds to a code.
  internal readonly count: Int,
  // The rank of +0, which is how many exponents are below it.
  internal readonly zero: Int,
  // Whether a clear sign bit means negative.
  is_inverted: Bool,
  // Whether a negative exponent goes down as its other bits go up.
  is_magnitude: Bool,
}
  claim 1 <= @count <= 1 << max_exponent_width
  claim @zero == @count - 1 and @zero > 0
    or (@zero == 0 or @zero == @count) and not @is_inverted and not @is_magnitude

// How many codes there are, and so how many ranks.
internal spec fn Coding.size(self) -> Int {
  if @is_signed() { 2 * @count } else { @count }
}

// The exponent that a code stands for, as description.stet gives it.
spec fn exponent_for(code: Int, width: Int, negatives: NegativeExponents?) -> Int {
  way = negatives else return code
  power = 1 << max(width - 1, 0)
  is_set = code >= power
  m = if is_set { code - power } else { code }
  match way {
    :sign_magnitude => if is_set { -m } else { m }
    :twos_complement => if is_set { m - power } else { m }
    :ones_complement => if is_set { m - (power - 1) } else { m }
    :inverted_ones_complement => if is_set { m } else { m - (power - 1) }
  }
}

// The width includes any sign.
internal fn Coding.new(width: Int, negatives: NegativeExponents?) -> Coding {
  require 1 + Int(negatives is not none) <= width <= max_exponent_width
  claim result.size() == 1 << width

  // Each code is ranked by the exponent that it stands for.
  claim every code in 0..1 << width {
    result.level(result.rank_of(code)) - result.zero == exponent_for(code, width, negatives)
  }

  way = negatives
    else return Coding { count: 1 << width, zero: 0, is_inverted: false, is_magnitude: false }
  count = 1 << (width - 1)
  Coding {
    count,
    zero: if way is :twos_complement { count } else { count - 1 },
    is_inverted: way is :inverted_ones_complement,
    is_magnitude: way is :sign_magnitude,
  }
}

internal fn Coding.is_signed(self) -> Bool { @zero != 0 }

// The rank of -0. If there's no such code, this is past the last rank.
internal fn Coding.minus_zero(self) -> Int { @zero + @count }

internal inline fn Coding.level(self, rank: Int) -> Int {
  if rank == @minus_zero() { @zero } else { rank }
}

// These two run in lanes too, where they may be given rubbish, so their arithmetic wraps.
internal inline fn Coding.rank_of(self, code: Int) -> Int {
  is_set = code >= @count
  bits = if is_set { code -% @count } else { code }
  negative = if @is_magnitude { @zero -% bits } else { bits }
  if is_set == @is_inverted {
    @zero +% bits
  } else if negative == @zero {
    @minus_zero()
  } else {
    negative
  }
}

internal inline fn Coding.code_of(self, rank: Int) -> Int {
  is_negative = (rank < @zero) | (rank == @minus_zero())
  negative = if @is_magnitude { @zero -% @level(rank) } else { @level(rank) }
  bits = if is_negative { negative } else { rank -% @zero }
  if is_negative == @is_inverted { bits } else { bits +% @count }
}
