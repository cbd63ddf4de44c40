part of magnitude

// The same as `Magnitude.of`, for a proof that needs to name a number.
internal spec fn product(significand: Int, unit: Int) -> Magnitude {
  opaque

  require 1 <= significand <= u64.max_value(), -(1 << 62) <= unit <= 1 << 62
  claim result.is_product(significand, unit)

  spare = u64(significand).leading_zeros()
  Magnitude { exponent: unit + 63 - spare, bits: u64(significand) <<% spare }
}

// Raising a significand or its unit never makes the number smaller.
internal proof fn products_in_order(x: Magnitude, s: Int, u: Int, y: Magnitude, t: Int, v: Int) {
  require x.is_product(s, u), y.is_product(t, v), s <= t, u <= v
  claim x <= y and (x == y) == (s == t and u == v)

  product_has_width(x, s, u)
  product_has_width(y, t, v)
}

// A product's exponent follows from how many bits its significand has.
internal proof fn product_has_width(x: Magnitude, s: Int, u: Int) {
  require x.is_product(s, u)
  claim 1 <= s <= u64.max_value() and u64(s).bit_width() == x.exponent - u + 1
  claim x.floor(u) == s
}

// Comparing x with a multiple of 2^u is comparing their quotients.
internal proof fn compare_by_quotient(x: Magnitude, y: Magnitude, s: Int, u: Int) {
  require y.is_product(s, u), x.exponent - u <= 63
  claim (y <= x) == (s <= x.floor(u))
  claim (y >= x) == (s >= x.ceiling(u))
}

internal proof fn floors_in_order(x: Magnitude, y: Magnitude, u: Int) {
  require x <= y, y.exponent - u <= 63
  claim x.floor(u) <= y.floor(u)
}

// A multiple of 2^v is a multiple of any lower power, if the quotient still fits.
internal proof fn on_finer_grid(y: Magnitude, s: Int, v: Int, u: Int) {
  require y.is_product(s, v), u <= v, y.exponent - u <= 63
  claim y.is_product(y.floor(u), u) and y.floor(u) >= s

  product_has_width(y, s, v)
}

// No coarser grid has a point that's nearer below x than this one's floor.
internal proof fn floor_is_nearest(x: Magnitude, u: Int, y: Magnitude, s: Int, v: Int) {
  require y.is_product(s, v), u <= v, x.exponent - u <= 63, y <= x
  claim s <= x.floor(u)
  claim every low: Magnitude {
    if low.is_product(x.floor(u), u) { y <= low }
  }

  on_finer_grid(y, s, v, u)
  compare_by_quotient(x, y, y.floor(u), u)
  prove every low: Magnitude {
    if low.is_product(x.floor(u), u) { y <= low }
  }
}

// Nor has it one that's nearer above x than this one's ceiling.
internal proof fn ceiling_is_nearest(
  x: Magnitude,
  u: Int,
  y: Magnitude,
  s: Int,
  v: Int,
  high: Magnitude,
  t: Int,
) {
  require y.is_product(s, v), u <= v, x.exponent - u <= 63, y >= x
  require high.is_product(t, u), t <= max(x.ceiling(u), s)
  claim high <= y

  if y.exponent - u <= 63 {
    on_finer_grid(y, s, v, u)
    compare_by_quotient(x, y, y.floor(u), u)
    products_in_order(high, t, u, y, y.floor(u), u)
  }
}

// If doubling y so many times takes it to x or beyond, its significand is enough for x's quotient.
internal proof fn reaches_after(x: Magnitude, y: Magnitude, s: Int, u: Int, doublings: Int) {
  require y.is_product(s, u), doublings >= x.exponent - y.exponent + Int(x.bits > y.bits)
  claim x.exponent - (u + doublings) <= 63 and x.ceiling(u + doublings) <= s
}

// Counting y's doublings compares its significand with x's quotient.
internal proof fn compare_by_doublings(x: Magnitude, y: Magnitude, s: Int, u: Int, doublings: Int) {
  spec binades = x.exponent - y.exponent

  require y.is_product(s, u), x.exponent - (u + doublings) <= 63

  claim (doublings <= binades - Int(y.bits > x.bits)) == (s <= x.floor(u + doublings))
  claim (doublings >= binades + Int(y.bits < x.bits)) == (s >= x.ceiling(u + doublings))
}

proof fn scaled_in_order(x: Magnitude, y: Magnitude, finest: Int) {
  require x <= y, finest <= x.exponent
  claim scaled(x, finest) <= scaled(y, finest)

  if x.exponent < y.exponent { prove x.bits <= y.bits * (1 << (y.exponent - x.exponent)) }
}

proof fn rescaled(x: Magnitude, coarse: Int, fine: Int) {
  require fine <= coarse <= x.exponent
  claim scaled(x, fine) == scaled(x, coarse) * (1 << (coarse - fine))
}

// Distances compare alike in any unit that's fine enough.
proof fn as_near_in_any_unit(x: Magnitude, y: Magnitude, z: Magnitude, fine: Int) {
  spec coarse = min(x.exponent, min(y.exponent, z.exponent))

  require fine <= coarse

  claim x.is_as_near(y, z) == is_as_near_in(fine, x, y, z)

  rescaled(y, coarse, fine)
  rescaled(z, coarse, fine)
  scaling_keeps_distances(
    scaled(x, coarse),
    scaled(y, coarse),
    scaled(z, coarse),
    1 << (coarse - fine),
  )
}

proof fn scaling_keeps_distances(x: Int, y: Int, z: Int, factor: Int) {
  require factor >= 1
  claim ((x - y).abs() <= (x - z).abs())
    == ((x * factor - y * factor).abs() <= (x * factor - z * factor).abs())
}

// The nearer of two numbers on each side of x is as near as any that isn't between them.
internal proof fn nearer_is_nearest(
  x: Magnitude,
  low: Magnitude,
  high: Magnitude,
  y: Magnitude,
  z: Magnitude,
) {
  require low <= x <= high, z <= low or z >= high
  require y == low and x.is_as_near(low, high) or y == high and x.is_as_near(high, low)
  claim x.is_as_near(y, z)

  finest = min(low.exponent, z.exponent)
  as_near_in_any_unit(x, high, low, finest)
  as_near_in_any_unit(x, y, z, finest)
  scaled_in_order(low, x, finest)
  scaled_in_order(x, high, finest)
  if z <= low { scaled_in_order(z, low, finest) } else { scaled_in_order(high, z, finest) }
}

// How a significand compares with a power of two shows in the product's exponent.
internal proof fn product_in_binade(x: Magnitude, s: Int, u: Int, power: Int) {
  require x.is_product(s, u), 0 <= power <= 64
  claim (s < 1 << power) == (x.exponent < u + power)
  claim (s == 1 << power) == (x.exponent == u + power and x.bits == 1 << 63)

  product_has_width(x, s, u)
  unfold x.is_product(s, u)
}

internal proof fn same_power_of_two(x: Magnitude, high: Int, u: Int, low: Int, v: Int) {
  require 0 <= low <= high <= 64, u + high == v + low
  claim if x.is_product(1 << high, u) { x.is_product(1 << low, v) }
  claim if x.is_product(1 << low, v) and high < 64 { x.is_product(1 << high, u) }
}

internal proof fn quotients_fit(x: Magnitude, u: Int, is_nearest: Bool) {
  require u <= x.exponent <= u + 63
  claim 1 <= x.floor(u) <= x.rounded(u, is_nearest) <= x.ceiling(u) <= u64.max_value()
  claim x.floor(u) < 2 << (x.exponent - u) and x.floor(u) >= 1 << (x.exponent - u)
}

// Rounding leaves a number in its binade, or takes it to the start of the next.
internal proof fn rounded_stays_near(x: Magnitude, u: Int, is_nearest: Bool, y: Magnitude) {
  require u <= x.exponent <= u + 63, y.is_product(x.rounded(u, is_nearest), u)
  claim y.exponent == x.exponent or y.exponent == x.exponent + 1 and y.bits == 1 << 63

  quotients_fit(x, u, is_nearest)
  product_in_binade(y, x.rounded(u, is_nearest), u, x.exponent - u)
  product_in_binade(y, x.rounded(u, is_nearest), u, x.exponent - u + 1)
}

// A number that's off the grid is rounded to the point that it should be, of the two beside it.
internal proof fn rounded_is_nearer(
  x: Magnitude,
  u: Int,
  is_nearest: Bool,
  low: Magnitude,
  high: Magnitude,
  y: Magnitude,
) {
  require u <= x.exponent <= u + 63, not x.is_product(x.floor(u), u)
  require low.is_product(x.floor(u), u),
    high.is_product(x.ceiling(u), u),
    y.is_product(x.rounded(u, is_nearest), u)
  claim low < x < high and low.exponent == x.exponent
  claim if is_nearest {
    y == low and x.is_as_near(low, high) or y == high and x.is_as_near(high, low)
  } else {
    y == low
  }

  (floor, shift) = (x.floor(u), 63 - (x.exponent - u))
  quotients_fit(x, u, is_nearest)
  compare_by_quotient(x, low, floor, u)
  compare_by_quotient(x, high, floor + 1, u)
  product_in_binade(low, floor, u, x.exponent - u)
  product_in_binade(high, floor + 1, u, x.exponent - u + 1)
  products_in_order(low, floor, u, y, x.rounded(u, is_nearest), u)
  products_in_order(y, x.rounded(u, is_nearest), u, high, floor + 1, u)
  prove scaled(low, x.exponent) == floor << shift by { unfold low.is_product(floor, u) }
  prove scaled(high, x.exponent) == (floor << shift) + (1 << shift) by {
    unfold high.is_product(floor + 1, u)
  }

  prove shift > 0
}
