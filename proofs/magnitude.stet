part of magnitude

// Raising a significand or its unit never makes the number smaller.
internal proof fn products_in_order(x: Magnitude, s: Int, u: Int, y: Magnitude, t: Int, v: Int) {
  require x.is_product(s, u), y.is_product(t, v), s <= t, u <= v
  claim x <= y and (x == y) == (s == t and u == v)

  product_has_width(x, s, u)
  product_has_width(y, t, v)
}

// A product's exponent follows from how many bits its significand has.
internal proof fn product_has_width(x: Magnitude, s: Int, u: Int) {
  require x.is_product(s, u)
  claim 1 <= s <= u64.max_value() and u64(s).bit_width() == x.exponent - u + 1
  claim x.floor(u) == s
}

// Comparing x with a multiple of 2^u is comparing their quotients.
internal proof fn compare_by_quotient(x: Magnitude, y: Magnitude, s: Int, u: Int) {
  require y.is_product(s, u), x.exponent - u <= 63
  claim (y <= x) == (s <= x.floor(u))
  claim (y >= x) == (s >= x.ceiling(u))

  product_has_width(y, s, u)
  cases x.exponent == y.exponent, x.exponent < y.exponent, x.exponent < u
}

internal proof fn floors_in_order(x: Magnitude, y: Magnitude, u: Int) {
  require x <= y, y.exponent - u <= 63
  claim x.floor(u) <= y.floor(u)

  unfold x.floor(u)
  unfold y.floor(u)
}

// A multiple of 2^v is a multiple of any lower power, if the quotient still fits.
internal proof fn on_finer_grid(y: Magnitude, s: Int, v: Int, u: Int) {
  require y.is_product(s, v), u <= v, y.exponent - u <= 63
  claim y.is_product(y.floor(u), u) and y.floor(u) >= s

  product_has_width(y, s, v)
}

// No coarser grid has a point that's nearer below x than this one's floor.
internal proof fn floor_is_nearest(x: Magnitude, u: Int, y: Magnitude, s: Int, v: Int) {
  require y.is_product(s, v), u <= v, x.exponent - u <= 63, y <= x
  claim s <= x.floor(u)
  claim every low: Magnitude {
    if low.is_product(x.floor(u), u) { y <= low }
  }

  on_finer_grid(y, s, v, u)
  compare_by_quotient(x, y, y.floor(u), u)
  prove every low: Magnitude {
    if low.is_product(x.floor(u), u) { y <= low }
  } by {
    products_in_order(y, y.floor(u), u, low, x.floor(u), u)
  }
}

// Nor has it one that's nearer above x than this one's ceiling.
internal proof fn ceiling_is_nearest(
  x: Magnitude,
  u: Int,
  y: Magnitude,
  s: Int,
  v: Int,
  high: Magnitude,
  t: Int,
) {
  require y.is_product(s, v), u <= v, x.exponent - u <= 63, y >= x
  require high.is_product(t, u), t <= max(x.ceiling(u), s)
  claim high <= y

  if y.exponent - u <= 63 {
    on_finer_grid(y, s, v, u)
    compare_by_quotient(x, y, y.floor(u), u)
    products_in_order(high, t, u, y, y.floor(u), u)
  }
}

// Changing the unit only changes the exponent.
internal proof fn moves_with_unit(x: Magnitude, y: Magnitude, s: Int, u: Int, v: Int) {
  require x.is_product(s, u), y.is_product(s, v)
  claim y.bits == x.bits and y.exponent - x.exponent == v - u

  product_has_width(x, s, u)
  product_has_width(y, s, v)
}

// If doubling y so many times takes it to x or beyond, its significand is enough for x's quotient.
internal proof fn reaches_after(x: Magnitude, y: Magnitude, s: Int, u: Int, doublings: Int) {
  require y.is_product(s, u), doublings >= x.exponent - y.exponent + Int(x.bits > y.bits)
  claim x.exponent - (u + doublings) <= 63 and x.ceiling(u + doublings) <= s

  product_has_width(y, s, u)
  cases x.exponent == y.exponent + doublings, x.exponent < u + doublings
}

proof fn scaled_in_order(x: Magnitude, y: Magnitude, finest: Int) {
  require x <= y, finest <= x.exponent
  claim scaled(x, finest) <= scaled(y, finest)

  if x.exponent < y.exponent {
    shift_of_sum(x.exponent - finest, y.exponent - x.exponent)
    shift_of_sum(1, y.exponent - x.exponent - 1)
    prove x.bits <= y.bits * (1 << (y.exponent - x.exponent))
  }
}

proof fn rescaled(x: Magnitude, coarse: Int, fine: Int) {
  require fine <= coarse <= x.exponent
  claim scaled(x, fine) == scaled(x, coarse) * (1 << (coarse - fine))

  shift_of_sum(x.exponent - coarse, coarse - fine)
}

// Distances compare alike in any unit that's fine enough.
proof fn as_near_in_any_unit(x: Magnitude, y: Magnitude, z: Magnitude, fine: Int) {
  spec coarse = min(x.exponent, min(y.exponent, z.exponent))

  require fine <= coarse

  claim x.is_as_near(y, z) == is_as_near_in(fine, x, y, z)

  unfold x.is_as_near(y, z)
  rescaled(x, coarse, fine)
  rescaled(y, coarse, fine)
  rescaled(z, coarse, fine)
  scaling_keeps_distances(
    scaled(x, coarse),
    scaled(y, coarse),
    scaled(z, coarse),
    1 << (coarse - fine),
  )
}

proof fn scaling_keeps_distances(x: Int, y: Int, z: Int, factor: Int) {
  require factor >= 1
  claim ((x - y).abs() <= (x - z).abs())
    == ((x * factor - y * factor).abs() <= (x * factor - z * factor).abs())
}

// The nearer of two numbers on each side of x is as near as any that isn't between them.
internal proof fn nearer_is_nearest(
  x: Magnitude,
  low: Magnitude,
  high: Magnitude,
  y: Magnitude,
  z: Magnitude,
) {
  require low <= x <= high, z <= low or z >= high
  require y == low and x.is_as_near(low, high) or y == high and x.is_as_near(high, low)
  claim x.is_as_near(y, z)

  finest = min(low.exponent, z.exponent)
  as_near_in_any_unit(x, low, high, finest)
  as_near_in_any_unit(x, high, low, finest)
  as_near_in_any_unit(x, y, z, finest)
  scaled_in_order(low, x, finest)
  scaled_in_order(x, high, finest)
  if z <= low { scaled_in_order(z, low, finest) } else { scaled_in_order(high, z, finest) }
}
