// Positive numbers of up to 64 significant bits, held exactly and apart from any layout.

part proofs/magnitude

// This is bits × 2^(exponent - 63). The top bit is always set, so the exponent is the number's
// binade, each number has one form, and comparing the fields in order compares the numbers.
pub data Magnitude { exponent: Int, bits: u64 } where bits >= 1 << 63

pub Magnitude is Ordered

// Whether this number is significand × 2^unit.
internal spec fn Magnitude.is_product(self, significand: Int, unit: Int) -> Bool {
  opaque
  unit <= @exponent <= unit + 63 and @bits == significand << (63 - (@exponent - unit))
}

// The number divided by 2^unit and rounded down, if that fits in 64 bits.
internal spec fn Magnitude.floor(self, unit: Int) -> Int {
  opaque
  if @exponent < unit { 0 } else { @bits >> max(63 - (@exponent - unit), 0) }
}

internal spec fn Magnitude.ceiling(self, unit: Int) -> Int {
  @floor(unit) + Int(not @is_product(@floor(unit), unit))
}

// The same quotient, rounded toward zero, or else to nearest with ties to even.
internal spec fn Magnitude.rounded(self, unit: Int, is_nearest: Bool) -> Int {
  opaque
  shift = max(63 - (@exponent - unit), 0)
  twice_remainder = 2 * (@bits - (@floor(unit) << shift))
  is_over = twice_remainder + @floor(unit) % 2 > 1 << shift
  @floor(unit) + Int(is_nearest and twice_remainder != 0 and is_over)
}

// Returns significand × 2^unit.
internal fn Magnitude.of(significand: u64, unit: Int) -> Magnitude {
  require significand > 0

  // No bit is lost.
  claim result.is_product(significand, unit)

  spare = significand.leading_zeros()
  Magnitude { exponent: unit + 63 - spare, bits: significand << spare }
}

// These two return the fewest doublings of this number that reach x, and the most that don't pass
// it. A doubling raises the binade by one and leaves the bits alone. So the difference of the
// binades takes it to x's, and there the bits say whether that's one too few or one too many.
internal fn Magnitude.doublings_to_reach(self, x: Magnitude) -> Int {
  x.exponent - @exponent + Int(@bits < x.bits)
}

internal fn Magnitude.doublings_within(self, x: Magnitude) -> Int {
  x.exponent - @exponent - Int(@bits > x.bits)
}

// What a right shift leaves of a number. `half` is the first bit that was shifted out, and `sticky`
// says whether any of the later ones was set.
internal data Cut { kept: u64, half: Bool, sticky: Bool }

internal fn Cut.is_exact(self) -> Bool { not @half and not @sticky }
internal fn Cut.ceiling(self) -> u64 { @kept + u64(not @is_exact()) }

// Whether rounding to nearest, with ties to even, adds 1 to what's kept.
internal fn Cut.rounds_up(self) -> Bool { @half and (@sticky or (@kept & 1) == 1) }

// Divides by 2^unit. The quotient has to fit in 64 bits.
internal fn Magnitude.cut(self, unit: Int) -> Cut {
  require @exponent - unit <= 63

  // The shifts give the true quotient, and the two flags say just where the remainder lies.
  spec divisor = 1 << (63 - (@exponent - unit))
  spec twice_remainder = 2 * (@bits % divisor)
  claim result.kept == @bits / divisor
  claim result.half == (twice_remainder >= divisor)
  claim result.sticky == (twice_remainder != 0 and twice_remainder != divisor)
  claim result.kept == @floor(unit) and result.is_exact() == @is_product(result.kept, unit)

  shift = 63 - (@exponent - unit)
  if shift == 0 { return Cut { kept: @bits, half: false, sticky: false } }
  if shift > 64 {
    proof shift_of_sum(65, shift - 65)
    return Cut { kept: 0, half: false, sticky: true }
  }

  halves = @bits >> (shift - 1)
  Cut { kept: halves >> 1, half: (halves & 1) == 1, sticky: halves << (shift - 1) != @bits }
}

// Whether rounding to nearest picks the neighbor above. If there's none below, that one is zero.
//
// Reserved patterns can leave neighbors any distance apart, so this can't just read a `half` bit. A
// tie goes to the neighbor that's a multiple of the higher power of two, which on an even grid is
// the one with the even significand, and failing that to the lower one.
internal fn Magnitude.is_nearer_above(self, below: Magnitude?, above: Magnitude) -> Bool {
  require self < above
  require if below is some(low) { low < self }

  // The neighbor that's picked is never the farther one.
  spec finest = (below?.exponent else @exponent)
  spec down = scaled(self, finest) - (if below is some(low) { scaled(low, finest) } else { 0 })
  spec up = scaled(above, finest) - scaled(self, finest)
  claim if result { up <= down } else { down <= up }
  claim if below is none { result == @is_over_half_of(above) }
  claim if below is some(low) {
    if result { @is_as_near(above, low) } else { @is_as_near(low, above) }
  } by {
    if below is some(low) { scaled_in_order(low, self, finest) }
  }

  if above.exponent > @exponent + 1 {
    proof shift_of_sum(@exponent - finest, above.exponent - @exponent)
    proof shift_of_sum(2, above.exponent - @exponent - 2)

    // It's at least twice this number, and so no nearer than zero is.
    prove scaled(above, finest) >= 2 * scaled(self, finest)
    return false
  }

  // In units of this number's last bit, `below` would be at `mirror` if this were halfway.
  mirror = 2 * i128(@bits) - (i128(above.bits) << (above.exponent - @exponent))
  low = below else return mirror > 0
  cut = low.cut(@exponent - 63)

  // So comparing `below` with `mirror` compares the two distances.
  proof shift_of_sum(@exponent - finest, above.exponent - @exponent)
  prove down - up == mirror * (1 << (@exponent - finest)) - low.bits
  if mirror != cut.kept { return mirror > cut.kept }
  cut.is_exact() and above.lowest_bit() > low.lowest_bit()
}

// Whether twice this number is more than y.
internal spec fn Magnitude.is_over_half_of(self, y: Magnitude) -> Bool {
  @exponent + 1 > y.exponent or @exponent + 1 == y.exponent and @bits > y.bits
}

// Whether y is at least as near to this number as z is.
internal spec fn Magnitude.is_as_near(self, y: Magnitude, z: Magnitude) -> Bool {
  opaque
  is_as_near_in(min(@exponent, min(y.exponent, z.exponent)), self, y, z)
}

spec fn is_as_near_in(finest: Int, x: Magnitude, y: Magnitude, z: Magnitude) -> Bool {
  (scaled(x, finest) - scaled(y, finest)).abs() <= (scaled(x, finest) - scaled(z, finest)).abs()
}

// The number's exact value, in units of the last bit of a number whose exponent is `finest`.
spec fn scaled(x: Magnitude, finest: Int) -> Int { x.bits * (1 << max(x.exponent - finest, 0)) }

// The exponent of the lowest bit that's set.
fn Magnitude.lowest_bit(self) -> Int { @exponent - 63 + @bits.trailing_zeros() }

// Prints as a hexadecimal float, such as 0x1.8p+3 for 12.
pub Magnitude is Shown {
  fn text(self) -> Text {
    digits = (@bits <<% 1).hex(16)
    fraction = if (@bits <<% 1) == 0 {
      ""
    } else {
      ".{digits[..16 - (@bits <<% 1).trailing_zeros() / 4]}"
    }

    "0x1{fraction}p{if @exponent < 0 { "" } else { "+" }}{@exponent}"
  }
}
