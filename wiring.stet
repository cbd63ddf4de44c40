// Takes a word apart into its fields, and puts it together again. This is where negatives are
// complemented, so the rest of the package only sees a sign and a magnitude.

import ./description { BadDescription, Field, Negatives, max_exponent_width, max_width }

internal type Width = Int where 1 <= it <= max_width
internal type Shift = Int where 0 <= it < max_width

// A word's fields, with any complement undone. A fraction that's in two's complement by itself has
// no negative zero, so there a negative's fraction runs from 1 to one more than the field's mask.
internal data Parts { negative: Bool, exponent: Int, fraction: Int }

internal data Wiring {
  width: Width,
  // This is 0 if the layout has no sign.
  sign_bit: u64,
  exponent_at: Shift,
  exponent_width: Shift,
  fraction_at: Shift,
  fraction_width: Shift,
  negatives: Negatives,
}

internal fn Wiring.new(fields: [Field], negatives: Negatives) -> Wiring fails BadDescription {
  if fields.any(field => field.width() < 1) { fail :empty_field }
  if fields.sum(field => i128(field.width())) > max_width { fail :too_wide }

  signs = fields.count(field => field is :sign)
  exponents = fields.count(field => field is :exponent(_))
  fractions = fields.count(field => field is :fraction(_))
  if signs > 1 or exponents != 1 or fractions != 1 { fail :wrong_fields }
  if signs == 0 and negatives is not :sign_magnitude { fail :complement_needs_sign }

  var at = 0, sign_bit = u64(0)
  var exponent_at = 0, exponent_width = 0, fraction_at = 0, fraction_width = 0
  for field in reverse fields {
    match field {
      :sign => sign_bit = u64(1) << at
      :exponent(width) => (exponent_at, exponent_width) = (at, width)
      :fraction(width) => (fraction_at, fraction_width) = (at, width)
      :unused(_) => {}
    }

    at += field.width()
  }

  if exponent_width > max_exponent_width { fail :exponent_too_wide }
  Wiring {
    width: at,
    sign_bit,
    exponent_at,
    exponent_width,
    fraction_at,
    fraction_width,
    negatives,
  }
}

internal fn Wiring.exponent_mask(self) -> Int { Int(low_bits(@exponent_width)) }
internal fn Wiring.fraction_mask(self) -> Int { Int(low_bits(@fraction_width)) }

internal fn Wiring.split(self, word: u64) -> Parts {
  negative = (word & @sign_bit) != 0
  exponent = Int((word >> @exponent_at) & low_bits(@exponent_width))
  fraction = Int((word >> @fraction_at) & low_bits(@fraction_width))
  parts = Parts { negative, exponent, fraction }
  if negative { @complement(parts) } else { parts }
}

internal fn Wiring.join(self, parts: Parts) -> u64 {
  stored = if parts.negative { @complement(parts) } else { parts }
  sign = if parts.negative { @sign_bit } else { 0 }
  sign | (u64(stored.exponent) << @exponent_at) | (u64(stored.fraction) << @fraction_at)
}

// Turns a negative's stored fields into its magnitude's, or the other way around.
fn Wiring.complement(self, parts: Parts) -> Parts {
  exponent = @exponent_mask() - parts.exponent
  fraction = @fraction_mask() - parts.fraction
  match @negatives {
    :sign_magnitude => parts
    :ones_complement => Parts { ..parts, exponent, fraction }
    :ones_complement_fraction => Parts { ..parts, fraction }
    :twos_complement_fraction => Parts { ..parts, fraction: fraction + 1 }
    :twos_complement if parts.fraction != 0 => Parts { ..parts, exponent, fraction: fraction + 1 }
    // The added 1 carries into the exponent, and any carry out of that is dropped.
    :twos_complement => Parts { ..parts, exponent: (exponent + 1) & @exponent_mask() }
  }
}

internal fn low_bits(count: Shift) -> u64 { (u64(1) << count) - 1 }
