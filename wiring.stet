// Takes a word apart into its fields, and puts it together again. This is where negatives are
// complemented, so the rest of the package only sees a sign and a magnitude.

part proofs/wiring

import ./coding { Coding }
import ./description { BadDescription, Field, Negatives, max_exponent_width, max_width }
import ./pieces { Swap, are_within, gather, scatter, unite }
import ./rules { carried }

internal type Width = Int where 1 <= it <= max_width
internal type Shift = Int where 0 <= it < max_width

// A word's fields, with any complement undone. A fraction that's in two's complement by itself has
// no negative zero, so there a negative's fraction runs from 1 to one more than the field's mask.
// coding.stet says what a rank is.
internal data Parts { negative: Bool, rank: Int, fraction: Int }

// The same as Parts, with the exponent as a word spells it.
internal data Coded { negative: Bool, code: Int, fraction: Int }

internal type Wiring {
  internal readonly width: Width,
  // These gather the pieces of each field. The positions below are those in the gathered word.
  internal readonly swaps: List<Swap>,
  // This is 0 if the layout has no sign.
  internal readonly sign_bit: u64,
  internal readonly exponent_at: Shift,
  internal readonly exponent_width: Shift,
  internal readonly fraction_at: Shift,
  internal readonly fraction_width: Shift,
  internal readonly negatives: Negatives,
  internal readonly coding: Coding,
}
  claim 1 <= @exponent_width <= max_exponent_width and 1 <= @fraction_width
  claim @coding.size() == @exponent_mask() + 1
  claim are_within(@swaps, @width)
  claim @sign_bit != 0 or @negatives is :sign_magnitude
  claim @exponent_width + @fraction_width + Int(@sign_bit != 0) <= @width
  // The fields are inside the word, and none overlaps another.
  claim @exponent_at + @exponent_width <= @width and @fraction_at + @fraction_width <= @width
  claim @exponent_at + @exponent_width <= @fraction_at
    or @fraction_at + @fraction_width <= @exponent_at
  claim @sign_bit.bit_width() <= @width
  claim field_of(@sign_bit, @exponent_at, @exponent_width) == 0
  claim field_of(@sign_bit, @fraction_at, @fraction_width) == 0

// Whether some word has these parts.
internal spec fn Wiring.spells(self, parts: Parts) -> Bool {
  0 <= parts.rank <= @exponent_mask() and @spells_fraction(parts.negative, parts.fraction)
}

internal spec fn Wiring.spells_coded(self, coded: Coded) -> Bool {
  0 <= coded.code <= @exponent_mask() and @spells_fraction(coded.negative, coded.fraction)
}

spec fn Wiring.spells_fraction(self, negative: Bool, fraction: Int) -> Bool {
  least = Int(negative and @negatives is :twos_complement_fraction)
  (@sign_bit != 0 or not negative) and least <= fraction <= @fraction_mask() + least
}

internal spec fn Wiring.fits(self, word: u64) -> Bool { word.bit_width() <= @width }

internal fn Wiring.new(listed: [Field], negatives: Negatives) -> Wiring fails BadDescription {
  if listed.any(field => field.width() < 1) { fail :empty_field }
  if listed.sum(field => i128(field.width())) > max_width { fail :too_wide }

  exponent_signs = listed.filter_map(field => if field is :exponent_sign(way) { way } else { none })
  if exponent_signs.size > 1 or not listed.any(field => field is :exponent(_)) {
    fail :wrong_fields
  }

  (fields, swaps) = unite(listed)
  signs = fields.count(field => field is :sign)
  exponents = fields.count(field => field is :exponent(_))
  fractions = fields.count(field => field is :fraction(_))
  if signs > 1 or exponents != 1 or fractions != 1 { fail :wrong_fields }
  if signs == 0 and negatives is not :sign_magnitude { fail :complement_needs_sign }

  var at = 0, sign_bit = u64(0)
  var exponent_at = 0, exponent_width = 0, fraction_at = 0, fraction_width = 0
  spec var sign_at = 0
  for i, field in reverse fields {
    invariant at == fields[i..].sum(each => each.width())
    invariant (sign_bit != 0) == (fields[i..].count(each => each is :sign) > 0)
    invariant (exponent_width > 0) == (fields[i..].count(each => each is :exponent(_)) > 0)
    invariant (fraction_width > 0) == (fields[i..].count(each => each is :fraction(_)) > 0)
    invariant 0 <= exponent_at and 0 <= exponent_width and 0 <= fraction_at and 0 <= fraction_width
    invariant exponent_width + fraction_width + Int(sign_bit != 0) <= at
    invariant exponent_at + exponent_width <= at and fraction_at + fraction_width <= at
    invariant exponent_at + exponent_width <= fraction_at
      or fraction_at + fraction_width <= exponent_at
    invariant sign_bit == 0 or (0 <= sign_at < at and sign_bit == u64(1) << sign_at)
    invariant sign_bit == 0 or not exponent_at <= sign_at < exponent_at + exponent_width
    invariant sign_bit == 0 or not fraction_at <= sign_at < fraction_at + fraction_width

    spec sign_at = if field is :sign { at } else { sign_at }
    match field {
      :sign => sign_bit = u64(1) << at
      :exponent(width) => (exponent_at, exponent_width) = (at, width)
      :fraction(width) => (fraction_at, fraction_width) = (at, width)
      :exponent_sign(_) => panic("an exponent's sign has been joined to it")
      :unused(_) => {}
    }

    at += field.width()
  }

  if exponent_width > max_exponent_width { fail :exponent_too_wide }
  proof if sign_bit != 0 {
    bit_is_outside(sign_at, exponent_at, exponent_width)
    bit_is_outside(sign_at, fraction_at, fraction_width)
  }

  Wiring {
    width: at,
    swaps,
    sign_bit,
    exponent_at,
    exponent_width,
    fraction_at,
    fraction_width,
    negatives,
    coding: Coding.new(exponent_width, exponent_signs.first()),
  }
}

internal fn Wiring.exponent_mask(self) -> Int { Int(low_bits(@exponent_width)) }
internal fn Wiring.fraction_mask(self) -> Int { Int(low_bits(@fraction_width)) }

// Whether a word is gathered already, and its code is its rank. Skipping those steps saves time.
fn Wiring.is_plain(self) -> Bool { @swaps.is_empty() and not @coding.is_signed() }

internal fn Wiring.split(self, word: u64) -> Parts {
  claim never panics
  claim @spells(result)

  if @is_plain() {
    Coded { negative, code, fraction } = @split_gathered(word)
    return Parts { negative, rank: code, fraction }
  }

  Coded { negative, code, fraction } = @split_gathered(gather(word, @swaps))
  Parts { negative, rank: @coding.rank_of(code), fraction }
}

internal fn Wiring.join(self, parts: Parts) -> u64 {
  // The word fits its layout, and reads back.
  claim if @spells(parts) { @fits(result) and @split(result) == parts }

  Parts { negative, rank, fraction } = parts
  if @is_plain() {
    return @join_gathered(Coded { negative, code: rank, fraction })
  }

  scatter(@join_gathered(Coded { negative, code: @coding.code_of(rank), fraction }), @swaps)
}

internal fn Wiring.split_gathered(self, word: u64) -> Coded {
  claim never panics
  claim @spells_coded(result)

  negative = (word & @sign_bit) != 0
  code = Int(field_of(word, @exponent_at, @exponent_width))
  fraction = Int(field_of(word, @fraction_at, @fraction_width))
  stored = Coded { negative, code, fraction }
  if negative { @complement(stored) } else { stored }
}

fn Wiring.join_gathered(self, coded: Coded) -> u64 {
  claim if @spells_coded(coded) { @fits(result) and @split_gathered(result) == coded }

  stored = if coded.negative { @complement(coded) } else { coded }
  sign = if coded.negative { @sign_bit } else { 0 }
  proof if @spells_coded(coded) {
    prove 0 <= stored.code <= @exponent_mask() and 0 <= stored.fraction <= @fraction_mask()
    prove if coded.negative { @complement(stored) == coded }
    fields_read_back(self, sign, u64(stored.code), u64(stored.fraction))
  }

  sign | (u64(stored.code) << @exponent_at) | (u64(stored.fraction) << @fraction_at)
}

// Turns a negative's stored fields into its magnitude's, or the other way around.
fn Wiring.complement(self, coded: Coded) -> Coded {
  code = @exponent_mask() - coded.code
  fraction = @fraction_mask() - coded.fraction
  match @negatives {
    :sign_magnitude => coded
    :ones_complement => Coded { ..coded, code, fraction }
    :ones_complement_fraction => Coded { ..coded, fraction }
    :twos_complement_fraction => Coded { ..coded, fraction: fraction + 1 }
    :twos_complement if coded.fraction != 0 => Coded { ..coded, code, fraction: fraction + 1 }
    // The added 1 carries into the code, and any carry out of that is dropped.
    :twos_complement => Coded { ..coded, code: (code + 1) & @exponent_mask() }
  }
}

// Returns the fraction, lined up at the top of 64 bits. A fraction of 2^width wraps to 0.
internal fn Wiring.payload_of(self, parts: Parts) -> u64 {
  u64(parts.fraction) <<% (64 - @fraction_width)
}

// Replaces the fraction with as many of the payload's top bits as fit.
internal fn Wiring.with_payload(self, parts: Parts, payload: u64) -> Parts {
  fraction = Int(payload >> (64 - @fraction_width))
  wraps = fraction == 0 and parts.negative and @negatives is :twos_complement_fraction
  Parts { ..parts, fraction: if wraps { @fraction_mask() + 1 } else { fraction } }
}

internal fn low_bits(count: Shift) -> u64 { (u64(1) << count) - 1 }

internal fn field_of(word: u64, at: Shift, width: Shift) -> u64 { (word >> at) & low_bits(width) }
