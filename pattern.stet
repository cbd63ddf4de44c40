// Finds the words that one reserved pattern matches by itself.

import ./coding { Coding }
import ./description { Pattern, Range }
import ./patch { Patch, Span, all_words, covers }
import ./wiring { Parts, Wiring }

internal spec fn matches(pattern: Pattern, wiring: Wiring, parts: Parts) -> Bool {
  match pattern {
    :word(word) => wiring.split(word) == parts
    :fields(fields) => fields.sign != (if parts.negative { :positive } else { :negative })
      and is_in(fields.exponent, wiring.coding.code_of(parts.rank))
      and is_in(fields.fraction, parts.fraction)
  }
}

spec fn is_in(range: Range, n: Int) -> Bool {
  match range {
    :all => true
    :only(wanted) => n == wanted
    :between(low, high) => low <= n <= high
  }
}

// Whether a pattern that's for either sign matches no word of one that the layout has.
internal spec fn misses_a_sign(pattern: Pattern, wiring: Wiring) -> Bool {
  pattern is :fields(fields)
    and fields.sign is :either
    and (not matches_sign(pattern, wiring, false)
      or wiring.sign_bit != 0 and not matches_sign(pattern, wiring, true))
}

spec fn matches_sign(pattern: Pattern, wiring: Wiring, negative: Bool) -> Bool {
  any parts: Parts {
    parts.negative == negative and wiring.spells(parts) and matches(pattern, wiring, parts)
  }
}

// Whether the patches have just those of the layout's words that the pattern matches.
internal spec fn are_words_of(patches: [Patch], pattern: Pattern, wiring: Wiring) -> Bool {
  every parts: Parts {
    if wiring.spells(parts) { covers(patches, parts) == matches(pattern, wiring, parts) }
  }
}

// Returns none for a pattern that's surely a mistake, since the words that it was meant to reserve
// would otherwise pass for numbers.
internal fn patches_of(pattern: Pattern, wiring: Wiring) -> List<Patch>? {
  claim if result is some(patches) { are_words_of(patches, pattern, wiring) }

  match pattern {
    :word(word) => {
      parts = wiring.split(word)
      if wiring.join(parts) == word { [Patch.only(parts)] } else { none }
    }
    :fields(fields) => {
      signs = all_words(wiring)
        .filter(words => fields.sign is :either or words.negative == (fields.sign is :negative))
      largest_fraction = try signs.map(words => words.fractions.last).max()
      ranks = ranks_of(try span_of(fields.exponent, wiring.exponent_mask()), wiring.coding)
      fractions = try span_of(fields.fraction, largest_fraction)
      columns = signs
        .map(words => Patch { ..words, fractions: fractions.overlap(words.fractions) })
        .filter(patch => not patch.fractions.is_empty())
      if columns.is_empty() { none } else { with_ranks(columns, ranks) }
    }
  }
}

fn with_ranks(patches: [Patch], spans: [Span]) -> List<Patch> {
  claim every parts: Parts {
    covers(result, parts)
      == (patches.any(
        patch => patch.negative == parts.negative and patch.fractions.has(parts.fraction)
      ) and spans.any(span => span.has(parts.rank)))
  }

  var crossed = List<Patch>()
  for patch in patches { crossed.append(spans.map(ranks => Patch { ..patch, ranks })) }

  crossed
}

// Returns the ranks that have these codes. The codes count up or down through the negative
// exponents, and up through the others, and -0 is by itself.
fn ranks_of(codes: Span, coding: Coding) -> List<Span> {
  proved require 0 <= codes.first and codes.last < coding.size()
  claim every rank in 0..coding.size() {
    result.any(span => span.has(rank)) == codes.has(coding.code_of(rank))
  }

  runs = [
    Span { first: 0, last: coding.zero - 1 },
    Span { first: coding.zero, last: coding.minus_zero() - 1 },
    Span.only(coding.minus_zero()),
  ]
  runs.filter(run => not run.is_empty()).filter_map(run => {
    shared = codes.overlap(Span.between(coding.code_of(run.first), coding.code_of(run.last)))
    if shared.is_empty() { return none }
    Span.between(coding.rank_of(shared.first), coding.rank_of(shared.last))
  })
}

fn span_of(range: Range, largest: Int) -> Span? {
  (first, last) = match range {
    :all => (0, largest)
    :only(n) => (n, n)
    :between(low, high) => (low, high)
  }

  if 0 <= first <= last <= largest { Span { first, last } } else { none }
}

// Whether the patches have a word of each sign that the layout has.
internal fn has_every_sign(patches: [Patch], wiring: Wiring) -> Bool {
  claim result == every negative: Bool {
    if wiring.sign_bit != 0 or not negative {
      any parts: Parts {
        parts.negative == negative and wiring.spells(parts) and covers(patches, parts)
      }
    }
  }

  all_words(wiring).all(words => patches.any(patch => patch.meets(words)))
}
