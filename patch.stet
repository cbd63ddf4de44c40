// Sets of words that are rectangles: a range of ranks by a range of fractions, with one sign.

import ./coding { Coding }
import ./wiring { Parts, Wiring }

// Both ends are included.
internal data Span { first: Int, last: Int }

internal data Patch { negative: Bool, ranks: Span, fractions: Span }

internal fn Span.only(n: Int) -> Span { Span { first: n, last: n } }
internal fn Span.between(a: Int, b: Int) -> Span { Span { first: min(a, b), last: max(a, b) } }
internal fn Span.has(self, n: Int) -> Bool { @first <= n <= @last }
internal fn Span.is_empty(self) -> Bool { @first > @last }

internal fn Span.overlap(self, other: Span) -> Span {
  Span { first: max(@first, other.first), last: min(@last, other.last) }
}

// Returns what's left on each side of a span that lies inside this one.
fn Span.around(self, inner: Span) -> List<Span> {
  var sides = List<Span>()
  if @first < inner.first { sides.push(Span { first: @first, last: inner.first - 1 }) }
  if inner.last < @last { sides.push(Span { first: inner.last + 1, last: @last }) }
  sides
}

internal fn Patch.only(parts: Parts) -> Patch {
  Patch {
    negative: parts.negative,
    ranks: Span.only(parts.rank),
    fractions: Span.only(parts.fraction),
  }
}

internal fn Patch.has(self, parts: Parts) -> Bool {
  parts.negative == @negative and @ranks.has(parts.rank) and @fractions.has(parts.fraction)
}

// Returns the words that are in both, if there are any.
fn Patch.overlap(self, other: Patch) -> Patch? {
  (ranks, fractions) = (@ranks.overlap(other.ranks), @fractions.overlap(other.fractions))
  if @negative != other.negative or ranks.is_empty() or fractions.is_empty() { return none }
  Patch { ..self, ranks, fractions }
}

internal fn Patch.meets(self, other: Patch) -> Bool {
  claim result == any parts: Parts { @has(parts) and other.has(parts) }

  shared = @overlap(other)
  spec corner = (shared else self).first()
  prove (shared is not none) == (@has(corner) and other.has(corner))
  shared is not none
}

internal spec fn Patch.is_empty(self) -> Bool { @ranks.is_empty() or @fractions.is_empty() }

internal spec fn covers(patches: [Patch], parts: Parts) -> Bool {
  any patch in patches { patch.has(parts) }
}

internal spec fn none_is_empty(patches: [Patch]) -> Bool {
  every patch in patches { not patch.is_empty() }
}

internal fn Patch.first(self) -> Parts {
  Parts { negative: @negative, rank: @ranks.first, fraction: @fractions.first }
}

// Whether the rank of -0 is the patch's only one, or else isn't among them.
internal spec fn Patch.keeps_minus_zero_apart(self, coding: Coding) -> Bool {
  @ranks.last < coding.minus_zero() or @ranks == Span.only(coding.minus_zero())
}

// Returns the word that has the lowest code and fraction.
internal fn Patch.lowest(self, coding: Coding) -> Parts {
  claim if not @is_empty() { @has(result) }

  // The codes run one way on each side of +0, and -0 can only be at the end.
  Span { first, last } = @ranks
  var rank = first
  for other in [min(max(coding.zero, first), last), last] {
    if coding.code_of(other) < coding.code_of(rank) { rank = other }
  }

  Parts { ..@first(), rank }
}

// Returns a patch for each sign that the layout has.
internal fn all_words(wiring: Wiring) -> List<Patch> {
  claim none_is_empty(result)
  claim every parts: Parts { covers(result, parts) == wiring.spells(parts) }

  ranks = Span { first: 0, last: wiring.exponent_mask() }
  positives = Patch {
    negative: false,
    ranks,
    fractions: Span { first: 0, last: wiring.fraction_mask() },
  }

  if wiring.sign_bit == 0 { return [positives] }

  offset = Int(wiring.negatives is :twos_complement_fraction)
  fractions = Span { first: offset, last: wiring.fraction_mask() + offset }
  [positives, Patch { negative: true, ranks, fractions }]
}

// Returns what's left of this patch around one that lies inside it.
fn Patch.around(self, inner: Patch) -> List<Patch> {
  proved require inner.negative == @negative and not inner.is_empty()
  proved require @ranks.has(inner.ranks.first) and @ranks.has(inner.ranks.last)
  proved require @fractions.has(inner.fractions.first) and @fractions.has(inner.fractions.last)
  claim every parts: Parts {
    covers(result, parts) == (@has(parts) and not inner.has(parts))
  }

  claim none_is_empty(result)

  @ranks.around(inner.ranks).map(ranks => Patch { ..self, ranks })
    + @fractions.around(inner.fractions).map(fractions => Patch { ..inner, fractions })
}

// Takes whatever is in any of the wanted patches out of `free`, and returns it.
internal fn carve_all(edit free: List<Patch>, wanted: [Patch]) -> List<Patch> {
  // No word is lost, made up or left on both sides.
  claim every parts: Parts {
    covers(result, parts) == (covers(old free, parts) and covers(wanted, parts))
      and covers(free, parts) == (covers(old free, parts) and not covers(wanted, parts))
  }

  claim if none_is_empty(old free) { none_is_empty(free) and none_is_empty(result) }

  var taken = List<Patch>()
  for patch in wanted { taken.append(carve(edit free, patch)) }

  taken
}

fn carve(edit free: List<Patch>, wanted: Patch) -> List<Patch> {
  claim every parts: Parts {
    covers(result, parts) == (covers(old free, parts) and wanted.has(parts))
  }

  claim every parts: Parts {
    covers(free, parts) == (covers(old free, parts) and not wanted.has(parts))
  }

  claim if none_is_empty(old free) { none_is_empty(free) and none_is_empty(result) }

  var taken = List<Patch>(), left = List<Patch>()
  for patch in free {
    inner = patch.overlap(wanted) else {
      left.push(patch)
      continue
    }

    taken.push(inner)
    left.append(patch.around(inner))
  }

  free = left
  taken
}
