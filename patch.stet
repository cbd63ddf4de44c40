// Sets of words that are rectangles: a range of exponents by a range of fractions, with one sign.

import ./wiring { Parts }

// Both ends are included.
internal data Span { first: Int, last: Int }

internal data Patch { negative: Bool, exponents: Span, fractions: Span }

internal fn Span.only(n: Int) -> Span { Span { first: n, last: n } }
internal fn Span.has(self, n: Int) -> Bool { @first <= n <= @last }
internal fn Span.is_empty(self) -> Bool { @first > @last }

internal fn Span.overlap(self, other: Span) -> Span {
  Span { first: max(@first, other.first), last: min(@last, other.last) }
}

// Returns what's left on each side of a span that lies inside this one.
fn Span.around(self, inner: Span) -> List<Span> {
  var sides = List<Span>()
  if @first < inner.first { sides.push(Span { first: @first, last: inner.first - 1 }) }
  if inner.last < @last { sides.push(Span { first: inner.last + 1, last: @last }) }
  sides
}

internal fn Patch.only(parts: Parts) -> Patch {
  Patch {
    negative: parts.negative,
    exponents: Span.only(parts.exponent),
    fractions: Span.only(parts.fraction),
  }
}

internal fn Patch.has(self, parts: Parts) -> Bool {
  parts.negative == @negative and @exponents.has(parts.exponent) and @fractions.has(parts.fraction)
}

internal fn Patch.first(self) -> Parts {
  Parts { negative: @negative, exponent: @exponents.first, fraction: @fractions.first }
}

// Takes whatever is in `wanted` out of `free`, and returns it.
internal fn carve(edit free: List<Patch>, wanted: Patch) -> List<Patch> {
  var taken = List<Patch>(), left = List<Patch>()
  for patch in free {
    exponents = patch.exponents.overlap(wanted.exponents)
    fractions = patch.fractions.overlap(wanted.fractions)
    if patch.negative != wanted.negative or exponents.is_empty() or fractions.is_empty() {
      left.push(patch)
      continue
    }

    taken.push(Patch { ..patch, exponents, fractions })
    for rest in patch.exponents.around(exponents) { left.push(Patch { ..patch, exponents: rest }) }
    for rest in patch.fractions.around(fractions) {
      left.push(Patch { ..patch, exponents, fractions: rest })
    }
  }

  free = left
  taken
}
