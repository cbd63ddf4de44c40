// A batch's working arrays, and the marks that say what became of each lane.

part of fast

// The bits of a lane's mark.
const inexact: u64 = 1
const hard: u64 = 2

const top_bit: u64 = 1 << 63

internal data Lanes {
  // All ones for a negative value, and otherwise zero.
  signs: [u64; batch_size] = [0; batch_size],
  // The steps work in place, so that one which a layout doesn't need costs nothing. Each is named
  // for what it does to the exponent, which goes through the kinds that coding.stet defines:
  //
  //   reading   code -> rank -> level -> binade
  //   writing   binade -> level, which is also its rank -> code
  exponents: [Int; batch_size] = [0; batch_size],
  // Beside a binade, this is a Magnitude's bits. Otherwise it's the word's fraction.
  fractions: [u64; batch_size] = [0; batch_size],
  marks: [u64; batch_size] = [0; batch_size],
}

internal spec fn Lanes.is_hard(self, i: Int) -> Bool { 0 <= i < batch_size and @marks[i] >= hard }

internal spec fn Lanes.is_rounded(self, i: Int) -> Bool {
  0 <= i < batch_size and @marks[i] == inexact
}

internal spec fn Lanes.answer(self, i: Int, word: u64) -> Converted {
  Converted { word, outcome: if @is_rounded(i) { :rounded } else { :exact } }
}

// Marks each lane that's in a hole as hard. The lanes have to hold ranks.
fn Lanes.mark_all(edit self, size: Size, holes: [Patch]) {
  require size <= batch_size
  proved require @has_signs(size)
  claim every i in 0..size {
    @marks[i] == (old self).marks[i] | if covers(holes, @parts(i)) { hard } else { 0 }
  }

  for at, hole in holes {
    invariant every i in 0..size {
      @marks[i] == (old self).marks[i] | if covers(holes[..at], @parts(i)) { hard } else { 0 }
    }

    @mark(size, hole)
  }
}

simd fn Lanes.mark(edit self, size: Size, hole: Patch) {
  require size <= batch_size
  proved require @has_signs(size)
  claim every i in 0..size {
    @marks[i] == (old self).marks[i] | if hole.has(@parts(i)) { hard } else { 0 }
  }

  sign = if hole.negative { u64.max_value() } else { 0 }
  Patch { ranks, fractions, .. } = hole
  for i in 0..size {
    rank = @exponents[i]
    is_inside =
      (@signs[i] == sign) & is_within(rank, ranks) & is_within(Int.wrap(@fractions[i]), fractions)
    @marks[i] |= if is_inside { hard } else { 0 }
  }
}

inline fn is_within(n: Int, span: Span) -> Bool { (n >= span.first) & (n <= span.last) }

// How many of a batch's lanes were rounded, and how many are hard. The others were exact.
internal data Counts { rounded: Int, hard: Int }

simd fn Lanes.count(self, size: Size) -> Counts {
  require size <= batch_size
  proved require every i in 0..size { @marks[i] <= hard | inexact }
  claim result.hard == range_list(0, size).count(i => @is_hard(i))
  claim result.rounded == range_list(0, size).count(i => @is_rounded(i))

  var inexact_lanes = u64(0), hard_lanes = u64(0)
  for at, mark in @marks[..size] {
    invariant hard_lanes == range_list(0, at).count(i => @is_hard(i))
    invariant inexact_lanes == range_list(0, at).count(i => @is_rounded(i))

    is_hard = (mark & hard) / hard
    inexact_lanes += mark & inexact & ~is_hard
    hard_lanes += is_hard
  }

  Counts { rounded: Int(inexact_lanes), hard: Int(hard_lanes) }
}

// Returns the first hard lane from `start` on. There has to be one.
internal fn Lanes.next_hard(self, start: Size) -> Size {
  claim result >= start and @is_hard(result)
  claim every i in start..result { not @is_hard(i) }

  var at = start
  while @marks[at] < hard { at += 1 }
  at
}
