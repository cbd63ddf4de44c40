part of converter

// An answer that the rules allow fits the target, and has the one outcome that its word can have.
proof fn answer_is_settled(converter: Converter, word: u64, converted: Converted) {
  require converter.source.wiring.fits(word), converter.may_give(word, converted)
  claim converted.outcome == converter.fate(word)
  claim converter.target.layout.wiring.fits(converted.word)

  value = converter.source.value_of(word)
  prove is_right_for(
    converter.target.layout,
    converter.target.rounding,
    converter.stand_in,
    value,
    converter.source.is_unlisted(word),
    converted,
  )
}

spec fn Converter.is_done(self, word: u64, written: u64) -> Bool {
  @may_give(word, Converted { word: written, outcome: @fate(word) })
    and @target.layout.wiring.fits(written)
}

proof fn counts_hard_lanes(lanes: Lanes, start: Int, end: Int) {
  spec before = range_list(0, start).count(i => lanes.is_hard(i))
  spec after = range_list(0, end).count(i => lanes.is_hard(i))

  require 0 <= start <= end
  decreases end - start

  claim after >= before and (after == before) == every i in start..end { not lanes.is_hard(i) }

  if start < end { counts_hard_lanes(lanes, start, end - 1) }
}

// How many of the first n lanes are hard, and have this outcome.
spec fn Converter.hard_with(self, outcome: Outcome, words: [u64], lanes: Lanes, n: Int) -> Int {
  range_list(0, n).count(i => lanes.is_hard(i) and @fate(words.get(i) else 0) == outcome)
}

proof fn passes_easy_lanes(
  converter: Converter,
  outcome: Outcome,
  words: [u64],
  lanes: Lanes,
  start: Int,
  end: Int,
) {
  require 0 <= start <= end, every i in start..end { not lanes.is_hard(i) }
  decreases end - start
  claim converter.hard_with(outcome, words, lanes, end)
    == converter.hard_with(outcome, words, lanes, start)

  if start < end {
    passes_easy_lanes(converter, outcome, words, lanes, start, end - 1)
  }
}

// The hard lanes, the rounded ones and the rest account for each word once.
proof fn counts_add_up(converter: Converter, outcome: Outcome, words: [u64], lanes: Lanes, n: Int) {
  spec hard = range_list(0, n).count(i => lanes.is_hard(i))
  spec rounded = range_list(0, n).count(i => lanes.is_rounded(i))

  require 0 <= n <= words.size
  require every i, word in words {
    lanes.is_hard(i) or converter.fate(word) == lanes.answer(i, 0).outcome
  }

  decreases n

  claim words[..n].count(word => converter.fate(word) == outcome)
    == converter.hard_with(outcome, words, lanes, n) + match outcome {
      :exact => n - rounded - hard
      :rounded => rounded
      else => 0
    }

  if n > 0 {
    counts_add_up(converter, outcome, words, lanes, n - 1)
    prove words[..n] == words[..n - 1] + [words[n - 1]]
  }
}
