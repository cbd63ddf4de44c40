// The package's rules, in terms of what `read` says that each word is. They check rules.stet too.
//
// Each is about any answer that `may_give` allows, which is what the converter's methods claim of
// theirs. An answer of none is a refusal, and `other` is any word of the target.

import ./converter { Converter }
import ./magnitude { Magnitude }
import ./rules { fate_of }
import ./target { Converted }
import ./wiring { Parts, widening_loses_nothing }

// A value that the target can hold is always converted exactly. An unlisted sign bit only counts as
// holding another.
pub proof fn held_values_are_exact(
  converter: Converter,
  word: u64,
  answer: Converted?,
  other: u64,
) {
  spec (from, to) = (converter.source, converter.target.layout)

  require converter.may_give(word, answer)

  claim if from.read(word) returns value
      and to.read(other) returns held
      and held == value
      and (from.is_unlisted(word) or not to.is_unlisted(other)) {
    answer is some(converted)
      and converted.outcome is :exact | :reserved
      and to.read(converted.word) == value
  }
}

// A value that's counted as exact is unchanged.
pub proof fn exact_values_are_unchanged(converter: Converter, word: u64, converted: Converted) {
  spec (from, to) = (converter.source, converter.target.layout)

  require converter.may_give(word, converted), converted.outcome is :exact

  claim if from.read(word) returns value { to.read(converted.word) == value }
}

// A number that's rounded keeps its sign, and goes to the nearest number that the target holds, or
// to the nearest toward zero if that was asked for.
pub proof fn rounding_is_done_once(
  converter: Converter,
  word: u64,
  converted: Converted,
  other: u64,
) {
  spec (from, to) = (converter.source, converter.target.layout)

  require converter.may_give(word, converted), converted.outcome is :rounded

  claim if from.read(word) returns value and to.read(other) returns held {
    written = to.read(converted.word)
    value.content is :number(x)
      and written.content is :number(y)
      and written.negative == value.negative
      and if held.negative == value.negative and held.content is :number(z) {
        match converter.target.rounding {
          :nearest => x.is_as_near(y, z)
          :toward_zero => y < x and not y < z <= x
        }
      }
  }
}

// A number between two that the target holds is exact or rounded, and stays a number.
pub proof fn numbers_in_range_stay_numbers(
  converter: Converter,
  word: u64,
  answer: Converted?,
  low: u64,
  high: u64,
) {
  spec (from, to) = (converter.source, converter.target.layout)

  require converter.may_give(word, answer)

  claim if from.read(word) returns value
      and to.read(low) returns below
      and to.read(high) returns above
      and below.negative == value.negative
      and above.negative == value.negative
      and (below.content, value.content, above.content) is (:number(a), :number(x), :number(b))
      and a <= x <= b {
    answer is some(converted)
      and converted.outcome is :exact | :rounded
      and to.read(converted.word).content is :number(_)
  }
}

// A reserved pattern keeps its meaning, or becomes the caller's stand-in, or is refused.
pub proof fn reserved_patterns_never_pass_for_numbers(
  converter: Converter,
  word: u64,
  converted: Converted,
) {
  spec (from, to) = (converter.source, converter.target.layout)

  require converter.may_give(word, converted)

  claim if from.read(word) returns value and value.content is :reserved(_) {
    converted.outcome is :reserved and to.read(converted.word).content == value.content
      or converted.outcome is :replaced and converter.stand_in == converted.word
  }
}

// Apart from the stand-in, only an unlisted sign bit can become one. So any other reserved word
// that's written is one that the target's description lists.
pub proof fn unlisted_words_are_never_made_up(
  converter: Converter,
  word: u64,
  converted: Converted,
) {
  spec (from, to) = (converter.source, converter.target.layout)

  require converter.may_give(word, converted)

  claim if from.read(word) returns _ and to.is_unlisted(converted.word) {
    from.is_unlisted(word)
      or converted.outcome is :replaced and converter.stand_in == converted.word
  }
}

// With payloads kept, two NaNs with different codes never become one word, if the target has room:
// a fraction that's as wide, and a NaN for each fraction but 0 at the sign and exponent it uses.
pub proof fn codes_stay_apart(converter: Converter, first: u64, second: u64, converted: Converted) {
  spec (from, to) = (converter.source, converter.target.layout)
  spec (a, b) = (from.wiring.split(first), from.wiring.split(second))
  spec written = to.wiring.split(converted.word)

  require converter.keeps_payloads, converted.outcome is :reserved
  require converter.may_give(first, converted), converter.may_give(second, converted)
  require from.lists_as_nan(a), 1 <= a.fraction <= from.wiring.fraction_mask()
  require from.lists_as_nan(b), 1 <= b.fraction <= from.wiring.fraction_mask()
  require to.wiring.fraction_width >= from.wiring.fraction_width
  require every parts: Parts {
    if parts.negative == written.negative
        and parts.rank == written.rank
        and 1 <= parts.fraction <= to.wiring.fraction_mask() {
      to.lists_as_nan(parts)
    }
  }

  claim a.fraction == b.fraction

  widening_loses_nothing(from.wiring, a.fraction, to.wiring, written.negative)
  widening_loses_nothing(from.wiring, b.fraction, to.wiring, written.negative)
}

// A number or a zero is never refused. It only becomes a reserved pattern by overflowing to an
// infinity, past some number that the target holds.
pub proof fn numbers_never_pass_for_reserved_patterns(
  converter: Converter,
  word: u64,
  answer: Converted?,
) {
  spec (from, to) = (converter.source, converter.target.layout)

  require converter.may_give(word, answer)

  claim if from.read(word) returns value and value.content is not :reserved(_) {
    answer is some(converted)
      and converted.outcome is not :reserved | :replaced
      and if to.read(converted.word).content is :reserved(meaning) {
        converted.outcome is :overflow
          and meaning is :infinity
          and value.content is :number(x)
          and any y: Magnitude { to.has_number(value.negative, y) and y < x }
      }
  }
}

// Each word is counted under the one outcome that its value and the target call for.
pub proof fn outcomes_are_true(converter: Converter, word: u64, answer: Converted?) {
  require converter.may_give(word, answer)
  claim if converter.source.read(word) returns value {
    (answer?.outcome else :replaced)
      == fate_of(value, converter.source.is_unlisted(word), converter.target.layout)
  }
}

// If a pair is called lossless, no word is refused, and each keeps its value or its meaning.
pub proof fn lossless_pairs_lose_nothing(converter: Converter, word: u64, answer: Converted?) {
  spec from = converter.source
  spec to = converter.target.layout

  require converter.may_give(word, answer)

  claim if converter.forecast() returns forecast
      and forecast.is_lossless()
      and from.read(word) returns value {
    answer is some(converted) and match converted.outcome {
      :exact => to.read(converted.word) == value
      :reserved => to.read(converted.word).content == value.content
      else => false
    }
  }

  outcomes_are_true(converter, word, answer)
}
