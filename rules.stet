// What a conversion has to do to each value, in terms of all that the target holds. It says nothing
// of how to find that, and none of it is compiled.

import ./description { Meaning }
import ./layout { Layout, Value }
import ./magnitude { Magnitude }
import ./target { Converted, Outcome, Rounding }
import ./wiring { Parts, Wiring }

// `is_unlisted` says whether the value was read from an unlisted sign bit, and `converted` is none
// for a word that's refused.
internal spec fn is_right_for(
  to: Layout,
  rounding: Rounding,
  stand_in: u64?,
  value: Value,
  is_unlisted: Bool,
  converted: Converted?,
) -> Bool {
  match value.content {
    :number(x) =>
      converted is some(found) and is_right_for_number(to, rounding, value.negative, x, found)
    :zero => converted is some(found) and is_right_for_zero(to, value.negative, found)
    :reserved(meaning) =>
      is_right_for_reserved(to, stand_in, value.negative, meaning, is_unlisted, converted)
  }
}

// What has to happen to a value. `replaced` here includes being refused.
internal spec fn fate_of(value: Value, is_unlisted: Bool, to: Layout) -> Outcome {
  match value.content {
    :number(x) => fate_of_number(to, value.negative, x)
    :zero => if to.has_zero(value.negative) { :exact } else { :zero_sign_lost }
    :reserved(meaning) => if has_counterpart(to, value.negative, meaning, is_unlisted) {
      :reserved
    } else {
      :replaced
    }
  }
}

internal spec fn fate_of_number(to: Layout, negative: Bool, x: Magnitude) -> Outcome {
  if to.has_number(negative, x) { return :exact }
  if is_too_large(to, negative, x) { return :overflow }
  if is_too_small(to, negative, x) { :underflow } else { :rounded }
}

internal spec fn is_right_for_number(
  to: Layout,
  rounding: Rounding,
  negative: Bool,
  x: Magnitude,
  converted: Converted,
) -> Bool {
  Converted { word, outcome } = converted
  match outcome {
    :exact => to.is_number(word, negative, x)
    :rounded => not to.has_number(negative, x)
      and not is_too_large(to, negative, x)
      and not is_too_small(to, negative, x)
      and any y: Magnitude {
        to.is_number(word, negative, y) and is_best(to, rounding, negative, x, y)
      }
    :overflow => is_too_large(to, negative, x)
      and if is_too_small(to, negative, x) {
        is_zero_for(to, negative, word)
      } else {
        rounding is :nearest and to.is_reserved_as(word, negative, :infinity) or any y: Magnitude {
          to.is_number(word, negative, y) and is_best(to, :toward_zero, negative, x, y)
        }
      }
    :underflow => is_too_small(to, negative, x)
      and not is_too_large(to, negative, x)
      and any y: Magnitude {
        to.has_number(negative, y)
          and is_smallest(to, negative, y)
          and if rounding is :nearest and x.is_over_half_of(y) {
            to.is_number(word, negative, y)
          } else {
            is_zero_for(to, negative, word)
          }
      }
    :zero_sign_lost | :reserved | :replaced => false
  }
}

// Both of these are true if the target has no numbers of that sign.
internal spec fn is_too_large(to: Layout, negative: Bool, x: Magnitude) -> Bool {
  every y: Magnitude {
    if to.has_number(negative, y) { y < x }
  }
}

internal spec fn is_too_small(to: Layout, negative: Bool, x: Magnitude) -> Bool {
  every y: Magnitude {
    if to.has_number(negative, y) { y > x }
  }
}

spec fn is_smallest(to: Layout, negative: Bool, x: Magnitude) -> Bool {
  every y: Magnitude {
    if to.has_number(negative, y) { y >= x }
  }
}

// Whether the target has no better number than y to round x to. Rounding twice would break this.
internal spec fn is_best(
  to: Layout,
  rounding: Rounding,
  negative: Bool,
  x: Magnitude,
  y: Magnitude,
) -> Bool {
  match rounding {
    :nearest => every other: Magnitude {
      if to.has_number(negative, other) { x.is_as_near(y, other) }
    }
    :toward_zero => y <= x and every other: Magnitude {
      if to.has_number(negative, other) { not y < other <= x }
    }
  }
}

internal spec fn is_right_for_zero(to: Layout, negative: Bool, converted: Converted) -> Bool {
  match converted.outcome {
    :exact => to.stands_for(converted.word, Value { negative, content: :zero })
    :zero_sign_lost => is_zero(to, converted.word) and not to.has_zero(negative)
    else => false
  }
}

// Whether the word is a zero, and has this sign if the target has a zero that does.
spec fn is_zero_for(to: Layout, negative: Bool, word: u64) -> Bool {
  to.stands_for(word, Value { negative, content: :zero })
    or is_zero(to, word) and not to.has_zero(negative)
}

spec fn is_zero(to: Layout, word: u64) -> Bool {
  to.stands_for(word, Value { negative: false, content: :zero })
    or to.stands_for(word, Value { negative: true, content: :zero })
}

internal spec fn is_right_for_reserved(
  to: Layout,
  stand_in: u64?,
  negative: Bool,
  meaning: Meaning,
  is_unlisted: Bool,
  converted: Converted?,
) -> Bool {
  if has_counterpart(to, negative, meaning, is_unlisted) {
    converted is some(found)
      and found.outcome is :reserved
      and is_counterpart(to, found.word, negative, meaning, is_unlisted)
  } else if stand_in is some(word) {
    converted == Converted { word, outcome: :replaced }
  } else {
    converted is none
  }
}

// An infinity has to keep its sign, and anything else keeps it if it can. The target's unlisted
// sign bit is only a counterpart of another.
internal spec fn has_counterpart(
  to: Layout,
  negative: Bool,
  meaning: Meaning,
  is_unlisted: Bool,
) -> Bool {
  to.reserves(negative, meaning, is_unlisted)
    or meaning is not :infinity and to.reserves(not negative, meaning, is_unlisted)
}

internal spec fn is_counterpart(
  to: Layout,
  word: u64,
  negative: Bool,
  meaning: Meaning,
  is_unlisted: Bool,
) -> Bool {
  sign = if to.reserves(negative, meaning, is_unlisted) { negative } else { not negative }
  to.is_reserved_as(word, sign, meaning) and (is_unlisted or not to.is_unlisted(word))
}

// A NaN that's written has the source's payload, lined up at the top, if the target lists a NaN
// with that sign, exponent and payload.
internal spec fn is_right_for_payload(
  from: Wiring,
  given: Parts,
  to: Layout,
  written: u64,
) -> Bool {
  parts = to.wiring.split(written)
  fraction = carried(from, given.fraction, to.wiring, parts.negative)
  if to.lists_as_nan(Parts { ..parts, fraction }) { parts.fraction == fraction }
}

// The fraction that a NaN of this sign needs in the target, to have the payload of the source's.
internal spec fn carried(from: Wiring, fraction: Int, to: Wiring, negative: Bool) -> Int {
  claim 0 <= result <= Int.max_value()

  payload = if 0 < fraction < 1 << from.fraction_width { fraction } else { 0 }
  extra = to.fraction_width - from.fraction_width
  lined_up = if extra >= 0 { payload << extra } else { payload >> -extra }
  is_full = lined_up == 0 and negative and to.negatives is :twos_complement_fraction
  if is_full { 1 << to.fraction_width } else { lined_up }
}
