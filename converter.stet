// Converts words, and arrays of them, from one layout to another.

part proofs/converter

import ./fast { Lanes, Plan }
import ./forecast { Forecast }
import ./layout { Layout, Value, WordTooWide }
import ./packing {
  WrongSize, all_fit, batch_size, buffer_size, goes_on, is_found_in, joins_after_whole_words,
  joins_up,
}
import ./rules { fate_of, is_right_for, is_right_for_payload, is_right_for_reserved }
import ./tally { Tally }
import ./target { Converted, Outcome, Rounding, Target }
import ./wiring { Parts, payload_is_carried }

pub data Options {
  rounding: Rounding = :nearest,
  // The target's word to write for a reserved pattern that it has no counterpart for. Without one,
  // converting such a pattern fails.
  stand_in: u64? = none,
  // Whether a NaN that becomes a NaN keeps its fraction, lined up at the top. It doesn't if that
  // would make a word that the target doesn't list as a NaN.
  keep_payloads: Bool = false,
}

// The source's word is reserved, and the target has no pattern with its meaning. The index is its
// position among the words that were given.
pub data NoCounterpart { word: u64, index: Size = 0 }

pub NoCounterpart is Shown {
  fn text(self) -> Text {
    "word {@index} is the reserved pattern 0x{@word.hex(1)}, which has no counterpart in the target"
  }
}

pub data Conversion { packed: List<u8>, tally: Tally }

pub type Converter {
  internal readonly source: Layout,
  internal readonly target: Target,
  internal readonly stand_in: ProofOnly<u64?>,
  internal readonly keeps_payloads: Bool,
  // What each of the source's reservations becomes, apart from any payload.
  counterparts: List<Converted?>,
  plan: Plan,
}
  claim identical(@plan.from, @source) and identical(@plan.to, @target)
  claim if @stand_in is some(word) { @target.layout.wiring.fits(word) }
  // Each reservation's answer is one that the rules allow, so only a stand-in replaces anything.
  claim @counterparts.size == @source.reserved.size
  claim every i, each in @source.reserved {
    is_right_for_reserved(
      @target.layout,
      @stand_in,
      each.patch.negative,
      each.meaning,
      each.is_unlisted,
      @counterparts[i],
    )
  }

// Whether the rules allow this answer for a word, where none is a refusal.
internal spec fn Converter.may_give(self, word: u64, converted: Converted?) -> Bool {
  every value: Value {
    if @source.stands_for(word, value) {
      is_right_for(
        @target.layout,
        @target.rounding,
        @stand_in,
        value,
        @source.is_unlisted(word),
        converted,
      )
    }
  }
    and if @carries_payload(word) and converted is some(found) and found.outcome is :reserved {
      is_right_for_payload(@source.wiring, @source.wiring.split(word), @target.layout, found.word)
    }
}

internal spec fn Converter.carries_payload(self, word: u64) -> Bool {
  @keeps_payloads and @source.lists_as_nan(@source.wiring.split(word))
}

internal spec fn Converter.fate(self, word: u64) -> Outcome {
  opaque
  fate_of(@source.value_of(word), @source.is_unlisted(word), @target.layout)
}

// Whether each of the words was written as the rules allow.
internal spec fn Converter.may_write(self, words: [u64], written: [u64]) -> Bool {
  written.size == words.size and every i, word in words {
    @may_give(word, Converted { word: written[i], outcome: @fate(word) })
  }
}

// The words of an array, and those that they became.
spec data Words { given: List<u64>, written: List<u64> }

// Whether the output is the packed words converted, and the tally has each once, under its outcome.
internal spec fn Converter.may_convert(
  self,
  packed: [u8],
  count: Size?,
  output: [u8],
  tally: Tally,
) -> Bool {
  any words: Words {
    @source.packing.is_count(words.given.size, packed.size, count)
      and @source.packing.spells(packed, words.given)
      and @target.layout.packing.spells(output, words.written)
      and @accounts_for(words, tally)
  }
}

spec fn Converter.accounts_for(self, words: Words, tally: Tally) -> Bool {
  @may_write(words.given, words.written)
    and tally.total() == words.given.size
    and every outcome: Outcome {
      tally.count(outcome) == words.given.count(word => @fate(word) == outcome)
    }
}

// Whether the word that a refusal names is in the data, and has to be refused.
internal spec fn Converter.may_refuse(
  self,
  packed: [u8],
  count: Size?,
  refusal: NoCounterpart,
) -> Bool {
  @source.packing.has_word(packed, refusal.index, refusal.word)
    and @may_give(refusal.word, none)
    and any total: Size {
      @source.packing.is_count(total, packed.size, count) and refusal.index < total
    }
}

// Fails if the stand-in doesn't fit the target.
pub fn Converter.new(from: Layout, to: Layout, options: Options = Options {}) -> Converter
    fails WordTooWide {
  claim fails == (options.stand_in is some(word) and not to.wiring.fits(word))
  claim if succeeds {
    identical(result.source, from)
      and identical(result.target.layout, to)
      and result.target.rounding == options.rounding
      and result.stand_in == options.stand_in
      and result.keeps_payloads == options.keep_payloads
  }

  if options.stand_in is some(word) { to.check_width(word) }

  target = Target.new(to, options.rounding)
  counterparts = from.reserved.map(each => match target.write_reserved(each) {
    some(word) => Converted { word, outcome: :reserved }
    none => options.stand_in.map(word => Converted { word, outcome: :replaced })
  })

  Converter {
    source: from,
    target,
    stand_in: proof_only(options.stand_in),
    keeps_payloads: options.keep_payloads,
    counterparts,
    plan: Plan.new(from, target),
  }
}

// Says which losses are possible at all, whatever the data and the options are.
pub fn Converter.forecast(self) -> Forecast {
  // Each example suffers its loss, and no word suffers a loss that has no example.
  claim result.is_right(@source, @target.layout)

  Forecast.of(@source, @target)
}

pub fn Converter.convert_word(self, word: u64) -> Converted fails WordTooWide | NoCounterpart {
  // Each word of the right width is converted or refused as rules.stet says.
  claim (fails WordTooWide) == not @source.wiring.fits(word)
  claim if succeeds { @may_give(word, result) } else { @may_give(word, none) }

  // The rules allow any word that has the right meaning, so the next two claims say which. With no
  // payload, a reserved word gets one of the answers that were fixed when the converter was made.
  claim if succeeds and result.outcome is :reserved | :replaced and not @carries_payload(word) {
    @counterparts.has(result)
  }

  // With a payload, it still has the outcome, the sign and the rank of one of those answers.
  spec wiring = @target.layout.wiring
  claim if succeeds and @carries_payload(word) {
    any each in @counterparts {
      each is some(usual)
        and usual.outcome == result.outcome
        and wiring.split(usual.word).negative == wiring.split(result.word).negative
        and wiring.split(usual.word).rank == wiring.split(result.word).rank
    }
  }

  @source.check_width(word)
  @try_word(word) else fail NoCounterpart { word }
}

// Converts an array of packed words. The count is only needed if the last byte's padding isn't
// zeros, or could hold a word.
pub fn Converter.convert(self, packed: [u8], count: Size? = none) -> Conversion
    fails WrongSize | NoCounterpart {
  // Each word is converted or refused as rules.stet says, and is counted once.
  claim if succeeds { @may_convert(packed, count, result.packed, result.tally) }
  claim if fails NoCounterpart(refusal) { @may_refuse(packed, count, refusal) }
  claim every n: Size {
    if @source.packing.is_count(n, packed.size, count) {
      if @source.packing.is_cut(packed, n, count) {
        fails WrongSize(:cut_inside_word(_))
      } else {
        never fails WrongSize
      }
    }
  }

  // With no count, no set bit is dropped as padding.
  claim if succeeds and count is none {
    @source.packing.is_clear_after(packed, result.tally.total())
  }

  var output = List<u8>()
  tally = @convert_into(packed, edit output, count)
  Conversion { packed: output, tally }
}

// Like `convert`, but adds the bytes to `output`, which a failure leaves as it was. Long data can
// be converted in pieces, if each but the last has a multiple of 8 words and so ends on a byte. If
// the target's words aren't whole bytes, none can be added to an output that ends inside one.
pub fn Converter.convert_into(
  self,
  packed: [u8],
  edit output: List<u8>,
  count: Size? = none,
) -> Tally fails WrongSize | NoCounterpart {
  // Each word is converted or refused as rules.stet says, and is counted once.
  claim if succeeds {
    (old output).is_prefix_of(output)
      and @may_convert(packed, count, output[old output.size..], result)
  }

  // The output reads back as the words that it had, and then the new ones. Narrower words can't be
  // told from padding.
  spec width = @target.layout.wiring.width
  claim if succeeds and width >= 8 {
    @target.layout.packing.can_join(old output, output[old output.size..])
  }

  claim if fails { output == old output }
  claim if fails NoCounterpart(refusal) { @may_refuse(packed, count, refusal) }
  claim every n: Size {
    if @source.packing.is_count(n, packed.size, count) {
      if @source.packing.is_cut(packed, n, count) {
        fails WrongSize(:cut_inside_word(_))
      } else if n > 0 and width % 8 != 0 and 8 * old output.size % width != 0 {
        fails WrongSize(:output_ends_inside_word(_))
      } else {
        never fails WrongSize
      }
    }
  }

  // With no count, no set bit is dropped as padding.
  claim if succeeds and count is none { @source.packing.is_clear_after(packed, result.total()) }

  total = @source.packing.count_in(packed, count)
  size_before = output.size
  if total > 0 and @target.layout.packing.ends_inside_word(size_before) {
    fail WrongSize.output_ends_inside_word(size_before)
  }

  output.reserve(@target.layout.packed_size(total))

  var tally = Tally {}, lanes = Lanes {}
  var words = [u64(0); batch_size], written = [u64(0); batch_size], buffer = [u8(0); buffer_size]
  spec var done = Words { given: [], written: [] }
  for start in 0..total by batch_size {
    // The input so far is the words that are done, and the output is what they became.
    invariant (old output).is_prefix_of(output) and @source.packing.begins_with(packed, done.given)
    invariant @target.layout.packing.spells(output[size_before..], done.written)
    invariant @accounts_for(done, tally)

    size = min(batch_size, total - start)
    @source.packing.unpack(packed, start, edit words[..size], edit buffer)
    proof goes_on(@source.packing, packed, done.given, words[..size])
    if @convert_batch(words[..size], edit written[..size], edit lanes, edit tally) is some(at) {
      proof is_found_in(@source.packing, packed, done.given + words[..size], start + at)
      output.truncate(size_before)
      fail NoCounterpart { word: words[at], index: start + at }
    }

    spec before = output
    @target.layout.packing.pack(written[..size], edit output, edit buffer)
    proof joins_up(
      @target.layout.packing,
      before[size_before..],
      done.written,
      output[before.size..],
      written[..size],
    )
    spec done = Words { given: done.given + words[..size], written: done.written + written[..size] }
  }

  prove @source.packing.spells(packed, done.given) and @accounts_for(done, tally)
  proof joins_after_whole_words(@target.layout.packing, old output, output[size_before..])
  tally
}

// Fills in `written`, and adds to the tally. If a word is refused, this stops and returns its
// index.
inline fn Converter.convert_batch(
  self,
  words: [u64],
  edit written: [u64],
  edit lanes: Lanes,
  edit tally: Tally,
) -> Size? {
  require words.size <= batch_size, written.size == words.size
  proved require all_fit(words, @source.wiring.width)
  claim if result is some(at) { at < words.size and @may_give(words[at], none) }
  claim if result is none {
    @may_write(words, written) and all_fit(written, @target.layout.wiring.width)
  }

  claim if result is none { tally.total() == (old tally).total() + words.size }
  claim if result is none {
    every outcome: Outcome {
      tally.count(outcome)
        == (old tally).count(outcome) + words.count(word => @fate(word) == outcome)
    }
  }

  counts = @plan.run(words, edit written, edit lanes)
  prove every i, word in words {
    lanes.is_hard(i) or @is_done(word, written[i]) and @fate(word) == lanes.answer(i, 0).outcome
  } by {
    if not lanes.is_hard(i) { answer_is_settled(self, word, lanes.answer(i, written[i])) }
  }

  var at = 0
  for done in 0..counts.hard {
    invariant 0 <= at <= words.size and range_list(0, at).count(i => lanes.is_hard(i)) == done
    invariant every i, word in words { lanes.is_hard(i) and i >= at or @is_done(word, written[i]) }
    invariant tally.total() == (old tally).total() + done
    invariant every outcome: Outcome {
      tally.count(outcome) == (old tally).count(outcome) + @hard_with(outcome, words, lanes, at)
    }

    spec start = at
    at = lanes.next_hard(at)
    proof counts_hard_lanes(lanes, start, at)
    converted = @try_word(words[at]) else return at
    proof answer_is_settled(self, words[at], converted)
    prove every outcome: Outcome {
      @hard_with(outcome, words, lanes, at + 1)
        == @hard_with(outcome, words, lanes, start) + Int(outcome == converted.outcome)
    } by {
      passes_easy_lanes(self, outcome, words, lanes, start, at)
    }

    written[at] = converted.word
    tally.record(converted.outcome)
    at += 1
  }

  proof counts_hard_lanes(lanes, at, words.size)
  tally.record(:exact, words.size - counts.rounded - counts.hard)
  tally.record(:rounded, counts.rounded)
  prove every outcome: Outcome {
    tally.count(outcome) == (old tally).count(outcome) + words.count(word => @fate(word) == outcome)
  } by {
    passes_easy_lanes(self, outcome, words, lanes, at, words.size)
    counts_add_up(self, outcome, words, lanes, words.size)
  }

  none
}

fn Converter.try_word(self, word: u64) -> Converted? {
  claim @may_give(word, result)

  parts = @source.wiring.split(word)
  match @source.classify(parts) {
    :reserved(index) if @keeps_payloads and @source.reserved[index].is_listed_nan() =>
      @carry(parts, try @counterparts[index])
    :reserved(index) => @counterparts[index]
    :zero => @target.side(@source.is_negative_zero(parts)).zero
    :number(magnitude) => @target.write_number(parts.negative, magnitude)
  }
}

// Puts a NaN's payload in what it has become, unless that's the stand-in.
fn Converter.carry(self, nan: Parts, counterpart: Converted) -> Converted {
  spec to = @target.layout
  proved require @source.wiring.spells(nan)
  claim if result.outcome is :reserved {
    is_right_for_payload(@source.wiring, nan, to, result.word)
  }

  if counterpart.outcome is :replaced { return counterpart }
  payload = @source.wiring.payload_of(nan)
  proof payload_is_carried(@source.wiring, nan, to.wiring, to.wiring.split(counterpart.word))
  Converted { ..counterpart, word: @target.write_payload(counterpart.word, payload) }
}
