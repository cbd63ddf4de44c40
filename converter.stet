// Converts words, and arrays of them, from one layout to another.

import ./fast { Lanes, Plan }
import ./forecast { Forecast }
import ./layout { Layout, Value, WordTooWide }
import ./packing { WrongSize, batch_size, buffer_size }
import ./rules { is_right_for, is_right_for_reserved }
import ./tally { Tally }
import ./target { Converted, Rounding, Target }

pub data Options {
  rounding: Rounding = :nearest,
  // The target's word to write for a reserved pattern that it has no counterpart for. Without one,
  // converting such a pattern fails.
  stand_in: u64? = none,
}

// The source's word is reserved, and the target has no pattern with its meaning. The index is its
// position among the words that were given.
pub data NoCounterpart { word: u64, index: Size = 0 }

pub NoCounterpart is Shown {
  fn text(self) -> Text {
    "word {@index} is the reserved pattern 0x{@word.hex(1)}, which has no counterpart in the target"
  }
}

pub data Conversion { packed: List<u8>, tally: Tally }

pub type Converter {
  internal readonly source: Layout,
  internal readonly target: Target,
  internal readonly stand_in: ProofOnly<u64?>,
  // What each of the source's reservations becomes.
  counterparts: List<Converted?>,
  plan: Plan,
}
  claim @counterparts.size == @source.reserved.size
  claim every i, each in @source.reserved {
    is_right_for_reserved(
      @target.layout,
      @stand_in,
      each.patch.negative,
      each.meaning,
      @counterparts[i],
    )
  }

// Whether the rules allow this answer for a word, where none is a refusal.
internal spec fn Converter.may_give(self, word: u64, converted: Converted?) -> Bool {
  every value: Value {
    if @source.stands_for(word, value) {
      is_right_for(@target.layout, @target.rounding, @stand_in, value, converted)
    }
  }
}

// Fails if the stand-in doesn't fit the target.
pub fn Converter.new(from: Layout, to: Layout, options: Options = Options {}) -> Converter
    fails WordTooWide {
  claim fails == (options.stand_in is some(word) and not to.wiring.fits(word))
  claim if succeeds {
    identical(result.source, from)
      and identical(result.target.layout, to)
      and result.target.rounding == options.rounding
      and result.stand_in == options.stand_in
  }

  // Nothing is replaced unless the caller asked for it.
  claim if succeeds {
    every each in result.counterparts {
      if each is some(converted) and converted.outcome is :replaced {
        options.stand_in == converted.word
      }
    }
  }

  if options.stand_in is some(word) { to.check_width(word) }

  target = Target.new(to, options.rounding)
  counterparts = from.reserved.map(
    each => match target.write_reserved(each.patch.negative, each.meaning) {
      some(word) => Converted { word, outcome: :reserved }
      none => options.stand_in.map(word => Converted { word, outcome: :replaced })
    }
  )

  Converter {
    source: from,
    target,
    stand_in: proof_only(options.stand_in),
    counterparts,
    plan: Plan.new(from, target),
  }
}

// Says which losses are possible at all, whatever the data and the options are.
pub fn Converter.forecast(self) -> Forecast {
  claim result.is_right(@source, @target.layout)

  Forecast.of(@source, @target)
}

pub fn Converter.convert_word(self, word: u64) -> Converted fails WordTooWide | NoCounterpart {
  claim (fails WordTooWide) == not @source.wiring.fits(word)
  claim if succeeds { @may_give(word, result) } else { @may_give(word, none) }

  // A reserved word is never reported as a number, and no other word is refused or called reserved.
  spec is_reserved = @source.reserved.any(each => each.patch.has(@source.wiring.split(word)))
  claim if succeeds { is_reserved == (result.outcome is :reserved | :replaced) }
  claim if word.bit_width() <= @source.wiring.width and not is_reserved { succeeds }
  claim if succeeds and is_reserved { @counterparts.has(result) }

  @source.check_width(word)
  @try_word(word) else fail NoCounterpart { word }
}

// Converts an array of packed words. The count is only needed if a word is so narrow that the last
// byte's padding could hold one.
pub fn Converter.convert(self, packed: [u8], count: Size? = none) -> Conversion
    fails WrongSize | NoCounterpart {
  var output = List<u8>()
  tally = @convert_into(packed, edit output, count)
  Conversion { packed: output, tally }
}

// Like `convert`, but adds the bytes to `output`, which a failure leaves as it was. Long data can
// be converted in pieces, if each but the last has a multiple of 8 words and so ends on a byte.
pub fn Converter.convert_into(
  self,
  packed: [u8],
  edit output: List<u8>,
  count: Size? = none,
) -> Tally fails WrongSize | NoCounterpart {
  total = @source.packing.count_in(packed.size, count)
  size_before = output.size
  output.reserve(@target.layout.packed_size(total))

  var tally = Tally {}, lanes = Lanes {}
  var words = [u64(0); batch_size], written = [u64(0); batch_size], buffer = [u8(0); buffer_size]
  for start in 0..total by batch_size {
    size = min(batch_size, total - start)
    @source.packing.unpack(packed, start, edit words[..size], edit buffer)
    counts = @plan.run(words[..size], edit written[..size], edit lanes)
    tally.record(:exact, size - counts.rounded - counts.hard)
    tally.record(:rounded, counts.rounded)

    var at = 0
    for _ in 0..counts.hard {
      at = lanes.next_hard(at)
      converted = @try_word(words[at]) else {
        output.truncate(size_before)
        fail NoCounterpart { word: words[at], index: start + at }
      }

      written[at] = converted.word
      tally.record(converted.outcome)
      at += 1
    }

    @target.layout.packing.pack(written[..size], edit output, edit buffer)
  }

  tally
}

fn Converter.try_word(self, word: u64) -> Converted? {
  claim @may_give(word, result)

  parts = @source.wiring.split(word)
  match @source.classify(parts) {
    :reserved(index) => @counterparts[index]
    :zero => @target.side(@source.is_negative_zero(parts)).zero
    :number(magnitude) => @target.write_number(parts.negative, magnitude)
  }
}
