// Converts words from one layout to another.

import ./layout { Layout, WordTooWide }
import ./target { Converted, Rounding, Target }

pub data Options {
  rounding: Rounding = :nearest,
  // The target's word to write for a reserved pattern that it has no counterpart for. Without one,
  // converting such a pattern fails.
  stand_in: u64? = none,
}

// The source's word is reserved, and the target has no pattern with its meaning.
pub data NoCounterpart { word: u64 }

pub NoCounterpart is Shown {
  fn text(self) -> Text {
    "0x{@word.hex(1)} is reserved, and the target has no pattern for it"
  }
}

pub type Converter {
  source: Layout,
  target: Target,
  // What each of the source's reservations becomes.
  counterparts: List<Converted?>,
}

// Fails if the stand-in doesn't fit the target.
pub fn Converter.new(from: Layout, to: Layout, options: Options = Options {}) -> Converter
    fails WordTooWide {
  if options.stand_in is some(word) { to.check_width(word) }

  target = Target.new(to, options.rounding)
  counterparts = from.reserved.map(
    each => match target.write_reserved(each.patch.negative, each.meaning) {
      some(word) => Converted { word, outcome: :reserved }
      none => options.stand_in.map(word => Converted { word, outcome: :replaced })
    }
  )

  Converter { source: from, target, counterparts }
}

pub fn Converter.convert_word(self, word: u64) -> Converted fails WordTooWide | NoCounterpart {
  @source.check_width(word)
  @try_word(word) else fail NoCounterpart { word }
}

fn Converter.try_word(self, word: u64) -> Converted? {
  parts = @source.wiring.split(word)
  match @source.classify(parts) {
    :reserved(index) => @counterparts[index]
    :zero => @target.side(@source.is_negative_zero(parts)).zero
    :number(magnitude) => @target.write_number(parts.negative, magnitude)
  }
}
