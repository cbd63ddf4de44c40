// Recovers a tape of tide heights from the Heron Mark II, a computer that never was.

import ../machines
import ../refloat { Converter, Description, Fields, Layout, Reserved }

// Its 21-bit words have an octal exponent at the low end, and negatives in ones' complement. The
// operators wrote the highest exponent wherever the gauge had failed.
const heron = Description {
  fields: [:sign, :fraction(15), :exponent(5)],
  base: 8,
  bias: 16,
  negatives: :ones_complement,
  reserved: [Reserved { meaning: :not_a_number, pattern: :fields(Fields { exponent: :only(31) }) }],
}

fn main() {
  source = Layout(heron)
  tape = source.pack([
    0b0_001_100_000_000_000_10001,  // 1.5
    0b0_000_000_001_100_000_10011,  // 1.5 again, unnormalized
    0b1_101_011_111_111_111_01110,  // -2.5
    0b0_111_001_100_110_011_10001,  // a little under 7.2
    0b0_000_000_000_000_000_11111,  // the gauge failed
    0b0_100_000_000_000_000_11000,  // a spike, of 2^23
    0b0_001_000_000_000_000_00011,  // noise, of 2^-42
  ])

  show("IEEE single", source, Layout(machines.ieee_single), tape)
  show("IEEE half", source, Layout(machines.ieee_half), tape)
}

fn show(name: Str, source: Layout, target: Layout, tape: [u8]) {
  converter = Converter(source, target)
  forecast = converter.forecast()
  Console.print("Heron to {name}\n  beforehand: {forecast}")
  if forecast.rounded is some(word) {
    Console.print("  for example, it can't hold {source.read(word)}")
  }

  Console.print("  this tape:  {converter.convert(tape).tally}\n")
  for word in source.unpack(tape) {
    converted = converter.convert_word(word)
    (before, after) = ("{source.read(word)}", "{target.read(converted.word)}")
    Console.print(
      "  {word.to_radix(8, 7)}  {before.pad_end(13)} -> {after.pad_end(13)} {converted.outcome.name}"
    )
  }

  Console.print("")
}
