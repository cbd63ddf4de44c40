// tests/arrays.tests checks the answers. It would still pass if every lane were hard.

import ./converter { Converter }
import ./description { Description }
import ./machines

const vast = Description {
  fields: [:sign, :exponent(40), :fraction(23)],
  base: 8,
  bias: 1 << 39,
  negatives: :twos_complement_fraction,
}

const in_pieces = Description {
  fields: [:fraction(9), :exponent(6), :sign, :fraction(15), :exponent_sign(:ones_complement)],
  bias: 0,
}

test "ordinary values aren't hard" {
  layouts: List<Description> = [
    machines.ieee_half,
    machines.ieee_double,
    machines.ibm_single,
    machines.vax_d,
    machines.pdp10_single,
    machines.univac_1100_single,
    machines.mil_1750a_single,
    machines.mil_1750a_extended,
    machines.hp_2100,
    machines.burroughs_b5500,
    machines.cdc_6600,
    vast,
    in_pieces,
  ]
  (from, to) = (Layout(each(layouts)), Layout(each(layouts)))
  reader = Converter(Layout(machines.ieee_double), from)
  words = [0.0, 1.0, -1.0, 0.001, -118.625, 1234.5].map(x => reader.convert_word(x.bits()).word)

  var written = List.filled(words.size, u64(0)), lanes = Lanes {}
  expect Plan.new(from, Target.new(to, :nearest)).run(words, edit written, edit lanes).hard == 0
}

test "nor is a number whose exponent is -0" {
  var written = [u64(0)], lanes = Lanes {}
  plan = Plan.new(Layout(in_pieces), Target.new(Layout(machines.ieee_double), :nearest))
  expect plan.run([0x807e_0001], edit written, edit lanes).hard == 0
  expect F64.from_bits(written[0]) == 0.5
}
