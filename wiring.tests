fn byte_with(negatives: Negatives) -> Wiring {
  Wiring.new([:sign, :exponent(3), :fraction(4)], negatives)
}

test "each sign convention, worked by hand" {
  parts = Parts { negative: true, rank: 0b101, fraction: 0b1100 }
  expect byte_with(:sign_magnitude).join(parts) == 0b1_101_1100
  expect byte_with(:ones_complement).join(parts) == 0b1_010_0011
  expect byte_with(:twos_complement).join(parts) == 0b1_010_0100
  expect byte_with(:ones_complement_fraction).join(parts) == 0b1_101_0011
  expect byte_with(:twos_complement_fraction).join(parts) == 0b1_101_0100
}

test "a two's complement with a fraction of zero" {
  expect byte_with(:twos_complement).split(0b1_011_0000)
    == Parts { negative: true, rank: 0b101, fraction: 0 }
  expect byte_with(:twos_complement_fraction).split(0b1_011_0000)
    == Parts { negative: true, rank: 0b011, fraction: 16 }
}

test "joining undoes splitting" {
  wiring = byte_with(each(Negatives.all))
  for word in 0..256 { expect wiring.join(wiring.split(u64(word))) == u64(word) }
}

test "fields can come in any order, and unused bits are dropped" {
  wiring = Wiring.new([:fraction(4), :unused(2), :sign, :exponent(3)], :sign_magnitude)
  parts = wiring.split(0b1001_11_1_010)
  expect parts == Parts { negative: true, rank: 0b010, fraction: 0b1001 }
  expect wiring.width == 10 and wiring.join(parts) == 0b1001_00_1_010
}
