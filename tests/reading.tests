// What a word stands for.

import random
import ../refloat { Layout, WordTooWide }
import ./helpers { hexadecimal, shown }
import ./invent
import ./model

test "words in base 16, worked by hand" {
  expect shown(hexadecimal, 0x5_10) == "0x1p+0"
  expect shown(hexadecimal, 0x6_01) == "0x1p+0"
  expect shown(hexadecimal, 0xd_c8) == "-0x1.9p+3"
  expect shown(hexadecimal, 0x3_80) == "0x1p-5"
  expect shown(hexadecimal, 0xb_00) == "-0"
  expect Layout(hexadecimal).read(0x1000) fails WordTooWide { word: 0x1000 }
}

test "every word of a tiny layout reads as the model says" (seed: u64) {
  var rng = random.new(seed)
  machine = invent.machine(edit rng, invent.tiny)
  layout = Layout(machine)
  for word in invent.every_word(machine) {
    expect model.reading(machine, word).agrees_with(layout.read(word))
  }
}

test "words of a wide layout read as the model says" (seed: u64) {
  var rng = random.new(seed)
  machine = invent.machine(edit rng, invent.Limits { exponent: 48, fraction: 63 })
  layout = Layout(machine)
  for _ in 0..100 {
    word = invent.word(edit rng, machine)
    expect model.reading(machine, word).agrees_with(layout.read(word))
  }
}
