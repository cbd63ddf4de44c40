// Moving between words and bytes.

import random
import ../machines { ibm_single, ieee_single, pdp10_single, vax_f }
import ../refloat { Layout, Order, WordTooWide }
import ./helpers { of_width }
import ./model

test "the number 1, as each machine stores it" {
  expect Layout(ibm_single).pack([0x4110_0000]) == [0x41, 0x10, 0, 0]
  expect Layout(ieee_single).pack([0x3f80_0000]) == [0, 0, 0x80, 0x3f]
  expect Layout(vax_f).pack([0x4080_0000]) == [0x80, 0x40, 0, 0]
  expect Layout(pdp10_single).pack([0o201_400_000_000, 1]) == [0x40, 0xc0, 0, 0, 0, 0, 0, 0, 1]
}

test "every width and order packs as the model does, on each side of a batch's edge" {
  order = each(Order.all)
  var rng = random.new(1)
  for width in 2..=64 {
    if order is :pdp_endian and width % 16 != 0 {
      expect Layout(of_width(width, order)) fails :odd_pdp_width
      continue
    }

    layout = Layout(of_width(width, order))
    for count in [0, 1, 7, 255, 256, 257, 515] {
      words = List.filled_by(count, _ => rng.next() >> (64 - width))
      packed = model.pack(of_width(width, order), words)
      expect layout.pack(words) == packed and layout.packed_size(count) == packed.size
      expect layout.unpack(packed, count) == words
      if width >= 8 { expect layout.unpack(packed) == words }
    }
  }
}

test "bytes that aren't the size of their words are refused" {
  expect Layout(ibm_single).unpack([1, 2, 3, 4, 5]) fails :not_whole_words(5)
  expect Layout(ibm_single).unpack([1, 2, 3, 4], 2) fails :not_the_count(4, 2)
  expect Layout(of_width(64)).unpack([], 1 << 56) fails :not_the_count(0, _)

  // Three bytes hold three words of six bits, or four.
  expect Layout(of_width(6)).unpack([1, 2, 3]) fails :needs_count(3)
  expect Layout(of_width(6)).unpack([4, 0]) == [1, 0]
}

test "a word that's too wide isn't packed" {
  expect Layout(of_width(6)).pack([63, 64]) fails WordTooWide { word: 64 }
}
