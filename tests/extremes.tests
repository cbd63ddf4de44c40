// Layouts at the limits of what can be described.

import random
import ../refloat { Converter, Description, Layout, Options }
import ./invent
import ./model

fn extreme(shape: Int, bias: Int) -> Description {
  match shape {
    0 => Description {
      fields: [:exponent(1), :fraction(63)],
      bias,
      leading_bit: :hidden_with_zero_word,
    }
    1 => Description {
      fields: [:sign, :exponent(1), :fraction(62)],
      base: 1 << 62,
      bias,
      negatives: :twos_complement_fraction,
    }
    2 => Description {
      fields: [:fraction(15), :exponent(48), :sign],
      base: 1 << 15,
      bias,
      negatives: :twos_complement,
    }
    3 => Description {
      fields: [:exponent(40), :fraction(15), :sign, :exponent(7), :exponent_sign(:sign_magnitude)],
      base: 1 << 15,
      bias,
      negatives: :twos_complement,
    }
    else => Description {
      fields: [:exponent(1), :fraction(1)],
      bias,
      leading_bit: :hidden_with_subnormals,
    }
  }
}

test "the widest fields, bases and biases" {
  biases = [-(1 << 48), 0, 1 << 48]
  (from, to) = (extreme(each(0..5), each(biases)), extreme(each(0..5), each(biases)))
  converter = Converter(Layout(from), Layout(to), Options { stand_in: 0 })

  var rng = random.new(1)
  words = List.filled_by(100, _ => invent.word(edit rng, from))
  singly = words.map(word => converter.convert_word(word))
  result = converter.convert(model.pack(from, words), words.size)
  expect result.packed == model.pack(to, singly.map(each => each.word))
  if converter.forecast().is_lossless() { expect result.tally.lost() == 0 }
  if from == to { expect converter.forecast().is_lossless() }

  for i, converted in singly {
    is_same = Layout(from).read(words[i]) == Layout(to).read(converted.word)
    expect is_same == (converted.outcome is :exact | :reserved)
  }
}
