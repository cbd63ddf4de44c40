// Patterns that would miss the words that they're meant to reserve.

import random
import ../machines { ieee_single }
import ../refloat { BadDescription, Description, Layout, Meaning, Pattern, Reserved }
import ./invent
import ./model

// Returns the layout with one more pattern, after its others.
fn adding(layout: Description, meaning: Meaning, pattern: Pattern) -> Description {
  Description { ..layout, reserved: layout.reserved + [Reserved { meaning, pattern }] }
}

test "a name that's added for a NaN is refused, or read" {
  layout = Layout(
    adding(ieee_single, :named("missing"), :word(0x7fc0_0001))
  ) catch BadDescription(_) {
    return
  }

  expect "{layout.read(0x7fc0_0001)}" == "missing"
}

// Returns each word of a tiny layout that the pattern matches.
fn matched(layout: Description, pattern: Pattern) -> List<u64> {
  invent.every_word(layout)
    .filter(word => model.matches(layout, pattern, model.fields_of(layout, word)))
}

test "each pattern of an accepted description matches a word that has its meaning" (seed: u64) {
  var rng = random.new(seed)
  var machine = invent.machine(edit rng, invent.tiny)
  machine.reserved.push(invent.reserved(edit rng, machine))
  layout = Layout(machine) catch BadDescription(_) { return }
  for each in machine.reserved {
    expect matched(machine, each.pattern)
      .any(word => layout.read(word).content == :reserved(each.meaning))
  }
}
