// Patterns that would miss the words that they're meant to reserve.

import ../machines { ieee_single }
import ../refloat { BadDescription, Description, Layout, Meaning, Pattern, Reserved }

// Returns the layout with one more pattern, after its others.
fn adding(layout: Description, meaning: Meaning, pattern: Pattern) -> Description {
  Description { ..layout, reserved: layout.reserved + [Reserved { meaning, pattern }] }
}

test "a name that's added for a NaN is refused, or read" {
  layout = Layout(
    adding(ieee_single, :named("missing"), :word(0x7fc0_0001))
  ) catch BadDescription(_) {
    return
  }

  expect "{layout.read(0x7fc0_0001)}" == "missing"
}
