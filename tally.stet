// Counts what happened to the values of a conversion.

import ./target { Outcome }

// There's a field for each Outcome, and each value is counted in one of them.
pub data Tally {
  exact: Size = 0,
  rounded: Size = 0,
  overflow: Size = 0,
  underflow: Size = 0,
  zero_sign_lost: Size = 0,
  reserved: Size = 0,
  replaced: Size = 0,
}

pub fn Tally.count(self, outcome: Outcome) -> Size {
  match outcome {
    :exact => @exact
    :rounded => @rounded
    :overflow => @overflow
    :underflow => @underflow
    :zero_sign_lost => @zero_sign_lost
    :reserved => @reserved
    :replaced => @replaced
  }
}

pub fn Tally.out_of_range(self) -> Int { @overflow + @underflow }

// How many values didn't survive.
pub fn Tally.lost(self) -> Int { @rounded + @out_of_range() + @zero_sign_lost + @replaced }

pub fn Tally.total(self) -> Int { @exact + @reserved + @lost() }

pub fn Tally.record(edit self, outcome: Outcome, times: Size = 1) {
  claim every each: Outcome {
    @count(each) == (old self).count(each) + if each == outcome { times } else { 0 }
  }

  claim @total() == (old self).total() + times

  match outcome {
    :exact => @exact += times
    :rounded => @rounded += times
    :overflow => @overflow += times
    :underflow => @underflow += times
    :zero_sign_lost => @zero_sign_lost += times
    :reserved => @reserved += times
    :replaced => @replaced += times
  }
}

// Adds in the tally of another piece of the data.
pub fn Tally.add(edit self, other: Tally) {
  claim every each: Outcome { @count(each) == (old self).count(each) + other.count(each) }

  for outcome in Outcome.all { @record(outcome, other.count(outcome)) }
}

// Prints as "7 exact, 2 rounded", and leaves out what didn't happen.
pub Tally is Shown {
  fn text(self) -> Text {
    seen = Outcome.all.filter(outcome => @count(outcome) != 0)
    if seen.is_empty() { return "no values" }
    seen.map(outcome => "{@count(outcome)} {outcome.name.replace("_", " ")}").join(", ")
  }
}
