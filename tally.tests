test "each sum has just the outcomes that it should" {
  var tally = Tally {}
  for i, outcome in Outcome.all { tally.record(outcome, 1 << i) }
  expect "{tally}"
    == "1 exact, 2 rounded, 4 overflow, 8 underflow, 16 zero sign lost, 32 reserved, 64 replaced"
  expect tally.out_of_range() == 4 + 8
  expect tally.lost() == 2 + 4 + 8 + 16 + 64
  expect tally.total() == 127
}
