# Notes

## Open questions
None.

## Rules that always hold
1. A value that the target can hold is always converted exactly.
2. Any other value in range is rounded only once, straight to a neighbor that the target can hold.
3. A pair of layouts is called lossless only if every word converts and keeps its value or its
   meaning. The sign of a zero is part of a value. A NaN's payload, an unnormalized spelling and the
   sign of a named pattern aren't.
4. A reserved pattern never silently becomes an ordinary number.
5. An ordinary number in range never becomes a reserved pattern.
6. Every value is counted once, under what really happened to it.
7. Unless the caller gives a count, no set bit of the data is dropped as padding.
8. Apart from the stand-in, and one unlisted sign bit becoming another, a reserved pattern only
   becomes a word that the target's description lists with the same meaning. So for rule 1, a target
   doesn't hold a listed NaN just by having an unlisted sign bit.
9. Cutting a field into pieces, or moving the exponent's sign, moves those bits and changes no value
   or outcome.
10. Keeping payloads changes nothing but the fraction of a listed NaN that becomes a NaN. It's off
    unless the caller asks, and slows no other word.
11. An array's words get the same answers as they do singly.
12. With payloads kept, an IEEE single NaN that goes to IEEE double and back is the same word.
13. If the target's words have at least 8 bits, pieces that are accepted onto one output, empty at
    first, read back as all their words in order.
14. Every pattern of an accepted description matches a word that has its meaning.
15. With payloads kept, a NaN whose payload would spell something else in the target gets the word
    that it has with the option off, and counts as `reserved`.

## Other rules
- A word has at most 64 bits, of which at most 48 are the exponent, with all its pieces and its
  sign. Wider layouts are refused.
- A description with two signs of the exponent, or with no other bit of exponent, is refused.
- A base that isn't a power of two is refused, so there are no decimal machines.
- The contents of unused bits aren't carried over, and don't count as a loss.
- A fraction that's narrower than one digit of its base is refused, and so is a layout whose every
  zero is reserved.
- A reserved pattern that's empty, runs past its field or sets an unused bit is refused. One that
  only repeats what earlier patterns say is accepted.
- If a description has several faults, any one may be named.
- An unlisted sign bit is a negative NaN. It becomes the target's listed negative NaN if there is one,
  or else the target's unlisted sign bit, or else a listed positive NaN.
- A two's complement layout has no negative zero, even if an unnormalized zero has its sign bit set.
- A NaN or a named pattern keeps its sign if the target allows, and it's no loss if it doesn't. An
  infinity only ever becomes one of the same sign. No meaning is turned into another, so an infinity
  isn't written as a NaN unless that's the stand-in.
- Range is judged before rounding. A value just above the largest number is an overflow even though
  it becomes that number, and one that's only rounded to a subnormal isn't an underflow.
- An overflow becomes an infinity only if it would be rounded past the largest number, were nothing
  reserved and the exponent unlimited. So a tie stays finite if the largest number is even.
- A negative number overflows a target that has no negative numbers, and becomes zero, even if the
  target has -infinity. The same goes for positives.
- A number that underflows to zero keeps its sign if the target has that zero.
- Where reserved patterns leave a gap, a number in it is in range, and counts as rounded however wide
  the gap is. It goes to the gap's edge. A tie goes to the multiple of the higher power of two, and
  failing that toward zero.
- A meaning is written as the lowest exponent code and fraction that its first pattern has of that
  sign, leaving out what earlier patterns took. A zero is written with the lowest ones too, even if
  that code is -0, and without a sign bit that it doesn't need.
- A payload that's kept replaces only that fraction. If the target lists no NaN with that sign, code
  and payload, the payload is dropped, even if a NaN with another sign or code could have held it.
- A number's most normalized word has the lowest exponent by value, not by code. It's written with
  an exponent of -0 only if the same word with +0 is reserved, which an unlisted sign bit is.
- Bytes that aren't a whole number of words are refused. That and the other refusals of a size come
  before the refusal of a cut. Next is that of an output that ends inside a word, and last is that
  of any word.
