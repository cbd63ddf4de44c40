# Notes

## Rules that always hold
1. A value that the target can hold is always converted exactly.
2. Any other value in range is rounded only once, straight to a neighbor that the target can hold.
   So it never becomes a reserved pattern.
3. A pair of layouts is called lossless only if every word converts and keeps its value or its
   meaning. The sign of a zero is part of a value. A NaN's payload, an unnormalized spelling and the
   sign of a named pattern aren't.
4. A reserved pattern never silently becomes an ordinary number. Apart from the stand-in, and one
   unlisted sign bit becoming another, it only becomes a word that the target's description lists
   with the same meaning. So for rule 1, a target doesn't hold a listed NaN just by having an
   unlisted sign bit.
5. Every value is counted once, under what really happened to it.
6. An array's words get the same answers as they do singly.
7. Unless the caller gives a count, no set bit of the data is dropped as padding.
8. If the target's words have at least 8 bits, pieces of data that are accepted onto one output,
   empty at first, read back as all their words in order.
9. Splitting a field, or moving the exponent's sign, moves those bits and changes no value or
   outcome.
10. Every pattern of an accepted description matches a word that has its meaning.
11. Payloads are only kept if the caller asks. That changes nothing but the fraction of a listed NaN
    that becomes a NaN, and slows no other word. A NaN whose payload would spell something else gets
    the word that it has with the option off, and counts as `reserved`. An IEEE single NaN that goes
    to IEEE double and back with its payload is the same word.

## Other rules
### Refusals
- A description is refused if its exponent has over 48 bits in all, with any sign. So is one with two
  signs of the exponent, or with no other bit of exponent.
- A fraction that's narrower than one digit of its base is refused, and so is a layout whose every
  zero is reserved.
- A reserved pattern that's empty, runs past its field or sets an unused bit is refused. One that
  only repeats what earlier patterns say is accepted.
- If a description has several faults, any one may be named.
- Bytes that aren't a whole number of words are refused. That and the other refusals of a size come
  before the refusal of a cut. Next is that of an output that ends inside a word, and last is that
  of any word.

### Signs
- A two's complement layout has no negative zero, even if an unnormalized zero has its sign bit set.
- A NaN or a named pattern keeps its sign if the target allows.
- An unlisted sign bit is a negative NaN. It becomes the target's listed negative NaN if there is one,
  or else the target's unlisted sign bit, or else a listed positive NaN.

### Which word is written
- An overflow becomes an infinity only if it would be rounded past the largest number, were nothing
  reserved and the exponent unlimited. So a tie stays finite if the largest number is even.
- Where reserved patterns leave a gap, a number in it is in range, and counts as rounded however wide
  the gap is. It goes to the gap's edge. A tie goes to the multiple of the higher power of two, and
  failing that toward zero.
- A meaning is written as the lowest exponent code and fraction that its first pattern has of that
  sign, leaving out what earlier patterns took. A zero gets the lowest fraction too, and no sign bit
  that it doesn't need.
