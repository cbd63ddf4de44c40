# Reviews

## 2027-01-07, at e0f95d3
**No bug found.**

### What I tried
All of it went through a separate program that added the package as README.md says.
- About 20,000 pairs of invented layouts, and 2.4 million words, against a model of my own that was
  written from README.md and NOTES.md. Every reading, word, outcome, packed byte, tally and forecast
  agreed, singly and in arrays, with both roundings, and with and without a stand-in and payloads.
  The layouts had exponents of up to 48 bits, fractions of up to 63, fields in pieces, every kind of
  sign and overlapping patterns. The words were all of a tiny layout's, or else included ties, the
  ends of each range and the edges of each pattern.
- The same for all 225 pairs of the 15 ready-made machines, each described afresh.
- README.md's example, an empty array, and descriptions with absurd widths, bases, biases and ranges,
  which were each refused with a fitting message.
- 64 MB whole and in pieces of 8 words, long runs of NaNs and of -0, and 4,000 named words in each
  layout. No call took a second.

### For the owner to decide
README.md or NOTES.md names each of these, so none is counted as a bug. The first three could spoil
data with no warning.

1. **A dropped payload can turn into another code, even in a lossless pair.** With `keep_payloads`,
   the VAX F words 0x80000000 and 0x80400000 both become the double 0xfff8000000000000, which comes
   back as 0x80400000. The CDC's usual NaN, 0o17770000000000000000, comes back from a double as
   0o17774000000000000000. The double 0x7ff00000000007a2 becomes the single 0x7fc00000, just as
   0x7ff8000000000000 does. Each is `reserved`, with `lost()` at 0, and VAX F to double is
   still called lossless. This is NOTES.md's open question, and it doesn't only arise in narrowing.
   Should the caller be told?
2. **A code in a NaN's low bits is gone after narrowing.** With `keep_payloads`, the singles
   0x7fc00001 and 0x7fc00002 both become the half 0x7e00, and nothing is counted as lost. The ticket
   asked for this, but those are the very codes that it gives as its reason.
3. **Pieces that aren't a multiple of 8 words can be accepted, and come out wrong.**
   - Output: two calls of `convert_into`, each with one IEEE single 1.0, to the PDP-10, give "2 exact".
     The output's second word then reads as 0x1.8p-124, since the first call's padding is in the way.
   - Input: pack the PDP-10's 1.0, 0, 1.0, 1.0, and convert the first 5 bytes and then the next 9 to
     doubles. Both are accepted, and the second gives 8.8e-47 and 1.5e-39, as "2 exact".
4. **Unused bits are dropped without a word.** The Burroughs word 0o4000000000000001, which has its
   top bit set, becomes 1.0, `exact`. If that bit marks words that aren't numbers on some tape, no
   pattern can reserve them.
5. **A forecast slows sharply when patterns cross.** From a 32-bit layout to itself, with half of the
   patterns reserving one exponent and half one fraction, 50 patterns take 0.15 s, 100 take 1.2 s and
   200 take 15 s.

The owner has already settled that a number in a reserved gap is only `rounded`. It behaves so: if a
single reserves the codes 100 to 200, then 1000.0 becomes about 7.5e-9.
