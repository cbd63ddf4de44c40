# Reviews

## 2027-01-07, at e0f95d3
**No bug found.**

### What I tried
All of it went through a separate program that added the package as README.md says.
- About 20,000 pairs of invented layouts, and 2.4 million words, against a model of my own that was
  written from README.md and NOTES.md. Every reading, word, outcome, packed byte, tally and forecast
  agreed, singly and in arrays, with both roundings, and with and without a stand-in and payloads.
  The layouts had exponents of up to 48 bits, fractions of up to 63, fields in pieces, every kind of
  sign and overlapping patterns. The words were all of a tiny layout's, or else included ties, the
  ends of each range and the edges of each pattern.
- The same for all 225 pairs of the 15 ready-made machines, each described afresh.
- README.md's example, an empty array, and descriptions with absurd widths, bases, biases and ranges,
  which were each refused with a fitting message.
- 64 MB whole and in pieces of 8 words, long runs of NaNs and of -0, and 4,000 named words in each
  layout. No call took a second.

### For the owner to decide
README.md or NOTES.md names each of these, so none is counted as a bug. The first three could spoil
data with no warning.

1. **A dropped payload can turn into another code, even in a lossless pair.** With `keep_payloads`,
   the VAX F words 0x80000000 and 0x80400000 both become the double 0xfff8000000000000, which comes
   back as 0x80400000. The CDC's usual NaN, 0o17770000000000000000, comes back from a double as
   0o17774000000000000000. The double 0x7ff00000000007a2 becomes the single 0x7fc00000, just as
   0x7ff8000000000000 does. Each is `reserved`, with `lost()` at 0, and VAX F to double is
   still called lossless. This is NOTES.md's open question, and it doesn't only arise in narrowing.
   Should the caller be told?
2. **A code in a NaN's low bits is gone after narrowing.** With `keep_payloads`, the singles
   0x7fc00001 and 0x7fc00002 both become the half 0x7e00, and nothing is counted as lost. The ticket
   asked for this, but those are the very codes that it gives as its reason.
3. **Pieces that aren't a multiple of 8 words can be accepted, and come out wrong.**
   - Output: two calls of `convert_into`, each with one IEEE single 1.0, to the PDP-10, give "2 exact".
     The output's second word then reads as 0x1.8p-124, since the first call's padding is in the way.
   - Input: pack the PDP-10's 1.0, 0, 1.0, 1.0, and convert the first 5 bytes and then the next 9 to
     doubles. Both are accepted, and the second gives 8.8e-47 and 1.5e-39, as "2 exact".
4. **Unused bits are dropped without a word.** The Burroughs word 0o4000000000000001, which has its
   top bit set, becomes 1.0, `exact`. If that bit marks words that aren't numbers on some tape, no
   pattern can reserve them.
5. **A forecast slows sharply when patterns cross.** From a 32-bit layout to itself, with half of the
   patterns reserving one exponent and half one fraction, 50 patterns take 0.15 s, 100 take 1.2 s and
   200 take 15 s.

The owner has already settled that a number in a reserved gap is only `rounded`. It behaves so: if a
single reserves the codes 100 to 200, then 1000.0 becomes about 7.5e-9.

## 2027-01-07, a second review, at b3ff09b
**No bug found.**

### What I tried
I looked where the first review didn't.
- A million random draws of a pair of extreme layouts, with one-bit exponents, one-digit fractions,
  bases up to 2^62, biases of ±2^48 and fields cut into single bits. Half were twins that differed in
  one setting. Nothing panicked, no forecast between them took a second, and each source was lossless
  to itself. Arrays, single words, tallies and forecasts agreed with each other.
- 3,000 of those in seven builds: plain, release, `--dev`, `--min`, `--no-avx512`, JavaScript and
  Wasm. All gave the same checksum.
- Every finite IEEE single to a half, with both roundings, against the processor's own instruction.
- An array of over 2^32 words, and a refusal at its last one. The bytes, the tally and the index were
  right.
- A converter that's a constant, one shared by threads, and converting a list onto its own end.
- Known words of five formats that aren't ready-made: the Cray-1, Microsoft Binary Format, TMS320C3x,
  Xerox Sigma and FP8 E4M3.
- The demo, the benchmark, and the time of all 225 ready-made forecasts, which met README.md's figures.

### For the owner to decide
Each of these follows a documented rule or gap, so none is counted as a bug. The first three could
spoil data with no warning.

1. **A reserved word doesn't reserve its value.** Name the IBM single 0xc4270f00, which is -9999.0,
   "missing". Its unnormalized spelling 0xc50270f0 still becomes the IEEE single -9999.0, `exact`.
   The other way, a real -9999.0 is written as 0xc50270f0, `exact`, which a program that compares by
   value would take for "missing". Should README.md warn of that?
2. **A pattern that earlier ones hide completely is accepted, and does nothing.** Add the word
   0x7fc00001, named "missing", to the end of `machines.ieee_single.reserved`, and 0x7ff8000000000001
   to the double's. The first then becomes the plain NaN 0x7ff8000000000000, and the pair is called
   lossless. README.md does say to put the name first. An empty pattern is refused, so should this be?
3. **A pattern for either sign can cover only the positive.** On the 1750A single, reserve the code
   0x7f with `fraction: :only(0)` as infinity. 0x0000007f is then infinity, but 0x8000007f becomes
   the double -2^127, `exact`, since that negative's fraction counts as 2^23. description.stet says
   so, but README.md only mentions it for payloads.
4. **A forecast can take minutes where README.md says seconds.** This adds to the first review's
   fifth item. The times below are from a layout to itself, with a sign and no hidden bit. Few users
   would have so many patterns, and 20 that cross take 0.3 s.

   | Exponent | Fraction | Reserved as NaNs | Time |
   |-|-|-|-|
   | 15 bits | 48 bits | the code i × 640 and, separately, the fraction i × 2^42, for i from 1 to 50 | 57 s |
   | 20 bits | 43 bits | the word i × 0x9e3779b97f4a7c15 mod 2^64, for i from 1 to 1,000 | 216 s |
