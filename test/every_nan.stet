// Takes every IEEE single NaN to IEEE double and back through the built package, keeping payloads.

import ../machines
import ../refloat { Converter, Layout, Options, Tally }

const nans_per_sign = (1 << 23) - 1

fn main() -> u8 {
  (single, double) = (Layout(machines.ieee_single), Layout(machines.ieee_double))
  options = Options { keep_payloads: true }
  (widen, narrow) = (Converter(single, double, options), Converter(double, single, options))
  all_reserved = Tally { reserved: nans_per_sign }
  for first in [u64(0x7f80_0001), 0xff80_0001] {
    nans = single.pack(List.filled_by(nans_per_sign, i => first + u64(i)))
    there = widen.convert(nans)
    back = narrow.convert(there.packed)
    if back.packed != nans or there.tally != all_reserved or back.tally != all_reserved {
      Log.line("wrong: the NaNs from 0x{first.hex(8)} on")
      return 1
    }
  }

  0
}
