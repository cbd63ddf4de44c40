// Positive numbers of up to 64 significant bits, held exactly and apart from any layout.

// This is bits × 2^(exponent - 63). The top bit is always set, so each number has one form, and
// comparing the fields in order compares the numbers.
pub data Magnitude { exponent: Int, bits: u64 } where bits >= 1 << 63

pub Magnitude is Ordered

// Returns significand × 2^unit.
internal fn Magnitude.of(significand: u64, unit: Int) -> Magnitude {
  require significand > 0

  spare = significand.leading_zeros()
  Magnitude { exponent: unit + 63 - spare, bits: significand << spare }
}

// Prints as a hexadecimal float, such as 0x1.8p+3 for 12.
pub Magnitude is Shown {
  fn text(self) -> Text {
    digits = (@bits <<% 1).hex(16)
    fraction = if (@bits <<% 1) == 0 {
      ""
    } else {
      ".{digits[..16 - (@bits <<% 1).trailing_zeros() / 4]}"
    }

    "0x1{fraction}p{if @exponent < 0 { "" } else { "+" }}{@exponent}"
  }
}
