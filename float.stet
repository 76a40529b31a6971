// Writes a double as printf would.

import hint
import ./exact_float { Notation }
import ./field { Lead, Style }

// This takes any double, in any style.
pub fn exactly(edit out: List<u8>, at: Size, bits: u64, notation: Notation, style: Style) -> Size {
  hint.no_inline()
  is_finite = exact_float.is_finite(bits)
  lead = Lead {
    sign: sign_of(bits, style),
    prefix: if notation == :hex and is_finite { field.hex_prefix(style.is_upper) } else { 0 },
    takes_zeros: is_finite,
  }

  field.text(edit out, at, lead, exact_float.text(bits, notation, style), style)
}

inline fn sign_of(bits: u64, style: Style) -> u8 { field.sign_of((bits >> 63) == 1, style) }
