// What's shown for a double.
//
// Unlike the other rules, this one takes its digits from the code, so it doesn't say that they're
// right, which is only tested. It says that they depend on nothing but the double and the style,
// and how they're laid out, signed and padded.

import ../exact_float { Notation }
import ../field { Style }
import ../float { Short }
import ./fields
import ./numerals { last_digits, numeral }

pub spec fn shown(bits: u64, notation: Notation, style: Style) -> List<u8> {
  opaque

  short = match notation {
    :fixed => float.short_fixed(bits, style)
    :exponent | :general => float.short_rounded(bits, notation, style)
    :hex => none
  }

  if short is some(number) { briefly(bits, number, style) } else { exactly(bits, notation, style) }
}

pub spec fn exactly(bits: u64, notation: Notation, style: Style) -> List<u8> {
  is_finite = (bits >> 52) % 2048 != 2047
  prefix: List<u8> = if notation == :hex and is_finite {
    fields.hex_prefix(style.is_upper)
  } else {
    []
  }

  lead = fields.sign(bits >= 1 << 63, style) + prefix
  fields.padded(lead, exact_float.text(bits, notation, style), is_finite, style)
}

pub spec fn briefly(bits: u64, number: Short, style: Style) -> List<u8> {
  body = with_point(number, style) + exponent(number.exponent, style)
  fields.padded(fields.sign(bits >= 1 << 63, style), body, true, style)
}

pub spec fn with_point(number: Short, style: Style) -> List<u8> {
  unit = Int(10).power(number.places)
  whole: List<u8> = if number.n / unit == 0 { ['0'] } else { numeral(number.n / unit, 10, false) }
  point: List<u8> = if number.places > 0 or style.is_alternate { ['.'] } else { [] }
  whole + point + last_digits(number.n % unit, 10, false, number.places)
}

pub spec fn exponent(power: Int?, style: Style) -> List<u8> {
  n = power else return []
  letter: u8 = if style.is_upper { 'E' } else { 'e' }
  sign: u8 = if n < 0 { '-' } else { '+' }
  [letter, sign] + last_digits(max(n, -n), 10, false, if -100 < n < 100 { 2 } else { 3 })
}
