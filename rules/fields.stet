// What printf shows for one value, in a given style.

import ../field { Style }
import ./numerals { Radix, numeral }

// A width only adds to a field. Zeros go between its lead, which is any sign and prefix, and its
// body.
pub spec fn padded(lead: [u8], body: [u8], takes_zeros: Bool, style: Style) -> List<u8> {
  opaque

  fill = style.width - lead.size - body.size
  match style.padding {
    :spaces_after => lead + body + repeated_byte(' ', fill)
    :zeros if takes_zeros => lead + repeated_byte('0', fill) + body
    else => repeated_byte(' ', fill) + lead + body
  }
}

pub spec fn sign(is_negative: Bool, style: Style) -> List<u8> {
  if is_negative { ['-'] } else if style.sign == 0 { [] } else { [style.sign] }
}

// An integer's precision is its least number of digits, and it turns off padding with zeros.
pub spec fn integer(lead: [u8], digits: [u8], least_zeros: Int, style: Style) -> List<u8> {
  least_digits = if style.precision < 0 { 1 } else { Int(style.precision) }
  zeros = repeated_byte('0', max(least_digits - digits.size, least_zeros))
  padded(lead, zeros + digits, style.precision < 0, style)
}

pub spec fn decimal(n: Int, style: Style) -> List<u8> {
  integer(sign(n < 0, style), numeral(max(n, -n), 10, false), 0, style)
}

pub spec fn octal(n: Int, style: Style) -> List<u8> {
  integer([], numeral(n, 8, false), if style.is_alternate { 1 } else { 0 }, style)
}

pub spec fn hex(n: Int, style: Style) -> List<u8> {
  prefix: List<u8> = if style.is_alternate and n != 0 { hex_prefix(style.is_upper) } else { [] }
  integer(prefix, numeral(n, 16, style.is_upper), 0, style)
}

pub spec fn hex_prefix(is_upper: Bool) -> List<u8> {
  if is_upper { ['0', 'X'] } else { ['0', 'x'] }
}

pub spec fn pointer(address: Int, style: Style) -> List<u8> {
  if address == 0 { return padded([], "(nil)".bytes, false, style) }
  integer(sign(false, style) + hex_prefix(false), numeral(address, 16, style.is_upper), 0, style)
}

pub spec fn char(n: Int, style: Style) -> List<u8> {
  padded([], [u8(n.floor_mod(256))], false, style)
}

// `kept` is a string that has lost its last `cut` bytes. No precision hides the mark.
pub spec fn string(kept: [u8], cut: Int, style: Style) -> List<u8> {
  shown = if 0 <= style.precision < kept.size { kept[..Int(style.precision)] } else { kept }
  padded([], shown + cut_mark(cut), false, style)
}

pub spec fn cut_mark(cut: Int) -> List<u8> {
  if cut == 0 { return [] }
  "[...".bytes
    + numeral(cut, 10, false)
    + (if cut == 1 { " byte cut]" } else { " bytes cut]" }).bytes
}

pub spec fn null_string(style: Style) -> List<u8> {
  padded([], if 0 <= style.precision < 6 { [] } else { "(null)".bytes }, false, style)
}
