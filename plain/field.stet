// Writes one value as printf would, with its flags, its width and its precision.

import printf
import ../record { KeptString }
import ./template { Base, FloatLetter, Precision, Style }

// A value that's written out but not yet padded. Padding with zeros goes between the prefix and
// the body.
pub data Field { sign: Str = "", prefix: Str = "", body: List<u8>, takes_zeros: Bool = false }

pub fn put(edit out: List<u8>, field: Field, style: Style) {
  // Padding only adds to a field, and a width never cuts one.
  spec size = field.sign.size + field.prefix.size + field.body.size
  spec fill = max(style.width - size, 0)
  spec lead = field.sign.bytes + field.prefix.bytes
  claim out == old out + lead + field.body + [u8(' ')].repeat(fill)
    or out == old out + [u8(' ')].repeat(fill) + lead + field.body
    or (field.takes_zeros and out == old out + lead + [u8('0')].repeat(fill) + field.body)

  padding = max(style.width - field.sign.size - field.prefix.size - field.body.size, 0)
  pads_with_zeros = field.takes_zeros and style.is_zero_padded and not style.is_left_aligned

  if not style.is_left_aligned and not pads_with_zeros { out.grow_by(padding, ' ') }
  out.extend(field.sign)
  out.extend(field.prefix)
  if pads_with_zeros { out.grow_by(padding, '0') }
  out.extend(field.body)
  if style.is_left_aligned { out.grow_by(padding, ' ') }
}

pub fn signed(n: Int, style: Style) -> Field {
  claim spells(result.body, 10, max(n, -n))
  claim (result.sign == "-") == (n < 0), result.sign is "" | "-" | "+" | " ", result.prefix == ""

  magnitude = u64(if n < 0 { -i128(n) } else { i128(n) })
  Field { ..unsigned(magnitude, :decimal, style), sign: sign(n < 0, style) }
}

pub fn unsigned(n: u64, base: Base, style: Style) -> Field {
  claim spells(result.body, if base == :octal { 8 } else if base == :decimal { 10 } else { 16 }, n)
  claim result.sign == "", result.body.size > 0 or (n == 0 and style.precision == some(0))

  var body = digits(n, base, style.precision else 1)
  if style.is_alternate and base == :octal and body.first() != some('0') {
    proof leading_zero(body, 8)
    body.insert(0, '0')
  }

  Field {
    prefix: if style.is_alternate and n != 0 { base.prefix } else { "" },
    body,
    takes_zeros: style.precision is none,
  }
}

// C leaves the look of a pointer open, and this is glibc's.
pub fn pointer(address: u64, style: Style) -> Field {
  if address == 0 { return Field { body: "(nil)".bytes } }
  Field { ..unsigned(address, :hex, style), sign: sign(false, style), prefix: "0x" }
}

pub fn float(bits: u64, letter: FloatLetter, style: Style) -> Field {
  x = F64.from_bits(bits)

  // The package printf works out the exact digits. It's never given a sign or a width.
  flag = if style.is_alternate { "#" } else { "" }
  precision = if style.precision is some(places) { ".{places}" } else { "" }
  text = printf.format("%{flag}{precision}{Char(letter)}", [:float(x.abs())]) catch e {
    panic("a float's conversion is always valid: {e}")
  }

  prefix = if letter == 'a' and x.is_finite() {
    "0x"
  } else if letter == 'A' and x.is_finite() {
    "0X"
  } else {
    ""
  }

  Field {
    sign: sign((bits >> 63) == 1, style),
    prefix,
    body: text.bytes.strip_prefix(prefix) else panic("%a begins with 0x"),
    takes_zeros: x.is_finite(),
  }
}

// The mark is added after the precision has been applied, so that no precision can hide it.
pub fn string(kept: KeptString, style: Style) -> Field {
  shown = kept.bytes.first_items(style.precision else kept.bytes.size)
  Field { body: concat([shown, cut_mark(kept.cut)]) }
}

// This is glibc's too, which prints nothing in place of a part of the word.
pub fn null_string(style: Style) -> Field {
  word = "(null)"
  Field { body: if style.precision is some(most) and most < word.size { [] } else { word.bytes } }
}

// Returns what follows a string that has lost its last `cut` bytes.
pub fn cut_mark(cut: u64) -> Text {
  claim if cut == 0 {
    result == ""
  } else {
    result.starts_with("[...") and result.ends_with(" cut]")
  }

  match cut {
    0 => ""
    1 => "[...1 byte cut]"
    else => "[...{cut} bytes cut]"
  }
}

fn sign(is_negative: Bool, style: Style) -> Str {
  if is_negative { "-" } else if style.has_plus { "+" } else if style.has_space { " " } else { "" }
}

// Zero has no digits of its own, which is how `%.0d` comes to print nothing for it.
fn digits(n: u64, base: Base, at_least: Precision) -> List<u8> {
  claim spells(result, base.radix, n), result.size >= at_least

  var written = List<u8>(), rest = n
  while rest > 0 or written.size < at_least {
    invariant value_before(rest, written, base.radix) == n
    decreases (rest, max(at_least - written.size, 0))

    digit = u8(rest % base.radix)
    byte = digit_byte(digit, base)
    proof one_more_digit(rest / base.radix, written, byte, base.radix)
    written.push(byte)
    rest /= base.radix
  }

  proof reversed_value(written, base.radix)
  written.reverse()
  written
}

fn digit_byte(digit: u8, base: Base) -> u8 {
  require digit < 16

  if digit < 10 { return '0' + digit }
  if base == :upper_hex { 'A' + digit - 10 } else { 'a' + digit - 10 }
}

// ---- The rest is only for the proofs. ----

// Read as digits in that radix, the bytes are exactly `n`.
pub spec fn spells(bytes: [u8], radix: Int, n: Int) -> Bool {
  (every byte in bytes { digit_of(byte) < radix }) and value_of_digits(bytes, radix) == n
}

// The number whose high part is `high`, and whose other digits are these, lowest first.
spec fn value_before(high: Int, low: [u8], radix: Int) -> Int {
  if low.size == 0 {
    high
  } else {
    value_before(high, low[1..], radix) * radix + digit_of(low[0])
  }
}

proof fn one_more_digit(high: Int, low: [u8], byte: u8, radix: Int) {
  claim value_before(high, low + [byte], radix)
    == value_before(high * radix + digit_of(byte), low, radix)

  if low.size > 0 { one_more_digit(high, low[1..], byte, radix) }
}

proof fn reversed_value(low: [u8], radix: Int) {
  claim value_of_digits(low.reversed(), radix) == value_before(0, low, radix)

  if low.size > 0 { reversed_value(low[1..], radix) }
}

proof fn leading_zero(bytes: [u8], radix: Int) {
  claim value_of_digits(['0'] + bytes, radix) == value_of_digits(bytes, radix)

  if bytes.size > 0 { leading_zero(bytes[..bytes.size - 1], radix) }
}
