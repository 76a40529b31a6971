// Writes a double as printf would.
//
// Most fields show under 19 digits, of a number that isn't huge or tiny. Then the number times a
// power of ten is rounded to an integer, exactly, in 128 bits. exact_float has the other cases.

import arrays
import hint
import ./digits { powers_of_ten }
import ./exact_float { Notation, exponent_bits }
import ./field { Lead, Style }

// How many digits come after the point.
type Places = Int where 0 <= it <= max_places

const max_places = 19

// The most digits that `significant` works out.
const max_significant = 17

pub inline fn fixed(edit out: List<u8>, at: Size, bits: u64, style: Style) -> Size {
  if Places.of(exact_float.precision_of(style)) is some(places)
      and scaled_up(bits, places) is some(n) {
    return put(edit out, at, bits, n, places, none, style)
  }

  exactly(edit out, at, bits, :fixed, style)
}

// Writes a number that is rounded to a count of digits, so `notation` is :exponent or :general.
pub inline fn rounded(
  edit out: List<u8>,
  at: Size,
  bits: u64,
  notation: Notation,
  style: Style,
) -> Size {
  precision = exact_float.precision_of(style)
  is_general = notation == :general
  count = max(precision + Int(not is_general), 1)
  (found, power) = significant(bits, count) else return exactly(edit out, at, bits, notation, style)

  has_exponent = not (is_general and -4 <= power < count)
  var n = found, places = if has_exponent { count - 1 } else { count - 1 - power }
  if is_general and not style.is_alternate {
    while places > 0 and n % 10 == 0 { (n, places) = (n / 10, places - 1) }
  }

  if places > max_places { return exactly(edit out, at, bits, notation, style) }
  put(edit out, at, bits, n, places, if has_exponent { some(power) } else { none }, style)
}

// This takes any double, in any style.
pub fn exactly(edit out: List<u8>, at: Size, bits: u64, notation: Notation, style: Style) -> Size {
  hint.no_inline()
  is_finite = exact_float.is_finite(bits)
  lead = Lead {
    sign: sign_of(bits, style),
    prefix: if notation == :hex and is_finite { field.hex_prefix(style.is_upper) } else { 0 },
    takes_zeros: is_finite,
  }

  field.text(edit out, at, lead, exact_float.text(bits, notation, style), style)
}

inline fn sign_of(bits: u64, style: Style) -> u8 { field.sign_of((bits >> 63) == 1, style) }

// The power of ten of a number's first digit. It always takes two digits to write.
type Power = Int where -99 <= it <= 99

// Writes `n` with a point before its last `places` digits, and then any exponent.
inline fn put(
  edit out: List<u8>,
  at: Size,
  bits: u64,
  n: u64,
  places: Places,
  exponent: Power?,
  style: Style,
) -> Size {
  unit = powers_of_ten[places]
  (whole, fraction) = (n / unit, n % unit)
  count = digits.decimal_count(whole | 1)
  number_size = count + Int((places > 0) | style.is_alternate) + places
  size = number_size + if exponent is none { 0 } else { 4 }
  lead = Lead { sign: sign_of(bits, style), takes_zeros: true }
  field.put(edit out, at, style, lead, size, (edit body) => {
    digits.put_decimal(edit body, whole, count)
    body[count] = '.'
    digits.put_decimal(edit body[count + 1..], fraction, places)
    if exponent is some(power) {
      body[number_size] = if style.is_upper { 'E' } else { 'e' }
      body[number_size + 1] = if power < 0 { '-' } else { '+' }
      body.store_le16(number_size + 2, digits.pairs[power.abs()])
    }
  })
}

// Returns the number's first `count` digits, rounded, and the power of ten of the first.
inline fn significant(bits: u64, count: Int) -> (u64, Power)? {
  require count >= 1

  if count > max_significant { return none }
  if (bits <<% 1) == 0 { return (0, 0) }

  // 78913 / 2^18 is close enough to log10(2) that this is right, or else one too small.
  guess = ((exponent_bits(bits) - 1023) * 78_913) >> 18
  if not -99 <= guess < 99 { return none }

  n = try scaled(bits, count - 1 - guess)
  if n < powers_of_ten[count] { return (n, guess) }
  (try scaled(bits, count - 2 - guess), guess + 1)
}

// These return the number's magnitude times 10^power, rounded to an integer, and a tie to an even
// one. They may return none, if either is large.
inline fn scaled(bits: u64, power: Int) -> u64? {
  if 0 <= power <= max_scale { return scaled_up(bits, power) }
  if -max_places <= power < 0 { scaled_down(bits, -power) } else { none }
}

// 10^power is mantissa * 2^-shift, and the mantissa's top bit is set. That's exact while 5^power
// fits in a word.
data Scale { mantissa: u64, shift: i8 }

const max_scale = 27

const scales: [Scale; max_scale + 1] = arrays.filled_by(power => {
  fives = u64(5).pow(power)
  Scale { mantissa: fives << fives.leading_zeros(), shift: i8(fives.leading_zeros() - power) }
})

// A normal double is this times 2^(exponent_bits - 1086). Zero and the subnormals come out as some
// other tiny number, which rounds to 0 as they do.
inline fn top_aligned_mantissa(bits: u64) -> u64 { (bits <<% 11) | (1 << 63) }

inline fn scaled_up(bits: u64, power: Int) -> u64? {
  require 0 <= power <= max_scale

  scale = scales[power]
  mantissa = top_aligned_mantissa(bits) >> 2
  (high, low) = (mantissa.mul_high(scale.mantissa), mantissa *% scale.mantissa)

  // `high` has this many bits after the point. It's under 2^62, so 63 or more leave under a half.
  fraction_bits = min(Int(scale.shift) + 1020 - exponent_bits(bits), 63)
  if fraction_bits < 1 { return none }

  n = high >> fraction_bits
  n + u64(goes_up(high <<% (64 - fraction_bits), 1 << 63, low != 0, n))
}

inline fn scaled_down(bits: u64, power: Int) -> u64? {
  require 1 <= power <= max_places

  fraction_bits = 1086 - exponent_bits(bits)
  if not 1 <= fraction_bits <= 63 { return none }

  mantissa = top_aligned_mantissa(bits)
  whole = mantissa >> fraction_bits
  unit = powers_of_ten[power]
  n = whole / unit
  n + u64(goes_up(whole % unit, unit / 2, (mantissa <<% (64 - fraction_bits)) != 0, n))
}

// Whether `n` rounds up, if `rest` was left over, and perhaps a little more.
inline fn goes_up(rest: u64, half: u64, has_more: Bool, n: u64) -> Bool {
  (rest > half) | ((rest == half) & (has_more | (n % 2 == 1)))
}
