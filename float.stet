// Writes a double as printf would.
//
// Most fields show under 19 digits. Then the number times a power of ten is rounded to an integer,
// which takes a multiplication or two. exact_float has the other cases.

import ./digits { powers_of_ten }
import ./exact_float { Notation, exponent_bits }
import ./field { Lead, Style, appends }
import ./rules/floats
import ./rules/numerals { last_digits, numeral }
import ./tables { tabulate }

// How many digits come after the point.
pub type Places = Int where 0 <= it <= max_places

const max_places = 19

// The most digits that `significant` works out.
const max_significant = 17

// The power of ten of a number's first digit.
pub type Power = Int where -308 <= it <= 309

// A rounded number: `n` with a point before its last `places` digits, and then any exponent.
pub data Short { n: u64, places: Places, exponent: Power? }

pub inline fn fixed(edit out: List<u8>, at: Size, bits: u64, style: Style) -> Size {
  proved require at <= out.size

  claim appends(old out, at, floats.shown(bits, :fixed, style), out, result)

  number = short_fixed(bits, style) else return exactly(edit out, at, bits, :fixed, style)
  put(edit out, at, bits, number, style)
}

pub inline fn short_fixed(bits: u64, style: Style) -> Short? {
  places = try Places.of(exact_float.precision_of(style))
  Short { n: try scaled_up(bits, places), places, exponent: none }
}

// Writes a number that is rounded to a count of digits.
pub fn rounded(edit out: List<u8>, at: Size, bits: u64, notation: Notation, style: Style) -> Size {
  proved require at <= out.size, notation is :exponent | :general

  claim appends(old out, at, floats.shown(bits, notation, style), out, result)

  number =
    short_rounded(bits, notation, style) else return exactly(edit out, at, bits, notation, style)
  put(edit out, at, bits, number, style)
}

pub inline fn short_rounded(bits: u64, notation: Notation, style: Style) -> Short? {
  is_general = notation == :general
  count = max(exact_float.precision_of(style) + Int(not is_general), 1)
  (found, power) = try significant(bits, count)

  has_exponent = not (is_general and -4 <= power < count)
  var n = found, places = if has_exponent { count - 1 } else { count - 1 - power }
  if is_general and not style.is_alternate {
    while places > 0 and n % 10 == 0 { (n, places) = (n / 10, places - 1) }
  }

  if places > max_places { return none }
  Short { n, places, exponent: if has_exponent { some(power) } else { none } }
}

// This takes any double, in any style.
pub fn exactly(edit out: List<u8>, at: Size, bits: u64, notation: Notation, style: Style) -> Size {
  proved require at <= out.size

  claim appends(old out, at, floats.exactly(bits, notation, style), out, result)

  is_finite = exact_float.is_finite(bits)
  lead = Lead {
    sign: sign_of(bits, style),
    prefix: if notation == :hex and is_finite { field.hex_prefix(style.is_upper) } else { 0 },
    takes_zeros: is_finite,
  }

  field.text(edit out, at, lead, exact_float.text(bits, notation, style), style)
}

inline fn sign_of(bits: u64, style: Style) -> u8 { field.sign_of((bits >> 63) == 1, style) }

inline fn put(edit out: List<u8>, at: Size, bits: u64, number: Short, style: Style) -> Size {
  proved require at <= out.size

  claim appends(old out, at, floats.briefly(bits, number, style), out, result)

  Short { n, places, exponent } = number
  unit = powers_of_ten[places]
  (whole, fraction) = (n / unit, n % unit)
  count = whole_count(whole)
  number_size = count + Int((places > 0) | style.is_alternate) + places
  size = number_size + if exponent is some(power) { 4 + Int(power.abs() >= 100) } else { 0 }
  lead = Lead { sign: sign_of(bits, style), takes_zeros: true }
  field.put(edit out, at, style, lead, size, (edit body) => {
    digits.put_decimal(edit body, whole, count)
    body[count] = '.'
    digits.put_decimal(edit body[count + 1..], fraction, places)
    if exponent is some(power) { put_exponent(edit body[number_size..], power, style) }
  })
}

// There's a digit before the point even if it's a zero.
inline fn whole_count(n: u64) -> digits.Count {
  claim last_digits(n, 10, false, result) == if n == 0 { ['0'] } else { numeral(n, 10, false) }

  max(digits.decimal_count(n), 1)
}

inline fn put_exponent(edit out: [u8], power: Power, style: Style) {
  require out.size >= 5

  claim floats.exponent(power, style).is_prefix_of(out)

  out[0] = if style.is_upper { 'E' } else { 'e' }
  out[1] = if power < 0 { '-' } else { '+' }
  out[2] = '0' + u8(power.abs() / 100)
  out.store_le16(2 + Int(power.abs() >= 100), digits.pair(power.abs() % 100))
}

// Returns the number's first `count` digits, rounded, and the power of ten of the first.
inline fn significant(bits: u64, count: Int) -> (u64, Power)? {
  require count >= 1

  if count > max_significant { return none }
  if (bits <<% 1) == 0 { return (0, 0) }
  if not 0 < exponent_bits(bits) < 0x7ff { return none }

  // 78913 / 2^18 is close enough to log10(2) that this is right, or else one too small.
  guess = ((exponent_bits(bits) - 1023) * 78_913) >> 18
  n = try scaled(bits, count - 1 - guess)
  if n < powers_of_ten[count] { return (n, guess) }
  (try scaled(bits, count - 2 - guess), guess + 1)
}

// These return the number's magnitude times 10^power, rounded to an integer, and a tie to an even
// one. They return none where they can't.
inline fn scaled(bits: u64, power: Int) -> u64? {
  if 0 <= power <= max_scale { scaled_up(bits, power) } else { scaled_far(bits, power) }
}

// 10^power is mantissa * 2^-shift, and the mantissa's top bit is set. That's exact while 5^power
// fits in a word.
data Scale { mantissa: u64, shift: i16 }

const max_scale = 27

const scales: [Scale; max_scale + 1] = tabulate(Scale { mantissa: 0, shift: 0 }, power => {
  fives = u64(5).pow(power)
  Scale { mantissa: fives << fives.leading_zeros(), shift: i16(fives.leading_zeros() - power) }
})

// A normal double is this times 2^(exponent_bits - 1084). Zero and the subnormals come out as some
// other tiny number, which `scaled_up` rounds to 0 as it would them.
inline fn short_mantissa(bits: u64) -> u64 { ((bits <<% 11) | (1 << 63)) >> 2 }

inline fn scaled_up(bits: u64, power: Int) -> u64? {
  require 0 <= power <= max_scale

  scale = scales[power]
  mantissa = short_mantissa(bits)
  (high, low) = (mantissa.mul_high(scale.mantissa), mantissa *% scale.mantissa)

  // `high` has this many bits after the point. It's under 2^62, so 63 or more leave under a half.
  fraction_bits = min(Int(scale.shift) + 1020 - exponent_bits(bits), 63)
  if fraction_bits < 1 { return none }

  // The lowest bit of `rest` is free, and setting it breaks a tie upward.
  n = high >> fraction_bits
  rest = (high <<% (64 - fraction_bits)) | u64(low != 0) | (n & 1)
  n + u64(rest > (1 << 63))
}

// Every 28th power of ten from 10^-308 to 10^308, rounded down.
const far_scales: [Scale; 23] = [
  Scale { mantissa: 0xe61a_cf03_3d1a_45df, shift: 1087 },
  Scale { mantissa: 0xe858_ad24_8f5c_22c9, shift: 994 },
  Scale { mantissa: 0xea9c_2277_23ee_8bcb, shift: 901 },
  Scale { mantissa: 0xece5_3cec_4a31_4ebd, shift: 808 },
  Scale { mantissa: 0xef34_0a98_172a_ace4, shift: 715 },
  Scale { mantissa: 0xf188_99b1_bc3f_8ca1, shift: 622 },
  Scale { mantissa: 0xf3e2_f893_dec3_f126, shift: 529 },
  Scale { mantissa: 0xf643_35bc_f065_d37d, shift: 436 },
  Scale { mantissa: 0xf8a9_5fcf_8874_7d94, shift: 343 },
  Scale { mantissa: 0xfb15_8592_be06_8d2e, shift: 250 },
  Scale { mantissa: 0xfd87_b5f2_8300_ca0d, shift: 157 },
  Scale { mantissa: 0x8000_0000_0000_0000, shift: 63 },
  Scale { mantissa: 0x813f_3978_f894_0984, shift: -30 },
  Scale { mantissa: 0x8281_8f12_81ed_449f, shift: -123 },
  Scale { mantissa: 0x83c7_088e_1aab_65db, shift: -216 },
  Scale { mantissa: 0x850f_adc0_9923_329e, shift: -309 },
  Scale { mantissa: 0x865b_8692_5b9b_c5c2, shift: -402 },
  Scale { mantissa: 0x87aa_9aff_7904_2286, shift: -495 },
  Scale { mantissa: 0x88fc_f317_f222_41e2, shift: -588 },
  Scale { mantissa: 0x8a52_96ff_e33c_c92f, shift: -681 },
  Scale { mantissa: 0x8bab_8eef_b640_9c1a, shift: -774 },
  Scale { mantissa: 0x8d07_e334_5563_7eb2, shift: -867 },
  Scale { mantissa: 0x8e67_9c2f_5e44_ff8f, shift: -960 },
]

// This takes only a normal double. The power of ten isn't exact here, so it gives up near a tie.
fn scaled_far(bits: u64, power: Int) -> u64? {
  if not -308 <= power < 336 { return none }

  (far, near) = (far_scales[(power + 308) / 28], scales[(power + 308) % 28])
  fraction_bits = Int(far.shift) + Int(near.shift) + 956 - exponent_bits(bits)
  if not 2 <= fraction_bits <= 63 { return none }

  // The product of the scales is under 2 too small, so this is under 1.5 too small.
  high = short_mantissa(bits).mul_high(far.mantissa.mul_high(near.mantissa))
  half = u64(1) << (fraction_bits - 1)
  rest = high & (2 * half - 1)
  if half - 1 <= rest <= half { return none }
  (high >> fraction_bits) + u64(rest > half)
}
