// Writes any double at any precision, from all of its digits. The text has no sign and no "0x".

import ./digits
import ./field { Style }

// A conversion's letter: f, e, g or a.
pub type Notation = fixed | exponent | general | hex

const fraction_mask: u64 = (1 << 52) - 1

pub inline fn exponent_bits(bits: u64) -> Int { Int((bits >> 52) & 0x7ff) }
pub inline fn is_finite(bits: u64) -> Bool { exponent_bits(bits) != 0x7ff }

// The default isn't for %a, which shows as many digits as it needs.
pub inline fn precision_of(style: Style) -> Int {
  if style.precision < 0 { 6 } else { Int(style.precision) }
}

pub fn text(bits: u64, notation: Notation, style: Style) -> List<u8> {
  lower = lower_text(bits, notation, style)
  if style.is_upper { lower.upper_ascii() } else { lower }
}

fn lower_text(bits: u64, notation: Notation, style: Style) -> List<u8> {
  fraction = bits & fraction_mask
  if not is_finite(bits) {
    return copy (if fraction == 0 { "inf" } else { "nan" }).bytes
  }

  // The number is mantissa * 2^(power - 52).
  mantissa = if exponent_bits(bits) == 0 { fraction } else { fraction + (1 << 52) }
  power = if mantissa == 0 { 0 } else { max(exponent_bits(bits), 1) - 1023 }
  precision = precision_of(style)
  match notation {
    :fixed => {
      number = expand(mantissa, power - 52)
      number.rounded(number.point + precision).fixed(precision, style)
    }
    :exponent => expand(mantissa, power - 52).rounded(precision + 1).exponent(precision, style)
    :general => expand(mantissa, power - 52).general(max(precision, 1), style)
    :hex => hex(mantissa, power, style)
  }
}

// The number 0.DIGITS * 10^point. The digits neither begin nor end with a zero.
type Expansion { digits: List<u8>, point: Position }

// The range is far more than a double needs. It's only there to show that no sum overflows.
type Position = Int where -1074 <= it <= 1 << 57

const limb_base = 100_000_000

// Returns mantissa * 2^power, exactly. A negative power of 2 is a power of 5, with the point moved.
fn expand(mantissa: u64, power: Int) -> Expansion {
  require -1074 <= power <= 971

  claim result.point <= 1 << 56

  if mantissa == 0 { return Expansion { digits: [], point: 1 } }

  var limbs = List<u32>(), left = power.abs()
  push_limbs(edit limbs, mantissa)
  while left > 0 {
    step = min(left, if power > 0 { 31 } else { 13 })
    multiply(
      edit limbs,
      u32(if power > 0 { u64(1) << step } else { digits.powers_of_ten[step] >> step }),
    )
    left -= step
  }

  var all = List.filled(8 * limbs.size + 8, u8('0'))
  for i, limb in limbs {
    digits.put_decimal(edit all[8 * (limbs.size - 1 - i)..], u64(limb), 8)
  }

  whole = all[..8 * limbs.size].trim_start_chars("0")
  Expansion { digits: whole.trim_end_chars("0"), point: whole.size + min(power, 0) }
}

// The lowest limb comes first.
fn multiply(edit limbs: List<u32>, factor: u32) {
  require factor <= 1 << 31

  var carry: u64 = 0
  for edit limb in limbs {
    product = u64(limb) * u64(factor) + carry
    limb = u32(product % limb_base)
    carry = product / limb_base
  }

  push_limbs(edit limbs, carry)
}

fn push_limbs(edit limbs: List<u32>, n: u64) {
  var rest = n
  while rest > 0 {
    limbs.push(u32(rest % limb_base))
    rest /= limb_base
  }
}

// Rounds to its first `count` digits, and a tie to an even digit.
fn Expansion.rounded(self, count: Int) -> Expansion {
  require @point <= 1 << 56

  if count >= @digits.size { return self }
  if count < 0 { return Expansion { digits: [], point: @point } }

  is_tie = @digits[count] == '5' and count + 1 == @digits.size
  goes_up = if is_tie { @digit(count - 1) % 2 == 1 } else { @digits[count] >= '5' }
  if not goes_up {
    return Expansion { digits: @digits[..count].trim_end_chars("0"), point: @point }
  }

  // The nines at the end become zeros, and carry into the digit before them.
  last = @digits[..count].find_last_where(digit => digit < '9')
    else return Expansion { digits: ['1'], point: @point + 1 }

  Expansion { digits: @digits[..last] + [@digits[last] + 1], point: @point }
}

// There are zeros without end on both sides of the digits.
fn Expansion.digit(self, at: Int) -> u8 { @digits.get(at) else '0' }

// Appends the point, and `count` digits that begin with the one at `from`. Unless it's inline, the
// compiler arranges its callers so that the usual sentence takes 2% more instructions.
inline fn Expansion.put_places(self, edit out: List<u8>, from: Position, count: Int, style: Style) {
  require 0 <= count < 1 << 33

  if count > 0 or style.is_alternate { out.push('.') }

  // The zeros after the last digit are added at once, since a limit may hide thousands of them.
  before_zeros = (@digits.size - from).clamp(0, count)
  for at in from..from + before_zeros { out.push(@digit(at)) }
  out.grow_by(count - before_zeros, '0')
}

fn Expansion.fixed(self, places: Int, style: Style) -> List<u8> {
  require 0 <= places < 1 << 33

  var out = List<u8>()
  if @point <= 0 { out.push('0') }
  for at in 0..@point { out.push(@digit(at)) }
  @put_places(edit out, @point, places, style)
  out
}

fn Expansion.exponent(self, places: Int, style: Style) -> List<u8> {
  require 0 <= places < 1 << 33

  var out: List<u8> = [@digit(0)]
  @put_places(edit out, 1, places, style)
  power = @point - 1
  out.extend(if power < 0 { "e-" } else { "e+" })
  out.extend(power.abs().zero_pad(2))
  out
}

fn Expansion.general(self, precision: Int, style: Style) -> List<u8> {
  require 1 <= precision < 1 << 31, @point <= 1 << 56

  number = @rounded(precision)
  count = if style.is_alternate { precision } else { number.digits.size.clamp(1, precision) }
  if -4 < number.point <= precision {
    number.fixed(max(count - number.point, 0), style)
  } else {
    number.exponent(count - 1, style)
  }
}

// As in glibc, rounding may make the first digit a 2, and a subnormal's first digit is a 0.
fn hex(mantissa: u64, power: Int, style: Style) -> List<u8> {
  require mantissa < 1 << 53

  needed = 13 - min(mantissa.trailing_zeros() / 4, 13)
  places = if style.precision < 0 { needed } else { Int(style.precision) }
  kept = min(places, 13)
  unit = u64(1) << (4 * (13 - kept))
  (quotient, rest) = (mantissa / unit, mantissa % unit)
  all = (quotient + u64(2 * rest + quotient % 2 > unit)).hex(kept + 1).bytes

  var out = copy all.first_items(1)
  if places > 0 or style.is_alternate { out.push('.') }
  out.extend(all.last_items(kept))
  out.grow_by(places - kept, '0')
  out.extend(if power < 0 { "p{power}" } else { "p+{power}" })
  out
}
