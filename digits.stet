// Writes the digits of a number, eight at a time.
//
// How many digits a number has is hard to predict, so nothing here loops over them. Each function
// writes whole words, and may leave up to eight bytes of rubbish after the digits.

import ./tables { tabulate }

pub const powers_of_ten: [u64; 20] = tabulate(u64(0), power => u64(10).pow(power))

// The most digits that a u64 has, which is in octal.
pub type Count = Int where 0 <= it <= 22

// These count no digits for zero, which is how `%.0d` comes to print nothing for it.
pub inline fn decimal_count(n: u64) -> Count {
  guess = ((n | 1).bit_width() * 1233) >> 12  // 1233 / 4096 is just under log10(2).
  guess + Int(n >= powers_of_ten[guess])
}

pub inline fn hex_count(n: u64) -> Count { (n.bit_width() + 3) / 4 }
pub inline fn octal_count(n: u64) -> Count { (n.bit_width() + 2) / 3 }

// Writes `n` as `count` digits, with zeros in front if it has fewer.
pub inline fn put_decimal(edit out: [u8], n: u64, count: Count) {
  require count + 8 <= out.size

  low = eight_digits(n % 100_000_000)
  if count <= 8 {
    out.store_le64(0, last_of(low, count))
    return
  }

  high = n / 100_000_000
  top_count = max(count - 16, 0)
  out.store_le64(0, last_of(eight_digits(high / 100_000_000), top_count))
  out.store_le64(top_count, last_of(eight_digits(high % 100_000_000), count - 8 - top_count))
  out.store_le64(count - 8, low)
}

pub inline fn put_hex(edit out: [u8], n: u64, count: Count, is_upper: Bool) {
  require count <= 16, count + 8 <= out.size

  low = eight_hex_digits(u32.wrap(n), is_upper)
  if count <= 8 {
    out.store_le64(0, last_of(low, count))
    return
  }

  out.store_le64(0, last_of(eight_hex_digits(u32(n >> 32), is_upper), count - 8))
  out.store_le64(count - 8, low)
}

pub fn put_octal(edit out: [u8], n: u64, count: Count) {
  require count <= out.size

  var rest = n
  for at in reverse 0..count {
    out[at] = '0' + u8(rest % 8)
    rest /= 8
  }
}

// The first digit is in the lowest byte, here and in the other words of digits.
pub const pairs: [u16; 100] = tabulate(u16(0), n => u16('0' + n / 10) | (u16('0' + n % 10) << 8))

inline fn eight_digits(n: u64) -> u64 {
  require n < 100_000_000

  high = u32(n) / 10_000
  low = u32(n) % 10_000
  u64(pairs[high / 100])
    | (u64(pairs[high % 100]) << 16)
    | (u64(pairs[low / 100]) << 32)
    | (u64(pairs[low % 100]) << 48)
}

inline fn eight_hex_digits(n: u32, is_upper: Bool) -> u64 {
  halves = (u64(n) | (u64(n) << 16)) & 0x0000_ffff_0000_ffff
  bytes = (halves | (halves << 8)) & 0x00ff_00ff_00ff_00ff
  nibbles = (bytes | (bytes << 4)) & 0x0f0f_0f0f_0f0f_0f0f
  letters = ((nibbles + 0x0606_0606_0606_0606) >> 4) & 0x0101_0101_0101_0101
  gap: u64 = if is_upper { 'A' - '9' - 1 } else { 'a' - '9' - 1 }
  (nibbles + 0x3030_3030_3030_3030 + letters * gap).swap_bytes()
}

// Moves a word's last `count` digits to its front. What comes after them doesn't matter.
inline fn last_of(word: u64, count: Int) -> u64 {
  require 0 <= count <= 8

  word >> ((64 - 8 * count) & 63)
}
