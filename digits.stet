// Writes the digits of a number, eight at a time.
//
// How many digits a number has is hard to predict, so nothing here loops over them. Each function
// writes whole words, and may leave up to eight bytes of rubbish after the digits.

part proofs/digits

import ./rules/numerals { Radix, digit, last_digits, numeral }
import ./tables { tabulate }

pub const powers_of_ten: [u64; 20] = tabulate(u64(0), power => u64(10).pow(power))

// The most digits that a u64 has, which is in octal.
pub type Count = Int where 0 <= it <= 22

// These count no digits for zero, which is how `%.0d` comes to print nothing for it.
pub inline fn decimal_count(n: u64) -> Count {
  claim numeral(n, 10, false) == last_digits(n, 10, false, result)

  guess = ((n | 1).bit_width() * 1233) >> 12  // 1233 / 4096 is just under log10(2).
  count = guess + Int(n >= powers_of_ten[guess])
  proof all_digits(n, 10, count)
  count
}

pub inline fn hex_count(n: u64) -> Count {
  claim every is_upper: Bool {
    numeral(n, 16, is_upper) == last_digits(n, 16, is_upper, result)
  }

  count = (n.bit_width() + 3) / 4
  proof all_digits(n, 16, count)
  count
}

pub inline fn octal_count(n: u64) -> Count {
  claim numeral(n, 8, false) == last_digits(n, 8, false, result)

  count = (n.bit_width() + 2) / 3
  proof all_digits(n, 8, count)
  count
}

// Writes `n` as `count` digits, with zeros in front if it has fewer.
pub inline fn put_decimal(edit out: [u8], n: u64, count: Count) {
  require count + 8 <= out.size

  claim out[..count] == last_digits(n, 10, false, count)

  low = eight_digits(n % 100_000_000)
  proof only_low_digits(n % 100_000_000, n / 100_000_000, 10, false, 8)
  if count <= 8 {
    put_last(edit out, 0, low, count)
    proof fewer_digits(n, 10, false, count, 8)
    return
  }

  high = n / 100_000_000
  top_count = max(count - 16, 0)
  put_last(edit out, 0, eight_digits(high / 100_000_000), top_count)
  proof fewer_digits(high / 100_000_000, 10, false, top_count, 8)
  put_last(edit out, top_count, eight_digits(high % 100_000_000), count - 8 - top_count)
  proof {
    only_low_digits(high % 100_000_000, high / 100_000_000, 10, false, 8)
    fewer_digits(high, 10, false, count - 8 - top_count, 8)
    if count >= 16 { last_eight_decimal(high, count - 8) }
  }

  put_last(edit out, count - 8, low, 8)
}

pub inline fn put_hex(edit out: [u8], n: u64, count: Count, is_upper: Bool) {
  require count <= 16, count + 8 <= out.size

  claim out[..count] == last_digits(n, 16, is_upper, count)

  low = eight_hex_digits(u32.wrap(n), is_upper)
  proof only_low_digits(u32.wrap(n), n >> 32, 16, is_upper, 8)
  if count <= 8 {
    put_last(edit out, 0, low, count)
    proof fewer_digits(n, 16, is_upper, count, 8)
    return
  }

  put_last(edit out, 0, eight_hex_digits(u32(n >> 32), is_upper), count - 8)
  proof fewer_digits(n >> 32, 16, is_upper, count - 8, 8)
  put_last(edit out, count - 8, low, 8)
  proof last_eight_hex(n, is_upper, count)
}

pub fn put_octal(edit out: [u8], n: u64, count: Count) {
  require count <= out.size

  claim out[..count] == last_digits(n, 8, false, count)

  var rest = n
  for at in reverse 0..count {
    invariant last_digits(rest, 8, false, at) + out[at..count] == last_digits(n, 8, false, count)

    out[at] = '0' + u8(rest % 8)
    rest /= 8
  }
}

// The first digit is in the lowest byte, here and in the other words of digits.
const pairs: [u16; 100] = tabulate(u16(0), n => u16('0' + n / 10) | (u16('0' + n % 10) << 8))

inline fn eight_digits(n: u64) -> u64 {
  require n < 100_000_000

  claim bytes_of(result) == last_digits(n, 10, false, 8)

  high = u32(n) / 10_000
  low = u32(n) % 10_000
  joined(pair(high / 100), pair(high % 100), pair(low / 100), pair(low % 100))
}

pub inline fn pair(n: Int) -> u16 {
  require 0 <= n < 100

  claim [u8.wrap(result), u8(result >> 8)] == last_digits(n, 10, false, 2)

  prove u8.wrap(pairs[n]) == '0' + n / 10 and pairs[n] >> 8 == '0' + n % 10
  pairs[n]
}

inline fn joined(a: u16, b: u16, c: u16, d: u16) -> u64 {
  claim bytes_of(result)
    == [u8.wrap(a), u8(a >> 8)]
      + [u8.wrap(b), u8(b >> 8)]
      + [u8.wrap(c), u8(c >> 8)]
      + [u8.wrap(d), u8(d >> 8)]

  u64(a) | (u64(b) << 16) | (u64(c) << 32) | (u64(d) << 48)
}

inline fn eight_hex_digits(n: u32, is_upper: Bool) -> u64 {
  claim bytes_of(result) == last_digits(n, 16, is_upper, 8)

  halves = (u64(n) | (u64(n) << 16)) & 0x0000_ffff_0000_ffff
  bytes = (halves | (halves << 8)) & 0x00ff_00ff_00ff_00ff
  nibbles = (bytes | (bytes << 4)) & 0x0f0f_0f0f_0f0f_0f0f
  letters = ((nibbles + 0x0606_0606_0606_0606) >> 4) & 0x0101_0101_0101_0101
  gap: u64 = if is_upper { 'A' - '9' - 1 } else { 'a' - '9' - 1 }
  word = (nibbles + 0x3030_3030_3030_3030 + letters * gap).swap_bytes()
  prove every k in 0..8 {
    byte_of(word, k) == digit((n >> (28 - 4 * k)) & 15, is_upper)
  } by bits

  proof eight_nibbles(n, is_upper)
  word
}

// Writes a word's last `count` digits, and then rubbish.
inline fn put_last(edit out: [u8], at: Size, word: u64, count: Int) {
  require 0 <= count <= 8, at + 8 <= out.size

  claim out[..at + count] == (old out)[..at] + bytes_of(word)[8 - count..]

  moved = word >> ((64 - 8 * count) & 63)
  out.store_le64(at, moved)
}
