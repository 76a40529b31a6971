// Lemmas for digits.stet.

part of digits

// `count` is how many digits `n` has.
spec fn has_count(n: Int, radix: Radix, count: Int) -> Bool {
  count >= 0 and 0 <= n < radix.power(count) and (count == 0 or radix.power(count - 1) <= n)
}

proof fn all_digits(n: Int, radix: Radix, count: Int) {
  require has_count(n, radix, count)
  decreases count

  claim numeral(n, radix, false) == last_digits(n, radix, false, count)
  claim numeral(n, radix, true) == last_digits(n, radix, true, count)

  if count > 0 { all_digits(n / radix, radix, count - 1) }
}

proof fn fewer_digits(n: Int, radix: Radix, is_upper: Bool, count: Int, all: Int) {
  require n >= 0, 0 <= count <= all
  decreases count

  claim last_digits(n, radix, is_upper, count)
    == last_digits(n, radix, is_upper, all)[all - count..]

  if count > 0 { fewer_digits(n / radix, radix, is_upper, count - 1, all - 1) }
}

proof fn last_eight_decimal(n: Int, count: Int) {
  require n >= 0, count >= 8

  claim last_digits(n, 10, false, count)
    == last_digits(n / 100_000_000, 10, false, count - 8) + last_digits(n, 10, false, 8)
}

proof fn last_eight_hex(n: Int, is_upper: Bool, count: Int) {
  require n >= 0, count >= 8

  claim last_digits(n, 16, is_upper, count)
    == last_digits(n / 0x1_0000_0000, 16, is_upper, count - 8) + last_digits(n, 16, is_upper, 8)
}

// The digits further up don't matter.
proof fn only_low_digits(n: Int, high: Int, radix: Radix, is_upper: Bool, count: Int) {
  require n >= 0, high >= 0, count >= 0
  decreases count

  claim last_digits(n + high * radix.power(count), radix, is_upper, count)
    == last_digits(n, radix, is_upper, count)

  if count > 0 { only_low_digits(n / radix, high, radix, is_upper, count - 1) }
}

// A word's bytes, as `store_le64` writes them.
spec fn bytes_of(word: u64) -> List<u8> {
  claim result.size == 8
  claim every k in 0..8 { result[k] == byte_of(word, k) }

  [
    byte_of(word, 0),
    byte_of(word, 1),
    byte_of(word, 2),
    byte_of(word, 3),
    byte_of(word, 4),
    byte_of(word, 5),
    byte_of(word, 6),
    byte_of(word, 7),
  ]
}

proof fn eight_nibbles(n: u32, is_upper: Bool) {
  claim every k in 0..8 {
    last_digits(n, 16, is_upper, 8)[k] == digit((n >> (28 - 4 * k)) & 15, is_upper)
  }
}
