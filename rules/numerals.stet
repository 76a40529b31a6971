// What a number's digits are. Like the rest of this folder, it's only for claims, and isn't built.

pub type Radix = Int where it is 8 | 10 | 16

// Zero has no digits of its own, which is how `%.0d` comes to print nothing for it.
pub spec fn numeral(n: Int, radix: Radix, is_upper: Bool) -> List<u8> {
  decreases n

  // They read back as exactly the number, and the first isn't a zero.
  claim if n >= 0 { value_of_digits(result, radix) == n }
  claim every byte in result { digit_of(byte) < radix }
  claim if n > 0 { result.size > 0 and result[0] != '0' }

  if n <= 0 {
    []
  } else {
    numeral(n / radix, radix, is_upper) + [digit(n % radix, is_upper)]
  }
}

// The number's last `count` digits, with zeros in front if it has fewer.
pub spec fn last_digits(n: Int, radix: Radix, is_upper: Bool, count: Int) -> List<u8> {
  require n >= 0
  decreases count

  claim result.size == max(count, 0)

  if count <= 0 { return [] }
  last_digits(n / radix, radix, is_upper, count - 1) + [digit(n % radix, is_upper)]
}

pub spec fn digit(n: Int, is_upper: Bool) -> u8 {
  require 0 <= n < 16

  claim digit_of(result) == n

  u8(if n < 10 { '0' + n } else if is_upper { 'A' + n - 10 } else { 'a' + n - 10 })
}
