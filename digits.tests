fn written(count: Count, put_digits: fn(edit [u8])) -> Text {
  var out = List.filled(count + 8, u8(0))
  put_digits(edit out)
  out[..count].utf8_lossy()
}

fn expect_digits(n: u64) {
  (tens, sixteens, eights) = (decimal_count(n), hex_count(n), octal_count(n))
  expect written(tens, (edit out) => put_decimal(edit out, n, tens)) == n.to_radix(10)
  expect written(22, (edit out) => put_decimal(edit out, n, 22)) == n.zero_pad(22)
  expect written(eights, (edit out) => put_octal(edit out, n, eights)) == n.to_radix(8)
  expect written(sixteens, (edit out) => put_hex(edit out, n, sixteens, false)) == n.hex(1)
  expect written(16, (edit out) => put_hex(edit out, n, 16, true)) == n.hex(16).upper_ascii()
}

test "the numbers at which a digit is added" {
  for power in 1..20 {
    expect powers_of_ten[power] == u64(10).pow(power)
    expect_digits(powers_of_ten[power] - 1)
    expect_digits(powers_of_ten[power])
  }

  for power in 0..64 {
    expect_digits(u64(1) << power)
    expect_digits(u64.max_value() >> power)
  }
}

test "any number" (n: u64, shift: u8) { expect_digits((n >> Int(shift % 64)) | 1) }

test "every pair of digits" {
  for n in 1..100 { expect_digits(u64(n) * 1_010_101) }
}

expect decimal_count(0) == 0 and hex_count(0) == 0 and octal_count(0) == 0
