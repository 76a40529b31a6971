import printf

test "a float has the digits that %.17g gives it" (seed: u64) {
  bits = (seed *% 0x9e37_79b9_7f4a_7c15) >> 1
  expect all_digits(bits) == printf.format_double(F64.from_bits(bits), 'g', 17)
  expect all_digits(bits | (1 << 63)) == "-" + all_digits(bits)
}
