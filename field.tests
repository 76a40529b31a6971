import ./plain/field as plain
import ./styles { any_style, expect_field, plainly }

test "a signed integer is written as the plain version writes it" (n: Int) {
  style = any_style()
  expect_field(plain.signed(n, plainly(style)), style, (edit out, at) => {
    decimal(edit out, at, sign_of(n < 0, style), u64(i128(n).abs()), style)
  })
}

test "so is an unsigned one" (bits: u64, shift: u8) {
  n = bits >> Int(shift % 64)
  style = any_style()
  expect_field(plain.unsigned(n, :octal, plainly(style)), style, (edit out, at) => {
    octal(edit out, at, n, style)
  })

  expected = plain.unsigned(n, if style.is_upper { :upper_hex } else { :hex }, plainly(style))
  expect_field(expected, style, (edit out, at) => hex(edit out, at, n, style))
}

test "so is a pointer" (address: u64) {
  style = Style { ..any_style(), is_upper: false }
  expect_field(plain.pointer(address, plainly(style)), style, (edit out, at) => {
    pointer(edit out, at, address, style)
  })
}

test "so is a string" (text: Text, lost: u64) {
  style = any_style()
  for cut in [0, 1, lost] {
    kept = record.KeptString { bytes: text.bytes, cut }
    expect_field(plain.string(kept, plainly(style)), style, (edit out, at) => {
      string(edit out, at, text, cut, style)
    })
  }

  expect_field(plain.null_string(plainly(style)), style, (edit out, at) => {
    null_string(edit out, at, style)
  })
}
