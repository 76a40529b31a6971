// The style of a conversion that begins with these flags, this width and this precision.
fn styled(flags: Str) -> Style {
  :field(_, style) = template.parse("%{flags}d").slots[0].role else panic("it has no star")
  style
}

fn padded(field: Field, flags: Str) -> Text {
  var out = List<u8>()
  put(edit out, field, styled(flags))
  out.utf8_lossy()
}

fn show_signed(flags: Str, n: Int) -> Text { padded(signed(n, styled(flags)), flags) }

test show_signed {
  "", 0                     => "0"
  "", Int.min_value()       => "-9223372036854775808"
  "", Int.max_value()       => "9223372036854775807"
  "", 9_007_199_254_740_993 => "9007199254740993"
  "2", -123                 => "-123"
  "6", -42                  => "   -42"
  "-6", -42                 => "-42   "
  "06", -42                 => "-00042"
  "-06", 42                 => "42    "
  "06.3", -42               => "  -042"
  "+ ", 42                  => "+42"
  " ", 42                   => " 42"
  ".0", 0                   => ""
  "+3.0", 0                 => "  +"
}

fn show_unsigned(flags: Str, base: Base, n: u64) -> Text {
  padded(unsigned(n, base, styled(flags)), flags)
}

test show_unsigned {
  "", :decimal, u64.max_value()   => "18446744073709551615"
  "", :octal, u64.max_value()     => "1777777777777777777777"
  "", :hex, 0xfedc_ba98_7654_3210 => "fedcba9876543210"
  "+", :decimal, 7                => "7"
  "#08", :hex, 255                => "0x0000ff"
  "#8.3", :upper_hex, 255         => "   0X0FF"
  "#", :hex, 0                    => "0"
  "#", :octal, 8                  => "010"
  "#.4", :octal, 8                => "0010"
  "#.0", :octal, 0                => "0"
}

fn show_pointer(flags: Str, address: u64) -> Text { padded(pointer(address, styled(flags)), flags) }

test show_pointer {
  "", 0x7ffe_0000_1000 => "0x7ffe00001000"
  "08", 0xab           => "0x0000ab"
  "08.2", 0            => "   (nil)"
}

test "every integer reads back as itself" (n: Int, bits: u64, base: Base) {
  expect show_signed("", n).to_int() == n
  expect show_unsigned("", base, bits).bytes.parse_digits_u64(Int(base.radix)) == bits
}
