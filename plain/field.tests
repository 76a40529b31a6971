// The style of a conversion that begins with these flags, this width and this precision.
fn styled(flags: Str) -> Style {
  :field(_, style) = template.parse("%{flags}d").slots[0].role else panic("it has no star")
  style
}

fn padded(field: Field, flags: Str) -> Text {
  var out = List<u8>()
  put(edit out, field, styled(flags))
  out.utf8_lossy()
}

fn show_signed(flags: Str, n: Int) -> Text { padded(signed(n, styled(flags)), flags) }

test show_signed {
  "", 0                     => "0"
  "", Int.min_value()       => "-9223372036854775808"
  "", Int.max_value()       => "9223372036854775807"
  "", 9_007_199_254_740_993 => "9007199254740993"
  "2", -123                 => "-123"
  "6", -42                  => "   -42"
  "-6", -42                 => "-42   "
  "06", -42                 => "-00042"
  "-06", 42                 => "42    "
  "06.3", -42               => "  -042"
  "+ ", 42                  => "+42"
  " ", 42                   => " 42"
  ".0", 0                   => ""
  "+3.0", 0                 => "  +"
}

fn show_unsigned(flags: Str, base: Base, n: u64) -> Text {
  padded(unsigned(n, base, styled(flags)), flags)
}

test show_unsigned {
  "", :decimal, u64.max_value()   => "18446744073709551615"
  "", :octal, u64.max_value()     => "1777777777777777777777"
  "", :hex, 0xfedc_ba98_7654_3210 => "fedcba9876543210"
  "+", :decimal, 7                => "7"
  "#08", :hex, 255                => "0x0000ff"
  "#8.3", :upper_hex, 255         => "   0X0FF"
  "#", :hex, 0                    => "0"
  "#", :octal, 8                  => "010"
  "#.4", :octal, 8                => "0010"
  "#.0", :octal, 0                => "0"
}

fn show_pointer(flags: Str, address: u64) -> Text { padded(pointer(address, styled(flags)), flags) }

test show_pointer {
  "", 0x7ffe_0000_1000 => "0x7ffe00001000"
  "08", 0xab           => "0x0000ab"
  "08.2", 0            => "   (nil)"
}

test "every integer reads back as itself" (n: Int, bits: u64, base: Base) {
  expect show_signed("", n).to_int() == n
  expect show_unsigned("", base, bits).bytes.parse_digits_u64(Int(base.radix)) == bits
}

fn show_float(flags: Str, letter: FloatLetter, x: F64) -> Text {
  padded(float(x.bits(), letter, styled(flags)), flags)
}

test show_float {
  "", 'f', 1.5               => "1.500000"
  ".0", 'f', 2.5             => "2"
  "#.0", 'f', 2.5            => "2."
  ".20", 'f', 0.1            => "0.10000000000000000555"
  "09.2", 'f', -3.14159      => "-00003.14"
  ".1", 'f', -0.0            => "-0.0"
  "+.2", 'E', 12345.0        => "+1.23E+04"
  "", 'g', 0.00001           => "1e-05"
  "#", 'g', 100.0            => "100.000"
  "012", 'a', -1.5           => "-0x0001.8p+0"
  ".2", 'A', 255.0           => "0X1.FEP+7"
  "06", 'f', -F64.infinity() => "  -inf"
}

test "a NaN keeps its sign" {
  expect padded(float(0x7ff8_0000_0000_0000, 'A', Style {}), "05") == "  NAN"
  expect padded(float(0xfff8_0000_0000_0000, 'e', Style {}), "") == "-nan"
}

fn show_string(flags: Str, text: Str, cut: u64) -> Text {
  padded(string(KeptString { bytes: text.bytes, cut }, styled(flags)), flags)
}

test show_string {
  "", "100%d", 0    => "100%d"
  "05", "ab", 0     => "   ab"
  "-5.2", "abcd", 0 => "ab   "
  "4", "é", 0       => "  é"
  "", "ab", 1       => "ab[...1 byte cut]"
  "", "", 40        => "[...40 bytes cut]"
  ".0", "ab", 2     => "[...2 bytes cut]"
  "-20", "ab", 2    => "ab[...2 bytes cut]  "
}

test "a null string is the whole word or nothing" {
  expect padded(null_string(styled("7.6")), "7.6") == " (null)"
  expect padded(null_string(styled(".5")), ".5") == ""
}
