fn text(bytes: Str) -> Value { :string(record.KeptString { bytes: bytes.bytes, cut: 0 }) }
fn float(x: F64) -> Value { :float_bits(x.bits()) }

fn written(format: Str, values: [Value]) -> Text {
  write(template.parse(format), values).utf8_lossy()
}

test written {
  "idle", []                                         => "idle"
  "axis %s at %.1f%%", [text("x"), float(99.25)]     => "axis x at 99.2%"
  "%d %u %#x", [:unsigned(1), :signed(2), :signed(255)] => "1 2 0xff"
  "%p %s", [:pointer(16), :null_string]              => "0x10 (null)"
  "%3c%c%c", [:signed(65), :signed(-61), :unsigned(0xa9)] => "  Aé"
  "[%*d] [%d]", [:signed(4), :signed(7), :signed(8)] => "[   7] [8]"
  "[%0*d]", [:signed(-4), :signed(7)]                => "[7   ]"
  "[%*.*s]", [:unsigned(4), :unsigned(2), text("abc")] => "[  ab]"
  "%.*s", [:signed(0x7fff_ffff), text("abc")]        => "abc"
  "%.*f", [:signed(-1), float(0.5)]                  => "0.500000"
}

test "the number of arguments has to be right" {
  expect written("%d %d", [:signed(1)]) fails Mismatch.too_few_arguments
  expect written("%*d", [:signed(1)]) fails Mismatch.too_few_arguments
  expect written("%d%%", [:signed(1), :signed(2)]) fails Mismatch.too_many_arguments
}

test "every conversion takes only its own types" {
  (letters, accepted) = each(("diouxXc", "su"), ("fFeEgGaA", "f"), ("s", "tn"), ("p", "p"))
  (code, value): (u8, Value) = each(
    ('s', :signed(1)),
    ('u', :unsigned(1)),
    ('f', float(1.0)),
    ('p', :pointer(1)),
    ('t', text("1")),
    ('n', :null_string),
  )
  for letter in letters.chars {
    if accepted.has(code) {
      expect written("%d %{letter}", [:signed(0), value]) succeeds
    } else {
      expect written("%d %{letter}", [:signed(0), value]) fails Mismatch.wrong_type(1)
    }
  }
}

test "a star takes only an integer" {
  value = each(float(1.0), text("1"), :pointer(1), :null_string)
  expect written(each("%*d", "%.*d"), [value, :signed(1)]) fails Mismatch.wrong_type(0)
}

// The ways in which a record can hold `n`.
fn values_of(n: i128) -> List<Value> {
  var values = List<Value>()
  if Int.of(n) is some(signed) { values.push(:signed(signed)) }
  if u64.of(n) is some(unsigned) { values.push(:unsigned(unsigned)) }
  values
}

test "an integer prints exactly up to the ends of its C type, and is refused past them" {
  (format, low, high): (Str, i128, i128) = each(
    ("%hhd", -128, 127),
    ("%hhu", 0, 255),
    ("%hd", -32_768, 32_767),
    ("%hu", 0, 65_535),
    ("%d", -2_147_483_648, 2_147_483_647),
    ("%u", 0, 4_294_967_295),
    ("%lld", -9_223_372_036_854_775_808, 9_223_372_036_854_775_807),
    ("%llu", 0, 18_446_744_073_709_551_615),
  )
  for n in [low, high] {
    for value in values_of(n) { expect written(format, [value]) == "{n}" }
  }

  for value in values_of(low - 1) + values_of(high + 1) {
    expect written(format, [value]) fails Mismatch.out_of_range(0)
  }
}

test "hex and octal take both types of their size, and nothing past them" {
  (format, low, high, lowest, highest): (Str, i128, i128, Str, Str) = each(
    ("%hhx", -128, 255, "80", "ff"),
    ("%ho", -32_768, 65_535, "100000", "177777"),
    ("%X", -2_147_483_648, 4_294_967_295, "80000000", "FFFFFFFF"),
    ("%lx", -(1 << 63), (1 << 64) - 1, "8000000000000000", "ffffffffffffffff"),
  )
  for value in values_of(low) { expect written(format, [value]) == lowest }
  for value in values_of(high) + values_of(-1) { expect written(format, [value]) == highest }
  for value in values_of(low - 1) + values_of(high + 1) {
    expect written(format, [value]) fails Mismatch.out_of_range(0)
  }
}

test "a char is one byte" {
  expect written("%c", [:signed(each(-128, 255))]) succeeds
  expect written("%c", [:signed(each(-129, 256))]) fails Mismatch.out_of_range(0)
}

test "a star can't ask for endless padding" {
  expect written("%*d", [:signed(each(65_535, -65_535)), :signed(1)]).size == 65_535
  expect written("%.*d", [:signed(65_535), :signed(1)]).size == 65_535

  (format, n) = each(("%*d", 65_536), ("%*d", -65_536), ("%*d", Int.min_value()), ("%.*d", 65_536))
  expect written(format, [:signed(n), :signed(1)]) fails Mismatch.out_of_range(0)
}
