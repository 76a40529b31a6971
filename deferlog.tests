import ./helpers { float, format, packed }
import ./rendered { NamedValue, Outcome }
import ./samples

test "a record is rendered by the format that has its number" {
  bytes = packed(64, 1, [:string("x"), :signed(-42), float(0.25), :unsigned(u64.max_value())])
  rendered = render(bytes, [format("idle"), format("axis %-2s at %+05d, %.1e off, tick %llu")])
  expect rendered.outcome == :sentence
  expect rendered.text == "axis x  at -0042, 2.5e-01 off, tick 18446744073709551615"
}

test "a negative number in hex or octal shows its bits, and keeps its value" {
  bytes = packed(64, 0, [:signed(-2_147_483_647), :signed(-23), :signed(-23)])
  rendered = render(bytes, [format("reg %08x, byte %02hhx, wide %02x")])
  expect rendered.text == "reg 80000001, byte e9, wide ffffffe9"
  expect rendered.values.map(named => named.value)
    == [:signed(-2_147_483_647), :signed(-23), :signed(-23)]

  edges = packed(64, 0, [:signed(-2), :signed(Int.min_value()), :signed(-1), :signed(-128)])
  expect render(edges, [format("%#hx %llX %#o [%+6.3hhx]")]).text
    == "0xfffe 8000000000000000 037777777777 [   080]"
}

test "a number that would lose bits or change its sign is listed" {
  (text, n) =
    each(("%hhx", -129), ("%x", -2_147_483_649), ("%hhx", 256), ("%u", -1), ("%d", 3_000_000_000))
  expect render(packed(64, 0, [:signed(n)]), [format(text)]).text
    == "<raw record, format 0: argument 1 is out of range> signed {n}"
}

test "the sentence shows where a string was shortened" {
  bytes = packed(48, 0, [:string("/var/lib/recipes/maple.cfg"), :string("busy"), :signed(16)])
  expect render(bytes, [format("%s is %s (%d)")]).text == "/var/lib/[...17 bytes cut] is busy (16)"
}

test "a cut keeps each character that fits, and no part of another" (start: Str) {
  text = start.first_bytes(40) + "é€🍁"
  for room in 0..text.size {
    kept = text.first_bytes(room)
    rendered = render(packed(17 + room, 0, [:string(text.bytes)]), [format("%s")])
    expect rendered.text.starts_with("{kept}[...{text.size - kept.size} byte")
  }
}

test "a record that disagrees is listed, with every value exact" {
  args: List<Arg> = [
    :signed(Int.min_value()),
    :unsigned(u64.max_value()),
    float(-0.1),
    :pointer(255),
    :null_string,
    :string("a\"b\\\né and so on"),
  ]
  rendered = render(packed(69, 0, args), [format("%lld %llu %d %p %s %s")])
  expect rendered.outcome == :mismatch(:wrong_type(2))
  expect rendered.text
    == "<raw record, format 0: argument 3 has the wrong type> "
      + "signed -9223372036854775808, unsigned 18446744073709551615, float -0.10000000000000001, "
      + `pointer 0xff, null string, string "a\"b\\\x0a\xc3\xa9"[...10 bytes cut]`
}

test "a listing says why it isn't a sentence" {
  formats = [format("%u"), format("%d %d"), format("idle"), format("at %n"), format("")]
  (number, outcome, reason): (u32, Outcome, Str) = each(
    (0, :mismatch(:out_of_range(0)), "argument 1 is out of range"),
    (1, :mismatch(:too_few_arguments), "too few arguments"),
    (2, :mismatch(:too_many_arguments), "too many arguments"),
    (3, :bad_format(:bad_conversion(3)), "bad conversion at offset 3"),
    (4, :bad_format(:missing), "no such format"),
    (5, :bad_format(:missing), "no such format"),
    (0xffff_ffff, :bad_format(:missing), "no such format"),
  )
  rendered = render(packed(64, number, [:signed(-1)]), formats)
  expect rendered.outcome == outcome
  expect rendered.text == "<raw record, format {number}: {reason}> signed -1"
}

test "a damaged record is listed as bytes" {
  rendered = render(packed(64, 0, [:signed(-1)])[..10], [format("%d")])
  expect rendered.outcome == :damaged
  expect rendered.format_number is none and rendered.values.is_empty()
  expect rendered.text == "<raw record: damaged> 00 00 00 00 ff ff ff ff 01 ff"
  expect render([], []).text == "<raw record: damaged>"
}

test "memory that was never written is no event" {
  formats = [format("emergency stop released")]
  rendered = render(List.filled(8, u8(0)), formats)
  expect rendered.text == "<raw record: damaged> 00 00 00 00 00 00 00 00"
  expect rendered.outcome == :damaged
  expect rendered.format_number is none and rendered.values.is_empty()

  expect packed(64, 0, []) == [0, 0, 0, 0, 0xff, 0xff, 0xff, 0xff]
  expect render(packed(each(8, 64), 0, []), formats).text == "emergency stop released"
}

test "a record may begin with eight zero bytes" {
  bytes = packed(17, 0, [:string("belt")])
  expect bytes[..8].all(byte => byte == 0)
  expect render(bytes, [format("%s")]).text == "[...4 bytes cut]"
}

test "no part of a record makes a sentence" {
  bytes = packed(each(35, 40, 64), 0, [:string("spindle"), :signed(7), :string("stalled")])
  formats = [format("%s %d %s")]
  expect render(bytes, formats).outcome == :sentence
  for size in 0..bytes.size {
    expect render(bytes[..size], formats).text.starts_with("<raw record")
  }
}

test "a listing is one line of ASCII" (args: [Arg], room: u8) {
  text = render(packed(8 + 9 * args.size + room, 0, args), []).text
  expect text.all(byte => byte is ' '..='~')
}

test "values come back whole under their names, however the text shows them" {
  bytes = packed(39, 0, [:signed(2), float(0.125), :string("spindle")])
  rendered = render(bytes, [format("%.*f %s", "places, température ,part")])
  expect rendered.text == "0.12 spin[...3 bytes cut]"
  expect rendered.format_number == 0
  expect rendered.values == [
    NamedValue { name: "places", value: :signed(2) },
    NamedValue { name: "température", value: :float_bits(F64(0.125).bits()) },
    NamedValue { name: "part", value: :string(record.KeptString { bytes: "spin".bytes, cut: 3 }) },
  ]
}

test "values are named by position if the format has no names, or can't be trusted" {
  chosen = each(format("%d %d"), format("%d %s", "a, b"), format("%d %d", "a"))
  expect render(packed(64, 0, [:signed(5), :signed(6)]), [chosen]).values == [
    NamedValue { name: "arg1", value: :signed(5) },
    NamedValue { name: "arg2", value: :signed(6) },
  ]
}

test "each argument needs a name of its own" {
  names: List<u8> =
    each("a".bytes, "a,b,c".bytes, "a,".bytes, " ,b".bytes, "a, a".bytes, ['a', ',', 0xe9])
  faulty = Format { text: "%d %d".bytes, names }
  expect find_fault(faulty) == :bad_names
  expect render(packed(64, 0, [:signed(5), :signed(6)]), [faulty]).text
    == "<raw record, format 0: bad names> signed 5, signed 6"
}

test "a format can be checked without a record" {
  expect find_fault(format("%*d", "width, count")) is none
  expect find_fault(format("idle")) is none
  expect find_fault(format("idle", "state")) == :bad_names
  expect find_fault(format("100%")) == :bad_conversion(3)
  expect find_fault(format("")) == :missing
}

test "a repeated name is found among many" {
  names = List.filled_by(each(16, 17, 40), index => "n{index}")
  text = "%d".repeat(names.size)
  expect find_fault(format(text, names.join(","))) is none
  expect render(packed(8, 0, []), [format(text, names.join(","))]).outcome
    == :mismatch(:too_few_arguments)
  expect find_fault(format(text, (names[1..] + ["n7"]).join(","))) == :bad_names
}

test "any record is rendered as the plain version renders it" (count: u8) {
  for _ in 0..=count % 16 {
    sample = samples.any_sample(0)
    expect find_fault(sample.format()) == plain.find_fault(sample.format())
    expect render(sample.packed, [sample.format()])
      == plain.render(sample.packed, [sample.format()])
  }
}
