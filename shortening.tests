import ./conveyor { cannot_open, long_path, watchdog }
import ./helpers { float, format, packed }
import ./reader { Reader }
import ./record { Arg, KeptString, Value }
import ./rendered { NamedValue }

fn limited_to(limit: Int) -> Reader {
  var limited = Reader.new(conveyor.formats())
  expect limited.set_limit(limit)
  limited
}

fn expect_whole(edit limited: Reader, bytes: [u8], text: [u8]) {
  limited.render(bytes)
  expect limited.line().text == text and not limited.line().is_shortened
}

fn expect_shortened(edit limited: Reader, bytes: [u8], start: [u8]) {
  limited.render(bytes)
  expect limited.line().text == concat([start, "[...line cut]"]) and limited.line().is_shortened
}

fn whole_path() -> Value { :string(KeptString { bytes: long_path.bytes, cut: 0 }) }

test "a text is shortened only if it's over the limit, and its mark counts" {
  var limited = limited_to(76)
  bytes = packed(256, 0, [])
  expect_whole(edit limited, bytes, watchdog)
  expect limited.set_limit(75)
  expect_shortened(
    edit limited,
    bytes,
    "the watchdog has expired, so the drive was stopped and the bra",
  )
  expect limited.set_limit(64)
  expect_shortened(edit limited, bytes, "the watchdog has expired, so the drive was stopped ")
  expect limited.set_limit(Int.max_value())
  expect_whole(edit limited, bytes, watchdog)
}

test "a shortened sentence has its whole values, and the next one isn't affected" {
  var limited = limited_to(64)
  expect_shortened(
    edit limited,
    cannot_open(long_path),
    "axis 7: cannot open /var/lib/conveyor/calibration/l",
  )
  expect limited.line().outcome == :sentence and limited.line().format_number == some(1)
  expect limited.line().values == [
    NamedValue { name: "axis", value: :signed(7) },
    NamedValue { name: "path", value: whole_path() },
  ]

  expect_whole(edit limited, cannot_open("a.cfg"), "axis 7: cannot open a.cfg")
}

test "a character isn't split" {
  (limit, count, size) = each((64, 15, 63), (65, 16, 65))
  var limited = limited_to(limit)
  expect_shortened(
    edit limited,
    cannot_open("é".repeat(30)),
    "axis 7: cannot open " + "é".repeat(count),
  )
  expect limited.line().text.size == size
}

test "nor is a longer one" {
  (letter, limit) = (each("€", "🍁"), each(64..72))
  var limited = limited_to(limit)
  start = "axis 7: cannot open " + letter.repeat((limit - 33) / letter.size)
  expect_shortened(edit limited, cannot_open(letter.repeat(30)), start)
}

test "bytes that aren't UTF-8 may be cut anywhere" {
  path = List.filled(60, u8(each(0x80, 0xc3, 0xe9, 0xf0)))
  var limited = limited_to(64)
  start = concat(["axis 7: cannot open ", path[..31]])
  expect_shortened(edit limited, packed(256, 1, [:signed(7), :string(path)]), start)
}

test "a raw listing is shortened too" {
  var limited = limited_to(72)
  start = `<raw record, format 1: too few arguments> string "/var/lib/`
  expect_shortened(edit limited, packed(256, 1, [:string(long_path)]), start)
  expect limited.line().outcome == :mismatch(:too_few_arguments)
  expect limited.line().values == [NamedValue { name: "arg1", value: whole_path() }]

  expect_whole(edit limited, [1], "<raw record: damaged> 01")
  expect_shortened(edit limited, [u8(0); 40], "<raw record: damaged>" + " 00".repeat(12) + " 0")
}

test "a limit under 64 is refused, and the reader keeps the one that it had" {
  var limited = limited_to(70)
  start = "axis 7: cannot open /var/lib/conveyor/calibration/left/en"
  for limit in [63, 0, -1, Int.min_value()] {
    expect not limited.set_limit(limit)
    expect_shortened(edit limited, cannot_open(long_path), start)
  }

  limited.remove_limit()
  expect_whole(edit limited, cannot_open(long_path), "axis 7: cannot open {long_path}")
  expect not limited.set_limit(63)
  expect_whole(edit limited, cannot_open(long_path), "axis 7: cannot open {long_path}")
}

test "a change of limit waits for the next record" {
  var limited = Reader.new(conveyor.formats())
  expect_whole(edit limited, packed(256, 0, []), watchdog)
  expect limited.set_limit(64)
  expect limited.line().text == watchdog.bytes and not limited.line().is_shortened

  limited.render(packed(256, 0, []))
  limited.remove_limit()
  expect limited.line().text.size == 64 and limited.line().is_shortened
}

// ---- What's never split ----

// The part of a line that's kept, when the limit leaves room for this many bytes after 60 dots.
fn kept_of(conversion: Str, bytes: [u8], room: Int) -> Text {
  dots = ".".repeat(60)
  text = dots + conversion + dots
  var limited = Reader.new([format(text)])
  expect limited.set_limit(60 + room + 13)
  limited.render(bytes)
  expect limited.line().outcome == :sentence and limited.line().is_shortened
  limited.line().text.utf8_lossy().trim_prefix(dots).trim_suffix("[...line cut]")
}

test "a number is shown whole or not at all" {
  cases: List<(Text, Arg, Text)> = [
    ("%llu", :unsigned(u64.max_value()), "18446744073709551615"),
    ("%d", :signed(-1250), "-1250"),
    ("%06d", :signed(12), "000012"),
    ("%#x", :signed(-23), "0xffffffe9"),
    ("%o", :signed(64), "100"),
    ("%p", :pointer(0x7f00), "0x7f00"),
    ("%+.2f", float(12.5), "+12.50"),
    ("%g", float(1.5e-10), "1.5e-10"),
  ]
  for (conversion, arg, shown) in cases {
    bytes = packed(256, 0, [arg])
    for room in 0..shown.size { expect kept_of(conversion, bytes, room) == "" }
    expect kept_of(conversion, bytes, shown.size) == shown
  }
}

test "the spaces around a number may be cut, and so may digits that aren't a logged number" {
  bytes = packed(256, 0, [:signed(123)])
  expect kept_of("%6d", bytes, 2) == "  " and kept_of("%6d", bytes, 5) == "   "
  expect kept_of("%-6d", bytes, 2) == "" and kept_of("%-6d", bytes, 4) == "123 "
  expect kept_of("%-200d", bytes, 2) == "" and kept_of("%-200d", bytes, 4) == "123 "
  expect kept_of("456%d", bytes, 2) == "45" and kept_of("456%d", bytes, 5) == "456"
  expect kept_of("%d456", bytes, 4) == "1234"
  expect kept_of("%s", packed(256, 0, [:string("123")]), 2) == "12"
  expect kept_of("%d%d", packed(256, 0, [:signed(12), :signed(34)]), 3) == "12"
}

test "a number that's longer than the limit leaves just the mark" {
  var limited = Reader.new([format("%0100d")])
  expect limited.set_limit(64)
  expect_shortened(edit limited, packed(256, 0, [:signed(7)]), "")
}

test "a string's mark is shown whole, or the line's takes its place" {
  (conversion, bytes) = (each("%s", "%-40s"), packed(21, 0, [:string("[1] left conveyor belt")]))
  expect kept_of(conversion, bytes, 2) == "[1"
  for room in 4..21 { expect kept_of(conversion, bytes, room) == "[1] " }
  expect kept_of(conversion, bytes, 21) == "[1] [...18 bytes cut]"
}

test "a raw listing's numbers aren't split either" {
  bytes = packed(256, 1, [:unsigned(u64.max_value()), :signed(1), :string(long_path)])
  start = "<raw record, format 1: too many arguments> unsigned "
  var limited = limited_to(64)
  expect_shortened(edit limited, bytes, start[..51])
  expect limited.set_limit(each(65..85))
  expect_shortened(edit limited, bytes, start)
  expect limited.set_limit(85)
  expect_shortened(edit limited, bytes, start + "18446744073709551615")
}
