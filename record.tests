import codec
import sim
import ./helpers { float, packed }

// Records may be saved and read by a later version, so these bytes mustn't change.
test "the layout, worked by hand" {
  args: List<Arg> = [
    :signed(-2),
    :unsigned(258),
    float(1.0),
    :pointer(16),
    :string("hi"),
    :null_string,
  ]
  expected = [
    "07010000" + "ffffffff",
    "01" + "feffffffffffffff",
    "02" + "0201000000000000",
    "03" + "000000000000f03f",
    "04" + "1000000000000000",
    "05" + "0200000000000000" + "6869",
    "06" + "0000000000000000",
  ]
  expect codec.hex(packed(100, 0x107, args)) == expected.join("")
}

test "a record may fill its buffer exactly" {
  expect packed(8, 1, []).size == 8
  expect packed(26, 1, [:signed(1), float(2.0)]).size == 26
}

test "a buffer that's too small for the numbers has no room, and is left alone" {
  var buffer = List.filled(each(0..26), u8(0xee))
  expect pack(edit buffer, 1, [:signed(1), float(2.0)]) fails NoRoom { needed: 26 }

  expect buffer.all(byte => byte == 0xee)
}

fn is_whole(value: Value, arg: Arg) -> Bool {
  match (value, arg) {
    (:signed(a), :signed(b)) => a == b
    (:unsigned(a), :unsigned(b)) | (:pointer(a), :pointer(b)) => a == b
    (:float_bits(a), :float_bits(b)) => a == b
    (:string(kept), :string(bytes)) => kept.bytes == bytes and kept.cut == 0
    (:null_string, :null_string) => true
    else => false
  }
}

test "what fits comes back whole" (format_number: u32, args: [Arg]) {
  size = 8 + 9 * args.size + args.sum(arg => if arg is :string(bytes) { bytes.size } else { 0 })
  unpacked = unpack(packed(size, format_number, args)) else panic("it's damaged")
  expect unpacked.format_number == format_number
  expect unpacked.values.size == args.size
  for index, value in unpacked.values { expect is_whole(value, args[index]) }
}

test "a torn record never gives all of its arguments" {
  bytes = packed(100, 3, [:signed(1), :string("spindle"), float(2.5), :string("x")])
  for size in 0..bytes.size {
    expect unpack(bytes[..size])?.values.size == match size {
      8 => some(0)
      17 => some(1)
      33 => some(2)
      42 => some(3)
      else => none
    }
  }
}

test "unknown tags, impossible words and leftover bytes are damage" {
  arg = each(
    "00" + "0000000000000000",
    "07" + "0000000000000000",
    "06" + "0100000000000000",
    "05" + "ffffffffffffffff",
    "05" + "0200000000000000" + "68",
    "01" + "0000000000000000" + "00",
  )
  expect unpack(codec.from_hex("00000000ffffffff" + arg) else panic("it's hex")) is none
}

// Packs the strings with `room` bytes for their contents, and shows what's left of each.
fn shortened(room: Size, strings: [Text]) -> Text {
  bytes = packed(8 + 9 * strings.size + room, 0, strings.map(text => Arg.string(text.bytes)))
  unpacked = unpack(bytes) else panic("it's damaged")
  parts = unpacked.values.map(value => {
    :string(kept) = value else panic("it's a string")
    "{kept.bytes.utf8_lossy()}+{kept.cut}"
  })

  parts.join(" ")
}

test shortened {
  6, ["abcdef"]                                 => "abcdef+0"
  5, ["abcdef"]                                 => "abcde+1"
  0, ["abcdef", ""]                             => "+6 +0"
  8, ["abcdefghij", "xy"]                       => "abcdef+4 xy+0"
  7, ["abcdef", "uvwxyz"]                       => "abc+3 uvw+3"
  12, ["a", "abcdefghij", "abcd", "abcdefghij"] => "a+0 abc+7 abc+1 abc+7"
  13, ["a", "abcdefghij", "abcd", "abcdefghij"] => "a+0 abcd+6 abcd+0 abcd+6"
  6, ["Montréal"]                               => "Montr+4"
  7, ["Montréal"]                               => "Montré+2"
  3, ["🍁!"]                                    => "+5"
}

test "a shortened record's layout, worked by hand" {
  expect codec.hex(packed(19, 1, [:string("hello")]))
    == "01000000" + "02000000" + "05" + "0500000000000000" + "6865"
}

test "a whole string keeps a broken last character" {
  unpacked = unpack(packed(19, 0, [:string([0x61, 0xc3])])) else panic("it's damaged")
  expect is_whole(unpacked.values[0], :string([0x61, 0xc3]))
}

// The plain way to make strings fit: take a byte from all of the longest ones, until they do.
fn plainly_kept(sizes: [u8], room: Size) -> List<Int> {
  var kept = sizes.map(size => Int(size))
  while kept.sum() > room {
    longest = kept.max() else panic("there's a string")
    for edit size in kept {
      if size == longest { size -= 1 }
    }
  }

  kept
}

test "the longest strings are shortened, and numbers never are" (sizes: [u8], room: u8, n: Int) {
  letters = List.filled_by(255, i => u8(i % 26) + 'a')
  var args = List<Arg>()
  for size in sizes { args.extend([:string(letters[..size]), :signed(n)]) }

  unpacked = unpack(packed(8 + 9 * args.size + room, 0, args)) else panic("it's damaged")
  expect unpacked.values.size == args.size
  for index, kept in plainly_kept(sizes, room) {
    expect unpacked.values[2 * index]
      == :string(KeptString { bytes: letters[..kept], cut: u64(sizes[index] - kept) })
    expect unpacked.values[2 * index + 1] == :signed(n)
  }
}

test "a string of any size is copied whole" {
  from = List.filled_by(each(0..200), i => u8(i + 1))
  var to = List.filled(from.size, u8(0))
  copy_string(edit to, from)
  expect to == from
}

test "the cap for a few strings is the usual one" (a: u8, b: u8, c: u8, room: u8) {
  count = each(0..=3)
  sizes = List.filled_by(3, i => if i < count { Size([a, b, c][i]) } else { 0 })
  zeros = List.filled(255, u8(0))
  expect cap_for_few([sizes[0], sizes[1], sizes[2]], count, room)
    == largest_cap(sizes.map(size => Arg.string(zeros[..size])), room)
}

test "a short call makes the same record" (s: [u8], t: [u8], a: u64, b: u64, size: u8) {
  // Format 7 gets a double, a string, a null string, a pointer and another string.
  call: Call = 7 | (2 << 32) | (3 << 34) | (1 << 48) | (1 << 52) | (2 << 56) | (1 << 61)
  args: List<Arg> = [:float_bits(a), :string(s), :null_string, :pointer(b), :string(t)]
  var buffer = List.filled(size, u8(0xee)), expected = List.filled(size, u8(0xee))
  expect pack_3_2(edit buffer, call, s, [], t, a, b) == (pack(edit expected, 7, args) catch _ { 0 })
  expect buffer == expected
}

// pack_short's claim compares each of these with its model.
test "a short call may have its strings anywhere" (s: [u8], t: [u8], cases: u16, size: u8) {
  var buffer = List.filled(size, u8(0xee))
  first = u64(Sim.below(3))
  call = (u64(cases) << 32) | (first << 48) | ((first + u64(Sim.below(3))) << 52) | (4 << 56)
  _ = pack_0_8(edit buffer, call, 1, 2, 3, 4, 5, 6, 7, 8)
  _ = pack_1_2(edit buffer, call, s, 1, 2)
  _ = pack_2_4(edit buffer, call, s, t, 1, 2, 3, 4)
  _ = pack_3_5(edit buffer, call, s, t, "a third string", 1, 2, 3, 4, 5)
}

test "a short call that doesn't suit its values writes nothing" {
  var buffer = List.filled(64, u8(0xee))
  call: Call = each(2 << 52, 1 << 48, 1 << 60)
  expect pack_2_1(edit buffer, call, "a", "b", 1) == 0
  expect buffer.all(byte => byte == 0xee)
}
