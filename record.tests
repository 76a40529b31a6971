import codec

fn packed(buffer_size: Size, format_number: u32, args: [Arg]) -> List<u8> {
  var buffer = List.filled(buffer_size, u8(0xee))
  size = pack(edit buffer, format_number, args)
  expect buffer[size..].all(byte => byte == 0xee)
  copy buffer[..size]
}

// Records may be saved and read by a later version, so these bytes mustn't change.
test "the layout, worked by hand" {
  args: List<Arg> = [
    :signed(-2),
    :unsigned(258),
    :float(1.0),
    :pointer(16),
    :string("hi"),
    :null_string,
  ]
  expected = [
    "07010000" + "ffffffff",
    "01" + "feffffffffffffff",
    "02" + "0201000000000000",
    "03" + "000000000000f03f",
    "04" + "1000000000000000",
    "05" + "0200000000000000" + "6869",
    "06" + "0000000000000000",
  ]
  expect codec.hex(packed(100, 0x107, args)) == expected.join("")
}

test "a record may fill its buffer exactly" {
  expect packed(8, 1, []).size == 8
  expect packed(26, 1, [:signed(1), :float(2.0)]).size == 26
}

test "a buffer that's too small for the numbers is refused, and left alone" {
  var buffer = List.filled(each(0..26), u8(0xee))
  expect pack(edit buffer, 1, [:signed(1), :float(2.0)]) fails NoRoom { needed: 26 }
  expect buffer.all(byte => byte == 0xee)
}
