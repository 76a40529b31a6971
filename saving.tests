import codec
import ./brakes { engaged }
import ./helpers { format, id_of, table_piece }

test "the bytes are those of the layout, whatever the buffer held" (blank: u8) {
  var buffer = List.filled(200, blank)
  table_size = save_table(edit buffer, engaged())
  expect codec.hex(buffer[..table_size]) == brakes.first_table_hex

  entry_size = save_entry(edit buffer, id_of(engaged()), brakes.brake_record(), 1500)
  expect codec.hex(buffer[..entry_size]) == brakes.first_entry_hex
}

expect brakes.started().size <= 40 and brakes.brake().size <= 49 and brakes.stalled().size <= 76

test "an entry adds at most 32 bytes, and one for each 100" {
  size = each(0..=420)
  var buffer = List.filled(size + 32 + size / 100, u8(0))
  expect save_entry(edit buffer, 1, List.filled(size, u8(0xfc)), 2) > size
}

test "a table takes a buffer of just its size, and leaves a smaller one alone" {
  whole = table_piece(engaged())
  var buffer = List.filled(whole.size - 1, u8(7))
  expect save_table(edit buffer, engaged()) fails NoRoom { needed } and needed == whole.size
  expect buffer.all(byte => byte == 7)

  buffer.push(7)
  expect save_table(edit buffer, engaged()) == whole.size and buffer == whole
}

test "an entry takes a buffer of just its size, and leaves a smaller one alone" {
  whole = brakes.stalled()
  (id, packed) = (id_of(engaged()), brakes.stalled_record(44, "left conveyor belt"))
  var buffer = List.filled(whole.size - 1, u8(7))
  expect save_entry(edit buffer, id, packed, u64.max_value()) fails NoRoom { needed }
    and needed == whole.size
  expect buffer.all(byte => byte == 7)

  buffer.push(7)
  expect save_entry(edit buffer, id, packed, u64.max_value()) == whole.size and buffer == whole
}

test "tables differ by any text, name or gap, and by where each ends" {
  tables: List<List<Format>> = [
    [],
    [format("")],
    [format(""), format("")],
    [format("ab")],
    [format("a", "b")],
    [format("", "ab")],
    [format("a"), format("b")],
    [format("b"), format("a")],
    [format("ab"), format("")],
    [format(""), format("ab")],
    engaged(),
    brakes.released(),
    brakes.brake_table("brake %d engaged", "wheel"),
  ]
  expect Set.of(tables.map(formats => id_of(formats))).size == tables.size
}
