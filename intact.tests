import ./brakes { engaged }
import ./helpers { format, sealed, table_piece }

fn sizes(text: u64, names: u64) -> List<u8> { concat([text.le_bytes(), names.le_bytes()]) }

test "a table comes back with its gaps and its faulty formats" {
  tables: List<List<Format>> = [[], engaged(), [format(""), format("%n", ","), format("", "a")]]
  for formats in tables {
    (found, _) = piece_at(table_piece(formats), 0) else panic("it was just saved")
    expect formats_in(found.body) == some(formats)
  }
}

test "a right checksum isn't enough, if the body doesn't suit the kind" {
  expect piece_at(sealed('E', sizes(0, 0)), 0) is not none
  expect piece_at(sealed('E', sizes(0, 0)[..15]), 0) is none
  expect piece_at(sealed('X', sizes(0, 0)), 0) is none

  expect piece_at(sealed('T', sizes(1, 2) + "abc".bytes), 0) is not none
  expect piece_at(sealed('T', sizes(1, 2) + each("ab", "abcd").bytes), 0) is none
  expect piece_at(sealed('T', sizes(u64.max_value(), 1)), 0) is none
  expect piece_at(sealed('T', sizes(1, u64.max_value())), 0) is none
}

test "the next piece is found after any bytes" (junk: List<u8>) {
  expect next_offset(junk + brakes.brake() + junk, 0) == junk.size
  expect next_offset(junk, 0) == junk.size
}
