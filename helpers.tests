// Makes formats, records and pieces, for any test.

import ./deferlog { Format }
import ./piece
import ./record { Arg }
import ./saving

pub fn format(text: Str, names: Str = "") -> Format {
  Format { text: text.bytes, names: names.bytes }
}

pub fn float(x: F64) -> Arg { :float_bits(x.bits()) }

// It also expects the rest of the buffer to be left alone.
pub fn packed(buffer_size: Size, format_number: u32, args: [Arg]) -> List<u8> {
  var buffer = List.filled(buffer_size, u8(0xee))
  size = deferlog.pack(edit buffer, format_number, args)
  expect buffer[size..].all(byte => byte == 0xee)
  buffer.truncate(size)
  buffer
}

// A piece with a right checksum, whether or not its body suits its kind.
pub fn sealed(kind: piece.Kind, body: [u8]) -> List<u8> {
  var out = List.filled(piece.size_for(body.size), u8(0))
  out[piece.body_start..][..body.size].copy_from(body)
  piece.seal(edit out, kind, body.size)
  out
}

pub fn id_of(formats: [Format]) -> u64 { saving.table_id(formats) else panic("it's a small table") }

pub fn table_piece(formats: [Format]) -> List<u8> {
  size = formats.sum(each => 16 + each.text.size + each.names.size)
  var buffer = List.filled(2 * size + 20, u8(0))
  buffer.truncate(saving.save_table(edit buffer, formats))
  buffer
}

pub fn entry_piece(formats: [Format], bytes: [u8], stamp: u64) -> List<u8> {
  var buffer = List.filled(bytes.size + 32 + bytes.size / 100, u8(0))
  buffer.truncate(saving.save_entry(edit buffer, id_of(formats), bytes, stamp))
  buffer
}
