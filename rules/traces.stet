// What the pieces of a trace hold, and what saving one has to do.

import crc
import ../deferlog { Format }
import ./pieces

pub spec fn word(n: Int) -> [u8] {
  claim result.size == 8, result.load_le64(0) == u64.wrap(n)

  u64.wrap(n).le_bytes()[..]
}

pub spec fn table_body(formats: [Format]) -> List<u8> {
  last = formats.last() else return []
  table_body(formats[..formats.size - 1]) + format_bytes(last)
}

pub spec fn format_bytes(format: Format) -> List<u8> {
  word(format.text.size) + word(format.names.size) + format.text + format.names
}

pub spec fn id_of(formats: [Format]) -> u64 { crc.crc64_of(0, table_body(formats)) }

pub spec fn entry_body(table_id: u64, stamp: u64, packed: [u8]) -> List<u8> {
  word(table_id) + word(stamp) + packed
}

// C can't pass a buffer of 2^48 bytes or more, so no size would do for such a piece.
pub spec fn needed_for(body: [u8]) -> Int {
  if pieces.size_for(body.size) < 1 << 48 { pieces.size_for(body.size) } else { 0 }
}

pub spec fn has_room(buffer: [u8], body: [u8]) -> Bool { 0 < needed_for(body) <= buffer.size }

// The buffer's first `size` bytes are the piece, and the rest are as they were.
pub spec fn is_saved(before: [u8], after: [u8], size: Int, kind: u8, body: [u8]) -> Bool {
  size == needed_for(body)
    and size <= after.size == before.size
    and pieces.is_piece_of(after[..size], kind, body)
    and after[size..] == before[size..]
}

// The formats in a table's body. It's none if the body is anything but whole formats.
pub spec fn formats_of(body: [u8]) -> List<Format>? {
  decreases body.size

  claim if result is some(formats) { 16 * formats.size <= body.size <= 1 << 48 }

  if body.size == 0 { return some([]) }
  if not 16 <= body.size <= 1 << 48 { return none }

  text_end = 16 + Int(body.load_le64(0))
  end = text_end + Int(body.load_le64(8))
  if end > body.size { return none }
  [Format { text: body[16..text_end], names: body[text_end..end] }] + try formats_of(body[end..])
}

// A piece whose checksum is right, and whose body suits its kind.
pub spec fn is_intact(bytes: [u8]) -> Bool {
  pieces.is_piece(bytes) and match bytes[1] {
    'T' => formats_of(pieces.body_of(bytes)) is not none
    'E' => pieces.body_of(bytes).size >= 16
    else => false
  }
}

pub spec fn has_intact_piece_at(trace: [u8], at: Int) -> Bool {
  0 <= at and any end in at..=trace.size { is_intact(trace[at..end]) }
}
