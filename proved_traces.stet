// The round trips of traces, and harms that rules/ mustn't allow in one. Saving claims
// `is_piece_of`, and reading claims `is_item` for each item in turn.

part of proved

import crc
import ./rules/items
import ./rules/pieces
import ./rules/traces
import ./trace_reader { TraceItem }

// Whatever lies before or after a saved entry, the item that has its first byte is just that entry,
// with its table's id, its stamp and its record.
pub proof fn entry_comes_back(
  trace: [u8],
  from: Size,
  to: Size,
  item: TraceItem,
  id: u64,
  stamp: u64,
  packed: [u8],
) {
  require from <= to <= trace.size
  require pieces.is_piece_of(trace[from..to], 'E', traces.entry_body(id, stamp, packed))
  require items.is_item(item, trace), item.offset <= from < item.offset + item.size

  spec body = items.body(item, trace)
  claim item.content is :entry(_), item.offset == from, item.size == to - from
  claim body.load_le64(0) == id, body.load_le64(8) == stamp, body[16..] == packed

  body_comes_back(trace[from..to], traces.entry_body(id, stamp, packed))
  is_the_item(trace, from, to, item)
}

// The same for a saved table, which has all of its formats, and the id that its entries were given.
pub proof fn table_comes_back(trace: [u8], from: Size, to: Size, item: TraceItem, table: [Format]) {
  require from <= to <= trace.size <= 1 << 48
  require pieces.is_piece_of(trace[from..to], 'T', traces.table_body(table))
  require items.is_item(item, trace), item.offset <= from < item.offset + item.size

  claim item.content is :table, item.offset == from, item.size == to - from
  claim items.table_in(item, trace, traces.id_of(table)) is some(found) and found == table

  body_comes_back(trace[from..to], traces.table_body(table))
  formats_come_back(table)

  // So the piece is intact, and no item passes over one that is.
  is_the_item(trace, from, to, item)
}

// No part of a piece is a piece, whatever strings were logged in it.
pub proof fn no_piece_is_inside_another(bytes: [u8], from: Size, to: Size) {
  require pieces.is_piece(bytes), from <= to <= bytes.size, to - from < bytes.size

  claim not pieces.is_piece(bytes[from..to])
}

// One changed byte is always noticed, and not just nearly always.
pub proof fn a_changed_byte_is_damage(bytes: [u8], at: Size, byte: u8) {
  require pieces.is_piece(bytes), at < bytes.size, byte != bytes[at]

  claim not pieces.is_piece(bytes.with_item_at(at, byte))

  spec covered = bytes[..bytes.size - 11]
  if at < covered.size {
    crc.crc64_shows_change(0, covered, at, byte)
    septets_differ(crc.crc64_of(0, covered), crc.crc64_of(0, covered.with_item_at(at, byte)))
  }
}

// Memory that was never written holds no piece.
pub proof fn zeros_are_no_piece(bytes: [u8]) {
  require every byte in bytes { byte == 0 }

  claim not pieces.is_piece(bytes)
}

proof fn septets_differ(a: u64, b: u64) {
  require a != b

  claim any i in 0..10 { (a >> (7 * i)) & 0x7f != (b >> (7 * i)) & 0x7f }
}

proof fn is_the_item(trace: [u8], from: Size, to: Size, item: TraceItem) {
  require from <= to <= trace.size, traces.is_intact(trace[from..to])
  require items.is_item(item, trace), item.offset <= from < item.offset + item.size

  claim item.offset == from, item.size == to - from, item.content is not :damage(_)
}

proof fn body_comes_back(bytes: [u8], body: [u8]) {
  require pieces.is_piece(bytes), pieces.has_body(bytes, body)

  claim pieces.body_of(bytes) == body
}

proof fn formats_come_back(table: [Format]) {
  require traces.table_body(table).size <= 1 << 48

  claim traces.formats_of(traces.table_body(table)) is some(found) and found == table

  if table.size > 0 {
    first_format_comes_first(table)
    formats_come_back(table[1..])
  }
}

proof fn first_format_comes_first(table: [Format]) {
  require table.size > 0

  claim traces.table_body(table) == traces.format_bytes(table[0]) + traces.table_body(table[1..])

  if table.size > 1 { first_format_comes_first(table[..table.size - 1]) }
}
