// What reading a trace has to give.

import crc
import ../deferlog { Format }
import ../trace_reader { TraceEntry, TraceItem }
import ./limits
import ./lines
import ./pieces
import ./traces { has_intact_piece_at, is_intact }

// A table or an entry is an intact piece of that kind. Damage runs up to the next intact piece. No
// intact piece begins inside any item, so none is ever passed over.
pub spec fn is_item(item: TraceItem, trace: [u8]) -> Bool {
  end = item.offset + item.size
  if not item.offset < end <= trace.size { return false }
  if any at in item.offset + 1..end { has_intact_piece_at(trace, at) } { return false }

  bytes = trace[item.offset..end]
  match item.content {
    :table => is_intact(bytes) and bytes[1] == 'T'
    :entry(_) => is_intact(bytes) and bytes[1] == 'E'
    :damage(text) => not has_intact_piece_at(trace, item.offset)
      and (end == trace.size or has_intact_piece_at(trace, end))
      and text == damage_text(item.size, item.offset)
  }
}

pub spec fn damage_text(size: Int, offset: Int) -> List<u8> {
  "<damaged trace: ".bytes
    + (if size == 1 { "1 byte".bytes } else { signed_decimal(size) + " bytes".bytes })
    + " at offset ".bytes
    + signed_decimal(offset)
    + ">".bytes
}

// The body of an item that's a piece.
pub spec fn body(item: TraceItem, trace: [u8]) -> List<u8> {
  bytes = trace.slice(item.offset, item.offset + item.size) else return []
  if pieces.is_piece(bytes) { pieces.body_of(bytes) } else { [] }
}

// `table` is the one that has the id in the entry's body, if that has come before it.
pub spec fn is_entry(entry: TraceEntry, body: [u8], table: List<Format>?, limit: Int?) -> Bool {
  if body.size < 16 or entry.stamp != body.load_le64(8) { return false }

  (line, packed) = (entry.line, body[16..])
  formats = table else return limits.is_line_without_table(line, packed, limit)
  limits.is_line(line, packed, lines.format_of(packed, formats), limit)
}

// The item's formats, if it's a table that has this id.
pub spec fn table_in(found: TraceItem?, trace: [u8], id: u64) -> List<Format>? {
  item = try found
  if item.content is not :table or crc.crc64_of(0, body(item, trace)) != id { return none }
  traces.formats_of(body(item, trace))
}
