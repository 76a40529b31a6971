// Finds the intact pieces of a trace. saving.stet describes their bodies.

import ./deferlog { Format }
import ./piece { Piece }
import ./rules/pieces
import ./rules/traces
import ./saving { entry_kind, table_kind, two_words }

// Returns the table or the entry that begins at an offset, and where it ends.
pub fn piece_at(trace: [u8], at: Size) -> (Piece, Size)? {
  proved require at <= trace.size

  claim (result is not none) == traces.has_intact_piece_at(trace, at)
  claim if result is some((found, end)) {
    at < end <= trace.size
      and traces.is_intact(trace[at..end])
      and found.kind == trace[at + 1]
      and found.body == pieces.body_of(trace[at..end])
  }

  (found, size) = try piece.first(trace[at..])
  prove found.body == pieces.body_of(trace[at..at + size])
  is_table = found.kind == table_kind and formats_in(found.body) is not none
  is_entry = found.kind == entry_kind and found.body.size >= two_words
  if is_table or is_entry { (found, at + size) } else { none }
}

// Returns the offset of the first intact piece from an offset on, or else the trace's size.
pub fn next_offset(trace: [u8], from: Size) -> Size {
  proved require from <= trace.size

  claim from <= result <= trace.size
  claim result == trace.size or traces.has_intact_piece_at(trace, result)
  claim every at in from..result { not traces.has_intact_piece_at(trace, at) }

  for at in from..trace.size {
    if piece_at(trace, at) is not none { return at }
  }

  trace.size
}

pub fn formats_in(body: [u8]) -> List<Format>? {
  claim result == traces.formats_of(body)

  var formats = List<Format>(), rest = body
  while not rest.is_empty() {
    invariant traces.formats_of(body) == traces.formats_of(rest).map(later => formats + later)

    text_size = try Size.of(try rest.le64(0))
    names_size = try Size.of(try rest.le64(8))
    text = try rest.slice(two_words, two_words + text_size)
    names = try rest.slice(two_words + text_size, two_words + text_size + names_size)
    formats.push(Format { text, names })
    rest = rest[two_words + text_size + names_size..]
  }

  formats
}
