// What a reader's limit does to a line.

import ../deferlog { Format }
import ../record { Value }
import ../rendered { Line, NamedValue, Outcome }
import ./formats { Piece, pieces_of }
import ./lines
import ./listings
import ./records
import ./sentences

// It's the line that rules/lines.stet gives, but for its text, which is within any limit.
pub spec fn is_line(line: Line, packed: [u8], format: Format, limit: Int?) -> Bool {
  whole = whole_text(line.outcome, packed, format)
  lines.is_line(line.outcome, whole, line.format_number, line.values, packed, format)
    and is_within(line, packed, format, limit)
}

pub spec fn is_line_without_table(line: Line, packed: [u8], limit: Int?) -> Bool {
  format = lines.format_of(packed, [])
  whole = whole_text(line.outcome, packed, format)
  lines.is_line_without_table(line.outcome, whole, line.format_number, line.values, packed)
    and is_within(line, packed, format, limit)
}

// The text that this outcome has with no limit.
pub spec fn whole_text(outcome: Outcome, packed: [u8], format: Format) -> List<u8> {
  logged = records.values_of(packed) else return listings.of_bytes(packed)
  number = packed.load_le32(0)
  match outcome {
    :sentence => sentences.sentence_of(pieces_of(format.text, 0) catch _ { [] }, logged)
    :mismatch(reason) => listings.of_values(number, reason.text().bytes, logged)
    :bad_format(fault) => listings.of_values(number, fault.text().bytes, logged)
    :no_table => listings.of_values(number, "table not in trace".bytes, logged)
    :damaged => listings.of_bytes(packed)
  }
}

// A text that's too long is cut to leave 13 bytes for the mark, or as little earlier as will split
// no number, no string's mark and no character. A *setback* is how much earlier the first two need.
pub spec fn is_within(line: Line, packed: [u8], format: Format, limit: Int?) -> Bool {
  whole = whole_text(line.outcome, packed, format)
  most = limit else return not line.is_shortened and line.text == whole
  if whole.size <= most { return not line.is_shortened and line.text == whole }

  pieces = pieces_of(format.text, 0) catch _ { [] }
  setback = if line.outcome is :sentence {
    sentence_setback(pieces, records.values_of(packed) else [], most - 13)
  } else {
    listing_setback(line.values, whole.size, most - 13)
  }

  line.is_shortened and line.text == cut_at(whole, most - 13 - setback)
}

pub spec fn cut_at(text: [u8], at: Int) -> List<u8> {
  if not 0 <= at <= text.size { return [] }

  back = if spans(text, at, 3) {
    3
  } else if spans(text, at, 2) {
    2
  } else {
    Int(spans(text, at, 1))
  }

  text[..at - back] + "[...line cut]".bytes
}

// A valid character begins this far before `at`, and goes on past it.
pub spec fn spans(text: [u8], at: Int, back: Int) -> Bool {
  0 <= at - back < text.size and utf8_whole(text, at - back) and utf8_width(text[at - back]) > back
}

// At most one field has `at` inside it, and the others add nothing.
pub spec fn sentence_setback(pieces: [Piece], values: [Value], at: Int) -> Int {
  claim 0 <= result <= max(at, 0)

  piece = pieces.first() else return 0
  inside = at - piece.text.size
  conversion = piece.conversion else return sentence_setback(pieces[1..], values, inside)
  stars = Int(conversion.has_star_width) + Int(conversion.has_star_precision)
  if values.size <= stars { return 0 }

  style = sentences.starred(conversion, values)
  field = sentences.field_of(conversion.letter, conversion.bits, values[stars], style)
  field_setback(field, values[stars], inside)
    + sentence_setback(pieces[1..], values[stars + 1..], inside - field.size)
}

// The last value's item reaches `end`, and there are two bytes between items.
pub spec fn listing_setback(values: [NamedValue], end: Int, at: Int) -> Int {
  claim 0 <= result <= max(at, 0)

  last = values.last() else return 0
  item = listings.item(last.value)
  start = end - item.size
  if 0 <= start <= at { return field_setback(item, last.value, at - start) }
  listing_setback(values[..values.size - 1], start - 2, at)
}

// A number is the last word of its field or its item, and a string's mark begins at the last `[`.
// Only spaces come after either.
pub spec fn field_setback(field: [u8], value: Value, at: Int) -> Int {
  opaque

  claim 0 <= result <= max(at, 0), at < field.size or result == 0

  shown = field.trim_end_chars(" ")
  start = match value {
    :signed(_) | :unsigned(_) | :float_bits(_) | :pointer(_) => (shown.find_last(' ') else -1) + 1
    :string(kept) if kept.cut > 0 => shown.find_last('[') else shown.size
    else => shown.size
  }

  if start < at < shown.size { at - start } else { 0 }
}
