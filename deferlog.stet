// Packs a log call's raw arguments into a small record, and renders its text later.

must only panic explicitly

import ./field
import ./plain/plain
import ./prepared { prepare, raw }
import ./reader
import ./record { Arg, NoRoom }
import ./rendered { FormatFault, Rendered }
import ./rules/calls
import ./rules/lines
import ./saving
import ./trace_reader

// An entry in the table of formats. A format's number is its position there. `names` has a name for
// each argument, including those for a `*`, with commas between them. If it's empty, the names are
// arg1, arg2 and so on.
pub data Format { text: [u8], names: [u8] }

// Packs a format's number and its arguments at the start of `buffer`, and returns the record's
// size. If the record is too big for the buffer, its longest strings are shortened. It fails, and
// writes nothing, if even empty strings wouldn't fit.
export fn pack(edit buffer: [u8], format_number: u32, args: [Arg]) -> Size fails NoRoom {
  spec needed = 8 + 9 * args.size
  claim fails == (buffer.size < needed)
  claim if fails no_room { no_room.needed == needed and buffer == old buffer }
  claim if succeeds {
    result <= buffer.size
      and buffer[result..] == (old buffer)[result..]
      and record.is_record_of(buffer[..result], format_number, args)
      and calls.is_largest_cap(buffer.load_le32(4), args, buffer.size - needed)
  }

  claim if succeeds and needed + args.sum(arg => arg.string_size()) <= buffer.size {
    buffer.load_le32(4) == 0xffff_ffff
  }

  claim never panics
  claim never allocates
  claim never frees
  claim terminates

  record.pack(edit buffer, format_number, args)
}

// Renders a record, which has to be just the bytes that `pack` wrote. The text is a sentence if the
// record agrees with its format, and otherwise a raw listing that begins with "<raw record".
export fn render(packed: [u8], formats: [Format]) -> Rendered {
  claim lines.is_line(
    result.outcome,
    result.text,
    result.format_number,
    result.values,
    packed,
    lines.format_of(packed, formats),
  )
  tested claim same as plain.render
  claim result.outcome is :sentence or result.text.starts_with("<raw record")
  claim never panics
  claim terminates

  entry = if format_number_of(packed) is some(number) { formats.get(number) } else { none }
  render_by(packed, entry else Format { text: [], names: [] })
}

// Returns the number of a record's format, unless it's too short to have one.
export fn format_number_of(packed: [u8]) -> u32? {
  claim if result is some(number) {
    packed.size >= 8 and number == packed.load_le32(0)
  } else {
    packed.size < 8
  }

  if packed.size < record.header_size { none } else { packed.load_le32(0) }
}

// This is `render` for a caller that has looked up the record's format. If there isn't one, pass a
// format with no text.
export fn render_by(packed: [u8], format: Format) -> Rendered {
  claim lines.is_line(
    result.outcome, result.text, result.format_number, result.values, packed, format,
  )
  claim result.outcome is :sentence or result.text.starts_with("<raw record")
  claim never panics
  claim terminates

  (number, args) = record.open(packed) else return raw(packed, :no_header)
  var ready = prepare(format) catch fault { return raw(packed, :bad_format(fault)) }

  // This is a guess at what it needs, so that it seldom has to grow.
  var text = List<u8>()
  text.grow_by(ready.form.text.size + packed.size + field.slack, 0)
  size = ready.write(args, edit text, proof_only(packed), proof_only(format)) catch obstacle {
    return raw(packed, obstacle)
  }

  text.truncate(size)
  Rendered { outcome: :sentence, text, format_number: number, values: take ready.values }
}

// Returns what would keep a format from ever making a sentence, so that a table can be checked
// before its records are needed.
export fn find_fault(format: Format) -> FormatFault? {
  claim if result is some(fault) { lines.has_fault(format, fault) } else { lines.is_usable(format) }
  tested claim same as plain.find_fault
  claim never panics
  claim terminates

  _ = prepare(format) catch fault { return fault }
  none
}
