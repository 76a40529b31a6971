// Packs a log call's raw arguments into a small record, and renders its text later.

must only panic explicitly

import ./field
import ./plain/plain
import ./record { Arg, NoRoom }
import ./rendered { FormatFault, Rendered }

// An entry in the table of formats. A format's number is its position there. `names` has a name for
// each argument, including those for a `*`, with commas between them. If it's empty, the names are
// arg1, arg2 and so on.
pub data Format { text: [u8], names: [u8] }

// Packs a format's number and its arguments at the start of `buffer`, and returns the record's
// size. If the record is too big for the buffer, its longest strings are shortened. It fails, and
// writes nothing, if even empty strings wouldn't fit.
export fn pack(edit buffer: [u8], format_number: u32, args: [Arg]) -> Size fails NoRoom {
  claim never panics
  claim never allocates
  claim never frees
  claim terminates

  record.pack(edit buffer, format_number, args)
}

// Renders a record, which has to be just the bytes that `pack` wrote. The text is a sentence if the
// record agrees with its format, and otherwise a raw listing that begins with "<raw record".
export fn render(packed: [u8], formats: [Format]) -> Rendered { plain.render(packed, formats) }

// Returns what would keep a format from ever making a sentence, so that a table can be checked
// before its records are needed.
export fn find_fault(format: Format) -> FormatFault? { plain.find_fault(format) }
