// Packs a log call's raw arguments into a small record, and renders its text later.

import ./listing
import ./record { Arg, NoRoom }
import ./sentence { Mismatch }
import ./template { Template }

// An entry in the table of formats. A format's number is its position there.
pub data Format { text: [u8] }

// What's wrong with a format, whatever its record holds. `missing` means that the table doesn't
// reach its number, or has no text there. `bad_conversion` has the offset of the `%`.
pub type FormatFault = missing | bad_conversion(Size)

FormatFault is Shown {
  fn text(self) -> Text {
    match self {
      :missing => "no such format"
      :bad_conversion(offset) => "bad conversion at offset {offset}"
    }
  }
}

// Whether the text is a sentence, or else why it's a raw listing.
pub type Outcome = sentence | mismatch(Mismatch) | bad_format(FormatFault) | damaged

// The text has no zero byte after it. It borrows nothing from the record or the table.
pub data Rendered { outcome: Outcome, text: List<u8> }

// Packs a format's number and its arguments at the start of `buffer`, and returns the record's
// size. If the record is too big for the buffer, its longest strings are shortened. It fails, and
// writes nothing, if even empty strings wouldn't fit.
export fn pack(edit buffer: [u8], format_number: u32, args: [Arg]) -> Size fails NoRoom {
  record.pack(edit buffer, format_number, args)
}

// Renders a record, which has to be just the bytes that `pack` wrote. The text is a sentence if the
// record agrees with its format, and otherwise a raw listing that begins with "<raw record".
export fn render(packed: [u8], formats: [Format]) -> Rendered {
  unpacked = record.unpack(packed) else return Rendered {
    outcome: :damaged,
    text: listing.of_bytes(packed, "damaged").into_bytes(),
  }

  form = look_up(formats, unpacked.format_number) catch fault {
    return raw(unpacked, :bad_format(fault), "{fault}")
  }

  text = sentence.write(form, unpacked.values) catch mismatch {
    return raw(unpacked, :mismatch(mismatch), "{mismatch}")
  }

  Rendered { outcome: :sentence, text }
}

fn look_up(formats: [Format], number: u32) -> Template fails FormatFault {
  format = formats.get(number) else fail :missing

  // A gap in a C table is all zeros, and an empty sentence would hide the record.
  if format.text.is_empty() { fail :missing }
  template.parse(format.text) catch bad { fail :bad_conversion(bad.offset) }
}

fn raw(unpacked: record.Unpacked, outcome: Outcome, reason: Str) -> Rendered {
  Rendered { outcome, text: listing.of_values(unpacked, reason).into_bytes() }
}
