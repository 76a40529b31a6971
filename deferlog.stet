// Packs a log call's raw arguments into a small record, and renders its text later.

must only panic explicitly

import ./field
import ./listing
import ./record { Arg, NoRoom, Unpacked, Value }
import ./sentence { Mismatch }
import ./template { Template }

// An entry in the table of formats. A format's number is its position there. `names` has a name for
// each argument, including those for a `*`, with commas between them. If it's empty, the names are
// arg1, arg2 and so on.
pub data Format { text: [u8], names: [u8] }

// What's wrong with a format, whatever its record holds. `missing` means that the table doesn't
// reach its number, or has no text there. `bad_conversion` has the offset of the `%`.
// `bad_names` means that there isn't one for each argument, or that one is blank, repeated or not
// UTF-8.
pub type FormatFault = missing | bad_conversion(Size) | bad_names

FormatFault is Shown {
  fn text(self) -> Text {
    match self {
      :missing => "no such format"
      :bad_conversion(offset) => "bad conversion at offset {offset}"
      :bad_names => "bad names"
    }
  }
}

// Whether the text is a sentence, or else why it's a raw listing.
pub type Outcome = sentence | mismatch(Mismatch) | bad_format(FormatFault) | damaged

pub data NamedValue { name: Text, value: Value }

// It borrows nothing from the record or the table, and no text in it has a zero byte after it. The
// values of a raw listing are named arg1, arg2 and so on, since the format's names would be a
// guess. A damaged record has no number and no values.
pub data Rendered {
  outcome: Outcome,
  text: List<u8>,
  format_number: u32?,
  values: List<NamedValue>,
}

// A format that has been found to be usable.
data Checked { form: Template, names: List<Text> }

// Packs a format's number and its arguments at the start of `buffer`, and returns the record's
// size. If the record is too big for the buffer, its longest strings are shortened. It fails, and
// writes nothing, if even empty strings wouldn't fit.
export fn pack(edit buffer: [u8], format_number: u32, args: [Arg]) -> Size fails NoRoom {
  claim never panics
  claim never allocates
  claim never frees
  claim terminates

  record.pack(edit buffer, format_number, args)
}

// Renders a record, which has to be just the bytes that `pack` wrote. The text is a sentence if the
// record agrees with its format, and otherwise a raw listing that begins with "<raw record".
export fn render(packed: [u8], formats: [Format]) -> Rendered {
  claim result.outcome is :sentence or result.text.starts_with("<raw record")

  // There's a sentence just when the format with the record's number is usable, and they agree.
  claim (result.outcome is :sentence)
    == (record.unpack(packed) is some(unpacked)
      and formats.get(unpacked.format_number) is some(format)
      and find_fault(format) is none
      and sentence.all_agree(template.parse(format.text).slots, unpacked.values))

  // The values are the record's, and a sentence has the mark of each string that was cut.
  claim if record.unpack(packed) is some(unpacked) {
    result.values.size == unpacked.values.size
      and every i in 0..result.values.size { result.values[i].value == unpacked.values[i] }
  }

  claim if result.outcome is :sentence {
    every each in result.values {
      if each.value is :string(kept) and kept.cut > 0 {
        result.text.contains(field.cut_mark(kept.cut))
      }
    }
  }

  claim never panics except [field.float]
  claim terminates

  unpacked = record.unpack(packed) else {
    text = listing.of_bytes(packed, "damaged").into_bytes()
    return Rendered { outcome: :damaged, text, format_number: none, values: [] }
  }

  checked = look_up(formats, unpacked.format_number) catch fault {
    return raw(unpacked, :bad_format(fault), "{fault}")
  }

  text = sentence.write(checked.form, unpacked.values) catch mismatch {
    return raw(unpacked, :mismatch(mismatch), "{mismatch}")
  }

  Rendered {
    outcome: :sentence,
    text,
    format_number: unpacked.format_number,
    values: named(checked.names, unpacked.values),
  }
}

// Returns what would keep a format from ever making a sentence, so that a table can be checked
// before its records are needed.
export fn find_fault(format: Format) -> FormatFault? {
  _ = check(format) catch fault { return fault }
  none
}

fn look_up(formats: [Format], number: u32) -> Checked fails FormatFault {
  check(formats.get(number) else fail :missing)
}

fn check(format: Format) -> Checked fails FormatFault {
  // A gap in a C table is all zeros, and an empty sentence would hide the record.
  if format.text.is_empty() { fail :missing }

  form = template.parse(format.text) catch bad { fail :bad_conversion(bad.offset) }
  names = read_names(format.names, form.slots.size) else fail :bad_names
  Checked { form, names }
}

fn read_names(list: [u8], count: Size) -> List<Text>? {
  if list.is_empty() { return positional_names(count) }

  names: List<Text> = (try list.utf8()).split(',').map(name => copy name.trim())
  if names.size != count or names.has("") or Set.of(names).size != count { return none }
  names
}

fn positional_names(count: Size) -> List<Text> { List.filled_by(count, index => "arg{index + 1}") }

fn named(names: [Text], values: [Value]) -> List<NamedValue> {
  require names.size == values.size

  List.filled_by(values.size, index => NamedValue { name: names[index], value: values[index] })
}

fn raw(unpacked: Unpacked, outcome: Outcome, reason: Str) -> Rendered {
  Rendered {
    outcome,
    text: listing.of_values(unpacked, reason).into_bytes(),
    format_number: unpacked.format_number,
    values: named(positional_names(unpacked.values.size), unpacked.values),
  }
}
