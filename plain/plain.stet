// Renders a record in the plainest way: it reads the record, parses the format, checks one against
// the other and joins the fields. This folder is the model that the library is compared with.

import ../deferlog { Format }
import ../listing
import ../record { Unpacked, Value }
import ../rendered { FormatFault, NamedValue, Outcome, Rendered }
import ./field
import ./sentence
import ./template { Template }

// A format that has been found to be usable.
data Checked { form: Template, names: List<Text> }

pub fn render(packed: [u8], formats: [Format]) -> Rendered {
  claim result.outcome is :sentence or result.text.starts_with("<raw record")

  // There's a sentence just when the format with the record's number is usable, and they agree.
  claim (result.outcome is :sentence)
    == (record.unpack(packed) is some(unpacked)
      and formats.get(unpacked.format_number) is some(format)
      and find_fault(format) is none
      and sentence.all_agree(template.parse(format.text).slots, unpacked.values))

  // The values are the record's, and a sentence has the mark of each string that was cut.
  claim if record.unpack(packed) is some(unpacked) {
    result.values.size == unpacked.values.size
      and every i in 0..result.values.size { result.values[i].value == unpacked.values[i] }
  }

  claim if result.outcome is :sentence {
    every each in result.values {
      if each.value is :string(kept) and kept.cut > 0 {
        result.text.contains(field.cut_mark(kept.cut))
      }
    }
  }

  claim never panics except [field.float]
  claim terminates

  unpacked = record.unpack(packed) else {
    text = listing.of_bytes(packed).into_bytes()
    return Rendered { outcome: :damaged, text, format_number: none, values: [] }
  }

  checked = look_up(formats, unpacked.format_number) catch fault {
    return raw(unpacked, :bad_format(fault), "{fault}")
  }

  text = sentence.write(checked.form, unpacked.values) catch mismatch {
    return raw(unpacked, :mismatch(mismatch), "{mismatch}")
  }

  Rendered {
    outcome: :sentence,
    text,
    format_number: unpacked.format_number,
    values: named(checked.names, unpacked.values),
  }
}

pub fn find_fault(format: Format) -> FormatFault? {
  _ = check(format) catch fault { return fault }
  none
}

fn look_up(formats: [Format], number: u32) -> Checked fails FormatFault {
  check(formats.get(number) else fail :missing)
}

fn check(format: Format) -> Checked fails FormatFault {
  // A gap in a C table is all zeros, and an empty sentence would hide the record.
  if format.text.is_empty() { fail :missing }

  form = template.parse(format.text) catch bad { fail :bad_conversion(bad.offset) }
  names = read_names(format.names, form.slots.size) else fail :bad_names
  Checked { form, names }
}

fn read_names(list: [u8], count: Size) -> List<Text>? {
  if list.is_empty() { return positional_names(count) }

  names: List<Text> = (try list.utf8()).split(',').map(name => copy name.trim())
  if names.size != count or names.has("") or Set.of(names).size != count { return none }
  names
}

fn positional_names(count: Size) -> List<Text> { List.filled_by(count, index => "arg{index + 1}") }

fn named(names: [Text], values: [Value]) -> List<NamedValue> {
  require names.size == values.size

  List.filled_by(values.size, index => NamedValue { name: names[index], value: values[index] })
}

fn raw(unpacked: Unpacked, outcome: Outcome, reason: Str) -> Rendered {
  Rendered {
    outcome,
    text: listing.of_values(unpacked, reason).into_bytes(),
    format_number: unpacked.format_number,
    values: named(positional_names(unpacked.values.size), unpacked.values),
  }
}
