// The whole of what a caller gets for a record and its format.

import ../deferlog { Format }
import ../rendered { FormatFault, NamedValue, Outcome }
import ./formats { pieces_of }
import ./listings
import ./records
import ./sentences { needs_of }

pub spec fn is_line(
  outcome: Outcome,
  text: [u8],
  format_number: u32?,
  values: [NamedValue],
  packed: [u8],
  format: Format,
) -> Bool {
  opaque

  logged = records.values_of(packed)
    else return outcome is :damaged
      and format_number is none
      and values.size == 0
      and text == listings.of_bytes(packed)

  if format_number != some(packed.load_le32(0)) or values.size != logged.size { return false }
  if not (every i in 0..values.size { values[i].value == logged[i] }) { return false }

  pieces = pieces_of(format.text, 0) catch _ { [] }
  match outcome {
    :sentence => is_usable(format)
      and sentences.agree(logged, needs_of(pieces))
      and text == sentences.sentence_of(pieces, logged)
      and has_names(values, format.names)
    :mismatch(reason) => is_usable(format)
      and sentences.is_reason(reason, logged, needs_of(pieces))
      and text == listings.of_values(packed.load_le32(0), reason.text().bytes, logged)
      and has_names(values, [])
    :bad_format(fault) => has_fault(format, fault)
      and text == listings.of_values(packed.load_le32(0), fault.text().bytes, logged)
      and has_names(values, [])
    :damaged | :no_table => false
  }
}

// The same for a record whose table isn't known. A damaged one reads as it does under any format.
pub spec fn is_line_without_table(
  outcome: Outcome,
  text: [u8],
  format_number: u32?,
  values: [NamedValue],
  packed: [u8],
) -> Bool {
  logged = records.values_of(packed)
    else return is_line(outcome, text, format_number, values, packed, format_of(packed, []))

  outcome is :no_table
    and text == listings.of_values(packed.load_le32(0), "table not in trace".bytes, logged)
    and format_number == some(packed.load_le32(0))
    and values.size == logged.size
    and (every i in 0..values.size { values[i].value == logged[i] })
    and has_names(values, [])
}

// The format that has a record's number. One with no text stands for a missing one.
pub spec fn format_of(packed: [u8], table: [Format]) -> Format {
  if packed.size >= 8 and packed.load_le32(0) < table.size {
    table[packed.load_le32(0)]
  } else {
    Format { text: [], names: [] }
  }
}

pub spec fn is_usable(format: Format) -> Bool {
  pieces = pieces_of(format.text, 0) catch _ { return false }
  format.text.size > 0 and are_good_names(format.names, needs_of(pieces).size)
}

pub spec fn has_fault(format: Format, fault: FormatFault) -> Bool {
  if format.text.size == 0 { return fault is :missing }
  pieces = pieces_of(format.text, 0) catch bad {
    return fault is :bad_conversion(offset) and offset == bad.offset
  }

  fault is :bad_names and not are_good_names(format.names, needs_of(pieces).size)
}

// If there are names, each argument has its own.
pub spec fn are_good_names(list: [u8], count: Int) -> Bool {
  parts = list.parts(',')
  list.size == 0
    or (is_utf8(list)
      and parts.size == count
      and (every i in 0..count { parts[i].trim().size > 0 })
      and every j in 0..count {
        every i in 0..j { parts[i].trim() != parts[j].trim() }
      })
}

pub spec fn has_names(values: [NamedValue], list: [u8]) -> Bool {
  parts = list.parts(',')
  if list.size == 0 {
    return every i in 0..values.size { values[i].name.bytes == "arg".bytes + signed_decimal(i + 1) }
  }

  values.size == parts.size
    and every i in 0..values.size { values[i].name.bytes == parts[i].trim() }
}
