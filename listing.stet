// Writes what a record holds when it can't be trusted to fill in its format. A listing is one line
// of ASCII, whatever the record's strings have in them.

import ./field { Style }
import ./float
import ./record { Unpacked, Value }
import ./rendered { Rendered }
import ./rules/fields
import ./rules/floats
import ./rules/listings
import ./shortening { Limit }

// Every listing begins with this.
const mark = "<raw record"

pub fn of_values(unpacked: Unpacked, reason: Str) -> Text {
  claim result.bytes == listings.of_values(unpacked.format_number, reason.bytes, unpacked.values)
  claim result.starts_with(mark)

  var out = "{mark}, format {unpacked.format_number}: {reason}>"
  for index, value in unpacked.values {
    invariant out.bytes
      == listings.of_values(unpacked.format_number, reason.bytes, unpacked.values[..index])

    out.add(if index == 0 { " " } else { ", " })
    out.add(describe(value))
  }

  out
}

// Nothing in a damaged record can be trusted, not even its format's number.
pub fn of_bytes(bytes: [u8]) -> Text {
  claim result.bytes == listings.of_bytes(bytes), result.starts_with(mark)

  var out = "{mark}: damaged>"
  for byte in bytes { out.add(" {byte.hex(2)}") }

  out
}

// Returns the listing within any limit, and whether it had to be shortened.
pub fn within(take listed: Rendered, limit: Limit?) -> (Rendered, Bool) {
  most = limit else return (listed, false)
  if listed.text.size <= most { return (listed, false) }

  room = shortening.room_in(most)
  size = shortening.put_mark(edit listed.text, room - setback(listed, room))
  listed.text.truncate(size)
  (listed, true)
}

// Returns how much earlier than `at` a cut has to be. The values are found from the text's end.
fn setback(listed: Rendered, at: Size) -> Size {
  var end: Int = listed.text.size
  for named in reverse listed.values {
    item = describe(named.value)
    start = end - item.size
    if start <= at {
      return shortening.setback(item.bytes, named.value, at - start)
    }

    end = start - ", ".size
  }

  0
}

fn describe(value: Value) -> Text {
  claim result.bytes == listings.item(value)

  match value {
    :signed(n) => "signed {n}"
    :unsigned(n) => "unsigned {n}"
    :float_bits(bits) => "float {all_digits(bits)}"
    :pointer(address) => "pointer 0x{address.hex(1)}"
    :string(kept) => "string \"{escaped(kept.bytes)}\"{cut_mark(kept.cut)}"
    :null_string => "null string"
  }
}

// Seventeen digits tell any two doubles apart.
fn all_digits(bits: u64) -> Text {
  claim result.bytes == floats.shown(bits, :general, Style { precision: 17 }).utf8_lossy()

  var out = List<u8>()
  end = float.rounded(edit out, 0, bits, :general, Style { precision: 17 })
  out[..end].utf8_lossy()
}

fn cut_mark(cut: u64) -> Text {
  claim result.bytes == fields.cut_mark(cut)

  var out = List<u8>()
  end = field.string(edit out, 0, [], cut, Style {})
  prove out[..end] == fields.cut_mark(cut)
  out[..end].utf8_lossy()
}

fn escaped(bytes: [u8]) -> Text {
  claim result.bytes == listings.escaped(bytes)

  var out = ""
  for byte in bytes {
    match byte {
      '"' | '\\' => out.add("\\{Char(byte)}")
      ' '..='~' => out.push_char(Char(byte))
      else => out.add("\\x{byte.hex(2)}")
    }
  }

  out
}
