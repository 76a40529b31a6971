// Writes what a record holds when it can't be trusted to fill in its format. A listing is one line
// of ASCII, whatever the record's strings have in them.

import ./field { Style }
import ./float
import ./record { Unpacked, Value }
import ./rendered { NamedValue, Rendered }
import ./rules/fields
import ./rules/floats
import ./rules/limits
import ./rules/listings
import ./shortening { Limit }

// Every listing begins with this.
const mark = "<raw record"

// A listing is at least this long, and has no value in so many of its first bytes. So a cut that
// moves back to the start of a value never takes the mark.
const opening_size = "<raw record, format ".size

pub fn of_values(unpacked: Unpacked, reason: Str) -> Text {
  claim result.bytes == listings.of_values(unpacked.format_number, reason.bytes, unpacked.values)
  claim result.starts_with(mark)

  var out = "{mark}, format {unpacked.format_number}: {reason}>"
  for index, value in unpacked.values {
    invariant out.bytes
      == listings.of_values(unpacked.format_number, reason.bytes, unpacked.values[..index])

    out.add(if index == 0 { " " } else { ", " })
    out.add(describe(value))
  }

  out
}

// Nothing in a damaged record can be trusted, not even its format's number.
pub fn of_bytes(bytes: [u8]) -> Text {
  claim result.bytes == listings.of_bytes(bytes),
    result.starts_with(mark),
    result.size >= opening_size

  var out = "{mark}: damaged>"
  for byte in bytes { out.add(" {byte.hex(2)}") }

  out
}

// Returns the listing within any limit, and whether it had to be shortened.
pub fn within(take listed: Rendered, limit: Limit?) -> (Rendered, Bool) {
  proved require has_opening(listed)

  spec whole = (old listed).text
  claim result.0.outcome == (old listed).outcome,
    result.0.format_number == (old listed).format_number
  claim result.0.values == (old listed).values, result.0.text.starts_with(mark)
  claim if limit is some(most) and whole.size > most {
    room = shortening.room_in(most)
    result.1
      and result.0.text == limits.cut_at(
        whole,
        room - limits.listing_setback((old listed).values, whole.size, room),
      )
  } else {
    not result.1 and result.0.text == whole
  }

  most = limit else return (listed, false)
  if listed.text.size <= most { return (listed, false) }

  room = shortening.room_in(most)
  size = shortening.put_mark(edit listed.text, room - setback(listed, room))
  listed.text.truncate(size)
  (listed, true)
}

// Returns how much earlier than `at` a cut has to be. The values are found from the text's end.
fn setback(listed: Rendered, at: Size) -> Size {
  proved require has_opening(listed), at >= opening_size

  claim result == limits.listing_setback(listed.values, listed.text.size, at),
    result <= at - opening_size

  var end: Int = listed.text.size
  for index, named in reverse listed.values {
    invariant index == 0 or end >= opening_size + items_size(listed.values[..index])

    item = describe(named.value)
    start = end - item.size
    if start <= at {
      return shortening.setback(item.bytes, named.value, at - start)
    }

    end = start - ", ".size
  }

  0
}

fn describe(value: Value) -> Text {
  claim result.bytes == listings.item(value)

  match value {
    :signed(n) => "signed {n}"
    :unsigned(n) => "unsigned {n}"
    :float_bits(bits) => "float {all_digits(bits)}"
    :pointer(address) => "pointer 0x{address.hex(1)}"
    :string(kept) => "string \"{escaped(kept.bytes)}\"{cut_mark(kept.cut)}"
    :null_string => "null string"
  }
}

// Seventeen digits tell any two doubles apart.
fn all_digits(bits: u64) -> Text {
  claim result.bytes == floats.shown(bits, :general, Style { precision: 17 }).utf8_lossy()

  var out = List<u8>()
  end = float.rounded(edit out, 0, bits, :general, Style { precision: 17 })
  out[..end].utf8_lossy()
}

fn cut_mark(cut: u64) -> Text {
  claim result.bytes == fields.cut_mark(cut)

  var out = List<u8>()
  end = field.string(edit out, 0, [], cut, Style {})
  prove out[..end] == fields.cut_mark(cut)
  out[..end].utf8_lossy()
}

fn escaped(bytes: [u8]) -> Text {
  claim result.bytes == listings.escaped(bytes)

  var out = ""
  for byte in bytes {
    match byte {
      '"' | '\\' => out.add("\\{Char(byte)}")
      ' '..='~' => out.push_char(Char(byte))
      else => out.add("\\x{byte.hex(2)}")
    }
  }

  out
}

// ---- The rest is only for the proofs. ----

// The text has the mark, and its values all come after its first `opening_size` bytes.
pub spec fn has_opening(listed: Rendered) -> Bool {
  listed.text.starts_with(mark) and listed.text.size >= opening_size + items_size(listed.values)
}

spec fn items_size(values: [NamedValue]) -> Int {
  claim result >= 0

  last = values.last() else return 0
  items_size(values[..values.size - 1]) + min(values.size, 2) + listings.item(last.value).size
}

pub proof fn items_have_their_size(named: [NamedValue], values: [Value]) {
  require named.size == values.size, every i in 0..named.size { named[i].value == values[i] }

  claim items_size(named) == listings.items(values).size

  if named.size > 0 {
    items_have_their_size(named[..named.size - 1], values[..values.size - 1])
  }
}
