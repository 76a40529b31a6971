// The text of a raw listing.

import ../field { Style }
import ../record { Value }
import ./fields
import ./floats

pub spec fn of_values(format_number: u32, reason: [u8], values: [Value]) -> List<u8> {
  "<raw record, format {format_number}: ".bytes + reason + ">".bytes + items(values)
}

pub spec fn items(values: [Value]) -> List<u8> {
  last = values.last() else return []
  items(values[..values.size - 1]) + (if values.size == 1 { " " } else { ", " }).bytes + item(last)
}

pub spec fn item(value: Value) -> List<u8> {
  opaque

  match value {
    :signed(n) => "signed ".bytes + signed_decimal(n)
    :unsigned(n) => "unsigned ".bytes + signed_decimal(n)
    :float_bits(bits) =>
      "float ".bytes + floats.shown(bits, :general, Style { precision: 17 }).utf8_lossy()
    :pointer(address) => "pointer 0x".bytes + address.hex(1).bytes
    :string(kept) =>
      "string \"".bytes + escaped(kept.bytes) + "\"".bytes + fields.cut_mark(kept.cut)
    :null_string => "null string".bytes
  }
}

pub spec fn escaped(bytes: [u8]) -> List<u8> {
  last = bytes.last() else return []
  ending: List<u8> = match last {
    '"' | '\\' => ['\\', last]
    ' '..='~' => [last]
    else => "\\x".bytes + last.hex(2).bytes
  }

  escaped(bytes[..bytes.size - 1]) + ending
}

pub spec fn of_bytes(bytes: [u8]) -> List<u8> {
  last = bytes.last() else return "<raw record: damaged>".bytes
  of_bytes(bytes[..bytes.size - 1]) + " ".bytes + last.hex(2).bytes
}
