// What a record holds. record.stet describes its bytes.

import ../record { KeptString, Value }

// It's none if the record is damaged.
pub spec fn values_of(packed: [u8]) -> List<Value>? {
  if not has_header(packed) or not is_whole(packed[8..], packed.load_le32(4)) { return none }
  values_in(packed[8..], packed.load_le32(4))
}

// Format 0 and a cap of 0, with nothing after them, are memory that was never written.
pub spec fn has_header(packed: [u8]) -> Bool {
  packed.size > 8 or (packed.size == 8 and (packed.load_le32(0) != 0 or packed.load_le32(4) != 0))
}

// The bytes are whole arguments, with nothing after them.
pub spec fn is_whole(bytes: [u8], cap: u32) -> Bool {
  decreases bytes.size

  bytes.size == 0 or (first(bytes, cap) is some((_, size)) and is_whole(bytes[size..], cap))
}

// The arguments that come before any damage.
pub spec fn values_in(bytes: [u8], cap: u32) -> List<Value> {
  decreases bytes.size

  claim 9 * result.size <= bytes.size

  (value, size) = first(bytes, cap) else return []
  [value] + values_in(bytes[size..], cap)
}

// The argument that `bytes` begins with, and how many bytes it takes.
pub spec fn first(bytes: [u8], cap: u32) -> (Value, Int)? {
  opaque

  claim if result is some((_, size)) { 9 <= size <= bytes.size }

  if bytes.size < 9 { return none }

  word = bytes.load_le64(1)
  end = 9 + min(Int(word), Int(cap))
  match bytes[0] {
    1 => (:signed(Int.wrap(word)), 9)
    2 => (:unsigned(word), 9)
    3 => (:float_bits(word), 9)
    4 => (:pointer(word), 9)
    5 if end <= bytes.size => {
      kept = if word > cap { bytes[9..end].trim_partial_char() } else { bytes[9..end] }
      (:string(KeptString { bytes: kept, cut: u64(word - kept.size) }), end)
    }
    6 if word == 0 => (:null_string, 9)
    else => none
  }
}
