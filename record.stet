// The bytes of a record. Numbers are little-endian, and nothing is aligned.
//
//     header         the format's number (4 bytes), and the most that a string keeps (4 bytes)
//     each argument  a tag (1 byte) and a word (8 bytes)
//
// A string's word is its whole size, and the bytes that it kept come right after the word.

// An argument of a log call. A string is any bytes, and needs no zero byte after it.
pub type Arg = signed(Int) | unsigned(u64) | float(F64) | pointer(u64) | string([u8]) | null_string

// An argument as a reader gets it back. It owns its bytes, so the record's memory can be reused.
pub type Value =
  | signed(Int)
  | unsigned(u64)
  | float(F64)
  | pointer(u64)
  | string(KeptString)
  | null_string

pub data KeptString { bytes: List<u8> }

pub data Unpacked { format_number: u32, values: List<Value> }

// The buffer can't hold the record. `needed` is the smallest size that would do.
pub data NoRoom { needed: Int }

// What a record takes before its first argument.
export const header_size = 8

// What each argument takes, apart from a string's own bytes.
export const arg_size = 9

// No tag is 0, so memory that was never written doesn't read as arguments.
const signed_tag = 1
const unsigned_tag = 2
const float_tag = 3
const pointer_tag = 4
const string_tag = 5
const null_string_tag = 6

const no_cap = 0xffff_ffff

pub fn pack(edit buffer: [u8], format_number: u32, args: [Arg]) -> Size fails NoRoom {
  needed = header_size + arg_size * args.size + args.sum(arg => arg.string_size())
  if needed > buffer.size { fail NoRoom { needed } }

  buffer.store_le32(0, format_number)
  buffer.store_le32(4, no_cap)
  var at = header_size
  for arg in args {
    (tag, word) = arg.tag_and_word()
    buffer[at] = tag
    buffer.store_le64(at + 1, word)
    at += arg_size
    if arg is :string(bytes) {
      buffer[at..at + bytes.size].copy_from(bytes)
      at += bytes.size
    }
  }

  at
}

fn Arg.string_size(self) -> Size {
  if self is :string(bytes) { bytes.size } else { 0 }
}

fn Arg.tag_and_word(self) -> (u8, u64) {
  match self {
    :signed(n) => (signed_tag, u64.wrap(n))
    :unsigned(n) => (unsigned_tag, n)
    :float(x) => (float_tag, x.bits())
    :pointer(address) => (pointer_tag, address)
    :string(bytes) => (string_tag, u64(bytes.size))
    :null_string => (null_string_tag, 0)
  }
}

// Returns none unless `bytes` is a header and then whole arguments, with nothing after them.
pub fn unpack(bytes: [u8]) -> Unpacked? {
  if bytes.size < header_size { return none }

  var values = List<Value>(), rest = bytes[header_size..]
  while not rest.is_empty() {
    (value, size) = try first_value(rest)
    values.push(value)
    rest = rest[size..]
  }

  Unpacked { format_number: bytes.load_le32(0), values }
}

// Returns the argument that `bytes` begins with, and how many bytes it takes.
fn first_value(bytes: [u8]) -> (Value, Size)? {
  if bytes.size < arg_size { return none }

  word = bytes.load_le64(1)
  match bytes[0] {
    record.signed_tag => (:signed(Int.wrap(word)), arg_size)
    record.unsigned_tag => (:unsigned(word), arg_size)
    record.float_tag => (:float(F64.from_bits(word)), arg_size)
    record.pointer_tag => (:pointer(word), arg_size)
    record.null_string_tag if word == 0 => (:null_string, arg_size)
    record.string_tag => {
      end = arg_size + try Size.of(word)
      (:string(KeptString { bytes: try bytes.slice(arg_size, end) }), end)
    }
    else => none
  }
}
