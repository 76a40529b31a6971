// The bytes of a record. Numbers are little-endian, and nothing is aligned.
//
//     header         the format's number (4 bytes), and the cap (4 bytes)
//     each argument  a tag (1 byte) and a word (8 bytes)
//
// A string's word is its whole size, and its bytes come right after the word. One that's longer
// than the cap has only that many of them.

must not panic

// An argument of a log call. A string is any bytes, and needs no zero byte after it. A
// double travels as its bits, since an F64 wouldn't keep the sign or the payload of a NaN.
pub type Arg =
  | signed(Int)
  | unsigned(u64)
  | float_bits(u64)
  | pointer(u64)
  | string([u8])
  | null_string

// An argument as a reader gets it back. It owns its bytes, so the record's memory can be reused.
pub type Value =
  | signed(Int)
  | unsigned(u64)
  | float_bits(u64)
  | pointer(u64)
  | string(KeptString)
  | null_string

// The start of a string, and how many more bytes it had. `cut` is 0 unless it was shortened.
pub data KeptString { bytes: List<u8>, cut: u64 }

pub data Unpacked { format_number: u32, values: List<Value> }

// The buffer can't hold the record, even with its strings emptied. `needed` is the smallest size
// that would do.
pub data NoRoom { needed: Int }

// What a record takes before its first argument.
export const header_size = 8

// What each argument takes, apart from a string's own bytes.
export const arg_size = 9

// No tag is 0, so memory that was never written doesn't read as arguments.
const signed_tag = 1
const unsigned_tag = 2
const float_tag = 3
const pointer_tag = 4
const string_tag = 5
const null_string_tag = 6

const max_cap = 0xffff_ffff

pub fn pack(edit buffer: [u8], format_number: u32, args: [Arg]) -> Size fails NoRoom {
  claim never allocates
  claim never frees
  claim terminates

  // Strings never make it fail, and it writes nothing but the record.
  claim fails == (buffer.size < 8 + 9 * args.size)
  claim if fails { buffer == old buffer }
  claim if succeeds {
    result <= buffer.size and buffer[result..] == (old buffer)[result..]
  }

  needed = header_size + arg_size * args.size
  if needed > buffer.size { fail NoRoom { needed } }

  cap = largest_cap(args, buffer.size - needed)
  buffer.store_le32(0, format_number)
  buffer.store_le32(4, cap)
  var at = header_size
  for index, arg in args {
    invariant at == header_size + arg_size * index + kept_size(args[..index], cap)
    invariant buffer[at..] == (old buffer)[at..]

    (tag, word) = arg.tag_and_word()
    buffer[at] = tag
    buffer.store_le64(at + 1, word)
    at += arg_size
    if arg is :string(bytes) {
      kept = min(bytes.size, Int(cap))
      buffer[at..at + kept].copy_from(bytes[..kept])
      at += kept
    }
  }

  at
}

// Returns the largest cap under which the strings fit in `room`. One cap for all of them means that
// the longest are shortened first, so a long path can't crowd out the short name that follows it.
fn largest_cap(args: [Arg], room: Size) -> u32 {
  claim kept_size(args, result) <= room
  claim result == max_cap or kept_size(args, result + 1) > room

  if fits_whole(args, room) { return max_cap }

  // Each pass shares the spare room among the strings that want more. It only leaves enough for
  // another pass if one of them needed less than its share.
  var cap = 0
  loop {
    invariant 0 <= cap < max_cap and kept_size(args, cap) <= room
    decreases max_cap - cap

    var spare: Int = room, longer = 0
    for arg in args {
      spare -= min(arg.string_size(), cap)
      longer += Int(arg.string_size() > cap)
    }

    proof raising_the_cap(args, cap, 1)
    if spare < longer { return u32(cap) }
    proof raising_the_cap(args, cap, spare / longer)
    cap += spare / longer
    if cap >= max_cap { return max_cap }
  }
}

fn fits_whole(args: [Arg], room: Size) -> Bool {
  claim result == (args.sum(arg => arg.string_size()) <= room)

  var spare: Int = room
  for arg in args {
    spare -= arg.string_size()
    if spare < 0 { return false }
  }

  true
}

fn Arg.string_size(self) -> Size {
  if self is :string(bytes) { bytes.size } else { 0 }
}

fn Arg.tag_and_word(self) -> (u8, u64) {
  match self {
    :signed(n) => (signed_tag, u64.wrap(n))
    :unsigned(n) => (unsigned_tag, n)
    :float_bits(bits) => (float_tag, bits)
    :pointer(address) => (pointer_tag, address)
    :string(bytes) => (string_tag, u64(bytes.size))
    :null_string => (null_string_tag, 0)
  }
}

// Returns none unless `bytes` is a header and then whole arguments, with nothing after them.
pub fn unpack(bytes: [u8]) -> Unpacked? {
  if bytes.size < header_size { return none }

  cap = bytes.load_le32(4)
  var values = List<Value>(), rest = bytes[header_size..]
  while not rest.is_empty() {
    (value, size) = try first_value(rest, cap)
    values.push(value)
    rest = rest[size..]
  }

  Unpacked { format_number: bytes.load_le32(0), values }
}

// Returns the argument that `bytes` begins with, and how many bytes it takes.
fn first_value(bytes: [u8], cap: u32) -> (Value, Size)? {
  if bytes.size < arg_size { return none }

  word = bytes.load_le64(1)
  match bytes[0] {
    record.signed_tag => (:signed(Int.wrap(word)), arg_size)
    record.unsigned_tag => (:unsigned(word), arg_size)
    record.float_tag => (:float_bits(word), arg_size)
    record.pointer_tag => (:pointer(word), arg_size)
    record.null_string_tag if word == 0 => (:null_string, arg_size)
    record.string_tag => {
      end = arg_size + Int(min(word, u64(cap)))
      stored = try bytes.slice(arg_size, end)

      // The packer cuts at any byte, to save time. Half of a UTF-8 character is dropped here.
      kept = if word > cap { stored.trim_partial_char() } else { stored }
      (:string(KeptString { bytes: kept, cut: word - u64(kept.size) }), end)
    }
    else => none
  }
}

// ---- The rest is only for the proofs. ----

// How many bytes the strings keep between them.
pub spec fn kept_size(args: [Arg], cap: Int) -> Int { args.sum(arg => min(arg.string_size(), cap)) }

proof fn raising_the_cap(args: [Arg], cap: Int, step: Int) {
  require cap >= 0, step >= 0

  spec longer = args.count(arg => arg.string_size() > cap)
  claim kept_size(args, cap + step) <= kept_size(args, cap) + step * longer
  claim kept_size(args, cap + 1) == kept_size(args, cap) + longer
  claim if longer == 0 { kept_size(args, cap) == args.sum(arg => arg.string_size()) }

  if args.size > 0 { raising_the_cap(args[..args.size - 1], cap, step) }
}
