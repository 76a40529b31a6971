// The bytes of a record. Numbers are little-endian, and nothing is aligned.
//
//     header         the format's number (4 bytes), and the cap (4 bytes)
//     each argument  a tag (1 byte) and a word (8 bytes)
//
// A string's word is its whole size, and its bytes come right after the word. One that's longer
// than the cap has only that many of them.

part short_calls, proofs/short_calls

must not panic

import ./rules/calls { is_packed, place }
import ./rules/records

// An argument of a log call. A string is any bytes, and needs no zero byte after it. A
// double travels as its bits, since an F64 wouldn't keep the sign or the payload of a NaN.
pub type Arg =
  | signed(Int)
  | unsigned(u64)
  | float_bits(u64)
  | pointer(u64)
  | string([u8])
  | null_string

// An argument as a reader gets it back. It owns its bytes, so the record's memory can be reused.
pub type Value =
  | signed(Int)
  | unsigned(u64)
  | float_bits(u64)
  | pointer(u64)
  | string(KeptString)
  | null_string

// The start of a string, and how many more bytes it had. `cut` is 0 unless it was shortened.
pub data KeptString { bytes: List<u8>, cut: u64 }

pub data Unpacked { format_number: u32, values: List<Value> }

// The buffer can't hold the record, even with its strings emptied. `needed` is the smallest size
// that would do. deferlog_macros.h also fails with this when it refuses a call, and then it's 0.
pub data NoRoom { needed: Int }

// What a record takes before its first argument.
export const header_size = 8

// What each argument takes, apart from a string's own bytes.
export const arg_size = 9

// No tag is 0, so memory that was never written doesn't read as arguments.
pub const signed_tag = 1
pub const unsigned_tag = 2
pub const float_tag = 3
pub const pointer_tag = 4
pub const string_tag = 5
pub const null_string_tag = 6

const max_cap = 0xffff_ffff

pub fn pack(edit buffer: [u8], format_number: u32, args: [Arg]) -> Size fails NoRoom {
  // Strings never make it fail, and it writes nothing but the record.
  claim fails == (buffer.size < 8 + 9 * args.size)
  claim if fails no_room { no_room.needed == 8 + 9 * args.size and buffer == old buffer }
  claim if succeeds {
    result <= buffer.size and buffer[result..] == (old buffer)[result..]
  }

  claim if succeeds {
    result == 8 + 9 * args.size + kept_size(args, buffer.load_le32(4))
  }

  claim if succeeds { is_record_of(buffer[..result], format_number, args) }

  // It keeps as much of the strings as fits.
  claim if succeeds and 8 + 9 * args.size + args.sum(arg => arg.string_size()) <= buffer.size {
    buffer.load_le32(4) == max_cap
  }

  claim if succeeds {
    buffer.load_le32(4) == max_cap
      or 8 + 9 * args.size + kept_size(args, buffer.load_le32(4) + 1) > buffer.size
  }

  needed = header_size + arg_size * args.size
  if needed > buffer.size { fail NoRoom { needed } }

  cap = largest_cap(args, buffer.size - needed)
  buffer.store_le32(0, format_number)
  buffer.store_le32(4, cap)
  var at = header_size
  for index, arg in args {
    invariant at == header_size + arg_size * index + kept_size(args[..index], cap)
    invariant buffer[at..] == (old buffer)[at..]  // Nothing past the record has been touched.
    invariant buffer.load_le32(0) == format_number and buffer.load_le32(4) == cap
    invariant are_args(buffer[header_size..at], args[..index], cap)

    spec start = at
    spec done = buffer[header_size..at]
    (tag, word) = arg.tag_and_word()
    buffer[at] = tag
    buffer.store_le64(at + 1, word)
    at += arg_size
    if arg is :string(bytes) {
      kept = min(bytes.size, Int(cap))
      buffer[at..at + kept].copy_from(bytes[..kept])
      at += kept
    }

    prove buffer[header_size..start] == done
    proof one_more_arg(buffer[header_size..at], start - header_size, args[..index + 1], cap)
  }

  at
}

// `copy_from` branches on the size, which the processor can't predict. So a string of the usual
// size is copied as eight pieces that overlap.
pub inline fn copy_string(edit to: [u8], from: [u8]) {
  require to.size == from.size

  claim to == from

  match from.size {
    4..=32 => copy_pieces(edit to, from, 4)
    33..=128 => copy_pieces(edit to, from, 16)
    else => to.copy_from(from)
  }
}

inline fn copy_pieces(edit to: [u8], from: [u8], piece: Int) {
  require piece is 4 | 16, to.size == from.size, piece <= from.size <= 8 * piece

  claim to == from

  // Four pieces begin at the start, and four end at the end.
  step = min((from.size - piece) / 4, piece)
  back = from.size - piece - 3 * step
  for i in 0..4 { to[i * step..][..piece].copy_from(from[i * step..][..piece]) }
  for i in 0..4 {
    to[back + i * step..][..piece].copy_from(from[back + i * step..][..piece])
  }
}

// Returns the largest cap under which the strings fit in `room`. One cap for all of them means that
// the longest are shortened first, so a long path can't crowd out the short name that follows it.
fn largest_cap(args: [Arg], room: Size) -> u32 {
  claim kept_size(args, result) <= room
  claim if args.sum(arg => arg.string_size()) <= room { result == max_cap }
  claim result == max_cap or kept_size(args, result + 1) > room

  if fits_whole(args, room) { return max_cap }

  // Each pass shares the spare room among the strings that want more. It only leaves enough for
  // another pass if one of them needed less than its share.
  var cap = 0
  loop {
    invariant 0 <= cap < max_cap and kept_size(args, cap) <= room
    decreases max_cap - cap

    var spare: Int = room, longer = 0
    for arg in args {
      spare -= min(arg.string_size(), cap)
      longer += Int(arg.string_size() > cap)
    }

    proof raising_the_cap(args, cap, 1)
    if spare < longer { return u32(cap) }
    proof raising_the_cap(args, cap, spare / longer)
    cap += spare / longer
    if cap >= max_cap { return max_cap }
  }
}

fn fits_whole(args: [Arg], room: Size) -> Bool {
  claim result == (args.sum(arg => arg.string_size()) <= room)

  var spare: Int = room
  for arg in args {
    spare -= arg.string_size()
    if spare < 0 { return false }
  }

  true
}

pub fn Arg.string_size(self) -> Size {
  if self is :string(bytes) { bytes.size } else { 0 }
}

fn Arg.tag_and_word(self) -> (u8, u64) {
  match self {
    :signed(n) => (signed_tag, u64.wrap(n))
    :unsigned(n) => (unsigned_tag, n)
    :float_bits(bits) => (float_tag, bits)
    :pointer(address) => (pointer_tag, address)
    :string(bytes) => (string_tag, u64(bytes.size))
    :null_string => (null_string_tag, 0)
  }
}

// Eight zero bytes alone are memory that was never written. `pack` never makes them, since a record
// with no strings has the largest cap.
inline fn has_header(bytes: [u8]) -> Bool {
  bytes.size >= header_size and (bytes.load_le64(0) != 0 or bytes.size > header_size)
}

// Returns none unless `bytes` is a header and then whole arguments, with nothing after them.
pub fn unpack(bytes: [u8]) -> Unpacked? {
  claim terminates
  claim result?.values == records.values_of(bytes)
  claim if result is some(unpacked) { unpacked.format_number == bytes.load_le32(0) }
  claim every format_number: u32 {
    every args: List<Arg> {
      if is_record_of(bytes, format_number, args) {
        result is some(unpacked)
          and unpacked.format_number == format_number
          and are_kept(unpacked.values, args, bytes.load_le32(4))
      }
    }
  }

  (format_number, all) = try open(bytes)
  var values = List<Value>(), unread = copy all
  while not unread.is_empty() {
    invariant records.is_whole(unread.rest, all.cap) == records.is_whole(all.rest, all.cap)
    invariant values + records.values_in(unread.rest, all.cap)
      == records.values_in(all.rest, all.cap)
    invariant every args: List<Arg> {
      if are_args(all.rest, args, all.cap) {
        values.size <= args.size
          and are_args(unread.rest, args[values.size..], all.cap)
          and are_kept(values, args[..values.size], all.cap)
      }
    }

    decreases unread.rest.size

    values.push(try unread.next_value())
  }

  Unpacked { format_number, values }
}

// The arguments of a record that haven't been read yet, for reading them where they lie.
pub type Arguments { pub readonly rest: [u8], pub readonly cap: u32 }

// Returns a record's format number and its arguments, if it has a header.
pub inline fn open(bytes: [u8]) -> (u32, Arguments)? {
  if not has_header(bytes) { return none }
  (bytes.load_le32(0), Arguments { rest: bytes[header_size..], cap: bytes.load_le32(4) })
}

pub inline fn Arguments.is_empty(self) -> Bool { @rest.is_empty() }

// Reads a tag and a word. If they're a string's, `next_string` has to follow.
pub inline fn Arguments.next_word(edit self) -> (u8, u64)? {
  if @rest.size < arg_size { return none }

  next = (@rest[0], @rest.load_le64(1))
  @rest = @rest[arg_size..]
  next
}

// Reads what's kept of a string whose word is `size`, and returns that and how much was cut.
pub inline fn Arguments.next_string(edit self, size: u64) -> ([u8], u64)? {
  stored = try @rest.slice(0, Int(min(size, u64(@cap))))
  @rest = @rest[stored.size..]

  // The packer cuts at any byte, to save time. Half of a UTF-8 character is dropped here.
  kept = if size > @cap { stored.trim_partial_char() } else { stored }
  (kept, size - u64(kept.size))
}

// Reads a whole argument of any type, into a value that owns its bytes.
fn Arguments.next_value(edit self) -> Value? {
  spec bytes = old @rest
  claim @cap == old @cap
  claim if records.first(bytes, @cap) is some((value, size)) {
    result == some(value) and @rest == bytes[size..]
  } else {
    result is none
  }

  claim every arg: Arg {
    if begins_with_arg(bytes, arg, @cap) {
      result is some(value)
        and is_kept(value, arg, @cap)
        and @rest == bytes[packed_size(arg, @cap)..]
    }
  }

  (tag, word) = try @next_word()
  match tag {
    record.signed_tag => :signed(Int.wrap(word))
    record.unsigned_tag => :unsigned(word)
    record.float_tag => :float_bits(word)
    record.pointer_tag => :pointer(word)
    record.null_string_tag if word == 0 => :null_string
    record.string_tag => {
      (kept, cut) = try @next_string(word)
      :string(KeptString { bytes: kept, cut })
    }
    else => none
  }
}

// ---- The rest is only for the proofs. ----

// How many bytes the strings keep between them.
pub spec fn kept_size(args: [Arg], cap: Int) -> Int { args.sum(arg => min(arg.string_size(), cap)) }

// The value is the argument itself, or for a string, its start and an exact count of the rest. Only
// a string that's longer than the cap loses anything, and it keeps the cap's worth, less a part of
// a character.
pub spec fn is_kept(value: Value, arg: Arg, cap: Int) -> Bool {
  match arg {
    :signed(n) => value is :signed(m) and m == n
    :unsigned(n) => value is :unsigned(m) and m == n
    :float_bits(n) => value is :float_bits(m) and m == n
    :pointer(n) => value is :pointer(m) and m == n
    :null_string => value is :null_string
    :string(bytes) => value is :string(kept)
      and kept.bytes.size + kept.cut == bytes.size
      and kept.bytes == bytes[..kept.bytes.size]
      and if bytes.size <= cap { kept.cut == 0 } else { cap - 3 <= kept.bytes.size <= cap }
  }
}

pub spec fn are_kept(values: [Value], args: [Arg], cap: Int) -> Bool {
  values.size == args.size and every i in 0..args.size { is_kept(values[i], args[i], cap) }
}

pub spec fn is_record_of(bytes: [u8], format_number: u32, args: [Arg]) -> Bool {
  records.has_header(bytes)
    and bytes.load_le32(0) == format_number
    and are_args(bytes[8..], args, bytes.load_le32(4))
}

spec fn are_args(bytes: [u8], args: [Arg], cap: u32) -> Bool {
  if args.size == 0 { return bytes.size == 0 }
  begins_with_arg(bytes, args[0], cap)
    and are_args(bytes[packed_size(args[0], cap)..], args[1..], cap)
}

spec fn packed_size(arg: Arg, cap: u32) -> Int { 9 + min(arg.string_size(), Int(cap)) }

spec fn begins_with_arg(bytes: [u8], arg: Arg, cap: u32) -> Bool {
  size = packed_size(arg, cap)
  (tag, word) = arg.tag_and_word()
  size <= bytes.size
    and bytes[0] == tag
    and bytes.load_le64(1) == word
    and if arg is :string(string) { bytes[9..size] == string[..size - 9] } else { true }
}

// `are_args` reads from the front, and `pack` adds at the back.
proof fn one_more_arg(bytes: [u8], at: Int, args: [Arg], cap: u32) {
  require 0 <= at <= bytes.size, args.size > 0
  require are_args(bytes[..at], args[..args.size - 1], cap)
  require begins_with_arg(bytes[at..], args[args.size - 1], cap)
  require bytes.size == at + packed_size(args[args.size - 1], cap)

  claim are_args(bytes, args, cap)

  if args.size > 1 {
    size = packed_size(args[0], cap)
    one_more_arg(bytes[size..], at - size, args[1..], cap)
  }
}

proof fn raising_the_cap(args: [Arg], cap: Int, step: Int) {
  require cap >= 0, step >= 0

  spec longer = args.count(arg => arg.string_size() > cap)
  claim kept_size(args, cap + step) <= kept_size(args, cap) + step * longer
  claim kept_size(args, cap + 1) == kept_size(args, cap) + longer
  claim if longer == 0 { kept_size(args, cap) == args.sum(arg => arg.string_size()) }

  if args.size > 0 { raising_the_cap(args[..args.size - 1], cap, step) }
}
