// Packs the usual log call, which has up to eight arguments and up to three strings.
//
// A loop over the arguments spends most of its time on branches that the processor guessed wrong,
// since each log call has other types. But DEFERLOG_PACK knows the types as it's compiled. So
// there's an export for each count of numbers and of strings, which makes `pack`'s record without a
// branch that depends on the call.

part of record

// All of a log call but its values. It's one word, so that more of the values travel in registers.
//
//     32 bits from 0       the format's number
//     2 bits from 32 + 2i  number i's case of Arg: signed, unsigned, float_bits or pointer
//     4 bits from 48 + 4j  how many numbers come before string j
//     bit 60 + j           set if string j is null, and then it has to be empty
pub type Call = u64

inline fn number_case(call: Call, i: Int) -> u8 {
  require 0 <= i < 8

  claim result == (call >> (32 + 2 * i)) % 4

  u8((call >> (32 + 2 * i)) & 3)
}

inline fn numbers_before(call: Call, j: Int) -> Int {
  require 0 <= j < 3

  claim result == place(call, j)

  Int((call >> (48 + 4 * j)) & 15)
}

inline fn is_null(call: Call, j: Int) -> Bool {
  require 0 <= j < 3

  claim result == calls.is_null(call, j)

  ((call >> (60 + j)) & 1) == 1
}

// Returns the record's size. It returns 0, and writes nothing, if `pack` would fail or `call`
// doesn't suit the values.
inline fn pack_short<n, s>(
  edit buffer: [u8],
  call: Call,
  numbers: [u64; n],
  strings: [[u8]; s],
) -> Size {
  require n <= 8, s <= 3

  tested claim same as plain_pack_short
  claim is_packed(old buffer, buffer, result, call, numbers, strings)
  claim result <= buffer.size and buffer[result..] == (old buffer)[result..]
  claim never panics
  claim never allocates
  claim never frees
  claim terminates

  pack_slices(edit buffer, call, numbers, strings)
}

// This takes slices, so that it's proved once and not for each export. Once it's inlined, their
// sizes are constants again.
inline fn pack_slices(edit buffer: [u8], call: Call, numbers: [u64], strings: [[u8]]) -> Size {
  require numbers.size <= 8, strings.size <= 3

  claim is_packed(old buffer, buffer, result, call, numbers, strings)

  claim result <= buffer.size and buffer[result..] == (old buffer)[result..]

  (n, s) = (numbers.size, strings.size)
  needed = header_size + arg_size * (n + s)
  if needed > buffer.size or not suits(call, n, strings) { return 0 }

  sizes = [size_at(strings, 0), size_at(strings, 1), size_at(strings, 2)]
  cap = cap_for_few(sizes, s, buffer.size - needed)
  spec end = offset(strings, n, s, cap)
  proof places_are_apart(call, n, strings, cap)
  buffer.store_le32(0, u32.wrap(call))
  buffer.store_le32(4, cap)
  for i in 0..n {
    invariant buffer.load_le32(0) == u32.wrap(call) and buffer.load_le32(4) == cap
    invariant has_numbers(buffer, call, numbers, strings, i, cap)

    at = number_place(call, strings, i, cap)
    buffer[at] = signed_tag + number_case(call, i)
    buffer.store_le64(at + 1, numbers[i])
  }

  var string_bytes = 0
  for j in 0..s {
    invariant buffer.load_le32(0) == u32.wrap(call) and buffer.load_le32(4) == cap
    invariant buffer[end..] == (old buffer)[end..]
    invariant has_strings(buffer, call, strings, j, cap)
    invariant string_bytes == kept_before(strings, j, cap)

    at = header_size + arg_size * (numbers_before(call, j) + j) + string_bytes
    prove at == string_offset(call, strings, j, cap)
    kept = min(strings[j].size, Int(cap))
    buffer[at] = string_tag + u8(Int(is_null(call, j)))
    buffer.store_le64(at + 1, u64(strings[j].size))
    copy_string(edit buffer[at + arg_size..at + arg_size + kept], strings[j][..kept])
    string_bytes += kept
  }

  proof {
    placed_args(buffer, call, numbers, strings, 0, 0, cap)
    sizes_of_args(call, numbers, strings, 0, 0, cap)
    sizes_of_args(call, numbers, strings, 0, 0, cap + 1)
  }

  needed + string_bytes
}

inline fn suits(call: Call, n: Int, strings: [[u8]]) -> Bool {
  require strings.size <= 3

  claim result == calls.suits(call, n, strings)

  var earliest = 0
  for j in 0..strings.size {
    invariant earliest == if j == 0 { 0 } else { place(call, j - 1) }

    if not earliest <= numbers_before(call, j) <= n { return false }
    if is_null(call, j) and not strings[j].is_empty() { return false }
    earliest = numbers_before(call, j)
  }

  true
}

inline fn size_at(strings: [[u8]], j: Size) -> Size {
  if j < strings.size { strings[j].size } else { 0 }
}

inline fn number_place(call: Call, strings: [[u8]], i: Int, cap: u32) -> Size {
  require 0 <= i < 8, strings.size <= 3
  proved require calls.suits(call, 15, strings)

  claim result == number_offset(call, strings, i, cap)

  var at = header_size + arg_size * i
  for j in 0..strings.size {
    at += if i >= numbers_before(call, j) { arg_size + min(strings[j].size, Int(cap)) } else { 0 }
  }

  at
}

// The model for `pack_short`, which lists the arguments and calls `pack`.
fn plain_pack_short<n, s>(
  edit buffer: [u8],
  call: Call,
  numbers: [u64; n],
  strings: [[u8]; s],
) -> Size {
  require n <= 8, s <= 3

  var args = List<Arg>(), earliest = 0
  for i, word in numbers {
    args.push(match (call >> (32 + 2 * i)) % 4 {
      0 => :signed(Int.wrap(word))
      1 => :unsigned(word)
      2 => :float_bits(word)
      else => :pointer(word)
    })
  }

  for j, bytes in strings {
    before = Int((call >> (48 + 4 * j)) % 16)
    is_missing = (call >> (60 + j)) % 2 == 1
    if before < earliest or before > n or (is_missing and bytes.size > 0) { return 0 }
    args.insert(before + j, if is_missing { :null_string } else { :string(bytes) })
    earliest = before
  }

  pack(edit buffer, u32.wrap(call), args) catch _ { 0 }
}

// This is `largest_cap` for the first `count` sizes, if the others are 0. The room that the whole
// strings leave is shared by the longest one, the longest two or all three, whichever gives most.
inline fn cap_for_few(sizes: [Size; 3], count: Int, room: Size) -> u32 {
  require 0 <= count <= 3, count > 1 or sizes[1] == 0, count > 2 or sizes[2] == 0

  claim min(sizes[0], Int(result)) + min(sizes[1], Int(result)) + min(sizes[2], Int(result)) <= room
  claim result == max_cap
    or min(sizes[0], result + 1) + min(sizes[1], result + 1) + min(sizes[2], result + 1) > room

  (a, b, c) = (sizes[0], sizes[1], sizes[2])
  var shared = room
  if count == 2 { shared = max(room - min(a, b), room / 2) }
  if count == 3 {
    shared =
      max(room - min(a + b, min(a + c, b + c)), max((room - min(a, min(b, c))) / 2, room / 3))
  }

  u32(if a + b + c <= room { max_cap } else { min(shared, max_cap) })
}

// ---- The exports, for DEFERLOG_PACK. pack_S_N is `pack_short` for S strings and N numbers. ----

const no_numbers = [u64(0); 0]
const no_strings: [[u8]; 0] = []

export fn pack_0_0(edit to: [u8], call: Call) -> Size {
  claim is_packed(old to, to, result, call, [], [])
  claim never allocates
  claim never frees
  claim terminates

  pack_short(edit to, call, no_numbers, no_strings)
}

export fn pack_0_1(edit to: [u8], call: Call, a: u64) -> Size {
  claim is_packed(old to, to, result, call, [a], [])
  claim never allocates
  claim never frees
  claim terminates

  pack_short(edit to, call, [a], no_strings)
}

export fn pack_0_2(edit to: [u8], call: Call, a: u64, b: u64) -> Size {
  claim is_packed(old to, to, result, call, [a, b], [])
  claim never allocates
  claim never frees
  claim terminates

  pack_short(edit to, call, [a, b], no_strings)
}

export fn pack_0_3(edit to: [u8], call: Call, a: u64, b: u64, c: u64) -> Size {
  claim is_packed(old to, to, result, call, [a, b, c], [])
  claim never allocates
  claim never frees
  claim terminates

  pack_short(edit to, call, [a, b, c], no_strings)
}

export fn pack_0_4(edit to: [u8], call: Call, a: u64, b: u64, c: u64, d: u64) -> Size {
  claim is_packed(old to, to, result, call, [a, b, c, d], [])
  claim never allocates
  claim never frees
  claim terminates

  pack_short(edit to, call, [a, b, c, d], no_strings)
}

export fn pack_0_5(edit to: [u8], call: Call, a: u64, b: u64, c: u64, d: u64, e: u64) -> Size {
  claim is_packed(old to, to, result, call, [a, b, c, d, e], [])
  claim never allocates
  claim never frees
  claim terminates

  pack_short(edit to, call, [a, b, c, d, e], no_strings)
}

export fn pack_0_6(
  edit to: [u8],
  call: Call,
  a: u64,
  b: u64,
  c: u64,
  d: u64,
  e: u64,
  f: u64,
) -> Size {
  claim is_packed(old to, to, result, call, [a, b, c, d, e, f], [])
  claim never allocates
  claim never frees
  claim terminates

  pack_short(edit to, call, [a, b, c, d, e, f], no_strings)
}

export fn pack_0_7(
  edit to: [u8],
  call: Call,
  a: u64,
  b: u64,
  c: u64,
  d: u64,
  e: u64,
  f: u64,
  g: u64,
) -> Size {
  claim is_packed(old to, to, result, call, [a, b, c, d, e, f, g], [])
  claim never allocates
  claim never frees
  claim terminates

  pack_short(edit to, call, [a, b, c, d, e, f, g], no_strings)
}

export fn pack_0_8(
  edit to: [u8],
  call: Call,
  a: u64,
  b: u64,
  c: u64,
  d: u64,
  e: u64,
  f: u64,
  g: u64,
  h: u64,
) -> Size {
  claim is_packed(old to, to, result, call, [a, b, c, d, e, f, g, h], [])
  claim never allocates
  claim never frees
  claim terminates

  pack_short(edit to, call, [a, b, c, d, e, f, g, h], no_strings)
}

export fn pack_1_0(edit to: [u8], call: Call, s: [u8]) -> Size {
  claim is_packed(old to, to, result, call, [], [s])
  claim never allocates
  claim never frees
  claim terminates

  pack_short(edit to, call, no_numbers, [s])
}

export fn pack_1_1(edit to: [u8], call: Call, s: [u8], a: u64) -> Size {
  claim is_packed(old to, to, result, call, [a], [s])
  claim never allocates
  claim never frees
  claim terminates

  pack_short(edit to, call, [a], [s])
}

export fn pack_1_2(edit to: [u8], call: Call, s: [u8], a: u64, b: u64) -> Size {
  claim is_packed(old to, to, result, call, [a, b], [s])
  claim never allocates
  claim never frees
  claim terminates

  pack_short(edit to, call, [a, b], [s])
}

export fn pack_1_3(edit to: [u8], call: Call, s: [u8], a: u64, b: u64, c: u64) -> Size {
  claim is_packed(old to, to, result, call, [a, b, c], [s])
  claim never allocates
  claim never frees
  claim terminates

  pack_short(edit to, call, [a, b, c], [s])
}

export fn pack_1_4(edit to: [u8], call: Call, s: [u8], a: u64, b: u64, c: u64, d: u64) -> Size {
  claim is_packed(old to, to, result, call, [a, b, c, d], [s])
  claim never allocates
  claim never frees
  claim terminates

  pack_short(edit to, call, [a, b, c, d], [s])
}

export fn pack_1_5(
  edit to: [u8],
  call: Call,
  s: [u8],
  a: u64,
  b: u64,
  c: u64,
  d: u64,
  e: u64,
) -> Size {
  claim is_packed(old to, to, result, call, [a, b, c, d, e], [s])
  claim never allocates
  claim never frees
  claim terminates

  pack_short(edit to, call, [a, b, c, d, e], [s])
}

export fn pack_1_6(
  edit to: [u8],
  call: Call,
  s: [u8],
  a: u64,
  b: u64,
  c: u64,
  d: u64,
  e: u64,
  f: u64,
) -> Size {
  claim is_packed(old to, to, result, call, [a, b, c, d, e, f], [s])
  claim never allocates
  claim never frees
  claim terminates

  pack_short(edit to, call, [a, b, c, d, e, f], [s])
}

export fn pack_1_7(
  edit to: [u8],
  call: Call,
  s: [u8],
  a: u64,
  b: u64,
  c: u64,
  d: u64,
  e: u64,
  f: u64,
  g: u64,
) -> Size {
  claim is_packed(old to, to, result, call, [a, b, c, d, e, f, g], [s])
  claim never allocates
  claim never frees
  claim terminates

  pack_short(edit to, call, [a, b, c, d, e, f, g], [s])
}

export fn pack_2_0(edit to: [u8], call: Call, s: [u8], t: [u8]) -> Size {
  claim is_packed(old to, to, result, call, [], [s, t])
  claim never allocates
  claim never frees
  claim terminates

  pack_short(edit to, call, no_numbers, [s, t])
}

export fn pack_2_1(edit to: [u8], call: Call, s: [u8], t: [u8], a: u64) -> Size {
  claim is_packed(old to, to, result, call, [a], [s, t])
  claim never allocates
  claim never frees
  claim terminates

  pack_short(edit to, call, [a], [s, t])
}

export fn pack_2_2(edit to: [u8], call: Call, s: [u8], t: [u8], a: u64, b: u64) -> Size {
  claim is_packed(old to, to, result, call, [a, b], [s, t])
  claim never allocates
  claim never frees
  claim terminates

  pack_short(edit to, call, [a, b], [s, t])
}

export fn pack_2_3(edit to: [u8], call: Call, s: [u8], t: [u8], a: u64, b: u64, c: u64) -> Size {
  claim is_packed(old to, to, result, call, [a, b, c], [s, t])
  claim never allocates
  claim never frees
  claim terminates

  pack_short(edit to, call, [a, b, c], [s, t])
}

export fn pack_2_4(
  edit to: [u8],
  call: Call,
  s: [u8],
  t: [u8],
  a: u64,
  b: u64,
  c: u64,
  d: u64,
) -> Size {
  claim is_packed(old to, to, result, call, [a, b, c, d], [s, t])
  claim never allocates
  claim never frees
  claim terminates

  pack_short(edit to, call, [a, b, c, d], [s, t])
}

export fn pack_2_5(
  edit to: [u8],
  call: Call,
  s: [u8],
  t: [u8],
  a: u64,
  b: u64,
  c: u64,
  d: u64,
  e: u64,
) -> Size {
  claim is_packed(old to, to, result, call, [a, b, c, d, e], [s, t])
  claim never allocates
  claim never frees
  claim terminates

  pack_short(edit to, call, [a, b, c, d, e], [s, t])
}

export fn pack_2_6(
  edit to: [u8],
  call: Call,
  s: [u8],
  t: [u8],
  a: u64,
  b: u64,
  c: u64,
  d: u64,
  e: u64,
  f: u64,
) -> Size {
  claim is_packed(old to, to, result, call, [a, b, c, d, e, f], [s, t])
  claim never allocates
  claim never frees
  claim terminates

  pack_short(edit to, call, [a, b, c, d, e, f], [s, t])
}

export fn pack_3_0(edit to: [u8], call: Call, s: [u8], t: [u8], u: [u8]) -> Size {
  claim is_packed(old to, to, result, call, [], [s, t, u])
  claim never allocates
  claim never frees
  claim terminates

  pack_short(edit to, call, no_numbers, [s, t, u])
}

export fn pack_3_1(edit to: [u8], call: Call, s: [u8], t: [u8], u: [u8], a: u64) -> Size {
  claim is_packed(old to, to, result, call, [a], [s, t, u])
  claim never allocates
  claim never frees
  claim terminates

  pack_short(edit to, call, [a], [s, t, u])
}

export fn pack_3_2(edit to: [u8], call: Call, s: [u8], t: [u8], u: [u8], a: u64, b: u64) -> Size {
  claim is_packed(old to, to, result, call, [a, b], [s, t, u])
  claim never allocates
  claim never frees
  claim terminates

  pack_short(edit to, call, [a, b], [s, t, u])
}

export fn pack_3_3(
  edit to: [u8],
  call: Call,
  s: [u8],
  t: [u8],
  u: [u8],
  a: u64,
  b: u64,
  c: u64,
) -> Size {
  claim is_packed(old to, to, result, call, [a, b, c], [s, t, u])
  claim never allocates
  claim never frees
  claim terminates

  pack_short(edit to, call, [a, b, c], [s, t, u])
}

export fn pack_3_4(
  edit to: [u8],
  call: Call,
  s: [u8],
  t: [u8],
  u: [u8],
  a: u64,
  b: u64,
  c: u64,
  d: u64,
) -> Size {
  claim is_packed(old to, to, result, call, [a, b, c, d], [s, t, u])
  claim never allocates
  claim never frees
  claim terminates

  pack_short(edit to, call, [a, b, c, d], [s, t, u])
}

export fn pack_3_5(
  edit to: [u8],
  call: Call,
  s: [u8],
  t: [u8],
  u: [u8],
  a: u64,
  b: u64,
  c: u64,
  d: u64,
  e: u64,
) -> Size {
  claim is_packed(old to, to, result, call, [a, b, c, d, e], [s, t, u])
  claim never allocates
  claim never frees
  claim terminates

  pack_short(edit to, call, [a, b, c, d, e], [s, t, u])
}
