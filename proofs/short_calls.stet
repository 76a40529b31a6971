// Why the places where short_calls.stet writes each argument add up to a record.

part of record

spec fn size_of(strings: [[u8]], j: Int) -> Int {
  if 0 <= j < strings.size { strings[j].size } else { 0 }
}

// How many bytes the first `j` strings keep.
spec fn kept_before(strings: [[u8]], j: Int, cap: Int) -> Int {
  (if j > 0 { min(size_of(strings, 0), cap) } else { 0 })
    + (if j > 1 { min(size_of(strings, 1), cap) } else { 0 })
    + (if j > 2 { min(size_of(strings, 2), cap) } else { 0 })
}

// Where the first `i` numbers and the first `j` strings end.
spec fn offset(strings: [[u8]], i: Int, j: Int, cap: Int) -> Int {
  8 + 9 * (i + j) + kept_before(strings, j, cap)
}

spec fn strings_before(call: Call, count: Int, i: Int) -> Int {
  if count > 2 and place(call, 2) <= i {
    3
  } else if count > 1 and place(call, 1) <= i {
    2
  } else if count > 0 and place(call, 0) <= i {
    1
  } else {
    0
  }
}

spec fn number_offset(call: Call, strings: [[u8]], i: Int, cap: Int) -> Int {
  opaque

  offset(strings, i, strings_before(call, strings.size, i), cap)
}

spec fn string_offset(call: Call, strings: [[u8]], j: Int, cap: Int) -> Int {
  opaque

  require 0 <= j < 3

  offset(strings, place(call, j), j, cap)
}

spec fn has_word(bytes: [u8], at: Int, tag: Int, word: Int) -> Bool {
  8 <= at and at + 9 <= bytes.size and bytes[at] == tag and bytes.load_le64(at + 1) == word
}

spec fn has_numbers(
  bytes: [u8],
  call: Call,
  numbers: [u64],
  strings: [[u8]],
  count: Int,
  cap: Int,
) -> Bool {
  count <= numbers.size <= 8 and every i in 0..count {
    has_word(
      bytes,
      number_offset(call, strings, i, cap),
      1 + (call >> (32 + 2 * i)) % 4,
      numbers[i],
    )
  }
}

spec fn has_strings(bytes: [u8], call: Call, strings: [[u8]], count: Int, cap: u32) -> Bool {
  count <= strings.size <= 3 and every j in 0..count {
    spec at = string_offset(call, strings, j, cap)
    has_word(bytes, at, if calls.is_null(call, j) { 6 } else { 5 }, strings[j].size)
      and appears_at(bytes, strings[j][..min(strings[j].size, Int(cap))], at + 9)
  }
}

// No argument overlaps another.
proof fn places_are_apart(call: Call, n: Int, strings: [[u8]], cap: u32) {
  require 0 <= n <= 8, strings.size <= 3, calls.suits(call, n, strings)

  spec end = offset(strings, n, strings.size, cap)
  claim every i in 0..n { 8 <= number_offset(call, strings, i, cap) <= end - 9 }
  claim every i in 0..n {
    every k in 0..i {
      number_offset(call, strings, k, cap) + 9 <= number_offset(call, strings, i, cap)
    }
  }

  claim every j in 0..strings.size {
    spec at = string_offset(call, strings, j, cap)
    spec after = at + 9 + min(strings[j].size, Int(cap))
    8 <= at
      and after <= end
      and (every k in j + 1..strings.size { after <= string_offset(call, strings, k, cap) })
      and every i in 0..n {
        number_offset(call, strings, i, cap) + 9 <= at
          or after <= number_offset(call, strings, i, cap)
      }
  }
}

// The first `i` numbers and the first `j` strings are the call's first arguments.
spec fn is_start(call: Call, count: Int, i: Int, j: Int) -> Bool {
  0 <= j <= count <= 3
    and (j == 0 or place(call, j - 1) <= i)
    and (j == count or i <= place(call, j))
}

pub proof fn sizes_of_args(call: Call, numbers: [u64], strings: [[u8]], i: Int, j: Int, cap: Int) {
  require 0 <= i <= numbers.size <= 8, 0 <= j <= strings.size <= 3, cap >= 0
  require calls.suits(call, numbers.size, strings)
  decreases 11 - i - j

  spec args = calls.args_from(call, numbers, strings, i, j)
  claim args.size == numbers.size - i + strings.size - j
  claim kept_size(args, cap)
    == kept_before(strings, strings.size, cap) - kept_before(strings, j, cap)

  if j < strings.size and place(call, j) <= i {
    sizes_of_args(call, numbers, strings, i, j + 1, cap)
  } else if i < numbers.size {
    sizes_of_args(call, numbers, strings, i + 1, j, cap)
  }
}

proof fn placed_args(
  bytes: [u8],
  call: Call,
  numbers: [u64],
  strings: [[u8]],
  i: Int,
  j: Int,
  cap: u32,
) {
  require 0 <= i <= numbers.size <= 8, is_start(call, strings.size, i, j)
  require calls.suits(call, numbers.size, strings)
  require has_numbers(bytes, call, numbers, strings, numbers.size, cap),
    has_strings(bytes, call, strings, strings.size, cap)
  require offset(strings, numbers.size, strings.size, cap) <= bytes.size
  decreases 11 - i - j

  spec rest = bytes[offset(strings, i, j, cap)..offset(strings, numbers.size, strings.size, cap)]
  claim are_args(rest, calls.args_from(call, numbers, strings, i, j), cap)

  spec end = offset(strings, numbers.size, strings.size, cap)
  spec at = offset(strings, i, j, cap)
  if j < strings.size and place(call, j) <= i {
    placed_args(bytes, call, numbers, strings, i, j + 1, cap)
    spec arg = calls.string_arg(call, j, strings[j])
    prove offset(strings, i, j + 1, cap) == at + packed_size(arg, cap)
    prove begins_with_arg(bytes[at..end], arg, cap)
  } else if i < numbers.size {
    placed_args(bytes, call, numbers, strings, i + 1, j, cap)
  }
}

// The arguments and the room leave only one record.
pub proof fn only_one_record(a: [u8], b: [u8], format_number: u32, args: [Arg], room: Int) {
  require is_record_of(a, format_number, args), calls.is_largest_cap(a.load_le32(4), args, room)
  require is_record_of(b, format_number, args), calls.is_largest_cap(b.load_le32(4), args, room)

  claim a == b

  spec cap = a.load_le32(4)
  same_args(a[8..], b[8..], args, cap)
}

proof fn same_args(a: [u8], b: [u8], args: [Arg], cap: u32) {
  require are_args(a, args, cap), are_args(b, args, cap)
  decreases args.size

  claim a == b

  if args.size > 0 {
    spec size = packed_size(args[0], cap)
    same_args(a[size..], b[size..], args[1..], cap)
  }
}
