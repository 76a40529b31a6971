// What a call of one of the macro's exports stands for. short_calls.stet describes its `call`.

import ../record { Arg }

// The export has done what `pack` would with those arguments. It returns 0 in place of failing, and
// also if `call` doesn't suit the values.
pub spec fn is_packed(
  before: [u8],
  after: [u8],
  size: Int,
  call: u64,
  numbers: [u64],
  strings: [[u8]],
) -> Bool {
  opaque

  require numbers.size <= 8, strings.size <= 3

  if not suits(call, numbers.size, strings) or before.size < 8 + 9 * (numbers.size + strings.size) {
    return size == 0 and after == before
  }

  args = args_from(call, numbers, strings, 0, 0)
  8 <= size <= after.size
    and after.size == before.size
    and after[size..] == before[size..]
    and record.is_record_of(after[..size], u32.wrap(call), args)
    and is_largest_cap(after.load_le32(4), args, before.size - 8 - 9 * args.size)
}

pub spec fn is_largest_cap(cap: Int, args: [Arg], room: Int) -> Bool {
  record.kept_size(args, cap) <= room
    and (cap == 0xffff_ffff or record.kept_size(args, cap + 1) > room)
}

// The strings are in order among the numbers, and a null one has no bytes.
pub spec fn suits(call: u64, count: Int, strings: [[u8]]) -> Bool {
  require strings.size <= 3

  every j in 0..strings.size {
    place(call, j) <= count
      and (j == 0 or place(call, j - 1) <= place(call, j))
      and (not is_null(call, j) or strings[j].size == 0)
  }
}

// The arguments that follow the first `i` numbers and the first `j` strings.
pub spec fn args_from(call: u64, numbers: [u64], strings: [[u8]], i: Int, j: Int) -> List<Arg> {
  require 0 <= i <= numbers.size <= 8, 0 <= j <= strings.size <= 3
  decreases 11 - i - j

  if j < strings.size and place(call, j) <= i {
    return [string_arg(call, j, strings[j])] + args_from(call, numbers, strings, i, j + 1)
  }

  if i == numbers.size { return [] }
  [number_arg(call, i, numbers[i])] + args_from(call, numbers, strings, i + 1, j)
}

pub spec fn number_arg(call: u64, i: Int, word: u64) -> Arg {
  require 0 <= i < 8

  match (call >> (32 + 2 * i)) % 4 {
    0 => :signed(Int.wrap(word))
    1 => :unsigned(word)
    2 => :float_bits(word)
    else => :pointer(word)
  }
}

pub spec fn string_arg(call: u64, j: Int, bytes: [u8]) -> Arg {
  require 0 <= j < 3

  if is_null(call, j) { :null_string } else { :string(bytes) }
}

// How many numbers come before string `j`.
pub spec fn place(call: u64, j: Int) -> Int {
  opaque

  require 0 <= j < 3

  claim 0 <= result < 16

  Int((call >> (48 + 4 * j)) % 16)
}

pub spec fn is_null(call: u64, j: Int) -> Bool {
  opaque

  require 0 <= j < 3

  (call >> (60 + j)) % 2 == 1
}
