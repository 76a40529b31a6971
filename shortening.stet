// Shortens a text that's over a reader's limit.

import ./record { Value }
import ./rules/limits

// The smallest limit that a reader takes, in bytes.
export const min_limit = 64

pub type Limit = Int where it >= min_limit

const mark = "[...line cut]"

// How much of a text fits in front of the mark.
pub fn room_in(limit: Limit) -> Int { limit - mark.size }

// A number is never split, and nor is a string's mark. `field` ends with this value, apart from any
// spaces. If a cut at `at` would split it, this returns how many bytes earlier the cut has to be.
pub fn setback(field: [u8], value: Value, at: Int) -> Size {
  proved require value is not :string(_)
    or (value is :string(kept) and kept.cut == 0)
    or field.has('[')

  claim result == limits.field_setback(field, value, at)

  if not 0 < at < field.size { return 0 }

  shown = without_padding(field)
  start = match value {
    :string(kept) if kept.cut > 0 => shown.find_last('[') else panic("it has a mark")
    :string(_) | :null_string => return 0
    else => if shown.find_last(' ') is some(space) { space + 1 } else { 0 }
  }

  if start < at < shown.size { at - start } else { 0 }
}

const padding_block = " ".repeat(64)

// A width can add 65,535 spaces that are never shown, so most of them are passed in blocks.
fn without_padding(field: [u8]) -> [u8] {
  claim result == field.trim_end_chars(" ")

  var rest = field
  while rest.strip_suffix(padding_block) is some(shorter) { rest = shorter }
  rest.trim_end_chars(" ")
}

// Writes the mark at `at`, or else over the character that's there, and returns where it ends.
pub fn put_mark(edit text: [u8], at: Size) -> Size {
  proved require at + mark.size <= text.size

  claim result <= at + mark.size, text[..result] == limits.cut_at(old text, at)

  kept = char_start(text, at)
  text[kept..kept + mark.size].copy_from(mark)
  kept + mark.size
}

// `trim_partial_char` won't do, since it would also drop a stray byte that begins no character.
fn char_start(text: [u8], at: Size) -> Size {
  for start in max(at - 3, 0)..at {
    if text.decode_char(start) is some((_, size)) and start + size > at { return start }
  }

  at
}
