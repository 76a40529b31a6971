// Shortens a text that's over a reader's limit.

// The smallest limit that a reader takes, in bytes.
export const min_limit = 64

pub type Limit = Int where it >= min_limit

const mark = "[...line cut]"

// How much of a text fits in front of the mark.
pub fn room_in(limit: Limit) -> Int { limit - mark.size }

// Writes the mark at `at`, or else over the character that's there, and returns where it ends.
pub fn put_mark(edit text: [u8], at: Size) -> Size {
  require at + mark.size <= text.size

  kept = char_start(text, at)
  text[kept..kept + mark.size].copy_from(mark)
  kept + mark.size
}

// `trim_partial_char` won't do, since it would also drop a stray byte that begins no character.
fn char_start(text: [u8], at: Size) -> Size {
  for start in max(at - 3, 0)..at {
    if text.decode_char(start) is some((_, size)) and start + size > at { return start }
  }

  at
}
