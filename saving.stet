// Saves the pieces of a trace. These are their bodies, in which each number is a little-endian word
// of 8 bytes.
//
//     table  for each format, its text's size, its names' size, its text and its names
//     entry  its table's id, the stamp and the record
//
// A table's id is the checksum of its body.

import crc
import ./checksum
import ./deferlog { Format }
import ./piece
import ./record { NoRoom }
import ./rules/traces

pub const table_kind: u8 = 'T'
pub const entry_kind: u8 = 'E'

// What a format takes before its text, and an entry before its record.
pub const two_words = 16

// The largest buffer that C can pass.
const max_size = (1 << 48) - 1

// Saves a table piece at the start of `buffer`, and returns its size. If there's no room, it fails
// and writes nothing.
export fn save_table(edit buffer: [u8], formats: [Format]) -> Size fails NoRoom {
  spec body = traces.table_body(formats)
  claim succeeds == traces.has_room(old buffer, body)
  claim if fails no_room {
    no_room.needed == traces.needed_for(body) and buffer == old buffer
  }

  claim if succeeds { traces.is_saved(old buffer, buffer, result, 'T', body) }
  claim never panics
  claim never allocates
  claim never frees
  claim terminates

  body_size = table_body_size(formats) else fail NoRoom { needed: 0 }
  size = piece_size(body_size, buffer.size)
  put_formats(edit buffer[piece.body_start..][..body_size], formats)
  piece.seal(edit buffer[..size], table_kind, body_size)
  size
}

// Returns what `save_entry` takes to stand for a table. It reads the whole table, so keep the
// answer. It's none only for a table that can't be saved.
export fn table_id(formats: [Format]) -> u64? {
  claim (result is none) == (traces.needed_for(traces.table_body(formats)) == 0)
  claim if result is some(id) { id == traces.id_of(formats) }
  claim never panics
  claim never allocates
  claim never frees
  claim terminates

  if piece.size_for(try table_body_size(formats)) > max_size { return none }

  var sum: u64 = 0
  for done, format in formats {
    invariant sum == traces.id_of(formats[..done])

    proof sum_of_format(traces.table_body(formats[..done]), format)
    sum = checksum.add(sum, u64(format.text.size).le_bytes())
    sum = checksum.add(sum, u64(format.names.size).le_bytes())
    sum = checksum.add(sum, format.text)
    sum = checksum.add(sum, format.names)
  }

  sum
}

// Saves an entry at the start of `buffer`, and returns its size. `packed` is a record of the table
// that has this id, or any other bytes. If there's no room, it fails and writes nothing.
export fn save_entry(edit buffer: [u8], table_id: u64, packed: [u8], stamp: u64) -> Size
    fails NoRoom {
  spec body = traces.entry_body(table_id, stamp, packed)
  claim succeeds == traces.has_room(old buffer, body)
  claim if fails no_room {
    no_room.needed == traces.needed_for(body) and buffer == old buffer
  }

  claim if succeeds { traces.is_saved(old buffer, buffer, result, 'E', body) }
  claim if succeeds { result <= packed.size + 32 + packed.size / 100 }
  claim never panics
  claim never allocates
  claim never frees
  claim terminates

  body_size = two_words + packed.size
  size = piece_size(body_size, buffer.size)
  edit plain = buffer[piece.body_start..][..body_size]
  put_words(edit plain, table_id, stamp)
  plain[two_words..].copy_from(packed)
  piece.seal(edit buffer[..size], entry_kind, body_size)
  size
}

inline fn piece_size(body_size: Size, room: Size) -> Size fails NoRoom {
  needed = piece.size_for(body_size)
  if needed > max_size { fail NoRoom { needed: 0 } }
  if needed > room { fail NoRoom { needed } }
  needed
}

// Formats may share their bytes, so a table's body can be larger than any memory.
fn table_body_size(formats: [Format]) -> Size? {
  spec exact = traces.table_body(formats).size
  claim if result is some(size) { size == exact } else { exact > max_size }

  var size: Size = 0
  for done, format in formats {
    proof body_only_grows(formats, done + 1)
    size += two_words + format.text.size + format.names.size
    if size > max_size { return none }
  }

  size
}

fn put_formats(edit out: [u8], formats: [Format]) {
  proved require out.size == traces.table_body(formats).size

  claim out == traces.table_body(formats)

  var at: Size = 0
  for done, format in formats {
    invariant at <= out.size and out[..at] == traces.table_body(formats[..done])

    proof body_only_grows(formats, done + 1)
    end = at + two_words + format.text.size + format.names.size
    put_format(edit out[at..end], format)
    at = end
  }
}

inline fn put_format(edit out: [u8], format: Format) {
  proved require out.size == 16 + format.text.size + format.names.size

  claim out == traces.format_bytes(format)

  put_words(edit out, u64(format.text.size), u64(format.names.size))
  out[two_words..][..format.text.size].copy_from(format.text)
  out[two_words + format.text.size..].copy_from(format.names)
}

inline fn put_words(edit out: [u8], first: u64, second: u64) {
  proved require out.size >= 16

  claim out[..16] == traces.word(first) + traces.word(second)

  out[..8].copy_from(first.le_bytes())
  out[8..16].copy_from(second.le_bytes())
}

// ---- The rest is only for the proofs. ----

proof fn body_only_grows(formats: [Format], count: Int) {
  require 0 <= count <= formats.size

  claim traces.table_body(formats[..count]).size <= traces.table_body(formats).size

  if count < formats.size { body_only_grows(formats[..formats.size - 1], count) }
}

proof fn sum_of_format(before: [u8], format: Format) {
  spec text_size = traces.word(format.text.size)
  spec names_size = traces.word(format.names.size)
  spec sizes = crc.crc64_of(crc.crc64_of(crc.crc64_of(0, before), text_size), names_size)
  claim crc.crc64_of(0, before + traces.format_bytes(format))
    == crc.crc64_of(crc.crc64_of(sizes, format.text), format.names)

  checksum.joins(before, text_size)
  checksum.joins(before + text_size, names_size)
  checksum.joins(before + text_size + names_size, format.text)

  // Each of the four parts goes on from the sum of all that's before it.
  checksum.joins(before + text_size + names_size + format.text, format.names)
}
