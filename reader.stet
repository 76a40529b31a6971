// Renders many records against one table, which is only read and checked once.

import ./deferlog { Format }
import ./listing
import ./prepared { Entry, Obstacle, are_for, raw }
import ./record
import ./rendered { Line, Rendered, line_of }
import ./rules/limits
import ./rules/lines
import ./shortening { Limit }

// A copy of a table of formats, and the memory for its lines. It's for one thread at a time.
pub type Reader {
  entries: List<Entry>,
  limit: Limit? = none,

  // If the last record got no listing, its sentence is the first `size` bytes of `text`, and its
  // values are in the entry that has its number.
  listing: Rendered?,
  text: List<u8> = [],
  size: Size = 0,
  format_number: u32 = 0,
  is_shortened: Bool = false,

  // The table, for the proofs alone.
  formats: ProofOnly<List<Format>>,
}
  claim are_for(@entries, @formats)
  claim if @listing is some(listed) {
    listed.outcome is not :sentence and listed.text.starts_with("<raw record")
  } else {
    @size <= @text.size
      and @format_number < @entries.size
      and @entries[@format_number] is :usable(_)
  }

// The table that it was made from.
pub spec fn Reader.table(self) -> List<Format> { @formats }

pub spec fn Reader.line_limit(self) -> Int? { @limit }

// The table needn't outlive the reader. A faulty format only affects its own records.
export fn Reader.new(formats: [Format]) -> Reader {
  claim result.table() == formats, result.line_limit() is none
  claim never panics
  claim terminates

  Reader {
    entries: prepared.entries_of(formats),
    formats: proof_only(formats),
    listing: raw([], :no_header),
  }
}

// Keeps each text within this many bytes, from the next record on. If that's under `min_limit`, it
// returns false and changes nothing.
export fn Reader.set_limit(edit self, limit: Int) -> Bool {
  claim result == (limit >= 64)
  claim @line_limit() == if result { some(limit) } else { (old self).line_limit() }
  claim @table() == (old self).table(), @line() == (old self).line()
  claim never panics

  @limit = Limit.of(limit) else return false
  true
}

// Gives whole texts from the next record on, as a new reader does.
export fn Reader.remove_limit(edit self) {
  claim @line_limit() is none, @table() == (old self).table(), @line() == (old self).line()
  claim never panics

  @limit = none
}

// Renders a record as `render` would by the reader's table, but within any limit, for `line` to
// give. Once the reader's memory has grown to suit the records, the usual sentence allocates
// nothing.
export fn Reader.render(edit self, packed: [u8]) {
  // The line is the right one for this record, whatever it rendered before.
  claim @table() == (old self).table(), @line_limit() == (old self).line_limit()
  claim limits.is_line(@line(), packed, lines.format_of(packed, @table()), @line_limit())
  claim never panics
  claim terminates

  (@format_number, @size) = write_sentence(
    edit @entries,
    edit @text,
    packed,
    @formats,
  ) catch obstacle {
    @list(packed, obstacle)
    return
  }

  if @listing is not none { @listing = none }
  @is_shortened = false
  if @limit is some(limit) and @size > limit { @write_within(packed, limit) }
}

// Writes a sentence again, once it has turned out too long. It's apart from the usual way, so that
// only a line that's shortened pays for finding where its numbers are.
fn Reader.write_within(edit self, packed: [u8], limit: Limit) {
  proved require @has_values_of(packed)

  spec format = lines.format_of(packed, (old self).table())
  claim @table() == (old self).table(), @limit == old @limit
  claim limits.is_line(@line(), packed, format, limit)

  (number, args) = record.open(packed) else panic("it makes a sentence")
  :usable(ready) = edit @entries[number] else panic("it makes a sentence")
  (@size, @is_shortened) =
    ready.write_within(args, edit @text, limit, proof_only(packed), proof_only(format))
  (@format_number, @listing) = (number, none)
}

// The record makes a sentence, and its format's entry has its values.
spec fn Reader.has_values_of(self, packed: [u8]) -> Bool {
  packed.size >= 8
    and @entries.get(packed.load_le32(0)) is some(:usable(ready))
    and ready.has_values_of(packed, lines.format_of(packed, @table()))
}

fn Reader.list(edit self, packed: [u8], obstacle: Obstacle) {
  proved require prepared.is_obstacle(obstacle, packed, lines.format_of(packed, @table()))

  claim @table() == (old self).table(), @limit == old @limit
  claim limits.is_line(@line(), packed, lines.format_of(packed, @table()), @limit)

  (@listing, @is_shortened) = listing.within(raw(packed, obstacle), @limit)
}

// Returns the record's format number, and the size of its sentence.
inline fn write_sentence(
  edit entries: [Entry],
  edit text: List<u8>,
  packed: [u8],
  formats: ProofOnly<List<Format>>,
) -> (u32, Size) fails Obstacle {
  proved require are_for(entries, formats)

  spec format = lines.format_of(packed, formats)
  claim are_for(entries, formats)
  claim if fails obstacle { prepared.is_obstacle(obstacle, packed, format) }
  claim if succeeds {
    result.0 < entries.size
      and result.1 <= text.size
      and entries[result.0] is :usable(ready)
      and lines.is_line(:sentence, text[..result.1], result.0, ready.values, packed, format)
  }

  (number, args) = record.open(packed) else fail :no_header
  edit ready = prepared.find(edit entries, number)
  (number, ready.write(args, edit text, proof_only(packed), proof_only(format)))
}

// Returns what was last rendered. A new reader has the listing of an empty record.
export fn Reader.line(self) -> Line {
  claim result.outcome is :sentence or result.text.starts_with("<raw record")
  claim never panics

  if @listing is some(listed) { return line_of(listed, @is_shortened) }

  :usable(ready) = @entries[@format_number] else panic("it made a sentence")
  ready.line(@format_number, @text[..@size], @is_shortened)
}
