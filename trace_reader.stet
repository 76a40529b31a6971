// Reads a trace's items in order, from its bytes alone.

import ./checksum
import ./deferlog { Format }
import ./id_tree { IdTree }
import ./intact
import ./lean_reader { LeanReader }
import ./listing
import ./prepared
import ./rendered { Line, Rendered, line_of }
import ./rules/items
import ./saving
import ./shortening { Limit }

// An item that's lent by a trace reader. It lasts until that reader moves on or is dropped.
pub data TraceItem { offset: Size, size: Size, content: TraceContent }

// Damage is a run of bytes that belong to no intact piece, and it has a text that says where.
pub type TraceContent = table | entry(TraceEntry) | damage([u8])

pub data TraceEntry { stamp: u64, line: Line }

// A place in one trace, and the tables that came before it. It's for one thread at a time.
pub type TraceReader {
  tables: Tables,
  limit: Limit? = none,
  offset: Size = 0,
  end: Size = 0,
  found: Found = :nothing,
}
  claim @offset <= @end
  claim if @found is :entry(_, number) {
    number < @tables.readers.size and @tables.readers[number].line() is not none
  }

// Each table's reader is at the number that its id has.
type Tables { ids: IdTree, readers: List<LeanReader> = [] }
  claim @ids.count() == @readers.size

// An `entry` has its stamp, and the number of the table that holds its line. An `orphan` has no
// table, so it has its own listing, and whether that was shortened.
type Found = nothing | table | entry(u64, Size) | orphan(u64, Rendered, Bool) | damage(List<u8>)

// Where the next item begins.
pub spec fn TraceReader.position(self) -> Int { @end }

pub spec fn TraceReader.line_limit(self) -> Int? { @limit }

// The table that has this id, if it has been read.
pub spec fn TraceReader.table(self, id: u64) -> List<Format>? {
  if @tables.ids.number(id) is some(number) { @tables.readers[number].table() } else { none }
}

export fn TraceReader.new() -> TraceReader {
  claim result.position() == 0, result.item() is none, result.line_limit() is none
  claim every id: u64 { result.table(id) is none }
  claim never panics

  TraceReader { tables: Tables { ids: IdTree.new() } }
}

// Keeps each text within this many bytes, from the next item on. If that's under `min_limit`, it
// returns false and changes nothing.
export fn TraceReader.set_limit(edit self, limit: Int) -> Bool {
  claim result == (limit >= 64)
  claim @line_limit() == if result { some(limit) } else { (old self).line_limit() }
  claim identical(self, TraceReader { ..old self, limit: @limit })
  claim never panics

  @limit = Limit.of(limit) else return false
  true
}

// Gives whole texts from the next item on, as a new reader does.
export fn TraceReader.remove_limit(edit self) {
  claim identical(self, TraceReader { ..old self, limit: none })
  claim never panics

  @limit = none
}

// Goes on to another part of the trace, for a caller that doesn't hold all of it at once. It keeps
// the tables and the limit. The next item is that part's first, and offsets count from there.
export fn TraceReader.start_part(edit self) {
  claim @position() == 0, @item() is none, @line_limit() == (old self).line_limit()
  claim every id: u64 { @table(id) == (old self).table(id) }
  claim never panics

  if @found is :entry(_, number) { @tables.readers[number].forget() }
  (@offset, @end, @found) = (0, 0, :nothing)
}

// Moves on to the next item, for `item` to give, or returns false if the trace has no more. Pass
// the whole trace, and the same one each time, or the same part since `start_part`. Its bytes
// mustn't change meanwhile.
export fn TraceReader.next(edit self, trace: [u8]) -> Bool {
  spec before = (old self).position()
  claim result == (before < trace.size), result == (@item() is not none)
  claim if @item() is some(item) {
    item.offset == before and @position() == before + item.size and items.is_item(item, trace)
  } else {
    @position() == before
  }

  // An entry is read under the table that has its id, and within any limit.
  claim @line_limit() == (old self).line_limit()
  claim if @item() is some(item) and item.content is :entry(entry) {
    items.is_entry(
      entry,
      items.body(item, trace),
      @table(items.body(item, trace).load_le64(0)),
      @line_limit(),
    )
  }

  // Damage has a text too, which fits any limit.
  claim if @item() is some(item) and item.content is :damage(text) { text.size <= 64 }

  // A table is known from its first intact copy on, and in no other way.
  claim every id: u64 {
    @table(id) == ((old self).table(id) else items.table_in(@item(), trace, id))
  }

  claim never panics
  claim terminates

  if @found is :entry(_, number) { @tables.readers[number].forget() }
  (@offset, @found) = (@end, :nothing)
  if @offset >= trace.size { return false }

  if intact.piece_at(trace, @offset) is some((piece, end)) {
    @end = end
    @found = if piece.kind == saving.table_kind {
      add_table(edit @tables, piece.body)
    } else {
      read_entry(edit @tables, piece.body, @limit)
    }
  } else {
    @end = intact.next_offset(trace, @offset)
    @found = :damage(damage_text(@end - @offset, @offset))
  }

  true
}

// The viewer writes the same words for a run that spans parts, in hosts/c/view/items.h.
fn damage_text(size: Size, offset: Size) -> List<u8> {
  claim result == items.damage_text(size, offset)
  claim if size <= 1 << 48 and offset <= 1 << 48 { result.size <= 64 }

  bytes = if size == 1 { "1 byte" } else { "{size} bytes" }
  "<damaged trace: {bytes} at offset {offset}>".into_bytes()
}

fn add_table(edit tables: Tables, body: [u8]) -> Found {
  id = checksum.add(0, body)
  if tables.ids.find(id) is none {
    tables.readers.push(LeanReader.new(intact.formats_in(body) else panic("it's intact")))
    tables.ids.add(id)
  }

  :table
}

fn read_entry(edit tables: Tables, body: [u8], limit: Limit?) -> Found {
  (id, stamp, packed) = (body.load_le64(0), body.load_le64(8), body[saving.two_words..])
  number = tables.ids.find(id) else {
    (listed, is_shortened) = listing.within(prepared.without_table(packed), limit)
    return :orphan(stamp, listed, is_shortened)
  }

  tables.readers[number].render(packed, limit)
  :entry(stamp, number)
}

// Returns the item that `next` last moved to. It's none before the first, and after the last.
export fn TraceReader.item(self) -> TraceItem? {
  claim never panics

  content: TraceContent = match @found {
    :nothing => return none
    :table => :table
    :entry(stamp, number) => {
      line = @tables.readers[number].line() else panic("it's kept until the reader moves on")
      :entry(TraceEntry { stamp, line })
    }
    :orphan(stamp, listed, is_shortened) =>
      :entry(TraceEntry { stamp, line: line_of(listed, is_shortened) })
    :damage(text) => :damage(text)
  }

  TraceItem { offset: @offset, size: @end - @offset, content }
}
