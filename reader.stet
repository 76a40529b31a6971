// Renders many records against one table, which is only read and checked once.

import ./deferlog { Format }
import ./prepared { Obstacle, Prepared, raw }
import ./record
import ./rendered { FormatFault, NamedValue, Outcome, Rendered }
import ./sentence

// A Rendered that's lent by a reader. It lasts until that reader renders again or is dropped.
pub data Line { outcome: Outcome, text: [u8], format_number: u32?, values: [NamedValue] }

// A copy of a table of formats, and the memory for its lines. It's for one thread at a time.
pub type Reader {
  entries: List<Entry>,

  // If the last record got no listing, its sentence is the first `size` bytes of `text`, and its
  // values are in the entry that has its number.
  listing: Rendered?,
  text: List<u8> = [],
  size: Size = 0,
  format_number: u32 = 0,
}
  claim if @listing is some(listed) {
    listed.outcome is not :sentence and listed.text.starts_with("<raw record")
  } else {
    @size <= @text.size
      and @format_number < @entries.size
      and @entries[@format_number] is :usable(_)
  }

type Entry = usable(Prepared) | faulty(FormatFault)

// The table needn't outlive the reader. A faulty format only affects its own records.
export fn Reader.new(formats: [Format]) -> Reader {
  claim never panics
  claim terminates

  Reader { entries: formats.map(format => entry_of(format)), listing: raw([], :no_header) }
}

fn entry_of(format: Format) -> Entry {
  var ready = prepared.prepare(format) catch fault { return :faulty(fault) }
  ready.form.shrink_to_fit()
  :usable(ready)
}

// Renders a record as `render` would by the reader's table, for `line` to give. Once the reader's
// memory has grown to suit the records, the usual sentence allocates nothing.
export fn Reader.render(edit self, packed: [u8]) {
  claim never panics
  claim terminates

  (@format_number, @size) = write_sentence(edit @entries, edit @text, packed) catch obstacle {
    @listing = raw(packed, obstacle)
    return
  }

  if @listing is not none { @listing = none }
}

// Returns the record's format number, and the size of its sentence.
inline fn write_sentence(edit entries: [Entry], edit text: List<u8>, packed: [u8]) -> (u32, Size)
    fails Obstacle {
  (number, args) = record.open(packed) else fail :no_header
  edit entry = entries.get(number) else fail :bad_format(:missing)
  match edit entry {
    :faulty(fault) => fail :bad_format(fault)
    :usable(ready) => {
      size = sentence.write(ready.form, args, edit ready.values, edit text) catch mismatch {
        fail :stopped(mismatch, ready.form.arg_count)
      }

      (number, size)
    }
  }
}

// Returns what was last rendered. A new reader has the listing of an empty record.
export fn Reader.line(self) -> Line {
  claim result.outcome is :sentence or result.text.starts_with("<raw record")
  claim never panics

  if @listing is some(listed) {
    return Line {
      outcome: listed.outcome,
      text: listed.text,
      format_number: listed.format_number,
      values: listed.values,
    }
  }

  :usable(ready) = @entries[@format_number] else panic("it made a sentence")
  text = @text[..@size]
  Line { outcome: :sentence, text, format_number: @format_number, values: ready.values }
}
