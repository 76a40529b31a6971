// Renders many records against one table, which is only read and checked once.

import ./deferlog { Format }
import ./prepared { Obstacle, Prepared, raw }
import ./record
import ./rendered { FormatFault, NamedValue, Outcome, Rendered }
import ./sentence

// A Rendered that's lent by a reader. It lasts until that reader renders again or is dropped.
pub data Line { outcome: Outcome, text: [u8], format_number: u32?, values: [NamedValue] }

// A copy of a table of formats, and the memory for its lines. It's for one thread at a time.
pub type Reader {
  entries: List<Entry>,

  // If the last record got no listing, its sentence is the first `size` bytes of `text`, and its
  // values are in the entry that has its number.
  listing: Rendered?,
  text: List<u8> = [],
  size: Size = 0,
  format_number: u32 = 0,
}

type Entry = usable(Prepared) | faulty(FormatFault)

// The table needn't outlive the reader. A faulty format only affects its own records.
export fn Reader.new(formats: [Format]) -> Reader {
  claim never panics
  claim terminates

  Reader { entries: formats.map(format => entry_of(format)), listing: raw([], :no_header) }
}

fn entry_of(format: Format) -> Entry {
  var ready = prepared.prepare(format) catch fault { return :faulty(fault) }
  ready.form.steps.shrink_to_fit()
  :usable(ready)
}

// Renders a record as `render` would by the reader's table, for `line` to give. Once the reader's
// memory has grown to suit the records, the usual sentence allocates nothing.
export fn Reader.render(edit self, packed: [u8]) {
  claim terminates

  if @write_sentence(packed) is some(obstacle) {
    @listing = raw(packed, obstacle)
  } else if @listing is not none {
    @listing = none
  }
}

inline fn Reader.write_sentence(edit self, packed: [u8]) -> Obstacle? {
  (number, args) = record.open(packed) else return :no_header
  edit entry = @entries.get(number) else return :bad_format(:missing)
  match edit entry {
    :faulty(fault) => return :bad_format(fault)
    :usable(ready) => {
      @size = sentence.write(ready.form, args, edit ready.values, edit @text) catch mismatch {
        return :stopped(mismatch, ready.form.arg_count)
      }
    }
  }

  @format_number = number
  none
}

// Returns what was last rendered. A new reader has the listing of an empty record.
export fn Reader.line(self) -> Line {
  if @listing is some(listed) {
    return Line {
      outcome: listed.outcome,
      text: listed.text,
      format_number: listed.format_number,
      values: listed.values,
    }
  }

  some(:usable(ready)) = @entries.get(@format_number) else panic("it made a sentence")
  text = @text.slice(0, @size) else panic("the sentence is there")
  Line { outcome: :sentence, text, format_number: @format_number, values: ready.values }
}
