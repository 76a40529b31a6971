// Renders many records against one table, which is only read and checked once.

import ./deferlog { Format }
import ./prepared { Prepared, raw }
import ./record
import ./rendered { FormatFault, NamedValue, Outcome, Rendered }
import ./sentence

// A Rendered that's lent by a reader. It lasts until that reader renders again or is dropped.
pub data Line { outcome: Outcome, text: [u8], format_number: u32?, values: [NamedValue] }

// A copy of a table of formats, and the memory for its lines. It's for one thread at a time.
pub type Reader { entries: List<Entry>, text: List<u8>, last: Last }

type Entry = usable(Prepared) | faulty(FormatFault)

// A sentence is the start of the reader's text, and its values are in its format's entry.
type Last = sentence(u32, Size) | listing(Rendered)

// The table needn't outlive the reader. A faulty format only affects its own records.
export fn Reader.new(formats: [Format]) -> Reader {
  claim never panics
  claim terminates

  Reader {
    entries: formats.map(format => entry_of(format)),
    text: [],
    last: :listing(raw([], :no_header)),
  }
}

fn entry_of(format: Format) -> Entry {
  var ready = prepared.prepare(format) catch fault { return :faulty(fault) }
  ready.form.steps.shrink_to_fit()
  :usable(ready)
}

// Renders a record as `render` would by the reader's table, for `line` to give. Once the reader's
// memory has grown to suit the records, the usual sentence allocates nothing.
export fn Reader.render(edit self, packed: [u8]) {
  claim terminates

  @last = render_with(edit @entries, edit @text, packed)
}

fn render_with(edit entries: [Entry], edit text: List<u8>, packed: [u8]) -> Last {
  (number, args) = record.open(packed) else return :listing(raw(packed, :no_header))
  edit entry = entries.get(number) else return :listing(raw(packed, :bad_format(:missing)))
  match edit entry {
    :faulty(fault) => :listing(raw(packed, :bad_format(fault)))
    :usable(ready) => {
      size = sentence.write(ready.form, args, edit ready.values, edit text) catch mismatch {
        return :listing(raw(packed, :stopped(mismatch, ready.form.arg_count)))
      }

      :sentence(number, size)
    }
  }
}

// Returns what was last rendered. A new reader has the listing of an empty record.
export fn Reader.line(self) -> Line {
  match @last {
    :sentence(number, size) => {
      some(:usable(ready)) = @entries.get(number) else panic("it made a sentence")
      text = @text.slice(0, size) else panic("the sentence is there")
      Line { outcome: :sentence, text, format_number: number, values: ready.values }
    }
    :listing(listed) => Line {
      outcome: listed.outcome,
      text: listed.text,
      format_number: listed.format_number,
      values: listed.values,
    }
  }
}
