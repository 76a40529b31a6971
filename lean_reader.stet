// Renders records against a table when either may be hostile, as a trace's are. A Reader is
// quicker, but it may write a long text before it finds a mismatch, and it keeps each format's
// longest strings. This one checks a record before it writes, so its time is in proportion to the
// record and the line, even a shortened one. And it can give the line's memory back.

import ./deferlog { Format }
import ./listing
import ./prepared { Entry, Obstacle, are_for, needs_of, raw }
import ./record
import ./rendered { Line, NamedValue, Rendered, line_of }
import ./rules/limits
import ./rules/lines
import ./sentence
import ./shortening { Limit }
import ./template { Step }

pub type LeanReader {
  entries: List<Entry>,

  // For each format, just the steps that take an argument.
  arg_steps: List<List<Step>>,
  last: LastLine = :nothing,

  // The table, for the proofs alone.
  formats: ProofOnly<List<Format>>,
}
  claim are_for(@entries, @formats), are_steps_for(@arg_steps, @formats)
  claim if @last is :sentence(number, _, _) { @entries.get(number) is some(:usable(_)) }

// A sentence has its format's number, and its values are in that entry. Each Bool says whether the
// text was shortened.
type LastLine = nothing | sentence(u32, List<u8>, Bool) | listing(Rendered, Bool)

spec fn are_steps_for(arg_steps: [List<Step>], formats: [Format]) -> Bool {
  arg_steps.size == formats.size and every i in 0..formats.size {
    not lines.is_usable(formats[i]) or sentence.are_arg_steps(arg_steps[i], needs_of(formats[i]))
  }
}

// The table that it was made from.
pub spec fn LeanReader.table(self) -> List<Format> { @formats }

pub fn LeanReader.new(formats: [Format]) -> LeanReader {
  claim result.table() == formats, result.line() is none

  entries = prepared.entries_of(formats)
  var arg_steps = List<List<Step>>()
  for number, entry in entries {
    invariant are_steps_for(arg_steps, formats[..number])

    if entry is :usable(ready) {
      proof sentence.needs_are_the_formats(formats[number].text, 0)
      arg_steps.push(sentence.arg_steps(ready.form))
    } else {
      arg_steps.push([])
    }
  }

  LeanReader { entries, arg_steps, formats: proof_only(formats) }
}

// Renders a record within any limit, for `line` to give.
pub fn LeanReader.render(edit self, packed: [u8], limit: Limit?) {
  claim @table() == (old self).table()
  claim @line() is some(line)
    and limits.is_line(line, packed, lines.format_of(packed, @table()), limit)

  @last = sentence_of(edit @entries, @arg_steps, packed, limit, @formats) catch obstacle {
    (listed, is_shortened) = listing.within(raw(packed, obstacle), limit)
    :listing(listed, is_shortened)
  }
}

fn sentence_of(
  edit entries: [Entry],
  arg_steps: [List<Step>],
  packed: [u8],
  limit: Limit?,
  formats: ProofOnly<List<Format>>,
) -> LastLine fails Obstacle {
  proved require are_for(entries, formats), are_steps_for(arg_steps, formats)

  spec format = lines.format_of(packed, formats)
  claim are_for(entries, formats)
  claim if fails obstacle { prepared.is_obstacle(obstacle, packed, format) }
  claim if succeeds {
    result is :sentence(number, text, is_shortened)
      and entries.get(number) is some(:usable(ready))
      and limits.is_line(ready.line(number, text, is_shortened), packed, format, limit)
  }

  (number, args) = record.open(packed) else fail :no_header
  edit ready = prepared.find(edit entries, number)
  proof sentence.needs_are_the_formats(format.text, 0)
  sentence.read_values(
    arg_steps[number],
    args,
    edit ready.values,
    proof_only(needs_of(format)),
  ) catch mismatch {
    // A listing has its own values, so these are freed now. It's just those that the record could
    // have set, since a format may take far more.
    forget_values(edit ready.values[..min(ready.values.size, packed.size / record.arg_size)])
    fail :stopped(mismatch, ready.form.arg_count)
  }

  var text = List<u8>()
  (size, is_shortened) = if limit is some(most) {
    ready.write_within(args, edit text, most, proof_only(packed), proof_only(format))
  } else {
    (ready.write(args, edit text, proof_only(packed), proof_only(format)), false)
  }

  text.truncate(size)
  :sentence(number, text, is_shortened)
}

// Returns what was last rendered, unless that has been forgotten.
pub fn LeanReader.line(self) -> Line? {
  match @last {
    :nothing => none
    :listing(listed, is_shortened) => line_of(listed, is_shortened)
    :sentence(number, text, is_shortened) => {
      :usable(ready) = @entries[number] else panic("it made a sentence")
      ready.line(number, text, is_shortened)
    }
  }
}

// Frees the last line's text and strings.
pub fn LeanReader.forget(edit self) {
  claim @table() == (old self).table(), @line() is none

  if @last is :sentence(number, _, _) and edit @entries[number] is :usable(ready) {
    forget_values(edit ready.values)
  }

  @last = :nothing
}

fn forget_values(edit values: [NamedValue]) {
  claim sentence.has_same_names(values, old values)

  for edit named in values { named.value = :null_string }
}
