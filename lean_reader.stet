// A reader for tables and records that may be hostile, as a trace's are. A Reader is quicker, but
// it may write a long text before it finds a mismatch, and it keeps each format's longest strings.
// This one's time is in proportion to the record and the line, even a shortened one, and it can
// give the line's memory back.

part of reader

import ./record { Unpacked, Value }
import ./rules/records
import ./rules/sentences
import ./sentence
import ./template { Step }

pub type LeanReader { reader: Reader, arg_steps: List<List<Step>> }
  claim @arg_steps.size == @reader.table().size
  claim every i in 0..@arg_steps.size { are_steps_for(@arg_steps[i], @reader.table()[i]) }

spec fn are_steps_for(steps: [Step], format: Format) -> Bool {
  not lines.is_usable(format) or sentence.are_arg_steps(steps, prepared.needs_of(format))
}

pub spec fn LeanReader.table(self) -> List<Format> { @reader.table() }

pub fn LeanReader.new(formats: [Format]) -> LeanReader {
  claim result.table() == formats

  reader = Reader.new(formats)
  var arg_steps = List<List<Step>>()
  for number, entry in reader.entries {
    invariant arg_steps.size == number

    if entry is :usable(ready) {
      proof sentence.needs_are_the_formats(formats[number].text, 0)
      arg_steps.push(sentence.arg_steps(ready.form))
    } else {
      arg_steps.push([])
    }
  }

  LeanReader { reader, arg_steps }
}

pub fn LeanReader.render(edit self, packed: [u8], limit: Limit?) {
  claim @table() == (old self).table()
  claim limits.is_line(@line(), packed, lines.format_of(packed, @table()), limit)

  @reader.limit = limit
  unpacked = @check(packed) catch obstacle {
    @reader.list(packed, obstacle)
    return
  }

  most = limit else {
    _ = take unpacked  // Rendering is quicker if it can reuse this memory.
    @reader.render(packed)
    return
  }

  // The text may stop short of some arguments, so their values are set here.
  :usable(ready) = edit @reader.entries[unpacked.format_number] else panic("it was checked")
  proof sentence.needs_are_the_formats(lines.format_of(packed, @table()).text, 0)
  set_values(edit ready.values, unpacked.values)
  @reader.write_within(packed, most)
}

fn set_values(edit named: [NamedValue], values: [Value]) {
  proved require named.size == values.size

  claim sentence.has_same_names(named, old named)
  claim every i in 0..named.size { named[i].value == values[i] }

  for index, value in values { named[index].value = value }
}

// It succeeds only for a record that makes a sentence, so no text is ever written in vain.
fn LeanReader.check(self, packed: [u8]) -> Unpacked fails Obstacle {
  spec format = lines.format_of(packed, @table())
  claim if fails obstacle { prepared.is_obstacle(obstacle, packed, format) }
  claim if succeeds {
    lines.is_usable(format)
      and records.values_of(packed) is some(values)
      and sentences.agree(values, prepared.needs_of(format))
      and result.values == values
      and result.format_number == packed.load_le32(0)
  }

  unpacked = record.unpack(packed) else fail :no_header
  entry = @reader.entries.get(unpacked.format_number) else fail :bad_format(:missing)
  if entry is :faulty(fault) { fail :bad_format(fault) }

  steps = @arg_steps[unpacked.format_number]
  mismatch = sentence.find_mismatch(steps, unpacked.values, proof_only(prepared.needs_of(format)))
    else return unpacked
  fail :stopped(mismatch, steps.size)
}

pub fn LeanReader.line(self) -> Line { @reader.line() }

// Frees the memory of the last line, which then means nothing.
pub fn LeanReader.forget(edit self) {
  claim @table() == (old self).table()

  if @reader.listing is none and edit @reader.entries[@reader.format_number] is :usable(ready) {
    for edit named in ready.values { named.value = :null_string }
  }

  @reader.listing = raw([], :no_header)
  @reader.text = []
}
