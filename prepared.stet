// Gets a format ready for its records, and says why a record has no sentence.

part proofs/prepared

import ./deferlog { Format }
import ./field
import ./listing
import ./record { Arguments, Unpacked }
import ./rendered { FormatFault, Line, Mismatch, NamedValue, Outcome, Rendered }
import ./rules/formats { pieces_of }
import ./rules/limits
import ./rules/lines
import ./rules/records
import ./rules/sentences
import ./sentence
import ./shortening { Limit }
import ./template { Template }

// A format that has been found to be usable. `values` has its names, and a place for each argument
// of a record.
pub data Prepared { form: Template, values: List<NamedValue> } where values.size == form.arg_count

pub fn prepare(format: Format) -> Prepared fails FormatFault {
  claim if succeeds { result.is_for(format) }
  claim if fails fault { lines.has_fault(format, fault) }

  // A gap in a C table is all zeros, and an empty sentence would hide the record.
  if format.text.is_empty() { fail :missing }

  form = template.parse(format.text) catch bad { fail :bad_conversion(bad.offset) }
  proof sentence.needs_are_the_formats(format.text, 0)
  values = read_names(format.names, form.arg_count) else fail :bad_names
  Prepared { form, values }
}

// What a reader keeps of one format of its table.
pub type Entry = usable(Prepared) | faulty(FormatFault)

pub fn entries_of(formats: [Format]) -> List<Entry> {
  claim are_for(result, formats)

  formats.map(format => entry_of(format))
}

fn entry_of(format: Format) -> Entry {
  claim result.is_for(format)

  var ready = prepare(format) catch fault { return :faulty(fault) }
  ready.form.shrink_to_fit()
  :usable(ready)
}

// Returns the format that has a record's number.
pub inline fn find(entries: [Entry], number: u32) -> edit Prepared fails Obstacle {
  if number >= entries.size { fail :bad_format(:missing) }
  match edit entries[number] {
    :faulty(fault) => fail :bad_format(fault)
    :usable(ready) => ready
  }
}

fn read_names(list: [u8], count: Size) -> List<NamedValue>? {
  claim if result is some(values) { values.size == count and lines.has_names(values, list) }
  claim (result is not none) == lines.are_good_names(list, count)

  if list.is_empty() {
    return List.filled_by(count, index => unset("arg{index + 1}"))
  }

  spec parts = list.parts(',')

  // Each name sets a bit. If no two set the same one, none is repeated.
  var values = List<NamedValue>(), bits: u64 = 0
  values.reserve_exact(count)
  for part in (try list.utf8()).split(',') {
    invariant values.size <= parts.size and _rest.remaining() == parts[values.size..]
    invariant every i in 0..values.size {
      values[i].name.bytes == parts[i].trim() and parts[i].trim().size > 0
    }

    invariant every i in 0..values.size { (bits >> bit_of(values[i].name.bytes)) & 1 == 1 }
    invariant bits.count_ones() <= values.size
    invariant bits.count_ones() < values.size or are_distinct(values)

    name = part.trim()
    if name.is_empty() { return none }
    proof one_more_bit(bits, bit_of(name.bytes))
    bits |= u64(1) << ((5 * name.size + 3 * Int(name[0]) + Int(name[name.size - 1])) % 64)
    values.push(unset(name))
  }

  if values.size != count or (bits.count_ones() < count and has_repeat(values)) {
    none
  } else {
    values
  }
}

fn unset(take name: Text) -> NamedValue { NamedValue { name, value: :null_string } }

// Comparing every pair is quicker than sorting, unless there are many. A Set needs random bytes.
fn has_repeat(values: [NamedValue]) -> Bool {
  claim result == not are_distinct(values)

  if values.size > 16 {
    var names = values.map(value => value.name[..])
    names.sort()
    return any i in 1..names.size { names[i - 1] == names[i] }
  }

  for index, value in values {
    if values[..index].any(earlier => earlier.name == value.name) { return true }
  }

  false
}

// What stopped a sentence. `stopped` has what `sentence.write` found first, and how many arguments
// the format takes.
pub type Obstacle = no_header | bad_format(FormatFault) | stopped(Mismatch, Size)

// Sets the values and writes the sentence, for the arguments of `packed`.
pub inline fn Prepared.write(
  edit self,
  take args: Arguments,
  edit text: List<u8>,
  packed: ProofOnly<[u8]>,
  format: ProofOnly<Format>,
) -> Size fails Obstacle {
  proved require @is_for(format), are_args_of(args, packed)

  claim @is_for(format)
  claim if fails obstacle { is_obstacle(obstacle, packed, format) }
  claim if succeeds {
    result <= text.size
      and lines.is_line(:sentence, text[..result], packed.load_le32(0), @values, packed, format)
  }

  spec logged = records.values_in(args.rest, args.cap)
  proof sentence.needs_are_the_formats(format.text, 0)
  size = sentence.write(@form, args, edit @values, edit text) catch mismatch {
    fail :stopped(mismatch, @form.arg_count)
  }

  proof sentence.run_is_the_sentence(@form.text, format.text, 0, logged, field.Style {})
  size
}

// Writes the sentence within a limit, for a record whose values are set. It returns the text's
// size, and whether it was shortened.
pub inline fn Prepared.write_within(
  edit self,
  take args: Arguments,
  edit text: List<u8>,
  limit: Limit,
  packed: ProofOnly<[u8]>,
  format: ProofOnly<Format>,
) -> (Size, Bool) {
  proved require @is_for(format), @has_values_of(packed, format), are_args_of(args, packed)

  claim @is_for(format), result.0 <= text.size
  claim limits.is_line(
    @line(packed.load_le32(0), text[..result.0], result.1),
    packed,
    format,
    limit,
  )

  spec logged = records.values_in(args.rest, args.cap)
  spec room = shortening.room_in(limit)
  proof sentence.needs_are_the_formats(format.text, 0)
  proof sentence.run_is_the_sentence(@form.text, format.text, 0, logged, field.Style {})
  proof sentence.setback_is_the_sentences(@form.text, format.text, 0, logged, field.Style {}, room)
  sentence.write_within(@form, args, edit @values, edit text, limit)
}

// The line of a sentence that was just written.
pub inline fn Prepared.line(self, format_number: u32, text: [u8], is_shortened: Bool) -> Line {
  Line { outcome: :sentence, text, format_number, values: @values, is_shortened }
}

// Returns a record's raw listing. Damage is the first reason to give, and a wrong number of
// arguments comes before anything that's wrong with one of them.
pub fn raw(packed: [u8], obstacle: Obstacle) -> Rendered {
  claim result.outcome is not :sentence,
    result.text.starts_with("<raw record"),
    listing.has_opening(result)
  claim every format: Format {
    if is_obstacle(obstacle, packed, format) {
      lines.is_line(
        result.outcome, result.text, result.format_number, result.values, packed, format,
      )
    }
  }

  match (record.unpack(packed), obstacle) {
    (some(unpacked), :bad_format(fault)) => listed(unpacked, :bad_format(fault), "{fault}")
    (some(unpacked), :stopped(first, count)) => {
      mismatch: Mismatch = if unpacked.values.size < count {
        :too_few_arguments
      } else if unpacked.values.size > count {
        :too_many_arguments
      } else {
        first
      }

      listed(unpacked, :mismatch(mismatch), "{mismatch}")
    }
    (none, _) | (_, :no_header) => {
      text = listing.of_bytes(packed).into_bytes()
      Rendered { outcome: :damaged, text, format_number: none, values: [] }
    }
  }
}

// Returns the raw listing of a record whose table isn't in its trace.
pub fn without_table(packed: [u8]) -> Rendered {
  claim lines.is_line_without_table(
    result.outcome, result.text, result.format_number, result.values, packed,
  )
  claim listing.has_opening(result)

  unpacked = record.unpack(packed) else return raw(packed, :no_header)
  listed(unpacked, :no_table, "table not in trace")
}

fn listed(unpacked: Unpacked, outcome: Outcome, reason: Str) -> Rendered {
  claim listing.has_opening(result) by {
    listing.items_have_their_size(result.values, unpacked.values)
  }

  Rendered {
    outcome,
    text: listing.of_values(unpacked, reason).into_bytes(),
    format_number: unpacked.format_number,
    values: List.filled_by(unpacked.values.size, index => {
      NamedValue { name: "arg{index + 1}", value: unpacked.values[index] }
    }),
  }
}
