// Gets a format ready for its records, and says why a record has no sentence.

import ./deferlog { Format }
import ./listing
import ./record { Unpacked }
import ./rendered { FormatFault, Mismatch, NamedValue, Outcome, Rendered }
import ./template { Template }

// A format that has been found to be usable. `values` has its names, and a place for each argument
// of a record.
pub data Prepared { form: Template, values: List<NamedValue> } where values.size == form.arg_count

pub fn prepare(format: Format) -> Prepared fails FormatFault {
  // A gap in a C table is all zeros, and an empty sentence would hide the record.
  if format.text.is_empty() { fail :missing }

  form = template.parse(format.text) catch bad { fail :bad_conversion(bad.offset) }
  values = read_names(format.names, form.arg_count) else fail :bad_names
  Prepared { form, values }
}

fn read_names(list: [u8], count: Size) -> List<NamedValue>? {
  claim if result is some(values) { values.size == count }

  if list.is_empty() {
    return List.filled_by(count, index => unset("arg{index + 1}"))
  }

  // Each name sets a bit. If no two set the same one, none is repeated.
  var values = List<NamedValue>(), bits: u64 = 0
  values.reserve_exact(count)
  for part in (try list.utf8()).split(',') {
    name = part.trim()
    if name.is_empty() { return none }
    bits |= u64(1) << ((5 * name.size + 3 * Int(name[0]) + Int(name[name.size - 1])) % 64)
    values.push(unset(name))
  }

  if values.size != count or (bits.count_ones() < count and has_repeat(values)) {
    none
  } else {
    values
  }
}

fn unset(take name: Text) -> NamedValue { NamedValue { name, value: :null_string } }

// Comparing every pair is quicker than hashing, unless there are many.
fn has_repeat(values: [NamedValue]) -> Bool {
  if values.size > 16 {
    return Set.of(values.map(value => value.name)).size < values.size
  }

  for index, value in values {
    if values[..index].any(earlier => earlier.name == value.name) { return true }
  }

  false
}

// What stopped a sentence. `stopped` has what `sentence.write` found first, and how many arguments
// the format takes.
pub type Obstacle = no_header | bad_format(FormatFault) | stopped(Mismatch, Size)

// Returns a record's raw listing. Damage is the first reason to give, and a wrong number of
// arguments comes before anything that's wrong with one of them.
pub fn raw(packed: [u8], obstacle: Obstacle) -> Rendered {
  claim result.outcome is not :sentence, result.text.starts_with("<raw record")

  match (record.unpack(packed), obstacle) {
    (some(unpacked), :bad_format(fault)) => listed(unpacked, :bad_format(fault), "{fault}")
    (some(unpacked), :stopped(first, count)) => {
      mismatch: Mismatch = if unpacked.values.size < count {
        :too_few_arguments
      } else if unpacked.values.size > count {
        :too_many_arguments
      } else {
        first
      }

      listed(unpacked, :mismatch(mismatch), "{mismatch}")
    }
    (none, _) | (_, :no_header) => {
      text = listing.of_bytes(packed, "damaged").into_bytes()
      Rendered { outcome: :damaged, text, format_number: none, values: [] }
    }
  }
}

fn listed(unpacked: Unpacked, outcome: Outcome, reason: Str) -> Rendered {
  Rendered {
    outcome,
    text: listing.of_values(unpacked, reason).into_bytes(),
    format_number: unpacked.format_number,
    values: List.filled_by(unpacked.values.size, index => {
      NamedValue { name: "arg{index + 1}", value: unpacked.values[index] }
    }),
  }
}
