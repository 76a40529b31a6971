// Words and lemmas for the proofs about names and whole lines.

part of prepared

pub spec fn Prepared.is_for(self, format: Format) -> Bool {
  lines.is_usable(format) and @form.is_for(format.text) and lines.has_names(@values, format.names)
}

pub spec fn are_for(entries: [Entry], formats: [Format]) -> Bool {
  entries.size == formats.size and every i in 0..entries.size { entries[i].is_for(formats[i]) }
}

spec fn Entry.is_for(self, format: Format) -> Bool {
  match self {
    :usable(ready) => ready.is_for(format)
    :faulty(fault) => lines.has_fault(format, fault)
  }
}

// They're what `record.open` gives.
spec fn are_args_of(args: Arguments, packed: [u8]) -> Bool {
  records.has_header(packed) and args.rest == packed[8..] and args.cap == packed.load_le32(4)
}

pub spec fn needs_of(format: Format) -> List<sentences.Need> {
  sentences.needs_of(pieces_of(format.text, 0) catch _ { [] })
}

// The record agrees with the format, and these are its values.
pub spec fn Prepared.has_values_of(self, packed: [u8], format: Format) -> Bool {
  logged = records.values_of(packed) else return false
  sentences.agree(logged, needs_of(format))
    and @values.size == logged.size
    and every i in 0..logged.size { @values[i].value == logged[i] }
}

// `sentence.write` fails as `Obstacle` says, or it's never called for the reason given.
pub spec fn is_obstacle(obstacle: Obstacle, packed: [u8], format: Format) -> Bool {
  values = records.values_of(packed) else return true
  needs = needs_of(format)
  match obstacle {
    :no_header => false
    :bad_format(fault) => lines.has_fault(format, fault)
    :stopped(first, count) => lines.is_usable(format)
      and count == needs.size
      and (values.size != count or sentences.is_reason(first, values, needs))
  }
}

spec fn are_distinct(values: [NamedValue]) -> Bool {
  every j in 0..values.size {
    every i in 0..j { values[i].name != values[j].name }
  }
}

proof fn one_more_bit(bits: u64, bit: Int) {
  require 0 <= bit < 64

  claim (bits | (u64(1) << bit)).count_ones() == bits.count_ones() + Int((bits >> bit) & 1 == 0)

  claim every k in 0..64 {
    (((bits | (u64(1) << bit)) >> k) & 1 == 1) == (k == bit or (bits >> k) & 1 == 1)
  }
}

spec fn bit_of(name: [u8]) -> Int {
  claim 0 <= result < 64

  if name.size == 0 {
    0
  } else {
    (5 * name.size + 3 * Int(name[0]) + Int(name[name.size - 1])) % 64
  }
}
