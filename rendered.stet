// What rendering a record gives.

import ./record { Value }

// How a record disagrees with its format. A number is an argument's position, from 0.
pub type Mismatch = too_few_arguments | too_many_arguments | wrong_type(Size) | out_of_range(Size)

Mismatch is Shown {
  fn text(self) -> Text {
    match self {
      :too_few_arguments => "too few arguments"
      :too_many_arguments => "too many arguments"
      :wrong_type(index) => "argument {index + 1} has the wrong type"
      :out_of_range(index) => "argument {index + 1} is out of range"
    }
  }
}

// What's wrong with a format, whatever its record holds. `missing` means that the table doesn't
// reach its number, or has no text there. `bad_conversion` has the offset of the `%`.
// `bad_names` means that there isn't one for each argument, or that one is blank, repeated or not
// UTF-8.
pub type FormatFault = missing | bad_conversion(Size) | bad_names

FormatFault is Shown {
  fn text(self) -> Text {
    match self {
      :missing => "no such format"
      :bad_conversion(offset) => "bad conversion at offset {offset}"
      :bad_names => "bad names"
    }
  }
}

// Whether the text is a sentence, or else why it's a raw listing. `no_table` is only for an entry
// of a trace, whose table doesn't come before it.
pub type Outcome = sentence | mismatch(Mismatch) | bad_format(FormatFault) | damaged | no_table

pub data NamedValue { name: Text, value: Value }

// It borrows nothing from the record or the table, and no text in it has a zero byte after it. The
// values of a raw listing are named arg1, arg2 and so on, since the format's names would be a
// guess. A damaged record has no number and no values.
pub data Rendered {
  outcome: Outcome,
  text: List<u8>,
  format_number: u32?,
  values: List<NamedValue>,
}

// A Rendered that's lent by a reader. It lasts until that reader renders again or is dropped.
// `is_shortened` says whether the reader's limit took the end of the text.
pub data Line {
  outcome: Outcome,
  text: [u8],
  format_number: u32?,
  values: [NamedValue],
  is_shortened: Bool,
}

pub inline fn line_of(listed: Rendered, is_shortened: Bool) -> Line {
  Line {
    outcome: listed.outcome,
    text: listed.text,
    format_number: listed.format_number,
    values: listed.values,
    is_shortened,
  }
}
