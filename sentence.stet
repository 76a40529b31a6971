// Writes a record's sentence, and reads and checks its arguments, all in one pass over a template.

part proofs/steps

import ./field { Lead, Style, appends }
import ./float
import ./record { Arguments, KeptString, Value }
import ./rendered { Mismatch, NamedValue }
import ./rules/fields
import ./rules/floats
import ./rules/formats { pieces_of }
import ./rules/records
import ./rules/sentences { Need, number }
import ./template { Kind, Range, Step, Template, overhang, steps_from }

// Sets each of `values`, writes the sentence at the start of `out`, and returns its size. It stops
// at the first thing that's wrong, so after a failure, the rest of the record may be damaged too,
// or have the wrong number of arguments.
pub fn write(
  form: Template,
  take args: Arguments,
  edit values: [NamedValue],
  edit out: List<u8>,
) -> Size fails Mismatch {
  proved require values.size == form.arg_count

  claim if succeeds { result <= out.size }

  // A large table doesn't stay in the nearest cache, so its misses had better overlap.
  form.text.prefetch(0)
  form.text.prefetch(64)
  form.steps.prefetch(2)

  // Nothing but the one `match` branches on what a step is, since each such branch is often a miss.
  var at: Size = 0, next = Cursor { args }, starred = Style {}
  for done, step in form.steps {
    invariant next.index == form.steps[..done].count(each => template.takes_arg(each.kind))

    at = put_plain_text(edit out, at, form.text, step)
    style = if step.follows_star { starred } else { step.style }
    at = match step.kind {
      :decimal => decimal(edit out, at, next.integer(step.range, edit values), style)
      :long_decimal => decimal(edit out, at, next.integer(step.range, edit values), style)
      :hex => field.hex(edit out, at, next.integer(step.range, edit values).magnitude, style)
      :octal => field.octal(edit out, at, next.integer(step.range, edit values).magnitude, style)
      :char => char(edit out, at, next.integer(step.range, edit values), style)
      :pointer => field.pointer(edit out, at, next.pointer(edit values), style)
      :string => string(edit out, at, edit next, edit values, style)
      :fixed => float.fixed(edit out, at, next.float_bits(edit values), style)
      :exponent => float.rounded(edit out, at, next.float_bits(edit values), :exponent, style)
      :general => float.rounded(edit out, at, next.float_bits(edit values), :general, style)
      :hex_float => float.exactly(edit out, at, next.float_bits(edit values), :hex, style)
      :width => {
        starred = with_width(style, next.integer(:width, edit values))
        at
      }
      :precision => {
        starred = with_precision(style, next.integer(:precision, edit values))
        at
      }
      :string_precision => {
        starred = with_precision(style, next.integer(:int, edit values))
        at
      }
      :percent => at
      :end => break
    }
  }

  if not next.args.is_empty() { fail :too_many_arguments }
  at
}

// A whole block is copied, whatever the text's size, since a branch on that is hard to predict.
inline fn put_plain_text(edit out: List<u8>, at: Size, text: [u8], step: Step) -> Size {
  proved require step.start + step.size + overhang <= text.size

  claim result <= out.size

  from = text[step.start..step.start + step.size + overhang]
  field.make_room(edit out, at + from.size)
  out[at..at + overhang].copy_from(from[..overhang])
  if step.size > overhang { out[at..at + step.size].copy_from(from[..step.size]) }

  at + step.size
}

// The arguments that are left, and the position of the first. Its methods read one, check it and
// set its value.
type Cursor { args: Arguments, index: Size = 0 }

inline fn Cursor.word(edit self) -> (u8, u64) fails Mismatch {
  @args.next_word() else fail :too_few_arguments
}

inline fn Cursor.set(edit self, edit values: [NamedValue], take value: Value) {
  values[@index].value = value
  @index += 1
}

data Integer { is_negative: Bool, magnitude: u64 }

// Either sort of integer will do for any integer conversion, since C promotes a uint8_t to an int,
// and a literal is one too. It's the value that has to fit.
inline fn Cursor.integer(edit self, range: Range, edit values: [NamedValue]) -> Integer
    fails Mismatch {
  (tag, word) = @word()
  if not record.signed_tag <= tag <= record.unsigned_tag { fail :wrong_type(@index) }

  is_signed = tag == record.signed_tag
  is_negative = is_signed & (Int.wrap(word) < 0)
  magnitude = if is_negative { 0 -% word } else { word }
  (below, above) = (range.below, range.above)
  if magnitude > (if is_negative { below } else { above }) { fail :out_of_range(@index) }

  @set(edit values, if is_signed { :signed(Int.wrap(word)) } else { :unsigned(word) })
  Integer { is_negative, magnitude }
}

inline fn Cursor.float_bits(edit self, edit values: [NamedValue]) -> u64 fails Mismatch {
  (tag, word) = @word()
  if tag != record.float_tag { fail :wrong_type(@index) }
  @set(edit values, :float_bits(word))
  word
}

inline fn Cursor.pointer(edit self, edit values: [NamedValue]) -> u64 fails Mismatch {
  (tag, word) = @word()
  if tag != record.pointer_tag { fail :wrong_type(@index) }
  @set(edit values, :pointer(word))
  word
}

inline fn string(
  edit out: List<u8>,
  at: Size,
  edit next: Cursor,
  edit values: [NamedValue],
  style: Style,
) -> Size fails Mismatch {
  (tag, word) = next.word()
  if tag != record.string_tag {
    if tag != record.null_string_tag or word != 0 { fail :wrong_type(next.index) }
    next.set(edit values, :null_string)
    return field.null_string(edit out, at, style)
  }

  (kept, cut) = next.args.next_string(word) else fail :too_few_arguments
  set_string(edit values[next.index].value, kept, cut)
  next.index += 1
  field.string(edit out, at, kept, cut, style)
}

inline fn decimal(edit out: List<u8>, at: Size, n: Integer, style: Style) -> Size {
  field.decimal(edit out, at, field.sign_of(n.is_negative, style), n.magnitude, style)
}

fn char(edit out: List<u8>, at: Size, n: Integer, style: Style) -> Size {
  byte = u8.wrap(if n.is_negative { 0 -% n.magnitude } else { n.magnitude })
  field.text(edit out, at, Lead {}, [byte], style)
}

// If the value was a string already, its memory is used again.
inline fn set_string(edit value: Value, bytes: [u8], cut: u64) {
  if edit value is :string(kept) {
    kept.bytes.clear()
    kept.bytes.extend(bytes)
    kept.cut = cut
  } else {
    value = :string(KeptString { bytes, cut })
  }
}

// As in C, a negative width aligns to the left, and a negative precision is as good as none.
fn with_width(style: Style, n: Integer) -> Style {
  require n.magnitude <= field.max_width

  Style {
    ..style,
    width: u16(n.magnitude),
    padding: if n.is_negative { :spaces_after } else { style.padding },
  }
}

fn with_precision(style: Style, n: Integer) -> Style {
  require n.is_negative or n.magnitude < 1 << 31

  if n.is_negative { style } else { Style { ..style, precision: i32(n.magnitude) } }
}
