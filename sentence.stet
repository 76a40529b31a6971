// Writes a record's sentence, and reads and checks its arguments, all in one pass over a template.

import hint
import ./field { Lead, Style }
import ./float
import ./record { Arguments, KeptString, Value }
import ./rendered { Mismatch, NamedValue }
import ./template { Range, Step, Template, overhang }

// Sets each of `values`, writes the sentence at the start of `out`, and returns its size. It stops
// at the first thing that's wrong, so after a failure, the rest of the record may be damaged too,
// or have the wrong number of arguments.
pub fn write(
  form: Template,
  take args: Arguments,
  edit values: [NamedValue],
  edit out: List<u8>,
) -> Size fails Mismatch {
  claim if succeeds { result <= out.size }

  var at: Size = 0, index: Size = 0, starred = Style {}
  for step in form.steps {
    at = put_plain_text(edit out, at, form.text, step)
    if step.kind == :end { break }
    if step.kind == :percent { continue }

    (tag, word) = args.next_word() else fail :too_few_arguments
    edit value = (values.get(index) else panic("there's a value for each argument")).value
    style = if step.follows_star { starred } else { step.style }
    arg = Arg { tag, word, index }
    match step.kind {
      :decimal => at = decimal(edit out, at, arg.integer(step.range, edit value), style)
      :long_decimal => at = decimal(edit out, at, arg.integer(step.range, edit value), style)
      :hex => at = field.hex(edit out, at, arg.integer(step.range, edit value).magnitude, style)
      :octal => at = field.octal(edit out, at, arg.integer(step.range, edit value).magnitude, style)
      :char => {
        _ = arg.integer(step.range, edit value)
        at = field.text(edit out, at, Lead {}, [u8.wrap(word)], style)
      }
      :pointer => {
        if tag != record.pointer_tag { fail :wrong_type(index) }
        value = :pointer(word)
        at = field.pointer(edit out, at, word, style)
      }
      :string => if tag == record.string_tag {
        (kept, cut) = args.next_string(word) else fail :too_few_arguments
        set_string(edit value, kept, cut)
        at = field.string(edit out, at, kept, cut, style)
      } else {
        if tag != record.null_string_tag or word != 0 { fail :wrong_type(index) }
        value = :null_string
        at = field.null_string(edit out, at, style)
      }
      :fixed => at = float.fixed(edit out, at, arg.float_bits(edit value), style)
      :exponent =>
        at = float.by_significant_digits(edit out, at, arg.float_bits(edit value), :exponent, style)
      :general =>
        at = float.by_significant_digits(edit out, at, arg.float_bits(edit value), :general, style)
      :hex_float => at = float.exactly(edit out, at, arg.float_bits(edit value), :hex, style)
      :width => starred = with_width(style, arg.integer(:width, edit value))
      :precision => starred = with_precision(style, arg.integer(step.range, edit value))
      :percent | :end => {}
    }

    index += 1
  }

  if not args.is_empty() { fail :too_many_arguments }
  at
}

// A whole block is copied, whatever the text's size, since a branch on that is hard to predict.
inline fn put_plain_text(edit out: List<u8>, at: Size, text: [u8], step: Step) -> Size {
  claim result <= out.size

  from = text.slice(step.start, step.start + step.size + overhang) else panic("it's in the format")
  field.make_room(edit out, at + from.size)
  out[at..at + overhang].copy_from(from[..overhang])
  if step.size > overhang {
    hint.cold_path()
    out[at..at + step.size].copy_from(from[..step.size])
  }

  at + step.size
}

// An argument as it's stored, and its position.
data Arg { tag: u8, word: u64, index: Size }

data Integer { is_negative: Bool, magnitude: u64 }

// Either sort of integer will do for any integer conversion, since C promotes a uint8_t to an int,
// and a literal is one too. It's the value that has to fit.
inline fn Arg.integer(self, range: Range, edit value: Value) -> Integer fails Mismatch {
  if not record.signed_tag <= @tag <= record.unsigned_tag { fail :wrong_type(@index) }

  is_signed = @tag == record.signed_tag
  is_negative = is_signed & (Int.wrap(@word) < 0)
  magnitude = if is_negative { 0 -% @word } else { @word }
  (below, above) = (range.below, range.above)
  if magnitude > (if is_negative { below } else { above }) { fail :out_of_range(@index) }

  value = if is_signed { :signed(Int.wrap(@word)) } else { :unsigned(@word) }
  Integer { is_negative, magnitude }
}

inline fn Arg.float_bits(self, edit value: Value) -> u64 fails Mismatch {
  if @tag != record.float_tag { fail :wrong_type(@index) }
  value = :float_bits(@word)
  @word
}

inline fn decimal(edit out: List<u8>, at: Size, n: Integer, style: Style) -> Size {
  field.decimal(edit out, at, field.sign_of(n.is_negative, style), n.magnitude, style)
}

// If the value was a string already, its memory is used again.
inline fn set_string(edit value: Value, bytes: [u8], cut: u64) {
  if edit value is :string(kept) {
    kept.bytes.clear()
    kept.bytes.extend(bytes)
    kept.cut = cut
  } else {
    value = :string(KeptString { bytes, cut })
  }
}

// As in C, a negative width aligns to the left, and a negative precision is as good as none.
fn with_width(style: Style, n: Integer) -> Style {
  width = u16.of(n.magnitude) else panic("its range was checked")
  Style { ..style, width, padding: if n.is_negative { :spaces_after } else { style.padding } }
}

fn with_precision(style: Style, n: Integer) -> Style {
  if n.is_negative { return style }
  Style { ..style, precision: i32.of(n.magnitude) else panic("its range was checked") }
}
