// Writes a record's sentence, and reads and checks its arguments, all in one pass over a template.

part proofs/steps

import ./field { Lead, Style, appends }
import ./float
import ./record { Arguments, KeptString, Value }
import ./rendered { Mismatch, NamedValue }
import ./rules/fields
import ./rules/floats
import ./rules/formats { pieces_of }
import ./rules/limits
import ./rules/records
import ./rules/sentences { Need, number }
import ./shortening { Limit }
import ./template { Kind, Range, Step, Template, overhang, steps_from }

// Sets each of `values`, writes the sentence at the start of `out`, and returns its size. It stops
// at the first thing that's wrong, so after a failure, the rest of the record may be damaged too,
// or have the wrong number of arguments.
pub fn write(
  form: Template,
  take args: Arguments,
  edit values: [NamedValue],
  edit out: List<u8>,
) -> Size fails Mismatch {
  proved require values.size == form.arg_count

  spec all = records.values_in((old args).rest, (old args).cap)
  spec is_whole = records.is_whole((old args).rest, (old args).cap)
  spec needs = step_needs(form.steps)
  claim succeeds == (is_whole and sentences.agree(all, needs))
  claim if fails mismatch {
    if is_whole and all.size == needs.size { sentences.is_reason(mismatch, all, needs) }
  }

  claim if succeeds {
    result <= out.size and out[..result] == run(form.text, form.steps, all, Style {})
  }

  claim if succeeds {
    every i in 0..values.size { values[i].value == all[i] }
  }

  claim has_same_names(values, old values)

  // A large table doesn't stay in the nearest cache, so its misses had better overlap.
  form.text.prefetch(0)
  form.text.prefetch(64)
  form.steps.prefetch(2)

  var at: Size = 0, next = Cursor { args }, starred = Style {}
  for done, step in form.steps {
    invariant next.index <= needs.size and step_needs(form.steps[done..]) == needs[next.index..]
    invariant next.index <= all.size
      and records.values_in(next.args.rest, next.args.cap) == all[next.index..]
    invariant records.is_whole(next.args.rest, next.args.cap) == is_whole
    invariant sentences.first_meet(all, needs, next.index)
    invariant has_same_names(values, old values)
    invariant every i in 0..next.index { values[i].value == all[i] }
    invariant at <= out.size
      and out[..at] + run(form.text, form.steps[done..], all[next.index..], starred)
        == run(form.text, form.steps, all, Style {})

    proof unfold run(form.text, form.steps[done..], all[next.index..], starred)
    prove form.steps[done..][1..] == form.steps[done + 1..]
    prove if template.takes_arg(step.kind) {
      next.index < needs.size and needs[next.index] == need_of(step)
    }

    prove if next.first() is some(value) {
      next.index < all.size and all[next.index] == value
    } else {
      next.index == all.size
    }

    at = put_plain_text(edit out, at, form.text, step)
    at = take_step(edit out, at, step, edit next, edit values, edit starred)
    if step.kind == :end {
      proof unfold run(form.text, form.steps[done + 1..], all[next.index..], starred)
      break
    }
  }

  prove next.index == needs.size
  prove out[..at] == run(form.text, form.steps, all, Style {}) by {
    unfold run(form.text, [], all[next.index..], starred)
  }

  if not next.args.is_empty() { fail :too_many_arguments }
  at
}

// Writes the sentence within a limit, and returns its size and whether it was shortened. It's for
// arguments that are known to agree, since it stops at the limit, or after the field that passes
// it.
pub fn write_within(
  form: Template,
  take args: Arguments,
  edit values: [NamedValue],
  edit out: List<u8>,
  limit: Limit,
) -> (Size, Bool) {
  spec all = records.values_in((old args).rest, (old args).cap)
  spec needs = step_needs(form.steps)
  spec whole = run(form.text, form.steps, all, Style {})
  spec setback = run_setback(form.text, form.steps, all, Style {}, shortening.room_in(limit))

  proved require values.size == form.arg_count
  proved require sentences.agree(records.values_in(args.rest, args.cap), step_needs(form.steps))
  proved require every i in 0..values.size {
    values[i].value == records.values_in(args.rest, args.cap)[i]
  }

  claim result.0 <= out.size, result.1 == (whole.size > limit)
  claim out[..result.0]
    == if result.1 { limits.cut_at(whole, shortening.room_in(limit) - setback) } else { whole }
  claim has_same_names(values, old values), every i in 0..values.size { values[i].value == all[i] }

  room = shortening.room_in(limit)
  var at: Size = 0, next = Cursor { args }, starred = Style {}, kept = room
  for done, step in form.steps {
    invariant next.index <= needs.size and step_needs(form.steps[done..]) == needs[next.index..]
    invariant records.values_in(next.args.rest, next.args.cap) == all[next.index..]
    invariant has_same_names(values, old values)
    invariant every i in 0..values.size { values[i].value == all[i] }
    invariant at <= limit, at <= out.size
    invariant out[..at] + run(form.text, form.steps[done..], all[next.index..], starred) == whole
    invariant room
        - kept
        + run_setback(form.text, form.steps[done..], all[next.index..], starred, room - at)
      == setback
    invariant 0 <= kept <= room, kept == room or at > room

    proof unfold run(form.text, form.steps[done..], all[next.index..], starred)
    proof unfold run_setback(form.text, form.steps[done..], all[next.index..], starred, room - at)
    prove form.steps[done..][1..] == form.steps[done + 1..]
    prove if template.takes_arg(step.kind) {
      next.index < needs.size
        and needs[next.index] == need_of(step)
        and next.first() == some(all[next.index])
    }

    if step.size > limit - at {
      _ = put_plain_text(edit out, at, form.text, Step { ..step, size: limit - at })
      return (shortening.put_mark(edit out, kept), true)
    }

    start = put_plain_text(edit out, at, form.text, step)
    at = take_step(edit out, start, step, edit next, edit values, edit starred) catch _ {
      panic("they agree")
    }

    if at > start {
      spec style = if step.follows_star { starred } else { step.style }
      prove out[start..at] == written(step.kind, step.range, all[next.index - 1], style)
      proof mark_is_written(step, all[next.index - 1], style)
      kept -= shortening.setback(out[start..at], values[next.index - 1].value, room - start)
    }

    if at > limit { return (shortening.put_mark(edit out, kept), true) }
  }

  (at, false)
}

// Nothing but the one `match` branches on what a step is, since each such branch is often a miss.
inline fn take_step(
  edit out: List<u8>,
  at: Size,
  step: Step,
  edit next: Cursor,
  edit values: [NamedValue],
  edit starred: Style,
) -> Size fails Mismatch {
  proved require at <= out.size, not template.takes_arg(step.kind) or next.index < values.size
  proved require template.has_fit_range(step.kind, step.range)

  spec used = if step.follows_star { old starred } else { step.style }
  claim succeeds == (not template.takes_arg(step.kind) or (old next).meets(need_of(step)))
  claim if fails mismatch { (old next).is_stopped_by(mismatch, need_of(step)) }
  claim has_same_names(values, old values)
  claim if succeeds and not template.takes_arg(step.kind) {
    result == at
      and out == old out
      and next == old next
      and values == old values
      and starred == old starred
  }

  claim if succeeds and template.takes_arg(step.kind) {
    next.has_read(old next, values, old values)
  }

  claim if succeeds and template.takes_arg(step.kind) and (old next).first() is some(value) {
    appends(old out, at, written(step.kind, step.range, value, used), out, result)
      and starred == starred_after(step.kind, value, used, old starred)
  }

  style = if step.follows_star { starred } else { step.style }
  match step.kind {
    :decimal => decimal(edit out, at, next.integer(step.range, edit values), style)
    :long_decimal => decimal(edit out, at, next.integer(step.range, edit values), style)
    :hex => field.hex(edit out, at, next.integer(step.range, edit values).bits(step.range), style)
    :octal =>
      field.octal(edit out, at, next.integer(step.range, edit values).bits(step.range), style)
    :char => char(edit out, at, next.integer(step.range, edit values), style)
    :pointer => field.pointer(edit out, at, next.pointer(edit values), style)
    :string => if next.string(edit values) is some((kept, cut)) {
      field.string(edit out, at, kept, cut, style)
    } else {
      field.null_string(edit out, at, style)
    }
    :fixed => float.fixed(edit out, at, next.float_bits(edit values), style)
    :exponent => float.rounded(edit out, at, next.float_bits(edit values), :exponent, style)
    :general => float.rounded(edit out, at, next.float_bits(edit values), :general, style)
    :hex_float => float.exactly(edit out, at, next.float_bits(edit values), :hex, style)
    :width => {
      starred = with_width(style, next.integer(step.range, edit values))
      at
    }
    :precision => {
      starred = with_precision(style, next.integer(step.range, edit values))
      at
    }
    :percent | :end => at
  }
}

// A whole block is copied, whatever the text's size, since a branch on that is hard to predict.
inline fn put_plain_text(edit out: List<u8>, at: Size, text: [u8], step: Step) -> Size {
  proved require step.start + step.size + overhang <= text.size, at <= out.size

  claim appends(old out, at, plain_text(text, step), out, result)

  from = text[step.start..step.start + step.size + overhang]
  field.make_room(edit out, at + from.size)
  out[at..at + overhang].copy_from(from[..overhang])
  if step.size > overhang { out[at..at + step.size].copy_from(from[..step.size]) }

  at + step.size
}

// The arguments that are left, and the position of the first. Its methods read one, check it and
// set its value. They alone decide whether an argument has the right type and range.
type Cursor { args: Arguments, index: Size = 0 }

inline fn Cursor.word(edit self) -> (u8, u64) fails Mismatch {
  @args.next_word() else fail :too_few_arguments
}

inline fn Cursor.set(edit self, edit values: [NamedValue], take value: Value) {
  values[@index].value = value
  @index += 1
}

data Integer { is_negative: Bool, magnitude: u64 }

// Its two's complement at the range's size. The mask only drops copies of the sign.
inline fn Integer.bits(self, range: Range) -> u64 {
  proved require template.has_fit_range(:hex, range), -Int(range.below) <= @exact() <= range.above

  claim result == wrapped(@exact(), range)

  (if @is_negative { 0 -% @magnitude } else { @magnitude }) & range.above
}

// Either sort of integer will do for any integer conversion, since C promotes a uint8_t to an int,
// and a literal is one too. It's the value that has to fit.
inline fn Cursor.integer(edit self, range: Range, edit values: [NamedValue]) -> Integer
    fails Mismatch {
  proved require @index < values.size

  claim succeeds == (old self).meets(within(range))
  claim if fails mismatch {
    (old self).is_stopped_by(mismatch, within(range)) and values == old values
  }

  claim if succeeds { @has_read(old self, values, old values) }
  claim if succeeds {
    (old self).first() is some(value)
      and result.exact() == number(value)
      and result.is_negative == (number(value) < 0)
  }

  (tag, word) = @word()
  if not record.signed_tag <= tag <= record.unsigned_tag { fail :wrong_type(@index) }

  is_signed = tag == record.signed_tag
  is_negative = is_signed & (Int.wrap(word) < 0)
  magnitude = if is_negative { 0 -% word } else { word }
  (below, above) = (range.below, range.above)
  if magnitude > (if is_negative { below } else { above }) { fail :out_of_range(@index) }

  @set(edit values, if is_signed { :signed(Int.wrap(word)) } else { :unsigned(word) })
  Integer { is_negative, magnitude }
}

inline fn Cursor.float_bits(edit self, edit values: [NamedValue]) -> u64 fails Mismatch {
  proved require @index < values.size

  claim succeeds == (old self).meets(:float)
  claim if fails mismatch {
    (old self).is_stopped_by(mismatch, :float) and values == old values
  }

  claim if succeeds { @has_read(old self, values, old values) }
  claim if succeeds {
    (old self).first() is some(:float_bits(bits)) and result == bits
  }

  (tag, word) = @word()
  if tag != record.float_tag { fail :wrong_type(@index) }
  @set(edit values, :float_bits(word))
  word
}

inline fn Cursor.pointer(edit self, edit values: [NamedValue]) -> u64 fails Mismatch {
  proved require @index < values.size

  claim succeeds == (old self).meets(:pointer)
  claim if fails mismatch {
    (old self).is_stopped_by(mismatch, :pointer) and values == old values
  }

  claim if succeeds { @has_read(old self, values, old values) }
  claim if succeeds {
    (old self).first() is some(:pointer(address)) and result == address
  }

  (tag, word) = @word()
  if tag != record.pointer_tag { fail :wrong_type(@index) }
  @set(edit values, :pointer(word))
  word
}

// Returns what's kept of the string and how much was cut, or none for a null string.
inline fn Cursor.string(edit self, edit values: [NamedValue]) -> ([u8], u64)? fails Mismatch {
  proved require @index < values.size

  claim succeeds == (old self).meets(:string)
  claim if fails mismatch {
    (old self).is_stopped_by(mismatch, :string) and values == old values
  }

  claim if succeeds { @has_read(old self, values, old values) }
  claim if succeeds {
    if result is some((bytes, cut)) {
      (old self).first() is some(:string(kept)) and kept.bytes == bytes and kept.cut == cut
    } else {
      (old self).first() is some(:null_string)
    }
  }

  (tag, word) = @word()
  if tag != record.string_tag {
    if tag != record.null_string_tag or word != 0 { fail :wrong_type(@index) }
    @set(edit values, :null_string)
    return none
  }

  (kept, cut) = @args.next_string(word) else fail :too_few_arguments
  set_string(edit values[@index].value, kept, cut)
  @index += 1
  (kept, cut)
}

// Reads a step's argument, of whatever type. For speed, `take_step` doesn't call this, and picks
// the same method in each of its own arms. That saves it a second branch on the kind.
inline fn Cursor.read(edit self, step: Step, edit values: [NamedValue]) fails Mismatch {
  proved require @index < values.size

  claim succeeds == (old self).meets(need_of(step))
  claim if fails mismatch {
    (old self).is_stopped_by(mismatch, need_of(step)) and values == old values
  }

  claim if succeeds { @has_read(old self, values, old values) }

  match step.kind {
    :pointer => _ = @pointer(edit values)
    :string => _ = @string(edit values)
    :fixed | :exponent | :general | :hex_float => _ = @float_bits(edit values)
    else => _ = @integer(step.range, edit values)
  }
}

inline fn decimal(edit out: List<u8>, at: Size, n: Integer, style: Style) -> Size {
  proved require at <= out.size, n.is_negative == (n.exact() < 0)

  claim appends(old out, at, fields.decimal(n.exact(), style), out, result)

  field.decimal(edit out, at, field.sign_of(n.is_negative, style), n.magnitude, style)
}

fn char(edit out: List<u8>, at: Size, n: Integer, style: Style) -> Size {
  proved require at <= out.size

  claim appends(old out, at, fields.char(n.exact(), style), out, result)

  byte = u8.wrap(if n.is_negative { 0 -% n.magnitude } else { n.magnitude })
  field.text(edit out, at, Lead {}, [byte], style)
}

// If the value was a string already, its memory is used again.
inline fn set_string(edit value: Value, bytes: [u8], cut: u64) {
  claim value is :string(kept) and kept.bytes == bytes and kept.cut == cut

  if edit value is :string(kept) {
    kept.bytes.clear()
    kept.bytes.extend(bytes)
    kept.cut = cut
  } else {
    value = :string(KeptString { bytes, cut })
  }
}

// As in C, a negative width aligns to the left, and a negative precision is as good as none.
fn with_width(style: Style, n: Integer) -> Style {
  require n.magnitude <= field.max_width

  Style {
    ..style,
    width: u16(n.magnitude),
    padding: if n.is_negative { :spaces_after } else { style.padding },
  }
}

fn with_precision(style: Style, n: Integer) -> Style {
  require n.is_negative or n.magnitude < 1 << 31

  if n.is_negative { style } else { Style { ..style, precision: i32(n.magnitude) } }
}

// The steps that take an argument, which are all that `read_values` needs of a template.
pub fn arg_steps(form: Template) -> List<Step> {
  claim are_arg_steps(result, step_needs(form.steps))

  var steps = List<Step>()
  steps.reserve_exact(form.arg_count)
  for done, step in form.steps {
    invariant are_arg_steps(steps, step_needs(form.steps[..done]))

    proof needs_join(form.steps[..done], [step])
    if step.kind is not :percent | :end { steps.push(step) }
  }

  steps
}

// Checks the arguments and sets `values`, just as `write` does. But it writes no text, so it takes
// no longer for a longer format.
pub fn read_values(
  steps: [Step],
  take args: Arguments,
  edit values: [NamedValue],
  needs: ProofOnly<List<Need>>,
) fails Mismatch {
  proved require are_arg_steps(steps, needs), values.size == steps.size

  spec all = records.values_in((old args).rest, (old args).cap)
  spec is_whole = records.is_whole((old args).rest, (old args).cap)
  claim succeeds == (is_whole and sentences.agree(all, needs))
  claim if fails mismatch {
    if is_whole and all.size == needs.size { sentences.is_reason(mismatch, all, needs) }
  }

  claim if succeeds {
    every i in 0..values.size { values[i].value == all[i] }
  }

  claim has_same_names(values, old values)

  var next = Cursor { args }
  for done, step in steps {
    invariant next.index == done, done <= all.size
    invariant records.values_in(next.args.rest, next.args.cap) == all[done..]
    invariant records.is_whole(next.args.rest, next.args.cap) == is_whole
    invariant sentences.first_meet(all, needs, done)

    next.read(step, edit values)
  }

  if not next.args.is_empty() { fail :too_many_arguments }
}
