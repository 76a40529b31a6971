// What a template's steps need and write, and why that's what rules/sentences.stet says.

part of sentence

spec fn need_of(step: Step) -> Need {
  match step.kind {
    :pointer => :pointer
    :string => :string
    :fixed | :exponent | :general | :hex_float => :float
    else => within(step.range)
  }
}

spec fn within(range: Range) -> Need { :integer(-Int(range.below), Int(range.above)) }

pub spec fn step_needs(steps: [Step]) -> List<Need> {
  claim result.size == steps.count(step => template.takes_arg(step.kind))

  if steps.size == 0 { return [] }
  if template.takes_arg(steps[0].kind) {
    [need_of(steps[0])] + step_needs(steps[1..])
  } else {
    step_needs(steps[1..])
  }
}

pub spec fn are_arg_steps(steps: [Step], needs: [Need]) -> Bool {
  steps.size == needs.size and every i in 0..steps.size { need_of(steps[i]) == needs[i] }
}

spec fn wrapped(n: Int, range: Range) -> Int {
  if n < 0 { n + range.above + 1 } else { n }
}

// What a step that takes an argument writes after its plain text.
spec fn written(kind: Kind, range: Range, value: Value, style: Style) -> List<u8> {
  bits: u64 = if value is :float_bits(all) { all } else { 0 }
  match kind {
    :decimal | :long_decimal => fields.decimal(number(value), style)
    :hex => fields.hex(wrapped(number(value), range), style)
    :octal => fields.octal(wrapped(number(value), range), style)
    :char => fields.char(number(value), style)
    :pointer => fields.pointer(number(value), style)
    :string => if value is :string(kept) {
      fields.string(kept.bytes, kept.cut, style)
    } else {
      fields.null_string(style)
    }
    :fixed => floats.shown(bits, :fixed, style)
    :exponent => floats.shown(bits, :exponent, style)
    :general => floats.shown(bits, :general, style)
    :hex_float => floats.shown(bits, :hex, style)
    else => []
  }
}

spec fn starred_after(kind: Kind, value: Value, style: Style, starred: Style) -> Style {
  match kind {
    :width => sentences.with_width(style, number(value))
    :precision => sentences.with_precision(style, number(value))
    else => starred
  }
}

spec fn plain_text(text: [u8], step: Step) -> [u8] {
  if step.start + step.size <= text.size { text[step.start..step.start + step.size] } else { [] }
}

pub spec fn run(text: [u8], steps: [Step], values: [Value], starred: Style) -> List<u8> {
  opaque

  decreases steps.size

  if steps.size == 0 { return [] }
  step = steps[0]
  if not template.takes_arg(step.kind) {
    return plain_text(text, step) + run(text, steps[1..], values, starred)
  }

  if values.size == 0 { return [] }
  style = if step.follows_star { starred } else { step.style }
  plain_text(text, step)
    + written(step.kind, step.range, values[0], style)
    + run(text, steps[1..], values[1..], starred_after(step.kind, values[0], style, starred))
}

// How much earlier than `at` a cut of what `run` writes has to be.
pub spec fn run_setback(
  text: [u8],
  steps: [Step],
  values: [Value],
  starred: Style,
  at: Int,
) -> Int {
  opaque

  decreases steps.size

  claim 0 <= result <= max(at, 0)

  if steps.size == 0 { return 0 }
  step = steps[0]
  inside = at - plain_text(text, step).size
  if not template.takes_arg(step.kind) {
    return run_setback(text, steps[1..], values, starred, inside)
  }

  if values.size == 0 { return 0 }
  style = if step.follows_star { starred } else { step.style }
  shown = written(step.kind, step.range, values[0], style)
  next = starred_after(step.kind, values[0], style, starred)
  limits.field_setback(shown, values[0], inside)
    + run_setback(text, steps[1..], values[1..], next, inside - shown.size)
}

pub proof fn needs_are_the_formats(format: [u8], from: Int) {
  require 0 <= from <= format.size <= 1 << 48, pieces_of(format, from) succeeds
  decreases format.size - from

  claim step_needs(steps_from(format, from)) == sentences.needs_of(pieces_of(format, from))

  spec percent = from + format[from..].find_or_end('%')
  if percent == format.size { return }
  if formats.is_at(format, percent + 1, '%') {
    needs_are_the_formats(format, percent + 2)
    return
  }

  if formats.conversion_at(format, percent + 1) is some(found) {
    needs_are_the_formats(format, found.end)
    needs_of_conversion(from, percent - from, found, steps_from(format, found.end))
  }
}

proof fn needs_of_conversion(start: Size, size: Size, found: formats.Conversion, rest: [Step]) {
  spec steps = template.steps_of(start, size, template.conversion_for(found))
  claim step_needs(steps + rest) == sentences.conversion_needs(found) + step_needs(rest)

  needs_join(steps, rest)
  prove need_of(steps[steps.size - 1]) == sentences.letter_need(found.letter, found.bits) by {
    cases found.bits == 8, found.bits == 16, found.bits == 32
  }

  prove step_needs(steps) == sentences.conversion_needs(found) by {
    unfold step_needs(steps) 4
    cases found.has_star_width, found.has_star_precision
  }
}

proof fn needs_join(a: [Step], b: [Step]) {
  claim step_needs(a + b) == step_needs(a) + step_needs(b)

  if a.size > 0 { needs_join(a[1..], b) }
}

pub proof fn run_is_the_sentence(
  text: [u8],
  format: [u8],
  from: Int,
  values: [Value],
  starred: Style,
) {
  require 0 <= from <= format.size <= 1 << 48, pieces_of(format, from) succeeds
  require format.is_prefix_of(text), values.size == sentences.needs_of(pieces_of(format, from)).size
  decreases format.size - from

  claim run(text, steps_from(format, from), values, starred)
    == sentences.sentence_of(pieces_of(format, from), values)

  spec percent = from + format[from..].find_or_end('%')
  prove text[from..percent] == format[from..percent]
  if percent == format.size { return }

  if formats.is_at(format, percent + 1, '%') {
    run_is_the_sentence(text, format, percent + 2, values, starred)
    return
  }

  if formats.conversion_at(format, percent + 1) is some(found) {
    spec stars = Int(found.has_star_width) + Int(found.has_star_precision)
    spec next = if stars > 0 { sentences.starred(found, values) } else { starred }
    run_is_the_sentence(text, format, found.end, values[stars + 1..], next)
    run_of_conversion(
      text,
      from,
      percent - from,
      found,
      steps_from(format, found.end),
      values,
      starred,
    )
  }
}

proof fn run_of_conversion(
  text: [u8],
  start: Size,
  size: Size,
  found: formats.Conversion,
  rest: [Step],
  values: [Value],
  starred: Style,
) {
  spec stars = Int(found.has_star_width) + Int(found.has_star_precision)

  require start + size <= text.size,
    values.size > Int(found.has_star_width) + Int(found.has_star_precision)

  spec steps = template.steps_of(start, size, template.conversion_for(found)) + rest
  spec style = sentences.starred(found, values)
  claim run(text, steps, values, starred)
    == text[start..start + size]
      + sentences.field_of(found.letter, found.bits, values[stars], style)
      + run(text, rest, values[stars + 1..], if stars > 0 { style } else { starred })

  same_field(found.letter, found.bits, values[stars], style)
  prove steps[stars + 1..] == rest
  unfold template.steps_of(start, size, template.conversion_for(found))
  unfold run(text, steps, values, starred)
  if stars == 1 { unfold run(text, steps[1..], values[1..], style) }
  if stars == 2 {
    unfold run(text, steps[1..], values[1..], sentences.with_width(found.style, number(values[0])))
    unfold run(text, steps[2..], values[2..], style)
  }

  cases found.has_star_width, found.has_star_precision
}

pub proof fn setback_is_the_sentences(
  text: [u8],
  format: [u8],
  from: Int,
  values: [Value],
  starred: Style,
  at: Int,
) {
  require 0 <= from <= format.size <= 1 << 48, pieces_of(format, from) succeeds
  require format.is_prefix_of(text), values.size == sentences.needs_of(pieces_of(format, from)).size
  decreases format.size - from

  claim run_setback(text, steps_from(format, from), values, starred, at)
    == limits.sentence_setback(pieces_of(format, from), values, at)

  spec percent = from + format[from..].find_or_end('%')
  if percent == format.size { return }

  if formats.is_at(format, percent + 1, '%') {
    setback_is_the_sentences(text, format, percent + 2, values, starred, at - (percent + 1 - from))
    return
  }

  if formats.conversion_at(format, percent + 1) is some(found) {
    spec stars = Int(found.has_star_width) + Int(found.has_star_precision)
    spec style = sentences.starred(found, values)
    spec size =
      percent - from + sentences.field_of(found.letter, found.bits, values[stars], style).size
    setback_is_the_sentences(
      text,
      format,
      found.end,
      values[stars + 1..],
      if stars > 0 { style } else { starred },
      at - size,
    )
    setback_of_conversion(
      text,
      from,
      percent - from,
      found,
      steps_from(format, found.end),
      values,
      starred,
      at,
    )
  }
}

proof fn setback_of_conversion(
  text: [u8],
  start: Size,
  size: Size,
  found: formats.Conversion,
  rest: [Step],
  values: [Value],
  starred: Style,
  at: Int,
) {
  spec stars = Int(found.has_star_width) + Int(found.has_star_precision)

  require start + size <= text.size,
    values.size > Int(found.has_star_width) + Int(found.has_star_precision)

  spec steps = template.steps_of(start, size, template.conversion_for(found)) + rest
  spec style = sentences.starred(found, values)
  spec shown = sentences.field_of(found.letter, found.bits, values[stars], style)
  claim run_setback(text, steps, values, starred, at)
    == limits.field_setback(shown, values[stars], at - size) + run_setback(
      text,
      rest,
      values[stars + 1..],
      if stars > 0 { style } else { starred },
      at - size - shown.size,
    )

  same_field(found.letter, found.bits, values[stars], style)
  prove steps[stars + 1..] == rest
  unfold template.steps_of(start, size, template.conversion_for(found))
  unfold run_setback(text, steps, values, starred, at)
  if stars == 1 {
    unfold run_setback(text, steps[1..], values[1..], style, at - size)
  }

  if stars == 2 {
    unfold run_setback(
      text,
      steps[1..],
      values[1..],
      sentences.with_width(found.style, number(values[0])),
      at - size,
    )
    unfold run_setback(text, steps[2..], values[2..], style, at - size)
  }

  cases found.has_star_width, found.has_star_precision
}

proof fn same_field(letter: formats.Letter, bits: formats.Bits, value: Value, style: Style) {
  claim written(template.kind_for(letter, bits), template.range_for(letter, bits), value, style)
    == sentences.field_of(letter, bits, value, style)
  claim template.kind_for(letter, bits) is not :width | :precision
}

proof fn mark_is_written(step: Step, value: Value, style: Style) {
  require sentences.meets(value, need_of(step))

  claim if value is :string(kept) and kept.cut > 0 {
    written(step.kind, step.range, value, style).has('[')
  }
}

spec fn Integer.exact(self) -> Int {
  if @is_negative { -Int(@magnitude) } else { Int(@magnitude) }
}

// The next argument, unless the record ends or is damaged there.
spec fn Cursor.first(self) -> Value? { (try records.first(@args.rest, @args.cap)).0 }

spec fn Cursor.meets(self, need: Need) -> Bool {
  @first() is some(value) and sentences.meets(value, need)
}

// If there's a next argument, `mismatch` is what's wrong with it.
spec fn Cursor.is_stopped_by(self, mismatch: Mismatch, need: Need) -> Bool {
  value = @first() else return true
  if sentences.has_type(value, need) {
    mismatch == :out_of_range(@index)
  } else {
    mismatch == :wrong_type(@index)
  }
}

// It's one argument on from `before`, and that argument is the only change to the values.
spec fn Cursor.has_read(
  self,
  before: Cursor,
  values: [NamedValue],
  old_values: [NamedValue],
) -> Bool {
  records.first(before.args.rest, before.args.cap) is some((value, size))
    and @args.rest == before.args.rest[size..]
    and @args.cap == before.args.cap
    and @index == before.index + 1
    and @index <= values.size
    and has_same_names(values, old_values)
    and values[before.index].value == value
    and every i in 0..values.size { i == before.index or values[i].value == old_values[i].value }
}

pub spec fn has_same_names(a: [NamedValue], b: [NamedValue]) -> Bool {
  a.size == b.size and every i in 0..a.size { a[i].name == b[i].name }
}
