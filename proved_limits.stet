// Harms that rules/ mustn't allow under a limit. Both readers claim `limits.is_line`, or
// `limits.is_line_without_table`, and each of those includes `is_within`.

part of proved

import ./rendered { Line }
import ./rules/limits
import ./shortening { Limit }

// No text is longer than the limit. One that was shortened says so, and has nothing else but the
// start of the whole text.
pub proof fn no_text_is_too_long(line: Line, packed: [u8], format: Format, limit: Limit) {
  require limits.is_within(line, packed, format, limit)

  spec whole = limits.whole_text(line.outcome, packed, format)
  claim line.text.size <= limit, line.is_shortened == (line.text != whole)
  claim if line.is_shortened {
    line.text.ends_with("[...line cut]") and line.text[..line.text.size - 13].is_prefix_of(whole)
  }
}

// A limit changes nothing but a text that's over it.
pub proof fn nothing_else_changes(line: Line, packed: [u8], format: Format, limit: Int?) {
  require limits.is_line(line, packed, format, limit)

  spec whole = deferlog.render_by(packed, format)
  claim line.outcome == whole.outcome, line.format_number == whole.format_number
  claim line.values == whole.values
  claim line.is_shortened == (limit is some(most) and whole.text.size > most)
  claim line.is_shortened or line.text == whole.text

  unfold lines.is_line(whole.outcome, whole.text, whole.format_number, whole.values, packed, format)
  unfold lines.is_line(
    line.outcome,
    limits.whole_text(line.outcome, packed, format),
    line.format_number,
    line.values,
    packed,
    format,
  )
}

// A cut is inside no valid character.
pub proof fn no_character_is_split(text: [u8], at: Size, start: Size) {
  require at <= text.size, start < text.size, utf8_whole(text, start)

  spec kept = limits.cut_at(text, at).size - 13
  claim not start < kept < start + utf8_width(text[start])
}

// Wherever an integer's field is cut, in any style, what's left has all of its digits or none.
pub proof fn no_integer_is_split(
  lead: [u8],
  digits: [u8],
  zeros: Int,
  style: Style,
  value: Value,
  at: Int,
) {
  require value is :signed(_) | :unsigned(_) | :pointer(_)
  require not digits.has(' '), every i in 1..lead.size { lead[i] != ' ' }

  spec field = fields.integer(lead, digits, zeros, style)
  spec kept = at - limits.field_setback(field, value, at)
  claim if 0 <= at <= field.size {
    (every i in 0..kept { field[i] == ' ' }) or every i in kept..field.size { field[i] == ' ' }
  }
}

// A cut inside a string's mark moves to just where the string was shortened.
pub proof fn no_mark_is_split(before: [u8], kept: record.KeptString, spaces: Size, at: Int) {
  require kept.cut > 0

  spec mark = fields.cut_mark(kept.cut)
  spec field = before + mark + repeated_byte(' ', spaces)
  claim at - limits.field_setback(field, :string(kept), at)
    == if before.size < at < before.size + mark.size { before.size } else { at }

  unfold limits.field_setback(field, :string(kept), at)
}
