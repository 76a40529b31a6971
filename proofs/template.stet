// Ties template.stet to rules/formats.stet.

part of template

// The steps that stand for a format's pieces.
pub spec fn steps_from(format: [u8], from: Int) -> List<Step> {
  require 0 <= from <= format.size <= 1 << 48
  decreases format.size - from

  percent = from + format[from..].find_or_end('%')
  if percent == format.size {
    return [Step { start: from, size: percent - from, kind: :end }]
  }

  if is_at(format, percent + 1, '%') {
    return [Step { start: from, size: percent + 1 - from, kind: :percent }]
      + steps_from(format, percent + 2)
  }

  found = formats.conversion_at(format, percent + 1) else return []
  steps_of(from, percent - from, conversion_for(found)) + steps_from(format, found.end)
}

pub spec fn steps_of(start: Size, size: Size, found: Conversion) -> List<Step> {
  opaque

  first = Step { start, size, style: found.style, kind: :width, range: :width }
  later = Step { ..first, size: 0, follows_star: true }
  precisions: Range = if found.kind == :string { :int } else { :precision }
  match (found.has_star_width, found.has_star_precision) {
    (false, false) => [Step { ..first, kind: found.kind, range: found.range }]
    (true, false) => [first, Step { ..later, kind: found.kind, range: found.range }]
    (false, true) => [
      Step { ..first, kind: :precision, range: precisions },
      Step { ..later, kind: found.kind, range: found.range },
    ]
    (true, true) => [
      first,
      Step { ..later, kind: :precision, range: precisions },
      Step { ..later, kind: found.kind, range: found.range },
    ]
  }
}

pub spec fn conversion_for(found: formats.Conversion) -> Conversion {
  Conversion {
    kind: kind_for(found.letter, found.bits),
    range: range_for(found.letter, found.bits),
    style: found.style,
    has_star_width: found.has_star_width,
    has_star_precision: found.has_star_precision,
  }
}

pub spec fn kind_for(letter: u8, bits: Int) -> FieldKind {
  match letter {
    'd' | 'i' | 'u' => if bits == 64 { :long_decimal } else { :decimal }
    'x' | 'X' => :hex
    'o' => :octal
    'c' => :char
    'p' => :pointer
    's' => :string
    'f' | 'F' => :fixed
    'e' | 'E' => :exponent
    'g' | 'G' => :general
    else => :hex_float
  }
}

pub spec fn range_for(letter: u8, bits: Int) -> Range {
  match (letter, bits) {
    ('d' | 'i', 8) => :signed_char
    ('d' | 'i', 16) => :short
    ('d' | 'i', 64) => :long
    ('u', 8) => :unsigned_char
    ('u', 16) => :unsigned_short
    ('u', 32) => :unsigned_int
    ('u', 64) => :unsigned_long
    ('o' | 'x' | 'X', 8) | ('c', _) => :any_char
    ('o' | 'x' | 'X', 16) => :any_short
    ('o' | 'x' | 'X', 32) => :any_int
    ('o' | 'x' | 'X', 64) => :any_long
    else => :int
  }
}

// `text` is the format and then zeros.
spec fn is_padded(text: [u8], format: [u8]) -> Bool {
  text.size == format.size + overhang and text[..format.size] == format and text[format.size] == 0
}

// The zeros are no part of a conversion.
proof fn overhang_is_ignored(text: [u8], format: [u8], at: Int) {
  require is_padded(text, format), 0 <= at <= format.size

  claim formats.conversion_at(text, at) == formats.conversion_at(format, at)

  same_run(text, format, at, formats.flag_bytes)
}

proof fn same_run(text: [u8], format: [u8], at: Int, set: AsciiSet) {
  require is_padded(text, format), 0 <= at <= format.size, not set.has(0)

  claim text.skip(at, set) == format.skip(at, set)
}

// `flags` has a bit for each of the flags in `bytes` that do something.
spec fn has_flags(flags: u32, bytes: [u8]) -> Bool {
  has(flags, '-') == bytes.has('-')
    and has(flags, '+') == bytes.has('+')
    and has(flags, ' ') == bytes.has(' ')
    and has(flags, '#') == bytes.has('#')
    and has(flags, '0') == bytes.has('0')
}

proof fn one_more_flag(flags: u32, bytes: [u8], flag: u8) {
  require has_flags(flags, bytes), flag_bytes.has(flag)

  claim has_flags(flags | flag_bit(flag), bytes + [flag])
}

spec fn meaning_for(modifier: [u8], letter: u8) -> (FieldKind, Range)? {
  bits = try formats.bits_of(modifier, letter)
  (kind_for(letter, bits), range_for(letter, bits))
}

// `bytes` is that modifier, and wouldn't be another with `next` after it.
spec fn is_longest_modifier(length: Length, bytes: [u8], next: u8) -> Bool {
  match length {
    :char => bytes is "hh"
    :short => bytes is "h" and next != 'h'
    :int => bytes is "" and not formats.modifier_bytes.has(next)
    :long => bytes is "l" and next != 'l'
    :long_long => bytes is "ll" | "j" | "z" | "t"
  }
}

// The scanner stops at the longest modifier that it knows. If more of one follows, it's no letter.
proof fn longest_modifier(text: [u8], start: Int, at: Int, length: Length) {
  require 0 <= start <= at < text.size, text[text.size - 1] == 0
  require is_longest_modifier(length, text[start..at], text[at])

  spec end = text.skip(start, formats.modifier_bytes)
  claim end < text.size
  claim meaning(text[at], length) == meaning_for(text[start..end], text[end])
  claim if meaning(text[at], length) is not none { end == at }

  prove at <= end < text.size
}

proof fn meanings_are_right(letter: u8, length: Length) {
  claim meanings[Int(letter) * length_count + Int(length)] == meaning(letter, length)
}
