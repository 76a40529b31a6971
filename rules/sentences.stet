// When values agree with a format's pieces, and the sentence that they then make.

import ../field { Style }
import ../record { Value }
import ../rendered { Mismatch }
import ./fields
import ./floats
import ./formats { Conversion, Piece }

// What an argument has to be. An integer may be signed or not, if it's from one limit to the other.
pub spec type Need = integer(Int, Int) | float | string | pointer

pub spec fn needs_of(pieces: [Piece]) -> List<Need> {
  piece = pieces.first() else return []
  conversion = piece.conversion else return needs_of(pieces[1..])
  conversion_needs(conversion) + needs_of(pieces[1..])
}

pub spec fn conversion_needs(conversion: Conversion) -> List<Need> {
  most = formats.largest_precision(conversion.letter)
  width: List<Need> = if conversion.has_star_width { [:integer(-65_535, 65_535)] } else { [] }
  precision: List<Need> = if conversion.has_star_precision {
    [:integer(-0x8000_0000, most)]
  } else {
    []
  }

  width + precision + [letter_need(conversion.letter, conversion.bits)]
}

pub spec fn letter_need(letter: u8, bits: formats.Bits) -> Need {
  match letter {
    'd' | 'i' => :integer(-(1 << (bits - 1)), (1 << (bits - 1)) - 1)
    'u' => :integer(0, (1 << bits) - 1)
    'o' | 'x' | 'X' => :integer(-(1 << (bits - 1)), (1 << bits) - 1)
    'c' => :integer(-128, 255)
    's' => :string
    'p' => :pointer
    else => :float
  }
}

pub spec fn has_type(value: Value, need: Need) -> Bool {
  match need {
    :integer(_, _) => value is :signed(_) | :unsigned(_)
    :float => value is :float_bits(_)
    :string => value is :string(_) | :null_string
    :pointer => value is :pointer(_)
  }
}

pub spec fn meets(value: Value, need: Need) -> Bool {
  has_type(value, need)
    and if need is :integer(low, high) { low <= number(value) <= high } else { true }
}

pub spec fn number(value: Value) -> Int {
  match value {
    :signed(n) => n
    :unsigned(n) | :pointer(n) => Int(n)
    else => 0
  }
}

pub spec fn agree(values: [Value], needs: [Need]) -> Bool {
  values.size == needs.size and first_meet(values, needs, needs.size)
}

pub spec fn first_meet(values: [Value], needs: [Need], count: Int) -> Bool {
  count <= values.size
    and count <= needs.size
    and every i in 0..count { meets(values[i], needs[i]) }
}

// A wrong count comes first, and then the first argument that's wrong.
pub spec fn is_reason(mismatch: Mismatch, values: [Value], needs: [Need]) -> Bool {
  match mismatch {
    :too_few_arguments => values.size < needs.size
    :too_many_arguments => values.size > needs.size
    :wrong_type(i) => is_first_wrong(i, values, needs) and not has_type(values[i], needs[i])
    :out_of_range(i) => is_first_wrong(i, values, needs) and has_type(values[i], needs[i])
  }
}

pub spec fn is_first_wrong(i: Int, values: [Value], needs: [Need]) -> Bool {
  0 <= i < values.size
    and values.size == needs.size
    and first_meet(values, needs, i)
    and not meets(values[i], needs[i])
}

// The plain text, with each conversion's field in its place. It's meant for values that agree.
pub spec fn sentence_of(pieces: [Piece], values: [Value]) -> List<u8> {
  piece = pieces.first() else return []
  conversion = piece.conversion else return piece.text + sentence_of(pieces[1..], values)
  stars = Int(conversion.has_star_width) + Int(conversion.has_star_precision)
  if values.size <= stars { return [] }
  piece.text
    + field_of(conversion.letter, conversion.bits, values[stars], starred(conversion, values))
    + sentence_of(pieces[1..], values[stars + 1..])
}

// A conversion's style, once its stars have taken the first values.
pub spec fn starred(conversion: Conversion, values: [Value]) -> Style {
  require values.size >= Int(conversion.has_star_width) + Int(conversion.has_star_precision)

  style = if conversion.has_star_width {
    with_width(conversion.style, number(values[0]))
  } else {
    conversion.style
  }

  if not conversion.has_star_precision { return style }
  with_precision(style, number(values[Int(conversion.has_star_width)]))
}

// As in C, a negative width aligns to the left, and a negative precision is as good as none.
pub spec fn with_width(style: Style, n: Int) -> Style {
  if not -65_535 <= n <= 65_535 { return style }
  Style {
    ..style,
    width: u16(max(n, -n)),
    padding: if n < 0 { :spaces_after } else { style.padding },
  }
}

pub spec fn with_precision(style: Style, n: Int) -> Style {
  if 0 <= n <= 0x7fff_ffff { Style { ..style, precision: i32(n) } } else { style }
}

// A negative number stands for its two's complement.
pub spec fn as_unsigned(n: Int, size: formats.Bits) -> Int {
  if n < 0 { n + (1 << size) } else { n }
}

pub spec fn field_of(letter: u8, size: formats.Bits, value: Value, style: Style) -> List<u8> {
  opaque

  bits: u64 = if value is :float_bits(all) { all } else { 0 }
  match letter {
    'd' | 'i' | 'u' => fields.decimal(number(value), style)
    'o' => fields.octal(as_unsigned(number(value), size), style)
    'x' | 'X' => fields.hex(as_unsigned(number(value), size), style)
    'c' => fields.char(number(value), style)
    'p' => fields.pointer(number(value), style)
    's' => if value is :string(kept) {
      fields.string(kept.bytes, kept.cut, style)
    } else {
      fields.null_string(style)
    }
    'f' | 'F' => floats.shown(bits, :fixed, style)
    'e' | 'E' => floats.shown(bits, :exponent, style)
    'g' | 'G' => floats.shown(bits, :general, style)
    else => floats.shown(bits, :hex, style)
  }
}
