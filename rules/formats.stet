// How a format is read: its plain text, its conversions, and what each needs of an argument.

import ../field { Padding, Style }

// Some plain text, and then any conversion. A `%%` ends its piece, as the text `%`.
pub spec data Piece { text: List<u8>, conversion: Conversion? }

// `bits` is the size of the integer that the length modifier names, and `end` is the offset that
// follows the letter. What a `*` stands for isn't in `style`.
pub spec data Conversion {
  style: Style,
  has_star_width: Bool,
  has_star_precision: Bool,
  bits: Bits,
  letter: Letter,
  end: Int,
}

pub type Bits = Int where it is 8 | 16 | 32 | 64

pub type Letter = u8
  where it is 'd' | 'i' | 'o' | 'u' | 'x' | 'X' | 'c' | 's' | 'p' | 'f' | 'F' | 'e' | 'E' | 'g'
    | 'G' | 'a' | 'A'

// `offset` is where the `%` is.
pub spec data BadPercent { offset: Int }

pub spec fn pieces_of(format: [u8], from: Int) -> List<Piece> fails BadPercent {
  require 0 <= from <= format.size
  decreases format.size - from

  percent = from + format[from..].find_or_end('%')
  if percent == format.size { return [Piece { text: format[from..], conversion: none }] }
  if is_at(format, percent + 1, '%') {
    return [Piece { text: format[from..percent + 1], conversion: none }]
      + pieces_of(format, percent + 2)
  }

  conversion = conversion_at(format, percent + 1) else fail BadPercent { offset: percent }
  [Piece { text: format[from..percent], conversion }] + pieces_of(format, conversion.end)
}

// What follows a `%` is flags, a width, a point and a precision, a length modifier and a letter.
// All but the letter may be left out.
pub spec fn conversion_at(format: [u8], at: Int) -> Conversion? {
  opaque

  require 0 <= at <= format.size

  claim if result is some(conversion) { at < conversion.end <= format.size }
  claim if result is some(conversion) {
    conversion.letter == 's' or conversion.style.precision <= 65_535
  }

  flags = format[at..format.skip(at, flag_bytes)]
  width = amount_at(format, at + flags.size)
  precision = precision_at(format, width.end)
  modifier = format[precision.end..format.skip(precision.end, modifier_bytes)]
  end = precision.end + modifier.size + 1
  letter = try format.get(end - 1)
  bits = try bits_of(modifier, letter)
  if width.number > 65_535 or precision.number > largest_precision(letter) { return none }

  Conversion {
    style: style_of(flags, u16(width.number), i32(precision.number), letter),
    has_star_width: width.is_star,
    has_star_precision: precision.is_star,
    bits,
    letter,
    end,
  }
}

pub const flag_bytes = ascii_set("-+ #0'")
pub const digit_bytes = ascii_set("0123456789")
pub const modifier_bytes = ascii_set("hljzt")

pub spec fn is_at(format: [u8], at: Int, byte: u8) -> Bool {
  0 <= at < format.size and format[at] == byte
}

// A width or a precision. As in C, no digits means 0.
pub spec data Amount { is_star: Bool, number: Int, end: Int }

pub spec fn amount_at(format: [u8], at: Int) -> Amount {
  require 0 <= at <= format.size

  claim at <= result.end <= format.size, result.number >= 0

  if is_at(format, at, '*') { return Amount { is_star: true, number: 0, end: at + 1 } }
  end = format.skip(at, digit_bytes)
  Amount { is_star: false, number: value_of_digits(format[at..end], 10), end }
}

// Its number is -1 unless the format has a point, and no star after it.
pub spec fn precision_at(format: [u8], at: Int) -> Amount {
  require 0 <= at <= format.size

  claim at <= result.end <= format.size, result.number >= -1

  if not is_at(format, at, '.') { return Amount { is_star: false, number: -1, end: at } }
  amount = amount_at(format, at + 1)
  if amount.is_star { Amount { ..amount, number: -1 } } else { amount }
}

pub spec fn largest_precision(letter: u8) -> Int {
  if letter == 's' { 0x7fff_ffff } else { 65_535 }
}

// It's none unless the letter is a conversion's, and takes that modifier.
pub spec fn bits_of(modifier: [u8], letter: u8) -> Bits? {
  match letter {
    'd' | 'i' | 'o' | 'u' | 'x' | 'X' => match modifier {
      "hh" => 8
      "h" => 16
      "" => 32
      "l" | "ll" | "j" | "z" | "t" => 64
      else => none
    }
    'f' | 'F' | 'e' | 'E' | 'g' | 'G' | 'a' | 'A' if modifier is "" | "l" => 32
    'c' | 's' | 'p' if modifier is "" => 32
    else => none
  }
}

pub spec fn style_of(flags: [u8], width: u16, precision: field.Precision, letter: u8) -> Style {
  sign: u8 = if flags.has('+') { '+' } else if flags.has(' ') { ' ' } else { 0 }
  unaligned: Padding = if flags.has('0') { :zeros } else { :spaces_before }
  Style {
    precision,
    width,
    sign: if letter is 'o' | 'u' | 'x' | 'X' { 0 } else { sign },
    padding: if flags.has('-') { :spaces_after } else { unaligned },
    is_alternate: flags.has('#'),
    is_upper: letter is 'A'..='Z',
  }
}
