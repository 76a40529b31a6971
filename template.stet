// Reads a printf-style format into a template, which has a step for each argument that it takes.

part proofs/template

import masks
import ./field { Style, max_width }
import ./rules/formats { is_at, pieces_of }
import ./tables { tabulate }

const max_c_int = 0x7fff_ffff

// The integers that a step takes, as how far they may be below zero and above it. For any other,
// printf would show a number that wasn't logged. An `any_` range has both types of its size. That's
// for hex and octal, which show a negative number's bits, and for C's char, which may be either.
pub table Range  | below: u64 | above: u64 {
  signed_char    | 1 << 7     | (1 << 7) - 1
  short          | 1 << 15    | (1 << 15) - 1
  int            | 1 << 31    | (1 << 31) - 1
  long           | 1 << 63    | (1 << 63) - 1
  unsigned_char  | 0          | 0xff
  unsigned_short | 0          | 0xffff
  unsigned_int   | 0          | 0xffff_ffff
  unsigned_long  | 0          | 0xffff_ffff_ffff_ffff
  any_char       | 1 << 7     | 0xff
  any_short      | 1 << 15    | 0xffff
  any_int        | 1 << 31    | 0xffff_ffff
  any_long       | 1 << 63    | 0xffff_ffff_ffff_ffff
  width          | max_width  | max_width
  precision      | 1 << 31    | max_width
}

// What a step does after its plain text. `width` and `precision` take the argument for a `*`,
// while `percent` and `end` take none. A `long_decimal` is written as a `decimal` is, but by its
// own copy of the code, whose branch on having over eight digits mostly goes the other way.
pub type Kind =
  | decimal
  | long_decimal
  | hex
  | octal
  | char
  | pointer
  | string
  | fixed
  | exponent
  | general
  | hex_float
  | width
  | precision
  | percent
  | end

// `start` and `size` say where its plain text is, and `range` only matters for an integer, such
// as a star's. The steps of one conversion have the same style, which its stars then change.
pub data Step {
  start: Size,
  size: Size,
  style: Style = Style {},
  kind: Kind,
  range: Range = :int,
  follows_star: Bool = false,
}

// `text` is the format and then `overhang` zeros, so that it can be read in blocks of that size.
pub type Template {
  pub readonly text: List<u8>,
  pub readonly steps: List<Step>,
  pub readonly arg_count: Size,
}
  claim every step in @steps { step.start + step.size + overhang <= @text.size }
  claim @arg_count == @steps.count(step => takes_arg(step.kind))
  claim every step in @steps { has_fit_range(step.kind, step.range) }
  claim every i, step in @steps { step.kind != :end or i == @steps.size - 1 }

pub spec fn Template.is_for(self, format: [u8]) -> Bool {
  format.is_prefix_of(@text) and @steps == steps_from(format, 0)
}

// Hex and octal use the top of their range as a mask, and a star's number has to fit in a Style.
pub spec fn has_fit_range(kind: Kind, range: Range) -> Bool {
  match kind {
    :hex | :octal => range is :any_char | :any_short | :any_int | :any_long
    :width => range is :width
    :precision => range is :precision | :int
    else => true
  }
}

pub spec fn takes_arg(kind: Kind) -> Bool { kind is not :percent | :end }

pub fn Template.shrink_to_fit(edit self) {
  claim self == old self

  @steps.shrink_to_fit()
}

pub const overhang = 64

// `offset` is where the `%` is.
pub data BadConversion { offset: Size }

pub fn parse(format: [u8]) -> Template fails BadConversion {
  claim succeeds == (pieces_of(format, 0) succeeds)
  claim if fails bad {
    pieces_of(format, 0) fails found and found.offset == bad.offset
  }

  claim if succeeds { result.is_for(format) }

  var text = List<u8>(), steps = List<Step>(), arg_count: Size = 0, start: Size = 0
  text.reserve_exact(format.size + overhang)
  text.extend(format)
  text.extend([u8(0); overhang])
  steps.reserve_exact(8)
  prove is_padded(text, format)
  loop {
    invariant start <= format.size, arg_count <= start
    invariant arg_count == steps.count(step => takes_arg(step.kind))
    invariant every step in steps { step.start + step.size <= format.size and step.kind != :end }
    invariant every step in steps { has_fit_range(step.kind, step.range) }
    invariant steps + steps_from(format, start) == steps_from(format, 0)
    invariant if pieces_of(format, start) succeeds { pieces_of(format, 0) succeeds }
    invariant if pieces_of(format, start) fails bad {
      pieces_of(format, 0) fails found and found == bad
    }

    decreases format.size - start

    percent = next_percent(text, start)
    prove min(percent, format.size) == start + format[start..].find_or_end('%')
    if percent >= format.size {
      steps.push(Step { start, size: format.size - start, kind: :end })
      return Template { text, steps, arg_count }
    }

    var scanner = Scanner { text, at: percent + 1 }
    if scanner.skip('%') {
      steps.push(Step { start, size: percent + 1 - start, kind: :percent })
    } else {
      proof overhang_is_ignored(text, format, percent + 1)
      found = scanner.read_conversion() else fail BadConversion { offset: percent }
      prove has_fit_range(found.kind, found.range)
      spec earlier = steps
      var step = Step {
        start,
        size: percent - start,
        style: found.style,
        kind: :width,
        range: :width,
      }

      if found.has_star_width {
        steps.push(step)
        (step.size, step.follows_star, arg_count) = (0, true, arg_count + 1)
      }

      if found.has_star_precision {
        // A string's precision adds nothing to its field, so it may be any int.
        range: Range = if found.kind == :string { :int } else { :precision }
        steps.push(Step { ..step, kind: :precision, range })
        (step.size, step.follows_star, arg_count) = (0, true, arg_count + 1)
      }

      steps.push(Step { ..step, kind: found.kind, range: found.range })
      arg_count += 1
      prove steps == earlier + steps_of(start, percent - start, found) by {
        unfold steps_of(start, percent - start, found)
        cases found.has_star_width, found.has_star_precision
      }
    }

    start = scanner.at
  }
}

// If there isn't one, it returns an offset in the overhang or past it.
inline fn next_percent(text: [u8], from: Size) -> Size {
  claim from <= result
  claim every i in from..min(result, text.size) { text[i] != '%' }
  claim result + overhang > text.size or text[result] == '%'

  var at = from
  while at + overhang <= text.size {
    block = text[at..at + overhang]
    found = masks.bitmask_x64(lane => block[lane] == '%')
    if found != 0 { return at + found.trailing_zeros() }
    at += overhang
  }

  at
}

pub type FieldKind = Kind where it is not :percent | :end

pub data Conversion {
  kind: FieldKind,
  range: Range,
  style: Style,
  has_star_width: Bool,
  has_star_precision: Bool,
}

// No conversion has a zero byte, so the overhang stops a scanner before it reaches the end.
type Scanner { text: [u8], at: Size }

inline fn Scanner.peek(self) -> u8 { @text[@at] }

inline fn Scanner.skip(edit self, byte: u8) -> Bool {
  is_next = @peek() == byte
  @at += Int(is_next)
  is_next
}

// These never show a sign.
const unsigned_letters = ascii_set("ouxX")

// Reads what follows a `%`.
inline fn Scanner.read_conversion(edit self) -> Conversion? {
  proved require @at < @text.size, @text[@text.size - 1] == 0

  spec expected = formats.conversion_at(old @text, old @at)
  claim @text == old @text
  claim if expected is some(found) {
    result == conversion_for(found) and @at == found.end
  } else {
    result is none
  }

  var style = @read_flags()
  spec width = formats.amount_at(@text, @at)
  has_star_width = @skip('*')
  if not has_star_width { style.width = try u16.of(try @read_number()) }
  prove width.end == @at, width.number == style.width, width.is_star == has_star_width

  spec precision = formats.precision_at(@text, @at)
  var has_star_precision = false
  if @skip('.') {
    has_star_precision = @skip('*')
    if not has_star_precision { style.precision = i32(try @read_number()) }
  }

  prove precision.end == @at,
    precision.number == style.precision,
    precision.is_star == has_star_precision
  (kind, range) = try @read_meaning()
  letter = @peek()
  if (kind != :string) & (style.precision > max_width) { return none }

  @at += 1
  style.is_upper = letter < 'a'
  style.sign = if unsigned_letters.has(letter) { 0 } else { style.sign }
  Conversion { kind, range, style, has_star_width, has_star_precision }
}

// Reads any length modifier, and stops at the letter.
inline fn Scanner.read_meaning(edit self) -> (FieldKind, Range)? {
  proved require @at < @text.size, @text[@text.size - 1] == 0

  spec end = (old @text).skip(old @at, formats.modifier_bytes)
  claim @text == old @text, end < @text.size
  claim result == meaning_for(@text[old @at..end], @text[end])
  claim if result is not none { @at == end }

  spec start = @at
  length = @read_length()
  letter = @peek()
  proof longest_modifier(@text, start, @at, length)
  proof meanings_are_right(letter, length)
  meanings[Int(letter) * length_count + Int(length)]
}

// The flag ' asks for the locale's grouping of digits, and the C locale has none.
const flag_bytes = ascii_set("-+ #0'")

inline fn Scanner.read_flags(edit self) -> Style {
  proved require @at < @text.size, @text[@text.size - 1] == 0

  claim @text == old @text, @at == @text.skip(old @at, formats.flag_bytes), @at < @text.size
  claim result == formats.style_of(@text[old @at..@at], 0, -1, 'd')

  spec start = @at

  // Each flag is from ' ' to '0', and gets a bit by its distance from the first.
  var flags: u32 = 0
  while flag_bytes.has(@peek()) {
    proof one_more_flag(flags, @text[start..@at], @peek())
    flags |= flag_bit(@peek())
    @at += 1
  }

  space: u8 = if has(flags, ' ') { ' ' } else { 0 }
  unaligned: field.Padding = if has(flags, '0') { :zeros } else { :spaces_before }
  Style {
    sign: if has(flags, '+') { '+' } else { space },
    padding: if has(flags, '-') { :spaces_after } else { unaligned },
    is_alternate: has(flags, '#'),
  }
}

inline fn flag_bit(flag: u8) -> u32 { u32(1) << Int(flag % ' ') }
inline fn has(flags: u32, flag: u8) -> Bool { (flags & flag_bit(flag)) != 0 }

// As in C, no digits means 0. It returns none for a number that's too large for C's int.
inline fn Scanner.read_number(edit self) -> Int? {
  proved require @at < @text.size, @text[@text.size - 1] == 0

  spec end = (old @text).skip(old @at, formats.digit_bytes)
  spec number = value_of_digits((old @text)[old @at..end], 10)
  claim @text == old @text, end < @text.size
  claim if number <= 0x7fff_ffff {
    result is some(n) and n == number and @at == end
  } else {
    result is none
  }

  spec start = @at
  var n = 0
  while @peek().is_digit() {
    invariant start <= @at <= end, end < @text.size
    invariant 0 <= n <= max_c_int, n == value_of_digits(@text[start..@at], 10)

    n = 10 * n + Int(@peek() - '0')
    proof valued_on(@text[start..end], 10, @at + 1 - start)
    if n > max_c_int { return none }
    @at += 1
  }

  n
}

// A length modifier. `long_long` stands for ll, j, z and t, which a float doesn't take.
type Length = char | short | int | long | long_long

const length_count = 5

inline fn Scanner.read_length(edit self) -> Length {
  proved require @at < @text.size, @text[@text.size - 1] == 0

  claim @text == old @text, old @at <= @at < @text.size
  claim is_longest_modifier(result, @text[old @at..@at], @text[@at])

  if @skip('l') {
    return if @skip('l') { :long_long } else { :long }
  }

  if @skip('h') {
    return if @skip('h') { :char } else { :short }
  }

  if @skip('j') or @skip('z') or @skip('t') { :long_long } else { :int }
}

// This is `meaning`, worked out for each letter and length.
const meanings: [(FieldKind, Range)?; 256 * length_count] = tabulate(meaning(0, :int), index => {
  meaning(u8(index / length_count), Length.all[index % length_count])
})

table meaning(letter: u8, length: Length) -> (FieldKind, Range)? {
  'd' or 'i' | :long or :long_long => (:long_decimal, :long)
  'd' or 'i' | _                   => (:decimal, signed_range(length))
  'u'        | :long or :long_long => (:long_decimal, :unsigned_long)
  'u'        | _                   => (:decimal, unsigned_range(length))
  'x' or 'X' | _                   => (:hex, any_range(length))
  'o'        | _                   => (:octal, any_range(length))
  'c'        | :int                => (:char, :any_char)
  'p'        | :int                => (:pointer, :int)
  's'        | :int                => (:string, :int)
  'f' or 'F' | :int or :long       => (:fixed, :int)
  'e' or 'E' | :int or :long       => (:exponent, :int)
  'g' or 'G' | :int or :long       => (:general, :int)
  'a' or 'A' | :int or :long       => (:hex_float, :int)
  _          | _                   => none
}

table signed_range(length: Length) -> Range {
  :char               => :signed_char
  :short              => :short
  :int                => :int
  :long or :long_long => :long
}

table unsigned_range(length: Length) -> Range {
  :char               => :unsigned_char
  :short              => :unsigned_short
  :int                => :unsigned_int
  :long or :long_long => :unsigned_long
}

table any_range(length: Length) -> Range {
  :char               => :any_char
  :short              => :any_short
  :int                => :any_int
  :long or :long_long => :any_long
}
