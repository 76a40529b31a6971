// Reads a printf-style format into a template, which has a slot for each argument that it takes.

pub const max_width = 65_535

pub type Width = Int where 0 <= it <= max_width

// A string's precision only takes bytes away, so it may be as large as C's int.
pub type Precision = Int where 0 <= it <= max_c_int

const max_c_int = 0x7fff_ffff

// The C type that a length modifier names, on 64-bit Linux.
pub table Length | bits: Int {
  char           | 8
  short          | 16
  int            | 32
  long           | 64
}

pub table Base | radix: Radix | prefix: Str {
  octal        | 8            | ""
  decimal      | 10           | ""
  hex          | 16           | "0x"
  upper_hex    | 16           | "0X"
}

pub type Radix = u64 where it is 8 | 10 | 16
pub type FloatLetter = u8 where it is 'f' | 'F' | 'e' | 'E' | 'g' | 'G' | 'a' | 'A'

pub type Kind =
  | signed(Length)
  | unsigned(Length, Base)
  | float(FloatLetter)
  | char
  | string
  | pointer

// The flags, the width and the precision of a conversion.
pub data Style {
  is_left_aligned: Bool = false,
  has_plus: Bool = false,
  has_space: Bool = false,
  is_alternate: Bool = false,
  is_zero_padded: Bool = false,
  width: Width = 0,
  precision: Precision? = none,
}

// What an argument is for. A `*` gives the width or the precision of the next field, and a
// precision says how large it may be.
pub type Role = width | precision(Precision) | field(Kind, Style)

// `before` is the plain text that's printed ahead of the argument.
pub data Slot { before: List<u8>, role: Role }
pub data Template { slots: List<Slot>, after: List<u8> }

// `offset` is where the `%` is.
pub data BadConversion { offset: Size }

// The part of a format that hasn't been read yet.
type Scanner { rest: [u8] }

pub fn parse(format: [u8]) -> Template fails BadConversion {
  var slots = List<Slot>(), plain = List<u8>(), scanner = Scanner { rest: format }
  loop {
    (text, after_percent) = scanner.rest.cut('%')
    plain.extend(text)
    offset = format.size - scanner.rest.size + text.size
    scanner.rest = after_percent else return Template { slots, after: plain }
    if scanner.skip("%") {
      plain.push('%')
      continue
    }

    roles = scanner.read_conversion() else fail BadConversion { offset }
    for role in roles { slots.push(Slot { before: plain.take(), role }) }
  }
}

// Reads what follows a `%`, and returns the roles of the one to three arguments that it takes.
fn Scanner.read_conversion(edit self) -> List<Role>? {
  var roles = List<Role>(), style = @read_flags()
  if @skip("*") { roles.push(:width) } else { style.width = try Width.of(try @read_number()) }

  has_star = @skip(".*")
  if not has_star and @skip(".") { style.precision = try Precision.of(try @read_number()) }

  kind = try @read_kind()
  max_precision: Precision = if kind is :string { max_c_int } else { max_width }
  if style.precision is some(precision) and precision > max_precision { return none }
  if has_star { roles.push(:precision(max_precision)) }

  roles.push(:field(kind, style))
  roles
}

// The flag ' asks for the locale's grouping of digits, and the C locale has none.
const flag_bytes = ascii_set("-+ #0'")

fn Scanner.read_flags(edit self) -> Style {
  flags = @read_run(flag_bytes)
  Style {
    is_left_aligned: flags.has('-'),
    has_plus: flags.has('+'),
    has_space: flags.has(' '),
    is_alternate: flags.has('#'),
    is_zero_padded: flags.has('0'),
  }
}

const digit_bytes = ascii_set("0123456789")

// As in C, no digits means 0.
fn Scanner.read_number(edit self) -> Int? {
  digits = @read_run(digit_bytes)
  if digits.is_empty() { 0 } else { digits.parse_digits(10) }
}

const modifier_bytes = ascii_set("hljzt")

fn Scanner.read_kind(edit self) -> Kind? {
  modifier = @read_run(modifier_bytes)
  letter = try @rest.first()
  @rest = @rest[1..]
  match letter {
    'd' | 'i' => :signed(try length_of(modifier))
    'o' => :unsigned(try length_of(modifier), :octal)
    'u' => :unsigned(try length_of(modifier), :decimal)
    'x' => :unsigned(try length_of(modifier), :hex)
    'X' => :unsigned(try length_of(modifier), :upper_hex)
    'c' if modifier.is_empty() => :char
    's' if modifier.is_empty() => :string
    'p' if modifier.is_empty() => :pointer
    else => if modifier is "" | "l" { :float(try FloatLetter.of(letter)) } else { none }
  }
}

table length_of(modifier: [u8]) -> Length? {
  "hh"                             => :char
  "h"                              => :short
  ""                               => :int
  "l" or "ll" or "j" or "z" or "t" => :long
  else                             => none
}

fn Scanner.skip(edit self, prefix: [u8]) -> Bool {
  @rest = @rest.strip_prefix(prefix) else return false
  true
}

fn Scanner.read_run(edit self, set: AsciiSet) -> [u8] {
  run = @rest[..@rest.skip(0, set)]
  @rest = @rest[run.size..]
  run
}
