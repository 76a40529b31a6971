// Laws that involve several calls, and harms that rules/ mustn't allow.

part proved_limits, proved_traces

import ./deferlog { Format }
import ./field { Style }
import ./record { Arg, Value }
import ./rendered { Rendered }
import ./rules/calls
import ./rules/fields
import ./rules/formats { Piece, pieces_of }
import ./rules/lines
import ./rules/numerals { numeral }
import ./rules/records
import ./rules/sentences { needs_of, sentence_of }

// Whatever is packed comes back with its format's number, and with each number unchanged. A string
// comes back as its start and a count of the rest, and whole if the record wasn't too big. The
// cap is then the largest there is, 4 GiB less a byte.
pub fn comes_back(take buffer: List<u8>, format_number: u32, args: [Arg]) -> ProofOnly<Bool> {
  claim result

  size = deferlog.pack(edit buffer, format_number, args) catch _ {
    return proof_only(buffer.size < 8 + 9 * args.size)
  }

  unpacked = record.unpack(buffer[..size]) else return proof_only(false)
  spec cap = buffer.load_le32(4)
  spec fits = 8 + 9 * args.size + args.sum(arg => arg.string_size()) <= buffer.size
  proof_only(
    unpacked.format_number == format_number
      and record.are_kept(unpacked.values, args, cap)
      and (not fits or cap == 0xffff_ffff)
  )
}

// Each of the macro's exports claims `is_packed`. So whatever it packs comes back in the same way.
pub proof fn short_call_comes_back(
  before: [u8],
  after: [u8],
  size: Int,
  call: u64,
  numbers: [u64],
  strings: [[u8]],
) {
  require numbers.size <= 8, strings.size <= 3, 0 < size <= after.size
  require calls.is_packed(before, after, size, call, numbers, strings)

  spec args = calls.args_from(call, numbers, strings, 0, 0)
  claim record.unpack(after[..size]) is some(unpacked)
    and unpacked.format_number == u32.wrap(call)
    and record.are_kept(unpacked.values, args, after.load_le32(4))
  claim if 8 + 9 * args.size + args.sum(arg => arg.string_size()) <= before.size {
    after.load_le32(4) == 0xffff_ffff
  }

  unfold calls.is_packed(before, after, size, call, numbers, strings)
  prove record.is_record_of(after[..size], u32.wrap(call), args)
  prove record.kept_size(args, after.load_le32(4) + 1) <= args.sum(arg => arg.string_size())
}

// Those exports also leave just the bytes that `pack` does, and fail when it does. `after` and
// `size` are what an export left of `buffer`, and what it returned.
pub fn short_call_is_pack(
  take buffer: List<u8>,
  after: [u8],
  size: Size,
  call: u64,
  numbers: [u64],
  strings: [[u8]],
  args: [Arg],
) -> Bool {
  proved require numbers.size <= 8, strings.size <= 3, calls.suits(call, numbers.size, strings)
  proved require args == calls.args_from(call, numbers, strings, 0, 0)
  proved require calls.is_packed(buffer, after, size, call, numbers, strings)

  claim result

  proof record.sizes_of_args(call, numbers, strings, 0, 0, 0)
  end = deferlog.pack(edit buffer, u32.wrap(call), args) catch _ {
    return size == 0 and after == buffer
  }

  proof record.only_one_record(
    after[..size],
    buffer[..end],
    u32.wrap(call),
    args,
    buffer.size - 8 - 9 * args.size,
  )
  size == end and after == buffer
}

// Memory that was never written is no event, whatever its size and its format. Each way to render
// claims `is_line`, so this covers them all.
pub proof fn zeros_are_damaged(line: Rendered, packed: [u8], format: Format) {
  require every byte in packed { byte == 0 }
  require lines.is_line(line.outcome, line.text, line.format_number, line.values, packed, format)

  claim line.outcome is :damaged, line.format_number is none, line.values.size == 0
}

// With no flags, a 64-bit integer's sentence is what Stet's own library prints for it.
pub proof fn integers_print_exactly(packed: [u8], value: Value) {
  require records.values_of(packed) is some(values) and values == [value]

  claim if value is :signed(n) {
    deferlog.render_by(packed, Format { text: "%lld".bytes, names: [] }).text == "{n}".bytes
  }

  claim if value is :unsigned(n) {
    deferlog.render_by(packed, Format { text: "%llu".bytes, names: [] }).text == "{n}".bytes
  }

  plain_decimal(sentences.number(value))
  if value is :signed(_) { one_conversion(packed, value, "%lld".bytes, 'd') }
  if value is :unsigned(_) { one_conversion(packed, value, "%llu".bytes, 'u') }
}

proof fn one_conversion(packed: [u8], value: Value, text: [u8], letter: u8) {
  require records.values_of(packed) is some(values) and values == [value]
  require text == ['%', 'l', 'l', letter],
    (letter == 'd' and value is :signed(_)) or (letter == 'u' and value is :unsigned(_))

  spec format = Format { text, names: [] }
  spec line = deferlog.render_by(packed, format)
  claim line.text == fields.decimal(sentences.number(value), Style {})

  spec found = formats.Conversion {
    style: Style {},
    has_star_width: false,
    has_star_precision: false,
    bits: 64,
    letter,
    end: 4,
  }

  prove text.skip(1, formats.flag_bytes) == 1,
    text.skip(1, formats.digit_bytes) == 1,
    text.skip(1, formats.modifier_bytes) == 3
  prove text[1..3] == "ll".bytes
  prove formats.conversion_at(text, 1) == found by { unfold formats.conversion_at(text, 1) }
  spec pieces = [Piece { text: [], conversion: found }, Piece { text: [], conversion: none }]
  prove pieces_of(text, 0) == pieces by { unfold pieces_of(text, 0) 2 }
  prove needs_of(pieces) == [sentences.letter_need(letter, 64)] by { unfold needs_of(pieces) 3 }
  prove sentences.agree([value], needs_of(pieces))
  prove line.text == sentence_of(pieces, [value]) by {
    unfold lines.is_line(line.outcome, line.text, line.format_number, line.values, packed, format)
  }

  unfold sentence_of(pieces, [value]) 3
  unfold sentences.field_of(letter, 64, value, Style {})
}

proof fn plain_decimal(n: Int) {
  claim fields.decimal(n, Style {}) == signed_decimal(n)

  if n != 0 { same_numeral(max(n, -n)) }
}

proof fn same_numeral(n: Int) {
  require n > 0
  decreases n

  claim numeral(n, 10, false) == decimal(n)

  if n >= 10 { same_numeral(n / 10) }
}

// `o`, `x` and `X` take just the integers that come back from a C type of their size, signed or
// not, so no bit is ever missing. In any style, they show what the unsigned type holds.
pub proof fn no_bit_is_missing(found: formats.Conversion, value: Value) {
  require found.letter is 'o' | 'x' | 'X', not found.has_star_width, not found.has_star_precision
  require value is :signed(_) | :unsigned(_)

  spec n = sentences.number(value)
  spec held = as_c_types(n, found.bits)
  spec is_taken = sentences.meets(value, sentences.letter_need(found.letter, found.bits))
  claim is_taken == (n == held.unsigned or n == held.signed)
  claim if is_taken {
    sentence_of([Piece { text: [], conversion: found }], [value])
      == if found.letter == 'o' {
        fields.octal(held.unsigned, found.style)
      } else {
        fields.hex(held.unsigned, found.style)
      }
  }
}

spec data Held { unsigned: Int, signed: Int }

// What a cast to each type of that size gives. It's by Stet's own conversions, as a check on
// rules/.
spec fn as_c_types(n: Int, bits: formats.Bits) -> Held {
  match bits {
    8 => Held { unsigned: Int(u8.wrap(n)), signed: Int(i8.wrap(n)) }
    16 => Held { unsigned: Int(u16.wrap(n)), signed: Int(i16.wrap(n)) }
    32 => Held { unsigned: Int(u32.wrap(n)), signed: Int(i32.wrap(n)) }
    else => Held { unsigned: Int(u64.wrap(n)), signed: Int.wrap(u64.wrap(n)) }
  }
}

// No width or precision, however it's given, can hide that a string was cut.
pub proof fn no_cut_is_hidden(packed: [u8], format: Format) {
  spec line = deferlog.render_by(packed, format)
  claim if line.outcome is :sentence {
    every each in line.values { has_mark(line.text, each.value) }
  }

  if line.outcome is :sentence and records.values_of(packed) is some(values) {
    prove every i in 0..values.size { has_mark(line.text, values[i]) } by {
      marked(pieces_of(format.text, 0), values, i)
    }
  }
}

pub spec fn has_mark(text: [u8], value: Value) -> Bool {
  :string(kept) = value else return true
  kept.cut == 0
    or text.contains(
      if kept.cut == 1 { "[...1 byte cut]".bytes } else { "[...{kept.cut} bytes cut]".bytes }
    )
}

proof fn marked(pieces: [Piece], values: [Value], i: Int) {
  require sentences.agree(values, needs_of(pieces)), 0 <= i < values.size
  decreases pieces.size

  claim has_mark(sentence_of(pieces, values), values[i])

  if pieces[0].conversion is some(found) {
    spec stars = Int(found.has_star_width) + Int(found.has_star_precision)
    if i > stars {
      marked(pieces[1..], values[stars + 1..], i - stars - 1)
    } else if values[i] is :string(kept) {
      marked_field(kept, found.bits, sentences.starred(found, values))
    }
  } else {
    marked(pieces[1..], values, i)
  }
}

proof fn marked_field(kept: record.KeptString, bits: formats.Bits, style: Style) {
  claim has_mark(sentences.field_of('s', bits, :string(kept), style), :string(kept))

  if kept.cut > 0 { same_numeral(kept.cut) }
}
