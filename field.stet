// Writes one value as printf would, with its flags, its width and its precision.
//
// A sentence is written into a list that's used as scratch space: each function takes the offset to
// write at, returns the offset that it reached, and grows the list if it has to. Whatever is past
// that offset is rubbish. So short runs can be written at a fixed size, with no branch on their
// own.

part proofs/field

import ./digits
import ./record
import ./rules/fields
import ./rules/numerals { numeral }

// The largest width, and the largest precision of a number. Without a limit, one stray `*` argument
// could ask the reader for gigabytes of padding.
export const max_width = 65_535

// A string's precision only takes bytes away, so it may be as large as C's int.
pub type Precision = i32 where it >= no_precision

pub const no_precision = -1

pub type Padding = spaces_before | zeros | spaces_after

// The flags, the width and the precision of a conversion, and the case of its letter. `sign` is
// what goes before a number that isn't negative, or 0 for nothing.
pub data Style {
  precision: Precision = no_precision,
  width: u16 = 0,
  sign: u8 = 0,
  padding: Padding = :spaces_before,
  is_alternate: Bool = false,
  is_upper: Bool = false,
}

// What comes before a field's body. `sign` and `prefix` are their bytes, or 0 for nothing. Padding
// with zeros adds to `zeros`, if the field takes it.
pub data Lead { sign: u8 = 0, prefix: u16 = 0, zeros: u32 = 0, takes_zeros: Bool = false }

// How much may be written past the end of a field.
pub const slack = 32

pub inline fn make_room(edit out: List<u8>, size: Int) {
  claim out.size >= size, (old out).is_prefix_of(out)

  if out.size < size { grow(edit out, size) }
}

fn grow(edit out: List<u8>, size: Int) {
  claim out.size >= size, (old out).is_prefix_of(out)

  out.grow_to(size, 0)
  out.grow_by(128, 0)
}

// Writes a padded field, whose body is the first `size` bytes that `put_body` writes.
pub inline fn put(
  edit out: List<u8>,
  at: Size,
  style: Style,
  lead: Lead,
  size: Size,
  put_body: fn(edit [u8]),
) -> Size {
  proved require at <= out.size

  spec before = out
  (body_at, after) = open(edit out, at, style, lead, size)
  spec opened = out[..body_at]
  put_body(edit out[body_at..])
  spec body = out[body_at..body_at + size]
  prove out[..body_at + size] == opened + body
  put_run(edit out, body_at + size, after, ' ')
  proof field_in_parts(lead, body, style)
  prove appends(before, at, lead.field(body, style), out, body_at + size + after)
  body_at + size + after
}

// Makes room for a field, and writes what comes before its body. It returns where the body goes,
// and how many spaces have to follow it.
inline fn open(edit out: List<u8>, at: Size, style: Style, lead: Lead, size: Size) -> (Size, Size) {
  proved require at <= out.size

  claim appends(old out, at, lead.opening(size, style), out, result.0)
  claim result.1 == lead.closing(size, style), result.0 + size + result.1 + slack <= out.size

  sign_size = Int(lead.sign != 0)
  lead_size = sign_size + 2 * Int(lead.prefix != 0)
  unpadded = lead_size + Int(lead.zeros) + size
  padding = max(Int(style.width) - unpadded, 0)
  after = if style.padding == :spaces_after { padding } else { 0 }
  zeros = if (style.padding == :zeros) & lead.takes_zeros { padding - after } else { 0 }
  before = padding - after - zeros

  make_room(edit out, at + unpadded + padding + slack)
  put_run(edit out, at, before, ' ')
  put_lead(edit out, at + before, lead)
  put_run(edit out, at + before + lead_size, zeros + Int(lead.zeros), '0')
  (at + before + lead_size + zeros + Int(lead.zeros), after)
}

inline fn put_lead(edit out: [u8], at: Size, lead: Lead) {
  require at + 3 <= out.size

  claim out[..at + lead.bytes().size] == (old out)[..at] + lead.bytes()

  out[at] = lead.sign
  out.store_le16(at + Int(lead.sign != 0), lead.prefix)
}

inline fn put_run(edit out: [u8], at: Size, count: Size, byte: u8) {
  require at + count + slack <= out.size

  claim out[..at + count] == (old out)[..at] + repeated_byte(byte, count)

  out[at..at + slack].copy_from([byte; slack])
  if count > slack { out[at..at + count].fill(byte) }
}

// ---- Integers ----

pub inline fn sign_of(is_negative: Bool, style: Style) -> u8 {
  if is_negative { '-' } else { style.sign }
}

// An integer's precision is its least number of digits, and it turns off padding with zeros.
inline fn integer_lead(count: digits.Count, style: Style) -> Lead {
  least = Int(style.precision).abs()  // With no precision, it's 1.
  Lead { zeros: u32(max(least - count, 0)), takes_zeros: style.precision == no_precision }
}

pub inline fn hex_prefix(is_upper: Bool) -> u16 {
  claim result != 0, [u8.wrap(result), u8(result >> 8)] == fields.hex_prefix(is_upper)

  u16('0') | (u16(if is_upper { u8('X') } else { u8('x') }) << 8)
}

pub inline fn decimal(edit out: List<u8>, at: Size, sign: u8, n: u64, style: Style) -> Size {
  proved require at <= out.size

  claim appends(
    old out,
    at,
    fields.integer(Lead { sign }.bytes(), numeral(n, 10, false), 0, style),
    out,
    result,
  )

  count = digits.decimal_count(n)
  lead = Lead { ..integer_lead(count, style), sign }
  put(edit out, at, style, lead, count, (edit body) => digits.put_decimal(edit body, n, count))
}

pub inline fn hex(edit out: List<u8>, at: Size, n: u64, style: Style) -> Size {
  proved require at <= out.size

  claim appends(old out, at, fields.hex(n, style), out, result)

  prefix = if style.is_alternate & (n != 0) { hex_prefix(style.is_upper) } else { 0 }
  hex_after(edit out, at, 0, prefix, n, style)
}

inline fn hex_after(
  edit out: List<u8>,
  at: Size,
  sign: u8,
  prefix: u16,
  n: u64,
  style: Style,
) -> Size {
  proved require at <= out.size

  claim appends(
    old out,
    at,
    fields.integer(Lead { sign, prefix }.bytes(), numeral(n, 16, style.is_upper), 0, style),
    out,
    result,
  )

  count = digits.hex_count(n)
  lead = Lead { ..integer_lead(count, style), sign, prefix }
  put(edit out, at, style, lead, count, (edit body) => {
    digits.put_hex(edit body, n, count, style.is_upper)
  })
}

pub fn octal(edit out: List<u8>, at: Size, n: u64, style: Style) -> Size {
  proved require at <= out.size

  claim appends(old out, at, fields.octal(n, style), out, result)

  count = digits.octal_count(n)
  var lead = integer_lead(count, style)
  if style.is_alternate { lead.zeros = max(lead.zeros, 1) }
  put(edit out, at, style, lead, count, (edit body) => digits.put_octal(edit body, n, count))
}

// C leaves the look of a pointer open, and this is glibc's.
pub inline fn pointer(edit out: List<u8>, at: Size, address: u64, style: Style) -> Size {
  proved require at <= out.size

  claim appends(old out, at, fields.pointer(address, style), out, result)

  if address == 0 { return text(edit out, at, Lead {}, "(nil)", style) }
  hex_after(edit out, at, style.sign, hex_prefix(false), address, style)
}

// ---- Strings ----

// Writes a field whose body is ready.
pub fn text(edit out: List<u8>, at: Size, lead: Lead, bytes: [u8], style: Style) -> Size {
  proved require at <= out.size

  claim appends(old out, at, lead.field(bytes, style), out, result)

  put(edit out, at, style, lead, bytes.size, (edit body) => body[..bytes.size].copy_from(bytes))
}

// `kept` is a string that has lost its last `cut` bytes. The mark of that is added after the
// precision has been applied, so that no precision can hide it.
pub inline fn string(edit out: List<u8>, at: Size, kept: [u8], cut: u64, style: Style) -> Size {
  proved require at <= out.size, kept.size <= 0xffff_ffff

  claim appends(old out, at, fields.string(kept, cut, style), out, result)

  // With no precision, the limit is 4 GiB less a byte, which is the most that a record keeps.
  shown = kept[..min(kept.size, Int(u32.wrap(style.precision)))]
  if cut > 0 { return cut_string(edit out, at, shown, cut, style) }
  put(edit out, at, style, Lead {}, shown.size, (edit body) => {
    record.copy_string(edit body[..shown.size], shown)
  })
}

fn cut_string(edit out: List<u8>, at: Size, shown: [u8], cut: u64, style: Style) -> Size {
  proved require at <= out.size, cut > 0

  claim appends(
    old out,
    at,
    fields.padded([], shown + fields.cut_mark(cut), false, style),
    out,
    result,
  )

  count = digits.decimal_count(cut)
  ending = if cut == 1 { " byte cut]" } else { " bytes cut]" }
  put(edit out, at, style, Lead {}, shown.size + 4 + count + ending.size, (edit body) => {
    record.copy_string(edit body[..shown.size], shown)
    edit mark = body[shown.size..]
    mark[..4].copy_from("[...")
    digits.put_decimal(edit mark[4..], cut, count)
    mark[4 + count..][..ending.size].copy_from(ending)
  })
}

// This is glibc's too, which prints nothing in place of a part of the word.
pub fn null_string(edit out: List<u8>, at: Size, style: Style) -> Size {
  proved require at <= out.size

  claim appends(old out, at, fields.null_string(style), out, result)

  word = "(null)"
  text(edit out, at, Lead {}, if 0 <= style.precision < word.size { "" } else { word }, style)
}
