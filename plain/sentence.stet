// Checks a record's values against a template, and writes the sentence if they agree.

import ./field { Field }
import ../record { Value }
import ../rendered { Mismatch }
import ./template { Kind, Role, Slot, Style, Template, max_width }

pub fn write(form: Template, values: [Value]) -> List<u8> fails Mismatch {
  claim succeeds == all_agree(form.slots, values)
  claim if succeeds {
    every value in values {
      if value is :string(kept) and kept.cut > 0 { result.contains(field.cut_mark(kept.cut)) }
    }
  }

  if find_mismatch(form.slots, values) is some(mismatch) { fail mismatch }

  var out = List<u8>(), stars = Stars {}
  for index, slot in form.slots {
    invariant every value in values[..index] {
      if value is :string(kept) and kept.cut > 0 { out.contains(field.cut_mark(kept.cut)) }
    }

    out.extend(slot.before)
    value = values[index]
    match slot.role {
      :width => stars.width = Int(integer(value))
      :precision(_) => stars.precision = Int(integer(value))
      :field(kind, written) => {
        style = stars.applied_to(written)
        field.put(edit out, field_of(kind, value, style), style)
        stars = Stars {}
      }
    }
  }

  out.extend(form.after)
  out
}

fn find_mismatch(slots: [Slot], values: [Value]) -> Mismatch? {
  claim (result is none) == all_agree(slots, values)

  if values.size < slots.size { return :too_few_arguments }
  if values.size > slots.size { return :too_many_arguments }

  for index, slot in slots {
    value = values[index]
    if not has_type_for(slot.role, value) { return :wrong_type(index) }
    if range_of(slot.role) is some((low, high)) and not low <= integer(value) <= high {
      return :out_of_range(index)
    }
  }

  none
}

// Either sort of integer will do for any integer conversion, since C promotes a uint8_t to an int,
// and a literal is one too. It's the value that has to fit.
table has_type_for(role: Role, value: Value) -> Bool {
  :width or :precision(_) | :signed(_) or :unsigned(_) => true
  :field(:signed(_) | :unsigned(_, _) | :char, _) | :signed(_) or :unsigned(_) => true
  :field(:float(_), _)    | :float_bits(_)             => true
  :field(:string, _)      | :string(_) or :null_string => true
  :field(:pointer, _)     | :pointer(_)                => true
  _                       | _                          => false
}

// The integers that a role takes. For any other, printf would show a number that wasn't logged.
fn range_of(role: Role) -> (i128, i128)? {
  match role {
    :width => (-max_width, max_width)
    :precision(most) => (-(1 << 31), most)
    :field(:signed(length), _) => (-(1 << (length.bits - 1)), (1 << (length.bits - 1)) - 1)
    :field(:unsigned(length, :decimal), _) => (0, (1 << length.bits) - 1)
    :field(:unsigned(length, _), _) => (-(1 << (length.bits - 1)), (1 << length.bits) - 1)
    :field(:char, _) => (-128, 255)  // C's char may be signed or not.
    :field(:float(_) | :string | :pointer, _) => none
  }
}

fn integer(value: Value) -> i128 {
  match value {
    :signed(n) => i128(n)
    :unsigned(n) => i128(n)
    else => panic("its type was checked")
  }
}

// The arguments that were given for the stars of the next field.
type Stars { width: StarWidth? = none, precision: StarPrecision? = none }
type StarWidth = Int where -max_width <= it <= max_width
type StarPrecision = Int where it < 1 << 31

// As in C, a negative width aligns to the left, and a negative precision is as good as none.
fn Stars.applied_to(self, written: Style) -> Style {
  var style = written
  if @width is some(width) {
    style.width = width.abs()
    if width < 0 { style.is_left_aligned = true }
  }

  if @precision is some(precision) and precision >= 0 { style.precision = precision }
  style
}

fn field_of(kind: Kind, value: Value, style: Style) -> Field {
  proved require agrees(:field(kind, Style {}), value)

  // The number that's shown is the one that was logged, or in hex and octal, its two's complement.
  claim if kind is :signed(_) | :unsigned(_, _) {
    spec radix = if kind is :unsigned(_, base) { base.radix } else { 10 }
    spec n = if kind is :unsigned(length, base) and base != :decimal and logged(value) < 0 {
      logged(value) + (1 << length.bits)
    } else {
      logged(value)
    }

    field.spells(result.body, radix, max(n, -n)) and (result.sign == "-") == (n < 0)
  }

  match (kind, value) {
    (:signed(_), _) => field.signed(Int(integer(value)), style)
    (:unsigned(length, base), _) => {
      n = integer(value)
      field.unsigned(u64(if n < 0 { n + (i128(1) << length.bits) } else { n }), base, style)
    }
    (:char, _) => Field { body: [u8.wrap(integer(value))] }
    (:float(letter), :float_bits(bits)) => field.float(bits, letter, style)
    (:string, :string(kept)) => field.string(kept, style)
    (:string, :null_string) => field.null_string(style)
    (:pointer, :pointer(address)) => field.pointer(address, style)
    else => panic("its type was checked")
  }
}

// ---- The rest is only for the proofs. It shares nothing with the checks above. ----

pub spec fn all_agree(slots: [Slot], values: [Value]) -> Bool {
  slots.size == values.size and every i in 0..slots.size { agrees(slots[i].role, values[i]) }
}

spec fn agrees(role: Role, value: Value) -> Bool {
  match role {
    :width => is_between(value, -65_535, 65_535)
    :precision(most) => is_between(value, -0x8000_0000, most)
    :field(:signed(:char), _) => is_between(value, -0x80, 0x7f)
    :field(:signed(:short), _) => is_between(value, -0x8000, 0x7fff)
    :field(:signed(:int), _) => is_between(value, -0x8000_0000, 0x7fff_ffff)
    :field(:signed(:long), _) => is_between(value, -0x8000_0000_0000_0000, 0x7fff_ffff_ffff_ffff)
    :field(:unsigned(:char, :decimal), _) => is_between(value, 0, 0xff)
    :field(:unsigned(:short, :decimal), _) => is_between(value, 0, 0xffff)
    :field(:unsigned(:int, :decimal), _) => is_between(value, 0, 0xffff_ffff)
    :field(:unsigned(:long, :decimal), _) => is_between(value, 0, 0xffff_ffff_ffff_ffff)
    :field(:unsigned(:char, _), _) => is_between(value, -0x80, 0xff)
    :field(:unsigned(:short, _), _) => is_between(value, -0x8000, 0xffff)
    :field(:unsigned(:int, _), _) => is_between(value, -0x8000_0000, 0xffff_ffff)
    :field(:unsigned(:long, _), _) =>
      is_between(value, -0x8000_0000_0000_0000, 0xffff_ffff_ffff_ffff)
    :field(:char, _) => is_between(value, -0x80, 0xff)
    :field(:float(_), _) => value is :float_bits(_)
    :field(:string, _) => value is :string(_) | :null_string
    :field(:pointer, _) => value is :pointer(_)
  }
}

spec fn is_between(value: Value, low: Int, high: Int) -> Bool {
  value is :signed(_) | :unsigned(_) and low <= logged(value) <= high
}

spec fn logged(value: Value) -> Int {
  match value {
    :signed(n) => n
    :unsigned(n) => Int(n)
    else => 0
  }
}
