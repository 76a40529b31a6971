// Helps to compare a field with the plain version's.

import sim
import ./field { Style }
import ./plain/field as plain_field
import ./plain/template as plain_template

// Mostly small, since that's where the cases are, but at times past any fixed run of padding.
fn any_size() -> Int { Sim.below(sim.one_of([3, 12, 24, 100])) }

pub fn any_style() -> Style {
  Style {
    precision: if Sim.below(3) == 0 { field.no_precision } else { i32(any_size()) },
    width: u16(any_size()),
    sign: sim.one_of([u8(0), '+', ' ']),
    padding: sim.one_of(field.Padding.all),
    is_alternate: Sim.below(2) == 0,
    is_upper: Sim.below(2) == 0,
  }
}

pub fn plainly(style: Style) -> plain_template.Style {
  plain_template.Style {
    is_left_aligned: style.padding == :spaces_after,
    has_plus: style.sign == '+',
    has_space: style.sign == ' ',
    is_alternate: style.is_alternate,
    is_zero_padded: style.padding == :zeros,
    width: Int(style.width),
    precision: plain_template.Precision.of(Int(style.precision)),
  }
}

// Expects `put` to write the plain version's field, and to leave the text before it alone.
pub fn expect_field(plain: plain_field.Field, style: Style, put: fn(edit List<u8>, Size) -> Size) {
  var out = copy "at ".bytes, expected = copy "at ".bytes
  end = put(edit out, 3)
  plain_field.put(edit expected, plain, plainly(style))
  expect out[..end].utf8_lossy() == expected.utf8_lossy()
}
