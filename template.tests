import sim
import ./plain/template as plain

fn steps(format: Str) -> List<(Text, Kind)> {
  parse(format).steps.map(step => (format.bytes[step.start..][..step.size].utf8_lossy(), step.kind))
}

test steps {
  ""               => [("", :end)]
  "at %d%% of %s." => [("at ", :decimal), ("%", :percent), (" of ", :string), (".", :end)]
  "[%*.*f]"        => [("[", :width), ("", :precision), ("", :fixed), ("]", :end)]
}

test "a conversion is found however far along it is" {
  text = "x".repeat(each(0..200))
  expect steps(text + "%lu" + text) == [(text, :long_decimal), (text, :end)]
  expect parse(text + "%") fails BadConversion { offset: text.size }
}

test "flags, widths and precisions" {
  (format, style): (Str, Style) = each(
    ("%0- +d", Style { padding: :spaces_after, sign: '+' }),
    ("%# #'G", Style { is_alternate: true, sign: ' ', is_upper: true }),
    ("%+u", Style {}),
    ("%0010.03s", Style { padding: :zeros, width: 10, precision: 3 }),
    ("%65535.2147483647s", Style { width: 65_535, precision: 0x7fff_ffff }),
    ("%.s", Style { precision: 0 }),
  )
  expect parse(format).steps[0].style == style
}

fn expect_same_verdict(format: [u8]) {
  count = parse(format).arg_count catch bad { -1 - bad.offset }
  expect count == (plain.parse(format).slots.size catch bad { -1 - bad.offset })
}

test "every byte after every length is taken or refused as the plain version does" {
  length = each("", "h", "hh", "hhh", "l", "ll", "lll", "hl", "lh", "j", "z", "t", "zz", "lt", "L")
  for byte in 0..256 { expect_same_verdict(concat(["%", length, [u8(byte)], "d"])) }
}

test "so is any string of a conversion's parts" (count: u8) {
  parts = [
    "%", "%", "%", "-", "0", "'", "*", ".", "7", "65535", "65536", "2147483647", "2147483648",
  ]
  letters = ["l", "d", "s", "f", " ", "$", "\0"]
  for _ in 0..20 {
    var format = ""
    for _ in 0..count % 12 {
      format.add(if Sim.below(3) == 0 { sim.one_of(letters) } else { sim.one_of(parts) })
    }

    expect_same_verdict(format)
  }
}
