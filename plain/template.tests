fn roles(format: Str) -> List<Role> { parse(format).slots.map(slot => slot.role) }

test "plain text goes with the argument that follows it" {
  parsed = parse("at %d%% of %s.")
  expect parsed.slots.map(slot => slot.before.utf8_lossy()) == ["at ", "% of "]
  expect parsed.after == "."
  expect parse("100%%") == Template { slots: [], after: "100%".bytes }
}

test "letters and length modifiers" {
  (format, kind): (Str, Kind) = each(
    ("%i", :signed(:int)),
    ("%hhd", :signed(:char)),
    ("%jd", :signed(:long)),
    ("%td", :signed(:long)),
    ("%ho", :unsigned(:short, :octal)),
    ("%zu", :unsigned(:long, :decimal)),
    ("%lx", :unsigned(:long, :hex)),
    ("%llX", :unsigned(:long, :upper_hex)),
    ("%lf", :float('f')),
    ("%G", :float('G')),
    ("%c", :char),
    ("%s", :string),
    ("%p", :pointer),
  )
  expect roles(format) == [:field(kind, Style {})]
}

test "flags, widths and precisions" {
  (format, style): (Str, Style) = each(
    ("%-+s", Style { is_left_aligned: true, has_plus: true }),
    ("%# #'s", Style { is_alternate: true, has_space: true }),
    ("%0010.03s", Style { is_zero_padded: true, width: 10, precision: 3 }),
    ("%.2147483647s", Style { precision: 0x7fff_ffff }),
    ("%.s", Style { precision: 0 }),
    ("%65535.65535s", Style { width: 65_535, precision: 65_535 }),
  )
  expect roles(format) == [:field(:string, style)]
}

test "each star takes an argument, ahead of its field" {
  expect roles("%*.*s") == [:width, :precision(0x7fff_ffff), :field(:string, Style {})]
  expect roles("%5.*p") == [:precision(65_535), :field(:pointer, Style { width: 5 })]
}

test "what can't be rendered is refused, with its place" {
  bad = each(
    "%",
    "%5",
    "%.",
    "%ll",
    "%y",
    "%n",
    "%m",
    "%5%",
    "%ls",
    "%lc",
    "%hp",
    "%Lf",
    "%hf",
    "%llf",
    "%llld",
    "%1$d",
    "%*1$d",
    "%*5d",
    "%.-1d",
    "%5-d",
    "%65536d",
    "%.65536f",
    "%.2147483648s",
    "%99999999999999999999d",
  )
  expect parse("%d %% " + bad) fails BadConversion { offset: 6 }
}
