import sim
import ./helpers
import ./plain/limits as plain_limits
import ./plain/plain
import ./samples

fn expect_same(line: Line, expected: Rendered) {
  expect line.outcome == expected.outcome and line.format_number == expected.format_number
  expect line.text == expected.text and line.values == expected.values
  expect not line.is_shortened
}

fn expect_within(line: Line, whole: Rendered, formats: [Format], limit: Int) {
  expect line.outcome == whole.outcome and line.format_number == whole.format_number
  expect line.text == plain_limits.text_within(whole, formats, limit)
    and line.values == whole.values
  expect line.text.size <= limit and line.is_shortened == (whole.text.size > limit)
}

// A format also gets the other formats' records, so that its values are left half set.
test "a reader gives what the plain version does, whatever it rendered before" (count: u8) {
  all = List.filled_by(4, number => samples.any_sample(u32(number)))
  formats = all.map(sample => sample.format())
  var reader = Reader.new(formats)
  for _ in 0..=count % 32 {
    var packed = copy all[Sim.below(all.size)].packed
    if Sim.below(3) == 0 and not packed.is_empty() { packed[0] = u8(Sim.below(all.size + 1)) }
    reader.render(packed)
    expect_same(reader.line(), plain.render(packed, formats))
  }
}

test "a lean reader does too, whether or not it has forgotten its last line" (count: u8) {
  all = List.filled_by(4, number => samples.any_sample(u32(number)))
  formats = all.map(sample => sample.format())
  var reader = LeanReader.new(formats)
  for _ in 0..=count % 32 {
    var packed = copy all[Sim.below(all.size)].packed
    if Sim.below(3) == 0 and not packed.is_empty() { packed[0] = u8(Sim.below(all.size + 1)) }
    reader.render(packed, none)
    expect_same(reader.line(), plain.render(packed, formats))
    if Sim.below(2) == 0 { reader.forget() }
  }
}

test "either reader, with a limit, gives what the plain version does" (count: u8) {
  all = List.filled_by(4, number => samples.any_sample(u32(number)))
  formats = all.map(sample => sample.format())
  var reader = Reader.new(formats), lean = LeanReader.new(formats)
  for _ in 0..=count % 32 {
    packed = all[Sim.below(all.size)].packed
    whole = plain.render(packed, formats)
    limit = samples.any_limit(whole.text.size)
    expect reader.set_limit(limit)
    reader.render(packed)
    expect_within(reader.line(), whole, formats, limit)
    lean.render(packed, Limit.of(limit))
    expect_within(lean.line(), whole, formats, limit)
    if Sim.below(2) == 0 { lean.forget() }
  }
}

test "nothing of an earlier string shows in a later one" {
  formats = [helpers.format("[%-6s]", "part")]
  var reader = Reader.new(formats)
  args: List<record.Arg> = [
    :string("a string that's cut"),
    :string("ab"),
    :null_string,
    :string(""),
    :signed(1),
    :string("x"),
  ]
  for arg in args {
    packed = helpers.packed(30, 0, [arg])
    reader.render(packed)
    expect_same(reader.line(), plain.render(packed, formats))
  }
}

expect Reader.new([]).line().outcome == :damaged
