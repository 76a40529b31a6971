import sim
import ./helpers
import ./lean_reader { LeanReader }
import ./plain/limits as plain_limits
import ./plain/plain
import ./samples { Sample }

fn expect_same(line: Line, expected: Rendered) {
  expect line.outcome == expected.outcome and line.format_number == expected.format_number
  expect line.text == expected.text and line.values == expected.values
  expect not line.is_shortened
}

fn expect_within(line: Line, whole: Rendered, formats: [Format], limit: Int) {
  expect line.outcome == whole.outcome and line.format_number == whole.format_number
  expect line.text == plain_limits.text_within(whole, formats, limit)
    and line.values == whole.values
  expect line.text.size <= limit and line.is_shortened == (whole.text.size > limit)
}

fn LeanReader.rendered_line(self) -> Line { @line() else panic("it has just rendered") }

// A table, and the records that one reader is given in turn.
data Session { table: List<Sample>, records: List<List<u8>> }

fn Session.formats(self) -> List<Format> { samples.formats_of(@table) }

// A format also gets the other formats' records, so that its values are left half set.
fn any_session(count: u8) -> Session {
  table = samples.any_samples(4)
  records = List.filled_by(1 + count % 48, _ => {
    var packed = copy table[Sim.below(table.size)].packed
    if Sim.below(3) == 0 and not packed.is_empty() { packed[0] = u8(Sim.below(table.size + 1)) }
    packed
  })

  Session { table, records }
}

test "a reader gives what the plain version does, whatever it rendered before" (count: u8) {
  session = any_session(count)
  var reader = Reader.new(session.formats())
  for packed in session.records {
    reader.render(packed)
    expect_same(reader.line(), plain.render(packed, session.formats()))
  }
}

test "a lean reader does too, whether or not it has forgotten its last line" (count: u8) {
  session = any_session(count)
  var reader = LeanReader.new(session.formats())
  for packed in session.records {
    reader.render(packed, none)
    expect_same(reader.rendered_line(), plain.render(packed, session.formats()))
    if Sim.below(2) == 0 {
      reader.forget()
      expect reader.line() is none
    }
  }
}

test "either reader, with a limit, gives what the plain version does" (count: u8) {
  session = any_session(count)
  formats = session.formats()
  var reader = Reader.new(formats), lean = LeanReader.new(formats)
  for packed in session.records {
    whole = plain.render(packed, formats)
    limit = samples.any_limit(whole.text.size)
    expect reader.set_limit(limit)
    reader.render(packed)
    expect_within(reader.line(), whole, formats, limit)
    lean.render(packed, Limit.of(limit))
    expect_within(lean.rendered_line(), whole, formats, limit)
    if Sim.below(2) == 0 { lean.forget() }
  }
}

test "nothing of an earlier string shows in a later one" {
  formats = [helpers.format("[%-6s]", "part")]
  var reader = Reader.new(formats)
  args: List<record.Arg> = [
    :string("a string that's cut"),
    :string("ab"),
    :null_string,
    :string(""),
    :signed(1),
    :string("x"),
  ]
  for arg in args {
    packed = helpers.packed(30, 0, [arg])
    reader.render(packed)
    expect_same(reader.line(), plain.render(packed, formats))
  }
}

expect Reader.new([]).line().outcome == :damaged
