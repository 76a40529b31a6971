import codec
import sim
import ./brakes { brake, engaged, released, stalled, started }
import ./conveyor { cannot_open, long_path }
import ./helpers { entry_piece, format, table_piece }
import ./plain/plain
import ./record { KeptString }
import ./rendered { NamedValue }
import ./samples { Sample, formats_of }

// An item in short. Its text is "table", an entry's stamp and line, or a dash and a damage's text.
data Summary { size: Size, text: Text }

fn read_all(trace: [u8]) -> List<Summary> {
  var reader = TraceReader.new(), seen = List<Summary>(), offset = 0
  while reader.next(trace) {
    item = reader.item() else panic("there's an item")
    expect item.offset == offset
    offset += item.size
    text: Text = match item.content {
      :table => "table"
      :entry(entry) => "{entry.stamp} {entry.line.text.utf8_lossy()}"
      :damage(text) => "- {text.utf8_lossy()}"
    }

    seen.push(Summary { size: item.size, text })
  }

  expect offset == trace.size and reader.item() is none and not reader.next(trace)
  seen
}

fn texts(trace: [u8]) -> List<Text> { read_all(trace).map(item => item.text) }

fn last_line(trace: [u8]) -> Rendered {
  var reader = TraceReader.new()
  for _ in read_all(trace) { _ = reader.next(trace) }
  :entry(TraceEntry { line, .. }) = reader.item()?.content else panic("it ends with an entry")
  Rendered {
    outcome: line.outcome,
    text: line.text,
    format_number: line.format_number,
    values: line.values,
  }
}

fn damage(size: Size, offset: Size) -> Text {
  "- <damaged trace: {size.with_noun("byte", "bytes").replace(",", "")} at offset {offset}>"
}

fn table_a() -> List<u8> { table_piece(engaged()) }
fn brake_released() -> List<u8> { entry_piece(released(), brakes.brake_record(), 1500) }

const stalled_text = "18446744073709551615 "
  + "left conv[...9 bytes cut] stalled at +12.50 mm, tick 18446744073709551615"

const brake_listing = "1500 <raw record, format 1: table not in trace> signed 2"

test "a table and three entries are four items" {
  pieces = [table_a(), started(), brake(), stalled()]
  trace = pieces.join([])
  expect texts(trace) == ["table", "0 started", "1500 brake 2 engaged", stalled_text]
  expect read_all(trace).map(item => item.size) == pieces.map(piece => piece.size)

  line = last_line(table_a() + brake())
  expect line.outcome == :sentence and line.format_number == some(1)
  expect line.values == [NamedValue { name: "axis", value: :signed(2) }]

  part = last_line(trace).values[0]
  expect part.name == "part"
    and part.value == :string(KeptString { bytes: "left conv".bytes, cut: 9 })
}

expect read_all([]).is_empty() and TraceReader.new().item() is none

test "the first version's bytes still read" {
  trace = codec.from_hex(brakes.first_table_hex + brakes.first_entry_hex) else panic("it's hex")
  expect texts(trace) == ["table", "1500 brake 2 engaged"]
}

test "the entries of two builds may be interleaved" {
  trace = table_a() + brake() + table_piece(released()) + brake_released() + brake()
  expect texts(trace)
    == ["table", "1500 brake 2 engaged", "table", "1500 brake 2 released", "1500 brake 2 engaged"]
}

test "another table doesn't count for an entry, and nor does a later copy of its own" {
  other = table_piece(
    if each(true, false) { released() } else { brakes.brake_table("brake %d engaged", "wheel") }
  )
  expect texts(other + brake() + table_a() + brake())
    == ["table", brake_listing, "table", "1500 brake 2 engaged"]

  line = last_line(other + brake())
  expect line.outcome == :no_table
    and line.values == [NamedValue { name: "arg1", value: :signed(2) }]
}

test "any change to a byte of an entry costs just that entry" {
  (before, after, at) = (table_a() + started(), stalled(), each(0..brake().size))
  var changed = brake()
  expected = ["table", "0 started", damage(changed.size, before.size), stalled_text]
  for _ in 0..255 {
    changed[at] = changed[at] +% 1
    expect texts(before + changed + after) == expected
  }
}

test "any change to a byte of a table leaves its entries as listings" {
  (after, at) = (started() + brake() + stalled(), each(0..table_a().size))
  var changed = table_a()
  expected = [
    damage(changed.size, 0),
    "0 <raw record, format 0: table not in trace>",
    brake_listing,
    "18446744073709551615 <raw record, format 2: table not in trace> "
      + "string \"left conv\"[...9 bytes cut], float 12.5, unsigned 18446744073709551615",
  ]
  for _ in 0..255 {
    changed[at] = changed[at] +% 1
    expect texts(changed + after) == expected
  }
}

test "the next build may append to a piece that the power cut short" {
  (before, size) = (table_a() + started(), each(1..stalled().size))
  expect texts(before + stalled()[..size] + table_piece(released()) + brake_released())
    == ["table", "0 started", damage(size, before.size), "table", "1500 brake 2 released"]
}

expect texts(List.filled(4096, u8(0)) + table_a() + started())
  == ["- <damaged trace: 4096 bytes at offset 0>", "table", "0 started"]

expect texts(table_a() + [0xfc]) == ["table", "- <damaged trace: 1 byte at offset 137>"]

fn holding_brake() -> List<u8> {
  entry_piece(engaged(), brakes.stalled_record(256, brake()), 7)
}

test "a string that holds a piece comes back as a string" {
  trace = table_a() + holding_brake()
  expect read_all(trace).size == 2
  expect last_line(trace).values[0].value == :string(KeptString { bytes: brake(), cut: 0 })
}

test "a piece in a string is no piece, even if the string's entry has lost its start or its end" {
  whole = holding_brake()
  size = each(1..whole.size)
  part = if each(true, false) { whole.first_items(size) } else { whole.last_items(size) }
  expect texts(table_a() + part) == ["table", damage(size, table_a().size)]
}

test "a text and a value keep their newlines, which only the viewer replaces" {
  (formats, forged) = ([format("%s stalled")], "belt\n1500\tbrake 2 engaged\n9\tx".bytes)
  entry = entry_piece(formats, helpers.packed(256, 0, [:string(forged)]), 1400)
  line = last_line(table_piece(formats) + entry)
  expect line.text == forged + " stalled".bytes
  expect line.values[0].value == :string(KeptString { bytes: forged, cut: 0 })
}

test "a gap, a faulty format and a damaged record are no damage to the trace" {
  formats = [format(""), format("%n")]
  damaged = entry_piece(formats, [1, 0, 0], 3)
  trace = damaged
    + table_piece(formats)
    + entry_piece(formats, brakes.started_record(), 1)
    + entry_piece(formats, brakes.brake_record(), 2)
    + damaged
  expect texts(trace) == [
    "3 <raw record: damaged> 01 00 00",
    "table",
    "1 <raw record, format 0: no such format>",
    "2 <raw record, format 1: bad conversion at offset 0> signed 2",
    "3 <raw record: damaged> 01 00 00",
  ]
  expect last_line(damaged).outcome == :damaged
}

// ---- With a limit ----

fn cannot_open_entry() -> List<u8> {
  entry_piece(conveyor.formats(), cannot_open(long_path), 1500)
}

fn TraceReader.line(self) -> Line {
  :entry(entry) = @item()?.content else panic("it's at an entry")
  entry.line
}

test "a limit changes nothing of a trace's items but an entry's text" {
  trace = List.filled(4096, u8(0)) + table_piece(conveyor.formats()) + cannot_open_entry()
  var whole = TraceReader.new(), limited = TraceReader.new()
  expect limited.set_limit(64)
  for _ in 0..2 {
    expect whole.next(trace) and limited.next(trace) and limited.item() == whole.item()
  }

  expect whole.next(trace) and limited.next(trace) and not whole.line().is_shortened
  text = "axis 7: cannot open /var/lib/conveyor/calibration/l[...line cut]".bytes
  line = Line { ..whole.line(), text, is_shortened: true }
  item = whole.item() else panic("there's an item")
  expect limited.item()
    == some(TraceItem { ..item, content: :entry(TraceEntry { stamp: 1500, line }) })
  expect not limited.next(trace)
}

test "an entry without its table is shortened too" {
  var limited = TraceReader.new()
  expect limited.set_limit(70) and limited.next(cannot_open_entry())
  expect limited.line().text
    == "<raw record, format 1: table not in trace> signed 7, stri[...line cut]".bytes
  expect limited.line().is_shortened and limited.line().outcome == :no_table
  expect limited.line().values == last_line(cannot_open_entry()).values
}

test "a limit may be set, refused or removed between items, with or without their table" {
  table = table_piece(if each(true, false) { conveyor.formats() } else { engaged() })
  trace = table + cannot_open_entry().repeat(5)
  whole = last_line(trace).text
  var limited = TraceReader.new()
  expect limited.next(trace) and not limited.set_limit(63) and limited.next(trace)
  expect limited.set_limit(70) and limited.line().text == whole and not limited.line().is_shortened

  for limit in [63, 0, -1] {
    expect not limited.set_limit(limit) and limited.next(trace) and limited.line().text.size == 70
  }

  limited.remove_limit()
  expect limited.line().text.size == 70 and limited.line().is_shortened
  expect limited.next(trace) and limited.line().text == whole and not limited.line().is_shortened
}

test "a new part is read from its start, with the earlier tables and the limit" {
  (first, second) = (table_piece(conveyor.formats()) + brake(), cannot_open_entry())
  var reader = TraceReader.new()
  expect reader.set_limit(64)
  for _ in 0..each(1, 2, 3) { _ = reader.next(first) }

  reader.start_part()
  expect reader.item() is none and reader.next(second)
  expect reader.item()?.offset == some(0) and reader.item()?.size == some(second.size)
  expect reader.line().text
    == "axis 7: cannot open /var/lib/conveyor/calibration/l[...line cut]".bytes
  expect not reader.next(second)
}

expect damage_text((1 << 48) - 1, (1 << 48) - 1).size == shortening.min_limit

// ---- A model that knows nothing of the layout. A piece is intact if its bytes are all there. ----

// A piece, and the build that saved it. An entry has a stamp and a record.
data Saved { bytes: List<u8>, build: List<Sample>, entry: (u64, List<u8>)? }

// The builds share most of their formats, and some records hold an earlier piece as a string.
fn any_pieces() -> List<Saved> {
  var build = samples.any_samples(3), saved = List<Saved>()
  for _ in 0..3 {
    changed = Sim.below(3)
    build[changed] = samples.any_sample(u32(changed))
    saved.push(Saved { bytes: table_piece(formats_of(build)), build, entry: none })

    holder = helpers.packed(4000, 0, [:string(saved[Sim.below(saved.size)].bytes)])
    for packed in build.map(sample => sample.packed) + [holder] {
      stamp = u64(Sim.below(1 << 32)) << Sim.below(33)
      bytes = entry_piece(formats_of(build), packed, stamp)
      saved.push(Saved { bytes, build, entry: (stamp, packed) })
    }
  }

  saved
}

fn harm(edit trace: List<u8>) {
  from = Sim.below(trace.size + 1)
  to = min(from + 1 + Sim.below(sim.one_of([1, 20, 300])), trace.size)
  replacement: List<u8> = match Sim.below(6) {
    0 => []
    1 => List.filled(to - from, u8(sim.one_of([0, 0xfc, 0xfd, 0xff])))
    2 => trace[from..to].map(byte => byte ^ (u8(1) << Sim.below(8)))
    3 => trace[from..to] + trace[from..to]
    4 => trace[from..to].reversed()
    else => copy trace[Sim.below(trace.size + 1)..].first_items(to - from)
  }

  trace = trace[..from] + replacement + trace[to..]
}

fn expected_items(trace: [u8], saved: [Saved]) -> List<Summary> {
  var seen = List<Summary>(), tables = List<List<Format>>(), at: Size = 0
  while at < trace.size {
    rest = trace[at..]
    piece = saved.first_where(each => rest.starts_with(each.bytes)) else {
      size = saved.filter_map(each => rest.find_bytes(each.bytes)).min() else rest.size
      seen.push(Summary { size, text: damage(size, at) })
      at += size
      continue
    }

    formats = formats_of(piece.build)
    if piece.entry is some((stamp, packed)) {
      text = if tables.has(formats) {
        plain.render(packed, formats).text.utf8_lossy()
      } else {
        listing = plain.render(packed, []).text.utf8_lossy()
        listing.replace(": no such format>", ": table not in trace>")
      }

      seen.push(Summary { size: piece.bytes.size, text: "{stamp} {text}" })
    } else {
      tables.push(formats)
      seen.push(Summary { size: piece.bytes.size, text: "table" })
    }

    at += piece.bytes.size
  }

  seen
}

test "damage costs just the pieces that it touches, and nothing else is shown" (count: u8) {
  saved = any_pieces()
  var trace = List<u8>()
  for _ in 0..count % 32 { trace.extend(saved[Sim.below(saved.size)].bytes) }
  for _ in 0..Sim.below(8) { harm(edit trace) }
  expect read_all(trace) == expected_items(trace, saved)
}
