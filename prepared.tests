import ./brakes

test "a record without its table is listed with an outcome of its own" {
  line = without_table(brakes.brake_record())
  expect line.text == "<raw record, format 1: table not in trace> signed 2".bytes
  expect line.outcome == :no_table and line.format_number == some(1)
  expect line.values == [NamedValue { name: "arg1", value: :signed(2) }]
}

test "a damaged record without its table is still listed as damaged" {
  line = without_table([1, 0, 0])
  expect line.text == "<raw record: damaged> 01 00 00".bytes and line.outcome == :damaged
}
