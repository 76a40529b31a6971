// Packs a log call's raw arguments into a small record, and renders its text later.

import ./record

// Packs a format's number and its arguments at the start of `buffer`, and returns the record's
// size. It fails, and writes nothing, if the record doesn't fit.
export fn pack(edit buffer: [u8], format_number: u32, args: [record.Arg]) -> Size
    fails record.NoRoom {
  record.pack(edit buffer, format_number, args)
}
