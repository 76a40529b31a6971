// Packs a log call's raw arguments into a small record, and renders its text later.

import ./record

// Packs a format's number and its arguments at the start of `buffer`, and returns the record's
// size. If the record is too big for the buffer, its longest strings are shortened. It fails, and
// writes nothing, if even empty strings wouldn't fit.
export fn pack(edit buffer: [u8], format_number: u32, args: [record.Arg]) -> Size
    fails record.NoRoom {
  record.pack(edit buffer, format_number, args)
}
