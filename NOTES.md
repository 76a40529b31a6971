# Notes

## Open questions
None.

## What must always hold
1. Logging never upsets my control loop. Packing doesn't allocate, crash or hang, and it writes only
   inside the buffer that I gave it. A log call never ends my process, so long as the memory that I
   point it at exists and each `char *` ends in a zero byte. A call that fails writes nothing.
2. I get back what I logged. Of the values, only strings are ever shortened, and only when the record
   is too big.
3. If a string was shortened, the text shows me where. If my limit ends the line by then, it's the
   line's mark that shows it.
4. Every 64-bit integer prints exactly. A number in a sentence never has bits missing.
5. I never read a guessed sentence. A record that disagrees with its format comes back as a marked
   raw listing.
6. A sentence with whole strings is what printf would have printed, up to any cut by my limit. Only
   the viewer changes its control bytes, for the sake of rule 15.
7. No record, format or trace, however broken, crashes or hangs my reader.
8. A trace never shows an event that I didn't save, or a record under a table that isn't its own.
9. Damage costs me only the pieces that it touches, and I'm shown where it is.
10. I can save from a crash handler. Saving allocates nothing, and never ends my process, so long as
    the memory that I point it at exists. A save that fails writes nothing.
11. Equal tables, records and stamps give equal bytes, and later versions read today's traces.
12. Reading a trace takes time in proportion to the trace and the text given. Its memory grows only
    with the distinct tables and the largest item.
13. No text is longer than my limit, and one that the limit shortened says so.
14. A limit never changes a text that fits, or any named value.
15. Each whole line from the viewer is one entry that I saved, or one report of damage, whatever was
    logged and whatever happens to its file or its output.
16. The viewer's output never skips lines without saying so.
17. The library needs no random bytes from the system.

## Other rules
- An entry with no text counts as a missing format, so that a gap in the table can't hide a record.
- The reader has to pass just the record's bytes. Bytes left over after it give a raw listing.
- `deferlog_format_number_of` doesn't look for damage, so it gives 0 for eight zero bytes.
- A `deferlog_Reader` keeps its own copy of the table, so it doesn't see later changes to it. Before
  its first record, its line is the listing of an empty one.
- The values' names come from the list beside each format, so the formats stay plain printf.
- The names are optional. If they're given, each argument needs its own, including one for a `*`, or
  the format is faulty. Spaces around a name are dropped.
- In a raw listing, and for a format with no names, the values are named arg1, arg2 and so on.
- A value is what was logged, whatever the format's precision shows of it.
- A cut is always marked, even if the precision, as in `%.3s`, would have hidden the lost bytes.
- Widths and precisions count bytes, as printf's do. A cut's mark counts toward the width, and not
  toward the precision.
- Text is in the C locale, so the decimal mark is a point and the flag `'` does nothing.
- Where C leaves the look open, it's glibc's: `(nil)`, `(null)`, `-nan`, and the digits of `%a`.
- Rule 6 has three exceptions. A sized string or a format is printed past any zero bytes in it. A
  double is rounded to the nearest, whatever `fesetround` has set. And `%#g` follows the C standard
  where glibc doesn't, so 999999.5 is `1.00000e+06` and not `1.e+06`.
- As with printf, a string is read only after all of the call's arguments have been evaluated.
- A format's number is a `uint32_t`, so C keeps just the low 32 bits of a wider one.
- The zero byte that ends a `char *` is no part of its string, so it may be in the buffer, and be
  written over.
- A buffer whose pointer is null is refused, unless its size leaves no room.
- A sized string whose pointer is null is a null string, unless its size is 0, when it's an empty one.
- A raw listing is one line of ASCII. Its strings are quoted and escaped, and its floats have up to
  17 digits.
- An argument that can't be packed exactly, such as a `long double` or an `__int128`, doesn't compile.
- A record keeps at most 4 GiB less a byte of any one string, however large the buffer. The rest is
  marked as cut.
- An array of negative size is refused even if the buffer has no room, since there's no `needed` to
  give. So is a save whose size can't be worked out: that of a record, a table, a text or a list of
  names of negative size, or of a table whose own pointer is null.
- A piece that would take 2^48 bytes or more is refused, since no buffer would do.
- Tables are compared byte for byte. So they differ even by a space around a name, or by a gap at
  the end.
- A piece whose checksum is right, but whose kind is unknown or whose body doesn't suit its kind, is
  damage.
- A table that comes only after an entry doesn't count for it.
- A trace can't show that whole pieces were removed, repeated or put in another order.
- The numbers that a limit keeps whole are the logged integers, floats and pointers, in a sentence or
  a raw listing, with any sign, prefix and zeros. It may cut the spaces around one, and any other
  digits: those of a format's text, a string, a listing's reason or a damaged record's bytes.
- A limit never cuts inside a shortened string's mark. If that doesn't fit, the line's mark stands just
  where the string was shortened. A string's mark that's further on goes with the rest of the line, and
  the value's `cut` still has its count.
- Bytes that aren't valid UTF-8 are no character, so a limit may cut between any of them.
- Setting or removing a limit leaves the line or the item that the reader already has as it is.
- The text of a trace's damage always fits the smallest limit, so it's never shortened.
- The viewer's N may begin with zeros. It takes `--limit` only once, and only as its first argument,
  so a file of that name has to be given as `./--limit`.
- The viewer also exits with 2 if it isn't given just one file.
- A pipe that its reader has closed, as in `view FILE | head`, is a failed write like any other. So the
  viewer gives its message and exits with 2, and isn't ended by SIGPIPE.
- The viewer reads as many bytes as its file had at the start. It stops as soon as it finds the file
  shorter than that, even if some entries are left before the cut. A file that has grown back by then
  counts as written over.
