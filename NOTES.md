# Notes

## What must always hold
1. I can log from my control loop, and save from a crash handler. Neither allocates or hangs, and each
   writes only inside the buffer that I gave it, or nothing if it fails. Neither ends my process, so
   long as the memory that I point it at exists and each `char *` ends in a zero byte.
2. I get back what I logged. Of the values, only strings are ever shortened, and only when the record
   is too big. The text then shows me where, by the line's mark if my limit ends the line by then.
3. Every 64-bit integer prints exactly. A number in a sentence never has bits missing.
4. I never read a guessed sentence. One with whole strings is what printf would have printed, up to any
   cut by my limit. A record that disagrees with its format comes back as a marked raw listing.
5. No text is longer than my limit, and one that the limit shortened says so. A limit never changes a
   text that fits, a report of damage or any named value.
6. No record, format or trace, however broken, crashes or hangs my reader. Reading a trace takes time in
   proportion to the trace and the text given, and its memory grows only with the distinct tables and
   the largest item.
7. A trace never shows an event that I didn't save, or a record under a table that isn't its own. So
   each whole line from the viewer is one entry that I saved, or one report of damage, whatever was
   logged and whatever happens to its file or its output. Only the viewer changes a text's control
   bytes, for this rule's sake.
8. Nothing in a trace is skipped without my being told. Damage costs me only the pieces that it touches,
   and I'm shown where it is. If the viewer leaves out lines, it says so.
9. Equal tables, records and stamps give equal bytes, and later versions read today's traces.
10. The library needs no random bytes from the system.

## Other rules
### Logging and saving
- As with printf, a string is read only after all of the call's arguments have been evaluated.
- An argument that can't be packed exactly, such as a `long double` or an `__int128`, doesn't compile.
- A format's number is a `uint32_t`, so C keeps just the low 32 bits of a wider one.
- A record keeps at most 4 GiB less a byte of any one string, however large the buffer. The rest is
  marked as cut.
- The zero byte that ends a `char *` is no part of its string, so it may be in the buffer, and be
  written over.
- A sized string whose pointer is null is a null string, unless its size is 0, when it's an empty one.
- Any size from 2^48 up counts as negative. A buffer whose size is negative has no room, and one whose
  pointer is null is refused.
- A refusal has a `failed.needed` of 0. A call that has no room and would also be refused fails for no room.
  But it's refused if there's no `needed` to give. That's so for an array of arguments, a record, a table,
  a text or a list of names whose size is negative, for a table whose own pointer is null, and for a piece
  that would take 2^48 bytes or more.
- `deferlog_table_id` gives none for a table that no buffer could take.

### Formats and texts
- A format with no text counts as missing, so that a gap in the table can't hide a record.
- The names are optional. If they're given, each argument needs its own, including one for a `*`, or
  the format is faulty. Spaces around a name are dropped.
- In a raw listing, and for a format with no names, the values are named arg1, arg2 and so on.
- A value is what was logged, whatever the format's precision shows of it.
- Widths and precisions count bytes, as printf's do. A cut's mark counts toward the width, and not
  toward the precision. So it's there even if the precision, as in `%.3s`, would have hidden the lost
  bytes.
- Text is in the C locale, so the decimal mark is a point and the flag `'` does nothing. Where C leaves
  the look open, it's glibc's: `(nil)`, `(null)`, `-nan`, and the digits of `%a`.
- A sentence differs from printf's in three ways. A sized string or a format is printed past any zero
  bytes in it. A double is rounded to the nearest, whatever `fesetround` has set. And `%#g` follows the
  C standard where glibc doesn't, so 999999.5 is `1.00000e+06` and not `1.e+06`.
- A raw listing is one line of ASCII. Its strings are quoted and escaped, and its floats have up to
  17 digits.
- A reader has to be given just the record's bytes. Bytes left over after it give a raw listing.
- Zero bytes of any length are a damaged record, so a slot that was never written doesn't read as format 0.
  A damaged record has no number and no values, and is listed in hex.
- `deferlog_format_number_of` gives a number for any eight bytes or more, even those of a damaged record.
- Before its first record, a `deferlog_Reader`'s line is the listing of an empty one. It takes about 700
  bytes for a usual format, and keeps room for the longest sentence and strings that it has seen.

### Limits
- The numbers that a limit keeps whole are the logged integers, floats and pointers, in a sentence or
  a raw listing, with any sign, prefix and zeros. It may cut the spaces around one, and any other
  digits: those of a format's text, a string, a listing's reason or a damaged record's bytes.
- If a shortened string's mark doesn't fit, the line's mark stands just where the string was shortened.
  A string's mark that's further on goes with the rest of the line, and the value's `cut` still has its
  count.
- Bytes that aren't valid UTF-8 are no character, so a limit may cut between any of them.

### Traces and the viewer
- Tables are compared byte for byte. So they differ even by a space around a name, or by a gap at
  the end.
- A piece whose checksum is right, but whose kind is unknown or whose body doesn't suit its kind, is
  damage.
- A trace can't show that whole pieces were removed, repeated or put in another order.
- Each byte of a trace is in just one item, and each run of bytes that belongs to no intact piece is one
  item of damage.
- The viewer's N is just decimal digits, and may begin with zeros. It takes `--limit` only once, and only as
  its first argument, so a file of that name has to be given as `./--limit`.
- After any limit, the viewer drops one newline that ends a text. The control bytes that it then replaces
  are 0 to 31 and 127, and all other bytes stay as they are.
- The viewer waits for an output that's only full. A pipe that its reader has closed, as in
  `view FILE | head`, is a failed write like any other, so the viewer isn't ended by SIGPIPE.
- The viewer reads as many bytes as its file had at the start. It stops as soon as it finds the file
  shorter than that, on a whole line, even if some entries are left before the cut. A file that has grown
  back by then counts as written over.
