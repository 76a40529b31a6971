# deferlog
Formatting text takes too long inside a control loop, so this C library puts it off. A log call only
packs a format's number and its raw arguments into a small *record*. Later, you give the library that
record and your table of printf-style formats, and get back text and named values. You can also save
records in a *trace*, which needs nothing else to be read, and print that with the viewer.

Your program keeps the clocks, the ring buffers and the files. The library is for 64-bit Linux. It has
no global state, so any thread may call it.

## An example
This program logs one event, renders it, saves it in a trace and reads that back. Save it as app.c, in
this folder.
```c
#include <stdio.h>
#include "deferlog_macros.h"

// A format's number is its position in the table. The second string names its arguments.
enum { STALLED };
static const deferlog_Format formats[] = {
  [STALLED] = DEFERLOG_FORMAT("%s stalled at %+.2f mm, tick %llu", "part, mm, tick"),
};
static const deferlog_FormatSlice table = {formats, sizeof formats / sizeof *formats};

int main(void) {
  // Log. This is all that the control loop does. The slot is too small for the whole string.
  uint8_t slot[44];
  deferlog_IntOrNoRoom packed =
      DEFERLOG_PACK(slot, sizeof slot, STALLED, "left conveyor belt", 12.5, UINT64_MAX);
  if (packed.kind != deferlog_IntOrNoRoom_ok) return 1;
  deferlog_Bytes record = {slot, (size_t)packed.ok};

  // Render. One reader does for any number of records.
  deferlog_Reader reader;
  deferlog_Reader_new(table, &reader);
  deferlog_Reader_render(&reader, record);
  deferlog_Line line = deferlog_Reader_line(&reader);
  printf("%.*s\n", (int)line.text.size, line.text.data);
  deferlog_drop_Reader(&reader);

  // Save the table once, and then an entry for each record. This one's stamp is 1500.
  uint8_t trace[256];
  uint64_t id = deferlog_table_id(table).value;
  deferlog_IntOrNoRoom saved = deferlog_save_table((deferlog_MutableBytes){trace, sizeof trace}, table);
  if (saved.kind != deferlog_IntOrNoRoom_ok) return 1;
  size_t size = (size_t)saved.ok;

  saved = deferlog_save_entry((deferlog_MutableBytes){trace + size, sizeof trace - size}, id, record, 1500);
  if (saved.kind != deferlog_IntOrNoRoom_ok) return 1;
  size += (size_t)saved.ok;

  FILE *file = fopen("out/app.trace", "wb");
  if (!file || fwrite(trace, 1, size, file) != size || fclose(file) != 0) return 1;

  // Read the trace, as any later build could. This reader keeps each text within 64 bytes.
  deferlog_TraceReader items;
  deferlog_TraceReader_new(&items);
  if (!deferlog_TraceReader_set_limit(&items, 64)) return 1;
  while (deferlog_TraceReader_next(&items, (deferlog_Bytes){trace, size})) {
    deferlog_TraceItem item = deferlog_TraceReader_item(&items).value;
    if (item.content.kind != deferlog_TraceContent_entry) continue;
    deferlog_Bytes text = item.content.entry.line.text;
    printf("%.*s\n", (int)text.size, text.data);
  }
  deferlog_drop_TraceReader(&items);
}
```
Build the library and the program, and run it.
```sh
stet build --lib c deferlog.stet -o out
cc -O2 -Iout -Iinclude app.c out/libdeferlog.a -pthread -lm -o out/app
out/app
```
```text
left conv[...9 bytes cut] stalled at +12.50 mm, tick 18446744073709551615
left conv[...9 bytes cut] stalled at +12.50 mm, tic[...line cut]
```
Then build the viewer, and print the trace with it.
```sh
cc -O2 -Iout hosts/c/view.c out/libdeferlog.a -pthread -lm -o out/view
out/view out/app.trace
```
```text
1500	left conv[...9 bytes cut] stalled at +12.50 mm, tick 18446744073709551615
```
For a library that you'll ship, write `stet release` in place of `stet build`. That first runs the
proofs and the tests, which takes a few minutes. out/deferlog.h documents each type and function, and
hosts/c/demo.c is a larger example, with a ring buffer, two threads and named values.

## Packing
- A record takes 8 bytes, 9 more for each argument, and its strings. The buffer's size is its bound.
- If it's too big, the longest strings are cut to one length, the largest that fits. A UTF-8
  character is never split. If even empty strings wouldn't fit, the call fails for no room.
- `DEFERLOG_PACK` takes up to 16 arguments, and `deferlog_pack` takes an array of any length.
- **The macro calls `strlen` on each `char *`,** since it doesn't see the format. For bytes that
  have no zero after them, even under `%.*s`, pass `deferlog_sized_string(data, size)`.
- An `unsigned char *`, a `signed char *` or a `volatile char *` is an address, so under `%s` it gives
  a raw listing. To log the text at an `unsigned char *p`, pass `(const char *)p` if it ends in a zero
  byte, or else `deferlog_sized_string(p, size)`.
- A sized string whose size is negative, as a failed `read`'s is, is logged as a null string. A buffer
  whose size is negative has no room. Any size from 2^48 up counts as negative.
- A call is *refused* if a string or the array of arguments shares a byte with the buffer. So is one
  with a `deferlog_Arg` or an array that you filled in with a negative size, a null pointer and a size
  above 0, or an unknown `kind`.
- A call that fails writes nothing, and its `kind` is `deferlog_IntOrNoRoom_failed`. If there's no room,
  `failed.needed` is the smallest size that would do. After a refusal it's 0, which
  `deferlog_is_refused(packed)` tests. If both apply, it's no room.
- **Include deferlog_macros.h in each file that logs,** even by `deferlog_pack`. It makes those tests,
  and with deferlog.h alone, such a call aborts the process.
- The macro is quickest with up to eight arguments and three strings, and with the optimizer on. It
  then calls one of the exports named `deferlog_pack_S_N`, which are only there for it.

## Rendering
There are two ways to render, and they give the same text and values, unless you set a
[limit](#limiting-a-lines-length).
- **A `deferlog_Reader`** copies and checks the table once, and reuses its memory, so it's the one for
  many records. It only lends its line, until it renders again or is dropped. It's for one thread at
  a time. It takes about 700 bytes for a usual format, and keeps room for the longest sentence and
  strings that it has seen.
- **`deferlog_render(record, formats)`** needs no setting up, and returns a result that's yours until
  you pass it to `deferlog_drop_Rendered`. Include deferlog_macros.h, or it takes longer with each
  format in the table.

| Conversion | Its argument |
|-|-|
| `d i u`, with `hh h l ll j z t` | An integer whose value fits the C type that's named, so `%u` takes no -1 |
| `o x X`, with the same | An integer that fits the signed or the unsigned type of that size. A negative one shows its two's complement, so `%hhx` of -23 is `e9`, and its value is still -23 |
| `f F e E g G a A`, with or without `l` | A float or a double |
| `c` | An integer from -128 to 255 |
| `s` | A string, or a `char *` that's null |
| `p` | Any other pointer |

The flags are `- + space # 0 '`, and a width or a precision may be `*`. A width, or the precision of
anything but a string, can be up to 65,535. There's no `%n`, `%m`, `%1$d`, `%Lf`, `%lc` or `%ls`.
`deferlog_find_fault` checks a format before any record needs it.

If a record disagrees with its format, or the format is faulty or missing, the text is a raw
listing, and the result's `outcome` says why. A damaged record is listed in hex. Zero bytes of
any length are one, so a slot that was never written doesn't read as format 0.
```text
<raw record, format 3: argument 2 has the wrong type> signed 2, float 104.5
<raw record: damaged> 00 00 00 00 ff ff ff ff 01 ff
```
A sentence has its strings' bytes as they were logged, so a string could begin a new line, or imitate
a listing or a cut's mark. A program should go by `outcome`, and by each string value's `cut`.
A bare record has no checksum, so a changed bit in a number isn't noticed. In a trace, it is.

## Limiting a line's length
`deferlog_Reader_set_limit` keeps each text within a number of bytes, until `deferlog_Reader_remove_limit`.
- A new reader has no limit. Setting or removing one applies from the next record or item on. A trace
  reader has `deferlog_TraceReader_set_limit` and `deferlog_TraceReader_remove_limit`.
- A limit under 64, which is `deferlog_min_limit`, is refused. The call returns false, and the reader
  keeps the limit that it had.
- A sentence or a raw listing that's too long loses its end to `[...line cut]`, which counts toward
  the limit. A string could imitate that, so a program should go by the line's `is_shortened`.
- It keeps as much of its start as it can without splitting a UTF-8 character, **a logged number or a
  shortened string's mark.** So you may see `tick [...line cut]`, but never `tick 1844[...line cut]`.
- Nothing but the text changes. The values are all there, even those that the text no longer shows.

## Traces
A trace is pieces, end to end. A *table piece* holds a table of formats, and an *entry* holds a record,
a stamp that you choose, and the id of its table.

**Saving**
- An entry takes at most 32 bytes more than its record, and one more for each 100 of the record's. To
  learn a piece's exact size, save it into an empty buffer, and read `failed.needed`.
- A save allocates nothing, and its own frames take under 1 KB of stack. Link with `-Wl,-z,now`, so
  that the first call doesn't use more to look up `memcpy`.
- It fails as a log call does, and writes nothing: for no room, or refused for an impossible size or
  pointer, or because the record or the table shares a byte with the buffer. `deferlog_table_id` gives
  none for a table that no buffer could take. **Include deferlog_macros.h in each file that saves,**
  or such a call aborts the process.

**Reading**
- Pass the whole trace to each `deferlog_TraceReader_next`, and don't let its bytes change. A reader is
  for one trace, and for one thread at a time. It only lends its item, until it moves on or is dropped.
- Or read a trace in parts that split no piece, and call `deferlog_TraceReader_start_part` before each.
  The reader keeps its tables and its limit, but offsets and runs of damage begin again in each part.
  `deferlog_add_to_checksum` helps to find out whether a long stretch is a piece, without holding it.
- An item is a table, an entry or damage. It has its offset and size, and every byte is in just one.
- An entry has its stamp, and the line that its record has under its own table, if an intact copy of
  that came anywhere earlier. So traces may be joined or interleaved, and a table repeated. Otherwise
  it's a raw listing whose `outcome` is `no_table`.
- Each run of bytes that belongs to no intact piece is one item of damage.
- **Damage, or another table, may pass for the real thing by chance, about once in four billion times
  at most.** The checksum and the id each have 64 bits, so for random changes it's nearer once in 2^64.
  Neither stops someone who forges a trace on purpose.

`view [--limit N] FILE` prints a trace. N is decimal digits,
from 64 to 1000000000, and limits each text, not counting its stamp, tab or newline. It exits with 1
after damage or `no_table`, with 2 and a message if N is wrong or it can't read the file, and otherwise
with 0.
```text
1500	brake 2 engaged
-	<damaged trace: 37 bytes at offset 4096>
1620	<raw record, format 1: table not in trace> signed 2
```
- **Each entry is one line.** After any limit, the viewer drops one newline that ends a text, and prints
  `?` for each other byte from 0 to 31, except a tab, and for 127. All other bytes stay as they are.
- **Its file may be written over while it's read.** An entry that's half written over is damage.
- If the file shrinks, the viewer ends on a whole line, gives its message and exits with 2.
- It waits for an output that's only full. After any other failed write, it writes nothing more, gives its
  message and exits with 2. That may leave a last line with no newline, and **such a line isn't whole.**
- A named file needn't fit in memory, since it's copied a megabyte or a piece at a time. A pipe is held whole.

### The layout
Later versions have to read this. A piece whose body has n bytes takes 13 + n + ⌈n / 100⌉.

| Bytes | What they are |
|-|-|
| 1 | The start marker, `FC` |
| 1 | The kind, which is `T` for a table or `E` for an entry |
| n | The body, in blocks of 100 bytes. Each byte has its block's key added to it, modulo 256 |
| ⌈n / 100⌉ | Each block's key. It's the smallest even number above 0 that makes no byte a marker |
| 10 | The CRC-64/XZ of all the bytes above, 7 bits to a byte, the lowest first |
| 1 | The end marker, `FD` |

No marker is inside a piece, so the next one can be found from anywhere, and a logged string is never
taken for one. A *word* below is 8 bytes, and all numbers are little-endian.
- **A table's body** has, for each format in order, a word for its text's size, a word for its names'
  size, its text and its names. Its **id** is the CRC-64/XZ of that body, without the keys added.
- **An entry's body** is a word for its table's id, a word for the stamp, and the record.
- **A record** has 4 bytes for its format's number, and 4 for the cap. Then each argument has a tag
  byte and a word: 1 and a signed integer, 2 and an unsigned one, 3 and a double's bits, 4 and an
  address, 5 and a string's whole size, or 6 and 0 for a null string. A string's bytes follow its
  word, but no more of them than the cap.

## Speed
test/speed/load.c logs calls of 300 formats in mixed order into a ring, and renders them. test/hosts.sh
builds it as dist/load. It gave these times on one shared x86-64 machine:

| | ns each |
|-|-:|
| Packing, with about 20 ns of the load's own work | 32 |
| Rendering through a reader | 160 |
| Rendering by `deferlog_render` | 480 |

test/speed/bench.c repeats one call at a time. There, packing takes 2 to 30 ns, and snprintf 50 to 500.

A trace of 5 million entries, in 370 MB, is read in about 3 s, and 100 MB of damage in under 1 s.

## What's proved
The list below is proved of the code in the built library. Its exact wording is in rules/. All of it
has these gaps:
- **No C is proved.** The macros, their tests that refuse a log call or a save, and the viewer are only
  tested. So is that a sentence is what printf would print.
- **The proofs assume true sizes, and a buffer that overlaps nothing.** Nothing refuses a negative size
  that you give to a reader or to `deferlog_render`, so it aborts the process.
- **They assume that nothing changes a call's bytes while it runs.** So copy a record or a trace that's
  still being written, and read the copy, as the viewer does.
- **They don't limit time or memory.** Running out of memory aborts the process, and a forged trace of
  a few megabytes can ask for a line of many gigabytes, unless the trace reader has a limit.

**Packing,** by `deferlog_pack` and by each export that the macro calls:
- It never allocates, panics or loops forever, and changes no byte past the size that it returns.
- A call that isn't refused fails only if even empty strings wouldn't fit, and then changes nothing.
- The record holds the format's number and every number, bit for bit and in order.
- If the record fits, each string under 4 GiB is whole. Otherwise the strings are cut to the largest
  length that fits, and each has an exact count of the bytes that it lost.
- A reader gets all of that back, except that a cut string may lose up to 3 more bytes, which are
  counted too.
- The macro's exports write the same bytes as `deferlog_pack` does for the same arguments. They fail if
  the macro describes those in a way that can't be right.

**Rendering,** by `deferlog_render`, `deferlog_render_by` and a `deferlog_Reader` with no limit, for
any bytes and any table, and whatever that reader rendered before:
- It ends, and doesn't panic.
- There's a sentence just when the record is undamaged, its format has no fault, and it has as many
  values as the format takes, each of the right type and range. Otherwise `outcome` has the right
  reason, and the text begins with `<raw record`. `deferlog_find_fault` finds just the same faults.
- Zero bytes of any length are a damaged record, with no number and no values.
- The values are the record's, in order and under the right names.
- A sentence is the format's plain text with each conversion's field in its place, and nothing else.
  The field of an integer, a character, a pointer or a string is byte for byte what rules/ says, for
  any flags, width and precision.
- So an integer has its sign and its exact digits, or in hex and octal those of its two's complement,
  and padding never cuts them. A string that was cut has its mark right after what's shown of it,
  with the exact count of the bytes that were lost.
- No format can hide that mark. `%lld` and `%llu` print what Stet's own library does.
- `o`, `x` and `X` take just the integers that fit the signed or the unsigned type of their size, and
  show what a cast to the unsigned one gives.
- A raw listing has each value in order, with exact integers and the same marks. A damaged record's
  listing has each of its bytes.
- A double's value comes back bit for bit, and its field has the right sign and padding. **The rest of
  its text is only tested,** in a sentence or a listing: the digits, where the point is, the exponent,
  `inf` and `nan`.

**A limit,** on either reader, for any record and any table:
- It's refused just when it's under 64. Setting or removing it changes nothing else, and reading doesn't
  change it. Reading still ends, and doesn't panic.
- No text is longer than the limit, not even that of a trace's damage.
- A line has the outcome, the number and the values that it has with no limit, and the same text if that
  fits. Otherwise it has the start of that text and the mark, and just then is `is_shortened` true.
- The cut leaves just room for the mark, unless it moves back to the start of a number, a string's mark
  or a character.
- It never splits a valid character, a string's mark or a sentence's integer. That it never splits a
  double, or a number in a raw listing, is only tested.

**Saving,** by `deferlog_save_table` and `deferlog_save_entry`:
- It never allocates, panics or loops forever, and changes no byte past the size that it returns.
- It fails just when the piece doesn't fit, and then changes nothing and gives the piece's exact size,
  or 0 if that's 2^48 or more. An entry is no larger than [Traces](#traces) says.
- The piece has its markers, its checksum and its body as in the layout. Which keys it picks is only
  tested.
- `deferlog_table_id` gives the id that the layout describes, and never allocates, panics or loops
  forever.

**Reading a trace,** for any bytes:
- Each step ends, and doesn't panic. Each item begins where the last one ended, up to the trace's end.
- A table or an entry is a piece whose checksum is right, and whose body suits its kind. Damage runs
  just up to the next such piece, and its text has its size and offset.
- So a saved piece is an item, whatever lies before or after it. A table comes back with all of its
  formats, and an entry with its stamp, its record and its table's id.
- An entry's line is what rendering gives under the first earlier table that has that id, within any
  limit. If there's no such table, it's the `no_table` listing, or that of a damaged record.
- No part of an intact piece is taken for a piece, whatever was logged in it. Nor is a run of zeros, or
  a piece with one byte changed. Noticing damage to several bytes is left to the checksum's odds, and
  so is that different tables have different ids.
- Starting a part keeps the tables and the limit, and all of this then holds of that part.
  `deferlog_add_to_checksum` gives the layout's checksum.

## What's only tested
- That rules/ says what printf does. 750,000 sentences are compared with glibc's snprintf, and
  generated formats and records with the slow renderer in plain/, which isn't in the built library.
- The text of a double, in the same two ways.
- The wording of a listing's reason, that a listing is one line of ASCII, and that a string's cut
  doesn't split a character.
- That a limit keeps as much as it can. Generated lines are compared with a plain version that lists
  each character, number and mark, and tries each size in turn.
- The C side: that the macro gives each argument its type and each string its size, and passes them to
  the right export, and that `deferlog_render` in deferlog_macros.h picks the record's entry.
- That a log call with a negative size, a null pointer, an unknown `kind` or an overlap returns the
  right failure and writes nothing, and that no other is refused. 480,000 drawn calls are each judged
  by a plain version of those rules.
- The macros and the generated C, under the address and undefined-behavior sanitizers, with damaged
  records, a 5 GB string, 100,000 arguments and several threads. test/hosts.sh runs these.
- That a save with an impossible size or pointer, or an overlap, returns the right failure and writes
  nothing, in 200,000 drawn calls. And that saving works in crash handlers, on small stacks.
- That equal tables, records and stamps give equal bytes, and that those are the layout's. One table and
  one entry are compared with bytes that a separate program worked out.
- That a damaged trace shows only what was saved, under its own table. Generated traces of several
  builds are damaged in six ways, and compared with a model that knows nothing of the layout.
- A trace reader's time and memory, with and without a limit, by test/c/large_traces.c.
- That the library needs no random bytes. test/hosts.sh checks that none of its code can ask for them, and
  most of the C tests run where they're refused.
- All of the viewer, including where it divides a file into parts, by test/viewer.sh.
  It draws texts, damage, files that are written over or cut, and outputs
  that are slow or fill up, and prints a file of 1 GB.
