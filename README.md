# deferlog
Formatting text takes too long inside a control loop, so this C library puts it off. A log call only
packs a format's number and its raw arguments into a small *record*. Later, you give the library that
record and your table of printf-style formats, and get back text and named values. You can also save
records in a *trace*, which needs nothing else to be read, and print that with the viewer.

Your program keeps the clocks, the ring buffers and the files. The library is for 64-bit Linux. It has
no global state, so any thread may call it.

## An example
This program logs one event, renders it, saves it in a trace and reads that back. Save it as app.c, in
this folder.
```c
#include <stdio.h>
#include "deferlog_macros.h"

// A format's number is its position in the table. The second string names its arguments.
enum { STALLED };
static const deferlog_Format formats[] = {
  [STALLED] = DEFERLOG_FORMAT("%s stalled at %+.2f mm, tick %llu", "part, mm, tick"),
};
static const deferlog_FormatSlice table = {formats, sizeof formats / sizeof *formats};

int main(void) {
  // Log. This is all that the control loop does. The slot is too small for the whole string.
  uint8_t slot[44];
  deferlog_IntOrNoRoom packed =
      DEFERLOG_PACK(slot, sizeof slot, STALLED, "left conveyor belt", 12.5, UINT64_MAX);
  if (packed.kind != deferlog_IntOrNoRoom_ok) return 1;
  deferlog_Bytes record = {slot, (size_t)packed.ok};

  // Render. One reader does for any number of records.
  deferlog_Reader reader;
  deferlog_Reader_new(table, &reader);
  deferlog_Reader_render(&reader, record);
  deferlog_Line line = deferlog_Reader_line(&reader);
  printf("%.*s\n", (int)line.text.size, line.text.data);
  deferlog_drop_Reader(&reader);

  // Save the table once, and then an entry for each record. This one's stamp is 1500.
  uint8_t trace[256];
  uint64_t id = deferlog_table_id(table).value;
  deferlog_IntOrNoRoom saved = deferlog_save_table((deferlog_MutableBytes){trace, sizeof trace}, table);
  if (saved.kind != deferlog_IntOrNoRoom_ok) return 1;
  size_t size = (size_t)saved.ok;

  saved = deferlog_save_entry((deferlog_MutableBytes){trace + size, sizeof trace - size}, id, record, 1500);
  if (saved.kind != deferlog_IntOrNoRoom_ok) return 1;
  size += (size_t)saved.ok;

  FILE *file = fopen("out/app.trace", "wb");
  if (!file || fwrite(trace, 1, size, file) != size || fclose(file) != 0) return 1;

  // Read the trace, as any later build could. This reader keeps each text within 64 bytes.
  deferlog_TraceReader items;
  deferlog_TraceReader_new(&items);
  if (!deferlog_TraceReader_set_limit(&items, 64)) return 1;
  while (deferlog_TraceReader_next(&items, (deferlog_Bytes){trace, size})) {
    deferlog_TraceItem item = deferlog_TraceReader_item(&items).value;
    if (item.content.kind != deferlog_TraceContent_entry) continue;
    deferlog_Bytes text = item.content.entry.line.text;
    printf("%.*s\n", (int)text.size, text.data);
  }
  deferlog_drop_TraceReader(&items);
}
```
Build the library and the program, and run it.
```sh
stet build --lib c deferlog.stet -o out
cc -O2 -Iout -Iinclude app.c out/libdeferlog.a -pthread -lm -o out/app
out/app
```
```text
left conv[...9 bytes cut] stalled at +12.50 mm, tick 18446744073709551615
left conv[...9 bytes cut] stalled at +12.50 mm, tic[...line cut]
```
Then build the viewer, and print the trace with it.
```sh
cc -O2 -Iout hosts/c/view.c out/libdeferlog.a -pthread -lm -o out/view
out/view out/app.trace
```
```text
1500	left conv[...9 bytes cut] stalled at +12.50 mm, tick 18446744073709551615
```
For a library that you'll ship, write `stet release` in place of `stet build`. That first runs the
proofs and the tests, which takes a few minutes. out/deferlog.h documents each type and function, and
hosts/c/demo.c is a larger example, with a ring buffer, two threads and named values.

## Logging
`DEFERLOG_PACK` takes up to 16 arguments, and `deferlog_pack` takes an array of any length. A record
takes 8 bytes, 9 more for each argument, and its strings. If that's too big for your buffer, the longest
strings are cut to one length, the largest that fits, and no UTF-8 character is split.

A call that fails writes nothing. If there's *no room* even for empty strings, `failed.needed` is the
smallest size that would do. Otherwise the call was *refused*, which `deferlog_is_refused` tests. That
happens if a string or the array shares a byte with the buffer, or if you filled in a `deferlog_Arg` or
an array with a negative size, a null pointer and a size above 0, or an unknown `kind`.

- **Include deferlog_macros.h in each file that logs or saves.** With deferlog.h alone, a call that
  should be refused aborts the process.
- **The macro calls `strlen` on each `char *`,** since it doesn't see the format. For bytes that have no
  zero after them, even under `%.*s`, pass `deferlog_sized_string(data, size)`. If that size is
  negative, as a failed `read`'s is, you log a null string.
- An `unsigned char *`, a `signed char *` or a `volatile char *` is logged as an address. To log its
  text, cast it to `const char *`, or pass a sized string.
- With `-O2 -g`, log calls take about 12 times as long to compile as snprintf's.

## Rendering
A `deferlog_Reader` copies and checks the table once, and reuses its memory, so it suits many records.
It's for one thread at a time, and it only lends its line, until it renders again or is dropped.
`deferlog_render(record, table)` gives the same text and values with no setting up, and its result is
yours until you pass it to `deferlog_drop_Rendered`.

| Conversion | Its argument |
|-|-|
| `d i u`, with `hh h l ll j z t` | An integer whose value fits the C type that's named, so `%u` takes no -1 |
| `o x X`, with the same | An integer that fits the signed or the unsigned type of that size. A negative one shows its two's complement, so `%hhx` of -23 is `e9`, and its value is still -23 |
| `f F e E g G a A`, with or without `l` | A float or a double |
| `c` | An integer from -128 to 255 |
| `s` | A string, or a `char *` that's null |
| `p` | Any other pointer |

The flags are `- + space # 0 '`, and a width or a precision may be `*`. A width, or the precision of
anything but a string, can be up to 65,535. There's no `%n`, `%m`, `%1$d`, `%Lf`, `%lc` or `%ls`.
`deferlog_find_fault` checks a format before any record needs it.

If a record is damaged or disagrees with its format, or the format is faulty or missing, the text is a
*raw listing*, and the line's `outcome` says why.
```text
<raw record, format 3: argument 2 has the wrong type> signed 2, float 104.5
<raw record: damaged> 00 00 00 00 ff ff ff ff 01 ff
```
- **A logged string can imitate a listing or a mark,** or begin a new line. So a program should go by
  `outcome`, by `is_shortened` and by each string value's `cut`.
- **A negative size aborts the process** if you give it to either reader or to `deferlog_render`.
- **The bytes mustn't change during a call.** Copy a record or a trace that's still being written, and
  read the copy.
- **A reader mustn't be given a record that it has lent,** such as one that was logged as a string.
  Nothing refuses that, and the text may be wrong, so copy it first.
- A bare record has no checksum, so a changed bit in a number is only noticed in a trace.

### Limiting a line's length
`deferlog_Reader_set_limit` keeps each text within a number of bytes, and `deferlog_Reader_remove_limit`
lifts that again. A trace reader has the same two calls. A new reader has no limit, and a change applies
from the next record or item on. A limit under 64 is refused, so the call returns false and changes nothing.

A text that's too long loses its end to `[...line cut]`, which counts toward the limit, and the values
are all still there. The text keeps as much as it can without splitting a UTF-8 character, a logged
number or a shortened string's mark, so you never see `tick 1844[...line cut]`.

- A limit may cut between the two numbers of `%d.%03d`, so 12.034 can end as `12[...line cut]`.
- **A limit doesn't bound a `deferlog_Reader`'s memory,** since that writes the whole text first.
- **Give a trace reader a limit if you don't trust the trace.** A forged one of a few megabytes can ask
  for a line of many gigabytes, and running out of memory aborts the process.

## Traces
A trace is pieces, end to end. A *table piece* holds a table of formats, and an *entry* holds a record,
a stamp that you choose, and the id of its table. Get the id once, since that reads the whole table.

### Saving
A save allocates nothing, and its own frames take under 1 KB of stack, so a crash handler may call it.
Link with `-Wl,-z,now`, so that the first call doesn't use more to look up `memcpy`.

An entry takes at most 32 bytes more than its record, and one more for each 100 of the record's. A save
fails as a log call does, so to learn a piece's exact size, save it into an empty buffer and read
`failed.needed`.

### Reading
A `deferlog_TraceReader` gives each table, entry and run of damage as an *item*, with its offset and size.
It's for one trace and one thread at a time, and it only lends its item, until it moves on or is dropped.
An entry is rendered under its own table, if an intact copy of that came anywhere earlier, so traces may
be joined or interleaved. Otherwise it's a raw listing whose `outcome` is `no_table`.

Pass the whole trace, unchanged, to each `deferlog_TraceReader_next`. Or read it in parts that split no
piece, and call `deferlog_TraceReader_start_part` before each. The reader then keeps its tables and its
limit, but offsets and runs of damage begin again. `deferlog_add_to_checksum` helps you find out whether
a long stretch is a piece, without holding it.

- **A trace reader can't follow a growing trace,** since a half-written entry becomes damage.
- **Damage, or another table, may pass for the real thing.** The checksum and the id each have 64 bits,
  so for random changes that's under once in four billion times. Neither stops a forger.
- **Two tables that swap formats 32,767 bytes apart can share an id.** That was measured at about once in
  200,000, which is far worse than those odds. One table's entries are then read under the other.

### Viewing
`view [--limit N] FILE` prints one line for each entry, and one for each run of damage. N is from 64 to
1000000000, and limits the text after the tab.
```text
1500	brake 2 engaged
-	<damaged trace: 37 bytes at offset 4096>
1620	<raw record, format 1: table not in trace> signed 2
```
It exits with 1 after damage or an entry without its table. It exits with 2 and a message if its arguments
are wrong, if it can't read or print, or if the file shrinks. Otherwise it exits with 0.

- It prints `?` for each control byte but a tab, so that no string can forge a line.
- A named file needn't fit in memory, but a pipe is held whole.
- The file may be written over while it's read, and an entry that's half written over is damage. But
  **the viewer doesn't warn that its file was replaced,** so after a `cp` it may print some of each trace.
- After a failed write it prints nothing more, so **a last line that has no newline isn't whole.**

### The layout
Later versions have to read this. A piece whose body has n bytes takes 13 + n + ⌈n / 100⌉.

| Bytes | What they are |
|-|-|
| 1 | The start marker, `FC` |
| 1 | The kind, which is `T` for a table or `E` for an entry |
| n | The body, in blocks of 100 bytes. Each byte has its block's key added to it, modulo 256 |
| ⌈n / 100⌉ | Each block's key. It's the smallest even number above 0 that makes no byte a marker |
| 10 | The CRC-64/XZ of all the bytes above, 7 bits to a byte, the lowest first |
| 1 | The end marker, `FD` |

No marker is inside a piece, so the next one can be found from anywhere, and a logged string is never
taken for one. A *word* below is 8 bytes, and all numbers are little-endian.
- **A table's body** has, for each format in order, a word for its text's size, a word for its names'
  size, its text and its names. Its **id** is the CRC-64/XZ of that body, without the keys added.
- **An entry's body** is a word for its table's id, a word for the stamp, and the record.
- **A record** has 4 bytes for its format's number, and 4 for the cap. Then each argument has a tag
  byte and a word: 1 and a signed integer, 2 and an unsigned one, 3 and a double's bits, 4 and an
  address, 5 and a string's whole size, or 6 and 0 for a null string. A string's bytes follow its
  word, but no more of them than the cap.

## Speed
test/speed/load.c logs calls of 300 formats in mixed order. On one shared x86-64 machine, a log call took
32 ns, of which about 20 were the load's own work. Rendering took 160 ns through a reader, and 480 ns by
`deferlog_render`. A trace of 5 million entries, in 370 MB, is read in about 3 s.

The macro is quickest with up to eight arguments and three strings, and with the optimizer on. Include
deferlog_macros.h where you call `deferlog_render` too, or it takes longer with each format in the table.

## What's proved
These are proved of the library's Stet code, and rules/ has their exact wording. The proofs assume true
sizes, a buffer that overlaps nothing, bytes that don't change during a call, and enough memory.
- **Logging and saving** always end, and never allocate or panic. They fail just when there's no room,
  and otherwise write a record or a piece in the layout above, and nothing past it.
- **You get back what you logged.** Numbers come back bit for bit. Strings are cut only if the record is
  too big or they reach 4 GiB, and a text with no limit says exactly how many bytes each lost.
- **Rendering** ends without a panic, for any bytes and any table. There's a sentence just when the record
  agrees with its format, and otherwise a raw listing with the right reason. The text is exactly what
  rules/ says, apart from how a double is written, and the values have the right names.
- **A limit** is never exceeded, and changes only a text that's over it. It splits no character, no
  string's mark and no integer in a sentence.
- **Reading a trace** ends without a panic, for any bytes. Every intact piece is found, and all else is
  reported as damage, including a piece with one changed byte. An entry is read under the first earlier
  table that has its id.

## What's only tested
- No C is proved, so the macros, their refusals and the viewer are only tested.
- That a sentence is what printf would print, and how a double is written, are tested against glibc's
  snprintf and the slow renderer in plain/.
- Tests check the wording of a listing's reason, that a listing is one line of ASCII, and that a string's
  cut splits no character. They also check that a limit keeps as much as it can, and splits no double and
  no number in a listing.
- Tests check which keys a piece gets, so that equal input gives equal bytes, and that damage to
  several bytes is noticed.
- The readers' time and memory are only tested, and so are saving from a crash handler and running
  without random bytes.

`stet prove --thorough` runs the proofs, and `stet test --thorough --scripts` runs all of the tests.
