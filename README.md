# deferlog
A C library for logging from control loops on 64-bit Linux. A log call only packs a format's number
and its raw arguments into a small record. Later, a reader gives the library that record and the
table of printf-style formats, and gets back text and named values. Your program keeps the clocks
and the ring buffers. The library has no global state, so any thread may call it.

```c
#include <stdio.h>
#include "deferlog_macros.h"

enum { STALLED };

static const deferlog_Format formats[] = {
  [STALLED] = DEFERLOG_FORMAT("%s stalled at %+.2f mm, tick %llu", "part, mm, tick"),
};

int main(void) {
  // In the control loop:
  uint8_t record[44];
  deferlog_IntOrNoRoom packed =
      DEFERLOG_PACK(record, sizeof record, STALLED, "left conveyor belt", 12.5, UINT64_MAX);
  if (packed.kind != deferlog_IntOrNoRoom_ok) return 1;

  // Once, when the reader starts:
  deferlog_Reader reader;
  deferlog_Reader_new((deferlog_FormatSlice){formats, 1}, &reader);

  // And then for each record:
  deferlog_Reader_render(&reader, (deferlog_Bytes){record, (size_t)packed.ok});
  deferlog_Line line = deferlog_Reader_line(&reader);
  fwrite(line.text.data, 1, line.text.size, stdout);
  putchar('\n');

  deferlog_drop_Reader(&reader);
}
```
Save that as app.c, and then:
```sh
stet release deferlog.stet --lib c -o out
cc -O2 -Iout -Iinclude app.c out/libdeferlog.a -pthread -lm -o out/app && out/app
```
```text
left conv[...9 bytes cut] stalled at +12.50 mm, tick 18446744073709551615
```
hosts/c/demo.c builds the same way. It has a ring buffer and two threads, and prints the named
values too. out/deferlog.h documents each type and function.

## Packing
- A record takes 8 bytes, 9 more for each argument, and its strings. The buffer's size is its bound.
- If it's too big, the longest strings are cut to one length, the largest that fits. A UTF-8
  character is never split. If even empty strings wouldn't fit, the call fails and writes nothing.
- `DEFERLOG_PACK` takes up to 16 arguments, and `deferlog_pack` takes an array of any length.
- **The macro calls `strlen` on each `char *`,** since it doesn't see the format. For bytes that
  have no zero after them, even under `%.*s`, pass `deferlog_sized_string(data, size)`.
- The buffer mustn't overlap the arguments or their strings. If it does, the process aborts.
- The macro is quickest with up to eight arguments and three strings, and with the optimizer on. It
  then calls one of the exports named `deferlog_pack_S_N`, which are only there for it.

## Rendering
There are two ways to render, and they give the same text and values.
- **A `deferlog_Reader`** copies and checks the table once, and reuses its memory, so it's the one for
  many records. It only lends its line, until it renders again or is dropped. It's for one thread at
  a time. It takes about 700 bytes for a usual format, and keeps room for the longest sentence and
  strings that it has seen.
- **`deferlog_render(record, formats)`** needs no setting up, and returns a result that's yours until
  you pass it to `deferlog_drop_Rendered`. Include deferlog_macros.h, or it takes longer with each
  format in the table.

| Conversion | Its argument |
|-|-|
| `d i o u x X`, with `hh h l ll j z t` | An integer whose value fits the C type that's named, so `%x` refuses -1 |
| `f F e E g G a A`, with or without `l` | A float or a double |
| `c` | An integer from -128 to 255 |
| `s` | A string, or a `char *` that's null |
| `p` | Any other pointer |

The flags are `- + space # 0 '`, and a width or a precision may be `*`. A width, or the precision of
anything but a string, can be up to 65,535. There's no `%n`, `%m`, `%1$d`, `%Lf`, `%lc` or `%ls`.
`deferlog_find_fault` checks a format before any record needs it.

If a record disagrees with its format, or the format is faulty or missing, the text is a raw
listing, and the result's `outcome` says why. A damaged record is listed in hex.
```text
<raw record, format 3: argument 2 has the wrong type> signed 2, float 104.5
<raw record: damaged> 00 00 00 00 ff ff ff ff 01 ff
```
A sentence has its strings' bytes as they were logged, so a string could imitate a listing or a
cut's mark. A program should go by `outcome`, and by each string value's `cut`. Records have no
checksum, so a changed bit in a number isn't noticed.

## Speed
hosts/c/load.c logs calls of 300 formats in mixed order into a ring, and renders them. test/hosts.sh
builds it as dist/load. It gave these times on one shared x86-64 machine:

| | ns each |
|-|-:|
| Packing, with about 20 ns of the load's own work | 32 |
| Rendering through a reader | 160 |
| Rendering by `deferlog_render` | 480 |

hosts/c/bench.c repeats one call at a time. There, packing takes 2 to 30 ns, and snprintf 50 to 500.

## What's proved
- Packing never allocates, panics or loops forever, and changes no byte past the size that it
  returns. That covers `deferlog_pack`, and the exports that the macro calls.
- `deferlog_pack` fails only if empty strings wouldn't fit, and then changes nothing.
- Its record holds the format's number and every number, bit for bit. A string is there as its start
  and an exact count of the rest. It's whole if the record fitted and it's under 4 GiB. The code that
  reads values for a raw listing gets all of that back.
- Any text that isn't a sentence begins with `<raw record`.
- Rendering ends, and doesn't panic, for any bytes and any table. Running out of memory would still
  abort the process.

plain/ has a slow, plain renderer, which isn't in the built library. **These are proved of it, and
the real one is only tested to give the same answers:**
- There's a sentence just when the record has as many values as its format takes, each of the right
  type and range, and the format has no fault. Reading the format and its names is only tested.
- The named values are the record's.
- A sentence has the mark of each string that was cut. The mark's place and count are only tested.
- The sign and digits that an integer conversion makes are exactly the logged number, and padding
  never cuts them. Joining the fields into a sentence is only tested.

## What's only tested
- That the macro and its exports make the same record as `deferlog_pack`, and fail when it does.
- That both ways of rendering agree with the plain renderer, on generated formats and records.
- Flags, widths, precisions and floats. Half a million sentences are compared with glibc's snprintf.
- The contents of raw listings, the names of values, and that a cut doesn't split a character.
- The macros and the generated C, under the address and undefined-behavior sanitizers, with damaged
  records, a 5 GB string, 100,000 arguments and several threads. test/hosts.sh runs these.
