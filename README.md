# deferlog
A C library for logging from control loops on 64-bit Linux. A log call only packs a format's number
and its raw arguments into a small record. Later, a reader gives the library that record and the
table of printf-style formats, and gets back text and named values. Your program keeps the clocks
and the ring buffers. The library has no global state, so any thread may call it.

```c
#include <stdio.h>
#include "deferlog_macros.h"

enum { STALLED };

static const deferlog_Format formats[] = {
  [STALLED] = DEFERLOG_FORMAT("%s stalled at %+.2f mm, tick %llu", "part, mm, tick"),
};

int main(void) {
  // In the control loop:
  uint8_t record[44];
  deferlog_IntOrNoRoom packed =
      DEFERLOG_PACK(record, sizeof record, STALLED, "left conveyor belt", 12.5, UINT64_MAX);
  if (packed.kind != deferlog_IntOrNoRoom_ok) return 1;

  // Once, when the reader starts:
  deferlog_Reader reader;
  deferlog_Reader_new((deferlog_FormatSlice){formats, 1}, &reader);

  // And then for each record:
  deferlog_Reader_render(&reader, (deferlog_Bytes){record, (size_t)packed.ok});
  deferlog_Line line = deferlog_Reader_line(&reader);
  fwrite(line.text.data, 1, line.text.size, stdout);
  putchar('\n');

  deferlog_drop_Reader(&reader);
}
```
Save that as app.c, and then:
```sh
stet release deferlog.stet --lib c -o out
cc -O2 -Iout -Iinclude app.c out/libdeferlog.a -pthread -lm -o out/app && out/app
```
```text
left conv[...9 bytes cut] stalled at +12.50 mm, tick 18446744073709551615
```
hosts/c/demo.c builds the same way. It has a ring buffer and two threads, and prints the named
values too. out/deferlog.h documents each type and function.

## Packing
- A record takes 8 bytes, 9 more for each argument, and its strings. The buffer's size is its bound.
- If it's too big, the longest strings are cut to one length, the largest that fits. A UTF-8
  character is never split. If even empty strings wouldn't fit, the call fails for no room.
- `DEFERLOG_PACK` takes up to 16 arguments, and `deferlog_pack` takes an array of any length.
- **The macro calls `strlen` on each `char *`,** since it doesn't see the format. For bytes that
  have no zero after them, even under `%.*s`, pass `deferlog_sized_string(data, size)`.
- An `unsigned char *`, a `signed char *` or a `volatile char *` is an address, so under `%s` it gives
  a raw listing. To log the text at an `unsigned char *p`, pass `(const char *)p` if it ends in a zero
  byte, or else `deferlog_sized_string(p, size)`.
- A sized string whose size is negative, as a failed `read`'s is, is logged as a null string. A buffer
  whose size is negative has no room. Any size from 2^48 up counts as negative.
- A call is *refused* if a string or the array of arguments shares a byte with the buffer. So is one
  with a `deferlog_Arg` or an array that you filled in with a negative size, a null pointer and a size
  above 0, or an unknown `kind`.
- A call that fails writes nothing, and its `kind` is `deferlog_IntOrNoRoom_failed`. If there's no room,
  `failed.needed` is the smallest size that would do. After a refusal it's 0, which
  `deferlog_is_refused(packed)` tests. If both apply, it's no room.
- **Include deferlog_macros.h in each file that logs,** even by `deferlog_pack`. It makes those tests,
  and with deferlog.h alone, such a call aborts the process.
- The macro is quickest with up to eight arguments and three strings, and with the optimizer on. It
  then calls one of the exports named `deferlog_pack_S_N`, which are only there for it.

## Rendering
There are two ways to render, and they give the same text and values.
- **A `deferlog_Reader`** copies and checks the table once, and reuses its memory, so it's the one for
  many records. It only lends its line, until it renders again or is dropped. It's for one thread at
  a time. It takes about 700 bytes for a usual format, and keeps room for the longest sentence and
  strings that it has seen.
- **`deferlog_render(record, formats)`** needs no setting up, and returns a result that's yours until
  you pass it to `deferlog_drop_Rendered`. Include deferlog_macros.h, or it takes longer with each
  format in the table.

| Conversion | Its argument |
|-|-|
| `d i u`, with `hh h l ll j z t` | An integer whose value fits the C type that's named, so `%u` takes no -1 |
| `o x X`, with the same | An integer that fits the signed or the unsigned type of that size. A negative one shows its two's complement, so `%hhx` of -23 is `e9`, and its value is still -23 |
| `f F e E g G a A`, with or without `l` | A float or a double |
| `c` | An integer from -128 to 255 |
| `s` | A string, or a `char *` that's null |
| `p` | Any other pointer |

The flags are `- + space # 0 '`, and a width or a precision may be `*`. A width, or the precision of
anything but a string, can be up to 65,535. There's no `%n`, `%m`, `%1$d`, `%Lf`, `%lc` or `%ls`.
`deferlog_find_fault` checks a format before any record needs it.

If a record disagrees with its format, or the format is faulty or missing, the text is a raw
listing, and the result's `outcome` says why. A damaged record is listed in hex. Zero bytes of
any length are one, so a slot that was never written doesn't read as format 0.
```text
<raw record, format 3: argument 2 has the wrong type> signed 2, float 104.5
<raw record: damaged> 00 00 00 00 ff ff ff ff 01 ff
```
A sentence has its strings' bytes as they were logged, so a string could begin a new line, or imitate
a listing or a cut's mark. A program should go by `outcome`, and by each string value's `cut`.
Records have no checksum, so a changed bit in a number isn't noticed.

## Speed
hosts/c/load.c logs calls of 300 formats in mixed order into a ring, and renders them. test/hosts.sh
builds it as dist/load. It gave these times on one shared x86-64 machine:

| | ns each |
|-|-:|
| Packing, with about 20 ns of the load's own work | 32 |
| Rendering through a reader | 160 |
| Rendering by `deferlog_render` | 480 |

hosts/c/bench.c repeats one call at a time. There, packing takes 2 to 30 ns, and snprintf 50 to 500.

## What's proved
rules/ says what the answers have to be, in functions that are only for claims. These are proved of
the code that's in the built library, if C passes it true sizes and a buffer that overlaps nothing.
The C that turns away other log calls is only tested. Running out of memory would still abort the
process.

**Packing,** by `deferlog_pack` and by each export that the macro calls:
- It never allocates, panics or loops forever, and changes no byte past the size that it returns.
- Once that C has let a call through, it fails only if empty strings wouldn't fit, and then changes
  nothing. A `deferlog_pack_S_N` also turns down a `call` word that doesn't suit its values.
- The record holds the format's number and every number, bit for bit and in order. A string is there
  as its start and an exact count of the rest. It's whole if the record fitted and it's under 4 GiB,
  and otherwise the strings are cut to the largest length that fits. A reader gets all of that back,
  except that up to 3 more bytes of a cut string may count as cut.
- Those exports leave just the bytes that `deferlog_pack` would for the same arguments.

**Rendering,** by `deferlog_render`, `deferlog_render_by` and a `deferlog_Reader`, for any bytes and
any table, and whatever that reader rendered before:
- It ends, and doesn't panic.
- There's a sentence just when the record is undamaged, its format has no fault, and it has as many
  values as the format takes, each of the right type and range. That includes reading the format and
  its names. Otherwise `outcome` has the right reason, and the text begins with `<raw record`.
  `deferlog_find_fault` finds just the same faults.
- Zero bytes of any length are a damaged record, with no number and no values.
- The values are the record's, in order and under the right names.
- A sentence is the format's plain text with each conversion's field in its place, and nothing else.
  An integer's, a character's, a pointer's and a string's field are known byte for byte, for any
  flags, width and precision.
- So an integer has its sign and its exact digits, or in hex and octal those of its two's complement,
  and padding never cuts them. A string that was cut has its mark right after what's shown of it,
  with the exact count of the bytes that were lost.
- As a check on rules/, `%lld` and `%llu` are proved to print what Stet's own library does, and no
  format at all can hide a mark. `o`, `x` and `X` take just the integers that lose no bit in a cast
  to one of the types of their size, and show what the cast to the unsigned one gives.
- A raw listing has each value in order, with exact integers and the same marks. A damaged record's has
  each of its bytes. Hex digits there come from Stet's own library.
- A double's field depends only on its bits and its conversion, and is signed and padded rightly.
  **Its digits are only tested.**

## What's only tested
- That rules/ says what printf does. 750,000 sentences are compared with glibc's snprintf, and
  generated formats and records with the slow renderer in plain/, which isn't in the built library.
- The digits of a double, in the same two ways.
- The wording of a listing's reason, that a listing is one line of ASCII, and that a cut doesn't split
  a character.
- The C side: that the macro gives each argument its type and each string its size, and passes them to
  the right export, and that `deferlog_render` in deferlog_macros.h picks the record's entry.
- That a log call with a negative size, a null pointer, an unknown `kind` or an overlap returns the
  right failure and writes nothing, and that no other is refused. 480,000 drawn calls are each judged
  by a plain version of those rules.
- The macros and the generated C, under the address and undefined-behavior sanitizers, with damaged
  records, a 5 GB string, 100,000 arguments and several threads. test/hosts.sh runs these.
