# Reviews
Bugs 1 to 4 below have since been mended, and a string can no longer forge a line of the viewer's
(question 2). The owner has settled the other questions as built.

## 2027-01-07, of ddd8a3c
I tried a release build through C callers and the viewer. There are two bugs, both in the viewer, and
both need a file that changes while it's read. I found none in the library.

### Bug 1. The viewer prints events that were never saved, if the file is being written over
**Input.** A flight recorder keeps a table and then a ring of entries in one file, and writes over the
oldest. Entry i has the stamp i and the text `tick i, again i`, so a line with two different numbers
was never saved. Build this as README.md builds app.c:
```c
#define _DEFAULT_SOURCE
#include <fcntl.h>
#include <unistd.h>
#include "deferlog_macros.h"

int main(void) {
  static const deferlog_Format formats[] = {DEFERLOG_FORMAT("tick %llu, again %llu", "")};
  deferlog_FormatSlice table = {formats, 1};
  uint8_t piece[200], record[64];
  deferlog_MutableBytes to = {piece, sizeof piece};
  int file = open("live.trace", O_WRONLY | O_CREAT, 0644);
  ssize_t start = write(file, piece, deferlog_save_table(to, table).ok);
  uint64_t id = deferlog_table_id(table).value;
  for (uint64_t i = 0; i < 20000000; i++) {
    size_t size = DEFERLOG_PACK(record, sizeof record, 0, i, i).ok;
    size = deferlog_save_entry(to, id, (deferlog_Bytes){record, size}, i).ok;
    pwrite(file, piece, size, start + i % 1000 * size);
  }
}
```
```sh
./recorder & sleep 1
for i in $(seq 2000); do ./view live.trace; done | grep -vP '^(\d+)\ttick \1, again \1$|^-\t'
```
**The right answer** is no output from grep. An entry that's half written over is damage, since "a
trace never shows an event that I didn't save" (NOTES.md, rule 8), and README.md allows that only once
in four billion times.

**What it did.** 246 of 5,445 runs printed such a line, and 183 of those exited with 0. Most were
ordinary sentences, with the values or the stamp of two different events:
```text
529819	tick 529819, again 528819
597478	tick 597454, again 597454
```
A few said `table not in trace` or `<raw record: damaged>`, though the table and every record were
good. With a ring of 64 KB and 10,000 entries a second, it was 2 runs in 16,042. As a control,
`cat live.trace | view /dev/stdin` printed no such line in 4,137 runs, and nor did the finished file.

### Bug 2. If the file is emptied while it's read, the viewer's last line has part of a number
This one is minor, since there's a message and the exit code is right.

**Input.** A trace has 100,000 entries with the stamp 1 and the text
`tick 1111111111, again 1111111111`. It's emptied, as by logrotate's `copytruncate`, while the
viewer waits for a slow pipe:
```sh
./view c.trace | (sleep 1; : > c.trace; tail -n 2)
```
**The right answer** is whole lines, and then the message and exit code 2. "A number in a sentence
never has bits missing" (rule 4), and whatever forwards the lines doesn't see the message.

**What it did.** It gave the message and exited with 2, but its last line was `1	tick 1`, with no
newline and no mark.

### For the owner to decide
All but the first are gaps that README.md or NOTES.md names. I saw each of them.
1. **Should the viewer warn that its file was replaced?** After `cp new.trace c.trace` in the middle of
   a run, it printed 4,974 entries of the old trace and the last 95,026 of the new, and exited with 0.
   `cat` would do the same. Replacing the file by `mv` is safe.
2. **May a logged string forge a line of the viewer's?** The string `x\n1620\tbrake released` prints as a
   second event, with the stamp 1620. A terminal's escape codes get through too.
3. **Should a reader survive a negative size, as a log call and a save do?** A size of -1, as from a
   failed `read`, aborts the process in `deferlog_render`, `deferlog_Reader_render` and
   `deferlog_TraceReader_next`. So does a format of that size in `deferlog_Reader_new`. Rule 7 says
   that no record, however broken, crashes the reader.
4. **Should a forged trace be able to use up the memory?** One of 6.5 MB, whose format is `%65535d`
   400,000 times, asks for a line of 26 GB. Given 4 GB, the viewer aborted, against rule 7. With
   `--limit 64` it was fine. But a limit doesn't protect a `deferlog_Reader`, which took 1.3 GB to give
   64 bytes for 20,000 such fields.
5. **Should a limit drop a long number whole?** This is NOTES.md's first question. With a limit of 64,
   `%.100f m` of 1.5 gives just `[...line cut]`, where the ticket asks for as much as fits. And the rule
   doesn't cover a number that's logged in two parts, so `at %d.%03d s` can end as `at 12[...line cut]`.

### What I tried, and found nothing wrong with
- 34 million doubles against snprintf, at and beside ties and powers of 2 and 10, with precisions up
  to 65,535. I left out NOTES.md's exception for `%#g`.
- A million drawn calls against snprintf and my own model of cuts and limits, by `deferlog_render` and
  both readers. Their strings had UTF-8 and imitations of the marks, and the limit changed between
  records. Each record was then damaged. 5,000 of them also ran under valgrind.
- The macro with bit-fields, enums, atomics, temporaries and 16 arguments, under 14 sets of gcc's
  options. 17 arguments and types that it can't pack don't compile. There was no clang to try.
- Traces that a separate program wrote from README.md's layout: 3,000 damaged ones of two builds, an
  empty one, one twice over, one inside another's string, and a table that comes late.
- The viewer with a link, a pipe, a folder, a full disk, its own output and odd values of `--limit`.

## 2027-01-07, of e0ec70f
A second review of the same code, again with a release build. It looked at what the first didn't: the
system around the library, output that fails for a while, the tables' ids, and how time grows. There
are two more bugs. Both are minor, since each has a message and a failing exit code. The two above are
still open.

### Bug 3. After a failed write, the viewer goes on, and prints lines that were never saved
**Input.** t.trace is a table and 100,000 entries. As in bug 1, entry i has the stamp i and the text
`tick i, again i`, but nothing changes the file. The output is a slow pipe that another program has
left non-blocking:
```sh
python3 -c 'import os; os.set_blocking(1, False); os.execv("./view", ["view", "t.trace"])' |
  python3 -c 'import os, time
while b := os.read(0, 4096): os.write(1, b); time.sleep(.001)' > out.txt
grep -vP '^(\d+)\ttick \1, again \1$' out.txt
```
**The right answer** is all of the lines, or else the start of them and then the message and exit code
2, which is how `cat` fails there. "A number in a sentence never has bits missing" (rule 4), and "a
trace never shows an event that I didn't save" (rule 8).

**What it did.** In each of six runs it printed about 8,000 of the lines, from all over the trace, with
nothing to mark the gaps. About 40 were broken, and most of those looked like whole lines with a wrong
number. The message and exit code 2 came only at the end.
```text
11092	tick 11092, again 11092
11093	tick 1109
13422	tick 13422, again 13422
```
It's the same for an ordinary file that's full for a moment. I gave the output a size limit of 1 MiB,
and lifted it after half a second. Of 5 million lines, a million were missing from the middle, and one
was `36063	tick 36063tick 1063884, again 1063884`.

### Bug 4. A trace with nine tables aborts the reader, on a system that has no `getrandom`
That's a kernel before 3.17, or a sandbox that denies the call.

**Input.** A good trace has nine different tables, `build 0` to `build 8`, with an entry under each. I
ran the viewer under a seccomp filter that gives ENOSYS for `getrandom`. Linking it with this is a
quicker way to see the same:
```c
#include <errno.h>
#include <stddef.h>
int getentropy(void *bytes, size_t size) { errno = ENOSYS; return -1; }
```
**The right answer** is nine lines and exit code 0. No trace may crash the reader (rule 7). README.md
asks only for 64-bit Linux, and says that the program keeps the clocks and the files, and that the
library has no global state. Nothing says that it needs random bytes from the system.

**What it did.** It printed `deferlog: Entropy` and aborted, with none of the lines in its output file.
With eight tables it's fine, so a user's own tests would hardly show it. `deferlog_Reader_new` aborts
in the same way for a format with 17 names, and not for one with 16.

### For the owner to decide
These follow the five above. I saw each of them.

6. **Is the id strong enough for a table of over 32 KB?** README.md gives once in four billion "at
   most". But if two builds swap two formats of one length that begin 32,767 bytes apart, the ids were
   equal in 28 of 6 million drawn pairs of texts, or about once in 200,000. At 32,766 bytes it was none
   in 3 million. One such table is `"brake 80425 engaged "`, a format of 32,715 `x`, and
   `"valve 43839 released"`, with no names. It and its reverse both have the id `10b08b0ee664b993`. In a
   trace with both, the valve's entry printed as the brake's, with exit code 0. I chose that distance,
   and it's rare enough that README.md's odds may well hold overall, so I don't call it a bug.
7. **Should a trace reader be able to follow a trace that grows?** I gave it a trace that ended 20 bytes
   into an entry, and then the finished trace. That entry became two items of damage, and was never
   given. deferlog.h says to pass the same trace each time, but README.md's "Reading" only says to pass
   the whole trace.
8. **Should a reader take a record that it has lent?** A gateway logs another node's record as a string,
   and the reader's program passes that value straight back to `deferlog_Reader_render`. With
   `from %s: %s` for both, `from a rather long name of a node: stop` came out as the sentence
   `from e of a nodeng name of a node: stop`. The loan ends when the reader renders again, so the
   mistake is the caller's, but nothing refuses it, as a log call refuses an overlap.
9. **Should the viewer hold all of a piped trace?** `cat big.trace | view /dev/stdin` took 275 MB for
   280 MB of small entries under one table, as it would from `zcat`. Rule 12 says that memory grows
   only with the distinct tables and the largest item. A named file is mapped instead.
10. **Is the macro's time to compile acceptable?** With gcc 12 and `-O2 -g`, 2,000 log calls in small
    functions took 35 s, where the same calls of snprintf took 3 s. With 1,000 calls of up to eight
    arguments in one function, `-O2` took 71 s. At `-O0` that's under 2 s.

### What I tried, and found nothing wrong with
- Threads: 2,000 new processes in which three trace readers start at once, a reader that's passed to a
  new thread for each item, one that goes on after `fork`, and results that are dropped by another
  thread than made them. 12,000 short threads left no memory behind.
- Linking: static, static PIE, LTO, the thread sanitizer, calls from constructors and destructors, and
  a plug-in that's loaded twice. Packing and saving there call no `malloc`, even on a new thread. They
  leave `errno` alone. `-fpack-struct` doesn't compile, which is safe.
- About 1.5 million drawn calls with each string, buffer, record, format and trace next to a page that
  can't be read. They had every conversion but `%#g`, with `*` for the width and the precision, and the
  1.1 million with room to spare were compared with snprintf. The three ways of rendering agreed, even
  after their inputs were wiped.
- Time, with 100,000 and 400,000 arguments: names, wide fields, subnormals, a mismatch in the last
  argument, and many strings that tie for the cut, each with and without a limit. It grew about in
  proportion.
- The viewer on a file of 5 GB whose only entry is at the end.
