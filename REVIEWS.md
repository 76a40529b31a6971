# Reviews

## 2027-01-07, of ddd8a3c
I tried a release build through C callers and the viewer. There are two bugs, both in the viewer, and
both need a file that changes while it's read. I found none in the library.

### Bug 1. The viewer prints events that were never saved, if the file is being written over
**Input.** A flight recorder keeps a table and then a ring of entries in one file, and writes over the
oldest. Entry i has the stamp i and the text `tick i, again i`, so a line with two different numbers
was never saved. Build this as README.md builds app.c:
```c
#define _DEFAULT_SOURCE
#include <fcntl.h>
#include <unistd.h>
#include "deferlog_macros.h"

int main(void) {
  static const deferlog_Format formats[] = {DEFERLOG_FORMAT("tick %llu, again %llu", "")};
  deferlog_FormatSlice table = {formats, 1};
  uint8_t piece[200], record[64];
  deferlog_MutableBytes to = {piece, sizeof piece};
  int file = open("live.trace", O_WRONLY | O_CREAT, 0644);
  ssize_t start = write(file, piece, deferlog_save_table(to, table).ok);
  uint64_t id = deferlog_table_id(table).value;
  for (uint64_t i = 0; i < 20000000; i++) {
    size_t size = DEFERLOG_PACK(record, sizeof record, 0, i, i).ok;
    size = deferlog_save_entry(to, id, (deferlog_Bytes){record, size}, i).ok;
    pwrite(file, piece, size, start + i % 1000 * size);
  }
}
```
```sh
./recorder & sleep 1
for i in $(seq 2000); do ./view live.trace; done | grep -vP '^(\d+)\ttick \1, again \1$|^-\t'
```
**The right answer** is no output from grep. An entry that's half written over is damage, since "a
trace never shows an event that I didn't save" (NOTES.md, rule 8), and README.md allows that only once
in four billion times.

**What it did.** 246 of 5,445 runs printed such a line, and 183 of those exited with 0. Most were
ordinary sentences, with the values or the stamp of two different events:
```text
529819	tick 529819, again 528819
597478	tick 597454, again 597454
```
A few said `table not in trace` or `<raw record: damaged>`, though the table and every record were
good. With a ring of 64 KB and 10,000 entries a second, it was 2 runs in 16,042. As a control,
`cat live.trace | view /dev/stdin` printed no such line in 4,137 runs, and nor did the finished file.

### Bug 2. If the file is emptied while it's read, the viewer's last line has part of a number
This one is minor, since there's a message and the exit code is right.

**Input.** A trace has 100,000 entries with the stamp 1 and the text
`tick 1111111111, again 1111111111`. It's emptied, as by logrotate's `copytruncate`, while the
viewer waits for a slow pipe:
```sh
./view c.trace | (sleep 1; : > c.trace; tail -n 2)
```
**The right answer** is whole lines, and then the message and exit code 2. "A number in a sentence
never has bits missing" (rule 4), and whatever forwards the lines doesn't see the message.

**What it did.** It gave the message and exited with 2, but its last line was `1	tick 1`, with no
newline and no mark.

### For the owner to decide
All but the first are gaps that README.md or NOTES.md names. I saw each of them.
1. **Should the viewer warn that its file was replaced?** After `cp new.trace c.trace` in the middle of
   a run, it printed 4,974 entries of the old trace and the last 95,026 of the new, and exited with 0.
   `cat` would do the same. Replacing the file by `mv` is safe.
2. **May a logged string forge a line of the viewer's?** The string `x\n1620\tbrake released` prints as a
   second event, with the stamp 1620. A terminal's escape codes get through too.
3. **Should a reader survive a negative size, as a log call and a save do?** A size of -1, as from a
   failed `read`, aborts the process in `deferlog_render`, `deferlog_Reader_render` and
   `deferlog_TraceReader_next`. So does a format of that size in `deferlog_Reader_new`. Rule 7 says
   that no record, however broken, crashes the reader.
4. **Should a forged trace be able to use up the memory?** One of 6.5 MB, whose format is `%65535d`
   400,000 times, asks for a line of 26 GB. Given 4 GB, the viewer aborted, against rule 7. With
   `--limit 64` it was fine. But a limit doesn't protect a `deferlog_Reader`, which took 1.3 GB to give
   64 bytes for 20,000 such fields.
5. **Should a limit drop a long number whole?** This is NOTES.md's first question. With a limit of 64,
   `%.100f m` of 1.5 gives just `[...line cut]`, where the ticket asks for as much as fits. And the rule
   doesn't cover a number that's logged in two parts, so `at %d.%03d s` can end as `at 12[...line cut]`.

### What I tried, and found nothing wrong with
- 34 million doubles against snprintf, at and beside ties and powers of 2 and 10, with precisions up
  to 65,535. I left out NOTES.md's exception for `%#g`.
- A million drawn calls against snprintf and my own model of cuts and limits, by `deferlog_render` and
  both readers. Their strings had UTF-8 and imitations of the marks, and the limit changed between
  records. Each record was then damaged. 5,000 of them also ran under valgrind.
- The macro with bit-fields, enums, atomics, temporaries and 16 arguments, under 14 sets of gcc's
  options. 17 arguments and types that it can't pack don't compile. There was no clang to try.
- Traces that a separate program wrote from README.md's layout: 3,000 damaged ones of two builds, an
  empty one, one twice over, one inside another's string, and a table that comes late.
- The viewer with a link, a pipe, a folder, a full disk, its own output and odd values of `--limit`.
