// Prints a trace file, with a line for each entry and for each run of damage. It exits with 1 after
// damage or an entry without its table, with 2 if its arguments are wrong or it can't read or print,
// and otherwise with 0.
#define _GNU_SOURCE 1
#include <errno.h>
#include <poll.h>
#include <signal.h>
#include <stdio.h>
#include <stdlib.h>
#include <string.h>
#include <sys/param.h>
#include <sys/stat.h>
#include <unistd.h>

#include "deferlog.h"

enum { WHOLE, INCOMPLETE, FAILED };
enum { MAX_LIMIT = 1000000000 };

// How much of a file is copied at a time. Tests also build the viewer with a small one.
#ifndef WINDOW_SIZE
#define WINDOW_SIZE (1 << 20)
#endif

// These are from README.md's layout.
enum { START_MARKER = 0xfc, END_MARKER = 0xfd, CHECKSUM_SIZE = 10 };

// ---- Writing ----

// It waits for an output that's only full, where stdio would drop the bytes and go on.
static bool write_all(int descriptor, const void *bytes, size_t size) {
  for (size_t done = 0; done < size;) {
    ssize_t count = write(descriptor, (const uint8_t *)bytes + done, size - done);
    if (count >= 0) {
      done += (size_t)count;
    } else if (errno != EAGAIN || poll(&(struct pollfd){.fd = descriptor, .events = POLLOUT}, 1, -1) < 0) {
      return false;
    }
  }
  return true;
}

static _Noreturn void fail(const char *action, const char *object, const char *reason) {
  const char *words[] = {"view: can't ", action, " ", object, ": ", reason, "\n"};
  for (size_t i = 0; i < sizeof words / sizeof *words; i++) write_all(STDERR_FILENO, words[i], strlen(words[i]));
  exit(FAILED);
}

// A text is cleaned in whole blocks, which compile to vector code. The last may run past its end.
enum { OUTPUT_SIZE = 1 << 16, BLOCK_SIZE = 16 };
typedef struct { size_t size; uint8_t bytes[OUTPUT_SIZE + BLOCK_SIZE]; } Output;

static void flush(Output *out) {
  if (!write_all(STDOUT_FILENO, out->bytes, out->size)) fail("print", "the trace", strerror(errno));
  out->size = 0;
}

// A control byte could begin another line, or work a terminal.
static void clean(uint8_t block[BLOCK_SIZE]) {
  for (int i = 0; i < BLOCK_SIZE; i++) {
    bool is_control = ((block[i] < ' ') & (block[i] != '\t')) | (block[i] == 127);
    block[i] = is_control ? '?' : block[i];
  }
}

static void put_clean(Output *out, const void *text, size_t size) {
  for (size_t done = 0, count; done < size; done += count) {
    if (out->size == OUTPUT_SIZE) flush(out);
    uint8_t *to = out->bytes + out->size;
    count = MIN(size - done, OUTPUT_SIZE - out->size);
    memcpy(to, (const uint8_t *)text + done, count);
    for (size_t at = 0; at < count; at += BLOCK_SIZE) clean(to + at);
    out->size += count;
  }
}

static void put_byte(Output *out, uint8_t byte) {
  if (out->size == OUTPUT_SIZE) flush(out);
  out->bytes[out->size++] = byte;
}

static void put_number(Output *out, uint64_t number) {
  if (number >= 10) put_number(out, number / 10);
  put_byte(out, (uint8_t)('0' + number % 10));
}

// Ends a line that has its stamp, or its dash for damage.
static void end_line(Output *out, deferlog_Bytes text) {
  bool has_newline = text.size > 0 && text.data[text.size - 1] == '\n';
  put_byte(out, '\t');
  put_clean(out, text.data, text.size - has_newline);
  put_byte(out, '\n');
}

// ---- Reading ----

// The library looks at a byte more than once, and the file may be written over meanwhile. So the
// library is only given `copy`, which lasts until the next read. `size` is the file's at the start.
typedef struct { const char *path; FILE *stream; size_t size; uint8_t *copy; size_t room; } File;

static _Noreturn void fail_to_read(const File *file) { fail("read", file->path, strerror(errno)); }

// It's 0 for anything but an ordinary file, such as a pipe.
static size_t size_now(const File *file) {
  struct stat status;
  if (fstat(fileno(file->stream), &status) != 0) fail_to_read(file);
  return S_ISREG(status.st_mode) ? (size_t)status.st_size : 0;
}

// It's 0 if that isn't known. A file in /sys, say, always claims more bytes than it has.
static size_t size_at_start(const File *file) {
  size_t size = size_now(file);
  uint8_t last;
  bool lacks_last = size > 0 && pread(fileno(file->stream), &last, 1, (off_t)size - 1) == 0;
  return lacks_last && size_now(file) == size ? 0 : size;
}

static void make_room(File *file, size_t room) {
  if (room > file->room && !(file->copy = realloc(file->copy, file->room = room))) fail_to_read(file);
}

static deferlog_Bytes read_all(File *file) {
  size_t size = 0;
  for (size_t room = 4096; !feof(file->stream); room *= 2) {
    make_room(file, room);
    size += fread(file->copy + size, 1, room - size, file->stream);
    if (ferror(file->stream)) fail_to_read(file);
  }
  return (deferlog_Bytes){file->copy, size};
}

static deferlog_Bytes read_range(File *file, size_t from, size_t to) {
  make_room(file, to - from);
  for (size_t at = from; at < to;) {
    ssize_t count = pread(fileno(file->stream), file->copy + (at - from), to - at, (off_t)at);
    if (count < 0) fail_to_read(file);

    // Once a file has been cut, even a full read may give zeros or another trace.
    if (count == 0 || size_now(file) < file->size) fail("read", file->path, "it has shrunk");
    at += (size_t)count;
  }
  return (deferlog_Bytes){file->copy, to - from};
}

// Reads as much of a range's start as fits in a window.
static deferlog_Bytes read_window(File *file, size_t from, size_t to) {
  return read_range(file, from, MIN(from + WINDOW_SIZE, to));
}

// Returns where the end marker of the piece at `start` is, or 0 if it has none.
static size_t find_end_marker(File *file, size_t start) {
  for (size_t at = start + 1; at < file->size; at += WINDOW_SIZE) {
    deferlog_Bytes window = read_window(file, at, file->size);
    const uint8_t *end = memchr(window.data, END_MARKER, window.size);
    size_t before = end ? (size_t)(end - window.data) : window.size;
    if (memchr(window.data, START_MARKER, before)) return 0;
    if (end) return at + before;
  }
  return 0;
}

// Returns whether a range is followed by its checksum.
static bool has_checksum(File *file, size_t from, size_t to) {
  uint64_t sum = 0;
  for (size_t at = from; at < to; at += WINDOW_SIZE) sum = deferlog_add_to_checksum(sum, read_window(file, at, to));

  deferlog_Bytes saved = read_range(file, to, to + CHECKSUM_SIZE);
  for (int i = 0; i < CHECKSUM_SIZE; i++) {
    if (saved.data[i] != (sum >> 7 * i & 0x7f)) return false;
  }
  return true;
}

// Reads the part of the file that begins at `start`. It isn't empty, and it splits no piece.
static deferlog_Bytes read_part(File *file, size_t start) {
  deferlog_Bytes window = read_window(file, start, file->size);
  const uint8_t *last = memrchr(window.data, START_MARKER, window.size);
  if (!last) return window;

  size_t before = (size_t)(last - window.data);
  if (start + window.size == file->size || memchr(last, END_MARKER, window.size - before)) return window;
  if (before > 0) return (deferlog_Bytes){window.data, before};

  // Damage can look like a piece of any length, so a long one is only held if its checksum is right.
  size_t end = find_end_marker(file, start);
  bool is_piece = end > start + CHECKSUM_SIZE && has_checksum(file, start, end - CHECKSUM_SIZE);
  return is_piece ? read_range(file, start, end + 1) : read_window(file, start, file->size);
}

// ---- Printing ----

// `offset` is where the next item begins. The `damaged` bytes before it haven't been reported yet,
// since their run may go on in the next part.
typedef struct { deferlog_TraceReader reader; size_t offset, damaged; int code; Output out; } View;

static void report_damage(View *view) {
  size_t size = view->damaged;
  if (size == 0) return;

  char text[80];
  sprintf(text, "<damaged trace: %zu byte%s at offset %zu>", size, size == 1 ? "" : "s", view->offset - size);
  put_byte(&view->out, '-');
  end_line(&view->out, (deferlog_Bytes){(uint8_t *)text, strlen(text)});
  view->damaged = 0;
  view->code = INCOMPLETE;
}

static void print_part(View *view, deferlog_Bytes part) {
  deferlog_TraceReader_start_part(&view->reader);
  while (deferlog_TraceReader_next(&view->reader, part)) {
    deferlog_TraceItem item = deferlog_TraceReader_item(&view->reader).value;
    if (item.content.kind == deferlog_TraceContent_damage) {
      view->damaged += (size_t)item.size;
    } else {
      report_damage(view);
    }

    if (item.content.kind == deferlog_TraceContent_entry) {
      put_number(&view->out, item.content.entry.stamp);
      end_line(&view->out, item.content.entry.line.text);
      if (item.content.entry.line.outcome.kind == deferlog_Outcome_no_table) view->code = INCOMPLETE;
    }
    view->offset += (size_t)item.size;
  }

  // If the next read fails, the output then ends on a whole line.
  flush(&view->out);
}

// A file is read in parts, so that it needn't fit in memory. A pipe can't be read again, so it's one part.
static void print_file(View *view, const char *path) {
  File file = {.path = path, .stream = fopen(path, "rb")};
  if (!file.stream) fail_to_read(&file);

  file.size = size_at_start(&file);
  if (file.size == 0) print_part(view, read_all(&file));
  while (view->offset < file.size) print_part(view, read_part(&file, view->offset));
  report_damage(view);
  flush(&view->out);
  free(file.copy);
  fclose(file.stream);
}

// ---- The command ----

// strtoll alone would take spaces and a sign. It gives 0 for no digits, and its largest for too many.
static bool set_limit(deferlog_TraceReader *reader, const char *digits) {
  if (digits[strspn(digits, "0123456789")] != '\0') return false;
  long long limit = strtoll(digits, NULL, 10);
  return limit <= MAX_LIMIT && deferlog_TraceReader_set_limit(reader, limit);
}

int main(int count, char **args) {
  bool has_limit = count > 1 && strcmp(args[1], "--limit") == 0;
  if (count != (has_limit ? 4 : 2)) {
    fprintf(stderr, "usage: view [--limit N] TRACE_FILE\n");
    return FAILED;
  }

  View view = {.code = WHOLE};
  deferlog_TraceReader_new(&view.reader);
  if (has_limit && !set_limit(&view.reader, args[2])) {
    fprintf(stderr, "view: the limit has to be a number from %d to %d\n", deferlog_min_limit, MAX_LIMIT);
    deferlog_drop_TraceReader(&view.reader);
    return FAILED;
  }

  // A failed write would otherwise end the process with no message.
  signal(SIGPIPE, SIG_IGN);
  signal(SIGXFSZ, SIG_IGN);

  print_file(&view, args[count - 1]);
  deferlog_drop_TraceReader(&view.reader);
  return view.code;
}
