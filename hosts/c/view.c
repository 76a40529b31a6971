// Prints a trace file, with a line for each entry and for each run of damage. It exits with 1 after
// damage or an entry without its table, with 2 if its arguments are wrong or it can't read or print,
// and otherwise with 0.
#define _DEFAULT_SOURCE
#include <errno.h>
#include <inttypes.h>
#include <signal.h>
#include <stdio.h>
#include <stdlib.h>
#include <string.h>
#include <sys/mman.h>
#include <sys/stat.h>
#include <unistd.h>

#include "deferlog.h"

enum { WHOLE, INCOMPLETE, FAILED };
enum { MAX_LIMIT = 1000000000 };

static _Noreturn void fail(const char *action, const char *object) {
  fprintf(stderr, "view: can't %s %s: %s\n", action, object, strerror(errno));
  exit(FAILED);
}

// A mapped file raises SIGBUS if its disk fails, or if it shrinks.
static void fail_in_mapped_file(int signal_number) {
  static const char message[] = "view: can't read the rest of the file\n";
  (void)signal_number;
  (void)!write(STDERR_FILENO, message, sizeof message - 1);
  _exit(FAILED);
}

// A file is mapped if it can be, so that it needn't fit in memory. A pipe can't be.
static deferlog_Bytes load(const char *path) {
  struct stat status;
  FILE *file = fopen(path, "rb");
  if (!file || fstat(fileno(file), &status) != 0) fail("read", path);

  signal(SIGBUS, fail_in_mapped_file);
  void *mapped = mmap(NULL, (size_t)status.st_size, PROT_READ, MAP_PRIVATE, fileno(file), 0);
  if (mapped != MAP_FAILED) return (deferlog_Bytes){mapped, (size_t)status.st_size};

  static uint8_t *bytes;
  size_t size = 0;
  for (size_t room = 4096; !feof(file); room *= 2) {
    if (!(bytes = realloc(bytes, room))) fail("read", path);
    size += fread(bytes + size, 1, room - size, file);
    if (ferror(file)) fail("read", path);
  }
  return (deferlog_Bytes){bytes, size};
}

static void print_line(deferlog_Bytes text) {
  if (text.size) fwrite(text.data, 1, text.size, stdout);
  putchar('\n');
}

// strtoll alone would take spaces and a sign. It gives 0 for no digits, and its largest for too many.
static bool set_limit(deferlog_TraceReader *reader, const char *digits) {
  if (digits[strspn(digits, "0123456789")] != '\0') return false;
  long long limit = strtoll(digits, NULL, 10);
  return limit <= MAX_LIMIT && deferlog_TraceReader_set_limit(reader, limit);
}

int main(int count, char **args) {
  bool has_limit = count > 1 && strcmp(args[1], "--limit") == 0;
  if (count != (has_limit ? 4 : 2)) {
    fprintf(stderr, "usage: view [--limit N] TRACE_FILE\n");
    return FAILED;
  }

  deferlog_TraceReader reader;
  deferlog_TraceReader_new(&reader);
  if (has_limit && !set_limit(&reader, args[2])) {
    fprintf(stderr, "view: the limit has to be a number from %d to %d\n", deferlog_min_limit, MAX_LIMIT);
    deferlog_drop_TraceReader(&reader);
    return FAILED;
  }

  deferlog_Bytes trace = load(args[count - 1]);
  int code = WHOLE;
  while (deferlog_TraceReader_next(&reader, trace)) {
    deferlog_TraceContent content = deferlog_TraceReader_item(&reader).value.content;
    if (content.kind == deferlog_TraceContent_entry) {
      printf("%" PRIu64 "\t", content.entry.stamp);
      print_line(content.entry.line.text);
      if (content.entry.line.outcome.kind == deferlog_Outcome_no_table) code = INCOMPLETE;
    } else if (content.kind == deferlog_TraceContent_damage) {
      printf("-\t");
      print_line(content.damage);
      code = INCOMPLETE;
    }
  }

  deferlog_drop_TraceReader(&reader);
  if (fflush(stdout) != 0 || ferror(stdout)) fail("print", "the trace");
  return code;
}
