// Prints a trace file, with a line for each entry and for each run of damage. It exits with 1 after
// damage or an entry without its table, with 2 if it can't read or print, and otherwise with 0.
#define _DEFAULT_SOURCE
#include <errno.h>
#include <inttypes.h>
#include <signal.h>
#include <stdio.h>
#include <stdlib.h>
#include <string.h>
#include <sys/mman.h>
#include <sys/stat.h>
#include <unistd.h>

#include "deferlog.h"

enum { WHOLE, INCOMPLETE, FAILED };

static _Noreturn void fail(const char *action, const char *object) {
  fprintf(stderr, "view: can't %s %s: %s\n", action, object, strerror(errno));
  exit(FAILED);
}

// A mapped file raises SIGBUS if its disk fails, or if it shrinks.
static void fail_in_mapped_file(int signal_number) {
  static const char message[] = "view: can't read the rest of the file\n";
  (void)signal_number;
  (void)!write(STDERR_FILENO, message, sizeof message - 1);
  _exit(FAILED);
}

// A file is mapped if it can be, so that it needn't fit in memory. A pipe can't be.
static deferlog_Bytes load(const char *path) {
  struct stat status;
  FILE *file = fopen(path, "rb");
  if (!file || fstat(fileno(file), &status) != 0) fail("read", path);

  signal(SIGBUS, fail_in_mapped_file);
  void *mapped = mmap(NULL, (size_t)status.st_size, PROT_READ, MAP_PRIVATE, fileno(file), 0);
  if (mapped != MAP_FAILED) return (deferlog_Bytes){mapped, (size_t)status.st_size};

  static uint8_t *bytes;
  size_t size = 0;
  for (size_t room = 4096; !feof(file); room *= 2) {
    if (!(bytes = realloc(bytes, room))) fail("read", path);
    size += fread(bytes + size, 1, room - size, file);
    if (ferror(file)) fail("read", path);
  }
  return (deferlog_Bytes){bytes, size};
}

static void print_line(deferlog_Bytes text) {
  if (text.size) fwrite(text.data, 1, text.size, stdout);
  putchar('\n');
}

int main(int count, char **args) {
  if (count != 2) {
    fprintf(stderr, "usage: view TRACE_FILE\n");
    return FAILED;
  }

  deferlog_Bytes trace = load(args[1]);
  int code = WHOLE;
  deferlog_TraceReader reader;
  deferlog_TraceReader_new(&reader);
  while (deferlog_TraceReader_next(&reader, trace)) {
    deferlog_TraceContent content = deferlog_TraceReader_item(&reader).value.content;
    if (content.kind == deferlog_TraceContent_entry) {
      printf("%" PRIu64 "\t", content.entry.stamp);
      print_line(content.entry.line.text);
      if (content.entry.line.outcome.kind == deferlog_Outcome_no_table) code = INCOMPLETE;
    } else if (content.kind == deferlog_TraceContent_damage) {
      printf("-\t");
      print_line(content.damage);
      code = INCOMPLETE;
    }
  }

  deferlog_drop_TraceReader(&reader);
  if (fflush(stdout) != 0 || ferror(stdout)) fail("print", "the trace");
  return code;
}
