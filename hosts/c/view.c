// Prints a trace file, with a line for each entry and for each run of damage. It exits with 1 after
// damage or an entry without its table, with 2 if its arguments are wrong or it can't read or print,
// and otherwise with 0. The files in view/ are headers, so that this is the only one to compile.
#define _GNU_SOURCE 1
#include <signal.h>

#include "view/file.h"
#include "view/items.h"
#include "view/parts.h"

enum { MAX_LIMIT = 1000000000 };

static void print_file(View *view, const char *path) {
  File file = open_file(path);
  if (file.has_size) {
    while (view->offset < file.size) print_part(view, read_part(&file, view->offset));
  } else {
    print_part(view, read_all(&file));
  }
  end_trace(view);
  close_file(&file);
}

// strtoll alone would take spaces and a sign. It gives 0 for no digits, and its largest for too many.
static bool set_limit(deferlog_TraceReader *reader, const char *digits) {
  if (digits[strspn(digits, "0123456789")] != '\0') return false;
  long long limit = strtoll(digits, NULL, 10);
  return limit <= MAX_LIMIT && deferlog_TraceReader_set_limit(reader, limit);
}

int main(int count, char **args) {
  bool has_limit = count > 1 && strcmp(args[1], "--limit") == 0;
  if (count != (has_limit ? 4 : 2)) {
    fprintf(stderr, "usage: view [--limit N] TRACE_FILE\n");
    return FAILED;
  }

  View view = {.code = WHOLE};
  deferlog_TraceReader_new(&view.reader);
  if (has_limit && !set_limit(&view.reader, args[2])) {
    fprintf(stderr, "view: the limit has to be a number from %d to %d\n", deferlog_min_limit, MAX_LIMIT);
    deferlog_drop_TraceReader(&view.reader);
    return FAILED;
  }

  // A failed write would otherwise end the process with no message.
  signal(SIGPIPE, SIG_IGN);
  signal(SIGXFSZ, SIG_IGN);

  print_file(&view, args[count - 1]);
  deferlog_drop_TraceReader(&view.reader);
  return view.code;
}
