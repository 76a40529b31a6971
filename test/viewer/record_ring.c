// For the viewer's tests, keeps a table and a ring of 1,000 entries in a file, and saves over the
// oldest as fast as it can. It closes its output once the ring is full, and stops after two minutes.
#define _DEFAULT_SOURCE
#include <fcntl.h>
#include <unistd.h>

#include "check.h"

enum { SLOTS = 1000 };

int main(int count, char **args) {
  static const deferlog_Format format = DEFERLOG_FORMAT("tick %llu, again %llu", "");
  deferlog_FormatSlice table = {&format, 1};
  uint64_t id = deferlog_table_id(table).value;
  uint8_t piece[256], record[256];
  deferlog_MutableBytes to = {piece, sizeof piece};

  alarm(120);
  CHECK(count == 2);
  int file = open(args[1], O_WRONLY | O_CREAT | O_TRUNC, 0644);
  ssize_t start = write(file, piece, (size_t)deferlog_save_table(to, table).ok);
  CHECK(start > 0);
  for (uint64_t i = 0;; i++) {
    deferlog_Bytes packed = {record, (size_t)DEFERLOG_PACK(record, sizeof record, 0, i, i).ok};
    ssize_t size = deferlog_save_entry(to, id, packed, i).ok;
    CHECK(pwrite(file, piece, (size_t)size, start + (off_t)(i % SLOTS) * size) == size);
    if (i == SLOTS) close(STDOUT_FILENO);
  }
}
