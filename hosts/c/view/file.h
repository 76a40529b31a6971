// Copies ranges of a file that may be written over or cut meanwhile.
#pragma once
#include <stdio.h>
#include <sys/stat.h>

#include "deferlog.h"
#include "exits.h"

// The library looks at a byte more than once, and the file may be written over meanwhile. So the
// library is only given `copy`, which lasts until the next read. A file that `has_size` is read by
// ranges, and `size` is what it had at the start. Any other can only be read whole.
typedef struct { const char *path; FILE *stream; bool has_size; size_t size; uint8_t *copy; size_t room; } File;

static _Noreturn void fail_to_read(const File *file) { fail("read", file->path, strerror(errno)); }

static struct stat status_now(const File *file) {
  struct stat status;
  if (fstat(fileno(file->stream), &status) != 0) fail_to_read(file);
  return status;
}

static size_t size_now(const File *file) { return (size_t)status_now(file).st_size; }

static bool is_true_size(const File *file, size_t size) {
  // A file in /proc claims to be empty, whatever it holds.
  if (size == 0) return false;

  // One in /sys claims more bytes than it has. One that has just been cut lacks its last byte too,
  // but has a new size.
  uint8_t last;
  bool lacks_last = pread(fileno(file->stream), &last, 1, (off_t)size - 1) == 0;
  return !lacks_last || size_now(file) != size;
}

static File open_file(const char *path) {
  File file = {.path = path, .stream = fopen(path, "rb")};
  if (!file.stream) fail_to_read(&file);

  // Only an ordinary file has a size. A pipe, say, doesn't.
  struct stat status = status_now(&file);
  file.size = (size_t)status.st_size;
  file.has_size = S_ISREG(status.st_mode) && is_true_size(&file, file.size);
  return file;
}

static void close_file(File *file) {
  free(file->copy);
  fclose(file->stream);
}

static void make_room(File *file, size_t room) {
  if (room > file->room && !(file->copy = realloc(file->copy, file->room = room))) fail_to_read(file);
}

static deferlog_Bytes read_all(File *file) {
  size_t size = 0;
  for (size_t room = 4096; !feof(file->stream); room *= 2) {
    make_room(file, room);
    size += fread(file->copy + size, 1, room - size, file->stream);
    if (ferror(file->stream)) fail_to_read(file);
  }
  return (deferlog_Bytes){file->copy, size};
}

static deferlog_Bytes read_range(File *file, size_t from, size_t to) {
  make_room(file, to - from);
  for (size_t at = from; at < to;) {
    ssize_t count = pread(fileno(file->stream), file->copy + (at - from), to - at, (off_t)at);
    if (count < 0) fail_to_read(file);

    // Once a file has been cut, even a full read may give zeros or another trace.
    if (count == 0 || size_now(file) < file->size) fail("read", file->path, "it has shrunk");
    at += (size_t)count;
  }
  return (deferlog_Bytes){file->copy, to - from};
}
