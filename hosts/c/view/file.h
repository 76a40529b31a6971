// Copies ranges of a file that may be written over or cut meanwhile.
#pragma once
#include <stdio.h>
#include <sys/stat.h>

#include "deferlog.h"
#include "exits.h"

// The library looks at a byte more than once, and the file may be written over meanwhile. So the
// library is only given `copy`, which lasts until the next read. `size` is the file's at the start.
typedef struct { const char *path; FILE *stream; size_t size; uint8_t *copy; size_t room; } File;

static _Noreturn void fail_to_read(const File *file) { fail("read", file->path, strerror(errno)); }

// It's 0 for anything but an ordinary file, such as a pipe.
static size_t size_now(const File *file) {
  struct stat status;
  if (fstat(fileno(file->stream), &status) != 0) fail_to_read(file);
  return S_ISREG(status.st_mode) ? (size_t)status.st_size : 0;
}

// It's 0 if that isn't known. A file in /sys, say, always claims more bytes than it has.
static size_t size_at_start(const File *file) {
  size_t size = size_now(file);
  uint8_t last;
  bool lacks_last = size > 0 && pread(fileno(file->stream), &last, 1, (off_t)size - 1) == 0;
  return lacks_last && size_now(file) == size ? 0 : size;
}

static void make_room(File *file, size_t room) {
  if (room > file->room && !(file->copy = realloc(file->copy, file->room = room))) fail_to_read(file);
}

static deferlog_Bytes read_all(File *file) {
  size_t size = 0;
  for (size_t room = 4096; !feof(file->stream); room *= 2) {
    make_room(file, room);
    size += fread(file->copy + size, 1, room - size, file->stream);
    if (ferror(file->stream)) fail_to_read(file);
  }
  return (deferlog_Bytes){file->copy, size};
}

static deferlog_Bytes read_range(File *file, size_t from, size_t to) {
  make_room(file, to - from);
  for (size_t at = from; at < to;) {
    ssize_t count = pread(fileno(file->stream), file->copy + (at - from), to - at, (off_t)at);
    if (count < 0) fail_to_read(file);

    // Once a file has been cut, even a full read may give zeros or another trace.
    if (count == 0 || size_now(file) < file->size) fail("read", file->path, "it has shrunk");
    at += (size_t)count;
  }
  return (deferlog_Bytes){file->copy, to - from};
}
