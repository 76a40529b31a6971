// Divides a file into parts that split no piece, so that it needn't fit in memory. The library only
// judges a piece that it's given whole, so this has to know a piece's frame too. But it only chooses
// where a part ends, and the library still checks each piece before it's printed.
#pragma once
#include <sys/param.h>

#include "file.h"

// How much of a file is copied at a time. Tests also build the viewer with a small one.
#ifndef WINDOW_SIZE
#define WINDOW_SIZE (1 << 20)
#endif

// These are from README.md's layout.
enum { START_MARKER = 0xfc, END_MARKER = 0xfd, CHECKSUM_SIZE = 10 };

// Reads as much of a range's start as fits in a window.
static deferlog_Bytes read_window(File *file, size_t from, size_t to) {
  return read_range(file, from, MIN(from + WINDOW_SIZE, to));
}

// Returns whether the piece at `start` has an end marker, and if so, sets `found` to its offset.
static bool find_end_marker(File *file, size_t start, size_t *found) {
  for (size_t at = start + 1; at < file->size; at += WINDOW_SIZE) {
    deferlog_Bytes window = read_window(file, at, file->size);
    const uint8_t *end = memchr(window.data, END_MARKER, window.size);
    size_t before = end ? (size_t)(end - window.data) : window.size;
    if (memchr(window.data, START_MARKER, before)) return false;
    if (end) {
      *found = at + before;
      return true;
    }
  }
  return false;
}

// Returns whether a range is followed by its checksum.
static bool has_checksum(File *file, size_t from, size_t to) {
  uint64_t sum = 0;
  for (size_t at = from; at < to; at += WINDOW_SIZE) sum = deferlog_add_to_checksum(sum, read_window(file, at, to));

  deferlog_Bytes saved = read_range(file, to, to + CHECKSUM_SIZE);
  for (int i = 0; i < CHECKSUM_SIZE; i++) {
    if (saved.data[i] != (sum >> 7 * i & 0x7f)) return false;
  }
  return true;
}

// Reads the part of the file that begins at `start`. It isn't empty, and it splits no piece.
static deferlog_Bytes read_part(File *file, size_t start) {
  deferlog_Bytes window = read_window(file, start, file->size);
  const uint8_t *last = memrchr(window.data, START_MARKER, window.size);
  if (!last) return window;

  size_t before = (size_t)(last - window.data);
  if (start + window.size == file->size || memchr(last, END_MARKER, window.size - before)) return window;
  if (before > 0) return (deferlog_Bytes){window.data, before};

  // Damage can look like a piece of any length, so a long one is only held if its checksum is right.
  size_t end;
  bool is_piece = find_end_marker(file, start, &end) && end > start + CHECKSUM_SIZE &&
                  has_checksum(file, start, end - CHECKSUM_SIZE);
  return is_piece ? read_range(file, start, end + 1) : read_window(file, start, file->size);
}
