// Draws the memory for a log call or a save, whose sizes and pointers may be anything, and has the
// plain rules that such a call is judged by. They use nothing from deferlog_macros.h, which they check.
#pragma once
#include "check.h"

// A call's buffer, bytes and array are anywhere in `memory`, which holds `before` as it's made.
// Each call begins with `letters` there.
static union { uint8_t bytes[1600]; deferlog_Arg args[66]; deferlog_Format formats[50]; } memory, before, letters;
static deferlog_MutableBytes buffer;

static size_t any_negative_size(void) {
  return (size_t[]){-1, -1 - random_below(200), (size_t)1 << 48, (size_t)1 << (48 + random_below(16)), INT64_MAX}[random_below(5)];
}

// Where something of `size` bytes begins. It's often within a byte of bordering the buffer.
static const uint8_t *any_start(size_t size) {
  if (!buffer.data || (size | buffer.size) > 255 || !one_in(3)) return memory.bytes + random_below(1400);
  return (one_in(2) ? buffer.data - size : buffer.data + buffer.size) + random_below(3) - 1;
}

static void begin_call(void) {
  memory = before = letters;
  buffer.data = one_in(40) ? NULL : memory.bytes + 300 + random_below(400);
  buffer.size = one_in(20) ? any_negative_size() : random_below(250);
}

// The buffer's place in a copy of `memory`.
static deferlog_MutableBytes buffer_in(uint8_t *copy) {
  return (deferlog_MutableBytes){copy + (buffer.data - memory.bytes), buffer.size};
}

// ---- What has to happen. ----

typedef enum { WRITTEN, NO_ROOM, REFUSED, VERDICT_COUNT } Verdict;

static bool is_negative(size_t size) { return size >= 281474976710656; }
static bool is_impossible(deferlog_Bytes bytes) { return is_negative(bytes.size) || (bytes.data == NULL && bytes.size > 0); }

static bool shares_a_byte_with_buffer(deferlog_Bytes bytes) {
  for (size_t i = 0; i < bytes.size; i++) {
    if (buffer.data <= bytes.data + i && bytes.data + i < buffer.data + buffer.size) return true;
  }
  return false;
}

// Whether a call that has room is refused for reading these.
static bool is_refused_for(deferlog_Bytes bytes) { return is_impossible(bytes) || shares_a_byte_with_buffer(bytes); }

// `size` is what the call has to write, or else the room that it needs.
static void check_result(deferlog_IntOrNoRoom got, Verdict verdict, size_t size) {
  CHECK(got.kind == (verdict == WRITTEN ? deferlog_IntOrNoRoom_ok : deferlog_IntOrNoRoom_failed));
  CHECK((size_t)(verdict == WRITTEN ? got.ok : got.failed.needed) == (verdict == REFUSED ? 0 : size));
}

static void check_each_was_common(const long counts[VERDICT_COUNT]) {
  for (Verdict verdict = 0; verdict < VERDICT_COUNT; verdict++) CHECK(counts[verdict] > 10000);
}
