// What the C tests share.
#pragma once
#include <stdio.h>
#include <stdlib.h>

#include "deferlog_macros.h"

#define CHECK(condition)                                                  \
  do {                                                                    \
    if (!(condition)) {                                                   \
      fprintf(stderr, "%s:%d: not %s\n", __FILE__, __LINE__, #condition); \
      exit(1);                                                            \
    }                                                                     \
  } while (0)

#define COUNT(array) (sizeof(array) / sizeof *(array))

// ---- Texts ----

// A literal may have zero bytes in it.
#define LITERAL(text) ((deferlog_Bytes){(const uint8_t *)"" text, sizeof(text) - 1})

static inline deferlog_Bytes bytes_of(const char *string) { return (deferlog_Bytes){(const uint8_t *)string, strlen(string)}; }

// Each may be anything that has `data` and `size`, such as a text, a name or a string's bytes.
#define SAME_TEXT(a, b) same_bytes((a).data, (a).size, (b).data, (b).size)

static inline bool same_bytes(const void *a, size_t a_size, const void *b, size_t b_size) {
  return a_size == b_size && (a_size == 0 || memcmp(a, b, a_size) == 0);
}

// Renders a record that was packed with format number 0.
static inline deferlog_Rendered render_as(const char *text, const uint8_t *record, deferlog_IntOrNoRoom packed) {
  CHECK(packed.kind == deferlog_IntOrNoRoom_ok);
  deferlog_Format format = {.text = bytes_of(text)};
  return deferlog_render((deferlog_Bytes){record, (size_t)packed.ok}, (deferlog_FormatSlice){&format, 1});
}

// ---- Drawing ----

// The seed is fixed, so that a failure repeats.
static inline uint64_t random_bits(void) {
  static uint64_t state = 0x9e3779b97f4a7c15;
  state ^= state << 13;
  state ^= state >> 7;
  return state ^= state << 17;
}

static inline uint64_t random_below(uint64_t limit) { return random_bits() % limit; }
static inline bool one_in(uint64_t count) { return random_below(count) == 0; }
