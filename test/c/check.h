// What the C tests share.
#pragma once
#include <stdio.h>
#include <stdlib.h>

#include "deferlog_macros.h"

#define CHECK(condition)                                                  \
  do {                                                                    \
    if (!(condition)) {                                                   \
      fprintf(stderr, "%s:%d: not %s\n", __FILE__, __LINE__, #condition); \
      exit(1);                                                            \
    }                                                                     \
  } while (0)

// Renders a record that was packed with format number 0.
static inline deferlog_Rendered render_as(const char *text, const uint8_t *record, deferlog_IntOrNoRoom packed) {
  CHECK(packed.kind == deferlog_IntOrNoRoom_ok);
  deferlog_Format format = {.text = {(const uint8_t *)text, strlen(text)}};
  return deferlog_render((deferlog_Bytes){record, (size_t)packed.ok}, (deferlog_FormatSlice){&format, 1});
}

static inline bool has_text(const deferlog_Rendered *rendered, const char *text, size_t size) {
  return rendered->text.size == size && (size == 0 || memcmp(rendered->text.data, text, size) == 0);
}

#define COUNT(array) (sizeof(array) / sizeof *(array))

// The seed is fixed, so that a failure repeats.
static inline uint64_t random_bits(void) {
  static uint64_t state = 0x9e3779b97f4a7c15;
  state ^= state << 13;
  state ^= state >> 7;
  return state ^= state << 17;
}

static inline uint64_t random_below(uint64_t limit) { return random_bits() % limit; }
static inline bool one_in(uint64_t count) { return random_below(count) == 0; }
