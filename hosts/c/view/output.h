// Buffers the viewer's lines, and keeps each text from breaking out of its own.
#pragma once
#include <sys/param.h>

#include "deferlog.h"
#include "exits.h"

// A text is cleaned in whole blocks, which compile to vector code. The last may run past its end.
enum { OUTPUT_SIZE = 1 << 16, BLOCK_SIZE = 16 };
typedef struct { size_t size; uint8_t bytes[OUTPUT_SIZE + BLOCK_SIZE]; } Output;

static void flush(Output *out) {
  if (!write_all(STDOUT_FILENO, out->bytes, out->size)) fail("print", "the trace", strerror(errno));
  out->size = 0;
}

// A control byte could begin another line, or work a terminal.
static void clean(uint8_t block[BLOCK_SIZE]) {
  for (int i = 0; i < BLOCK_SIZE; i++) {
    bool is_control = ((block[i] < ' ') & (block[i] != '\t')) | (block[i] == 127);
    block[i] = is_control ? '?' : block[i];
  }
}

static void put_clean(Output *out, const void *text, size_t size) {
  for (size_t done = 0, count; done < size; done += count) {
    if (out->size == OUTPUT_SIZE) flush(out);
    uint8_t *to = out->bytes + out->size;
    count = MIN(size - done, OUTPUT_SIZE - out->size);
    memcpy(to, (const uint8_t *)text + done, count);
    for (size_t at = 0; at < count; at += BLOCK_SIZE) clean(to + at);
    out->size += count;
  }
}

static void put_byte(Output *out, uint8_t byte) {
  if (out->size == OUTPUT_SIZE) flush(out);
  out->bytes[out->size++] = byte;
}

static void put_number(Output *out, uint64_t number) {
  if (number >= 10) put_number(out, number / 10);
  put_byte(out, (uint8_t)('0' + number % 10));
}

// Ends a line that has its stamp, or its dash for damage.
static void end_line(Output *out, deferlog_Bytes text) {
  bool has_newline = text.size > 0 && text.data[text.size - 1] == '\n';
  put_byte(out, '\t');
  put_clean(out, text.data, text.size - has_newline);
  put_byte(out, '\n');
}
