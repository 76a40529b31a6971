// Reads a record in each of the library's ways, which have to agree.
#pragma once
#include "check.h"

// Checks the text that both readers give for a record of format 0, and returns their outcome's kind.
// A limit of 0 is none.
static inline int check_both_readers(deferlog_Format format, deferlog_Bytes record, int64_t limit, deferlog_Bytes expected) {
  deferlog_FormatSlice table = {&format, 1};
  deferlog_Reader reader;
  deferlog_Reader_new(table, &reader);
  CHECK(limit == 0 || deferlog_Reader_set_limit(&reader, limit));
  deferlog_Reader_render(&reader, record);
  deferlog_Line line = deferlog_Reader_line(&reader);
  CHECK(SAME_TEXT(line.text, expected));

  uint8_t trace[1024];
  size_t size = (size_t)deferlog_save_table((deferlog_MutableBytes){trace, sizeof trace}, table).ok;
  deferlog_MutableBytes rest = {trace + size, sizeof trace - size};
  size += (size_t)deferlog_save_entry(rest, deferlog_table_id(table).value, record, 0).ok;

  deferlog_TraceReader items;
  deferlog_TraceReader_new(&items);
  CHECK(limit == 0 || deferlog_TraceReader_set_limit(&items, limit));
  for (int i = 0; i < 2; i++) CHECK(deferlog_TraceReader_next(&items, (deferlog_Bytes){trace, size}));
  deferlog_Line traced = deferlog_TraceReader_item(&items).value.content.entry.line;
  CHECK(SAME_TEXT(traced.text, expected) && traced.outcome.kind == line.outcome.kind && traced.is_shortened == line.is_shortened);

  deferlog_drop_TraceReader(&items), deferlog_drop_Reader(&reader);
  return line.outcome.kind;
}

static inline void check_every_way(deferlog_Format format, const void *slot, deferlog_IntOrNoRoom packed, deferlog_Bytes expected) {
  CHECK(packed.kind == deferlog_IntOrNoRoom_ok);
  deferlog_Bytes record = {slot, (size_t)packed.ok};
  deferlog_Rendered got = deferlog_render(record, (deferlog_FormatSlice){&format, 1});
  CHECK(SAME_TEXT(got.text, expected) && got.outcome.kind == check_both_readers(format, record, 0, expected));
  deferlog_drop_Rendered(&got);
}

// The first two are literals. The rest are those of a log call, from its format's number on.
#define EXPECT(expected, format, ...)                                                                  \
  do {                                                                                                 \
    uint8_t record[256];                                                                               \
    deferlog_IntOrNoRoom packed = DEFERLOG_PACK(record, sizeof record, __VA_ARGS__);                   \
    check_every_way((deferlog_Format){.text = LITERAL(format)}, record, packed, LITERAL(expected));    \
  } while (0)
