// Reads large and hostile traces, with 10 seconds for each 100 MB, and watches the reader's memory.
#include <time.h>

#include "check.h"

// How many bytes the library holds. Each block has its size in front of it.
static size_t held;

static void *resize(void *block, size_t size) {
  size_t *front = block ? (size_t *)block - 2 : NULL;
  held += size - (front ? *front : 0);
  CHECK(front = realloc(front, 2 * sizeof *front + size));
  *front = size;
  return front + 2;
}

static void *allocate(size_t size) { return resize(NULL, size); }
static void *allocate_zeros(size_t size) { return memset(allocate(size), 0, size); }

static void release(void *block) {
  if (!block) return;
  held -= ((size_t *)block)[-2];
  free((size_t *)block - 2);
}

enum { MB = 1000000, NO_LIMIT = 0 };
static uint8_t trace[400 * MB], record[2 * MB];
static char text[2 * MB];
static size_t trace_size;

static deferlog_MutableBytes trace_end(void) { return (deferlog_MutableBytes){trace + trace_size, sizeof trace - trace_size}; }

static uint64_t add_table(const deferlog_Format *formats, size_t count) {
  deferlog_IntOrNoRoom saved = deferlog_save_table(trace_end(), (deferlog_FormatSlice){formats, count});
  CHECK(saved.kind == deferlog_IntOrNoRoom_ok);
  trace_size += (size_t)saved.ok;
  return deferlog_table_id((deferlog_FormatSlice){formats, count}).value;
}

static void add_entry(uint64_t table_id, deferlog_IntOrNoRoom packed, uint64_t stamp) {
  CHECK(packed.kind == deferlog_IntOrNoRoom_ok);
  deferlog_IntOrNoRoom saved = deferlog_save_entry(trace_end(), table_id, (deferlog_Bytes){record, (size_t)packed.ok}, stamp);
  CHECK(saved.kind == deferlog_IntOrNoRoom_ok);
  trace_size += (size_t)saved.ok;
}

// Repeats the trace's bytes from `start` on, until it has this size.
static void repeat(size_t start, size_t size) {
  CHECK(size <= sizeof trace);
  for (size_t period = trace_size - start; trace_size < size; trace_size++) trace[trace_size] = trace[trace_size - period];
}

// `held` is the reader's memory at the last item, and `held_at_mark` at the one that ends at `mark`.
typedef struct { size_t tables, sentences, listings, shortened, damaged, stamps, held, held_at_mark; } Tally;

// It leaves the trace empty.
static Tally read_trace(size_t mark, size_t limit) {
  Tally tally = {0};
  size_t offset = 0;
  clock_t start = clock();
  deferlog_TraceReader reader;
  deferlog_TraceReader_new(&reader);
  if (limit != NO_LIMIT) CHECK(deferlog_TraceReader_set_limit(&reader, (int64_t)limit));
  while (deferlog_TraceReader_next(&reader, (deferlog_Bytes){trace, trace_size})) {
    deferlog_TraceItem item = deferlog_TraceReader_item(&reader).value;
    CHECK((size_t)item.offset == offset);
    offset += (size_t)item.size;
    tally.tables += item.content.kind == deferlog_TraceContent_table;
    tally.damaged += item.content.kind == deferlog_TraceContent_damage;
    if (item.content.kind == deferlog_TraceContent_entry) {
      ++*(item.content.entry.line.outcome.kind == deferlog_Outcome_sentence ? &tally.sentences : &tally.listings);
      CHECK(limit == NO_LIMIT || item.content.entry.line.text.size <= limit);
      tally.shortened += item.content.entry.line.is_shortened;
      tally.stamps += item.content.entry.stamp;
    }
    if (offset == mark) tally.held_at_mark = held;
    if (offset == trace_size) tally.held = held;
  }

  deferlog_drop_TraceReader(&reader);
  CHECK(offset == trace_size && held == 0);

  double seconds = (double)(clock() - start) / CLOCKS_PER_SEC;
  printf("%zu bytes in %.2f s, with %zu held at the end\n", trace_size, seconds, tally.held);
  CHECK(seconds < 10 * (1 + trace_size / (101 * MB)));
  trace_size = 0;
  return tally;
}

static void check_is_one_damage(void) {
  Tally tally = read_trace(0, NO_LIMIT);
  CHECK(tally.damaged == 1 && tally.tables + tally.sentences + tally.listings == 0 && tally.held < 1000);
}

static void a_table_and_its_entries_5000_times(void) {
  static deferlog_Format formats[300];
  for (size_t i = 0; i < COUNT(formats); i++) {
    int size = sprintf(text + 50 * i, "axis %zu: %%s at %%d", i);
    formats[i] = (deferlog_Format){{(uint8_t *)text + 50 * i, (size_t)size}, LITERAL("part, step")};
  }
  uint64_t id = add_table(formats, COUNT(formats));
  for (int i = 0; i < 1000; i++) add_entry(id, DEFERLOG_PACK(record, 64, i % 300, &"conveyor"[i % 8], i), (uint64_t)i);

  size_t once = trace_size;
  repeat(0, 5000 * once);
  Tally tally = read_trace(10 * once, NO_LIMIT);
  CHECK(tally.tables == 5000 && tally.sentences == 5000 * 1000 && tally.listings + tally.damaged == 0);
  CHECK(tally.stamps == (size_t)5000 * 499500 && 0 < tally.held && tally.held <= tally.held_at_mark);
}

static void a_hundred_mb_of_damage(void) {
  for (; trace_size < 100 * MB; trace_size++) trace[trace_size] = (uint8_t)(random_bits() >> 24);
  check_is_one_damage();

  add_entry(7, DEFERLOG_PACK(record, 44, 2, "left conveyor belt", 12.5, UINT64_MAX), UINT64_MAX);
  trace_size -= 20;
  repeat(0, 100 * MB);
  check_is_one_damage();

  // Every byte begins a piece, and all of them end at the last byte.
  memset(trace, 0xfc, trace_size = 100 * MB);
  trace[trace_size - 1] = 0xfd;
  check_is_one_damage();

  // This is one piece, but for its checksum.
  memset(trace + 1, 'E', (trace_size = 100 * MB) - 2);
  check_is_one_damage();
}

// Each entry is small and gives little text, so the size of its format mustn't count.
static void short_lines_of_long_formats(void) {
  memset(text, '%', MB);
  memcpy(text + MB, "%d", 2);
  memset(text + MB + 2, 'n', MB - 2);
  deferlog_Format formats[] = {
    {.text = {(uint8_t *)text, MB + 2}},
    {.text = {(uint8_t *)text + MB, 2}, .names = {(uint8_t *)text + MB + 2, MB - 2}},
  };
  uint64_t id = add_table(formats, COUNT(formats));
  for (int i = 0; i < 100000; i++) {
    add_entry(id, DEFERLOG_PACK(record, 64, 0, 2.5), 0);
    add_entry(id, DEFERLOG_PACK(record, 64, 0, 1, 2), 0);
    add_entry(id, DEFERLOG_PACK(record, 64, 1, 1), 0);
  }
  Tally tally = read_trace(0, NO_LIMIT);
  CHECK(tally.listings == 200000 && tally.sentences == 100000);
}

// Nor must the text that a limit takes away, be it plain text, `%%` or fields.
static void shortened_lines_of_long_sentences(void) {
  enum { FIELDS = 1000 };
  static char fields[8 * FIELDS + 1];
  static deferlog_Arg args[FIELDS];
  for (size_t i = 0; i < FIELDS; i++) {
    strcpy(fields + 8 * i, "%.65535f");
    args[i] = (deferlog_Arg){.kind = deferlog_Arg_float_bits};
  }
  memset(text, 'x', MB);
  memset(text + MB, '%', MB);
  deferlog_Format formats[] = {
    {.text = {(uint8_t *)text + MB, MB}},
    {.text = {(uint8_t *)fields, 8 * FIELDS}},
    {.text = {(uint8_t *)text, MB}},
  };
  uint64_t id = add_table(formats, COUNT(formats));
  deferlog_MutableBytes to = {record, sizeof record};
  for (int i = 0; i < 100000; i++) add_entry(id, DEFERLOG_PACK(record, 64, 0), 0);
  for (int i = 0; i < 1000; i++) add_entry(id, deferlog_pack(to, 1, (deferlog_ArgSlice){args, FIELDS}), 0);
  for (int i = 0; i < 1000000; i++) add_entry(id, DEFERLOG_PACK(record, 64, 2), 0);
  Tally tally = read_trace(0, 64);
  CHECK(tally.sentences == 1101000 && tally.shortened == tally.sentences);
}

// The field that passes the limit is written whole, so even the widest has to be quick.
static void shortened_lines_of_wide_fields(void) {
  static const deferlog_Format formats[] = {DEFERLOG_FORMAT("%-65535d", ""), DEFERLOG_FORMAT("%.65535F", "")};
  uint64_t id = add_table(formats, COUNT(formats));
  for (int i = 0; i < 75000; i++) {
    add_entry(id, DEFERLOG_PACK(record, 64, 0, i), 0);
    add_entry(id, DEFERLOG_PACK(record, 64, 1, 2.5), 0);
  }
  CHECK(read_trace(0, 64).shortened == 150000);
}

static void a_long_string_for_each_format_of_each_table(void) {
  static deferlog_Format formats[10];
  memset(text, 'x', MB);
  for (size_t count = 1; count <= COUNT(formats); count++) {
    formats[count - 1] = (deferlog_Format)DEFERLOG_FORMAT("%s", "");
    uint64_t id = add_table(formats, count);
    for (size_t i = 0; i < count; i++) add_entry(id, DEFERLOG_PACK(record, sizeof record, i, deferlog_sized_string(text, MB)), 0);
  }
  add_table(formats, 1);
  Tally tally = read_trace(0, NO_LIMIT);
  CHECK(tally.sentences == 55 && tally.held < MB / 10);
}

// The string is read before the second argument turns out to be wrong.
static void a_long_string_in_a_mismatch_for_each_format(void) {
  static deferlog_Format formats[10];
  memset(text, 'x', MB);
  for (size_t i = 0; i < COUNT(formats); i++) formats[i] = (deferlog_Format)DEFERLOG_FORMAT("%s %d", "");
  uint64_t id = add_table(formats, COUNT(formats));
  for (size_t i = 0; i < COUNT(formats); i++) add_entry(id, DEFERLOG_PACK(record, sizeof record, i, deferlog_sized_string(text, MB), 2.5), 0);
  add_table(formats, 1);
  Tally tally = read_trace(0, NO_LIMIT);
  CHECK(tally.listings == COUNT(formats) && tally.held < MB / 10);
}

// A format's count of arguments mustn't add to the time for a record that has few.
static void short_records_of_a_format_with_many_arguments(void) {
  for (size_t i = 0; i < MB; i += 2) memcpy(text + i, "%s", 2);
  uint64_t id = add_table(&(deferlog_Format){.text = {(uint8_t *)text, MB}}, 1);
  for (int i = 0; i < 100000; i++) add_entry(id, DEFERLOG_PACK(record, 64, 0, "belt"), 0);
  CHECK(read_trace(0, NO_LIMIT).listings == 100000);
}

static void a_hundred_thousand_tables(void) {
  for (int i = 0; i < 100000; i++) {
    deferlog_Format format = {.text = {(uint8_t *)text, (size_t)sprintf(text, "build %d", i)}};
    add_entry(add_table(&format, 1), DEFERLOG_PACK(record, 64, 0), 0);
  }
  CHECK(read_trace(0, NO_LIMIT).sentences == 100000);
}

int main(void) {
  static const deferlog_Allocator counting = {allocate, allocate_zeros, resize, release};
  deferlog_use_allocator(&counting);
  a_table_and_its_entries_5000_times();
  a_hundred_mb_of_damage();
  short_lines_of_long_formats();
  shortened_lines_of_long_sentences();
  shortened_lines_of_wide_fields();
  a_long_string_for_each_format_of_each_table();
  a_long_string_in_a_mismatch_for_each_format();
  short_records_of_a_format_with_many_arguments();
  a_hundred_thousand_tables();
}
