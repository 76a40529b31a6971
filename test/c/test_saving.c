// Saves with sizes and pointers that may be anything. Each call has to return, with no room, a refusal
// or the piece that the proved code makes, and a failure has to write nothing.
#include "deferlog.h"

// These come before deferlog_macros.h, so they have nothing from there.
static int64_t proved_table(deferlog_MutableBytes to, deferlog_FormatSlice formats) { return deferlog_save_table(to, formats).ok; }
static int64_t proved_entry(deferlog_MutableBytes to, deferlog_Bytes record) { return deferlog_save_entry(to, 7, record, 9).ok; }

#include "drawn_memory.h"

static deferlog_Bytes any_bytes(size_t longest) {
  size_t size = one_in(40) ? any_negative_size() : random_below(one_in(3) ? 2 : longest);
  return (deferlog_Bytes){one_in(30) ? NULL : any_start(size), size};
}

// ---- What has to happen. ----

static size_t piece_size(size_t body) { return 13 + body + (body + 99) / 100; }

// `parts` is all the memory that the call reads.
static Verdict verdict_on(const deferlog_Bytes *parts, size_t count, size_t needed) {
  for (size_t i = 0; i < count; i++) if (is_negative(parts[i].size)) return REFUSED;
  if (is_negative(buffer.size) || buffer.size < needed) return NO_ROOM;
  if (buffer.data == NULL) return REFUSED;
  for (size_t i = 0; i < count; i++) if (is_refused_for(parts[i])) return REFUSED;
  return WRITTEN;
}

// ---- The calls. ----

static Verdict try_entry(void) {
  begin_call();
  deferlog_Bytes record = any_bytes(150);
  size_t needed = piece_size(16 + record.size);
  Verdict verdict = verdict_on(&record, 1, needed);

  deferlog_IntOrNoRoom (*save)(deferlog_MutableBytes, uint64_t, deferlog_Bytes, uint64_t) = deferlog_save_entry;
  check_result(one_in(2) ? save(buffer, 7, record, 9) : deferlog_save_entry(buffer, 7, record, 9), verdict, needed);
  if (verdict == WRITTEN) proved_entry(buffer_in(before.bytes), record);
  CHECK(memcmp(&memory, &before, sizeof memory) == 0);
  return verdict;
}

static Verdict try_table(void) {
  begin_call();
  size_t count = random_below(4), body = 0;
  deferlog_Format *array = memory.formats + random_below(COUNT(memory.formats) - count);
  deferlog_Bytes parts[7] = {{(const uint8_t *)array, count * sizeof *array}};
  bool is_possible = true;
  for (size_t i = 1; i <= 2 * count; i++) {
    parts[i] = any_bytes(40);
    body += 8 + parts[i].size;
    is_possible &= !is_impossible(parts[i]);
  }
  for (size_t i = 0; i < count; i++) array[i] = (deferlog_Format){parts[2 * i + 1], parts[2 * i + 2]};
  before = memory;

  deferlog_FormatSlice formats = {one_in(20) ? NULL : array, one_in(20) ? any_negative_size() : count};
  bool has_array = !is_negative(formats.size) && (formats.data || count == 0);
  Verdict verdict = has_array ? verdict_on(parts, 2 * count + 1, piece_size(body)) : REFUSED;

  CHECK(deferlog_table_id(formats).is_some == (has_array && is_possible));
  check_result(deferlog_save_table(buffer, formats), verdict, piece_size(body));
  if (verdict == WRITTEN) proved_table(buffer_in(before.bytes), formats);
  CHECK(memcmp(&memory, &before, sizeof memory) == 0);
  return verdict;
}

static void a_record_inside_its_buffer_or_of_size_minus_one(void) {
  uint8_t bytes[256] = {0}, copy[256], record[8] = {1};
  deferlog_MutableBytes to = {bytes, sizeof bytes};
  size_t size = (size_t)DEFERLOG_PACK(bytes + 200, 56, 1, 2).ok;
  memcpy(copy, bytes, sizeof bytes);
  CHECK(deferlog_is_refused(deferlog_save_entry(to, 7, (deferlog_Bytes){bytes + 200, size}, 1500)));
  CHECK(deferlog_is_refused(deferlog_save_entry(to, 7, (deferlog_Bytes){record, (size_t)-1}, 1500)));
  CHECK(memcmp(copy, bytes, sizeof bytes) == 0);
}

// None of these sizes is negative, but their sum is more than a size_t holds.
static void a_piece_that_no_buffer_would_take(void) {
  static deferlog_Format formats[70000];
  deferlog_Bytes huge = {letters.bytes, DEFERLOG_MAX_SIZE};
  deferlog_MutableBytes to = {memory.bytes, sizeof memory};
  for (size_t i = 0; i < COUNT(formats); i++) formats[i].text = huge;
  CHECK(deferlog_is_refused(deferlog_save_entry(to, 7, huge, 9)));
  CHECK(deferlog_is_refused(deferlog_save_table(to, (deferlog_FormatSlice){formats, COUNT(formats)})));
  CHECK(!deferlog_table_id((deferlog_FormatSlice){formats, COUNT(formats)}).is_some);
}

int main(void) {
  for (size_t i = 0; i < sizeof letters; i++) letters.bytes[i] = (uint8_t)random_bits();
  a_record_inside_its_buffer_or_of_size_minus_one();
  a_piece_that_no_buffer_would_take();

  long entries[VERDICT_COUNT] = {0}, tables[VERDICT_COUNT] = {0};
  for (int round = 0; round < 100000; round++) {
    entries[try_entry()]++;
    tables[try_table()]++;
  }
  check_each_was_common(entries);
  check_each_was_common(tables);
}
