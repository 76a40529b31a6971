// Saves with sizes and pointers that may be anything. Each call has to return, with no room, a refusal
// or the piece that the proved code makes, and a failure has to write nothing.
#include "deferlog.h"

// These come before deferlog_macros.h, so they have nothing from there.
static int64_t proved_table(deferlog_MutableBytes to, deferlog_FormatSlice formats) { return deferlog_save_table(to, formats).ok; }
static int64_t proved_entry(deferlog_MutableBytes to, deferlog_Bytes record) { return deferlog_save_entry(to, 7, record, 9).ok; }

#include "check.h"

// A call's buffer, bytes and array are anywhere in `memory`, which holds `before` as it's made.
static union { uint8_t bytes[1600]; deferlog_Format formats[50]; } memory, before, letters;
static deferlog_MutableBytes buffer;

static bool one_in(uint64_t count) { return random_below(count) == 0; }

static size_t any_negative_size(void) {
  return (size_t[]){-1, -1 - random_below(200), (size_t)1 << 48, (size_t)1 << (48 + random_below(16)), INT64_MAX}[random_below(5)];
}

// They're often within a byte of bordering the buffer.
static deferlog_Bytes any_bytes(size_t longest) {
  size_t size = one_in(40) ? any_negative_size() : random_below(one_in(3) ? 2 : longest);
  if (one_in(30)) return (deferlog_Bytes){NULL, size};
  if (!buffer.data || (size | buffer.size) > 255 || !one_in(3)) return (deferlog_Bytes){memory.bytes + random_below(1400), size};
  return (deferlog_Bytes){(one_in(2) ? buffer.data - size : buffer.data + buffer.size) + random_below(3) - 1, size};
}

static void begin_call(void) {
  memory = before = letters;
  buffer.data = one_in(40) ? NULL : memory.bytes + 300 + random_below(400);
  buffer.size = one_in(20) ? any_negative_size() : random_below(250);
}

// ---- What has to happen. ----

typedef enum { SAVED, NO_ROOM, REFUSED } Verdict;

static bool is_negative(size_t size) { return size >= 281474976710656; }
static size_t piece_size(size_t body) { return 13 + body + (body + 99) / 100; }

static bool shares_a_byte_with_buffer(const void *start, size_t size) {
  for (size_t i = 0; i < size; i++) {
    const uint8_t *byte = (const uint8_t *)start + i;
    if (buffer.data <= byte && byte < buffer.data + buffer.size) return true;
  }
  return false;
}

// `parts` is all the memory that the call reads.
static Verdict verdict_on(const deferlog_Bytes *parts, size_t count, size_t needed) {
  for (size_t i = 0; i < count; i++) if (is_negative(parts[i].size)) return REFUSED;
  if (is_negative(buffer.size) || buffer.size < needed) return NO_ROOM;
  if (buffer.data == NULL) return REFUSED;
  for (size_t i = 0; i < count; i++) {
    if (parts[i].data == NULL ? parts[i].size > 0 : shares_a_byte_with_buffer(parts[i].data, parts[i].size)) return REFUSED;
  }
  return SAVED;
}

static void check_result(deferlog_IntOrNoRoom got, Verdict verdict, size_t needed) {
  CHECK(got.kind == (verdict == SAVED ? deferlog_IntOrNoRoom_ok : deferlog_IntOrNoRoom_failed));
  CHECK((size_t)(verdict == SAVED ? got.ok : got.failed.needed) == (verdict == REFUSED ? 0 : needed));
}

static deferlog_MutableBytes buffer_in_before(void) {
  return (deferlog_MutableBytes){before.bytes + (buffer.data - memory.bytes), buffer.size};
}

// ---- The calls. ----

static Verdict try_entry(void) {
  begin_call();
  deferlog_Bytes record = any_bytes(150);
  size_t needed = piece_size(16 + record.size);
  Verdict verdict = verdict_on(&record, 1, needed);

  deferlog_IntOrNoRoom (*save)(deferlog_MutableBytes, uint64_t, deferlog_Bytes, uint64_t) = deferlog_save_entry;
  check_result(one_in(2) ? save(buffer, 7, record, 9) : deferlog_save_entry(buffer, 7, record, 9), verdict, needed);
  if (verdict == SAVED) proved_entry(buffer_in_before(), record);
  CHECK(memcmp(&memory, &before, sizeof memory) == 0);
  return verdict;
}

static Verdict try_table(void) {
  begin_call();
  size_t count = random_below(4), body = 0;
  deferlog_Format *array = memory.formats + random_below(COUNT(memory.formats) - count);
  deferlog_Bytes parts[7] = {{(const uint8_t *)array, count * sizeof *array}};
  bool is_possible = true;
  for (size_t i = 1; i <= 2 * count; i++) {
    parts[i] = any_bytes(40);
    body += 8 + parts[i].size;
    is_possible &= !is_negative(parts[i].size) && (parts[i].data || parts[i].size == 0);
  }
  for (size_t i = 0; i < count; i++) array[i] = (deferlog_Format){parts[2 * i + 1], parts[2 * i + 2]};
  before = memory;

  deferlog_FormatSlice formats = {one_in(20) ? NULL : array, one_in(20) ? any_negative_size() : count};
  bool has_array = !is_negative(formats.size) && (formats.data || count == 0);
  Verdict verdict = has_array ? verdict_on(parts, 2 * count + 1, piece_size(body)) : REFUSED;

  CHECK(deferlog_table_id(formats).is_some == (has_array && is_possible));
  check_result(deferlog_save_table(buffer, formats), verdict, piece_size(body));
  if (verdict == SAVED) proved_table(buffer_in_before(), formats);
  CHECK(memcmp(&memory, &before, sizeof memory) == 0);
  return verdict;
}

static void a_record_inside_its_buffer_or_of_size_minus_one(void) {
  uint8_t bytes[256] = {0}, copy[256], record[8] = {1};
  deferlog_MutableBytes to = {bytes, sizeof bytes};
  size_t size = (size_t)DEFERLOG_PACK(bytes + 200, 56, 1, 2).ok;
  memcpy(copy, bytes, sizeof bytes);
  CHECK(deferlog_is_refused(deferlog_save_entry(to, 7, (deferlog_Bytes){bytes + 200, size}, 1500)));
  CHECK(deferlog_is_refused(deferlog_save_entry(to, 7, (deferlog_Bytes){record, (size_t)-1}, 1500)));
  CHECK(memcmp(copy, bytes, sizeof bytes) == 0);
}

// None of these sizes is negative, but their sum is more than a size_t holds.
static void a_piece_that_no_buffer_would_take(void) {
  static deferlog_Format formats[70000];
  deferlog_Bytes huge = {letters.bytes, DEFERLOG_MAX_SIZE};
  deferlog_MutableBytes to = {memory.bytes, sizeof memory};
  for (size_t i = 0; i < COUNT(formats); i++) formats[i].text = huge;
  CHECK(deferlog_is_refused(deferlog_save_entry(to, 7, huge, 9)));
  CHECK(deferlog_is_refused(deferlog_save_table(to, (deferlog_FormatSlice){formats, COUNT(formats)})));
  CHECK(!deferlog_table_id((deferlog_FormatSlice){formats, COUNT(formats)}).is_some);
}

int main(void) {
  for (size_t i = 0; i < sizeof letters; i++) letters.bytes[i] = (uint8_t)random_bits();
  a_record_inside_its_buffer_or_of_size_minus_one();
  a_piece_that_no_buffer_would_take();

  long entries[3] = {0}, tables[3] = {0};
  for (int round = 0; round < 100000; round++) {
    entries[try_entry()]++;
    tables[try_table()]++;
  }
  for (Verdict verdict = SAVED; verdict <= REFUSED; verdict++) CHECK(entries[verdict] > 10000 && tables[verdict] > 10000);
}
