// Tests the library on large input, on damaged input, and from several threads at once.
#define _DEFAULT_SOURCE
#include <pthread.h>
#include <sys/mman.h>

#include "check.h"

static bool is_listing(const deferlog_Rendered *got) {
  deferlog_Bytes mark = LITERAL("<raw record"), start = {got->text.data, mark.size};
  return got->text.size >= mark.size && SAME_TEXT(start, mark);
}

// The pages are never touched, apart from the first, so this takes no memory.
static void a_string_of_over_4_gib(void) {
  size_t size = 5000000000;
  char *huge = mmap(NULL, size, PROT_READ, MAP_PRIVATE | MAP_ANONYMOUS | MAP_NORESERVE, -1, 0);
  CHECK(huge != MAP_FAILED);

  uint8_t record[28];
  deferlog_Rendered got = render_as("%s %d", record, DEFERLOG_PACK(record, sizeof record, 0, deferlog_sized_string(huge, size), 7));
  CHECK(SAME_TEXT(got.text, LITERAL("\0\0[...4999999998 bytes cut] 7")));
  deferlog_drop_Rendered(&got);
  munmap(huge, size);
}

static void a_hundred_thousand_strings(void) {
  enum { count = 100000, longest = 500, room = 100 * count };
  static deferlog_Arg args[count];
  static char text[longest], format[2 * count + 1];
  static uint8_t record[deferlog_header_size + deferlog_arg_size * count + room];
  memset(text, 'x', longest);
  for (int i = 0; i < count; i++) {
    args[i] = deferlog_sized_string(text, (size_t)(i % longest));
    memcpy(format + 2 * i, "%s", 2);
  }

  deferlog_IntOrNoRoom packed = deferlog_pack((deferlog_MutableBytes){record, sizeof record}, 0, (deferlog_ArgSlice){args, count});
  deferlog_Rendered got = render_as(format, record, packed);
  CHECK(got.outcome.kind == deferlog_Outcome_sentence && got.values.size == count);

  // With a cap of 112 the strings keep 99.3 bytes on average, and with 113 it would be 100.1.
  for (size_t i = 0; i < count; i++) {
    deferlog_KeptString kept = got.values.data[i].value.string;
    CHECK(kept.bytes.size == (i % longest < 112 ? i % longest : 112) && kept.bytes.size + kept.cut == i % longest);
  }
  deferlog_drop_Rendered(&got);
}

static void damaged_records_and_formats(void) {
  long outcomes[4] = {0};
  for (int round = 0; round < 200000; round++) {
    char format[] = "%*.*f %#llx %-8s %c %p %.3s %hd%%";
    uint8_t record[100];
    size_t size = (size_t)DEFERLOG_PACK(record, sizeof record, 0, 9, 2, 0.1, UINT64_MAX, "érable à sucre", 'q', (void *)8, "abc", -5).ok;

    if (random_below(2)) record[random_below(size)] = (uint8_t)(random_bits() >> (56 + random_below(8)));
    if (random_below(8) == 0) size = random_below(size);
    if (random_below(2)) format[random_below(sizeof format - 1)] = "%*.-+ #019hlzdxsfgacpn$\xff"[random_below(24)];

    deferlog_Rendered got = render_as(format, record, (deferlog_IntOrNoRoom){.ok = (int64_t)size});
    CHECK(is_listing(&got) == (got.outcome.kind != deferlog_Outcome_sentence));
    outcomes[got.outcome.kind]++;
    deferlog_drop_Rendered(&got);
  }

  for (size_t i = 0; i < COUNT(outcomes); i++) CHECK(outcomes[i] > 1000);
}

static void *log_and_read(void *thread) {
  static const deferlog_Format format = DEFERLOG_FORMAT("%p %d %.2f", "");
  deferlog_Reader reader;
  deferlog_Reader_new((deferlog_FormatSlice){&format, 1}, &reader);
  for (int i = 0; i < 20000; i++) {
    uint8_t record[64];
    char expected[64];
    snprintf(expected, sizeof expected, "%p %d %.2f", thread, i, i / 3.0);
    deferlog_IntOrNoRoom packed = DEFERLOG_PACK(record, sizeof record, 0, thread, i, i / 3.0);
    deferlog_Rendered got = render_as("%p %d %.2f", record, packed);
    CHECK(SAME_TEXT(got.text, bytes_of(expected)));

    deferlog_Reader_render(&reader, (deferlog_Bytes){record, (size_t)packed.ok});
    deferlog_Line line = deferlog_Reader_line(&reader);
    CHECK(SAME_TEXT(line.text, got.text));
    deferlog_drop_Rendered(&got);
  }
  deferlog_drop_Reader(&reader);
  return NULL;
}

static void several_threads_at_once(void) {
  pthread_t threads[4];
  for (size_t i = 0; i < COUNT(threads); i++) CHECK(pthread_create(&threads[i], NULL, log_and_read, (void *)i) == 0);
  for (size_t i = 0; i < COUNT(threads); i++) pthread_join(threads[i], NULL);
}

int main(void) {
  a_string_of_over_4_gib();
  a_hundred_thousand_strings();
  damaged_records_and_formats();
  several_threads_at_once();
}
