// Tests that a log call never uses the heap, and that a reader soon stops.
#include <pthread.h>

#include "heap.h"

static void *pack_first_record(void *unused) {
  uint8_t record[40], long_record[50];
  int before = heap_uses;
  CHECK(DEFERLOG_PACK(long_record, sizeof long_record, 0, "four", "strings", "go to", "deferlog_pack").kind == deferlog_IntOrNoRoom_ok);
  deferlog_IntOrNoRoom packed = DEFERLOG_PACK(record, sizeof record, 0, 1, 2.5, "too long to fit");
  CHECK(heap_uses == before);

  deferlog_Rendered got = render_as("%d %f %s", record, packed);
  CHECK(heap_uses > before);
  deferlog_drop_Rendered(&got);
  return unused;
}

// The proof that packing doesn't allocate leaves out the generated C around it, and whatever a
// thread's first call might set up.
static void the_first_call_leaves_the_heap_alone(void) {
  pthread_t thread;
  CHECK(pthread_create(&thread, NULL, pack_first_record, NULL) == 0);
  pthread_join(thread, NULL);
}

static void a_reader_stops_using_the_heap(void) {
  static const deferlog_Format formats[] = {DEFERLOG_FORMAT("%s at %8.3f, %e, %#x", "part, mm, error, status")};
  deferlog_Reader reader;
  deferlog_Reader_new((deferlog_FormatSlice){formats, 1}, &reader);
  for (int i = 0; i < 1000; i++) {
    uint8_t record[60];
    size_t size = (size_t)DEFERLOG_PACK(record, sizeof record, 0, i % 2 ? "belt" : "a name that has to be cut", i / 7.0, 1.0 / (i + 1), i).ok;
    int before = heap_uses;
    deferlog_Reader_render(&reader, (deferlog_Bytes){record, size});
    CHECK(deferlog_Reader_line(&reader).outcome.kind == deferlog_Outcome_sentence && (heap_uses > before) == (i == 0));
  }
  deferlog_drop_Reader(&reader);
}

static void so_does_one_that_shortens_its_lines(void) {
  static const deferlog_Format formats[] = {DEFERLOG_FORMAT("%-45s at %8.3f, tick %020d", "part, mm, tick")};
  deferlog_Reader reader;
  deferlog_Reader_new((deferlog_FormatSlice){formats, 1}, &reader);
  for (int i = 0; i < 1000; i++) {
    uint8_t record[60];
    size_t size = (size_t)DEFERLOG_PACK(record, sizeof record, 0, "belt", i / 7.0, i).ok;
    int before = heap_uses;
    CHECK(deferlog_Reader_set_limit(&reader, 64 + i % 20));
    deferlog_Reader_render(&reader, (deferlog_Bytes){record, size});
    CHECK(deferlog_Reader_line(&reader).is_shortened && (heap_uses > before) == (i == 0));
  }
  deferlog_drop_Reader(&reader);
}

int main(void) {
  watch_heap();
  the_first_call_leaves_the_heap_alone();
  a_reader_stops_using_the_heap();
  so_does_one_that_shortens_its_lines();
}
