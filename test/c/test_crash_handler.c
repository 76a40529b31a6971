// Several threads crash at once. Each saves a trace from its handler, on a small stack and as its
// first use of the library, and then reads it back.
#define _GNU_SOURCE
#include <pthread.h>
#include <setjmp.h>
#include <signal.h>
#include <sys/auxv.h>
#include <sys/mman.h>
#include <unistd.h>

#include "heap.h"

enum { ENTRIES = 2000 };
static const deferlog_Format formats[] = {DEFERLOG_FORMAT("thread %zu, step %d", "thread, step")};
static pthread_barrier_t all_ready;

static _Thread_local size_t thread_number, trace_size;
static _Thread_local uint8_t trace[100 * ENTRIES];
static _Thread_local sigjmp_buf after_crash;

static deferlog_MutableBytes trace_end(void) { return (deferlog_MutableBytes){trace + trace_size, sizeof trace - trace_size}; }

static void on_crash(int signal_number) {
  int before = heap_uses;
  deferlog_FormatSlice table = {formats, COUNT(formats)};
  uint64_t id = deferlog_table_id(table).value;
  trace_size += (size_t)deferlog_save_table(trace_end(), table).ok;
  for (int i = 0; i < ENTRIES; i++) {
    uint8_t record[32];
    size_t size = (size_t)DEFERLOG_PACK(record, sizeof record, 0, thread_number, i).ok;
    trace_size += (size_t)deferlog_save_entry(trace_end(), id, (deferlog_Bytes){record, size}, (uint64_t)i).ok;
  }
  CHECK(heap_uses == before);
  siglongjmp(after_crash, signal_number);
}

static void check_trace(void) {
  deferlog_TraceReader reader;
  deferlog_TraceReader_new(&reader);
  CHECK(deferlog_TraceReader_next(&reader, (deferlog_Bytes){trace, trace_size}));
  for (int i = 0; i < ENTRIES; i++) {
    CHECK(deferlog_TraceReader_next(&reader, (deferlog_Bytes){trace, trace_size}));
    deferlog_TraceContent got = deferlog_TraceReader_item(&reader).value.content;
    char expected[40];
    sprintf(expected, "thread %zu, step %d", thread_number, i);
    CHECK(got.kind == deferlog_TraceContent_entry && got.entry.stamp == (uint64_t)i);
    CHECK(SAME_TEXT(got.entry.line.text, bytes_of(expected)));
  }
  CHECK(!deferlog_TraceReader_next(&reader, (deferlog_Bytes){trace, trace_size}));
  deferlog_drop_TraceReader(&reader);
}

// The handler has 8 KB more than the kernel needs, and a page that can't be touched below that.
static void *crash(void *number) {
  size_t page = (size_t)getpagesize(), size = getauxval(AT_MINSIGSTKSZ) + 8192;
  char *guard = mmap(NULL, page + size, PROT_READ | PROT_WRITE, MAP_PRIVATE | MAP_ANONYMOUS, -1, 0);
  stack_t small = {.ss_sp = guard + page, .ss_size = size}, usual;
  CHECK(guard != MAP_FAILED && mprotect(guard, page, PROT_NONE) == 0 && sigaltstack(&small, &usual) == 0);

  thread_number = (size_t)number;
  pthread_barrier_wait(&all_ready);
  if (!sigsetjmp(after_crash, true)) *(volatile char *)guard = 1;
  CHECK(sigaltstack(&usual, NULL) == 0);
  check_trace();
  return NULL;
}

int main(void) {
  pthread_t threads[4];
  watch_heap();
  CHECK(sigaction(SIGSEGV, &(struct sigaction){.sa_handler = on_crash, .sa_flags = SA_ONSTACK}, NULL) == 0);
  CHECK(pthread_barrier_init(&all_ready, NULL, COUNT(threads)) == 0);
  for (size_t i = 0; i < COUNT(threads); i++) CHECK(pthread_create(&threads[i], NULL, crash, (void *)i) == 0);
  for (size_t i = 0; i < COUNT(threads); i++) pthread_join(threads[i], NULL);
}
