// A control loop logs into a ring buffer, and a reader on another thread prints the text later.
// The clock and the ring belong to this program, and not to the library.
#define _POSIX_C_SOURCE 200809L
#include <pthread.h>
#include <stdatomic.h>
#include <stdio.h>
#include <time.h>

#include "deferlog_macros.h"

enum { STARTED, POSITION, RECIPE, OVERHEATED };

static const deferlog_Format formats[] = {
  [STARTED] = DEFERLOG_FORMAT("drive %#018llx started", "serial"),
  [POSITION] = DEFERLOG_FORMAT("axis %-2s at %+8.3f mm", "axis, mm"),
  [RECIPE] = DEFERLOG_FORMAT("can't load %s: %s", "path, reason"),
  [OVERHEATED] = DEFERLOG_FORMAT("motor %d is at %d C", "motor, celsius"),
};

enum { FORMAT_COUNT = sizeof formats / sizeof *formats, RING_SIZE = 16 };

// ---- The ring, for one writer and one reader ----

typedef struct {
  struct timespec time;
  size_t size;
  uint8_t record[64];
} Slot;

static Slot ring[RING_SIZE];
static atomic_size_t slots_written, slots_read, dropped;
static atomic_bool is_finished;

// The loop never waits for the reader. If the ring is full, it only counts what it lost.
#define LOG(...)                                                                                \
  do {                                                                                          \
    Slot *slot = &ring[slots_written % RING_SIZE];                                              \
    if (slots_written - slots_read == RING_SIZE) dropped++;                                     \
    else publish(slot, DEFERLOG_PACK(slot->record, sizeof slot->record, __VA_ARGS__));          \
  } while (0)

static void publish(Slot *slot, deferlog_IntOrNoRoom packed) {
  if (packed.kind == deferlog_IntOrNoRoom_failed) {
    dropped++;
    return;
  }
  slot->size = (size_t)packed.ok;
  clock_gettime(CLOCK_MONOTONIC, &slot->time);
  slots_written++;
}

static void wait_one_ms(void) { nanosleep(&(struct timespec){.tv_nsec = 1000000}, NULL); }

// ---- The control loop ----

static void *control(void *unused) {
  LOG(STARTED, UINT64_MAX - 1);
  for (int step = 0; step < 2; step++) {
    LOG(POSITION, "x", step * 12.625 - 0.5);
    wait_one_ms();
  }

  LOG(RECIPE, "/var/lib/recipes/maple/amber-rich-2027.cfg", "no such file");  // Too big for a slot.
  LOG(OVERHEATED, 2, 104.5);  // A mistake: the format says %d.
  is_finished = true;
  return unused;
}

// ---- The reader ----

static void print_value(const deferlog_NamedValue *named) {
  const deferlog_Value *value = &named->value;
  printf(" %.*s=", (int)named->name.size, named->name.data);
  switch (value->kind) {
    case deferlog_Value_signed: printf("%lld", (long long)value->signed_); break;
    case deferlog_Value_unsigned: printf("%llu", (unsigned long long)value->unsigned_); break;
    case deferlog_Value_float_bits: printf("%.17g", deferlog_double_of(value->float_bits)); break;
    case deferlog_Value_pointer: printf("%#llx", (unsigned long long)value->pointer); break;
    case deferlog_Value_null_string: printf("null"); break;
    case deferlog_Value_string:
      printf("\"%.*s\"%s", (int)value->string.bytes.size, value->string.bytes.data, value->string.cut ? "..." : "");
      break;
  }
}

static void print_slot(deferlog_Reader *reader, const Slot *slot) {
  deferlog_Reader_render(reader, (deferlog_Bytes){slot->record, slot->size});
  deferlog_Line line = deferlog_Reader_line(reader);
  printf("%lld.%06ld\t", (long long)slot->time.tv_sec, slot->time.tv_nsec / 1000);
  fwrite(line.text.data, 1, line.text.size, stdout);
  printf("\n\t ");
  for (size_t i = 0; i < line.values.size; i++) print_value(&line.values.data[i]);
  putchar('\n');
}

int main(void) {
  for (int number = 0; number < FORMAT_COUNT; number++) {
    if (deferlog_find_fault(&formats[number]).is_some) {
      fprintf(stderr, "format %d is faulty\n", number);
      return 1;
    }
  }

  pthread_t loop;
  if (pthread_create(&loop, NULL, control, NULL) != 0) {
    fprintf(stderr, "can't start the control loop\n");
    return 1;
  }

  deferlog_Reader reader;
  deferlog_Reader_new((deferlog_FormatSlice){formats, FORMAT_COUNT}, &reader);
  for (bool is_last_pass = false; !is_last_pass; wait_one_ms()) {
    is_last_pass = is_finished;
    for (; slots_read < slots_written; slots_read++) print_slot(&reader, &ring[slots_read % RING_SIZE]);
  }

  deferlog_drop_Reader(&reader);
  pthread_join(loop, NULL);
  if (dropped) printf("%zu records were dropped\n", (size_t)dropped);
}
