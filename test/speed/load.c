// The load that the library is tuned for. A control loop packs log calls of 300 formats into a
// ring, and a reader renders them. make_load.py writes load_calls.h.
//
//     load [CALLS RECORDS]   times packing CALLS calls, and rendering RECORDS records each way
//     load print RECORDS     prints all that's rendered, to compare two builds
#define _POSIX_C_SOURCE 200809L
#include <time.h>

#include "check.h"

enum { RING_SIZE = 4096, SLOT_SIZE = 128, SAMPLES = 256, MOST_ARGS = 8, ORDER_SIZE = 1 << 16 };

static _Alignas(64) uint8_t ring[RING_SIZE][SLOT_SIZE];
static uint8_t sizes[RING_SIZE];

// What the calls log. A call takes its arguments from these, starting at any of SAMPLES places.
static int counter[SAMPLES + MOST_ARGS];
static unsigned status[COUNT(counter)];
static unsigned long long ticks[COUNT(counter)];
static double measured[COUNT(counter)];
static const char *name[COUNT(counter)], *path[COUNT(counter)];
static void *pointer[COUNT(counter)];

// The order of the calls, which is too long for the processor to learn.
static uint16_t order[ORDER_SIZE];

#include "load_calls.h"

static const char *any_text(char *text, size_t shortest, size_t longest) {
  size_t size = shortest + random_below(longest - shortest + 1);
  for (size_t i = 0; i < size; i++) text[i] = "abcdefghijklmnopqrstuvwxyz_/"[random_below(28)];
  return text;
}

static void make_samples(void) {
  static char names[COUNT(name)][25], paths[64][201];
  static const double scales[] = {0.01, 1, 10, 100, 1000, 100000};
  for (size_t i = 0; i < COUNT(counter); i++) {
    counter[i] = (int)random_below(4u << random_below(12));
    status[i] = (unsigned)(random_bits() >> (32 + 8 * random_below(4)));
    ticks[i] = random_bits() >> (1 + random_below(28));
    measured[i] = ((double)(random_bits() >> 11) / 0x1p53 - 0.25) * scales[random_below(COUNT(scales))];
    name[i] = any_text(names[i], 4, 24);
    path[i] = i < COUNT(paths) ? any_text(paths[i], 60, 200) : path[random_below(COUNT(paths))];
    pointer[i] = (void *)(0x7f0000000000 + 16 * random_below(1ull << 32));
  }

  for (size_t i = 0; i < ORDER_SIZE; i++) order[i] = (uint16_t)(random_below(1000) ? random_below(COUNT(formats)) : COUNT(formats));
}

// Makes the next RING_SIZE log calls.
__attribute__((noinline)) static void fill_ring(void) {
  static size_t calls_made;
  size_t first = calls_made;
  for (size_t i = 0; i < RING_SIZE; i++) {
    deferlog_IntOrNoRoom packed = log_call(ring[i], order[(first + i) % ORDER_SIZE], (first / RING_SIZE + i * 9) % SAMPLES);
    CHECK(packed.kind == deferlog_IntOrNoRoom_ok);
    sizes[i] = (uint8_t)packed.ok;
  }
  calls_made += RING_SIZE;
}

static struct { size_t records, bytes, listings, cut; } seen;
static bool is_printing;

static void print_value(const deferlog_NamedValue *named) {
  const deferlog_Value *value = &named->value;
  printf(" %.*s=%d:", (int)named->name.size, named->name.data, value->kind);
  if (value->kind != deferlog_Value_string) printf("%llx", (unsigned long long)value->unsigned_);
  else printf("%.*s+%llu", (int)value->string.bytes.size, value->string.bytes.data, (unsigned long long)value->string.cut);
}

// Looks at the text, and at each name and value.
static inline void use(deferlog_Outcome outcome, const uint8_t *text, size_t size, const deferlog_NamedValue *values, size_t count) {
  bool is_cut = false;
  for (size_t i = 0; i < count; i++) {
    seen.bytes += values[i].name.size;
    is_cut |= (values[i].value.kind == deferlog_Value_string) & (values[i].value.string.cut != 0);
  }
  seen.records++, seen.bytes += size, seen.cut += is_cut, seen.listings += outcome.kind != deferlog_Outcome_sentence;
  if (!is_printing) return;

  printf("%d %.*s\n", outcome.kind, (int)size, text);
  for (size_t i = 0; i < count; i++) print_value(&values[i]);
  putchar('\n');
}

static deferlog_Reader reader;

static void read_ring(void) {
  for (size_t i = 0; i < RING_SIZE; i++) {
    deferlog_Reader_render(&reader, (deferlog_Bytes){ring[i], sizes[i]});
    deferlog_Line line = deferlog_Reader_line(&reader);
    use(line.outcome, line.text.data, line.text.size, line.values.data, line.values.size);
  }
}

// The same, without a deferlog_Reader.
static void render_ring(void) {
  for (size_t i = 0; i < RING_SIZE; i++) {
    deferlog_Rendered line = deferlog_render((deferlog_Bytes){ring[i], sizes[i]}, (deferlog_FormatSlice){formats, COUNT(formats)});
    use(line.outcome, line.text.data, line.text.size, line.values.data, line.values.size);
    deferlog_drop_Rendered(&line);
  }
}

static double now_ns(void) {
  struct timespec time;
  clock_gettime(CLOCK_MONOTONIC, &time);
  return (double)time.tv_sec * 1e9 + (double)time.tv_nsec;
}

// Times `step` on enough ringfuls to make `count`. A step that reads gets a fresh ring each time.
static void time_rings(const char *title, long count, void step(void)) {
  double total = 0;
  long done = 0;
  for (; done < count; done += RING_SIZE) {
    if (step != fill_ring) fill_ring();
    double start = now_ns();
    step();
    total += now_ns() - start;
  }
  if (done) fprintf(stderr, "%-16s%8.3f s%8.1f ns each\n", title, total / 1e9, total / (double)done);
}

int main(int argc, char **argv) {
  CHECK(argc == 1 || argc == 3);
  is_printing = argc == 3 && strcmp(argv[1], "print") == 0;
  long calls = argc == 1 ? 200000000 : atol(argv[1]), records = argc == 1 ? 5000000 : atol(argv[2]);

  make_samples();
  time_rings("pack", calls, fill_ring);
  deferlog_Reader_new((deferlog_FormatSlice){formats, COUNT(formats)}, &reader);
  time_rings("Reader_render", records, read_ring);
  deferlog_drop_Reader(&reader);
  time_rings("render", records, render_ring);
  fprintf(stderr, "%zu records, %zu bytes, %zu shortened, %zu listed raw\n", seen.records, seen.bytes, seen.cut, seen.listings);
}
