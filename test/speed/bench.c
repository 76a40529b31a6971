// Times packing and rendering, beside snprintf of the same call.
#define _POSIX_C_SOURCE 200809L
#include <time.h>

#include "check.h"

static double now_ns(void) {
  struct timespec time;
  clock_gettime(CLOCK_MONOTONIC, &time);
  return (double)time.tv_sec * 1e9 + (double)time.tv_nsec;
}

// Prints the time of one call, from the best of five rounds. The statement may use `i`.
#define TIME(calls, ...)                                    \
  do {                                                      \
    double best = 1e18;                                     \
    for (int round = 0; round < 5; round++) {               \
      double start = now_ns();                              \
      for (int i = 0; i < (calls); i++) { __VA_ARGS__; }    \
      double each = (now_ns() - start) / (calls);           \
      if (each < best) best = each;                         \
    }                                                       \
    printf("%10.1f", best);                                 \
  } while (0)

#define ROW(title, format, ...)                                                     \
  do {                                                                              \
    static uint8_t record[96];                                                      \
    static char text[512];                                                          \
    deferlog_IntOrNoRoom packed;                                                    \
    printf("%-20s", title);                                                         \
    TIME(2000000, packed = DEFERLOG_PACK(record, sizeof record, 0, __VA_ARGS__));   \
    TIME(200000, snprintf(text, sizeof text, format, __VA_ARGS__));                 \
    TIME(200000, deferlog_Rendered got = render_as(format, record, packed); deferlog_drop_Rendered(&got)); \
    putchar('\n');                                                                  \
  } while (0)

int main(void) {
  const char *volatile name = "spindle";
  const char *volatile path = "/var/lib/recipes/maple/amber-rich/2027/evaporator-2/finishing-pan.cfg";

  printf("%-20s%10s%10s%10s\n", "ns a call", "pack", "snprintf", "render");
  ROW("one integer", "tick %d", i);
  ROW("four numbers", "axis %d at %.3f, error %+.2e, status %#x", i & 3, i * 0.001, 1.0 / (i + 1), i);
  ROW("a string", "%s is at %d", name, i);
  ROW("shortened strings", "%s can't copy %s to %s", name, path, path);
}
