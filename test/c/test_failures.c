// Draws log calls whose sizes, pointers and kinds may be anything. Each has to return, with no room,
// a refusal or the record that the proved code makes, and a failure has to write nothing.
#include "deferlog.h"

// This comes before deferlog_macros.h, so it has nothing from there.
static deferlog_IntOrNoRoom proved_pack(deferlog_MutableBytes buffer, deferlog_ArgSlice args) {
  return deferlog_pack(buffer, 7, args);
}

#include "drawn_memory.h"

static deferlog_Arg args[16];

// These draw argument `i` as a number, as a `char *` and as a deferlog_Arg that's filled in by hand.
static int64_t n(int i) { return (args[i] = (deferlog_Arg){deferlog_Arg_signed, {(int64_t)random_bits()}}).signed_; }

static const char *s(int i) {
  const uint8_t *text = any_start(random_below(8));
  args[i] = (deferlog_Arg){deferlog_Arg_string, .string = {text, strlen((const char *)text)}};
  return (const char *)text;
}

static deferlog_Arg x(int i) {
  uint8_t kind = one_in(4) ? (uint8_t)random_below(one_in(4) ? 256 : 7) : deferlog_Arg_string;
  size_t size = one_in(20) ? any_negative_size() : random_below(one_in(2) ? 3 : 100);
  return args[i] = (deferlog_Arg){kind, .string = {one_in(20) ? NULL : any_start(size), size}};
}

// ---- What has to happen. ----

static Verdict verdict_on(deferlog_ArgSlice list) {
  if (is_negative(list.size)) return REFUSED;
  if (is_negative(buffer.size) || buffer.size < 8 + 9 * list.size) return NO_ROOM;
  if (buffer.data == NULL || is_refused_for((deferlog_Bytes){(const uint8_t *)list.data, list.size * sizeof *list.data})) return REFUSED;

  for (size_t i = 0; i < list.size; i++) {
    deferlog_Arg arg = list.data[i];
    if (arg.kind > deferlog_Arg_null_string) return REFUSED;
    if (arg.kind == deferlog_Arg_string && is_refused_for(arg.string)) return REFUSED;
  }
  return WRITTEN;
}

// Judges a call that has been made, and undoes it.
static Verdict judge(deferlog_ArgSlice list, deferlog_IntOrNoRoom got) {
  __typeof__(memory) after = memory, expected = before;
  memory = before;

  Verdict verdict = verdict_on(list);
  check_result(got, verdict, verdict == WRITTEN ? (size_t)proved_pack(buffer_in(expected.bytes), list).ok : 8 + 9 * list.size);
  CHECK(memcmp(&after, &expected, sizeof after) == 0);
  return verdict;
}

// ---- The calls. ----

static long by_macro[VERDICT_COUNT], by_array[VERDICT_COUNT];

// A pointer to deferlog_pack has to be as safe as a call by its name.
static void try_array(size_t count) {
  deferlog_Arg *array = memcpy(memory.args + random_below(COUNT(memory.args) - count), args, count * sizeof *args);
  before = memory;

  deferlog_ArgSlice list = {one_in(20) ? NULL : array, one_in(20) ? any_negative_size() : count};
  deferlog_IntOrNoRoom (*pack)(deferlog_MutableBytes, uint32_t, deferlog_ArgSlice) = deferlog_pack;
  by_array[judge(list, one_in(2) ? pack(buffer, 7, list) : deferlog_pack(buffer, 7, list))]++;
}

#define TRY(count, ...)                                                                                \
  do {                                                                                                 \
    begin_call();                                                                                      \
    deferlog_IntOrNoRoom got = DEFERLOG_PACK(buffer.data, buffer.size, __VA_ARGS__);                   \
    by_macro[judge((deferlog_ArgSlice){args, count}, got)]++;                                          \
    try_array(count);                                                                                  \
  } while (0)

int main(void) {
  for (size_t i = 0; i + 1 < sizeof letters; i++) letters.bytes[i] = one_in(10) ? 0 : (uint8_t)(1 + random_below(255));

  for (int round = 0; round < 20000; round++) {
    TRY(0, 7);
    TRY(1, 7, n(0));
    TRY(1, 7, s(0));
    TRY(1, 7, x(0));
    TRY(2, 7, s(0), x(1));
    TRY(3, 7, x(0), x(1), x(2));
    TRY(4, 7, s(0), n(1), s(2), s(3));
    TRY(8, 7, n(0), n(1), n(2), n(3), n(4), n(5), n(6), n(7));
    TRY(8, 7, n(0), x(1), n(2), n(3), s(4), n(5), n(6), x(7));

    // These have too many strings or arguments for a short call.
    TRY(4, 7, s(0), x(1), s(2), x(3));
    TRY(9, 7, n(0), n(1), n(2), n(3), n(4), n(5), n(6), n(7), n(8));
    TRY(16, 7, x(0), n(1), n(2), n(3), n(4), n(5), n(6), n(7), n(8), n(9), n(10), n(11), n(12), n(13), x(14), s(15));
  }

  check_each_was_common(by_macro);
  check_each_was_common(by_array);
}
