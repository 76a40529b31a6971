// Lets a log call and a table of formats be written much as they would be for printf. It needs C11.
#ifndef DEFERLOG_MACROS_H
#define DEFERLOG_MACROS_H

#include <string.h>

#include "deferlog.h"

// DEFERLOG_PACK(buffer, buffer_size, format_number, args...) calls deferlog_pack with up to 16
// arguments, each tagged by its C type and evaluated once. A `char *` is a string that ends at a
// zero byte, and any other pointer is an address, so cast a `char *` to `void *` for %p.
#define DEFERLOG_PACK(buffer, buffer_size, ...)                                  \
  deferlog_pack((deferlog_MutableBytes){(uint8_t *)(buffer), (buffer_size)},     \
                DEFERLOG_FIRST_(__VA_ARGS__, ~), DEFERLOG_SLICE_(__VA_ARGS__))

// An entry in a table of formats, from two string literals.
#define DEFERLOG_FORMAT(text, names) {DEFERLOG_LITERAL_(text), DEFERLOG_LITERAL_(names)}

// An argument for %s whose size is known. It needs no zero byte, and saves the time to find one.
static inline deferlog_Arg deferlog_sized_string(const void *data, size_t size) {
  return (deferlog_Arg){.kind = deferlog_Arg_string, .string = {data, size}};
}

// The double that a value's `float_bits` stand for.
static inline double deferlog_double_of(uint64_t float_bits) {
  double x;
  memcpy(&x, &float_bits, sizeof x);
  return x;
}

// ---- The rest is private. ----

static inline deferlog_Arg deferlog_signed_(int64_t n) {
  return (deferlog_Arg){.kind = deferlog_Arg_signed, .signed_ = n};
}

static inline deferlog_Arg deferlog_unsigned_(uint64_t n) {
  return (deferlog_Arg){.kind = deferlog_Arg_unsigned, .unsigned_ = n};
}

static inline deferlog_Arg deferlog_double_(double x) {
  uint64_t bits;
  memcpy(&bits, &x, sizeof bits);
  return (deferlog_Arg){.kind = deferlog_Arg_float_bits, .float_bits = bits};
}

static inline deferlog_Arg deferlog_string_(const char *text) {
  return text ? deferlog_sized_string(text, strlen(text)) : (deferlog_Arg){.kind = deferlog_Arg_null_string};
}

static inline deferlog_Arg deferlog_pointer_(const volatile void *address) {
  return (deferlog_Arg){.kind = deferlog_Arg_pointer, .pointer = (uintptr_t)address};
}

static inline deferlog_Arg deferlog_same_(deferlog_Arg arg) { return arg; }

// The conditional promotes small integers and bit-fields to int, as a call of printf would.
#define DEFERLOG_ARG_(x)                                                                     \
  _Generic(1 ? (x) : (x),                                                                    \
      int: deferlog_signed_, long: deferlog_signed_, long long: deferlog_signed_,            \
      unsigned: deferlog_unsigned_, unsigned long: deferlog_unsigned_,                       \
      unsigned long long: deferlog_unsigned_,                                                \
      float: deferlog_double_, double: deferlog_double_,                                     \
      char *: deferlog_string_, const char *: deferlog_string_,                              \
      deferlog_Arg: deferlog_same_,                                                          \
      default: deferlog_pointer_)(DEFERLOG_PACKABLE_(x))

// Without this, the default above would quietly take an __int128 for an address. The classes are
// those of gcc and clang, in which 1 to 4 are the integers.
#define DEFERLOG_PACKABLE_(x)                                                                \
  ((void)sizeof(struct {                                                                     \
     _Static_assert(__builtin_classify_type(x) > 4 ||                                        \
                        _Generic(1 ? (x) : (x), int: 1, long: 1, long long: 1, unsigned: 1,  \
                                 unsigned long: 1, unsigned long long: 1, default: 0),       \
                    "cast this integer to a standard type of at most 64 bits");              \
     char unused;                                                                            \
   }), (x))

#define DEFERLOG_LITERAL_(text) {(const uint8_t *)"" text, sizeof(text) - 1}
#define DEFERLOG_FIRST_(first, ...) (first)

// These all begin with the format's number, since C11 has no empty list of macro arguments. For a
// like reason, the array has a spare item at its end. Writing that as {0} would have gcc clear the
// whole array first, which costs several nanoseconds.
#define DEFERLOG_SLICE_(...) DEFERLOG_SLICE_OF_(DEFERLOG_COUNT_(__VA_ARGS__), __VA_ARGS__)
#define DEFERLOG_SLICE_OF_(count, ...) \
  (deferlog_ArgSlice){(const deferlog_Arg[]){DEFERLOG_EACH_(count)(__VA_ARGS__) deferlog_signed_(0)}, count}
#define DEFERLOG_COUNT_(...) DEFERLOG_PICK_(__VA_ARGS__, 16, 15, 14, 13, 12, 11, 10, 9, 8, 7, 6, 5, 4, 3, 2, 1, 0, ~)
#define DEFERLOG_PICK_(number, a, b, c, d, e, f, g, h, i, j, k, l, m, n, o, p, count, ...) count
#define DEFERLOG_EACH_(count) DEFERLOG_EACH_##count##_
#define DEFERLOG_EACH_0_(number)
#define DEFERLOG_EACH_1_(number, x) DEFERLOG_ARG_(x),
#define DEFERLOG_EACH_2_(number, x, ...) DEFERLOG_ARG_(x), DEFERLOG_EACH_1_(number, __VA_ARGS__)
#define DEFERLOG_EACH_3_(number, x, ...) DEFERLOG_ARG_(x), DEFERLOG_EACH_2_(number, __VA_ARGS__)
#define DEFERLOG_EACH_4_(number, x, ...) DEFERLOG_ARG_(x), DEFERLOG_EACH_3_(number, __VA_ARGS__)
#define DEFERLOG_EACH_5_(number, x, ...) DEFERLOG_ARG_(x), DEFERLOG_EACH_4_(number, __VA_ARGS__)
#define DEFERLOG_EACH_6_(number, x, ...) DEFERLOG_ARG_(x), DEFERLOG_EACH_5_(number, __VA_ARGS__)
#define DEFERLOG_EACH_7_(number, x, ...) DEFERLOG_ARG_(x), DEFERLOG_EACH_6_(number, __VA_ARGS__)
#define DEFERLOG_EACH_8_(number, x, ...) DEFERLOG_ARG_(x), DEFERLOG_EACH_7_(number, __VA_ARGS__)
#define DEFERLOG_EACH_9_(number, x, ...) DEFERLOG_ARG_(x), DEFERLOG_EACH_8_(number, __VA_ARGS__)
#define DEFERLOG_EACH_10_(number, x, ...) DEFERLOG_ARG_(x), DEFERLOG_EACH_9_(number, __VA_ARGS__)
#define DEFERLOG_EACH_11_(number, x, ...) DEFERLOG_ARG_(x), DEFERLOG_EACH_10_(number, __VA_ARGS__)
#define DEFERLOG_EACH_12_(number, x, ...) DEFERLOG_ARG_(x), DEFERLOG_EACH_11_(number, __VA_ARGS__)
#define DEFERLOG_EACH_13_(number, x, ...) DEFERLOG_ARG_(x), DEFERLOG_EACH_12_(number, __VA_ARGS__)
#define DEFERLOG_EACH_14_(number, x, ...) DEFERLOG_ARG_(x), DEFERLOG_EACH_13_(number, __VA_ARGS__)
#define DEFERLOG_EACH_15_(number, x, ...) DEFERLOG_ARG_(x), DEFERLOG_EACH_14_(number, __VA_ARGS__)
#define DEFERLOG_EACH_16_(number, x, ...) DEFERLOG_ARG_(x), DEFERLOG_EACH_15_(number, __VA_ARGS__)

#endif
