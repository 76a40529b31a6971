// Lets a log call and a table of formats be written much as they would be for printf. It needs C11.
#ifndef DEFERLOG_MACROS_H
#define DEFERLOG_MACROS_H

#include <string.h>

#include "deferlog.h"

// DEFERLOG_PACK(buffer, buffer_size, format_number, args...) does what deferlog_pack does, for up to
// 16 arguments, each tagged by its C type and evaluated once. A `char *` is a string that ends at a
// zero byte, and any other pointer is an address, so cast a `char *` to `void *` for %p.
#define DEFERLOG_PACK(buffer, buffer_size, ...) \
  DEFERLOG_PACK_(DEFERLOG_COUNT_(__VA_ARGS__), ((deferlog_MutableBytes){(uint8_t *)(buffer), (buffer_size)}), __VA_ARGS__)

// An entry in a table of formats, from two string literals.
#define DEFERLOG_FORMAT(text, names) {DEFERLOG_LITERAL_(text), DEFERLOG_LITERAL_(names)}

// The library takes no size above this. A larger one counts as negative, as -1 is in a size_t.
#define DEFERLOG_MAX_SIZE (((size_t)1 << 48) - 1)

// An argument for %s whose size is known. It needs no zero byte, and saves the time to find one.
// A negative size gives a null string. So does a null pointer, unless the size is 0.
static inline deferlog_Arg deferlog_sized_string(const void *data, size_t size) {
  if (__builtin_expect(size > DEFERLOG_MAX_SIZE || (!data && size), 0)) return (deferlog_Arg){.kind = deferlog_Arg_null_string};
  return (deferlog_Arg){.kind = deferlog_Arg_string, .string = {data, size}};
}

// Whether a log call or a save failed for the memory that it was given, and not for lack of room. No
// size of buffer would help, so its `failed.needed` is 0.
static inline bool deferlog_is_refused(deferlog_IntOrNoRoom packed) {
  return packed.kind == deferlog_IntOrNoRoom_failed && packed.failed.needed == 0;
}

// The double that a value's `float_bits` stand for.
static inline double deferlog_double_of(uint64_t float_bits) {
  double x;
  memcpy(&x, &float_bits, sizeof x);
  return x;
}

// ---- The rest is private. ----

// The function in deferlog.h tests the sizes of all of a table's entries, which can take longer than
// rendering does. This gives the library just the entry that it would read, and that one is tested.
static inline deferlog_Rendered deferlog_render_(deferlog_Bytes packed, deferlog_FormatSlice formats) {
  deferlog_U32OrNone number = deferlog_format_number_of(packed);
  deferlog_Format missing = {{NULL, 0}, {NULL, 0}};
  return deferlog_render_by(packed, number.is_some && number.value < formats.size ? &formats.data[number.value] : &missing);
}
#define deferlog_render(...) deferlog_render_(__VA_ARGS__)

// An optimizer works out nearly all of this as it compiles a log call, however large the function
// that the call is in, and leaves one call of the library. Without one, inlining would only add code.
#if defined __OPTIMIZE__ && !defined __SANITIZE_ADDRESS__
#define DEFERLOG_INLINE_ __attribute__((__always_inline__)) static inline
#else
#define DEFERLOG_INLINE_ static inline
#endif

// The functions in deferlog.h abort if they're given impossible memory, so a log call tests it first.
DEFERLOG_INLINE_ deferlog_IntOrNoRoom deferlog_failure_(size_t needed) {
  return (deferlog_IntOrNoRoom){deferlog_IntOrNoRoom_failed, {.failed = {(int64_t)needed}}};
}

DEFERLOG_INLINE_ bool deferlog_has_room_(deferlog_MutableBytes to, size_t needed) {
  return __builtin_expect(needed <= to.size && to.size <= DEFERLOG_MAX_SIZE, 1);
}

DEFERLOG_INLINE_ bool deferlog_is_possible_(const void *data, size_t size) {
  return __builtin_expect(size <= DEFERLOG_MAX_SIZE && (data || !size), 1);
}

// Whether the bytes share one with `to`, which isn't empty. They do if its last byte is one of them,
// or less than its size past their last. If it's before their first, the distance wraps.
DEFERLOG_INLINE_ bool deferlog_overlaps_(deferlog_MutableBytes to, deferlog_Bytes bytes) {
  size_t span = to.size - 1, distance = (uintptr_t)to.data + span - (uintptr_t)bytes.data;
  return __builtin_expect(distance < span + bytes.size, 0) && bytes.size;
}

static inline deferlog_IntOrNoRoom deferlog_pack_(deferlog_MutableBytes to, uint32_t number, deferlog_ArgSlice args) {
  if (args.size > DEFERLOG_MAX_SIZE) return deferlog_failure_(0);

  size_t needed = deferlog_header_size + deferlog_arg_size * args.size;
  if (!deferlog_has_room_(to, needed)) return deferlog_failure_(needed);

  deferlog_Bytes array = {(const uint8_t *)args.data, args.size * sizeof *args.data};
  if (!to.data || !deferlog_is_possible_(args.data, args.size) || deferlog_overlaps_(to, array)) return deferlog_failure_(0);
  for (size_t i = 0; i < args.size; i++) {
    if (args.data[i].kind > deferlog_Arg_null_string) return deferlog_failure_(0);
    if (args.data[i].kind != deferlog_Arg_string) continue;

    deferlog_Bytes string = args.data[i].string;
    if (!deferlog_is_possible_(string.data, string.size) || deferlog_overlaps_(to, string)) return deferlog_failure_(0);
  }

  // The deferlog_pack in deferlog.h would go through the arguments twice more, to make the same tests,
  // and then call this. So the tests above are all that the proved code has for its assumptions.
  deferlog_IntOrNoRoom packed;
  deferlog_stet_x_pack(&packed, to.data, to.size, number, args.data, args.size);
  return packed;
}

// This has no parameters, so that it also covers a pointer to the function.
#define deferlog_pack deferlog_pack_

// A save makes the same tests. No room comes before a refusal, so it first gets the piece's size by
// saving into an empty buffer, which reads only sizes. That's 0 if no buffer would do.
static inline deferlog_IntOrNoRoom deferlog_save_entry_(deferlog_MutableBytes to, uint64_t table_id, deferlog_Bytes packed, uint64_t stamp) {
  if (packed.size > DEFERLOG_MAX_SIZE) return deferlog_failure_(0);

  size_t needed = (size_t)deferlog_save_entry((deferlog_MutableBytes){NULL, 0}, table_id, packed, stamp).failed.needed;
  if (!needed || !deferlog_has_room_(to, needed)) return deferlog_failure_(needed);
  if (!to.data || !deferlog_is_possible_(packed.data, packed.size) || deferlog_overlaps_(to, packed)) return deferlog_failure_(0);
  return deferlog_save_entry(to, table_id, packed, stamp);
}
#define deferlog_save_entry deferlog_save_entry_

static inline bool deferlog_has_sizes_(deferlog_FormatSlice formats) {
  if (!deferlog_is_possible_(formats.data, formats.size)) return false;
  for (size_t i = 0; i < formats.size; i++) {
    if (formats.data[i].text.size > DEFERLOG_MAX_SIZE || formats.data[i].names.size > DEFERLOG_MAX_SIZE) return false;
  }
  return true;
}

static inline bool deferlog_has_pointers_(deferlog_FormatSlice formats) {
  for (size_t i = 0; i < formats.size; i++) {
    deferlog_Bytes text = formats.data[i].text, names = formats.data[i].names;
    if (!deferlog_is_possible_(text.data, text.size) || !deferlog_is_possible_(names.data, names.size)) return false;
  }
  return true;
}

static inline deferlog_IntOrNoRoom deferlog_save_table_(deferlog_MutableBytes to, deferlog_FormatSlice formats) {
  if (!deferlog_has_sizes_(formats)) return deferlog_failure_(0);

  size_t needed = (size_t)deferlog_save_table((deferlog_MutableBytes){NULL, 0}, formats).failed.needed;
  if (!needed || !deferlog_has_room_(to, needed)) return deferlog_failure_(needed);

  deferlog_Bytes array = {(const uint8_t *)formats.data, formats.size * sizeof *formats.data};
  if (!to.data || !deferlog_has_pointers_(formats) || deferlog_overlaps_(to, array)) return deferlog_failure_(0);
  for (size_t i = 0; i < formats.size; i++) {
    if (deferlog_overlaps_(to, formats.data[i].text) || deferlog_overlaps_(to, formats.data[i].names)) return deferlog_failure_(0);
  }
  return deferlog_save_table(to, formats);
}
#define deferlog_save_table deferlog_save_table_

static inline deferlog_U64OrNone deferlog_table_id_(deferlog_FormatSlice formats) {
  if (!deferlog_has_sizes_(formats) || !deferlog_has_pointers_(formats)) return (deferlog_U64OrNone){false, 0};
  return deferlog_table_id(formats);
}
#define deferlog_table_id deferlog_table_id_

// An argument, and whether its C type says that it's a number, or a string that ends at a zero byte.
// A null string has no bytes.
typedef struct { bool is_number, ends_at_zero; uint8_t kind; uint64_t word; deferlog_Bytes string; } deferlog_Typed_;

DEFERLOG_INLINE_ deferlog_Typed_ deferlog_number_(uint8_t kind, uint64_t word) {
  return (deferlog_Typed_){true, false, kind, word, {NULL, 0}};
}

DEFERLOG_INLINE_ deferlog_Typed_ deferlog_signed_(int64_t n) { return deferlog_number_(deferlog_Arg_signed, (uint64_t)n); }
DEFERLOG_INLINE_ deferlog_Typed_ deferlog_unsigned_(uint64_t n) { return deferlog_number_(deferlog_Arg_unsigned, n); }

DEFERLOG_INLINE_ deferlog_Typed_ deferlog_double_(double x) {
  uint64_t bits;
  memcpy(&bits, &x, sizeof bits);
  return deferlog_number_(deferlog_Arg_float_bits, bits);
}

DEFERLOG_INLINE_ deferlog_Typed_ deferlog_pointer_(const volatile void *address) {
  return deferlog_number_(deferlog_Arg_pointer, (uintptr_t)address);
}

DEFERLOG_INLINE_ deferlog_Typed_ deferlog_string_(const char *text) {
  if (__builtin_expect(!text, 0)) return (deferlog_Typed_){false, false, deferlog_Arg_null_string, 0, {NULL, 0}};
  return (deferlog_Typed_){false, true, deferlog_Arg_string, 0, {(const uint8_t *)text, 0}};
}

DEFERLOG_INLINE_ deferlog_Typed_ deferlog_same_(deferlog_Arg arg) {
  if (arg.kind == deferlog_Arg_string) return (deferlog_Typed_){false, false, arg.kind, 0, arg.string};
  return (deferlog_Typed_){false, false, arg.kind, arg.unsigned_, {NULL, 0}};
}

// A string isn't measured until all of the arguments have been evaluated, since one may write to it.
DEFERLOG_INLINE_ deferlog_Bytes deferlog_bytes_(const deferlog_Typed_ *typed) {
  deferlog_Bytes bytes = typed->string;
  if (typed->ends_at_zero) bytes.size = strlen((const char *)bytes.data);
  return bytes;
}

#define DEFERLOG_FOR_EACH_(i, count) _Pragma("GCC unroll 16") for (size_t i = 0; i < (count); i++)

DEFERLOG_INLINE_ deferlog_IntOrNoRoom deferlog_pack_any_(deferlog_MutableBytes buffer, uint32_t number, const deferlog_Typed_ *typed, size_t count) {
  deferlog_Arg args[16];
  DEFERLOG_FOR_EACH_(i, count) {
    args[i].kind = typed[i].kind;
    if (typed[i].kind == deferlog_Arg_string) args[i].string = deferlog_bytes_(&typed[i]);
    else args[i].unsigned_ = typed[i].word;
  }
  return deferlog_pack(buffer, number, (deferlog_ArgSlice){count ? args : NULL, count});
}

// gcc would leave these out of line in a large function. Inlined, they only pass their arguments on,
// since it sees that their tests for overlap have been made already.
#define DEFERLOG_ALWAYS_INLINE_(name) DEFERLOG_INLINE_ __typeof__(name) name;
DEFERLOG_ALWAYS_INLINE_(deferlog_stet_overlap) DEFERLOG_ALWAYS_INLINE_(deferlog_stet_apart) DEFERLOG_ALWAYS_INLINE_(deferlog_stet_all_apart)
DEFERLOG_ALWAYS_INLINE_(deferlog_pack_0_0) DEFERLOG_ALWAYS_INLINE_(deferlog_pack_0_1) DEFERLOG_ALWAYS_INLINE_(deferlog_pack_0_2)
DEFERLOG_ALWAYS_INLINE_(deferlog_pack_0_3) DEFERLOG_ALWAYS_INLINE_(deferlog_pack_0_4) DEFERLOG_ALWAYS_INLINE_(deferlog_pack_0_5)
DEFERLOG_ALWAYS_INLINE_(deferlog_pack_0_6) DEFERLOG_ALWAYS_INLINE_(deferlog_pack_0_7) DEFERLOG_ALWAYS_INLINE_(deferlog_pack_0_8)
DEFERLOG_ALWAYS_INLINE_(deferlog_pack_1_0) DEFERLOG_ALWAYS_INLINE_(deferlog_pack_1_1) DEFERLOG_ALWAYS_INLINE_(deferlog_pack_1_2)
DEFERLOG_ALWAYS_INLINE_(deferlog_pack_1_3) DEFERLOG_ALWAYS_INLINE_(deferlog_pack_1_4) DEFERLOG_ALWAYS_INLINE_(deferlog_pack_1_5)
DEFERLOG_ALWAYS_INLINE_(deferlog_pack_1_6) DEFERLOG_ALWAYS_INLINE_(deferlog_pack_1_7) DEFERLOG_ALWAYS_INLINE_(deferlog_pack_2_0)
DEFERLOG_ALWAYS_INLINE_(deferlog_pack_2_1) DEFERLOG_ALWAYS_INLINE_(deferlog_pack_2_2) DEFERLOG_ALWAYS_INLINE_(deferlog_pack_2_3)
DEFERLOG_ALWAYS_INLINE_(deferlog_pack_2_4) DEFERLOG_ALWAYS_INLINE_(deferlog_pack_2_5) DEFERLOG_ALWAYS_INLINE_(deferlog_pack_2_6)
DEFERLOG_ALWAYS_INLINE_(deferlog_pack_3_0) DEFERLOG_ALWAYS_INLINE_(deferlog_pack_3_1) DEFERLOG_ALWAYS_INLINE_(deferlog_pack_3_2)
DEFERLOG_ALWAYS_INLINE_(deferlog_pack_3_3) DEFERLOG_ALWAYS_INLINE_(deferlog_pack_3_4) DEFERLOG_ALWAYS_INLINE_(deferlog_pack_3_5)

// The arguments of an export in short_calls.stet, apart from the numbers. The strings aren't an array,
// since gcc would keep that in memory. A call with an impossible string is left to deferlog_pack.
typedef struct { bool is_short; uint64_t call, strings; deferlog_Bytes s, t, u; } deferlog_Split_;

DEFERLOG_INLINE_ deferlog_Split_ deferlog_split_(uint32_t number, const deferlog_Typed_ *typed, size_t count, uint64_t *numbers) {
  deferlog_Split_ v = {true, number, 0, {NULL, 0}, {NULL, 0}, {NULL, 0}};
  DEFERLOG_FOR_EACH_(i, count) {
    uint64_t numbers_before = i - v.strings, is_null = typed[i].kind == deferlog_Arg_null_string;
    bool is_string = typed[i].kind == deferlog_Arg_string && deferlog_is_possible_(typed[i].string.data, typed[i].string.size);
    if (typed[i].is_number) {
      v.call |= (uint64_t)typed[i].kind << (32 + 2 * numbers_before);
      numbers[numbers_before] = typed[i].word;
    } else if (v.strings < 3 && (is_null || is_string)) {
      v.call |= numbers_before << (48 + 4 * v.strings) | is_null << (60 + v.strings);
      if (v.strings == 0) v.s = deferlog_bytes_(&typed[i]);
      if (v.strings == 1) v.t = deferlog_bytes_(&typed[i]);
      if (v.strings == 2) v.u = deferlog_bytes_(&typed[i]);
      v.strings++;
    } else {
      v.is_short = false;
    }
  }
  return v;
}

// These define deferlog_pack_of_N_, which packs a call of N arguments.
#define DEFERLOG_SHORT_(count, ...)                                                                  \
  DEFERLOG_INLINE_ deferlog_IntOrNoRoom deferlog_pack_of_##count##_(                                 \
      deferlog_MutableBytes to, uint32_t number, const deferlog_Typed_ *typed) {                     \
    enum { needed = deferlog_header_size + deferlog_arg_size * count };                              \
    uint64_t n[count + 1] = {0};                                                                     \
    deferlog_Split_ v = deferlog_split_(number, typed, count, n);                                    \
    if (!v.is_short) return deferlog_pack_any_(to, number, typed, count);                            \
    if (!deferlog_has_room_(to, needed)) return deferlog_failure_(needed);                           \
    if (!to.data || deferlog_overlaps_(to, v.s) || deferlog_overlaps_(to, v.t) ||                    \
        deferlog_overlaps_(to, v.u)) return deferlog_failure_(0);                                    \
    return (deferlog_IntOrNoRoom){deferlog_IntOrNoRoom_ok, {.ok = __VA_ARGS__}};                     \
  }
#define DEFERLOG_LONG_(count)                                                                        \
  DEFERLOG_INLINE_ deferlog_IntOrNoRoom deferlog_pack_of_##count##_(                                 \
      deferlog_MutableBytes to, uint32_t number, const deferlog_Typed_ *typed) {                     \
    return deferlog_pack_any_(to, number, typed, count);                                             \
  }

DEFERLOG_SHORT_(0, deferlog_pack_0_0(to, v.call))
DEFERLOG_SHORT_(1, v.strings == 0 ? deferlog_pack_0_1(to, v.call, n[0])
                 :                  deferlog_pack_1_0(to, v.call, v.s))
DEFERLOG_SHORT_(2, v.strings == 0 ? deferlog_pack_0_2(to, v.call, n[0], n[1])
                 : v.strings == 1 ? deferlog_pack_1_1(to, v.call, v.s, n[0])
                 :                  deferlog_pack_2_0(to, v.call, v.s, v.t))
DEFERLOG_SHORT_(3, v.strings == 0 ? deferlog_pack_0_3(to, v.call, n[0], n[1], n[2])
                 : v.strings == 1 ? deferlog_pack_1_2(to, v.call, v.s, n[0], n[1])
                 : v.strings == 2 ? deferlog_pack_2_1(to, v.call, v.s, v.t, n[0])
                 :                  deferlog_pack_3_0(to, v.call, v.s, v.t, v.u))
DEFERLOG_SHORT_(4, v.strings == 0 ? deferlog_pack_0_4(to, v.call, n[0], n[1], n[2], n[3])
                 : v.strings == 1 ? deferlog_pack_1_3(to, v.call, v.s, n[0], n[1], n[2])
                 : v.strings == 2 ? deferlog_pack_2_2(to, v.call, v.s, v.t, n[0], n[1])
                 :                  deferlog_pack_3_1(to, v.call, v.s, v.t, v.u, n[0]))
DEFERLOG_SHORT_(5, v.strings == 0 ? deferlog_pack_0_5(to, v.call, n[0], n[1], n[2], n[3], n[4])
                 : v.strings == 1 ? deferlog_pack_1_4(to, v.call, v.s, n[0], n[1], n[2], n[3])
                 : v.strings == 2 ? deferlog_pack_2_3(to, v.call, v.s, v.t, n[0], n[1], n[2])
                 :                  deferlog_pack_3_2(to, v.call, v.s, v.t, v.u, n[0], n[1]))
DEFERLOG_SHORT_(6, v.strings == 0 ? deferlog_pack_0_6(to, v.call, n[0], n[1], n[2], n[3], n[4], n[5])
                 : v.strings == 1 ? deferlog_pack_1_5(to, v.call, v.s, n[0], n[1], n[2], n[3], n[4])
                 : v.strings == 2 ? deferlog_pack_2_4(to, v.call, v.s, v.t, n[0], n[1], n[2], n[3])
                 :                  deferlog_pack_3_3(to, v.call, v.s, v.t, v.u, n[0], n[1], n[2]))
DEFERLOG_SHORT_(7, v.strings == 0 ? deferlog_pack_0_7(to, v.call, n[0], n[1], n[2], n[3], n[4], n[5], n[6])
                 : v.strings == 1 ? deferlog_pack_1_6(to, v.call, v.s, n[0], n[1], n[2], n[3], n[4], n[5])
                 : v.strings == 2 ? deferlog_pack_2_5(to, v.call, v.s, v.t, n[0], n[1], n[2], n[3], n[4])
                 :                  deferlog_pack_3_4(to, v.call, v.s, v.t, v.u, n[0], n[1], n[2], n[3]))
DEFERLOG_SHORT_(8, v.strings == 0 ? deferlog_pack_0_8(to, v.call, n[0], n[1], n[2], n[3], n[4], n[5], n[6], n[7])
                 : v.strings == 1 ? deferlog_pack_1_7(to, v.call, v.s, n[0], n[1], n[2], n[3], n[4], n[5], n[6])
                 : v.strings == 2 ? deferlog_pack_2_6(to, v.call, v.s, v.t, n[0], n[1], n[2], n[3], n[4], n[5])
                 :                  deferlog_pack_3_5(to, v.call, v.s, v.t, v.u, n[0], n[1], n[2], n[3], n[4]))
DEFERLOG_LONG_(9) DEFERLOG_LONG_(10) DEFERLOG_LONG_(11) DEFERLOG_LONG_(12)
DEFERLOG_LONG_(13) DEFERLOG_LONG_(14) DEFERLOG_LONG_(15) DEFERLOG_LONG_(16)

// The conditional promotes small integers and bit-fields to int, as a call of printf would.
#define DEFERLOG_ARG_(x)                                                                     \
  _Generic(1 ? (x) : (x),                                                                    \
      int: deferlog_signed_, long: deferlog_signed_, long long: deferlog_signed_,            \
      unsigned: deferlog_unsigned_, unsigned long: deferlog_unsigned_,                       \
      unsigned long long: deferlog_unsigned_,                                                \
      float: deferlog_double_, double: deferlog_double_,                                     \
      char *: deferlog_string_, const char *: deferlog_string_,                              \
      deferlog_Arg: deferlog_same_,                                                          \
      default: deferlog_pointer_)(DEFERLOG_PACKABLE_(x))

// Without this, the default above would quietly take an __int128 for an address. The classes are
// those of gcc and clang, in which 1 to 4 are the integers.
#define DEFERLOG_PACKABLE_(x)                                                                \
  ((void)sizeof(struct {                                                                     \
     _Static_assert(__builtin_classify_type(x) > 4 ||                                        \
                        _Generic(1 ? (x) : (x), int: 1, long: 1, long long: 1, unsigned: 1,  \
                                 unsigned long: 1, unsigned long long: 1, default: 0),       \
                    "cast this integer to a standard type of at most 64 bits");              \
     char unused;                                                                            \
   }), (x))

#define DEFERLOG_LITERAL_(text) {(const uint8_t *)"" text, sizeof(text) - 1}
#define DEFERLOG_FIRST_(first, ...) (first)

// These all begin with the format's number, since C11 has no empty list of macro arguments. For a
// like reason, the array has a spare item at its end.
#define DEFERLOG_PACK_(count, to, ...)                              \
  DEFERLOG_PACK_OF_(count)(to, DEFERLOG_FIRST_(__VA_ARGS__, ~),     \
                           (const deferlog_Typed_[]){DEFERLOG_EACH_(count)(__VA_ARGS__) deferlog_signed_(0)})
#define DEFERLOG_PACK_OF_(count) deferlog_pack_of_##count##_
#define DEFERLOG_COUNT_(...) DEFERLOG_PICK_(__VA_ARGS__, 16, 15, 14, 13, 12, 11, 10, 9, 8, 7, 6, 5, 4, 3, 2, 1, 0, ~)
#define DEFERLOG_PICK_(number, a, b, c, d, e, f, g, h, i, j, k, l, m, n, o, p, count, ...) count
#define DEFERLOG_EACH_(count) DEFERLOG_EACH_##count##_
#define DEFERLOG_EACH_0_(number)
#define DEFERLOG_EACH_1_(number, x) DEFERLOG_ARG_(x),
#define DEFERLOG_EACH_2_(number, x, ...) DEFERLOG_ARG_(x), DEFERLOG_EACH_1_(number, __VA_ARGS__)
#define DEFERLOG_EACH_3_(number, x, ...) DEFERLOG_ARG_(x), DEFERLOG_EACH_2_(number, __VA_ARGS__)
#define DEFERLOG_EACH_4_(number, x, ...) DEFERLOG_ARG_(x), DEFERLOG_EACH_3_(number, __VA_ARGS__)
#define DEFERLOG_EACH_5_(number, x, ...) DEFERLOG_ARG_(x), DEFERLOG_EACH_4_(number, __VA_ARGS__)
#define DEFERLOG_EACH_6_(number, x, ...) DEFERLOG_ARG_(x), DEFERLOG_EACH_5_(number, __VA_ARGS__)
#define DEFERLOG_EACH_7_(number, x, ...) DEFERLOG_ARG_(x), DEFERLOG_EACH_6_(number, __VA_ARGS__)
#define DEFERLOG_EACH_8_(number, x, ...) DEFERLOG_ARG_(x), DEFERLOG_EACH_7_(number, __VA_ARGS__)
#define DEFERLOG_EACH_9_(number, x, ...) DEFERLOG_ARG_(x), DEFERLOG_EACH_8_(number, __VA_ARGS__)
#define DEFERLOG_EACH_10_(number, x, ...) DEFERLOG_ARG_(x), DEFERLOG_EACH_9_(number, __VA_ARGS__)
#define DEFERLOG_EACH_11_(number, x, ...) DEFERLOG_ARG_(x), DEFERLOG_EACH_10_(number, __VA_ARGS__)
#define DEFERLOG_EACH_12_(number, x, ...) DEFERLOG_ARG_(x), DEFERLOG_EACH_11_(number, __VA_ARGS__)
#define DEFERLOG_EACH_13_(number, x, ...) DEFERLOG_ARG_(x), DEFERLOG_EACH_12_(number, __VA_ARGS__)
#define DEFERLOG_EACH_14_(number, x, ...) DEFERLOG_ARG_(x), DEFERLOG_EACH_13_(number, __VA_ARGS__)
#define DEFERLOG_EACH_15_(number, x, ...) DEFERLOG_ARG_(x), DEFERLOG_EACH_14_(number, __VA_ARGS__)
#define DEFERLOG_EACH_16_(number, x, ...) DEFERLOG_ARG_(x), DEFERLOG_EACH_15_(number, __VA_ARGS__)

#endif
