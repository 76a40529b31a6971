// Compares sentences with glibc's snprintf, for every set of flags and for random values.
#include <float.h>
#include <limits.h>
#include <math.h>

#include "check.h"

static long compared;

// The same arguments go to snprintf and to the library.
#define COMPARE(format, ...)                                                                 \
  do {                                                                                       \
    char expected[2048];                                                                     \
    uint8_t record[128];                                                                     \
    int size = snprintf(expected, sizeof expected, format, __VA_ARGS__);                     \
    CHECK(0 <= size && size < (int)sizeof expected);                                         \
    compare(format, expected, size, record, DEFERLOG_PACK(record, 128, 0, __VA_ARGS__));     \
  } while (0)

static void compare(const char *format, const char *expected, int size, const uint8_t *record, deferlog_IntOrNoRoom packed) {
  deferlog_Rendered got = render_as(format, record, packed);
  deferlog_Bytes printed = {(const uint8_t *)expected, (size_t)size};
  if (!SAME_TEXT(got.text, printed)) {
    fprintf(stderr, "%s\n  printf:   [%s]\n  deferlog: [%.*s]\n", format, expected, (int)got.text.size, got.text.data);
    exit(1);
  }
  deferlog_drop_Rendered(&got);
  compared++;
}

// `start` is a conversion up to its length modifier. The numbers are the arguments for its stars,
// or else what it spells out.
typedef struct { char flags[8], start[32]; bool has_stars; int width, precision; } Style;

#define TRY(style, ending, value)                                              \
  do {                                                                         \
    char format[64];                                                           \
    snprintf(format, sizeof format, "<%%%s%s>", (style)->start, ending);       \
    if ((style)->has_stars) COMPARE(format, (style)->width, (style)->precision, value); \
    else COMPARE(format, value);                                               \
  } while (0)

static void try_integer(const Style *style, uint64_t n) {
  TRY(style, "hhd", (signed char)n);
  TRY(style, "hi", (short)n);
  TRY(style, "d", (int)n);
  TRY(style, "lld", (long long)n);
  TRY(style, "hhx", (unsigned char)n);
  TRY(style, "ho", (unsigned short)n);
  TRY(style, "u", (unsigned)n);
  TRY(style, "lo", n);
  TRY(style, "zu", n);
  TRY(style, "jx", n);
  TRY(style, "lX", n);
  TRY(style, "hhx", (signed char)n);
  TRY(style, "hho", (signed char)n);
  TRY(style, "hX", (short)n);
  TRY(style, "ho", (short)n);
  TRY(style, "x", (int)n);
  TRY(style, "x", (signed char)n);
  TRY(style, "o", (int)n);
  TRY(style, "llx", (long long)n);
  TRY(style, "to", (long)n);
  TRY(style, "c", (char)n);
  TRY(style, "p", (void *)n);
}

// glibc has a bug in %#g. If rounding takes a number up into the exponent form, it drops the zeros
// that # is there to keep, and so prints 999999.5 as "1.e+06". The C standard defines that form as
// %e with a precision of one less, so whenever %#g has an exponent, that's what we compare with.
static void try_alternate_g(const Style *style, const char *ending, double x) {
  char format[64], reference[64], expected[2048];
  uint8_t record[128];
  int digits = style->precision < 0 ? 6 : style->precision == 0 ? 1 : style->precision;
  snprintf(format, sizeof format, "<%%%s%s>", style->start, ending);
  snprintf(reference, sizeof reference, "<%%%s*.*%c>", style->flags, *ending == 'g' ? 'e' : 'E');
  int size = snprintf(expected, sizeof expected, reference, style->width, digits - 1, x);
  compare(format, expected, size, record,
          style->has_stars ? DEFERLOG_PACK(record, 128, 0, style->width, style->precision, x) : DEFERLOG_PACK(record, 128, 0, x));
}

static bool g_has_exponent(const Style *style, double x) {
  char text[2048];
  snprintf(text, sizeof text, "%.*g", style->precision, x);
  return strchr(text, 'e');
}

static void try_double(const Style *style, double x) {
  for (const char *letter = "fFeEgGaA"; *letter; letter++) {
    char ending[] = {*letter, 0};
    if (strchr("gG", *letter) && strchr(style->flags, '#') && g_has_exponent(style, x)) try_alternate_g(style, ending, x);
    else TRY(style, ending, x);
  }
}

// A sized string stands in for any pointer that printf takes under %.*s, on each of the ways to pack.
static void try_sized_string(const char *data, int size) {
  char expected[256];
  uint8_t record[512];
  int width = (int)random_below(41) - 20, length = snprintf(expected, sizeof expected, "%*.*s", width, size, data);
  deferlog_Arg string = deferlog_sized_string(data, (size_t)size);
  deferlog_Arg args[] = {{deferlog_Arg_signed, {width}}, {deferlog_Arg_signed, {size}}, string};

  compare("%*.*s", expected, length, record, DEFERLOG_PACK(record, sizeof record, 0, width, size, string));
  compare("%s%s%s%*.*s", expected, length, record, DEFERLOG_PACK(record, sizeof record, 0, "", "", "", width, size, string));
  compare("%*.*s", expected, length, record,
          deferlog_pack((deferlog_MutableBytes){record, sizeof record}, 0, (deferlog_ArgSlice){args, COUNT(args)}));
}

// The bytes have no zero after them, and the sanitizer would report a search for one.
static void try_sized_strings(void) {
  for (int round = 0; round < 2000; round++) {
    int size = (int)random_below(random_below(2) ? 10 : 200);
    char *data = random_below(4) ? malloc((size_t)size) : NULL;
    for (int i = 0; data && i < size; i++) data[i] = (char)(1 + random_below(255));
    try_sized_string(data, size);
    free(data);
  }
}

static const uint64_t integers[] = {0, 1, 8, 128, 255, 1u << 15, INT_MAX, 1u << 31, (1ull << 53) + 1, INT64_MAX, 1ull << 63, -42, -1};
static const double doubles[] = {0.0, -0.0, 0.5, 1.5, -2.5, 0.1, 1e-5, 0.0001, 9.9999995, 99999.95, 999999.5, 1e21,
                                 DBL_MAX, DBL_MIN, DBL_TRUE_MIN, INFINITY, -INFINITY, NAN, -NAN};
static const char *const strings[] = {"", "a", "100%s", "Trois-Rivières", NULL};

static void try_edges(const Style *style) {
  for (size_t i = 0; i < COUNT(integers); i++) try_integer(style, integers[i]);
  for (size_t i = 0; i < COUNT(doubles); i++) try_double(style, doubles[i]);
  for (size_t i = 0; i < COUNT(strings); i++) TRY(style, "s", strings[i]);
}

static Style style_of(unsigned flags, const char *sizes) {
  Style style = {.has_stars = sizes[0] == '*'};
  const char *dot = strchr(sizes, '.');
  style.width = style.has_stars ? (int)random_below(61) - 30 : atoi(sizes);
  style.precision = style.has_stars ? (int)random_below(30) - 5 : dot ? atoi(dot + 1) : -1;
  for (int i = 0; i < 6; i++) {
    if (flags >> i & 1) style.flags[strlen(style.flags)] = "-+ #0'"[i];
  }
  strcat(strcpy(style.start, style.flags), sizes);
  return style;
}

int main(void) {
  static const char *const sizes[] = {"", "1", "7", "30", ".", ".1", ".5", ".6", ".25", "9.0", "12.3", "30.17", "*.*"};
  for (unsigned flags = 0; flags < 64; flags++) {
    for (size_t i = 0; i < COUNT(sizes); i++) {
      Style style = style_of(flags, sizes[i]);
      try_edges(&style);
    }
  }

  Style every_digit = style_of(0, ".1100");
  try_edges(&every_digit);

  for (int round = 0; round < 10000; round++) {
    Style style = style_of((unsigned)random_below(64), sizes[random_below(COUNT(sizes))]);
    try_integer(&style, random_bits() >> random_below(64));
    try_double(&style, deferlog_double_of(random_bits()));
    try_double(&style, (double)random_below(2000000) / (double)(1 + random_below(2) * 999) / 8);
  }

  try_sized_strings();
  printf("%ld sentences match printf's\n", compared);
}
