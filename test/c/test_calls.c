// Tests the macros, and what passes between C and the library.
#include <sys/types.h>

#include "every_way.h"

static void expect_text(const char *expected, const char *text, const void *record, deferlog_IntOrNoRoom packed) {
  check_every_way((deferlog_Format){.text = bytes_of(text)}, record, packed, bytes_of(expected));
}

// The call fails and leaves all of `array` as it was. A refusal is a failure that needs 0 bytes.
#define EXPECT_NO_ROOM(size, array, call)                                                   \
  do {                                                                                      \
    uint8_t before[sizeof(array)];                                                          \
    memcpy(before, array, sizeof before);                                                   \
    deferlog_IntOrNoRoom failure = call;                                                    \
    CHECK(failure.kind == deferlog_IntOrNoRoom_failed && failure.failed.needed == (size));  \
    CHECK(deferlog_is_refused(failure) == ((size) == 0));                                   \
    CHECK(memcmp(before, array, sizeof before) == 0);                                       \
  } while (0)
#define EXPECT_REFUSED(array, call) EXPECT_NO_ROOM(0, array, call)

static deferlog_IntOrNoRoom pack_array(void *buffer, size_t size, const deferlog_Arg *args, size_t count) {
  return deferlog_pack((deferlog_MutableBytes){buffer, size}, 0, (deferlog_ArgSlice){args, count});
}

static void each_c_type_is_tagged(void) {
  enum { idle, busy } state = busy;
  struct { unsigned mode : 3; int trim : 4; } bits = {5, -2};
  volatile uint16_t adc = 4095;
  char name[] = "x";
  const char *nothing = NULL;

  EXPECT("idle", "idle", 0);
  EXPECT("-1 255 -3 4095 1", "%hhd %hhu %hd %u %d", 0, (int8_t)-1, (uint8_t)255, (short)-3, adc, true);
  EXPECT("1 5 -2 q", "%d %u %d %c", 0, state, bits.mode, bits.trim, 'q');
  EXPECT("-9223372036854775808 18446744073709551615", "%ld %zu", 0, INT64_MIN, SIZE_MAX);
  EXPECT("-1 2 4294967295", "%lld %llu %u", 0, -1LL, 2ULL, UINT32_MAX);
  EXPECT("0.5 0.25", "%g %g", 0, 0.5f, 0.25);
  EXPECT("x y (null)", "%s %s %s", 0, name, "y", nothing);
  EXPECT("0x10 0x20 (nil)", "%p %p %p", 0, (volatile int *)16, (uint8_t *)32, NULL);
  EXPECT("a\0b []", "%s [%s]", 0, deferlog_sized_string("a\0bc", 3), deferlog_sized_string(NULL, 0));
  EXPECT("123456789abcdef10", "%x%x%x%x%x%x%x%x%x%x%x%x%x%x%x%x", 0, 1, 2, 3, 4, 5, 6, 7, 8, 9, 10, 11, 12, 13, 14, 15, 16);
}

static void only_a_plain_char_pointer_is_a_string(void) {
  unsigned char p[] = "belt";
  EXPECT("0x10 0x20 0x30", "%p %p %p", 0, (unsigned char *)16, (signed char *)32, (volatile char *)48);
  EXPECT("<raw record, format 0: argument 1 has the wrong type> pointer 0x10", "%s", 0, (unsigned char *)16);
  EXPECT("belt be", "%s %s", 0, (const char *)p, deferlog_sized_string(p, 2));
}

static void arguments_are_evaluated_once(void) {
  int number = 0, n = 1;
  const char *text = "ab";
  EXPECT("1 ab", "%d %s", number++, n++, text++);
  CHECK(number == 1 && n == 2 && *text == 'b');
}

static void a_later_argument_may_fill_a_string(void) {
  char name[16] = "ab";
  EXPECT("conveyor 7, 10", "%s, %d", 0, name, sprintf(name, "conveyor %d", 7));
  EXPECT("x7, 2", "%s, %d", 0, name, sprintf(name, "x%d", 7));
}

static void a_sized_string_may_be_null(void) { EXPECT("(null) 7", "%s %d", 0, deferlog_sized_string(NULL, 16), 7); }

static void latin1_passes_through(void) { EXPECT("arr\xeat\xe9 \xe0", "arr\xeat\xe9 %s", 0, "\xe0"); }

static void a_small_buffer_has_no_room(void) {
  deferlog_IntOrNoRoom packed = DEFERLOG_PACK(NULL, 0, 0, 1, "text");
  CHECK(packed.kind == deferlog_IntOrNoRoom_failed);
  CHECK(packed.failed.needed == deferlog_header_size + 2 * deferlog_arg_size);
}

static void a_failed_read_is_a_null_string(void) {
  uint8_t record[64];
  char buf[] = "stale";
  deferlog_IntOrNoRoom packed = DEFERLOG_PACK(record, sizeof record, 0, deferlog_sized_string(buf, (ssize_t)-1), 5);
  CHECK(packed.ok == 26 && !deferlog_is_refused(packed));
  expect_text("got (null), errno 5", "got %s, errno %d", record, packed);

  deferlog_Rendered got = render_as("got %s, errno %d", record, packed);
  CHECK(got.values.data[0].value.kind == deferlog_Value_null_string);
  deferlog_drop_Rendered(&got);
}

static void a_buffer_of_negative_size_has_no_room(void) {
  uint8_t record[64] = "untouched";
  EXPECT_NO_ROOM(17, record, DEFERLOG_PACK(record, -8, 0, 1));
  EXPECT_NO_ROOM(17, record, pack_array(record, -8, &(deferlog_Arg){deferlog_Arg_signed, {1}}, 1));
}

static void impossible_arguments_are_refused(void) {
  uint8_t record[64] = "untouched";
  deferlog_Arg args[] = {
      {deferlog_Arg_string, .string = {(const uint8_t *)"belt", -1}},
      {deferlog_Arg_string, .string = {NULL, 16}},
      {deferlog_Arg_null_string + 1, {0}},
  };
  for (size_t i = 0; i < COUNT(args); i++) {
    EXPECT_REFUSED(record, DEFERLOG_PACK(record, sizeof record, 0, args[i], 5));
    EXPECT_REFUSED(record, pack_array(record, sizeof record, &args[i], 1));
  }

  EXPECT_REFUSED(record, pack_array(record, sizeof record, args, -1));
  EXPECT_REFUSED(record, pack_array(record, sizeof record, NULL, 1));
}

// Only the start of each half is touched, and the larger thing comes second so that they're apart.
static void a_size_is_negative_from_2_to_the_48(void) {
  size_t largest = ((size_t)1 << 48) - 1;
  uint8_t memory[128] = "";
  CHECK(DEFERLOG_PACK(memory + 64, largest, 0, 1).ok == 17);
  CHECK(DEFERLOG_PACK(memory, 64, 0, deferlog_sized_string(memory + 64, largest)).ok == 64);
  EXPECT_NO_ROOM(17, memory, DEFERLOG_PACK(memory + 64, largest + 1, 0, 1));
  EXPECT("(null)", "%s", 0, deferlog_sized_string(memory, largest + 1));
}

static void a_string_inside_the_buffer_is_refused(void) {
  char slot[64] = "", large[256] = "";
  strcpy(slot + 40, "belt"), strcpy(large + 40, "belt");
  EXPECT_REFUSED(slot, DEFERLOG_PACK(slot, sizeof slot, 0, slot + 40));
  EXPECT_REFUSED(large, DEFERLOG_PACK(large, sizeof large, 0, 1, 2, 3, 4, 5, 6, 7, 8, 9, 10, 11, large + 40));

  strcpy(slot + 4, "belt");
  EXPECT_NO_ROOM(17, slot, DEFERLOG_PACK(slot, 16, 0, slot + 4));
}

static void a_string_may_border_the_buffer_or_be_empty(void) {
  char slot[64] = "";
  strcpy(slot + 40, "belt");
  deferlog_IntOrNoRoom packed = DEFERLOG_PACK(slot, 40, 0, slot + 40);
  CHECK(packed.ok == 21);
  expect_text("belt", "%s", slot, packed);
  expect_text("[]", "[%s]", slot, DEFERLOG_PACK(slot, 40, 0, slot + 30));

  // The string's zero byte is the buffer's first.
  strcpy(slot, "belt");
  expect_text("belt", "%s", slot + 4, DEFERLOG_PACK(slot + 4, 60, 0, slot));
}

static void an_array_inside_the_buffer_is_refused(void) {
  static deferlog_Arg args[4] = {[3] = {deferlog_Arg_signed, {7}}};
  EXPECT_REFUSED(args, pack_array(args, sizeof args, &args[3], 1));
  expect_text("7", "%d", args, pack_array(args, 3 * sizeof *args, &args[3], 1));
}

static void an_empty_slot_is_damaged(void) {
  const char *format = "emergency stop released", listing[] = "<raw record: damaged> 00 00 00 00 00 00 00 00";
  uint8_t slot[64] = {0};
  expect_text(listing, format, slot, (deferlog_IntOrNoRoom){.ok = 8});
  expect_text(format, format, slot, DEFERLOG_PACK(slot, sizeof slot, 0));
  CHECK(SAME_TEXT(((deferlog_Bytes){slot, deferlog_header_size}), LITERAL("\0\0\0\0\xff\xff\xff\xff")));
}

static void a_register_may_have_its_top_bit_set(void) {
  EXPECT("reg 80000001, byte e9, wide ffffffe9", "reg %08x, byte %02hhx, wide %02x", 0, (int32_t)0x80000001, (signed char)-23, (signed char)-23);
  EXPECT("0xfffe 8000000000000000 037777777777 [   080]", "%#hx %llX %#o [%+6.3hhx]", 0, -2, INT64_MIN, -1, -128);
  EXPECT("<raw record, format 0: argument 1 is out of range> signed -129", "%hhx", 0, -129);
}

static void named_values_outlive_their_record(void) {
  static const deferlog_Format formats[] = {[1] = DEFERLOG_FORMAT("%s %.0f", "part, volts")};
  CHECK(deferlog_find_fault(&formats[0]).value.kind == deferlog_FormatFault_missing);
  CHECK(!deferlog_find_fault(&formats[1]).is_some);

  uint8_t record[30];
  size_t size = (size_t)DEFERLOG_PACK(record, sizeof record, 1, "spindle", 23.75).ok;
  deferlog_Rendered got = deferlog_render((deferlog_Bytes){record, size}, (deferlog_FormatSlice){formats, 2});
  memset(record, 0, sizeof record);

  CHECK(got.outcome.kind == deferlog_Outcome_sentence && got.format_number.value == 1 && got.values.size == 2);
  deferlog_NamedValue part = got.values.data[0], volts = got.values.data[1];
  CHECK(SAME_TEXT(part.name, LITERAL("part")));
  CHECK(part.value.kind == deferlog_Value_string && part.value.string.cut == 3);
  CHECK(SAME_TEXT(part.value.string.bytes, LITERAL("spin")));
  CHECK(volts.value.kind == deferlog_Value_float_bits && deferlog_double_of(volts.value.float_bits) == 23.75);
  deferlog_drop_Rendered(&got);
}

// Parentheses keep a macro from being expanded.
static void the_macro_renders_as_the_function_does(void) {
  static const deferlog_Format formats[] = {DEFERLOG_FORMAT("at %d", ""), [2] = DEFERLOG_FORMAT("%s", ""), DEFERLOG_FORMAT("%x", "")};
  deferlog_FormatSlice table = {formats, 3};
  for (uint32_t number = 0; number < 5; number++) {
    uint8_t record[17];
    DEFERLOG_PACK(record, sizeof record, number < 4 ? number : UINT32_MAX, 7);
    for (deferlog_Bytes packed = {record, 0}; packed.size <= sizeof record; packed.size++) {
      deferlog_Rendered got = deferlog_render(packed, table), expected = (deferlog_render)(packed, table);
      CHECK(got.outcome.kind == expected.outcome.kind && SAME_TEXT(got.text, expected.text));
      deferlog_drop_Rendered(&got), deferlog_drop_Rendered(&expected);
    }
  }
}

static void a_line_outlives_its_record_and_table(void) {
  char text[] = "%s stalled", names[] = "part";
  deferlog_Format format = {bytes_of(text), bytes_of(names)};
  deferlog_Reader reader;
  deferlog_Reader_new((deferlog_FormatSlice){&format, 1}, &reader);
  memset(text, 0, sizeof text), memset(names, 0, sizeof names);

  uint8_t record[30];
  deferlog_Reader_render(&reader, (deferlog_Bytes){record, (size_t)DEFERLOG_PACK(record, sizeof record, 0, "belt").ok});
  memset(record, 0, sizeof record);

  deferlog_Line line = deferlog_Reader_line(&reader);
  CHECK(SAME_TEXT(line.text, LITERAL("belt stalled")) && line.values.size == 1);
  CHECK(SAME_TEXT(line.values.data[0].name, LITERAL("part")));
  CHECK(SAME_TEXT(line.values.data[0].value.string.bytes, LITERAL("belt")));
  deferlog_drop_Reader(&reader);
}

static void a_limit_is_set_refused_and_removed(void) {
  static const deferlog_Format format = DEFERLOG_FORMAT("axis %d: cannot open %s", "axis, path");
  static const char path[] = "/var/lib/conveyor/calibration/left/encoder-offsets.table";
  static const char cut[] = "axis 7: cannot open /var/lib/conveyor/calibration/left/en[...line cut]";
  uint8_t record[256];
  deferlog_IntOrNoRoom packed = DEFERLOG_PACK(record, sizeof record, 0, 7, path);
  deferlog_Reader reader;
  deferlog_Reader_new((deferlog_FormatSlice){&format, 1}, &reader);
  CHECK(deferlog_Reader_set_limit(&reader, 70));

  static const int64_t refused[] = {deferlog_min_limit - 1, 0, -1, INT64_MIN};
  for (size_t i = 0; i < COUNT(refused); i++) {
    CHECK(!deferlog_Reader_set_limit(&reader, refused[i]));
    deferlog_Reader_render(&reader, (deferlog_Bytes){record, (size_t)packed.ok});
    deferlog_Line line = deferlog_Reader_line(&reader);
    CHECK(line.is_shortened && SAME_TEXT(line.text, bytes_of(cut)));
    CHECK(SAME_TEXT(line.values.data[1].value.string.bytes, bytes_of(path)) && line.values.data[1].value.string.cut == 0);
  }

  deferlog_Reader_remove_limit(&reader);
  deferlog_Reader_render(&reader, (deferlog_Bytes){record, (size_t)packed.ok});
  deferlog_Line whole = deferlog_Reader_line(&reader);
  CHECK(!whole.is_shortened && SAME_TEXT(whole.text, LITERAL("axis 7: cannot open /var/lib/conveyor/calibration/left/encoder-offsets.table")));
  deferlog_drop_Reader(&reader);
}

int main(void) {
  each_c_type_is_tagged();
  only_a_plain_char_pointer_is_a_string();
  arguments_are_evaluated_once();
  a_later_argument_may_fill_a_string();
  a_sized_string_may_be_null();
  latin1_passes_through();
  a_small_buffer_has_no_room();
  a_failed_read_is_a_null_string();
  a_buffer_of_negative_size_has_no_room();
  impossible_arguments_are_refused();
  a_size_is_negative_from_2_to_the_48();
  a_string_inside_the_buffer_is_refused();
  a_string_may_border_the_buffer_or_be_empty();
  an_array_inside_the_buffer_is_refused();
  an_empty_slot_is_damaged();
  a_register_may_have_its_top_bit_set();
  named_values_outlive_their_record();
  the_macro_renders_as_the_function_does();
  a_line_outlives_its_record_and_table();
  a_limit_is_set_refused_and_removed();
}
