// Tests what C gets from each way of reading: deferlog_render, a deferlog_Reader and a trace reader.
#include <fenv.h>

#include "every_way.h"

static uint8_t slot[256];

#define PACK(...) DEFERLOG_PACK(slot, sizeof slot, __VA_ARGS__)
#define RECORD(...) ((deferlog_Bytes){slot, (size_t)PACK(__VA_ARGS__).ok})

static void each_star_has_its_own_range(void) {
  EXPECT("<raw record, format 0: argument 1 is out of range> signed 65536, signed 7", "%*d", 0, 65536, 7);
  EXPECT("<raw record, format 0: argument 1 is out of range> signed 65536, float 0.5", "%.*f", 0, 65536, 0.5);
  EXPECT("belt", "%.*s", 0, 65536, "belt");
}

static void a_wrong_count_comes_before_a_wrong_type(void) {
  EXPECT("<raw record, format 0: too few arguments> float 0.5", "%d %s", 0, 0.5);
}

static void names_may_look_alike_but_not_repeat(void) {
  deferlog_Format alike = DEFERLOG_FORMAT("%d..%d", "min_x, max_x"), repeated = DEFERLOG_FORMAT("%d..%d", "min_x, min_x");
  check_every_way(alike, slot, PACK(0, 1, 9), LITERAL("1..9"));
  check_every_way(repeated, slot, PACK(0, 1, 9), LITERAL("<raw record, format 0: bad names> signed 1, signed 9"));
}

static void the_rounding_mode_and_the_grouping_flag_do_nothing(void) {
  CHECK(fesetround(FE_UPWARD) == 0);
  EXPECT("0.2 1234567", "%.1f %'d", 0, 0.25, 1234567);
  CHECK(fesetround(FE_TONEAREST) == 0);
}

#define DOTS ".............................................."

static void a_limit_drops_a_long_number_whole_but_may_cut_between_two(void) {
  deferlog_Format long_number = DEFERLOG_FORMAT("%.100f m", ""), two_numbers = DEFERLOG_FORMAT(DOTS "at %d.%03d s, and falling", "");
  check_both_readers(long_number, RECORD(0, 1.5), 64, LITERAL("[...line cut]"));
  check_both_readers(two_numbers, RECORD(0, 12, 34), 64, LITERAL(DOTS "at 12[...line cut]"));
}

static void check_rendered_by(deferlog_Format format, deferlog_Bytes record, deferlog_Bytes expected) {
  deferlog_Rendered got = deferlog_render_by(record, &format);
  CHECK(SAME_TEXT(got.text, expected));
  deferlog_drop_Rendered(&got);
}

static void a_caller_may_look_up_the_format(void) {
  static const uint8_t zeros[8];
  CHECK(!deferlog_format_number_of((deferlog_Bytes){zeros, 7}).is_some);
  deferlog_U32OrNone number = deferlog_format_number_of((deferlog_Bytes){zeros, 8});
  CHECK(number.is_some && number.value == 0);

  deferlog_Bytes record = RECORD(5, 2);
  number = deferlog_format_number_of(record);
  CHECK(number.is_some && number.value == 5);
  check_rendered_by((deferlog_Format)DEFERLOG_FORMAT("brake %d engaged", ""), record, LITERAL("brake 2 engaged"));
  check_rendered_by((deferlog_Format){0}, record, LITERAL("<raw record, format 5: no such format> signed 2"));
}

static deferlog_TraceContent next_item(deferlog_TraceReader *reader, deferlog_Bytes part, int kind, int64_t offset) {
  CHECK(deferlog_TraceReader_next(reader, part));
  deferlog_TraceItem item = deferlog_TraceReader_item(reader).value;
  CHECK(item.content.kind == kind && item.offset == offset);
  return item.content;
}

static void offsets_and_damage_begin_again_in_each_part(void) {
  deferlog_Format format = DEFERLOG_FORMAT("brake %d engaged", "");
  deferlog_FormatSlice table = {&format, 1};
  uint8_t bytes[2][100] = {0};
  CHECK(deferlog_save_table((deferlog_MutableBytes){bytes[0], 100}, table).ok == 46);
  int64_t entry_size = deferlog_save_entry((deferlog_MutableBytes){bytes[1] + 3, 97}, deferlog_table_id(table).value, RECORD(0, 2), 0).ok;
  deferlog_Bytes first = {bytes[0], 46 + 5}, second = {bytes[1], 3 + (size_t)entry_size};

  deferlog_TraceReader reader;
  deferlog_TraceReader_new(&reader);
  deferlog_TraceReader_start_part(&reader);
  next_item(&reader, first, deferlog_TraceContent_table, 0);
  deferlog_TraceContent got = next_item(&reader, first, deferlog_TraceContent_damage, 46);
  CHECK(SAME_TEXT(got.damage, LITERAL("<damaged trace: 5 bytes at offset 46>")));
  CHECK(!deferlog_TraceReader_next(&reader, first));

  deferlog_TraceReader_start_part(&reader);
  got = next_item(&reader, second, deferlog_TraceContent_damage, 0);
  CHECK(SAME_TEXT(got.damage, LITERAL("<damaged trace: 3 bytes at offset 0>")));
  got = next_item(&reader, second, deferlog_TraceContent_entry, 3);
  CHECK(SAME_TEXT(got.entry.line.text, LITERAL("brake 2 engaged")));
  CHECK(!deferlog_TraceReader_next(&reader, second));
  deferlog_drop_TraceReader(&reader);
}

int main(void) {
  each_star_has_its_own_range();
  a_wrong_count_comes_before_a_wrong_type();
  names_may_look_alike_but_not_repeat();
  the_rounding_mode_and_the_grouping_flag_do_nothing();
  a_limit_drops_a_long_number_whole_but_may_cut_between_two();
  a_caller_may_look_up_the_format();
  offsets_and_damage_begin_again_in_each_part();
}
