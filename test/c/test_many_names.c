// Reads a format with 17 names in every way. Like the other C tests, it gets no random bytes.
#include "check.h"

#define FORMAT(last_name) \
  ((deferlog_Format)DEFERLOG_FORMAT("%d%d%d%d%d%d%d%d%d%d%d%d%d%d%d%d%d", "a,b,c,d,e,f,g,h,i,j,k,l,m,n,o,p," last_name))
#define ONES "signed 1, signed 1, signed 1, signed 1, "

static bool is_text(deferlog_Bytes bytes, const char *text) {
  return bytes.size == strlen(text) && memcmp(bytes.data, text, bytes.size) == 0;
}

static void check_reads_as(deferlog_Format format, bool has_fault, const char *text) {
  deferlog_Arg args[17];
  for (size_t i = 0; i < COUNT(args); i++) args[i] = (deferlog_Arg){.kind = deferlog_Arg_signed, .signed_ = 1};
  uint8_t slot[256], trace[512];
  deferlog_IntOrNoRoom packed = deferlog_pack((deferlog_MutableBytes){slot, sizeof slot}, 0, (deferlog_ArgSlice){args, COUNT(args)});
  deferlog_Bytes record = {slot, (size_t)packed.ok};
  deferlog_FormatSlice table = {&format, 1};

  deferlog_Reader reader;
  deferlog_Reader_new(table, &reader);
  deferlog_Reader_render(&reader, record);
  CHECK(is_text(deferlog_Reader_line(&reader).text, text));
  deferlog_drop_Reader(&reader);

  deferlog_Rendered rendered = deferlog_render(record, table);
  CHECK(has_text(&rendered, text, strlen(text)));
  deferlog_drop_Rendered(&rendered);
  CHECK(deferlog_find_fault(&format).is_some == has_fault);

  size_t size = (size_t)deferlog_save_table((deferlog_MutableBytes){trace, sizeof trace}, table).ok;
  deferlog_MutableBytes rest = {trace + size, sizeof trace - size};
  size += (size_t)deferlog_save_entry(rest, deferlog_table_id(table).value, record, 0).ok;
  deferlog_TraceReader items;
  deferlog_TraceReader_new(&items);
  for (int i = 0; i < 2; i++) CHECK(deferlog_TraceReader_next(&items, (deferlog_Bytes){trace, size}));
  CHECK(is_text(deferlog_TraceReader_item(&items).value.content.entry.line.text, text));
  deferlog_drop_TraceReader(&items);
}

int main(void) {
  check_reads_as(FORMAT("q"), false, "11111111111111111");
  check_reads_as(FORMAT("a"), true, "<raw record, format 0: bad names> " ONES ONES ONES ONES "signed 1");
}
