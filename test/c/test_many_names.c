// Reads a format with 17 names in every way. Like the other C tests, it gets no random bytes.
#include "every_way.h"

#define FORMAT(last_name) \
  ((deferlog_Format)DEFERLOG_FORMAT("%d%d%d%d%d%d%d%d%d%d%d%d%d%d%d%d%d", "a,b,c,d,e,f,g,h,i,j,k,l,m,n,o,p," last_name))
#define ONES "signed 1, signed 1, signed 1, signed 1, "

static void check_reads_as(deferlog_Format format, bool has_fault, const char *text) {
  deferlog_Arg args[17];
  for (size_t i = 0; i < COUNT(args); i++) args[i] = (deferlog_Arg){.kind = deferlog_Arg_signed, .signed_ = 1};
  uint8_t slot[256];
  deferlog_IntOrNoRoom packed = deferlog_pack((deferlog_MutableBytes){slot, sizeof slot}, 0, (deferlog_ArgSlice){args, COUNT(args)});
  check_every_way(format, slot, packed, bytes_of(text));
  CHECK(deferlog_find_fault(&format).is_some == has_fault);
}

int main(void) {
  check_reads_as(FORMAT("q"), false, "11111111111111111");
  check_reads_as(FORMAT("a"), true, "<raw record, format 0: bad names> " ONES ONES ONES ONES "signed 1");
}
