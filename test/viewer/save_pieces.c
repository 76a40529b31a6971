// Writes the pieces that its arguments name to standard output, for the viewer's tests.
#include "check.h"

#define STALLED DEFERLOG_FORMAT("%s stalled at %+.2f mm, tick %llu", "part, mm, tick")

static const deferlog_Format a[] = {DEFERLOG_FORMAT("started", ""), DEFERLOG_FORMAT("brake %d engaged", "axis"), STALLED};
static const deferlog_Format b[] = {DEFERLOG_FORMAT("started", ""), DEFERLOG_FORMAT("brake %d released", "axis"), STALLED};
static const deferlog_Format c[] = {[1] = DEFERLOG_FORMAT("%n", "")};
static const deferlog_Format d[] = {
  DEFERLOG_FORMAT("the watchdog has expired, so the drive was stopped and the brake was applied", ""),
  DEFERLOG_FORMAT("axis %d: cannot open %s", "axis, path"),
};

#define TABLE(array) ((deferlog_FormatSlice){array, COUNT(array)})
#define RECORD(...) ((deferlog_Bytes){slot, (size_t)DEFERLOG_PACK(slot, sizeof slot, __VA_ARGS__).ok})

static deferlog_IntOrNoRoom save(deferlog_MutableBytes to, const char *name) {
  uint64_t in_a = deferlog_table_id(TABLE(a)).value, in_b = deferlog_table_id(TABLE(b)).value, in_c = deferlog_table_id(TABLE(c)).value;
  uint8_t slot[44] = {1};
  if (!strcmp(name, "A")) return deferlog_save_table(to, TABLE(a));
  if (!strcmp(name, "B")) return deferlog_save_table(to, TABLE(b));
  if (!strcmp(name, "C")) return deferlog_save_table(to, TABLE(c));
  if (!strcmp(name, "D")) return deferlog_save_table(to, TABLE(d));
  if (!strcmp(name, "E1")) return deferlog_save_entry(to, in_a, RECORD(0), 0);
  if (!strcmp(name, "E2")) return deferlog_save_entry(to, in_a, RECORD(1, 2), 1500);
  if (!strcmp(name, "E3")) return deferlog_save_entry(to, in_a, RECORD(2, "left conveyor belt", 12.5, UINT64_MAX), UINT64_MAX);
  if (!strcmp(name, "F2")) return deferlog_save_entry(to, in_b, RECORD(1, 2), 1500);
  if (!strcmp(name, "gap")) return deferlog_save_entry(to, in_c, RECORD(0), 1);
  if (!strcmp(name, "faulty")) return deferlog_save_entry(to, in_c, RECORD(1, 2), 2);
  if (!strcmp(name, "path")) {
    uint8_t record[256];
    deferlog_IntOrNoRoom packed = DEFERLOG_PACK(record, sizeof record, 1, 7, "/var/lib/conveyor/calibration/left/encoder-offsets.table");
    return deferlog_save_entry(to, deferlog_table_id(TABLE(d)).value, (deferlog_Bytes){record, (size_t)packed.ok}, 1500);
  }
  CHECK(!strcmp(name, "damaged"));
  return deferlog_save_entry(to, in_c, (deferlog_Bytes){slot, 3}, 3);
}

int main(int count, char **names) {
  for (int i = 1; i < count; i++) {
    uint8_t piece[256];
    deferlog_IntOrNoRoom saved = save((deferlog_MutableBytes){piece, sizeof piece}, names[i]);
    CHECK(saved.kind == deferlog_IntOrNoRoom_ok && fwrite(piece, (size_t)saved.ok, 1, stdout) == 1);
  }
}
