// Prints a trace's items, a part at a time.
#pragma once
#include <stdio.h>

#include "deferlog.h"
#include "output.h"

// `offset` is where the next item begins. The `damaged` bytes before it haven't been reported yet,
// since their run may go on in the next part.
typedef struct { deferlog_TraceReader reader; size_t offset, damaged; int code; Output out; } View;

// The library's text for damage has a size and an offset within one part, and a run may span several.
// So this writes the same words for the whole run. They're those of `damage_text` in trace_reader.stet.
static void report_damage(View *view) {
  size_t size = view->damaged;
  if (size == 0) return;

  char text[80];
  sprintf(text, "<damaged trace: %zu byte%s at offset %zu>", size, size == 1 ? "" : "s", view->offset - size);
  put_byte(&view->out, '-');
  end_line(&view->out, (deferlog_Bytes){(uint8_t *)text, strlen(text)});
  view->damaged = 0;
  view->code = INCOMPLETE;
}

static void print_part(View *view, deferlog_Bytes part) {
  deferlog_TraceReader_start_part(&view->reader);
  while (deferlog_TraceReader_next(&view->reader, part)) {
    deferlog_TraceItem item = deferlog_TraceReader_item(&view->reader).value;
    if (item.content.kind == deferlog_TraceContent_damage) {
      view->damaged += (size_t)item.size;
    } else {
      report_damage(view);
    }

    if (item.content.kind == deferlog_TraceContent_entry) {
      put_number(&view->out, item.content.entry.stamp);
      end_line(&view->out, item.content.entry.line.text);
      if (item.content.entry.line.outcome.kind == deferlog_Outcome_no_table) view->code = INCOMPLETE;
    }
    view->offset += (size_t)item.size;
  }

  // If the next read fails, the output then ends on a whole line.
  flush(&view->out);
}

// Reports any damage that the last part ended with.
static void end_trace(View *view) {
  report_damage(view);
  flush(&view->out);
}
