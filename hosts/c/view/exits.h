// The viewer's exit codes, and how it gives up with a message.
#pragma once
#include <errno.h>
#include <poll.h>
#include <stdbool.h>
#include <stdint.h>
#include <stdlib.h>
#include <string.h>
#include <unistd.h>

enum { WHOLE, INCOMPLETE, FAILED };

// It waits for an output that's only full, where stdio would drop the bytes and go on.
static bool write_all(int descriptor, const void *bytes, size_t size) {
  for (size_t done = 0; done < size;) {
    ssize_t count = write(descriptor, (const uint8_t *)bytes + done, size - done);
    if (count >= 0) {
      done += (size_t)count;
    } else if (errno != EAGAIN || poll(&(struct pollfd){.fd = descriptor, .events = POLLOUT}, 1, -1) < 0) {
      return false;
    }
  }
  return true;
}

static _Noreturn void fail(const char *action, const char *object, const char *reason) {
  const char *words[] = {"view: can't ", action, " ", object, ": ", reason, "\n"};
  for (size_t i = 0; i < sizeof words / sizeof *words; i++) write_all(STDERR_FILENO, words[i], strlen(words[i]));
  exit(FAILED);
}
