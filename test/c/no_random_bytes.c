// A test that's linked with this runs as on a system that gives no random bytes.
#include <errno.h>
#include <sys/types.h>

int getentropy(void *bytes, size_t size) {
  (void)bytes, (void)size;
  errno = ENOSYS;
  return -1;
}

ssize_t getrandom(void *bytes, size_t size, unsigned flags) {
  (void)flags;
  return getentropy(bytes, size);
}
