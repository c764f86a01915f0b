// Preload this to make a command's disk fail. These variables say how:
//   GOOD_WRITES   After this many writes the disk is full, or if FAULT is "kill", the next write kills
//                 the program.
//   GOOD_RENAMES  After this many renames there's no room for another.
//   STUCK_FILE    The file at this path can't be removed.
#include <fcntl.h>
#include <sys/syscall.h>
#include <sys/uio.h>
#include <unistd.h>

#include <cerrno>
#include <csignal>
#include <cstdio>

#include "variables.hpp"

static int fail_with(int error) {
  errno = error;
  return -1;
}

extern "C" ssize_t writev(int file, const iovec *parts, int count) {
  static long writes_left = allowance("GOOD_WRITES");
  if (file <= STDERR_FILENO || writes_left-- > 0) return syscall(SYS_writev, file, parts, count);
  if (is_set_to("FAULT", "kill")) std::raise(SIGKILL);
  return fail_with(ENOSPC);
}

extern "C" ssize_t write(int file, const void *bytes, size_t size) {
  const iovec part{const_cast<void *>(bytes), size};
  return writev(file, &part, 1);
}

extern "C" int rename(const char *from, const char *to) {
  static long renames_left = allowance("GOOD_RENAMES");
  return renames_left-- > 0 ? renameat(AT_FDCWD, from, AT_FDCWD, to) : fail_with(ENOSPC);
}

extern "C" int remove(const char *path) {
  return is_set_to("STUCK_FILE", path) ? fail_with(EPERM) : unlink(path);
}
