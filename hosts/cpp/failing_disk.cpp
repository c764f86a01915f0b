// compose_test.sh preloads this, to make the disk fail after GOOD_WRITES writes. If FAULT is "kill",
// the next write kills the program. Otherwise that write and all later ones find the disk full.
#include <sys/syscall.h>
#include <sys/uio.h>
#include <unistd.h>

#include <cerrno>
#include <csignal>
#include <cstdlib>
#include <string_view>

extern "C" ssize_t writev(int file, const iovec *parts, int count) {
  static long writes_left = std::atol(std::getenv("GOOD_WRITES"));
  if (file <= STDERR_FILENO || writes_left-- > 0) return syscall(SYS_writev, file, parts, count);
  if (std::string_view(std::getenv("FAULT")) == "kill") std::raise(SIGKILL);
  errno = ENOSPC;
  return -1;
}

extern "C" ssize_t write(int file, const void *bytes, size_t size) {
  const iovec part{const_cast<void *>(bytes), size};
  return writev(file, &part, 1);
}
