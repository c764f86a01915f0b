// Preload this to run the shell command in MEANWHILE at an exact point in a program. These variables
// say when:
//   QUIET_RENAMES  After this many renames, the next waits for the command.
//   QUIET_WRITES   The same for writes.
//   QUIET_READS    The same for reads. Any command in AFTERWARD is run as soon as that read is done.
#include <fcntl.h>
#include <sys/syscall.h>
#include <sys/uio.h>
#include <unistd.h>

#include <cstdio>
#include <cstdlib>

#include "variables.hpp"

static void run_command_in(const char *name) {
  unsetenv("LD_PRELOAD");
  const char *command = std::getenv(name);
  if (command && std::system(command) != 0) std::abort();
}

extern "C" ssize_t read(int file, void *bytes, size_t size) {
  static long quiet_left = allowance("QUIET_READS");
  const bool is_disturbed = quiet_left-- == 0;
  if (is_disturbed) run_command_in("MEANWHILE");
  const ssize_t count = syscall(SYS_read, file, bytes, size);
  if (is_disturbed) run_command_in("AFTERWARD");
  return count;
}

extern "C" ssize_t writev(int file, const iovec *parts, int count) {
  static long quiet_left = allowance("QUIET_WRITES");
  if (quiet_left-- == 0) run_command_in("MEANWHILE");
  return syscall(SYS_writev, file, parts, count);
}

extern "C" ssize_t write(int file, const void *bytes, size_t size) {
  const iovec part{const_cast<void *>(bytes), size};
  return writev(file, &part, 1);
}

extern "C" int rename(const char *from, const char *to) {
  static long quiet_left = allowance("QUIET_RENAMES");
  if (quiet_left-- == 0) run_command_in("MEANWHILE");
  return renameat(AT_FDCWD, from, AT_FDCWD, to);
}
