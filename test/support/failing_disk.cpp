// The tests of the command preload this, and choose its faults by these variables:
//   GOOD_WRITES       After this many writes the disk is full, or if FAULT is "kill", the next write
//                     kills the program.
//   GOOD_RENAMES      After this many renames there's no room for another.
//   GOOD_ALLOCATIONS  After this many uses of `new` there's no memory for another.
//   MOST_BYTES        There's no memory for a `new` of more bytes than this.
//   STUCK_FILE        The file at this path can't be removed.
//   QUIET_RENAMES     After this many renames, the next waits for the shell command in MEANWHILE.
//   QUIET_WRITES      The same for writes.
//   QUIET_READS       The same for reads. Any command in AFTERWARD is run as soon as that read is done.
//   CLOCK             If this is "stopped", a file's times are always 0.
#include <fcntl.h>
#include <sys/stat.h>
#include <sys/syscall.h>
#include <sys/uio.h>
#include <unistd.h>

#include <cerrno>
#include <climits>
#include <csignal>
#include <cstdio>
#include <cstdlib>
#include <new>
#include <string_view>

static long allowance(const char *name) {
  const char *value = std::getenv(name);
  return value ? std::atol(value) : LONG_MAX;
}

static bool is_set_to(const char *name, std::string_view wanted) {
  const char *value = std::getenv(name);
  return value && value == wanted;
}

static int fail_with(int error) {
  errno = error;
  return -1;
}

static void run_command_in(const char *name) {
  unsetenv("LD_PRELOAD");
  const char *command = std::getenv(name);
  if (command && std::system(command) != 0) std::abort();
}

extern "C" ssize_t read(int file, void *bytes, size_t size) {
  static long quiet_left = allowance("QUIET_READS");
  const bool is_disturbed = quiet_left-- == 0;
  if (is_disturbed) run_command_in("MEANWHILE");
  const ssize_t count = syscall(SYS_read, file, bytes, size);
  if (is_disturbed) run_command_in("AFTERWARD");
  return count;
}

static int status_at(int file, const char *path, struct stat *status, int flags) {
  const int result = fstatat(file, path, status, flags);
  if (is_set_to("CLOCK", "stopped")) status->st_mtim = status->st_ctim = {};
  return result;
}

extern "C" int fstat(int file, struct stat *status) {
  return status_at(file, "", status, AT_EMPTY_PATH);
}

extern "C" int lstat(const char *path, struct stat *status) {
  return status_at(AT_FDCWD, path, status, AT_SYMLINK_NOFOLLOW);
}

extern "C" ssize_t writev(int file, const iovec *parts, int count) {
  static long writes_left = allowance("GOOD_WRITES");
  static long quiet_left = allowance("QUIET_WRITES");
  if (quiet_left-- == 0) run_command_in("MEANWHILE");
  if (file <= STDERR_FILENO || writes_left-- > 0) return syscall(SYS_writev, file, parts, count);
  if (is_set_to("FAULT", "kill")) std::raise(SIGKILL);
  return fail_with(ENOSPC);
}

extern "C" ssize_t write(int file, const void *bytes, size_t size) {
  const iovec part{const_cast<void *>(bytes), size};
  return writev(file, &part, 1);
}

extern "C" int rename(const char *from, const char *to) {
  static long renames_left = allowance("GOOD_RENAMES");
  static long quiet_left = allowance("QUIET_RENAMES");
  if (quiet_left-- == 0) run_command_in("MEANWHILE");
  return renames_left-- > 0 ? renameat(AT_FDCWD, from, AT_FDCWD, to) : fail_with(ENOSPC);
}

extern "C" int remove(const char *path) {
  return is_set_to("STUCK_FILE", path) ? fail_with(EPERM) : unlink(path);
}

void *operator new(std::size_t size) {
  static long allocations_left = allowance("GOOD_ALLOCATIONS");
  static const std::size_t most_bytes = allowance("MOST_BYTES");
  void *memory = allocations_left-- > 0 && size <= most_bytes ? std::malloc(size) : nullptr;
  if (!memory) throw std::bad_alloc();
  return memory;
}
