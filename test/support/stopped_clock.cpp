// Preload this to make every file's times 0, so that a command can't tell a change by them.
#include <fcntl.h>
#include <sys/stat.h>

static int status_at(int file, const char *path, struct stat *status, int flags) {
  const int result = fstatat(file, path, status, flags);
  status->st_mtim = status->st_ctim = {};
  return result;
}

extern "C" int fstat(int file, struct stat *status) {
  return status_at(file, "", status, AT_EMPTY_PATH);
}

extern "C" int lstat(const char *path, struct stat *status) {
  return status_at(AT_FDCWD, path, status, AT_SYMLINK_NOFOLLOW);
}
