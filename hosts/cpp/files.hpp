// Tells the files that this program wrote from others that have taken their names.
#pragma once

#include <sys/stat.h>

#include <cstdio>
#include <filesystem>
#include <optional>
#include <string>

namespace files {

// Renaming a file keeps its stamp. Writing to it, or putting another in its place, doesn't.
struct Stamp {
  ino_t inode;
  off_t size;
  time_t seconds;
  long nanoseconds;

  bool operator==(const Stamp &) const = default;
};

// A symbolic link has a stamp of its own.
inline std::optional<Stamp> stamp_of(const char *path) {
  struct stat file;
  if (lstat(path, &file) != 0) return std::nullopt;
#ifdef __APPLE__
  const timespec written = file.st_mtimespec;
#else
  const timespec written = file.st_mtim;
#endif
  return Stamp{file.st_ino, file.st_size, written.tv_sec, written.tv_nsec};
}

// This is for tidying up after a failure, so it reports none of its own.
inline void remove_if_unchanged(const char *path, const Stamp &stamp) {
  if (stamp_of(path) == stamp) std::remove(path);
}

// So that a file won't be used too soon, its name ends in .part until it's kept. One that's never kept
// is removed, unless the program is killed.
class Draft {
 public:
  explicit Draft(const std::string &final_path) : final_path_(final_path), path_(final_path + ".part") {}

  ~Draft() {
    if (!is_kept_) std::remove(path());
  }

  Draft(const Draft &) = delete;
  Draft &operator=(const Draft &) = delete;

  const char *path() const { return path_.c_str(); }

  void keep() {
    std::filesystem::rename(path_, final_path_);
    is_kept_ = true;
  }

 private:
  std::string final_path_, path_;
  bool is_kept_ = false;
};

}  // namespace files
