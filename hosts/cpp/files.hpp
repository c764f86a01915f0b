// Tells the files that this program wrote from others that have taken their names.
#pragma once

#include <fcntl.h>
#include <sys/stat.h>
#include <unistd.h>

#include <cerrno>
#include <cstdio>
#include <filesystem>
#include <optional>
#include <stdexcept>
#include <string>

namespace files {

// Renaming a file keeps its stamp. Writing to it, or putting another in its place, doesn't.
struct Stamp {
  ino_t inode;
  off_t size;
  time_t seconds;
  long nanoseconds;

  bool operator==(const Stamp &) const = default;
};

inline Stamp stamp_of(const struct stat &file) {
#ifdef __APPLE__
  const timespec written = file.st_mtimespec;
#else
  const timespec written = file.st_mtim;
#endif
  return Stamp{file.st_ino, file.st_size, written.tv_sec, written.tv_nsec};
}

// A symbolic link has a stamp of its own.
inline std::optional<Stamp> stamp_at(const char *path) {
  struct stat file;
  if (lstat(path, &file) != 0) return std::nullopt;
  return stamp_of(file);
}

// This is for tidying up after a failure, so it reports none of its own.
inline void remove_if_unchanged(const char *path, const Stamp &stamp) {
  if (stamp_at(path) == stamp) std::remove(path);
}

// A new file, which never replaces another. So that it won't be used too soon, its name ends in .part
// until it's kept. One that's never kept is removed, unless the program is killed.
class Draft {
 public:
  explicit Draft(const std::string &path) : final_path_(path), path_(path + ".part") {
    descriptor_ = open(path_.c_str(), O_WRONLY | O_CREAT | O_EXCL, 0666);
    if (descriptor_ < 0 && errno == EEXIST) throw in_the_way(path_);
    if (descriptor_ < 0) throw std::runtime_error(final_path_ + " can't be created");
  }

  ~Draft() {
    if (const auto own = stamp(); own && !is_kept_) remove_if_unchanged(path(), *own);
    close(descriptor_);
  }

  Draft(const Draft &) = delete;
  Draft &operator=(const Draft &) = delete;

  const char *path() const { return path_.c_str(); }

  // This is of the file that was created, whatever is now at its path.
  std::optional<Stamp> stamp() const {
    struct stat file;
    if (fstat(descriptor_, &file) != 0) return std::nullopt;
    return stamp_of(file);
  }

  void keep() {
    if (const auto found = stamp_at(path()); found && found != stamp()) throw in_the_way(path_);
    if (stamp_at(final_path_.c_str())) throw in_the_way(final_path_);
    std::filesystem::rename(path_, final_path_);
    is_kept_ = true;
  }

 private:
  static std::runtime_error in_the_way(const std::string &path) {
    return std::runtime_error(path + " is in the way");
  }

  std::string final_path_, path_;
  int descriptor_;
  bool is_kept_ = false;
};

}  // namespace files
