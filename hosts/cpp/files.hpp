// Tells whether a file has changed, or another has taken its name, and writes files that replace none.
#pragma once

#include <fcntl.h>
#include <sys/stat.h>
#include <unistd.h>

#include <cerrno>
#include <cstdio>
#include <filesystem>
#include <fstream>
#include <optional>
#include <stdexcept>
#include <string>
#include <string_view>

namespace files {

// Every message about a file is its path, and then what's wrong with it.
[[noreturn]] inline void fail(const std::string &path, std::string_view problem) {
  throw std::runtime_error((path + ' ').append(problem));
}

// Renaming a file keeps its stamp. Writing to it, or putting another in its place, doesn't.
struct Stamp {
  ino_t inode;
  off_t size;
  time_t seconds;
  long nanoseconds;

  bool operator==(const Stamp &) const = default;
};

inline Stamp stamp_of(const struct stat &file) {
#ifdef __APPLE__
  const timespec written = file.st_mtimespec;
#else
  const timespec written = file.st_mtim;
#endif
  return Stamp{file.st_ino, file.st_size, written.tv_sec, written.tv_nsec};
}

// Compares two statuses of one open file. Its stamp can be put back after a write, but the time of its
// last change can't. That time also moves if it gains or loses a name, as when another is renamed over it.
inline bool may_have_been_written(const struct stat &before, const struct stat &after) {
#ifdef __APPLE__
  const timespec then = before.st_ctimespec, now = after.st_ctimespec;
#else
  const timespec then = before.st_ctim, now = after.st_ctim;
#endif
  const bool has_changed = then.tv_sec != now.tv_sec || then.tv_nsec != now.tv_nsec;
  return stamp_of(before) != stamp_of(after) || (has_changed && before.st_nlink == after.st_nlink);
}

// A symbolic link has a stamp of its own.
inline std::optional<Stamp> stamp_at(const char *path) {
  struct stat file;
  if (lstat(path, &file) != 0) return std::nullopt;
  return stamp_of(file);
}

// This is for tidying up after a failure, so it reports none of its own.
inline void remove_if_unchanged(const char *path, const Stamp &stamp) {
  if (stamp_at(path) == stamp) std::remove(path);
}

// Makes the folder if it isn't there.
inline void require_empty_folder(const std::filesystem::path &folder) {
  std::filesystem::create_directories(folder);
  if (!std::filesystem::is_empty(folder)) fail(folder, "isn't empty");
}

// Holds what `open` returned, and closes it.
struct Descriptor {
  const int number;

  explicit Descriptor(int opened) : number(opened) {}

  ~Descriptor() {
    if (number >= 0) close(number);
  }

  Descriptor(const Descriptor &) = delete;
};

// A new file, which never replaces another. So that it won't be used too soon, its name ends in .part
// until it's kept. One that's never kept is removed, unless the program is killed.
class Draft {
 public:
  explicit Draft(const std::string &path)
      : final_path_(path), path_(path + ".part"),
        file_(open(path_.c_str(), O_WRONLY | O_CREAT | O_EXCL, 0666)) {
    if (file_.number < 0 && errno == EEXIST) fail_as_in_the_way(path_);
    if (file_.number < 0) fail(final_path_, "can't be created");
  }

  ~Draft() {
    if (const auto own = stamp(); own && !is_kept_) remove_if_unchanged(path(), *own);
  }

  Draft(const Draft &) = delete;
  Draft &operator=(const Draft &) = delete;

  const char *path() const { return path_.c_str(); }

  // With `in`, this neither creates a file nor empties one.
  std::ofstream stream() const { return std::ofstream(path_, std::ios::binary | std::ios::in); }

  // This is of the file that was created, whatever is now at its path.
  std::optional<Stamp> stamp() const {
    struct stat file;
    if (fstat(file_.number, &file) != 0) return std::nullopt;
    return stamp_of(file);
  }

  void keep() {
    if (const auto found = stamp_at(path()); found && found != stamp()) fail_as_in_the_way(path_);
    if (stamp_at(final_path_.c_str())) fail_as_in_the_way(final_path_);
    std::filesystem::rename(path_, final_path_);
    is_kept_ = true;
  }

 private:
  [[noreturn]] static void fail_as_in_the_way(const std::string &path) { fail(path, "is in the way"); }

  std::string final_path_, path_;
  Descriptor file_;
  bool is_kept_ = false;
};

}  // namespace files
