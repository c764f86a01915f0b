// Reads a file a block at a time, and notices if it changes meanwhile.
#pragma once

#include <fcntl.h>
#include <sys/stat.h>
#include <unistd.h>

#include <array>
#include <cerrno>
#include <cstdint>
#include <optional>
#include <string>
#include <string_view>

#include "files.hpp"

namespace files {

// Any one changed byte gives a different digest. Other changes do too, but for about one in 2^64.
class Digest {
 public:
  void add(std::string_view bytes) {
    for (const unsigned char byte : bytes) {
      state_ = (state_ + byte + 1) * 0x9e3779b97f4a7c15;
      state_ ^= state_ >> 32;
    }
  }

  bool operator==(const Digest &) const = default;

 private:
  std::uint64_t state_ = 0;
};

// An ordinary file is read through once as it's opened, for its digest. Reading then throws rather
// than come to the end of any other text. A pipe is just read as it comes.
class WatchedFile {
 public:
  explicit WatchedFile(const std::string &path) : path_(path), file_(open(path.c_str(), O_RDONLY)) {
    if (file_.number < 0) fail(path_, "can't be opened");
    checked_ = status();
    if (!is_ordinary_file()) return;

    // There's no digest to compare this one with, so only the file's status can vouch for it.
    const Digest first = digest_of_file();
    if (!may_have_been_written(checked_, status())) original_ = first;
  }

  // The bytes last until the next call. There are none at the end of the file.
  std::string_view next_block() {
    if (is_at_end_) return {};
    const std::string_view bytes = read_into(block_);
    is_at_end_ = bytes.empty();
    if (is_ordinary_file()) check_block(bytes);
    return bytes;
  }

  // For a caller that stops early. This throws unless the blocks so far were the original ones.
  void check_unchanged() {
    while (is_ordinary_file() && !next_block().empty()) {}
  }

 private:
  using Block = std::array<char, 8192>;

  bool is_ordinary_file() const { return S_ISREG(checked_.st_mode); }

  void check_block(std::string_view bytes) {
    so_far_.add(bytes);
    if (is_at_end_) {
      if (so_far_ != original_) fail_as_changed();
    } else if (const auto now = status(); may_have_been_written(checked_, now)) {
      // This would show at the end anyway, but a garbled line might order enough to fill the disk.
      if (digest_of_file() != original_) fail_as_changed();
      checked_ = now;
    }
  }

  Digest digest_of_file() {
    const off_t place = seek(0, SEEK_CUR);
    seek(0, SEEK_SET);
    Digest digest;
    Block block;
    for (auto bytes = read_into(block); !bytes.empty(); bytes = read_into(block)) digest.add(bytes);
    seek(place, SEEK_SET);
    return digest;
  }

  std::string_view read_into(Block &block) {
    while (true) {
      const ssize_t count = read(file_.number, block.data(), block.size());
      if (count >= 0) return std::string_view(block.data(), count);
      if (errno != EINTR) fail(path_, "can't be read");
    }
  }

  off_t seek(off_t offset, int from) {
    const off_t place = lseek(file_.number, offset, from);
    if (place < 0) fail(path_, "can't be read");
    return place;
  }

  struct stat status() const {
    struct stat file;
    if (fstat(file_.number, &file) != 0) fail(path_, "can't be read");
    return file;
  }

  [[noreturn]] void fail_as_changed() const { fail(path_, "changed during the job"); }

  std::string path_;
  Descriptor file_;
  std::optional<Digest> original_;  // If the file changed too soon to have one, no text matches it.
  struct stat checked_;             // The file's status when it last had that digest.
  Digest so_far_;                   // This is of every block that has been returned.
  Block block_;
  bool is_at_end_ = false;
};

}  // namespace files
