// Reads the user's list of cards a line at a time, and notices if it changes meanwhile.
#pragma once

#include <fcntl.h>
#include <sys/stat.h>
#include <unistd.h>

#include <array>
#include <cerrno>
#include <cstdint>
#include <optional>
#include <string>
#include <string_view>
#include <utility>

#include "files.hpp"

namespace list {

// Any one changed byte gives a different digest. Other changes do too, but for about one in 2^64.
class Digest {
 public:
  void add(std::string_view bytes) {
    for (const unsigned char byte : bytes) {
      state_ = (state_ + byte + 1) * 0x9e3779b97f4a7c15;
      state_ ^= state_ >> 32;
    }
  }

  bool operator==(const Digest &) const = default;

 private:
  std::uint64_t state_ = 0;
};

// An ordinary file is read through once as it's opened, for its digest. The reader then throws rather
// than come to the end of any other text. A pipe is just read as it comes.
class Reader {
 public:
  explicit Reader(const std::string &path) : path_(path), file_(open(path.c_str(), O_RDONLY)) {
    if (file_.number < 0) files::fail(path_, "can't be opened");
    checked_ = status();
    if (!is_ordinary_file()) return;

    // There's no digest to compare this one with, so only the file's status can vouch for it.
    const Digest first = digest_of_file();
    if (!files::may_have_been_written(checked_, status())) original_ = first;
  }

  // Returns false at the end of the list. A line ends at LF, at CR LF or at CR alone. This never
  // waits for more than its first ending byte, since a pipe may have no more to give yet.
  bool read_line(std::string &line) {
    line.clear();
    while (!unused_.empty() || next_block()) {
      const char byte = unused_.front();
      unused_.remove_prefix(1);
      const char previous = std::exchange(last_byte_, byte);
      if (previous == '\r' && byte == '\n') continue;
      if (byte == '\r' || byte == '\n') return true;
      line += byte;
    }
    return !line.empty();
  }

  // For a caller that stops early. This throws unless the lines so far were the original ones.
  void check_unchanged() {
    while (is_ordinary_file() && next_block()) {}
  }

 private:
  using Block = std::array<char, 8192>;

  bool is_ordinary_file() const { return S_ISREG(checked_.st_mode); }

  bool next_block() {
    if (is_at_end_) return false;
    unused_ = read_into(block_);
    is_at_end_ = unused_.empty();
    if (is_ordinary_file()) check_block();
    return !is_at_end_;
  }

  void check_block() {
    so_far_.add(unused_);
    if (is_at_end_) {
      if (so_far_ != original_) fail_as_changed();
    } else if (const auto now = status(); files::may_have_been_written(checked_, now)) {
      // This would show at the end anyway, but a garbled line might order enough to fill the disk.
      if (digest_of_file() != original_) fail_as_changed();
      checked_ = now;
    }
  }

  Digest digest_of_file() {
    const off_t place = seek(0, SEEK_CUR);
    seek(0, SEEK_SET);
    Digest digest;
    Block block;
    for (auto bytes = read_into(block); !bytes.empty(); bytes = read_into(block)) digest.add(bytes);
    seek(place, SEEK_SET);
    return digest;
  }

  std::string_view read_into(Block &block) {
    while (true) {
      const ssize_t count = read(file_.number, block.data(), block.size());
      if (count >= 0) return std::string_view(block.data(), count);
      if (errno != EINTR) files::fail(path_, "can't be read");
    }
  }

  off_t seek(off_t offset, int from) {
    const off_t place = lseek(file_.number, offset, from);
    if (place < 0) files::fail(path_, "can't be read");
    return place;
  }

  struct stat status() const {
    struct stat file;
    if (fstat(file_.number, &file) != 0) files::fail(path_, "can't be read");
    return file;
  }

  [[noreturn]] void fail_as_changed() const { files::fail(path_, "changed during the job"); }

  std::string path_;
  files::Descriptor file_;
  std::optional<Digest> original_;  // If the file changed too soon to have one, no text matches it.
  struct stat checked_;             // The file's status when it last had that digest.
  Digest so_far_;                   // This is of every block that lines have come from.
  Block block_;
  std::string_view unused_;         // The part of that block that's in no line yet.
  char last_byte_ = 0;
  bool is_at_end_ = false;
};

}  // namespace list
