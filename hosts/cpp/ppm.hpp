// Reads and writes 8-bit binary PPM files a row at a time. A pixel is 0xRRGGBB.
#pragma once

#include <cctype>
#include <cstdint>
#include <filesystem>
#include <fstream>
#include <optional>
#include <span>
#include <string>
#include <vector>

#include "files.hpp"

namespace ppm {

using Path = std::filesystem::path;

// A file can have two kinds of header, and they're read by different rules. The image's own is read
// loosely, since nothing else could be at the start of the file. One that follows the pixels is read
// strictly, since it's all that tells a second image from spare bytes.
namespace header {

struct Size {
  std::int64_t width, height;
};

inline void skip_comment(std::istream &file) {
  for (char byte; file.get(byte);) {
    if (byte == '\r' || byte == '\n') return;
  }
}

// Returns whether there was any white space or comment.
inline bool skip_separators(std::istream &file) {
  const int first = file.peek();
  while ((file >> std::ws).peek() == '#') skip_comment(file);
  return first == '#' || std::isspace(first);
}

// This one can have a sign, and needs no separator before it.
inline std::int64_t read_loose_number(std::istream &file) {
  skip_separators(file);
  std::int64_t number = 0;
  file >> number;
  return number;
}

// This one is a separator and then only digits, however many. Returns whether it was there.
inline bool skip_strict_number(std::istream &file) {
  if (!skip_separators(file) || !std::isdigit(file.peek())) return false;
  while (std::isdigit(file.peek())) file.get();
  return true;
}

// Returns none unless the file begins as an 8-bit binary PPM does. The size can be 0 or negative.
inline std::optional<Size> read_first(std::istream &file) {
  const bool has_magic = file.get() == 'P' && file.get() == '6';
  const Size size{read_loose_number(file), read_loose_number(file)};
  if (!has_magic || read_loose_number(file) != 255 || !std::isspace(file.get())) return std::nullopt;
  return size;
}

// Starts after a second header's P6, and returns whether the rest was all there. Its image isn't
// printed, so any three numbers will do.
inline bool skip_rest_of_second(std::istream &file) {
  for (int numbers = 0; numbers < 3; numbers++) {
    if (!skip_strict_number(file)) return false;
  }
  return std::isspace(file.peek());
}

}  // namespace header

class Reader {
 public:
  std::int64_t width, height;  // These are the whole image's, just as its header gives them.

  explicit Reader(const Path &path) : path_(path), file_(path, std::ios::binary) {
    if (!file_) files::fail(path_, "can't be opened");
    const auto size = header::read_first(file_);
    if (!size) files::fail(path_, "isn't an 8-bit binary PPM file");
    width = size->width;
    height = size->height;
    starts_with_space_ = std::isspace(file_.peek());
  }

  // The row lasts until the next call. Pixels that are skipped at its ends are never held.
  std::span<const std::uint32_t> read_row(std::int64_t skip_left = 0, std::int64_t skip_right = 0) {
    const std::int64_t kept = width - skip_left - skip_right;
    bytes_.resize(3 * kept);
    row_.resize(kept);
    skip_pixels(skip_left);
    file_.read(reinterpret_cast<char *>(bytes_.data()), bytes_.size());
    skip_pixels(skip_right);
    if (!file_) files::fail(path_, "can't be read to its last row");
    if (++rows_read_ == height) check_end();
    const unsigned char *rgb = bytes_.data();
    for (auto &pixel : row_) {
      pixel = rgb[0] << 16 | rgb[1] << 8 | rgb[2];
      rgb += 3;
    }
    return row_;
  }

 private:
  // Spare bytes may mean that the pixels began later than the header said, as they do after a CR LF,
  // and then every color is wrong. A second image is harmless, and so is a line feed, unless the
  // first pixel could be the spare byte instead.
  void check_end() {
    std::string rest(2, '\0');
    rest.resize(file_.read(rest.data(), rest.size()).gcount());
    if (rest.empty() || (rest == "\n" && !starts_with_space_)) return;
    if (rest == "P6" && header::skip_rest_of_second(file_)) return;
    files::fail(path_, "has more bytes than its header says");
  }

  // Unlike `read`, `ignore` doesn't count the end of the file as a failure.
  void skip_pixels(std::int64_t count) {
    if (count > 0 && file_.ignore(3 * count).gcount() != 3 * count) file_.setstate(std::ios::failbit);
  }

  Path path_;
  std::ifstream file_;
  bool starts_with_space_;
  std::int64_t rows_read_ = 0;
  std::vector<unsigned char> bytes_;
  std::vector<std::uint32_t> row_;
};

// Takes rows in any order. The file is a draft until it's kept.
class Writer {
 public:
  Writer(const Path &path, std::int64_t width, std::int64_t height)
      : path_(path), draft_(path), file_(draft_.stream()) {
    if (!file_) files::fail(path_, "can't be created");
    file_ << "P6\n" << width << ' ' << height << "\n255\n";
    first_row_ = file_.tellp();
  }

  void write_row(std::int64_t y, std::span<const std::uint32_t> row) {
    bytes_.resize(3 * row.size());
    char *rgb = bytes_.data();
    for (auto pixel : row) {
      *rgb++ = static_cast<char>(pixel >> 16);
      *rgb++ = static_cast<char>(pixel >> 8);
      *rgb++ = static_cast<char>(pixel);
    }
    file_.seekp(first_row_ + y * std::ssize(bytes_));
    if (!file_.write(bytes_.data(), bytes_.size())) files::fail(path_, "can't be written");
  }

  // Writes out whatever is still buffered, and returns the finished file's stamp.
  files::Stamp close() {
    if (file_.is_open()) file_.close();
    const auto stamp = draft_.stamp();
    if (!file_ || !stamp) files::fail(path_, "can't be written");
    return *stamp;
  }

  // Closes the file, and gives it its own name.
  void keep() {
    close();
    draft_.keep();
  }

 private:
  Path path_;
  files::Draft draft_;
  std::ofstream file_;
  std::streamoff first_row_;
  std::vector<char> bytes_;
};

}  // namespace ppm
