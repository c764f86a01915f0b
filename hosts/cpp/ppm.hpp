// Reads and writes 8-bit binary PPM files a row at a time. A pixel is 0xRRGGBB.
#pragma once

#include <cctype>
#include <cstdint>
#include <filesystem>
#include <fstream>
#include <span>
#include <string>
#include <vector>

#include "files.hpp"

namespace ppm {

using Path = std::filesystem::path;

class Reader {
 public:
  std::int64_t width, height;

  explicit Reader(const Path &path) : path_(path), file_(path, std::ios::binary) {
    if (!file_) files::fail(path_, "can't be opened");
    const bool has_magic = file_.get() == 'P' && file_.get() == '6';
    width = read_number();
    height = read_number();
    if (!has_magic || read_number() != 255 || !std::isspace(file_.get())) {
      files::fail(path_, "isn't an 8-bit binary PPM file");
    }
    starts_with_space_ = std::isspace(file_.peek());
  }

  // Leaves that many pixels off each end of every row, so that they're never held.
  void crop_sides(std::int64_t left, std::int64_t right) {
    width -= left + right;
    cropped_left_ += left;
    cropped_right_ += right;
  }

  // The row lasts until the next call.
  std::span<const std::uint32_t> read_row() {
    bytes_.resize(3 * width);
    row_.resize(width);
    skip_pixels(cropped_left_);
    file_.read(reinterpret_cast<char *>(bytes_.data()), bytes_.size());
    skip_pixels(cropped_right_);
    if (!file_) files::fail(path_, "can't be read to its last row");
    if (++rows_read_ == height) check_end();
    const unsigned char *rgb = bytes_.data();
    for (auto &pixel : row_) {
      pixel = rgb[0] << 16 | rgb[1] << 8 | rgb[2];
      rgb += 3;
    }
    return row_;
  }

 private:
  // Spare bytes may mean that the pixels began later than the header said, as they do after a CR LF,
  // and then every color is wrong. A second image is harmless, and so is a line feed, unless the
  // first pixel could be the spare byte instead.
  void check_end() {
    std::string rest(2, '\0');
    rest.resize(file_.read(rest.data(), rest.size()).gcount());
    if (rest.empty() || (rest == "\n" && !starts_with_space_)) return;
    if (rest == "P6" && skip_rest_of_header()) return;
    files::fail(path_, "has more bytes than its header says");
  }

  // Returns whether it was all there. Its image isn't printed, so any three numbers will do.
  bool skip_rest_of_header() {
    for (int numbers = 0; numbers < 3; numbers++) {
      if (!skip_separators() || !std::isdigit(file_.peek())) return false;
      while (std::isdigit(file_.peek())) file_.get();
    }
    return std::isspace(file_.peek());
  }

  // Unlike `read`, `ignore` doesn't count the end of the file as a failure.
  void skip_pixels(std::int64_t count) {
    if (count > 0 && file_.ignore(3 * count).gcount() != 3 * count) file_.setstate(std::ios::failbit);
  }

  void skip_comment() {
    for (char byte; file_.get(byte);) {
      if (byte == '\r' || byte == '\n') return;
    }
  }

  // Returns whether there was any white space or comment.
  bool skip_separators() {
    const int first = file_.peek();
    while ((file_ >> std::ws).peek() == '#') skip_comment();
    return first == '#' || std::isspace(first);
  }

  std::int64_t read_number() {
    skip_separators();
    std::int64_t number = 0;
    file_ >> number;
    return number;
  }

  Path path_;
  std::ifstream file_;
  bool starts_with_space_;
  std::int64_t rows_read_ = 0, cropped_left_ = 0, cropped_right_ = 0;
  std::vector<unsigned char> bytes_;
  std::vector<std::uint32_t> row_;
};

// Takes rows in any order. The file is a draft until it's kept.
class Writer {
 public:
  Writer(const Path &path, std::int64_t width, std::int64_t height)
      : path_(path), draft_(path), file_(draft_.stream()) {
    if (!file_) files::fail(path_, "can't be created");
    file_ << "P6\n" << width << ' ' << height << "\n255\n";
    first_row_ = file_.tellp();
  }

  void write_row(std::int64_t y, std::span<const std::uint32_t> row) {
    bytes_.resize(3 * row.size());
    char *rgb = bytes_.data();
    for (auto pixel : row) {
      *rgb++ = static_cast<char>(pixel >> 16);
      *rgb++ = static_cast<char>(pixel >> 8);
      *rgb++ = static_cast<char>(pixel);
    }
    file_.seekp(first_row_ + y * std::ssize(bytes_));
    if (!file_.write(bytes_.data(), bytes_.size())) files::fail(path_, "can't be written");
  }

  // Writes out whatever is still buffered, and returns the finished file's stamp.
  files::Stamp close() {
    if (file_.is_open()) file_.close();
    const auto stamp = draft_.stamp();
    if (!file_ || !stamp) files::fail(path_, "can't be written");
    return *stamp;
  }

  // Closes the file, and gives it its own name.
  void keep() {
    close();
    draft_.keep();
  }

 private:
  Path path_;
  files::Draft draft_;
  std::ofstream file_;
  std::streamoff first_row_;
  std::vector<char> bytes_;
};

}  // namespace ppm
