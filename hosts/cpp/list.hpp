// Reads the user's list of cards. Everything about its format is here.
#pragma once

#include <cstdint>
#include <filesystem>
#include <iomanip>
#include <optional>
#include <sstream>
#include <stdexcept>
#include <string>
#include <string_view>
#include <utility>

#include "files.hpp"
#include "numbers.hpp"
#include "watched_file.hpp"

namespace list {

struct Order {
  std::int64_t copies;
  std::filesystem::path front, back;
};

class Reader {
 public:
  explicit Reader(const std::filesystem::path &path)
      : path_(path), folder_(path.parent_path()), file_(path) {}

  // Calls `take` with each order, as soon as its line has come. If the line is bad or `take` fails, the
  // error gets the line's number. But a change to the list is reported instead, as it may be the cause.
  void for_each_order(auto take) {
    try {
      for (std::string line; read_line(line);) {
        if (++line_number_ == 1 && has_utf16_mark(line)) files::fail(path_, "isn't UTF-8 text");
        take_line(line, take);
      }
    } catch (...) {
      file_.check_unchanged();
      throw;
    }
  }

 private:
  // Returns false at the end of the list. A line ends at LF, at CR LF or at CR alone. This never
  // waits for more than its first ending byte, since a pipe may have no more to give yet.
  bool read_line(std::string &line) {
    line.clear();
    while (!unused_.empty() || next_block()) {
      const char byte = unused_.front();
      unused_.remove_prefix(1);
      const char previous = std::exchange(last_byte_, byte);
      if (previous == '\r' && byte == '\n') continue;
      if (byte == '\r' || byte == '\n') return true;
      line += byte;
    }
    return !line.empty();
  }

  bool next_block() {
    unused_ = file_.next_block();
    return !unused_.empty();
  }

  void take_line(std::string_view line, auto take) const {
    try {
      if (const auto order = parse(line)) take(*order);
    } catch (const std::runtime_error &error) {
      throw std::runtime_error("line " + std::to_string(line_number_) + ": " + error.what());
    }
  }

  // Returns none for a comment or a blank line.
  std::optional<Order> parse(std::string_view line) const {
    std::istringstream words(without_utf8_marks(line));
    std::string copies, front, back, extra;
    if (!(words >> copies) || copies.starts_with('#')) return std::nullopt;
    if (!(words >> std::quoted(front) >> std::quoted(back)) || words >> extra) {
      throw std::runtime_error("expected COPIES FRONT BACK");
    }
    return Order{numbers::parse(copies), folder_ / front, folder_ / back};
  }

  // A line has several byte order marks if lists were joined, and one of them held nothing but its mark.
  static std::string without_utf8_marks(std::string_view line) {
    const std::string_view mark = "\xEF\xBB\xBF";
    while (line.starts_with(mark)) line.remove_prefix(mark.size());
    return std::string(line);
  }

  static bool has_utf16_mark(std::string_view line) {
    return line.starts_with("\xFF\xFE") || line.starts_with("\xFE\xFF");
  }

  std::filesystem::path path_, folder_;
  files::WatchedFile file_;
  std::string_view unused_;  // The part of the file's last block that's in no line yet.
  char last_byte_ = 0;
  std::int64_t line_number_ = 0;
};

}  // namespace list
