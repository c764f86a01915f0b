// Names and writes a job's sheets, and removes them again unless the job gets to its end.
#pragma once

#include <cstdint>
#include <cstdio>
#include <deque>
#include <filesystem>
#include <optional>
#include <span>
#include <string>

#include "cardsheet.hpp"
#include "files.hpp"
#include "ppm.hpp"

namespace cardsheet {

class SheetFolder {
 public:
  SheetFolder(const std::filesystem::path &folder, ImageSize sheet) : folder_(folder / ""), size_(sheet) {
    // Sheets that were left by a longer job would be printed along with these.
    files::require_empty_folder(folder);
  }

  // The writers remove the sheet that's under way.
  ~SheetFolder() {
    if (is_kept_) return;
    for (std::int64_t sheet = 0; sheet < sheet_count(); sheet++) {
      files::remove_if_unchanged(path_of(sheet, "front"), sheets_[sheet].front);
      files::remove_if_unchanged(path_of(sheet, "back"), sheets_[sheet].back);
    }
  }

  // Takes the rows in the order that `Composer::next_rows` gives them.
  void write_rows(const RowPlace &place, std::span<const Pixel> front, std::span<const Pixel> back) {
    if (place.front_y == 0) begin_sheet(place.sheet);
    front_->write_row(place.front_y, front);
    back_->write_row(place.back_y, back);
    if (place.front_y == size_.height - 1) finish_sheet();
  }

  std::int64_t sheet_count() const { return std::ssize(sheets_); }

  void keep() { is_kept_ = true; }

 private:
  struct Stamps {
    files::Stamp front, back;
  };

  void begin_sheet(std::int64_t sheet) {
    front_.emplace(path_of(sheet, "front"), size_.width, size_.height);
    back_.emplace(path_of(sheet, "back"), size_.width, size_.height);
  }

  // Neither side is kept until both are written, and the destructor knows of them.
  void finish_sheet() {
    sheets_.push_back({front_->close(), back_->close()});
    front_->keep();
    back_->keep();
  }

  // The path lasts until the next call. Its room is reused, so the destructor works when memory has run
  // out.
  const char *path_of(std::int64_t sheet, const char *side) {
    char name[32];
    std::snprintf(name, sizeof name, "%04lld-%s.ppm", sheet + 1LL, side);
    return path_.assign(folder_).append(name).c_str();
  }

  std::string folder_;  // This ends in a slash.
  std::string path_;
  ImageSize size_;
  std::optional<ppm::Writer> front_, back_;
  std::deque<Stamps> sheets_;
  bool is_kept_ = false;
};

}  // namespace cardsheet
