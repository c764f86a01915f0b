// Pushes and collects pictures, which have a letter for each pixel, and a / between their rows.
#pragma once

#include <sstream>
#include <string>
#include <vector>

#include "cardsheet.hpp"
#include "expect.hpp"

namespace cardsheet {

inline void push(Composer &composer, Side side, const std::string &picture) {
  std::istringstream rows(picture);
  for (std::string row; std::getline(rows, row, '/');) {
    composer.push_row(side, std::vector<Pixel>(row.begin(), row.end()));
  }
}

inline std::string picture_of(const std::vector<std::vector<Pixel>> &rows) {
  std::string picture;
  for (const auto &row : rows) {
    picture += '/';
    for (const Pixel pixel : row) picture += pixel < 128 ? static_cast<char>(pixel) : '?';
  }
  return picture.substr(1);
}

struct Sheet {
  std::string front, back;
};

// Collects the rows that are waiting, which have to be those of the job's first sheet.
inline Sheet collect_sheet(Composer &composer, const Settings &settings) {
  std::vector<std::vector<Pixel>> fronts, backs(settings.sheet_height);
  std::vector<Pixel> front(settings.sheet_width), back(settings.sheet_width);
  while (auto place = composer.next_rows(front, back)) {
    EXPECT(place->sheet == 0 && place->front_y == std::ssize(fronts));
    fronts.push_back(front);
    backs.at(place->back_y) = back;
  }
  EXPECT(fronts.size() == backs.size());
  return {picture_of(fronts), picture_of(backs)};
}

}  // namespace cardsheet
