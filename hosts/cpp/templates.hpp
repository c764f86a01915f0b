// Works out an image's own bleed from its size, and those of the printers' templates.
#pragma once

#include <algorithm>
#include <filesystem>
#include <stdexcept>
#include <string>
#include <string_view>
#include <vector>

#include "cardsheet.hpp"
#include "files.hpp"
#include "numbers.hpp"

namespace cardsheet {

// Reads a size such as 825x1125.
inline ImageSize parse_template(const std::string &text) {
  auto side = [&](std::string_view digits) {
    const auto length = numbers::try_parse(digits);
    if (!length || *length < 1 || *length > 1 << 28) throw std::runtime_error("bad template: " + text);
    return *length;
  };
  const std::size_t x = text.find('x');
  return {side(text.substr(0, x)), side(x == text.npos ? "" : text.substr(x + 1))};
}

class Templates {
 public:
  Templates(ImageSize card, const std::vector<ImageSize> &sizes) : card_(card), sizes_(sizes) {
    for (const ImageSize size : sizes) {
      if (size.width < card.width || size.height < card.height) {
        throw std::runtime_error("template " + to_string(size) + " is smaller than the card");
      }
    }
  }

  OwnBleed own_bleed(const std::filesystem::path &path, ImageSize image) const {
    if (are_equal(image, card_) || are_equal(image, turned(card_))) return {};
    if (has(image)) return centered(card_, image);

    // A square face counts as upright, so one that had been turned would be printed on its side.
    if (has(turned(image)) && card_.width != card_.height) return centered(turned(card_), image);
    files::fail(path, "is " + to_string(image) + ", which fits neither the card nor a template");
  }

 private:
  bool has(ImageSize image) const {
    return std::ranges::any_of(sizes_, [&](ImageSize size) { return are_equal(size, image); });
  }

  // An odd pixel goes to the right or the bottom.
  static OwnBleed centered(ImageSize card, ImageSize image) {
    const std::int64_t across = image.width - card.width, down = image.height - card.height;
    return {.left = across / 2, .top = down / 2, .right = (across + 1) / 2, .bottom = (down + 1) / 2};
  }

  static bool are_equal(ImageSize a, ImageSize b) {
    return a.width == b.width && a.height == b.height;
  }

  static ImageSize turned(ImageSize size) { return {size.height, size.width}; }

  static std::string to_string(ImageSize size) {
    return std::to_string(size.width) + 'x' + std::to_string(size.height);
  }

  ImageSize card_;
  std::vector<ImageSize> sizes_;
};

}  // namespace cardsheet
