// For the tests. Gives an image a bleed of its own, by repeating its edges.
#include <algorithm>
#include <iostream>
#include <string>

#include "ppm.hpp"

int main(int argc, char **argv) {
  if (argc != 5) {
    std::cerr << "usage: enlarge FROM.ppm TO.ppm LEFT_AND_TOP RIGHT_AND_BOTTOM\n";
    return 2;
  }

  const std::int64_t before = std::stoll(argv[3]), after = std::stoll(argv[4]);
  ppm::Reader from(argv[1]);
  const std::int64_t height = before + from.height + after;
  std::vector<std::uint32_t> row(before + from.width + after);
  ppm::Writer to(argv[2], row.size(), height);
  for (std::int64_t y = 0; y < height; y++) {
    if (y == 0 || (y > before && y < before + from.height)) {
      const auto pixels = from.read_row();
      for (std::int64_t x = 0; x < std::ssize(row); x++) {
        row[x] = pixels[std::clamp(x - before, {}, from.width - 1)];
      }
    }
    to.write_row(y, row);
  }
  to.keep();
}
