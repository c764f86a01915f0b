// Draws a deck of poker-sized cards to try compose on. A card's two faces share a color and a number
// of pips, and an arrow points to the top of each, so a test print shows whether the flip is right.
#include <cstdlib>
#include <filesystem>
#include <iostream>
#include <string>

#include "files.hpp"
#include "ppm.hpp"

static void draw_face(const std::filesystem::path &path, int pips, std::uint32_t ground, std::uint32_t figure) {
  const int width = 750, height = 1050, pip_pitch = 90, pip_radius = 32;
  ppm::Writer file(path, width, height);
  std::vector<std::uint32_t> row(width);
  for (int y = 0; y < height; y++) {
    for (int x = 0; x < width; x++) {
      const int from_middle = std::abs(x - width / 2);
      const bool is_frame = x < 24 || y < 24 || x >= width - 24 || y >= height - 24;
      const bool is_arrow = y < 400 ? from_middle < y - 150 : y < 720 && from_middle < 80;
      const int along = x - (width - pips * pip_pitch) / 2;
      const int dx = along % pip_pitch - pip_pitch / 2, dy = y - 870;
      const bool is_pip =
          along >= 0 && along < pips * pip_pitch && dx * dx + dy * dy < pip_radius * pip_radius;
      row[x] = is_frame || is_arrow || is_pip ? figure : ground;
    }
    file.write_row(y, row);
  }
  file.keep();
}

static void draw_deck(const std::filesystem::path &folder) {
  files::require_empty_folder(folder);
  files::Draft draft(folder / "deck.txt");
  std::ofstream deck = draft.stream();
  int pips = 0;
  for (std::uint32_t color : {0xc0392b, 0xd68910, 0x1e8449, 0x2471a3, 0x7d3c98}) {
    pips++;
    const std::string front = "front-" + std::to_string(pips) + ".ppm";
    const std::string back = "back-" + std::to_string(pips) + ".ppm";
    draw_face(folder / front, pips, 0xfdf6e3, color);
    draw_face(folder / back, pips, color, 0x22262b);
    deck << pips << ' ' << front << ' ' << back << '\n';
  }
  deck.close();
  if (!deck) files::fail(folder / "deck.txt", "can't be written");
  draft.keep();
}

int main(int argc, char **argv) {
  if (argc != 2) {
    std::cerr << "usage: sample_deck FOLDER\n";
    return 2;
  }

  try {
    draw_deck(argv[1]);
  } catch (const std::exception &error) {
    std::cerr << "sample_deck: " << error.what() << '\n';
    return 1;
  }
}
