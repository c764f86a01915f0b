// Reads the NAME=VALUE options of the compose command.
#pragma once

#include <cstdint>
#include <map>
#include <span>
#include <stdexcept>
#include <string>
#include <vector>

#include "cardsheet.hpp"
#include "numbers.hpp"
#include "templates.hpp"

namespace cardsheet {

inline constexpr char usage[] = R"(usage: compose DECK FOLDER [NAME=VALUE ...]

Each line of DECK is: COPIES FRONT.ppm BACK.ppm
Paths start at DECK's folder, and can be in double quotes. A line that begins with # is skipped.
The sheets go in FOLDER, which has to be new or empty.

Lengths are in pixels. The defaults are for poker cards on A4, at 300 pixels an inch:
  sheet-width=2480 sheet-height=3508 card-width=750 card-height=1050
  bleed=24 gap=0 margin=48 mark-length=36 mark-thickness=2 mark-clearance=6
  flip=long-edge       or short-edge
  rotation=best-fit    or upright, or sideways
  back-shift-x=0       moves everything on each back to the right, or left if it's negative
  back-shift-y=0       moves it down, or up if it's negative

An image is the size of the card, or that of a printer's template, with the card in its middle:
  template=825x1125    width first, for an upright card. Give it once for each size that you use.
)";

inline constexpr Settings defaults{
    .sheet_width = 2480,
    .sheet_height = 3508,
    .card_width = 750,
    .card_height = 1050,
    .bleed = 24,
    .gap = 0,
    .margin = 48,
    .marks = {.length = 36, .thickness = 2, .clearance = 6, .color = 0x000000},
    .paper = 0xffffff,
    .flip = cardsheet_Flip_long_edge,
    .rotation = cardsheet_Rotation_best_fit,
    .back_shift_x = 0,
    .back_shift_y = 0,
};

inline void apply_option(const std::string &option, Settings &settings,
                         std::vector<ImageSize> &templates) {
  const std::map<std::string, std::int64_t *> lengths{
      {"sheet-width=", &settings.sheet_width},
      {"sheet-height=", &settings.sheet_height},
      {"card-width=", &settings.card_width},
      {"card-height=", &settings.card_height},
      {"bleed=", &settings.bleed},
      {"gap=", &settings.gap},
      {"margin=", &settings.margin},
      {"mark-length=", &settings.marks.length},
      {"mark-thickness=", &settings.marks.thickness},
      {"mark-clearance=", &settings.marks.clearance},
      {"back-shift-x=", &settings.back_shift_x},
      {"back-shift-y=", &settings.back_shift_y},
  };
  for (const auto &[prefix, length] : lengths) {
    if (!option.starts_with(prefix)) continue;
    *length = numbers::parse(option.substr(prefix.size()));
    return;
  }

  if (option == "flip=long-edge") settings.flip = cardsheet_Flip_long_edge;
  else if (option == "flip=short-edge") settings.flip = cardsheet_Flip_short_edge;
  else if (option == "rotation=best-fit") settings.rotation = cardsheet_Rotation_best_fit;
  else if (option == "rotation=upright") settings.rotation = cardsheet_Rotation_upright;
  else if (option == "rotation=sideways") settings.rotation = cardsheet_Rotation_sideways;
  else if (option.starts_with("template=")) templates.push_back(parse_template(option.substr(9)));
  else throw std::runtime_error("unknown option: " + option);
}

struct Options {
  Settings settings;
  Templates templates;
};

// The settings aren't checked here, since the library does that.
inline Options parse_options(std::span<char *> options) {
  Settings settings = defaults;
  std::vector<ImageSize> templates;
  for (const char *option : options) apply_option(option, settings, templates);
  return {settings, Templates({settings.card_width, settings.card_height}, templates)};
}

}  // namespace cardsheet
