// Turns a list of PPM card images into PPM print sheets. It holds only a row of each file.
#include <algorithm>
#include <csignal>
#include <cstdint>
#include <filesystem>
#include <iostream>
#include <vector>

#include "cardsheet.hpp"
#include "list.hpp"
#include "options.hpp"
#include "ppm.hpp"
#include "sheet_folder.hpp"
#include "templates.hpp"

using namespace cardsheet;
namespace fs = std::filesystem;

// Feeds cards to the library, and passes on the rows that come out. A job that ends before it's finished
// leaves no sheets.
class Job {
 public:
  Job(const Settings &settings, const Templates &templates, const fs::path &folder)
      : composer_(settings), templates_(templates), bleed_(settings.bleed),
        front_row_(settings.sheet_width), back_row_(settings.sheet_width),
        folder_(folder, {settings.sheet_width, settings.sheet_height}) {}

  void add_card(const list::Order &order) {
    ppm::Reader front(order.front), back(order.back);
    if (order.copies < 0) throw Refused(cardsheet_Refusal_negative_copies);  // This comes before a size.
    const Crop front_crop = crop_for(order.front, front), back_crop = crop_for(order.back, back);
    composer_.begin_card_with_bleed(order.copies, front_crop.size, front_crop.own_bleed,
                                    back_crop.size, back_crop.own_bleed);
    push_rows(Side::front, front, front_crop);
    push_rows(Side::back, back, back_crop);
    write_waiting_rows();
  }

  // Returns the number of sheets.
  std::int64_t finish() {
    composer_.flush();
    write_waiting_rows();
    folder_.keep();
    return folder_.sheet_count();
  }

 private:
  // An image without its columns that are beyond the job's bleed. The library would drop those too, but
  // it takes whole rows, and one row of a wide enough image is larger than a strip of cards.
  struct Crop {
    ImageSize size;
    OwnBleed own_bleed;
    std::int64_t skip_left, skip_right;
  };

  Crop crop_for(const fs::path &path, const ppm::Reader &image) const {
    const OwnBleed own = templates_.own_bleed(path, {image.width, image.height});
    const std::int64_t left = std::min(own.left, bleed_), right = std::min(own.right, bleed_);
    const std::int64_t skip_left = own.left - left, skip_right = own.right - right;
    return {.size = {image.width - skip_left - skip_right, image.height},
            .own_bleed = {.left = left, .top = own.top, .right = right, .bottom = own.bottom},
            .skip_left = skip_left,
            .skip_right = skip_right};
  }

  void push_rows(Side side, ppm::Reader &image, const Crop &crop) {
    for (std::int64_t y = 0; y < image.height; y++) {
      composer_.push_row(side, image.read_row(crop.skip_left, crop.skip_right));
    }
  }

  void write_waiting_rows() {
    while (auto place = composer_.next_rows(front_row_, back_row_)) {
      folder_.write_rows(*place, front_row_, back_row_);
    }
  }

  Composer composer_;  // This comes first, so that bad settings get no rows and no folder.
  Templates templates_;
  std::int64_t bleed_;
  std::vector<Pixel> front_row_, back_row_;
  SheetFolder folder_;
};

// Returns the number of sheets. Nothing may be printed until this has closed its files, since one of
// them may have taken the descriptor of a standard stream that was closed.
static std::int64_t compose(const fs::path &deck_path, const fs::path &folder, const Options &options) {
  list::Reader deck(deck_path);
  Job job(options.settings, options.templates, folder);
  deck.for_each_order([&](const list::Order &order) { job.add_card(order); });
  return job.finish();
}

int main(int argc, char **argv) {
  std::signal(SIGPIPE, SIG_IGN);  // The exit code is the job's, even if nothing reads the output.
  if (argc < 3) {
    std::cerr << usage;
    return 2;
  }

  try {
    const std::int64_t sheets = compose(argv[1], argv[2], parse_options({argv + 3, argv + argc}));
    std::cout << sheets << (sheets == 1 ? " sheet\n" : " sheets\n");
  } catch (const std::exception &error) {
    std::cerr << "compose: " << error.what() << '\n';
    return 1;
  }
}
