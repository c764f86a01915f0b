// Tests the built library through cardsheet.hpp.
#include "cardsheet.hpp"

#include <algorithm>
#include <cstdlib>
#include <vector>

#include "expect.hpp"
#include "limited_job.hpp"
#include "pictures.hpp"

using namespace cardsheet;

static Settings settings_for(ImageSize sheet, ImageSize card) {
  Settings settings{};
  settings.sheet_width = sheet.width;
  settings.sheet_height = sheet.height;
  settings.card_width = card.width;
  settings.card_height = card.height;
  settings.paper = '.';
  return settings;
}

static void rows_say_where_they_belong() {
  Settings settings = settings_for({4, 5}, {2, 2});
  settings.flip = cardsheet_Flip_short_edge;
  Composer composer(settings);
  composer.begin_card(3, {2, 2}, {2, 2});
  push(composer, Side::front, "AB");
  push(composer, Side::back, "ab");
  push(composer, Side::back, "cd");
  push(composer, Side::front, "CD");
  composer.flush();

  const Sheet sheet = collect_sheet(composer, settings);
  EXPECT(sheet.front == "ABAB/CDCD/AB../CD../....");
  EXPECT(sheet.back == "..../dc../ba../dcdc/baba");
}

// Each face has different lengths, so that none can be taken for another.
static void own_bleed_is_left_top_right_and_bottom() {
  Settings settings = settings_for({6, 6}, {2, 2});
  settings.bleed = 2;
  Composer composer(settings);
  auto refused = thrown_by<Refused>([&] {
    composer.begin_card_with_bleed(1, {4, 4}, {-1, 1, 3, 1}, {2, 2}, {});
  });
  EXPECT(refused && refused->reason == cardsheet_Refusal_wrong_face_size);

  composer.begin_card_with_bleed(1, {6, 3}, {3, 0, 1, 1}, {6, 3}, {0, 1, 4, 0});
  push(composer, Side::front, "ABCDEF/GHIJKL/MNOPQR");
  push(composer, Side::back, "abcdef/ghijkl/mnopqr");

  const Sheet sheet = collect_sheet(composer, settings);
  EXPECT(sheet.front == "BCDEFF/BCDEFF/BCDEFF/HIJKLL/NOPQRR/NOPQRR");
  EXPECT(sheet.back == "aaabcd/aaabcd/ggghij/mmmnop/mmmnop/mmmnop");
}

static void failures_become_exceptions() {
  auto too_small = thrown_by<BadSettings>([] { Composer composer(settings_for({4, 4}, {5, 5})); });
  EXPECT(too_small && too_small->reason == cardsheet_BadSettings_card_does_not_fit);

  Composer composer(settings_for({4, 4}, {2, 2}));
  composer.begin_card(1, {2, 2}, {2, 2});
  auto empty_in = thrown_by<Refused>([&] { composer.push_row(Side::front, {}); });
  EXPECT(empty_in && empty_in->reason == cardsheet_Refusal_wrong_row_size);
  auto empty_out = thrown_by<Refused>([&] { (void)composer.next_rows({}, {}); });
  EXPECT(empty_out && empty_out->reason == cardsheet_Refusal_wrong_row_size);
  auto early = thrown_by<Refused>([&] { composer.flush(); });
  EXPECT(early && early->reason == cardsheet_Refusal_card_unfinished);
  composer.cancel_card();
  composer.flush();
}

static void overlapping_rows_do_not_lose_the_job() {
  Composer composer(settings_for({2, 1}, {1, 1}));
  composer.begin_card(1, {1, 1}, {1, 1});
  push(composer, Side::front, "A");
  push(composer, Side::back, "a");
  composer.flush();

  std::vector<Pixel> both(4);
  auto row_at = [&](std::size_t start) { return std::span(both).subspan(start, 2); };
  for (std::size_t start : {0, 1, 2}) {
    auto collect = [&] { (void)composer.next_rows(row_at(1), row_at(start)); };
    EXPECT(thrown_by<std::invalid_argument>(collect).has_value());
  }
  EXPECT(both == std::vector<Pixel>(4));

  // Rows that only touch are fine.
  EXPECT(composer.next_rows(row_at(0), row_at(2)).has_value());
  EXPECT(both == std::vector<Pixel>{'A', '.', 'a', '.'});
}

static void a_bad_side_does_not_lose_the_job() {
  const Settings settings = settings_for({1, 1}, {1, 1});
  Composer composer(settings);
  composer.begin_card(1, {1, 1}, {1, 1});
  push(composer, Side::front, "A");
  EXPECT(thrown_by<std::invalid_argument>([&] { push(composer, Side{2}, "X"); }).has_value());
  push(composer, Side::back, "a");

  const Sheet sheet = collect_sheet(composer, settings);
  EXPECT(sheet.front == "A" && sheet.back == "a");
}

// Tries every byte as a value that has only a few names. Any other exception ends the tests.
static void expect_only_named_values(int names, auto call) {
  for (int value = 0; value < 256; value++) {
    auto error = thrown_by<std::invalid_argument>([&] { call(static_cast<std::uint8_t>(value)); });
    EXPECT(error.has_value() == (value >= names));
  }
}

static void a_value_with_no_name_is_an_invalid_argument() {
  expect_only_named_values(2, [](std::uint8_t flip) {
    Settings settings = settings_for({1, 1}, {1, 1});
    settings.flip = flip;
    Composer composer(settings);
  });
  expect_only_named_values(3, [](std::uint8_t rotation) {
    Settings settings = settings_for({1, 1}, {1, 1});
    settings.rotation = rotation;
    Composer composer(settings);
  });

  Composer composer(settings_for({1, 1}, {1, 1}));
  expect_only_named_values(2, [&](std::uint8_t side) {
    composer.cancel_card();
    composer.begin_card(1, {1, 1}, {1, 1});
    push(composer, Side{side}, "A");
  });
}

static void running_out_of_memory_loses_only_the_job() {
  const ImageSize largest{1 << 28, 1 << 28};
  Composer composer(settings_for(largest, largest));
  EXPECT(thrown_by<std::bad_alloc>([&] { composer.begin_card(1, largest, largest); }).has_value());
  EXPECT(thrown_by<std::logic_error>([&] { composer.flush(); }).has_value());
}

// 500 poker cards on A4, at 300 pixels an inch. Card n's front is all n, and its back all ~n.
static void a_large_deck_takes_one_strip_of_memory(cardsheet_Rotation rotation) {
  const ImageSize card{750, 1050};
  const Pixel deck_size = 500, paper = 0x00ffffff, ink = 0x00eeeeee;
  Settings settings = settings_for({2480, 3508}, card);
  settings.bleed = 24;
  settings.marks = {.length = 30, .thickness = 2, .clearance = 6, .color = ink};
  settings.paper = paper;
  settings.rotation = rotation;
  Composer composer(settings);

  std::vector<Pixel> front(settings.sheet_width), back(settings.sheet_width);
  std::vector<std::int64_t> area(deck_size);
  auto collect = [&] {
    while (composer.next_rows(front, back)) {
      for (std::size_t x = 0; x < front.size(); x++) {
        bool is_card = front[x] < deck_size;
        EXPECT(back[back.size() - 1 - x] == (is_card ? ~front[x] : front[x]));
        if (is_card) area[front[x]]++;
      }
    }
  };

  const std::size_t strip_bytes = composer.grid().columns * 2 * 750 * 1050 * sizeof(Pixel);
  for (Pixel n = 0; n < deck_size; n++) {
    composer.begin_card(n % 4, card, card);
    const std::vector<Pixel> front_row(card.width, n), back_row(card.width, ~n);
    for (int y = 0; y < card.height; y++) {
      composer.push_row(Side::front, front_row);
      composer.push_row(Side::back, back_row);
      EXPECT(composer.bytes_held() < strip_bytes + 65536);
    }
    collect();
  }
  composer.flush();
  collect();
  for (Pixel n = 0; n < deck_size; n++) EXPECT(area[n] == n % 4 * (750 + 48) * (1050 + 48));
}

static void no_call_needs_more_than_a_strip(cardsheet_Rotation rotation, std::int64_t shift) {
  const ImageSize card{200, 300};
  const std::int64_t sheet = 600 + 2 * std::abs(shift);
  Settings settings = settings_for({sheet, sheet}, card);
  settings.rotation = rotation;
  settings.back_shift_x = settings.back_shift_y = shift;
  const std::size_t strip_bytes = Composer(settings).grid().columns * 2 * 200 * 300 * sizeof(Pixel);

  LimitedJob job(settings, strip_bytes + 65536);
  std::vector<Pixel> row(card.width), front(sheet), back(sheet);
  for (int copies : {1, 1, 1, 1, 1, 0, 8, 1, 2, 1}) {
    job.begin_card(copies, card);
    for (int n = 0; n < 2 * card.height; n++) job.push_row(n % 2 ? Side::back : Side::front, row);
    while (job.next_rows(front, back)) {}
  }
}

// Even a byte that's kept for each card would add up here, as would the order that the proofs keep.
static void memory_does_not_grow_with_the_deck() {
  Composer composer(settings_for({3, 2}, {1, 1}));
  std::vector<Pixel> row(1), front(3), back(3);
  auto push = [&](std::int64_t copies) {
    composer.begin_card(copies, {1, 1}, {1, 1});
    composer.push_row(Side::front, row);
    composer.push_row(Side::back, row);
  };

  for (int n = 0; n < 300'000; n++) {
    composer.begin_card(1, {1, 1}, {1, 1});
    composer.cancel_card();
    push(n % 5);
    if (n % 7 == 0) composer.flush();
    while (composer.next_rows(front, back)) {}
    EXPECT(composer.bytes_held() < 65536);
  }
  push(INT64_MAX);
  EXPECT(composer.next_rows(front, back).has_value() && composer.bytes_held() < 65536);
}

// Prints a 2x2 card that fills its sheet, from images with that much own bleed all around. Returns
// the most bytes that the job held. The heap's limit, if it isn't 0, also holds within each call.
static std::size_t peak_bytes(std::int64_t bleed, std::int64_t own, std::size_t limit = 0) {
  const std::int64_t sheet = 2 + 2 * bleed, side = 2 + 2 * own;
  Settings settings = settings_for({sheet, sheet}, {2, 2});
  settings.bleed = bleed;

  LimitedJob job(settings, limit);
  job.begin_card_with_bleed(1, {side, side}, {own, own, own, own});

  // No two pixels of the card are the same.
  auto pixel = [&](Side face, std::int64_t x, std::int64_t y) -> Pixel {
    return 2 * (y * side + x) + (face == Side::back);
  };
  std::vector<Pixel> row(side);
  for (Side face : {Side::front, Side::back}) {
    for (std::int64_t y = 0; y < side; y++) {
      for (std::int64_t x = 0; x < side; x++) row[x] = pixel(face, x, y);
      job.push_row(face, row);
    }
  }

  auto in_image = [&](std::int64_t at) { return std::clamp(at - bleed + own, {}, side - 1); };
  std::vector<Pixel> front(sheet), back(sheet);
  for (std::int64_t y = 0; y < sheet; y++) {
    EXPECT(job.next_rows(front, back));
    for (std::int64_t x = 0; x < sheet; x++) {
      EXPECT(front[x] == pixel(Side::front, in_image(x), in_image(y)));
      EXPECT(back[x] == pixel(Side::back, in_image(x), in_image(y)));
    }
  }
  return job.peak_bytes();
}

static void own_bleed_that_is_dropped_or_lacking_takes_no_memory() {
  const std::size_t just_enough = peak_bytes(1, 1);
  EXPECT(peak_bytes(1, 2000, just_enough) == just_enough);
  EXPECT(peak_bytes(500, 1, just_enough) == just_enough);
  EXPECT(peak_bytes(500, 0) == peak_bytes(0, 0));
  EXPECT(peak_bytes(500, 500) > 2 * 1002 * 1002 * sizeof(Pixel));  // The heap does count faces.
}

int main() {
  rows_say_where_they_belong();
  own_bleed_is_left_top_right_and_bottom();
  failures_become_exceptions();
  overlapping_rows_do_not_lose_the_job();
  a_bad_side_does_not_lose_the_job();
  a_value_with_no_name_is_an_invalid_argument();
  running_out_of_memory_loses_only_the_job();
  a_large_deck_takes_one_strip_of_memory(cardsheet_Rotation_upright);
  a_large_deck_takes_one_strip_of_memory(cardsheet_Rotation_sideways);
  for (int shift : {0, 90, -90}) {
    no_call_needs_more_than_a_strip(cardsheet_Rotation_upright, shift);
    no_call_needs_more_than_a_strip(cardsheet_Rotation_sideways, shift);
  }
  memory_does_not_grow_with_the_deck();
  own_bleed_that_is_dropped_or_lacking_takes_no_memory();
}
