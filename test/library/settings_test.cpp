// Tests the ways that a caller can declare its settings. It's built with and without optimizing.
#include <new>
#include <string>

#include "cardsheet.hpp"
#include "expect.hpp"
#include "pictures.hpp"

using namespace cardsheet;

static const char unshifted[] = "....../.aabb./.aabb./.ccdd./.ccdd./......";
static const char moved_right[] = "....../..aabb/..aabb/..ccdd/..ccdd/......";
static const char moved_down[] = "....../....../.aabb./.aabb./.ccdd./.ccdd.";

static std::string back_with(const Settings &settings) {
  Composer composer(settings);
  composer.begin_card(1, {2, 2}, {2, 2});
  push(composer, Side::front, "AB/CD");
  push(composer, Side::back, "ab/cd");
  composer.flush();
  return collect_sheet(composer, settings).back;
}

static void set_all_but_the_shifts(Settings &settings) {
  settings.sheet_width = settings.sheet_height = 6;
  settings.card_width = settings.card_height = 2;
  settings.bleed = 1;
  settings.gap = settings.margin = 0;
  settings.marks = {};
  settings.paper = '.';
  settings.flip = cardsheet_Flip_long_edge;
  settings.rotation = cardsheet_Rotation_upright;
}

static void without_braces_a_shift_is_0_unless_given(std::int64_t last_held) {
  std::int64_t memory[sizeof(Settings) / sizeof last_held];
  auto declare = [&]() -> Settings & {
    for (volatile std::int64_t &number : memory) number = last_held;
    Settings *settings = new (memory) Settings;
    set_all_but_the_shifts(*settings);
    return *settings;
  };

  EXPECT(back_with(declare()) == unshifted);
  Settings &across = declare();
  across.back_shift_x = 1;
  EXPECT(back_with(across) == moved_right);
  Settings &down = declare();
  down.back_shift_y = 1;
  EXPECT(back_with(down) == moved_down);

  Settings on_the_stack;
  set_all_but_the_shifts(on_the_stack);
  EXPECT(back_with(on_the_stack) == unshifted);
}

static void in_braces_a_shift_is_0_unless_given() {
  const auto flip = cardsheet_Flip_long_edge;
  const auto rotation = cardsheet_Rotation_upright;
  EXPECT(back_with({.sheet_width = 6, .sheet_height = 6, .card_width = 2, .card_height = 2,
                    .bleed = 1, .gap = 0, .margin = 0, .marks = {}, .paper = '.', .flip = flip,
                    .rotation = rotation}) == unshifted);
  EXPECT(back_with({6, 6, 2, 2, 1, 0, 0, {}, '.', flip, rotation}) == unshifted);
  EXPECT(back_with({6, 6, 2, 2, 1, 0, 0, 0, 0, 0, 0, '.', flip, rotation}) == unshifted);
  EXPECT(back_with({6, 6, 2, 2, 1, 0, 0, {}, '.', flip, rotation, 1}) == moved_right);
  EXPECT(back_with({6, 6, 2, 2, 1, 0, 0, {}, '.', flip, rotation, 0, 1}) == moved_down);
}

int main() {
  in_braces_a_shift_is_0_unless_given();
  without_braces_a_shift_is_0_unless_given(1);
  without_braces_a_shift_is_0_unless_given(std::int64_t{1} << 40);
}
