// Says what a shift must never do, mostly by comparing a job that has one with a job that has none.
// None of this is ever run.

import ./axis { Length }
import ./card { Card, are_printed }
import ./layout { Layout, Pixel, Settings }

pub proof fn no_shift_needs_no_room(settings: Settings) {
  require settings.back_shift_x == 0, settings.back_shift_y == 0

  claim settings.are_good() == settings.give_a_grid()
}

pub proof fn never_changes_the_grid(settings: Settings, shifted: Layout, plain: Layout) {
  require shifted.follows(settings)
  require plain.follows(Settings { ..settings, back_shift_x: 0, back_shift_y: 0 })

  claim plain == shifted.without_shift()
}

// This compares the rows that `next_rows` gives in two jobs, with a shift and without.
pub proof fn only_moves_the_back(
  layout: Layout,
  cards: [Card],
  strip: Length,
  y: Length,
  front: [Pixel],
  back: [Pixel],
  plain_front: [Pixel],
  plain_back: [Pixel],
) {
  spec plain = layout.without_shift()
  spec width = layout.across.sheet

  require layout.keeps_backs_whole(), plain.keeps_backs_whole(), strip < layout.down.count
  require front.size == width,
    back.size == width,
    plain_front.size == width,
    plain_back.size == width
  require are_printed(layout, cards, strip, y, front, back)
  require are_printed(plain, cards, strip, y, plain_front, plain_back)

  claim front == plain_front
  claim every x in 0..width {
    (from_x, from_y) = (plain.x_behind(x), plain.y_behind(y))
    (to_x, to_y) = (from_x + layout.back_shift_x, from_y + layout.back_shift_y)
    if plain.is_printable(from_x, from_y) and plain.is_printable(to_x, to_y) {
      back[to_x] == plain_back[from_x]
    }
  }
}

// The front's rows all have different rows of the back, so none of those is skipped or repeated.
pub proof fn never_repeats_a_row(layout: Layout, y: Length, other: Length) {
  require y < other < layout.down.sheet

  claim layout.y_behind(y).floor_mod(layout.down.sheet)
    != layout.y_behind(other).floor_mod(layout.down.sheet)
}
