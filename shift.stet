// Moves the rows of a back by the job's shift.

import ./axis { Length }
import ./card { Card, are_printed }
import ./layout { Layout, Pixel, Settings }

// Takes row `y` of a back that has no shift, moves its pixels across, and returns where it belongs.
// A row that leaves the sheet comes back at the other end, as the paper that's left behind there.
// So each row of the back still comes out once, and none has to be held for later.
pub fn move_row(layout: Layout, y: Length, edit row: [Pixel]) -> Int {
  require row.size == layout.across.sheet
  proved require layout.keeps_backs_whole()

  claim result == (y + layout.back_shift_y).floor_mod(layout.down.sheet)
  claim is_moved(layout, old row, y + layout.back_shift_y, row)

  Layout { down, margin, paper, .. } = layout
  moved_y = y + layout.back_shift_y
  if margin <= moved_y < down.sheet - margin {
    start = max(margin, layout.back_shift_x)
    end = row.size - max(margin, -layout.back_shift_x)
    row.copy_items(start - layout.back_shift_x, start, end - start)
    row[..start].fill(paper)
    row[end..].fill(paper)
  } else {
    row.fill(paper)
  }

  moved_y.floor_mod(down.sheet)
}

// Whether `row` is what's left of `unshifted`, once it has moved across and landed on row `y`.
pub spec fn is_moved(layout: Layout, unshifted: [Pixel], y: Int, row: [Pixel]) -> Bool {
  unshifted.size == row.size and every x in 0..row.size {
    from = x - layout.back_shift_x
    row[x]
      == if layout.is_printable(x, y) and 0 <= from < row.size {
        unshifted[from]
      } else {
        layout.paper
      }
  }
}

// The rest of this file says what a shift must never do.

pub proof fn never_changes_the_grid(settings: Settings, shifted: Layout, plain: Layout) {
  require shifted.follows(settings)
  require plain.follows(Settings { ..settings, back_shift_x: 0, back_shift_y: 0 })

  claim plain == without_shift(shifted)
}

spec fn without_shift(layout: Layout) -> Layout {
  Layout { ..layout, back_shift_x: 0, back_shift_y: 0 }
}

// This compares the rows that `next_rows` gives in two jobs, with a shift and without.
pub proof fn only_moves_the_back(
  layout: Layout,
  cards: [Card],
  strip: Length,
  y: Length,
  front: [Pixel],
  back: [Pixel],
  plain_front: [Pixel],
  plain_back: [Pixel],
) {
  spec plain = without_shift(layout)
  spec width = layout.across.sheet

  require layout.keeps_backs_whole(), plain.keeps_backs_whole(), strip < layout.down.count
  require front.size == width,
    back.size == width,
    plain_front.size == width,
    plain_back.size == width
  require are_printed(layout, cards, strip, y, front, back)
  require are_printed(plain, cards, strip, y, plain_front, plain_back)

  claim front == plain_front
  claim every x in 0..width {
    (from_x, from_y) = (plain.x_behind(x), plain.y_behind(y))
    (to_x, to_y) = (from_x + layout.back_shift_x, from_y + layout.back_shift_y)
    if plain.is_printable(from_x, from_y) and plain.is_printable(to_x, to_y) {
      back[to_x] == plain_back[from_x]
    }
  }
}

// The front's rows all have different rows of the back, so none of those is skipped or repeated.
pub proof fn never_repeats_a_row(layout: Layout, y: Length, other: Length) {
  require y < other < layout.down.sheet

  claim layout.y_behind(y).floor_mod(layout.down.sheet)
    != layout.y_behind(other).floor_mod(layout.down.sheet)
}
