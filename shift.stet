// Moves the rows of a back by the job's shift.

import ./axis { Length }
import ./layout { Layout, Pixel }

// Takes row `y` of a back that has no shift, moves its pixels across, and returns where it belongs.
// A row that leaves the sheet comes back at the other end, as the paper that's left behind there.
// So each row of the back still comes out once, and none has to be held for later.
pub fn move_row(layout: Layout, y: Length, edit row: [Pixel]) -> Int {
  require row.size == layout.across.sheet
  proved require layout.keeps_backs_whole()

  claim result == (y + layout.back_shift_y).floor_mod(layout.down.sheet)
  claim is_moved(layout, old row, y + layout.back_shift_y, row)

  Layout { down, margin, paper, .. } = layout
  moved_y = y + layout.back_shift_y
  if margin <= moved_y < down.sheet - margin {
    start = max(margin, layout.back_shift_x)
    end = row.size - max(margin, -layout.back_shift_x)
    row.copy_items(start - layout.back_shift_x, start, end - start)
    row[..start].fill(paper)
    row[end..].fill(paper)
  } else {
    row.fill(paper)
  }

  moved_y.floor_mod(down.sheet)
}

// Whether `row` is what's left of `unshifted`, once it has moved across and landed on row `y`.
pub spec fn is_moved(layout: Layout, unshifted: [Pixel], y: Int, row: [Pixel]) -> Bool {
  unshifted.size == row.size and every x in 0..row.size {
    from = x - layout.back_shift_x
    row[x]
      == if layout.is_printable(x, y) and 0 <= from < row.size {
        unshifted[from]
      } else {
        layout.paper
      }
  }
}
