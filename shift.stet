// Moves the rows of a back by the job's shift.

import ./axis { Length }
import ./layout { Layout, Pixel }

// Takes row `y` of a back that has no shift, moves its pixels across, and returns where it belongs.
// A row that leaves the sheet comes back at the other end, as the paper that's left behind there.
// So each row of the back still comes out once, and none has to be held for later.
pub fn move_row(layout: Layout, y: Length, edit row: [Pixel]) -> Int {
  require row.size == layout.across.sheet

  Layout { down, margin, paper, .. } = layout
  moved_y = y + layout.back_shift_y
  if margin <= moved_y < down.sheet - margin {
    start = max(margin, layout.back_shift_x)
    end = row.size - max(margin, -layout.back_shift_x)
    row.copy_items(start - layout.back_shift_x, start, end - start)
    row[..start].fill(paper)
    row[end..].fill(paper)
  } else {
    row.fill(paper)
  }

  moved_y.floor_mod(down.sheet)
}
