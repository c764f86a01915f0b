// Paints a sheet's paper and cut marks.

import ./axis { Axis, Length }
import ./layout { Layout, MarkStyle, Pixel }

// Whether a position is within the thickness of a mark that runs across this axis.
fn is_on_cut(style: MarkStyle, line: Axis, position: Length) -> Bool {
  line.is_near_cut(position, inside: style.thickness - style.overhang(), outside: style.overhang())
}

// Whether a position is within the length of a mark that runs along this axis.
fn is_in_reach(style: MarkStyle, line: Axis, position: Length) -> Bool {
  0 < line.distance(position) - line.bleed - style.clearance <= style.length
}

// Returns a pixel of a sheet that has no cards on it.
pub fn pixel_at(layout: Layout, x: Length, y: Length) -> Pixel {
  style = layout.marks else return layout.paper
  is_vertical = is_in_reach(style, layout.down, y) and is_on_cut(style, layout.across, x)
  is_horizontal = is_in_reach(style, layout.across, x) and is_on_cut(style, layout.down, y)
  if is_vertical or is_horizontal { style.color } else { layout.paper }
}

// There's bare paper under every card and its bleed, and for the clearance all around them.
pub proof fn never_touch_a_card(
  layout: Layout,
  column: Length,
  strip: Length,
  x: Length,
  y: Length,
) {
  require column < layout.across.count, strip < layout.down.count
  require layout.across.distance_from(column, x)
    <= layout.across.bleed + (layout.marks?.clearance else 1)
  require layout.down.distance_from(strip, y)
    <= layout.down.bleed + (layout.marks?.clearance else 1)

  claim pixel_at(layout, x, y) == layout.paper
}

pub fn paint_row(layout: Layout, y: Length, edit row: [Pixel]) {
  require row.size == layout.across.sheet

  claim every x in 0..row.size { row[x] == pixel_at(layout, x, y) }

  if has_marks(layout, y) {
    for x in 0..row.size { row[x] = pixel_at(layout, x, y) }
  } else {
    row.fill(layout.paper)
  }
}

fn has_marks(layout: Layout, y: Length) -> Bool {
  style = layout.marks else return false
  is_on_cut(style, layout.down, y) or is_in_reach(style, layout.down, y)
}
