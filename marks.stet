// Paints a sheet's paper and cut marks.

import ./axis { Length }
import ./layout { Layout, MarkStyle, Pixel }

// Whether a pixel this far outside a card is within the thickness of a mark along that cut.
fn is_on_cut(style: MarkStyle, distance: Int) -> Bool {
  style.overhang() - style.thickness < distance <= style.overhang()
}

// Whether a pixel this far outside a card is within the length of a mark that points at the card.
fn is_in_reach(style: MarkStyle, bleed: Length, distance: Int) -> Bool {
  bleed + style.clearance < distance <= bleed + style.clearance + style.length
}

// Returns a pixel of a sheet that has no cards on it.
pub fn pixel_at(layout: Layout, x: Length, y: Length) -> Pixel {
  style = layout.marks else return layout.paper
  (across, down) = (layout.across.distance(x), layout.down.distance(y))
  is_vertical = is_on_cut(style, across) and is_in_reach(style, layout.down.bleed, down)
  is_horizontal = is_on_cut(style, down) and is_in_reach(style, layout.across.bleed, across)
  if is_vertical or is_horizontal { style.color } else { layout.paper }
}

// There's bare paper under every card and its bleed, and for the clearance all around them.
pub proof fn never_touch_a_card(
  layout: Layout,
  column: Length,
  strip: Length,
  x: Length,
  y: Length,
) {
  require column < layout.across.count, strip < layout.down.count
  require layout.across.distance_from(column, x)
    <= layout.across.bleed + (layout.marks?.clearance else 1)
  require layout.down.distance_from(strip, y)
    <= layout.down.bleed + (layout.marks?.clearance else 1)

  claim pixel_at(layout, x, y) == layout.paper
}

pub fn paint_row(layout: Layout, y: Length, edit row: [Pixel]) {
  require row.size == layout.across.sheet

  claim every x in 0..row.size { row[x] == pixel_at(layout, x, y) }

  if has_marks(layout, y) {
    for x in 0..row.size { row[x] = pixel_at(layout, x, y) }
  } else {
    row.fill(layout.paper)
  }
}

fn has_marks(layout: Layout, y: Length) -> Bool {
  style = layout.marks else return false
  down = layout.down.distance(y)
  is_on_cut(style, down) or is_in_reach(style, layout.down.bleed, down)
}
