// Walks down the sheets a row at a time, and paints each row on both sides.

import ./axis { Length }
import ./face { Face }
import ./layout { Layout, Pixel }
import ./marks

pub type Side = front | back

pub data Artwork { front: Face, back: Face }

pub fn Artwork.face(self, side: Side) -> read Face {
  match side {
    :front => @front
    :back => @back
  }
}

// A row of a sheet's front, and the strip that it's part of.
pub data Cursor { sheet: Size = 0, strip: Length = 0, y: Length = 0 }

// A strip includes the gap or the border above it, and the last one the border below it too.
pub fn Cursor.ends_strip(self, layout: Layout) -> Bool {
  down = layout.down
  @y + 1 == if @strip + 1 == down.count { down.sheet } else { down.bleed_end(@strip) }
}

pub fn Cursor.next(self, layout: Layout) -> Cursor {
  if @y + 1 == layout.down.sheet { return Cursor { sheet: @sheet + 1 } }
  Cursor { ..self, strip: @strip + Int(@ends_strip(layout)), y: @y + 1 }
}

// Paints row `y` of the front, and the row of the back that lies against it. `cards` are those of
// the strip with that number.
pub fn paint_rows(
  layout: Layout,
  cards: [Frozen<Artwork>],
  strip: Length,
  y: Length,
  edit front: [Pixel],
  edit back: [Pixel],
) {
  require front.size == layout.across.sheet, back.size == layout.across.sheet

  // Both sides are painted in the front's coordinates, and then the whole back is flipped, so they
  // line up even if the grid is a pixel off center.
  paint_side(layout, cards, :front, strip, y, edit front)
  paint_side(layout, cards, :back, strip, y, edit back)
  if layout.flips_left_to_right { back.reverse() }
}

// Returns the row of the back that lies against a row of the front.
pub fn row_behind(layout: Layout, y: Length) -> Int {
  if layout.flips_left_to_right { y } else { layout.down.sheet - 1 - y }
}

fn paint_side(
  layout: Layout,
  cards: [Frozen<Artwork>],
  side: Side,
  strip: Length,
  y: Length,
  edit row: [Pixel],
) {
  require row.size == layout.across.sheet

  Layout { across, down, .. } = layout
  marks.paint_row(layout, y, edit row)
  if down.distance_from(strip, y) > down.bleed { return }

  artwork_y = down.nearest_pixel(strip, y)
  for column, card in cards {
    paint_with_bleed(
      card.face(side).row(artwork_y),
      across.card_start(column),
      across.bleed,
      edit row,
    )
  }
}

// Copies a row of artwork to `start`, and repeats its first and last pixels outward.
fn paint_with_bleed(artwork: [Pixel], start: Length, bleed: Length, edit row: [Pixel]) {
  end = start + artwork.size
  row[start - bleed..start].fill(artwork[0])
  row[start..end].copy_from(artwork)
  row[end..end + bleed].fill(artwork[artwork.size - 1])
}
