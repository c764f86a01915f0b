// Walks down the sheets a row at a time, and paints each row on both sides.

import ./axis { Axis, Length }
import ./bleed { Span }
import ./face { Face }
import ./layout { Layout, Pixel }
import ./marks

pub type Side = front | back

pub data Artwork { front: Face, back: Face }

pub fn Artwork.face(self, side: Side) -> read Face {
  match side {
    :front => @front
    :back => @back
  }
}

// A row of a sheet's front, and the strip that it's part of.
pub data Cursor { sheet: Size = 0, strip: Length = 0, y: Length = 0 }

// Returns the row just below a strip's bleed.
fn bleed_end(layout: Layout, strip: Length) -> Int { layout.down.card_end(strip) + layout.bleed }

// A strip includes the gap or the border above it, and the last one the border below it too.
pub fn Cursor.ends_strip(self, layout: Layout) -> Bool {
  down = layout.down
  @y + 1 == if @strip + 1 == down.count { down.sheet } else { bleed_end(layout, @strip) }
}

// Whether the row is on the sheet, below the strip before its own, and above the strip after it. So
// no row of a card is painted while another strip's cards are held.
pub spec fn Cursor.is_valid(self, layout: Layout) -> Bool {
  down = layout.down
  @y < down.sheet
    and @strip < down.count
    and (@strip == 0 or bleed_end(layout, @strip - 1) <= @y)
    and (@strip == down.count - 1 or @y < bleed_end(layout, @strip))
}

pub spec fn Cursor.is_at_top_of_strip(self, layout: Layout) -> Bool {
  @y == if @strip == 0 { 0 } else { bleed_end(layout, @strip - 1) }
}

pub spec fn Cursor.rows_done(self, layout: Layout) -> Int { @sheet * layout.down.sheet + @y }
pub spec fn Cursor.strips_done(self, layout: Layout) -> Int { @sheet * layout.down.count + @strip }

pub fn Cursor.next(self, layout: Layout) -> Cursor {
  proved require @is_valid(layout)

  claim result.is_valid(layout)
  claim result.rows_done(layout) == @rows_done(layout) + 1
  claim result.strips_done(layout) == @strips_done(layout) + Int(@ends_strip(layout))

  if @y + 1 == layout.down.sheet {
    return Cursor { sheet: Size.of(@sheet + 1) else panic("no job lasts for 2^56 sheets") }
  }

  Cursor { ..self, strip: @strip + Int(@ends_strip(layout)), y: @y + 1 }
}

// Whether a face has the card's size, and holds nothing beyond the job's bleed.
pub spec fn fits(layout: Layout, face: Face) -> Bool {
  fits_along(layout.across, face.across, layout.bleed)
    and fits_along(layout.down, face.down, layout.bleed)
}

spec fn fits_along(line: Axis, span: Span, bleed: Int) -> Bool {
  span.size == span.before + line.card + span.after and span.before <= bleed and span.after <= bleed
}

pub spec fn all_fit(layout: Layout, cards: [Frozen<Artwork>]) -> Bool {
  cards.size <= layout.across.count
    and every card in cards { fits(layout, card.front) and fits(layout, card.back) }
}

// Whether a pixel is within a place's artwork or its bleed.
spec fn is_in_place(layout: Layout, column: Length, strip: Length, x: Length, y: Length) -> Bool {
  layout.across.distance_from(column, x) <= layout.bleed
    and layout.down.distance_from(strip, y) <= layout.bleed
}

// Whether a row, as seen from the front, has that side of each card in its place with its edges
// extended, and only paper and marks anywhere else.
spec fn shows(
  layout: Layout,
  cards: [Frozen<Artwork>],
  side: Side,
  strip: Length,
  y: Length,
  row: [Pixel],
) -> Bool {
  every x in 0..row.size {
    every column in 0..cards.size {
      if is_in_place(layout, column, strip, x, y) {
        cards[column].face(side)
            .nearest(x - layout.across.first_pixel(column), y - layout.down.first_pixel(strip))
          == row[x]
      }
    }
      and (row[x] == marks.pixel_at(layout, x, y)
        or any column in 0..cards.size { is_in_place(layout, column, strip, x, y) })
  }
}

// Whether the same cards are in the same places on both sides, once the sheet is flipped.
pub spec fn shows_both_sides(
  layout: Layout,
  cards: [Frozen<Artwork>],
  strip: Length,
  y: Length,
  front: [Pixel],
  back: [Pixel],
) -> Bool {
  shows(layout, cards, :front, strip, y, front)
    and shows(
      layout,
      cards,
      :back,
      strip,
      y,
      if layout.flips_left_to_right { back.reversed() } else { back },
    )
}

// Paints row `y` of the front, and the row of the back that lies against it. `cards` are those of
// the strip with that number.
pub fn paint_rows(
  layout: Layout,
  cards: [Frozen<Artwork>],
  strip: Length,
  y: Length,
  edit front: [Pixel],
  edit back: [Pixel],
) {
  require front.size == layout.across.sheet, back.size == layout.across.sheet
  proved require all_fit(layout, cards)

  claim shows_both_sides(layout, cards, strip, y, front, back)

  // Both sides are painted in the front's coordinates, and then the whole back is flipped, so they
  // line up even if the grid is a pixel off center.
  paint_side(layout, cards, :front, strip, y, edit front)
  paint_side(layout, cards, :back, strip, y, edit back)
  if layout.flips_left_to_right { back.reverse() }
}

// Returns the row of the back that lies against a row of the front.
pub fn row_behind(layout: Layout, y: Length) -> Int {
  if layout.flips_left_to_right { y } else { layout.down.sheet - 1 - y }
}

fn paint_side(
  layout: Layout,
  cards: [Frozen<Artwork>],
  side: Side,
  strip: Length,
  y: Length,
  edit row: [Pixel],
) {
  require row.size == layout.across.sheet
  proved require all_fit(layout, cards)

  claim shows(layout, cards, side, strip, y, row)

  Layout { across, down, .. } = layout
  marks.paint_row(layout, y, edit row)
  if down.distance_from(strip, y) > layout.bleed { return }

  card_y = y - down.card_start(strip)
  for column, card in cards {
    invariant shows(layout, cards[..column], side, strip, y, row)

    face = card.face(side)
    paint_with_bleed(
      face.row((face.down.before + card_y).clamp(0, face.down.size - 1)),
      across.card_start(column) - face.across.before,
      layout.bleed - face.across.before,
      layout.bleed - face.across.after,
      edit row,
    )
  }
}

// Copies a row of artwork to `start`, and repeats its first and last pixels outward, that many
// times.
fn paint_with_bleed(
  artwork: [Pixel],
  start: Length,
  left: Length,
  right: Length,
  edit row: [Pixel],
) {
  require artwork.size > 0, left <= start, start + artwork.size + right <= row.size

  claim every x in 0..row.size {
    row[x]
      == if start - left <= x < start + artwork.size + right {
        artwork[(x - start).clamp(0, artwork.size - 1)]
      } else {
        (old row)[x]
      }
  }

  end = start + artwork.size
  row[start - left..start].fill(artwork[0])
  row[start..end].copy_from(artwork)
  row[end..end + right].fill(artwork[artwork.size - 1])
}
