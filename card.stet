// Says what a card should look like, from the images that the caller pushed. Only claims use this.
// It knows nothing of how the code turns and mirrors a face, so that one slip can't change both.

import ./axis { Length }
import ./image { Image }
import ./layout { Layout, Pixel }
import ./marks
import ./sheet { Artwork, Side }
import ./shift

pub spec data Card { front: Image, back: Image }

pub spec fn Card.face(self, side: Side) -> Image {
  if side is :front { @front } else { @back }
}

pub spec fn Card.with_row(self, side: Side, row: [Pixel]) -> Card {
  match side {
    :front => Card { ..self, front: @front.with_row(row) }
    :back => Card { ..self, back: @back.with_row(row) }
  }
}

pub spec fn Card.times(self, copies: Int) -> List<Card> { range_list(0, copies).map(_ => self) }

pub spec fn Card.is_whole(self) -> Bool { @front.is_whole() and @back.is_whole() }

// Returns the front's pixel and the one right behind it, on a card that's held upright. Positions
// are counted from the cut's top left corner, so those in the bleed can be negative.
spec fn Card.upright_pixels(self, width: Int, height: Int, x: Int, y: Int) -> (Pixel?, Pixel?) {
  // The back reads correctly when the card is turned over like a page. A face that's pushed
  // sideways has its top at the card's left edge, as seen from the front.
  (
    if @front.cut_width() == width {
      @front.nearest(x, y)
    } else {
      @front.nearest(height - 1 - y, x)
    },
    if @back.cut_width() == width { @back.nearest(width - 1 - x, y) } else { @back.nearest(y, x) },
  )
}

// The same, as the card lies on a sheet. One that's laid sideways has its top to the right.
pub spec fn Card.pixels(self, layout: Layout, x: Int, y: Int) -> (Pixel?, Pixel?) {
  (width, height) = (layout.card_width(), layout.card_height())
  if layout.is_sideways {
    @upright_pixels(width, height, y, height - 1 - x)
  } else {
    @upright_pixels(width, height, x, y)
  }
}

// Own bleed never shifts a card, turns it or gets onto it. What's inside the cuts is just what its
// owner would get by cropping the artwork first.
pub proof fn is_cut_as_if_cropped(layout: Layout, card: Card, cropped: Card, x: Int, y: Int) {
  require cropped.front.is_cropped_from(card.front), cropped.back.is_cropped_from(card.back)
  require has_card_size(layout, cropped.front), has_card_size(layout, cropped.back)
  require 0 <= x < layout.across.card, 0 <= y < layout.down.card

  claim card.pixels(layout, x, y) == cropped.pixels(layout, x, y)
}

spec fn has_card_size(layout: Layout, image: Image) -> Bool {
  (image.width == layout.card_width() and image.height == layout.card_height())
    or (image.width == layout.card_height() and image.height == layout.card_width())
}

// Whether what's stored is this card, pixel for pixel on both sides, as far as the job's bleed
// goes.
pub spec fn Card.is_stored_as(self, layout: Layout, artwork: Artwork) -> Bool {
  Layout { across, down, .. } = layout
  every y in -layout.bleed..down.card + layout.bleed {
    every x in -layout.bleed..across.card + layout.bleed {
      @pixels(layout, x, y) == (artwork.front.nearest(x, y), artwork.back.nearest(x, y))
    }
  }
}

// Returns what lies at a position within a place or its bleed. `cards` fill the strip from the
// left, and a place that has none is blank.
spec fn in_place(layout: Layout, cards: [Card], column: Int, x: Int, y: Int) -> (Pixel?, Pixel?) {
  if column >= cards.size { return (layout.paper, layout.paper) }
  cards[column].pixels(layout, x, y)
}

// Whether two rows are row `y` of a sheet's front, and the back's that goes with it, when `cards`
// are next in line for that strip. This settles every pixel of both. Only a mark can be cut off.
pub spec fn are_printed(
  layout: Layout,
  cards: [Card],
  strip: Int,
  y: Length,
  front: [Pixel],
  back: [Pixel],
) -> Bool {
  Layout { across, down, .. } = layout
  is_in_strip = down.is_within(strip, y, layout.bleed)
  every x in 0..across.sheet {
    both = (front.get(x), back.get(layout.x_behind(x)))
    if is_in_strip and any column in 0..across.count { across.is_within(column, x, layout.bleed) } {
      every column in 0..across.count {
        if across.is_within(column, x, layout.bleed) {
          both == in_place(
            layout,
            cards,
            column,
            x - across.first_pixel(column),
            y - down.first_pixel(strip),
          )
        }
      }
    } else {
      both.0 == marks.pixel_at(layout, x, y)
        and if layout.is_printable(layout.x_behind(x), layout.y_behind(y)) { both.1 == both.0 }
    }
  } and is_bare_at_the_edges(layout, layout.y_behind(y), back)
}

// Whether a back's row is paper in the margin, and wherever the shift has brought nothing.
spec fn is_bare_at_the_edges(layout: Layout, y: Int, back: [Pixel]) -> Bool {
  every x in 0..layout.across.sheet {
    (layout.is_printable(x, y) and 0 <= x - layout.back_shift_x < layout.across.sheet)
      or back.get(x) == layout.paper
  }
}

// Rows that show the stored artwork show the cards as they were pushed.
pub proof fn stored_cards_are_printed(
  layout: Layout,
  cards: [Card],
  stored: [Frozen<Artwork>],
  strip: Length,
  y: Length,
  front: [Pixel],
  unshifted: [Pixel],
  back: [Pixel],
) {
  require strip < layout.down.count, sheet.all_fit(layout, stored)
  require front.size == layout.across.sheet, back.size == layout.across.sheet
  require stored.size == min(cards.size, layout.across.count)
  require every column in 0..stored.size { cards[column].is_stored_as(layout, stored[column]) }
  require sheet.shows_both_sides(layout, stored, strip, y, front, unshifted)
  require layout.keeps_backs_whole(), shift.is_moved(layout, unshifted, layout.y_behind(y), back)

  claim are_printed(layout, cards, strip, y, front, back)

  Layout { across, down, .. } = layout
  prove every x in 0..across.sheet {
    every column in stored.size..across.count {
      if down.is_within(strip, y, layout.bleed) and across.is_within(column, x, layout.bleed) {
        front[x] == layout.paper and back.get(layout.x_behind(x)) == layout.paper
      }
    }
  } by {
    marks.never_touch_a_card(layout, column, strip, x, y)
  }

  prove every x in 0..across.sheet {
    every column in 0..stored.size {
      if down.is_within(strip, y, layout.bleed) and across.is_within(column, x, layout.bleed) {
        (front.get(x), back.get(layout.x_behind(x))) == cards[column].pixels(
          layout,
          x - across.first_pixel(column),
          y - down.first_pixel(strip),
        )
      }
    }
  }
}
