// Says what a card should look like, from the images that the caller pushed. Only claims use this.
// It knows nothing of how the code turns and mirrors a face, so that one slip can't change both.

import ./image { Image }
import ./layout { Layout, Pixel }
import ./sheet { Artwork, Side }

pub spec data Card { front: Image, back: Image }

pub spec fn Card.face(self, side: Side) -> Image {
  if side is :front { @front } else { @back }
}

pub spec fn Card.with_row(self, side: Side, row: [Pixel]) -> Card {
  match side {
    :front => Card { ..self, front: @front.with_row(row) }
    :back => Card { ..self, back: @back.with_row(row) }
  }
}

pub spec fn Card.times(self, copies: Int) -> List<Card> { range_list(0, copies).map(_ => self) }

pub spec fn Card.is_whole(self) -> Bool { @front.is_whole() and @back.is_whole() }

// Returns the front's pixel and the one right behind it, on a cut card that's held upright.
spec fn Card.upright_pixels(self, width: Int, height: Int, x: Int, y: Int) -> (Pixel?, Pixel?) {
  // The back reads correctly when the card is turned over like a page. A face that's pushed
  // sideways has its top at the card's left edge, as seen from the front.
  (
    if @front.width == width { @front.pixel(x, y) } else { @front.pixel(height - 1 - y, x) },
    if @back.width == width { @back.pixel(width - 1 - x, y) } else { @back.pixel(y, x) },
  )
}

// The same, as the card lies on a sheet. One that's laid sideways has its top to the right.
pub spec fn Card.pixels(self, layout: Layout, x: Int, y: Int) -> (Pixel?, Pixel?) {
  (width, height) = (layout.card_width(), layout.card_height())
  if layout.is_sideways {
    @upright_pixels(width, height, y, height - 1 - x)
  } else {
    @upright_pixels(width, height, x, y)
  }
}

// Whether what's stored is this card, pixel for pixel on both sides.
pub spec fn Card.is_stored_as(self, layout: Layout, artwork: Artwork) -> Bool {
  every y in 0..layout.down.card {
    every x in 0..layout.across.card {
      @pixels(layout, x, y) == (artwork.front.pixel(x, y), artwork.back.pixel(x, y))
    }
  }
}
