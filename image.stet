// Artwork as the caller pushed it. Only claims use this, so none of it is ever stored.

import ./bleed { OwnBleed }
import ./layout { Pixel }

// `rows` are those that have been pushed so far, from the top down.
pub spec data Image { width: Int, height: Int, own_bleed: OwnBleed, rows: List<List<Pixel>> }

pub spec fn Image.is_whole(self) -> Bool { @rows.size == @height }

pub spec fn Image.with_row(self, row: [Pixel]) -> Image { Image { ..self, rows: @rows + [row] } }

// Returns none if there's no such pixel, or it hasn't been pushed yet.
pub spec fn Image.pixel(self, x: Int, y: Int) -> Pixel? { (try @rows.get(y)).get(x) }

pub spec fn Image.cut_width(self) -> Int { @width - @own_bleed.left - @own_bleed.right }
pub spec fn Image.cut_height(self) -> Int { @height - @own_bleed.top - @own_bleed.bottom }

// Returns the image's nearest pixel to a position, which is counted from the cut card's top left.
pub spec fn Image.nearest(self, x: Int, y: Int) -> Pixel? {
  @pixel(max(min(@own_bleed.left + x, @width - 1), 0), max(min(@own_bleed.top + y, @height - 1), 0))
}

// Whether this is what's left of `whole` once its own bleed has been cut off by hand.
pub spec fn Image.is_cropped_from(self, whole: Image) -> Bool {
  OwnBleed { left, top, right, bottom } = whole.own_bleed
  @own_bleed == OwnBleed {}
    and left >= 0
    and top >= 0
    and right >= 0
    and bottom >= 0
    and left + @width + right == whole.width
    and top + @height + bottom == whole.height
    and every y in 0..@height {
      every x in 0..@width { @pixel(x, y) == whole.pixel(left + x, top + y) }
    }
}

// The width and height of the part that's on the cut card, or no more than `bleed` outside it.
pub spec fn Image.size_within(self, bleed: Int) -> (Int, Int) {
  OwnBleed { left, top, right, bottom } = @own_bleed
  (
    min(left, bleed) + @cut_width() + min(right, bleed),
    min(top, bleed) + @cut_height() + min(bottom, bleed),
  )
}
