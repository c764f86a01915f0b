// Artwork as the caller pushed it. Only claims use this, so none of it is ever stored.

import ./bleed { OwnBleed }
import ./layout { Pixel }

// `rows` are those that have been pushed so far, from the top down.
pub spec data Image { width: Int, height: Int, own_bleed: OwnBleed, rows: List<List<Pixel>> }

pub spec fn Image.is_whole(self) -> Bool { @rows.size == @height }

pub spec fn Image.with_row(self, row: [Pixel]) -> Image { Image { ..self, rows: @rows + [row] } }

// Returns none if there's no such pixel, or it hasn't been pushed yet.
pub spec fn Image.pixel(self, x: Int, y: Int) -> Pixel? { (try @rows.get(y)).get(x) }

pub spec fn Image.cut_width(self) -> Int { @width - @own_bleed.left - @own_bleed.right }
pub spec fn Image.cut_height(self) -> Int { @height - @own_bleed.top - @own_bleed.bottom }

// Returns the image's nearest pixel to a position, which is counted from the cut card's top left.
pub spec fn Image.nearest(self, x: Int, y: Int) -> Pixel? {
  @pixel(max(min(@own_bleed.left + x, @width - 1), 0), max(min(@own_bleed.top + y, @height - 1), 0))
}
