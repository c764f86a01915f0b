// One side of a card, which is turned and mirrored as its rows arrive.

import ./axis { Extent, Length }
import ./image { Image }
import ./layout { Pixel }

// Artwork as it lies on the sheet, seen from the sheet's front. So a back is held in mirror image,
// as it would show through the paper, and has the same coordinates as its front.
pub type Face { pub readonly width: Extent, pub readonly height: Extent, pixels: List<Pixel> }
  claim @pixels.size == @width * @height

// Returns none for a position that's off the face.
pub spec fn Face.pixel(self, x: Int, y: Int) -> Pixel? {
  if 0 <= x < @width and 0 <= y < @height { @pixels.get(y * @width + x) } else { none }
}

pub fn Face.row(self, y: Length) -> [Pixel] {
  require y < @height

  claim result.size == @width
  claim every x in 0..@width { @pixel(x, y) == result[x] }

  @pixels.chunk(y, @width)
}

// A quarter turn, or none.
pub type Turn = straight | clockwise | counterclockwise

// A face whose rows are still arriving. Each goes straight to its place, so there's no second copy.
pub type Builder {
  pub readonly face: Face,
  pub readonly turn: Turn,
  // Whether each row is reversed, before it's turned.
  pub readonly is_mirrored: Bool,
  rows_added: Length = 0,
  // The rows as they arrived.
  rows: ProofOnly<List<List<Pixel>>> = proof_only([]),
}
  claim @rows.size == @rows_added and @rows_added <= @image().height
  // Every pixel that has arrived is in its place.
  claim every y in 0..@face.height {
    every x in 0..@face.width {
      (from_x, from_y) = @source(x, y)
      if from_y < @rows_added { @image().pixel(from_x, from_y) == @face.pixel(x, y) }
    }
  }

// What has been pushed so far.
pub spec fn Builder.image(self) -> Image {
  if @turn is :straight {
    Image { width: @face.width, height: @face.height, rows: @rows }
  } else {
    Image { width: @face.height, height: @face.width, rows: @rows }
  }
}

// Returns where in the image a pixel of the face comes from.
pub spec fn Builder.source(self, x: Int, y: Int) -> (Int, Int) {
  (from_x, from_y) = match @turn {
    :straight => (x, y)
    :clockwise => (y, @face.width - 1 - x)
    :counterclockwise => (@face.height - 1 - y, x)
  }

  (if @is_mirrored { @image().width - 1 - from_x } else { from_x }, from_y)
}

// The width and the height are those of the face once it's turned.
pub fn Builder.new(width: Extent, height: Extent, turn: Turn, is_mirrored: Bool) -> Builder {
  face = Face { width, height, pixels: List.filled(width * height, Pixel(0)) }
  Builder { face, turn, is_mirrored }
}

// Returns how many pixels each arriving row has.
pub fn Builder.row_size(self) -> Extent {
  if @turn is :straight { @face.width } else { @face.height }
}

pub fn Builder.is_complete(self) -> Bool {
  @rows_added >= if @turn is :straight { @face.height } else { @face.width }
}

pub fn Builder.add_row(edit self, row: [Pixel]) {
  require row.size == @row_size(), not @is_complete()

  claim @image() == (old self).image().with_row(row)
  claim @turn == old @turn and @is_mirrored == old @is_mirrored

  y = @rows_added
  match @turn {
    :straight => @face.set_row(y, row, is_reversed: @is_mirrored)
    :clockwise => @face.set_column(@face.width - 1 - y, row, is_reversed: @is_mirrored)
    :counterclockwise => @face.set_column(y, row, is_reversed: not @is_mirrored)
  }

  @rows_added += 1
  @rows = proof_only(@rows + [row])
}

fn Face.set_row(edit self, y: Length, pixels: [Pixel], is_reversed: Bool) {
  require y < @height, pixels.size == @width

  claim every x in 0..@width {
    @pixel(x, y) == pixels[if is_reversed { @width - 1 - x } else { x }]
  }

  claim every other in 0..@height {
    other == y or every x in 0..@width { @pixel(x, other) == (old self).pixel(x, other) }
  }

  edit row = @pixels.chunk(y, @width)
  row.copy_from(pixels)
  if is_reversed { row.reverse() }
}

fn Face.set_column(edit self, x: Length, pixels: [Pixel], is_reversed: Bool) {
  require x < @width, pixels.size == @height

  claim every y in 0..@height {
    @pixel(x, y) == pixels[if is_reversed { @height - 1 - y } else { y }]
  }

  claim every other in 0..@width {
    other == x or every y in 0..@height { @pixel(other, y) == (old self).pixel(other, y) }
  }

  for y in 0..@height {
    @pixels[y * @width + x] = pixels[if is_reversed { @height - 1 - y } else { y }]
  }
}
