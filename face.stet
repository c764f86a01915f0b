// One side of a card, which is turned and mirrored as its rows arrive.

import ./axis { Extent, Length }
import ./layout { Pixel }

// Artwork as it lies on the sheet, seen from the sheet's front. So a back is held in mirror image,
// as it would show through the paper, and has the same coordinates as its front.
pub type Face { pub readonly width: Extent, pub readonly height: Extent, pixels: List<Pixel> }
  claim @pixels.size == @width * @height

pub fn Face.row(self, y: Length) -> [Pixel] {
  require y < @height

  claim result.size == @width

  @pixels.chunk(y, @width)
}

// A quarter turn, or none.
pub type Turn = straight | clockwise | counterclockwise

// A face whose rows are still arriving. Each goes straight to its place, so there's no second copy.
pub type Builder {
  pub readonly face: Face,
  turn: Turn,
  // Whether each row is reversed, before it's turned.
  is_mirrored: Bool,
  rows_added: Length = 0,
}

// The width and the height are those of the face once it's turned.
pub fn Builder.new(width: Extent, height: Extent, turn: Turn, is_mirrored: Bool) -> Builder {
  face = Face { width, height, pixels: List.filled(width * height, Pixel(0)) }
  Builder { face, turn, is_mirrored }
}

// Returns how many pixels each arriving row has.
pub fn Builder.row_size(self) -> Extent {
  if @turn is :straight { @face.width } else { @face.height }
}

pub fn Builder.is_complete(self) -> Bool {
  @rows_added >= if @turn is :straight { @face.height } else { @face.width }
}

pub fn Builder.add_row(edit self, row: [Pixel]) {
  require row.size == @row_size(), not @is_complete()

  y = @rows_added
  match @turn {
    :straight => @face.set_row(y, row, is_reversed: @is_mirrored)
    :clockwise => @face.set_column(@face.width - 1 - y, row, is_reversed: @is_mirrored)
    :counterclockwise => @face.set_column(y, row, is_reversed: not @is_mirrored)
  }

  @rows_added += 1
}

fn Face.set_row(edit self, y: Length, pixels: [Pixel], is_reversed: Bool) {
  require y < @height, pixels.size == @width

  edit row = @pixels.chunk(y, @width)
  row.copy_from(pixels)
  if is_reversed { row.reverse() }
}

fn Face.set_column(edit self, x: Length, pixels: [Pixel], is_reversed: Bool) {
  require x < @width, pixels.size == @height

  for y in 0..@height {
    @pixels[y * @width + x] = pixels[if is_reversed { @height - 1 - y } else { y }]
  }
}
