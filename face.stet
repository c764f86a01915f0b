// One side of a card, which is trimmed, turned and mirrored as its rows arrive.

import ./axis { Length }
import ./bleed { OwnBleed, Span }
import ./image { Image }
import ./layout { Pixel }

// Artwork as it lies on the sheet, seen from the sheet's front. So a back is held in mirror image,
// as it would show through the paper, and has the same coordinates as its front. It has only the
// own bleed that will be printed.
pub type Face { pub readonly across: Span, pub readonly down: Span, pixels: List<Pixel> }
  claim @pixels.size == @across.size * @down.size

// Returns none for a position that's off the face.
pub spec fn Face.pixel(self, x: Int, y: Int) -> Pixel? {
  if 0 <= x < @across.size and 0 <= y < @down.size {
    @pixels.get(y * @across.size + x)
  } else {
    none
  }
}

// Returns the face's nearest pixel to a position, which is counted from the cut card's top left.
pub spec fn Face.nearest(self, x: Int, y: Int) -> Pixel? {
  @pixel(
    (@across.before + x).clamp(0, @across.size - 1),
    (@down.before + y).clamp(0, @down.size - 1),
  )
}

pub fn Face.row(self, y: Length) -> [Pixel] {
  require y < @down.size

  claim result.size == @across.size
  claim every x in 0..@across.size { @pixel(x, y) == result[x] }

  @pixels.chunk(y, @across.size)
}

// A quarter turn, or none.
pub type Turn = straight | clockwise | counterclockwise

// How an image lies as it's pushed, and how it has to be turned to fit its place.
pub data Shape { across: Span, down: Span, turn: Turn }

// A face whose rows are still arriving. Each goes straight to its place, so there's no second copy.
pub type Builder {
  pub readonly face: Face,
  pub readonly shape: Shape,
  // The job's bleed. Any own bleed that goes further is dropped.
  pub readonly bleed: Length,
  // Whether each row is reversed, before it's turned.
  pub readonly is_mirrored: Bool,
  rows_added: Length = 0,
  // The rows as they arrived.
  rows: ProofOnly<List<List<Pixel>>> = proof_only([]),
}
  claim @rows.size == @rows_added and @rows_added <= @image().height
  claim (@face.across, @face.down) == face_spans(@shape, @bleed, @is_mirrored)
  // No memory is taken for own bleed that's dropped, or that the image lacks.
  claim @image().size_within(@bleed)
    == if @shape.turn is :straight {
      (@face.across.size, @face.down.size)
    } else {
      (@face.down.size, @face.across.size)
    }
  // Every pixel that has arrived is in its place, unless it's dropped.
  claim every y in 0..@face.down.size {
    every x in 0..@face.across.size {
      (from_x, from_y) = @source(x, y)
      if from_y < @rows_added { @image().pixel(from_x, from_y) == @face.pixel(x, y) }
    }
  }

// What has been pushed so far.
pub spec fn Builder.image(self) -> Image {
  Shape { across, down, .. } = @shape
  Image {
    width: across.size,
    height: down.size,
    own_bleed: OwnBleed {
      left: across.before,
      top: down.before,
      right: across.after,
      bottom: down.after,
    },
    rows: @rows,
  }
}

// Returns where in the image a pixel of the face comes from.
pub spec fn Builder.source(self, x: Int, y: Int) -> (Int, Int) {
  (card_x, card_y) = (x - @face.across.before, y - @face.down.before)
  (from_x, from_y) = match @shape.turn {
    :straight => (card_x, card_y)
    :clockwise => (card_y, @shape.down.card() - 1 - card_x)
    :counterclockwise => (@shape.across.card() - 1 - card_y, card_x)
  }

  (
    @shape.across.before + if @is_mirrored { @shape.across.card() - 1 - from_x } else { from_x },
    @shape.down.before + from_y,
  )
}

pub fn Builder.new(shape: Shape, bleed: Length, is_mirrored: Bool) -> Builder {
  (across, down) = face_spans(shape, bleed, is_mirrored)
  face = Face { across, down, pixels: List.filled(across.size * down.size, Pixel(0)) }
  Builder { face, shape, bleed, is_mirrored }
}

// Returns what's kept of an image, across and down the sheet.
fn face_spans(shape: Shape, bleed: Length, is_mirrored: Bool) -> (Span, Span) {
  across = (if is_mirrored { shape.across.reversed() } else { shape.across }).trimmed(bleed)
  down = shape.down.trimmed(bleed)
  match shape.turn {
    :straight => (across, down)
    :clockwise => (down.reversed(), across)
    :counterclockwise => (down, across.reversed())
  }
}

// Returns how many pixels each arriving row has.
pub fn Builder.row_size(self) -> Int { @shape.across.size }

pub fn Builder.is_complete(self) -> Bool { @rows_added >= @shape.down.size }

pub fn Builder.add_row(edit self, row: [Pixel]) {
  require row.size == @row_size(), not @is_complete()

  claim @image() == (old self).image().with_row(row)
  claim @shape == old @shape and @bleed == old @bleed and @is_mirrored == old @is_mirrored

  (top, bottom) = @shape.down.kept(@bleed)
  if top <= @rows_added < bottom {
    (left, right) = @shape.across.kept(@bleed)
    (y, kept) = (@rows_added - top, row[left..right])
    match @shape.turn {
      :straight => @face.set_row(y, kept, is_reversed: @is_mirrored)
      :clockwise => @face.set_column(@face.across.size - 1 - y, kept, is_reversed: @is_mirrored)
      :counterclockwise => @face.set_column(y, kept, is_reversed: not @is_mirrored)
    }
  }

  @rows_added += 1
  @rows = proof_only(@rows + [row])
}

fn Face.set_row(edit self, y: Length, pixels: [Pixel], is_reversed: Bool) {
  require y < @down.size, pixels.size == @across.size

  claim every x in 0..@across.size {
    @pixel(x, y) == pixels[if is_reversed { @across.size - 1 - x } else { x }]
  }

  claim every other in 0..@down.size {
    other == y or every x in 0..@across.size { @pixel(x, other) == (old self).pixel(x, other) }
  }

  edit row = @pixels.chunk(y, @across.size)
  row.copy_from(pixels)
  if is_reversed { row.reverse() }
}

fn Face.set_column(edit self, x: Length, pixels: [Pixel], is_reversed: Bool) {
  require x < @across.size, pixels.size == @down.size

  claim every y in 0..@down.size {
    @pixel(x, y) == pixels[if is_reversed { @down.size - 1 - y } else { y }]
  }

  claim every other in 0..@across.size {
    other == x or every y in 0..@down.size { @pixel(other, y) == (old self).pixel(other, y) }
  }

  for y in 0..@down.size {
    @pixels[y * @across.size + x] = pixels[if is_reversed { @down.size - 1 - y } else { y }]
  }
}
