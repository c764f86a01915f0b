fn shape(width: Int, height: Int, turn: Turn, own: OwnBleed = OwnBleed {}) -> Shape {
  Shape {
    across: Span.of(width, own.left, own.right) else panic("it's wider than its own bleed"),
    down: Span.of(height, own.top, own.bottom) else panic("it's taller than its own bleed"),
    turn,
  }
}

// Returns the rows of the face that's made from the rows 1 2 3 and 4 5 6.
fn built(turn: Turn, is_mirrored: Bool) -> List<List<Pixel>> {
  var builder = Builder(shape(3, 2, turn), 0, is_mirrored)
  builder.add_row([1, 2, 3])
  builder.add_row([4, 5, 6])
  List.filled_by(builder.face.down.size, y => copy builder.face.row(y))
}

test "a face is turned as its rows arrive" {
  expect built(:straight, is_mirrored: false) == [[1, 2, 3], [4, 5, 6]]
  expect built(:clockwise, is_mirrored: false) == [[4, 1], [5, 2], [6, 3]]
  expect built(:counterclockwise, is_mirrored: false) == [[3, 6], [2, 5], [1, 4]]
}

test "a face is mirrored before it's turned" {
  expect built(:straight, is_mirrored: true) == [[3, 2, 1], [6, 5, 4]]
  expect built(:clockwise, is_mirrored: true) == [[6, 3], [5, 2], [4, 1]]
  expect built(:counterclockwise, is_mirrored: true) == [[1, 4], [2, 5], [3, 6]]
}

test "a face is complete with its last row" {
  turn = each(Turn.all)
  (row_size, row_count) = if turn is :straight { (3, 5) } else { (5, 3) }
  var builder = Builder(shape(row_size, row_count, turn), 0, is_mirrored: false)
  for _ in 0..row_count {
    expect not builder.is_complete()
    builder.add_row(List.filled(row_size, Pixel(7)))
  }

  expect builder.is_complete()
}

test "a face has no room for own bleed that it drops or lacks" {
  own = OwnBleed { left: 0, top: 1, right: 900, bottom: 5 }
  builder = Builder(shape(903, 11, each(Turn.all), own), 4, is_mirrored: each(false, true))
  expect builder.face.pixels.size == (0 + 3 + 4) * (1 + 5 + 4)
}
