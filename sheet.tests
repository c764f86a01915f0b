import ./face { Builder, Shape }
import ./layout { Flip, Settings }
import ./tests/pictures { letters, pixels }

fn face_of(top: Str, bottom: Str, is_mirrored: Bool) -> Face {
  two = Span.of(2, 0, 0) else panic("it has no own bleed")
  var builder = Builder(Shape { across: two, down: two, turn: :straight }, 0, is_mirrored)
  for line in [top, bottom] { builder.add_row(pixels(line)) }
  builder.face
}

// Returns the front and the back, side by side, of a wide sheet that has one card of a possible
// two.
fn picture(flip: Flip) -> List<Text> {
  layout = Layout(Settings {
    sheet_width: 9,
    sheet_height: 5,
    card_width: 2,
    card_height: 2,
    bleed: 1,
    paper: Pixel('.'),
    flip,
  })

  card = Frozen.of(Artwork { front: face_of("AB", "CD", false), back: face_of("ab", "cd", true) })
  var front = [Pixel(0); 9], back = [Pixel(0); 9]
  var fronts = List<Text>(), backs: List<Text> = List.filled(5, "")
  for y in 0..5 {
    paint_rows(layout, [card], 0, y, edit front, edit back)
    fronts.push(letters(front))
    backs[row_behind(layout, y)] = letters(back)
  }

  List.filled_by(5, y => "{fronts[y]} {backs[y]}")
}

test "a sheet that's flipped left to right has the back upright, at the other side" {
  expect picture(:short_edge) == [
    "AABB..... .....aabb",
    "AABB..... .....aabb",
    "CCDD..... .....ccdd",
    "CCDD..... .....ccdd",
    "......... .........",
  ]
}

test "a sheet that's flipped top to bottom has the back upside down, at the other end" {
  expect picture(:long_edge) == [
    "AABB..... .........",
    "AABB..... ddcc.....",
    "CCDD..... ddcc.....",
    "CCDD..... bbaa.....",
    "......... bbaa.....",
  ]
}
