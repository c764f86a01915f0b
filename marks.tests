import ./layout { Marks, Settings }
import ./tests/pictures { letters }

const two_cards = Settings {
  sheet_width: 21,
  sheet_height: 11,
  card_width: 4,
  card_height: 3,
  bleed: 1,
  gap: 3,
  marks: Marks { length: 2, thickness: 1, clearance: 1, color: Pixel('#') },
  paper: Pixel('.'),
}

fn picture(settings: Settings) -> List<Text> {
  layout = Layout(settings)
  var row = List.filled(settings.sheet_width, Pixel(0))
  List.filled_by(settings.sheet_height, y => {
    paint_row(layout, y, edit row)
    letters(row)
  })
}

test "marks point at each cut from the border, and from a gap that has room" {
  expect picture(two_cards) == [
    "...#....#...#....#...",
    "...#....#...#....#...",
    ".....................",
    "##........#........##",
    ".....................",
    ".....................",
    ".....................",
    "##........#........##",
    ".....................",
    "...#....#...#....#...",
    "...#....#...#....#...",
  ]
}

test "a thick mark straddles its cut, and a narrow gap has none" {
  thick = Settings { ..two_cards, gap: 2, marks: Marks { ..two_cards.marks, thickness: 2 } }
  expect picture(thick)[..6] == [
    "...##..##..##..##....",
    "...##..##..##..##....",
    ".....................",
    "##................##.",
    "##................##.",
    ".....................",
  ]
}

test "a length of 0 leaves the marks out" {
  unmarked = Settings { ..two_cards, marks: Marks { ..two_cards.marks, length: 0 } }
  expect picture(unmarked).all(line => line == ".".repeat(21))
}

test "a cut that two cards share has both of their marks" {
  expect picture(Settings { ..two_cards, sheet_width: 14, bleed: 0, gap: 0 })[1] == "..#...##...#.."
}
