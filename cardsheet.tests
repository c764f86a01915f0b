// Two columns and two strips of cards that are one pixel wide and two high.
const tiny = Settings {
  sheet_width: 2,
  sheet_height: 4,
  card_width: 1,
  card_height: 2,
  paper: Pixel('.'),
}

const tiny_face = ImageSize { width: 1, height: 2 }

// Pushes a card whose front is a capital letter, and whose back is the small one.
fn Composer.push_letter(edit self, letter: u8, copies: Int) {
  @begin_card(copies, tiny_face, tiny_face)
  for _ in 0..2 {
    @push_row(:front, [Pixel(letter)])
    @push_row(:back, [Pixel(letter.lower_ascii())])
  }
}

fn letters(row: [Pixel]) -> Text { row.map(pixel => u8(pixel)).utf8_lossy() }

// Collects the waiting rows, each as its sheet's number, its front and its back.
fn Composer.lines(edit self) -> List<Text> {
  var front = [Pixel(0); 2], back = [Pixel(0); 2], lines = List<Text>()
  while @next_rows(edit front, edit back) is some(place) {
    lines.push("{place.sheet} {letters(front)} {letters(back)}")
  }

  lines
}

test "a strip comes out as soon as it's full, and a flush pads the sheet with blanks" {
  var composer = Composer(tiny)
  expect composer.grid() == Grid { columns: 2, strips: 2, is_sideways: false }
  composer.push_letter('A', 1)
  expect composer.lines() == []
  composer.push_letter('B', 4)
  expect composer.lines() == ["0 AB ba", "0 AB ba", "0 BB bb", "0 BB bb"]
  composer.flush()
  expect composer.lines() == ["1 B. .b", "1 B. .b", "1 .. ..", "1 .. .."]
}

test "a flush never adds an empty sheet" {
  var composer = Composer(tiny)
  copies = each(0, 4, 8)
  composer.push_letter('A', copies)
  composer.flush()
  expect composer.lines().size == copies
  composer.flush()
  expect composer.lines() == []
}

test "a card after a flush starts a new sheet" {
  var composer = Composer(tiny)
  composer.push_letter('A', 1)
  composer.flush()
  expect composer.begin_card(1, tiny_face, tiny_face) fails :rows_waiting
  expect composer.lines().size == 4
  composer.push_letter('B', 3)
  expect composer.lines() == ["1 BB bb", "1 BB bb"]
}

test "a canceled card leaves no trace" {
  var composer = Composer(tiny)
  composer.push_letter('A', 1)
  composer.cancel_card()
  composer.begin_card(5, tiny_face, tiny_face)
  composer.push_row(:front, [Pixel('X')])
  composer.cancel_card()
  composer.push_letter('B', 1)
  expect composer.lines() == ["0 AB ba", "0 AB ba"]
}

test "a job carries on after each kind of refusal" {
  var composer = Composer(tiny)
  square = ImageSize { width: 2, height: 2 }
  expect composer.push_row(:front, [0]) fails :unexpected_row
  expect composer.begin_card(-1, tiny_face, tiny_face) fails :negative_copies
  expect composer.begin_card(1, square, tiny_face) fails :wrong_face_size
  expect composer.begin_card(1, tiny_face, square) fails :wrong_face_size

  composer.begin_card(2, tiny_face, tiny_face)
  expect composer.begin_card(1, tiny_face, tiny_face) fails :card_unfinished
  expect composer.push_row(:back, []) fails :wrong_row_size
  expect composer.push_row(:back, [0, 0]) fails :wrong_row_size
  for letter in "ab".bytes { composer.push_row(:back, [Pixel(letter)]) }
  expect composer.push_row(:back, [0]) fails :unexpected_row
  expect composer.flush() fails :card_unfinished
  for letter in "AB".bytes { composer.push_row(:front, [Pixel(letter)]) }

  var right = [Pixel(0); 2], wrong = [Pixel(0); 3]
  expect composer.begin_card(1, tiny_face, tiny_face) fails :rows_waiting
  expect composer.next_rows(edit right, edit wrong) fails :wrong_row_size
  expect composer.next_rows(edit wrong, edit right) fails :wrong_row_size
  expect composer.lines() == ["0 AA aa", "0 BB bb"]
}

test "a square card is turned if the grid is sideways" {
  var composer = Composer(Settings { ..tiny, card_width: 2, rotation: :sideways })
  square = ImageSize { width: 2, height: 2 }
  composer.begin_card(1, square, square)
  for line in ["AB", "CD"] {
    composer.push_row(:front, line.bytes.map(letter => Pixel(letter)))
    composer.push_row(:back, line.bytes.map(letter => Pixel(letter.lower_ascii())))
  }

  expect composer.lines() == ["0 CA bd", "0 DB ac"]
}
