import ./tests/pictures { collect_rows, order, push }

// Two columns and two strips of cards that are one pixel wide and two high.
const tiny = Settings {
  sheet_width: 2,
  sheet_height: 4,
  card_width: 1,
  card_height: 2,
  paper: Pixel('.'),
}

const tiny_face = ImageSize { width: 1, height: 2 }

// Collects the waiting rows, each as its sheet's number, its front and its back.
fn Composer.lines(edit self) -> List<Text> {
  collect_rows(edit self, tiny).map(row => "{row.place.sheet} {row.front} {row.back}")
}

test "a strip comes out as soon as it's full, and a flush pads the sheet with blanks" {
  var composer = Composer(tiny)
  expect composer.grid() == Grid { columns: 2, strips: 2, is_sideways: false }
  order(edit composer, 1, "A/A")
  expect composer.lines() == []
  order(edit composer, 4, "B/B")
  expect composer.lines() == ["0 AB ba", "0 AB ba", "0 BB bb", "0 BB bb"]
  composer.flush()
  expect composer.lines() == ["1 B. .b", "1 B. .b", "1 .. ..", "1 .. .."]
}

test "a flush never adds an empty sheet" {
  var composer = Composer(tiny)
  copies = each(0, 4, 8)
  order(edit composer, copies, "A/A")
  composer.flush()
  expect composer.lines().size == copies
  composer.flush()
  expect composer.lines() == []
}

test "a card after a flush starts a new sheet" {
  var composer = Composer(tiny)
  order(edit composer, 1, "A/A")
  composer.flush()
  expect composer.begin_card(1, tiny_face, tiny_face) fails :rows_waiting
  expect composer.lines().size == 4
  order(edit composer, 3, "B/B")
  expect composer.lines() == ["1 BB bb", "1 BB bb"]
}

test "a canceled card leaves no trace" {
  var composer = Composer(tiny)
  order(edit composer, 1, "A/A")
  composer.cancel_card()
  composer.begin_card(5, tiny_face, tiny_face)
  composer.push_row(:front, [Pixel('X')])
  composer.cancel_card()
  order(edit composer, 1, "B/B")
  expect composer.lines() == ["0 AB ba", "0 AB ba"]
}

test "a job carries on after each kind of refusal" {
  var composer = Composer(tiny)
  square = ImageSize { width: 2, height: 2 }
  expect composer.push_row(:front, [0]) fails :unexpected_row
  expect composer.begin_card(-1, tiny_face, tiny_face) fails :negative_copies
  expect composer.begin_card(1, square, tiny_face) fails :wrong_face_size
  expect composer.begin_card(1, tiny_face, square) fails :wrong_face_size

  composer.begin_card(2, tiny_face, tiny_face)
  expect composer.begin_card(1, tiny_face, tiny_face) fails :card_unfinished
  expect composer.push_row(:back, []) fails :wrong_row_size
  expect composer.push_row(:back, [0, 0]) fails :wrong_row_size
  push(edit composer, :back, "a/b")
  expect composer.push_row(:back, [0]) fails :unexpected_row
  expect composer.flush() fails :card_unfinished
  push(edit composer, :front, "A/B")

  var right = [Pixel(0); 2], wrong = [Pixel(0); 3]
  expect composer.begin_card(1, tiny_face, tiny_face) fails :rows_waiting
  expect composer.next_rows(edit right, edit wrong) fails :wrong_row_size
  expect composer.next_rows(edit wrong, edit right) fails :wrong_row_size
  expect composer.lines() == ["0 AA aa", "0 BB bb"]
}

test "a square card is turned if the grid is sideways" {
  var composer = Composer(Settings { ..tiny, card_width: 2, rotation: :sideways })
  order(edit composer, 1, "AB/CD")
  expect composer.lines() == ["0 CA bd", "0 DB ac"]
}
