// Prints small jobs whose backs are shifted.

import ../bleed { OwnBleed }
import ../cardsheet { Composer }
import ../layout { Flip, Marks, Pixel, Settings }
import ./pictures { collect, job, printed, push, size_of }

fn shifted(settings: Settings, across: Int, down: Int) -> Settings {
  Settings { ..settings, back_shift_x: across, back_shift_y: down }
}

fn one_card(settings: Settings) -> (Text, Text) {
  printed(settings, "AB/CD", OwnBleed {}, "ab/cd", OwnBleed {})
}

// Orders a card whose back is its front in small letters.
fn order(edit composer: Composer, copies: Int, front: Str) {
  composer.begin_card(copies, size_of(front), size_of(front))
  push(edit composer, :front, front)
  push(edit composer, :back, front.lower_ascii())
}

fn side_by_side(sides: (Text, Text)) -> List<Text> {
  (fronts, backs) = (sides.0.split('/').list(), sides.1.split('/').list())
  List.filled_by(fronts.size, y => "{fronts[y]} {backs[y]}")
}

const small = job((6, 6), (2, 2), 1)
const small_front = "....../.AABB./.AABB./.CCDD./.CCDD./......"
const thin_marks = Marks { length: 2, thickness: 1, clearance: 1, color: Pixel('#') }

test "a back moves right or up, and its front stays" {
  expect one_card(shifted(small, 1, 0))
    == (small_front, "....../..aabb/..aabb/..ccdd/..ccdd/......")
  expect one_card(shifted(small, 0, -1))
    == (small_front, ".aabb./.aabb./.ccdd./.ccdd./....../......")
}

test "the shift doesn't turn with the flip" {
  expect one_card(shifted(Settings { ..small, flip: :short_edge }, -1, 1))
    == (small_front, "....../....../ddcc../ddcc../bbaa../bbaa..")
}

test "the shift doesn't turn with the cards" {
  settings = shifted(Settings { ..job((5, 6), (2, 1), 1), rotation: :sideways }, 1, -1)
  own = OwnBleed { left: 1, top: 1, right: 1, bottom: 1 }
  expect printed(settings, "ABCD/EFGH/IJKL", own, "abcd/efgh/ijkl", own)
    == ("...../.IEA./.JFB./.KGC./.LHD./.....", "..dhl/..cgk/..bfj/..aei/...../.....")
}

test "every sheet's back moves by the same amount" {
  settings = shifted(job((8, 8), (1, 1), 1), -1, 1)
  var composer = Composer(settings)
  var fronts: List<Text> = List.filled(16, ""), backs = copy fronts
  var front = [Pixel(0); 8], back = [Pixel(0); 8]
  for (letter, copies) in [("A", 1), ("B", 2), ("C", 1), ("D", 1)] {
    order(edit composer, copies, letter)
    if letter == "D" { composer.flush() }
    while composer.next_rows(edit front, edit back) is some(place) {
      fronts[8 * place.sheet + place.front_y] = front.map(pixel => u8(pixel)).utf8_lossy()
      backs[8 * place.sheet + place.back_y] = back.map(pixel => u8(pixel)).utf8_lossy()
    }
  }

  expect List.filled_by(8, y => "{fronts[y]} {backs[y]} {fronts[8 + y]} {backs[8 + y]}") == [
    "........ ........ ........ ........",
    ".AAABBB. ........ .DDD.... ........",
    ".AAABBB. bbbaaa.. .DDD.... ...ddd..",
    ".AAABBB. bbbaaa.. .DDD.... ...ddd..",
    ".BBBCCC. bbbaaa.. ........ ...ddd..",
    ".BBBCCC. cccbbb.. ........ ........",
    ".BBBCCC. cccbbb.. ........ ........",
    "........ cccbbb.. ........ ........",
  ]
}

test "marks move too, and lose what enters the margin" {
  settings = Settings { ..job((12, 12), (2, 2), 1), margin: 1, marks: thin_marks }
  expect side_by_side(one_card(shifted(settings, 1, -2))) == [
    "............ ............",
    "....#..#.... ............",
    "....#..#.... ..##.aabb.#.",
    "............ .....aabb...",
    ".##.AABB.##. .....ccdd...",
    "....AABB.... ..##.ccdd.#.",
    "....CCDD.... ............",
    ".##.CCDD.##. .....#..#...",
    "............ .....#..#...",
    "....#..#.... ............",
    "....#..#.... ............",
    "............ ............",
  ]
}

test "a mark that leaves the sheet doesn't come back at the other edge" {
  settings = Settings { ..job((10, 10), (2, 2), 1), marks: thin_marks }
  expect side_by_side(one_card(shifted(settings, -1, 3))) == [
    "...#..#... ..........",
    "...#..#... ..........",
    ".......... ..........",
    "##.AABB.## ..#..#....",
    "...AABB... ..#..#....",
    "...CCDD... ..........",
    "##.CCDD.## #.aabb.##.",
    ".......... ..aabb....",
    "...#..#... ..ccdd....",
    "...#..#... #.ccdd.##.",
  ]
}

test "a back's rows keep their direction, and go on from the other end of the sheet" {
  (flip, down, expected) = each(
    (Flip.long_edge, 0, [0, 1, 2, 3, 4, 5]),
    (Flip.long_edge, 1, [1, 2, 3, 4, 5, 0]),
    (Flip.long_edge, -1, [5, 0, 1, 2, 3, 4]),
    (Flip.short_edge, 0, [5, 4, 3, 2, 1, 0]),
    (Flip.short_edge, 1, [0, 5, 4, 3, 2, 1]),
    (Flip.short_edge, -1, [4, 3, 2, 1, 0, 5]),
  )
  var composer = Composer(shifted(Settings { ..small, flip }, 0, down))
  order(edit composer, 1, "AB/CD")
  var front = [Pixel(0); 6], back = [Pixel(0); 6], places = List<Int>()
  while composer.next_rows(edit front, edit back) is some(place) { places.push(place.back_y) }
  expect places == expected
}
