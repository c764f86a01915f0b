// Prints small jobs whose backs are shifted.

import ../bleed { OwnBleed }
import ../cardsheet { Composer }
import ../layout { Flip, Marks, Pixel, Settings }
import ./pictures { RowPair, collect_rows, job, order, printed, sides }

fn shifted(settings: Settings, across: Int, down: Int) -> Settings {
  Settings { ..settings, back_shift_x: across, back_shift_y: down }
}

fn one_card(settings: Settings) -> (Text, Text) {
  printed(settings, "AB/CD", OwnBleed {}, "ab/cd", OwnBleed {})
}

fn side_by_side(images: [Text]) -> List<Text> {
  columns = images.map(image => image.split('/').list())
  List.filled_by(columns[0].size, y => columns.map(lines => lines[y]).join(" "))
}

const small = job((6, 6), (2, 2), 1)
const small_front = "....../.AABB./.AABB./.CCDD./.CCDD./......"
const thin_marks = Marks { length: 2, thickness: 1, clearance: 1, color: Pixel('#') }

test "a back moves right or up, and its front stays" {
  expect one_card(shifted(small, 1, 0))
    == (small_front, "....../..aabb/..aabb/..ccdd/..ccdd/......")
  expect one_card(shifted(small, 0, -1))
    == (small_front, ".aabb./.aabb./.ccdd./.ccdd./....../......")
}

test "the shift doesn't turn with the flip" {
  expect one_card(shifted(Settings { ..small, flip: :short_edge }, -1, 1))
    == (small_front, "....../....../ddcc../ddcc../bbaa../bbaa..")
}

test "the shift doesn't turn with the cards" {
  settings = shifted(Settings { ..job((5, 6), (2, 1), 1), rotation: :sideways }, 1, -1)
  own = OwnBleed { left: 1, top: 1, right: 1, bottom: 1 }
  expect printed(settings, "ABCD/EFGH/IJKL", own, "abcd/efgh/ijkl", own)
    == ("...../.IEA./.JFB./.KGC./.LHD./.....", "..dhl/..cgk/..bfj/..aei/...../.....")
}

test "every sheet's back moves by the same amount" {
  settings = shifted(job((8, 8), (1, 1), 1), -1, 1)
  var composer = Composer(settings)
  var rows = List<RowPair>()
  for (letter, copies) in [("A", 1), ("B", 2), ("C", 1), ("D", 1)] {
    order(edit composer, copies, letter)
    if letter == "D" { composer.flush() }
    rows.append(collect_rows(edit composer, settings))
  }

  expect rows.map(row => row.place.sheet) == List.filled(8, 0) + List.filled(8, 1)
  (first, second) = (sides(rows[..8]), sides(rows[8..]))
  expect side_by_side([first.0, first.1, second.0, second.1]) == [
    "........ ........ ........ ........",
    ".AAABBB. ........ .DDD.... ........",
    ".AAABBB. bbbaaa.. .DDD.... ...ddd..",
    ".AAABBB. bbbaaa.. .DDD.... ...ddd..",
    ".BBBCCC. bbbaaa.. ........ ...ddd..",
    ".BBBCCC. cccbbb.. ........ ........",
    ".BBBCCC. cccbbb.. ........ ........",
    "........ cccbbb.. ........ ........",
  ]
}

test "marks move too, and lose what enters the margin" {
  settings = Settings { ..job((12, 12), (2, 2), 1), margin: 1, marks: thin_marks }
  (front, back) = one_card(shifted(settings, 1, -2))
  expect side_by_side([front, back]) == [
    "............ ............",
    "....#..#.... ............",
    "....#..#.... ..##.aabb.#.",
    "............ .....aabb...",
    ".##.AABB.##. .....ccdd...",
    "....AABB.... ..##.ccdd.#.",
    "....CCDD.... ............",
    ".##.CCDD.##. .....#..#...",
    "............ .....#..#...",
    "....#..#.... ............",
    "....#..#.... ............",
    "............ ............",
  ]
}

test "a mark that leaves the sheet doesn't come back at the other edge" {
  settings = Settings { ..job((10, 10), (2, 2), 1), marks: thin_marks }
  (front, back) = one_card(shifted(settings, -1, 3))
  expect side_by_side([front, back]) == [
    "...#..#... ..........",
    "...#..#... ..........",
    ".......... ..........",
    "##.AABB.## ..#..#....",
    "...AABB... ..#..#....",
    "...CCDD... ..........",
    "##.CCDD.## #.aabb.##.",
    ".......... ..aabb....",
    "...#..#... ..ccdd....",
    "...#..#... #.ccdd.##.",
  ]
}

test "a back's rows keep their direction, and go on from the other end of the sheet" {
  (flip, down, expected) = each(
    (Flip.long_edge, 0, [0, 1, 2, 3, 4, 5]),
    (Flip.long_edge, 1, [1, 2, 3, 4, 5, 0]),
    (Flip.long_edge, -1, [5, 0, 1, 2, 3, 4]),
    (Flip.short_edge, 0, [5, 4, 3, 2, 1, 0]),
    (Flip.short_edge, 1, [0, 5, 4, 3, 2, 1]),
    (Flip.short_edge, -1, [4, 3, 2, 1, 0, 5]),
  )
  var composer = Composer(shifted(Settings { ..small, flip }, 0, down))
  order(edit composer, 1, "AB/CD")
  expect collect_rows(edit composer, small).map(row => row.place.back_y) == expected
}
