// Prints single cards whose faces have their own bleed.

import ../bleed { OwnBleed }
import ../cardsheet { Composer, ImageSize }
import ../layout { Flip, Marks, Pixel, Rotation, Settings }
import ./pictures { collect, job, printed, push, size_of }

fn own(left: Int, top: Int, right: Int, bottom: Int) -> OwnBleed {
  OwnBleed { left, top, right, bottom }
}

const sixteen = "ABCD/EFGH/IJKL/MNOP"

test "own bleed fills the job's bleed, and is dropped if the job has none" {
  expect printed(job((4, 4), (2, 2), 1), sixteen, own(1, 1, 1, 1), "ab/cd", OwnBleed {})
    == (sixteen, "aabb/aabb/ccdd/ccdd")
  expect printed(job((2, 2), (2, 2), 0), sixteen, own(1, 1, 1, 1), "ab/cd", OwnBleed {})
    == ("FG/JK", "ab/cd")
}

test "too much own bleed is dropped, and too little is extended" {
  (flip, back) = each(
    (Flip.long_edge, "aaabcd/aaabcd/ggghij/mmmnop/mmmnop/mmmnop"),
    (Flip.short_edge, "ponmmm/ponmmm/ponmmm/jihggg/dcbaaa/dcbaaa"),
  )
  settings = Settings { ..job((6, 6), (2, 2), 2), flip }
  expect printed(
    settings,
    "ABCDEF/GHIJKL/MNOPQR",
    own(3, 0, 1, 1),
    "abcdef/ghijkl/mnopqr",
    own(0, 1, 4, 0),
  ) == ("BCDEFF/BCDEFF/BCDEFF/HIJKLL/NOPQRR/NOPQRR", back)
}

test "own bleed turns with a sideways face" {
  (rotation, front, back) = each(
    (Rotation.upright, "BBDF/BBDF/AACE/....", "ecaa/fdbb/fdbb/...."),
    (Rotation.sideways, "ABB./ABB./CDD./EFF.", ".abb/.abb/.cdd/.eff"),
  )
  settings = Settings { ..job((4, 4), (2, 1), 1), rotation }
  expect printed(settings, "AB/CD/EF/GH", own(1, 0, 0, 2), "ab/cd/ef/gh", own(1, 0, 0, 2))
    == (front, back)
}

test "no own bleed spills into a gap, a mark or a blank" {
  settings = Settings {
    ..job((11, 7), (1, 1), 1),
    gap: 1,
    flip: :short_edge,
    marks: Marks { length: 1, thickness: 1, clearance: 1, color: Pixel('#') },
  }

  face = "xxxxxxx/xxxxxxx/xxABCxx/xxDEFxx/xxGHIxx/xxxxxxx/xxxxxxx"
  expect printed(settings, face, own(3, 3, 3, 3), face.lower_ascii(), own(3, 3, 3, 3))
    == (
      "..#.#.#.#../.........../#.ABC.....#/..DEF....../#.GHI.....#/.........../..#.#.#.#..",
      "..#.#.#.#../.........../#.....abc.#/......def../#.....ghi.#/.........../..#.#.#.#..",
    )
}

test "a wrong inner size, a negative length or too large an image is a wrong face size" {
  (least, most) = (Int.min_value(), Int.max_value())
  (width, height, own_bleed) = each(
    (4, 4, OwnBleed {}),
    (4, 4, own(1, 1, 1, 0)),
    (4, 4, own(-1, 1, 3, 1)),
    (4, 4, own(1, 3, 1, -1)),
    ((1 << 28) + 2, 2, own(1 << 28, 0, 0, 0)),
    (2, (1 << 28) + 1, own(0, 1, 0, (1 << 28) - 2)),
    (2, 2, own(least, 0, least, 0)),
    (0, 2, own(most, 0, most, 0)),
  )
  var composer = Composer(job((2, 2), (2, 2), 0))
  (bad, good) = (ImageSize { width, height }, size_of("ab/cd"))
  expect composer.begin_card_with_bleed(1, bad, own_bleed, good, OwnBleed {}) fails :wrong_face_size
  expect composer.begin_card_with_bleed(1, good, OwnBleed {}, bad, own_bleed) fails :wrong_face_size

  largest = ImageSize { width: 1 << 28, height: 1 << 28 }
  composer.begin_card_with_bleed(
    1,
    largest,
    own(0, 0, (1 << 28) - 2, (1 << 28) - 2),
    good,
    OwnBleed {},
  )
}

test "a card needs every row at its full width, even those that are dropped" {
  settings = job((2, 2), (2, 2), 0)
  var composer = Composer(settings)
  composer.begin_card_with_bleed(
    1,
    size_of(sixteen),
    own(1, 1, 1, 1),
    size_of("ab/cd"),
    OwnBleed {},
  )
  expect push(edit composer, :front, "FG") fails :wrong_row_size
  push(edit composer, :back, "ab/cd")
  push(edit composer, :front, "ABCD/EFGH/IJKL")
  expect collect(edit composer, settings) == ("", "")
  expect composer.flush() fails :card_unfinished

  if each(false, true) {
    push(edit composer, :front, "MNOP")
    expect collect(edit composer, settings) == ("FG/JK", "ab/cd")
  } else {
    composer.cancel_card()
    composer.flush()
    expect collect(edit composer, settings) == ("", "")
  }
}
