// Runs small jobs on pictures, which have a letter for each pixel, and a / between their rows.

import ../bleed { OwnBleed }
import ../cardsheet { Composer, ImageSize, RowPlace }
import ../layout { Pixel, Settings }
import ../sheet { Side }

pub fn pixels(line: Str) -> List<Pixel> { line.bytes.map(letter => Pixel(letter)) }

pub fn letters(row: [Pixel]) -> Text { row.map(pixel => u8(pixel)).utf8_lossy() }

pub fn job(sheet: (Int, Int), card: (Int, Int), bleed: Int) -> Settings {
  Settings {
    sheet_width: sheet.0,
    sheet_height: sheet.1,
    card_width: card.0,
    card_height: card.1,
    bleed,
    paper: Pixel('.'),
    rotation: :upright,
  }
}

pub fn size_of(picture: Str) -> ImageSize {
  ImageSize { width: picture.find_or_end('/'), height: picture.split('/').count() }
}

pub fn push(edit composer: Composer, side: Side, picture: Str) {
  for line in picture.split('/') { composer.push_row(side, pixels(line)) }
}

// Orders a card whose back is its front in small letters.
pub fn order(edit composer: Composer, copies: Int, front: Str) {
  composer.begin_card(copies, size_of(front), size_of(front))
  push(edit composer, :front, front)
  push(edit composer, :back, front.lower_ascii())
}

pub data RowPair { place: RowPlace, front: Text, back: Text }

// Collects the rows that are waiting, in the order that they come.
pub fn collect_rows(edit composer: Composer, settings: Settings) -> List<RowPair> {
  var front = List.filled(settings.sheet_width, Pixel(0)), back = copy front
  var rows = List<RowPair>()
  while composer.next_rows(edit front, edit back) is some(place) {
    rows.push(RowPair { place, front: letters(front), back: letters(back) })
  }

  rows
}

// Returns the pictures of the front and the back that one sheet's rows make.
pub fn sides(rows: [RowPair]) -> (Text, Text) {
  var backs: List<Text> = List.filled(rows.size, "")
  for y, row in rows {
    expect row.place.front_y == y
    backs[row.place.back_y] = row.back
  }

  (rows.map(row => row.front).join("/"), backs.join("/"))
}

pub fn collect(edit composer: Composer, settings: Settings) -> (Text, Text) {
  sides(collect_rows(edit composer, settings))
}

pub fn printed(
  settings: Settings,
  front: Str,
  front_bleed: OwnBleed,
  back: Str,
  back_bleed: OwnBleed,
) -> (Text, Text) {
  var composer = Composer(settings)
  composer.begin_card_with_bleed(1, size_of(front), front_bleed, size_of(back), back_bleed)
  push(edit composer, :front, front)
  push(edit composer, :back, back)
  composer.flush()
  collect(edit composer, settings)
}
