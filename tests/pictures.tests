// Runs small jobs on pictures, which have a letter for each pixel, and a / between their rows.

import ../bleed { OwnBleed }
import ../cardsheet { Composer, ImageSize }
import ../layout { Pixel, Settings }
import ../sheet { Side }

pub fn job(sheet: (Int, Int), card: (Int, Int), bleed: Int) -> Settings {
  Settings {
    sheet_width: sheet.0,
    sheet_height: sheet.1,
    card_width: card.0,
    card_height: card.1,
    bleed,
    paper: Pixel('.'),
    rotation: :upright,
  }
}

pub fn size_of(picture: Str) -> ImageSize {
  ImageSize { width: picture.find_or_end('/'), height: picture.split('/').count() }
}

pub fn push(edit composer: Composer, side: Side, picture: Str) {
  for row in picture.split('/') {
    composer.push_row(side, row.bytes.map(letter => Pixel(letter)))
  }
}

// Returns the front and the back of the rows that are waiting.
pub fn collect(edit composer: Composer, settings: Settings) -> (Text, Text) {
  var front = List.filled(settings.sheet_width, Pixel(0)), back = copy front
  var fronts = List<Text>(), backs = List<(Int, Text)>()
  while composer.next_rows(edit front, edit back) is some(place) {
    fronts.push(front.map(pixel => u8(pixel)).utf8_lossy())
    backs.push((place.back_y, back.map(pixel => u8(pixel)).utf8_lossy()))
  }

  (fronts.join("/"), backs.sorted().map(row => row.1).join("/"))
}

pub fn printed(
  settings: Settings,
  front: Str,
  front_bleed: OwnBleed,
  back: Str,
  back_bleed: OwnBleed,
) -> (Text, Text) {
  var composer = Composer(settings)
  composer.begin_card_with_bleed(1, size_of(front), front_bleed, size_of(back), back_bleed)
  push(edit composer, :front, front)
  push(edit composer, :back, back)
  composer.flush()
  collect(edit composer, settings)
}
