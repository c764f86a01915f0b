// A slow, plain composer that pastes whole images onto whole sheets. It calls none of the library.

import ../bleed { OwnBleed }
import ../layout { Pixel, Settings }

pub type Image = List<List<Pixel>>
pub data Pair { front: Image, back: Image }
pub data Order { card: Pair, front_bleed: OwnBleed, back_bleed: OwnBleed, copies: Int }

// Returns the image after that many quarter turns clockwise.
pub fn turned(take image: Image, quarters: Int) -> Image {
  for _ in 0..quarters.floor_mod(4) {
    image = List.filled_by(image[0].size, x => image.reversed().map(row => row[x]))
  }

  image
}

data Area { x: Int, y: Int, width: Int, height: Int }

fn Area.grown(self, n: Int) -> Area {
  Area { x: @x - n, y: @y - n, width: @width + 2 * n, height: @height + 2 * n }
}

fn Area.moved(self, settings: Settings) -> Area {
  Area { ..self, x: @x + settings.back_shift_x, y: @y + settings.back_shift_y }
}

fn Area.holds(self, inner: Area) -> Bool {
  @x <= inner.x <= @x + @width - inner.width and @y <= inner.y <= @y + @height - inner.height
}

fn inside_margin(settings: Settings) -> Area {
  sheet = Area { x: 0, y: 0, width: settings.sheet_width, height: settings.sheet_height }
  sheet.grown(-settings.margin)
}

fn fill(edit image: Image, area: Area, color: Pixel) {
  for y in area.y..area.y + area.height {
    for x in area.x..area.x + area.width { image[y][x] = color }
  }
}

// Returns where each card begins along one side of the sheet.
fn starts(settings: Settings, sheet: Int, card: Int) -> List<Int> {
  Settings { bleed, gap, margin, marks, .. } = settings
  var border = margin
  if marks.length > 0 {
    border += max(marks.clearance + marks.length, (marks.thickness + 1) / 2 - bleed)
  }

  var found = List<Int>(), used = -gap
  while used + gap + card + 2 * bleed <= sheet - 2 * border {
    found.push(used + gap + bleed)
    used += gap + card + 2 * bleed
  }

  found.map(start => start + (sheet - used) / 2)
}

fn places(settings: Settings, width: Int, height: Int) -> List<Area> {
  starts(settings, settings.sheet_height, height).flat_map(y => {
    starts(settings, settings.sheet_width, width).map(x => Area { x, y, width, height })
  })
}

// Draws eight marks around each place. Those that run too near to another place are cut short.
fn marked_sheet(settings: Settings, areas: [Area]) -> Image {
  Settings { sheet_width, sheet_height, bleed, marks, paper, .. } = settings
  blank = List.filled(sheet_height, List.filled(sheet_width, paper))
  if marks.length == 0 { return blank }

  var vertical = copy blank, horizontal = copy blank
  (long, thin) = (marks.length, marks.thickness)
  for area in areas {
    near = area.grown((thin + 1) / 2)
    far = area.grown(bleed + marks.clearance + long)
    for x in [near.x, near.x + near.width - thin] {
      for y in [far.y, far.y + far.height - long] {
        fill(edit vertical, Area { x, y, width: thin, height: long }, marks.color)
      }
    }

    for y in [near.y, near.y + near.height - thin] {
      for x in [far.x, far.x + far.width - long] {
        fill(edit horizontal, Area { x, y, width: long, height: thin }, marks.color)
      }
    }
  }

  for area in areas {
    clear = area.grown(bleed + marks.clearance)
    fill(edit vertical, Area { ..clear, x: 0, width: sheet_width }, paper)
    fill(edit horizontal, Area { ..clear, y: 0, height: sheet_height }, paper)
  }

  List.filled_by(sheet_height, y => {
    List.filled_by(sheet_width, x => if vertical[y][x] == paper {
      horizontal[y][x]
    } else {
      marks.color
    })
  })
}

// Draws each pixel of the marks on a clean sheet, wherever the shift takes it inside the margin.
fn moved_marks(settings: Settings, marked: Image) -> Image {
  var image = List.filled(settings.sheet_height, List.filled(settings.sheet_width, settings.paper))
  for y, row in marked {
    for x, color in row {
      dot = Area { x, y, width: 1, height: 1 }.moved(settings)
      if inside_margin(settings).holds(dot) { fill(edit image, dot, color) }
    }
  }

  image
}

fn paste(edit image: Image, face: Image, area: Area) {
  for y in 0..area.height {
    for x in 0..area.width { image[area.y + y][area.x + x] = face[y][x] }
  }
}

// Returns the image with just that much bleed all around. It takes each edge in turn to the top,
// and there drops rows or repeats the first.
fn with_bleed(take image: Image, own: OwnBleed, bleed: Int) -> Image {
  for length in [own.top, own.left, own.bottom, own.right] {
    for _ in bleed..length { _ = image.remove(0) }
    for _ in length..bleed { image.insert(0, image[0]) }
    image = turned(image, 1)
  }

  image
}

pub fn turns_like_a_page(settings: Settings) -> Bool {
  match settings.flip {
    :long_edge => settings.sheet_height >= settings.sheet_width
    :short_edge => settings.sheet_height < settings.sheet_width
  }
}

// Returns a card as it is once it's cut with that much bleed left on, and with any sideways face
// turned to fit.
pub fn finished(settings: Settings, order: Order, bleed: Int) -> Pair {
  front = with_bleed(order.card.front, order.front_bleed, bleed)
  back = with_bleed(order.card.back, order.back_bleed, bleed)
  height = settings.card_height + 2 * bleed
  Pair {
    front: turned(front, if front.size == height { 0 } else { -1 }),
    back: turned(back, if back.size == height { 0 } else { 1 }),
  }
}

// Returns the deck's sheets, or none if no card fits, or the shift takes one past the margin.
pub fn compose(settings: Settings, deck: [Order]) -> List<Pair>? {
  upright = places(settings, settings.card_width, settings.card_height)
  sideways = places(settings, settings.card_height, settings.card_width)
  is_sideways = settings.rotation is :sideways
    or (settings.rotation is :best_fit and sideways.size > upright.size)

  fronts = if is_sideways { sideways } else { upright }
  if fronts.is_empty() { return none }

  is_page = turns_like_a_page(settings)
  backs = fronts.map(area => {
    if is_page {
      return Area { ..area, x: settings.sheet_width - area.x - area.width }
    }

    Area { ..area, y: settings.sheet_height - area.y - area.height }
  })

  moved_backs = backs.map(area => area.grown(settings.bleed).moved(settings))
  if not moved_backs.all(area => inside_margin(settings).holds(area)) { return none }

  front_turns = Int(is_sideways)
  back_turns = if is_page { -front_turns } else { 2 - front_turns }
  cards =
    deck.flat_map(order => List.filled(order.copies, finished(settings, order, settings.bleed)))
  cards.chunks(fronts.size).map(batch => {
    var front = marked_sheet(settings, fronts)
    var back = moved_marks(settings, marked_sheet(settings, backs))
    for n, card in batch {
      paste(edit front, turned(card.front, front_turns), fronts[n].grown(settings.bleed))
      paste(edit back, turned(card.back, back_turns), moved_backs[n])
    }

    Pair { front, back }
  })
}
