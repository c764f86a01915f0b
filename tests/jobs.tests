// Runs whole jobs through the library, and judges the sheets that come out.

import random
import ../bleed { OwnBleed }
import ../cardsheet { Composer, ImageSize }
import ../layout { Flip, Marks, Pixel, Rotation, Settings }
import ../sheet { Side }
import ./plain { Image, Order, Pair }

const paper: Pixel = 1
const ink: Pixel = 2

fn random_settings(edit rng: random.Rng) -> Settings {
  Settings {
    sheet_width: 1 + rng.below(40),
    sheet_height: 1 + rng.below(40),
    card_width: 1 + rng.below(7),
    card_height: 1 + rng.below(7),
    bleed: rng.below(3),
    gap: rng.below(8),
    margin: rng.below(3),
    marks: Marks {
      length: rng.below(3),
      thickness: 1 + rng.below(9),
      clearance: 1 + rng.below(2),
      color: ink,
    },
    paper,
    flip: Flip.all[rng.below(2)],
    rotation: Rotation.all[rng.below(3)],
  }
}

fn with_any_shift(edit rng: random.Rng, settings: Settings) -> Settings {
  Settings { ..settings, back_shift_x: rng.below(11) - 5, back_shift_y: rng.below(11) - 5 }
}

// A sheet that has little room may be left with no shift.
fn with_fitting_shift(edit rng: random.Rng, settings: Settings) -> Settings {
  tries = List.filled_by(20, _ => with_any_shift(edit rng, settings))
  tries.first_where(shifted => plain.compose(shifted, []) is not none) else settings
}

// Half of all faces have none. An edge can have less than the job's bleed, or as much, or more.
fn random_own_bleed(edit rng: random.Rng) -> OwnBleed {
  if rng.below(2) == 0 { return OwnBleed {} }
  OwnBleed { left: rng.below(4), top: rng.below(4), right: rng.below(4), bottom: rng.below(4) }
}

// One face in three is sideways.
fn random_face(edit rng: random.Rng, settings: Settings, own: OwnBleed) -> Image {
  var width = settings.card_width, height = settings.card_height
  if rng.below(3) == 0 { swap(edit width, edit height) }
  List.filled_by(own.top + height + own.bottom, _ => {
    List.filled_by(own.left + width + own.right, _ => Pixel(ink + 1 + rng.below(1 << 30)))
  })
}

fn random_order(edit rng: random.Rng, settings: Settings, copies: Int) -> Order {
  front_bleed = random_own_bleed(edit rng)
  back_bleed = random_own_bleed(edit rng)
  front = random_face(edit rng, settings, front_bleed)
  back = random_face(edit rng, settings, back_bleed)
  Order { card: Pair { front, back }, front_bleed, back_bleed, copies }
}

fn random_deck(edit rng: random.Rng, settings: Settings) -> List<Order> {
  size = rng.below(8)
  List.filled_by(size, _ => {
    copies = [0, 1, 1, 2, 3, 11][rng.below(6)]
    random_order(edit rng, settings, copies)
  })
}

fn size_of(image: Image) -> ImageSize { ImageSize { width: image[0].size, height: image.size } }

fn begin_order(edit composer: Composer, order: Order) {
  Order { card, front_bleed, back_bleed, copies } = order
  if front_bleed == OwnBleed {} and back_bleed == OwnBleed {} {
    composer.begin_card(copies, size_of(card.front), size_of(card.back))
  } else {
    composer.begin_card_with_bleed(
      copies,
      size_of(card.front),
      front_bleed,
      size_of(card.back),
      back_bleed,
    )
  }
}

// Returns false if no row was waiting.
fn collect_row(edit composer: Composer, settings: Settings, edit sheets: List<Pair>) -> Bool {
  var front = List.filled(settings.sheet_width, Pixel(0))
  var back = List.filled(settings.sheet_width, Pixel(0))
  place = composer.next_rows(edit front, edit back) else return false
  if place.front_y == 0 {
    unwritten = List.filled(settings.sheet_height, List<Pixel>())
    sheets.push(Pair { front: unwritten, back: unwritten })
  }

  expect place.sheet == sheets.size - 1
  expect replace(edit sheets[place.sheet].front[place.front_y], front).is_empty()
  expect replace(edit sheets[place.sheet].back[place.back_y], back).is_empty()
  true
}

fn collect(edit composer: Composer, settings: Settings, edit sheets: List<Pair>) {
  while collect_row(edit composer, settings, edit sheets) {}
}

// Returns the deck's sheets, or none if no card fits, or the shift doesn't.
fn compose(settings: Settings, deck: [Order]) -> List<Pair>? {
  var composer = Composer(settings) catch :card_does_not_fit | :shift_does_not_fit { return none }
  var sheets = List<Pair>()
  for order in deck {
    begin_order(edit composer, order)
    for row in order.card.front { composer.push_row(:front, row) }
    for row in order.card.back { composer.push_row(:back, row) }
    collect(edit composer, settings, edit sheets)
  }

  composer.flush()
  collect(edit composer, settings, edit sheets)
  sheets
}

test "the sheets are those of the plain composer" {
  var rng = random.new(each(0..2000))
  settings = random_settings(edit rng)
  deck = random_deck(edit rng, settings)
  expect compose(settings, deck) == plain.compose(settings, deck)
}

test "shifted sheets are those of the plain composer, and have the fronts of unshifted ones" {
  var rng = random.new(each(0..2000))
  unshifted = random_settings(edit rng)
  settings = with_any_shift(edit rng, unshifted)
  deck = random_deck(edit rng, settings)
  sheets = compose(settings, deck)
  expect sheets == plain.compose(settings, deck)
  if sheets is some(shifted) {
    before = compose(unshifted, deck) else panic("a card fits")
    expect shifted.map(sheet => sheet.front) == before.map(sheet => sheet.front)
  }
}

// Pushes that many of a card's rows, choosing a side at random for each.
fn push_mixed(edit composer: Composer, order: Order, rows: Int, edit rng: random.Rng) {
  begin_order(edit composer, order)
  var front = order.card.front[..], back = order.card.back[..]
  for _ in 0..rows {
    if rng.below(front.size + back.size) < front.size {
      composer.push_row(:front, front[0])
      front = front[1..]
    } else {
      composer.push_row(:back, back[0])
      back = back[1..]
    }
  }
}

test "mixed rows, canceled cards and a flush between decks give each deck's own sheets" {
  var rng = random.new(each(0..500))
  var settings = random_settings(edit rng)
  if each(false, true) { settings = with_fitting_shift(edit rng, settings) }
  var composer = Composer(settings) catch :card_does_not_fit { return }
  var sheets = List<Pair>(), expected = List<Pair>()
  for _ in 0..3 {
    deck = random_deck(edit rng, settings)
    expected.append(plain.compose(settings, deck) else panic("a card fits"))
    for order in deck {
      collect(edit composer, settings, edit sheets)
      rows = order.card.front.size + order.card.back.size
      too_few = rng.below(rows)
      push_mixed(edit composer, order, too_few, edit rng)
      composer.cancel_card()
      push_mixed(edit composer, order, rows, edit rng)
    }

    composer.flush()  // The last card's rows haven't been collected yet.
  }

  collect(edit composer, settings, edit sheets)
  expect sheets == expected
}

// A caller that makes calls at random, and keeps its own record of those that were accepted.
type Careless {
  settings: Settings,
  composer: Composer,
  // The card that has been begun, and its rows that are still to be pushed.
  begun: Order? = none,
  unsent: Pair = Pair { front: [], back: [] },
  // The cards that have been finished since the last flush.
  deck: List<Order> = [],
  sheets: List<Pair> = [],
  expected: List<Pair> = [],
}

fn Careless.begin(edit self, edit rng: random.Rng) {
  copies = rng.below(9) - 1
  order = random_order(edit rng, @settings, copies)
  begin_order(edit @composer, order) catch _ { return }
  expect @begun is none and copies >= 0
  @begun = order
  @unsent = order.card
}

fn Careless.push(edit self, side: Side, is_too_long: Bool) {
  edit rows = if side is :front { @unsent.front } else { @unsent.back }
  if @begun is none or rows.is_empty() {
    expect @composer.push_row(side, List.filled(@settings.card_width, ink)) fails :unexpected_row
  } else if is_too_long {
    expect @composer.push_row(side, rows[0] + [ink]) fails :wrong_row_size
  } else {
    @composer.push_row(side, rows.remove(0))
    if @unsent.front.is_empty() and @unsent.back.is_empty() {
      @deck.push(@begun.take() else panic("it has been begun"))
    }
  }
}

fn Careless.cancel(edit self) {
  @composer.cancel_card()
  @begun = none
}

fn Careless.flush(edit self) {
  if @begun is not none {
    expect @composer.flush() fails :card_unfinished
    return
  }

  @composer.flush()
  @expected.append(plain.compose(@settings, @deck) else panic("a card fits"))
  @deck.clear()
}

test "calls in any order, even partway through a strip, print just the cards that were accepted" {
  var rng = random.new(each(0..300))
  var settings = random_settings(edit rng)
  if each(false, true) { settings = with_fitting_shift(edit rng, settings) }
  composer = Composer(settings) catch :card_does_not_fit { return }
  var caller = Careless { settings, composer }
  for _ in 0..1500 {
    match rng.below(100) {
      0 => caller.cancel()
      1..=2 => caller.flush()
      3..=14 => caller.begin(edit rng)
      15..=64 => caller.push(Side.all[rng.below(2)], is_too_long: rng.below(8) == 0)
      else => _ = collect_row(edit caller.composer, settings, edit caller.sheets)
    }
  }

  caller.cancel()
  caller.flush()
  collect(edit caller.composer, settings, edit caller.sheets)
  expect caller.sheets == caller.expected
}

// Cuts a sheet into strips, between each pair of marks at its left edge.
fn cut_strips(image: Image, guide: Image) -> List<Image> {
  edge = guide.filter_map(row => row.find(ink)).min() else panic("the sheet has no marks")
  marked = List.filled_by(guide.size, y => y).filter(y => guide[y][edge] == ink)
  marked.chunks(2).map(pair => copy image[pair[0] + 1..pair[1]])
}

// Cuts a sheet into cards, in reading order, along the marks of `guide`.
fn cut_cards(image: Image, guide: Image) -> List<Image> {
  turned_guide = plain.turned(guide, 1)
  cut_strips(image, guide).flat_map(strip => {
    cut_strips(plain.turned(strip, 1), turned_guide).map(card => plain.turned(card, -1))
  })
}

fn mirrored(image: Image) -> Image { image.map(row => row.reversed()) }

// Returns a back as it comes out of the printer whose error the shift is meant to correct.
fn misprinted(settings: Settings, back: Image) -> Image {
  List.filled_by(settings.sheet_height, y => {
    List.filled_by(settings.sheet_width, x => {
      back.get(y + settings.back_shift_y)?.get(x + settings.back_shift_x) else paper
    })
  })
}

// This knows nothing of where the cards should be. It only follows the marks on the front.
test "printing on both sides and cutting along the marks gives the deck, and then blanks" {
  var rng = random.new(each(0..300))
  var settings = random_settings(edit rng)
  settings.sheet_width += 22
  settings.sheet_height += 22
  settings.bleed = 1 + rng.below(2)
  settings.marks = Marks { ..settings.marks, length: 2, thickness: 1 }
  if each(false, true) { settings = with_fitting_shift(edit rng, settings) }
  deck = random_deck(edit rng, settings)

  var pile = List<Pair>(), on_last_sheet = 0
  for sheet in compose(settings, deck) else panic("the sheet has room for a card") {
    back = misprinted(settings, sheet.back)
    showing_through = if plain.turns_like_a_page(settings) {
      mirrored(back)
    } else {
      back.reversed()
    }

    backs = cut_cards(showing_through, sheet.front)
    for n, front in cut_cards(sheet.front, sheet.front) {
      pile.push(Pair { front, back: mirrored(backs[n]) })
    }

    on_last_sheet = backs.size
  }

  wanted =
    deck.flat_map(order => List.filled(order.copies, plain.finished(settings, order, bleed: 0)))
  blank = List.filled(settings.card_height, List.filled(settings.card_width, paper))
  blanks = List.filled(pile.size - wanted.size, Pair { front: blank, back: blank })
  turns = Int(Composer(settings).grid().is_sideways)
  upright = pile.map(card => Pair {
    front: plain.turned(card.front, -turns),
    back: plain.turned(card.back, turns),
  })

  expect upright == wanted + blanks
  expect pile.is_empty() or blanks.size < on_last_sheet
}
