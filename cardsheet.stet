// Takes card artwork a row at a time, and gives back the rows of front and back print sheets.
//
// For each card, call `begin_card`, then `push_row` for each row of both faces, and then
// `next_rows` until it has no more. After the last card, call `flush`, and `next_rows` again.

// A panic would cost the caller its job, so every index and sum is proved.
must only panic explicitly

import ./bleed { OwnBleed, Span }
import ./card { Card, are_printed, stored_cards_are_printed }
import ./face { Builder, Shape, Turn }
import ./image { Image }
import ./layout { BadSettings, Layout, Pixel, Settings }
import ./sheet { Artwork, Cursor, Side }
import ./shift
import ./strip { Copies, Strip }

pub data ImageSize { width: Int, height: Int }

// How the cards lie on each sheet.
pub data Grid { columns: Int, strips: Int, is_sideways: Bool }

// Where a pair of rows belongs. Sheets are counted from 0, and rows from 0 at the top.
pub data RowPlace {
  sheet: Int,
  front_y: Int,
  // This counts down if the sheet is flipped top to bottom. Otherwise it's the same as `front_y`.
  // Then `back_shift_y` is added, and a row that's past one end of the sheet wraps to the other.
  back_y: Int,
}

// Why a call was refused. A refused call changes nothing.
pub type Refusal =
  | negative_copies
  // Without its own bleed, a face isn't the size of the card, either way round. Or a length of own
  // bleed is negative, or a side of the image is more than 2^28.
  | wrong_face_size
  // A row isn't as wide as its face's whole image, or as the sheet.
  | wrong_row_size
  // That face already has all of its rows, or no card has been begun.
  | unexpected_row
  // A card has been begun, and needs the rest of its rows, or `cancel_card`.
  | card_unfinished
  // There are rows to collect with `next_rows` first.
  | rows_waiting

// A card whose rows are still arriving.
type Incoming { front: Builder, back: Builder, copies: Copies }
  claim not @front.is_mirrored and @back.is_mirrored

// What has been pushed so far.
spec fn Incoming.pushed(self) -> Card { Card { front: @front.image(), back: @back.image() } }

pub type Composer {
  layout: Layout,
  strip: Strip<Artwork>,
  incoming: Incoming? = none,
  // The next row to be collected.
  cursor: Cursor = Cursor {},
  // Whether strips go out without waiting to be filled, until the last card's sheet has ended.
  is_flushing: Bool = false,
  // Every copy of every card that has been finished, in order. Only claims use this.
  ordered: ProofOnly<List<Card>> = proof_only([]),
}
  // The queue holds the end of the order, with nothing lost, added or moved.
  claim @printed() >= 0
  claim every n in 0..@strip.queue_size() {
    @ordered[@printed() + n].is_stored_as(@layout, @strip.queued(n))
  }
  // No card can join a strip once its rows have begun to come out.
  claim @cursor.is_at_top_of_strip(@layout) or @has_rows_waiting()
  claim @cursor.is_valid(@layout)
  claim @layout.keeps_backs_whole()
  claim @strip.columns == @layout.across.count and sheet.all_fit(@layout, @strip.cards)
  claim if @incoming is some(card) {
    is_turned_to_fit(@layout, card.front) and is_turned_to_fit(@layout, card.back)
  }
  claim if @incoming is some(card) { not card.pushed().is_whole() }
  // A flush ends with the last card's sheet, so it never adds an empty one.
  claim if @is_flushing {
    @incoming is none and (@cursor.y > 0 or @strip.queue_size() > 0)
  }
  // No more than a strip of cards is held, counting the one that's arriving.
  claim @strip.cards.size + Int(@incoming is not none) <= @layout.across.count
  // The settings last for the whole job.
  claim every method { @layout == old @layout }

export fn Composer.new(settings: Settings) -> Composer fails BadSettings {
  claim never panics
  claim succeeds == settings.are_good()
  claim if succeeds { result.layout.follows(settings) }

  // It's at the top of the first sheet, and holds nothing.
  claim if succeeds {
    result.cursor.rows_done(result.layout) == 0
      and result.ordered.size == 0
      and result.incoming is none
  }

  layout = Layout(settings)
  Composer { layout, strip: Strip.new(layout.across.count) }
}

export fn Composer.grid(self) -> Grid {
  claim never panics
  claim result.columns == @layout.across.count and result.strips == @layout.down.count
  claim result.is_sideways == @layout.is_sideways

  Grid {
    columns: @layout.across.count,
    strips: @layout.down.count,
    is_sideways: @layout.is_sideways,
  }
}

// Begins a card whose faces have no bleed of their own. A face whose width and height are swapped
// is turned to fit.
export fn Composer.begin_card(edit self, copies: Int, front: ImageSize, back: ImageSize)
    fails Refusal {
  claim never panics

  spec card = Card { front: unpushed(front, OwnBleed {}), back: unpushed(back, OwnBleed {}) }

  claim if succeeds { @has_rightly_begun(old self, card, copies) }
  claim if fails Refusal(reason) { @has_rightly_refused(old self, card, copies, reason) }

  @begin_card_with_bleed(copies, front, OwnBleed {}, back, OwnBleed {})
}

// Begins a card whose faces have their own bleed. Each size is that of a whole image, and what lies
// inside its own bleed is the cut card, either way round. Own bleed that goes further than the
// job's is dropped, but still has to be pushed.
export fn Composer.begin_card_with_bleed(
  edit self,
  copies: Int,
  front: ImageSize,
  front_bleed: OwnBleed,
  back: ImageSize,
  back_bleed: OwnBleed,
) fails Refusal {
  claim never panics

  spec card = Card { front: unpushed(front, front_bleed), back: unpushed(back, back_bleed) }

  claim if succeeds { @has_rightly_begun(old self, card, copies) }
  claim if fails Refusal(reason) { @has_rightly_refused(old self, card, copies, reason) }

  if @incoming is not none { fail :card_unfinished }
  if @has_rows() { fail :rows_waiting }
  if copies < 0 { fail :negative_copies }

  front_shape = shape_of(@layout, front, front_bleed) else fail :wrong_face_size
  back_shape = shape_of(@layout, back, back_bleed) else fail :wrong_face_size
  @incoming = Incoming {
    front: Builder(front_shape, @layout.bleed, is_mirrored: false),
    back: Builder(back_shape, @layout.bleed, is_mirrored: true),
    copies,
  }
}

// Returns none if the image isn't a face of the job's cards.
fn shape_of(layout: Layout, size: ImageSize, own_bleed: OwnBleed) -> Shape? {
  across = try Span.of(size.width, own_bleed.left, own_bleed.right)
  down = try Span.of(size.height, own_bleed.top, own_bleed.bottom)
  Shape {
    across,
    down,
    turn: try turn_for(layout, ImageSize { width: across.card(), height: down.card() }),
  }
}

// Returns the turn that fits a cut face to its place. A sideways face is turned the opposite way to
// a sideways grid, so that the two cancel, and the finished card is the same on either grid.
fn turn_for(layout: Layout, size: ImageSize) -> Turn? {
  place = (layout.across.card, layout.down.card)
  fits_turned = (size.height, size.width) == place

  // A square face fits either way, and counts as upright.
  if layout.is_sideways and fits_turned { return :clockwise }
  if (size.width, size.height) == place { return :straight }
  if fits_turned { :counterclockwise } else { none }
}

// Copies in the next row of a face, from the top down. The rows of the two faces can be mixed in
// any order, and the card is finished once both have all of theirs.
export fn Composer.push_row(edit self, side: Side, row: [Pixel]) fails Refusal {
  claim never panics
  claim if fails { identical(self, old self) }
  claim @cursor == old @cursor and @is_flushing == old @is_flushing
  claim @printed() == (old self).printed()

  // A good row is always accepted, and a refusal gives a true reason.
  claim if old @incoming is some(begun) and not begun.pushed().face(side).is_whole() {
    if row.size == begun.pushed().face(side).width { succeeds } else { fails :wrong_row_size }
  } else {
    fails :unexpected_row
  }

  // The row is added to that side. With its last row, the card's copies join the end of the queue.
  claim if succeeds and old @incoming is some(begun) {
    pushed = begun.pushed().with_row(side, row)
    ahead = (old @strip).queue_size()
    if pushed.is_whole() {
      @incoming is none
        and @ordered == old @ordered + pushed.times(begun.copies)
        and @strip.queue_size() == ahead + begun.copies
        and every n in 0..ahead { identical(@strip.queued(n), (old @strip).queued(n)) }
        and every n in ahead..ahead + begun.copies {
          pushed.is_stored_as(@layout, @strip.queued(n))
        }
    } else {
      @incoming is some(unfinished)
        and unfinished.pushed() == pushed
        and unfinished.copies == begun.copies
        and @ordered == old @ordered
        and identical(@strip, old @strip)
    }
  }

  edit card = @incoming else fail :unexpected_row
  edit builder = if side is :front { card.front } else { card.back }
  if builder.is_complete() { fail :unexpected_row }
  if row.size != builder.row_size() { fail :wrong_row_size }

  builder.add_row(row)
  if card.front.is_complete() and card.back.is_complete() {
    @ordered = proof_only(@ordered + card.pushed().times(card.copies))
    Incoming { front, back, copies } = @incoming.take() else panic("a row was just added to it")
    proof whole_faces_are_the_card(@layout, front, back)
    @strip.add(Artwork { front: front.face, back: back.face }, copies)
  }
}

// Forgets an unfinished card, if there is one, such as one whose file couldn't be read to its end.
export fn Composer.cancel_card(edit self) {
  claim never panics
  claim identical(self, Composer { ..old self, incoming: none })

  @incoming = none
}

// Pads the last sheet with blanks, so that `next_rows` gives the rest of it.
export fn Composer.flush(edit self) fails Refusal {
  claim never panics
  claim if old @incoming is none { succeeds } else { fails :card_unfinished }
  claim if fails { identical(self, old self) } else { @is_flushed() }
  claim identical(self, Composer { ..old self, is_flushing: @is_flushing })

  if @incoming is not none { fail :card_unfinished }
  @is_flushing = has_unfinished_sheet(@cursor, @strip)
}

// Fills in the next row of the front, and the row of the back that goes with it. Returns none, and
// leaves them alone, if that takes more cards or a flush.
export fn Composer.next_rows(edit self, edit front: [Pixel], edit back: [Pixel]) -> RowPlace?
    fails Refusal {
  claim never panics except [Cursor.next]  // That takes 2^56 sheets.
  claim fails == (front.size != @layout.across.sheet or back.size != @layout.across.sheet)
  claim succeeds or fails :wrong_row_size
  claim if fails or result is none {
    identical(self, old self) and front == old front and back == old back
  }

  // Each front has its own back behind it, and a place with no card is blank on both sides. Then
  // the back moves by exactly the shift.
  claim if succeeds and result is some(place) {
    (cards, y) = (old @strip.cards, place.front_y)
    any unshifted: List<Pixel> {
      shift.is_moved(@layout, unshifted, @layout.y_behind(y), back)
        and sheet.shows_both_sides(@layout, cards, old @cursor.strip, y, front, unshifted)
    }
  }

  claim if succeeds and result is some(place) {
    place.back_y == @layout.y_behind(place.front_y).floor_mod(@layout.down.sheet)
  }

  // Those cards are the next ones in the order, just as they were pushed, and the row crosses no
  // other strip's places.
  claim if succeeds and result is some(place) {
    waiting = @ordered[(old self).printed()..]
    are_printed(@layout, waiting, old @cursor.strip, place.front_y, front, back)
      and every strip in 0..@layout.down.count {
        if @layout.down.is_within(strip, place.front_y, @layout.bleed) {
          strip == old @cursor.strip
        }
      }
  }

  // No row is skipped or repeated, and copies leave the queue just when their strip is finished.
  claim if succeeds and result is some(place) {
    strips = @cursor.strips_done(@layout) - (old @cursor).strips_done(@layout)
    place.sheet == old @cursor.sheet
      and place.front_y == old @cursor.y
      and @cursor.rows_done(@layout) == (old @cursor).rows_done(@layout) + 1
      and if strips == 0 {
        identical(@strip, old @strip)
      } else {
        strips == 1 and @strip.queue_size() == (old @strip).queue_size() - old @strip.cards.size
      }
  }

  // The copies that leave are those that were painted, and the rest keep their order.
  spec gone = (old @strip).cards.size

  claim @ordered == old @ordered and identical(@incoming, old @incoming)
  claim if @cursor.strips_done(@layout) > (old @cursor).strips_done(@layout) {
    @printed() == (old self).printed() + gone and every n in 0..@strip.queue_size() {
      identical(@strip.queued(n), (old @strip).queued(gone + n))
    }
  }

  // Only a flush lets out a strip with blanks, and then rows keep coming until nothing is
  // unfinished.
  claim if succeeds { (result is not none) == (old self).has_rows_waiting() }
  claim if (old self).is_flushed() { @is_flushed() }
  claim if @is_flushing { old @is_flushing }

  if front.size != @layout.across.sheet or back.size != front.size { fail :wrong_row_size }
  if not @has_rows() { return none }

  at = @cursor
  sheet.paint_rows(@layout, @strip.cards, at.strip, at.y, edit front, edit back)
  spec unshifted = back
  back_y = shift.move_row(@layout, sheet.row_behind(@layout, at.y), edit back)
  proof stored_cards_are_printed(
    @layout,
    @ordered[@printed()..],
    @strip.cards,
    at.strip,
    at.y,
    front,
    unshifted,
    back,
  )
  if at.ends_strip(@layout) { @strip.advance() }
  @cursor = at.next(@layout)
  @is_flushing = @is_flushing and has_unfinished_sheet(@cursor, @strip)
  RowPlace { sheet: at.sheet, front_y: at.y, back_y }
}

fn Composer.has_rows(self) -> Bool { @strip.is_full() or @is_flushing }

fn has_unfinished_sheet(cursor: Cursor, queue: Strip<Artwork>) -> Bool {
  cursor.y > 0 or not queue.cards.is_empty()
}

// Whether every copy is either on a whole sheet already, or will be without any more cards.
spec fn Composer.is_flushed(self) -> Bool {
  @is_flushing or (@cursor.y == 0 and @printed() == @ordered.size)
}

// How many of the ordered copies have come out in full.
spec fn Composer.printed(self) -> Int { @ordered.size - @strip.queue_size() }

spec fn Composer.has_rows_waiting(self) -> Bool {
  @strip.queue_size() >= @layout.across.count or @is_flushing
}

spec fn unpushed(size: ImageSize, own_bleed: OwnBleed) -> Image {
  Image { width: size.width, height: size.height, own_bleed, rows: [] }
}

// Whether there was no reason to refuse the card, it's now arriving, and nothing else has changed.
spec fn Composer.has_rightly_begun(self, before: Composer, card: Card, copies: Int) -> Bool {
  every reason: Refusal { not before.has_reason_to_refuse(card, copies, reason) }
    and @incoming is some(begun)
    and begun.pushed() == card
    and begun.copies == copies
    and identical(self, Composer { ..before, incoming: @incoming })
}

// Whether the reason was true, and nothing has changed. So a good card is always accepted in its
// turn.
spec fn Composer.has_rightly_refused(
  self,
  before: Composer,
  card: Card,
  copies: Int,
  reason: Refusal,
) -> Bool {
  before.has_reason_to_refuse(card, copies, reason) and identical(self, before)
}

spec fn Composer.has_reason_to_refuse(self, card: Card, copies: Int, reason: Refusal) -> Bool {
  match reason {
    :card_unfinished => @incoming is not none
    :rows_waiting => @has_rows_waiting()
    :negative_copies => copies < 0
    :wrong_face_size => not (is_card_size(@layout, card.front) and is_card_size(@layout, card.back))
    :wrong_row_size | :unexpected_row => false
  }
}

// Whether an image's lengths are in range, and what's inside its own bleed is the size of the card,
// either way round.
spec fn is_card_size(layout: Layout, image: Image) -> Bool {
  OwnBleed { left, top, right, bottom } = image.own_bleed
  (width, height) = (image.width - left - right, image.height - top - bottom)
  left >= 0
    and top >= 0
    and right >= 0
    and bottom >= 0
    and max(image.width, image.height) <= 1 << 28
    and ((width == layout.card_width() and height == layout.card_height())
      or (width == layout.card_height() and height == layout.card_width()))
}

// Whether a face fills its place, and is turned so that the cut card is the right way up.
spec fn is_turned_to_fit(layout: Layout, builder: Builder) -> Bool {
  is_upright = builder.image().cut_width() == layout.card_width()
  builder.bleed == layout.bleed and sheet.fits(layout, builder.face) and match builder.shape.turn {
    :straight => is_upright != layout.is_sideways
    :clockwise => is_upright and layout.is_sideways
    :counterclockwise => not is_upright and not layout.is_sideways
  }
}

// Once both faces have all of their rows, they show the card and its bleed as it was pushed.
proof fn whole_faces_are_the_card(layout: Layout, front: Builder, back: Builder) {
  require is_turned_to_fit(layout, front), front.is_complete(), not front.is_mirrored
  require is_turned_to_fit(layout, back), back.is_complete(), back.is_mirrored

  claim Card { front: front.image(), back: back.image() }.is_stored_as(layout, Artwork {
    front: front.face,
    back: back.face,
  })
}
