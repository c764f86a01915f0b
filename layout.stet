// Checks a job's settings, and works out the grid that all of its sheets share.

import ./axis { Axis, Extent, Length, Shift }

// The library only copies pixels, so they can be RGBA, BGRA, CMYK or anything else that fits.
pub type Pixel = u32

// The edge around which a sheet is turned over, as in a printer's duplex setting.
pub type Flip = long_edge | short_edge

// How the cards lie on a sheet. `best_fit` lays them sideways only if more of them fit that way.
pub type Rotation = best_fit | upright | sideways

// The cut marks, which are in line with the cuts, in the border and in any gap that has room.
pub data Marks {
  // If this is 0 there are no marks, and the other fields are ignored.
  length: Int = 0,
  thickness: Int = 0,
  // The bare paper between a mark and a bleed. It's at least 1, so that they never touch.
  clearance: Int = 0,
  color: Pixel = 0,
}

// What a job's sheets look like. Every length is in pixels.
pub data Settings {
  sheet_width: Int,
  sheet_height: Int,
  // The size of a card once it's cut, which is also the size of its artwork without any own bleed.
  card_width: Int,
  card_height: Int,
  // How far printing goes past each cut. Where a face's own bleed falls short, its edges are
  // extended.
  bleed: Int = 0,
  // The space between the bleeds of two neighbors.
  gap: Int = 0,
  // The space along the sheet's edges where nothing is printed, not even a mark.
  margin: Int = 0,
  marks: Marks = Marks {},
  // The color of whatever isn't printed, including the blanks on the last sheet.
  paper: Pixel = 0,
  flip: Flip = :long_edge,
  rotation: Rotation = :best_fit,
  // How far everything on a back is moved, to suit the printer. Positive is to the right and down,
  // on the back's image as it's stored, whatever the flip and rotation.
  back_shift_x: Int = 0,
  back_shift_y: Int = 0,
}

pub type BadSettings =
  // A side of the sheet or the card is less than 1, or more than 2^28.
  | bad_size
  // The bleed, the gap or the margin is negative, or more than 2^28.
  | bad_spacing
  // There are marks, and their length, thickness or clearance is less than 1, or more than 2^28.
  | bad_marks
  // There's no room inside the margin for even one card, with its bleed and its marks.
  | card_does_not_fit
  // The back's shift is less than -2^28, or more than 2^28.
  | bad_shift
  // The back's shift would move a card or its bleed into the margin, or off the sheet.
  | shift_does_not_fit

// Marks whose lengths have been checked.
pub data MarkStyle { length: Extent, thickness: Extent, clearance: Extent, color: Pixel }

// The grid, as seen from the front of a sheet.
pub type Layout {
  pub readonly across: Axis,
  pub readonly down: Axis,
  pub readonly bleed: Length,
  pub readonly margin: Length,
  pub readonly marks: MarkStyle?,
  pub readonly paper: Pixel,
  // Whether the cards are turned a quarter clockwise.
  pub readonly is_sideways: Bool,
  // Whether flipping the sheet swaps its left and right. Otherwise it swaps its top and bottom.
  pub readonly flips_left_to_right: Bool,
  // Unlike the rest, these are as seen from the back.
  pub readonly back_shift_x: Shift,
  pub readonly back_shift_y: Shift,
}
  claim @across.allows_bleed(@bleed) and @down.allows_bleed(@bleed)

pub fn Layout.new(settings: Settings) -> Layout fails BadSettings {
  claim if succeeds {
    border = settings.margin + settings.bleed
    result.across.keeps_clear(border) and result.down.keeps_clear(border)
  }

  claim succeeds == settings.are_good()
  claim if succeeds { result.follows(settings) and result.keeps_backs_whole() }

  checked = check(settings)
  Placement { across, down, is_sideways } = checked.chosen_placement() else fail :card_does_not_fit
  (back_shift_x, back_shift_y) = checked.back_shift else fail :bad_shift
  is_portrait = down.sheet >= across.sheet
  layout = Layout {
    across,
    down,
    bleed: checked.bleed,
    margin: checked.margin,
    marks: checked.marks,
    paper: settings.paper,
    is_sideways,
    flips_left_to_right: is_portrait == (settings.flip is :long_edge),
    back_shift_x,
    back_shift_y,
  }

  if not layout.has_room_for_shift() { fail :shift_does_not_fit }
  layout
}

// Whether the back can move that far, and lose no part of a card or its bleed.
fn Layout.has_room_for_shift(self) -> Bool {
  // As seen from the front, it moves the opposite way in the direction that's flipped.
  (x, y) = (@back_shift_x, @back_shift_y)
  (right, down) = if @flips_left_to_right { (-x, y) } else { (x, -y) }
  @across.has_room_for(right, @margin + @bleed) and @down.has_room_for(down, @margin + @bleed)
}

// The settings that decide where the cards go, once their lengths have been checked.
type Checked {
  sheet_width: Extent,
  sheet_height: Extent,
  card_width: Extent,
  card_height: Extent,
  bleed: Length,
  gap: Length,
  margin: Length,
  marks: MarkStyle?,
  rotation: Rotation,
  // This is none if it's out of range, which is only reported if a card fits.
  back_shift: (Shift, Shift)?,
  given: ProofOnly<Settings>,
}
  claim @given.are_in_range()
  claim (@sheet_width, @sheet_height, @card_width, @card_height)
    == (@given.sheet_width, @given.sheet_height, @given.card_width, @given.card_height)
  claim (@bleed, @gap, @margin) == (@given.bleed, @given.gap, @given.margin)
  claim is_style_for(@marks, @given.marks) and @rotation == @given.rotation

fn check(settings: Settings) -> Checked fails BadSettings {
  claim succeeds == settings.are_in_range()

  Checked {
    sheet_width: Extent.of(settings.sheet_width) else fail :bad_size,
    sheet_height: Extent.of(settings.sheet_height) else fail :bad_size,
    card_width: Extent.of(settings.card_width) else fail :bad_size,
    card_height: Extent.of(settings.card_height) else fail :bad_size,
    bleed: Length.of(settings.bleed) else fail :bad_spacing,
    gap: Length.of(settings.gap) else fail :bad_spacing,
    margin: Length.of(settings.margin) else fail :bad_spacing,
    marks: check_marks(settings.marks),
    rotation: settings.rotation,
    back_shift: check_shift(settings.back_shift_x, settings.back_shift_y),
    given: proof_only(settings),
  }
}

fn check_marks(marks: Marks) -> MarkStyle? fails BadSettings {
  if marks.length == 0 { return none }
  MarkStyle {
    length: Extent.of(marks.length) else fail :bad_marks,
    thickness: Extent.of(marks.thickness) else fail :bad_marks,
    clearance: Extent.of(marks.clearance) else fail :bad_marks,
    color: marks.color,
  }
}

fn check_shift(x: Int, y: Int) -> (Shift, Shift)? { (try Shift.of(x), try Shift.of(y)) }

// Where the cards would go, if they lay that way round.
data Placement { across: Axis, down: Axis, is_sideways: Bool }

fn Checked.chosen_placement(self) -> Placement? {
  claim (result is not none) == @given.give_a_grid()
  claim if result is some(placement) { placement.follows(@given, @given.call_for_sideways()) }

  upright = @arrange(is_sideways: false)
  sideways = @arrange(is_sideways: true)
  match @rotation {
    :upright => upright
    :sideways => sideways
    :best_fit => if capacity(sideways) > capacity(upright) { sideways } else { upright }
  }
}

// Returns none if no card fits that way round.
fn Checked.arrange(self, is_sideways: Bool) -> Placement? {
  claim capacity(result) == @given.places(is_sideways)
  claim if result is some(placement) { placement.follows(@given, is_sideways) }

  border = @margin + (@marks?.reach(@bleed) else 0) + @bleed
  spacing = 2 * @bleed + @gap
  (width, height) = if is_sideways {
    (@card_height, @card_width)
  } else {
    (@card_width, @card_height)
  }

  Placement {
    across: try Axis.fit(@sheet_width, width, spacing, border),
    down: try Axis.fit(@sheet_height, height, spacing, border),
    is_sideways,
  }
}

fn capacity(placement: Placement?) -> Int {
  if placement is some(found) { found.across.count * found.down.count } else { 0 }
}

// Returns how much of a mark's thickness is outside its cut.
pub fn MarkStyle.overhang(self) -> Extent { @thickness.ceil_div(2) }

// Returns how far the marks stick out past a bleed. A thick one can do that by its side.
fn MarkStyle.reach(self, bleed: Length) -> Size { max(@clearance + @length, @overhang() - bleed) }

// The rest of this file says what the settings ask for. It's for claims, and calls none of the code
// above, so that one slip can't change both.

// Whether a job can be made with these settings.
pub spec fn Settings.are_good(self) -> Bool { @give_a_grid() and @have_a_good_shift() }

pub spec fn Settings.give_a_grid(self) -> Bool {
  @are_in_range() and @places(@call_for_sideways()) > 0
}

spec fn Settings.have_a_good_shift(self) -> Bool {
  (width, height) = @card_as_laid(@call_for_sideways())
  are_from(-(1 << 28), [@back_shift_x, @back_shift_y])
    and @leave_room(@sheet_width, width, @back_shift_x, is_flipped: @turn_like_a_page())
    and @leave_room(@sheet_height, height, @back_shift_y, is_flipped: not @turn_like_a_page())
}

// The front's odd spare pixel is at the far end, so the back's is at the near one if it's flipped.
spec fn Settings.leave_room(self, sheet: Int, card: Int, shift: Int, is_flipped: Bool) -> Bool {
  spare = sheet - 2 * @margin - @most_along(sheet, card) * (card + 2 * @bleed + @gap) + @gap
  before = (spare + Int(is_flipped)) / 2
  0 <= before + shift <= spare
}

spec fn Settings.are_in_range(self) -> Bool {
  are_from(1, [@sheet_width, @sheet_height, @card_width, @card_height])
    and are_from(0, [@bleed, @gap, @margin])
    and (@marks.length == 0 or are_from(1, [@marks.length, @marks.thickness, @marks.clearance]))
}

spec fn are_from(least: Int, lengths: [Int]) -> Bool {
  every length in lengths { least <= length <= 1 << 28 }
}

// The space that the margin and the marks need, between the sheet's edge and a bleed.
pub spec fn Settings.border(self) -> Int {
  if @marks.length == 0 { return @margin }
  @margin + max(@marks.clearance + @marks.length, (@marks.thickness + 1) / 2 - @bleed)
}

// The most cards that fit in a line.
spec fn Settings.most_along(self, sheet: Int, card: Int) -> Int {
  pitch = card + 2 * @bleed + @gap
  if pitch > 0 { max(sheet - 2 * @border() + @gap, 0) / pitch } else { 0 }
}

// The most cards that fit on a sheet, that way round.
spec fn Settings.places(self, is_sideways: Bool) -> Int {
  (width, height) = @card_as_laid(is_sideways)
  @most_along(@sheet_width, width) * @most_along(@sheet_height, height)
}

// The size of a cut card, across and down the sheet.
spec fn Settings.card_as_laid(self, is_sideways: Bool) -> (Int, Int) {
  if is_sideways { (@card_height, @card_width) } else { (@card_width, @card_height) }
}

spec fn Settings.call_for_sideways(self) -> Bool {
  @rotation is :sideways or (@rotation is :best_fit and @places(true) > @places(false))
}

// Whether the sheet is turned over around its left edge, and not its top one.
pub spec fn Settings.turn_like_a_page(self) -> Bool {
  match @flip {
    :long_edge => @sheet_height >= @sheet_width
    :short_edge => @sheet_height < @sheet_width
  }
}

// The size of a cut card that's held upright.
pub spec fn Layout.card_width(self) -> Int {
  if @is_sideways { @down.card } else { @across.card }
}

pub spec fn Layout.card_height(self) -> Int {
  if @is_sideways { @across.card } else { @down.card }
}

pub spec fn Layout.without_shift(self) -> Layout {
  Layout { ..self, back_shift_x: 0, back_shift_y: 0 }
}

// Where on the back the shift puts what lies against a column of the front. It can be off the
// sheet.
pub spec fn Layout.x_behind(self, x: Int) -> Int {
  @back_shift_x + if @flips_left_to_right { @across.sheet - 1 - x } else { x }
}

// The same, for a row.
pub spec fn Layout.y_behind(self, y: Int) -> Int {
  @back_shift_y + if @flips_left_to_right { y } else { @down.sheet - 1 - y }
}

// Whether a position is on the sheet, and not in its margin.
pub spec fn Layout.is_printable(self, x: Int, y: Int) -> Bool {
  @margin <= x < @across.sheet - @margin and @margin <= y < @down.sheet - @margin
}

// Whether the grid's first and last pixels can be printed on the back, and so all those between.
pub spec fn Layout.keeps_backs_whole(self) -> Bool {
  @is_printable(@x_behind(@across.start - @bleed), @y_behind(@down.start - @bleed))
    and @is_printable(@x_behind(@last_pixel(@across)), @y_behind(@last_pixel(@down)))
}

spec fn Layout.last_pixel(self, line: Axis) -> Int {
  line.first_pixel(line.count - 1) + line.card + @bleed - 1
}

// Whether this is the grid that the settings ask for. It leaves no field free.
pub spec fn Layout.follows(self, settings: Settings) -> Bool {
  placement = Placement { across: @across, down: @down, is_sideways: @is_sideways }
  placement.follows(settings, settings.call_for_sideways())
    and @card_width() == settings.card_width
    and @card_height() == settings.card_height
    and @bleed == settings.bleed
    and @margin == settings.margin
    and is_style_for(@marks, settings.marks)
    and @paper == settings.paper
    and @flips_left_to_right == settings.turn_like_a_page()
    and @back_shift_x == settings.back_shift_x
    and @back_shift_y == settings.back_shift_y
}

spec fn Placement.follows(self, settings: Settings, is_sideways: Bool) -> Bool {
  @is_sideways == is_sideways
    and (@across.card, @down.card) == settings.card_as_laid(is_sideways)
    and is_line_for(@across, settings, settings.sheet_width)
    and is_line_for(@down, settings, settings.sheet_height)
}

spec fn is_line_for(line: Axis, settings: Settings, sheet: Int) -> Bool {
  line.sheet == sheet
    and line.spacing == 2 * settings.bleed + settings.gap
    and line.count == settings.most_along(sheet, line.card)
    and line.is_centered()
    and line.keeps_clear(settings.border() + settings.bleed)
}

spec fn is_style_for(style: MarkStyle?, marks: Marks) -> Bool {
  checked = style else return marks.length == 0
  checked.length == marks.length
    and checked.thickness == marks.thickness
    and checked.clearance == marks.clearance
    and checked.color == marks.color
}
