// Where the cards lie along one direction of a sheet. Two of these make the grid.

// The longest side for which an image's area still fits in a list's size.
pub const max_length = 1 << 28

pub type Length = Int where 0 <= it <= max_length
pub type Extent = Int where 1 <= it <= max_length
pub type Shift = Int where -max_length <= it <= max_length

// The space between two cut cards, which is two bleeds and a gap.
pub type Spacing = Int where 0 <= it <= 3 * max_length

// A centered line of `count` cut cards.
pub type Axis {
  pub readonly sheet: Extent,
  pub readonly card: Extent,
  pub readonly spacing: Spacing,
  pub readonly count: Extent,
  // Where the first card begins.
  pub readonly start: Length,
}
  claim @start + @count * (@card + @spacing) - @spacing <= @sheet

// Fits as many cards as it can, and keeps `border` clear at both ends. Returns none if none fits.
pub fn Axis.fit(sheet: Extent, card: Extent, spacing: Spacing, border: Size) -> Axis? {
  claim (result is none) == (card + 2 * border > sheet)
  claim if result is some(axis) {
    axis.sheet == sheet and axis.card == card and axis.spacing == spacing
  }

  claim if result is some(axis) { axis.keeps_clear(border) and axis.is_centered() }

  // There's no room for one more.
  claim if result is some(axis) {
    (axis.count + 1) * card + axis.count * spacing + 2 * border > sheet
  }

  pitch = card + spacing
  room = sheet - 2 * border + spacing
  if room < pitch { return none }
  Axis { sheet, card, spacing, count: room / pitch, start: border + room % pitch / 2 }
}

pub spec fn Axis.keeps_clear(self, border: Int) -> Bool {
  @start >= border and @first_pixel(@count - 1) + @card <= @sheet - border
}

// Whether that much bleed at both ends of every card stays on the sheet, and off any other bleed.
pub spec fn Axis.allows_bleed(self, bleed: Int) -> Bool {
  @keeps_clear(bleed) and @spacing >= 2 * bleed
}

// An odd pixel goes to the far end.
pub spec fn Axis.is_centered(self) -> Bool {
  used = @count * @card + (@count - 1) * @spacing
  0 <= @sheet - used - 2 * @start <= 1
}

// Where a card's artwork begins. This repeats `card_start` on purpose, so that claims can check it.
pub spec fn Axis.first_pixel(self, index: Int) -> Int { @start + index * (@card + @spacing) }

// Whether a position is on a card's artwork, or no more than `reach` pixels outside it.
pub spec fn Axis.is_within(self, index: Int, position: Int, reach: Int) -> Bool {
  -reach <= position - @first_pixel(index) < @card + reach
}

fn Axis.pitch(self) -> Int { @card + @spacing }

// Returns the position of a card's first pixel of artwork.
pub fn Axis.card_start(self, index: Length) -> Int { @start + index * @pitch() }

// Returns the position just past a card's artwork.
pub fn Axis.card_end(self, index: Length) -> Int { @card_start(index) + @card }

// Whether the cards still keep `border` clear at both ends, once they've moved that far along.
pub fn Axis.has_room_for(self, shift: Shift, border: Size) -> Bool {
  @start + shift >= border and @card_end(@count - 1) + shift <= @sheet - border
}

// Returns how far a position is outside a card's artwork. That's 1 for the pixel just outside a
// cut, 0 for the one just inside, and less toward the card's middle.
pub fn Axis.distance_from(self, index: Length, position: Length) -> Int {
  offset = position - @card_start(index)
  max(-offset, offset - @card + 1)
}

// Returns how far a position is outside the nearest card.
pub fn Axis.distance(self, position: Length) -> Int {
  claim every index in 0..@count { result <= @distance_from(index, position) }
  claim any index in 0..@count { result == @distance_from(index, position) }

  @distance_from(@nearest_card(position), position)
}

// Two cards share the space between them, and a border belongs to the card at that end.
fn Axis.nearest_card(self, position: Length) -> Length {
  (position - @start + @spacing / 2).floor_div(@pitch()).clamp(0, @count - 1)
}

// Whether a position is within that many pixels of any card's cut, on the inside or the outside.
pub fn Axis.is_near_cut(self, position: Length, inside: Length, outside: Length) -> Bool {
  claim result == any index in 0..@count { -inside < @distance_from(index, position) <= outside }

  // Where cards touch, a pixel that's inside one is just outside its neighbor.
  nearest = @nearest_card(position)
  [nearest - 1, nearest, nearest + 1].any(index => {
    0 <= index < @count and -inside < @distance_from(index, position) <= outside
  })
}
