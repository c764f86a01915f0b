// Poker cards on A4, at 300 pixels an inch.
const poker = Settings { sheet_width: 2480, sheet_height: 3508, card_width: 750, card_height: 1050 }
const hairlines = Marks { length: 30, thickness: 2, clearance: 6 }

fn grid(settings: Settings) -> (Int, Int, Bool) {
  layout = Layout(settings)
  (layout.across.count, layout.down.count, layout.is_sideways)
}

test "cards are laid sideways only if more of them fit" {
  expect grid(poker) == (3, 3, false)
  expect grid(Settings { ..poker, bleed: 36, margin: 60 }) == (2, 4, true)
  expect grid(Settings { ..poker, sheet_height: 2480 }) == (3, 2, false)
}

test "a rotation that's asked for is kept, even if it fits fewer cards or none" {
  expect grid(Settings { ..poker, rotation: :sideways }) == (2, 4, true)
  expect grid(Settings { ..poker, bleed: 36, margin: 60, rotation: :upright }) == (2, 3, false)

  low = Settings { ..poker, sheet_height: 800 }
  expect grid(low) == (2, 1, true)
  expect grid(Settings { ..low, rotation: :upright }) fails :card_does_not_fit
}

test "marks need room inside the margin" {
  snug = Settings { ..poker, marks: hairlines, margin: 79, rotation: :upright }
  expect grid(snug) == (3, 3, false)
  expect grid(Settings { ..snug, margin: 80 }) == (2, 3, false)
  expect grid(Settings { ..snug, marks: Marks { ..hairlines, thickness: 72 } }) == (3, 3, false)
  expect grid(Settings { ..snug, marks: Marks { ..hairlines, thickness: 73 } }) == (2, 3, false)
}

fn flips_left_to_right(sheet_width: Int, sheet_height: Int, flip: Flip) -> Bool {
  Layout(Settings { ..poker, sheet_width, sheet_height, flip }).flips_left_to_right
}

test flips_left_to_right {
  2000, 3000, :long_edge  => true
  2000, 3000, :short_edge => false
  3000, 2000, :long_edge  => false
  3000, 2000, :short_edge => true
  2000, 2000, :long_edge  => true
  2000, 2000, :short_edge => false
}

test "a size or a mark that's out of range is refused" {
  bad = each(Int.min_value(), -1, 0, (1 << 28) + 1, Int.max_value())
  expect grid(Settings { ..poker, sheet_width: bad }) fails :bad_size
  expect grid(Settings { ..poker, sheet_height: bad }) fails :bad_size
  expect grid(Settings { ..poker, card_width: bad }) fails :bad_size
  expect grid(Settings { ..poker, card_height: bad }) fails :bad_size
  expect grid(Settings { ..poker, marks: Marks { ..hairlines, thickness: bad } }) fails :bad_marks
  expect grid(Settings { ..poker, marks: Marks { ..hairlines, clearance: bad } }) fails :bad_marks
}

test "a length that's out of range is refused" {
  bad = each(Int.min_value(), -1, (1 << 28) + 1, Int.max_value())
  expect grid(Settings { ..poker, bleed: bad }) fails :bad_spacing
  expect grid(Settings { ..poker, gap: bad }) fails :bad_spacing
  expect grid(Settings { ..poker, margin: bad }) fails :bad_spacing
  expect grid(Settings { ..poker, marks: Marks { ..hairlines, length: bad } }) fails :bad_marks
}

test "a shift that's out of range is refused, after every other reason" {
  bad = each(Int.min_value(), -(1 << 28) - 1, (1 << 28) + 1, Int.max_value())
  other = each(0, 1 << 28)
  (back_shift_x, back_shift_y) = each((bad, other), (other, bad))
  shifted = Settings { ..poker, back_shift_x, back_shift_y }
  expect grid(shifted) fails :bad_shift
  expect grid(Settings { ..shifted, card_width: 0 }) fails :bad_size
  expect grid(Settings { ..shifted, bleed: -1 }) fails :bad_spacing
  expect grid(Settings { ..shifted, marks: Marks { length: 1 } }) fails :bad_marks
  expect grid(Settings { ..shifted, sheet_width: 1 }) fails :card_does_not_fit
}

test "a shift can take a bleed up to the margin, and no further" {
  // Inside the margin, the front has 2 spare pixels at the left, 3 at the right, 4 at the top and 5
  // at the bottom.
  uneven = Settings { ..poker, sheet_width: 763, sheet_height: 1067, bleed: 1, margin: 3 }
  (flip, left, right, up, down) = each((Flip.long_edge, 3, 2, 4, 5), (Flip.short_edge, 2, 3, 5, 4))
  (x, y) = (each(-7..8), each(-7..8))
  shifted = Settings { ..uneven, flip, back_shift_x: x, back_shift_y: y }
  if -left <= x <= right and -up <= y <= down {
    expect grid(shifted) == (1, 1, false)
  } else {
    expect grid(shifted) fails :shift_does_not_fit
  }
}

test "the longest shifts are in range, but no sheet has room for them" {
  far = each(-(1 << 28), 1 << 28)
  expect grid(Settings { ..poker, back_shift_x: far }) fails :shift_does_not_fit
  expect grid(Settings { ..poker, back_shift_y: far }) fails :shift_does_not_fit
}

test "the grid isn't changed to make room for a shift" {
  expect grid(Settings { ..poker, back_shift_x: 115 }) == (3, 3, false)
  expect grid(Settings { ..poker, back_shift_x: 116 }) fails :shift_does_not_fit
  expect grid(Settings { ..poker, back_shift_x: 116, rotation: :sideways }) == (2, 4, true)
}
