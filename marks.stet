// Paints a sheet's paper and cut marks.

import ./axis { Axis, Length }
import ./layout { Layout, MarkStyle, Pixel, Settings }

// Whether a position is within the thickness of a mark that runs across this axis.
fn is_on_cut(style: MarkStyle, line: Axis, position: Length) -> Bool {
  claim result == is_across_a_cut(style, line, position)

  line.is_near_cut(position, inside: style.thickness - style.overhang(), outside: style.overhang())
}

// Whether a position is within the length of a mark that runs along this axis.
fn is_in_reach(style: MarkStyle, bleed: Length, line: Axis, position: Length) -> Bool {
  claim result == is_just_clear_of_cards(style, bleed, line, position)

  0 < line.distance(position) - bleed - style.clearance <= style.length
}

// Returns a pixel of a sheet that has no cards on it.
pub fn pixel_at(layout: Layout, x: Length, y: Length) -> Pixel {
  claim result
    == if layout.marks is some(style) and is_marked(layout, style, x, y) {
      style.color
    } else {
      layout.paper
    }

  style = layout.marks else return layout.paper
  is_vertical =
    is_in_reach(style, layout.bleed, layout.down, y) and is_on_cut(style, layout.across, x)
  is_horizontal =
    is_in_reach(style, layout.bleed, layout.across, x) and is_on_cut(style, layout.down, y)
  if is_vertical or is_horizontal { style.color } else { layout.paper }
}

// These three say where the marks belong, without the code's helpers.
spec fn is_marked(layout: Layout, style: MarkStyle, x: Int, y: Int) -> Bool {
  (is_across_a_cut(style, layout.across, x)
      and is_just_clear_of_cards(style, layout.bleed, layout.down, y))
    or (is_across_a_cut(style, layout.down, y)
      and is_just_clear_of_cards(style, layout.bleed, layout.across, x))
}

// Half of a mark's thickness is on each side of its cut, and an odd pixel is outside the card.
spec fn is_across_a_cut(style: MarkStyle, line: Axis, position: Int) -> Bool {
  inside = style.thickness / 2
  any index in 0..line.count {
    line.is_within(index, position, style.thickness - inside)
      and not line.is_within(index, position, -inside)
  }
}

spec fn is_just_clear_of_cards(style: MarkStyle, bleed: Length, line: Axis, position: Int) -> Bool {
  clear = bleed + style.clearance
  every index in 0..line.count { not line.is_within(index, position, clear) }
    and any index in 0..line.count { line.is_within(index, position, clear + style.length) }
}

// There's bare paper under every card and its bleed, and for the clearance all around them.
pub proof fn never_touch_a_card(
  layout: Layout,
  column: Length,
  strip: Length,
  x: Length,
  y: Length,
) {
  require column < layout.across.count, strip < layout.down.count
  require layout.across.is_within(column, x, layout.bleed + (layout.marks?.clearance else 1))
  require layout.down.is_within(strip, y, layout.bleed + (layout.marks?.clearance else 1))

  claim pixel_at(layout, x, y) == layout.paper
}

pub proof fn stay_out_of_the_margin(settings: Settings, layout: Layout, x: Length, y: Length) {
  require settings.are_good(), layout.follows(settings)
  require min(x, y) < settings.margin
    or x >= settings.sheet_width - settings.margin
    or y >= settings.sheet_height - settings.margin

  claim pixel_at(layout, x, y) == layout.paper

  if layout.marks is some(style) {
    end_at_the_margin(style, layout.bleed, layout.across, settings.margin, settings.border(), x)
    end_at_the_margin(style, layout.bleed, layout.down, settings.margin, settings.border(), y)
  }
}

proof fn end_at_the_margin(
  style: MarkStyle,
  bleed: Length,
  line: Axis,
  margin: Int,
  border: Int,
  position: Int,
) {
  require line.keeps_clear(border + bleed)
  require border - margin >= max(style.clearance + style.length, (style.thickness + 1) / 2 - bleed)

  claim if position < margin or position >= line.sheet - margin {
    not is_across_a_cut(style, line, position)
      and not is_just_clear_of_cards(style, bleed, line, position)
  }
}

// Every cut has a mark at both of its ends, whose whole length is on the sheet.
pub proof fn point_at_every_cut(settings: Settings, layout: Layout, x: Int, y: Int) {
  require settings.are_good(), layout.follows(settings), settings.marks.length > 0
  require (is_beside_a_card(layout.across, x) and is_past_the_grid(settings, layout.down, y))
    or (is_beside_a_card(layout.down, y) and is_past_the_grid(settings, layout.across, x))

  claim 0 <= x < settings.sheet_width and 0 <= y < settings.sheet_height
  claim pixel_at(layout, x, y) == settings.marks.color

  if layout.marks is some(style) {
    prove if is_beside_a_card(layout.across, x) { is_across_a_cut(style, layout.across, x) }
    prove if is_beside_a_card(layout.down, y) { is_across_a_cut(style, layout.down, y) }
    prove if is_past_the_grid(settings, layout.across, x) {
      is_just_clear_of_cards(style, layout.bleed, layout.across, x)
    }

    prove if is_past_the_grid(settings, layout.down, y) {
      is_just_clear_of_cards(style, layout.bleed, layout.down, y)
    }
  }
}

spec fn is_beside_a_card(line: Axis, position: Int) -> Bool {
  any index in 0..line.count {
    position == line.first_pixel(index) - 1 or position == line.first_pixel(index) + line.card
  }
}

// Whether a position is where a mark should be, before the first card or after the last.
spec fn is_past_the_grid(settings: Settings, line: Axis, position: Int) -> Bool {
  clear = settings.bleed + settings.marks.clearance
  before = line.first_pixel(0) - clear
  after = line.first_pixel(line.count - 1) + line.card + clear
  before - settings.marks.length <= position < before
    or after <= position < after + settings.marks.length
}

pub fn paint_row(layout: Layout, y: Length, edit row: [Pixel]) {
  require row.size == layout.across.sheet

  claim every x in 0..row.size { row[x] == pixel_at(layout, x, y) }

  if has_marks(layout, y) {
    for x in 0..row.size { row[x] = pixel_at(layout, x, y) }
  } else {
    row.fill(layout.paper)
  }
}

fn has_marks(layout: Layout, y: Length) -> Bool {
  style = layout.marks else return false
  is_on_cut(style, layout.down, y) or is_in_reach(style, layout.bleed, layout.down, y)
}
