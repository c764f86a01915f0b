// The bleed that an image comes with, and the part of the image that's worth keeping.

import ./axis { Extent, Length }

// How far an image goes past the cut card, at each of its edges as it's pushed.
pub data OwnBleed { left: Int = 0, top: Int = 0, right: Int = 0, bottom: Int = 0 }

// One direction of an image, which has some own bleed, the cut card, and more own bleed.
pub type Span { pub readonly size: Extent, pub readonly before: Length, pub readonly after: Length }
  where before + after < size

// Returns none if a length is out of range, or if nothing is left for the card.
pub fn Span.of(size: Int, before: Int, after: Int) -> Span? {
  whole = try Extent.of(size)
  (first, last) = (try Length.of(before), try Length.of(after))
  if first + last >= whole { return none }
  Span { size: whole, before: first, after: last }
}

pub fn Span.card(self) -> Extent { @size - @before - @after }

// Returns the span without the own bleed that goes further than `bleed`.
pub fn Span.trimmed(self, bleed: Length) -> Span {
  (before, after) = (min(@before, bleed), min(@after, bleed))
  Span { size: before + @card() + after, before, after }
}

// Returns where that part of the span begins and ends.
pub fn Span.kept(self, bleed: Length) -> (Length, Length) {
  (max(@before - bleed, 0), @size - max(@after - bleed, 0))
}

pub fn Span.reversed(self) -> Span { Span { ..self, before: @after, after: @before } }
