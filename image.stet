// Artwork as the caller pushed it. Only claims use this, so none of it is ever stored.

import ./layout { Pixel }

// `rows` are those that have been pushed so far, from the top down.
pub spec data Image { width: Int, height: Int, rows: List<List<Pixel>> }

pub spec fn Image.is_whole(self) -> Bool { @rows.size == @height }

pub spec fn Image.with_row(self, row: [Pixel]) -> Image { Image { ..self, rows: @rows + [row] } }

// Returns none if there's no such pixel, or it hasn't been pushed yet.
pub spec fn Image.pixel(self, x: Int, y: Int) -> Pixel? { (try @rows.get(y)).get(x) }
