type Columns = Int where 1 <= it <= 5
type FewCopies = Int where 0 <= it <= 12

// Returns the strips for a deck whose cards are numbered from 0.
fn strips(columns: Columns, orders: [FewCopies]) -> List<List<Int>> {
  var strip = Strip<Int>.new(columns), printed = List<List<Int>>()
  for card, copies in orders {
    strip.add(card, copies)
    while strip.is_full() {
      printed.push(strip.cards.map(shared => shared.value))
      strip.advance()
    }
  }

  printed + [strip.cards.map(shared => shared.value)]
}

expect strips(3, [2, 0, 5, 1]) == [[0, 0, 2], [2, 2, 2], [2, 3]]

test "the strips hold every copy, in order" (columns: Columns, orders: List<FewCopies>) {
  var expected = List<Int>()
  for card, copies in orders { expected.grow_by(copies, card) }
  expect strips(columns, orders).flatten() == expected
}

test "the largest order takes no more room than a strip" {
  var strip = Strip<Int>.new(3)
  strip.add(7, 1)
  strip.add(8, Int.max_value())
  strip.advance()
  expect strip.cards.map(shared => shared.value) == [8, 8, 8]
  expect strip.overflow == Int.max_value() - 5
}
