// The queue of copies that are waiting to be printed, which never holds more than a strip of cards.

import ./axis { Extent }

pub type Copies = Int where it >= 0

// The copies of a card share its artwork, and those that don't fit in this strip are only counted.
pub type Strip<Card: Owned> {
  pub readonly columns: Extent,
  // The cards from left to right. Any columns after these are blank.
  pub readonly cards: List<Frozen<Card>>,
  // How many more copies of the last card go in later strips.
  overflow: Copies,
}
  claim @cards.size <= @columns
  claim if @overflow > 0 { @cards.size == @columns }

// The number of copies in the queue.
pub spec fn Strip.queue_size(self) -> Int { @cards.size + @overflow }

// The card of the queue's nth copy.
pub spec fn Strip.queued(self, n: Int) -> Frozen<Card> { @cards[min(n, @cards.size - 1)] }

pub fn Strip.new(columns: Extent) -> Strip<Card> {
  claim result.queue_size() == 0

  Strip { columns, cards: [], overflow: 0 }
}

pub fn Strip.is_full(self) -> Bool { @cards.size == @columns }

pub fn Strip.add(edit self, take card: Card, copies: Copies) {
  require not @is_full()

  // Exactly that many copies join the end of the queue.
  claim @queue_size() == (old self).queue_size() + copies
  claim every n in 0..(old self).queue_size() { identical(@queued(n), (old self).queued(n)) }
  claim every n in (old self).queue_size()..@queue_size() { identical(@queued(n).value, old card) }

  @fill(Frozen.of(card), copies)
}

// Moves on to the next strip, once this one has been printed.
pub fn Strip.advance(edit self) {
  // The copies that were printed leave the queue, and no others do.
  claim @queue_size() == (old self).queue_size() - old @cards.size
  claim every n in 0..@queue_size() {
    identical(@queued(n), (old self).queued(n + old @cards.size))
  }

  last = @cards.pop() else return
  @cards.clear()
  @fill(last, replace(edit @overflow, 0))
}

fn Strip.fill(edit self, card: Frozen<Card>, copies: Copies) {
  fitting = min(copies, @columns - @cards.size)
  @cards.grow_by(fitting, card)
  @overflow = copies - fitting
}
