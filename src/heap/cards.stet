// The card table. The heap is divided into cards of a few words each, and a card is marked while it
// may hold a pointer from an old object to a young one.
//
// Marked cards are also kept in a queue, so that a minor collection doesn't have to search a table
// that grows with the world.
import ./value { Address }

pub const card_size = 8

// There's one bit for each card, so that the table stays in the processor's cache.
pub type Cards { marks: List<u64>, pub readonly queue: List<Size> }
  // A minor collection is told of every marked card.
  claim every card: Size {
    if is_set(@marks, card) { @queue.has(card) }
  }
  // It's told of each only once, since it mustn't scan a word twice.
  claim every card in @queue { is_set(@marks, card) }
  claim every later in 0..@queue.size {
    every index in 0..later { @queue[index] != @queue[later] }
  }

const words_per_block = 64 * card_size

// Returns a table for a heap of this many words, with no card marked.
pub fn Cards.new(words: Size) -> Cards {
  Cards { marks: List.filled(words.ceil_div(words_per_block), 0), queue: [] }
}

// Makes the table large enough for a heap of this many words.
pub fn Cards.cover(edit self, words: Size) {
  claim every address: Address { @is_marked(address) == (old self).is_marked(address) }

  @marks.grow_to(words.ceil_div(words_per_block), 0)
}

fn bit_of(card: Size) -> u64 { u64(1) << (card % 64) }

fn is_set(marks: [u64], card: Size) -> Bool {
  marks.get(card / 64) is some(block) and (block & bit_of(card)) != 0
}

pub fn Cards.is_marked(self, address: Address) -> Bool { is_set(@marks, address / card_size) }

// Marks the card that the address is on.
pub inline fn Cards.mark(edit self, address: Address) {
  claim @is_marked(address)
  claim every card in @queue { card == address / card_size or (old @queue).has(card) }
  claim every other: Address {
    if (old self).is_marked(other) { @is_marked(other) }
  }

  card = address / card_size
  if (@marks[card / 64] & bit_of(card)) != 0 { return }
  @marks[card / 64] |= bit_of(card)
  @queue.push(card)
}

// Clears every mark, and returns the numbers of the cards that had one.
pub fn Cards.take_marked(edit self) -> List<Size> {
  claim result == old @queue and @queue.is_empty()
  claim every address: Address {
    if (old self).is_marked(address) { result.has(address / card_size) }
  }

  for card in @queue { @marks[card / 64] = 0 }
  @queue.take()
}

test "a card is queued once, however many of its words change" {
  var cards = Cards.new(27)
  for address in [26, 7, 0, 24] { cards.mark(address) }
  expect cards.is_marked(5) and not cards.is_marked(8)
  expect cards.take_marked() == [3, 0]
  expect not cards.is_marked(5) and cards.take_marked().is_empty()
}
