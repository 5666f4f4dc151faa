// The minor collector. It copies the young objects that can be reached from the roots and the
// marked cards, and never looks at the rest.
//
// It goes depth first, so that an object lands just before what it points to, and the story can
// later fetch both from memory at once.
part of heap

// How many cards ahead to ask the processor for.
const cards_ahead = 16

fn Heap.collect_minor(edit self) {
  started = Clock.monotonic()
  @stats.cards_scanned += @cards.queue.size
  @stats.ages_used[@promotion_age - 1] += 1

  first_promoted = @old_space.top
  @survived.fill(0)
  @update_roots((edit heap, value) => if heap.is_young(value) {
    heap.forward(value)
  } else {
    value
  })

  @scan_cards(first_promoted)
  @scan_pending()

  @nursery.top = @nursery.start
  swap(edit @survivors, edit @spare)
  @spare.top = @spare.start

  // Half of the space is left for the next collection's new survivors.
  @promotion_age = next_promotion_age(@survived, (@spare.end - @spare.start) / 2)

  @stats.collections += 1
  @stats.copied += @survived.sum()
  @stats.promoted += @old_space.top - first_promoted
  @stats.minor.add(Clock.monotonic() - started)
}

// Words from `end` on are left to `scan_pending`, since forwarding a word twice would copy a copy.
fn Heap.scan_cards(edit self, end: Address) {
  marked = @cards.take_marked()
  for done, card in marked {
    if marked.get(done + cards_ahead) is some(later) {
      @words.prefetch(later * card_size)
      @words.prefetch(later * card_size + card_size - 1)
    }

    start = card * card_size
    var young = @young_words(start)
    while young != 0 {
      address = start + young.trailing_zeros()
      if address >= end { break }
      @scan_word(address)
      if not @pending.is_empty() { @scan_pending() }
      young &= young - 1
    }
  }
}

// Returns a bit for each word of the card that points to a young object.
inline fn Heap.young_words(self, start: Size) -> u32 {
  card = @words[start..start + card_size]
  var bits: u32 = 0
  for offset in 0..card_size { bits |= u32(@is_young(card[offset])) << offset }
  bits
}

fn Heap.scan_pending(edit self) {
  while @pending.pop() is some(address) { @scan_word(address) }
}

// This goes through the write barrier, which marks the card again if the target is still young.
inline fn Heap.scan_word(edit self, address: Size) { @store(address, @forward(@words[address])) }

// Returns what a pointer to a young object becomes in this collection. The object is copied the
// first time that it's met, and its old header is replaced by a pointer to the copy.
inline fn Heap.forward(edit self, value: Value) -> Value {
  from = address_of(value)
  first_word = @words[from]
  if first_word.address() is not none { return first_word }

  header = Header.of_word(first_word)
  if header.is_stub() { return @forward_stub(from) }
  age = header.age() + 1
  size = header.size()
  @survived[header.age()] += size
  stays_young = age < @promotion_age and @spare.has_room(size)
  to = if stays_young { @spare.take_words(size) } else { @old_space.take_words(size) }
  @words[to] = header.with_age(age).word()

  // The first field is added last, so that it's the first to be followed.
  for offset in reverse 1..size {
    field = @words[from + offset]
    @words[to + offset] = field
    if @is_young(field) { @pending.push(to + offset) }
  }

  @words[from] = value.moved_to(to)
  value.moved_to(to)
}

fn Heap.forward_stub(edit self, stub: Address) -> Value {
  body = @words[stub + 1]
  @words[stub] = if @is_young(body) { @forward(body) } else { body }
  @words[stub]
}
