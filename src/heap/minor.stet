// The minor collector. It copies the young objects that can be reached from the roots and the
// marked cards, and never looks at the rest.
//
// It goes depth first, so that an object lands just before what it points to, and the story can
// later fetch both from memory at once.
part of heap

// How many cards ahead to ask the processor for.
const cards_ahead = 16

fn Heap.collect_minor(edit self) {
  claim if (old self).is_sound() {
    @is_sound() and @nursery.top == @nursery.start and @nursery.end == old @nursery.end
  }

  started = Clock.monotonic()
  @stats.cards_scanned += @cards.queue.size
  @stats.roots_scanned += @roots.size + @statics.start
  @stats.ages_used[@promotion_age - 1] += 1

  first_promoted = @old_space.top
  @survived.fill(0)
  @scan_cards()
  @scan_roots()
  @scan_pending()

  @nursery.top = @nursery.start
  swap(edit @survivors, edit @spare)
  @spare.top = @spare.start

  // Half of the space is left for the next collection's new survivors.
  @promotion_age = next_promotion_age(@survived, (@spare.end - @spare.start) / 2)

  @stats.collections += 1
  @stats.copied += @survived.sum()
  @stats.promoted += @old_space.top - first_promoted
  @stats.minor.add(Clock.monotonic() - started)
}

fn Heap.scan_roots(edit self) {
  claim if (old self).is_laid_out() { @advances(old self) }

  @clear_unused_registers()
  for register in 0..@live_registers {
    if @is_young(@words[register]) { @set_register(register, @forward(@words[register])) }
  }

  for index in 0..@roots.size {
    if @is_young(@roots[index]) { @roots[index] = @forward(@roots[index]) }
  }
}

// Words that are promoted meanwhile are left to `scan_pending`, since forwarding a word twice would
// copy a copy.
fn Heap.scan_cards(edit self) {
  claim if (old self).is_sound() { @follows(old self) and @is_on_track() }

  end = @old_space.top
  marked = @cards.take_marked()
  for done, card in marked {
    invariant if (old self).is_sound() {
      @follows(old self) and every address in 0..@old_space.top {
        @is_attended(address) or (address < end and marked[done..].has(address / card_size))
      }
    }

    if marked.get(done + cards_ahead) is some(later) {
      @words.prefetch(later * card_size)
      @words.prefetch(later * card_size + card_size - 1)
    }

    start = card * card_size
    var young = @young_words(start)
    while young != 0 {
      invariant young < 1 << card_size
      invariant if (old self).is_sound() {
        @follows(old self) and every address in 0..@old_space.top {
          @is_attended(address)
            or (address < end and marked[done + 1..].has(address / card_size))
            or (address < end
              and address / card_size == card
              and has_bit(young, address % card_size))
        }
      }

      address = start + young.trailing_zeros()
      if address >= end { break }
      @scan_word(address)
      if not @pending.is_empty() { @scan_pending() }
      young &= young - 1
    }
  }
}

// Returns a bit for each word of the card that points to a young object.
inline fn Heap.young_words(self, start: Size) -> u32 {
  claim result < 1 << card_size
  claim every offset in 0..card_size {
    has_bit(result, offset) == @is_young(@words[start + offset])
  }

  card = @words[start..start + card_size]
  var bits: u32 = 0
  for offset in 0..card_size { bits |= u32(@is_young(card[offset])) << offset }
  bits
}

fn Heap.scan_pending(edit self) {
  claim @pending.is_empty()
  claim if (old self).is_laid_out() { @advances(old self) }

  while @pending.pop() is some(address) {
    invariant if (old self).is_laid_out() { @advances(old self) }

    @scan_word(address)
  }
}

// This goes through the write barrier, which marks the card again if the target is still young.
inline fn Heap.scan_word(edit self, address: Size) {
  claim if (old self).is_laid_out() { @advances(old self) and @is_covered(address) }

  @store(address, @forward(@words[address]))
}

// Returns what a pointer to a young object becomes in this collection. The object is copied the
// first time that it's met, and its old header is replaced by a pointer to the copy.
inline fn Heap.forward(edit self, value: Value) -> Value {
  claim if (old self).is_laid_out() { @advances(old self) and @has_old_words_of(old self) }

  from = address_of(value)
  if not @statics.end <= from < @old_space.start { panic("only a young object is forwarded") }
  first_word = @words[from]
  if first_word.address() is not none { return first_word }

  header = Header.of_word(first_word)
  if header.is_stub() { return @forward_stub(from) }
  age = header.age() + 1
  size = header.size()
  @survived[header.age()] += size
  stays_young = age < @promotion_age and @spare.has_room(size)
  to = if stays_young { @spare.take_words(size) } else { @old_space.take_words(size) }
  @words[to] = header.with_age(age).word()

  // The first field is added last, so that it's the first to be followed.
  for offset in reverse 1..size {
    invariant if (old self).is_laid_out() {
      @follows(old self) and @has_old_words_of(old self) and every address in 0..@old_space.top {
        if address >= old @old_space.top or (old self).is_attended(address) {
          @is_attended(address) or (to < address < to + offset)
        }
      }
    }

    field = @words[from + offset]
    @words[to + offset] = field
    if @is_young(field) { @pending.push(to + offset) }
  }

  @words[from] = value.moved_to(to)
  value.moved_to(to)
}

fn Heap.forward_stub(edit self, stub: Address) -> Value {
  require @statics.end <= stub < @old_space.start
  claim if (old self).is_laid_out() { @advances(old self) and @has_old_words_of(old self) }

  body = @words[stub + 1]
  @words[stub] = if @is_young(body) { @forward(body) } else { body }
  @words[stub]
}

spec fn has_bit(bits: u32, offset: Int) -> Bool { 0 <= offset < 32 and ((bits >> offset) & 1) == 1 }

// The word is covered, or will be once the pending fields have been scanned.
spec fn Heap.is_attended(self, address: Address) -> Bool {
  @is_covered(address) or @pending.has(address)
}

spec fn Heap.is_on_track(self) -> Bool {
  @is_laid_out() and every address in 0..@old_space.top { @is_attended(address) }
}

// While objects are being copied, no space changes its bounds, and the old generation only grows.
spec fn Heap.follows(self, earlier: Heap) -> Bool {
  @is_laid_out()
    and @nursery == earlier.nursery
    and @statics == earlier.statics
    and @old_space.start == earlier.old_space.start
    and @old_space.top >= earlier.old_space.top
}

// No word that was attended to has been forgotten, and nor has any that was promoted since.
spec fn Heap.advances(self, earlier: Heap) -> Bool {
  @follows(earlier) and every address in 0..@old_space.top {
    if address >= earlier.old_space.top or earlier.is_attended(address) { @is_attended(address) }
  }
}

spec fn Heap.has_old_words_of(self, earlier: Heap) -> Bool {
  identical(@cards, earlier.cards) and every address in 0..earlier.old_space.top {
    if earlier.needs_card(address) { @words.get(address) == earlier.words.get(address) }
  }
}
