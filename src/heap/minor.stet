// The minor collector. It copies the young objects that can be reached from the roots and the
// marked cards, breadth first (Cheney's algorithm), and never looks at the rest.
part of heap

fn Heap.collect_minor(edit self) {
  claim if (old self).is_sound() {
    @is_sound() and @nursery.top == @nursery.start and @nursery.end == old @nursery.end
  }

  started = Clock.monotonic()
  @stats.cards_scanned += @cards.queue.size
  @stats.ages_used[@promotion_age - 1] += 1

  first_promoted = @old_space.top
  @survived.fill(0)
  @update_roots((edit heap, value) => heap.forward(value))
  @scan_cards(first_promoted)
  @scan_copies(first_promoted)

  @nursery.top = @nursery.start
  swap(edit @survivors, edit @spare)
  @spare.top = @spare.start

  // Half of the space is left for the next collection's new survivors.
  @promotion_age = next_promotion_age(@survived, (@spare.end - @spare.start) / 2)

  @stats.collections += 1
  @stats.copied += @survived.sum()
  @stats.promoted += @old_space.top - first_promoted
  @stats.minor.add(Clock.monotonic() - started)
}

// Words from `end` on are left to `scan_copies`, since forwarding a word twice would copy a copy.
fn Heap.scan_cards(edit self, end: Address) {
  claim @follows(old self)
  claim if (old self).is_sound_below(end) { @is_covered_below(end) }

  marked = @cards.take_marked()
  for done, card in marked {
    invariant @follows(old self)
    invariant if (old self).is_sound_below(end) {
      every address in @old_space.start..end {
        @is_covered(address) or marked[done..].has(address / card_size)
      }
    }

    start = card * card_size
    for next in start..min(start + card_size, end) {
      invariant if (old self).is_sound_below(end) {
        every address in @old_space.start..end {
          @is_covered(address)
            or marked[done + 1..].has(address / card_size)
            or next <= address < start + card_size
        }
      }

      @scan_word(next)
    }
  }
}

// Scans the objects that have been copied, and so copies more, until there are none left to scan.
fn Heap.scan_copies(edit self, first_promoted: Address) {
  claim @follows(old self)
  claim if (old self).is_sound_below(first_promoted) { @is_sound() }

  var next_young = @spare.start, next_old = first_promoted
  loop {
    invariant if (old self).is_sound_below(first_promoted) { @is_sound_below(next_old) }

    if next_young < @spare.top {
      @scan_word(next_young)
      next_young += 1
    } else if next_old < @old_space.top {
      @scan_word(next_old)
      next_old += 1
    } else {
      return
    }
  }
}

// This goes through the write barrier, which marks the card again if the target is still young.
inline fn Heap.scan_word(edit self, address: Address) {
  claim @follows(old self)
  claim if address >= @old_space.start { @is_covered(address) }
  claim if (old self).is_laid_out() {
    every other in @old_space.start..old @old_space.top {
      if (old self).is_covered(other) { @is_covered(other) }
    }
  }

  value = @words[address]
  if @is_young(value) { @store(address, @forward(value)) }
}

// Returns what the value becomes in this collection. A young object is copied the first time that
// it's met, and its old header is replaced by a pointer to the copy.
fn Heap.forward(edit self, value: Value) -> Value {
  claim @follows(old self) and identical(@cards, old @cards)
  claim @has_old_words_of(old self)

  if not @is_young(value) { return value }
  from = address_of(value)
  if @words[from].address() is not none { return @words[from] }

  header = @header_at(from)
  if header.is_stub() {
    body = @forward(@words[from + 1])
    @words[from] = body
    return body
  }

  age = header.age() + 1
  size = header.size()
  @survived[header.age()] += size
  stays_young = age < @promotion_age and @spare.has_room(size)
  to = if stays_young { @spare.take_words(size) } else { @old_space.take_words(size) }
  @words[to] = header.with_age(age).word()
  for offset in 1..size { @words[to + offset] = @words[from + offset] }
  @words[from] = value.moved_to(to)
  value.moved_to(to)
}

// While objects are being copied, no space changes its bounds, and the old generation only grows.
spec fn Heap.follows(self, earlier: Heap) -> Bool {
  @nursery == earlier.nursery
    and @survivors == earlier.survivors
    and @spare.end == earlier.spare.end
    and @old_space.start == earlier.old_space.start
    and @old_space.top >= earlier.old_space.top
}

// Objects that were promoted from `end` on may not have been scanned yet.
spec fn Heap.is_sound_below(self, end: Address) -> Bool {
  @is_laid_out() and end <= @old_space.top and @is_covered_below(end)
}

spec fn Heap.has_old_words_of(self, earlier: Heap) -> Bool {
  not earlier.is_laid_out() or every address in earlier.old_space.start..earlier.old_space.top {
    @words.get(address) == earlier.words.get(address)
  }
}
