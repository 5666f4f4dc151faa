// The minor collector. It copies the young objects that can be reached from the roots and the
// marked cards, and never looks at the rest.
//
// It goes depth first, so that an object lands just before what it points to, and the story can
// later fetch both from memory at once.
part of heap

// How many cards ahead to ask the processor for.
const cards_ahead = 16

fn Heap.collect_minor(edit self) {
  claim if (old self).is_sound() {
    @is_sound() and @nursery.top == @nursery.start and @nursery.end == old @nursery.end
  }

  // Nothing that can be reached is lost or altered.
  claim if (old self).is_well_formed() { @keeps(old self) and @is_well_formed() }

  // The tenuring rule is followed, and is given the true counts.
  claim if (old self).is_well_formed() {
    identical(@earlier, (old self).graph())
      and @has_promoted_at(old @promotion_age, @survivors)
      and @has_counted_survivors()
      and @promotion_age == next_promotion_age(@survived, (@survivors.end - @survivors.start) / 2)
  }

  started = Clock.monotonic()
  @stats.cards_scanned += @cards.queue.size
  @stats.roots_scanned += @roots.size - @settled_roots + @statics.start
  @stats.ages_used[@promotion_age - 1] += 1

  first_promoted = @old_space.top
  @copy_survivors()

  @nursery.top = @nursery.start
  swap(edit @survivors, edit @spare)
  @spare.top = @spare.start
  @settle_roots()

  // Half of the space is left for the next collection's new survivors.
  @promotion_age = next_promotion_age(@survived, (@spare.end - @spare.start) / 2)

  @stats.copied += @survived.sum()
  @stats.promoted += @old_space.top - first_promoted
  @stats.minor.add(Clock.monotonic() - started)
}

// A root only changes by being popped, so one that isn't young needn't be visited again.
fn Heap.settle_roots(edit self) {
  while @roots.get(@settled_roots) is some(root) and not @is_young(root) { @settled_roots += 1 }
}

inline fn Heap.copy_survivors(edit self) {
  claim if (old self).is_sound() { @follows(old self) and @is_covered_below(@old_space.top) }
  claim if (old self).is_well_formed() {
    @keeps(old self)
      and @has_only_copies()
      and @is_tenuring()
      and identical(@earlier, (old self).graph())
  }

  @survived.fill(0)
  @earlier = proof_only(@graph())
  @objects = proof_only(@objects.filter(object => start_of(object) >= @old_space.start))
  @moves = proof_only(moves_of(@objects.keys(), object => object))
  proof if (old self).is_well_formed() { copying_begins(old self, self) }
  @scan_cards()
  spec carded = self
  @scan_roots()
  spec rooted = self
  @scan_pending()
  proof if (old self).is_well_formed() {
    prove carded.can_scan_roots()
    copying_ends(carded, rooted, self)
  }
}

fn Heap.scan_roots(edit self) {
  claim if (old self).is_laid_out() { @advances(old self) }
  claim if (old self).can_scan_roots() {
    @has_scanned_roots(old self, @live_registers, @roots.size)
  }

  @clear_unused_registers()
  proof if (old self).can_scan_roots() { registers_are_ignored(old self, self) }
  for register in 0..@live_registers {
    invariant if (old self).can_scan_roots() { @has_scanned_roots(old self, register, 0) }

    spec then = self
    moved = @forward_if_young(@words[register])
    spec forwarded = self
    @set_register(register, moved)
    proof if (old self).can_scan_roots() {
      register_is_done(old self, then, forwarded, self, register)
    }
  }

  for index in @settled_roots..@roots.size {
    // The roots from this one on still hold what they did, so none is forwarded twice.
    invariant if (old self).can_scan_roots() {
      @has_scanned_roots(old self, @live_registers, index)
    }

    spec then = self
    moved = @forward_if_young(@roots[index])
    spec forwarded = self
    @roots[index] = moved
    proof if (old self).can_scan_roots() { root_is_done(old self, then, forwarded, self, index) }
  }
}

// Words that are promoted meanwhile are left to `scan_pending`, since forwarding a word twice would
// copy a copy.
fn Heap.scan_cards(edit self) {
  claim if (old self).is_sound() { @follows(old self) and @is_on_track() }
  claim if (old self).can_scan_cards() { @has_scanned_cards(old self) and @has_no_stale_word() }

  end = @old_space.top
  marked = @cards.take_marked()
  for done, card in marked {
    invariant if (old self).is_sound() {
      @follows(old self) and every address in 0..@old_space.top {
        @is_attended(address) or (address < end and marked[done..].has(address / card_size))
      }
    }

    invariant if (old self).can_scan_cards() { @has_cards_left(old self, marked[done..], 0, 0) }

    if marked.get(done + cards_ahead) is some(later) {
      @words.prefetch(later * card_size)
      @words.prefetch(later * card_size + card_size - 1)
    }

    prove not marked[done + 1..].has(card)
    start = card * card_size
    var young = @young_words(start)
    while young != 0 {
      invariant young < 1 << card_size
      invariant if (old self).is_sound() {
        @follows(old self) and every address in 0..@old_space.top {
          @is_attended(address)
            or (address < end and marked[done + 1..].has(address / card_size))
            or (address < end
              and address / card_size == card
              and has_bit(young, address % card_size))
        }
      }

      invariant if (old self).can_scan_cards() {
        @has_cards_left(old self, marked[done + 1..], card, young)
      }

      address = start + young.trailing_zeros()
      if address >= end { break }
      spec then = self
      proof if (old self).can_scan_cards() {
        next_word_is_stale(old self, self, marked[done + 1..], card, young)
      }

      @scan_deeply(address)
      proof if (old self).can_scan_cards() {
        word_is_done(old self, then, self, marked[done + 1..], card, young)
      }

      young &= young - 1
    }
  }
}

// Scans a word, and then all that it leads to.
inline fn Heap.scan_deeply(edit self, address: Size) {
  claim if (old self).is_laid_out() {
    @advances(old self) and (address >= @old_space.top or @is_attended(address))
  }

  claim if (old self).can_scan(address) and (old @pending).is_empty() {
    @has_scanned_deeply(old self, address)
  }

  @scan_word(address)
  if not @pending.is_empty() { @scan_pending() }
}

// Returns a bit for each word of the card that points to a young object.
inline fn Heap.young_words(self, start: Size) -> u32 {
  claim result < 1 << card_size
  claim every offset in 0..card_size {
    has_bit(result, offset) == @is_young(@words[start + offset])
  }

  card = @words[start..start + card_size]
  var bits: u32 = 0
  for offset in 0..card_size { bits |= u32(@is_young(card[offset])) << offset }
  bits
}

fn Heap.scan_pending(edit self) {
  claim @pending.is_empty()
  claim if (old self).is_copying() { @goes_on_from(old self) and @has_only_scanned(old self, -1) }
  claim if (old self).is_laid_out() { @advances(old self) }

  while @pending.pop() is some(address) {
    invariant if (old self).is_laid_out() { @advances(old self) }
    invariant if (old self).is_copying() {
      @goes_on_from(old self) and @has_only_scanned(old self, -1)
    }

    @scan_word(address)
  }
}

// This goes through the write barrier, which marks the card again if the target is still young.
inline fn Heap.scan_word(edit self, address: Size) {
  claim if (old self).is_laid_out() { @advances(old self) and @is_covered(address) }
  claim if (old self).can_scan(address) {
    @goes_on_from(old self)
      and @has_only_scanned(old self, address)
      and not @is_stale(@word(address))
  }

  moved = @forward(@words[address])
  spec then = self
  @store(address, moved)
  proof if (old self).can_scan(address) { scanning_goes_on(then, self, address) }
}

inline fn Heap.forward_if_young(edit self, value: Value) -> Value {
  claim if (old self).is_laid_out() { @advances(old self) and @has_old_words_of(old self) }
  claim if (old self).is_copying() and (old @earlier).knows(value) {
    @has_forwarded(old self, value, result)
  }

  if @is_young(value) { @forward(value) } else { value }
}

// Returns what a pointer to a young object becomes in this collection. The object is copied the
// first time that it's met, and its old header is replaced by a pointer to the copy.
inline fn Heap.forward(edit self, value: Value) -> Value {
  claim if (old self).is_laid_out() { @advances(old self) and @has_old_words_of(old self) }
  claim if (old self).is_copying() and (old self).is_stale(value) {
    @goes_on_from(old self) and @has_only_scanned(old self, -1) and @moves.get(value) == result
  }

  from = address_of(value)
  if not @statics.end <= from < @old_space.start { panic("only a young object is forwarded") }
  first_word = @words[from]
  if first_word.address() is not none { return first_word }

  header = Header.of_word(first_word)
  if header.is_stub() { return @forward_stub(value, from) }
  moved = @copy_object(value, from, header)
  proof if (old self).is_copying() and (old self).is_stale(value) {
    copying_goes_on(old self, self, value, moved)
  }

  moved
}

inline fn Heap.copy_object(edit self, object: Value, from: Address, header: Header) -> Value {
  require @statics.end <= from < @old_space.start
  proved require from == start_of(object) and header == @graph().header(object)
  proved require not is_pointer(@word(from))
  claim if (old self).is_laid_out() { @advances(old self) and @has_old_words_of(old self) }
  claim if (old self).has_spaces_apart()
      and (old self).is_in_from_space(from, from + 1 + header.capacity()) {
    @has_copied(old self, object, result)
  }

  age = header.age() + 1
  size = header.size()
  @survived[header.age()] += size
  stays_young = age < @promotion_age and @spare.has_room(size)
  to = if stays_young { @spare.take_words(size) } else { @old_space.take_words(size) }
  @words[to] = header.with_age(age).word()
  prove not is_pointer(@word(to))
  @copy_fields(from, to, size)

  moved = object.moved_to(to)
  @words[from] = moved
  @objects = proof_only(@objects.with_key(moved))
  @moves = proof_only(@moves.with_entry(object, moved))
  prove start_of(moved) == to
  prove from == to or @graph().header(moved) == header.with_age(age)
  moved
}

// The first field is made pending last, so that it's the first to be followed.
inline fn Heap.copy_fields(edit self, from: Size, to: Size, size: Size) {
  claim @has_copied_words(old self, from, to, 1, size)

  for offset in reverse 1..size {
    invariant @has_copied_words(old self, from, to, offset, size)

    field = @words[from + offset]
    @words[to + offset] = field
    if @is_young(field) { @pending.push(to + offset) }
  }
}

fn Heap.forward_stub(edit self, object: Value, stub: Address) -> Value {
  require @statics.end <= stub < @old_space.start
  proved require stub == start_of(object)
  claim if (old self).is_laid_out() { @advances(old self) and @has_old_words_of(old self) }
  claim if (old self).is_copying()
      and (old self).is_stale(object)
      and (old self).is_young_stub(object) {
    @goes_on_from(old self) and @has_only_scanned(old self, -1) and @moves.get(object) == result
  }

  body = @words[stub + 1]
  moved = @forward_if_young(body)
  spec then = self
  @words[stub] = moved
  @moves = proof_only(@moves.with_entry(object, moved))
  proof if (old self).is_copying()
      and (old self).is_stale(object)
      and (old self).is_young_stub(object) {
    replacing_a_stub_goes_on(then, self, object, moved)
  }

  moved
}

spec fn has_bit(bits: u32, offset: Int) -> Bool { 0 <= offset < 32 and ((bits >> offset) & 1) == 1 }

// The word is covered, or will be once the pending fields have been scanned.
spec fn Heap.is_attended(self, address: Address) -> Bool {
  @is_covered(address) or @pending.has(address)
}

spec fn Heap.is_on_track(self) -> Bool {
  @is_laid_out() and every address in 0..@old_space.top { @is_attended(address) }
}

// While objects are being copied, no space changes its bounds, and the old generation only grows.
spec fn Heap.follows(self, earlier: Heap) -> Bool {
  @is_laid_out()
    and @nursery == earlier.nursery
    and @statics == earlier.statics
    and @old_space.start == earlier.old_space.start
    and @old_space.top >= earlier.old_space.top
}

// No word that was attended to has been forgotten, and nor has any that was promoted since.
spec fn Heap.advances(self, earlier: Heap) -> Bool {
  @follows(earlier) and every address in 0..@old_space.top {
    if address >= earlier.old_space.top or earlier.is_attended(address) { @is_attended(address) }
  }
}

spec fn Heap.has_old_words_of(self, earlier: Heap) -> Bool {
  identical(@cards, earlier.cards) and every address in 0..earlier.old_space.top {
    if earlier.needs_card(address) { @words.get(address) == earlier.words.get(address) }
  }
}
