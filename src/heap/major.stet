// The major collector. It marks what can be reached in both generations, and slides the live old
// objects together. Young objects stay where they are.
part of heap

// Leaves room in the old generation for at least `needed` more words.
fn Heap.collect_major(edit self, needed: Size) {
  claim if (old self).is_laid_out() { @is_sound() and @nursery == old @nursery }

  // Nothing that can be reached is lost or altered.
  claim if (old self).is_well_formed() { @keeps(old self) and @is_well_formed() }

  started = Clock.monotonic()
  @clear_unused_registers()
  @earlier = proof_only(@graph())
  spec first = self
  live = @mark()
  spec marked = self
  @compact(live)
  @moves = proof_only(moves_by_marks(@earlier, live.blocks, @old_space.start))
  @objects = proof_only(objects_after(@moves))
  proof if (old self).is_well_formed() {
    prove first.can_mark()
    major_collection_keeps(first, marked, self, live)
  }

  spec compacted = self
  @resize_old_space(needed)
  proof if (old self).is_well_formed() {
    only_words_in_use_matter(old self, first, compacted, self)
  }

  @stats.largest_heap = max(@stats.largest_heap, @words.size)
  @stats.major.add(Clock.monotonic() - started)
}

// No stub is marked, since each pointer to one is replaced as it's met.
fn Heap.mark(edit self) -> LiveWords {
  claim @pending.is_empty()
  claim if (old self).can_mark() { @has_marked_all(result, old self) }

  @settled_roots = 0  // An old stub's body may be young.
  var live = LiveWords.new(@old_space.top)
  for index in 0..@roots.size {
    invariant if (old self).can_mark() {
      @is_marking(live)
        and @has_fields_queued(live, [])
        and @has_met_roots(live, old self, index, 0)
    }

    @roots[index] = @mark_value(edit live, @roots[index])
  }

  for cell in 0..@statics.end {
    invariant if (old self).can_mark() {
      @is_marking(live)
        and @has_fields_queued(live, [])
        and @has_met_roots(live, old self, @roots.size, cell)
    }

    @mark_word(edit live, cell)
  }

  // Fields wait in this ring while their objects are fetched.
  var ring = Ring.new()
  loop {
    invariant if (old self).can_mark() {
      @is_marking(live)
        and @has_fields_queued(live, ring.waiting)
        and @has_met_roots(live, old self, @roots.size, @statics.end)
    }

    if not ring.is_full() and @pending.pop() is some(field) {
      address = address_of(@words[field])
      @words.prefetch(address)
      @words.prefetch(address + 4)
      ring.push(field)
      if not ring.is_full() { continue }
    }

    spec (then, was_live, waiting) = (self, live, ring.waiting)
    prove if (old self).can_mark() { @has_fields_queued(live, waiting) }
    field = ring.pop() else break
    @mark_word(edit live, field)
    proof if (old self).can_mark() {
      field_is_done(then, self, was_live, live, field, ring.waiting)
    }
  }

  proof if (old self).can_mark() { marking_ends(self, live) }
  live
}

// Marks what a cell or a live word holds.
inline fn Heap.mark_word(edit self, edit live: LiveWords, address: Size) {
  claim if (old self).can_mark_word(old live, address) {
    @is_marking(live)
      and @has_marked_more(live, old self, old live)
      and has_met(@earlier, live.blocks, (old self).word(address), @word(address))
      and every other: Int { other == address or @word(other) == (old self).word(other) }
  }

  proof if @can_mark_word(live, address) and is_live(live.blocks, address) {
    word_is_known(@earlier, @graph(), live.blocks, @statics.end, @old_space.top, address)
  }

  value = @words[address]
  kept = @mark_value(edit live, value)
  if kept != value { @words[address] = kept }
  proof if (old self).can_mark_word(old live, address) {
    resolving_goes_on(
      @earlier,
      (old self).graph(),
      @graph(),
      live.blocks,
      @statics.end,
      @old_space.top,
      address,
    )
  }
}

// Marks the value's object, and returns the value that should take its place.
inline fn Heap.mark_value(edit self, edit live: LiveWords, value: Value) -> Value {
  claim if (old self).is_marking(old live) and (old @earlier).knows(value) {
    @is_marking(live)
      and @has_marked_more(live, old self, old live)
      and has_met(@earlier, live.blocks, value, result)
  }

  var kept = value, address = value.address() else return value
  proof if @is_marking(live) and @earlier.knows(value) {
    body_is_found(@earlier, @graph(), live.blocks, @statics.end, @old_space.top, value)
  }

  if @header_at(address).is_stub() {
    kept = @words[address + 1]
    address = address_of(kept)
  }

  prove if @is_marking(live) and @earlier.knows(value) {
    kept == @earlier.body(value) and address == start_of(kept)
  }

  if live.has(address) { return kept }
  size = @header_at(address).size()

  live.add(address, size)
  @queue_fields(live, address + 1, address + size)
  proof if (old self).is_marking(old live) and @earlier.knows(value) {
    marking_goes_on(
      @earlier,
      @graph(),
      (old live).blocks,
      live.blocks,
      @statics.end,
      @old_space.top,
      kept,
    )
  }

  kept
}

// Makes the fields that point to unmarked objects pending.
inline fn Heap.queue_fields(edit self, live: LiveWords, start: Size, end: Size) {
  claim @has_queued(live, old self, start, end)

  for offset, field in @words[start..end] {
    if field.address() is some(target) and not live.has(target) { @pending.push(start + offset) }
  }
}

// Moves the live old words down, and updates every live pointer to them. The cards are marked
// afresh as each word lands.
fn Heap.compact(edit self, live: LiveWords) {
  claim if (old self).is_laid_out() { @is_sound() and @nursery == old @nursery }
  claim if (old self).can_compact(live.blocks) { @has_compacted(live.blocks, old self) }

  ranks = Ranks.new(live, @old_space.start)
  _ = @cards.take_marked()
  @relocate_roots(ranks)
  @relocate_cells(ranks)
  @relocate_young(live, ranks, proof_only((old self).graph()))
  @slide_old(live, ranks, proof_only((old self).graph()))
}

inline fn Heap.relocate_roots(edit self, ranks: Ranks) {
  proved require ranks.start == @old_space.start
  claim @has_relocated_roots(ranks.blocks, old self, @roots.size)

  for index in 0..@roots.size {
    @roots[index] = relocate(@roots[index], ranks, @old_space.start)
  }
}

inline fn Heap.relocate_cells(edit self, ranks: Ranks) {
  proved require ranks.start == @old_space.start and @cards.queue.is_empty()
  claim if @is_laid_out() { @is_covered_below(@old_space.start) }
  claim if (old self).can_compact(ranks.blocks) {
    @has_slid_below(ranks.blocks, (old self).graph(), @statics.end)
  }

  for cell in 0..@statics.start {
    invariant if (old self).can_compact(ranks.blocks) {
      @has_slid_below(ranks.blocks, (old self).graph(), cell)
    }

    @set_register(cell, relocate(@words[cell], ranks, @old_space.start))
  }

  for cell in @statics.start..@statics.end {
    invariant if @is_laid_out() { @is_covered_below(cell) }
    invariant if (old self).can_compact(ranks.blocks) {
      @has_slid_below(ranks.blocks, (old self).graph(), cell)
    }

    @store(cell, relocate(@words[cell], ranks, @old_space.start))
  }
}

inline fn Heap.relocate_young(edit self, live: LiveWords, ranks: Ranks, first: ProofOnly<Graph>) {
  proved require ranks.start == @old_space.start and ranks.blocks == live.blocks
  spec is_on_track = (old self).can_compact(live.blocks)
    and (old self).has_slid_below(live.blocks, first, old @statics.end)
  claim if (old self).is_laid_out() and (old self).is_covered_below(@old_space.start) {
    @is_covered_below(@old_space.start)
  }

  claim if is_on_track { @has_slid_below(live.blocks, first, @old_space.start) }

  var walk = live.walk(0, @old_space.start)
  spec var done = Int(@statics.end)
  while walk.next() is some(young) {
    invariant if is_on_track {
      walk.blocks == live.blocks
        and walk.end == walk.last() == @old_space.start
        and done == max(walk.reached, @statics.end) <= walk.end
        and @has_slid_below(live.blocks, first, done)
    }

    spec then = self
    @store(young, relocate(@words[young], ranks, @old_space.start))
    proof if is_on_track { word_has_slid(first, then, self, live.blocks, done, young) }
    spec done = young + 1
  }
}

inline fn Heap.slide_old(edit self, live: LiveWords, ranks: Ranks, first: ProofOnly<Graph>) {
  proved require ranks.start == @old_space.start and ranks.blocks == live.blocks
  spec is_on_track = (old self).can_compact(live.blocks)
    and (old self).has_slid_below(live.blocks, first, old @old_space.start)
  claim @old_space.start == old @old_space.start
  claim if (old self).is_laid_out() and (old self).is_covered_below(@old_space.start) {
    @is_sound()
  }

  claim if is_on_track {
    @has_slid_below(live.blocks, first, old @old_space.top)
      and @old_space.top == slid(live.blocks, @old_space.start, old @old_space.top)
  }

  old_start = @old_space.start
  var walk = live.walk(old_start, @old_space.top), top = old_start
  spec var done = Int(old_start)
  while walk.next() is some(from) {
    invariant walk.blocks == live.blocks and walk.end == @old_space.top and walk.reached == done
    invariant old_start <= done and top == slid(live.blocks, old_start, done)
    invariant if (old self).is_laid_out() and (old self).is_covered_below(old_start) {
      @is_covered_below(top)
    }

    invariant if is_on_track {
      done <= @old_space.top and @has_slid_below(live.blocks, first, done)
    }

    spec then = self
    proof dead_words_are_skipped(live.blocks, old_start, done, from)
    @store(top, relocate(@words[from], ranks, old_start))
    proof if is_on_track { word_has_slid(first, then, self, live.blocks, done, from) }
    spec done = from + 1
    top += 1
  }

  proof if is_on_track {
    dead_words_are_skipped(live.blocks, old_start, done, @old_space.top)
  }

  @old_space.top = top
}

inline fn relocate(value: Value, ranks: Ranks, old_start: Address) -> Value {
  proved require ranks.start == old_start
  claim result == relocated(ranks.blocks, old_start, value)

  address = value.address() else return value
  if address < old_start { value } else { value.moved_to(ranks.destination(address)) }
}

// Leaves as much free as is in use, so that the time spent marking is in proportion to what's
// promoted. The list of words only changes size here, and never in a minor pause.
fn Heap.resize_old_space(edit self, needed: Size) {
  claim if @old_space.start <= @old_space.top <= old @words.size {
    @old_space.top <= @words.size
      and every address in 0..@old_space.top { @word(address) == (old self).word(address) }
  }

  @old_space.end = @old_space.start + old_space_size(@settings, @old_space.used(), needed)
  word_count = @old_space.end + promotion_reserve(@settings)
  @words.truncate(word_count)
  @words.reserve_exact(word_count - @words.size)  // A list would take up to twice what it needs.
  @words.grow_to(word_count, Value.of_number(0))
  @cards.cover(word_count)
}
