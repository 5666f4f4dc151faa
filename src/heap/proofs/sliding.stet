// What holds while a major collection slides the live words together, and why that loses nothing.
part of heap

// What a value becomes when the live words from `start` on are moved down to there.
spec fn relocated(live: [u64], start: Address, value: Value) -> Value {
  opaque

  claim start_of(result) == slid(live, start, start_of(value)) and result.kind() == value.kind()
  claim is_pointer(value) or result == value

  if start_of(value) < start { value } else { value.moved_to(slid(live, start, start_of(value))) }
}

spec fn Heap.can_compact(self, live: [u64]) -> Bool {
  @has_spaces_apart() and every address: Int {
    not is_live(live, address) or @statics.end <= address < @old_space.top
  }
}

spec fn Heap.has_relocated_roots(self, live: [u64], then: Heap, count: Int) -> Bool {
  @roots.size == then.roots.size and every index in 0..@roots.size {
    was = then.roots[index]
    @roots[index] == if index < count { relocated(live, @old_space.start, was) } else { was }
  }
}

// The cells and the live words below `end` are in their new places, and the rest are untouched.
spec fn Heap.has_slid_below(self, live: [u64], then: Graph, end: Int) -> Bool {
  @has_cards_in_place() and @words.size == then.words.size and every address: Size {
    if address >= end {
      @word(address) == then.word(address)
    } else {
      (address >= @statics.end and not is_live(live, address))
        or @word(slid(live, @old_space.start, address))
          == relocated(live, @old_space.start, then.word(address))
    }
  }
}

spec fn Heap.has_compacted(self, live: [u64], then: Heap) -> Bool {
  @has_relocated_roots(live, then, @roots.size)
    and @has_slid_below(live, then.graph(), then.old_space.top)
    and @old_space.top == slid(live, @old_space.start, then.old_space.top)
}

// Live words keep their order, and no two get the same place.
proof fn sliding_keeps_order(live: [u64], start: Int, low: Int, high: Int) {
  require low <= high
  decreases high - low
  claim slid(live, start, low) <= slid(live, start, high)
  claim if low < high and (low < start or is_live(live, low)) {
    slid(live, start, low) < slid(live, start, high)
  }

  if low < high { sliding_keeps_order(live, start, low, high - 1) }
}

proof fn dead_words_are_skipped(live: [u64], start: Int, low: Int, high: Int) {
  require start <= low <= high, every address in low..high { not is_live(live, address) }
  decreases high - low
  claim slid(live, start, high) == slid(live, start, low)

  if low < high { dead_words_are_skipped(live, start, low, high - 1) }
}

proof fn live_words_stay_together(live: [u64], start: Int, low: Int, high: Int) {
  require low <= high, every address in low..high { is_live(live, address) }
  decreases high - low
  claim slid(live, start, high) == slid(live, start, low) + high - low

  if low < high { live_words_stay_together(live, start, low, high - 1) }
}

// The live word below `end` that goes to this place.
spec fn source_of(live: [u64], start: Int, end: Int, place: Int) -> Int {
  decreases end - start
  claim if start <= place < slid(live, start, end) {
    is_live(live, result) and slid(live, start, result) == place
  }

  if end <= start or slid(live, start, end - 1) <= place {
    end - 1
  } else {
    source_of(live, start, end - 1, place)
  }
}

proof fn word_has_slid(first: Graph, then: Heap, now: Heap, live: [u64], done: Int, from: Int) {
  spec start = now.old_space.start
  spec to = slid(live, start, from)

  require now.statics == then.statics,
    start == then.old_space.start,
    now.words.size == then.words.size
  require now.statics.end <= done <= from, is_live(live, from), now.has_cards_in_place()
  require every address in done..from { not is_live(live, address) }
  require then.has_slid_below(live, first, done), now.statics.end <= start
  require now.word(to) == relocated(live, start, first.word(from))
  require every address: Int { address == to or now.word(address) == then.word(address) }

  claim now.has_slid_below(live, first, from + 1)

  prove every address in 0..done {
    if address < now.statics.end or is_live(live, address) { slid(live, start, address) < to }
  } by {
    sliding_keeps_order(live, start, address, from)
  }
}

// Every object that's marked, or whose body is, and where it goes.
spec fn moves_by_marks(before: Graph, live: [u64], start: Address) -> Moves {
  opaque

  claim every object: Value {
    result.get(object)
      == if before.objects.has(object) and is_live(live, start_of(before.body(object))) {
        relocated(live, start, before.body(object))
      } else {
        none
      }
  }

  kept = before.objects.filter(object => is_live(live, start_of(before.body(object))))
  moves_of(kept.keys(), object => relocated(live, start, before.body(object)))
}

spec fn objects_after(moves: Moves) -> SpecSet<Value> {
  opaque

  claim every _, now in moves { result.has(now) }
  claim every object: Value {
    if result.has(object) {
      any _, now in moves { now == object }
    }
  }

  SpecSet.of(moves.entry_list().map(move => move.value))
}

// Marking and sliding are over. This says what they did, without the heap's spaces.
spec data Slide { before: Graph, after: Graph, live: [u64], start: Address, moves: Moves }

spec fn Slide.place(self, address: Int) -> Int { slid(@live, @start, address) }

spec fn Slide.image(self, value: Value) -> Value {
  relocated(@live, @start, resolved(@before, value))
}

spec fn Slide.is_kept(self, value: Value) -> Bool {
  @before.knows(value) and is_marked(@live, resolved(@before, value))
}

spec fn Slide.is_whole(self) -> Bool {
  @before.is_well_formed()
    and @live.size <= 1 << 56  // so that every live address is an Int
    and has_whole_marks(@before, @live)
    and identical(@moves, moves_by_marks(@before, @live, @start))
    and identical(@after.objects, objects_after(@moves))
    and every address: Int {
      if is_live(@live, address) {
        @is_kept(@before.word(address))
          and @after.word(@place(address)) == @image(@before.word(address))
      }
    }
}

spec fn Slide.has_moved(self, object: Value) -> Bool {
  (start, moved) = (start_of(object), @image(object))
  start_of(moved) == @place(start)
    and @after.header(moved) == @before.header(object)
    and @after.end_of(moved) == @place(@before.end_of(object))
    and every field in start + 1..@before.end_of(object) {
      becomes(@moves, @before.word(field), @after.word(field - start + start_of(moved)))
    }
}

spec fn Slide.is_marked_object(self, object: Value) -> Bool {
  @before.objects.has(object) and is_live(@live, start_of(object))
}

proof fn kept_value_is_known(slide: Slide, value: Value) {
  require slide.is_whole(), slide.is_kept(value)
  claim becomes(slide.moves, value, slide.image(value)) and slide.after.knows(slide.image(value))
}

proof fn object_has_moved(slide: Slide, object: Value) {
  require slide.is_whole(), slide.is_marked_object(object)
  claim slide.has_moved(object)

  spec (start, end) = (start_of(object), slide.before.end_of(object))
  live_words_stay_together(slide.live, slide.start, start, end)
  prove every field in start + 1..end { slide.place(field) == field - start + slide.place(start) }

  prove every address in start..end {
    becomes(slide.moves, slide.before.word(address), slide.after.word(slide.place(address)))
  } by {
    kept_value_is_known(slide, slide.before.word(address))
  }
}

proof fn objects_stay_apart(slide: Slide, one: Value, other: Value) {
  require slide.is_whole(), slide.is_marked_object(one), slide.is_marked_object(other), one != other

  spec (first, second) = (slide.image(one), slide.image(other))
  claim slide.after.end_of(first) <= start_of(second)
    or slide.after.end_of(second) <= start_of(first)

  object_has_moved(slide, one)
  object_has_moved(slide, other)
  if slide.before.end_of(one) <= start_of(other) {
    sliding_keeps_order(slide.live, slide.start, slide.before.end_of(one), start_of(other))
  } else {
    sliding_keeps_order(slide.live, slide.start, slide.before.end_of(other), start_of(one))
  }
}

// The marked object that has become this one.
spec fn Slide.origin(self, object: Value) -> Value {
  opaque

  claim if @is_whole() and @after.objects.has(object) {
    @is_marked_object(result) and @image(result) == object
  }

  @before.body(@moves.entry_list().first_where(move => move.value == object)?.key else nothing)
}

proof fn sliding_is_faithful(slide: Slide) {
  require slide.is_whole()
  claim is_faithful(slide.moves, slide.before, slide.after)

  prove every was, now in slide.moves {
    slide.is_marked_object(slide.before.body(was)) and now == slide.image(slide.before.body(was))
  }

  prove every one, now in slide.moves {
    every other, also in slide.moves {
      now != also or slide.before.body(one) == slide.before.body(other)
    }
  } by {
    if slide.before.body(one) != slide.before.body(other) {
      objects_stay_apart(slide, slide.before.body(one), slide.before.body(other))
    }
  }

  prove every was, _ in slide.moves {
    slide.before.header(was).is_stub() or slide.has_moved(was)
  } by {
    object_has_moved(slide, slide.before.body(was))
  }
}

proof fn sliding_is_well_formed(slide: Slide) {
  require slide.is_whole()
  claim slide.after.is_well_formed()

  spec after = slide.after
  prove every object: Value {
    if after.objects.has(object) {
      is_pointer(object) and after.header(object).is_valid() and not after.header(object).is_stub()
    }
  } by {
    object_has_moved(slide, slide.origin(object))
  }

  prove every object: Value {
    if after.objects.has(object) {
      every field in start_of(object) + 1..after.end_of(object) { after.knows(after.word(field)) }
    }
  } by {
    fields_are_known(slide, object)
  }

  prove every one: Value {
    every other: Value {
      if after.objects.has(one) and after.objects.has(other) and one != other {
        after.end_of(one) <= start_of(other) or after.end_of(other) <= start_of(one)
      }
    }
  } by {
    objects_stay_apart(slide, slide.origin(one), slide.origin(other))
  }
}

proof fn fields_are_known(slide: Slide, object: Value) {
  require slide.is_whole(), slide.after.objects.has(object)
  claim every field in start_of(object) + 1..slide.after.end_of(object) {
    slide.after.knows(slide.after.word(field))
  } by {
    spec origin = slide.origin(object)
    spec source = field - start_of(object) + start_of(origin)
    object_has_moved(slide, origin)
    prove becomes(slide.moves, slide.before.word(source), slide.after.word(field))
  }
}

proof fn major_collection_keeps(first: Heap, marked: Heap, now: Heap, live: LiveWords) {
  spec start = first.old_space.start

  require first.can_mark(),
    marked.has_marked_all(live, first),
    now.has_compacted(live.blocks, marked)
  require marked.has_places_of(first),
    now.has_places_of(first),
    marked.old_space.top == first.old_space.top
  require marked.words.size == first.words.size, identical(marked.earlier, first.earlier)
  require now.is_sound(), now.pending.is_empty()
  require identical(now.moves, moves_by_marks(first.earlier, live.blocks, start))
  require identical(now.objects, objects_after(now.moves))

  claim now.keeps(first) and now.is_well_formed()

  spec slide = Slide {
    before: first.graph(),
    after: now.graph(),
    live: live.blocks,
    start,
    moves: now.moves,
  }

  sliding_is_faithful(slide)
  sliding_is_well_formed(slide)
  prove every index in 0..now.roots.size {
    becomes(now.moves, first.roots[index], now.roots[index]) and now.graph().knows(now.roots[index])
  } by {
    kept_value_is_known(slide, first.roots[index])
  }

  prove every cell in 0..now.statics.end {
    becomes(now.moves, first.word(cell), now.word(cell)) and now.graph().knows(now.word(cell))
  } by {
    kept_value_is_known(slide, first.word(cell))
  }

  prove every address in start..now.old_space.top { now.graph().knows(now.word(address)) } by {
    kept_value_is_known(
      slide,
      first.word(source_of(live.blocks, start, first.old_space.top, address)),
    )
  }

  objects_stay_in_spaces(first, now, slide)
}

proof fn objects_stay_in_spaces(first: Heap, now: Heap, slide: Slide) {
  require slide.is_whole(),
    identical(slide.before, first.graph()),
    identical(slide.after, now.graph())
  require first.has_objects_in_spaces(), first.has_spaces_apart(), now.has_places_of(first)
  require slide.start == first.old_space.start,
    now.old_space.top == slide.place(first.old_space.top)
  claim now.has_objects_in_spaces()

  prove every object: Value {
    if now.objects.has(object) {
      now.is_in_a_space(start_of(object), now.graph().end_of(object))
    }
  } by {
    spec origin = slide.origin(object)
    object_has_moved(slide, origin)
    prove first.is_in_a_space(start_of(origin), first.graph().end_of(origin))
    sliding_keeps_order(slide.live, slide.start, first.graph().end_of(origin), first.old_space.top)
  }
}

spec fn Heap.has_places_of(self, then: Heap) -> Bool {
  @statics == then.statics
    and @nursery == then.nursery
    and @survivors == then.survivors
    and @spare == then.spare
    and @quick_end == then.quick_end
    and @live_registers == then.live_registers
    and @old_space.start == then.old_space.start
}

// Unused registers were cleared before, and the free words have changed since.
proof fn only_words_in_use_matter(before: Heap, cleared: Heap, compacted: Heap, now: Heap) {
  require before.is_well_formed(), cleared.has_places_of(before), compacted.has_places_of(before)
  require cleared.roots == before.roots, identical(cleared.objects, before.objects)
  require every address: Int {
    now.live_registers <= address < before.statics.start
      or cleared.word(address) == before.word(address)
  }

  require every was, _ in now.moves { before.objects.has(was) }
  require compacted.keeps(cleared), compacted.is_well_formed(), now.has_words_in_use_of(compacted)
  claim now.keeps(before) and now.is_well_formed()

  free_words_are_ignored(compacted, now)
  prove every was, _ in now.moves {
    before.graph().header(was) == cleared.graph().header(was)
      and before.graph().body(was) == cleared.graph().body(was)
  }

  prove is_faithful(now.moves, before.graph(), compacted.graph())
  prove is_faithful(now.moves, before.graph(), now.graph())
}

// The two differ at most in free words, and in how many of those there are.
spec fn Heap.has_words_in_use_of(self, then: Heap) -> Bool {
  @has_places_of(then)
    and @old_space.top == then.old_space.top <= @words.size
    and @roots == then.roots
    and @pending == then.pending
    and @cards.queue == then.cards.queue
    and identical(@objects, then.objects)
    and identical(@moves, then.moves)
    and @is_sound()
    and every address: Size {
      if address < @statics.end or @is_in_a_space(address, address + 1) {
        @word(address) == then.word(address)
      }
    }
}

proof fn free_words_are_ignored(then: Heap, now: Heap) {
  require then.is_well_formed(), now.has_words_in_use_of(then)
  claim now.is_well_formed()
  claim every object: Value {
    if then.objects.has(object) {
      now.graph().header(object) == then.graph().header(object)
        and every field in start_of(object) + 1..then.graph().end_of(object) {
          now.word(field) == then.word(field)
        }
    }
  }

  prove every object: Value {
    if then.objects.has(object) { now.word(start_of(object)) == then.word(start_of(object)) }
  }

  prove now.graph().has_known_fields()
  prove now.graph().has_bodies()
  prove now.graph().has_no_overlap()
}
