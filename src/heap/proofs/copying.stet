// What holds while a minor collection runs. Then `earlier` is the heap as it was, and `objects` has
// the old objects and the copies that have been made so far.
part of heap

// The pointer is to a young object's earlier place, and has yet to be forwarded.
spec fn Heap.is_stale(self, value: Value) -> Bool {
  start_of(value) < @old_space.start and @earlier.objects.has(value)
}

// The word belongs to a copy or to an old object.
spec fn Heap.is_kept(self, address: Int) -> Bool {
  @spare.contains(address, address + 1) or @old_space.contains(address, address + 1)
}

spec fn Heap.is_static(self, address: Int) -> Bool { @statics.start <= address < @statics.end }

spec fn Heap.is_copying(self) -> Bool {
  opaque

  claim if result {
    @has_spaces_apart()
      and @has_cards_in_place()
      and @has_stale_pending()
      and @earlier.has_headers()
  }

  @has_spaces_apart()
    and @has_cards_in_place()
    and @earlier.is_well_formed()
    and @has_originals_in_place()
    and @has_originals_intact()
    and @graph().has_headers()
    and @graph().has_no_overlap()
    and @has_copies_in_place()
    and @has_known_words()
    and @has_true_moves()
    and @has_true_fields()
    and keeps_apart(@moves, @earlier)
    and @has_true_statics()
    and @has_stale_pending()
    and @is_tenuring()
}

spec fn Heap.is_tenuring(self) -> Bool {
  @has_counted_survivors() and @has_promoted_at(@promotion_age, @spare)
}

spec fn Heap.has_originals_in_place(self) -> Bool {
  every object: Value {
    if @earlier.objects.has(object) {
      (start, end) = (start_of(object), @earlier.end_of(object))
      if start < @old_space.start {
        @nursery.contains(start, end) or @survivors.contains(start, end)
      } else {
        @moves.get(object) == object
      }
    }
  }
}

// A young object only loses its header, to the pointer that it has become.
spec fn Heap.has_originals_intact(self) -> Bool {
  every object: Value {
    if @is_stale(object) {
      @word(start_of(object)) == (@moves.get(object) else @earlier.word(start_of(object)))
        and every field in start_of(object) + 1..@earlier.end_of(object) {
          @word(field) == @earlier.word(field)
        }
    }
  }
}

// No stub is copied.
spec fn Heap.has_copies_in_place(self) -> Bool {
  every object: Value {
    if @objects.has(object) {
      (start, end) = (start_of(object), @graph().end_of(object))
      (@spare.contains(start, end) or @old_space.contains(start, end))
        and if @graph().header(object).is_stub() { @moves.get(object) == object }
    }
  }
}

spec fn Heap.has_known_words(self) -> Bool {
  every address: Int {
    if @is_kept(address) or @is_static(address) {
      @graph().knows(@word(address)) or @is_stale(@word(address))
    }
  }
}

spec fn Heap.is_young_stub(self, object: Value) -> Bool {
  start_of(object) < @old_space.start and @earlier.header(object).is_stub()
}

spec fn Heap.has_true_moves(self) -> Bool {
  every was, now in @moves {
    @earlier.objects.has(was)
      and @objects.has(now)
      and now.kind() == was.kind()
      and if @is_young_stub(was) {
        @moves.get(@earlier.body(was)) == now
      } else {
        is_like(@earlier.header(was), @graph().header(now))
      }
  }
}

// The word has become what it was, or still is that.
spec fn Heap.is_true(self, was: Value, now: Value) -> Bool {
  becomes(@moves, was, now) or (now == was and @is_stale(was))
}

spec fn Heap.has_true_fields(self) -> Bool {
  every was, now in @moves {
    if not @is_young_stub(was) {
      every field in start_of(was) + 1..@earlier.end_of(was) {
        @is_true(@earlier.word(field), @word(field - start_of(was) + start_of(now)))
      }
    }
  }
}

spec fn Heap.has_true_statics(self) -> Bool {
  every cell in @statics.start..@statics.end { @is_true(@earlier.word(cell), @word(cell)) }
}

// No word is forwarded twice, which would copy a copy.
spec fn Heap.has_stale_pending(self) -> Bool {
  (every address in @pending { @is_kept(address) and @is_stale(@word(address)) })
    and @has_no_repeat()
}

// The copying has gone on from that state, and has taken nothing back.
spec fn Heap.goes_on_from(self, then: Heap) -> Bool {
  @is_copying()
    and identical(@earlier, then.earlier)
    and @statics == then.statics
    and @nursery == then.nursery
    and @survivors == then.survivors
    and @live_registers == then.live_registers
    and @spare.start == then.spare.start
    and @spare.end == then.spare.end
    and @spare.top >= then.spare.top
    and @old_space.start == then.old_space.start
    and @old_space.top >= then.old_space.top
    and every was, now in then.moves { @moves.get(was) == now }
}

// Of the words that were in use then, only the pending ones have changed, and the one at `scanned`.
// Any other that's stale now is pending.
spec fn Heap.has_only_scanned(self, then: Heap, scanned: Int) -> Bool {
  every address: Int {
    if address != scanned and (@is_kept(address) or 0 <= address < @statics.end) {
      if (then.is_kept(address) or address < @statics.end) and not then.pending.has(address) {
        @word(address) == then.word(address) and not @pending.has(address)
      } else {
        @pending.has(address) or not @is_stale(@word(address))
      }
    }
  }
}

spec fn Heap.has_forwarded(self, then: Heap, was: Value, now: Value) -> Bool {
  @goes_on_from(then) and @has_only_scanned(then, -1) and becomes(@moves, was, now)
}

spec fn Heap.is_in_from_space(self, start: Int, end: Int) -> Bool {
  @nursery.contains(start, end) or @survivors.contains(start, end)
}

// The fields from `first` on have been copied, and the young ones among them have become pending.
spec fn Heap.has_copied_words(self, then: Heap, from: Int, to: Int, first: Int, size: Int) -> Bool {
  (start, end) = (to + first, to + size)
  @words.size == then.words.size
    and (start >= end or end <= @words.size)
    and (every address: Int {
      start <= address < end or @word(address) == then.word(address)
    })
    and @has_added_pending(then, start, end)
    and if from + size <= to or end <= from {
      every address in start..end { @word(address) == then.word(address - to + from) }
    }
}

spec fn Heap.has_added_pending(self, then: Heap, start: Int, end: Int) -> Bool {
  (every address: Size {
    @pending.has(address)
      == (then.pending.has(address)
        or (start <= address < end and 0 <= start_of(@word(address)) < @old_space.start))
  })
    and if then.has_no_repeat() and (every address in then.pending { not start <= address < end }) {
      @has_no_repeat()
    }
}

spec fn Heap.has_no_repeat(self) -> Bool {
  every later in 0..@pending.size {
    every index in 0..later { @pending[index] != @pending[later] }
  }
}

spec fn Heap.has_spaces_of(self, then: Heap) -> Bool {
  identical(@earlier, then.earlier)
    and @statics == then.statics
    and @nursery == then.nursery
    and @survivors == then.survivors
    and @quick_end == then.quick_end
    and @promotion_age == then.promotion_age
    and @live_registers == then.live_registers
    and @words.size == then.words.size
    and @spare.start == then.spare.start
    and @spare.end == then.spare.end
    and @old_space.start == then.old_space.start
}

// All that `copy_object` does.
spec fn Heap.has_copied(self, then: Heap, object: Value, moved: Value) -> Bool {
  (from, to) = (start_of(object), start_of(moved))
  end = to + 1 + then.graph().header(object).capacity()
  @has_spaces_of(then)
    and @cards.queue == then.cards.queue
    and end <= @words.size
    and ((to == then.spare.top
        and end == @spare.top <= @spare.end
        and @old_space.top == then.old_space.top)
      or (to == then.old_space.top and end == @old_space.top and @spare.top == then.spare.top))
    and identical(@objects, then.objects.with_key(moved))
    and identical(@moves, then.moves.with_entry(object, moved))
    and @has_aged(then, then.graph().header(object), moved)
    and moved.kind() == object.kind()
    and @word(from) == moved
    and is_like(then.graph().header(object), @graph().header(moved))
    and (@graph().header(moved).is_valid() or not then.graph().header(object).is_valid())
    and (every address in to + 1..end { @word(address) == then.word(address - to + from) })
    and @has_added_pending(then, to + 1, end)
    and every address: Int {
      if address != from and not to <= address < end { @word(address) == then.word(address) }
    }
}

spec fn Heap.has_aged(self, then: Heap, header: Header, moved: Value) -> Bool {
  size = header.capacity() + 1
  @graph().header(moved).age() == header.age() + 1
    and (start_of(moved) < @old_space.start)
      == (header.age() + 1 < @promotion_age and then.spare.top + size <= then.spare.end)
    and every age in 0..max_age {
      @survived[age] == then.survived[age] + if age == header.age() { size } else { 0 }
    }
}

spec fn Heap.can_copy(self, object: Value) -> Bool {
  @is_stale(object) and not @moves.has(object) and not @is_young_stub(object)
}

spec fn Heap.has_appended(self, then: Heap, object: Value, moved: Value) -> Bool {
  (start, end) = (start_of(object), then.earlier.end_of(object))
  @has_copied(then, object, moved)
    and then.can_copy(object)
    and then.has_spaces_apart()
    and then.is_in_from_space(start, end)
    and then.graph().header(object) == then.earlier.header(object)
    and then.earlier.header(object).is_valid()
    and not then.objects.has(moved)
    and every field in start + 1..end {
      then.word(field) == then.earlier.word(field) and then.earlier.knows(then.word(field))
    }
}

spec fn Heap.has_headers_of(self, then: Heap) -> Bool {
  every object: Value {
    if then.objects.has(object) { @word(start_of(object)) == then.word(start_of(object)) }
  }
}

// Nothing has been copied since then.
spec fn Heap.has_copies_of(self, then: Heap) -> Bool {
  @has_spaces_of(then)
    and @spare == then.spare
    and @old_space == then.old_space
    and @pending == then.pending
    and @survived == then.survived
    and identical(@objects, then.objects)
    and @has_cards_in_place()
}

spec fn Heap.has_stored(self, then: Heap, stored: Int) -> Bool {
  @has_copies_of(then)
    and identical(@moves, then.moves)
    and every address: Int { address == stored or @word(address) == then.word(address) }
}

// All that `forward_stub` does, once the body has been forwarded.
spec fn Heap.has_replaced(self, then: Heap, stub: Value, moved: Value) -> Bool {
  then.is_stale(stub)
    and then.is_young_stub(stub)
    and then.moves.get(then.earlier.body(stub)) == moved
    and @has_copies_of(then)
    and identical(@moves, then.moves.with_entry(stub, moved))
    and @word(start_of(stub)) == moved
    and every address: Int {
      address == start_of(stub) or @word(address) == then.word(address)
    }
}

spec fn Heap.has_no_stale_word(self) -> Bool {
  every address: Int {
    if @is_kept(address) or @is_static(address) { not @is_stale(@word(address)) }
  }
}

// The heap would be well formed, if the spare space were the survivors' one.
spec fn Heap.has_only_copies(self) -> Bool {
  @has_spaces_apart()
    and @has_cards_in_place()
    and @pending.is_empty()
    and @graph().is_well_formed()
    and @has_copies_in_place()
    and @has_known_roots()
}

spec fn Heap.can_scan(self, address: Int) -> Bool {
  @is_copying()
    and (@is_kept(address) or @is_static(address))
    and @is_stale(@word(address))
    and not @pending.has(address)
}

spec fn Heap.can_scan_cards(self) -> Bool {
  @is_copying() and @is_sound() and @pending.is_empty() and @spare.top == @spare.start
}

spec fn Heap.has_scanned_cards(self, then: Heap) -> Bool {
  @goes_on_from(then)
    and @pending.is_empty()
    and every register in 0..@statics.start { @word(register) == then.word(register) }
}

spec fn Heap.can_scan_roots(self) -> Bool {
  @is_copying()
    and @pending.is_empty()
    and @has_no_stale_word()
    and (every root in @roots { @earlier.knows(root) })
    and every register in 0..@statics.start { @earlier.knows(@word(register)) }
}

// The first few registers and roots have been forwarded.
spec fn Heap.has_scanned_roots(self, then: Heap, registers: Int, roots: Int) -> Bool {
  @goes_on_from(then)
    and @roots.size == then.roots.size
    and @live_registers <= @statics.start
    and (every address: Int {
      if (@is_kept(address) or @is_static(address)) and @is_stale(@word(address)) {
        @pending.has(address)
      }
    })
    and (every register in 0..@statics.start {
      if register < registers {
        becomes(@moves, then.word(register), @word(register))
      } else {
        @word(register) == if register < @live_registers { then.word(register) } else { nothing }
      }
    })
    and every index in 0..@roots.size {
      if index < roots {
        becomes(@moves, then.roots[index], @roots[index])
      } else {
        @roots[index] == then.roots[index]
      }
    }
}

spec fn Heap.has_scanned_deeply(self, then: Heap, scanned: Int) -> Bool {
  @goes_on_from(then) and @pending.is_empty() and every address: Int {
    if @is_kept(address) or 0 <= address < @statics.end {
      if address != scanned and (then.is_kept(address) or address < @statics.end) {
        @word(address) == then.word(address)
      } else {
        not @is_stale(@word(address))
      }
    }
  }
}

// The cards that are left are untouched. Elsewhere, only the words of this card whose bits are set
// are stale.
spec fn Heap.has_cards_left(self, first: Heap, left: [Size], card: Int, bits: u32) -> Bool {
  @has_scanned_cards(first) and every address: Size {
    if @is_kept(address) or @is_static(address) {
      was_in_use = first.is_kept(address) or first.is_static(address)
      if was_in_use and left.has(address / card_size) {
        @word(address) == first.word(address)
      } else {
        @is_stale(@word(address))
          == (was_in_use and address / card_size == card and has_bit(bits, address % card_size))
      }
    }
  }
}
