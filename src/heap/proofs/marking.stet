// What holds while a major collection marks, and why. Then `earlier` is the heap as it was.
part of heap

// What takes a value's place, once stubs are gone.
spec fn resolved(graph: Graph, value: Value) -> Value {
  if is_pointer(value) { graph.body(value) } else { value }
}

spec fn is_marked(live: [u64], value: Value) -> Bool {
  not is_pointer(value) or is_live(live, start_of(value))
}

// The value has been resolved, and its object marked.
spec fn has_met(graph: Graph, live: [u64], was: Value, now: Value) -> Bool {
  now == resolved(graph, was) and is_marked(live, now)
}

// `low` and `high` bound the objects.
spec fn is_marking(before: Graph, now: Graph, live: [u64], low: Int, high: Int) -> Bool {
  opaque

  claim if result {
    every address: Int { not is_live(live, address) or low <= address < high }
  }

  before.is_well_formed()
    and (every object: Value {
      if before.objects.has(object) { low <= start_of(object) and before.end_of(object) <= high }
    })
    and has_whole_marks(before, live)
    and (every address: Int {
      if is_live(live, address) { low <= address < high and before.knows(before.word(address)) }
    })
    and every address: Int {
      address < low
        or now.word(address) == before.word(address)
        or (is_live(live, address) and now.word(address) == resolved(before, before.word(address)))
    }
}

// An object is marked whole or not at all, and a stub never is.
spec fn has_whole_marks(graph: Graph, live: [u64]) -> Bool {
  every object: Value {
    if graph.objects.has(object) and is_live(live, start_of(object)) {
      not graph.header(object).is_stub()
        and every address in start_of(object)..graph.end_of(object) { is_live(live, address) }
    }
  }
}

spec fn Heap.is_marking(self, live: LiveWords) -> Bool {
  is_marking(@earlier, @graph(), live.blocks, @statics.end, @old_space.top)
}

// Each live word that points to an unmarked object is pending, or is among these. And only live
// words are.
spec fn Heap.has_fields_queued(self, live: LiveWords, others: [Size]) -> Bool {
  (every address: Size {
    if is_live(live.blocks, address) and not is_marked(live.blocks, @word(address)) {
      @pending.has(address) or others.has(address)
    }
  })
    and (every address in @pending { is_live(live.blocks, address) })
    and every address in others { is_live(live.blocks, address) }
}

// More has been marked since then, and no field of that has been forgotten.
spec fn Heap.has_marked_more(self, live: LiveWords, then: Heap, was_live: LiveWords) -> Bool {
  (every address: Int {
    if is_live(was_live.blocks, address) { is_live(live.blocks, address) }
  })
    and (every address in then.pending { @pending.has(address) })
    and (every address in @pending { then.pending.has(address) or is_live(live.blocks, address) })
    and every address: Size {
      if is_live(live.blocks, address) and not is_live(was_live.blocks, address) {
        is_marked(live.blocks, @word(address)) or @pending.has(address)
      }
    }
}

// The first few roots and cells have been met, and the others are as they were.
spec fn Heap.has_met_roots(self, live: LiveWords, then: Heap, roots: Int, cells: Int) -> Bool {
  @roots.size == then.roots.size
    and (every index in 0..@roots.size {
      if index < roots {
        has_met(@earlier, live.blocks, then.roots[index], @roots[index])
      } else {
        @roots[index] == then.roots[index]
      }
    })
    and every cell in 0..@statics.end {
      if cell < cells {
        has_met(@earlier, live.blocks, then.word(cell), @word(cell))
      } else {
        @word(cell) == then.word(cell)
      }
    }
}

spec fn Heap.has_queued(self, live: LiveWords, then: Heap, start: Int, end: Int) -> Bool {
  every address: Size {
    @pending.has(address)
      == (then.pending.has(address)
        or (start <= address < end and not is_marked(live.blocks, @word(address))))
  }
}

spec fn Heap.can_mark_word(self, live: LiveWords, address: Int) -> Bool {
  @is_marking(live)
    and (is_live(live.blocks, address)
      or (address < @statics.end and @earlier.knows(@word(address))))
}

spec fn Heap.can_mark(self) -> Bool { identical(@earlier, @graph()) and @is_well_formed() }

// All that the roots and the cells lead to is marked, and no stub is left in that.
spec fn Heap.has_marked_all(self, live: LiveWords, then: Heap) -> Bool {
  @is_marking(live)
    and @has_met_roots(live, then, @roots.size, @statics.end)
    and every address: Int {
      if is_live(live.blocks, address) {
        has_met(@earlier, live.blocks, @earlier.word(address), @word(address))
      }
    }
}

// Headers, and the stubs' pointers to their bodies, can still be read.
proof fn body_is_found(before: Graph, now: Graph, live: [u64], low: Int, high: Int, object: Value) {
  require is_marking(before, now, live, low, high), before.objects.has(object)

  spec body = before.body(object)
  claim now.header(object) == before.header(object) and now.body(object) == body
  claim is_pointer(body) and before.objects.has(body)
  claim now.header(body) == before.header(body) and not before.header(body).is_stub()
  claim not is_pointer(now.word(start_of(body)))
}

proof fn marking_goes_on(
  before: Graph,
  now: Graph,
  was_live: [u64],
  live: [u64],
  low: Int,
  high: Int,
  object: Value,
) {
  require is_marking(before, now, was_live, low, high)
  require before.objects.has(object), not before.header(object).is_stub()
  require every address: Int {
    is_live(live, address)
      == (is_live(was_live, address) or start_of(object) <= address < before.end_of(object))
  }

  claim is_marking(before, now, live, low, high)

  // No other object starts among the new marks, since objects don't overlap.
  prove has_whole_marks(before, live)

  // The header is no pointer, and the fields lead to objects.
  prove every address in start_of(object)..before.end_of(object) {
    before.knows(before.word(address))
  }
}

// A live word is as good to mark as what it was.
proof fn word_is_known(before: Graph, now: Graph, live: [u64], low: Int, high: Int, address: Int) {
  require is_marking(before, now, live, low, high), is_live(live, address)

  spec was = before.word(address)
  claim low <= address and before.knows(now.word(address))
  claim resolved(before, now.word(address)) == resolved(before, was)
  claim if is_marked(live, now.word(address)) { now.word(address) == resolved(before, was) }

  // The word is as it was or has been resolved, and a stub's body is no stub.
  unfold is_marking(before, now, live, low, high)
}

// A cell has changed, or a live word has been resolved.
proof fn resolving_goes_on(
  before: Graph,
  then: Graph,
  now: Graph,
  live: [u64],
  low: Int,
  high: Int,
  changed: Int,
) {
  require is_marking(before, then, live, low, high)
  require every address: Int {
    address == changed or now.word(address) == then.word(address)
  }

  require changed < low
    or (is_live(live, changed) and now.word(changed) == resolved(before, before.word(changed)))
  claim is_marking(before, now, live, low, high)
}

proof fn field_is_done(
  then: Heap,
  now: Heap,
  was_live: LiveWords,
  live: LiveWords,
  field: Size,
  others: [Size],
) {
  require then.has_fields_queued(was_live, [field] + others),
    now.has_marked_more(live, then, was_live)
  require is_marked(live.blocks, now.word(field))
  require every address: Int { address == field or now.word(address) == then.word(address) }
  claim now.has_fields_queued(live, others)
}

proof fn marking_ends(heap: Heap, live: LiveWords) {
  require heap.is_marking(live), heap.has_fields_queued(live, []), heap.pending.is_empty()
  claim every address: Int {
    if is_live(live.blocks, address) {
      has_met(heap.earlier, live.blocks, heap.earlier.word(address), heap.word(address))
    }
  }
}
