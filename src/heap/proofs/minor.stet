// Why each step of a minor collection keeps what copying.stet describes.
part of heap

proof fn copying_goes_on(then: Heap, now: Heap, object: Value, moved: Value) {
  require then.is_copying(), then.can_copy(object), now.has_copied(then, object, moved)
  claim now.goes_on_from(then) and now.has_only_scanned(then, -1)

  unfold then.is_copying()
  prove then.graph().header(object) == then.earlier.header(object)
  prove not then.objects.has(moved)
  prove now.has_appended(then, object, moved)

  copy_keeps_originals(then, now, object, moved)
  copy_keeps_copies(then, now, object, moved)
  copy_keeps_words(then, now, object, moved)
  copy_keeps_moves(then, now, object, moved)
  copy_keeps_fields(then, now, object, moved)
  copy_keeps_pending(then, now, object, moved)
  copy_keeps_tenuring(then, now, object, moved)
  prove now.is_copying() by { unfold now.is_copying() }
}

proof fn copy_keeps_originals(then: Heap, now: Heap, object: Value, moved: Value) {
  require now.has_appended(then, object, moved), then.earlier.has_no_overlap()
  require then.has_originals_in_place(), then.has_originals_intact()
  claim now.has_originals_in_place() and now.has_originals_intact()
}

proof fn copy_keeps_copies(then: Heap, now: Heap, object: Value, moved: Value) {
  require now.has_appended(then, object, moved)
  require then.graph().has_headers(), then.graph().has_no_overlap(), then.has_copies_in_place()
  claim now.has_headers_of(then)
  claim now.graph().has_headers() and now.graph().has_no_overlap() and now.has_copies_in_place()
}

proof fn copy_keeps_words(then: Heap, now: Heap, object: Value, moved: Value) {
  require now.has_appended(then, object, moved),
    then.has_originals_in_place(),
    then.has_true_moves()
  require then.has_known_words(), then.has_true_statics()
  claim now.has_known_words() and now.has_true_statics()
}

proof fn copy_keeps_moves(then: Heap, now: Heap, object: Value, moved: Value) {
  require now.has_appended(then, object, moved), now.has_headers_of(then)
  require then.has_true_moves(), keeps_apart(then.moves, then.earlier)
  claim now.has_true_moves() and keeps_apart(now.moves, now.earlier)
}

proof fn copy_keeps_fields(then: Heap, now: Heap, object: Value, moved: Value) {
  require now.has_appended(then, object, moved), then.has_originals_in_place()
  require then.has_true_moves(), then.has_copies_in_place(), then.has_true_fields()
  claim now.has_true_fields()

  prove every field in start_of(object) + 1..then.earlier.end_of(object) {
    now.is_true(now.earlier.word(field), now.word(field - start_of(object) + start_of(moved)))
  }

  prove every was, place in then.moves {
    if not then.is_young_stub(was) {
      every field in start_of(was) + 1..then.earlier.end_of(was) {
        now.word(field - start_of(was) + start_of(place))
          == then.word(field - start_of(was) + start_of(place))
      }
    }
  }
}

proof fn copy_keeps_pending(then: Heap, now: Heap, object: Value, moved: Value) {
  require now.has_appended(then, object, moved),
    then.has_stale_pending(),
    then.earlier.has_headers()
  claim now.has_stale_pending() and now.has_only_scanned(then, -1)
}

proof fn copy_keeps_tenuring(then: Heap, now: Heap, object: Value, moved: Value) {
  require now.has_appended(then, object, moved), now.has_headers_of(then)
  require then.has_true_moves(), then.is_tenuring()
  claim now.is_tenuring()

  move_is_counted(then.moves, then.earlier, then.old_space.start, object, moved)
  prove now.has_counted_survivors()
  prove every _, place in then.moves { now.graph().header(place) == then.graph().header(place) }
}

proof fn move_is_counted(moves: Moves, before: Graph, old_start: Int, was: Value, now: Value) {
  require not moves.has(was) or before.header(was).is_stub()
  claim every age in 0..max_age {
    size_of_age(moves.with_entry(was, now), before, old_start, age)
      == size_of_age(moves, before, old_start, age) + size_if_of_age(was, before, old_start, age)
  }
}

proof fn replacing_a_stub_goes_on(then: Heap, now: Heap, stub: Value, moved: Value) {
  require then.is_copying(), now.has_replaced(then, stub, moved)
  claim now.goes_on_from(then) and now.has_only_scanned(then, -1)

  unfold then.is_copying()
  prove then.moves.get(stub) is none or then.moves.get(stub) == moved
  prove every was, place in then.moves { now.moves.get(was) == place }
  prove then.is_in_from_space(start_of(stub), start_of(stub) + 1)
  stub_keeps_originals(then, now, stub, moved)
  copies_are_untouched(then, now)
  stub_keeps_moves(then, now, stub, moved)
  fields_stay_true(then, now, -1)
  prove now.has_known_words()
  prove now.has_stale_pending()
  prove now.is_copying() by { unfold now.is_copying() }
}

proof fn stub_keeps_originals(then: Heap, now: Heap, stub: Value, moved: Value) {
  require now.has_replaced(then, stub, moved), then.earlier.has_no_overlap()
  require then.has_originals_in_place(), then.has_originals_intact()
  claim now.has_originals_in_place() and now.has_originals_intact()
}

proof fn stub_keeps_moves(then: Heap, now: Heap, stub: Value, moved: Value) {
  require now.has_replaced(then, stub, moved), now.has_headers_of(then), then.earlier.has_bodies()
  require then.has_true_moves(), keeps_apart(then.moves, then.earlier), then.is_tenuring()
  claim now.has_true_moves() and keeps_apart(now.moves, now.earlier) and now.is_tenuring()

  spec body = then.earlier.body(stub)
  prove then.earlier.body(body) == body
  prove every other, also in then.moves { also != moved or then.earlier.body(other) == body }
  move_is_counted(then.moves, then.earlier, then.old_space.start, stub, moved)
  prove now.has_counted_survivors()
}

// The copies are as well formed as they were, if only pointers among them have changed.
proof fn copies_are_untouched(then: Heap, now: Heap) {
  require now.has_copies_of(then), every was, place in then.moves { now.moves.get(was) == place }
  require then.graph().has_headers(), then.graph().has_no_overlap(), then.has_copies_in_place()
  require every address: Int {
    not then.is_kept(address)
      or is_pointer(then.word(address))
      or now.word(address) == then.word(address)
  }

  claim now.has_headers_of(then)
  claim now.graph().has_headers() and now.graph().has_no_overlap() and now.has_copies_in_place()
}

// Of the copies' words and the statics, only the one at `scanned` has changed.
proof fn fields_stay_true(then: Heap, now: Heap, scanned: Int) {
  require now.has_copies_of(then), every was, place in then.moves { now.moves.get(was) == place }
  require every was, _ in now.moves { then.moves.has(was) or then.is_young_stub(was) }
  require then.has_true_moves(),
    then.has_copies_in_place(),
    then.has_true_fields(),
    then.has_true_statics()
  require every address: Int {
    if then.is_kept(address) or then.is_static(address) {
      address == scanned or now.word(address) == then.word(address)
    }
  }

  require scanned == -1 or every was: Value {
    if then.is_true(was, then.word(scanned)) { now.is_true(was, now.word(scanned)) }
  }

  claim now.has_true_fields() and now.has_true_statics()

  prove every was, place in then.moves {
    if not then.is_young_stub(was) {
      every field in start_of(was) + 1..then.earlier.end_of(was) {
        then.is_kept(field - start_of(was) + start_of(place))
      }
    }
  }
}

// Stores what a stale word has become.
proof fn scanning_goes_on(then: Heap, now: Heap, scanned: Int) {
  require then.is_copying(), then.is_kept(scanned) or then.is_static(scanned)
  require then.is_stale(then.word(scanned)), not then.pending.has(scanned)
  require now.has_stored(then, scanned), then.moves.get(then.word(scanned)) == now.word(scanned)
  claim now.goes_on_from(then) and not now.is_stale(now.word(scanned))

  prove then.objects.has(now.word(scanned)) and not now.is_stale(now.word(scanned))

  copies_are_untouched(then, now)
  prove now.has_originals_intact()
  prove now.has_known_words()
  prove now.has_true_moves()
  prove every was: Value {
    if then.is_true(was, then.word(scanned)) { now.is_true(was, now.word(scanned)) }
  }

  fields_stay_true(then, now, scanned)
  prove now.is_tenuring()
}

// The heap is well formed, and a minor collection is about to begin.
proof fn copying_begins(then: Heap, now: Heap) {
  require then.is_well_formed()
  require now.words == then.words, now.cards.queue == then.cards.queue, now.pending == then.pending
  require now.statics == then.statics, now.nursery == then.nursery, now.survivors == then.survivors
  require now.spare == then.spare, now.old_space == then.old_space, now.quick_end == then.quick_end
  require identical(now.earlier, then.graph()), every count in now.survived { count == 0 }
  require every object: Value {
    now.objects.has(object)
      == (then.objects.has(object) and start_of(object) >= then.old_space.start)
  }

  require every object: Value {
    now.moves.get(object) == if now.objects.has(object) { object } else { none }
  }

  claim now.is_copying()

  prove now.has_originals_in_place()
  prove now.has_originals_intact()
  prove now.graph().has_headers()
  prove now.graph().has_no_overlap()
  prove now.has_copies_in_place()
  prove now.has_known_words()
  prove now.has_true_moves()
  prove now.has_true_fields()
  prove keeps_apart(now.moves, now.earlier)
  prove now.has_true_statics()
  prove now.is_tenuring()

  unfold now.is_copying()
}

proof fn copying_ends(carded: Heap, rooted: Heap, now: Heap) {
  require carded.can_scan_roots(),
    rooted.has_scanned_roots(carded, rooted.live_registers, rooted.roots.size)
  require now.goes_on_from(rooted), now.has_only_scanned(rooted, -1)
  require now.pending.is_empty(), now.roots == rooted.roots
  claim now.has_only_copies() and is_faithful(now.moves, now.earlier, now.graph())
  claim every index in 0..now.roots.size {
    becomes(now.moves, carded.roots[index], now.roots[index])
  }

  claim every register in 0..now.live_registers {
    becomes(now.moves, carded.word(register), now.word(register))
  }

  claim every cell in now.statics.start..now.statics.end {
    becomes(now.moves, now.earlier.word(cell), now.word(cell))
  }

  copies_are_faithful(now)
  prove every register in 0..now.statics.start { now.word(register) == rooted.word(register) }
  prove every root in now.roots { now.graph().knows(root) }
  prove every cell in 0..now.statics.end { now.graph().knows(now.word(cell)) }
}

proof fn copies_are_faithful(heap: Heap) {
  require heap.is_copying(), heap.has_no_stale_word()
  claim is_faithful(heap.moves, heap.earlier, heap.graph())
  claim heap.graph().is_well_formed()

  unfold heap.is_copying()
  prove heap.graph().has_known_fields()
  prove every stub: Value {
    if heap.objects.has(stub) and heap.graph().header(stub).is_stub() {
      heap.earlier.header(stub).is_stub()
        and heap.moves.get(heap.earlier.body(stub)) == heap.graph().body(stub)
    }
  }

  prove heap.graph().has_bodies()
}

proof fn registers_are_ignored(then: Heap, now: Heap) {
  require then.is_copying(), now.has_copies_of(then), identical(now.moves, then.moves)
  require every address: Int {
    0 <= address < then.statics.start or now.word(address) == then.word(address)
  }

  claim now.is_copying()

  unfold then.is_copying()
  copies_are_untouched(then, now)
  fields_stay_true(then, now, -1)
  prove now.has_originals_intact()
  prove now.has_known_words()
  prove now.has_true_moves()
  prove now.is_tenuring()
}

proof fn register_is_done(first: Heap, then: Heap, forwarded: Heap, now: Heap, register: Size) {
  require then.has_scanned_roots(first, register, 0), register < then.live_registers
  require forwarded.has_forwarded(then, then.word(register), now.word(register))
  require now.has_stored(forwarded, register), now.roots == then.roots
  claim now.has_scanned_roots(first, register + 1, 0)

  registers_are_ignored(forwarded, now)
  prove now.goes_on_from(first)
  prove every other in 0..now.statics.start {
    other == register or now.word(other) == then.word(other)
  }
}

proof fn root_is_done(first: Heap, then: Heap, forwarded: Heap, now: Heap, index: Size) {
  require then.has_scanned_roots(first, then.live_registers, index), index < then.roots.size
  require now.roots.size == then.roots.size
  require every other in 0..now.roots.size {
    other == index or now.roots[other] == then.roots[other]
  }

  require forwarded.has_forwarded(then, then.roots[index], now.roots[index])
  require now.has_copies_of(forwarded),
    identical(now.moves, forwarded.moves),
    now.words == forwarded.words
  claim now.has_scanned_roots(first, now.live_registers, index + 1)

  registers_are_ignored(forwarded, now)
  prove now.goes_on_from(first)
  prove every register in 0..now.statics.start { now.word(register) == then.word(register) }
}

proof fn next_word_is_stale(first: Heap, now: Heap, left: [Size], card: Size, bits: u32) {
  spec address = card * card_size + bits.trailing_zeros()

  require now.has_cards_left(first, left, card, bits), not left.has(card), 0 < bits < 1 << card_size
  require first.needs_card(card * card_size), address < first.old_space.top

  claim now.can_scan(address)
}

proof fn word_is_done(first: Heap, then: Heap, now: Heap, left: [Size], card: Size, bits: u32) {
  spec address = card * card_size + bits.trailing_zeros()

  require then.has_cards_left(first, left, card, bits),
    not left.has(card),
    0 < bits < 1 << card_size
  require now.has_scanned_deeply(then, address), first.needs_card(card * card_size)

  claim now.has_cards_left(first, left, card, bits & (bits - 1))

  lowest_bit_is_set(bits)
  prove now.has_scanned_cards(first)
}

proof fn lowest_bit_is_set(bits: u32) {
  require 0 < bits < 1 << card_size
  claim bits.trailing_zeros() < card_size and has_bit(bits, bits.trailing_zeros())
  claim every offset in 0..card_size {
    has_bit(bits & (bits - 1), offset)
      == (has_bit(bits, offset) and offset != bits.trailing_zeros())
  }
}
