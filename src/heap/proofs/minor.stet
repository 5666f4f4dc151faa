// Why each step of a minor collection keeps what copying.stet describes.
part of heap

proof fn copying_goes_on(then: Heap, now: Heap, object: Value, moved: Value) {
  require then.is_copying(), then.can_copy(object), now.has_copied(then, object, moved)
  claim now.goes_on_from(then) and now.has_only_scanned(then, -1)

  prove then.graph().header(object) == then.earlier.header(object)
  prove not then.objects.has(moved)
  prove now.has_appended(then, object, moved)

  copy_keeps_originals(then, now, object, moved)
  copy_keeps_copies(then, now, object, moved)
  copy_keeps_words(then, now, object, moved)
  copy_keeps_moves(then, now, object, moved)
  copy_keeps_fields(then, now, object, moved)
  copy_keeps_pending(then, now, object, moved)
}

proof fn copy_keeps_originals(then: Heap, now: Heap, object: Value, moved: Value) {
  require now.has_appended(then, object, moved), then.earlier.has_no_overlap()
  require then.has_originals_in_place(), then.has_originals_intact()
  claim now.has_originals_in_place() and now.has_originals_intact()
}

proof fn copy_keeps_copies(then: Heap, now: Heap, object: Value, moved: Value) {
  require now.has_appended(then, object, moved)
  require then.graph().has_headers(), then.graph().has_no_overlap(), then.has_copies_in_place()
  claim now.has_headers_of(then)
  claim now.graph().has_headers() and now.graph().has_no_overlap() and now.has_copies_in_place()
}

proof fn copy_keeps_words(then: Heap, now: Heap, object: Value, moved: Value) {
  require now.has_appended(then, object, moved),
    then.has_originals_in_place(),
    then.has_true_moves()
  require then.has_known_words(), then.has_true_statics()
  claim now.has_known_words() and now.has_true_statics()
}

proof fn copy_keeps_moves(then: Heap, now: Heap, object: Value, moved: Value) {
  require now.has_appended(then, object, moved), now.has_headers_of(then)
  require then.has_true_moves(), keeps_apart(then.moves, then.earlier)
  claim now.has_true_moves() and keeps_apart(now.moves, now.earlier)
}

proof fn copy_keeps_fields(then: Heap, now: Heap, object: Value, moved: Value) {
  require now.has_appended(then, object, moved), then.has_originals_in_place()
  require then.has_true_moves(), then.has_copies_in_place(), then.has_true_fields()
  claim now.has_true_fields()

  prove every field in start_of(object) + 1..then.earlier.end_of(object) {
    now.is_true(now.earlier.word(field), now.word(field - start_of(object) + start_of(moved)))
  }

  prove every was, place in then.moves {
    if not then.is_young_stub(was) {
      every field in start_of(was) + 1..then.earlier.end_of(was) {
        now.word(field - start_of(was) + start_of(place))
          == then.word(field - start_of(was) + start_of(place))
      }
    }
  }
}

proof fn copy_keeps_pending(then: Heap, now: Heap, object: Value, moved: Value) {
  require now.has_appended(then, object, moved),
    then.has_stale_pending(),
    then.earlier.has_headers()
  claim now.has_stale_pending() and now.has_only_scanned(then, -1)
}

proof fn replacing_a_stub_goes_on(then: Heap, now: Heap, stub: Value, moved: Value) {
  require then.is_copying(), then.is_stale(stub), then.is_young_stub(stub)
  require then.moves.get(then.earlier.body(stub)) == moved
  require now.has_spaces_of(then), now.spare == then.spare, now.old_space == then.old_space
  require now.cards.queue == then.cards.queue, now.pending == then.pending
  require identical(now.objects, then.objects),
    identical(now.moves, then.moves.with_entry(stub, moved))
  require now.word(start_of(stub)) == moved
  require every address: Int {
    address == start_of(stub) or now.word(address) == then.word(address)
  }

  claim now.goes_on_from(then) and now.has_only_scanned(then, -1)

  prove every was, was_moved in then.moves { now.moves.get(was) == was_moved }
  prove every other: Value {
    if then.objects.has(other) { now.graph().header(other) == then.graph().header(other) }
  }

  prove now.has_originals_in_place()
  prove now.has_originals_intact()
  prove now.graph().has_headers()
  prove now.graph().has_no_overlap()
  prove now.has_copies_in_place()
  prove now.has_known_words()
  prove now.has_true_moves()
  prove now.has_true_fields()
  prove keeps_apart(now.moves, now.earlier)
  prove now.has_true_statics()
  prove now.has_stale_pending()
  prove now.has_only_scanned(then, -1)
}

// Stores what a stale word has become.
proof fn scanning_goes_on(then: Heap, now: Heap, scanned: Int) {
  require then.is_copying(), then.is_kept(scanned) or then.is_static(scanned)
  require then.is_stale(then.word(scanned)), not then.pending.has(scanned)
  require now.has_stored(then, scanned), then.moves.get(then.word(scanned)) == now.word(scanned)
  claim now.goes_on_from(then) and not now.is_stale(now.word(scanned))

  prove then.objects.has(now.word(scanned))
  prove now.has_headers_of(then)
  prove now.has_originals_in_place()
  prove now.has_originals_intact()
  prove now.graph().has_headers()
  prove now.graph().has_no_overlap()
  prove now.has_copies_in_place()
  prove now.has_known_words()
  prove now.has_true_moves()
  prove not now.is_stale(now.word(scanned))
  prove every was: Value {
    if then.is_true(was, then.word(scanned)) { now.is_true(was, now.word(scanned)) }
  }

  prove now.has_true_fields()
  prove now.has_true_statics()
  prove now.has_stale_pending()
}

// The heap is well formed, and a minor collection is about to begin.
proof fn copying_begins(then: Heap, now: Heap) {
  require then.is_well_formed()
  require now.words == then.words, now.cards.queue == then.cards.queue, now.pending == then.pending
  require now.statics == then.statics, now.nursery == then.nursery, now.survivors == then.survivors
  require now.spare == then.spare, now.old_space == then.old_space, now.quick_end == then.quick_end
  require identical(now.earlier, then.graph())
  require every object: Value {
    now.objects.has(object)
      == (then.objects.has(object) and start_of(object) >= then.old_space.start)
  }

  require every object: Value {
    now.moves.get(object) == if now.objects.has(object) { object } else { none }
  }

  claim now.is_copying()

  prove now.has_originals_in_place()
  prove now.has_originals_intact()
  prove now.graph().has_headers()
  prove now.graph().has_no_overlap()
  prove now.has_copies_in_place()
  prove now.has_known_words()
  prove now.has_true_moves()
  prove now.has_true_fields()
  prove keeps_apart(now.moves, now.earlier)
  prove now.has_true_statics()
}

proof fn copying_ends(carded: Heap, rooted: Heap, now: Heap) {
  require carded.can_scan_roots(),
    rooted.has_scanned_roots(carded, rooted.live_registers, rooted.roots.size)
  require now.goes_on_from(rooted), now.has_only_scanned(rooted, -1)
  require now.pending.is_empty(), now.roots == rooted.roots
  claim now.has_only_copies() and is_faithful(now.moves, now.earlier, now.graph())
  claim every index in 0..now.roots.size {
    becomes(now.moves, carded.roots[index], now.roots[index])
  }

  claim every register in 0..now.live_registers {
    becomes(now.moves, carded.word(register), now.word(register))
  }

  claim every cell in now.statics.start..now.statics.end {
    becomes(now.moves, now.earlier.word(cell), now.word(cell))
  }

  prove now.has_no_stale_word()

  copies_are_faithful(now)
  prove every register in 0..now.statics.start { now.word(register) == rooted.word(register) }
  prove every root in now.roots { now.graph().knows(root) }
  prove every cell in 0..now.statics.end { now.graph().knows(now.word(cell)) }
}

proof fn copies_are_faithful(heap: Heap) {
  require heap.is_copying(), heap.has_no_stale_word()
  claim is_faithful(heap.moves, heap.earlier, heap.graph())
  claim heap.graph().is_well_formed()

  prove heap.graph().has_known_fields()
  prove every stub: Value {
    if heap.objects.has(stub) and heap.graph().header(stub).is_stub() {
      heap.earlier.header(stub).is_stub()
        and heap.moves.get(heap.earlier.body(stub)) == heap.graph().body(stub)
    }
  }

  prove heap.graph().has_bodies()
}

proof fn registers_are_ignored(then: Heap, now: Heap) {
  require then.is_copying(),
    now.has_spaces_of(then),
    now.spare == then.spare,
    now.old_space == then.old_space
  require now.pending == then.pending, now.cards.queue == then.cards.queue
  require identical(now.objects, then.objects), identical(now.moves, then.moves)
  require every address: Int {
    0 <= address < then.statics.start or now.word(address) == then.word(address)
  }

  claim now.is_copying()

  prove now.has_headers_of(then)
  prove now.has_originals_intact()
  prove now.graph().has_no_overlap()
  prove now.has_copies_in_place()
  prove now.has_known_words()
  prove now.has_true_moves()
  prove now.has_true_fields()
}

proof fn next_word_is_stale(first: Heap, now: Heap, left: [Size], card: Size, bits: u32) {
  spec address = card * card_size + bits.trailing_zeros()

  require now.has_cards_left(first, left, card, bits), not left.has(card), 0 < bits < 1 << card_size
  require first.needs_card(card * card_size), address < first.old_space.top

  claim now.can_scan(address)

  lowest_bit_is_set(bits)
  prove address / card_size == card and address % card_size == bits.trailing_zeros()
}

proof fn word_is_done(first: Heap, then: Heap, now: Heap, left: [Size], card: Size, bits: u32) {
  spec address = card * card_size + bits.trailing_zeros()

  require then.has_cards_left(first, left, card, bits),
    not left.has(card),
    0 < bits < 1 << card_size
  require now.has_scanned_deeply(then, address), first.needs_card(card * card_size)

  claim now.has_cards_left(first, left, card, bits & (bits - 1))

  lowest_bit_is_set(bits)
  prove address / card_size == card and address % card_size == bits.trailing_zeros()
  prove now.has_scanned_cards(first)
}

proof fn lowest_bit_is_set(bits: u32) {
  require 0 < bits < 1 << card_size
  claim bits.trailing_zeros() < card_size and has_bit(bits, bits.trailing_zeros())
  claim every offset in 0..card_size {
    has_bit(bits & (bits - 1), offset)
      == (has_bit(bits, offset) and offset != bits.trailing_zeros())
  }
}
