// Why allocating and storing leave the heap well formed.
part of heap

// The object has been put at the top of the nursery or of the old generation, and no other word has
// changed.
spec fn Heap.has_added(self, then: Heap, object: Value) -> Bool {
  (start, end) = (start_of(object), @graph().end_of(object))
  is_young = start == then.nursery.top
    and end == @nursery.top <= @nursery.end
    and @old_space.top == then.old_space.top
  is_old = start == then.old_space.top
    and end == @old_space.top <= @words.size
    and @nursery.top == then.nursery.top
  (is_young or is_old)
    and @graph().header(object).is_valid()
    and not @graph().header(object).is_stub()
    and identical(@objects, then.objects.with_key(object))
    and every address: Int {
      start <= address < end or @word(address) == then.word(address)
    }
}

// These words have been given known values, and no others have changed.
spec fn Heap.has_filled(self, then: Heap, start: Int, end: Int) -> Bool {
  every address: Int {
    if start <= address < end {
      then.graph().knows(@word(address))
    } else {
      @word(address) == then.word(address)
    }
  }
}

spec fn Heap.has_bounds_of(self, then: Heap) -> Bool {
  @statics == then.statics
    and @nursery.start == then.nursery.start
    and @nursery.end == then.nursery.end
    and @survivors == then.survivors
    and @spare == then.spare
    and @quick_end == then.quick_end
    and @old_space.start == then.old_space.start
    and @words.size == then.words.size
    and @roots == then.roots
    and @pending == then.pending
    and @has_cards_in_place()
    and @is_sound()
}

proof fn adding_keeps_form(then: Heap, now: Heap, object: Value) {
  require then.is_well_formed(), now.has_bounds_of(then), now.has_added(then, object)
  require every field in start_of(object) + 1..now.graph().end_of(object) {
    then.graph().knows(now.word(field))
  }

  claim now.is_well_formed()

  prove not then.objects.has(object) and not is_pointer(now.word(start_of(object)))
  prove now.has_headers_of(then)
  prove now.graph().has_headers()
  prove now.graph().has_known_fields()
  prove now.graph().has_bodies()
  prove now.graph().has_no_overlap()
  prove now.has_objects_in_spaces()
  prove now.has_known_roots()
}

proof fn storing_keeps_form(then: Heap, now: Heap, address: Int) {
  require then.is_well_formed(), now.has_bounds_of(then), identical(now.objects, then.objects)
  require now.nursery == then.nursery, now.old_space == then.old_space
  require 0 <= address < then.statics.end or then.is_field(address),
    then.graph().knows(now.word(address))
  require every other: Int { other == address or now.word(other) == then.word(other) }
  claim now.is_well_formed()

  prove now.has_headers_of(then)
  prove now.graph().has_known_fields()
  prove now.graph().has_bodies()
  prove now.graph().has_no_overlap()
  prove now.has_objects_in_spaces()
  prove now.has_known_roots()
}

proof fn resizing_keeps_form(then: Heap, now: Heap, address: Int) {
  spec (was, header) = (header_in(then.word(address)), header_in(now.word(address)))

  require then.is_well_formed(), now.has_bounds_of(then), identical(now.objects, then.objects)
  require now.nursery == then.nursery, now.old_space == then.old_space, then.is_header(address)
  require header.is_valid(), header.capacity() == was.capacity(), header.is_stub() == was.is_stub()
  require every other: Int { other == address or now.word(other) == then.word(other) }

  claim now.is_well_formed()

  prove every object: Value {
    if then.objects.has(object) {
      now.graph().end_of(object) == then.graph().end_of(object)
        and now.graph().header(object).is_stub() == then.graph().header(object).is_stub()
        and not start_of(object) < address < then.graph().end_of(object)
    }
  }

  prove now.graph().has_known_fields()
  prove now.graph().has_bodies()
  prove now.graph().has_no_overlap()
  prove now.has_objects_in_spaces()
  prove now.has_known_roots()
}
