// What it means for a collection to lose and alter nothing. These are terms for claims, and are
// never compiled.
part of heap

pub spec fn Heap.graph(self) -> Graph { Graph { words: @words, objects: @objects } }

spec fn Heap.word(self, address: Int) -> Value { @graph().word(address) }

// Every pointer that's in a root, a cell, an object or the old generation leads to a whole object,
// and no two objects overlap. So `objects` has all that can be reached.
pub spec fn Heap.is_well_formed(self) -> Bool {
  @is_sound()
    and @has_spaces_apart()
    and @has_cards_in_place()
    and @spare.top == @spare.start
    and @pending.is_empty()
    and @graph().is_well_formed()
    and @has_objects_in_spaces()
    and @has_known_roots()
}

// Each root, live register and static has become what it held, and so has each field of each object
// that those lead to.
spec fn Heap.keeps(self, before: Heap) -> Bool {
  @roots.size == before.roots.size
    and (every index in 0..@roots.size { becomes(@moves, before.roots[index], @roots[index]) })
    and @statics == before.statics
    and @live_registers == before.live_registers
    and (every cell in 0..@statics.end {
      if cell < @live_registers or cell >= @statics.start {
        becomes(@moves, before.word(cell), @word(cell))
      }
    })
    and is_faithful(@moves, before.graph(), @graph())
}

// As many roots and registers are held as before, so a collection is asked to keep them all.
pub spec fn Heap.has_root_counts_of(self, before: Heap) -> Bool {
  @roots.size == before.roots.size and @live_registers == before.live_registers
}

// The object was young when the latest minor collection began, and had to be copied if it was kept.
spec fn Heap.needed_copy(self, object: Value) -> Bool {
  start_of(object) < @old_space.start and not @earlier.header(object).is_stub()
}

// For each age, `survived` has the sizes of the objects of that age that were copied.
spec fn Heap.has_counted_survivors(self) -> Bool {
  every age in 0..max_age {
    @survived[age] == size_of_age(@moves, @earlier, @old_space.start, age)
  }
}

spec fn size_of_age(moves: Moves, before: Graph, old_start: Int, age: Int) -> Int {
  opaque

  moves.entry_list().sum(move => size_if_of_age(move.key, before, old_start, age))
}

spec fn size_if_of_age(object: Value, before: Graph, old_start: Int, age: Int) -> Int {
  header = before.header(object)
  is_counted = start_of(object) < old_start and not header.is_stub() and header.age() == age
  if is_counted { header.capacity() + 1 } else { 0 }
}

// Each copy is one older. It's promoted if that's the promotion age or more, and otherwise only if
// it didn't fit in the survivor space.
spec fn Heap.has_promoted_at(self, promotion_age: Int, space: Space) -> Bool {
  every was, now in @moves {
    if @needed_copy(was) {
      header = @graph().header(now)
      header.age() == @earlier.header(was).age() + 1
        and if start_of(now) < @old_space.start {
          header.age() < promotion_age
        } else {
          header.age() >= promotion_age or space.top + header.capacity() + 1 > space.end
        }
    }
  }
}

spec fn Space.contains(self, start: Int, end: Int) -> Bool { @start <= start and end <= @top }

spec fn Space.is_in_order(self) -> Bool { @start <= @top <= @end }

spec fn Heap.has_spaces_apart(self) -> Bool {
  @statics.start % card_size == 0
    and @statics.end % card_size == 0
    and @statics.start <= @statics.end <= @nursery.start < @nursery.end
    and @nursery.is_in_order()
    and @survivors.is_in_order()
    and @spare.is_in_order()
    and @nursery.end <= min(@survivors.start, @spare.start)
    and (@survivors.end <= @spare.start or @spare.end <= @survivors.start)
    and @survivors.end - @survivors.start == @spare.end - @spare.start
    and max(@survivors.end, @spare.end) <= @old_space.start
    and @old_space.start % block_size == 0
    and @old_space.start <= @old_space.top <= @words.size
    and @quick_end <= @nursery.end
}

spec fn Heap.has_cards_in_place(self) -> Bool {
  every card in @cards.queue { @needs_card(card * card_size) }
}

spec fn Heap.has_objects_in_spaces(self) -> Bool {
  every object: Value {
    if @objects.has(object) { @is_in_a_space(start_of(object), @graph().end_of(object)) }
  }
}

pub spec fn Heap.is_cell(self, address: Int) -> Bool { address < @statics.end }

pub spec fn Heap.has_cells_of(self, before: Heap) -> Bool {
  every cell in 0..@statics.end { @word(cell) == before.word(cell) }
}

pub spec fn Heap.has_new(self, object: Value, kind: Kind, field_count: Int, length: Int) -> Bool {
  header = @graph().header(object)
  @objects.has(object)
    and not @is_cell(start_of(object))
    and object.kind() == kind
    and header.capacity() >= field_count
    and header.length() == length
    and not header.is_stub()
}

pub spec fn Heap.is_header(self, address: Int) -> Bool {
  any object: Value { @objects.has(object) and start_of(object) == address }
}

// An object starts here, and its length is no more than its number of fields.
pub spec fn Heap.has_items(self, address: Int) -> Bool {
  header = header_in(@word(address))
  @is_header(address) and header.length() <= header.capacity()
}

// The word is a field of an object that isn't a stub.
pub spec fn Heap.is_field(self, address: Int) -> Bool {
  any object: Value {
    @objects.has(object)
      and not @graph().header(object).is_stub()
      and start_of(object) < address < @graph().end_of(object)
  }
}

spec fn Heap.is_in_a_space(self, start: Int, end: Int) -> Bool {
  @nursery.contains(start, end)
    or @survivors.contains(start, end)
    or @old_space.contains(start, end)
}

// To a minor collection, any old word may be a root.
spec fn Heap.has_known_roots(self) -> Bool {
  (every root in @roots { @graph().knows(root) })
    and (every cell in 0..@statics.end { @graph().knows(@word(cell)) })
    and every address in @old_space.start..@old_space.top { @graph().knows(@word(address)) }
}
