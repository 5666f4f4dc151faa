// Checks that a collection kept the heap's rules, for `Settings.is_checked`. Each check walks the
// whole heap, and none shares code with the collectors' tracing.
part of heap

// Runs a collection between two checks, if those were asked for.
fn Heap.audited(edit self, collect: fn(edit Heap)) {
  if not @settings.is_checked { return collect(edit self) }
  if not @cards_cover_young_pointers() { panic("the write barrier missed a pointer") }
  if not @has_proper_pointers() { panic("a pointer doesn't lead to a whole object") }
  before = @portrait()
  earlier_top = @old_space.top
  collect(edit self)
  @wipe_free_words(earlier_top)
  if @portrait() != before { panic("a collection changed what can be reached") }
  if not @cards_cover_young_pointers() { panic("a collection left a card unmarked") }
}

// What has been freed is wiped, so that a pointer kept outside the roots is likely to panic.
fn Heap.wipe_free_words(edit self, earlier_top: Address) {
  claim if (old self).is_sound() { @is_sound() }
  claim if (old self).is_well_formed() { @is_well_formed() }

  @words[@nursery.top..@nursery.end].fill(nothing)
  @words[@spare.top..@spare.end].fill(nothing)
  freed_end = min(earlier_top, @words.size)  // The heap may have shrunk.
  if @old_space.top < freed_end { @words[@old_space.top..freed_end].fill(nothing) }
  proof if (old self).is_well_formed() { free_words_are_ignored(old self, self) }
}

fn Heap.cards_cover_young_pointers(self) -> Bool {
  for (start, end) in [(@statics.start, @statics.end), (@old_space.start, @old_space.top)] {
    for address in start..end {
      if @is_young(@words[address]) and not @cards.is_marked(address) { return false }
    }
  }

  @cards.queue.all(card => card * card_size >= @statics.start)
}

// What the pointers that have been met say of the object at an address.
data Sighting { is_start: Bool = false, kind: Kind? = none, count: u8 = 0 }

// Tests what the collectors' proofs suppose of the heap's user: that each pointer in a root, a
// cell, the old generation or an object that those reach leads to the start of an object, and gives
// the same kind as any other. Also, only a stub may point to its body.
fn Heap.has_proper_pointers(self) -> Bool {
  var sightings = List.filled(@old_space.top, Sighting {}), stubs = List<Value>()
  for space in [@nursery, @survivors, @old_space] {
    var address = space.start
    while address < space.top {
      if @words[address].word < 0 { return false }
      sightings[address].is_start = true
      size = @header_at(address).size()
      if size > space.top - address { return false }
      address += size
    }
  }

  var pointers = List<Value>()
  for values in [@roots[..], @words[..@statics.end], @words[@old_space.start..@old_space.top]] {
    for value in values {
      if value.address() is not none { pointers.push(value) }
    }
  }

  while pointers.pop() is some(pointer) {
    address = pointer.address() else continue
    edit sighting = sightings.get(address) else return false
    if not sighting.is_start or (sighting.count > 0 and sighting.kind != pointer.kind()) {
      return false
    }

    (sighting.kind, sighting.count) = (pointer.kind(), min(sighting.count + 1, 2))
    if sighting.count > 1 { continue }
    header = @header_at(address)
    if header.is_stub() { stubs.push(pointer) }
    if @is_young(pointer) {
      pointers.extend(@words[address + 1..address + header.size()])
    }
  }

  stubs.all(stub => {
    body = @words[address_of(stub) + 1]
    body.kind() == stub.kind()
      and not @header_at(address_of(body)).is_stub()
      and sightings[address_of(body)].count == 1
  })
}

// Lists the roots, the cells and all that they reach, leaving out addresses, ages and stubs. A
// pointer is replaced by the order in which its object was first met, so two heaps have the same
// portrait exactly when a story couldn't tell them apart.
fn Heap.portrait(self) -> List<Value> {
  var portrait = copy @roots, next = 0, met = 0
  portrait.extend(@words[..@live_registers])
  portrait.extend(@words[@statics.start..@statics.end])
  var order = List.filled(@old_space.top, 0)  // This is 0 until the object at an address is met.
  while next < portrait.size {
    if portrait[next].address() is not none {
      address = @body_of(portrait[next])
      if order[address] == 0 {
        met += 1
        order[address] = met
        portrait.push(@header_at(address).with_age(0).word())
        portrait.extend(@fields(portrait[next]))
      }

      portrait[next] = portrait[next].moved_to(order[address])
    }

    next += 1
  }

  portrait
}
