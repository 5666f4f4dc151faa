// Checks that a collection kept the heap's rules, for `Settings.is_checked`. Each check walks the
// whole heap, and none shares code with the collectors' tracing.
part of heap

// Runs a collection between two checks, if those were asked for.
fn Heap.audited(edit self, collect: fn(edit Heap)) {
  if not @settings.is_checked { return collect(edit self) }
  if not @cards_cover_young_pointers() { panic("the write barrier missed a pointer") }
  before = @portrait()
  earlier_top = @old_space.top
  collect(edit self)
  @wipe_free_words(earlier_top)
  if @portrait() != before { panic("a collection changed what can be reached") }
  if not @cards_cover_young_pointers() { panic("a collection left a card unmarked") }
}

// What has been freed is wiped, so that a pointer kept outside the roots is likely to panic.
fn Heap.wipe_free_words(edit self, earlier_top: Address) {
  claim if (old self).is_sound() { @is_sound() }
  claim if (old self).is_well_formed() { @is_well_formed() }

  @words[@nursery.top..@nursery.end].fill(nothing)
  @words[@spare.top..@spare.end].fill(nothing)
  freed_end = min(earlier_top, @words.size)  // The heap may have shrunk.
  if @old_space.top < freed_end { @words[@old_space.top..freed_end].fill(nothing) }
  proof if (old self).is_well_formed() { free_words_are_ignored(old self, self) }
}

fn Heap.cards_cover_young_pointers(self) -> Bool {
  for (start, end) in [(@statics.start, @statics.end), (@old_space.start, @old_space.top)] {
    for address in start..end {
      if @is_young(@words[address]) and not @cards.is_marked(address) { return false }
    }
  }

  true
}

// Lists the roots, the cells and all that they reach, leaving out addresses, ages and stubs. A
// pointer is replaced by the order in which its object was first met, so two heaps have the same
// portrait exactly when a story couldn't tell them apart.
fn Heap.portrait(self) -> List<Value> {
  var portrait = copy @roots, next = 0, met = 0
  portrait.extend(@words[..@live_registers])
  portrait.extend(@words[@statics.start..@statics.end])
  var order = List.filled(@old_space.top, 0)  // This is 0 until the object at an address is met.
  while next < portrait.size {
    if portrait[next].address() is not none {
      address = @body_of(portrait[next])
      if order[address] == 0 {
        met += 1
        order[address] = met
        portrait.push(@header_at(address).with_age(0).word())
        portrait.extend(@fields(portrait[next]))
      }

      portrait[next] = portrait[next].moved_to(order[address])
    }

    next += 1
  }

  portrait
}
