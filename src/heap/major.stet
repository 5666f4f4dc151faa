// The major collector. It marks what can be reached in both generations, and slides the live old
// objects together. Young objects stay where they are.
part of heap

// Leaves room in the old generation for at least `needed` more words.
fn Heap.collect_major(edit self, needed: Size) {
  claim if (old self).is_laid_out() { @is_sound() and @nursery == old @nursery }

  started = Clock.monotonic()
  live = @mark()
  @compact(live)
  @resize_old_space(needed)
  @stats.collections += 1
  @stats.largest_heap = max(@stats.largest_heap, @words.size)
  @stats.major.add(Clock.monotonic() - started)
}

// No stub is marked, since each pointer to one is replaced as it's met.
fn Heap.mark(edit self) -> LiveWords {
  var live = LiveWords.new(@old_space.top), pending = List<Value>()
  @update_roots((edit heap, value) => heap.without_stub(value))
  pending.extend(@roots)
  pending.extend(@words[..@live_registers])
  live.add(0, @statics.end)
  for cell in @statics.start..@statics.end {
    @words[cell] = @without_stub(@words[cell])
    pending.push(@words[cell])
  }

  while pending.pop() is some(value) {
    address = value.address() else continue
    if live.has(address) { continue }
    size = @header_at(address).size()
    live.add(address, size)
    for field in address + 1..address + size {
      @words[field] = @without_stub(@words[field])
      if @words[field].address() is not none { pending.push(@words[field]) }
    }
  }

  live
}

inline fn Heap.without_stub(self, value: Value) -> Value {
  address = value.address() else return value
  if @header_at(address).is_stub() { @words[address + 1] } else { value }
}

// Moves the live old words down, and updates every live pointer to them. The cards are marked
// afresh, by the write barrier, as each word lands.
fn Heap.compact(edit self, live: LiveWords) {
  claim if (old self).is_laid_out() { @is_sound() and @nursery == old @nursery }

  ranks = Ranks.new(live)
  old_start = @old_space.start
  for edit root in @roots { root = relocate(root, ranks, old_start) }

  _ = @cards.take_marked()
  @old_space.top = old_start
  live.each(from => {
    value = relocate(@words[from], ranks, old_start)
    if from < @statics.start { return @set_register(from, value) }
    @store(if from < old_start { from } else { @old_space.take_words(1) }, value)
  })
}

inline fn relocate(value: Value, ranks: Ranks, old_start: Address) -> Value {
  address = value.address() else return value
  if address < old_start { return value }
  value.moved_to(old_start + ranks.live_below(address) - ranks.live_below(old_start))
}

// Leaves as much free as is in use, so that the time spent marking is in proportion to what's
// promoted. The list of words only changes size here, and never in a minor pause.
fn Heap.resize_old_space(edit self, needed: Size) {
  @old_space.end = @old_space.start + max(@settings.old_size, 2 * @old_space.used() + needed)
  word_count = @old_space.end + promotion_reserve(@settings)
  @words.truncate(word_count)
  @words.grow_to(word_count, nothing)
  @cards.cover(word_count)
}
