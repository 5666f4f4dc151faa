// The major collector. It marks what can be reached in both generations, and slides the live old
// objects together. Young objects stay where they are.
part of heap

// Leaves room in the old generation for at least `needed` more words.
fn Heap.collect_major(edit self, needed: Size) {
  claim if (old self).is_laid_out() { @is_sound() and @nursery == old @nursery }

  started = Clock.monotonic()
  live = @mark()
  @compact(live)
  @resize_old_space(needed)
  @stats.collections += 1
  @stats.largest_heap = max(@stats.largest_heap, @words.size)
  @stats.major.add(Clock.monotonic() - started)
}

// How many objects the processor is asked for before the first of them is read.
const objects_ahead = 32

// No stub is marked, since each pointer to one is replaced as it's met.
fn Heap.mark(edit self) -> LiveWords {
  var live = LiveWords.new(@old_space.top)
  @clear_unused_registers()
  for index in 0..@roots.size { @roots[index] = @mark_value(edit live, @roots[index]) }
  for cell in 0..@statics.end { @words[cell] = @mark_value(edit live, @words[cell]) }

  // Fields wait in this ring while their objects are fetched.
  var ring: [Size; objects_ahead] = [0; objects_ahead], entered = 0, left = 0
  loop {
    if entered - left < objects_ahead and @pending.pop() is some(field) {
      address = address_of(@words[field])
      @words.prefetch(address)
      @words.prefetch(address + 4)
      ring[entered % objects_ahead] = field
      entered += 1
      if entered - left < objects_ahead { continue }
    }

    if left == entered { return live }
    field = ring[left % objects_ahead]
    left += 1
    value = @words[field]
    kept = @mark_value(edit live, value)
    if kept != value { @words[field] = kept }
  }
}

// Marks the value's object, and returns the value that should take its place.
inline fn Heap.mark_value(edit self, edit live: LiveWords, value: Value) -> Value {
  var kept = value, address = value.address() else return value
  if @header_at(address).is_stub() {
    kept = @words[address + 1]
    address = address_of(kept)
  }

  if live.has(address) { return kept }
  size = @header_at(address).size()
  live.add(address, size)
  for offset, field in @words[address + 1..address + size] {
    if field.address() is some(target) and not live.has(target) {
      @pending.push(address + 1 + offset)
    }
  }

  kept
}

// Moves the live old words down, and updates every live pointer to them. The cards are marked
// afresh as each word lands.
fn Heap.compact(edit self, live: LiveWords) {
  claim if (old self).is_laid_out() { @is_sound() and @nursery == old @nursery }

  old_start = @old_space.start
  ranks = Ranks.new(live, old_start)
  for edit root in @roots { root = relocate(root, ranks, old_start) }
  for edit value in @words[..@statics.start] { value = relocate(value, ranks, old_start) }
  _ = @cards.take_marked()
  for cell in @statics.start..@statics.end {
    invariant if (old self).is_laid_out() { @is_covered_below(cell) }

    @store(cell, relocate(@words[cell], ranks, old_start))
  }

  var young_words = live.walk(0, old_start)
  while young_words.next() is some(young) {
    invariant if (old self).is_laid_out() { @is_covered_below(old_start) }

    @store(young, relocate(@words[young], ranks, old_start))
  }

  var old_words = live.walk(old_start, @old_space.top), top = old_start
  while old_words.next() is some(from) {
    invariant top >= old_start and if (old self).is_laid_out() { @is_covered_below(top) }

    @store(top, relocate(@words[from], ranks, old_start))
    top += 1
  }

  @old_space.top = top
}

inline fn relocate(value: Value, ranks: Ranks, old_start: Address) -> Value {
  address = value.address() else return value
  if address < old_start { value } else { value.moved_to(ranks.destination(address)) }
}

// Leaves as much free as is in use, so that the time spent marking is in proportion to what's
// promoted. The list of words only changes size here, and never in a minor pause.
fn Heap.resize_old_space(edit self, needed: Size) {
  @old_space.end = @old_space.start + max(@settings.old_size, 2 * @old_space.used() + needed)
  word_count = @old_space.end + promotion_reserve(@settings)
  @words.truncate(word_count)
  @words.grow_to(word_count, Value.of_number(0))
  @cards.cover(word_count)
}
