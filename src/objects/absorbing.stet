// Adds the changes of later commands to a log, so that all are taken back together. There may be
// any number of those commands, so the log mustn't keep what they make and drop.
//
// What they make has to be watched, since the next command may need a log of its own. But this log
// needn't put any of that back, as nothing will lead to it afterward. So it lists those objects as
// made, and from time to time forgets all that it has about them.
part of changes

// The whole game is only searched once the made objects take this much of the heap, so the search
// takes a constant time for each of their words.
const share_for_a_search = 16

// What has become of the older objects that the game has dropped.
pub type Dropped = left_alone | put_back

// Ends the later command, as `watch_again` would.
pub fn Changes.absorb(
  edit self,
  edit heap: Heap,
  edit watcher: Watcher,
  later: Changes,
) -> ignorable Dropped {
  if later.entries.is_empty() { return :left_alone }
  made = later.find_made(edit heap, edit watcher)
  @untidy += @note_made(edit heap, made)

  count = later.values(heap).size
  to = @extend(edit heap, count)
  heap.copy_words(later.place(heap, 0), to, count)
  @entries.extend(later.entries)
  @untidy += count
  if not @needs_tidying(heap) { return :left_alone }
  is_heavy = @made_size * share_for_a_search >= heap.words.size
  if is_heavy { @put_back_dropped(edit heap, watcher) }
  @condense(edit heap, edit watcher)
  if is_heavy { :put_back } else { :left_alone }
}

// Leaves the log as if all of its commands had been one. What they made becomes new again, as it
// would be while that one ran. That one then ends as any other does, by listing what it has kept.
fn Changes.condense(edit self, edit heap: Heap, edit watcher: Watcher) {
  make_new(edit heap, @subjects(heap, entry => entry == :made))
  @drop_needless(edit heap)
  made = @find_made(edit heap, edit watcher)
  @made_size = @note_made(edit heap, made)
}

// A log needs no repeats, and nothing about a new object. If a place held one, an earlier entry
// puts it back to before that. The repeats go last only because there are fewer by then.
fn Changes.drop_needless(edit self, edit heap: Heap) {
  @retain(edit heap, (now, entry, subject) => entry is :global(_) or not is_new(now, subject))
  for address in @place(heap, 0)..@place(heap, @values(heap).size) {
    if is_new(heap, heap.words[address]) { heap.store(address, nothing) }
  }

  @tidy(edit heap, is_running: false)
}

// An older object that the game has dropped may lead to newer ones without end, as the first link
// of a chain does. Nothing can see it until the log is taken back, so it can be put back now.
fn Changes.put_back_dropped(edit self, edit heap: Heap, watcher: Watcher) {
  var in_game = LiveWords.new(heap.words.size)
  for object in finding.reachable(heap, watcher.watched_values(heap)) {
    in_game.add(address_of(object), 1)
  }

  @put_back(edit heap, (entry, subject) => is_dropped(in_game, entry, subject))
  @retain(edit heap, (_, entry, subject) => not is_dropped(in_game, entry, subject))
}

fn is_dropped(in_game: LiveWords, entry: Entry, subject: Value) -> Bool {
  entry is not :global(_) | :made and not in_game.has(address_of(subject))
}

// Watches everything again, and returns the new objects among that.
fn Changes.find_made(self, edit heap: Heap, edit watcher: Watcher) -> List<Value> {
  // What was copied isn't watched either, and mustn't be taken for new.
  for object in @subjects(heap, entry => entry is :whole(_, _)) {
    heap.set_watched(heap.body_of(object), true)
  }

  watcher.listing((edit lister) => @watch_again(edit heap, edit lister))
}

fn Changes.extend(edit self, edit heap: Heap, count: Size) -> Size {
  @make_room(edit heap, count)
  @try_extend(edit heap, count) else panic("room has been made")
}

// Returns how many words the objects take, with their texts.
fn Changes.note_made(edit self, edit heap: Heap, objects: [Value]) -> Size {
  var size = 0
  for object in objects {
    size += heap.header_at(heap.body_of(object)).size()
    for field in heap.fields(object) {
      if heap.find(field, :text) is some(text) { size += heap.header_at(text).size() }
    }

    heap.push(object)
  }

  to = @extend(edit heap, objects.size)
  for address in to..to + objects.size { heap.store(address, heap.pop()) }
  @entries.grow_by(objects.size, :made)
  size
}
