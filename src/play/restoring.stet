// Copies a saved state back into the heap.
part of machine

// No more words than this are allocated for a state: its texts and objects, a list of all those,
// and a list of each thing's fields. A sixteenth more covers the rounding of large objects.
fn most_words(tally: Tally) -> Size {
  texts = 4 * tally.texts + tally.text_bytes / 8
  words = texts + 3 * tally.lists + tally.items + 6 * tally.things + 3 * tally.fields + 4
  words + words / 16
}

// Returns how many bytes to have free for restoring such a state.
pub fn Machine.memory_to_restore(self, tally: Tally) -> Size {
  kept = @story_size + @reach.capacity(@heap)
  unwatched = 16 * (tally.lists + tally.things)  // The watcher may have them all pending.
  @heap.memory_to_reserve(most_words(tally), kept)
    + @shapes.memory_to_add(tally.things)
    + unwatched
    + 6 * tally.longest_text  // It may be copied to make it, and again to look it up as a name.
}

// Replaces the state, and forgets every move.
pub fn Machine.restore(edit self, state: Checked) {
  proved require state.globals.size == @story.global_count
  claim @history.count == 0

  // The new world takes the old one's place, with no collection to grow the heap meanwhile.
  @history.clear(edit @heap)
  for global in 0..state.globals.size { @heap.store(@program.global_cell(global), nothing) }
  @reach.before_restore(edit @heap)
  @heap.reserve(most_words(state.tally))

  @make_world(state) catch Unsound(_) { panic("the state has been checked") }
  @dice = Dice.at(state.dice)
  @watch_world()
}

fn Machine.make_world(edit self, state: Checked) {
  (text_count, object_count) = (state.tally.texts, state.tally.lists + state.tally.things)

  // They can name each other, so all are made before any is filled in.
  @heap.push(lists.create(edit @heap, text_count + object_count))
  var reader = copy state.texts, spelling = Buffer.new()
  for _ in 0..text_count {
    spelling.clear()
    spelling.add(reader.text())
    @keep(texts.of_buffer(edit @heap, spelling))
  }

  reader = state.objects
  for _ in 0..object_count {
    (kind, count) = reader.object()
    @keep(if kind == :list { lists.create(edit @heap, count) } else { @create_thing(count) })
    for _ in 0..count {
      if kind == :list { _ = reader.item() } else { _ = reader.field() }
    }
  }

  reader = state.objects
  for index in 0..object_count { @fill_in(state, index, edit reader) }

  for global, item in state.globals {
    @heap.store(@program.global_cell(global), @made(state, item))
  }

  @heap.pop()
}

// While a state is being restored, the top root is a list of its texts and then its objects.
fn Machine.keep(edit self, object: Value) { lists.append(edit @heap, @heap.top(), object) }

fn Machine.made(self, state: Checked, item: Item) -> Value {
  match item {
    :nothing => nothing
    :truth(truth) => Value.of_truth(truth)
    :number(number) => Value.of_number(number)
    :text(index) => @heap.get(@heap.top(), index)
    :object(index) => @heap.get(@heap.top(), state.tally.texts + index)
  }
}

// Each list has room for all that's added to it here, so nothing moves meanwhile.
fn Machine.fill_in(edit self, state: Checked, index: Size, edit reader: Reader) {
  (kind, count) = reader.object()
  if kind == :list {
    list = @made(state, :object(index))
    for _ in 0..count { lists.append(edit @heap, list, @made(state, reader.item())) }
  } else {
    pairs = lists.create(edit @heap, 2 * count)
    for _ in 0..count {
      (name, item) = reader.field()
      key = @key_for(@made(state, :text(name)))
      lists.append(edit @heap, pairs, key)
      lists.append(edit @heap, pairs, @made(state, item))
    }

    things.fill(edit @heap, edit @shapes, @made(state, :object(index)), pairs)
  }
}
