// Copies a saved state back into the heap.
part of machine

// This is only a margin.
const spare_words = 2

// Returns the most words that `make_world` allocates. Besides the state's own texts and objects, it
// makes a list of all those, and a list of each thing's keys and values.
fn most_words(tally: Tally) -> Size {
  own = texts.most_words(tally.texts, tally.text_bytes)
    + lists.most_words(tally.lists, tally.items)
    + things.most_words(tally.things, tally.fields)
  list_of_all = lists.most_words(1, tally.texts + tally.objects())
  lists_of_pairs = lists.most_words(tally.things, 2 * tally.fields)
  with_rounding(own + list_of_all + lists_of_pairs + spare_words)
}

// Returns how many bytes to have free for restoring such a state.
pub fn Machine.memory_to_restore(self, tally: Tally) -> Size {
  kept = @story_size + @reach.capacity(@heap)

  // A text is copied once to make it, and may be again to look it up as a field's name.
  text_copies = 2 * buffer.memory_for(tally.longest_text)
  @heap.memory_to_reserve(most_words(tally), kept)
    + @shapes.memory_to_add(tally.things)
    + watcher.memory_to_watch(tally.objects())
    + text_copies
}

// Replaces the state, and forgets every move.
pub fn Machine.restore(edit self, state: Checked) {
  proved require state.globals.size == @story.global_count
  claim @history.count == 0

  // The new world takes the old one's place, with no collection to grow the heap meanwhile.
  @history.clear(edit @heap)
  for global in 0..state.globals.size { @heap.store(@program.global_cell(global), nothing) }
  @reach.before_restore(edit @heap)
  @heap.reserve(most_words(state.tally))

  @make_world(state) catch Unsound(_) { panic("the state has been checked") }
  @dice = Dice.at(state.dice)
  @watch_world()
}

fn Machine.make_world(edit self, state: Checked) {
  (text_count, object_count) = (state.tally.texts, state.tally.objects())

  // They can name each other, so all are made before any is filled in.
  @heap.push(lists.create(edit @heap, text_count + object_count))
  var reader = copy state.texts, spelling = Buffer.new()
  for _ in 0..text_count {
    spelling.clear()
    spelling.add(reader.text())
    @keep(texts.of_buffer(edit @heap, spelling))
  }

  reader = state.objects
  for _ in 0..object_count {
    (kind, count) = reader.object()
    @keep(if kind == :list { lists.create(edit @heap, count) } else { @create_thing(count) })
    for _ in 0..count {
      if kind == :list { _ = reader.item() } else { _ = reader.field() }
    }
  }

  reader = state.objects
  for index in 0..object_count { @fill_in(state, index, edit reader) }

  for global, item in state.globals {
    @heap.store(@program.global_cell(global), @made(state, item))
  }

  @heap.pop()
}

// While a state is being restored, the top root is a list of its texts and then its objects.
fn Machine.keep(edit self, object: Value) { lists.append(edit @heap, @heap.top(), object) }

fn Machine.made(self, state: Checked, item: Item) -> Value {
  match item {
    :nothing => nothing
    :truth(truth) => Value.of_truth(truth)
    :number(number) => Value.of_number(number)
    :text(index) => @heap.get(@heap.top(), index)
    :object(index) => @heap.get(@heap.top(), state.tally.texts + index)
  }
}

// Each list has room for all that's added to it here, so nothing moves meanwhile.
fn Machine.fill_in(edit self, state: Checked, index: Size, edit reader: Reader) {
  (kind, count) = reader.object()
  if kind == :list {
    list = @made(state, :object(index))
    for _ in 0..count { lists.append(edit @heap, list, @made(state, reader.item())) }
  } else {
    pairs = lists.create(edit @heap, 2 * count)
    for _ in 0..count {
      (name, item) = reader.field()
      key = @key_for(@made(state, :text(name)))
      lists.append(edit @heap, pairs, key)
      lists.append(edit @heap, pairs, @made(state, item))
    }

    things.fill(edit @heap, edit @shapes, @made(state, :object(index)), pairs)
  }
}
