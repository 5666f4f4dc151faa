// Copies a saved state back into the heap.
part of machine

// Replaces the state, and forgets every move.
pub fn Machine.restore(edit self, state: State) {
  proved require state.is_possible() and state.globals.size == @story.global_count
  claim @history.count == 0

  // The world that's being replaced can be collected while the new one is made.
  @history.clear(edit @heap)
  for global in 0..state.globals.size { @heap.store(@program.global_cell(global), nothing) }

  // They can name each other, so all are made before any is filled in.
  @heap.push(lists.create(edit @heap, state.texts.size + state.objects.size))
  for text in state.texts { @keep(texts.create(edit @heap, text)) }
  for object in state.objects {
    @keep(match object {
      :list(items) => lists.create(edit @heap, items.size)
      :thing(fields) => @create_thing(fields.size)
    })
  }

  for index in 0..state.objects.size { @fill_in(state, index) }
  for global, item in state.globals {
    @heap.store(@program.global_cell(global), @made(state, item))
  }

  @heap.pop()
  @dice = Dice.at(state.dice)
  @watch_world()
}

// While a state is being restored, the top root is a list of its texts and then its objects.
fn Machine.keep(edit self, object: Value) { lists.append(edit @heap, @heap.top(), object) }

fn Machine.made(self, state: State, item: Item) -> Value {
  match item {
    :nothing => nothing
    :truth(truth) => Value.of_truth(truth)
    :number(number) => Value.of_number(number)
    :text(index) => @heap.get(@heap.top(), index)
    :object(index) => @heap.get(@heap.top(), state.texts.size + index)
  }
}

// Each list has room for all that's added to it here, so nothing moves meanwhile.
fn Machine.fill_in(edit self, state: State, index: Size) {
  match state.objects[index] {
    :list(items) => {
      list = @made(state, :object(index))
      for item in items { lists.append(edit @heap, list, @made(state, item)) }
    }
    :thing(fields) => {
      pairs = lists.create(edit @heap, 2 * fields.size)
      for (name, item) in fields {
        key = @key_for(@made(state, :text(name)))
        lists.append(edit @heap, pairs, key)
        lists.append(edit @heap, pairs, @made(state, item))
      }

      things.fill(edit @heap, edit @shapes, @made(state, :object(index)), pairs)
    }
  }
}
