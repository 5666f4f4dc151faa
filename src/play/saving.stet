// Copies the game's state out of the heap, and back into it.
part of machine

// Numbers texts and objects in the order that they're met.
type Census {
  // for each address, 0 or else one more than its text's or object's position
  positions: List<Size>,
  texts: Map<Text, Size> = Map(),
  objects: List<Value> = [],
}

fn Census.item_for(edit self, heap: Heap, value: Value) -> Item {
  if value.number() is some(number) { return :number(number) }
  if value.truth() is some(truth) { return :truth(truth) }
  if value.kind() == :text { return :text(@position_of(heap, value)) }
  if value == nothing { :nothing } else { :object(@position_of(heap, value)) }
}

fn Census.position_of(edit self, heap: Heap, object: Value) -> Size {
  address = address_of(object)
  if @positions[address] == 0 {
    if object.kind() == :text {
      next = @texts.size
      @positions[address] = 1 + @texts.get_or_insert(texts.read(heap, object), next)
    } else {
      @objects.push(object)
      @positions[address] = @objects.size
    }
  }

  @positions[address] - 1
}

// Returns the globals, all that they reach and nothing else, and the rolls to come.
pub fn Machine.state(self) -> State {
  var census = Census { positions: List.filled(@heap.words.size, 0) }, objects = List<Object>()

  // A restore makes the objects in this order, so a state needn't hold the births themselves.
  if @shapes.has_births {
    for thing in finding.oldest_first(@heap, @globals(), _ => true) {
      _ = census.position_of(@heap, thing)
    }
  }

  globals = @globals().map(value => census.item_for(@heap, value))
  while census.objects.get(objects.size) is some(object) {
    objects.push(@describe(edit census, object))
  }

  State { dice: @dice.position(), globals, texts: census.texts.keys(), objects }
}

fn Machine.describe(self, edit census: Census, object: Value) -> Object {
  if object.kind() == :list {
    return :list(lists.items(@heap, object).map(item => census.item_for(@heap, item)))
  }

  :thing(List.filled_by(things.field_count(@heap, @shapes, object), index => {
    name = census.position_of(@heap, @field_name(object, index))
    (name, census.item_for(@heap, things.value_at(@heap, @shapes, object, index)))
  }))
}

// Replaces the state, and forgets every move.
pub fn Machine.restore(edit self, state: State) {
  proved require state.is_possible() and state.globals.size == @story.global_count
  claim @history.count == 0

  // The world that's being replaced can be collected while the new one is made.
  @history.clear(edit @heap)
  for global in 0..state.globals.size { @heap.store(@program.global_cell(global), nothing) }

  // They can name each other, so all are made before any is filled in.
  @heap.push(lists.create(edit @heap, state.texts.size + state.objects.size))
  for text in state.texts { @keep(texts.create(edit @heap, text)) }
  for object in state.objects {
    @keep(match object {
      :list(items) => lists.create(edit @heap, items.size)
      :thing(fields) => @create_thing(fields.size)
    })
  }

  for index in 0..state.objects.size { @fill_in(state, index) }
  for global, item in state.globals {
    @heap.store(@program.global_cell(global), @made(state, item))
  }

  @heap.pop()
  @dice = Dice.at(state.dice)
  @watch_world()
}

// While a state is being restored, the top root is a list of its texts and then its objects.
fn Machine.keep(edit self, object: Value) { lists.append(edit @heap, @heap.top(), object) }

fn Machine.made(self, state: State, item: Item) -> Value {
  match item {
    :nothing => nothing
    :truth(truth) => Value.of_truth(truth)
    :number(number) => Value.of_number(number)
    :text(index) => @heap.get(@heap.top(), index)
    :object(index) => @heap.get(@heap.top(), state.texts.size + index)
  }
}

// Each list has room for all that's added to it here, so nothing moves meanwhile.
fn Machine.fill_in(edit self, state: State, index: Size) {
  match state.objects[index] {
    :list(items) => {
      list = @made(state, :object(index))
      for item in items { lists.append(edit @heap, list, @made(state, item)) }
    }
    :thing(fields) => {
      pairs = lists.create(edit @heap, 2 * fields.size)
      for (name, item) in fields {
        key = @key_for(@made(state, :text(name)))
        lists.append(edit @heap, pairs, key)
        lists.append(edit @heap, pairs, @made(state, item))
      }

      things.fill(edit @heap, edit @shapes, @made(state, :object(index)), pairs)
    }
  }
}
