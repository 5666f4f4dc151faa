// Copies the game's state out of the heap. `ask_for` is called before any memory is taken.
part of machine

// Numbers texts and objects in the order that they're met.
type Census {
  // For each pair of words, 0 or else one more than the position of what starts there. No text or
  // object is smaller than that.
  positions: List<Size>,
  texts: List<Value> = [],
  objects: List<Value> = [],
  tally: Tally = Tally {},
}

fn Census.position_of(self, value: Value) -> Size { @positions[address_of(value) / 2] - 1 }

fn Census.place(edit self, value: Value, position: Size) {
  @positions[address_of(value) / 2] = position + 1
}

fn Census.item_for(self, value: Value) -> Item {
  if value.number() is some(number) { return :number(number) }
  if value.truth() is some(truth) { return :truth(truth) }
  if value.kind() == :text { return :text(@position_of(value)) }
  if value == nothing { :nothing } else { :object(@position_of(value)) }
}

// Its lists grow by this many items at a time.
const census_step = 1 << 16

inline fn Census.meet(edit self, value: Value, ask_for: fn(Size) fails Shortage) {
  address = value.address() else return
  if @positions[address / 2] != 0 { return }
  edit met = if value.kind() == :text { @texts } else { @objects }
  if met.size % census_step == 0 {
    ask_for(word_bytes * (met.size + census_step))
    met.reserve_exact(census_step)
  }

  met.push(value)
  count = met.size
  @place(value, count - 1)
}

// Gives texts that have the same bytes one position.
fn Census.merge_texts(edit self, heap: Heap, ask_for: fn(Size) fails Shortage) {
  ask_for(entry_bytes * @texts.size)
  var positions = Map<(Size, [Value]), Size>()
  positions.reserve(@texts.size)
  for index in 0..@texts.size {
    (text, next) = (@texts[index], positions.size)
    (length, chunks) = texts.contents(heap, address_of(text))
    position = positions.get_or_insert((length, chunks), next)
    @place(text, position)
    if position == next {
      @texts[next] = text
      @tally.add_text(length)
    }
  }

  @texts.truncate(positions.size)
}

// A restore makes the objects in their order, so a state needn't hold the births themselves.
fn Census.sort_by_birth(edit self, heap: Heap, ask_for: fn(Size) fails Shortage) {
  ask_for(entry_bytes * @objects.size)
  @objects.sort_by_int(object => if object.kind() == :thing {
    things.birth_of(heap, object)
  } else {
    -1
  })

  for position in 0..@objects.size { @place(@objects[position], position) }
}

fn Machine.take_census(self, ask_for: fn(Size) fails Shortage) -> Census {
  pair_count = @heap.end_of_use().ceil_div(2)
  ask_for(word_bytes * pair_count)
  var census = Census { positions: List.filled(pair_count, 0) }, done = 0
  census.tally.add_object(:list, @globals().size)  // They're written like one.
  for value in @globals() { census.meet(value, ask_for) }
  while census.objects.get(done) is some(object) {
    done += 1
    if object.kind() == :list {
      census.tally.add_object(:list, lists.items(@heap, object).size)
      for item in lists.items(@heap, object) { census.meet(item, ask_for) }
    } else {
      count = things.field_count(@heap, @shapes, object)
      census.tally.add_object(:thing, count)
      for index in 0..count {
        census.meet(@field_name(object, index), ask_for)
        census.meet(things.value_at(@heap, @shapes, object, index), ask_for)
      }
    }
  }

  census.merge_texts(@heap, ask_for)
  if @shapes.has_births { census.sort_by_birth(@heap, ask_for) }
  census
}

// Adds the bytes of a State, which has the globals, all that they reach and nothing else, and the
// rolls to come.
pub fn Machine.put_state(self, edit out: List<u8>, ask_for: fn(Size) fails Shortage) {
  census = @take_census(ask_for)
  ask_for(census.tally.most_bytes() + buffer.memory_for(census.tally.longest_text))
  out.reserve_exact(census.tally.most_bytes())

  layout.put_opening(edit out)
  layout.put_count(edit out, census.texts.size)
  var spelling = Buffer.new()
  for text in census.texts {
    spelling.clear()
    texts.add_to(@heap, address_of(text), edit spelling)
    layout.put_text(edit out, spelling.bytes())
  }

  layout.put_count(edit out, census.objects.size)
  for object in census.objects { @put_object(edit out, census, object) }
  layout.put_dice(edit out, @dice.position())
  layout.put_count(edit out, @globals().size)
  for value in @globals() { layout.put_item(edit out, census.item_for(value)) }
}

fn Machine.put_object(self, edit out: List<u8>, census: Census, object: Value) {
  if object.kind() == :list {
    layout.put_object(edit out, :list, lists.items(@heap, object).size)
    for item in lists.items(@heap, object) { layout.put_item(edit out, census.item_for(item)) }
  } else {
    count = things.field_count(@heap, @shapes, object)
    layout.put_object(edit out, :thing, count)
    for index in 0..count {
      item = census.item_for(things.value_at(@heap, @shapes, object, index))
      layout.put_field(edit out, census.position_of(@field_name(object, index)), item)
    }
  }
}
