// The functions that every story has.
part of machine

// `last` is ignored by a function that has one parameter.
fn Machine.call_builtin(edit self, builtin: Builtin, first: Value, last: Value) -> Value {
  if builtin.first is some(kind) { need_kind(first, kind, builtin.label) }
  match builtin {
    :size => Value.of_number(@size_of(first))
    :has => Value.of_truth(@find_item(first, last) is not none)
    :push => {
      @changes.append(edit @heap, first, last)
      nothing
    }
    :pop => @pop_item(first)
    :remove => {
      found = @find_item(first, last)
      if found is some(index) { @changes.remove_at(edit @heap, first, index) }
      Value.of_truth(found is not none)
    }
    :fields => @field_names(first)
    :split => {
      text = texts.read(@heap, first)
      lists.of_texts(edit @heap, text.words().list())
    }
    :join => {
      need_kind(last, :text, builtin.label)
      @join_items(first, last)
      texts.of_buffer(edit @heap, @builtin_text)
    }
    :capital => @capitalize(first)
    :number => {
      @spell(first)
      parse_number(@scratch.bytes()).map(n => Value.of_number(n)) else nothing
    }
    :random => {
      sides = need_number(first, builtin.label)
      if sides < 1 {
        fail fault("`random` needs a number above 0, but got {sides}")
      }

      Value.of_number(1 + @dice.below(sides))
    }
    :every => @things_with(first)
  }
}

// Does the usual cases of the busiest functions. Returns none for the rest, or if a collection
// might be needed.
fn Machine.try_builtin(edit self, builtin: Builtin, first: Value, last: Value) -> Value? {
  if @heap.find(first, :list) is none { return none }
  if builtin == :has { return Value.of_truth(@find_item(first, last) is not none) }
  if builtin != :join or @heap.find(last, :text) is none { return none }
  @join_items(first, last)
  texts.try_create(edit @heap, @builtin_text)
}

// Leaves the bytes in `builtin_text`. They're mostly said once, so they aren't kept among the
// recent texts.
fn Machine.join_items(edit self, list: Value, separator: Value) {
  @spell(separator)
  @builtin_text.clear()
  show_items(@heap, @shapes, list, @scratch.bytes(), edit @builtin_text)
}

fn Machine.random_position(edit self, value: Value) -> Value {
  @call_builtin(:random, Value.of_number(@size_of(value)), nothing)
}

fn Machine.size_of(edit self, value: Value) -> Size {
  match value.kind() {
    some(:list) => lists.items(@heap, value).size
    some(:thing) => things.field_count(@heap, @shapes, value)
    some(:text) => {
      @spell(value)
      @scratch.bytes().count(byte => byte is not 0x80..=0xBF)
    }
    else => fail fault("`size` needs a list, a thing or a text, but got {sort_of(value)}")
  }
}

fn Machine.find_item(self, list: Value, wanted: Value) -> Int? {
  lists.items(@heap, list).find_where(item => texts.are_equal(@heap, item, wanted))
}

fn Machine.pop_item(edit self, list: Value) -> Value {
  count = lists.items(@heap, list).size
  if count == 0 { nothing } else { @changes.remove_at(edit @heap, list, count - 1) }
}

fn Machine.field_names(edit self, thing: Value) -> Value {
  count = things.field_count(@heap, @shapes, thing)
  @heap.push(thing)
  names = lists.create(edit @heap, count)
  moved = @heap.pop()

  // There's room for every name, so nothing moves from here on.
  for index in 0..count { lists.append(edit @heap, names, @field_name(moved, index)) }
  names
}

fn Machine.field_name(self, thing: Value, index: Size) -> Value {
  key = things.key_at(@heap, @shapes, thing, index)
  if key.number() is some(id) { @text(@story.field_names[id]) } else { key }
}

fn Machine.things_with(edit self, name: Value) -> Value {
  // It rolls no dice, says nothing and leaves nothing to undo.
  claim identical(self, Machine { ..old self, heap: @heap })

  key = @key_for(name)
  found =
    finding.oldest_first(@heap, @held(), thing => things.get(@heap, @shapes, thing, key) != nothing)
  for thing in reverse found { @heap.push(thing) }
  list = lists.create(edit @heap, found.size)

  // There's room for every thing, so nothing moves from here on.
  for _ in found { lists.append(edit @heap, list, @heap.pop()) }
  list
}

// Returns the values of the globals, the running call and the calls that are waiting. The other
// statics are left out, since what's only kept for an undo or the parser is no longer in the game.
fn Machine.held(self) -> List<Value> {
  var held = copy @globals()
  held.extend(@heap.words[..@heap.live_registers])
  held.extend(@heap.roots)
  held
}

fn Machine.capitalize(edit self, text: Value) -> Value {
  @spell(text)
  (first, size) = @scratch.bytes().decode_char(0) else return text
  @builtin_text.clear()
  if size == 1 {
    @builtin_text.add_byte(@scratch.bytes()[0].upper_ascii())
  } else {
    @builtin_text.add("{unicode.title_char(first)}")
  }

  @builtin_text.add(@scratch.bytes()[size..])
  @recent_texts.make(edit @heap, @builtin_text)
}
