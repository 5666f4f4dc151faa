// Reading and writing the items of lists and the fields of things.
part of machine

fn Machine.need_thing(self, value: Value, name: Field) -> Value {
  if value.kind() == :thing { return value }
  fail fault("`.{@story.texts[@story.field_names[name]]}` needs a thing, but got {sort_of(value)}")
}

fn Machine.get_field(self, thing: Value, field: Field) -> Value {
  things.get(@heap, @shapes, @need_thing(thing, field), Value.of_number(field))
}

fn Machine.set_field(edit self, thing: Value, field: Field, value: Value) {
  @set_key(@need_thing(thing, field), Value.of_number(field), value)
}

fn Machine.set_key(edit self, thing: Value, key: Value, value: Value) {
  claim if key.number() is some(field)
      and is_naming(field)
      and things.is_indexed(old @heap, thing) {
    @reach.is_stale
  }

  if not (key.number() is some(field) and is_naming(field)) {
    return things.set(edit @heap, edit @changes, edit @shapes, thing, key, value)
  }

  @reach.before_renaming(@heap, thing)

  // An undo looks for the thing in the log, which for a shapeless one would only have its pairs.
  @heap.push(value)
  noted = @changes.note_whole(edit @heap, thing)
  things.set(edit @heap, edit @changes, edit @shapes, noted, key, @heap.pop())
}

// `thing["door"]` and `thing.door` are the same field, so a text that names one of the source's
// fields is always turned into its number.
fn Machine.key_for(edit self, name: Value) -> Value {
  field = memos.find_field(edit @heap, name, @story.fields) else return name
  Value.of_number(field)
}

// A story counts items from 1.
fn Machine.index_in(self, list: Value, position: Value) -> Size {
  if list.kind() != :list {
    fail fault("`[]` needs a list or a thing, but got {sort_of(list)}")
  }

  number = need_number(position, "a list's `[]`")
  count = lists.items(@heap, list).size
  if not 1 <= number <= count { fail fault("there's no item {number} in a list of {count}") }
  number - 1
}

fn Machine.get_indexed(edit self, owner: Value, position: Value) -> Value {
  if owner.kind() == :thing {
    need_kind(position, :text, "a thing's `[]`")
    key = @key_for(position)
    return things.get(@heap, @shapes, owner, key)
  }

  index = @index_in(owner, position)
  lists.items(@heap, owner)[index]
}

fn Machine.set_indexed(edit self, owner: Value, position: Value, value: Value) {
  if owner.kind() == :thing {
    need_kind(position, :text, "a thing's `[]`")
    key = @key_for(position)
    @set_key(owner, key, value)
  } else {
    index = @index_in(owner, position)
    @changes.set_item(edit @heap, owner, index, value)
  }
}
