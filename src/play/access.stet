// Reading and writing the items of lists and the fields of things.
part of machine

fn Machine.need_thing(self, value: Value, name: Field) -> Value {
  if value.kind() == :thing { return value }
  fail fault("`.{@story.texts[@story.field_names[name]]}` needs a thing, but got {sort_of(value)}")
}

fn Machine.get_field(self, thing: Value, field: Field) -> Value {
  things.get(@heap, @shapes, @need_thing(thing, field), Value.of_number(field))
}

fn Machine.set_field(edit self, thing: Value, field: Field, value: Value) {
  @set_key(@need_thing(thing, field), Value.of_number(field), value)
}

fn Machine.set_key(edit self, thing: Value, key: Value, value: Value) {
  if key.number() is some(field) and is_naming(field) { @renamings += 1 }
  things.set(edit @heap, edit @shapes, thing, key, value)
}

// `thing["door"]` and `thing.door` are the same field, so a text that names one of the source's
// fields is always turned into its number.
fn Machine.key_for(self, name: Value) -> Value {
  need(name, :text, "a thing's `[]`")
  if @story.fields.get(texts.read(@heap, name)) is some(id) { Value.of_number(id) } else { name }
}

// A story counts items from 1.
fn Machine.index_in(self, list: Value, position: Value) -> Size {
  if list.kind() != :list {
    fail fault("`[]` needs a list or a thing, but got {sort_of(list)}")
  }

  number = need_number(position, "a list's `[]`")
  count = lists.items(@heap, list).size
  if not 1 <= number <= count { fail fault("there's no item {number} in a list of {count}") }
  number - 1
}

fn Machine.get_indexed(self, owner: Value, position: Value) -> Value {
  if owner.kind() == :thing { return things.get(@heap, @shapes, owner, @key_for(position)) }
  index = @index_in(owner, position)
  lists.items(@heap, owner)[index]
}

fn Machine.set_indexed(edit self, owner: Value, position: Value, value: Value) {
  if owner.kind() == :thing {
    @set_key(owner, @key_for(position), value)
  } else {
    lists.set(edit @heap, owner, @index_in(owner, position), value)
  }
}
