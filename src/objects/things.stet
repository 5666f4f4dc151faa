// Things in the heap. The header's length is the thing's shape, and its fields hold the values.
//
// A key is a number, for a field that the story's source names, or else a text. A thing that gets
// such a text, or a shape that there's no room for, goes shapeless. Its only value is then a list
// in which keys and values alternate, in the order that they were added.
//
// If the story needs to know which things are older, each has its birth before its values. That's
// a number that counts up as things are made.
import /src/heap/header { Length }
import /src/heap/heap { Heap, address_of }
import /src/heap/value { Number, Value, nothing }
import ./changes { Changes }
import ./lists
import ./shapes { Field, Shape, Shapes, absent, shapeless, unknown }
import ./texts

// Gives out births, as the two functions below make things. Only their order matters, so neither an
// undo nor a restore takes the count back.
pub type Births { count: Number = 0 }

pub fn Births.new() -> Births { Births {} }

inline fn Births.give(edit self, edit heap: Heap, thing: Value) {
  heap.store(address_of(thing) + 1, Value.of_number(@count))
  @count += 1
}

// There's always room for a value, so that the thing can become a stub or go shapeless.
pub fn create(edit heap: Heap, edit births: Births, shapes: Shapes, capacity: Length) -> Value {
  thing = heap.allocate(:thing, shapes.first_value() + max(capacity, 1), shapes.empty())
  if shapes.has_births { births.give(edit heap, thing) }
  thing
}

// Returns a thing of this shape, whose values are copied from these cells. Returns none if it can't
// have that shape, or a collection might be needed.
pub inline fn try_create_from(
  edit heap: Heap,
  edit births: Births,
  shapes: Shapes,
  shape: Shape,
  cells: [u32],
) -> Value? {
  if shape == shapeless or cells.any(cell => heap.words[cell] == nothing) { return none }
  if not shapes.has_births {
    return heap.allocate_from(:thing, max(cells.size, 1), shape, cells)
  }

  thing = try heap.try_allocate(:thing, 1 + max(cells.size, 1), shape)
  births.give(edit heap, thing)
  for index, cell in cells { heap.store(address_of(thing) + 2 + index, heap.words[cell]) }
  thing
}

// Returns the most words that this many things take, if they're made with room for just their
// fields. Each has a header, perhaps a birth, and the value that even an empty one has room for.
pub fn most_words(count: Size, field_count: Size) -> Size { 3 * count + field_count }

// This is only for a thing that has a birth.
pub fn birth_of(heap: Heap, thing: Value) -> Number {
  heap.words[heap.body_of(thing) + 1].number() else panic("a thing gets its birth as it's made")
}

// Whether the command parser's index has the thing, and so has to hear of a new name.
pub fn is_indexed(heap: Heap, thing: Value) -> Bool {
  heap.header_at(heap.body_of(thing)).is_indexed()
}

// Reads a field of the thing that's at this address. Returns none if the thing is shapeless.
pub inline fn get_at(heap: Heap, shapes: Shapes, address: Size, field: Field) -> Value? {
  var body = address, offset = shapes.offset(heap.header_at(address).length(), field)
  if offset == unknown {
    body = heap.body_at(address)
    offset = shapes.offset(heap.header_at(body).length(), field)
    if offset == unknown { return none }
  }

  word = heap.words[body + offset]
  if offset == absent { nothing } else { word }
}

pub inline fn get_field(heap: Heap, shapes: Shapes, address: Size, field: Field) -> Value {
  get_at(heap, shapes, address, field)
    else get(heap, shapes, Value.of_object(address, :thing), Value.of_number(field))
}

// Handles the changes that leave a thing's shape as it is and need no allocation, and returns false
// for the rest. The address is the thing's own, even if it's a stub.
pub inline fn set_at(
  edit heap: Heap,
  edit changes: Changes,
  shapes: Shapes,
  address: Size,
  field: Field,
  value: Value,
) -> Bool {
  body = heap.body_at(address)
  offset = shapes.offset(heap.header_at(body).length(), field)
  if offset == absent { return value == nothing }
  if offset == unknown or value == nothing { return false }
  if not changes.try_note_whole(edit heap, Value.of_object(address, :thing), body) { return false }
  heap.store(body + offset, value)
  true
}

fn shape_of(heap: Heap, thing: Value) -> Size { heap.header_at(heap.body_of(thing)).length() }

fn pairs_of(heap: Heap, shapes: Shapes, thing: Value) -> [Value] {
  lists.items(heap, heap.get(thing, shapes.first_value()))
}

fn find(heap: Heap, pairs: [Value], key: Value) -> Int? {
  for at in 0..pairs.size by 2 {
    if texts.are_equal(heap, key, pairs[at]) { return at }
  }

  none
}

// A field that the thing doesn't have is `nothing`.
pub fn get(heap: Heap, shapes: Shapes, thing: Value, key: Value) -> Value {
  if shape_of(heap, thing) == shapeless {
    pairs = pairs_of(heap, shapes, thing)
    return if find(heap, pairs, key) is some(at) { pairs[at + 1] } else { nothing }
  }

  field = key.number() else return nothing
  get_at(heap, shapes, heap.body_of(thing), field) else panic("the thing has a shape")
}

// Setting a field to `nothing` removes it. Like `lists.append`, this may allocate.
pub fn set(
  edit heap: Heap,
  edit changes: Changes,
  edit shapes: Shapes,
  thing: Value,
  key: Value,
  value: Value,
) {
  body = heap.body_of(thing)
  shape = heap.header_at(body).length()
  if shape == shapeless {
    return set_pair(edit heap, edit changes, heap.get(thing, shapes.first_value()), key, value)
  }

  if not changes.try_note_whole(edit heap, thing, body) {
    heap.push(value)
    heap.push(key)
    noted = changes.note_whole(edit heap, thing)
    (moved_key, moved_value) = (heap.pop(), heap.pop())
    return set(edit heap, edit changes, edit shapes, noted, moved_key, moved_value)
  }

  if key.number() is some(field) {
    if set_at(edit heap, edit changes, shapes, address_of(thing), field, value) { return }
    if shapes.toggle(shape, field) is some(other) {
      count = shapes.first_value() + shapes.fields_of(shape).size
      heap.set_length(body, other)
      if value == nothing {
        return heap.close_gap(body + shapes.offset(shape, field), body + count)
      }

      return add_value(edit heap, thing, count, value)
    }
  } else if value == nothing {
    return
  }

  heap.push(value)
  heap.push(key)
  pairs = drop_shape(edit heap, shapes, thing)
  (moved_key, moved_value) = (heap.pop(), heap.pop())
  set_pair(edit heap, edit changes, pairs, moved_key, moved_value)
}

fn add_value(edit heap: Heap, thing: Value, count: Size, value: Value) {
  body = heap.body_of(thing)
  if count < heap.header_at(body).field_count() { return heap.store(body + 1 + count, value) }
  heap.push(value)
  larger = heap.enlarge(thing, count + 4)
  heap.store(larger + 1 + count, heap.pop())
}

// Moves the thing's fields to a list of pairs, and returns that.
fn drop_shape(edit heap: Heap, shapes: Shapes, thing: Value) -> Value {
  fields = shapes.fields_of(shape_of(heap, thing))
  first = shapes.first_value()
  heap.push(thing)
  pairs = lists.create(edit heap, 2 * fields.size + 2)
  moved = heap.pop()

  // There's room for every pair, so nothing moves from here on.
  for index, field in fields {
    lists.append(edit heap, pairs, Value.of_number(field))
    lists.append(edit heap, pairs, heap.get(moved, first + index))
    heap.set(moved, first + index, nothing)
  }

  heap.set(moved, first, pairs)
  heap.set_length(heap.body_of(moved), shapeless)
  pairs
}

fn set_pair(edit heap: Heap, edit changes: Changes, pairs: Value, key: Value, value: Value) {
  if find(heap, lists.items(heap, pairs), key) is some(at) {
    if value != nothing { return changes.set_item(edit heap, pairs, at + 1, value) }
    heap.push(pairs)
    changes.remove_at(edit heap, pairs, at + 1)
    changes.remove_at(edit heap, heap.pop(), at)
  } else if value != nothing {
    heap.push(pairs)
    heap.push(value)
    changes.append(edit heap, pairs, key)
    (moved_value, moved_pairs) = (heap.pop(), heap.pop())
    changes.append(edit heap, moved_pairs, moved_value)
  }
}

pub fn field_count(heap: Heap, shapes: Shapes, thing: Value) -> Size {
  shape = shape_of(heap, thing)
  if shape == shapeless {
    pairs_of(heap, shapes, thing).size / 2
  } else {
    shapes.fields_of(shape).size
  }
}

pub fn key_at(heap: Heap, shapes: Shapes, thing: Value, index: Int) -> Value {
  shape = shape_of(heap, thing)
  if shape == shapeless { return pairs_of(heap, shapes, thing)[2 * index] }
  Value.of_number(shapes.fields_of(shape)[index])
}

pub fn value_at(heap: Heap, shapes: Shapes, thing: Value, index: Int) -> Value {
  if shape_of(heap, thing) == shapeless {
    pairs_of(heap, shapes, thing)[2 * index + 1]
  } else {
    heap.get(thing, shapes.first_value() + index)
  }
}

// Gives a new thing all of its fields, from a new list in which keys and values alternate. The
// thing has to have room for them. This never allocates or searches.
pub fn fill(edit heap: Heap, edit shapes: Shapes, thing: Value, pairs: Value) {
  (first, count) = (shapes.first_value(), lists.items(heap, pairs).size / 2)
  var fields = List<Field>()
  for index in 0..count { fields.push(heap.get(pairs, 2 * index).number() else break) }
  if fields.size == count and shapes.with_fields(fields) is some(shape) {
    for index in 0..count {
      heap.set(thing, first + index, heap.get(pairs, 2 * index + 1))
    }

    heap.set_length(address_of(thing), shape)
  } else {
    heap.set(thing, first, pairs)
    heap.set_length(address_of(thing), shapeless)
  }
}
