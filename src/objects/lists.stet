// Lists in the heap. A list is a small object with a count and a pointer to its slots, which are
// replaced by larger ones as it grows.
//
// A function here that takes `edit heap` may allocate. It keeps its own arguments safe, but any
// other Value that its caller needs afterward has to be in the roots.
import /src/heap/header { Length }
import /src/heap/heap { Heap }
import /src/heap/value { Kind, Value, nothing }
import ./texts

const count_field = 0
const slots_field = 1

// A thing is stored like a list, under a kind of its own.
pub fn create(edit heap: Heap, capacity: Length, kind: Kind = :list) -> Value {
  heap.push(heap.allocate(:slots, capacity))
  list = heap.allocate(kind, 2)
  heap.set(list, count_field, Value.of_number(0))
  heap.set(list, slots_field, heap.pop())
  list
}

pub fn of_texts(edit heap: Heap, contents: [Str]) -> Value {
  heap.push(create(edit heap, contents.size))
  for content in contents {
    text = texts.create(edit heap, content)
    append(edit heap, heap.top(), text)
  }

  heap.pop()
}

pub fn items(heap: Heap, list: Value) -> [Value] {
  fields = heap.fields(list)
  heap.fields(fields[slots_field])[..fields[count_field].known_number()]
}

pub fn set(edit heap: Heap, list: Value, index: Int, item: Value) {
  heap.set(heap.get(list, slots_field), index, item)
}

pub fn append(edit heap: Heap, list: Value, item: Value) {
  count = heap.get(list, count_field).known_number()
  if count < heap.fields(heap.get(list, slots_field)).size {
    set(edit heap, list, count, item)
    heap.set(list, count_field, Value.of_number(count + 1))
    return
  }

  heap.push(list)
  heap.push(item)
  slots = heap.allocate(:slots, max(4, 2 * count))
  heap.set(slots, count, heap.pop())
  moved = heap.pop()
  old_slots = heap.get(moved, slots_field)
  for index in 0..count { heap.set(slots, index, heap.get(old_slots, index)) }
  heap.set(moved, slots_field, slots)
  heap.set(moved, count_field, Value.of_number(count + 1))
}

// Returns a new list with the items of both.
pub fn concatenate(edit heap: Heap, first: Value, second: Value) -> Value {
  heap.push(second)
  heap.push(first)
  both = create(edit heap, items(heap, first).size + items(heap, second).size)

  // There's room for every item, so nothing moves from here on.
  for _ in 0..2 {
    source = heap.pop()
    for index in 0..items(heap, source).size { append(edit heap, both, items(heap, source)[index]) }
  }

  both
}

// Removes one item and closes the gap. This never allocates.
pub fn remove_at(edit heap: Heap, list: Value, index: Int) {
  last = items(heap, list).size - 1
  slots = heap.get(list, slots_field)
  for at in index..last { heap.set(slots, at, heap.get(slots, at + 1)) }

  // A slot that's no longer in use mustn't keep its item alive.
  heap.set(slots, last, nothing)
  heap.set(list, count_field, Value.of_number(last))
}
