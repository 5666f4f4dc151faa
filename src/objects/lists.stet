// Lists in the heap. A list's items are its first fields, and the header's length counts them.
//
// A function here that takes `edit heap` may allocate. It keeps its own arguments safe, but any
// other Value that its caller needs afterward has to be in the roots.
import /src/heap/header { Length }
import /src/heap/heap { Heap, address_of }
import /src/heap/value { Value, nothing }
import ./texts

// There's always a field, so that the list can become a stub.
pub fn create(edit heap: Heap, capacity: Length) -> Value { heap.allocate(:list, max(capacity, 1)) }

// Returns the most words that this many lists take, if they're made with room for just their items.
// Each has a header, and the field that even an empty one has.
pub fn most_words(count: Size, item_count: Size) -> Size { 2 * count + item_count }

// The capacity for a literal with this many items. An empty one is usually about to get some.
pub inline fn first_capacity(count: Size) -> Size {
  if count == 0 { 3 } else { count }
}

pub fn of_texts(edit heap: Heap, contents: [Str]) -> Value {
  heap.push(create(edit heap, contents.size))
  for content in contents {
    text = texts.create(edit heap, content)
    append(edit heap, heap.top(), text)
  }

  heap.pop()
}

// Returns the items of the list that's at this address, which isn't a stub.
pub inline fn items_at(heap: Heap, body: Size) -> [Value] {
  heap.words[body + 1..body + 1 + heap.header_at(body).length()]
}

pub inline fn items(heap: Heap, list: Value) -> [Value] { items_at(heap, heap.body_of(list)) }

pub fn set(edit heap: Heap, list: Value, index: Int, item: Value) {
  require 0 <= index < items(heap, list).size

  heap.store(heap.body_of(list) + 1 + index, item)
}

// Returns false, and does nothing, if the list is full.
pub inline fn append_at(edit heap: Heap, body: Size, item: Value) -> Bool {
  header = heap.header_at(body)
  count = header.length()
  if count >= header.field_count() { return false }
  heap.set_length(body, count + 1)
  heap.store(body + 1 + count, item)
  true
}

pub fn append(edit heap: Heap, list: Value, item: Value) {
  if append_at(edit heap, heap.body_of(list), item) { return }
  count = items(heap, list).size
  heap.push(item)
  body = heap.enlarge(list, if count < 16 { 3 * count } else { 2 * count })
  heap.set_length(body, count + 1)
  heap.store(body + 1 + count, heap.pop())
}

// Returns none if either isn't a list, or a collection might be needed.
pub fn try_concatenate(edit heap: Heap, first: Value, second: Value) -> Value? {
  heap.try_concatenate(
    heap.body_at(try heap.find(first, :list)),
    heap.body_at(try heap.find(second, :list)),
  )
}

// Returns a new list with the items of both.
pub fn concatenate(edit heap: Heap, first: Value, second: Value) -> Value {
  (first_count, second_count) = (items(heap, first).size, items(heap, second).size)
  heap.push(second)
  heap.push(first)
  both = create(edit heap, first_count + second_count)
  body = address_of(both)
  heap.set_length(body, first_count + second_count)
  heap.copy_words(heap.body_of(heap.pop()) + 1, body + 1, first_count)
  heap.copy_words(heap.body_of(heap.pop()) + 1, body + 1 + first_count, second_count)
  both
}

// Removes one item and closes the gap. This never allocates.
pub fn remove_at(edit heap: Heap, list: Value, index: Int) {
  body = heap.body_of(list)
  last = heap.header_at(body).length() - 1
  heap.close_gap(body + 1 + index, body + 1 + last)
  heap.set_length(body, last)
}

// Removes every item. This never allocates.
pub fn clear(edit heap: Heap, list: Value) {
  body = heap.body_of(list)
  for offset in 1..heap.header_at(body).length() + 1 { heap.store(body + offset, nothing) }
  heap.set_length(body, 0)
}
