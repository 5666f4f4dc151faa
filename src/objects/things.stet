// Things in the heap. A thing is stored like a list in which keys and values alternate, in the
// order that its fields were added.
//
// A key is a number, for a name that the story's source has, or else a text.
import /src/heap/heap { Heap }
import /src/heap/value { Value, nothing }
import ./lists
import ./texts

pub fn create(edit heap: Heap, capacity: Size) -> Value {
  lists.create(edit heap, 2 * capacity, :thing)
}

fn find(heap: Heap, pairs: [Value], key: Value) -> Int? {
  is_text = key.address() is not none
  for at in 0..pairs.size by 2 {
    if pairs[at] == key or (is_text and texts.are_equal(heap, pairs[at], key)) { return at }
  }

  none
}

// A field that the thing doesn't have is `nothing`.
pub fn get(heap: Heap, thing: Value, key: Value) -> Value {
  pairs = lists.items(heap, thing)
  if find(heap, pairs, key) is some(at) { pairs[at + 1] } else { nothing }
}

// Setting a field to `nothing` removes it. Like `lists.append`, this may allocate.
pub fn set(edit heap: Heap, thing: Value, key: Value, value: Value) {
  if find(heap, lists.items(heap, thing), key) is some(at) {
    if value != nothing { return lists.set(edit heap, thing, at + 1, value) }
    lists.remove_at(edit heap, thing, at + 1)
    lists.remove_at(edit heap, thing, at)
  } else if value != nothing {
    heap.push(thing)
    heap.push(value)
    lists.append(edit heap, thing, key)
    moved_value = heap.pop()
    moved_thing = heap.pop()
    lists.append(edit heap, moved_thing, moved_value)
  }
}

pub fn field_count(heap: Heap, thing: Value) -> Size { lists.items(heap, thing).size / 2 }

pub fn key_at(heap: Heap, thing: Value, index: Int) -> Value { lists.items(heap, thing)[2 * index] }
