import ./fixtures { restless_heap }

type Name = Int where 0 <= it < 6

// The last two names are texts, which are made anew each time.
fn key_for(edit heap: Heap, name: Name) -> Value {
  if name < 4 { Value.of_number(name) } else { texts.create(edit heap, "{name}") }
}

test "a thing agrees with a Map, and keeps its birth" (changes: List<(Name, Text?)>) {
  // The wider table has room for only a few shapes.
  var heap = restless_heap()
  var shapes = Shapes.new(each(4, 800_000), each(false, true))
  var plain = Map<Int, Text>()
  var log = Changes.new(0)
  var births = Births { count: 7 }
  heap.push(create(edit heap, edit births, shapes, 0))
  for (name, content) in changes {
    heap.push(if content is some(text) { texts.create(edit heap, text) } else { nothing })
    key = key_for(edit heap, name)
    value = heap.pop()
    set(edit heap, edit log, edit shapes, heap.top(), key, value)
    if content is some(text) { plain[name] = text } else { plain.retain((each, _) => each != name) }

    if shapes.has_births { expect birth_of(heap, heap.top()) == 7 }
    expect field_count(heap, shapes, heap.top()) == plain.size
    for index, (kept, text) in plain.map((k, v) => (k, v)) {
      wanted = key_for(edit heap, kept)
      expect texts.are_equal(heap, key_at(heap, shapes, heap.top(), index), wanted)
      expect texts.read(heap, get(heap, shapes, heap.top(), wanted)) == text
    }
  }
}
