import ./fixtures { restless_heap }

type Name = Int where 0 <= it < 6

// Odd names are texts, which are made anew each time.
fn key_for(edit heap: Heap, name: Name) -> Value {
  if name % 2 == 0 { Value.of_number(name) } else { texts.create(edit heap, "{name}") }
}

test "a thing agrees with a Map" (changes: List<(Name, Text?)>) {
  var heap = restless_heap(), plain = Map<Int, Text>()
  heap.push(create(edit heap, 0))
  for (name, content) in changes {
    heap.push(if content is some(text) { texts.create(edit heap, text) } else { nothing })
    key = key_for(edit heap, name)
    value = heap.pop()
    set(edit heap, heap.top(), key, value)
    if content is some(text) { plain[name] = text } else { plain.retain((each, _) => each != name) }

    expect field_count(heap, heap.top()) == plain.size
    for index, (kept, text) in plain.map((k, v) => (k, v)) {
      wanted = key_for(edit heap, kept)
      expect texts.are_equal(heap, key_at(heap, heap.top(), index), wanted)
      expect texts.read(heap, get(heap, heap.top(), wanted)) == text
    }
  }
}
