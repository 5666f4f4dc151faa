import ./fixtures { restless_heap }

type Step = append(u8) | replace(at: u8, u8) | remove(at: u8)

test "a list of texts agrees with a plain one" (steps: List<Step>) {
  var heap = restless_heap(), plain = List<Text>()
  heap.push(create(edit heap, 0))
  for step in steps {
    match step {
      :append(n) => {
        item = texts.create(edit heap, "{n}")
        append(edit heap, heap.top(), item)
        plain.push("{n}")
      }
      :replace(at, n) => if plain.size > 0 {
        item = texts.create(edit heap, "{n}")
        set(edit heap, heap.top(), at % plain.size, item)
        plain[at % plain.size] = "{n}"
      }
      :remove(at) => if plain.size > 0 {
        remove_at(edit heap, heap.top(), at % plain.size)
        plain.remove(at % plain.size)
      }
    }

    expect items(heap, heap.top()).map(item => texts.read(heap, item)) == plain
  }
}

test "a removed item is no longer held" {
  var heap = restless_heap()
  heap.push(create(edit heap, 1))
  append(edit heap, heap.top(), heap.top())
  if each(true, false) { remove_at(edit heap, heap.top(), 0) } else { clear(edit heap, heap.top()) }
  expect items(heap, heap.top()).is_empty()
  expect heap.fields(heap.top()) == [nothing]
}
