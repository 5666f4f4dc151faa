import ./fixtures { restless_heap }

test "texts read back, and are equal only if their bytes are" (a: Text, b: Text) {
  var heap = restless_heap()
  for text in [a, b, a] { heap.push(create(edit heap, text)) }
  expect read(heap, heap.roots[0]) == a and read(heap, heap.roots[1]) == b
  expect are_equal(heap, heap.roots[0], heap.roots[1]) == (a == b)
  expect are_equal(heap, heap.roots[0], heap.roots[2])
}

test "a zero byte at its end makes a text different" {
  var heap = restless_heap()
  for text in ["a", "a\0"] { heap.push(create(edit heap, text)) }
  expect not are_equal(heap, heap.roots[0], heap.roots[1])
}
