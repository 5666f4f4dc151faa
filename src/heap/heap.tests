fn small_heap() -> Heap { Heap.new(Settings { nursery_size: 64, old_size: 256 }) }

test "a new object is young and empty, and keeps what's stored in it" {
  var heap = small_heap()
  object = heap.allocate(:list, 2)
  expect heap.is_young(object) and heap.kind(object) == :list
  expect heap.fields(object) == [nothing, nothing]
  heap.set(object, 1, Value.of_number(7))
  expect heap.fields(object) == [nothing, Value.of_number(7)]
  expect heap.kind(heap.get(object, 1)) is none
}

test "the barrier marks a card only for a pointer from old to young" {
  var heap = small_heap()
  large = heap.allocate(:slots, 100)
  young = heap.allocate(:slots, 1)
  expect not heap.is_young(large)

  heap.set(young, 0, young)
  heap.set(large, 0, large)
  heap.set(large, 1, Value.of_number(0))
  expect heap.cards.queue.is_empty()

  heap.set(large, 70, young)
  expect heap.cards.queue == [(address_of(large) + 71) / card_size]
}
