import ./fixtures { restless_heap }
import ./lists

fn is_watched(heap: Heap, object: Value) -> Bool {
  heap.header_at(heap.body_of(object)).is_watched()
}

type Node = Int where 0 <= it < 6

test "just what can be reached is watched, however it then grows and moves" (
  links: List<(Node, Node)>,
) {
  var heap = restless_heap(), watcher = Watcher.new(0), reached = Set.of([0])
  for _ in 0..6 { heap.push(lists.create(edit heap, 0)) }
  for (from, to) in links { lists.append(edit heap, heap.roots[from], heap.roots[to]) }
  for _ in 0..6 {
    for (from, to) in links {
      if reached.has(from) { reached.add(to) }
    }
  }

  listed = watcher.listing((edit lister) => lister.watch(edit heap, heap.roots[0]))
  expect listed.size == reached.size and reached.all(node => listed.has(heap.roots[node]))
  for step in 0..30 {
    lists.append(edit heap, heap.roots[step % 6], Value.of_number(step))
  }

  for node, list in heap.roots { expect is_watched(heap, list) == reached.has(node) }
}
