import ./changes { Changes }
import ./fixtures { restless_heap }
import ./lists
import ./shapes { Shapes }
import ./texts

const count = 8

type Birth = Int where 0 <= it < count

// The ways that one thing can keep another.
type Way = field | list | text_key

test "just the things that can be reached are found, once each and oldest first" (
  links: List<(Birth, Birth, Way)>,
  held: List<Birth>,
  unwanted: Birth,
) {
  var heap = restless_heap(), shapes = Shapes.new(count, has_births: true), log = Changes.new(0)
  var births = things.Births.new()
  for _ in 0..count { heap.push(things.create(edit heap, edit births, shapes, 0)) }
  for (from, to, way) in links {
    heap.push(if way == :list { lists.create(edit heap, 0) } else { heap.roots[to] })
    if way == :list {
      for _ in 0..2 { lists.append(edit heap, heap.top(), heap.roots[to]) }
    }

    key = if way == :text_key { texts.create(edit heap, "{to}") } else { Value.of_number(to) }
    value = heap.pop()
    things.set(edit heap, edit log, edit shapes, heap.roots[from], key, value)
  }

  var reached = Set.of(held)
  for _ in 0..count {
    for (from, to, _) in links {
      if reached.has(from) { _ = reached.add(to) }
    }
  }

  found =
    oldest_first(heap, held.map(birth => heap.roots[birth]), thing => thing != heap.roots[unwanted])
  expect found
    == reached.keys().sorted().filter(birth => birth != unwanted).map(birth => heap.roots[birth])
}
