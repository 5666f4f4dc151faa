// Finds things by following pointers from the values that a story holds. The heap has others, which
// are garbage or only kept for an undo, but what's found here never depends on collections.
import /src/heap/heap { Heap }
import /src/heap/live_words { LiveWords }
import /src/heap/value { Value }
import ./things
import ./watcher { used_fields }

// Returns the wanted things that these values are or lead to. They have to have births.
pub fn oldest_first(heap: Heap, held: [Value], is_wanted: fn(Value) -> Bool) -> List<Value> {
  var found = reachable(heap, held)
    .filter(object => object.kind() == :thing and is_wanted(object))
    .map(thing => (things.birth_of(heap, thing), thing))
  found.sort_by_int(pair => pair.0)
  found.map(pair => pair.1)
}

type Search {
  met: List<Value> = [],
  marks: LiveWords,  // the address of each of those
}

inline fn Search.meet(edit self, value: Value) {
  address = value.address() else return
  if value.kind() == :text or @marks.has(address) { return }
  @marks.add(address, 1)
  @met.push(value)
}

// Returns each list or thing that these values are or lead to, once.
fn reachable(heap: Heap, held: [Value]) -> List<Value> {
  var search = Search { marks: LiveWords.new(heap.words.size) }, done = 0
  for value in held { search.meet(value) }
  while done < search.met.size {
    for value in contents(heap, search.met[done]) { search.meet(value) }
    done += 1
  }

  take search.met
}

inline fn contents(heap: Heap, object: Value) -> [Value] {
  body = heap.body_of(object)
  heap.words[body + 1..body + 1 + used_fields(heap, object, body)]
}
