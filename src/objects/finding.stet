// Finds things by following pointers from the values that a story holds. The heap has others, which
// are garbage or only kept for an undo, but what's found here never depends on collections.
import /src/heap/heap { Heap }
import /src/heap/live_words { LiveWords, is_live }
import /src/heap/value { Value }
import ./things
import ./watcher { used_fields }

// Returns the wanted things that these values are or lead to. They have to have births.
pub fn oldest_first(heap: Heap, held: [Value], is_wanted: fn(Value) -> Bool) -> List<Value> {
  claim is_permutation(
    result,
    reachable(heap, held).filter(object => object.kind() == :thing and is_wanted(object)),
  )
  claim every later in 1..result.size {
    things.birth_of(heap, result[later - 1]) <= things.birth_of(heap, result[later])
  }

  var found = reachable(heap, held)
    .filter(object => object.kind() == :thing and is_wanted(object))
    .map(thing => (things.birth_of(heap, thing), thing))
  found.sort_by_int(pair => pair.0)
  found.map(pair => pair.1)
}

type Search {
  met: List<Value> = [],
  marks: LiveWords,  // the address of each of those
}

inline fn Search.meet(edit self, value: Value) {
  proved require @is_in_step()
  claim @is_in_step()
  claim @met == old @met or @met == old @met + [value]
  claim if value.address() is some(address) and value.kind() != :text { is_among(@met, address) }

  address = value.address() else return
  if value.kind() == :text or @marks.has(address) { return }
  @marks.add(address, 1)
  @met.push(value)
}

inline fn Search.meet_all(edit self, values: [Value]) {
  proved require @is_in_step()
  claim @is_in_step() and covers(@met, values) and @has_only_added(old @met, values)

  for value in values { @meet(value) }
}

// Returns each list or thing that these values are or lead to, once.
pub fn reachable(heap: Heap, held: [Value]) -> List<Value> {
  claim covers(result, held) and every object in result { covers(result, contents(heap, object)) }
  claim has_no_repeats(result) and is_all_reached(heap, held, result)

  var search = Search { marks: LiveWords.new(heap.words.size) }, done = 0
  search.meet_all(held)
  while done < search.met.size {
    invariant search.is_in_step() and covers(search.met, held) and done <= search.met.size
    invariant is_all_reached(heap, held, search.met)
    invariant every at in 0..done { covers(search.met, contents(heap, search.met[at])) }

    search.meet_all(contents(heap, search.met[done]))
    done += 1
  }

  take search.met
}

inline fn contents(heap: Heap, object: Value) -> [Value] {
  body = heap.body_of(object)
  heap.words[body + 1..body + 1 + used_fields(heap, object, body)]
}

spec fn is_among(objects: [Value], address: Int) -> Bool {
  any object in objects { object.address() == address }
}

// Each list or thing among the values is one of the objects.
spec fn covers(objects: [Value], values: [Value]) -> Bool {
  every value in values {
    if value.address() is some(address) and value.kind() != :text { is_among(objects, address) }
  }
}

spec fn has_no_repeats(objects: [Value]) -> Bool {
  every later in 0..objects.size {
    every earlier in 0..later { objects[earlier].address() != objects[later].address() }
  }
}

// Each is held, or is in an earlier one.
spec fn is_all_reached(heap: Heap, held: [Value], objects: [Value]) -> Bool {
  every at, object in objects {
    held.has(object) or any earlier in 0..at { contents(heap, objects[earlier]).has(object) }
  }
}

spec fn Search.is_in_step(self) -> Bool {
  has_no_repeats(@met)
    and every address: Int { is_live(@marks.blocks, address) == is_among(@met, address) }
}

spec fn Search.has_only_added(self, before: [Value], values: [Value]) -> Bool {
  before.size <= @met.size and every at in 0..@met.size {
    if at < before.size { @met[at] == before[at] } else { values.has(@met[at]) }
  }
}
