// Says which globals, lists and things are watched. Before one of those changes, what it held has
// to be noted, so that the change can be undone.
//
// Between commands, every global is watched, and so is each list or thing that one can reach. A new
// object isn't until its command ends. So nothing is noted about a turn's leftovers.
import /src/footprint { pushed_word_bytes }
import /src/heap/heap { Heap }
import /src/heap/value { Value }

// An object's mark is in its body's header, where it goes along with every move of the object.
pub type Watcher {
  pub cells: List<Bool>,  // whether each is watched
  pending: List<Value> = [],  // objects that are watched, though what they hold may not be yet
  newly_watched: List<Value>? = none,  // only during `listing`
}

pub fn Watcher.new(cell_count: Size) -> Watcher {
  Watcher { cells: List.filled(cell_count, false) }
}

// Returns the most bytes that it takes to watch this many objects, which may all be pending at
// once.
pub fn memory_to_watch(object_count: Size) -> Size { pushed_word_bytes * object_count }

// Between commands, these are the globals' values.
pub fn Watcher.watched_values(self, heap: Heap) -> List<Value> {
  var values = List<Value>()
  for cell, is_watched in @cells {
    if is_watched { values.push(heap.words[cell]) }
  }

  values
}

pub inline fn Watcher.watch_cell(edit self, edit heap: Heap, cell: Size) {
  @cells[cell] = true
  @watch(edit heap, heap.words[cell])
}

// Watches a value and all that it reaches, without looking inside what's already watched.
pub inline fn Watcher.watch(edit self, edit heap: Heap, value: Value) {
  if mark(edit heap, value) { @watch_inside(edit heap, value) }
}

// Returns the objects that `work` has it watch, which weren't watched before.
pub inline fn Watcher.listing(edit self, work: fn(edit Watcher)) -> List<Value> {
  @newly_watched = List<Value>()
  work(edit self)
  @newly_watched.take() else panic("one listing doesn't begin inside another")
}

fn Watcher.watch_inside(edit self, edit heap: Heap, first: Value) {
  var object = first
  loop {
    if edit @newly_watched is some(listed) { listed.push(object) }
    body = heap.body_of(object)
    for address in body + 1..body + 1 + used_fields(heap, object, body) {
      field = heap.words[address]
      if mark(edit heap, field) { @pending.push(field) }
    }

    object = @pending.pop() else return
  }
}

// Returns whether the value is a list or a thing that wasn't watched until now.
inline fn mark(edit heap: Heap, value: Value) -> Bool {
  body = heap.body_at(heap.find(value, :thing) else heap.find(value, :list) else return false)
  if heap.header_at(body).is_watched() { return false }
  heap.set_watched(body, true)
  true
}

// Whether the value is a list or a thing that no finished command has left in the game. This is
// only for use between commands, since one that's running also stops watching what it has copied.
pub fn is_new(heap: Heap, value: Value) -> Bool {
  value.kind() is some(:list | :thing) and not heap.header_at(heap.body_of(value)).is_watched()
}

// Those that are still in use have to be watched again before the next command.
pub fn make_new(edit heap: Heap, objects: [Value]) {
  for object in objects { heap.set_watched(heap.body_of(object), false) }
}

// Any fields of a list or a thing beyond this many hold `nothing`.
pub inline fn used_fields(heap: Heap, object: Value, body: Size) -> Size {
  header = heap.header_at(body)
  if object.kind() == :list { header.length() } else { header.field_count() }
}
