// A log of what watched globals, lists and things held before they were changed, from which they
// can be put back.
//
// Once something has been noted whole, it's no longer watched, so further changes to it cost
// nothing. As in lists.stet, a function here may allocate and keeps its own arguments safe, but one
// whose name starts with `try_` returns false instead.
part tidying, absorbing

import /src/heap/heap { Heap, address_of }
import /src/heap/live_words { LiveWords }
import /src/heap/value { Value, nothing }
import ./finding
import ./lists
import ./watcher { Watcher, is_new, make_new, used_fields }

// A list with more items than this isn't copied for one change. Just that change is noted.
const short_list = 16

// Each comment says which values go with the entry. `length` is what the object's header had.
type Entry =
  | global(cell: Size)                // what it held
  | whole(length: Size, count: Size)  // a list or a thing, and that many of its fields
  | item(index: Size, length: Size)   // a list, and what it had where it was set, pushed or popped
  | shift(index: Size, length: Size)  // a list, and an item whose removal moved the later ones down
  | made                              // a list or a thing that's newer than the log

inline fn Entry.value_count(self) -> Size {
  match self {
    :global(_) | :made => 1
    :whole(_, count) => 1 + count
    :item(_, _) | :shift(_, _) => 2
  }
}

// The values are in a list in the heap, in the order of the entries. That's under the write
// barrier, so a minor collection only visits those that are young.
pub type Changes {
  cell: Size,  // the static that holds that list, which is never a stub, or else `nothing`
  entries: List<Entry> = [],
  untidy: Size = 0,     // how many words may be needless: repeats, and objects that were made
  made_size: Size = 0,  // the words of the made objects that were still in use at the last tidying
}

pub fn Changes.new(cell: Size) -> Changes { Changes { cell } }

inline fn Changes.values(self, heap: Heap) -> [Value] {
  lists.items_at(heap, heap.find(heap.words[@cell], :list) else return [])
}

// The address of one of the values.
inline fn Changes.place(self, heap: Heap, index: Size) -> Size {
  address_of(heap.words[@cell]) + 1 + index
}

// An entry, with the address of its first value. That value is the entry's subject.
data Note { entry: Entry, at: Size }

inline fn Note.subject(self, heap: Heap) -> Value { heap.words[@at] }

// The notes that are still to be visited, which can be taken from either end. This alone pairs
// entries with their values. It's only good until the next allocation.
type Notes { first: Size, end: Size, first_at: Size, end_at: Size }

inline fn Changes.notes(self, heap: Heap) -> Notes {
  if @entries.is_empty() { return Notes { first: 0, end: 0, first_at: 0, end_at: 0 } }
  Notes {
    first: 0,
    end: @entries.size,
    first_at: @place(heap, 0),
    end_at: @place(heap, @values(heap).size),
  }
}

inline fn Notes.take_earliest(edit self, entries: [Entry]) -> Note? {
  if @first == @end { return none }
  note = Note { entry: entries[@first], at: @first_at }
  @first += 1
  @first_at += note.entry.value_count()
  note
}

inline fn Notes.take_latest(edit self, entries: [Entry]) -> Note? {
  if @first == @end { return none }
  @end -= 1
  @end_at -= entries[@end].value_count()
  Note { entry: entries[@end], at: @end_at }
}

// Adds this many values, and returns the address of the first, for the caller to fill them in.
inline fn Changes.try_extend(self, edit heap: Heap, count: Size) -> Size? {
  log = try heap.find(heap.words[@cell], :list)
  header = heap.header_at(log)
  if header.length() + count > header.field_count() { return none }
  heap.set_length(log, header.length() + count)
  log + 1 + header.length()
}

fn Changes.make_room(self, edit heap: Heap, count: Size) {
  used = @values(heap).size
  if heap.words[@cell] != nothing and used + count <= heap.fields(heap.words[@cell]).size { return }
  larger = lists.create(edit heap, 2 * used + count)
  heap.set_length(address_of(larger), used)
  if used > 0 {
    heap.copy_words(@place(heap, 0), address_of(larger) + 1, used)
  }

  heap.store(@cell, larger)
}

// Comes before any change to the global.
pub inline fn Changes.try_note_global(
  edit self,
  edit heap: Heap,
  edit watcher: Watcher,
  cell: Size,
) -> Bool {
  if not watcher.cells[cell] { return true }
  to = @try_extend(edit heap, 1) else return false
  @entries.push(:global(cell))
  heap.store(to, heap.words[cell])
  watcher.cells[cell] = false
  true
}

pub fn Changes.note_global(edit self, edit heap: Heap, edit watcher: Watcher, cell: Size) {
  while not @try_note_global(edit heap, edit watcher, cell) { @make_room(edit heap, 1) }
}

fn Changes.try_copy(edit self, edit heap: Heap, object: Value, body: Size) -> Bool {
  count = used_fields(heap, object, body)
  to = @try_extend(edit heap, 1 + count) else return false
  @entries.push(:whole(heap.header_at(body).length(), count))
  heap.store(to, object)
  heap.copy_words(body + 1, to + 1, count)
  heap.set_watched(body, false)
  true
}

// Comes before any change to the list or the thing, whose body is at that address.
pub inline fn Changes.try_note_whole(
  edit self,
  edit heap: Heap,
  object: Value,
  body: Size,
) -> Bool {
  not heap.header_at(body).is_watched() or @try_copy(edit heap, object, body)
}

// Returns the object, which may have moved.
pub fn Changes.note_whole(edit self, edit heap: Heap, object: Value) -> Value {
  body = heap.body_of(object)
  if @try_note_whole(edit heap, object, body) { return object }
  heap.push(object)
  @make_room(edit heap, 1 + used_fields(heap, object, body))
  @note_whole(edit heap, heap.pop())
}

// Comes before one item of the list is set, or added at its end.
pub inline fn Changes.try_note_item(
  edit self,
  edit heap: Heap,
  list: Value,
  body: Size,
  index: Size,
) -> Bool {
  not heap.header_at(body).is_watched() or @try_add_item(edit heap, list, body, index, false)
}

fn Changes.try_add_item(
  edit self,
  edit heap: Heap,
  list: Value,
  body: Size,
  index: Size,
  is_shift: Bool,
) -> Bool {
  length = heap.header_at(body).length()
  if length <= short_list { return @try_copy(edit heap, list, body) }
  if @needs_tidying(heap) { return false }
  to = @try_extend(edit heap, 2) else return false
  @untidy += 2
  @entries.push(if is_shift { :shift(index, length) } else { :item(index, length) })
  heap.store(to, list)
  heap.store(to + 1, if index == length { nothing } else { heap.words[body + 1 + index] })
  true
}

// Returns the list, which may have moved.
fn Changes.note_item(
  edit self,
  edit heap: Heap,
  list: Value,
  index: Size,
  is_shift: Bool = false,
) -> Value {
  body = heap.body_of(list)
  if not heap.header_at(body).is_watched() { return list }
  if @try_add_item(edit heap, list, body, index, is_shift) { return list }
  heap.push(list)
  if @needs_tidying(heap) {
    @tidy(edit heap, is_running: true)
  } else {
    @make_room(edit heap, 1 + short_list)
  }

  @note_item(edit heap, heap.pop(), index, is_shift)
}

// The next three are the ways that a story can change a list.
pub fn Changes.set_item(edit self, edit heap: Heap, list: Value, index: Size, item: Value) {
  heap.push(item)
  moved = @note_item(edit heap, list, index)
  lists.set(edit heap, moved, index, heap.pop())
}

pub fn Changes.append(edit self, edit heap: Heap, list: Value, item: Value) {
  heap.push(item)
  moved = @note_item(edit heap, list, lists.items(heap, list).size)
  lists.append(edit heap, moved, heap.pop())
}

// Returns the item that was removed.
pub fn Changes.remove_at(edit self, edit heap: Heap, list: Value, index: Size) -> ignorable Value {
  moved = @note_item(edit heap, list, index, index + 1 < lists.items(heap, list).size)
  item = lists.items(heap, moved)[index]
  lists.remove_at(edit heap, moved, index)
  item
}

// Returns the subject of each entry that's wanted.
fn Changes.subjects(self, heap: Heap, is_wanted: fn(Entry) -> Bool) -> List<Value> {
  var subjects = List<Value>(), notes = @notes(heap)
  while notes.take_earliest(@entries) is some(note) {
    if is_wanted(note.entry) { subjects.push(note.subject(heap)) }
  }

  subjects
}

// Returns the things that were noted, some perhaps more than once.
pub fn Changes.things(self, heap: Heap) -> List<Value> {
  @subjects(heap, entry => entry is :whole(_, _)).filter(object => object.kind() == :thing)
}

// Watches all that was noted, and the new objects that it now reaches. This never allocates.
pub fn Changes.watch_again(self, edit heap: Heap, edit watcher: Watcher) {
  if @entries.is_empty() { return }
  var notes = @notes(heap)
  var later_shifts = Map<Int, Int>()  // by each list's pointer
  while notes.take_latest(@entries) is some(Note { entry, at }) {
    match entry {
      :global(cell) => watcher.watch_cell(edit heap, cell)
      :whole(_, count) => {
        body = heap.body_of(heap.words[at])
        heap.set_watched(body, true)

        // What a field held before needn't be fetched from memory, just to find that it's watched.
        for offset in 1..used_fields(heap, heap.words[at], body) + 1 {
          field = heap.words[body + offset]
          if offset > count or field != heap.words[at + offset] { watcher.watch(edit heap, field) }
        }
      }
      :shift(_, _) => later_shifts.increment(heap.words[at].word)
      :item(index, _) => {
        // Each later shift may have moved the new item down by one.
        (body, shifts) =
          (heap.body_of(heap.words[at]), later_shifts.get(heap.words[at].word) else 0)
        for place in max(index - shifts, 0)..=index {
          watcher.watch(edit heap, heap.words[body + 1 + place])
        }
      }
      :made => {}
    }
  }
}

// Puts back all that was noted, and clears the log.
pub fn Changes.take_back(edit self, edit heap: Heap) {
  if @entries.is_empty() { return }
  @put_back(edit heap, (_, _) => true)
  @clear(edit heap)
}

// Undoes the wanted entries, from the latest. This never allocates, since no object ever loses the
// room that it had.
fn Changes.put_back(self, edit heap: Heap, is_wanted: fn(Entry, Value) -> Bool) {
  var notes = @notes(heap)
  while notes.take_latest(@entries) is some(Note { entry, at }) {
    subject = heap.words[at]
    if not is_wanted(entry, subject) { continue }
    match entry {
      :global(cell) => heap.store(cell, subject)
      :whole(length, count) => {
        body = heap.body_of(subject)
        for index in count..used_fields(heap, subject, body) {
          heap.store(body + 1 + index, nothing)
        }

        heap.copy_words(at + 1, body + 1, count)
        heap.set_length(body, length)
      }
      :item(index, length) | :shift(index, length) => {
        body = heap.body_of(subject)
        if entry is :shift(_, _) {
          for from in reverse body + 1 + index..body + length {
            heap.store(from + 1, heap.words[from])
          }
        }

        heap.store(body + 1 + index, heap.words[at + 1])
        heap.set_length(body, length)
      }
      :made => {}
    }
  }
}

// A log with room for more values than this gives it back when it's cleared.
const most_room_kept = 1024

// This never allocates.
pub fn Changes.clear(edit self, edit heap: Heap) {
  if @entries.is_empty() { return }
  (@untidy, @made_size) = (0, 0)
  if heap.fields(heap.words[@cell]).size > most_room_kept {
    heap.store(@cell, nothing)
    @entries = []
  } else {
    lists.clear(edit heap, heap.words[@cell])
    @entries.clear()
  }
}
