// Keeps a log from growing with each change to the same place. Only the first note of a place is
// needed, but a long list has no mark for each item, and a log that's absorbed began with
// everything watched again.
//
// So the repeats are dropped from time to time. Nothing moves meanwhile, which lets an object be
// known by its pointer.
part of changes

// Tidying waits for this many values that may be repeats, and until they're half of the log. So it
// takes a constant time for each.
const least_untidy = 512

// A list is copied once it has a note for every so many items, as that's then about as cheap.
const items_for_a_note = 32

inline fn Changes.needs_tidying(self, heap: Heap) -> Bool {
  @untidy >= least_untidy and 2 * @untidy >= @values(heap).size + @made_size
}

// What the entries so far have said of one object.
data Noted { object: Value, is_whole: Bool = false, notes: Int = 0, shifts: Int = 0 }

type Sieve {
  globals: Set<Size> = Set(),
  objects: Map<Int, Noted> = Map(),      // by their pointers
  items: Set<(Int, Int, Size)> = Set(),  // a list's pointer, its shifts until then, and an index
}

// Returns false if the entries so far put back all that this one would.
fn Sieve.keeps(edit self, entry: Entry, object: Value) -> Bool {
  if entry is :global(cell) { return @globals.add(cell) }
  edit noted = @objects.get_or_insert(object.word, Noted { object })
  if noted.is_whole { return false }
  noted.notes += 1
  if entry is :item(index, _) { return @items.add((object.word, noted.shifts, index)) }
  if entry is :shift(_, _) { noted.shifts += 1 } else { noted.is_whole = true }
  true
}

// Keeps just some of the entries. `keeps` is given each, with its subject.
fn Changes.retain(edit self, edit heap: Heap, keeps: fn(Heap, Entry, Value) -> Bool) {
  start = @place(heap, 0)
  var notes = @notes(heap), kept = 0, to = start
  while notes.take_earliest(@entries) is some(note) {
    if not keeps(heap, note.entry, note.subject(heap)) { continue }
    @entries[kept] = note.entry
    kept += 1
    heap.copy_words(note.at, to, note.entry.value_count())
    to += note.entry.value_count()
  }

  @entries.truncate(kept)
  for address in to..notes.end_at { heap.store(address, nothing) }
  heap.set_length(start - 1, to - start)
}

// Drops the repeats, and copies the lists that keep changing. If the log's command is still
// running, those then needn't be watched.
fn Changes.tidy(edit self, edit heap: Heap, is_running: Bool) {
  var sieve = Sieve {}
  @retain(edit heap, (_, entry, subject) => sieve.keeps(entry, subject))
  @untidy = 0

  root_count = heap.roots.size
  for _, noted in sieve.objects {
    if not noted.is_whole
        and noted.notes * items_for_a_note >= lists.items(heap, noted.object).size {
      heap.push(noted.object)
    }
  }

  while heap.roots.size > root_count {
    list = @note_whole(edit heap, heap.pop())
    if not is_running { heap.set_watched(heap.body_of(list), true) }
  }
}
