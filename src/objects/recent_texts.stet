// A story tends to make the same short texts again and again, such as a thing's name or a player's
// word. So the latest are kept in a table, and given out again. No story can tell, since texts
// never change and are compared by their bytes.
import /src/heap/heap { Heap, Settings }
import /src/heap/value { Value }
import ./buffer { Buffer }
import ./texts

const max_length = 32
const chunk_count = max_length / 8

// A recipe says what went into a text's holes: the number of the place in the story that made it,
// and then the values. Those are never lists or things, which might be shown differently next time.
pub const max_holes = 3

pub type Recipe = [Value; 1 + max_holes]

const entry_size = max_holes + 2  // a recipe and its text

// Both tables are in the heap's statics. In the first, a text is found by its bytes, in either cell
// of one pair. In the second it's found by its recipe, which saves putting the bytes together. A
// collection may move what a recipe names, and then it's just not found.
pub data RecentTexts { first_cell: Size, pair_count: Size }

// A small nursery gets a small table, so that the texts in it are only a part of what survives.
pub fn RecentTexts.new(first_cell: Size, settings: Settings) -> RecentTexts {
  RecentTexts { first_cell, pair_count: (settings.nursery_size / 32).clamp(1, 2048) }
}

pub fn RecentTexts.cell_count(self) -> Size { 2 * @pair_count * (1 + entry_size) }

// From `max_length - n` on, this keeps n bytes.
const masks: List<u8> =
  List.filled_by(2 * max_length, at => if at < max_length { u8(255) } else { 0 })

const factors: [u64; chunk_count] = [
  0x9E37_79B9_7F4A_7C15, 0xD6E8_FEB8_6659_FD93, 0xBF58_476D_1CE4_E5B9, 0x94D0_49BB_1331_11EB,
]

inline fn RecentTexts.entry_for(self, recipe: Recipe) -> Size {
  var sum: u64 = 0
  for index in 0..recipe.size { sum +%= recipe[index].bits() *% factors[index] }
  @first_cell + 2 * @pair_count + entry_size * Int(sum.mul_high(u64(2 * @pair_count)))
}

pub inline fn RecentTexts.recall(self, heap: Heap, recipe: Recipe) -> Value? {
  start = @entry_for(recipe)
  entry = heap.words[start..start + entry_size]
  var differences: u64 = 0
  for index in 0..recipe.size { differences |= entry[index].bits() ^ recipe[index].bits() }
  if differences == 0 { entry[recipe.size] } else { none }
}

// Like `try_make`, for the bytes that the recipe gave. It's only noted once its text is made again.
pub fn RecentTexts.try_make_by(self, edit heap: Heap, recipe: Recipe, bytes: Buffer) -> Value? {
  objects = heap.stats.objects
  text = try @try_make(edit heap, bytes)
  if heap.stats.objects == objects and recipe.all(value => value.kind() is none | some(:text)) {
    start = @entry_for(recipe)
    for index, value in recipe { heap.store(start + index, value) }
    heap.store(start + recipe.size, text)
  }

  text
}

// Returns a text with these bytes, or none if that might need a collection.
pub fn RecentTexts.try_make(self, edit heap: Heap, bytes: Buffer) -> Value? {
  if bytes.size > max_length { return texts.try_create(edit heap, bytes) }
  pair = @pair_for(bytes)
  if is_at(heap, pair, bytes) { return heap.words[pair] }
  if is_at(heap, pair + 1, bytes) { return heap.words[pair + 1] }
  text = try texts.try_create(edit heap, bytes)
  keep(edit heap, pair, text)
  text
}

pub fn RecentTexts.make(self, edit heap: Heap, bytes: Buffer) -> Value {
  if @try_make(edit heap, bytes) is some(text) { return text }
  text = texts.of_buffer(edit heap, bytes)
  if bytes.size <= max_length { keep(edit heap, @pair_for(bytes), text) }
  text
}

inline fn RecentTexts.pair_for(self, bytes: Buffer) -> Size {
  (room, mask) = (bytes.first_bytes(), masks[max_length - bytes.size..][..max_length])
  var sum: u64 = 0
  for index in 0..chunk_count {
    sum +%= (room.load_le64(index * 8) & mask.load_le64(index * 8)) *% factors[index]
  }

  hash = (sum ^ (sum >> 32)) *% factors[0]
  @first_cell + 2 * Int(hash.mul_high(u64(@pair_count)))
}

inline fn is_at(heap: Heap, cell: Size, bytes: Buffer) -> Bool {
  text = heap.find(heap.words[cell], :text) else return false
  (room, mask) = (bytes.first_bytes(), masks[max_length - bytes.size..][..max_length])
  chunks = texts.first_chunks(heap, text)
  var differences = u64(heap.header_at(text).length() ^ bytes.size)
  for index in 0..chunk_count {
    differences |= (chunks[index].bits() ^ room.load_le64(index * 8)) & mask.load_le64(index * 8)
  }

  differences == 0
}

fn keep(edit heap: Heap, pair: Size, text: Value) {
  heap.store(pair + 1, heap.words[pair])
  heap.store(pair, text)
}
