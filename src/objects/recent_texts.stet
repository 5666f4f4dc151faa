// A story tends to make the same short texts again and again, such as a thing's name or a player's
// word. So the latest are kept in a table, and given out again. No story can tell, since texts
// never change and are compared by their bytes.
import /src/heap/heap { Cells, Heap, Settings }
import /src/heap/value { Value }
import ./buffer { Buffer }
import ./texts { spells }

const max_length = 32
const chunk_count = max_length / 8

// A recipe says what went into a text's holes: the number of the place in the story that made it,
// and then the values. Those are never lists or things, which might be shown differently next time.
pub const max_holes = 3

pub type Recipe = [Value; 1 + max_holes]

const entry_size = max_holes + 2  // a recipe and its text

// Both tables are in the heap's statics. In the first, a text is found by its bytes, in either cell
// of one pair. In the second it's found by its recipe, which saves putting the bytes together. A
// collection may move what a recipe names, and then it's just not found.
pub data RecentTexts { first_cell: Size, pair_count: Size }

// A small nursery gets a small table, so that the texts in it are only a part of what survives.
pub fn RecentTexts.new(edit cells: Cells, settings: Settings) -> RecentTexts {
  pair_count = (settings.nursery_size / 32).clamp(1, 2048)
  RecentTexts { first_cell: cells.add_statics(2 * pair_count * (1 + entry_size)), pair_count }
}

// From `max_length - n` on, this keeps n bytes.
const masks: List<u8> =
  List.filled_by(2 * max_length, at => if at < max_length { u8(255) } else { 0 })

const factors: [u64; chunk_count] = [
  0x9E37_79B9_7F4A_7C15, 0xD6E8_FEB8_6659_FD93, 0xBF58_476D_1CE4_E5B9, 0x94D0_49BB_1331_11EB,
]

// The table is among the cells of a well-formed heap. Nothing is supposed about what it holds, so
// the claims below are true whatever collections have done to that.
spec fn RecentTexts.is_in(self, heap: Heap) -> Bool {
  heap.is_well_formed()
    and @pair_count >= 1
    and heap.is_cell(@first_cell + 2 * @pair_count * (1 + entry_size) - 1)
}

spec fn RecentTexts.is_entry(self, start: Int) -> Bool {
  offset = start - @first_cell - 2 * @pair_count
  0 <= offset < 2 * @pair_count * entry_size and offset % entry_size == 0
}

spec fn has_entry(heap: Heap, start: Int, recipe: Recipe, text: Value) -> Bool {
  (every index in 0..recipe.size { heap.graph().word(start + index) == recipe[index] })
    and heap.graph().word(start + recipe.size) == text
}

// Of the table of recipes, only the cells from `start` to `end` have changed.
spec fn RecentTexts.has_other_entries(
  self,
  heap: Heap,
  before: Heap,
  start: Int,
  end: Int,
) -> Bool {
  every cell in @first_cell + 2 * @pair_count..@first_cell + 2 * @pair_count * (1 + entry_size) {
    start <= cell < end or heap.graph().word(cell) == before.graph().word(cell)
  }
}

inline fn RecentTexts.entry_for(self, recipe: Recipe) -> Size {
  claim @pair_count == 0 or @is_entry(result)

  var sum: u64 = 0
  for index in 0..recipe.size { sum +%= recipe[index].bits() *% factors[index] }
  @first_cell + 2 * @pair_count + entry_size * Int(sum.mul_high(u64(2 * @pair_count)))
}

pub inline fn RecentTexts.recall(self, heap: Heap, recipe: Recipe) -> Value? {
  // A text is only given for the very recipe that it's noted with.
  claim if result is some(text) { has_entry(heap, @entry_for(recipe), recipe, text) }

  start = @entry_for(recipe)
  entry = heap.words[start..start + entry_size]
  var differences: u64 = 0
  for index in 0..recipe.size { differences |= entry[index].bits() ^ recipe[index].bits() }
  if differences == 0 { entry[recipe.size] } else { none }
}

// Like `try_make`, for the bytes that the recipe gave. It's only noted once its text is made again.
pub fn RecentTexts.try_make_by(self, edit heap: Heap, recipe: Recipe, bytes: Buffer) -> Value? {
  claim if @is_in(old heap) and result is some(text) { spells(heap, text, bytes.bytes()) }

  // A recipe is noted whole or not at all, and never if it has a list or a thing.
  claim if @is_in(old heap) {
    start = @entry_for(recipe)
    @has_other_entries(heap, old heap, 0, 0)
      or (result is some(text)
        and has_entry(heap, start, recipe, text)
        and @has_other_entries(heap, old heap, start, start + entry_size)
        and every value in recipe { value.kind() != :list and value.kind() != :thing })
  }

  objects = heap.stats.objects
  text = try @try_make(edit heap, bytes)
  if heap.stats.objects == objects and recipe.all(value => value.kind() is none | some(:text)) {
    start = @entry_for(recipe)
    for index, value in recipe { heap.store(start + index, value) }
    heap.store(start + recipe.size, text)
  }

  text
}

// Returns a text with these bytes, or none if that might need a collection.
pub fn RecentTexts.try_make(self, edit heap: Heap, bytes: Buffer) -> Value? {
  claim if @is_in(old heap) { @has_other_entries(heap, old heap, 0, 0) }
  claim if @is_in(old heap) and result is some(text) {
    texts.is_new_text(heap, text, bytes.bytes())
  }

  if bytes.size > max_length { return texts.try_create(edit heap, bytes) }
  pair = @pair_for(bytes)
  if is_at(heap, pair, bytes) { return heap.words[pair] }
  if is_at(heap, pair + 1, bytes) { return heap.words[pair + 1] }
  text = try texts.try_create(edit heap, bytes)
  keep(edit heap, pair, text)
  text
}

pub fn RecentTexts.make(self, edit heap: Heap, bytes: Buffer) -> Value {
  claim if @is_in(old heap) { spells(heap, result, bytes.bytes()) }

  if @try_make(edit heap, bytes) is some(text) { return text }
  text = texts.of_buffer(edit heap, bytes)
  if bytes.size <= max_length { keep(edit heap, @pair_for(bytes), text) }
  text
}

inline fn RecentTexts.pair_for(self, bytes: Buffer) -> Size {
  claim @pair_count == 0 or @first_cell <= result < @first_cell + 2 * @pair_count - 1

  (room, mask) = (bytes.first_bytes(), masks[max_length - bytes.size..][..max_length])
  var sum: u64 = 0
  for index in 0..chunk_count {
    sum +%= (room.load_le64(index * 8) & mask.load_le64(index * 8)) *% factors[index]
  }

  hash = (sum ^ (sum >> 32)) *% factors[0]
  @first_cell + 2 * Int(hash.mul_high(u64(@pair_count)))
}

inline fn is_at(heap: Heap, cell: Size, bytes: Buffer) -> Bool {
  proved require bytes.size <= max_length
  claim if result { spells(heap, heap.graph().word(cell), bytes.bytes()) }

  text = heap.find(heap.words[cell], :text) else return false
  (room, mask) = (bytes.first_bytes(), masks[max_length - bytes.size..][..max_length])
  chunks = texts.first_chunks(heap, text)
  var differences = u64(heap.header_at(text).length() ^ bytes.size)
  for index in 0..chunk_count {
    invariant if differences == 0 {
      heap.header_at(text).length() == bytes.size
        and texts.has_bytes(heap, text, bytes.bytes(), index * 8)
    }

    proof masked_bytes_agree(chunks[index].bits(), room, mask, index * 8, bytes.size)
    differences |= (chunks[index].bits() ^ room.load_le64(index * 8)) & mask.load_le64(index * 8)
  }

  differences == 0
}

proof fn masked_bytes_agree(chunk: u64, room: [u8], mask: [u8], start: Size, size: Size) {
  require start + 8 <= room.size, start + 8 <= mask.size
  require every at in start..min(start + 8, size) { mask[at] == 255 }
  claim if ((chunk ^ room.load_le64(start)) & mask.load_le64(start)) == 0 {
    every at in start..min(start + 8, size) { byte_of(chunk, at - start) == room[at] }
  }

  loaded_word_has_bytes(room, start)
  masked_words_agree(chunk, room.load_le64(start), mask.load_le64(start))
}

proof fn masked_words_agree(one: u64, other: u64, mask: u64) {
  claim every at in 0..8 {
    ((one ^ other) & mask) != 0
      or byte_of(mask, at) != 255
      or byte_of(one, at) == byte_of(other, at)
  } by bits
}

fn keep(edit heap: Heap, pair: Size, text: Value) {
  heap.store(pair + 1, heap.words[pair])
  heap.store(pair, text)
}
