// Texts in the heap. The header's length counts bytes. The first field is a memo (memos.stet), and
// each of the others holds eight bytes, with zeros after the last. A text's bytes never change.
import /src/heap/graph { start_of }
import /src/heap/heap { Heap, address_of }
import /src/heap/value { Value }
import ./buffer { Buffer, slack }

const first_chunk = 2  // from the header

fn chunk_count(length: Size) -> Size { (length + 7) / 8 }

// Returns the most words that this many texts take, with this many bytes in all. Each may end with
// a chunk that isn't full.
pub fn most_words(count: Size, byte_count: Size) -> Size {
  count * (first_chunk + 1) + byte_count / 8
}

// The bytes have to be UTF-8, or they might be taken for a pointer.
pub fn of_buffer(edit heap: Heap, bytes: Buffer) -> Value {
  claim if is_utf8(bytes.bytes()) { has_no_pointer(heap, result, bytes.size) }
  claim if (old heap).is_well_formed() { is_new_text(heap, result, bytes.bytes()) }

  text = heap.allocate(:text, 1 + chunk_count(bytes.size), bytes.size)
  fill(edit heap, text, bytes)
  text
}

// Returns none if a collection might be needed.
pub fn try_create(edit heap: Heap, bytes: Buffer) -> Value? {
  claim if is_utf8(bytes.bytes()) and result is some(text) {
    has_no_pointer(heap, text, bytes.size)
  }

  claim if (old heap).is_well_formed() and result is some(text) {
    is_new_text(heap, text, bytes.bytes())
  }

  claim if (old heap).is_well_formed() { heap.has_cells_of(old heap) }

  text = try heap.try_allocate(:text, 1 + chunk_count(bytes.size), bytes.size)
  fill(edit heap, text, bytes)
  text
}

// The value is a text, and has just these bytes.
pub spec fn spells(heap: Heap, text: Value, bytes: [u8]) -> Bool {
  text.kind() == :text
    and heap.graph().header(text).length() == bytes.size
    and has_bytes(heap, start_of(text), bytes, bytes.size)
}

pub spec fn has_bytes(heap: Heap, address: Int, bytes: [u8], count: Int) -> Bool {
  every at in 0..min(count, bytes.size) {
    byte_of(heap.graph().word(address + first_chunk + at / 8).bits(), at % 8) == bytes[at]
  }
}

pub spec fn is_new_text(heap: Heap, text: Value, bytes: [u8]) -> Bool {
  spells(heap, text, bytes) and not heap.is_cell(start_of(text))
}

// Neither the text's memo nor any word of its bytes can be taken for a pointer.
spec fn has_no_pointer(heap: Heap, text: Value, length: Int) -> Bool {
  text.address() is some(address)
    and every at in address + 1..address + first_chunk + (length + 7) / 8 {
      heap.words.get(at) is some(word) and word.address() is none
    }
}

inline fn fill(edit heap: Heap, text: Value, bytes: Buffer) {
  claim if is_utf8(bytes.bytes()) { has_no_pointer(heap, text, bytes.size) }
  claim has_bytes(heap, start_of(text), bytes.bytes(), bytes.size)
  claim every at in 0..start_of(text) + 1 { heap.graph().word(at) == (old heap).graph().word(at) }

  address = address_of(text)
  heap.store(address + 1, Value.of_number(0))
  for index in 0..chunk_count(bytes.size) {
    invariant if is_utf8(bytes.bytes()) { has_no_pointer(heap, text, index * 8) }
    invariant has_bytes(heap, address, bytes.bytes(), index * 8)
    invariant every at in 0..address + 1 { heap.graph().word(at) == (old heap).graph().word(at) }

    heap.store(address + first_chunk + index, Value.of_bits(bytes.word_at(index * 8, bytes.size)))
  }
}

pub fn create(edit heap: Heap, content: Str) -> Value {
  claim has_no_pointer(heap, result, content.size)

  var buffer = Buffer.new()
  buffer.add(content)
  of_buffer(edit heap, buffer)
}

// Returns as many words as fill a buffer's slack, even if the text ends sooner.
pub inline fn first_chunks(heap: Heap, address: Size) -> [Value] {
  heap.words[address + first_chunk..address + first_chunk + slack / 8]
}

// Adds the text that's at this address. Most texts are copied by the fixed loop, and what that
// reads beyond their ends lands in the buffer's slack.
pub inline fn add_to(heap: Heap, address: Size, edit out: Buffer) {
  first = first_chunks(heap, address)
  length = heap.header_at(address).length()
  if length > slack { return add_long(heap, address, edit out) }
  out.add_with(length, (edit room) => {
    for index in 0..slack / 8 { room.store_le64(index * 8, first[index].bits()) }
  })
}

fn add_long(heap: Heap, address: Size, edit out: Buffer) {
  (length, chunks) = contents(heap, address)
  out.add_with(length, (edit room) => {
    for index, chunk in chunks { room.store_le64(index * 8, chunk.bits()) }
  })
}

// Returns the text's length and the words that hold it, which together decide its bytes.
pub fn contents(heap: Heap, address: Size) -> (Size, [Value]) {
  length = heap.header_at(address).length()
  (length, heap.words[address + first_chunk..address + first_chunk + chunk_count(length)])
}

pub fn read(heap: Heap, text: Value) -> Text {
  var buffer = Buffer.new()
  add_to(heap, address_of(text), edit buffer)
  buffer.bytes().utf8() else panic("texts are made from UTF-8")
}

// Texts are equal if they have the same bytes. A list or a thing is equal only to itself.
pub inline fn are_equal(heap: Heap, a: Value, b: Value) -> Bool {
  if a == b { return true }
  first = heap.find(a, :text) else return false
  second = heap.find(b, :text) else return false
  length = heap.header_at(first).length()
  if length != heap.header_at(second).length() { return false }
  for index in first_chunk..first_chunk + chunk_count(length) {
    if heap.words[first + index] != heap.words[second + index] { return false }
  }

  true
}
