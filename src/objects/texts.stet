// Texts in the heap. The header's length counts bytes. The first field is a memo, and each of the
// others holds eight bytes, with zeros after the last. A text's bytes never change.
import /src/heap/heap { Heap, address_of }
import /src/heap/value { Value }
import ./buffer { Buffer, slack }

const first_chunk = 2  // from the header

fn chunk_count(length: Size) -> Size { (length + 7) / 8 }

// The bytes have to be UTF-8, or they might be taken for a pointer.
pub fn of_buffer(edit heap: Heap, buffer: Buffer) -> Value {
  count = chunk_count(buffer.size)
  text = heap.allocate(:text, 1 + count, buffer.size)
  heap.store(address_of(text) + 1, Value.of_number(0))
  start = address_of(text) + first_chunk
  for index in 0..count {
    heap.store(start + index, Value.of_bits(buffer.word_at(index * 8, buffer.size)))
  }

  text
}

pub fn create(edit heap: Heap, content: Str) -> Value {
  var buffer = Buffer.new()
  buffer.add(content)
  of_buffer(edit heap, buffer)
}

// Adds the text that's at this address. Most texts are copied by the first, fixed loop, and what
// that reads beyond their ends lands in the buffer's slack.
pub inline fn add_to(heap: Heap, address: Size, edit out: Buffer) {
  length = heap.header_at(address).length()
  out.add_with(length, (edit room) => {
    first = heap.words[address + first_chunk..address + first_chunk + slack / 8]
    for index in 0..slack / 8 { room.store_le64(index * 8, first[index].bits()) }
    for index in slack / 8..chunk_count(length) {
      room.store_le64(index * 8, heap.words[address + first_chunk + index].bits())
    }
  })
}

pub fn read(heap: Heap, text: Value) -> Text {
  var buffer = Buffer.new()
  add_to(heap, address_of(text), edit buffer)
  buffer.bytes().utf8() else panic("texts are made from UTF-8")
}

// Texts are equal if they have the same bytes. A list or a thing is equal only to itself.
pub inline fn are_equal(heap: Heap, a: Value, b: Value) -> Bool {
  if a == b { return true }
  first = heap.find(a, :text) else return false
  second = heap.find(b, :text) else return false
  length = heap.header_at(first).length()
  if length != heap.header_at(second).length() { return false }
  for index in first_chunk..first_chunk + chunk_count(length) {
    if heap.words[first + index] != heap.words[second + index] { return false }
  }

  true
}

// A number that the command parser keeps with a text. It's 0 in a new one.
pub inline fn words_memo(heap: Heap, address: Size) -> Size {
  heap.words[address + 1].known_number()
}

pub fn set_words_memo(edit heap: Heap, address: Size, memo: Size) {
  heap.store(address + 1, Value.of_number(memo))
}
