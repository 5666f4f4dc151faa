// Texts in the heap. The header's length counts bytes, and each field holds eight of them, with
// zeros after the last. A text never changes.
import /src/heap/heap { Heap, address_of }
import /src/heap/value { Value }
import ./buffer { Buffer, slack }

fn chunk_count(length: Size) -> Size { (length + 7) / 8 }

// The bytes have to be UTF-8, or they might be taken for a pointer.
pub fn of_buffer(edit heap: Heap, buffer: Buffer) -> Value {
  count = chunk_count(buffer.size)
  text = heap.allocate(:text, count, buffer.size)
  start = address_of(text) + 1
  for index in 0..count {
    heap.store(start + index, Value.of_bits(buffer.word_at(index * 8, buffer.size)))
  }

  text
}

pub fn create(edit heap: Heap, content: Str) -> Value {
  var buffer = Buffer.new()
  buffer.add(content)
  of_buffer(edit heap, buffer)
}

// Adds the text that's at this address. Most texts are copied by the first, fixed loop, and what
// that reads beyond their ends lands in the buffer's slack.
pub inline fn add_to(heap: Heap, address: Size, edit out: Buffer) {
  length = heap.header_at(address).length()
  out.add_with(length, (edit room) => {
    first = heap.words[address + 1..address + 1 + slack / 8]
    for index in 0..slack / 8 { room.store_le64(index * 8, first[index].bits()) }
    for index in slack / 8..chunk_count(length) {
      room.store_le64(index * 8, heap.words[address + 1 + index].bits())
    }
  })
}

pub fn read(heap: Heap, text: Value) -> Text {
  var buffer = Buffer.new()
  add_to(heap, address_of(text), edit buffer)
  buffer.bytes().utf8() else panic("texts are made from UTF-8")
}

// Texts are equal if they have the same bytes. A list or a thing is equal only to itself.
pub inline fn are_equal(heap: Heap, a: Value, b: Value) -> Bool {
  if a == b { return true }
  first = heap.find(a, :text) else return false
  second = heap.find(b, :text) else return false
  length = heap.header_at(first).length()
  if length != heap.header_at(second).length() { return false }
  for index in 1..chunk_count(length) + 1 {
    if heap.words[first + index] != heap.words[second + index] { return false }
  }

  true
}
