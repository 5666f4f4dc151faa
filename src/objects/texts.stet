// Texts in the heap. The first field is the length in bytes, and each of the others is a number
// that holds seven bytes, so that no text can look like a pointer. A text never changes.
import /src/heap/heap { Heap }
import /src/heap/value { Value }

const chunk_size = 7

// The bytes have to be UTF-8.
pub fn create(edit heap: Heap, bytes: [u8]) -> Value {
  chunk_count = bytes.size.ceil_div(chunk_size)
  text = heap.allocate(:text, 1 + chunk_count)
  heap.set(text, 0, Value.of_number(bytes.size))
  for index in 0..chunk_count {
    chunk = bytes[index * chunk_size..].first_items(chunk_size)
    heap.set(text, 1 + index, Value.of_number(Int(chunk.load_le64_padded())))
  }

  text
}

pub fn add_bytes(heap: Heap, text: Value, edit out: List<u8>) {
  fields = heap.fields(text)
  end = out.size + fields[0].known_number()
  for chunk in fields[1..] {
    out.put_le64(u64(chunk.known_number()))
    out.pop()
  }

  out.truncate(end)
}

pub fn read(heap: Heap, text: Value) -> Text {
  var bytes = List<u8>()
  add_bytes(heap, text, edit bytes)
  bytes.into_text() else panic("texts are made from UTF-8")
}

// Texts are equal if they have the same bytes. A list or a thing is equal only to itself.
pub fn are_equal(heap: Heap, a: Value, b: Value) -> Bool {
  a == b or (heap.kind(a) == :text and heap.kind(b) == :text and heap.fields(a) == heap.fields(b))
}
