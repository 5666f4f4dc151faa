// A text's first field is a memo of two numbers, which save their users from working them out
// again. Both are 0 in a new text. The low bits say which field the text names, and the rest are
// the command parser's.
import /src/heap/heap { Heap, address_of }
import /src/heap/value { Value }
import ./shapes { Field }
import ./texts

const field_bits = 14
const field_limit = 1 << field_bits

// The field memo is 0 until the text has been looked up, and then one of these. It stays 0 for a
// field whose number doesn't fit.
const not_a_field = 1
const first_field = 2  // plus the field's number

inline fn field_memo(heap: Heap, text: Size) -> Size {
  heap.words[text + 1].word & (field_limit - 1)
}

pub inline fn words_memo(heap: Heap, text: Size) -> Int { heap.words[text + 1].word >> field_bits }

fn store(edit heap: Heap, text: Size, field: Size, words: Int) {
  require field < field_limit

  heap.store(text + 1, Value.of_number(words * field_limit + field))
}

pub fn set_words_memo(edit heap: Heap, text: Size, memo: Size) {
  store(edit heap, text, field_memo(heap, text), memo)
}

// Returns the field that the text at this address names, if that's been looked up already.
pub inline fn known_field(heap: Heap, text: Size) -> Field? {
  memo = field_memo(heap, text)
  if memo < first_field { none } else { memo - first_field }
}

// Returns the field that the text names, if it's one of these, which have to be the same each time.
pub inline fn find_field(edit heap: Heap, name: Value, fields: Map<Text, Field>) -> Field? {
  text = address_of(name)
  if field_memo(heap, text) != 0 { return known_field(heap, text) }
  field = fields.get(texts.read(heap, name))
  memo = field.map(number => first_field + number) else not_a_field
  if memo < field_limit { store(edit heap, text, memo, words_memo(heap, text)) }
  field
}
