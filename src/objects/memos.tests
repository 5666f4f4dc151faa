import ./fixtures { restless_heap }

test "a text names the same field each time, and its two memos don't disturb each other" {
  largest = field_limit - first_field - 1
  fields: Map<Text, Field> =
    Map.of_pairs([("first", 0), ("largest", largest), ("beyond", largest + 1)])
  name = each("first", "largest", "beyond", "none")
  var heap = restless_heap()
  text = texts.create(edit heap, name)
  for words in [0, 5, 1 << 40] {
    set_words_memo(edit heap, address_of(text), words)
    expect find_field(edit heap, text, fields) == fields.get(name)
    expect words_memo(heap, address_of(text)) == words
  }

  expect known_field(heap, address_of(text))
    == if name == "beyond" { none } else { fields.get(name) }
}
