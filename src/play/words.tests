import /src/language/patterns { words_of }

const pieces: List<Text> = [
  " ", ", ", "\t", "?\"", "A", "b", "\0", "ΟΣ", "İ", "Eight Ch", "eightlet",
]

fn text_of(picks: [u8]) -> Text { picks.map(pick => pieces[pick % pieces.size]).join("") }

test "bytes are split as `words_of` splits their text" (bytes: List<u8>, picks: List<u8>) {
  var words = Words.new()
  for text in [bytes, text_of(picks).into_bytes()] {
    words.split(text)
    expect words.all.map(word => words.spelling(word).utf8_lossy()) == words_of(text.utf8_lossy())
  }
}

test "a lexicon agrees with a plain list of words" (picks: List<u8>) {
  var words = Words.new(), lexicon = Lexicon.new(), plain = List<List<u8>>()
  words.split(List.filled_by(40, number => "eightlet{number % 30} ").join("") + text_of(picks))
  for word in words.all {
    spelling = copy words.spelling(word)
    expect Int(lexicon.find(words, word)) == (plain.find(spelling) else -1) + 1
    plain.push_unique(spelling)
    expect Int(lexicon.add(words, word)) - 1 == plain.find(spelling)
  }
}
