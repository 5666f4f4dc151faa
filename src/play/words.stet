// Splits commands and names into words, and numbers the words, without allocating once its lists
// have grown. The words are those that `patterns.words_of` gives.
import unicode
import /src/language/patterns { separators }
import /src/objects/buffer { Buffer }

// `head` is the first eight bytes, which for most words is all of them.
pub data Word { start: Size, size: Size, head: u64, hash: u64 }

// These are "the", "a" and "an".
pub inline fn Word.is_article(self) -> Bool {
  @size <= 3 and @head == [u64(0), 0x61, 0x6E61, 0x65_6874][@size]
}

pub type Words {
  letters: Buffer = Buffer.new(),  // the text, in lower case
  edges: List<Size> = [],          // where words start and end
  pub readonly all: List<Word> = [],
}

pub fn Words.new() -> Words { Words {} }

const is_in_word: List<u8> = List.filled_by(256, byte => u8(not separators.has(u8(byte))))
const lower_case: List<u8> = List.filled_by(256, byte => u8(byte).lower_ascii())

// Bytes that aren't UTF-8 become U+FFFD.
pub fn Words.split(edit self, text: [u8]) {
  if not text.is_ascii() { return @split_lowered(unicode.lower(text.utf8_lossy())) }
  @split_lowered(text)
}

// Only ASCII letters can still be capitals.
fn Words.split_lowered(edit self, text: [u8]) {
  @edges.grow_to(text.size + 2, 0)
  @letters.clear()
  var count = 0
  @letters.add_with(text.size, (edit room) => {
    count = find_edges(text, edit room[..text.size], edit @edges)
  })

  @all.clear()
  for index in 0..count / 2 {
    (start, end) = (@edges[2 * index], @edges[2 * index + 1])
    head = @letters.word_at(start, end)
    var hash = mix(head)
    if end - start > 8 {
      for at in start + 8..end by 8 { hash = mix(hash ^ @letters.word_at(at, end)) }
    }

    @all.push(Word { start, size: end - start, head, hash })
  }
}

// Every position is written down, but only an edge is kept, so there's no branch to mispredict.
inline fn find_edges(text: [u8], edit lowered: [u8], edit edges: [Size]) -> Size {
  require lowered.size == text.size

  var count = 0, was_in_word: u8 = 0
  for at, byte in text {
    lowered[at] = lower_case[byte]
    edges[count] = at
    count += is_in_word[byte] ^ was_in_word
    was_in_word = is_in_word[byte]
  }

  edges[count] = text.size
  count + was_in_word
}

fn mix(bits: u64) -> u64 {
  (bits *% 0x9E37_79B9_7F4A_7C15).rotate_left(32) *% 0xD6E8_FEB8_6659_FD93
}

pub fn Words.spelling(self, word: Word) -> [u8] {
  @letters.bytes()[word.start..word.start + word.size]
}

pub inline fn Words.add_to(self, word: Word, edit out: Buffer) {
  if word.size > 8 { return out.add(@spelling(word)) }
  out.add_word(word.head, word.size)
}

// Gives each word that's added the next number from 1. So 0 stands for any other word.
pub type Lexicon {
  letters: List<u8> = [],
  entries: List<Word> = [Word { start: 0, size: 0, head: 0, hash: 0 }],
  slots: List<u32> = List.filled(64, 0),  // a hash table of numbers, at most a quarter full
}

pub fn Lexicon.new() -> Lexicon { Lexicon {} }

// This is more than any word's number.
pub fn Lexicon.limit(self) -> Size { @entries.size }

pub fn Lexicon.letter_count(self) -> Size { @letters.size }

inline fn Lexicon.first_slot(self, word: Word) -> Size { Int(word.hash.mul_high(u64(@slots.size))) }

inline fn Lexicon.next_slot(self, slot: Size) -> Size {
  if slot + 1 == @slots.size { 0 } else { slot + 1 }
}

pub inline fn Lexicon.find(self, words: Words, word: Word) -> u32 {
  var slot = @first_slot(word)
  loop {
    number = @slots[slot]
    if number == 0 { return 0 }
    entry = @entries[number]
    if entry.head == word.head
        and entry.size == word.size
        and (word.size <= 8
          or @letters[entry.start..entry.start + entry.size] == words.spelling(word)) {
      return number
    }

    slot = @next_slot(slot)
  }
}

pub fn Lexicon.add(edit self, words: Words, word: Word) -> u32 {
  known = @find(words, word)
  if known != 0 { return known }
  number = @entries.size
  @entries.push(Word { ..word, start: @letters.size })
  @letters.extend(words.spelling(word))
  if @entries.size * 4 > @slots.size {
    @slots = List.filled(@slots.size * 2, 0)
    for earlier in 1..number { @place(earlier) }
  }

  @place(number)
  u32(number)
}

fn Lexicon.place(edit self, number: Size) {
  var slot = @first_slot(@entries[number])
  while @slots[slot] != 0 { slot = @next_slot(slot) }
  @slots[slot] = u32(number)
}
