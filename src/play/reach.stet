// An index of the things within reach, by the words that can name them.
//
// Two caches make it cheap. A text is only split into words once, since its memo then says where
// their numbers are. And the index is kept for as long as `on reach` gives the same things, with
// the same names. Those things are marked as indexed, so that renaming any other costs nothing.
part staleness

import /src/heap/heap { Heap, address_of }
import /src/heap/value { Value }
import /src/language/story { name_field, words_field }
import /src/objects/buffer { Buffer }
import /src/objects/changes { Dropped }
import /src/objects/lists
import /src/objects/memos
import /src/objects/shapes { Shapes }
import /src/objects/texts
import /src/objects/things
import ./words { Lexicon, Word, Words }

// The words of the names that have been seen. A story can make up names forever, so all of them are
// forgotten once they fill this many items and letters.
pub const usual_memory = 1 << 18

type Names {
  lexicon: Lexicon = Lexicon.new(),
  numbers: List<u32> = [],  // for each text, the number of each word and then a 0
  first_memo: Size = 1,     // the memo for the start of `numbers`. A lower one is out of date.
  spelling: Buffer = Buffer.new(),
  words: Words = Words.new(),
}

inline fn Names.locate(edit self, edit heap: Heap, text: Size) -> Size {
  memo = memos.words_memo(heap, text)
  if memo >= @first_memo { memo - @first_memo } else { @learn(edit heap, text) }
}

fn Names.learn(edit self, edit heap: Heap, text: Size) -> Size {
  @spelling.clear()
  texts.add_to(heap, text, edit @spelling)
  @words.split(@spelling.bytes())
  start = @numbers.size
  for word in @words.all { @numbers.push(@lexicon.add(@words, word)) }
  @numbers.push(0)
  memos.set_words_memo(edit heap, text, @first_memo + start)
  start
}

// One word of one thing. `next` is the link for the next thing that has the word, or 0.
pub data Link { word: u32, thing: Size, next: Size }

// The things themselves are in a list in the heap, and are known here by their positions. That's
// under the write barrier, so a minor collection doesn't visit the things that are old.
pub type Reach {
  cell: Size,  // the static that holds that list
  memory: Size,
  names: Names = Names {},
  pub readonly is_stale: Bool = false,  // whether a name may have changed since the index was made
  major_collections: Int = 0,           // the heap's count when the latest command began
  pub readonly longest_name: Size = 0,  // in words
  // from the last thing back
  pub readonly links: List<Link> = [Link { word: 0, thing: 0, next: 0 }],
  first_links: List<Size> = [0],  // for each word
}
  // A word's links are all those that have the word and no others, in the order of the things. So
  // nothing is left over from an earlier index, however often a collection has had it cleared.
  claim @links.size >= 1 and every link in @links { link.word < @first_links.size }
  claim every word, first in @first_links { is_latest(@links, word, @links.size, first) }
  claim every at in 1..@links.size { is_latest(@links, @links[at].word, at, @links[at].next) }
  claim every at in 2..@links.size { @links[at].thing <= @links[at - 1].thing }

// Of the links below `end`, this is the latest that has the word, or it's 0 and none has.
spec fn is_latest(links: [Link], word: Int, end: Int, at: Int) -> Bool {
  0 <= at < end <= links.size
    and (at == 0 or links[at].word == word)
    and every later in at + 1..end { links[later].word != word }
}

pub fn Reach.new(edit heap: Heap, cell: Size, memory: Size) -> Reach {
  list = lists.create(edit heap, 0)
  heap.store(cell, list)
  Reach { cell, memory }
}

pub inline fn Reach.things(self, heap: Heap) -> [Value] { lists.items(heap, heap.words[@cell]) }

// The list keeps this many fields in the heap, even when it's empty.
pub fn Reach.capacity(self, heap: Heap) -> Size { heap.fields(heap.words[@cell]).size }

fn Reach.clear(edit self, edit heap: Heap) {
  claim @links.size == 1 and @longest_name == 0 and not @is_stale

  body = heap.body_of(heap.words[@cell])
  for offset in 1..heap.header_at(body).length() + 1 {
    heap.set_indexed(heap.body_of(heap.words[body + offset]), false)
  }

  lists.clear(edit heap, heap.words[@cell])
  for at, link in @links {
    invariant every word, first in @first_links {
      first == 0 or (first >= at and first == (old @first_links)[word])
    }

    @first_links[link.word] = 0
  }

  @links.truncate(1)
  (@longest_name, @is_stale) = (0, false)
}

// Indexes the list's items, and keeps a copy of them, since the story may change the list. Returns
// false unless they're all things.
pub fn Reach.update(edit self, edit heap: Heap, shapes: Shapes, list: Value) -> Bool {
  // The index is only kept for the very same things, in the same order, and with the same names.
  claim Reach.clear called
    or (not old @is_stale and lists.items(old heap, list) == (old self).things(old heap))
  claim if result { not @is_stale }

  if @is_index_of(heap, list) { return true }
  @clear(edit heap)
  if lists.items(heap, list).any(item => heap.find(item, :thing) is none) { return false }
  if @names.numbers.size + @names.lexicon.letter_count() > @memory {
    @names = Names { first_memo: @names.first_memo + @names.numbers.size }
  }

  @keep_copy(edit heap, list)
  body = heap.body_of(heap.words[@cell])
  for thing in reverse 0..heap.header_at(body).length() {
    (address, first_link) = (address_of(heap.words[body + 1 + thing]), @links.size)
    heap.set_indexed(heap.body_at(address), true)
    (name, words) = names_of(heap, shapes, address)
    if heap.find(name, :text) is some(text) {
      @add_links(thing, first_link, @names.locate(edit heap, text))
    }

    if heap.find(words, :text) is some(text) {
      @add_links(thing, first_link, @names.locate(edit heap, text))
    }

    @longest_name = max(@longest_name, @links.size - first_link)
  }

  true
}

inline fn names_of(heap: Heap, shapes: Shapes, thing: Size) -> (Value, Value) {
  (
    things.get_field(heap, shapes, thing, name_field),
    things.get_field(heap, shapes, thing, words_field),
  )
}

// The same list is used again while it has room. This may allocate.
fn Reach.keep_copy(self, edit heap: Heap, list: Value) {
  count = lists.items(heap, list).size
  heap.push(list)
  if heap.fields(heap.words[@cell]).size < count {
    larger = lists.create(edit heap, count + count / 2)
    heap.store(@cell, larger)
  }

  body = heap.body_of(heap.words[@cell])
  heap.set_length(body, count)
  heap.copy_words(heap.body_of(heap.pop()) + 1, body + 1, count)
}

// The thing's own links start at `first_link`, and it only gets one for each word.
inline fn Reach.add_links(edit self, thing: Size, first_link: Size, start: Size) {
  proved require first_link >= 1 and (@links.size == 1 or @links[@links.size - 1].thing >= thing)
  claim @links.size == 1 or @links[@links.size - 1].thing >= thing

  if @first_links.size < @names.lexicon.limit() { @first_links.grow_to(@names.lexicon.limit(), 0) }
  var at = start
  loop {
    word = @names.numbers[at]
    if word == 0 { return }
    at += 1
    next = @first_links[word]
    if next < first_link {
      @first_links[word] = @links.size
      @links.push(Link { word, thing, next })
    }
  }
}

// Returns the word's first link, or 0 if nothing within reach has it. So two words of a command
// that have the same link, other than 0, are the same word.
pub inline fn Reach.first_link(self, words: Words, word: Word) -> Size {
  @first_links[@names.lexicon.find(words, word)]
}

// Follows a word's links from this one, up to the first whose thing doesn't come before `thing`.
pub inline fn Reach.skip_to(self, link: Size, thing: Size) -> Size {
  var at = link
  while at != 0 and @links[at].thing < thing { at = @links[at].next }
  at
}
