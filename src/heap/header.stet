// An object is a header word followed by its fields. No header looks like a pointer, and every
// field is a Value, so any word of the heap says by itself whether it's a pointer. That lets the
// collectors scan a card without knowing where an object starts.
import ./value { Value }

pub const max_age = 15

// The number of minor collections that an object has survived while young.
pub type Age = Int where 0 <= it <= max_age

// This is as far as the header has room to count, which for a text is 8 TiB.
pub type Length = Int where 0 <= it < 1 << 43

// From the lowest bit, a header has:
// - The number of fields, as 7 bits and then 6 that say how far to shift them. So a large object
//   may have a few more than it asked for.
// - The age, in 4 bits.
// - Whether the object is a stub. That's one which has outgrown its fields, and whose first now
//   points to its body, a larger object of the same kind. A stub's length is 0.
// - Whether the object is watched, whether it's indexed, and from bit 20, its length. Those are for
//   the object's user, and the collectors only keep them.
pub type Header { bits: u64 }

const age_shift = 13
const stub_bit = 1 << 17
const watched_bit: u64 = 1 << 18
const indexed_bit: u64 = 1 << 19
const length_shift = 20

pub inline fn Header.new(field_count: Length, length: Length) -> Header {
  claim result.length() == length and result.age() == 0 and not result.is_stub()
  claim not result.is_watched() and not result.is_indexed()
  claim field_count <= result.capacity() <= field_count + field_count / 32
  claim result.is_valid() and (field_count >= 128 or result.capacity() == field_count)

  code = if field_count < 128 { u64(field_count) } else { rounded_code(field_count) }
  Header { bits: code | (u64(length) << length_shift) }
}

fn rounded_code(field_count: Length) -> u64 {
  require field_count >= 128

  shift = u64(field_count).bit_width() - 6
  u64(((field_count - 1) >> shift) + 1 + shift * 128)
}

// Returns more words than objects take, if they ask for this many in all. `Header.new` rounds a
// large one up by at most a 32nd, and this allows twice that.
pub fn with_rounding(words: Size) -> Size { words + words / 16 }

pub fn Header.of_word(word: Value) -> Header {
  claim result.word() == word

  Header { bits: word.bits() }
}

pub fn Header.word(self) -> Value {
  claim Header.of_word(result) == self
  claim if @is_valid() { result.address() is none }

  Value.of_bits(@bits)
}

// Any word can be read as a Header. This is true of every one that the other functions here make.
pub spec fn Header.is_valid(self) -> Bool { @bits < 1 << 63 }

// The number of fields, for claims to use.
pub spec fn Header.capacity(self) -> Int {
  opaque

  claim result >= 0

  Int(@bits & 127) << Int((@bits >> 7) & 63)
}

pub inline fn Header.field_count(self) -> Size {
  claim result == @capacity()

  code = Int(@bits & ((1 << age_shift) - 1))
  if code < 128 { code } else { (code % 128) << (code / 128) }
}

// The number of words that the object takes, with its header.
pub fn Header.size(self) -> Size { @field_count() + 1 }

pub fn Header.age(self) -> Age { Int((@bits >> age_shift) & max_age) }

pub fn Header.length(self) -> Size { Int(@bits >> length_shift) }

pub fn Header.is_stub(self) -> Bool { (@bits & stub_bit) != 0 }

pub fn Header.is_watched(self) -> Bool { (@bits & watched_bit) != 0 }

pub fn Header.with_watched(self, is_watched: Bool) -> Header {
  claim result.is_watched() == is_watched and result.is_indexed() == @is_indexed()
  claim result.length() == @length() and result.age() == @age() and result.is_stub() == @is_stub()
  claim result.capacity() == @capacity() and if @is_valid() { result.is_valid() }

  Header { bits: if is_watched { @bits | watched_bit } else { @bits & ~watched_bit } }
}

pub fn Header.is_indexed(self) -> Bool { (@bits & indexed_bit) != 0 }

pub fn Header.with_indexed(self, is_indexed: Bool) -> Header {
  claim result.is_indexed() == is_indexed and result.is_watched() == @is_watched()
  claim result.length() == @length() and result.age() == @age() and result.is_stub() == @is_stub()
  claim result.capacity() == @capacity() and if @is_valid() { result.is_valid() }

  Header { bits: if is_indexed { @bits | indexed_bit } else { @bits & ~indexed_bit } }
}

pub fn Header.as_stub(self) -> Header {
  claim result.is_stub() and result.length() == 0 and result.age() == @age()
  claim result.capacity() == @capacity() and if @is_valid() { result.is_valid() }

  Header { bits: @with_length(0).bits | stub_bit }
}

pub fn Header.with_age(self, age: Age) -> Header {
  claim result.is_watched() == @is_watched() and result.is_indexed() == @is_indexed()
  claim result.age() == age and result.length() == @length() and result.is_stub() == @is_stub()
  claim result.capacity() == @capacity() and if @is_valid() { result.is_valid() }

  Header { bits: (@bits & ~(u64(max_age) << age_shift)) | (u64(age) << age_shift) }
}

pub fn Header.with_length(self, length: Length) -> Header {
  claim result.is_watched() == @is_watched() and result.is_indexed() == @is_indexed()
  claim result.length() == length and result.age() == @age() and result.is_stub() == @is_stub()
  claim result.capacity() == @capacity() and if @is_valid() { result.is_valid() }

  Header { bits: (@bits & ((1 << length_shift) - 1)) | (u64(length) << length_shift) }
}

test "a header reads back as it was written" (field_count: Length, length: Length, age: Age) {
  first = Header.new(field_count, 1)
  header = Header.of_word(first.with_age(age).with_length(length).word())
  expect (header.size(), header.length(), header.age()) == (first.size(), length, age)
  expect header.field_count() >= field_count and header.word().address() is none
}
