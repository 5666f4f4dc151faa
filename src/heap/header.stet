// An object is a header word followed by its fields. The header is stored as a number, and every
// field is a Value, so any word of the heap says by itself whether it's a pointer. That lets the
// collectors scan a card or a run of objects without knowing where an object starts.
import ./value { Value }

// What an object is used for. The collectors treat all kinds alike.
pub type Kind = text | list | thing | slots

pub const max_age = 15

// The number of minor collections that an object has survived while young.
pub type Age = Int where 0 <= it <= max_age

// This is as many fields as the header has room to count.
pub type FieldCount = Int where 0 <= it < 1 << 48

pub data Header { kind: Kind, field_count: FieldCount, age: Age = 0 }

pub fn Header.encode(self) -> Value {
  claim result.address() is none
  claim Header.decode(result) == self

  Value.of_number(@field_count * 64 + @age * 4 + Int(@kind))
}

// Returns none if the word can't be a header.
pub inline fn Header.decode(word: Value) -> Header? {
  bits = try word.number()
  if not 0 <= bits < 1 << 54 { return none }
  Header { kind: Kind.all[bits % 4], field_count: bits / 64, age: bits / 4 % 16 }
}

// The number of words that the object takes, with its header.
pub fn Header.size(self) -> Size { @field_count + 1 }

test "a header reads back as it was written" (header: Header) {
  expect Header.decode(header.encode()) == header
}

expect Header.decode(Value.of_address(3)) is none
