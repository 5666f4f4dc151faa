// A Value is one 64-bit word: a number, a constant, or a pointer to an object in the heap.
//
// Each sort has its own range of the word, so a number needs no shifting. A pointer's low two bits
// give its object's kind, which can then be told without a read of the heap. Its top byte is one
// that UTF-8 never has, so eight bytes of a text can be kept in a word and not be taken for one.

pub const max_number = 999_999_999_999_999_999

pub type Number = Int where -max_number <= it <= max_number

pub fn parse_number(text: [u8]) -> Number? { Number.of(try text.to_int()) }

// The position of a word in the heap.
pub type Address = Int where 0 <= it < 1 << 54

// What an object is used for. The collectors treat all kinds alike.
pub type Kind = text | list | thing | slots

const first_pointer = -(1 << 62)
const first_constant = first_pointer + (1 << 57)

pub type Value { pub readonly word: Int }

pub const nothing = Value { word: first_constant }
const no = Value { word: first_constant + 1 }
const yes = Value { word: first_constant + 2 }

pub fn Value.of_number(number: Number) -> Value {
  // The collector never mistakes a number for a pointer.
  claim result.number() == number and result.address() is none

  Value { word: number }
}

pub fn Value.of_truth(truth: Bool) -> Value {
  claim result.truth() == truth and result.address() is none and result.number() is none

  Value { word: no.word + Int(truth) }
}

pub fn Value.of_object(address: Address, kind: Kind) -> Value {
  claim result.address() == address and result.kind() == kind and result.number() is none

  Value { word: first_pointer + address * 4 + Int(kind) }
}

// For a word that the runtime itself keeps in the heap, such as a header or a part of a text.
pub fn Value.of_bits(bits: u64) -> Value {
  claim result.bits() == bits
  claim (result.address() is none) == (bits >> 56 != 0xC0)

  Value { word: Int.wrap(bits) }
}

pub fn Value.bits(self) -> u64 { u64.wrap(@word) }

pub fn Value.number(self) -> Number? { Number.of(@word) }

// The next few are quicker tests, for a value that a story holds. Everything but a number is then
// far below all of the numbers.
spec fn Value.is_storys(self) -> Bool {
  @number() is not none or @address() is not none or @truth() is not none or self == nothing
}

pub inline fn Value.as_number(self) -> Int? {
  claim if @is_storys() { result == @number() }

  if @word >= -max_number { @word } else { none }
}

// Returns none unless the sum is a number, which it can only be if both of these are.
pub inline fn Value.plus(self, other: Value) -> Value? {
  claim if @is_storys() and other.is_storys() {
    result?.word
      == if @number() is some(a) and other.number() is some(b) { Number.of(a + b) } else { none }
  }

  Value.of_number(try Number.of(try @word.checked_add(other.word)))
}

pub fn Value.truth(self) -> Bool? {
  if self == yes { true } else if self == no { false } else { none }
}

// This is below 2^56 exactly for a pointer.
fn Value.offset(self) -> u64 { u64.wrap(@word -% first_pointer) }

pub fn Value.address(self) -> Address? {
  if @offset() < 1 << 56 { Int(@offset() >> 2) } else { none }
}

// Returns none for a number or a constant.
pub fn Value.kind(self) -> Kind? {
  if @offset() < 1 << 56 { Kind.all[Int(@offset() & 3)] } else { none }
}

// Returns the address, if this points below the limit to an object of that kind. The rotation takes
// any other kind to the top of the word, so one comparison makes all of those tests.
pub inline fn Value.address_below(self, limit: Size, kind: Kind) -> Size? {
  claim if limit <= 1 << 54 {
    result == if @kind() == kind and @address() is some(at) and at < limit { at } else { none }
  }

  rotated = (@offset() -% u64(Int(kind))).rotate_right(2)
  if rotated < u64(limit) { Int(rotated) } else { none }
}

pub fn Value.points_below(self, limit: Address) -> Bool {
  claim result == (@address() is some(address) and address < limit)

  @offset() < u64(limit * 4)
}

// Returns the pointer for this one's object, once that has been moved.
pub fn Value.moved_to(self, address: Address) -> Value {
  claim result.address() == address
  claim if @kind() is some(kind) { result == Value.of_object(address, kind) }

  Value { word: first_pointer + address * 4 + (@word & 3) }
}

// A condition holds unless it's `false` or `nothing`.
pub fn Value.holds(self) -> Bool { u64.wrap(@word -% first_constant) > 1 }

test "the ends of each range belong to one sort only" {
  number = each(-max_number, 0, max_number)
  expect Value.of_number(number).number() == number
  expect not Value.of_number(number).points_below((1 << 54) - 1)
  expect Value.of_object(0, each(Kind.all)).points_below(1)
  expect not Value.of_object(1, :text).points_below(1)
  expect nothing.number() is none and nothing.truth() is none and nothing.address() is none
}

test "a pointer has an address only for its own kind" {
  (kind, wanted) = (each(Kind.all), each(Kind.all))
  expect Value.of_object(0, kind).moved_to(7).address_below(8, wanted)
    == if kind == wanted { 7 } else { none }
}

test "only false and nothing fail as conditions" {
  expect not nothing.holds() and not Value.of_truth(false).holds()
  expect Value.of_truth(true).holds() and Value.of_number(0).holds()
}
