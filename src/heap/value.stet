// A Value is one 64-bit word: a number, a constant, or a pointer to an object in the heap.
//
// Each sort has its own range of the word, in place of tag bits. So a number needs no shifting, and
// "does this point below that address?" is a single comparison, which is all that the write barrier
// and the minor collector ask of most words.

pub const max_number = 999_999_999_999_999_999

pub type Number = Int where -max_number <= it <= max_number

pub fn parse_number(text: Str) -> Number? { Number.of(try text.to_int()) }

// The position of a word in the heap.
pub type Address = Size

const first_pointer = -(1 << 62)
const last_pointer = first_pointer + (1 << 56)
const first_constant = 1 << 62

pub type Value { word: Int } where word >= first_pointer

pub const nothing = Value { word: first_constant }
const no = Value { word: first_constant + 1 }
const yes = Value { word: first_constant + 2 }

pub fn Value.of_number(number: Number) -> Value {
  // The collector never mistakes a number for a pointer.
  claim result.number() == number and result.address() is none

  Value { word: number }
}

pub fn Value.of_truth(truth: Bool) -> Value {
  claim result.truth() == truth and result.address() is none and result.number() is none

  if truth { yes } else { no }
}

pub fn Value.of_address(address: Address) -> Value {
  claim result.address() == address and result.number() is none

  Value { word: first_pointer + address }
}

pub fn Value.number(self) -> Number? { Number.of(@word) }

// For a field in which the runtime itself keeps a number.
pub fn Value.known_number(self) -> Number { Number(@word) }

pub fn Value.truth(self) -> Bool? {
  if self == yes { true } else if self == no { false } else { none }
}

pub fn Value.address(self) -> Address? {
  if @word <= last_pointer { @word - first_pointer } else { none }
}

pub fn Value.points_below(self, limit: Address) -> Bool {
  claim result == (@address() is some(address) and address < limit)

  @word < first_pointer + limit
}

// A condition holds unless it's `false` or `nothing`.
pub fn Value.holds(self) -> Bool { self != no and self != nothing }

test "the ends of each range belong to one sort only" {
  number = each(-max_number, 0, max_number)
  expect Value.of_number(number).number() == number
  expect not Value.of_number(number).points_below(1 << 56)
  expect Value.of_address(0).points_below(1) and not Value.of_address(1).points_below(1)
  expect nothing.number() is none and nothing.truth() is none and nothing.address() is none
}

test "only false and nothing fail as conditions" {
  expect not nothing.holds() and not Value.of_truth(false).holds()
  expect Value.of_truth(true).holds() and Value.of_number(0).holds()
}
