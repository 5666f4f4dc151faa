// What a story's operators do, and how its values are shown.
import /src/heap/heap { Heap }
import /src/heap/value { Kind, Number, Value }
import /src/language/story { Operator, name_field }
import /src/objects/buffer { Buffer }
import /src/objects/lists
import /src/objects/shapes { Shapes }
import /src/objects/texts
import /src/objects/things

// A story asked for something that can't be done. The machine adds the line.
pub data Fault { message: Text }

pub fn fault(take message: Text) -> Fault { Fault { message } }

// Names the sort of a value, for a message.
pub fn sort_of(value: Value) -> Text {
  if value.kind() is some(kind) { return "a {kind.name}" }
  if value.number() is not none { return "a number" }
  if value.truth() is some(truth) { "{truth}" } else { "nothing" }
}

// `user` says what needs the number, as in "`for`".
pub fn need_number(value: Value, user: Str) -> Number {
  value.number() else fail fault("{user} needs a number, but got {sort_of(value)}")
}

pub fn need(value: Value, kind: Kind, user: Str) {
  if value.kind() != kind {
    fail fault("{user} needs a {kind.name}, but got {sort_of(value)}")
  }
}

pub fn show(heap: Heap, shapes: Shapes, value: Value, edit out: Buffer) {
  if value.kind() != :list { return show_item(heap, shapes, value, edit out) }
  out.add_byte('[')
  show_items(heap, shapes, value, ", ", edit out)
  out.add_byte(']')
}

pub fn show_items(heap: Heap, shapes: Shapes, list: Value, separator: Str, edit out: Buffer) {
  for index, item in lists.items(heap, list) {
    if index > 0 { out.add(separator) }
    show_item(heap, shapes, item, edit out)
  }
}

// This doesn't look inside a list, which may hold itself.
fn show_item(heap: Heap, shapes: Shapes, value: Value, edit out: Buffer) {
  if value.number() is some(number) { return out.add_number(number) }
  is_thing = value.kind() == :thing
  text = if is_thing { things.get(heap, shapes, value, Value.of_number(name_field)) } else { value }
  if heap.find(text, :text) is some(address) {
    texts.add_to(heap, address, edit out)
  } else {
    out.add(sort_of(value))
  }
}

pub fn apply(edit heap: Heap, operator: Operator, a: Value, b: Value) -> Value {
  (some(x), some(y)) =
    (a.number(), b.number()) else return apply_to_others(edit heap, operator, a, b)
  calculate(operator, x, y) else fail fault(
    if y == 0 { "a number can't be divided by 0" } else { "the answer has more than 18 digits" }
  )
}

// Returns none for a division by 0, or an answer that's too large.
pub inline fn calculate(operator: Operator, a: Number, b: Number) -> Value? {
  match operator {
    :add => checked(a + b)
    :subtract => checked(a - b)
    :multiply => checked(try a.checked_mul(b))
    :divide | :remainder if b == 0 => none
    :divide => checked(a.floor_div(b))
    :remainder => checked(a.floor_mod(b))
    :equal => Value.of_truth(a == b)
    :not_equal => Value.of_truth(a != b)
    :less => Value.of_truth(a < b)
    :at_most => Value.of_truth(a <= b)
    :greater => Value.of_truth(a > b)
    :at_least => Value.of_truth(a >= b)
  }
}

inline fn checked(answer: Int) -> Value? { Value.of_number(try Number.of(answer)) }

fn apply_to_others(edit heap: Heap, operator: Operator, a: Value, b: Value) -> Value {
  match (operator, a.kind(), b.kind()) {
    (:equal, _, _) => Value.of_truth(texts.are_equal(heap, a, b))
    (:not_equal, _, _) => Value.of_truth(not texts.are_equal(heap, a, b))
    (:add, some(:text), some(:text)) =>
      texts.create(edit heap, texts.read(heap, a) + texts.read(heap, b))
    (:add, some(:list), some(:list)) => lists.concatenate(edit heap, a, b)
    else => fail fault("`{operator.symbol}` can't take {sort_of(a)} and {sort_of(b)}")
  }
}
