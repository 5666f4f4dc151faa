// What a story's operators do.
import /src/heap/heap { Heap }
import /src/heap/value { Kind, Number, Value }
import /src/language/story { Operator }
import /src/objects/lists
import /src/objects/showing { sort_of }
import /src/objects/texts

// A story asked for something that can't be done. The machine adds the line.
pub data Fault { message: Text }

pub fn fault(take message: Text) -> Fault { Fault { message } }

// `user` says what needs the number, as in "`for`".
pub fn need_number(value: Value, user: Str) -> Number {
  value.number() else fail fault("{user} needs a number, but got {sort_of(value)}")
}

pub fn need_kind(value: Value, kind: Kind, user: Str) {
  if value.kind() != kind {
    fail fault("{user} needs a {kind.name}, but got {sort_of(value)}")
  }
}

// The machine joins two texts itself.
pub fn apply(edit heap: Heap, operator: Operator, a: Value, b: Value) -> Value {
  (some(x), some(y)) =
    (a.number(), b.number()) else return apply_to_others(edit heap, operator, a, b)
  calculate(operator, x, y) else fail fault(
    if y == 0 { "a number can't be divided by 0" } else { "the answer has more than 18 digits" }
  )
}

// Returns none for a division by 0, or an answer that's too large.
pub inline fn calculate(operator: Operator, a: Int, b: Int) -> Value? {
  match operator {
    :add => checked(try a.checked_add(b))
    :subtract => checked(try a.checked_sub(b))
    :multiply => checked(try a.checked_mul(b))
    :divide | :remainder if b == 0 => none
    :divide => checked(a.floor_div(b))
    :remainder => checked(a.floor_mod(b))
    :equal => Value.of_truth(a == b)
    :not_equal => Value.of_truth(a != b)
    :less => Value.of_truth(a < b)
    :at_most => Value.of_truth(a <= b)
    :greater => Value.of_truth(a > b)
    :at_least => Value.of_truth(a >= b)
  }
}

inline fn checked(answer: Int) -> Value? { Value.of_number(try Number.of(answer)) }

fn apply_to_others(edit heap: Heap, operator: Operator, a: Value, b: Value) -> Value {
  match (operator, a.kind(), b.kind()) {
    (:equal, _, _) => Value.of_truth(texts.are_equal(heap, a, b))
    (:not_equal, _, _) => Value.of_truth(not texts.are_equal(heap, a, b))
    (:add, some(:list), some(:list)) => lists.concatenate(edit heap, a, b)
    else => fail fault("`{operator.symbol}` can't take {sort_of(a)} and {sort_of(b)}")
  }
}
