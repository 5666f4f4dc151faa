// The heap's words, seen as objects that point to each other. These are terms for claims, and are
// never compiled.
import ./header { Header }
import ./value { Value, nothing }

// An object is known by its pointer. Words that belong to none of these objects may hold anything.
pub spec data Graph { words: List<Value> = [], objects: SpecSet<Value> = SpecSet() }

// The address of the object's header, or -1 if the value is no pointer.
pub spec fn start_of(object: Value) -> Int {
  opaque

  claim -1 <= result < 1 << 54

  object.address() else -1
}

pub spec fn is_pointer(value: Value) -> Bool { start_of(value) >= 0 }

pub spec fn header_in(word: Value) -> Header {
  opaque

  claim if result.is_valid() { not is_pointer(word) }

  Header.of_word(word)
}

pub spec fn Graph.word(self, address: Int) -> Value { @words.get(address) else nothing }

pub spec fn Graph.header(self, object: Value) -> Header { header_in(@word(start_of(object))) }

// The address that follows the object's last field.
pub spec fn Graph.end_of(self, object: Value) -> Int {
  start_of(object) + 1 + @header(object).capacity()
}

// A stub's body, or any other object itself.
pub spec fn Graph.body(self, object: Value) -> Value {
  if @header(object).is_stub() { @word(start_of(object) + 1) } else { object }
}

// The value is no pointer, or else it points to the start of an object of its own kind.
pub spec fn Graph.knows(self, value: Value) -> Bool { not is_pointer(value) or @objects.has(value) }

pub spec fn Graph.is_well_formed(self) -> Bool {
  @has_headers() and @has_known_fields() and @has_bodies() and @has_no_overlap()
}

pub spec fn Graph.has_headers(self) -> Bool {
  every object: Value {
    if @objects.has(object) { is_pointer(object) and @header(object).is_valid() }
  }
}

pub spec fn Graph.has_known_fields(self) -> Bool {
  every object: Value {
    if @objects.has(object) {
      every field in start_of(object) + 1..@end_of(object) { @knows(@word(field)) }
    }
  }
}

// A stub points to an object of the same kind, which isn't a stub.
pub spec fn Graph.has_bodies(self) -> Bool {
  every object: Value {
    if @objects.has(object) and @header(object).is_stub() {
      @header(object).capacity() >= 1
        and @objects.has(@body(object))
        and @body(object).kind() == object.kind()
        and not @header(@body(object)).is_stub()
    }
  }
}

pub spec fn Graph.has_no_overlap(self) -> Bool {
  every one: Value {
    every other: Value {
      if @objects.has(one) and @objects.has(other) and one != other {
        @end_of(one) <= start_of(other) or @end_of(other) <= start_of(one)
      }
    }
  }
}

// For each object that a collection has kept, the pointer that it had and the one that it has now.
pub type Moves = SpecMap<Value, Value>

pub spec fn becomes(moves: Moves, was: Value, now: Value) -> Bool {
  if is_pointer(was) { moves.get(was) == now } else { now == was }
}

// Each object that was kept has its kind, its length and its fields, and a stub may be replaced by
// its body. No two objects have become one.
pub spec fn is_faithful(moves: Moves, before: Graph, after: Graph) -> Bool {
  keeps_apart(moves, before) and every was, now in moves {
    after.objects.has(now)
      and now.kind() == was.kind()
      and (is_replaced_stub(moves, before, was, now)
        or (is_like(before.header(was), after.header(now))
          and every field in start_of(was) + 1..before.end_of(was) {
            becomes(moves, before.word(field), after.word(field - start_of(was) + start_of(now)))
          }))
  }
}

pub spec fn is_replaced_stub(moves: Moves, before: Graph, was: Value, now: Value) -> Bool {
  before.header(was).is_stub() and moves.get(before.body(was)) == now
}

// They differ at most in their ages.
pub spec fn is_like(one: Header, other: Header) -> Bool {
  one.capacity() == other.capacity()
    and one.length() == other.length()
    and one.is_stub() == other.is_stub()
    and one.is_watched() == other.is_watched()
    and one.is_indexed() == other.is_indexed()
}

pub spec fn keeps_apart(moves: Moves, before: Graph) -> Bool {
  every one, now in moves {
    every other, also in moves {
      if now == also { before.body(one) == before.body(other) }
    }
  }
}

// Gives each of the objects the pointer that `place` says.
pub spec fn moves_of(objects: [Value], place: fn(Value) -> Value) -> Moves {
  claim every object: Value {
    result.get(object) == if objects.has(object) { place(object) } else { none }
  }

  last = objects.last() else return SpecMap()
  moves_of(objects[..objects.size - 1], place).with_entry(last, place(last))
}
