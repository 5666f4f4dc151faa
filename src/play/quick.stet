// The machine's inner loop. It does the usual case of the simple instructions, and calls almost
// nothing, so that its own state can stay in the processor's registers. It stops at the first
// instruction that needs more, before that has had any effect.
import /src/heap/heap { Heap }
import /src/heap/value { Number, Value, nothing }
import /src/language/program { Instruction }
import /src/language/story { is_naming }
import /src/objects/lists
import /src/objects/shapes { Shapes, shapeless }
import /src/objects/buffer { Buffer }
import /src/objects/recent_texts { RecentTexts }
import /src/objects/showing { show_cells }
import /src/objects/texts
import /src/objects/things
import ./dice { Dice }
import ./operators

// A text's field memo is 0 until it has been looked up, and then one of these.
pub const not_a_field = 1
pub const first_field_memo = 2  // plus the field's number

// Returns the step that it stopped at.
pub fn run_quickly(
  code: [Instruction],
  operands: [u32],
  start: Size,
  levels_left: Int,
  edit heap: Heap,
  shapes: Shapes,
  edit dice: Dice,
  recent_texts: RecentTexts,
  edit scratch: Buffer,
  edit output: Buffer,
) -> Size {
  var next = start
  loop {
    at = next
    next += 1
    match code[at] {
      :move(to, from) => heap.set_register(to, heap.words[from])
      :set_global(to, from) => heap.store(to, heap.words[from])
      :add(to, left, right) => {
        (a, b) = numbers(heap, left, right) else return at
        heap.set_register(to, Value.of_number(Number.of(a + b) else return at))
      }
      :subtract(to, left, right) => {
        (a, b) = numbers(heap, left, right) else return at
        heap.set_register(to, Value.of_number(Number.of(a - b) else return at))
      }
      :multiply(to, left, right) => {
        (a, b) = numbers(heap, left, right) else return at
        heap.set_register(to, operators.calculate(:multiply, a, b) else return at)
      }
      :apply(to, left, right, operator) => {
        (a, b) = numbers(heap, left, right) else return at
        heap.set_register(to, operators.calculate(operator, a, b) else return at)
      }
      :invert(to, from) => heap.set_register(to, Value.of_truth(not heap.words[from].holds()))
      :field(to, thing, field) =>
        heap.set_register(to, field_of(heap, shapes, thing, field) else return at)
      :set_field(thing, field, value) => {
        if is_naming(field) { return at }
        address = heap.find(heap.words[thing], :thing) else return at
        if not things.set_at(edit heap, shapes, address, field, heap.words[value]) { return at }
      }
      :item(to, owner, position) => if item_address(heap, owner, position) is some(address) {
        heap.set_register(to, heap.words[address])
      } else {
        memo = texts.field_memo(heap, heap.find(heap.words[position], :text) else return at)
        if memo < first_field_memo { return at }
        heap.set_register(to, field_of(heap, shapes, owner, memo - first_field_memo) else return at)
      }
      :set_item(owner, position, value) => {
        address = item_address(heap, owner, position) else return at
        heap.store(address, heap.words[value])
      }
      :list_of(to, first, count) => {
        cells = operands[first..Int(first) + count]
        list = heap.allocate_from(:list, lists.first_capacity(count), count, cells) else return at
        heap.set_register(to, list)
      }
      :thing_of(to, first, count, shape) => {
        cells = operands[first..Int(first) + count]
        if shape == shapeless or cells.any(cell => heap.words[cell] == nothing) { return at }
        thing = heap.allocate_from(:thing, max(count, 1), shape, cells) else return at
        heap.set_register(to, thing)
      }
      :size(to, list) => {
        body = list_body(heap, list) else return at
        heap.set_register(to, Value.of_number(heap.header_at(body).length()))
      }
      :random(to, sides) => {
        count = heap.words[sides].number() else return at
        if count < 1 { return at }
        heap.set_register(to, Value.of_number(1 + dice.below(count)))
      }
      :random_position(to, list) => {
        count = heap.header_at(list_body(heap, list) else return at).length()
        if count == 0 { return at }
        heap.set_register(to, Value.of_number(1 + dice.below(count)))
      }
      :random_item(to, list) => {
        items = lists.items_at(heap, list_body(heap, list) else return at)
        if items.is_empty() { return at }
        if items.size >= long_list { fetch_coming_picks(heap, items, edit dice) }
        heap.set_register(to, items[dice.below(items.size)])
      }
      :push(list, item) => {
        body = list_body(heap, list) else return at
        if not lists.append_at(edit heap, body, heap.words[item]) { return at }
      }
      :join(to, first, count) => {
        scratch.clear()
        show_cells(heap, shapes, operands[first..Int(first) + count], edit scratch)
        heap.set_register(to, recent_texts.try_make(edit heap, scratch) else return at)
      }
      :say(first, count) => {
        show_cells(heap, shapes, operands[first..Int(first) + count], edit output)
        output.add_byte('\n')
      }
      :check_depth(levels) => if levels > levels_left { return at }
      :jump(step) => next = step
      :jump_if(cell, step) => if heap.words[cell].holds() { next = step }
      :jump_unless(cell, step) => if not heap.words[cell].holds() { next = step }
      :jump_if_field(thing, field, step) => {
        value = field_of(heap, shapes, thing, field) else return at
        if value.holds() { next = step }
      }
      :jump_unless_field(thing, field, step) => {
        value = field_of(heap, shapes, thing, field) else return at
        if not value.holds() { next = step }
      }
      :jump_if_equal(a, b, step) => if texts.are_equal(heap, heap.words[a], heap.words[b]) {
        next = step
      }
      :jump_unless_equal(a, b, step) => if not texts.are_equal(heap, heap.words[a], heap.words[b]) {
        next = step
      }
      :jump_if_less(left, right, step, _) => {
        (a, b) = numbers(heap, left, right) else return at
        if a < b { next = step }
      }
      :jump_unless_less(left, right, step, _) => {
        (a, b) = numbers(heap, left, right) else return at
        if a >= b { next = step }
      }

      // The loop's progress is its next number and its last. After the last they're replaced by an
      // empty range, since there may be no larger number.
      :next_number(progress, body) => {
        register = Int(progress)
        (number, last) = numbers(heap, register, register + 1) else return at
        if number <= last {
          heap.set_register(register + 2, Value.of_number(number))
          if number < last {
            heap.set_register(register, Value.of_number(number + 1))
          } else {
            heap.set_register(register, Value.of_number(1))
            heap.set_register(register + 1, Value.of_number(0))
          }

          next = body
        }
      }

      // The loop's progress is its list, and the number of items that have been visited.
      :next_item(progress, body) => {
        register = Int(progress)
        list = list_body(heap, register) else return at
        visited = heap.words[register + 1].known_number()
        if visited < heap.header_at(list).length() {
          heap.set_register(register + 2, heap.words[list + 1 + visited])
          heap.set_register(register + 1, Value.of_number(visited + 1))
          next = body
        }
      }
      :new_list(_, _)
        | :new_thing(_, _)
        | :builtin(_, _, _, _)
        | :call(_, _, _, _)
        | :leave(_)
        | :pass
        | :quit => return at
    }
  }
}

// What a list this long holds isn't likely to be in the processor's cache.
const long_list = 4096

// A story that picks from a long list tends to do it again and again, with as many rolls in between
// each time. If so, it's known which items are coming, and they can be fetched from memory early.
// A wrong guess only wastes the fetch.
inline fn fetch_coming_picks(heap: Heap, items: [Value], edit dice: Dice) {
  stride = dice.mark()
  items.prefetch(dice.foresee(stride *% 4, items.size))
  address = items[dice.foresee(stride *% 2, items.size)].address() else return

  // What an object points to usually comes just after it.
  for offset in [0, 8, 15] { heap.words.prefetch(address + offset) }
}

inline fn numbers(heap: Heap, left: Size, right: Size) -> (Number, Number)? {
  (try heap.words[left].number(), try heap.words[right].number())
}

inline fn field_of(heap: Heap, shapes: Shapes, cell: Size, field: Size) -> Value? {
  things.get_at(heap, shapes, try heap.find(heap.words[cell], :thing), field)
}

inline fn list_body(heap: Heap, cell: Size) -> Size? {
  heap.body_at(try heap.find(heap.words[cell], :list))
}

inline fn item_address(heap: Heap, list: Size, position: Size) -> Size? {
  body = try list_body(heap, list)
  number = try heap.words[position].number()
  if 1 <= number <= heap.header_at(body).length() { body + number } else { none }
}
