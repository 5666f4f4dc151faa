// The machine's inner loop. It does the usual case of each instruction, and never collects, so the
// heap's place in memory can stay in the processor's registers. It stops at the first instruction
// that needs more, before that has had any effect on the story.
part of machine

// Returns the step that it stopped at.
fn Machine.run_quickly(edit self, start: Size) -> Size {
  require @code.registers <= @heap.register_limit() and @code.cells <= @heap.words.size

  // It renames nothing, since the index of what's in reach has to hear of that.
  claim before things.set_at(_, _, _, _, field, _) { not is_naming(field) }

  var at: Int = start
  loop {
    match @code.instructions[at] {
      :move(to, from) => @heap.set_register(to, @heap.words[from])
      :set_global(to, from) => {
        if not @changes.try_note_global(edit @heap, edit @watcher, to) { return at }
        @heap.store(to, @heap.words[from])
      }
      :add(to, left, right) => {
        (a, b) = (@heap.words[left], @heap.words[right])
        @heap.set_register(
          to,
          a.plus(b) else lists.try_concatenate(edit @heap, a, b) else return at,
        )
      }
      :subtract(to, left, right) => {
        (a, b) = numbers(@heap, left, right) else return at
        @heap.set_register(to, operators.calculate(:subtract, a, b) else return at)
      }
      :multiply(to, left, right) => {
        (a, b) = numbers(@heap, left, right) else return at
        @heap.set_register(to, operators.calculate(:multiply, a, b) else return at)
      }
      :apply(to, left, right, operator) => {
        (a, b) = numbers(@heap, left, right) else return at
        @heap.set_register(to, operators.calculate(operator, a, b) else return at)
      }
      :invert(to, from) => @heap.set_register(to, Value.of_truth(not @heap.words[from].holds()))
      :field(to, thing, field) =>
        @heap.set_register(to, field_of(@heap, @shapes, thing, field) else return at)
      :set_field(thing, field, value) => {
        if is_naming(field) { return at }
        address = @heap.find(@heap.words[thing], :thing) else return at
        if not things.set_at(
          edit @heap,
          edit @changes,
          @shapes,
          address,
          field,
          @heap.words[value],
        ) {
          return at
        }
      }
      :item(to, owner, position) => if list_at(@heap, owner) is some(list) {
        number = @heap.words[position].word
        if not 1 <= number <= list.count { return at }
        if list.count >= long_list {
          fetch(@heap, @heap.words.get(list.body + number + items_ahead) else nothing)
        }

        @heap.set_register(to, @heap.words[list.body + number])
      } else {
        name = @heap.find(@heap.words[position], :text) else return at
        field = memos.known_field(@heap, name) else return at
        @heap.set_register(to, field_of(@heap, @shapes, owner, field) else return at)
      }
      :set_item(owner, position, value) => {
        list = list_at(@heap, owner) else return at
        number = @heap.words[position].word
        if not 1 <= number <= list.count { return at }
        if not @changes.try_note_item(edit @heap, @heap.words[owner], list.body, number - 1) {
          return at
        }

        @heap.store(list.body + number, @heap.words[value])
      }
      :list_of(to, first, count) => {
        cells = @program.operands[first..Int(first) + count]
        list = @heap.allocate_from(:list, lists.first_capacity(count), count, cells) else return at
        @heap.set_register(to, list)
      }
      :thing_of(to, first, count, shape) => {
        cells = @program.operands[first..Int(first) + count]
        thing = things.try_create_from(edit @heap, edit @births, @shapes, shape, cells)
        @heap.set_register(to, thing else return at)
      }
      :size(to, cell) => {
        list = list_at(@heap, cell) else return at
        @heap.set_register(to, Value.of_number(list.count))
      }
      :random(to, sides) => {
        count = @heap.words[sides].word
        if not 1 <= count <= max_number { return at }
        @heap.set_register(to, Value.of_number(1 + @dice.below(count)))
      }
      :random_position(to, cell) => {
        list = list_at(@heap, cell) else return at
        if list.count == 0 { return at }
        @heap.set_register(to, Value.of_number(1 + @dice.below(list.count)))
      }
      :random_item(to, cell) => {
        list = list_at(@heap, cell) else return at
        if list.count == 0 { return at }
        if list.count >= long_list { fetch_coming_picks(@heap, list, edit @dice) }
        @heap.set_register(to, @heap.words[list.body + 1 + @dice.below(list.count)])
      }
      :builtin(to, first, last, builtin) => {
        answer = @try_builtin(builtin, @heap.words[first], @heap.words[last]) else return at
        @heap.set_register(to, answer)
      }
      :push(cell, item) => {
        list = list_at(@heap, cell) else return at
        if not @changes.try_note_item(edit @heap, @heap.words[cell], list.body, list.count) {
          return at
        }

        if not lists.append_at(edit @heap, list.body, @heap.words[item]) { return at }
      }
      :join(to, first, count) => {
        @scratch.clear()
        show_cells(@heap, @shapes, @program.operands[first..Int(first) + count], edit @scratch)
        @heap.set_register(to, @recent_texts.try_make(edit @heap, @scratch) else return at)
      }
      :fill_holes(to, first, count) => {
        end = Int(first) + count
        holes = @program.operands[end..end + max_holes]
        recipe: Recipe = [
          Value.of_number(first),
          @heap.words[holes[0]],
          @heap.words[holes[1]],
          @heap.words[holes[2]],
        ]
        if @recent_texts.recall(@heap, recipe) is some(text) {
          @heap.set_register(to, text)
        } else {
          @scratch.clear()
          show_cells(@heap, @shapes, @program.operands[first..end], edit @scratch)
          @heap.set_register(
            to,
            @recent_texts.try_make_by(edit @heap, recipe, @scratch) else return at,
          )
        }
      }
      :say(first, count) => {
        show_cells(@heap, @shapes, @program.operands[first..Int(first) + count], edit @output)
        @output.add_byte('\n')
      }
      :check_depth(levels) => if @depth + levels > max_call_depth { return at }
      :jump(step) => {
        at = step
        continue
      }
      :jump_if(cell, step) => if @heap.words[cell].holds() {
        at = step
        continue
      }
      :jump_unless(cell, step) => if not @heap.words[cell].holds() {
        at = step
        continue
      }
      :jump_if_field(thing, field, step) => {
        value = field_of(@heap, @shapes, thing, field) else return at
        if value.holds() {
          at = step
          continue
        }
      }
      :jump_unless_field(thing, field, step) => {
        value = field_of(@heap, @shapes, thing, field) else return at
        if not value.holds() {
          at = step
          continue
        }
      }
      :jump_if_equal(a, b, step) => if texts.are_equal(@heap, @heap.words[a], @heap.words[b]) {
        at = step
        continue
      }
      :jump_unless_equal(a, b, step) => if not texts.are_equal(
        @heap,
        @heap.words[a],
        @heap.words[b],
      ) {
        at = step
        continue
      }
      :jump_if_less(left, right, step, _) => {
        (a, b) = numbers(@heap, left, right) else return at
        if a < b {
          at = step
          continue
        }
      }
      :jump_unless_less(left, right, step, _) => {
        (a, b) = numbers(@heap, left, right) else return at
        if a >= b {
          at = step
          continue
        }
      }

      // The loop's progress is its next number and its last. The next may end up one too large to
      // be a number, but no story sees it then.
      :next_number(progress, body) => {
        register = Int(progress)
        (number, last) = numbers(@heap, register, register + 1) else return at
        if number <= last {
          @heap.set_register(register + 2, @heap.words[register])
          @heap.set_register(register, Value.of_bits(u64.wrap(number + 1)))
          at = body
          continue
        }
      }

      // The loop's progress is its list, and the number of items that have been visited.
      :next_item(progress, body) => {
        register = Int(progress)
        list = list_at(@heap, register) else return at
        visited = @heap.words[register + 1].word
        if 0 <= visited < list.count {
          @heap.set_register(register + 2, @heap.words[list.body + 1 + visited])
          @heap.set_register(register + 1, Value.of_number(visited + 1))
          at = body
          continue
        }
      }
      :new_list(_, _) | :new_thing(_, _) | :call(_, _, _, _) | :leave(_) | :pass | :quit =>
        return at
    }

    at += 1
  }
}

// What a list this long holds isn't likely to be in the processor's cache.
const long_list = 4096

// A story that picks from a long list tends to do it again and again, with as many rolls in between
// each time. If so, it's known which items are coming, and they can be fetched from memory early.
// A wrong guess only wastes the fetch.
inline fn fetch_coming_picks(heap: Heap, list: ListView, edit dice: Dice) {
  stride = dice.mark()
  heap.words.prefetch(list.body + 1 + dice.foresee(stride *% 4, list.count))
  fetch(heap, heap.words[list.body + 1 + dice.foresee(stride *% 2, list.count)])
}

// A story that reads an item by its position often goes on to those after it.
const items_ahead = 4

// What an object points to usually comes just after it, so that's fetched too.
inline fn fetch(heap: Heap, value: Value) {
  address = value.address() else return
  for offset in [0, 8, 15] { heap.words.prefetch(address + offset) }
}

inline fn numbers(heap: Heap, left: Size, right: Size) -> (Int, Int)? {
  (try heap.words[left].as_number(), try heap.words[right].as_number())
}

inline fn field_of(heap: Heap, shapes: Shapes, cell: Size, field: Size) -> Value? {
  things.get_at(heap, shapes, try heap.find(heap.words[cell], :thing), field)
}

data ListView { body: Size, count: Size }

inline fn list_at(heap: Heap, cell: Size) -> ListView? {
  address = try heap.find(heap.words[cell], :list)
  header = heap.header_at(address)
  if not header.is_stub() { return ListView { body: address, count: header.length() } }
  body = try heap.find(heap.words[address + 1], :list)
  ListView { body, count: heap.header_at(body).length() }
}
