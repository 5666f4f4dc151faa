// Turns a story's stack code into a Program.
//
// Each position on the stack has the register of the same number as its home. But a value that's
// only read from another cell isn't moved there unless it has to be: the stack just remembers that
// cell, and the instruction that uses the value names it.
part calls, paths

import /src/heap/value { Value, nothing }
import /src/objects/recent_texts { max_holes }
import /src/objects/shapes { Field, Shapes, shapeless }
import ./program { Cell, Context, Instruction, Program, Step, first_always_used }
import ./story { Builtin, Op, Operator, Place, Story }

// A routine that's being lowered, or a function that's being inlined in one.
data Frame {
  end: Place,
  base: Size = 0,  // the position of its first local
  is_result_used: Bool = true,
  assigned: Set<Size> = Set(),      // the tracked positions of the locals that change
  targets: Set<Place> = Set(),      // where jumps go
  loops: Map<Place, Step> = Map(),  // where jumps back go, and what has become of those places
  labels: Map<Place, Label> = Map(),
}

const max_short_literal = 16

// A list or a thing whose items are being worked out. If it's short, they're left on the stack, and
// it's made from all of them at once. So is a long thing that needs a birth, as `every` could tell
// if it were made before its closing brace.
data Literal { count: Size, is_made_first: Bool = false, fields: List<Field> = [], done: Size = 0 }

type Lowering {
  story: read Story,
  program: Program,
  shapes: Shapes,
  literals: List<Literal> = [],
  is_changed: List<Bool>,  // for each global, whether anything but its declaration sets it
  constant_cells: Map<Int, Cell> = Map(),
  stack: List<Cell> = [],  // where each value can be read
  frame: Frame = Frame { end: 0 },
  inlined: List<Size> = [],  // the functions that are being inlined, from the outermost
  inlining_budget: Int = 0,  // in ops
  is_in_function: Bool = false,
  next: Place = 0,
  is_reachable: Bool = true,
  context: Context = Context { line: 0, live_registers: 0 },
  registers_needed: Size = 0,
  latest_arrival: Step = 0,
}

// Also returns the shapes of the story's literals.
pub fn lower(story: Story) -> (Program, Shapes) {
  // The statics are numbered from the end of the registers, so their count has to be guessed. With
  // too few, a register is taken for a static, so it takes a run with plenty to find the real need.
  var lowering = lower_with(story, 64)
  if lowering.registers_needed > lowering.program.register_count {
    lowering = lower_with(story, lower_with(story, 1 << 31).registers_needed)
  }

  (take lowering.program, take lowering.shapes)
}

fn lower_with(story: Story, register_count: Size) -> Lowering {
  program = Program {
    register_count,
    global_count: story.global_count,
    text_count: story.texts.size,
  }

  var lowering = Lowering {
    story,
    program,
    shapes: Shapes.new(story.field_names.size, has_births: story.needs_births()),
    is_changed: changed_globals(story),
  }

  (functions, setup) = (Set.of(story.functions), Set.of(story.setup))
  for entry, routine in story.routines {
    lowering.program.entries[entry] = lowering.here()
    lowering.stack = List.filled_by(routine.parameter_count, position => u32(position))
    lowering.is_in_function = functions.has(entry)

    // Setup only runs once.
    lowering.inlining_budget = if setup.has(entry) { 0 } else { budget_for(routine.end - entry) }
    lowering.routine(entry, survey(story, entry, 0))
  }

  lowering.program.functions = story.functions.map(entry => lowering.program.entries[entry])
  for index, hook in story.hooks {
    lowering.program.hooks[index] = hook.map(entry => lowering.program.entries[entry])
  }

  lowering
}

fn changed_globals(story: Story) -> List<Bool> {
  var writes = List.filled(story.global_count, 0)
  for thing in story.things { writes[thing.global] += 1 }
  for op in story.code {
    if op is :set_global(number) { writes[number] += 1 }
  }

  writes.map(count => count > 1)
}

fn survey(story: Story, entry: Place, base: Size) -> Frame {
  var frame = Frame { end: story.routines[entry].end, base }
  for place in entry..frame.end {
    if story.code[place] is :set_local(slot) and base + slot < first_always_used {
      _ = frame.assigned.add(base + slot)
    }

    target = branch_at(story, place)?.target else story.code[place].target() else continue
    _ = frame.targets.add(target)
    if target <= place { frame.loops[target] = 0 }
  }

  frame
}

fn Lowering.routine(edit self, entry: Place, take frame: Frame) {
  (@frame, @next, @is_reachable) = (frame, entry, true)
  while @next < @frame.end {
    if @frame.targets.has(@next) { @arrive() }
    place = @next
    @next += 1
    if @is_reachable {
      @context = Context {
        line: @story.lines[place],
        live_registers: @stack.size,
        unused: @unused_homes(),
      }

      @lower(@story.code[place])
    }

    // A loop's variable is written before it's on the stack.
    @registers_needed = max(@registers_needed, @stack.size + 1)
  }
}

fn Lowering.lower(edit self, op: Op) {
  match op {
    :push(value) => @push(@constant(value))
    :push_text(id) => @push(@program.text_cell(id))
    :global(number) => @push(@program.global_cell(number))
    :local(slot) => @push(@stack[@frame.base + slot])
    :drop(count) => @stack.truncate(@stack.size - count)
    :duplicate(count) => for cell in copy @stack.last_items(count) { @push(cell) }
    :set_local(slot) => {
      (value, position) = (@pop(), @frame.base + slot)
      @claim_home(position)
      if value != u32(position) { @emit(:move(u32(position), value)) }
    }
    :set_global(number) => {
      value = @pop()
      @stop_reading(@program.global_cell(number))
      @emit(:set_global(@program.global_cell(number), value))
    }
    :new_list(count) => @begin_literal(count, true)
    :new_thing(count) => @begin_literal(count, false)
    :add_item => @add_to_literal(none)
    :add_field(field) => @add_to_literal(field)
    :set_field(field) => {
      (value, thing) = (@pop(), @pop())
      @emit(:set_field(thing, u32(field), value))
    }
    :field(field) => {
      thing = @pop()
      branch = @take_branch() else return @emit(:field(@result(), thing, u32(field)))
      @branch(
        branch.target,
        if branch.when {
          :jump_if_field(thing, u32(field), 0)
        } else {
          :jump_unless_field(thing, u32(field), 0)
        },
      )
    }
    :indexed => {
      (position, owner) = (@pop(), @pop())
      @emit(:item(@result(), owner, position))
    }
    :set_indexed => {
      (value, position, owner) = (@pop(), @pop(), @pop())
      @emit(:set_item(owner, position, value))
    }
    :apply(operator) => @apply(operator)
    :invert => {
      value = @pop()
      branch = @take_branch() else return @emit(:invert(@result(), value))
      @branch_on(value, not branch.when, branch.target)
    }
    :join(count) => @join(count)
    :say => @emit(:say(@take_operands(1), 1))
    :call_builtin(builtin) => @call_builtin(builtin)
    :call(function, count) => @call(function, count)
    :jump(target) => @jump(target)
    :jump_unless(_) | :and_jump(_) | :or_jump(_) =>
      @follow(branch_at(@story, @next - 1) else panic("these are branches"))
    :next_number(exit) | :next_item(exit) => {
      @emit(@loop_step(op, @here() + 2))
      @jump(exit)
      @is_reachable = true
      @stack.push(u32(@stack.size))
    }
    :leave => @leave()
    :pass => @finish(:pass)
    :quit => @finish(:quit)
  }
}

fn Lowering.apply(edit self, operator: Operator) {
  (right, left) = (@pop(), @pop())
  if operator is not :add | :subtract | :multiply | :divide | :remainder
      and @take_branch() is some(branch) {
    return @branch(branch.target, comparison(operator, left, right, branch.when))
  }

  to = @result()
  @emit(match operator {
    :add => :add(to, left, right)
    :subtract => :subtract(to, left, right)
    :multiply => :multiply(to, left, right)
    else => :apply(to, left, right, operator)
  })
}

fn Lowering.call_builtin(edit self, builtin: Builtin) {
  last = @pop()
  first = if builtin.parameter_count == 2 { @pop() } else { last }
  match builtin {
    :size => @size_of(first)
    :random => @emit(:random(@result(), first))
    :push => {
      @emit(:push(first, last))
      @push(@constant(nothing))
    }
    else => @emit(:builtin(@result(), first, last, builtin))
  }
}

// Choosing an item at random takes three ops. They can be one if a mistake in any would be reported
// on the same line.
fn Lowering.size_of(edit self, cell: Cell) {
  if not @take_on_line(:call_builtin(:random)) { return @emit(:size(@result(), cell)) }
  if @stack.last() != cell or not @take_on_line(:indexed) {
    return @emit(:random_position(@result(), cell))
  }

  @pop()
  @emit(:random_item(@result(), cell))
}

// A text that's only said is never made.
fn Lowering.join(edit self, count: Size) {
  parts = @stack.split_off(@stack.size - count).filter(cell => not @is_empty_text(cell))
  @stack.extend(parts)
  first = @take_operands(parts.size)
  if @peek() == Op.say {
    @next += 1
    @emit(:say(first, u32(parts.size)))
    return
  }

  var holes = parts.filter(cell => cell < @program.text_cell(0))
  if holes.size > max_holes { return @emit(:join(@result(), first, u32(parts.size))) }
  holes.grow_to(max_holes, @constant(nothing))
  @program.operands.append(holes)
  @emit(:fill_holes(@result(), first, u32(parts.size)))
}

fn Lowering.is_empty_text(self, cell: Cell) -> Bool {
  @story.texts.get(Int(cell) - @program.text_cell(0)) is some(text) and text.is_empty()
}

fn Lowering.begin_literal(edit self, count: Size, is_list: Bool) {
  if count == 0 { return @make_literal(Literal { count }, is_list) }
  is_made_first = count > max_short_literal and (is_list or not @shapes.has_births)
  @literals.push(Literal { count, is_made_first })
  if not is_made_first { return }
  @emit(if is_list { :new_list(@result(), u32(count)) } else { :new_thing(@result(), u32(count)) })
}

// A list's item has no field. A declared thing isn't among the literals, as it already exists.
fn Lowering.add_to_literal(edit self, field: Field?) {
  var literal = @literals.pop() else Literal { count: 1, is_made_first: true }
  literal.done += 1
  if literal.is_made_first {
    value = @pop()
    @emit(
      if field is some(name) { :set_field(@top(), u32(name), value) } else { :push(@top(), value) }
    )
  } else {
    if field is some(name) { literal.fields.push(name) }
    if literal.done == literal.count { return @make_literal(literal, field is none) }
  }

  if literal.done < literal.count { @literals.push(literal) }
}

fn Lowering.make_literal(edit self, literal: Literal, is_list: Bool) {
  first = @take_operands(literal.count)
  if is_list { return @emit(:list_of(@result(), first, u8(literal.count))) }
  for field in literal.fields { @program.operands.push(u32(field)) }
  shape = @shapes.with_fields(literal.fields) else shapeless
  @emit(:thing_of(@result(), first, u32(literal.count), u32(shape)))
}

fn Lowering.here(self) -> Step { u32(@program.code.size) }

fn Lowering.emit(edit self, instruction: Instruction) {
  @program.code.push(instruction)
  @program.contexts.push(@context)
}

fn Lowering.finish(edit self, instruction: Instruction) {
  @emit(instruction)
  @is_reachable = false
}

fn Lowering.constant(edit self, value: Value) -> Cell {
  if @constant_cells.get(value.word) is some(cell) { return cell }
  cell = @program.constant_cell(@program.constants.size)
  @program.constants.push(value)
  @constant_cells[value.word] = cell
  cell
}

// Pushes the value that's in this cell.
fn Lowering.push(edit self, cell: Cell) {
  @stack.push(cell)
  if @stack.size > first_always_used { @go_home(@stack.size - 1) }
}

fn Lowering.top(self) -> Cell { @stack[@stack.size - 1] }

fn Lowering.pop(edit self) -> ignorable Cell { @stack.pop() else panic("each pop has its push") }

fn Lowering.take_operands(edit self, count: Size) -> u32 {
  first = @program.operands.size
  @program.operands.append(@stack.split_off(@stack.size - count))
  u32(first)
}

// Returns the next op, unless a jump leads there too.
fn Lowering.peek(self) -> Op? {
  if @frame.targets.has(@next) { none } else { @story.code[@next] }
}

fn Lowering.take_on_line(edit self, op: Op) -> Bool {
  is_next = @peek() == op and @story.lines[@next] == @context.line
  if is_next { @next += 1 }
  is_next
}

// Pushes the result of the instruction that's about to be emitted, and returns its register. If
// the next op would only move it to a local or return it, it goes straight there.
fn Lowering.result(edit self) -> Cell {
  var register = @stack.size
  if @peek() is some(:set_local(slot)) {
    register = @frame.base + slot
    @claim_home(register)
  } else if @peek() == Op.leave {
    register = @frame.base
  }

  @stack.push(u32(register))
  u32(register)
}

// Only this many values, from the bottom of the stack, can be away from home.
fn Lowering.tracked_count(self) -> Size { min(@stack.size, first_always_used) }

fn Lowering.is_home(self, position: Size) -> Bool { Int(@stack[position]) == position }

fn Lowering.go_home(edit self, position: Size) {
  if @is_home(position) { return }
  @emit(:move(u32(position), @stack[position]))
  @stack[position] = u32(position)
  if position < first_always_used { @context.unused &= ~(u64(1) << position) }
}

// A home that's left unused still holds an earlier value, which a collection mustn't keep alive.
fn Lowering.unused_homes(self) -> u64 {
  var bits: u64 = 0
  for position in 0..@tracked_count() {
    if not @is_home(position) { bits |= u64(1) << position }
  }

  bits
}

fn Lowering.all_go_home(edit self) {
  for position in 0..@tracked_count() { @go_home(position) }
}

// The cell is about to change, so no value can be left there to be read later.
fn Lowering.stop_reading(edit self, cell: Cell) {
  for position in 0..@tracked_count() {
    if @stack[position] == cell { @go_home(position) }
  }
}

// The local is about to be given a new value.
fn Lowering.claim_home(edit self, position: Size) {
  @stop_reading(u32(position))
  @stack[position] = u32(position)
}
