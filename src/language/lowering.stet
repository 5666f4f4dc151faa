// Turns a story's stack code into a Program.
//
// Each position on the stack has the register of the same number as its home. But a value that's
// only read from another cell isn't moved there unless it has to be: the stack just remembers that
// cell, and the instruction that uses the value names it.
import /src/heap/value { Value, nothing }
import ./program { Cell, Context, Instruction, Program, Step }
import ./story { Builtin, Op, Operator, Place, Story }

// A place that's jumped to from above.
data Label {
  stack: List<Cell>,  // as it is on arrival
  jumps: List<Size> = [],
}

// A routine that's being lowered.
data Frame {
  end: Place,
  assigned: Set<Size> = Set(),      // the locals that change
  targets: Set<Place> = Set(),      // where jumps go
  loops: Map<Place, Step> = Map(),  // where jumps back go, and what has become of those places
  labels: Map<Place, Label> = Map(),
}

type Lowering {
  story: read Story,
  program: Program,
  is_changed: List<Bool>,  // for each global, whether anything but its declaration sets it
  constant_cells: Map<Int, Cell> = Map(),
  stack: List<Cell> = [],  // where each value can be read
  frame: Frame = Frame { end: 0 },
  next: Place = 0,
  is_reachable: Bool = true,
  context: Context = Context { line: 0, live_registers: 0 },
  registers_needed: Size = 0,
}

pub fn lower(story: Story) -> Program {
  // The statics are numbered from the end of the registers, so their count has to be guessed.
  (program, needed) = lower_with(story, 64)
  if needed <= program.register_count { program } else { lower_with(story, needed).0 }
}

fn lower_with(story: Story, register_count: Size) -> (Program, Size) {
  program = Program {
    register_count,
    global_count: story.global_count,
    text_count: story.texts.size,
  }

  var lowering = Lowering { story, program, is_changed: changed_globals(story) }
  for entry, routine in story.routines {
    lowering.program.entries[entry] = lowering.here()
    lowering.stack = List.filled_by(routine.parameter_count, position => u32(position))
    lowering.routine(entry)
  }

  lowering.program.functions = story.functions.map(entry => lowering.program.entries[entry])
  for index, hook in story.hooks {
    lowering.program.hooks[index] = hook.map(entry => lowering.program.entries[entry])
  }

  (take lowering.program, lowering.registers_needed)
}

fn changed_globals(story: Story) -> List<Bool> {
  var writes = List.filled(story.global_count, 0)
  for thing in story.things { writes[thing.global] += 1 }
  for op in story.code {
    if op is :set_global(number) { writes[number] += 1 }
  }

  writes.map(count => count > 1)
}

fn survey(story: Story, entry: Place) -> Frame {
  var frame = Frame { end: story.routines[entry].end }
  for place in entry..frame.end {
    if story.code[place] is :set_local(slot) { _ = frame.assigned.add(slot) }
    target = story.code[place].target() else continue
    _ = frame.targets.add(target)
    if target <= place { frame.loops[target] = 0 }
  }

  frame
}

fn Lowering.routine(edit self, entry: Place) {
  (@frame, @next, @is_reachable) = (survey(@story, entry), entry, true)
  while @next < @frame.end {
    if @frame.targets.has(@next) { @arrive() }
    op = @story.code[@next]
    @context = Context { line: @story.lines[@next], live_registers: @stack.size }
    @next += 1
    if @is_reachable { @lower(op) }

    // A loop's variable is written before it's on the stack.
    @registers_needed = max(@registers_needed, @stack.size + 1)
  }
}

fn Lowering.lower(edit self, op: Op) {
  match op {
    :push(value) => @stack.push(@constant(value))
    :push_text(id) => @stack.push(@program.text_cell(id))
    :global(number) => @stack.push(@program.global_cell(number))
    :local(slot) => @stack.push(@stack[slot])
    :drop(count) => @stack.truncate(@stack.size - count)
    :duplicate(count) => @stack.append(copy @stack.last_items(count))
    :set_local(slot) => {
      value = @pop()
      @claim_home(slot)
      if value != u32(slot) { @emit(:move(u32(slot), value)) }
    }
    :set_global(number) => {
      value = @pop()
      @stop_reading(@program.global_cell(number))
      @emit(:set_global(@program.global_cell(number), value))
    }
    :new_list(capacity) => @emit(:new_list(@result(), u32(capacity)))
    :new_thing(capacity) => @emit(:new_thing(@result(), u32(capacity)))
    :add_item => {
      item = @pop()
      @emit(:push(@top(), item))
    }
    :add_field(field) | :set_field(field) => {
      value = @pop()
      @emit(:set_field(@top(), u32(field), value))
      if op is :set_field(_) { @pop() }
    }
    :field(field) => {
      thing = @pop()
      @emit(:field(@result(), thing, u32(field)))
    }
    :indexed => {
      (position, owner) = (@pop(), @pop())
      @emit(:item(@result(), owner, position))
    }
    :set_indexed => {
      (value, position, owner) = (@pop(), @pop(), @pop())
      @emit(:set_item(owner, position, value))
    }
    :apply(operator) => @apply(operator)
    :invert => {
      value = @pop()
      @emit(:invert(@result(), value))
    }
    :join(count) => {
      first = @take_operands(count)
      @emit(:join(@result(), first, u32(count)))
    }
    :say => @emit(:say(@take_operands(1), 1))
    :call_builtin(builtin) => @call_builtin(builtin)
    :call(function, count) => @call(function, count)
    :jump(target) => @jump(target)
    :jump_unless(target) => {
      condition = @pop()
      @branch(target, :jump_unless(condition, 0))
    }
    :and_jump(target) | :or_jump(target) => {
      @go_home(@stack.size - 1)
      @branch(
        target,
        if op is :and_jump(_) { :jump_unless(@top(), 0) } else { :jump_if(@top(), 0) },
      )
      @pop()
    }
    :next_number(exit) | :next_item(exit) => {
      @emit(@loop_step(op, @here() + 2))
      @jump(exit)
      @is_reachable = true
      @stack.push(u32(@stack.size))
    }
    :leave => @finish(:leave(@top()))
    :pass => @finish(:pass)
    :quit => @finish(:quit)
  }
}

fn Lowering.apply(edit self, operator: Operator) {
  (right, left) = (@pop(), @pop())
  to = @result()
  @emit(match operator {
    :add => :add(to, left, right)
    :subtract => :subtract(to, left, right)
    :multiply => :multiply(to, left, right)
    else => :apply(to, left, right, operator)
  })
}

fn Lowering.call_builtin(edit self, builtin: Builtin) {
  last = @pop()
  first = if builtin.parameter_count == 2 { @pop() } else { last }
  match builtin {
    :size => @emit(:size(@result(), first))
    :random => @emit(:random(@result(), first))
    :push => {
      @emit(:push(first, last))
      @stack.push(@constant(nothing))
    }
    else => @emit(:builtin(@result(), first, last, builtin))
  }
}

fn Lowering.call(edit self, function: Size, argument_count: Size) {
  @all_go_home()
  @stack.truncate(@stack.size - argument_count)
  to = u32(@stack.size)
  @emit(:call(to, u32(function), u32(argument_count)))
  @stack.push(to)
}

fn Lowering.here(self) -> Step { u32(@program.code.size) }

fn Lowering.emit(edit self, instruction: Instruction) {
  @program.code.push(instruction)
  @program.contexts.push(@context)
}

fn Lowering.finish(edit self, instruction: Instruction) {
  @emit(instruction)
  @is_reachable = false
}

fn Lowering.constant(edit self, value: Value) -> Cell {
  if @constant_cells.get(value.word) is some(cell) { return cell }
  cell = @program.constant_cell(@program.constants.size)
  @program.constants.push(value)
  @constant_cells[value.word] = cell
  cell
}

fn Lowering.top(self) -> Cell { @stack[@stack.size - 1] }

fn Lowering.pop(edit self) -> ignorable Cell { @stack.pop() else panic("each pop has its push") }

fn Lowering.take_operands(edit self, count: Size) -> u32 {
  first = @program.operands.size
  @program.operands.append(@stack.split_off(@stack.size - count))
  u32(first)
}

// Returns the next op, unless a jump leads there too.
fn Lowering.peek(self) -> Op? {
  if @frame.targets.has(@next) { none } else { @story.code[@next] }
}

// Pushes the result of the instruction that's about to be emitted, and returns its register. If
// the next op would only move it to a local, it goes straight there.
fn Lowering.result(edit self) -> Cell {
  var register = @stack.size
  if @peek() is some(:set_local(slot)) {
    @claim_home(slot)
    register = slot
  }

  @stack.push(u32(register))
  u32(register)
}

fn Lowering.is_home(self, position: Size) -> Bool { Int(@stack[position]) == position }

fn Lowering.go_home(edit self, position: Size) {
  if @is_home(position) { return }
  @emit(:move(u32(position), @stack[position]))
  @stack[position] = u32(position)
}

// A home that's left unused still holds an earlier value. So that this can't keep garbage alive for
// long, everything goes home before a loop or a call.
fn Lowering.all_go_home(edit self) {
  for position in 0..@stack.size { @go_home(position) }
}

// The cell is about to change, so no value can be left there to be read later.
fn Lowering.stop_reading(edit self, cell: Cell) {
  for position in 0..@stack.size {
    if @stack[position] == cell { @go_home(position) }
  }
}

// The local is about to be given a new value.
fn Lowering.claim_home(edit self, position: Size) {
  @stop_reading(u32(position))
  @stack[position] = u32(position)
}

fn Lowering.can_change(self, cell: Cell) -> Bool {
  global = Int(cell) - @program.global_cell(0)
  if global < 0 { @frame.assigned.has(cell) } else { @is_changed.get(global) == true }
}

// Before paths divide or meet, a value can only stay away from home if it's the same on all of
// them.
fn Lowering.settle(edit self) {
  for position in 0..@stack.size {
    if not @is_home(position) and (@can_change(@stack[position]) or @can_change(u32(position))) {
      @go_home(position)
    }
  }
}

// Puts the values where the code at the target expects them. The first jump there decides that.
fn Lowering.prepare_for(edit self, target: Place) {
  @settle()
  if not @frame.labels.has(target) { @frame.labels[target] = Label { stack: @stack } }
  for position in 0..@stack.size {
    if Int(@frame.labels[target].stack[position]) == position { @go_home(position) }
  }
}

// Emits a jump to a later place. Its step is filled in on arrival.
fn Lowering.branch(edit self, target: Place, jump: Instruction) {
  @prepare_for(target)
  @frame.labels[target].jumps.push(@here())
  @emit(jump)
}

fn Lowering.jump(edit self, target: Place) {
  if target >= @next {
    @branch(target, :jump(0))
    @is_reachable = false
    return
  }

  // Everything was at home when the loop began, and still is. A `for` takes its next step here.
  start = @frame.loops[target]
  head = @story.code[target]
  if head is not :next_number(_) | :next_item(_) { return @finish(:jump(start)) }
  @context.line = @story.lines[target]
  @emit(@loop_step(head, start + 2))
  @jump(head.target() else panic("a loop has an exit"))
}

fn Lowering.loop_step(self, head: Op, body: Step) -> Instruction {
  progress = u32(@stack.size - 2)
  if head is :next_number(_) { :next_number(progress, body) } else { :next_item(progress, body) }
}

// Joins the paths that lead to the next op.
fn Lowering.arrive(edit self) {
  if @frame.labels.has(@next) {
    if @is_reachable { @prepare_for(@next) }
    Label { stack, jumps } = @frame.labels.swap_remove(@next) else panic("the label is there")
    for jump in jumps { @program.code[jump] = aimed(@program.code[jump], @here()) }
    (@stack, @is_reachable) = (stack, true)
  }

  if @is_reachable and @frame.loops.has(@next) {
    @all_go_home()
    @frame.loops[@next] = @here()
  }
}

fn aimed(jump: Instruction, step: Step) -> Instruction {
  match jump {
    :jump(_) => :jump(step)
    :jump_if(cell, _) => :jump_if(cell, step)
    :jump_unless(cell, _) => :jump_unless(cell, step)
    else => panic("only a jump can be aimed")
  }
}
