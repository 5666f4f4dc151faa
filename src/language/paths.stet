// Lowers jumps, and joins the paths that they make.
part of lowering

// A place that's jumped to from above.
data Label {
  tracked: List<Cell>,  // that part of the stack, as it is on arrival
  stack_size: Size,
  jumps: List<Size> = [],
}

// A jump that's taken if whether the top value holds is `when`. The value is dropped if it isn't
// taken, and also if it is, unless `keeps_value`.
data Branch { when: Bool, target: Place, keeps_value: Bool }

fn as_branch(op: Op) -> Branch? {
  match op {
    :jump_unless(target) => Branch { when: false, target, keeps_value: false }
    :and_jump(target) => Branch { when: false, target, keeps_value: true }
    :or_jump(target) => Branch { when: true, target, keeps_value: true }
    else => none
  }
}

// If `and` or `or` jumps to another test of its value, the outcome of that is already known. Only a
// few are skipped, so that a long chain isn't followed again from each of its links.
fn branch_at(story: Story, place: Place) -> Branch? {
  var branch = try as_branch(story.code[place])
  for _ in 0..8 {
    if not branch.keeps_value { break }
    second = as_branch(story.code[branch.target]) else break
    branch = if second.when == branch.when {
      second
    } else {
      Branch { when: branch.when, target: branch.target + 1, keeps_value: false }
    }
  }

  branch
}

// If what's being worked out will only be tested, takes that test, so that both can be one
// instruction.
fn Lowering.take_branch(edit self) -> Branch? {
  is_inverted = @peek() == Op.invert
  place = @next + Int(is_inverted)
  branch = try branch_at(@story, place)
  if branch.keeps_value or @frame.targets.has(place) { return none }
  @next = place + 1
  Branch { ..branch, when: branch.when != is_inverted }
}

fn comparison(operator: Operator, a: Cell, b: Cell, when: Bool) -> Instruction {
  if operator is :equal | :not_equal {
    return if when == (operator == :equal) {
      :jump_if_equal(a, b, 0)
    } else {
      :jump_unless_equal(a, b, 0)
    }
  }

  (low, high) = if operator is :greater | :at_most { (b, a) } else { (a, b) }
  if when == (operator is :less | :greater) {
    :jump_if_less(low, high, 0, operator)
  } else {
    :jump_unless_less(low, high, 0, operator)
  }
}

fn Lowering.follow(edit self, branch: Branch) {
  if not branch.keeps_value {
    condition = @pop()
    return @branch_on(condition, branch.when, branch.target)
  }

  condition = @top()
  @go_home(@stack.size - 1)
  @branch_on(condition, branch.when, branch.target)
  @pop()
}

fn Lowering.branch_on(edit self, cell: Cell, when: Bool, target: Place) {
  if cell < @program.text_cell(0) {
    return @branch(target, if when { :jump_if(cell, 0) } else { :jump_unless(cell, 0) })
  }

  // It's a text or a constant, so the outcome is known.
  holds = @program.constants.get(Int(cell) - @program.constant_cell(0))?.holds() else true
  if holds == when { @jump(target) }
}

fn Lowering.can_change(self, cell: Cell) -> Bool {
  global = Int(cell) - @program.global_cell(0)
  if global < 0 { @frame.assigned.has(cell) } else { @is_changed.get(global) == true }
}

// Before paths divide or meet, a value can only stay away from home if it's the same on all of
// them.
fn Lowering.settle(edit self) {
  for position in 0..@tracked_count() {
    if not @is_home(position) and (@can_change(@stack[position]) or @can_change(u32(position))) {
      @go_home(position)
    }
  }
}

// Puts the values where the code at the target expects them. The first jump there decides that.
fn Lowering.prepare_for(edit self, target: Place) {
  @settle()
  if not @frame.labels.has(target) {
    @frame.labels[target] = Label { tracked: @stack[..@tracked_count()], stack_size: @stack.size }
  }

  for position in 0..@tracked_count() {
    if Int(@frame.labels[target].tracked[position]) == position { @go_home(position) }
  }
}

// Emits a jump to a later place. Its step is filled in on arrival.
fn Lowering.branch(edit self, target: Place, jump: Instruction) {
  @prepare_for(target)
  @frame.labels[target].jumps.push(@here())
  @emit(jump)
}

fn Lowering.jump(edit self, target: Place) {
  if target >= @next {
    @branch(target, :jump(0))
    @is_reachable = false
    return
  }

  // Everything was at home when the loop began, and still is. A `for` takes its next step here.
  start = @frame.loops[target]
  head = @story.code[target]
  if head is not :next_number(_) | :next_item(_) { return @finish(:jump(start)) }
  @context.line = @story.lines[target]
  @emit(@loop_step(head, start + 2))
  @jump(head.target() else panic("a loop has an exit"))
}

fn Lowering.loop_step(self, head: Op, body: Step) -> Instruction {
  progress = u32(@stack.size - 2)
  if head is :next_number(_) { :next_number(progress, body) } else { :next_item(progress, body) }
}

// Joins the paths that lead to the next op.
fn Lowering.arrive(edit self) {
  if @frame.labels.has(@next) {
    if @is_reachable { @prepare_for(@next) }
    Label { tracked, stack_size, jumps } =
      @frame.labels.swap_remove(@next) else panic("the label is there")

    // A jump to the very next instruction isn't needed, unless another path has just arrived there.
    if jumps.last() == Int(@here()) - 1
        and @program.code.last() is some(:jump(_))
        and @latest_arrival < @here() {
      @program.code.pop()
      @program.contexts.pop()
    }

    for jump in jumps {
      if jump < @here() { @program.code[jump] = aimed(@program.code[jump], @here()) }
    }

    @stack.truncate(stack_size)
    while @stack.size < stack_size { @stack.push(u32(@stack.size)) }
    @stack[..tracked.size].copy_from(tracked)
    (@is_reachable, @latest_arrival) = (true, @here())
  }

  if @is_reachable and @frame.loops.has(@next) {
    @all_go_home()
    @frame.loops[@next] = @here()
  }
}

fn aimed(jump: Instruction, step: Step) -> Instruction {
  match jump {
    :jump(_) => :jump(step)
    :jump_if(cell, _) => :jump_if(cell, step)
    :jump_unless(cell, _) => :jump_unless(cell, step)
    :jump_if_field(thing, field, _) => :jump_if_field(thing, field, step)
    :jump_unless_field(thing, field, _) => :jump_unless_field(thing, field, step)
    :jump_if_equal(a, b, _) => :jump_if_equal(a, b, step)
    :jump_unless_equal(a, b, _) => :jump_unless_equal(a, b, step)
    :jump_if_less(a, b, _, written) => :jump_if_less(a, b, step, written)
    :jump_unless_less(a, b, _, written) => :jump_unless_less(a, b, step, written)
    else => panic("only a jump can be aimed")
  }
}
