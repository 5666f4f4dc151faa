part of compiler

// A loop that's being compiled.
data Loop {
  again: Place,             // where `continue` goes
  local_count: Size,        // the locals that outlast each pass
  exits: List<Place> = [],  // the jumps that have to land after it
}

fn Compiler.block(edit self) {
  max_depth 200

  outer_count = @locals.count()
  @input.skip("\{")
  while not @input.eat("}") { @statement() }
  @end_scope(outer_count)
}

// A local variable lives on the stack, from its `var` to the end of its block.
fn Compiler.add_local(edit self, name: Str) {
  if @locals.find(name) is not none { fail @input.mistake("`{name}` is declared twice") }
  @locals.add(name)
}

fn Compiler.drop_locals_above(edit self, count: Size) {
  if @locals.count() > count { @emit(:drop(@locals.count() - count)) }
}

fn Compiler.end_scope(edit self, outer_count: Size) {
  @drop_locals_above(outer_count)
  @locals.truncate(outer_count)
}

fn Compiler.statement(edit self) {
  if @input.eat("say") {
    @expression()
    @emit(:say)
  } else if @input.eat("var") {
    name = @input.name()
    @input.skip("=")
    @expression()
    @add_local(name)
  } else if @input.eat("if") {
    @if_statement()
  } else if @input.eat("while") {
    again = @here()
    @expression()
    @loop_body(again, @emit(:jump_unless(0)), @locals.count())
  } else if @input.eat("for") {
    @for_statement()
  } else if @input.eat("break") {
    @leave_pass()
    jump = @emit(:jump(0))
    @loops[@loops.size - 1].exits.push(jump)
  } else if @input.eat("continue") {
    @leave_pass()
    @emit(:jump(@loops[@loops.size - 1].again))
  } else if @input.eat("return") {
    if @input.peek().starts_line or @input.sees("}") { return @return_nothing() }
    @expression()
    @emit(:leave)
  } else if @input.eat("pass") {
    if not @can_pass { fail @input.mistake("only a command's handler can `pass`") }
    @emit(:pass)
  } else if @input.eat("quit") {
    @emit(:quit)
  } else if @input.sees_name() {
    @call_or_assignment()
  } else {
    fail @input.expected("a statement")
  }
}

fn Compiler.if_statement(edit self) {
  var exits = List<Place>()
  loop {
    @expression()
    skip = @emit(:jump_unless(0))
    @block()
    has_else = @input.eat("else")
    if has_else { exits.push(@emit(:jump(0))) }
    @land(skip)
    if not has_else { break }
    if not @input.eat("if") {
      @block()
      break
    }
  }

  for exit in exits { @land(exit) }
}

// The loop keeps its progress in two locals that have no names.
fn Compiler.for_statement(edit self) {
  outer_count = @locals.count()
  name = @input.name()
  @input.skip("in")
  @expression()
  is_counting = @input.eat("to")
  if is_counting { @expression() } else { @emit(:push(Value.of_number(0))) }
  step = @emit(if is_counting { :next_number(0) } else { :next_item(0) })
  for _ in 0..2 { @locals.add("") }
  @add_local(name)
  @loop_body(step, step, outer_count + 2)
  @end_scope(outer_count)
}

fn Compiler.loop_body(edit self, again: Place, exit: Place, local_count: Size) {
  @loops.push(Loop { again, local_count, exits: [exit] })
  @block()
  @end_scope(local_count)
  @emit(:jump(again))
  for jump in @loops.remove(@loops.size - 1).exits { @land(jump) }
}

fn Compiler.leave_pass(edit self) {
  count = @loops.last()?.local_count else fail @input.mistake("this isn't inside a loop")
  @drop_locals_above(count)
}

// The target is compiled as a value, and then its last instruction is turned from a read to a
// write.
fn Compiler.call_or_assignment(edit self) {
  @operand()
  fetch = @take_back()

  // `kept` counts the values that say where to write, which a `+=` needs twice.
  (store, kept) = match fetch {
    :local(slot) => (Op.set_local(slot), 0)
    :global(number) => (Op.set_global(number), 0)
    :field(name) => (Op.set_field(name), 1)
    :indexed => (Op.set_indexed, 2)
    :call(_, _) | :call_builtin(_) => {
      @emit(fetch)
      @emit(:drop(1))
      return
    }
    else => panic("what starts with a name ends with a read or a call")
  }

  operator = @eat_assignment()
  if operator is not none {
    if kept > 0 { @emit(:duplicate(kept)) }
    @emit(fetch)
  }

  @expression()
  if operator is some(change) { @emit(:apply(change)) }
  @emit(store)
}

// Returns the operator of a `+=` or a `-=`, or none for a plain `=`.
fn Compiler.eat_assignment(edit self) -> Operator? {
  if @input.eat("+=") { return :add }
  if @input.eat("-=") { return :subtract }
  @input.skip("=")
  none
}
