// Lowers calls, and puts a small function's code in their place.
part of lowering

const max_inlined_size = 150  // in ops
const max_inlined_depth = 8

// The number of ops that may be inlined in a routine of this size. So the whole program stays in
// proportion to its source.
fn budget_for(size: Size) -> Size { 100 + 8 * size }

fn Lowering.call(edit self, function: Size, argument_count: Size) {
  entry = @story.functions[function]
  size = @story.routines[entry].end - entry
  levels = u8(@inlined.size + 1)
  base = @stack.size - argument_count
  if size > min(max_inlined_size, @inlining_budget)
      or levels > max_inlined_depth
      or @inlined.has(function) {
    @all_go_home()
    @stack.truncate(base)
    @emit(:call(u32(base), u32(function), u32(argument_count), levels))
    return @stack.push(u32(base))
  }

  // Only a function can be running deep enough to reach the limit.
  if @is_in_function { @emit(:check_depth(levels)) }
  @inlining_budget -= size
  @inlined.push(function)
  @inline_function(entry, base)
  @inlined.pop()
}

fn Lowering.inline_function(edit self, entry: Place, base: Size) {
  var frame = survey(@story, entry, base)
  frame.is_result_used = @peek() is not some(:drop(_))
  frame.assigned.add_all(@frame.assigned.filter(position => position < base))
  (caller, next) = (replace(edit @frame, Frame { end: 0 }), @next)
  @routine(entry, frame)
  @arrive()

  // If the function never returns, what follows is still lowered, to keep track of the stack.
  if not @is_reachable {
    @stack.truncate(base)
    @stack.push(u32(base))
  }

  (@frame, @next, @is_reachable) = (caller, next, true)
}

fn Lowering.leave(edit self) {
  if @inlined.is_empty() { return @finish(:leave(@top())) }
  (answer, home) = (@top(), u32(@frame.base))
  if answer != home and @frame.is_result_used { @emit(:move(home, answer)) }
  @stack.truncate(@frame.base)
  @stack.push(home)
  @branch(@frame.end, :jump(0))
  @is_reachable = false
}
