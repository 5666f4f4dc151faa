// Runs a story's code. The machine's stack is the heap's list of roots, so whatever the story is
// working on survives a collection.
part access, builtins

import random
import unicode
import /src/heap/heap { Heap, Settings }
import /src/heap/value { Value, nothing, parse_number }
import /src/language/lexer { Mistake }
import /src/language/story { Builtin, Hook, Place, Story, TextId }
import /src/objects/buffer { Buffer }
import /src/objects/lists
import /src/objects/shapes { Field, Shapes }
import /src/objects/texts
import /src/objects/things
import ./operators { Fault, fault, need, need_number, show, show_items, sort_of }

// The story's texts and globals are in two objects at the bottom of the stack, and aren't roots of
// their own. So a minor collection only visits those that have changed, however many there are.
const texts_root = 0
const globals_root = 1

// Beyond this, a story is taken to be recursing forever.
const max_call_depth = 100_000

// The story has ended the game.
pub data Quit {}

// What to go back to when a call returns.
data Caller { next: Place, base: Size }

pub type Machine {
  pub readonly story: Story,
  pub heap: Heap,
  pub readonly shapes: Shapes,
  pub output: Buffer,  // what the story has said, as UTF-8
  dice: random.Rng,
  callers: List<Caller>,
  scratch: Buffer,
}

pub fn Machine.new(take story: Story, settings: Settings, seed: Int) -> Machine {
  var heap = Heap.new(settings)
  heap.push(heap.allocate(:slots, story.texts.size))
  heap.push(heap.allocate(:slots, story.global_count))
  for id, text in story.texts {
    value = texts.create(edit heap, text)
    heap.set(heap.roots[texts_root], id, value)
  }

  shapes = Shapes.new(story.field_names.size)
  for declared in story.things {
    thing = things.create(edit heap, shapes, declared.field_count)
    heap.set(heap.roots[globals_root], declared.global, thing)
  }

  Machine {
    story,
    heap,
    shapes,
    output: Buffer.new(),
    dice: random.new(seed),
    callers: [],
    scratch: Buffer.new(),
  }
}

pub fn Machine.text(self, id: TextId) -> Value { @heap.get(@heap.roots[texts_root], id) }

// Gives the globals their first values, and runs `on start`.
pub fn Machine.start(edit self) {
  for entry in copy @story.setup { _ = @run(entry) }
  _ = @run_hook(:start)
}

// Returns none if the story has no such hook.
pub fn Machine.run_hook(edit self, hook: Hook) -> Value? { @run(try @story.hooks[Int(hook)]) }

// Returns a list that the story can't change while its items are being tried.
pub fn Machine.things_in_reach(edit self) -> Value {
  entry = @story.hooks[Int(Hook.reach)] else return lists.create(edit @heap, 0)
  reach = @run(entry) else panic("a hook can't pass")
  if reach.kind() != :list or lists.items(@heap, reach).any(item => item.kind() != :thing) {
    fail Mistake { line: @story.lines[entry], message: "`on reach` has to return a list of things" }
  }

  @heap.push(reach)
  empty = lists.create(edit @heap, 0)
  moved = @heap.pop()
  lists.concatenate(edit @heap, moved, empty)
}

// Forgets the calls that a mistake cut short.
pub fn Machine.unwind(edit self) {
  @heap.keep_roots(globals_root + 1)
  @callers.clear()
}

// Runs the code at `entry`, whose arguments are on top of the stack. Returns none if it passes.
pub fn Machine.run(edit self, entry: Place, argument_count: Size = 0) -> Value? {
  var next = entry
  var base = @heap.roots.size - argument_count  // where the running call's locals start
  {
    loop {
      op = @story.code[next]
      next += 1
      match op {
        :push(value) => @heap.push(value)
        :push_text(id) => @heap.push(@text(id))
        :drop(count) => @drop(count)
        :duplicate(count) => for _ in 0..count { @heap.push(@heap.roots[@heap.roots.size - count]) }
        :local(slot) => @heap.push(@heap.roots[base + slot])
        :set_local(slot) => {
          value = @heap.pop()
          @heap.set_root(base + slot, value)
        }
        :global(number) => @heap.push(@heap.get(@heap.roots[globals_root], number))
        :set_global(number) => {
          value = @heap.pop()
          @heap.set(@heap.roots[globals_root], number, value)
        }
        :new_list(capacity) => @heap.push(lists.create(edit @heap, capacity))
        :add_item => {
          item = @heap.pop()
          lists.append(edit @heap, @heap.top(), item)
        }
        :new_thing(capacity) => @heap.push(things.create(edit @heap, @shapes, capacity))
        :add_field(name) => {
          value = @heap.pop()
          things.set(
            edit @heap,
            edit @shapes,
            @need_thing(@heap.top(), name),
            Value.of_number(name),
            value,
          )
        }
        :field(name) => {
          thing = @heap.pop()
          @heap.push(things.get(@heap, @shapes, @need_thing(thing, name), Value.of_number(name)))
        }
        :set_field(name) => {
          (value, thing) = (@heap.pop(), @heap.pop())
          things.set(
            edit @heap,
            edit @shapes,
            @need_thing(thing, name),
            Value.of_number(name),
            value,
          )
        }
        :indexed => {
          (position, owner) = (@heap.pop(), @heap.pop())
          @heap.push(@get_indexed(owner, position))
        }
        :set_indexed => {
          (value, position, owner) = (@heap.pop(), @heap.pop(), @heap.pop())
          @set_indexed(owner, position, value)
        }
        :apply(operator) => {
          right = @heap.pop()
          left = @heap.pop()
          @heap.push(operators.apply(edit @heap, operator, left, right))
        }
        :invert => @heap.push(Value.of_truth(not @heap.pop().holds()))
        :join(count) => {
          @scratch.clear()
          for value in @heap.roots.last_items(count) { show(@heap, @shapes, value, edit @scratch) }
          @drop(count)
          @heap.push(texts.of_buffer(edit @heap, @scratch))
        }
        :say => {
          said = @heap.pop()
          show(@heap, @shapes, said, edit @output)
          @output.add_byte('\n')
        }
        :jump(to) => next = to
        :jump_unless(to) => if not @heap.pop().holds() { next = to }
        :and_jump(to) => if @heap.top().holds() { @heap.pop() } else { next = to }
        :or_jump(to) => if @heap.top().holds() { next = to } else { @heap.pop() }
        :next_number(exit) => if not @push_next_number() { next = exit }
        :next_item(exit) => if not @push_next_item() { next = exit }
        :call(function, count) => {
          if @callers.size == max_call_depth { fail fault("calls are nested too deeply") }
          @callers.push(Caller { next, base })
          next = @story.functions[function]
          base = @heap.roots.size - count
        }
        :call_builtin(builtin) => @call_builtin(builtin)
        :leave => {
          answer = @heap.pop()
          @heap.keep_roots(base)
          caller = @callers.pop() else return answer
          (next, base) = (caller.next, caller.base)
          @heap.push(answer)
        }
        :pass => {
          @heap.keep_roots(base)
          return none
        }
        :quit => fail Quit {}
      }
    }
  } catch Fault(e) {
    fail Mistake { line: @story.lines[next - 1], message: e.message }
  }
}

fn Machine.drop(edit self, count: Size) { @heap.keep_roots(@heap.roots.size - count) }

// The stack ends with the loop's next number and its last. After the last they're replaced by an
// empty range, since there may be no larger number.
fn Machine.push_next_number(edit self) -> Bool {
  at = @heap.roots.size - 2
  number = need_number(@heap.roots[at], "`for`")
  last = need_number(@heap.roots[at + 1], "`for`")
  if number > last { return false }
  if number == last {
    @heap.set_root(at, Value.of_number(1))
    @heap.set_root(at + 1, Value.of_number(0))
  } else {
    @heap.set_root(at, Value.of_number(number + 1))
  }

  @heap.push(Value.of_number(number))
  true
}
