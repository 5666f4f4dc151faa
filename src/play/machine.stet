// Runs a story's code. The machine's stack is the heap's list of roots, so whatever the story is
// working on survives a collection.
import /src/heap/heap { Heap, Settings }
import /src/heap/value { Value }
import /src/language/lexer { Mistake }
import /src/language/story { Place, Story, TextId }
import /src/objects/texts
import ./operators { show }

// The story's texts are in one object at the bottom of the stack, and aren't roots of their own. So
// a minor collection doesn't visit them, however many there are.
const texts_root = 0

pub type Machine {
  pub readonly story: Story,
  pub heap: Heap,
  pub output: List<u8>,  // what the story has said, as UTF-8
  scratch: List<u8>,
}

pub fn Machine.new(take story: Story, settings: Settings) -> Machine {
  var heap = Heap.new(settings)
  heap.push(heap.allocate(:slots, story.texts.size))
  for id, text in story.texts {
    value = texts.create(edit heap, text)
    heap.set(heap.roots[texts_root], id, value)
  }

  Machine { story, heap, output: [], scratch: [] }
}

pub fn Machine.text(self, id: TextId) -> Value { @heap.get(@heap.roots[texts_root], id) }

// Runs the code at `entry` until it returns.
pub fn Machine.run(edit self, entry: Place) -> Value {
  var next = entry
  {
    loop {
      op = @story.code[next]
      next += 1
      match op {
        :push(value) => @heap.push(value)
        :push_text(id) => @heap.push(@text(id))
        :apply(operator) => {
          right = @heap.pop()
          left = @heap.pop()
          @heap.push(operators.apply(edit @heap, operator, left, right))
        }
        :invert => @heap.push(Value.of_truth(not @heap.pop().holds()))
        :join(count) => {
          @scratch.clear()
          for value in @heap.roots.last_items(count) { show(@heap, value, edit @scratch) }
          @drop(count)
          @heap.push(texts.create(edit @heap, @scratch))
        }
        :say => {
          said = @heap.pop()
          show(@heap, said, edit @output)
          @output.push('\n')
        }
        :and_jump(to) => if @heap.top().holds() { @heap.pop() } else { next = to }
        :or_jump(to) => if @heap.top().holds() { next = to } else { @heap.pop() }
        :leave => return @heap.pop()
      }
    }
  } catch fault {
    fail Mistake { line: @story.lines[next - 1], message: fault.message }
  }
}

fn Machine.drop(edit self, count: Size) { @heap.roots.truncate(@heap.roots.size - count) }
