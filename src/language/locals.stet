// The local variables that are in scope. A local's slot is its position on the stack.

pub type Locals { pub readonly names: List<Text> = [], slots: Map<Text, Size> = Map() }

pub fn Locals.new() -> Locals { Locals {} }

pub fn Locals.count(self) -> Size { @names.size }

pub fn Locals.find(self, name: Str) -> Size? { @slots.get(name) }

// Only the empty name, which can't be looked up, may be added while it's in scope.
pub fn Locals.add(edit self, name: Str) {
  @slots[name] = @names.size
  @names.push(name)
}

pub fn Locals.truncate(edit self, count: Size) {
  for name in @names.split_off(count) { _ = @slots.swap_remove(name) }
}
