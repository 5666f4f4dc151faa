// `on start`, `on turn`, `on reach`, and the handlers of commands.
part of compiler

fn Compiler.handler(edit self) {
  if @input.peek().kind == :text { return @command_handler() }
  hook = Hook.from_name(@input.peek().text)
    else fail @input.expected("`start`, `turn`, `reach` or a pattern")
  @input.skip(hook.name)
  if @story.hooks[Int(hook)] is not none {
    fail @input.mistake("there's already an `on {hook.name}`")
  }

  entry = @body()
  @story.hooks[Int(hook)] = entry
}

// The first pattern's slots are the handler's parameters. The others may have them in any order.
fn Compiler.command_handler(edit self) {
  var is_first = true
  while is_first or @input.eat(",") {
    pattern = @input.eat_kind(:text) else fail @input.expected("a pattern")
    if @input.peek().kind == :hole_start {
      fail @input.mistake("a pattern can't have a value between braces")
    }

    parts = patterns.parse(pattern) catch e { fail @input.mistake(e.message) }
    names = parts.filter_map(part => slot_name(part))
    if is_first {
      for name in names { @add_local(name) }
    } else if names.sorted() != @locals.names.sorted() {
      fail @input.mistake("a handler's patterns all need the same slots")
    }

    elements = parts.map(part => @element_for(part))
    @story.rules.push(Rule { elements, slot_count: names.size, entry: @here() })
    is_first = false
  }

  @can_pass = true
  _ = @body()
  @can_pass = false
}

fn slot_name(part: patterns.Part) -> Text? {
  match part {
    :word(_) => none
    :thing(name) | :text(name) => name
  }
}

fn Compiler.element_for(edit self, part: patterns.Part) -> Element {
  match part {
    :word(choices) => :word(choices.map(choice => @story.intern(choice)))
    :thing(name) => :thing(@slot_for(name))
    :text(name) => :text(@slot_for(name))
  }
}

fn Compiler.slot_for(self, name: Str) -> Size {
  @locals.find(name) else panic("a pattern's slots are among the locals")
}
