part of compiler

// How tightly an operator binds, from the loosest.
type Level = either | both | negation | comparison | sum | product | sign

table level_of(operator: Operator) -> Level {
  :add or :subtract                  => :sum
  :multiply or :divide or :remainder => :product
  :equal or :not_equal or :less or :at_most or :greater or :at_least => :comparison
}

// Compiles an expression, and stops at an operator that doesn't bind more tightly than `above`.
fn Compiler.expression(edit self, above: Level? = none) {
  max_depth 200

  if @input.eat("not") {
    @expression(:negation)
    @emit(:invert)
  } else if @input.eat("-") {
    @emit(:push(Value.of_number(0)))
    @expression(:sign)
    @emit(:apply(:subtract))
  } else {
    @operand()
  }

  loop {
    if binds(:either, above) and @input.eat_on_line("or") {
      jump = @emit(:or_jump(0))
      @expression(:either)
      @land(jump)
    } else if binds(:both, above) and @input.eat_on_line("and") {
      jump = @emit(:and_jump(0))
      @expression(:both)
      @land(jump)
    } else {
      operator = @eat_operator(above) else return
      @expression(level_of(operator))
      @emit(:apply(operator))
    }
  }
}

fn binds(level: Level, above: Level?) -> Bool {
  outer = above else return true
  Int(level) > Int(outer)
}

fn Compiler.eat_operator(edit self, above: Level?) -> Operator? {
  for operator in Operator.all {
    if binds(level_of(operator), above) and @input.eat_on_line(operator.symbol) { return operator }
  }

  none
}

// Compiles a value, and the fields and items that are taken from it.
fn Compiler.operand(edit self) {
  @primary()
  loop {
    if @input.eat_on_line(".") {
      @emit(:field(@field_name()))
    } else if @input.eat_on_line("[") {
      @expression()
      @input.skip("]")
      @emit(:indexed)
    } else {
      return
    }
  }
}

// A keyword can name a field, as in `door.to`.
fn Compiler.field_name(edit self) -> Field {
  name = @input.eat_kind(:word) else fail @input.expected("a field's name")
  @story.field_named(name)
}

// Compiles fields up to the closing brace, and returns how many there were.
fn Compiler.fields(edit self) -> Size {
  @separated("}", (edit compiler) => {
    name = compiler.field_name()
    compiler.input.skip(":")
    compiler.expression()
    compiler.emit(:add_field(name))
  })
}

fn Compiler.items(edit self) -> Size {
  @separated("]", (edit compiler) => {
    compiler.expression()
    compiler.emit(:add_item)
  })
}

fn Compiler.primary(edit self) {
  if @input.eat_kind(:number) is some(digits) {
    number = parse_number(digits) else fail @input.mistake("a number has at most 18 digits")
    @emit(:push(Value.of_number(number)))
  } else if @input.eat_kind(:text) is some(text) {
    @text_from(text)
  } else if @input.eat("true") {
    @emit(:push(Value.of_truth(true)))
  } else if @input.eat("false") {
    @emit(:push(Value.of_truth(false)))
  } else if @input.eat("nothing") {
    @emit(:push(nothing))
  } else if @input.eat("(") {
    @expression()
    @input.skip(")")
  } else if @input.eat("[") {
    create = @emit(:new_list(0))
    count = @items()
    @story.code[create] = :new_list(count)
  } else if @input.eat("\{") {
    create = @emit(:new_thing(0))
    count = @fields()
    @story.code[create] = :new_thing(count)
  } else if @input.sees_name() {
    name = @input.name()
    if @input.eat_on_line("(") { @call(name) } else { @variable(name) }
  } else {
    fail @input.expected("a value")
  }
}

fn Compiler.variable(edit self, name: Str) {
  if @locals.find(name) is some(slot) {
    @emit(:local(slot))
  } else {
    @emit(:global(@globals.mention(name, @input.line())))
  }
}

// Compiles a text whose first piece has been read.
fn Compiler.text_from(edit self, first_piece: Str) {
  @emit(:push_text(@story.intern(first_piece)))
  var count = 1
  while @input.eat_kind(:hole_start) is not none {
    @expression()
    if @input.eat_kind(:hole_end) is none { fail @input.expected("`}`") }
    piece = @input.eat_kind(:text) else panic("the lexer puts a text after each hole")
    @emit(:push_text(@story.intern(piece)))
    count += 2
  }

  if count > 1 { @emit(:join(count)) }
}
