part of compiler

fn Compiler.block(edit self) {
  @input.skip("\{")
  while not @input.eat("}") { @statement() }
}

fn Compiler.statement(edit self) {
  if not @input.eat("say") { fail @input.expected("a statement") }
  @expression()
  @emit(:say)
}
