// Functions and their calls. A function may be declared below its calls, so those are linked to it
// at the end.
part of compiler

data Function { entry: Place, parameter_count: Size }

data Call { name: Text, line: Int, argument_count: Size, place: Place }

fn is_reserved(name: Str) -> Bool {
  Builtin.from_name(name) is some(builtin) and builtin.is_reserved
}

fn Compiler.function(edit self) {
  name = @input.name()
  if is_reserved(name) { fail @input.mistake("`{name}` is a built-in function") }
  _ = @function_names.declare(name, @input.line())
  @input.skip("(")
  parameter_count = @separated(")", (edit compiler) => compiler.add_local(compiler.input.name()))
  @functions[name] = Function { entry: @body(), parameter_count }
}

fn Compiler.call(edit self, name: Str) {
  line = @input.line()
  argument_count = @separated(")", (edit compiler) => compiler.expression())
  call = Call { name, line, argument_count, place: @emit(:call(0, argument_count)) }
  if is_reserved(name) { return @link(call) }

  // Any name but a built-in function's has to be declared by the end.
  if Builtin.from_name(name) is none { _ = @function_names.mention(name, line) }
  @calls.push(call)
}

fn Compiler.link_functions(edit self) {
  @function_names.check_all_declared("function")
  for call in @calls.take() { @link(call) }
  @story.functions = @function_names.in_order().map(name => @functions[name].entry)
}

// The story's own function comes before a built-in one of the same name.
fn Compiler.link(edit self, call: Call) {
  if @functions.get(call.name) is some(function) {
    call.check_count(function.parameter_count)
    number = @function_names.mention(call.name, call.line)
    @story.code[call.place] = :call(number, call.argument_count)
  } else {
    builtin = Builtin.from_name(call.name) else panic("any other function has been declared")
    call.check_count(builtin.parameter_count)
    @story.code[call.place] = :call_builtin(builtin)
  }
}

fn Call.check_count(self, wanted: Size) {
  if @argument_count == wanted { return }
  message = "`{@name}` takes {wanted.with_noun("value", "values")}, but got {@argument_count}"
  fail Mistake { line: @line, message }
}
