// Branches, loops and exceptions. Conditions aren't worked out, so every path counts as possible.
part of checker

// Returns false if none of the blocks reaches its end.
fn Checker.run_choice(edit self, blocks: [List<Statement>]) -> Bool {
  var branches = List<Changes>()
  for block in blocks {
    mark = @variables.mark()
    goes_on = @run(block)
    changes = @variables.rewind(mark)
    if goes_on { branches.push(changes) }
  }

  @variables.merge(branches)
  not branches.is_empty()
}

// Checks the body again and again, until a turn can't begin with anything that the last one didn't
// allow for. A break or a continue may come anywhere, so every value from the body counts.
fn Checker.run_loop(edit self, span: Span, each_turn: (Target, Value)?, body: [Statement]) {
  // Without this head start, loops inside loops would take exponential time.
  if @loops.get(span) is some(seen) {
    for name, value in seen { @variables.maybe_set(name, value) }
  }

  loop {
    mark = @variables.mark()
    if each_turn is some((target, item)) { @assign(target, item, span) }
    @finish_statement()
    _ = @run(body)

    widened = @variables.widen(mark)
    if widened.is_empty() { return }
    edit seen = @loops.get_or_insert(span, Changes())
    for name, value in widened { seen[name] = value }
  }
}

fn Checker.run_attempt(edit self, body: [Statement]) {
  mark = @variables.mark()
  _ = @run(body)
  _ = @variables.widen(mark)
}

// Runs the body of a `with`. Returns false if the code after it is never reached.
fn Checker.run_managed(edit self, called: [syntax.Callee], body: [Statement]) -> Bool {
  if not called.any(callee => @may_be_suppress(callee)) { return @run(body) }
  @run_attempt(body)
  true
}

// Anything that's named `suppress` is taken to swallow exceptions, and so is another name for an
// imported one.
fn Checker.may_be_suppress(self, callee: syntax.Callee) -> Bool {
  match callee {
    :variable(name) => name == "suppress" or @look_up(name).may_be_suppress()
    :attribute(name) => name == "suppress"
  }
}
