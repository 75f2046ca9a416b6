// Works out what an expression holds.
part of checker

fn Checker.evaluate(edit self, expr: Expr) -> Value {
  line = expr.span.line
  match expr.form {
    :variable(name) => @look_up(name)
    :integer(number) => :integer(number)
    :number => :array([])
    :flag(flag) => :flag(flag)
    :text(text) => :text(text)
    :nothing => :nothing
    :ellipsis => :ellipsis
    :tuple(items) => :tuple(@evaluate_all(items))
    :list(items) => :list(@evaluate_all(items))
    :slice(start, stop, step) => @skip([start, stop, step], "a slice", line)
    :attribute(owner, name) => @skip([owner], ".{name}", line)
    :subscript(owner, index) => @skip([owner, index], "indexing", line)
    :unary(operator, operand) => match @evaluate(operand) {
      :integer(number) if operator == :negate => :integer(-number)
      value => @apply(expr.span, [value], () => values.combine([value], line))
    }
    :chain(first, steps) => {
      var value = @evaluate(first)
      for step in steps { value = @operate(value, step) }
      value
    }
    :call(function, arguments) =>
      @skip([function] + arguments.map(argument => argument.value), "a call", line)
    :not_array(parts) => {
      _ = @evaluate_all(parts)
      :not_array
    }
    :unfamiliar(what, parts) => @skip(parts, what, line)
  }
}

fn Checker.evaluate_all(edit self, exprs: [Expr]) -> List<Value> {
  exprs.map(expr => @evaluate(expr))
}

// The parts of an unfamiliar expression may still disagree.
fn Checker.skip(edit self, parts: [Expr], what: Str, line: Size) -> Value {
  _ = @evaluate_all(parts)
  values.unfamiliar(what, line)
}

fn Checker.look_up(self, name: Str) -> Value {
  @variables.get(name) else :unknown("{name} has no label")
}

fn Checker.operate(edit self, take left: Value, step: syntax.Step) -> Value {
  operands = [left, @evaluate(step.operand)]
  @apply(step.span, operands, () => match step.operator {
    :matrix_product => values.unknown_from(operands, "@", step.span.line)
    :add | :negate | :other => values.combine(operands, step.span.line)
  })
}
