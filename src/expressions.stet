// Works out what an expression holds.
part of checker

import ./arithmetic

fn Checker.evaluate(edit self, expr: Expr) -> Value {
  line = expr.span.line
  match expr.form {
    :variable(name) => @read_variable(name)
    :integer(number) => :integer(number)
    :number => values.plain([])
    :flag(flag) => :flag(flag)
    :text(text) => :text(text)
    :nothing => :nothing
    :ellipsis => :ellipsis
    :tuple(items) => :tuple(@evaluate_all(items))
    :list(items) => :list(@evaluate_all(items))
    :slice(start, stop, step) => @slice(start, stop, step)
    :attribute(owner, name) => numpy.attribute(@evaluate(owner), name, line)
    :subscript(owner, key) => @subscript(@evaluate(owner), @evaluate(key), expr.span)
    :unary(operator, operand) => match @evaluate(operand) {
      :integer(number) if operator == :negate => :integer(-number)
      value => @apply(
        expr.span,
        [value],
        () => arithmetic.with_kind(arithmetic.calculate([value], line), operator, [value]),
      )
    }
    :chain(first, steps) => {
      var value = @evaluate(first)
      for step in steps { value = @operate(value, step) }
      value
    }
    :call(callee, arguments) => @call(callee, arguments, expr.span)
    :starred_call(parts) => @call_starred(parts, expr.span)
    :either(condition, chosen, other) => {
      _ = @evaluate(condition)
      @evaluate(chosen).or_else(@evaluate(other))
    }
    :named(site, inner) => @name_value(site, inner)
    :enclosed(locals, parts) => @enclose(:comprehension, locals, parts, line)
    :deferred(locals, parts) => @enclose(:deferred(expr.span), locals, parts, line)
    :collection(parts) => values.made_of(@evaluate_all(parts))
    :not_array(parts) => {
      _ = @evaluate_all(parts)
      :not_array
    }
    :input(name) => values.unknown("{name} has no label")
    :unfamiliar(what, parts) => @skip(parts, what, expr.span)
  }
}

fn Checker.evaluate_all(edit self, exprs: [Expr]) -> List<Value> {
  exprs.map(expr => @evaluate(expr))
}

// The parts of an unfamiliar expression may still disagree.
fn Checker.skip(edit self, parts: [Expr], what: Str, span: Span) -> Value {
  @result_of(span, @evaluate_all(parts), values.unfamiliar(what, span.line))
}

fn Checker.read_variable(edit self, name: Str) -> Value {
  if @locals.last_where(local => local.0 == name) is some((_, value)) { return value }
  value = @look_up(name)
  if @enclosure is :deferred(span) {
    @variables.watch(name, span, value)
    @deferred_reads.add(name)
  }

  value
}

fn Checker.look_up(self, name: Str) -> Value {
  if @shared_names.has(name) {
    return values.unknown("a function may change {name}, by global or nonlocal")
  }

  if @variables.get(name) is some(value) {
    // Most of a comprehension or a lambda doesn't see the variables of its class.
    is_hidden = @is_class and @enclosure is not :statement
    return if is_hidden { value.or_else(@look_outside(name)) } else { value }
  }

  if @own_names.has(name) { values.unknown("{name} isn't set yet") } else { @look_outside(name) }
}

fn Checker.look_outside(self, name: Str) -> Value {
  for scope in reverse @outer {
    value = scope.get(name) else continue

    // If a class sets this name too, it reads the file's variable and not a function's.
    if @is_class and @outer[0].get(name) is some(global) { return value.or_else(global) }
    return value
  }

  builtin(name)
}

// What a name means if the file doesn't set it.
fn builtin(name: Str) -> Value {
  path = "builtins.{name}"
  if catalog.is_function(path) { return :imported(path) }
  :unknown(
    Doubt { reason: "{name} has no label" },
    if name == "bool" { :bool_type } else { :anonymous },
  )
}

// A condition may skip this, and a comprehension may repeat it.
fn Checker.name_value(edit self, site: Site, expr: Expr) -> Value {
  var value = @evaluate(expr)
  if @enclosure is not :statement {
    value = values.unfamiliar(":= in a comprehension or a lambda", site.span.line)
  }

  value = @record(site, value, expr.span)
  @variables.maybe_set(site.title, value)
  value
}

fn Checker.enclose(
  edit self,
  enclosure: Enclosure,
  locals: [syntax.Local],
  parts: [Expr],
  line: Size,
) -> Value {
  (outside, around) = (@locals.size, @enclosure)
  within = if around is :deferred(_) { around } else { enclosure }
  var sources = List<Value>()
  for local in locals {
    if local.items is some(items) {
      source = @evaluate(items)
      item = source.item(items.span.line)
      sources.push(source)
      if local.names is :single(name) {
        @locals.push((name, item))
      } else {
        @add_unknown_locals(local.names, item, line)
      }
    } else {
      @add_unknown_locals(local.names, :not_array, line)
    }

    // Python works out what the first `for` loops over where it's written, and only that.
    @enclosure = within
  }

  @enclosure = within
  enclosed = values.made_of(sources + @evaluate_all(parts))
  @locals.truncate(outside)
  @enclosure = around
  if around is not :deferred(_) { @deferred_reads = Set() }
  enclosed
}

// A lambda's parameters and the names that a comprehension unpacks have unknown shapes. But a
// position in `value` keeps its axis.
fn Checker.add_unknown_locals(edit self, names: Names, value: Value, line: Size) {
  match names {
    :single(name) =>
      @locals.push((name, values.unknown("{name} has no label").placed(value.along())))
    :starred(inner) => @add_unknown_locals(inner, :not_array, line)
    :several(parts) => {
      star = parts.find_where(part => part is :starred(_))
      for at, item in value.unpacked(parts.size, star, line) {
        @add_unknown_locals(parts[at], item, line)
      }
    }
  }
}

fn Checker.operate(edit self, take left: Value, step: syntax.Step) -> Value {
  operands = [left, @evaluate(step.operand)]
  @apply(step.span, operands, () => match step.operator {
    :matrix_product => arithmetic.matrix_product(operands[0], operands[1], step.span.line)
    _ if operands[0] is :text(_) => values.unknown_from(operands, "this string", step.span.line)
    :compare => arithmetic.combine(operands, step.span.line).holding(:bools)
    :add | :subtract | :negate | :bitwise | :other =>
      arithmetic.with_kind(arithmetic.calculate(operands, step.span.line), step.operator, operands)
  })
}

fn Checker.slice(edit self, start: Expr, stop: Expr, step: Expr) -> Value {
  from = @evaluate(start)
  if step.form is :nothing and is_one_past(start, stop) {
    return :slice(brackets.bounds_of_one(from), from.along(), from.along())
  }

  to = @evaluate(stop)
  :slice(brackets.bounds(from, to, @evaluate(step)), from.along(), to.along())
}

// Whether these bounds are written as `h:h + 1`, for some variable h.
fn is_one_past(start: Expr, stop: Expr) -> Bool {
  start.form is :variable(_)
    and stop.form is :chain(first, [added])
    and first.form == start.form
    and added.operator == :add
    and added.operand.form == :integer(1)
}

fn Checker.subscript(edit self, owner: Value, key: Value, span: Span) -> Value {
  if @enclosure is :deferred(_) {
    for axis in brackets.axes_indexed(owner, key) { @watch_indexing(axis) }
  }

  @apply_showing(span, [owner, key], [owner], () => brackets.subscript(owner, key, span.line))
}

// Any variable that deferred code has read may have gone into a key, and may change before it runs.
fn Checker.watch_indexing(edit self, axis: Axis) {
  :deferred(code) = @enclosure else return
  for name in @deferred_reads { @variables.watch_position(name, code, axis) }
}

fn Checker.call(edit self, callee: Expr, exprs: [syntax.Argument], span: Span) -> Value {
  :attribute(owner_expr, name) =
    callee.form else return @call_value(callee, @evaluate(callee), [], exprs, span)

  owner = @evaluate(owner_expr)
  @note_resize(owner, name, span)
  if owner is :imported(_) or not catalog.is_method(name) {
    owners: List<Value> = if owner is :imported(_) { [] } else { [owner] }
    return @call_value(callee, numpy.attribute(owner, name, span.line), owners, exprs, span)
  }

  arguments = @evaluate_arguments(exprs)
  if numpy.axis_taken("numpy.{name}", [owner], arguments, span.line) is some(axis) {
    @watch_indexing(axis)
  }

  @apply(
    span,
    [owner] + arguments.all(),
    () => numpy.call_method(owner, name, arguments, span.line),
  )
}

// `function` is what `callee` holds, and `owners` has what's before the dot, if it's a method.
fn Checker.call_value(
  edit self,
  callee: Expr,
  function: Value,
  owners: [Value],
  exprs: [syntax.Argument],
  span: Span,
) -> Value {
  arguments = @evaluate_arguments(exprs)
  if function is :function(signature) {
    return @call_own(signature, title_of(callee), arguments, span)
  }

  @note_setattr(callee, function, arguments, span.line)
  if function is :imported(path)
      and numpy.axis_taken(path, [], arguments, span.line) is some(axis) {
    @watch_indexing(axis)
  }

  @apply(span, owners + arguments.all(), () => match function {
    :imported(path) if catalog.is_function(path) => numpy.call(path, arguments, span.line)
    :imported(path) => values.unfamiliar("{path}()", span.line)
    else => values.unfamiliar(title_of(callee), span.line)
  })
}

// How the report names a call.
fn title_of(callee: Expr) -> Text {
  match callee.form {
    :variable(name) => "{name}()"
    :attribute(_, name) => ".{name}()"
    else => "this call"
  }
}

fn Checker.evaluate_arguments(edit self, exprs: [syntax.Argument]) -> numpy.Arguments {
  var arguments = numpy.Arguments { positional: [], named: Map() }
  for argument in exprs {
    value = @evaluate(argument.value)
    match argument.keyword {
      some(keyword) => arguments.named[keyword] = value
      none => arguments.positional.push(value)
    }
  }

  arguments
}
