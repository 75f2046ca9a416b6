// The file's own functions. Each body is checked once, from the labels on its parameters, and each
// call is checked against those labels.
part of checker

fn Checker.run_scope(edit self, scope: Scope) {
  @result = scope.result
  @is_class = scope.is_class
  @own_names = Set.of(scope.own_names)
  @declared = Map()
  for site in scope.declared.sorted_by(site => site.span.start()) {
    if @labels.has(site) { @declared.get_or_insert(site.title, []).push(site) }
  }

  if scope.result is some(site) and @labels.get(site) is some(shape) {
    @findings.add_verdict(site, :labelled(shape))
  }

  @variables.set_open(scope.is_class)
  _ = @run(scope.body)
  @variables.set_open(false)
  for (span, name) in @variables.outdated { gaps.list_outdated(span, name, edit @findings) }

  // A function may be called at any time, so it may see any value that an outer variable has had.
  // Methods don't see the variables of their class.
  _ = @variables.widen(0)
  finished = replace(edit @variables, Variables())
  @outer.push(if scope.is_class { Variables() } else { finished })
  for inner in scope.inner { @run_scope(inner) }
  _ = @outer.pop()
}

// A default such as None or 0 usually stands for "not given", so only an array is compared.
fn Checker.check_default(edit self, site: Site, expr: Expr) {
  value = @evaluate(expr)
  label = copy @labels.get(site) else return
  if value.shape() is not some([]) {
    _ = @matches_label(expr.span, "the default of {site.title}", value, label)
  }
}

fn Checker.give_back(edit self, site: Site, expr: Expr) {
  value = @evaluate(expr)
  promised: List<Axis>? = if @result is some(function) { @labels.get(function) } else { none }
  returned = @record_against(site, value, expr.span, @labels.get(site) else promised)

  // A return with a label of its own still has to keep the function's promise.
  if promised is some(label) { _ = @matches_label(expr.span, "return", returned, label) }
  if returned is not :array(_, _) { @gaps.note_lost(returned) }
}

// Returns false if the value disagrees with the label.
fn Checker.matches_label(
  edit self,
  span: Span,
  title: Str,
  value: Value,
  label: List<Axis>,
) -> Bool {
  _ = findings.judge(value, label) catch _ {
    @disagree_with_label(span, title, value, label)
    return false
  }

  @check_paths(span, value, label)
  true
}

// The result is only known if it has a label, and every labelled parameter gets what it expects.
fn Checker.call_own(
  edit self,
  signature: Signature,
  title: Str,
  arguments: numpy.Arguments,
  span: Span,
) -> Value {
  if not signature.is_plain { return @call_wrapped(signature, title, arguments, span) }
  if @compare_arguments(signature, title, arguments, span) is some(unknown) { return unknown }
  shape =
    @labels.get(signature.result) else return values.unknown("{title} has no label for its result")
  values.plain(shape)
}

// Arguments that fit the parameters are taken to arrive as written, but the result may be anything.
fn Checker.call_wrapped(
  edit self,
  signature: Signature,
  title: Str,
  arguments: numpy.Arguments,
  span: Span,
) -> Value {
  var doubts = List<Value>()
  if given_to(signature, arguments) is some(given)
      and signature.required.all(name => given.has(name)) {
    if @compare_arguments(signature, title, arguments, span) is some(unknown) {
      doubts.push(unknown)
    }
  } else {
    @list_if_gathering(signature, span)
  }

  @result_of(
    span,
    arguments.all(),
    values.unknown_because(values.no_rule(title, span.line), doubts),
  )
}

fn given_to(signature: Signature, arguments: numpy.Arguments) -> Map<Text, Value>? {
  arguments.by_parameter(signature.parameters.map(name => name[..]))
}

// Returns an unknown value, unless every labelled parameter is known to get what it expects.
fn Checker.compare_arguments(
  edit self,
  signature: Signature,
  title: Str,
  arguments: numpy.Arguments,
  span: Span,
) -> Value? {
  var doubt = @gathering_doubt(signature, span), doubtful = List<Value>()
  given = given_to(signature, arguments)
  if given is none {
    for value in arguments.all() { @gaps.note_lost(value) }
  }

  for site in signature.sites {
    label = copy @labels.get(site) else continue
    by_name = given else {
      doubt = "the arguments of {title} on line {span.line} don't fit its parameters"
      break
    }

    value = by_name.get(site.title) else continue
    if not @matches_label(span, "the argument {site.title}", value, label) {
      return after_disagreement(span)
    }

    if value.may_break(label) { doubtful.push(value) }
    if value.shape() is none { doubt = unknown_argument(site, span) }
  }

  reason = try doubt
  @gaps.note(span, reason)
  values.unknown_because(reason, doubtful)
}

// A * or ** parameter gets a tuple or a dict, so no call is known to fit a label on one.
fn Checker.gathering_doubt(self, signature: Signature, span: Span) -> Text? {
  unknown_argument(try signature.gathering.first_where(site => @labels.has(site)), span)
}

// For a call whose arguments aren't compared.
fn Checker.list_if_gathering(edit self, signature: Signature, span: Span) {
  if @gathering_doubt(signature, span) is some(reason) { @gaps.note(span, reason) }
}

fn unknown_argument(parameter: Site, call: Span) -> Text {
  "the axes of the argument {parameter.title} on line {call.line} aren't known"
}
