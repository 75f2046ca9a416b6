// The file's own functions. Each body is checked once, from the labels on its parameters, and each
// call is checked against those labels.
part of checker

fn Checker.run_scope(edit self, scope: Scope) {
  @result = scope.result
  @is_class = scope.is_class
  @own_names = Set.of(scope.own_names)
  @declared = Map()
  for site in scope.declared.sorted_by(site => site.span.start()) {
    if @labels.has(site) { @declared.get_or_insert(site.title, []).push(site) }
  }

  if scope.result is some(site) and @labels.get(site) is some(shape) {
    @findings.add_verdict(site, :labelled(shape))
  }

  @variables.set_open(scope.is_class)
  _ = @run(scope.body)
  @variables.set_open(false)
  for (span, name) in @variables.outdated { gaps.list_outdated(span, name, edit @findings) }

  // A function may be called at any time, so it may see any value that an outer variable has had.
  // Methods don't see the variables of their class.
  _ = @variables.widen(0)
  finished = replace(edit @variables, Variables())
  @outer.push(if scope.is_class { Variables() } else { finished })
  for inner in scope.inner { @run_scope(inner) }
  _ = @outer.pop()
}

// A default such as None or 0 usually stands for "not given", so only an array is compared.
fn Checker.check_default(edit self, site: Site, expr: Expr) {
  value = @evaluate(expr)
  label = copy @labels.get(site) else return
  if value.shape() is not some([]) {
    _ = @matches_label(expr.span, "the default of {site.title}", value, label)
  }
}

fn Checker.give_back(edit self, site: Site, expr: Expr) {
  value = @evaluate(expr)
  promised: List<Axis>? = if @result is some(function) { @labels.get(function) } else { none }
  returned = @record_against(site, value, expr.span, @labels.get(site) else promised)

  // A return with a label of its own still has to keep the function's promise.
  if promised is some(label) { _ = @matches_label(expr.span, "return", returned, label) }
  if returned is not :array(_, _) { @gaps.note_lost(returned) }
}

// Returns false if the value disagrees with the label.
fn Checker.matches_label(
  edit self,
  span: Span,
  title: Str,
  value: Value,
  label: List<Axis>,
) -> Bool {
  _ = findings.judge(value, label) catch _ {
    @disagree_with_label(span, title, value, label)
    return false
  }

  @check_paths(span, value, label)
  true
}

// The result is only known if it has a label, and every labelled parameter gets what it expects.
fn Checker.call_own(
  edit self,
  signature: Signature,
  title: Str,
  arguments: numpy.Arguments,
  span: Span,
) -> Value {
  if not signature.is_plain { return @call_wrapped(signature, title, arguments, span) }
  comparison = @compare_arguments(signature, title, arguments, span)
  if @judge_call(signature, comparison, span) is some(unknown) { return unknown }
  shape =
    @labels.get(signature.result) else return values.unknown("{title} has no label for its result")
  values.plain(shape)
}

// Arguments that fit the parameters are taken to arrive as written, but the result may be anything.
fn Checker.call_wrapped(
  edit self,
  signature: Signature,
  title: Str,
  arguments: numpy.Arguments,
  span: Span,
) -> Value {
  fits = given_to(signature, arguments) is some(given)
    and signature.required.all(name => given.has(name))
  comparison = if fits {
    @compare_arguments(signature, title, arguments, span)
  } else {
    not_compared
  }

  sources: List<Value> = match @judge_call(signature, comparison, span) {
    some(unknown) => [unknown]
    none => []
  }

  @result_of(
    span,
    arguments.all(),
    values.unknown_because(values.no_rule(title, span.line), sources),
  )
}

// In a call such as `blend(*many)`, it isn't known which parameter gets which argument.
fn Checker.call_starred(edit self, parts: [Expr], span: Span) -> Value {
  operands = @evaluate_all(parts)
  if operands[0] is :function(signature) { _ = @judge_call(signature, not_compared, span) }
  @result_of(span, operands, values.unfamiliar("a call with * or **", span.line))
}

fn given_to(signature: Signature, arguments: numpy.Arguments) -> Map<Text, Value>? {
  arguments.by_parameter(signature.parameters.map(name => name[..]))
}

// What came of comparing a call's arguments with the labels on their parameters.
type Comparison {
  has_disagreed: Bool = false,
  why_unknown: Text? = none,          // It's set if some label couldn't be compared.
  wrong_on_a_path: List<Value> = [],  // The arguments that may have other axes than their labels.
}

const not_compared: Comparison = Comparison {}

fn Checker.compare_arguments(
  edit self,
  signature: Signature,
  title: Str,
  arguments: numpy.Arguments,
  span: Span,
) -> Comparison {
  given = given_to(signature, arguments) else {
    for value in arguments.all() { @gaps.note_lost(value) }
    if not signature.sites.any(site => @labels.has(site)) { return not_compared }
    return Comparison {
      why_unknown: "the arguments of {title} on line {span.line} don't fit its parameters",
    }
  }

  var comparison = Comparison {}
  for site in signature.sites {
    label = copy @labels.get(site) else continue
    value = given.get(site.title) else continue
    if not @matches_label(span, "the argument {site.title}", value, label) {
      return Comparison { has_disagreed: true }
    }

    if value.may_break(label) { comparison.wrong_on_a_path.push(value) }
    if value.shape() is none { comparison.why_unknown = unknown_argument(site, span) }
  }

  comparison
}

// Every call of the file's own functions passes through here. Returns none if each labelled
// parameter is known to get what it expects. Otherwise it notes any gap, and returns an unknown
// value.
fn Checker.judge_call(
  edit self,
  signature: Signature,
  comparison: Comparison,
  span: Span,
) -> Value? {
  if comparison.has_disagreed { return after_disagreement(span) }

  // A * or ** parameter gets a tuple or a dict, so no call is known to fit a label on one.
  gathering = signature.gathering.first_where(site => @labels.has(site))
  reason = copy comparison.why_unknown else unknown_argument(try gathering, span)
  @gaps.note(span, reason)
  values.unknown_because(reason, comparison.wrong_on_a_path)
}

fn unknown_argument(parameter: Site, call: Span) -> Text {
  "the axes of the argument {parameter.title} on line {call.line} aren't known"
}
