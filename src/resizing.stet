// Code that changes an array's shape in place: setting `.shape`, `setattr` and `resize`.
part of checker

fn Checker.note_attribute_set(edit self, owner: Value, name: Str, line: Size) {
  if name == "shape" and not owner.is_object() { @forget_arrays(line) }
}

// `function` is what `callee` holds.
fn Checker.note_setattr(
  edit self,
  callee: Expr,
  function: Value,
  arguments: numpy.Arguments,
  line: Size,
) {
  // The checker has no rule for what setattr gives, so its bare name holds an unknown value.
  is_setattr = function is :imported("builtins.setattr")
    or (function is :unknown(..) and callee.form is :variable("setattr"))
  if is_setattr and arguments.positional is [owner, :text(name), _] {
    @note_attribute_set(owner, name, line)
  }
}

// An array's resize returns nothing, so one whose result is used is something else's.
fn Checker.note_resize(edit self, owner: Value, method: Str, span: Span) {
  if method == "resize"
      and (owner is :array(_, _) or (owner is :unknown(..) and @current.dropped == span)) {
    @forget_arrays(span.line)
  }
}

// An array was reshaped in place, and any other variable may be the same array.
fn Checker.forget_arrays(edit self, line: Size) {
  if not @outer.is_empty() or @enclosure is :deferred(_) { @reshaped_inside = line }
  reason = reshaped_on(line)
  @variables.forget_where(reason, may_be_reshaped)
  for edit scope in @outer { scope.forget_where(reason, may_be_reshaped) }
}

fn reshaped_on(line: Size) -> Text { "an array is reshaped in place on line {line}" }

// Even a single number may be an array, with no axes yet.
fn may_be_reshaped(value: Value) -> Bool {
  value is :array(_, _) | :size(_) or value.is_container() or not value.known_axes().is_empty()
}
