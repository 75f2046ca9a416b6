// What's known of a value where two paths meet, as they do after an `if`.
part of values

pub const axes_differ = "the axes differ from one path to another"
pub const depends_on_path = "the shape depends on the path that the code takes"

// What's known of a value that is either this one or the other. Each step loses detail, and there's
// little to lose, which is why checking a loop ends.
pub fn Value.or_else(self, other: Value) -> Value {
  claim if self is :unknown(..) or other is :unknown(..) { result is :unknown(..) }

  // A shape is only known where paths meet if it's true on both.
  claim if is_numeric(result) {
    is_numeric(self)
      and is_numeric(other)
      and axes.is_true_of(axes_in(result), axes_in(self))
      and axes.is_true_of(axes_in(result), axes_in(other))
  }

  // Anything more exact, such as an axis's number, has to be the same on both.
  claim if result.is_number() { @is_number() and other.is_number() }
  claim result is :unknown(..) | :array(_, _) | :holder | :not_array
    or (is_alike(result, self) and is_alike(result, other))
  claim if self == other and is_numeric(self) { result == self }
  claim if result is :unknown(..) and not is_alike(self, other) { axes_in(result).size == 0 }

  // It's only a mask, or an array of positions, if it's one on both.
  claim if result is :array(_, :bools) { self is :array(_, :bools) and other is :array(_, :bools) }
  claim if result is :array([_, ..], :positions(_)) {
    self is :array(_, :positions(_)) and other is :array(_, :positions(_))
  }

  // A position keeps its axis, whatever the other path gives.
  claim result.along() == @along().or_else(other.along())

  // No path's axes are forgotten, so a label that passes the result is true of each.
  claim every label: List<Axis> {
    if result is :unknown(..) and not result.may_break(label) {
      [self, other].all(path => if path is :array(shape, _) and shape.size > 0 {
        shape.size == label.size
          and every at in 0..shape.size { not names_differ(shape[at], label[at]) }
      } else {
        true
      })
    }
  }

  if @overlaid(other) is some(both) { return both }
  if (self is :text(_) or @is_object()) and (other is :text(_) or other.is_object()) {
    return if self is :holder or other is :holder { :holder } else { :not_array }
  }

  // A Bool indexes an array differently from a number.
  kind = @kind().or_else(other.kind())
  if self is not :flag(_)
      and other is not :flag(_)
      and @shape() is some(one)
      and other.shape() is some(another)
      and axes.common(one, another) is some(shape) {
    return :array(shape, kind)
  }

  reason: Text = match (self, other) {
    (:unknown(doubt, _), _) | (_, :unknown(doubt, _)) => doubt.reason
    _ if @has_axes() and other.has_axes() => axes_differ
    else => depends_on_path
  }

  :unknown(
    Doubt { reason, trace: @trace().or_else(other.trace()), along: kind.along() },
    if @may_be_suppress() or other.may_be_suppress() { :maybe_suppress } else { :anonymous },
  )
}

// Whether code that was checked with this value is right for the other too, unless it indexes by
// it.
pub fn Value.stands_for(self, other: Value) -> Bool {
  both = @or_else(other)
  (:array(shape, _), :array(common, _)) = (self, both) else return both == self
  common == shape and both.is_number() == @is_number()
}

// Whether two values differ in no more than what their arrays hold, and the axes of positions.
spec fn is_alike(one: Value, other: Value) -> Bool {
  if one == other { return true }
  match (one, other) {
    (:tuple(items), :tuple(others)) | (:list(items), :list(others)) => items.size == others.size
      and every at, item in items { is_alike(item, others[at]) }
    (:sequence(walked, item), :sequence(other_walked, other_item)) =>
      walked == other_walked and is_alike(item, other_item)
    (:array(_, _) | :size(_), :array(_, _) | :size(_)) => axes_in(one) == axes_in(other)
    (:unknown(doubt, identity), :unknown(another, other_identity)) =>
      identity == other_identity and Doubt { ..doubt, along: another.along } == another
    else => false
  }
}

// Joins two values that are alike in that way.
fn Value.overlaid(self, other: Value) -> Value? {
  claim if self == other { result == self }
  claim if result is some(both) {
    is_alike(self, other)
      and is_alike(both, self)
      and is_alike(both, other)
      and both.kind() == @kind().or_else(other.kind())
  }

  if self == other { return self }
  match (self, other) {
    (:tuple(items), :tuple(others)) => :tuple(try overlay_all(items, others))
    (:list(items), :list(others)) => :list(try overlay_all(items, others))
    (:sequence(walked, item), :sequence(other_walked, other_item)) if walked == other_walked =>
      :sequence(walked, try item.overlaid(other_item))
    (:array(_, _) | :size(_), :array(_, _) | :size(_)) if @known_axes() == other.known_axes() =>
      :array(@known_axes(), @kind().or_else(other.kind()))
    else => {
      along = @along().or_else(other.along())
      both = (copy self).placed(along)
      if both == other.placed(along) { both } else { none }
    }
  }
}

fn overlay_all(items: [Value], others: [Value]) -> List<Value>? {
  claim if result is some(both) {
    both.size == items.size and others.size == items.size and every at, item in items {
      is_alike(item, others[at]) and is_alike(both[at], item) and is_alike(both[at], others[at])
    }
  }

  if items.size != others.size { return none }
  var both = List<Value>()
  for at, item in items { both.push(try item.overlaid(others[at])) }
  both
}

// Where paths have met, the axes that were known on some of them. A label can't overrule those.
pub type Trace =
  | no_axes
  | just(List<Axis>)  // As in `tide if ready else None`.
  | mixed             // They differ, or have been through more than arithmetic since.

fn Trace.or_else(self, other: Trace) -> Trace {
  match (self, other) {
    (:no_axes, _) => other
    (_, :no_axes) => self
    (:just(one), :just(another)) if axes.common(one, another) is some(shape) => :just(shape)
    else => :mixed
  }
}

// What's left of this value's axes when its path meets one that has others.
pub fn Value.trace(self) -> Trace {
  match self {
    :array(shape, _) if not shape.is_empty() => :just(copy shape)
    :unknown(doubt, _) if doubt.trace is not :no_axes => doubt.trace
    else => if @holds_axes() { :mixed } else { :no_axes }
  }
}

// Whether this is unknown, but comes from a value that had known axes on some path.
pub fn Value.is_traced(self) -> Bool { self is :unknown(doubt, _) and doubt.trace is not :no_axes }

fn Trace.allows(self, label: [Axis]) -> Bool {
  match self {
    :no_axes => true
    :just(shape) => {
      _ = axes.identify_all(shape, label) catch _ { return false }
      true
    }
    :mixed => false
  }
}

// Whether this is unknown, and on some path it may have other axes than the label's.
pub fn Value.may_break(self, label: [Axis]) -> Bool {
  self is :unknown(doubt, _) and not doubt.trace.allows(label)
}
