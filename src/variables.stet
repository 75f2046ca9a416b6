// The variables of one scope, with a history of their values. Branches and loops look back through
// that history, so their cost depends on what they set, and not on how many variables there are.
import ./axes { Axis }
import ./kinds { Kind }
import ./syntax { Span }
import ./values { Value }

pub type Variables {
  current: Map<Text, Value> = Map(),
  history: List<(Text, Value?)> = [],  // For each change, the name and what it held before.
  is_open: Bool = false,  // Whether a name that isn't set here may have a value all the same.
  // The latest deferred code to read each, and its value.
  watched: Map<Text, (Span, Value)> = Map(),
  // For each, the axes that deferred code may index by it, with that code and the kind it had then.
  indexing: Map<Text, Map<Axis, (Span, Kind)>> = Map(),
  // Deferred code, and a name that has changed since.
  pub readonly outdated: List<(Span, Text)> = [],
}

// A moment in the history.
pub type Mark = Size

// Some variables, each with a value.
pub type Changes = Map<Text, Value>

pub fn Variables.new() -> Variables { Variables {} }

pub fn Variables.get(self, name: Str) -> read Value? { @current.get(name) }

pub fn Variables.set(edit self, name: Str, value: Value) {
  stored = value.stored()
  if copy @watched.get(name) is some((span, seen)) and not seen.stands_for(stored) {
    @outdated.push((span, name))
    _ = @watched.swap_remove(name)
  }

  // A new kind only matters to code that may index by it, and a position's new axis only to code
  // that indexes another.
  if @indexing.get(name) is some(uses) {
    along = stored.along()
    for axis, (span, seen) in uses {
      if (along != seen.along() and not along.is_right_on(axis))
          or (stored.has_axes() and seen.is_lost_in(stored.kind())) {
        @outdated.push((span, name))
      }
    }
  }

  @history.push((name, @current.put(name, stored)))
}

// Notes that some code which may run later was checked with this value.
pub fn Variables.watch(edit self, name: Str, span: Span, value: Value) {
  if value is not :unknown(..) { @watched[name] = (span, value) }
}

// Notes that such code may use this variable as a position or a mask on that axis.
pub fn Variables.watch_position(edit self, name: Str, span: Span, axis: Axis) {
  kind = @current.get(name)?.kind() else kinds.anything
  edit uses = @indexing.get_or_insert(name, Map())
  uses[axis] = (span, kind)
}

// Reading a variable that a path left unset usually stops the program, so that path adds no doubt.
// But a class's body then reads the outer one, and an `import *` may have set any.
pub fn Variables.set_open(edit self, is_open: Bool) { @is_open = is_open }

// For an assignment that may or may not happen.
pub fn Variables.maybe_set(edit self, name: Str, value: Value) {
  @set(
    name,
    if @current.get(name) is some(had) { had.or_else(value.stored()) } else { @or_unset(value) },
  )
}

// What's known of a variable that either has this value or wasn't set. As with `import *`, an
// import is taken to be the same on every path.
fn Variables.or_unset(self, value: Value) -> Value {
  if @is_open and value is not :imported(_) {
    value.or_else(values.unknown(values.depends_on_path))
  } else {
    value
  }
}

pub fn Variables.forget_where(edit self, reason: Str, is_affected: fn(Value) -> Bool) {
  for name in @current.filter((_, value) => is_affected(value)).keys() {
    @set(name, values.unknown(reason))
  }
}

pub fn Variables.mark(self) -> Mark { @history.size }

// Puts back what each variable held at the mark, and returns the values that this replaces.
pub fn Variables.rewind(edit self, mark: Mark) -> Changes {
  var changes = Changes(), restored = Set<Text>()
  for at in mark..@history.size {
    (name, before) = copy @history[at]
    if restored.has(name) { continue }
    restored.add(name)
    replaced = if before is some(value) {
      @current.put(name, value)
    } else {
      @current.swap_remove(name)
    }

    if replaced is some(value) { changes[name] = value }
    @history.push((name, replaced))
  }

  changes
}

// Continues after one of several branches, which each made these changes and were then rewound.
pub fn Variables.merge(edit self, branches: [Changes]) {
  var setters = Map<Text, Int>(), merged = Changes()
  for changes in branches {
    for name, value in changes {
      setters.increment(name)
      add_possibility(edit merged, name, value)
    }
  }

  for name, value in merged {
    if setters[name] == branches.size { @set(name, value) } else { @maybe_set(name, value) }
  }
}

// Makes each variable stand for every value that it has held since the mark. Returns the variables
// for which that's more than they stood for at the mark.
pub fn Variables.widen(edit self, mark: Mark) -> Changes {
  var at_mark = Map<Text, Value?>(), held = Changes()
  for (name, before) in @history[mark..] {
    if not at_mark.has(name) { at_mark[name] = before }
    if before is some(value) { add_possibility(edit held, name, value) }
  }

  for name, before in at_mark {
    if @current.get(name) is some(value) { add_possibility(edit held, name, value) }
    if before is none and edit held.get(name) is some(value) { value = @or_unset(value) }
  }

  for name, value in held { @set(name, value) }
  held.filter((name, value) => at_mark[name] != value)
}

fn add_possibility(edit changes: Changes, name: Str, value: Value) {
  edit known = changes.get_or_insert(name, value)
  known = known.or_else(value)
}
