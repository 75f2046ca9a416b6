// What the checker knows about a Python value.
import ./axes { Axis }

pub type Value =
  | array(List<Axis>)  // With no axes, it's a single number.
  | integer(Int)
  | flag(Bool)
  | text(Text)
  | nothing
  | ellipsis
  | tuple(List<Value>)
  | list(List<Value>)
  | imported(Text)  // By its full name, such as numpy.sum.
  | not_array
  | unknown(Text)  // It holds the reason.

// Returns none unless this is known to be an array or a number.
pub fn Value.shape(self) -> List<Axis>? {
  match self {
    :array(shape) => shape
    :integer(_) | :flag(_) => List<Axis>()
    else => none
  }
}

pub fn Value.has_axes(self) -> Bool { self is :array(shape) and not shape.is_empty() }

// Reads an argument such as `axis=1` or `axis=(0, 2)`.
pub fn Value.integers(self) -> List<Int>? {
  if self is :integer(number) { return [number] }
  :tuple(items) | :list(items) = self else return none
  numbers = items.filter_map(item => if item is :integer(number) { number } else { none })
  if numbers.size == items.size { numbers } else { none }
}

pub fn unfamiliar(what: Str, line: Size) -> Value { :unknown("no rule for {what} on line {line}") }

// The result of an operation that has no rule for these operands. If one of them is unknown
// already, its reason is the more useful.
pub fn unknown_from(operands: [Value], what: Str, line: Size) -> Value {
  claim result is :unknown(_)

  for operand in operands {
    if operand is :unknown(reason) { return :unknown(reason) }
  }

  unfamiliar(what, line)
}

// What a variable may be relied on to hold. A list's items can change behind its name, and tuples
// in tuples could double in size on every line.
pub fn Value.stored(self) -> Value {
  match self {
    :list(_) => :not_array
    :tuple(items) =>
      :tuple(items.map(item => if item is :tuple(_) | :list(_) { :not_array } else { item }))
    else => self
  }
}

// The result of arithmetic, or of anything else that works item by item.
pub fn combine(operands: [Value], line: Size) -> Value {
  // One unknown operand makes the result unknown.
  claim if succeeds and operands.any(operand => operand is :unknown(_)) { result is :unknown(_) }

  var shape = List<Axis>()
  for operand in operands {
    if operand.shape() is some(known) { shape = axes.broadcast(shape, known) }
  }

  if operands.all(operand => operand.shape() is not none) { return :array(shape) }
  unknown_from(operands, "arithmetic on something that isn't a labelled array", line)
}

// The axes of `target` after `target += value`, which changes an array in place but replaces a
// number.
pub fn update(target: Value, value: Value, line: Size) -> Value {
  if target is :array(shape) and not shape.is_empty() and value.shape() is some(added) {
    return :array(axes.fill(shape, added))
  }

  combine([target, value], line)
}
