// What the checker knows about a Python value.
part joining

import ./axes { Axis, names_differ }
import ./kinds { Kind }
import ./positions { Along }
import ./reshaping { Length }
import ./syntax { Signature }
import ./slicing { Bounds }

pub type Value =
  | array(List<Axis>, Kind)  // With no axes, it's a single number or a Bool.
  | integer(Int)
  | length(Axis)  // Such as `energy.shape[0]`.
  | size(Axis)  // That of an array with just this axis, which `zeros` and the like don't follow.
  | slice(Bounds, Along, Along)  // With the axes of its start and its stop.
  | flag(Bool)
  | text(Text)
  | nothing
  | ellipsis
  | tuple(List<Value>)
  | list(List<Value>)
  | sequence(Axis, Value)  // Such as a range or a zip: the axis that it walks, and every item.
  | imported(Text)         // By its full name, such as numpy.sum.
  | function(Signature)
  | holder  // A dict, a set or the like, which was made with arrays of known axes in it.
  | not_array
  | unknown(Doubt, Identity)

// Why a shape is unknown, and what little is known of it.
pub data Doubt {
  reason: Text,
  last_axes: List<Axis> = [],  // These stretch to its last axes, as the tide's do in `tide * f()`.
  trace: Trace = :no_axes,
  along: Along = :any_axis,  // It may be a position on some path, as in `h if ready else None`.
}

// Which Python object an unknown value is, for the two that the checker has to recognize.
pub type Identity =
  | anonymous
  | bool_type       // It's Python's own `bool`, which is only followed as a dtype.
  | maybe_suppress  // It's an imported `suppress` on some paths, and something else on others.

pub fn unknown(take reason: Text) -> Value { :unknown(Doubt { reason }, :anonymous) }

// An array whose items may be anything.
pub fn plain(take shape: List<Axis>) -> Value { :array(shape, kinds.anything) }

// A single number that can't be a Bool.
pub fn position(take along: Along) -> Value { :array([], :positions(along)) }

pub spec fn is_numeric(value: Value) -> Bool {
  value is :array(_, _) | :integer(_) | :length(_) | :size(_) | :flag(_)
}

// All of an array's axes, or those that an unknown value is known to end with.
pub spec fn axes_in(value: Value) -> [Axis] {
  match value {
    :array(shape, _) => shape
    :unknown(doubt, _) => doubt.last_axes
    else => []
  }
}

// The axes that are known, which for an unknown value may not be all that it has.
pub fn Value.known_axes(self) -> List<Axis> {
  claim result == axes_in(self)

  if self is :unknown(doubt, _) { doubt.last_axes } else { @shape() else [] }
}

// Returns none unless this is known to be an array or a number.
pub fn Value.shape(self) -> List<Axis>? {
  claim (result is not none) == is_numeric(self)
  claim if result is some(shape) { shape == axes_in(self) }

  match self {
    :array(shape, _) => shape
    :integer(_) | :length(_) | :size(_) | :flag(_) => List<Axis>()
    else => none
  }
}

pub fn Value.is_number(self) -> Bool {
  self is :array([], :positions(_)) | :integer(_) | :length(_) | :size(_)
}

pub fn Value.kind(self) -> Kind {
  match self {
    :array(_, kind) => kind
    :integer(_) => :positions(:any_axis)
    :length(axis) | :size(axis) => :positions(positions.along(axis))
    :unknown(doubt, _) => :plain(doubt.along)
    else => kinds.anything
  }
}

// The axis that this belongs to, if it's used as a position.
pub fn Value.along(self) -> Along { @kind().along() }

// This value as a position along that axis, if it can be one. A written number or a length stays as
// it is.
pub fn Value.placed(take self, take along: Along) -> Value {
  claim is_alike(result, old self)

  match self {
    :array(shape, kind) => :array(shape, kind.placed(along))
    :unknown(doubt, identity) => :unknown(Doubt { ..doubt, along }, identity)
    else => self
  }
}

// This value with items of that kind, if it is or may be an array.
pub fn Value.holding(take self, take kind: Kind) -> Value {
  if self is :array(shape, _) { :array(shape, kind) } else { @placed(kind.along()) }
}

pub fn Value.is_mask(self) -> Bool { self is :array([_, ..], :bools) }

pub fn Value.is_positions(self) -> Bool { self is :array([_, ..], :positions(_)) }

pub fn Value.has_axes(self) -> Bool { self is :array(shape, _) and not shape.is_empty() }

// Whether this has any known axes, even on just one path, or holds an array that has.
pub fn Value.holds_axes(self) -> Bool {
  match self {
    :tuple(items) | :list(items) => items.any(item => item.holds_axes())
    :sequence(walked, item) => walked is not :blank or item.holds_axes()
    :holder => true
    :unknown(doubt, _) => doubt.trace is not :no_axes or not doubt.last_axes.is_empty()
    else => @has_axes()
  }
}

// What's known of something that isn't an array, and is made from these parts.
pub fn made_of(parts: [Value]) -> Value {
  if parts.any(part => part.holds_axes()) { :holder } else { :not_array }
}

// Whether this is something like a dict, which keeps whatever is stored in it as it is. A decorator
// may turn a function into any such thing.
pub fn Value.is_object(self) -> Bool {
  self is :holder | :not_array | :function(Signature { is_plain: false, .. })
}

// A longer name, such as `tides.today`, may be anything that's in a module.
pub fn Value.is_module(self) -> Bool { self is :imported(path) and not path.has('.') }

// Whether this is `contextlib.suppress`, or another module's, on some path.
pub fn Value.may_be_suppress(self) -> Bool {
  match self {
    :imported(path) => path.ends_with(".suppress")
    :unknown(_, identity) => identity is :maybe_suppress
    else => false
  }
}

// Reads a dtype, such as `bool`, `np.int32` or "int32".
pub fn Value.type_name(self) -> Str? {
  match self {
    :imported(path) => path.strip_prefix("numpy.") else path.strip_prefix("builtins.")
    :text(name) => name
    :unknown(_, :bool_type) => "bool"
    else => none
  }
}

pub fn Value.as_integer(self) -> Int? {
  if self is :integer(number) { number } else { none }
}

// The items of a list or a tuple, or else just this value.
pub fn Value.spread(self) -> List<Value> {
  if self is :tuple(items) | :list(items) { items } else { [self] }
}

// Reads an argument such as `axis=1` or `axis=(0, 2)`.
pub fn Value.as_integers(self) -> List<Int>? {
  items = @spread()
  numbers = items.filter_map(item => item.as_integer())
  if numbers.size == items.size { numbers } else { none }
}

// Reads a shape that's made of other arrays' lengths, as in `np.zeros(energy.shape)`. A plain
// number doesn't say which axis it means, unless it's 1.
pub fn Value.as_axes(self) -> List<Axis>? {
  lengths = @spread()
  shape = lengths.filter_map(length => match length {
    :length(axis) => some(axis)
    :integer(1) => some(Axis.blank)
    else => none
  })

  if shape.size == lengths.size { shape } else { none }
}

// Reads the new shape of a `reshape`.
pub fn Value.as_lengths(self) -> List<Length>? {
  items = @spread()
  lengths = items.filter_map(item => item.as_length())
  if lengths.size == items.size { lengths } else { none }
}

fn Value.as_length(self) -> Length? {
  match self {
    :integer(-1) => :rest
    :integer(number) => :number(number)
    :length(axis) | :size(axis) => :of_axis(axis)
    else => none
  }
}

// The axis that a loop over this walks, or a blank one. It has no length, since `zip` takes any.
pub fn Value.walked(self) -> Axis {
  match self {
    :array([first, ..], _) => first.with_length(none)
    :sequence(walked, _) => walked
    else => :blank
  }
}

// What a loop over this gives each time.
pub fn Value.item(self, line: Size) -> Value {
  match self {
    :array(shape, kind) if not shape.is_empty() => :array(shape[1..], kind)
    :sequence(_, item) => item
    :tuple(items) | :list(items) if not items.is_empty() => {
      var item = copy items[0]
      for other in items[1..] { item = item.or_else(other) }
      item
    }
    else => unknown_from([self], "taking the items of this", line).placed(@along())
  }
}

// What each of `count` names gets from unpacking this. `star` is the place of one that has a *.
pub fn Value.unpacked(self, count: Size, star: Size?, line: Size) -> List<Value> {
  :tuple(items) | :list(items) = self else return List.filled(count, @item(line))
  if items.size == count { return items }

  // Any item's shape is allowed for, but a position only has the axis of its own item.
  item = @item(line)
  List.filled_by(count, at => {
    own = if star is some(place) and at > place { at + items.size - count } else { at }
    item.placed(items.get(own)?.along() else :any_axis)
  })
}

pub fn unfamiliar(what: Str, line: Size) -> Value { unknown(no_rule(what, line)) }

pub fn no_rule(what: Str, line: Size) -> Text { "no rule for {what} on line {line}" }

// The result of an operation that has no rule for these operands. If one of them is unknown
// already, its reason is the more useful.
pub fn unknown_from(operands: [Value], what: Str, line: Size) -> Value {
  claim result is :unknown(..) and axes_in(result).size == 0

  unknown_because(reason_from(operands, what, line), operands)
}

// An unknown value that's worked out from these, by a rule that can't follow their traces.
pub fn unknown_because(take reason: Text, sources: [Value]) -> Value {
  trace: Trace = if sources.any(source => source.is_traced()) { :mixed } else { :no_axes }
  :unknown(Doubt { reason, trace }, :anonymous)
}

pub fn reason_from(operands: [Value], what: Str, line: Size) -> Text {
  for operand in operands {
    if operand is :unknown(doubt, _) { return doubt.reason }
  }

  no_rule(what, line)
}

// What a variable may be relied on to hold. A list's items can change behind its name, and tuples
// in tuples could double in size on every line.
pub fn Value.stored(self) -> Value {
  match self {
    :list(items) => made_of(items)
    :tuple(items) =>
      :tuple(items.map(item => if item.is_container() { made_of([item]) } else { item }))
    :sequence(walked, item) => :sequence(walked, item.stored())
    else => self
  }
}

pub fn Value.is_container(self) -> Bool { self is :tuple(_) | :list(_) | :sequence(_, _) }
