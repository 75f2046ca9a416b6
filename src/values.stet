// What the checker knows about a Python value.
part joining

import ./axes { Axis, clashes, fits_in, from_end, names_differ }
import ./kinds { Kind }
import ./positions { Along }
import ./reshaping { Length }
import ./slicing { Index, Slice }
import ./syntax { Operator, Signature }

pub type Value =
  | array(List<Axis>, Kind)  // With no axes, it's a single number or a Bool.
  | integer(Int)
  | length(Axis)  // Such as `energy.shape[0]`.
  | size(Axis)  // That of an array with just this axis, which `zeros` and the like don't follow.
  | slice(Slice?, Along, Along)  // With the axes of its start and its stop.
  | flag(Bool)
  | text(Text)
  | nothing
  | ellipsis
  | tuple(List<Value>)
  | list(List<Value>)
  | sequence(Axis, Value)  // Such as a range or a zip: the axis that it walks, and every item.
  | imported(Text)         // By its full name, such as numpy.sum.
  | function(Signature)
  | holder  // A dict, a set or the like, which was made with arrays of known axes in it.
  | not_array
  | unknown(Doubt)

// Why a shape is unknown, and what little is known of it.
pub data Doubt {
  reason: Text,
  last_axes: List<Axis> = [],  // These stretch to its last axes, as the tide's do in `tide * f()`.
  trace: Trace = :no_axes,
  along: Along = :any_axis,  // It may be a position on some path, as in `h if ready else None`.
  may_be_suppress: Bool = false,
  is_bool_type: Bool = false,  // It's Python's own `bool`, which is only followed as a dtype.
}

pub fn unknown(take reason: Text) -> Value { :unknown(Doubt { reason }) }

// An array whose items may be anything.
pub fn plain(take shape: List<Axis>) -> Value { :array(shape, kinds.anything) }

// A single number that can't be a Bool.
pub fn position(take along: Along) -> Value { :array([], :positions(along)) }

pub spec fn is_numeric(value: Value) -> Bool {
  value is :array(_, _) | :integer(_) | :length(_) | :size(_) | :flag(_)
}

// All of an array's axes, or those that an unknown value is known to end with.
pub spec fn axes_in(value: Value) -> [Axis] {
  match value {
    :array(shape, _) => shape
    :unknown(doubt) => doubt.last_axes
    else => []
  }
}

// The axes that are known, which for an unknown value may not be all that it has.
pub fn Value.known_axes(self) -> List<Axis> {
  claim result == axes_in(self)

  if self is :unknown(doubt) { doubt.last_axes } else { @shape() else [] }
}

// Returns none unless this is known to be an array or a number.
pub fn Value.shape(self) -> List<Axis>? {
  claim (result is not none) == is_numeric(self)
  claim if result is some(shape) { shape == axes_in(self) }

  match self {
    :array(shape, _) => shape
    :integer(_) | :length(_) | :size(_) | :flag(_) => List<Axis>()
    else => none
  }
}

pub fn Value.is_number(self) -> Bool {
  self is :array([], :positions(_)) | :integer(_) | :length(_) | :size(_)
}

pub fn Value.kind(self) -> Kind {
  match self {
    :array(_, kind) => kind
    :integer(_) => :positions(:any_axis)
    :length(axis) | :size(axis) => :positions(positions.along(axis))
    :unknown(doubt) => :plain(doubt.along)
    else => kinds.anything
  }
}

// The axis that this belongs to, if it's used as a position.
pub fn Value.along(self) -> Along { @kind().along() }

// This value as a position along that axis, if it can be one. A written number or a length stays as
// it is.
pub fn Value.placed(take self, take along: Along) -> Value {
  claim is_alike(result, old self)

  match self {
    :array(shape, kind) => :array(shape, kind.placed(along))
    :unknown(doubt) => :unknown(Doubt { ..doubt, along })
    else => self
  }
}

// This value with items of that kind, if it is or may be an array.
pub fn Value.holding(take self, take kind: Kind) -> Value {
  if self is :array(shape, _) { :array(shape, kind) } else { @placed(kind.along()) }
}

pub fn Value.is_mask(self) -> Bool { self is :array([_, ..], :bools) }

pub fn Value.is_positions(self) -> Bool { self is :array([_, ..], :positions(_)) }

pub fn Value.has_axes(self) -> Bool { self is :array(shape, _) and not shape.is_empty() }

// Whether this has any known axes, even on just one path, or holds an array that has.
pub fn Value.holds_axes(self) -> Bool {
  match self {
    :tuple(items) | :list(items) => items.any(item => item.holds_axes())
    :sequence(walked, item) => walked is not :blank or item.holds_axes()
    :holder => true
    :unknown(doubt) => doubt.trace is not :no_axes or not doubt.last_axes.is_empty()
    else => @has_axes()
  }
}

// What's known of something that isn't an array, and is made from these parts.
pub fn made_of(parts: [Value]) -> Value {
  if parts.any(part => part.holds_axes()) { :holder } else { :not_array }
}

// Whether this is something like a dict, which keeps whatever is stored in it as it is. A decorator
// may turn a function into any such thing.
pub fn Value.is_object(self) -> Bool {
  self is :holder | :not_array | :function(Signature { is_plain: false, .. })
}

// A longer name, such as `tides.today`, may be anything that's in a module.
pub fn Value.is_module(self) -> Bool { self is :imported(path) and not path.has('.') }

// Whether this is `contextlib.suppress`, or another module's, on some path.
pub fn Value.may_be_suppress(self) -> Bool {
  match self {
    :imported(path) => path.ends_with(".suppress")
    :unknown(doubt) => doubt.may_be_suppress
    else => false
  }
}

// Reads a dtype, such as `bool`, `np.int32` or "int32".
pub fn Value.type_name(self) -> Str? {
  match self {
    :imported(path) => path.strip_prefix("numpy.") else path.strip_prefix("builtins.")
    :text(name) => name
    :unknown(doubt) if doubt.is_bool_type => "bool"
    else => none
  }
}

pub fn Value.as_integer(self) -> Int? {
  if self is :integer(number) { number } else { none }
}

// The items of a list or a tuple, or else just this value.
pub fn Value.spread(self) -> List<Value> {
  if self is :tuple(items) | :list(items) { items } else { [self] }
}

// Reads an argument such as `axis=1` or `axis=(0, 2)`.
pub fn Value.as_integers(self) -> List<Int>? {
  items = @spread()
  numbers = items.filter_map(item => item.as_integer())
  if numbers.size == items.size { numbers } else { none }
}

// Reads a shape that's made of other arrays' lengths, as in `np.zeros(energy.shape)`. A plain
// number doesn't say which axis it means, unless it's 1.
pub fn Value.as_axes(self) -> List<Axis>? {
  lengths = @spread()
  shape = lengths.filter_map(length => match length {
    :length(axis) => some(axis)
    :integer(1) => some(Axis.blank)
    else => none
  })

  if shape.size == lengths.size { shape } else { none }
}

// Reads the new shape of a `reshape`.
pub fn Value.as_lengths(self) -> List<Length>? {
  items = @spread()
  lengths = items.filter_map(item => item.as_length())
  if lengths.size == items.size { lengths } else { none }
}

fn Value.as_length(self) -> Length? {
  match self {
    :integer(-1) => :rest
    :integer(number) => :number(number)
    :length(axis) | :size(axis) => :of_axis(axis)
    else => none
  }
}

// The axis that a loop over this walks, or a blank one. It has no length, since `zip` takes any.
pub fn Value.walked(self) -> Axis {
  match self {
    :array([first, ..], _) => first.with_length(none)
    :sequence(walked, _) => walked
    else => :blank
  }
}

// What a loop over this gives each time.
pub fn Value.item(self, line: Size) -> Value {
  match self {
    :array(shape, kind) if not shape.is_empty() => :array(shape[1..], kind)
    :sequence(_, item) => item
    :tuple(items) | :list(items) if not items.is_empty() => {
      var item = copy items[0]
      for other in items[1..] { item = item.or_else(other) }
      item
    }
    else => unknown_from([self], "taking the items of this", line).placed(@along())
  }
}

// What each of `count` names gets from unpacking this. `star` is the place of one that has a *.
pub fn Value.unpacked(self, count: Size, star: Size?, line: Size) -> List<Value> {
  :tuple(items) | :list(items) = self else return List.filled(count, @item(line))
  if items.size == count { return items }

  // Any item's shape is allowed for, but a position only has the axis of its own item.
  item = @item(line)
  List.filled_by(count, at => {
    own = if star is some(place) and at > place { at + items.size - count } else { at }
    item.placed(items.get(own)?.along() else :any_axis)
  })
}

pub fn unfamiliar(what: Str, line: Size) -> Value { unknown(no_rule(what, line)) }

pub fn no_rule(what: Str, line: Size) -> Text { "no rule for {what} on line {line}" }

// The result of an operation that has no rule for these operands. If one of them is unknown
// already, its reason is the more useful.
pub fn unknown_from(operands: [Value], what: Str, line: Size) -> Value {
  claim result is :unknown(_) and axes_in(result).size == 0

  unknown_because(reason_from(operands, what, line), operands)
}

// An unknown value that's worked out from these, by a rule that can't follow their traces.
pub fn unknown_because(take reason: Text, sources: [Value]) -> Value {
  trace: Trace = if sources.any(source => source.is_traced()) { :mixed } else { :no_axes }
  :unknown(Doubt { reason, trace })
}

pub fn reason_from(operands: [Value], what: Str, line: Size) -> Text {
  for operand in operands {
    if operand is :unknown(doubt) { return doubt.reason }
  }

  no_rule(what, line)
}

// What a variable may be relied on to hold. A list's items can change behind its name, and tuples
// in tuples could double in size on every line.
pub fn Value.stored(self) -> Value {
  match self {
    :list(items) => made_of(items)
    :tuple(items) =>
      :tuple(items.map(item => if item.is_container() { made_of([item]) } else { item }))
    :sequence(walked, item) => :sequence(walked, item.stored())
    else => self
  }
}

pub fn Value.is_container(self) -> Bool { self is :tuple(_) | :list(_) | :sequence(_, _) }

pub fn bounds(start: Value, stop: Value, step: Value) -> Slice? {
  if [start, stop, step].any(part => part is not (:integer(_) | :nothing)) or step == :integer(0) {
    return none
  }

  Slice { start: start.as_integer(), stop: stop.as_integer(), step: step.as_integer() else 1 }
}

pub fn subscript(owner: Value, key: Value, line: Size) -> Value {
  claim if succeeds and (owner is :unknown(_) or key is :unknown(_)) { result is :unknown(_) }
  claim if succeeds and key is :tuple(parts) and parts.any(part => part is :unknown(_)) {
    result is :unknown(_)
  }

  // A single Bool isn't a position, and nor is a value whose items may be anything.
  claim if succeeds and key is :array(_, :plain(_)) | :array([], :bools) | :flag(_) {
    result is :unknown(_)
  }

  // An array's names go where the indexes say. It's only refused for one that's out of range, for a
  // mask or a position on another axis, or where arrays can't be lined up.
  claim if owner is :array(shape, _) {
    parts = if key is :tuple(items) { items } else { [key] }
    meant = parts.filter_map(part => index_meant(part))
    if fails {
      slicing.is_out_of_range(shape, meant)
        or is_misplaced(shape, parts, meant)
        or slicing.is_unaligned(shape, meant)
    } else if result is :array(left, _) {
      meant.size == parts.size and slicing.is_selected(shape, meant, left)
    } else {
      result is :unknown(_)
        and (meant.size < parts.size
          or slicing.may_be_unknown(shape, meant)
          or slicing.is_unfollowed(shape, meant)
          or parts.any(part => is_in_doubt(part)))
    }
  }

  // No shape is known if a mask or a position is on an axis with another name, on any path.
  claim if succeeds and owner is :array(shape, _) and result is not :unknown(_) {
    parts = if key is :tuple(items) { items } else { [key] }
    meant = parts.filter_map(part => index_meant(part))
    all_fit(shape, parts, meant)
  }

  // What's taken from an array has the same kind of items, and positions keep their axis.
  claim if succeeds and owner is :array(_, kind) {
    result.along() == kind.along() and if result is :array(_, kept) { kept == kind } else { true }
  }

  keys = key.as_keys()
  match (owner, key) {
    (:tuple(items), :integer(at)) if -items.size <= at < items.size =>
      return items[at.floor_mod(items.size)]
    (:tuple(items), :slice(some(slice), _, _)) if slice.positions(items.size) is some(taken) =>
      return :tuple(taken.map(at => items[at]))
    (:array(shape, kind), _) => {
      indexes = keys.filter_map(each => each.as_index())
      if indexes.size == keys.size and index_array(shape, keys, indexes) is some(value) {
        return value.holding(kind)
      }
    }
    else => {}
  }

  // Whatever is taken from an array of positions still counts along its axis.
  unknown_from([owner] + keys, "this indexing", line).placed(owner.along())
}

// What's between the commas, if this is in brackets.
fn Value.as_keys(self) -> List<Value> {
  if self is :tuple(items) { items } else { [self] }
}

// `indexes` has what each of the keys means. Fails for the leftmost that doesn't fit its axis.
fn index_array(shape: [Axis], keys: [Value], indexes: [Index]) -> Value? {
  require indexes.size == keys.size
  proved require every at, key in keys { index_meant(key) == indexes[at] }
  claim if fails {
    slicing.is_out_of_range(shape, indexes)
      or is_misplaced(shape, keys, indexes)
      or slicing.is_unaligned(shape, indexes)
  }

  claim if succeeds {
    if result is some(:array(left, _)) {
      slicing.is_selected(shape, indexes, left)
        and all_fit(shape, keys, indexes)
        and not keys.any(key => key is :array(_, :plain(_)) | :unknown(_))
    } else {
      result is none | some(:unknown(_))
        and (slicing.may_be_unknown(shape, indexes)
          or slicing.is_unfollowed(shape, indexes)
          or keys.any(key => is_in_doubt(key)))
    }
  }

  for at, used in slicing.axes_used(shape, indexes) {
    invariant every done in 0..at {
      every along in positions_in(keys[done]) {
        along is :several or positions.fits(along, slicing.axis_under(shape, indexes, done))
      }
    }

    indexes[at].check_use(used)
    for along in keys[at].positions() { along.check_use(used.first() else :blank) }
  }

  is_exact = not keys.any(key => key is :array(_, :plain(_)) | :unknown(_))
  indexed = if is_exact { slicing.select(shape, indexes) } else { none }
  if keys.any(key => key.positions().has(:several)) { return ambiguous() }

  plain(try indexed)
}

// What's indexed by a position whose paths give it different axes. No label can vouch for it.
fn ambiguous() -> Value { :unknown(Doubt { reason: axes_differ, trace: :mixed }) }

// The key in brackets that does what `take` does along the axis at this place. There's none for a
// mask, which `take` reads as 0s and 1s.
pub fn key_along(at: Size, indices: Value) -> Value? {
  :item(_) | :positions(_) | :numbers(_) = try indices.as_index() else return none
  whole = Value.slice(Slice { start: none, stop: none, step: 1 }, :any_axis, :any_axis)
  :tuple(List.filled(at, whole) + [indices])
}

// The result of `take_along_axis`, along the axis at this place.
pub fn take_along(shape: [Axis], indices: Value, at: Size) -> Value? {
  require at < shape.size

  // No shape is known unless they're positions that fit the axis, on every path.
  claim if succeeds and result is some(value) and value is not :unknown(_) {
    indices is :array(_, :positions(along)) and positions.fits(along, shape[at])
  }

  indices.along().check_use(shape[at])
  taken = if indices is :array(own, :positions(_)) {
    slicing.take_along(shape, own, at)
  } else {
    none
  }

  if indices.along() is :several { ambiguous() } else { plain(try taken) }
}

// The axes on which `owner[key]` uses a position that isn't known. A mask counts as a blank axis,
// since it's no use of a position, but may be made from one.
pub fn axes_indexed(owner: Value, key: Value) -> List<Axis> {
  :array(shape, _) = owner else return []
  indexes = key.as_keys().filter_map(each => each.as_index())
  if indexes.size < key.as_keys().size { return [] }
  var found = List<Axis>()
  for at, used in slicing.axes_used(shape, indexes) {
    if indexes[at] is :mask(_) { found.push(:blank) }

    // `h:h + 1` looks like `0:1` by now.
    if indexes[at] is :item(none)
        | :positions(_)
        | :slice(none | some(Slice { start: some(0), stop: some(1), .. })) {
      found.extend(used)
    }
  }

  found
}

spec fn all_fit(shape: [Axis], keys: [Value], indexes: [Index]) -> Bool {
  (every at, key in keys {
    every along in positions_in(key) {
      positions.fits(along, slicing.axis_under(shape, indexes, at))
    }
  }) and every at, each in indexes { slicing.suits(each, slicing.axes_under(shape, indexes, at)) }
}

spec fn is_misplaced(shape: [Axis], keys: [Value], indexes: [Index]) -> Bool {
  (any at, key in keys {
    any along in positions_in(key) {
      along is :axis(_) and not positions.fits(along, slicing.axis_under(shape, indexes, at))
    }
  })
    or any at, each in indexes {
      not slicing.suits(each, slicing.axes_under(shape, indexes, at))
    }
}

// Whether this is only a position on some paths, or has one with different axes on different paths.
spec fn is_in_doubt(key: Value) -> Bool {
  key is :array(_, :plain(_)) | :unknown(_) or positions_in(key).has(:several)
}

spec fn positions_in(key: Value) -> [Along] {
  match key {
    :slice(_, start, stop) => [start, stop]
    :array(_, :positions(along) | :plain(along)) | :unknown(Doubt { along, .. }) => [along]
    :length(:named(name, _)) | :size(:named(name, _)) => [:axis(name)]
    else => [:any_axis]
  }
}

// The axes of the positions in one index, from left to right.
fn Value.positions(self) -> List<Along> {
  claim result == positions_in(self)

  if self is :slice(_, start, stop) { [start, stop] } else { [@along()] }
}

spec fn index_meant(value: Value) -> Index? {
  if value is :nothing { return :new_axis }
  if value is :ellipsis { return :ellipsis }
  if value is :slice(slice, _, _) { return :slice(slice) }
  if value is :integer(at) { return :item(at) }
  if value is :array(own, :bools) and own.size > 0 { return :mask(own) }
  if value is :array(own, :positions(_)) and own.size > 0 { return :positions(own) }
  if value is :list(items) and items.all(item => item is :integer(_)) {
    return :numbers(items.filter_map(item => item.as_integer()))
  }

  if value is :array([], :positions(_)) | :length(_) | :size(_)
      or positions_in(value) != [:any_axis] {
    :item(none)
  } else {
    none
  }
}

// Returns none for a single Bool, and for anything that may take any number of axes.
fn Value.as_index(self) -> Index? {
  claim result == index_meant(self)

  match self {
    :integer(at) => :item(at)
    :array([], :positions(_)) | :length(_) | :size(_) => :item(none)
    :array(own, :bools) if @has_axes() => :mask(own)
    :array(own, :positions(_)) => :positions(own)
    :list(_) => :numbers(try @as_integers())
    :slice(slice, _, _) => :slice(slice)
    :nothing => :new_axis
    :ellipsis => :ellipsis
    _ if @along() is not :any_axis => :item(none)  // It's a position on some path.
    else => none
  }
}
