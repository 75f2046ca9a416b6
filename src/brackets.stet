// What each value means between brackets, and whether it fits the axis that it's used on.
// slicing.stet then works out where the axes go.
import ./axes { Axis }
import ./positions { Along }
import ./slicing { Bounds, Index, Slice }
import ./values { Doubt, Value, plain, unknown_from }

// A lone `:`.
pub const whole_axis: Value =
  :slice(:known(Slice { start: none, stop: none, step: 1 }), :any_axis, :any_axis)

pub fn bounds(start: Value, stop: Value, step: Value) -> Bounds {
  if [start, stop, step].any(part => part is not (:integer(_) | :nothing)) or step == :integer(0) {
    return :unknown
  }

  :known(Slice {
    start: start.as_integer(),
    stop: stop.as_integer(),
    step: step.as_integer() else 1,
  })
}

// The bounds of `start:start + 1`.
pub fn bounds_of_one(start: Value) -> Bounds {
  :integer(at) = start else return :one_item
  :known(Slice { start: at, stop: at.checked_add(1), step: 1 })
}

pub fn subscript(owner: Value, key: Value, line: Size) -> Value {
  claim if succeeds and (owner is :unknown(..) or key is :unknown(..)) { result is :unknown(..) }
  claim if succeeds and key is :tuple(parts) and parts.any(part => part is :unknown(..)) {
    result is :unknown(..)
  }

  // A single Bool isn't a position, and nor is a value whose items may be anything.
  claim if succeeds and key is :array(_, :plain(_)) | :array([], :bools) | :flag(_) {
    result is :unknown(..)
  }

  // An array's names go where the indexes say. It's only refused for one that's out of range, for a
  // mask or a position on another axis, or where arrays can't be lined up.
  claim if owner is :array(shape, _) {
    parts = if key is :tuple(items) { items } else { [key] }
    meant = parts.filter_map(part => index_meant(part))
    if fails {
      slicing.is_out_of_range(shape, meant)
        or is_misplaced(shape, parts, meant)
        or slicing.is_unaligned(shape, meant)
    } else if result is :array(left, _) {
      meant.size == parts.size and slicing.is_selected(shape, meant, left)
    } else {
      result is :unknown(..)
        and (meant.size < parts.size
          or slicing.may_be_unknown(shape, meant)
          or slicing.is_unfollowed(shape, meant)
          or parts.any(part => is_in_doubt(part)))
    }
  }

  // No shape is known if a mask or a position is on an axis with another name, on any path.
  claim if succeeds and owner is :array(shape, _) and result is not :unknown(..) {
    parts = if key is :tuple(items) { items } else { [key] }
    meant = parts.filter_map(part => index_meant(part))
    all_fit(shape, parts, meant)
  }

  // What's taken from an array has the same kind of items, and positions keep their axis.
  claim if succeeds and owner is :array(_, kind) {
    result.along() == kind.along() and if result is :array(_, kept) { kept == kind } else { true }
  }

  keys = keys_in(key)
  match (owner, key) {
    (:tuple(items), :integer(at)) if -items.size <= at < items.size =>
      return items[at.floor_mod(items.size)]
    (:tuple(items), :slice(:known(slice), _, _)) =>
      return :tuple(slice.positions(items.size).map(at => items[at]))
    (:array(shape, kind), _) => {
      indexes = keys.filter_map(each => as_index(each))
      if indexes.size == keys.size and index_array(shape, keys, indexes) is some(value) {
        return value.holding(kind)
      }
    }
    else => {}
  }

  // Whatever is taken from an array of positions still counts along its axis.
  unknown_from([owner] + keys, "this indexing", line).placed(owner.along())
}

// What's between the commas.
fn keys_in(key: Value) -> List<Value> {
  if key is :tuple(items) { items } else { [key] }
}

// `indexes` has what each of the keys means. Fails for the leftmost that doesn't fit its axis.
fn index_array(shape: [Axis], keys: [Value], indexes: [Index]) -> Value? {
  require indexes.size == keys.size
  proved require every at, key in keys { index_meant(key) == indexes[at] }
  claim if fails {
    slicing.is_out_of_range(shape, indexes)
      or is_misplaced(shape, keys, indexes)
      or slicing.is_unaligned(shape, indexes)
  }

  claim if succeeds {
    if result is some(:array(left, _)) {
      slicing.is_selected(shape, indexes, left)
        and all_fit(shape, keys, indexes)
        and not keys.any(key => key is :array(_, :plain(_)) | :unknown(..))
    } else {
      result is none | some(:unknown(..))
        and (slicing.may_be_unknown(shape, indexes)
          or slicing.is_unfollowed(shape, indexes)
          or keys.any(key => is_in_doubt(key)))
    }
  }

  for at, used in slicing.axes_used(shape, indexes) {
    invariant every done in 0..at {
      every along in positions_in(keys[done]) {
        along is :several or positions.fits(along, slicing.axis_under(shape, indexes, done))
      }
    }

    indexes[at].check_use(used)
    for along in position_axes(keys[at]) { along.check_use(used.first() else :blank) }
  }

  is_exact = not keys.any(key => key is :array(_, :plain(_)) | :unknown(..))
  indexed = if is_exact { slicing.select(shape, indexes) } else { none }
  if keys.any(key => position_axes(key).has(:several)) { return ambiguous() }

  plain(try indexed)
}

// What's indexed by a position whose paths give it different axes. No label can vouch for it.
fn ambiguous() -> Value {
  :unknown(Doubt { reason: values.axes_differ, trace: :mixed }, :anonymous)
}

// The result of `take_along_axis`, along the axis at this place.
pub fn take_along(shape: [Axis], indices: Value, at: Size) -> Value? {
  require at < shape.size

  // No shape is known unless they're positions that fit the axis, on every path.
  claim if succeeds and result is some(value) and value is not :unknown(..) {
    indices is :array(_, :positions(along)) and positions.fits(along, shape[at])
  }

  indices.along().check_use(shape[at])
  taken = if indices is :array(own, :positions(_)) {
    slicing.take_along(shape, own, at)
  } else {
    none
  }

  if indices.along() is :several { ambiguous() } else { plain(try taken) }
}

// The axes on which `owner[key]` uses a position that isn't known. A mask counts as a blank axis,
// since it's no use of a position, but may be made from one.
pub fn axes_indexed(owner: Value, key: Value) -> List<Axis> {
  :array(shape, _) = owner else return []
  indexes = keys_in(key).filter_map(each => as_index(each))
  if indexes.size < keys_in(key).size { return [] }
  var found = List<Axis>()
  for at, used in slicing.axes_used(shape, indexes) {
    if indexes[at] is :mask(_) { found.push(:blank) }
    if counts_as_position(indexes[at]) { found.extend(used) }
  }

  found
}

// Whether a lambda or a generator that has this index is taken to index by a position. Of those
// that are known in full, only `0:1` is, as if it were `h:h + 1`.
table counts_as_position(index: Index) -> Bool {
  :item(none) or :positions(_) => true
  :slice(:unknown | :one_item) => true
  :slice(:known(Slice { start: some(0), stop: some(1), .. })) => true
  else                         => false
}

spec fn all_fit(shape: [Axis], keys: [Value], indexes: [Index]) -> Bool {
  (every at, key in keys {
    every along in positions_in(key) {
      positions.fits(along, slicing.axis_under(shape, indexes, at))
    }
  }) and every at, each in indexes { slicing.suits(each, slicing.axes_under(shape, indexes, at)) }
}

spec fn is_misplaced(shape: [Axis], keys: [Value], indexes: [Index]) -> Bool {
  (any at, key in keys {
    any along in positions_in(key) {
      along is :axis(_) and not positions.fits(along, slicing.axis_under(shape, indexes, at))
    }
  })
    or any at, each in indexes {
      not slicing.suits(each, slicing.axes_under(shape, indexes, at))
    }
}

// Whether this is only a position on some paths, or has one with different axes on different paths.
spec fn is_in_doubt(key: Value) -> Bool {
  key is :array(_, :plain(_)) | :unknown(..) or positions_in(key).has(:several)
}

spec fn positions_in(key: Value) -> [Along] {
  match key {
    :slice(_, start, stop) => [start, stop]
    :array(_, :positions(along) | :plain(along)) | :unknown(Doubt { along, .. }, _) => [along]
    :length(:named(name, _)) | :size(:named(name, _)) => [:axis(name)]
    else => [:any_axis]
  }
}

// The axes of the positions in one index, from left to right.
fn position_axes(key: Value) -> List<Along> {
  claim result == positions_in(key)

  if key is :slice(_, start, stop) { [start, stop] } else { [key.along()] }
}

spec fn index_meant(value: Value) -> Index? {
  if value is :nothing { return :new_axis }
  if value is :ellipsis { return :ellipsis }
  if value is :slice(slice, _, _) { return :slice(slice) }
  if value is :integer(at) { return :item(at) }
  if value is :array(own, :bools) and own.size > 0 { return :mask(own) }
  if value is :array(own, :positions(_)) and own.size > 0 { return :positions(own) }
  if value is :list(items) and items.all(item => item is :integer(_)) {
    return :numbers(items.filter_map(item => item.as_integer()))
  }

  if value is :array([], :positions(_)) | :length(_) | :size(_)
      or positions_in(value) != [:any_axis] {
    :item(none)
  } else {
    none
  }
}

// Returns none for a single Bool, and for anything that may take any number of axes.
pub fn as_index(key: Value) -> Index? {
  claim result == index_meant(key)

  match key {
    :integer(at) => :item(at)
    :array([], :positions(_)) | :length(_) | :size(_) => :item(none)
    :array(own, :bools) if key.has_axes() => :mask(own)
    :array(own, :positions(_)) => :positions(own)
    :list(_) => :numbers(try key.as_integers())
    :slice(slice, _, _) => :slice(slice)
    :nothing => :new_axis
    :ellipsis => :ellipsis
    _ if key.along() is not :any_axis => :item(none)  // It's a position on some path.
    else => none
  }
}
