// The rules for `array[...]`.
part selecting

import ./axes { Axis, Clash, from_end }
import ./misfits { Misfit }
import ./reshaping { BadAxis }

pub data Slice { start: Int?, stop: Int?, step: Int } where step != 0

// What's known of a slice's start, stop and step.
pub type Bounds =
  | known(Slice)
  | one_item  // It's `h:h + 1`, for an h that isn't a known number.
  | unknown

// One of the items between the brackets.
pub type Index =
  | item(Int?)  // It's none if the number isn't known.
  | slice(Bounds)
  | new_axis
  | ellipsis
  | mask(List<Axis>)
  | positions(List<Axis>)  // An array of them, with its own axes.
  | numbers(List<Int>)     // A written list.

spec fn width_of(each: Index) -> Int {
  if each is :mask(own) { own.size } else if each is :new_axis | :ellipsis { 0 } else { 1 }
}

// How many of the array's axes this takes, unless it's an ellipsis.
fn Index.width(self) -> Size {
  claim result == width_of(self)

  match self {
    :item(_) | :slice(_) | :positions(_) | :numbers(_) => 1
    :new_axis | :ellipsis => 0
    :mask(own) => own.size
  }
}

// How many of `length` items the slice takes, by Python's rules.
pub fn Slice.count(self, length: Size) -> Size {
  (low, high) = @edges(length)
  start = @start.map(at => bound(at, length, low, high))
  stop = @stop.map(at => bound(at, length, low, high))
  distance = if @step > 0 {
    (stop else high) - (start else low)
  } else {
    (start else high) - (stop else low)
  }

  if distance <= 0 { 0 } else { 1 + ((distance - 1) / @step).abs() }
}

// The positions that the slice takes.
pub fn Slice.positions(self, length: Size) -> List<Int> {
  (low, high) = @edges(length)
  first = @start.map(at => bound(at, length, low, high)) else (if @step > 0 { low } else { high })
  List.filled_by(@count(length), taken => first + taken * @step)
}

fn Slice.edges(self, length: Size) -> (Int, Int) {
  if @step > 0 { (0, length) } else { (-1, length - 1) }
}

// Python moves a bound that's outside a sequence to its edge.
fn bound(at: Int, length: Size, low: Int, high: Int) -> Int {
  (if at < 0 { at + length } else { at }).clamp(low, high)
}

// How many axes an ellipsis stands for: all that no other index takes.
spec fn skipped(shape: [Axis], indexes: [Index]) -> Int {
  shape.size - indexes.sum(each => width_of(each))
}

// How many of the array's axes the first `count` indexes take.
spec fn taken(shape: [Axis], indexes: [Index], count: Int) -> Int {
  if count <= 0 or count > indexes.size { return 0 }
  taken(shape, indexes, count - 1) + match indexes[count - 1] {
    :item(_) | :slice(_) | :positions(_) | :numbers(_) => 1
    :new_axis => 0
    :ellipsis => skipped(shape, indexes)
    :mask(own) => own.size
  }
}

// How many of the result's axes they make, apart from those that arrays leave.
spec fn made(shape: [Axis], indexes: [Index], count: Int) -> Int {
  if count <= 0 or count > indexes.size { return 0 }
  made(shape, indexes, count - 1) + match indexes[count - 1] {
    :item(_) | :mask(_) | :positions(_) | :numbers(_) => 0
    :slice(_) | :new_axis => 1
    :ellipsis => skipped(shape, indexes)
  }
}

spec fn has_no_item(axis: Axis, number: Int?) -> Bool {
  length: Int = match axis {
    :blank => 1
    :named(_, some(given)) => given
    :named(_, none) => return false
  }

  number is some(at) and (at >= length or at < -length)
}

spec fn same_name(before: Axis, after: Axis) -> Bool {
  axes.keeps_name(before, after) and axes.keeps_name(after, before)
}

// Whether the index at this position has done its part of `left`.
spec fn is_applied(shape: [Axis], indexes: [Index], at: Int, left: [Axis]) -> Bool {
  (from, to) = (taken(shape, indexes, at), made(shape, indexes, at))
  0 <= at < indexes.size and 0 <= from and 0 <= to and match indexes[at] {
    :item(number) => from < shape.size and not has_no_item(shape[from], number)
    :slice(_) => from < shape.size and to < left.size and same_name(shape[from], left[to])
    :mask(own) => from + own.size <= shape.size
    :positions(_) | :numbers(_) => from < shape.size
    :new_axis => to < left.size and left[to] == :blank
    :ellipsis => from + skipped(shape, indexes) <= shape.size
      and to + skipped(shape, indexes) <= left.size
      and every step in 0..skipped(shape, indexes) { left[to + step] == shape[from + step] }
  }
}

// Whether `left` has what each index makes, in order, and then the axes that no index reached.
pub spec fn is_indexed(shape: [Axis], indexes: [Index], left: [Axis]) -> Bool {
  (from, to) = (taken(shape, indexes, indexes.size), made(shape, indexes, indexes.size))
  (every at in 0..indexes.size { is_applied(shape, indexes, at, left) })
    and 0 <= from <= shape.size
    and 0 <= to <= left.size
    and left[to..] == shape[from..]
}

// Whether there are too many indexes, or one is past the end of its axis.
pub spec fn is_out_of_range(shape: [Axis], indexes: [Index]) -> Bool {
  skipped(shape, indexes) < 0 or any at, each in indexes {
    from = taken(shape, indexes, at)
    each is :item(number) and 0 <= from < shape.size and has_no_item(shape[from], number)
  }
}

// Whether there are two ellipses, or a slice of an axis that has no name.
pub spec fn may_be_unknown(shape: [Axis], indexes: [Index]) -> Bool {
  indexes.count(each => each is :ellipsis) > 1 or any at, each in indexes {
    each is :slice(_) and shape.get(taken(shape, indexes, at)) == :blank
  }
}

// The axes of `array[indexes]`, apart from those that arrays among the indexes leave. Returns none
// if the result would have a long axis with no name, or isn't valid Python.
fn index(shape: [Axis], indexes: [Index]) -> List<Axis>? {
  claim if succeeds and result is some(left) { is_indexed(shape, indexes, left) }
  claim if fails { is_out_of_range(shape, indexes) }
  claim if succeeds and result is none { may_be_unknown(shape, indexes) }
  claim if succeeds and result is not none {
    not is_out_of_range(shape, indexes) and indexes.count(each => each is :ellipsis) <= 1
  }

  used = indexes.sum(each => each.width())
  if used > shape.size { fail BadAxis.wrong_count(Size(used)) }
  if indexes.count(each => each is :ellipsis) > 1 { return none }

  var left = List<Axis>(), next = 0
  for done, each in indexes {
    invariant next == taken(shape, indexes, done) and left.size == made(shape, indexes, done)
    invariant next
      == indexes[..done].sum(one => width_of(one))
        + if indexes[..done].count(one => one is :ellipsis) > 0 { shape.size - used } else { 0 }
    invariant every at in 0..done { is_applied(shape, indexes, at, left) }

    match each {
      :new_axis => left.push(:blank)
      :ellipsis => {
        left.extend(shape[next..next + shape.size - used])
        next += shape.size - used
      }
      :item(number) => {
        if number is some(at) and lacks(shape[next], at) { fail Misfit.no_item(at, shape[next]) }
        next += 1
      }
      :slice(bounds) => {
        left.push(try cut(shape[next], bounds))
        next += 1
      }
      :mask(_) | :positions(_) | :numbers(_) => next += each.width()
    }
  }

  left + shape[next..]
}

fn lacks(axis: Axis, at: Int) -> Bool {
  axis.length() is some(length) and not -length <= at < length
}

// The axis that the index at this position is used on, which is blank for None and `...`.
pub spec fn axis_under(shape: [Axis], indexes: [Index], at: Int) -> Axis {
  from = taken(shape, indexes, at)
  if indexes.get(at) is some(:item(_) | :slice(_) | :positions(_)) and 0 <= from < shape.size {
    shape[from]
  } else {
    :blank
  }
}

// All the axes that the index at this position is used on.
pub spec fn axes_under(shape: [Axis], indexes: [Index], at: Int) -> [Axis] {
  (from, to) = (taken(shape, indexes, at), taken(shape, indexes, at + 1))
  if indexes.get(at) != :ellipsis and 0 <= from <= to <= shape.size { shape[from..to] } else { [] }
}

// The axes that each index is used on, which are none for None and `...`. The list ends before a
// number that's out of range, and is empty if the indexes can't be lined up with the axes.
pub fn axes_used(shape: [Axis], indexes: [Index]) -> List<List<Axis>> {
  claim result.size <= indexes.size
  claim every at, under in result {
    under == axes_under(shape, indexes, at) and under.size == width_of(indexes[at])
  }

  claim result.size == indexes.size
    or is_out_of_range(shape, indexes)
    or indexes.count(each => each is :ellipsis) > 1

  used = indexes.sum(each => each.width())
  if used > shape.size or indexes.count(each => each is :ellipsis) > 1 { return [] }

  var found = List<List<Axis>>(), next = 0
  for done, each in indexes {
    invariant next == taken(shape, indexes, done) and found.size == done

    if each is :item(some(at)) and lacks(shape[next], at) { break }
    found.push(shape[next..next + each.width()])
    next += if each is :ellipsis { shape.size - used } else { each.width() }
  }

  found
}

// This is the largest Size, and stands in for a length that no label gives. A slice that takes just
// one of that many items, as `:1` and `-1:` do, is taken to give one whatever the real length is.
const longest: Size = 1 << 56

fn cut(axis: Axis, bounds: Bounds) -> Axis? {
  // A slice never changes a name.
  claim if result is some(left) { same_name(axis, left) }
  claim if result is none { axis is :blank }

  whole = axis.length()
  length: Size? = match bounds {
    :known(slice) if whole is some(given) => slice.count(given)
    :known(slice) => if slice.count(longest) == 1 { 1 } else { none }
    :one_item => if whole == 0 { 0 } else { 1 }
    :unknown => none
  }

  if axis is :blank and length != 1 { none } else { axis.with_length(length) }
}
