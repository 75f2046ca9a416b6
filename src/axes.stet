// Named axes, and the rules for lining two arrays up.

pub type Axis =
  | blank               // It has length 1 and no name, as `x[:, None]` makes.
  | named(Text, Size?)  // The length is none if no label gives it.

pub fn Axis.title(self) -> Str? {
  match self {
    :blank => none
    :named(name, _) => name
  }
}

pub fn Axis.length(self) -> Size? {
  match self {
    :blank => 1
    :named(_, length) => length
  }
}

// An axis whose length isn't given counts as longer than 1.
pub fn Axis.is_single(self) -> Bool { @length() == 1 }

// A blank axis stays blank.
pub fn Axis.with_length(self, length: Size?) -> Axis {
  if self is :named(name, _) { :named(name, length) } else { :blank }
}

pub fn Axis.text(self) -> Text {
  match self {
    :blank => "1"
    :named(name, none) => name
    :named(name, some(length)) => "{name}={length}"
  }
}

pub fn describe(axes: [Axis]) -> Text { "({axes.map(axis => axis.text()).join(", ")})" }

// Two axes that were lined up and don't match.
pub data Clash { left: Axis, right: Axis }

pub spec fn names_differ(left: Axis, right: Axis) -> Bool {
  left is :named(one, _) and right is :named(other, _) and one != other
}

pub spec fn keeps_name(before: Axis, after: Axis) -> Bool {
  if before is :named(name, _) { after is :named(kept, _) and kept == name } else { true }
}

spec fn lengths_conflict(left: Axis, right: Axis) -> Bool {
  left is :named(_, some(one))
    and right is :named(_, some(other))
    and one != other
    and one != 1
    and other != 1
}

// Whether two axes can't meet in arithmetic.
pub spec fn clashes(left: Axis, right: Axis) -> Bool {
  names_differ(left, right) or lengths_conflict(left, right)
}

pub spec fn has_length_one(axis: Axis) -> Bool { axis is :blank | :named(_, some(1)) }

// Whether `after` has the name of `before`, and its length too unless that was 1.
pub spec fn stretches_to(before: Axis, after: Axis) -> Bool {
  match before {
    :blank => true
    :named(name, length) => after is :named(kept, grown)
      and kept == name
      and (length == 1 or if length is none { grown != 1 } else { grown == length })
  }
}

// Whether two descriptions can stand for one axis, with neither of them stretched.
pub spec fn agree(left: Axis, right: Axis) -> Bool {
  not clashes(left, right) and has_length_one(left) == has_length_one(right)
}

// The axis that results where two meet in arithmetic, which stretches one of length 1.
pub fn stretch(left: Axis, right: Axis) -> Axis {
  claim fails == (names_differ(left, right) or lengths_conflict(left, right))
  claim if succeeds { stretches_to(left, result) and stretches_to(right, result) }
  claim if succeeds { result == left or result == right }

  :named(name, length) = left else return right
  :named(other_name, other_length) = right else return left
  if name != other_name { fail Clash { left, right } }
  if length == 1 { return right }
  if other_length == 1 or other_length is none { return left }
  if length is not none and length != other_length { fail Clash { left, right } }
  right
}

// The axis that's `back` places before the last. An array that's too short has blank ones there.
pub spec fn from_end(axes: [Axis], back: Int) -> Axis {
  if 0 <= back < axes.size { axes[axes.size - 1 - back] } else { :blank }
}

// Whether every axis of `part` stretches to the one that it's lined up with in `whole`.
pub spec fn fits_in(part: [Axis], whole: [Axis]) -> Bool {
  part.size <= whole.size
    and every back in 0..whole.size { stretches_to(from_end(part, back), from_end(whole, back)) }
}

// Whether `whole` is what two arrays stretch to: both fit in it, and it has nothing else.
pub spec fn is_stretch_of(whole: [Axis], left: [Axis], right: [Axis]) -> Bool {
  whole.size == max(left.size, right.size)
    and fits_in(left, whole)
    and fits_in(right, whole)
    and every back in 0..whole.size {
      from_end(whole, back) == from_end(left, back)
        or from_end(whole, back) == from_end(right, back)
    }
}

pub spec fn can_stretch(left: [Axis], right: [Axis]) -> Bool {
  every back in 0..max(left.size, right.size) {
    not clashes(from_end(left, back), from_end(right, back))
  }
}

// The axes of `left + right`. As in NumPy, arrays are lined up at their last axes.
pub fn broadcast(left: [Axis], right: [Axis]) -> List<Axis> {
  // Different names never match, whatever their lengths.
  claim if succeeds {
    every back in 0..max(left.size, right.size) {
      not names_differ(from_end(left, back), from_end(right, back))
    }
  }

  // Nothing is refused without a reason, and every name stays in its place.
  claim succeeds == can_stretch(left, right)
  claim if succeeds { is_stretch_of(result, left, right) }

  rank = max(left.size, right.size)
  var axes = List.filled(rank, Axis.blank)
  for back in 0..rank {
    invariant every done in 0..back {
      (one, other, met) = (from_end(left, done), from_end(right, done), from_end(axes, done))
      stretches_to(one, met) and stretches_to(other, met) and (met == one or met == other)
    }

    axes[rank - 1 - back] = stretch(padded(left, back), padded(right, back))
  }

  axes
}

fn padded(axes: [Axis], back: Size) -> Axis {
  if back < axes.size { axes[axes.size - 1 - back] } else { :blank }
}

// The one axis that two descriptions both stand for, where nothing may stretch.
pub fn identify(left: Axis, right: Axis) -> Axis {
  claim succeeds == agree(left, right)
  claim if succeeds { stretches_to(left, result) and stretches_to(right, result) }
  claim if succeeds { result == left or result == right }

  if left.is_single() != right.is_single() { fail Clash { left, right } }
  stretch(left, right)
}

pub data RanksDiffer {}

pub spec fn all_agree(left: [Axis], right: [Axis]) -> Bool {
  left.size == right.size and every at in 0..left.size { agree(left[at], right[at]) }
}

// The one shape that two descriptions both stand for, such as an array and its label.
pub fn identify_all(left: [Axis], right: [Axis]) -> List<Axis> {
  claim succeeds == all_agree(left, right)
  claim if succeeds {
    result.size == left.size and every at in 0..result.size {
      stretches_to(left[at], result[at])
        and stretches_to(right[at], result[at])
        and (result[at] == left[at] or result[at] == right[at])
    }
  }

  if left.size != right.size { fail RanksDiffer {} }
  var axes = List<Axis>()
  for at in 0..left.size { axes.push(identify(left[at], right[at])) }
  axes
}

// The axes of `target` once `value` is stretched into it, as `target += value` does.
pub fn fill(target: [Axis], value: [Axis]) -> List<Axis> {
  // The target keeps its axes, and takes any value that needn't make it grow.
  claim if succeeds {
    all_agree(target, result) and fits_in(target, result) and fits_in(value, result)
  }

  claim if fits_in(value, target) { succeeds }

  identify_all(target, broadcast(target, value))
}

// Whether all that `vague` says is true of `shape`. It may leave out the lengths of long axes.
pub spec fn is_true_of(vague: [Axis], shape: [Axis]) -> Bool {
  vague.size == shape.size and every at, axis in vague {
    axis == shape[at]
      or (axis is :named(_, none) and keeps_name(axis, shape[at]) and not has_length_one(shape[at]))
  }
}

// A shape that describes both arrays, if they differ in no more than the lengths of long axes.
pub fn common(left: [Axis], right: [Axis]) -> List<Axis>? {
  claim if result is some(both) { is_true_of(both, left) and is_true_of(both, right) }

  if left.size != right.size { return none }
  var shape = List<Axis>()
  for at, axis in left {
    other = right[at]
    if axis.title() != other.title() or axis.is_single() != other.is_single() { return none }
    shape.push(if axis == other { axis } else { axis.with_length(none) })
  }

  shape
}
