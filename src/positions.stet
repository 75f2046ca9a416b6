// The axis that a number counts along, as `tide.argmax()` counts hours.
import ./axes { Axis }
import ./reshaping { BadAxis }

pub type Along =
  | any_axis  // As with a written number, or `h // 3`.
  | axis(Text)
  | several  // Paths give it different axes.

pub fn along(axis: Axis) -> Along {
  if axis is :named(name, _) { :axis(name) } else { :any_axis }
}

// The axis of a position that is either this one or the other.
pub fn Along.or_else(self, other: Along) -> Along {
  if other is :any_axis or self == other {
    self
  } else if self is :any_axis {
    other
  } else {
    :several
  }
}

// Fails if this position belongs to an axis with another name.
pub fn Along.check_use(self, used_on: Axis) {
  if self is :axis(name) and used_on is :named(other, _) and name != other {
    fail BadAxis.misplaced(name, used_on)
  }
}
