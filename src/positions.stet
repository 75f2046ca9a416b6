// The axis that a number counts along, as `tide.argmax()` counts hours.
import ./axes { Axis }
import ./misfits { Misfit }

pub type Along =
  | any_axis  // As with a written number, or `h // 3`.
  | axis(Text)
  | several  // Paths give it different axes.

// Whether a position is known to be right on this axis, on every path.
pub spec fn fits(along: Along, axis: Axis) -> Bool {
  match along {
    :any_axis => true
    :axis(name) => not axes.names_differ(:named(name, none), axis)
    :several => false
  }
}

pub fn along(axis: Axis) -> Along {
  if axis is :named(name, _) { :axis(name) } else { :any_axis }
}

// The axis of a position that is either this one or the other.
pub fn Along.or_else(self, other: Along) -> Along {
  // No path's axis is forgotten, and none is made up.
  claim every axis: Axis {
    if fits(result, axis) { fits(self, axis) and fits(other, axis) }
  }

  claim every axis: Axis {
    if axis is :named(_, _) and fits(self, axis) and fits(other, axis) { fits(result, axis) }
  }

  if other is :any_axis or self == other {
    self
  } else if self is :any_axis {
    other
  } else {
    :several
  }
}

pub fn Along.is_right_on(self, used_on: Axis) -> Bool {
  claim result == fits(self, used_on)

  match self {
    :any_axis => true
    :axis(name) => used_on is :blank or used_on.title() == name
    :several => false
  }
}

// Fails if this position belongs to an axis with another name.
pub fn Along.check_use(self, used_on: Axis) {
  claim fails == (self is :axis(_) and not fits(self, used_on))

  if self is :axis(name) and not @is_right_on(used_on) { fail Misfit.misplaced(name, used_on) }
}
