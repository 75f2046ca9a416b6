// What an array's items are, which decides what it means between brackets.
import ./positions { Along }

pub type Kind =
  | bools             // With any axes, they're a mask.
  | positions(Along)  // They can't be Bools, as a loop's counter can't.
  | plain(Along)      // They may be anything. If there's an axis, they're positions on some path.

pub const anything: Kind = :plain(:any_axis)

pub fn Kind.along(self) -> Along {
  match self {
    :bools => :any_axis
    :positions(along) | :plain(along) => along
  }
}

// The same kind, with that axis for any positions.
pub fn Kind.placed(self, take along: Along) -> Kind {
  match self {
    :bools => :bools
    :positions(_) => :positions(along)
    :plain(_) => :plain(along)
  }
}

// The kind of an array that is either this one or the other.
pub fn Kind.or_else(self, other: Kind) -> Kind {
  along = @along().or_else(other.along())
  match (self, other) {
    (:bools, :bools) => :bools
    (:positions(_), :positions(_)) => :positions(along)
    else => :plain(along)
  }
}

// Whether this is a mask or positions, and the other isn't the same.
pub fn Kind.is_lost_in(self, other: Kind) -> Bool {
  self is not :plain(_) and @or_else(other) is :plain(_)
}
