// An index that doesn't fit the axis that it's used on.
import ./axes { Axis }

pub type Misfit =
  | no_item(Int, Axis)
  | misplaced(Text, Axis)   // The name of a position's own axis, and the one that it's used on.
  | wrong_mask(Axis, Axis)  // A mask's own axis, and the one that it's used on.

pub fn Misfit.message(self) -> Text {
  match self {
    :no_item(at, axis) => "{axis.text()} has no item {at}"
    :misplaced(name, axis) => "a position along {name} is used on {axis.text()}"
    :wrong_mask(own, axis) => "a mask along {own.text()} is used on {axis.text()}"
  }
}
