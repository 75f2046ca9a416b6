// `take` and `take_along_axis`.
import ./helpers { axes_of, problem_in }

const whole = "(beach, hour=24, direction=24)"

test "take works like brackets on its axis" {
  key = each("tide.argsort()", "energy.argmax(2)", "tide.argmax()", "[0, 6]", "[24]", "3")
  for (axis, before) in [("0", ""), ("1", ":, "), ("-1", "..., ")] {
    bracketed = "energy[{before}{key}]"
    for call in ["np.take(energy, {key}, axis={axis})", "energy.take({key}, {axis})"] {
      expect axes_of(call) == axes_of(bracketed) and axes_of(call) != "unknown"
      expect problem_in("x = {call}") == problem_in("x = {bracketed}")
    }
  }
}

test "take is unknown without an axis, or without positions" {
  arguments = each(
    "[0]",
    "[0], None",
    "[0], n",
    "[0], 1, mode='wrap'",
    "tide > 0, 1",
    "tide, 1",
    "None, 1",
    "..., 1",
    "(0, 1), 1",
  )
  expect axes_of("energy.take({arguments})") == "unknown"
}

test "take_along_axis puts the positions' axis in place, and lines up the others" {
  expect axes_of("np.take_along_axis(energy, energy.argsort(1)[:, :3], 1)")
    == "(beach, hour=3, direction=24)"
  expect axes_of("np.take_along_axis(energy, energy.argmax(2, keepdims=True))")
    == "(beach, hour=24, direction=1)"
  expect axes_of("np.take_along_axis(energy[:1], energy.argsort(), -1)") == whole
  expect axes_of("np.take_along_axis(energy, tide.argsort()[None, :, None], 1)") == whole
}

test "take_along_axis compares its positions, and the axes that it lines up" {
  start = "x = np.take_along_axis(energy, "
  expect problem_in("{start}energy.argsort(), 1)")
    == "1: a position along direction is used on hour=24"
  expect problem_in("{start}energy.argsort() if a else None, 1)")
    == "1: a position along direction is used on hour=24"
  expect problem_in("{start}energy.argsort().swapaxes(1, 2), 2)")
    == "1: hour=24 is lined up with direction=24"
  expect problem_in("{start}energy.argmax(2), 2)") == "1: the numbers of axes differ"
  expect problem_in("{start}energy.argsort(), 3)") == "1: there's no axis 3"
}

test "take_along_axis is unknown unless it has positions along one named axis" {
  arguments = each(
    "energy, energy, 2",
    "energy, energy > 0, 2",
    "energy, energy.argsort(), None",
    "energy, energy.argsort(1) if a else energy.argsort(2), 2",
    "tide[None], tide[None].argsort(0), 0",
  )
  expect axes_of("np.take_along_axis({arguments})") == "unknown"
}
