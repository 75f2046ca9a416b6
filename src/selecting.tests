import ./helpers { axes_of, problem_in, verdict_on }

test "a mask leaves one axis, named for those that it covers" {
  expect axes_of("energy[:, tide > 0]") == "(beach, hour, direction=24)"
  expect axes_of("energy[energy > 0]") == "(beach_hour_direction)"
  expect axes_of("energy[..., energy[0] > 0]  # axes: beach, hour_direction")
    == "confirmed (beach, hour_direction)"
  expect axes_of("energy[:1][(tide > 0)[None]]") == "(beach_hour, direction=24)"
}

test "a mask never stretches" {
  expect problem_in("x = tide[tide[:1] > 0]") == "1: a mask along hour=1 is used on hour=24"
  expect problem_in("x = tide[tide[:6] > 0]") == "1: a mask along hour=6 is used on hour=24"
  expect problem_in("x = energy[0][(tide > 0)[:, None]]")
    == "1: a mask along 1 is used on direction=24"
  expect problem_in("x = tide[None][tide > 0]") == "1: a mask along hour=24 is used on 1"
  expect problem_in("x = tide[energy > 0]") == "1: the code gives 3 axes, which doesn't fit"
}

test "a mask is compared even where the result would be unknown" {
  code = each(
    "x = tide[None][1:, weights > 0]",
    "x = energy[len(energy) if a else None, weights > 0]",
    "x = energy[len(energy) if a else len(tide), weights > 0]",
  )
  expect problem_in(code) == "1: a mask along direction=24 is used on hour=24"
}

test "a selection along an axis with no name is unknown" {
  expect axes_of("tide[None][{each("(tide > 0)[None]", "tide.argsort()")}]") == "unknown"
}

test "what's stored under a mask has to fit what it selects" {
  expect verdict_on("tide[tide > 0]", "tide[tide > 0] = tide[tide < 0]") == "(hour)"
  expect problem_in("energy[:, tide > 0, 0] = weights") == "1: hour is lined up with direction=24"
  expect problem_in("energy[0, :, weights > 0] += energy[0]") is not none
}
