import ./helpers { axes_of, findings_for, problem_in, verdict_on }

test "axes are followed through arithmetic" {
  expect axes_of("-energy * weights / 2.5 > 1") == "(beach, hour=24, direction=24)"
  expect verdict_on("b", "a = tide + 1\nb = c = a ** 2") == "(hour=24)"
  expect verdict_on("b", "a, b = tide, weights") == "(direction=24)"
  expect verdict_on("b", "a, *b = tide, weights") == "not an array"
}

test "24 hours don't match 24 directions" {
  expect axes_of("energy * tide") == "disagrees"
  expect problem_in("x = energy * tide") == "1: direction=24 is lined up with hour=24"
}

test "a disagreement is found inside code that isn't understood" {
  code =
    each(`print(tide + weights)`, `x = {"a": f(*z, k=tide + weights)}`, `assert tide < weights`)
  expect problem_in(code) == "1: hour=24 is lined up with direction=24"
}

test "what follows from a disagreement is unknown" {
  expect verdict_on("y", "x = energy * tide\ny = x * tide") == "unknown"
  expect verdict_on("x", "x = energy * tide  # axes: beach") == "disagrees"
}

test "an unfamiliar operation is unknown until it's labelled" {
  expect axes_of("smooth(tide) + tide") == "unknown"
  expect axes_of("smooth(tide)  # axes: hour") == "labelled (hour)"
  expect verdict_on("y", "x = smooth(tide)  # axes: hour\ny = x + tide") == "(hour=24)"
  expect verdict_on("y", "tide = smooth(tide)\ny = tide") == "unknown"
}

test "a label on a result is checked" {
  expect axes_of("tide * 2  # axes: hour") == "confirmed (hour=24)"
  expect problem_in("x = tide * 2  # axes: direction=24") == "1: x doesn't match its label"
}

test "a combination that no variable holds isn't passed over" {
  expect verdict_on("(expression)", "print(tide * gain)") == "unknown"
  expect findings_for("print(tide * 2)").outcome() == :all_known
  expect findings_for("x = tide * gain  # axes: hour").outcome() == :all_known
}

test "+= keeps an array's axes" {
  expect verdict_on("energy", "energy += weights") == "(beach, hour=24, direction=24)"
  expect problem_in("weights += energy") == "1: the numbers of axes differ"
}
