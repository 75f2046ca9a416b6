const beach: Axis = :named("beach", none)
const hour: Axis = :named("hour", 24)
const direction: Axis = :named("direction", 24)
const kept_hour: Axis = :named("hour", 1)

expect describe([beach, hour, :blank]) == "(beach, hour=24, 1)"
expect describe([]) == "()"

test "arrays are lined up at their last axes" {
  expect broadcast([beach, hour, direction], [direction]) == [beach, hour, direction]
  expect broadcast([hour, :blank], [direction]) == [hour, direction]
  expect broadcast([], [hour]) == [hour]
}

test "equal lengths don't make different names match" {
  expect broadcast([beach, hour, direction], [hour]) fails Clash { .. }
  expect broadcast([kept_hour], [:named("direction", 1)]) fails Clash { .. }
}

test "a kept axis only stretches along its own name" {
  expect broadcast([kept_hour], [hour]) == [hour]
  expect broadcast([kept_hour], [direction]) fails Clash { .. }
}

test "lengths are compared when both are given" {
  expect broadcast([hour], [:named("hour", 12)]) fails Clash { .. }
  expect broadcast([:named("hour", none)], [hour]) == [hour]
  expect broadcast([hour], [:named("hour", none)]) == [hour]
}

test "nothing stretches to match a label" {
  expect identify_all([kept_hour], [:blank]) == [kept_hour]
  expect identify_all([kept_hour], [:named("hour", none)]) fails Clash { .. }
  expect identify_all([beach, hour], [hour]) fails RanksDiffer {}
}

test "a target doesn't grow to hold a value" {
  expect fill([beach, hour], [hour]) == [beach, hour]
  expect fill([hour], [beach, hour]) fails RanksDiffer {}
  expect fill([beach, kept_hour], [hour]) fails Clash { .. }
}
