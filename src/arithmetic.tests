const by_hour: Value = plain([:named("hour", 24)])
const by_direction: Value = plain([:named("direction", 24)])
const mystery: Value = values.unknown("a mystery")

test "numbers stretch along any axes" {
  expect combine([:integer(2), by_hour, :flag(true)], 1) == by_hour
  expect combine([:integer(2), :integer(3)], 1) == plain([])
}

test "anything else makes the result unknown" {
  expect combine([by_hour, mystery], 1)
    == :unknown(Doubt { reason: "a mystery", last_axes: [:named("hour", 24)] }, :anonymous)
  expect combine([by_hour, :list([:integer(1)])], 1) is :unknown(..)
}

test "known operands are compared even beside an unknown one" {
  expect combine([by_hour, mystery, by_direction], 1) fails axes.Clash { .. }
}

test "+= replaces a number, but can't add axes to an array" {
  expect update(:integer(0), by_hour, 1) == by_hour
  table_by_hour: Value = plain([:named("beach", none), :named("hour", 24)])
  expect update(by_hour, table_by_hour, 1) fails axes.RanksDiffer {}
}
