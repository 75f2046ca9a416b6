const beach: Axis = :named("beach", none)
const hour: Axis = :named("hour", 24)
const direction: Axis = :named("direction", 24)
const kept_hour: Axis = :named("hour", 1)
const energy: List<Axis> = [beach, hour, direction]

test "a sum removes the axes that it names" {
  expect sum_over(energy, [1], keep: false) == [beach, direction]
  expect sum_over(energy, [-1], keep: false) == [beach, hour]
  expect sum_over(energy, [2, 0], keep: false) == [hour]
  expect sum_over(energy, [], keep: false) == energy
  expect sum_over([hour, hour], [0], keep: false) == [hour]
}

expect sum_over(energy, [1], keep: true) == [beach, kept_hour, direction]

test "an axis has to exist, and be named only once" {
  expect sum_over(energy, [each(3, -4, Int.min_value())], keep: false) fails :out_of_range(_)
  expect sum_over(energy, [2, -1], keep: false) fails :repeated(-1)
  expect transpose(energy, [0, 1, 1]) fails :repeated(1)
  expect transpose(energy, [1, 0]) fails :wrong_count(2)
  expect move_axes(energy, [0, 1], [2]) fails :wrong_count(1)
  expect add_blanks([hour], [2]) fails :out_of_range(2)
}

test "names move with their axes" {
  expect transpose(energy, [2, 0, -2]) == [direction, beach, hour]
  expect swap_axes(energy, 1, -1) == [beach, direction, hour]
  expect move_axes(energy, [0], [-1]) == [hour, direction, beach]
  expect move_axes(energy, [0, 1], [-1, -2]) == [direction, hour, beach]
}

test "only axes of length 1 are added and squeezed" {
  expect add_blanks([hour], [-1, 0]) == [:blank, hour, :blank]
  expect squeeze([beach, kept_hour, :blank], [1]) == [beach, :blank]
  expect squeeze([beach, kept_hour], [0]) fails :not_single(_)
}
