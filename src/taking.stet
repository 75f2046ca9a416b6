// `take` and `take_along_axis`, which use positions on an axis as brackets do.
part of numpy

// A mask isn't followed, since `take` reads it as 0s and 1s.
fn Call.taken(self) -> Value? {
  at = reshaping.position_of(try @integer("axis"), (try @shape("a")).size)
  indices = try @given.get("indices")
  :item(_) | :positions(_) | :numbers(_) = try brackets.as_index(indices) else return none
  key = Value.tuple(List.filled(at, brackets.whole_axis) + [indices])
  brackets.subscript(try @given.get("a"), key, @line)
}

fn Call.taken_along(self) -> Value? {
  (shape, indices) = (try @shape("arr"), try @given.get("indices"))
  brackets.take_along(shape, indices, reshaping.position_of(try @axis_or_last(), shape.size))
}

fn Call.axis_or_last(self) -> Int? {
  if @given.has("axis") { @integer("axis") } else { -1 }
}

// The axis on which a call of either function uses positions that aren't known, which matters in a
// lambda or a generator. `owners` has what's before the dot, if it's a method.
pub fn axis_taken(path: Str, owners: [Value], arguments: Arguments, line: Size) -> Axis? {
  family = (try catalog.find(path)).family
  if family is not (:pick | :pick_along) { return none }
  all = Arguments { ..arguments, positional: owners + arguments.positional }
  known = Call { given: try all.by_parameter(family.names()), line }
  if (try known.given.get("indices")) is :integer(_) | :list(_) { return none }
  known.axis_of(family.names()[0], try known.axis_or_last())
}
