// Masks, arrays of positions and lists in brackets, which follow NumPy's rules of advanced
// indexing.
part of slicing

// Selections that can't be lined up, with the axes that each one leaves.
pub data Unaligned { clash: Clash, shapes: List<List<Axis>> }

// NumPy makes an array of a list.
fn Index.is_array(self) -> Bool { self is :mask(_) | :positions(_) | :numbers(_) }

// Beside an array, NumPy treats a single number as one too.
fn Index.picks(self) -> Bool { self is :item(_) or @is_array() }

// Fails if this is a mask or a list that doesn't fit the axes that it's used on.
pub fn Index.check_use(self, used: [Axis]) {
  match self {
    :mask(own) => for at, axis in own {
      _ = axes.identify(axis, used[at]) catch _ { fail BadAxis.wrong_mask(axis, used[at]) }
    }
    :numbers(numbers) => for number in numbers {
      if lacks(used[0], number) { fail BadAxis.no_item(number, used[0]) }
    }
    else => {}
  }
}

// The one axis that a mask leaves of those that it covers, unless one of them has no name.
pub fn masked(covered: [Axis]) -> Axis? {
  names = covered.filter_map(axis => axis.title())
  if names.size < covered.size { none } else { :named(names.join("_"), none) }
}

// The axes that an array leaves in place of those that it's used on, if those all have names.
fn Index.axes_left(self, used: [Axis]) -> List<Axis>? {
  match self {
    _ if used.has(:blank) => none
    :positions(own) => own
    :numbers(numbers) => [used[0].with_length(numbers.size)]
    else => [try masked(used)]
  }
}

// The axes of `array[indexes]`, whatever kinds of index it has. Returns none if they aren't known.
pub fn select(shape: [Axis], indexes: [Index]) -> List<Axis>? {
  rest = try index(shape, indexes)
  arrays = indexes.count(each => each.is_array())
  if arrays == 0 { return rest }

  // A list would have to be lined up by its length alone.
  if arrays > 1 and indexes.any(each => each is :numbers(_)) { return none }

  var shapes = List<List<Axis>>()
  for at, used in axes_used(shape, indexes) {
    if indexes[at].is_array() { shapes.push(try indexes[at].axes_left(used)) }
  }

  place = place_of_selection(shape, indexes)
  rest[..place] + line_up(shapes) + rest[place..]
}

fn line_up(shapes: [List<Axis>]) -> List<Axis> {
  var whole = List<Axis>()
  for shape in shapes {
    whole = axes.broadcast(whole, shape) catch clash { fail Unaligned { clash, shapes } }
  }

  whole
}

// How many of the result's axes come before those that the arrays leave.
fn place_of_selection(shape: [Axis], indexes: [Index]) -> Int {
  first = indexes.find_where(each => each.picks()) else panic("one of them is an array")
  last = indexes.find_last_where(each => each.picks()) else panic("one of them is an array")
  if indexes[first..last].any(each => not each.picks()) { return 0 }

  // Each earlier index is a slice or None, which makes one axis, or else is the ellipsis.
  if not indexes[..first].has(:ellipsis) { return first }
  first - 1 + shape.size - indexes.sum(each => each.width())
}

// The axes of `take_along_axis`, whose positions have the axes `own`. Returns none if the axis that
// it works along has no name.
pub fn take_along(shape: [Axis], own: [Axis], at: Size) -> List<Axis>? {
  require at < shape.size

  if own.size != shape.size { fail axes.RanksDiffer {} }
  var others = copy shape
  others[at] = :blank
  whole = axes.broadcast(others, own)
  if shape[at] is :blank { none } else { whole }
}
