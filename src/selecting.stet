// Masks, arrays of positions and lists in brackets, which follow NumPy's rules of advanced
// indexing.
part of slicing

// Selections that can't be lined up, with the axes that each one leaves.
pub data Unaligned { clash: Clash, shapes: List<List<Axis>> }

// NumPy makes an array of a list.
fn Index.is_array(self) -> Bool { self is :mask(_) | :positions(_) | :numbers(_) }

// Beside an array, NumPy treats a single number as one too.
fn Index.picks(self) -> Bool { self is :item(_) or @is_array() }

// Whether a mask has the very axes that it's used on, and each number of a list is in range.
pub spec fn suits(each: Index, under: [Axis]) -> Bool {
  match each {
    :mask(own) => axes.all_agree(own, under)
    :numbers(numbers) => under.size == 1
      and every number in numbers { not has_no_item(under[0], number) }
    else => true
  }
}

// Fails if this is a mask or a list that doesn't fit the axes that it's used on.
pub fn Index.check_use(self, used: [Axis]) {
  require used.size == @width()
  claim succeeds == suits(self, used)

  match self {
    :mask(own) => for at, axis in own {
      _ = axes.identify(axis, used[at]) catch _ { fail Misfit.wrong_mask(axis, used[at]) }
    }
    :numbers(numbers) => for number in numbers {
      if lacks(used[0], number) { fail Misfit.no_item(number, used[0]) }
    }
    else => {}
  }
}

// Whether this could be what a mask leaves. Of just one axis, it keeps the name.
spec fn is_left_of(covered: [Axis], left: Axis) -> Bool {
  left is :named(_, none) and if covered.size == 1 { same_name(covered[0], left) } else { true }
}

// The one axis that a mask leaves of those that it covers, unless one of them has no name.
pub fn masked(covered: [Axis]) -> Axis? {
  claim (result is none) == covered.has(:blank)
  claim if result is some(left) { is_left_of(covered, left) }

  names = covered.filter_map(axis => axis.title())
  if names.size < covered.size { none } else { :named(names.join("_"), none) }
}

// The axes that an array leaves in place of those that it's used on, if those all have names.
fn Index.axes_left(self, used: [Axis]) -> List<Axis>? {
  require used.size == @width()
  claim if result is none { is_array_index(self) and used.has(:blank) }
  claim if result is some(left) { is_left_by(self, used, left) }

  match self {
    :item(_) | :slice(_) | :new_axis | :ellipsis => List<Axis>()
    _ if used.has(:blank) => none
    :mask(_) => [try masked(used)]
    :positions(own) => own
    :numbers(numbers) => [used[0].with_length(numbers.size)]
  }
}

spec fn is_array_index(each: Index) -> Bool { each is :mask(_) | :positions(_) | :numbers(_) }

spec fn separates(each: Index) -> Bool { each is :slice(_) | :new_axis | :ellipsis }

// Whether a slice, None or `...` comes between two arrays, lists or numbers.
spec fn is_parted(indexes: [Index]) -> Bool {
  any middle in 0..indexes.size {
    separates(indexes[middle])
      and (any before in 0..middle { not separates(indexes[before]) })
      and any after in middle + 1..indexes.size { not separates(indexes[after]) }
  }
}

// Where NumPy puts the axes that arrays leave: first if they're parted, and otherwise in their
// place.
spec fn place_meant(shape: [Axis], indexes: [Index]) -> Int {
  if is_parted(indexes) { return 0 }
  made(shape, indexes, indexes.find_where(each => not separates(each)) else 0)
}

// Whether this index leaves just those axes, in place of the ones under it.
spec fn is_left_by(each: Index, under: [Axis], left: [Axis]) -> Bool {
  match each {
    :mask(_) => left.size == 1 and is_left_of(under, left[0])
    :positions(own) => left == own
    :numbers(numbers) => left.size == 1
      and under.size == 1
      and same_name(under[0], left[0])
      and left[0] is :named(_, some(length))
      and length == numbers.size
    else => left.size == 0
  }
}

spec fn are_left_by(shape: [Axis], indexes: [Index], shapes: [List<Axis>]) -> Bool {
  shapes.size == indexes.size
    and every at, each in indexes { is_left_by(each, axes_under(shape, indexes, at), shapes[at]) }
}

// Whether all of the shapes stretch to `block`, and it has no other axes.
spec fn is_lined_up(shapes: [List<Axis>], block: [Axis]) -> Bool {
  (every shape in shapes { axes.fits_in(shape, block) })
    and every back in 0..block.size { is_supplied(shapes, back, from_end(block, back)) }
}

// Whether `block` has the axes that the arrays leave, lined up.
spec fn is_block(shape: [Axis], indexes: [Index], block: [Axis]) -> Bool {
  any shapes: List<List<Axis>> {
    are_left_by(shape, indexes, shapes) and is_lined_up(shapes, block)
  }
}

// Whether `whole` is what the other indexes make, with the arrays' axes where NumPy puts them.
pub spec fn is_selected(shape: [Axis], indexes: [Index], whole: [Axis]) -> Bool {
  if not indexes.any(each => is_array_index(each)) { return is_indexed(shape, indexes, whole) }
  others = made(shape, indexes, indexes.size) + shape.size - taken(shape, indexes, indexes.size)
  from = place_meant(shape, indexes)
  to = from + whole.size - others
  0 <= from <= to <= whole.size
    and is_indexed(shape, indexes, whole[..from] + whole[to..])
    and is_block(shape, indexes, whole[from..to])
}

// Whether two of the arrays leave axes that can't be lined up.
pub spec fn is_unaligned(shape: [Axis], indexes: [Index]) -> Bool {
  any shapes: List<List<Axis>> { are_left_by(shape, indexes, shapes) and two_clash(shapes) }
}

spec fn two_clash(shapes: [List<Axis>]) -> Bool {
  any one in shapes {
    any other in shapes { not axes.can_stretch(one, other) }
  }
}

// Whether a list is beside another array, or an array is used on an axis with no name.
pub spec fn is_unfollowed(shape: [Axis], indexes: [Index]) -> Bool {
  any at, each in indexes {
    (each is :numbers(_) and indexes.count(one => is_array_index(one)) > 1)
      or (is_array_index(each) and axes_under(shape, indexes, at).has(:blank))
  }
}

// The axes of `array[indexes]`, whatever kinds of index it has. Returns none if they aren't known.
pub fn select(shape: [Axis], indexes: [Index]) -> List<Axis>? {
  claim if succeeds and result is some(whole) { is_selected(shape, indexes, whole) }
  claim if fails {
    is_out_of_range(shape, indexes) or is_unaligned(shape, indexes)
  }

  claim if succeeds and result is none {
    may_be_unknown(shape, indexes) or is_unfollowed(shape, indexes)
  }

  claim if succeeds and result is not none {
    not is_out_of_range(shape, indexes) and indexes.count(each => each is :ellipsis) <= 1
  }

  rest = try index(shape, indexes)
  arrays = indexes.count(each => each.is_array())
  if arrays == 0 { return rest }

  // A list would have to be lined up by its length alone.
  if arrays > 1 and indexes.any(each => each is :numbers(_)) { return none }

  shapes = try all_left(shape, indexes)
  prove are_left_by(shape, indexes, shapes)
  block = line_up(shapes)
  prove is_block(shape, indexes, block)
  place = place_of_selection(shape, indexes)
  rest[..place] + block + rest[place..]
}

// What each index leaves, which is nothing unless it's an array.
fn all_left(shape: [Axis], indexes: [Index]) -> List<List<Axis>>? {
  var shapes = List<List<Axis>>()
  for at, used in axes_used(shape, indexes) { shapes.push(try indexes[at].axes_left(used)) }
  shapes
}

fn line_up(shapes: [List<Axis>]) -> List<Axis> {
  claim if fails { two_clash(shapes) } else { is_lined_up(shapes, result) }

  var whole = List<Axis>()
  for shape in shapes {
    invariant every back in 0..whole.size { is_supplied(shapes, back, from_end(whole, back)) }

    whole = axes.broadcast(whole, shape) catch clash { fail Unaligned { clash, shapes } }
  }

  whole
}

spec fn is_supplied(shapes: [List<Axis>], back: Int, axis: Axis) -> Bool {
  any shape in shapes { back < shape.size and from_end(shape, back) == axis }
}

// How many of the result's axes come before those that the arrays leave.
fn place_of_selection(shape: [Axis], indexes: [Index]) -> Int {
  claim result == place_meant(shape, indexes)

  first = indexes.find_where(each => each.picks()) else panic("one of them is an array")
  last = indexes.find_last_where(each => each.picks()) else panic("one of them is an array")
  if indexes[first..last].any(each => not each.picks()) { return 0 }

  skips = shape.size - indexes.sum(each => each.width())
  var place = 0
  for done, each in indexes[..first] {
    invariant place == made(shape, indexes, done)

    place += if each is :ellipsis { skips } else { 1 }
  }

  place
}

// The axes of `take_along_axis`, whose positions have the axes `own`. Returns none if the axis that
// it works along has no name.
pub fn take_along(shape: [Axis], own: [Axis], at: Size) -> List<Axis>? {
  require at < shape.size

  // The positions' axis takes that place, and the others are lined up as in arithmetic.
  claim succeeds
    == (own.size == shape.size and every other in 0..shape.size {
      other == at or not axes.clashes(shape[other], own[other])
    })

  claim if succeeds { (result is none) == (shape[at] is :blank) }
  claim if succeeds and result is some(whole) {
    whole.size == shape.size and whole[at] == own[at] and every other in 0..shape.size {
      other == at
        or (axes.stretches_to(shape[other], whole[other])
          and axes.stretches_to(own[other], whole[other])
          and (whole[other] == shape[other] or whole[other] == own[other]))
    }
  }

  if own.size != shape.size { fail axes.RanksDiffer {} }
  var others = copy shape
  others[at] = :blank
  whole = axes.broadcast(others, own)
  if shape[at] is :blank { none } else { whole }
}
