// The rules for operations that pick axes by number: summing, transposing, and adding or removing
// an axis of length 1.
import ./axes { Axis, keeps_name }

// Code that picks axes by number, or counts them, in a way that doesn't suit its array.
pub type BadAxis = out_of_range(Int) | repeated(Int) | wrong_count(Size) | not_single(Axis)

pub fn BadAxis.message(self) -> Text {
  match self {
    :out_of_range(number) => "there's no axis {number}"
    :repeated(number) => "axis {number} is given twice"
    :wrong_count(count) => "the code gives {count.with_noun("axis", "axes")}, which doesn't fit"
    :not_single(axis) => "{axis.text()} doesn't have length 1"
  }
}

// The position that `axis=number` means. A negative number counts from the end.
pub fn position_of(number: Int, rank: Size) -> Size {
  claim succeeds == (-rank <= number < rank)
  claim if succeeds {
    result < rank and (result == number or result == rank + number)
  }

  if number < -rank or number >= rank { fail BadAxis.out_of_range(number) }
  if number < 0 { number + rank } else { number }
}

// Whether one of `numbers` means the axis at this position.
pub spec fn is_picked(at: Int, numbers: [Int], rank: Int) -> Bool {
  any number in numbers { number == at or number == at - rank }
}

pub spec fn place_of(number: Int, rank: Int) -> Int {
  if number < 0 { rank + number } else { number }
}

pub spec fn all_exist(numbers: [Int], rank: Int) -> Bool {
  every number in numbers { -rank <= number < rank }
}

// Whether each number means an axis that exists, and no two mean the same one.
pub spec fn is_selection(numbers: [Int], rank: Int) -> Bool {
  all_exist(numbers, rank) and every later in 0..numbers.size {
    every earlier in 0..later {
      place_of(numbers[earlier], rank) != place_of(numbers[later], rank)
    }
  }
}

// Says for each position whether it's one of `numbers`.
fn picked(numbers: [Int], rank: Size) -> List<Bool> {
  claim if succeeds {
    result.size == rank and every at in 0..rank { result[at] == is_picked(at, numbers, rank) }
  }

  claim succeeds == is_selection(numbers, rank)
  claim if succeeds { result.count(is_chosen => is_chosen) == numbers.size }

  var is_chosen = List.filled(rank, false)
  for number in numbers {
    at = position_of(number, rank)
    if is_chosen[at] { fail BadAxis.repeated(number) }
    is_chosen[at] = true
  }

  is_chosen
}

// Those of the first `count` axes that `numbers` doesn't pick.
pub spec fn unpicked(shape: [Axis], numbers: [Int], count: Int) -> [Axis] {
  if count <= 0 or count > shape.size { return [] }
  earlier = unpicked(shape, numbers, count - 1)
  if is_picked(count - 1, numbers, shape.size) { earlier } else { earlier + [shape[count - 1]] }
}

// The axes that are left by a sum, or any other reduction, over the axes in `numbers`.
pub fn sum_over(shape: [Axis], numbers: [Int], keep: Bool) -> List<Axis> {
  // A sum over one axis removes exactly that one.
  claim if succeeds and not keep and numbers.size == 1 {
    every at in 0..shape.size {
      if is_picked(at, numbers, shape.size) { result == shape[..at] + shape[at + 1..] }
    }
  }

  // Any sum works if it's over different axes of the array, and leaves all the others, in order.
  claim succeeds == is_selection(numbers, shape.size)
  claim if succeeds and not keep {
    result == unpicked(shape, numbers, shape.size) and result.size == shape.size - numbers.size
  }

  // If the code asks to keep them, the summed axes stay with length 1, and the rest don't change.
  claim if succeeds and keep {
    result.size == shape.size and every at in 0..shape.size {
      if is_picked(at, numbers, shape.size) {
        keeps_name(shape[at], result[at])
          and keeps_name(result[at], shape[at])
          and axes.has_length_one(result[at])
      } else {
        result[at] == shape[at]
      }
    }
  }

  is_summed = picked(numbers, shape.size)
  var left = List<Axis>()
  for at, axis in shape {
    // What's been kept so far is just the earlier axes that aren't summed.
    invariant if not keep { left == unpicked(shape, numbers, at) }
    invariant if not keep {
      left.size == at - is_summed[..at].count(is_chosen => is_chosen)
    }

    invariant if not keep and numbers.size == 1 {
      only = if numbers[0] < 0 { shape.size + numbers[0] } else { numbers[0] }
      left == if at <= only { shape[..at] } else { shape[..only] + shape[only + 1..at] }
    }

    if not is_summed[at] { left.push(axis) } else if keep { left.push(axis.with_length(1)) }
  }

  left
}

// The axes that have these numbers.
pub fn axes_at(shape: [Axis], numbers: [Int]) -> List<Axis> {
  claim succeeds == all_exist(numbers, shape.size)
  claim if succeeds {
    result.size == numbers.size
      and every at, number in numbers { result[at] == shape[place_of(number, shape.size)] }
  }

  numbers.map(number => shape[position_of(number, shape.size)])
}

// The axes of `transpose(order)`.
pub fn transpose(shape: [Axis], order: [Int]) -> List<Axis> {
  // Each axis goes where the code says, with its name.
  claim if succeeds {
    result.size == shape.size and order.size == shape.size and every at, number in order {
      result[at] == shape[if number < 0 { shape.size + number } else { number }]
    }
  }

  // It takes just the orders that give each axis once, so none is lost or doubled.
  claim succeeds == (order.size == shape.size and is_selection(order, shape.size))
  claim if succeeds {
    every at in 0..shape.size { is_picked(at, order, shape.size) }
  }

  if order.size != shape.size { fail BadAxis.wrong_count(order.size) }
  _ = picked(order, shape.size)
  axes_at(shape, order)
}

pub fn swap_axes(shape: [Axis], first: Int, second: Int) -> List<Axis> {
  claim succeeds == all_exist([first, second], shape.size)
  claim if succeeds {
    (one, other) = (place_of(first, shape.size), place_of(second, shape.size))
    result.size == shape.size and every at, axis in result {
      axis == shape[if at == one { other } else if at == other { one } else { at }]
    }
  }

  var swapped = copy shape
  swapped.swap(position_of(first, shape.size), position_of(second, shape.size))
  swapped
}

// The axes of `moveaxis`. Those that aren't moved keep their order.
pub fn move_axes(shape: [Axis], sources: [Int], destinations: [Int]) -> List<Axis> {
  claim succeeds
    == (sources.size == destinations.size
      and is_selection(sources, shape.size)
      and is_selection(destinations, shape.size))
  claim if succeeds {
    result.size == shape.size and every at, source in sources {
      result[place_of(destinations[at], shape.size)] == shape[place_of(source, shape.size)]
    }
  }

  claim if succeeds {
    unpicked(result, destinations, shape.size) == unpicked(shape, sources, shape.size)
  }

  if sources.size != destinations.size { fail BadAxis.wrong_count(destinations.size) }
  insert(sum_over(shape, sources, keep: false), axes_at(shape, sources), destinations)
}

// The axes of `expand_dims`.
pub fn add_blanks(shape: [Axis], numbers: [Int]) -> List<Axis> {
  claim succeeds == is_selection(numbers, shape.size + numbers.size)
  claim if succeeds {
    result.size == shape.size + numbers.size
      and unpicked(result, numbers, result.size) == shape
      and every number in numbers { result[place_of(number, result.size)] == :blank }
  }

  insert(shape, List.filled(numbers.size, Axis.blank), numbers)
}

// Puts each added axis where its number says, counting in the result.
fn insert(shape: [Axis], added: [Axis], numbers: [Int]) -> List<Axis> {
  require added.size == numbers.size
  claim succeeds == is_selection(numbers, shape.size + added.size)
  claim if succeeds {
    result.size == shape.size + added.size
      and every at, number in numbers { result[place_of(number, result.size)] == added[at] }
  }

  claim if succeeds { unpicked(result, numbers, result.size) == shape }

  rank = shape.size + added.size
  is_added = picked(numbers, rank)
  var grown = List.filled(rank, Axis.blank), next = 0
  for done, number in numbers {
    invariant every at in 0..done { grown[place_of(numbers[at], rank)] == added[at] }

    grown[position_of(number, rank)] = added[done]
  }

  for at in 0..rank {
    invariant next == at - is_added[..at].count(is_chosen => is_chosen)
    invariant next <= shape.size and unpicked(grown, numbers, at) == shape[..next]

    if is_added[at] { continue }
    grown[at] = shape[next]
    next += 1
  }

  grown
}

// The axes of `squeeze`, which may only remove those of length 1.
pub fn squeeze(shape: [Axis], numbers: [Int]) -> List<Axis> {
  claim succeeds
    == (is_selection(numbers, shape.size)
      and every number in numbers { axes.has_length_one(shape[place_of(number, shape.size)]) })
  claim if succeeds { result == unpicked(shape, numbers, shape.size) }

  for axis in axes_at(shape, numbers) {
    if not axis.is_single() { fail BadAxis.not_single(axis) }
  }

  sum_over(shape, numbers, keep: false)
}

// One of the lengths that `reshape` is given.
pub type Length =
  | number(Int)
  | of_axis(Axis)  // It's read from an array, as `len(tide)` is.
  | rest           // It's written as -1, and NumPy works it out from the others.

fn Length.known(self) -> Int? {
  match self {
    :number(number) => number
    :of_axis(axis) => axis.length()
    :rest => none
  }
}

// Whether this can be taken for the length of that axis. One that's read from an axis of the same
// name may still be wrong, if just one of the two has been cut. NumPy refuses that, unless there's
// a -1 to make up the difference.
fn Length.stands_for(self, axis: Axis, has_rest: Bool) -> Bool {
  match self {
    :number(number) => axis.length() is some(length) and length == number
    :of_axis(source) if has_rest => source == axis
    :of_axis(source) => source.title() == axis.title()
      and (source.length() == axis.length() or source.length() is none or axis.length() is none)
    :rest => true
  }
}

pub spec fn is_one(length: Length) -> Bool {
  length is :number(1) | :of_axis(:blank | :named(_, some(1)))
}

spec fn long_axes(shape: [Axis]) -> [Axis] { shape.filter(axis => not axes.has_length_one(axis)) }

spec fn long_lengths(lengths: [Length]) -> [Length] { lengths.filter(length => not is_one(length)) }

// Whether this is one of the ways to give that axis's own length, in this new shape.
spec fn is_own(length: Length, axis: Axis, lengths: [Length]) -> Bool {
  match length {
    :number(number) => axis is :named(_, some(own)) and own == number
    :of_axis(source) => axes.agree(source, axis) and (source == axis or not lengths.has(:rest))
    :rest => lengths.count(each => each is :rest) == 1
      and not any each in lengths { each is :number(0) | :of_axis(:named(_, some(0))) }
  }
}

// Whether the new lengths are the array's own, in order, once the 1s on both sides are left out.
pub spec fn only_moves_ones(shape: [Axis], lengths: [Length]) -> Bool {
  (long, wanted) = (long_axes(shape), long_lengths(lengths))
  wanted.size == long.size and every at, length in wanted { is_own(length, long[at], lengths) }
}

// Whether `made` has an axis for each length: a blank one for each 1, and the array's other axes
// for the rest, unchanged and in order.
pub spec fn is_reshaped(shape: [Axis], lengths: [Length], made: [Axis]) -> Bool {
  made.size == lengths.size and long_axes(made) == long_axes(shape) and every at, axis in made {
    if is_one(lengths[at]) { axis is :blank } else { not axes.has_length_one(axis) }
  }
}

// The axes of `reshape`. Returns none unless it only adds or drops axes of length 1.
pub fn reshape(shape: [Axis], lengths: [Length]) -> List<Axis>? {
  claim (result is not none) == only_moves_ones(shape, lengths)
  claim if result is some(made) { is_reshaped(shape, lengths, made) }

  // No axis is put where the code asked for one with another name or another length.
  claim if result is some(made) {
    every at, axis in made {
      match lengths[at] {
        :number(number) => axis.length() is some(length) and length == number
        :of_axis(source) => not axes.clashes(source, axis)
        :rest => true
      }
    }
  }

  // NumPy can't work out two lengths, or one beside a 0.
  rests = lengths.count(length => length is :rest)
  if rests > 1 or (rests == 1 and lengths.any(length => length.known() == 0)) { return none }

  long = shape.filter(axis => not axis.is_single())
  var made = List<Axis>(), next = 0
  for done, length in lengths {
    invariant made.size == done and next <= long.size and long_axes(made) == long[..next]
    invariant next == long_lengths(lengths[..done]).size
    invariant next <= long_lengths(lengths).size
    invariant every at in 0..next { is_own(long_lengths(lengths)[at], long[at], lengths) }
    invariant every at, axis in made {
      if is_one(lengths[at]) { axis is :blank } else { not axes.has_length_one(axis) }
    }

    if length.known() == 1 {
      made.push(:blank)
      continue
    }

    proof keeps_its_turn(lengths, done)
    axis = try long.get(next)
    if not length.stands_for(axis, has_rest: rests == 1) { return none }
    made.push(axis)
    next += 1
  }

  if next == long.size { made } else { none }
}

// Among the lengths that aren't 1, each comes right after those that were before it.
proof fn keeps_its_turn(lengths: [Length], at: Int) {
  require 0 <= at < lengths.size and not is_one(lengths[at])
  claim long_lengths(lengths).get(long_lengths(lengths[..at]).size) == lengths[at]
}
