// The rules for products that sum over shared axes, and for joining arrays end to end.
import ./axes { Axis, RanksDiffer, agree, keeps_name, names_differ }
import ./reshaping { BadAxis, is_selection, place_of, position_of, sum_over, unpicked }

// The axes of `tensordot`, which pairs the numbered axes of two arrays and sums over each pair.
pub fn contract(left: [Axis], right: [Axis], from_left: [Int], from_right: [Int]) -> List<Axis> {
  claim succeeds
    == (from_left.size == from_right.size
      and is_selection(from_left, left.size)
      and is_selection(from_right, right.size)
      and every at in 0..from_left.size {
        agree(left[place_of(from_left[at], left.size)], right[place_of(from_right[at], right.size)])
      })

  claim if succeeds {
    result == unpicked(left, from_left, left.size) + unpicked(right, from_right, right.size)
  }

  if from_left.size != from_right.size { fail BadAxis.wrong_count(from_right.size) }
  _ = axes.identify_all(reshaping.axes_at(left, from_left), reshaping.axes_at(right, from_right))
  sum_over(left, from_left, keep: false) + sum_over(right, from_right, keep: false)
}

// The axis of `right` that a product pairs with the last of `left`.
spec fn paired_in(right: [Axis]) -> Int {
  if right.size == 1 { 0 } else { right.size - 2 }
}

pub fn dot(left: [Axis], right: [Axis]) -> List<Axis> {
  claim if left.size == 0 or right.size == 0 {
    succeeds and result == left + right
  } else {
    at = paired_in(right)
    succeeds == agree(left[left.size - 1], right[at])
      and if succeeds {
        result == left[..left.size - 1] + right[..at] + right[at + 1..]
      }
  }

  if left.is_empty() or right.is_empty() { return left + right }
  contract(left, right, [-1], [max(right.size - 2, 0)])
}

// All but the last two axes.
spec fn leading(shape: [Axis]) -> [Axis] { shape[..max(shape.size - 2, 0)] }

pub spec fn can_multiply(left: [Axis], right: [Axis]) -> Bool {
  left.size > 0
    and right.size > 0
    and agree(left[left.size - 1], right[paired_in(right)])
    and axes.can_stretch(leading(left), leading(right))
}

// Whether `whole` has the leading axes of both, then the rows of `left` and the columns of `right`.
// A vector has no rows or columns.
pub spec fn is_product_of(whole: [Axis], left: [Axis], right: [Axis]) -> Bool {
  rows: [Axis] = if left.size < 2 { [] } else { [left[left.size - 2]] }
  columns: [Axis] = if right.size < 2 { [] } else { [right[right.size - 1]] }
  front = whole.size - rows.size - columns.size
  front >= 0
    and axes.is_stretch_of(whole[..front], leading(left), leading(right))
    and whole[front..] == rows + columns
}

// The axes of `left @ right`. All but the last two are stretched, as in arithmetic.
pub fn matrix_product(left: [Axis], right: [Axis]) -> List<Axis> {
  claim succeeds == can_multiply(left, right)
  claim if succeeds { is_product_of(result, left, right) }

  if left.is_empty() or right.is_empty() { fail RanksDiffer {} }
  if left.size == 1 or right.size == 1 { return dot(left, right) }
  matrix = dot(left.last_items(2), right.last_items(2))
  axes.broadcast(left[..left.size - 2], right[..right.size - 2]) + matrix
}

// Whether two arrays can be joined along the axis at this position, whose lengths may differ.
spec fn can_join(left: [Axis], right: [Axis], joined: Int) -> Bool {
  left.size == right.size and every at in 0..left.size {
    if at == joined { not names_differ(left[at], right[at]) } else { agree(left[at], right[at]) }
  }
}

// The axes of `concatenate`. Returns none if the joined axis is long and has no name.
pub fn concatenate(shapes: [List<Axis>], number: Int) -> List<Axis>? {
  require shapes.size > 0
  claim succeeds
    == (-shapes[0].size <= number < shapes[0].size and every one in shapes {
      every other in shapes { can_join(one, other, place_of(number, shapes[0].size)) }
    })

  claim if succeeds and result is some(whole) {
    every shape in shapes {
      shape.size == whole.size and every at, axis in shape { keeps_name(axis, whole[at]) }
    }
  }

  claim if succeeds and result is none {
    every shape in shapes { shape[place_of(number, shape.size)] is :blank }
  }

  joined = position_of(number, shapes[0].size)
  var whole = shortened(shapes[0], joined), length: Size? = 0
  for done, shape in shapes {
    invariant whole.size == shapes[0].size and axes.has_length_one(whole[joined])
    invariant every earlier in shapes[..done] {
      earlier.size == whole.size and every at, axis in earlier {
        keeps_name(axis, whole[at])
          and (at == joined or (axes.stretches_to(axis, whole[at]) and agree(axis, whole[at])))
      }
    }

    invariant every at, axis in whole {
      any source in shapes {
        source.size == whole.size
          and axis == if at == joined { source[at].with_length(1) } else { source[at] }
      }
    }

    if shape.size != whole.size { fail RanksDiffer {} }
    whole = axes.identify_all(whole, shortened(shape, joined))
    length = match (length, shape[joined].length()) {
      (some(so_far), some(more)) => Size.of(so_far + more)
      else => none
    }
  }

  if whole[joined] is :blank and length != 1 { return none }
  whole[joined] = whole[joined].with_length(length)
  whole
}

// The names of the joined axes have to match, but the lengths needn't.
fn shortened(shape: [Axis], joined: Size) -> List<Axis> {
  var short = copy shape
  short[joined] = shape[joined].with_length(1)
  short
}
