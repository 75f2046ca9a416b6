// The rules for products that sum over shared axes, and for joining arrays end to end.
import ./axes { Axis, RanksDiffer }
import ./reshaping { BadAxis, position_of, sum_over }

// The axes of `tensordot`, which pairs the numbered axes of two arrays and sums over each pair.
pub fn contract(left: [Axis], right: [Axis], from_left: [Int], from_right: [Int]) -> List<Axis> {
  if from_left.size != from_right.size { fail BadAxis.wrong_count(from_right.size) }
  _ = axes.identify_all(reshaping.select(left, from_left), reshaping.select(right, from_right))
  sum_over(left, from_left, keep: false) + sum_over(right, from_right, keep: false)
}

pub fn dot(left: [Axis], right: [Axis]) -> List<Axis> {
  if left.is_empty() or right.is_empty() { return left + right }
  contract(left, right, [-1], [max(right.size - 2, 0)])
}

// The axes of `left @ right`. All but the last two are stretched, as in arithmetic.
pub fn matrix_product(left: [Axis], right: [Axis]) -> List<Axis> {
  if left.is_empty() or right.is_empty() { fail RanksDiffer {} }
  if left.size == 1 or right.size == 1 { return dot(left, right) }
  matrix = dot(left.last_items(2), right.last_items(2))
  axes.broadcast(left[..left.size - 2], right[..right.size - 2]) + matrix
}

// The axes of `einsum`. Returns none if the subscripts aren't valid.
pub fn einsum(subscripts: Str, shapes: [List<Axis>]) -> List<Axis>? {
  compact = subscripts.replace(" ", "")
  (inputs, output) = compact.cut_text("->")
  terms = inputs.split(',').list()
  if terms.size != shapes.size { return none }

  var by_letter = Map<u8, Axis>(), unlettered = List<Axis>()
  for at, term in terms {
    (before, after) = try letters_of(term)
    shape = shapes[at]
    letters = before + (after else "")
    if letters.size > shape.size or (after is none and letters.size < shape.size) {
      fail BadAxis.wrong_count(letters.size)
    }

    end = before.size + shape.size - letters.size
    unlettered = axes.broadcast(unlettered, shape[before.size..end])
    for place, axis in shape[..before.size] + shape[end..] {
      edit known = by_letter.get_or_insert(letters[place], :blank)
      known = axes.stretch(known, axis)
    }
  }

  // With no arrow, the letters that are used once are kept, in alphabetical order.
  written = output else {
    kept = by_letter.keys().filter(letter => inputs.bytes.count(each => each == letter) == 1)
    return unlettered + kept.sorted().map(letter => by_letter[letter])
  }

  (before, after) = try letters_of(written)
  letters = before + (after else "")
  if not letters.bytes.all(letter => by_letter.has(letter)) { return none }
  if Set.of(letters.bytes).size < letters.size { return none }
  if after is none and not unlettered.is_empty() { return none }
  kept = letters.bytes.map(letter => by_letter[letter])
  kept[..before.size] + unlettered + kept[before.size..]
}

// The letters before and after a term's ellipsis, if it has one.
fn letters_of(term: Str) -> (Str, Str?)? {
  (before, after) = term.cut_text("...")
  if (before + (after else "")).bytes.all(letter => letter.is_letter()) {
    (before, after)
  } else {
    none
  }
}

// The axes of `concatenate` for two arrays. Returns none if the joined axis has no name.
pub fn concatenate(left: [Axis], right: [Axis], number: Int) -> List<Axis>? {
  if left.size != right.size { fail RanksDiffer {} }
  at = position_of(number, left.size)
  var shape =
    axes.identify_all(sum_over(left, [at], keep: false), sum_over(right, [at], keep: false))
  if left[at] is :blank and right[at] is :blank { return none }

  // The names have to match, but the lengths needn't.
  joined = axes.stretch(left[at].with_length(1), right[at].with_length(1))
  length = match (left[at].length(), right[at].length()) {
    (some(one), some(other)) => Size.of(one + other)
    else => none
  }

  shape.insert(at, joined.with_length(length))
  shape
}
