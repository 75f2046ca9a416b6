// Compares the checker with a model on generated programs. In the programs every axis has length
// 24. The model has no names, and instead gives each axis a different length, so that NumPy's own
// rules about lengths would catch each mix-up. It calls none of the checker's rules.
import ./helpers { findings_for, verdict_in }

const beach = 2
const hour = 3
const direction = 5

// A kept axis is written as the negative of its former length, and an added one as 1.
type Shape = known(List<Int>) | ends_with(List<Int>) | unknown | disagrees

type Number = Int where -3 <= it <= 3

type Key = number | whole | new_axis
type Keys = List<Key> where it.size <= 3

// One of the lengths in a new shape.
table Length   | python: Str {
  one          | "1"
  rest         | "-1"
  of_beach     | "len(v0)"
  of_hour      | "v1.size"
  of_direction | "v0.shape[2]"
}

type Lengths = List<Length> where it.size <= 4

type Operation =
  | sum(Number, Bool)
  | swap(Number, Number)
  | reverse
  | pick_first
  | pick_last
  | add_first
  | add_last
  | multiply(u8)
  | product(u8)
  | unfamiliar
  | sum_two(Number, Number)
  | move(Number, Number)
  | expand(Number)
  | squeeze(Number)
  | index(Keys, Keys)  // Those before and after an ellipsis.
  | dot(u8)
  | einsum(u8)
  | reorder(u8, Number)  // By another variable's argsort.
  | reshape(Lengths)
  | reshape_like(u8)

// `source` chooses among the variables so far, as does an operation's u8.
data Line { source: u8, operation: Operation }

fn python_for(line: Line, count: Int) -> Text {
  array = "v{Int(line.source) % count}"
  match line.operation {
    :sum(number, keep) =>
      "{array}.sum(axis={number}, keepdims={if keep { "True" } else { "False" }})"
    :swap(one, other) => "np.swapaxes({array}, {one}, {other})"
    :reverse => "{array}.T"
    :pick_first => "{array}[0]"
    :pick_last => "{array}[..., 0]"
    :add_first => "{array}[None]"
    :add_last => "{array}[..., None]"
    :multiply(other) => "{array} * v{Int(other) % count}"
    :product(other) => "np.tensordot({array}, v{Int(other) % count}, axes=([-1], [0]))"
    :unfamiliar => "smooth({array})"
    :sum_two(one, other) => "np.mean({array}, ({one}, {other}))"
    :move(from, to) => "np.moveaxis({array}, {from}, {to})"
    :expand(number) => "np.expand_dims({array}, {number})"
    :squeeze(number) => "{array}.squeeze({number})"
    :index(before, after) => "{array}[{python_keys(before)}..., {python_keys(after)}]"
    :dot(other) => "{array}.dot(v{Int(other) % count})"
    :einsum(other) => "np.einsum('...i,...i->i...', {array}, v{Int(other) % count})"
    :reorder(other, number) => "{array}.take(v{Int(other) % count}.argsort(), {number})"
    :reshape(lengths) => "{array}.reshape(({lengths.map(each => "{each.python},").join(" ")}))"
    :reshape_like(other) => "np.reshape({array}, v{Int(other) % count}.shape)"
  }
}

fn python_keys(keys: [Key]) -> Text {
  keys
    .map(key => Text(match key {
      :number => "0, "
      :whole => ":, "
      :new_axis => "None, "
    }))
    .join("")
}

// Applies keys to the first lengths, and removes those. Returns none if there are too few.
fn consume(edit lengths: List<Int>, keys: [Key]) -> List<Int>? {
  var made = List<Int>()
  for key in keys {
    if key == :new_axis {
      made.push(1)
      continue
    }

    length = copy try lengths.first()
    _ = lengths.remove(0)
    if key == :whole { made.push(length) }
  }

  made
}

fn place(number: Int, rank: Int) -> Int? {
  if -rank <= number < rank { (number + rank) % rank } else { none }
}

fn modelled(line: Line, earlier: [Shape]) -> Shape {
  array = earlier[Int(line.source) % earlier.size]
  if line.operation is :multiply(other) {
    return product_of(array, earlier[Int(other) % earlier.size])
  }

  // Its argsort is worked out even if the array that it reorders is unknown.
  if line.operation is :reorder(other, _) and earlier[Int(other) % earlier.size] is :known([]) {
    return :disagrees
  }

  :known(lengths) = array else return :unknown
  rank = lengths.size
  var shape = copy lengths
  match line.operation {
    :sum(number, keep) => {
      if not -rank <= number < rank { return :disagrees }
      at = (number + rank) % rank
      if not keep { _ = shape.remove(at) } else if shape[at] > 1 { shape[at] = -shape[at] }
    }
    :swap(one, other) => {
      if not (-rank <= one < rank and -rank <= other < rank) { return :disagrees }
      shape.swap((one + rank) % rank, (other + rank) % rank)
    }
    :reverse => shape.reverse()
    :pick_first | :pick_last if rank == 0 => return :disagrees
    :pick_first => _ = shape.remove(0)
    :pick_last => _ = shape.pop()
    :add_first => shape.insert(0, 1)
    :add_last => shape.push(1)
    :multiply(_) => panic("a product has been handled")
    :product(other) => {
      :known(more) = earlier[Int(other) % earlier.size] else return :unknown
      (some(last), some(first)) = (shape.pop(), more.first()) else return :disagrees
      if last != first and max(last, first) != 1 { return :disagrees }
      shape.extend(more[1..])
    }
    :unfamiliar => return :unknown
    :sum_two(one, other) => {
      (some(first), some(second)) = (place(one, rank), place(other, rank)) else return :disagrees
      if first == second { return :disagrees }
      _ = shape.remove(max(first, second))
      _ = shape.remove(min(first, second))
    }
    :move(from, to) => {
      (some(source), some(target)) = (place(from, rank), place(to, rank)) else return :disagrees
      moved = shape.remove(source)
      shape.insert(target, moved)
    }
    :expand(number) => shape.insert(place(number, rank + 1) else return :disagrees, 1)
    :squeeze(number) => if shape.remove(place(number, rank) else return :disagrees) > 1 {
      return :disagrees
    }
    :index(before, after) => {
      front = consume(edit shape, before) else return :disagrees
      shape.reverse()
      back = consume(edit shape, after.reversed()) else return :disagrees
      shape = front + shape.reversed() + back.reversed()
    }
    :dot(other) => {
      :known(more) = earlier[Int(other) % earlier.size] else return :unknown
      var rest = copy more
      if rank > 0 and more.size > 0 {
        (last, paired) = (shape.remove(rank - 1), rest.remove(max(more.size - 2, 0)))
        if last != paired and max(last, paired) != 1 { return :disagrees }
      }

      shape.extend(rest)
    }
    :einsum(other) => {
      :known(more) = earlier[Int(other) % earlier.size] else return :unknown
      if rank == 0 or more.is_empty() { return :disagrees }
      :known(both) = multiplied(shape, more) else return :disagrees
      shape = both.last_items(1) + both[..both.size - 1]
    }
    :reorder(other, number) => {
      at = place(number, rank) else return :disagrees
      :known(more) = earlier[Int(other) % earlier.size] else return :unknown
      sorted = more[more.size - 1]
      if shape[at] == 1 { return :unknown }
      if sorted != 1 and sorted.abs() != shape[at].abs() { return :disagrees }
      shape = shape[..at] + more + shape[at + 1..]
    }
    :reshape(wanted) => return reshaped(shape, wanted.map(length => match length {
      :one => 1
      :rest => -1
      :of_beach => beach
      :of_hour => hour
      :of_direction => direction
    }))
    :reshape_like(other) => {
      :known(more) = earlier[Int(other) % earlier.size] else return :unknown
      return reshaped(shape, more.map(length => max(length, 1)))
    }
  }

  :known(shape)
}

// Works out a -1 by division, as NumPy does, and then sees whether only 1s have come or gone.
fn reshaped(lengths: [Int], take wanted: List<Int>) -> Shape {
  long = lengths.filter(length => length > 1)
  if wanted.find(-1) is some(at) {
    // Lengths of 2, 3 and 5 on up to 64 axes would overflow an Int.
    var rest = 1.0
    for length in long { rest *= F64(length) }
    for length in wanted { rest /= F64(length.abs()) }
    wanted[at] = long.first_where(length => F64(length) == rest) else return :unknown
  }

  if wanted.filter(length => length != 1) == long { :known(wanted) } else { :unknown }
}

// Whatever an unknown factor is, the product ends with the lengths of the others.
fn product_of(left: Shape, right: Shape) -> Shape {
  :known(lengths) = multiplied(last_lengths(left), last_lengths(right)) else return :disagrees
  if left is :known(_) and right is :known(_) { :known(lengths) } else { :ends_with(lengths) }
}

fn last_lengths(shape: Shape) -> List<Int> {
  if shape is :known(lengths) | :ends_with(lengths) { lengths } else { [] }
}

fn multiplied(take left: List<Int>, take right: List<Int>) -> Shape {
  while left.size < right.size { left.insert(0, 1) }
  while right.size < left.size { right.insert(0, 1) }
  for at, length in right {
    if left[at] == 1 or left[at] == -length.abs() { left[at] = length }
    if length != 1 and length.abs() != left[at].abs() { return :disagrees }
  }

  :known(left)
}

fn written(shape: Shape) -> Text {
  :known(lengths) = shape else return if shape is :disagrees { "disagrees" } else { "unknown" }
  names = lengths.map(length => {
    if length == 1 { return Text("1") }
    name = if length.abs() == beach {
      "beach"
    } else if length.abs() == hour {
      "hour"
    } else {
      "direction"
    }

    "{name}={if length < 0 { 1 } else { 24 }}"
  })

  "({names.join(", ")})"
}

test "the checker finds what different lengths would" (lines: List<Line>) { compare(lines) }

// In a random program most lines soon use a variable that's unknown, so this drops any that would.
test "it does in a program that goes on from known shapes" (lines: List<Line>) {
  var kept = List<Line>(), shapes = copy inputs
  for line in lines {
    shape = modelled(line, shapes)
    if shape is not :known(_) { continue }
    kept.push(line)
    shapes.push(shape)
  }

  compare(kept)
}

// Few random lengths fit their array, so this tries them all.
test "it does for every reshape to four axes or fewer" {
  start = each(
    Line { source: 0, operation: :add_last },
    Line { source: 0, operation: :sum(1, true) },
    Line { source: 0, operation: :pick_first },
    Line { source: 1, operation: :add_first },
    Line { source: 1, operation: :sum(0, true) },
  )
  var shapes: List<List<Length>> = [[]]
  for size in 0..4 {
    shorter = shapes.filter(shape => shape.size == size)
    shapes += shorter.flat_map(shape => Length.all.map(length => shape + [length]))
  }

  compare([start] + shapes.map(shape => Line { source: 3, operation: :reshape(shape) }))
}

const inputs: List<Shape> = [:known([beach, hour, direction]), :known([hour]), :known([direction])]

fn compare(lines: [Line]) {
  var code = "v0 = energy  # axes: beach=24, hour, direction\nv1 = tide\nv2 = weights"
  var shapes = copy inputs
  for line in lines {
    code.add("\nv{shapes.size} = {python_for(line, shapes.size)}")
    shapes.push(modelled(line, shapes))
  }

  found = findings_for(code)
  for at in 3..shapes.size { expect verdict_in(found, "v{at}") == written(shapes[at]) }
  expect found.first.map(first => first.span.line - 5) == shapes.find(:disagrees)
}
