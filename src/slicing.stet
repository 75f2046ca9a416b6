// The rules for `array[...]`.
import ./axes { Axis }
import ./reshaping { BadAxis }

pub data Slice { start: Int?, stop: Int?, step: Int } where step != 0

// One of the items between the brackets.
pub type Index =
  | item(Int?)     // It's none if the number isn't known.
  | slice(Slice?)  // It's none if a bound isn't known.
  | new_axis
  | ellipsis

// How many of `length` items the slice takes, by Python's rules.
pub fn Slice.count(self, length: Size) -> Size {
  (low, high) = @edges(length)
  start = @start.map(at => bound(at, length, low, high))
  stop = @stop.map(at => bound(at, length, low, high))
  distance = if @step > 0 {
    (stop else high) - (start else low)
  } else {
    (start else high) - (stop else low)
  }

  if distance <= 0 { 0 } else { 1 + ((distance - 1) / @step).abs() }
}

// The positions that the slice takes.
pub fn Slice.positions(self, length: Size) -> List<Int> {
  (low, high) = @edges(length)
  first = @start.map(at => bound(at, length, low, high)) else (if @step > 0 { low } else { high })
  List.filled_by(@count(length), taken => first + taken * @step)
}

fn Slice.edges(self, length: Size) -> (Int, Int) {
  if @step > 0 { (0, length) } else { (-1, length - 1) }
}

// Python moves a bound that's outside a sequence to its edge.
fn bound(at: Int, length: Size, low: Int, high: Int) -> Int {
  (if at < 0 { at + length } else { at }).clamp(low, high)
}

// Returns none if the result would have a long axis with no name, or isn't valid Python.
pub fn index(shape: [Axis], indexes: [Index]) -> List<Axis>? {
  used = indexes.count(each => each is :item(_) | :slice(_))
  if used > shape.size { fail BadAxis.wrong_count(used) }
  if indexes.count(each => each is :ellipsis) > 1 { return none }

  var left = List<Axis>(), next = 0
  for each in indexes {
    match each {
      :new_axis => left.push(:blank)
      :ellipsis => {
        left.extend(shape[next..next + shape.size - used])
        next += shape.size - used
      }
      :item(number) => {
        if number is some(at)
            and shape[next].length() is some(length)
            and not -length <= at < length {
          fail BadAxis.no_item(at, shape[next])
        }

        next += 1
      }
      :slice(slice) => {
        left.push(try cut(shape[next], slice))
        next += 1
      }
    }
  }

  left + shape[next..]
}

const longest: Size = 1 << 56

fn cut(axis: Axis, slice: Slice?) -> Axis? {
  // A slice never changes a name.
  claim if result is some(left) { axes.keeps_name(axis, left) }

  length: Size? = match (slice, axis.length()) {
    (some(known), some(whole)) => known.count(whole)
    (some(known), none) if known.count(longest) == 1 => 1
    else => none
  }

  if axis is :blank and length != 1 { none } else { axis.with_length(length) }
}
