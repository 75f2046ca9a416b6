// What operators and stores make of values. axes.stet has the rules for lining their axes up.
import ./axes { Axis, fits_in, from_end, names_differ }
import ./positions { Along }
import ./products
import ./syntax { Operator }
import ./values { Doubt, Trace, Value, axes_in, is_numeric, plain, unknown_from }

// Whether one of the operands has this axis, `back` places before its last.
spec fn supplies(operands: [Value], back: Int, axis: Axis) -> Bool {
  any operand in operands {
    back < axes_in(operand).size and from_end(axes_in(operand), back) == axis
  }
}

// The result of arithmetic, or of anything else that works item by item.
pub fn combine(operands: [Value], line: Size) -> Value {
  // One unknown operand makes the result unknown.
  claim if succeeds and operands.any(operand => operand is :unknown(..)) { result is :unknown(..) }

  // No two operands have different names in one place, and only a clash between two is refused.
  claim if succeeds {
    every one in operands {
      every other in operands {
        every back in 0..axes_in(one).size {
          not names_differ(from_end(axes_in(one), back), from_end(axes_in(other), back))
        }
      }
    }
  }

  claim if fails {
    any one in operands {
      any other in operands { not axes.can_stretch(axes_in(one), axes_in(other)) }
    }
  }

  // The result is the shape that they all stretch to, and each of its axes is one of theirs. If
  // it's unknown, it still ends with the axes that are known.
  claim if succeeds {
    (result is :array(_, _)) == every operand in operands { is_numeric(operand) }
  }

  claim if succeeds { result is :array(_, _) | :unknown(..) }
  claim if succeeds {
    whole = axes_in(result)
    (every operand in operands { fits_in(axes_in(operand), whole) })
      and every back in 0..whole.size { supplies(operands, back, from_end(whole, back)) }
  }

  var shape = List<Axis>()
  for done, operand in operands {
    invariant every earlier in operands[..done] { fits_in(axes_in(earlier), shape) }
    invariant every back in 0..shape.size { supplies(operands, back, from_end(shape, back)) }

    shape = axes.broadcast(shape, operand.known_axes())
  }

  if operands.all(operand => operand.shape() is not none) { return plain(shape) }
  reason = values.reason_from(operands, "arithmetic on something that isn't a labelled array", line)
  :unknown(Doubt { reason, last_axes: shape, trace: combined_trace(operands, shape) }, :anonymous)
}

// The trace that arithmetic leaves. `known` is what its operands end with on every path.
fn combined_trace(operands: [Value], known: [Axis]) -> Trace {
  if not operands.any(operand => operand.is_traced()) { return :no_axes }
  var shape = copy known
  for operand in operands {
    if not operand.is_traced() { continue }
    :just(traced) = operand.trace() else return :mixed
    shape = axes.broadcast(shape, traced) catch _ { return :mixed }
  }

  :just(shape)
}

// The result of an operator that isn't a comparison, which only gives a Bool if it's given no
// other.
pub fn calculate(operands: [Value], line: Size) -> Value {
  claim if succeeds {
    is_numeric(result) == (every operand in operands { is_numeric(operand) })
      and (every operand in operands { fits_in(axes_in(operand), axes_in(result)) })
      and every back in 0..axes_in(result).size {
        supplies(operands, back, from_end(axes_in(result), back))
      }
  }

  claim if fails {
    any one in operands {
      any other in operands { not axes.can_stretch(axes_in(one), axes_in(other)) }
    }
  }

  claim if succeeds and result.is_number() { operands.any(operand => operand.is_number()) }
  claim if succeeds and operands.any(operand => operand is :unknown(..)) { result is :unknown(..) }

  combined = combine(operands, line)
  if combined is :array([], _) and operands.any(operand => operand.is_number()) {
    values.position(:any_axis)
  } else {
    combined
  }
}

// The result of an operator that isn't a comparison, with the kind that its operands give it.
pub fn with_kind(take value: Value, operator: Operator, operands: [Value]) -> Value {
  if operator is :bitwise and operands.all(each => each.is_mask()) { return value.holding(:bools) }

  along = along_after(operator, operands)
  if operands.any(each => each.is_positions()) {
    value.holding(:positions(along))
  } else {
    value.placed(along)
  }
}

// The axis that a position has after an operator. Only moving it by a known whole number keeps one.
fn along_after(operator: Operator, operands: [Value]) -> Along {
  [left, right] = operands else return :any_axis
  if operator is :add | :subtract and right is :integer(_) { return left.along() }
  if operator is :add and left is :integer(_) { right.along() } else { :any_axis }
}

pub fn matrix_product(left: Value, right: Value, line: Size) -> Value {
  claim if left is :unknown(..) or right is :unknown(..) { succeeds and result is :unknown(..) }
  claim if is_numeric(left) and is_numeric(right) {
    succeeds == products.can_multiply(axes_in(left), axes_in(right))
      and if succeeds {
        result is :array(whole, _) and products.is_product_of(whole, axes_in(left), axes_in(right))
      }
  }

  (some(one), some(other)) = (left.shape(), right.shape())
    else return unknown_from([left, right], "@ on something that isn't a labelled array", line)

  plain(products.matrix_product(one, other))
}

// The axes of `target` after `target += value`, which changes an array in place but replaces a
// number.
pub fn update(target: Value, value: Value, line: Size) -> Value {
  claim if succeeds and (target is :unknown(..) or value is :unknown(..)) { result is :unknown(..) }

  claim if succeeds and is_numeric(target) and is_numeric(value) {
    is_numeric(result)
      and fits_in(axes_in(target), axes_in(result))
      and fits_in(axes_in(value), axes_in(result))
  }

  claim if succeeds and axes_in(target).size > 0 and result is :array(whole, _) {
    axes.all_agree(axes_in(target), whole)
  }

  claim if fits_in(axes_in(value), axes_in(target)) { succeeds }

  if target is :array(shape, _) and not shape.is_empty() and value.shape() is some(added) {
    return plain(axes.fill(shape, added))
  }

  calculate([target, value], line)
}

// The axes of `target` after `target[...] = value`. NumPy lets the value have extra axes in front,
// if their length is 1.
pub fn overwrite(target: [Axis], value: Value, line: Size) -> Value {
  claim if succeeds and not is_numeric(value) { result is :unknown(..) }
  claim if fits_in(axes_in(value), target) { succeeds }
  claim if succeeds and is_numeric(value) {
    result is :array(whole, _) and axes.all_agree(target, whole)
  }

  claim if succeeds {
    every back in 0..target.size {
      not names_differ(from_end(target, back), from_end(axes_in(value), back))
    }
  }

  shape = value.known_axes()
  extra = max(shape.size - target.size, 0)
  filled = axes.fill(
    target,
    if shape[..extra].all(axis => axis.is_single()) { shape[extra..] } else { shape },
  )

  if value.shape() is none {
    return unknown_from([value], "storing this in an array", line)
  }

  plain(filled)
}
