import server/scenarios { CommandResult }
import ./helpers { axes_of, findings_for, problem_in, verdict_on }
import ./main { report_on }

test "a weighted sum over directions leaves the other axes" {
  product = each(
    "energy @ weights",
    "energy.dot(weights)",
    "np.matmul(weights, energy.swapaxes(1, 2))",
    "np.tensordot(energy, weights, axes=1)",
    "np.tensordot(weights, energy, axes=([0], [2]))",
    "np.einsum('bhd,d->bh', energy, weights)",
    "np.einsum('...d, d', energy, weights)",
    "np.average(energy, axis=2, weights=weights)",
    "np.average(energy, 2, energy)",
    "np.trapezoid(energy, weights)",
  )
  expect axes_of(product) == "(beach, hour=24)"
}

test "the same sum with hourly weights is caught" {
  product = each(
    "energy @ tide",
    "energy.dot(tide)",
    "energy @ energy",
    "np.tensordot(energy, tide, axes=1)",
    "np.einsum('bhd,d->bh', energy, tide)",
    "np.einsum('bii', energy)",
    "np.average(energy, axis=2, weights=tide)",
    "np.trapezoid(energy, x=tide)",
  )
  expect problem_in("x = {product}") is some(problem) and problem.contains("is lined up with")
}

test "products, averages and moved axes are reported with their names" with scenarios {
  code = """
    hourly = energy @ weights
    same = np.einsum("bhd,d->bh", energy, weights)
    typical = np.average(energy, axis=1, weights=tide)
    share = energy / energy.sum(axis=2, keepdims=True)
    turned = np.moveaxis(energy, 0, -1)
    longer = np.concatenate([tide, tide[:6]])
    rise = np.diff(tide)
    """
  expected = """
    surf.py
       2  energy   (beach, hour=24, direction=24)  labelled
       3  tide     (hour=24)                       labelled
       4  weights  (direction=24)                  labelled
       5  hourly   (beach, hour=24)                checked
       6  same     (beach, hour=24)                checked
       7  typical  (beach, direction=24)           checked
       8  share    (beach, hour=24, direction=24)  checked
       9  turned   (hour=24, direction=24, beach)  checked
      10  longer   (hour=30)                       checked
      11  rise     (hour=23)                       checked

    7 checked, 3 labelled, 0 unknown. No disagreement found.

    """
  expect report_on(code) == CommandResult { exit_code: 0, stdout: expected }
}

test "only the first of two calls that disagree is explained" with scenarios {
  code = """
    surf = np.einsum("bhd,d->bh", energy, tide)
    total = energy.sum(axis=3)
    """
  expected = """
    surf.py
      2  energy   (beach, hour=24, direction=24)  labelled
      3  tide     (hour=24)                       labelled
      4  weights  (direction=24)                  labelled
      5  surf     ?                               DISAGREES
      6  total    ?                               DISAGREES

    surf.py:5:8: axes disagree: direction=24 is lined up with hour=24
        surf = np.einsum("bhd,d->bh", energy, tide)
               ^^^^^^^^^^^^^^^^^^^^^^^^^^^^^^^^^^^^
        array:  beach  hour=24  direction=24
        array:                  hour=24

    0 checked, 3 labelled, 0 unknown. The axes disagree.

    """
  expect report_on(code) == CommandResult { exit_code: 1, stdout: expected }
}

test "@ stretches the leading axes, and dot keeps them all" {
  expect axes_of("energy @ energy.swapaxes(1, 2)") == "(beach, hour=24, hour=24)"
  expect axes_of("np.dot(energy, energy.swapaxes(1, 2))") == "(beach, hour=24, beach, hour=24)"
  expect axes_of("np.outer(tide, weights)") == "(hour=24, direction=24)"
  expect axes_of(each("tide @ 2", "tide @ tide[:1]")) == "disagrees"
}

test "einsum orders its result as NumPy does" {
  expect axes_of("np.einsum('cab', energy)") == "(hour=24, direction=24, beach)"
  expect axes_of("np.einsum('b...d->d...', energy)") == "(direction=24, hour=24)"
  expect axes_of("np.einsum('ab', energy)") == "disagrees"
  subscripts = each("abc->aa", "abc->z", "a1c", "abc,d", "a..c", "...c->c", "abc->a->b", "é")
  expect axes_of("np.einsum('{subscripts}', energy)") == "unknown"
}

test "arrays that are joined have to have the same axes" {
  expect axes_of("np.concatenate([energy, energy[:, :6]], axis=1)")
    == "(beach, hour=30, direction=24)"
  expect axes_of("np.concatenate((energy, energy[0][None]))") == "(beach, hour=24, direction=24)"
  expect axes_of(each("np.concatenate([tide, weights])", "np.stack([tide, weights])"))
    == "disagrees"
  expect axes_of(each("np.stack([tide, tide])", "np.concatenate([tide[None], tide[None]])"))
    == "unknown"
}

test "every array that's joined is compared, however many there are" {
  expect axes_of("np.concatenate([tide, tide[:3], tide[:1]])") == "(hour=28)"
  expect axes_of("np.concatenate([tide[None]])") == "(1, hour=24)"
  expect axes_of("np.concatenate([tide[None], tide[None], energy[..., 0]])") == "(beach, hour=24)"
  arguments = each("[tide], axis=3", "[tide[None], tide[None], weights[None]]", "[tide, energy]")
  expect axes_of("np.concatenate({arguments})") == "disagrees"
}

test "a product with more axes than NumPy allows is unknown" {
  expect verdict_on("x", "x = tide{"\nx = np.tensordot(x, x, 0)".repeat(7)}") == "unknown"
}

test "no operation gives a known shape with more than 64 axes" {
  step = each(
    "x[None]",
    "np.expand_dims(x, 0)",
    "np.tensordot(x, tide, 0)",
    "np.tensordot(x, wide, 0)[0]",
    "x[..., None].dot(wide)",
  )
  found = findings_for("x, wide = tide, tide[None, None, :1]{"\nx = {step}".repeat(70)}")
  expect found.first is none
  expect found.verdicts.all((_, verdict) => not (verdict is :checked(shape) and shape.size > 64))
}
