import server/scenarios { CommandResult }
import ./catalog { families }
import ./helpers { axes_of, problem_in, verdict_on }
import ./main { report_on }

const whole = "(beach, hour=24, direction=24)"

// --- Sums, moves and functions that keep their axes ---

test "a sum removes its axis, however it's written" {
  call = each(
    "energy.sum(axis=1)",
    "energy.mean(-2)",
    "np.nansum(energy, 1)",
    "np.max(a=energy, axis=(1,))",
    "np.percentile(energy, 90, axis=1)",
    "np.linalg.norm(energy, axis=1, keepdims=False)",
  )
  expect axes_of(call) == "(beach, direction=24)"
}

test "a sum may take several axes, or all, or keep them" {
  expect axes_of("energy.sum(axis=(0, 2))") == "(hour=24)"
  expect axes_of(each("energy.sum()", "energy.sum(axis=None)", "float(tide.max())")) == "()"
  expect axes_of("energy.sum(axis=2, keepdims=True)") == "(beach, hour=24, direction=1)"
  expect axes_of("energy / energy.sum(keepdims=True)") == whole
}

test "a sum over the wrong axis is caught by a label, or by the next use" {
  expect problem_in("x = energy.sum(axis=1)  # axes: beach, hour") == "1: x doesn't match its label"
  expect axes_of("energy.sum(axis=1, keepdims=True)  # axes: beach, hour, 1") == "disagrees"
  expect problem_in("HOUR = 1\nx = energy.sum(axis=HOUR)\ny = x + tide")
    == "3: direction=24 is lined up with hour=24"
  expect problem_in("x = energy.sum(axis=3)") == "1: there's no axis 3"
}

test "transposing moves the names" {
  expect axes_of(each("energy.T", "np.transpose(energy)")) == "(direction=24, hour=24, beach)"
  call = each(
    "energy.transpose(0, 2, 1)",
    "energy.transpose((0, 2, 1))",
    "np.transpose(energy, axes=[0, -1, 1])",
    "energy.swapaxes(1, 2)",
    "np.moveaxis(energy, 1, -1)",
  )
  expect axes_of(call) == "(beach, direction=24, hour=24)"
}

test "functions that work item by item, or along an axis, keep the names" {
  call = each(
    "np.sqrt(abs(energy)) * np.pi",
    "np.where(weights > 0, energy, np.nan)",
    "energy.clip(None, weights).astype(np.float32)",
    "np.roll(np.flip(energy.cumsum(axis=1)), 3, axis=2)",
    "energy * np.expand_dims(tide, 1)",
  )
  expect axes_of(call) == whole
  expect axes_of(each("np.maximum(energy, tide)", "energy.clip(max=tide)")) == "disagrees"
  expect axes_of("np.diff(energy, axis=1)") == "(beach, hour=23, direction=24)"
}

test "float doesn't hide axes that a sum left, and ascontiguousarray gives at least one" {
  expect axes_of("float(energy.sum(axis=1))") == "unknown"
  expect axes_of("float(energy.sum(keepdims=True))") == "()"
  expect axes_of("np.ascontiguousarray(tide.sum())") == "(1)"
  expect axes_of("np.ascontiguousarray(tide)") == "(hour=24)"
}

test "squeeze removes axes of length 1" {
  expect axes_of("np.expand_dims(tide, 0).squeeze()") == "(hour=24)"
  expect axes_of("energy.sum(1, keepdims=True).squeeze(1)") == "(beach, direction=24)"
  expect axes_of("energy.sum(1, keepdims=True).squeeze(2)") == "disagrees"
}

test "the less common forms are followed" {
  expect axes_of(each("energy.real", "energy.imag", "np.sort(energy, axis=0)")) == whole
  expect axes_of("energy.sum(1, keepdims=1)") == "(beach, hour=1, direction=24)"
  expect axes_of("energy.sum(1, keepdims=0)") == "(beach, direction=24)"
  expect axes_of("np.expand_dims(tide, tide.ndim) / tide.size") == "(hour=24, 1)"
  expect axes_of("np.diff(energy, 2)") == "(beach, hour=24, direction=22)"
  expect axes_of("np.trapezoid(energy, energy, axis=1)") == "(beach, direction=24)"
  expect axes_of("np.tensordot(energy, energy[0])") == "(beach)"
  expect axes_of(
    each("np.sort(tide, 1)", "np.flip(tide, 1)", "np.roll(tide, 1, 1)", "tide.cumsum(1)")
  ) == "disagrees"
  expect axes_of(
    each(
      "np.where(tide > 0, 0, weights)",
      "np.clip(tide, weights, 9)",
      "np.full(tide.shape, weights)",
    )
  ) == "disagrees"
  expect axes_of(each("np.average(energy, 2, energy.T)", "np.trapezoid(energy, energy[0].T)"))
    == "disagrees"
}

// --- Which calls are known ---

test "a function is known by where it came from, and not by its name" {
  expect verdict_on("x", "from numpy import sum as total\nx = total(tide, 0)") == "()"
  expect verdict_on("x", "import other as np\nx = np.sum(tide)") == "unknown"
  expect verdict_on("x", "abs = other\nx = abs(tide)") == "unknown"
}

test "an unfamiliar call or argument gives an unknown shape" {
  call = each(
    "energy.reshape(-1, 24)",
    "np.fft.rfft(energy)",
    "energy.sort()",
    "energy.sum(axis=chosen)",
    "energy.sum(axis=(0, chosen))",
    "energy.sum(axis=1, keepdims=chosen)",
    "energy.sum(axis=1, where=tide > 0)",
    "energy.sum(1, None, None, True)",
    "energy.sum(1, axis=2)",
    "energy.sum(**options)",
    "energy.cumsum()",
    "energy.squeeze()",
    "np.percentile(energy, [10, 90], axis=1)",
    "np.array(tide, ndmin=2)",
    "np.where(tide)",
    "mystery.sum()",
    "np.diff(tide, n=-1)",
    "np.diff(tide[None], axis=0)",
    "np.outer(energy, tide)",
    "np.trapezoid(energy, dx=tide)",
    "np.tensordot(tide, tide, axes=2)",
    "np.einsum('i,i', tide, mystery)",
    "np.concatenate([tide, tide], axis=None)",
  )
  expect axes_of(call) == "unknown"
}

// The claim on `Call.result` only covers the parameters in `shaping`.
test "a parameter either shapes the result, or is one that can't" {
  family = each(Family.all)
  if family is :range | :enumerate | :zip { return }
  others = "* dtype copy order decimals ddof ord method kind shift optimize"
  expect family.parameters.words().filter(name => not others.words().has(name))
    == shaping(family).map(name => name[..])
}

test "no function gives a known shape from an unknown array" {
  for (path, family) in families() {
    if family is :range | :enumerate | :zip | :print | :save { continue }
    for others in ["", ", tide", ", 0", ", 0, 0", ", tide, tide"] {
      (module, name) = path.cut_last('.')
      code = "from {module} import {name else ""} as f\nx = f(mystery{others})"
      expect verdict_on("x", code) == "unknown"
    }
  }
}

test "only a sum or a length makes a single number of an array" {
  for (path, family) in families() {
    if family is :reduce | :norm | :average | :length { continue }
    (module, name) = path.cut_last('.')
    expect verdict_on("x", "from {module} import {name else ""} as f\nx = f(energy)") != "()"
  }
}

// --- Functions that make positions ---

test "arange only has an axis if it's given just that axis's length" {
  expect axes_of("np.arange({each("len(tide)", "energy.shape[1]", "tide.size")})") == "(hour=24)"
  others = ["24", "len(tide) - 1", "1, len(tide)", "tide.argmax()", "energy.size", "n"]
  for other in others { expect axes_of("np.arange({other})") == "unknown" }
  expect axes_of("np.arange(tide.size if a else weights.size)") == "unknown"
}

test "a size stays a number everywhere else" {
  expect axes_of("np.zeros(tide.size)") == "unknown"
  expect verdict_on("x", "x, _ = (tide.size, 0) if a else (weights.size, 0)") == "()"
}

test "nonzero gives positions for each axis of a mask" {
  call = each("np.nonzero(m)", "np.where(m)", "m.nonzero()")
  start = "m = energy[0] > 0\nh, d = {call}\n"
  expect verdict_on("x", "{start}x = tide[h] * weights[d]") == "(hour_direction)"
  expect verdict_on("x", "{start}x = energy[0][{call}] * energy[0][m]") == "(hour_direction)"
  expect problem_in("{start}x = energy[{call}]") == "3: a position along hour is used on beach"
  expect problem_in("{start}x = tide[d]") == "3: a position along direction is used on hour=24"
}

test "nonzero gives positions along each of a mask's axes" with scenarios {
  code = """
    b, h = np.nonzero(energy.sum(axis=2) > 2)
    events = energy[b, h]
    levels = tide[h]
    both = energy[:, tide > 0, weights > 0]
    swapped = energy[h, b]
    """
  expected = """
    surf.py
      2  energy   (beach, hour=24, direction=24)  labelled
      3  tide     (hour=24)                       labelled
      4  weights  (direction=24)                  labelled
      5  b        (beach_hour)                    checked
      5  h        (beach_hour)                    checked
      6  events   (beach_hour, direction=24)      checked
      7  levels   (beach_hour)                    checked
      8  both     ?                               DISAGREES
      9  swapped  ?                               DISAGREES

    surf.py:8:8: axes disagree: hour is lined up with direction
        both = energy[:, tide > 0, weights > 0]
               ^^^^^^^^^^^^^^^^^^^^^^^^^^^^^^^^
        array:  hour
        array:  direction

    4 checked, 3 labelled, 0 unknown. The axes disagree.

    """
  expect report_on(code) == CommandResult { exit_code: 1, stdout: expected }
}

test "nonzero is unknown for anything but a mask whose axes have names" {
  function = each("nonzero", "where", "flatnonzero")
  for array in ["tide", "tide.any()", "(tide > 0)[None]", "tide > 0 if a else tide"] {
    expect axes_of("np.{function}({array})") == "unknown"
  }

  expect axes_of("np.flatnonzero(energy > 0)") == "unknown"
  expect axes_of("np.flatnonzero(tide > 0)") == "(hour)"
}
