import server/scenarios { CommandResult }
import ./helpers { axes_of, findings_for, problem_in, verdict_on }
import ./main { report_on }

// --- Numbers, slices and None ---

test "a number removes its axis, and a slice keeps it" {
  expect axes_of("energy[0]") == "(hour=24, direction=24)"
  expect axes_of("energy[:, -1]") == "(beach, direction=24)"
  expect axes_of("energy[..., 3]") == "(beach, hour=24)"
  expect axes_of("energy[2:, 6:18, ::-5]") == "(beach, hour=12, direction=5)"
  expect axes_of("energy[:, start:stop]") == "(beach, hour, direction=24)"
  expect axes_of("energy[-1:, h:h + 1]") == "(beach=1, hour=1, direction=24)"
}

test "h:h + 1 takes nothing if h is -1" {
  expect verdict_on("x", "h = -1\nx = tide[h:h + 1]") == "(hour=0)"
}

test "h:h + 1 takes nothing from an empty axis" {
  expect axes_of("tide[:0][h:h + 1]") == "(hour=0)"
}

test "a slice is the same whether its bounds are written out or in a variable" {
  for h in -26..=26 {
    expect verdict_on("x", "h = {h}\nx = tide[h:h + 1]") == axes_of("tide[{h}:{h + 1}]")
  }
}

test "None adds an axis that stretches along any other" {
  expect axes_of("energy[None, 0, ..., np.newaxis]") == "(1, hour=24, direction=24, 1)"
  expect axes_of("energy * tide[:, None]") == "(beach, hour=24, direction=24)"
  expect axes_of("energy * tide[None, :]") == "disagrees"
}

test "indexes have to fit the array" {
  expect problem_in("x = tide[0, 0]") == "1: the code gives 2 axes, which doesn't fit"
  expect problem_in("x = tide[24]") == "1: hour=24 has no item 24"
  expect problem_in("x = tide[1:] - tide") == "1: hour=23 is lined up with hour=24"
  expect axes_of("tide[1:] - tide[:-1]") == "(hour=23)"
}

test "other kinds of index give an unknown shape" {
  key = each(
    "chosen",
    "[0, chosen]",
    "[True]",
    "[[0]]",
    "(0, 1), 0",
    "True",
    "..., ...",
    "None][1:",
  )
  expect axes_of("energy[{key}]") == "unknown"
}

// --- Which single values are positions ---

test "a Bool that's worked out isn't taken for a position" {
  expect axes_of("energy[(energy > 0).any()]") == "unknown"
}

test "no Bool is taken for a position, however it gets there" {
  source = each("1 < 2", "len(tide) == h", "tide.all()", "np.isnan(h)", "(tide > 0)[h]", "True")
  route = each("b", "~b", "b + b", "np.max(b)", "b if a else 0", "(b, 0)[0]", "b  # axes: ()")
  code = "for h in range(9):\n b = {source}\n c = {route}\n x = energy[c]"
  expect verdict_on("x", code) == "unknown"
}

test "a number that can't be a Bool is a position" {
  set = each(
    "for h in range(9): pass",
    "for h, _ in enumerate(tide): pass",
    "h = (len(tide) - tide.size // 2) % 24",
    "h = -int(tide[0])",
    "h = round(tide[0])",
    "h = tide.argmax() + 1",
    "h = np.nanargmin(tide)",
    "h = np.count_nonzero(tide)",
    "h = 1 if a else 2",
    "h = 0\nwhile a: h += 1",
    "h = 1 + 1  # axes: ()",
    "h = load()  # axes: ()",
  )
  expect verdict_on("x", "{set}\nx = energy[:, h]") == "(beach, direction=24)"
}

test "such a number still has an array's methods and indexes" {
  expect axes_of("(tide.max() + 1).round()") == "()"
  expect axes_of(each("(tide.max() + 1)[None]", "tide.argmax().T[None]")) == "(1)"
}

// --- Stores ---

test "what's stored in part of an array has to fit there" {
  expect verdict_on("energy[0, :, 3]", "energy[0, :, 3] = tide[None]") == "(hour=24)"
  expect problem_in("energy[0, 3] = tide") == "1: direction=24 is lined up with hour=24"
  expect problem_in("energy[0, 3] += tide") == "1: direction=24 is lined up with hour=24"
  expect problem_in("tide[:] = energy[..., 0]") == "1: the numbers of axes differ"
  expect problem_in("tide[0] += weights") == "1: the numbers of axes differ"
  expect findings_for("mystery[0] = tide").outcome() == :some_unknown
  expect findings_for("saved = \{}\nsaved['tide'] = tide").outcome() == :all_known
}

test "setting an array's real or imaginary part is a store too" {
  expect problem_in("tide.imag = weights") == "1: hour=24 is lined up with direction=24"
  expect verdict_on("energy.real", "energy.real = weights") == "(beach, hour=24, direction=24)"
  expect verdict_on("tide.flat", "tide.flat = weights") == "unknown"
  expect verdict_on("self.real", "def f(self): self.real = tide") == "(hour=24)"
}

test "part of an unknown array doesn't get the axes of what's stored there" {
  expect verdict_on("mystery[0]", "mystery[0] = {each("0", "tide")}") == "unknown"
  expect problem_in("mystery[0] = tide  # axes: direction") is not none
  expect findings_for("mystery[0] = tide  # axes: hour").outcome() == :some_unknown
}

test "a label can't rename an array that's changed in place" {
  (place, sign) = each(("tide", "+="), ("tide[:]", "="), ("tide[:]", "*="))
  expect verdict_on(place, "{place} {sign} mystery  # axes: direction") == "disagrees"
  expect verdict_on(place, "{place} {sign} mystery  # axes: hour") == "labelled (hour)"
}

// --- How many items a slice takes ---

type Small = Int where -9 <= it <= 9

// Steps through the positions one at a time, as Python's documentation describes a slice.
fn walked(slice: Slice, length: Int) -> List<Int> {
  start = slice.start.map(at => if at < 0 { at + length } else { at })
  stop = slice.stop.map(at => if at < 0 { at + length } else { at })
  var taken = List<Int>()
  var at = if slice.step > 0 { max(start else 0, 0) } else { min(start else length, length - 1) }
  while 0 <= at < length {
    if stop is some(end) and (if slice.step > 0 { at >= end } else { at <= end }) { break }
    taken.push(at)
    at += slice.step
  }

  taken
}

test "a slice takes the items that a walk does" (start: Small?, stop: Small?, step: Small) {
  if step == 0 { return }
  slice = Slice { start, stop, step }
  for length in 0..8 {
    expect slice.positions(length) == walked(slice, length)
    expect slice.count(length) == walked(slice, length).size
  }
}

test "no slice takes more than there is" (slice: Slice, length: Size) {
  expect slice.count(length) <= length
}

// --- Reading an array's shape, and picking axes by number ---

test "a new array takes its names from the lengths that it's made of" {
  expect axes_of("np.zeros(energy.shape)") == "(beach, hour=24, direction=24)"
  expect axes_of("np.ones((energy.shape[-1], 1, len(tide)))") == "(direction=24, 1, hour=24)"
  expect verdict_on("x", "b, h, d = energy.shape\nx = np.full([b, d], weights)")
    == "(beach, direction=24)"
  expect axes_of("np.zeros(energy.shape[:0:-1])") == "(direction=24, hour=24)"
  expect axes_of("np.broadcast_to(tide, energy.shape)") == "disagrees"
  expect axes_of("np.zeros((24, 24))") == "unknown"
}

// In each of these, the number k says which axis is meant.
const numbered_axes: List<Text> = [
  "np.zeros(cube.shape[k])",
  "np.zeros(cube.shape[k:k + 1])",
  "np.zeros(cube.shape[k:1 + k])",
  "np.zeros(cube.shape[k - 1:k])",
  "np.zeros(cube.shape[k:k + 2])",
  "np.zeros(cube.shape[k:])",
  "np.zeros(cube.shape[:k])",
  "np.zeros(cube.shape[::k])",
  "np.zeros(cube.shape[::-1][k:k + 1])",
  "np.arange(cube.shape[k:k + 1][0])",
  "(cube[:, 0, 0], tide, weights)[k:k + 1][0]",
  "cube.sum(axis=(0, 1, 2)[k:k + 1])",
  "cube.sum(axis=k)",
  "cube.argmax(k)",
  "cube.swapaxes(0, k)",
  "np.moveaxis(cube, k, 0)",
  "np.expand_dims(cube, k)",
  "np.diff(cube, axis=k)",
  "np.take(cube, [0], axis=k)",
  "np.concatenate([cube, cube], k)",
]

test "a number that isn't known is never guessed, wherever it picks an axis" {
  (header, indent) = each(
    ("k = cube.ndim - 1", ""),
    ("k = load()", ""),
    ("k = load()  # axes: ()", ""),
    ("k = 1 if a else 2", ""),
    ("k = tide.argmax()", ""),
    ("k = len(tide) > 9", ""),
    ("for k in range(3):", " "),
    ("def f(k):  # axes: ()", " "),
  )
  start = "cube = load()  # axes: beach=24, hour=24, direction=24"
  for code in numbered_axes {
    expect verdict_on("x", "{start}\n{header}\n{indent}x = {code}") == "unknown"
  }
}

test "a known number slices a shape as it does when it's written out" {
  for k in -4..=4 {
    expect verdict_on("x", "k = {k}\nx = np.zeros(energy.shape[k:k + 1])")
      == axes_of("np.zeros(energy.shape[{k}:{k + 1}])")
  }
}

test "a slice of a shape at an unknown place doesn't take the first axis" with scenarios {
  code = """
    grid = energy.sum(axis=0)
    k = grid.ndim - 1
    total = np.zeros(grid.shape[k:k + 1])
    surf = total + tide
    last = np.zeros(grid.shape[1:2]) + weights
    """
  expected = """
    surf.py
      2  energy   (beach, hour=24, direction=24)  labelled
      3  tide     (hour=24)                       labelled
      4  weights  (direction=24)                  labelled
      5  grid     (hour=24, direction=24)         checked
      6  k        ()                              checked
      7  total    ?                               unknown: no rule for this indexing on line 7
      8  surf     ?                               unknown: no rule for this indexing on line 7
      9  last     (direction=24)                  checked

    3 checked, 3 labelled, 2 unknown. No disagreement found, but what's unknown isn't checked.

    """
  expect report_on(code) == CommandResult { exit_code: 3, stdout: expected }
}
