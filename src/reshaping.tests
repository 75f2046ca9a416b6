import server/scenarios { CommandResult }
import ./helpers { axes_of, verdict_on }
import ./main { report_on }

// --- The rules for sums and moves, given axes ---

const beach: Axis = :named("beach", none)
const hour: Axis = :named("hour", 24)
const direction: Axis = :named("direction", 24)
const kept_hour: Axis = :named("hour", 1)
const energy: List<Axis> = [beach, hour, direction]

test "a sum removes the axes that it names" {
  expect sum_over(energy, [1], keep: false) == [beach, direction]
  expect sum_over(energy, [-1], keep: false) == [beach, hour]
  expect sum_over(energy, [2, 0], keep: false) == [hour]
  expect sum_over(energy, [], keep: false) == energy
  expect sum_over([hour, hour], [0], keep: false) == [hour]
}

expect sum_over(energy, [1], keep: true) == [beach, kept_hour, direction]

test "an axis has to exist, and be named only once" {
  expect sum_over(energy, [each(3, -4, Int.min_value())], keep: false) fails :out_of_range(_)
  expect sum_over(energy, [2, -1], keep: false) fails :repeated(-1)
  expect transpose(energy, [0, 1, 1]) fails :repeated(1)
  expect transpose(energy, [1, 0]) fails :wrong_count(2)
  expect move_axes(energy, [0, 1], [2]) fails :wrong_count(1)
  expect add_blanks([hour], [2]) fails :out_of_range(2)
}

test "names move with their axes" {
  expect transpose(energy, [2, 0, -2]) == [direction, beach, hour]
  expect swap_axes(energy, 1, -1) == [beach, direction, hour]
  expect move_axes(energy, [0], [-1]) == [hour, direction, beach]
  expect move_axes(energy, [0, 1], [-1, -2]) == [direction, hour, beach]
}

test "only axes of length 1 are added and squeezed" {
  expect add_blanks([hour], [-1, 0]) == [:blank, hour, :blank]
  expect squeeze([beach, kept_hour, :blank], [1]) == [beach, :blank]
  expect squeeze([beach, kept_hour], [0]) fails :not_single(_)
}

// --- A reshape that adds or drops axes of length 1 ---

test "reshape makes a column, however it's written" {
  call = each(
    "tide.reshape(-1, 1)",
    "tide.reshape((24, 1))",
    "tide.reshape([24, tide.ndim])",
    "tide[None, None].reshape(-1, 1)",
    "np.reshape(tide, (-1, 1))",
    "np.reshape(a=tide, shape=(-1, 1))",
    "np.reshape(tide, newshape=(-1, 1))",
  )
  expect axes_of(call) == "(hour=24, 1)"
}

test "reshape drops axes of length 1, and those that it gives have no name" {
  expect axes_of(each("tide[None].reshape(24)", "np.reshape(tide[None], -1)")) == "(hour=24)"
  expect axes_of("energy.sum(2, keepdims=True).reshape(-1, 24, 1)") == "(beach, hour=24, 1)"
  expect axes_of("energy.sum(keepdims=True).reshape(())") == "()"
  expect axes_of("tide.sum().reshape(1, 1)") == "(1, 1)"
}

test "an empty axis is reshaped, unless NumPy can't work out the -1" {
  expect axes_of("tide[:0].reshape({each("0", "-1")}, 1)") == "(hour=0, 1)"
  expect axes_of("energy[0, :0].reshape(0, -1)") == "unknown"
}

test "reshape makes a column and a row" with scenarios {
  code = """
    facing = np.load("facing.npy")  # axes: beach
    column = facing.reshape(-1, 1)
    row = np.reshape(weights, (1, -1))
    exposure = np.cos(row - column)
    """
  expected = """
    surf.py
      2  energy    (beach, hour=24, direction=24)  labelled
      3  tide      (hour=24)                       labelled
      4  weights   (direction=24)                  labelled
      5  facing    (beach)                         labelled
      6  column    (beach, 1)                      checked
      7  row       (1, direction=24)               checked
      8  exposure  (beach, direction=24)           checked

    3 checked, 4 labelled, 0 unknown. No disagreement found.

    """
  expect report_on(code) == CommandResult { exit_code: 0, stdout: expected }
}

test "reshape takes the lengths that axes are known to have" with scenarios {
  code = """
    HOURS = 24
    lifted = energy * tide.reshape(1, 24, 1)
    column = tide.reshape((HOURS, 1))
    back = column.reshape(-1)
    """
  expected = """
    surf.py
      2  energy   (beach, hour=24, direction=24)  labelled
      3  tide     (hour=24)                       labelled
      4  weights  (direction=24)                  labelled
      5  HOURS    ()                              checked
      6  lifted   (beach, hour=24, direction=24)  checked
      7  column   (hour=24, 1)                    checked
      8  back     (hour=24)                       checked

    4 checked, 3 labelled, 0 unknown. No disagreement found.

    """
  expect report_on(code) == CommandResult { exit_code: 0, stdout: expected }
}

test "a reshaped array keeps its names, so it can't stretch along another axis" with scenarios {
  code = """
    lifted = energy * tide.reshape(1, 1, -1)
    """
  expected = """
    surf.py
      2  energy   (beach, hour=24, direction=24)  labelled
      3  tide     (hour=24)                       labelled
      4  weights  (direction=24)                  labelled
      5  lifted   ?                               DISAGREES

    surf.py:5:10: axes disagree: direction=24 is lined up with hour=24
        lifted = energy * tide.reshape(1, 1, -1)
                 ^^^^^^^^^^^^^^^^^^^^^^^^^^^^^^^
        array:  beach  hour=24  direction=24
        array:  1      1        hour=24

    0 checked, 3 labelled, 0 unknown. The axes disagree.

    """
  expect report_on(code) == CommandResult { exit_code: 1, stdout: expected }
}

test "a mask and positions last through reshape" with scenarios {
  code = """
    peak = energy.argmax(axis=2)
    top = np.take_along_axis(energy, peak.reshape(-1, 24, 1), axis=2)
    day = tide[:, None] > 0
    lit = energy[:, day.reshape(24)]
    """
  expected = """
    surf.py
      2  energy   (beach, hour=24, direction=24)  labelled
      3  tide     (hour=24)                       labelled
      4  weights  (direction=24)                  labelled
      5  peak     (beach, hour=24)                checked
      6  top      (beach, hour=24, 1)             checked
      7  day      (hour=24, 1)                    checked
      8  lit      (beach, hour, direction=24)     checked

    4 checked, 3 labelled, 0 unknown. No disagreement found.

    """
  expect report_on(code) == CommandResult { exit_code: 0, stdout: expected }
}

// --- A reshape by lengths that are read from arrays ---

test "reshape takes a length from any axis of the same name" {
  length = each("len(tide)", "tide.size", "energy.shape[1]", "len(tide[tide > 0])")
  expect axes_of("tide.reshape({length}, 1)") == "(hour=24, 1)"
  expect axes_of("tide[tide > 0].reshape({length}, 1)") == "(hour, 1)"
}

test "reshape takes part of a shape, and a length of 1 from any axis" {
  expect axes_of("energy[..., :1].reshape(energy.shape[:2])") == "(beach, hour=24)"
  expect axes_of("energy.sum(2).reshape(energy[..., :1].shape)") == "(beach, hour=24, 1)"
  expect axes_of("energy.reshape(len(energy), -1, len(tide[None]), 24)")
    == "(beach, hour=24, 1, direction=24)"
}

test "reshape takes lengths and whole shapes that are read from arrays" with scenarios {
  code = """
    n_beach, n_hour, n_dir = energy.shape
    hourly = energy.sum(axis=2)
    tall = hourly.reshape(n_beach, n_hour, 1)
    column = tide.reshape(len(tide), 1)
    kept = energy.max(axis=2, keepdims=True)
    peak = kept.reshape(hourly.shape)
    """
  expected = """
    surf.py
       2  energy   (beach, hour=24, direction=24)  labelled
       3  tide     (hour=24)                       labelled
       4  weights  (direction=24)                  labelled
       5  n_beach  ()                              checked
       5  n_hour   ()                              checked
       5  n_dir    ()                              checked
       6  hourly   (beach, hour=24)                checked
       7  tall     (beach, hour=24, 1)             checked
       8  column   (hour=24, 1)                    checked
       9  kept     (beach, hour=24, direction=1)   checked
      10  peak     (beach, hour=24)                checked

    8 checked, 3 labelled, 0 unknown. No disagreement found.

    """
  expect report_on(code) == CommandResult { exit_code: 0, stdout: expected }
}

// --- A reshape that isn't followed ---

test "reshape is unknown unless the lengths are the array's own" {
  call = each(
    "energy.reshape(-1)",
    "energy[0].reshape(24)",
    "energy[0].reshape(-1, -1)",
    "energy[0, :12].reshape(24, 12)",
    "tide.reshape(24, 24)",
    "tide.reshape(24, -1)",
    "tide.reshape(-2, 1)",
    "tide.reshape(())",
    "tide[tide > 0].reshape(24, 1)",
    "tide[:1].reshape(-1, 1)",
  )
  expect axes_of(call) == "unknown"
}

test "reshape is unknown with any other argument" {
  call = each(
    "tide.reshape()",
    "tide.reshape(shape=(-1, 1))",
    "tide.reshape(n, 1)",
    "tide.reshape(24.0, 1)",
    "tide.reshape(24, True)",
    "tide.reshape(24, None)",
    "tide.reshape((24,), 1)",
    "tide.reshape(24, 1 if a else 2)",
    "tide.reshape(-1, 1, order='C')",
    "tide.reshape(-1, 1, copy=True)",
    "np.reshape(tide, -1, 1)",
    "np.reshape(tide, (-1, 1), 'F')",
    "np.reshape(tide, (-1, 1), newshape=(1, -1))",
    "mystery.reshape(-1, 1)",
    "(mystery * tide).reshape(-1, 1)",
  )
  expect axes_of(call) == "unknown"
}

test "reshape is unknown for a length that may be another axis's" {
  call = each(
    "tide.reshape(len(weights), 1)",
    "tide.reshape(len(energy), 1)",
    "tide.reshape(len(tide[:12]), 1)",
    "tide.reshape(len(tide) - 1, 1)",
    "tide.reshape(int(len(tide)), 1)",
    "tide.reshape(tide.argmax(), 1)",
    "tide.reshape(len(tide) if a else len(weights), 1)",
    "tide[:1].reshape(len(tide[tide > 0]))",
    "energy[0].reshape(energy[0].T.shape)",
    "energy[0].reshape(energy[0].size, 1)",
  )
  expect axes_of(call) == "unknown"
}

// With 2 beaches and 12 hours selected, NumPy gives the first (1, 24, 24).
test "a -1 isn't trusted beside the length of an axis that was selected from" {
  expect axes_of("energy[:, tide > 0].reshape(-1, len(tide), 24)") == "unknown"
  expect axes_of("energy.reshape(-1, len(tide[tide > 0]), 24)") == "unknown"
  expect verdict_on("x", "lit = energy[:, tide > 0]\nx = lit.reshape(-1, lit.shape[1], 24, 1)")
    == "(beach, hour, direction=24, 1)"
}

test "a lambda is doubted if a length that it reshapes by changes later" {
  (first, later) = each(("24", "12"), ("len(tide)", "len(weights)"), ("tide.size", "weights.size"))
  code = "n = {first}\nf = lambda: tide.reshape(n, 1)\nn = "
  expect verdict_on("(expression)", "{code}{first}") == "missing"
  expect verdict_on("(expression)", "{code}{later}") == "unknown"
}

test "any other reshape is unknown" with scenarios {
  code = """
    joined = energy.reshape(-1, 24)
    blocks = tide.reshape(8, 3)
    guessed = energy.reshape(5, 24, 24, 1)
    ordered = tide.reshape(-1, 1, order="F")
    """
  expected = """
    surf.py
      2  energy   (beach, hour=24, direction=24)  labelled
      3  tide     (hour=24)                       labelled
      4  weights  (direction=24)                  labelled
      5  joined   ?                               unknown: no rule for this call of numpy.reshape on line 5
      6  blocks   ?                               unknown: no rule for this call of numpy.reshape on line 6
      7  guessed  ?                               unknown: no rule for this call of numpy.reshape on line 7
      8  ordered  ?                               unknown: no rule for this call of numpy.reshape on line 8

    0 checked, 3 labelled, 4 unknown. No disagreement found, but what's unknown isn't checked.

    """
  expect report_on(code) == CommandResult { exit_code: 3, stdout: expected }
}
