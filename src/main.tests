// These tests run the real main, and the real parser, on a simulated machine. A whole report that
// shows one rule is with that rule's other tests, which import `report_on` from here.
import server/scenarios { CommandResult, run_command }

const good = """
  tide = load()  # axes: hour=24
  doubled = tide * 2  # axes: hour
  unit = "m"
  """

const bad = """
  energy = load()  # axes: beach, hour=24, direction=24
  tide = load()  # axes: hour=24
  surf = 1 + energy * tide
  worse = tide + energy
  best = surf + 1
  """

// The four lines that most samples begin with.
pub const loading = """
  import numpy as np
  energy = np.load("energy.npy")  # axes: beach, hour=24, direction=24
  tide = np.load("tide.npy")  # axes: hour=24
  weights = np.load("weights.npy")  # axes: direction=24
  """

// Runs the command on a machine that has these files, each given by its name and its text.
pub fn run_on(files: [(Str, Str)], arguments: Str) -> CommandResult {
  var ran = CommandResult {}
  scenarios.run(main, autostart: false, files: files.map(x => (x.0, x.1.bytes)), () => {
    ran = run_command(arguments)
  })

  ran
}

// The code starts on line 5 of surf.py.
pub fn report_on(code: Str) -> CommandResult {
  run_on([("surf.py", "{loading}\n{code}\n")], "surf.py")
}

// --- The report ---

test "each variable's axes are printed" with scenarios {
  expected = """
    good.py
      1  tide     (hour=24)  labelled
      2  doubled  (hour=24)  checked, matches its label
      3  unit     -          not an array

    1 checked, 1 labelled, 0 unknown. No disagreement found.

    """
  expect run_on([("good.py", good)], "good.py") == CommandResult { stdout: expected }
}

test "the first disagreement is explained" with scenarios {
  expected = """
    bad.py
      1  energy  (beach, hour=24, direction=24)  labelled
      2  tide    (hour=24)                       labelled
      3  surf    ?                               DISAGREES
      4  worse   ?                               DISAGREES
      5  best    ?                               unknown: the axes disagree on line 3

    bad.py:3:12: axes disagree: direction=24 is lined up with hour=24
        surf = 1 + energy * tide
                   ^^^^^^^^^^^^^
        array:  beach  hour=24  direction=24
        array:                  hour=24

    0 checked, 2 labelled, 1 unknown. The axes disagree.

    """
  expect run_on([("bad.py", bad)], "bad.py") == CommandResult { exit_code: 1, stdout: expected }
}

test "the carets allow for wide and control characters" with scenarios {
  code = "a = f()  # axes: hour\nb = f()  # axes: ()\nc = '波\x1b',\ta + b;  d = b  # axes d: hour"
  expect run_on([("odd.py", code)], "odd.py").stdout
    .contains("    c = '波\u{fffd}', a + b;  d = b  # axes d: hour\n{" ".repeat(27)}^\n")
}

test "a disagreement in a formatted string points at the string" with scenarios {
  code = "{good}\nw = f()  # axes: direction\nprint(f'''\n\{(\ntide + w)}''')"
  expect run_on([("format.py", code)], "format.py").stdout.contains("format.py:5:7: axes")
}

test "a line of just a backslash, before a blank one, is read as blank" with scenarios {
  code = "if ready:\n    level = tide * 2\n  \\\n\nsurf = energy.sum(axis=2) * tide"
  expected = """
    surf.py
      2  energy   (beach, hour=24, direction=24)  labelled
      3  tide     (hour=24)                       labelled
      4  weights  (direction=24)                  labelled
      6  level    (hour=24)                       checked
      9  surf     (beach, hour=24)                checked

    2 checked, 3 labelled, 0 unknown. No disagreement found.

    """
  expect report_on(code) == CommandResult { exit_code: 0, stdout: expected }
}

// --- Several files, and exit codes ---

test "the worst file decides the exit code" with scenarios {
  files = [("good.py", good), ("bad.py", bad), ("vague.py", "x = load()"), ("empty.py", "")]
  expect run_on(files, "good.py empty.py").exit_code == 0
  expect run_on(files, "vague.py good.py").exit_code == 3
  expect run_on(files, "bad.py vague.py").exit_code == 1
  result = run_on(files, "missing.py bad.py")
  expect result.exit_code == 2 and result.stdout.starts_with("bad.py\n")
}

test "each file gets its report, even after one that can't be read" with scenarios {
  (low, smooth) = ("{loading}\nlow = -tide\n", "{loading}\nsmooth = np.gradient(tide)\n")
  expected = """
    low.py
      2  energy   (beach, hour=24, direction=24)  labelled
      3  tide     (hour=24)                       labelled
      4  weights  (direction=24)                  labelled
      5  low      (hour=24)                       checked

    1 checked, 3 labelled, 0 unknown. No disagreement found.

    smooth.py
      2  energy   (beach, hour=24, direction=24)  labelled
      3  tide     (hour=24)                       labelled
      4  weights  (direction=24)                  labelled
      5  smooth   ?                               unknown: no rule for numpy.gradient() on line 5

    0 checked, 3 labelled, 1 unknown. No disagreement found, but what's unknown isn't checked.

    """
  stderr = "axischeck: missing.py: no such file or folder\n"
  expect run_on([("low.py", low), ("smooth.py", smooth)], "low.py missing.py smooth.py")
    == CommandResult { exit_code: 2, stdout: expected, stderr }
}

test "a file that can't be checked is named, with the reason" with scenarios {
  slip = "{good}\ntotal = tide.sum()  # axis: hour"
  files: List<(Str, Str)> = [
    ("broken.py", "x = 1\ny = = 2"),
    ("mislabelled.py", "print(x)  # axes: hour"),
    ("slip.py", slip),
  ]
  (file, message) = each(
    ("missing.py", "missing.py: no such file or folder"),
    ("broken.py", "broken.py:2: invalid syntax"),
    ("mislabelled.py", "mislabelled.py:1: this label's statement doesn't set a variable"),
    (
      "slip.py",
      "slip.py:4: this looks like a label. Begin it with axes: or axes NAME:, or reword it",
    ),
  )
  expect run_on(files, file) == CommandResult { exit_code: 2, stderr: "axischeck: {message}\n" }
  expect run_on(files, "").exit_code == 2
}

test "in a lambda, h:h + 1 and a written 0:1 both count as indexing by a position" with scenarios {
  code = """
    h = k = tide.argmax()
    window = lambda: energy[:, h:h + 1]
    first = lambda: k * tide[0:1]
    second = lambda: h * tide[1:2]
    h = k = weights.argmax()
    """
  expected = """
    surf.py
      2  energy        (beach, hour=24, direction=24)  labelled
      3  tide          (hour=24)                       labelled
      4  weights       (direction=24)                  labelled
      5  h             ()                              checked
      5  k             ()                              checked
      6  window        -                               not an array
      6  (expression)  ?                               unknown: this may run after h has changed
      7  first         -                               not an array
      7  (expression)  ?                               unknown: this may run after k has changed
      8  second        -                               not an array
      9  h             ()                              checked
      9  k             ()                              checked

    4 checked, 3 labelled, 2 unknown. No disagreement found, but what's unknown isn't checked.

    """
  expect report_on(code) == CommandResult { exit_code: 3, stdout: expected }
}
