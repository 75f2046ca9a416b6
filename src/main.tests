// These tests run the real main, and the real parser, on a simulated machine.
import server/scenarios { CommandResult, run_command }

const good = """
  tide = load()  # axes: hour=24
  doubled = tide * 2  # axes: hour
  unit = "m"
  """

const bad = """
  energy = load()  # axes: beach, hour=24, direction=24
  tide = load()  # axes: hour=24
  surf = 1 + energy * tide
  worse = tide + energy
  best = surf + 1
  """

const copying = """
  tide = load()  # axes: hour
  weights = load()  # axes: direction
  low = -tide
  import numpy as np; np.copyto(tide, weights)
  """

fn with_tool(scene: fn()) {
  scenarios.run(
    main,
    autostart: false,
    files: [
      ("good.py", good),
      ("bad.py", bad),
      ("vague.py", "x = load()"),
      ("copy.py", copying),
      ("empty.py", ""),
      ("format.py", "{good}\nw = f()  # axes: direction\nprint(f'''\n\{(\ntide + w)}''')"),
      ("broken.py", "x = 1\ny = = 2"),
      ("mislabelled.py", "print(x)  # axes: hour"),
      ("slip.py", "{good}\ntotal = tide.sum()  # axis: hour"),
      (
        "odd.py",
        "a = f()  # axes: hour\nb = f()  # axes: ()\nc = '波\x1b',\ta + b;  d = b  # axes d: hour",
      ),
    ],
    scene,
  )
}

test "each variable's axes are printed" with scenarios {
  expected = """
    good.py
      1  tide     (hour=24)  labelled
      2  doubled  (hour=24)  checked, matches its label
      3  unit     -          not an array

    1 checked, 1 labelled, 0 unknown. No disagreement found.

    """
  with_tool(() => {
    expect run_command("good.py") == CommandResult { stdout: expected }
  })
}

test "a report never says that an unknown shape was checked" with scenarios {
  expected = """
    copy.py
      1  tide          (hour)       labelled
      2  weights       (direction)  labelled
      3  low           (hour)       checked
      4  (expression)  ?            unknown: no rule for numpy.copyto() on line 4

    1 checked, 2 labelled, 1 unknown. No disagreement found, but what's unknown isn't checked.

    """
  with_tool(() => {
    expect run_command("copy.py") == CommandResult { exit_code: 3, stdout: expected }
  })
}

test "the first disagreement is explained" with scenarios {
  expected = """
    bad.py
      1  energy  (beach, hour=24, direction=24)  labelled
      2  tide    (hour=24)                       labelled
      3  surf    ?                               DISAGREES
      4  worse   ?                               DISAGREES
      5  best    ?                               unknown: the axes disagree on line 3

    bad.py:3:12: axes disagree: direction=24 is lined up with hour=24
        surf = 1 + energy * tide
                   ^^^^^^^^^^^^^
        array:  beach  hour=24  direction=24
        array:                  hour=24

    0 checked, 2 labelled, 1 unknown. The axes disagree.

    """
  with_tool(() => {
    expect run_command("bad.py") == CommandResult { exit_code: 1, stdout: expected }
  })
}

test "the carets allow for wide and control characters" with scenarios {
  with_tool(() => {
    expect run_command("odd.py").stdout
      .contains("    c = '波\u{fffd}', a + b;  d = b  # axes d: hour\n{" ".repeat(27)}^\n")
  })
}

test "a disagreement in a formatted string points at the string" with scenarios {
  with_tool(() => {
    expect run_command("format.py").stdout.contains("format.py:5:7: axes")
  })
}

test "the worst file decides the exit code" with scenarios {
  with_tool(() => {
    expect run_command("good.py empty.py").exit_code == 0
    expect run_command("vague.py good.py").exit_code == 3
    expect run_command("bad.py vague.py").exit_code == 1
    result = run_command("missing.py bad.py")
    expect result.exit_code == 2 and result.stdout.starts_with("bad.py\n")
  })
}

test "a file that can't be checked is named, with the reason" with scenarios {
  (file, message) = each(
    ("missing.py", "missing.py: no such file or folder"),
    ("broken.py", "broken.py:2: invalid syntax"),
    ("mislabelled.py", "mislabelled.py:1: this label's statement doesn't set a variable"),
    (
      "slip.py",
      "slip.py:4: this looks like a label. Begin it with axes: or axes NAME:, or reword it",
    ),
  )
  with_tool(() => {
    expect run_command(file) == CommandResult { exit_code: 2, stderr: "axischeck: {message}\n" }
    expect run_command("").exit_code == 2
  })
}
