// How a variable gets its verdict, from its value and its label.
import server/scenarios { CommandResult }
import ./helpers { axes_of, findings_for, problem_in, verdict_on }
import ./main { report_on }

// --- Disagreements ---

test "a disagreement is found inside code that isn't understood" {
  code =
    each(`print(tide + weights)`, `x = {"a": f(*z, k=tide + weights)}`, `assert tide < weights`)
  expect problem_in(code) == "1: hour=24 is lined up with direction=24"
}

test "what follows from a disagreement is unknown" {
  expect verdict_on("y", "x = energy * tide\ny = x * tide") == "unknown"
  expect verdict_on("x", "x = energy * tide  # axes: beach") == "disagrees"
}

test "the first disagreement is the first in the file, even if it's in a function" {
  expect problem_in("def f(): return weights + tide\nx = tide + weights")
    == "1: direction=24 is lined up with hour=24"
}

// --- Labels on results ---

test "a label on a result is checked" {
  expect axes_of("tide * 2  # axes: hour") == "confirmed (hour=24)"
  expect problem_in("x = tide * 2  # axes: direction=24") == "1: x doesn't match its label"
}

test "an unfamiliar operation is unknown until it's labelled" {
  expect axes_of("smooth(tide) + tide") == "unknown"
  expect axes_of("smooth(tide)  # axes: hour") == "labelled (hour)"
  expect verdict_on("y", "x = smooth(tide)  # axes: hour\ny = x + tide") == "(hour=24)"
  expect verdict_on("y", "tide = smooth(tide)\ny = tide") == "unknown"
}

// --- Labels on bare annotations ---

test "a label on a bare annotation doesn't rename an array" {
  code = "x = energy.sum(axis=1)\nx: Array  # axes: beach, hour"
  expect problem_in(code) == "2: x doesn't match its label"
  expect findings_for(code.replace("axis=1", "axis=2")).outcome() == :all_known
  expect findings_for("class A:\n tide: Array  # axes: direction").outcome() == :all_known
}

const declared = "x: Array  # axes: beach=9, hour\n"

test "a bare annotation's label acts as if it were on each later assignment of a known array" {
  assignment = each(
    "x = VALUE",
    "x: Array = VALUE",
    "w = x = VALUE",
    "x, w = VALUE, 0",
    "x = 0\nx += VALUE",
    "print(x := VALUE)",
    "for x in [VALUE]: pass",
    "x: Array\nif a: x = VALUE",
    "x = f()  # axes: depth\nwhile a: x = VALUE",
  )
  for value in ["energy.sum(2)", "energy.sum(1)", "energy.sum(2).T", "energy", "tide"] {
    code = declared + assignment.replace("VALUE", value)
    (bare, written) =
      (findings_for("{code}\ny = x"), findings_for("{code}  # axes x: beach=9, hour\ny = x"))
    expect bare.verdicts == written.verdicts and bare.first == written.first
  }
}

test "a bare annotation's label leaves every other assignment alone" {
  code = each(
    "LABELx = load()",
    "LABELx = weights * gain()",
    "LABELx = tide.max()",
    "LABELx = None",
    "LABELx = weights  # axes: direction",
    "LABELdef f(): x = weights",
    "LABELclass A: x = weights",
    "def f():\n LABELx = weights",
    "def f():\n LABELdef f(): x = weights",
  )
  expect problem_in(code.replace("LABEL", declared)) is none
  expect verdict_on("x", code.replace("LABEL", declared))
    == verdict_on("x", code.replace("LABEL", "pass\n"))
}

test "an assignment is compared with the nearest bare annotation above it" {
  code = "x: Array  # axes: hour\nwhile a:\n x = tide\n x = None\n x: Array  # axes: direction\n x = LAST"
  expect problem_in(code.replace("LAST", "weights")) is none
  expect problem_in(code.replace("LAST", "tide")) == "6: x doesn't match its label"
}

test "a bare annotation's label is compared with later assignments" with scenarios {
  code = """
    hourly: np.ndarray  # axes: beach, hour
    hourly = np.load("cached.npy")
    hourly = energy.sum(axis=2)
    hourly = energy.sum(axis=1)
    """
  expected = """
    surf.py
      2  energy   (beach, hour=24, direction=24)  labelled
      3  tide     (hour=24)                       labelled
      4  weights  (direction=24)                  labelled
      5  hourly   (beach, hour)                   labelled
      6  hourly   ?                               unknown: no rule for numpy.load() on line 6
      7  hourly   (beach, hour=24)                checked, matches its label
      8  hourly   ?                               DISAGREES

    surf.py:8:10: axes disagree: hourly doesn't match its label
        hourly = energy.sum(axis=1)
                 ^^^^^^^^^^^^^^^^^^
        found:  beach  direction=24
        label:  beach  hour

    1 checked, 4 labelled, 1 unknown. The axes disagree.

    """
  expect report_on(code) == CommandResult { exit_code: 1, stdout: expected }
}
