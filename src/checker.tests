import ./helpers { axes_of, findings_for, problem_in, verdict_on }

test "a disagreement is found inside code that isn't understood" {
  code =
    each(`print(tide + weights)`, `x = {"a": f(*z, k=tide + weights)}`, `assert tide < weights`)
  expect problem_in(code) == "1: hour=24 is lined up with direction=24"
}

test "what follows from a disagreement is unknown" {
  expect verdict_on("y", "x = energy * tide\ny = x * tide") == "unknown"
  expect verdict_on("x", "x = energy * tide  # axes: beach") == "disagrees"
}

test "an unfamiliar operation is unknown until it's labelled" {
  expect axes_of("smooth(tide) + tide") == "unknown"
  expect axes_of("smooth(tide)  # axes: hour") == "labelled (hour)"
  expect verdict_on("y", "x = smooth(tide)  # axes: hour\ny = x + tide") == "(hour=24)"
  expect verdict_on("y", "tide = smooth(tide)\ny = tide") == "unknown"
}

test "a label on a result is checked" {
  expect axes_of("tide * 2  # axes: hour") == "confirmed (hour=24)"
  expect problem_in("x = tide * 2  # axes: direction=24") == "1: x doesn't match its label"
}

test "a label on a bare annotation doesn't rename an array" {
  code = "x = energy.sum(axis=1)\nx: Array  # axes: beach, hour"
  expect problem_in(code) == "2: x doesn't match its label"
  expect findings_for(code.replace("axis=1", "axis=2")).outcome() == :all_known
  expect findings_for("class A:\n tide: Array  # axes: direction").outcome() == :all_known
}

const declared = "x: Array  # axes: beach=9, hour\n"

test "a bare annotation's label acts as if it were on each later assignment of a known array" {
  assignment = each(
    "x = VALUE",
    "x: Array = VALUE",
    "w = x = VALUE",
    "x, w = VALUE, 0",
    "x = 0\nx += VALUE",
    "print(x := VALUE)",
    "for x in [VALUE]: pass",
    "x: Array\nif a: x = VALUE",
    "x = f()  # axes: depth\nwhile a: x = VALUE",
  )
  for value in ["energy.sum(2)", "energy.sum(1)", "energy.sum(2).T", "energy", "tide"] {
    code = declared + assignment.replace("VALUE", value)
    (bare, written) =
      (findings_for("{code}\ny = x"), findings_for("{code}  # axes x: beach=9, hour\ny = x"))
    expect bare.verdicts == written.verdicts and bare.first == written.first
  }
}

test "a bare annotation's label leaves every other assignment alone" {
  code = each(
    "LABELx = load()",
    "LABELx = weights * gain()",
    "LABELx = tide.max()",
    "LABELx = None",
    "LABELx = weights  # axes: direction",
    "LABELdef f(): x = weights",
    "LABELclass A: x = weights",
    "def f():\n LABELx = weights",
    "def f():\n LABELdef f(): x = weights",
  )
  expect problem_in(code.replace("LABEL", declared)) is none
  expect verdict_on("x", code.replace("LABEL", declared))
    == verdict_on("x", code.replace("LABEL", "pass\n"))
}

test "an assignment is compared with the nearest bare annotation above it" {
  code = "x: Array  # axes: hour\nwhile a:\n x = tide\n x = None\n x: Array  # axes: direction\n x = LAST"
  expect problem_in(code.replace("LAST", "weights")) is none
  expect problem_in(code.replace("LAST", "tide")) == "6: x doesn't match its label"
}

test "the first disagreement is the first in the file, even if it's in a function" {
  expect problem_in("def f(): return weights + tide\nx = tide + weights")
    == "1: direction=24 is lined up with hour=24"
}

test "a label is used wherever it may be written" {
  code = each(
    "x = f()",
    "x: Array",
    "x: Array = f()",
    "x += f()",
    "a, *x = f()",
    "a = x = f()",
    "f(x := g())",
    "for x in f(): pass",
    "with f() as x: pass",
    "from a import x",
    "try: pass\nexcept E as x: pass",
    "match a:\n case [*x]: pass",
    "def f(a, *, x): pass",
    "def f(*x): pass",
    "def f(**x): pass",
    "class A: x = f()",
    "raise E\nx = f()",
    "def f():\n async def g(x): pass",
  )
  expect verdict_on("x", "{code}  # axes x: depth") == "labelled (depth)"
}

// Each of these makes x a module, or something of NumPy's, in its last line.
const modules: List<Text> = [
  "import x",
  "import x.part",
  "import numpy as x",
  "import os, scipy.signal as x",
  "from numpy import sum as x",
  "from numpy import pi as x",
  "from numpy.linalg import det, norm as x",
  "x = np",
  "w, x = tide, np",
  "print(x := np)",
  "for x in [np]: pass",
  "import x\nx: Module",
]

test "a label for a module is refused at its own line, however the module got its name" {
  (header, indent) = each(("pass", ""), ("def f():", " "), ("class A:", " "), ("if a:", " "))
  for code in modules {
    lines = code.lines().map(line => "{indent}{line}")
    (before, last) = (lines[..lines.size - 1].join(""), lines[lines.size - 1])
    for labelled in ["{last}  # axes x: hour", "# Axes x: beach, hour\n\n{last}"] {
      expect findings_for("{header}\n{before}\n{labelled}") fails labels.BadLabel { line: 7, .. }
    }
  }
}

test "a label is still used for what may be an array from another file" {
  code = each(
    "from tides import x",
    "from numpy_tides import x",
    "from .numpy import x",
    "from tides.numpy import numpy as x",
    "import tides; x = tides.today",
    "from tides import today; x = today",
    "import x\nx = load()",
  )
  expect verdict_on("x", "{code}  # axes x: hour") == "labelled (hour)"
}
