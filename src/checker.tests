import ./helpers { axes_of, findings_for, problem_in, verdict_in, verdict_on }

test "a disagreement is found inside code that isn't understood" {
  code =
    each(`print(tide + weights)`, `x = {"a": f(*z, k=tide + weights)}`, `assert tide < weights`)
  expect problem_in(code) == "1: hour=24 is lined up with direction=24"
}

test "what follows from a disagreement is unknown" {
  expect verdict_on("y", "x = energy * tide\ny = x * tide") == "unknown"
  expect verdict_on("x", "x = energy * tide  # axes: beach") == "disagrees"
}

test "an unfamiliar operation is unknown until it's labelled" {
  expect axes_of("smooth(tide) + tide") == "unknown"
  expect axes_of("smooth(tide)  # axes: hour") == "labelled (hour)"
  expect verdict_on("y", "x = smooth(tide)  # axes: hour\ny = x + tide") == "(hour=24)"
  expect verdict_on("y", "tide = smooth(tide)\ny = tide") == "unknown"
}

test "a label on a result is checked" {
  expect axes_of("tide * 2  # axes: hour") == "confirmed (hour=24)"
  expect problem_in("x = tide * 2  # axes: direction=24") == "1: x doesn't match its label"
}

test "a label on a bare annotation doesn't rename an array" {
  code = "x = energy.sum(axis=1)\nx: Array  # axes: beach, hour"
  expect problem_in(code) == "2: x doesn't match its label"
  expect findings_for(code.replace("axis=1", "axis=2")).outcome() == :all_known
  expect findings_for("class A:\n tide: Array  # axes: direction").outcome() == :all_known
}

const declared = "x: Array  # axes: beach=9, hour\n"

test "a bare annotation's label acts as if it were on each later assignment of a known array" {
  assignment = each(
    "x = VALUE",
    "x: Array = VALUE",
    "w = x = VALUE",
    "x, w = VALUE, 0",
    "x = 0\nx += VALUE",
    "print(x := VALUE)",
    "for x in [VALUE]: pass",
    "x: Array\nif a: x = VALUE",
    "x = f()  # axes: depth\nwhile a: x = VALUE",
  )
  for value in ["energy.sum(2)", "energy.sum(1)", "energy.sum(2).T", "energy", "tide"] {
    code = declared + assignment.replace("VALUE", value)
    (bare, written) =
      (findings_for("{code}\ny = x"), findings_for("{code}  # axes x: beach=9, hour\ny = x"))
    expect bare.verdicts == written.verdicts and bare.first == written.first
  }
}

test "a bare annotation's label leaves every other assignment alone" {
  code = each(
    "LABELx = load()",
    "LABELx = weights * gain()",
    "LABELx = tide.max()",
    "LABELx = None",
    "LABELx = weights  # axes: direction",
    "LABELdef f(): x = weights",
    "LABELclass A: x = weights",
    "def f():\n LABELx = weights",
    "def f():\n LABELdef f(): x = weights",
  )
  expect problem_in(code.replace("LABEL", declared)) is none
  expect verdict_on("x", code.replace("LABEL", declared))
    == verdict_on("x", code.replace("LABEL", "pass\n"))
}

test "an assignment is compared with the nearest bare annotation above it" {
  code = "x: Array  # axes: hour\nwhile a:\n x = tide\n x = None\n x: Array  # axes: direction\n x = LAST"
  expect problem_in(code.replace("LAST", "weights")) is none
  expect problem_in(code.replace("LAST", "tide")) == "6: x doesn't match its label"
}

test "every way of setting a name replaces its axes" {
  code = each(
    "with f() as tide: pass",
    "for tide in f(): pass",
    "match f():\n case [tide] if a: pass",
    "match f():\n case \{**tide}: pass",
    "try: f()\nexcept E as tide: pass",
    "from other import tide",
  )
  expect verdict_on("y", "{code}\ny = tide") == "unknown"
}

test "a function sees every value that an outer variable takes" {
  expect verdict_on("y", "def f(): y = late\nlate = tide") == "(hour=24)"
  expect verdict_on("y", "def f(): y = tide\ntide = weights") == "unknown"
  expect verdict_on("y", "def f(): tide = weights\ny = tide") == "(hour=24)"
  expect verdict_on("y", "class A:\n tide = weights\n def f(self): y = tide") == "(hour=24)"
}

test "a class in a function may read the file's variable, and not the function's" {
  code = "def f():\n tide = weights\n class A:\n  y = tide\n  tide = 0"
  expect verdict_on("y", code) == "unknown"
  expect verdict_on("y", code.replace("tide", "fresh")) == "(direction=24)"
}

test "the first disagreement is the first in the file, even if it's in a function" {
  expect problem_in("def f(): return weights + tide\nx = tide + weights")
    == "1: direction=24 is lined up with hour=24"
}

test "a comprehension or a lambda has its own names" {
  expect problem_in("x = [row * tide for row in energy]") is not none
  code = each(
    "[tide * weights for tide in energy]",
    "\{k: tide * weights for k, tide in pairs}",
    "lambda tide, *, k: tide * weights",
  )
  expect problem_in("x = {code}") is none
  expect verdict_on("y", "x = {code}\ny = tide") == "(hour=24)"
}

test "a lambda or a generator doesn't pass if a variable that it reads changes later" {
  late = each("lambda: x * tide", "(x * tide for _ in range(3))")
  expect findings_for("x = tide\nf = {late}\nx = weights").outcome() == :some_unknown
  expect findings_for("x = weights\nx = tide\nf = {late}\nx = -x").outcome() == :all_known
  expect findings_for("x = tide\nf = (t for t in x)\nx = weights").outcome() == :all_known
}

test "a class's variable doesn't stand in where Python reads the file's" {
  code = each("y = [tide * weights for _ in range(3)]", "del tide\n y = tide * weights")
  expect findings_for("class A:\n tide = weights\n {code}").outcome() != :all_known
}

test "the file's variable doesn't stand in for a function's own" {
  code = "def f():\n for row in energy:\n  if a: y = row - tide\n  tide = row"
  expect problem_in(code) is none
  expect verdict_on("y", code) == "(hour=24, direction=24)"
}

test "a name that's set inside an expression is followed" {
  expect verdict_on("y", "if (x := tide * 2).any(): y = x") == "(hour=24)"
  expect verdict_on("y", "a and (tide := weights)\ny = tide") == "unknown"
}

test "two := in a formatted string each get a verdict" {
  expect findings_for(`print(f"{(x := load())} {(x := tide)}")`).outcome() == :some_unknown
}

test "a variable that may be changed from elsewhere is unknown" {
  code = each(
    "def flip():\n global energy\n energy = energy.T\nflip()",
    "from helpers import *",
    "energy.resize(3, 576)",
    "same = energy\nsame.shape = (-1, 24)",
    "[energy := row for row in energy]",
    "for same in [energy]: same.shape = -1",
    "saved['energy'].resize(9)",
    "def flatten(): energy.shape = -1\nflatten()",
    "def flatten(given): given.resize(9)\nflatten(energy)",
    "class Flat: energy.shape = -1",
    "energy = np.array(1.5)\nenergy.shape = 1",
  )
  expect verdict_on("y", "{code}\ny = energy") == "unknown"
}

test "other things may have a shape or be resized" {
  code =
    each("small = image.resize(9)", "def f(self): self.shape = 9", "def f(self): self.resize(9)")
  expect verdict_on("y", "{code}\ny = tide") == "(hour=24)"
}

test "a reshape in a function doesn't hide a disagreement" {
  expect problem_in("def flatten(a): a.shape = -1\nx = tide + weights") is not none
}

test "a label is used wherever it may be written" {
  code = each(
    "x = f()",
    "x: Array",
    "x: Array = f()",
    "x += f()",
    "a, *x = f()",
    "a = x = f()",
    "f(x := g())",
    "for x in f(): pass",
    "with f() as x: pass",
    "from a import x",
    "try: pass\nexcept E as x: pass",
    "match a:\n case [*x]: pass",
    "def f(a, *, x): pass",
    "def f(*x): pass",
    "def f(**x): pass",
    "class A: x = f()",
    "raise E\nx = f()",
    "def f():\n async def g(x): pass",
  )
  expect verdict_on("x", "{code}  # axes x: depth") == "labelled (depth)"
}

// Each of these makes x a module, or something of NumPy's, in its last line.
const modules: List<Text> = [
  "import x",
  "import x.part",
  "import numpy as x",
  "import os, scipy.signal as x",
  "from numpy import sum as x",
  "from numpy import pi as x",
  "from numpy.linalg import det, norm as x",
  "x = np",
  "w, x = tide, np",
  "print(x := np)",
  "for x in [np]: pass",
  "import x\nx: Module",
]

test "a label for a module is refused at its own line, however the module got its name" {
  (header, indent) = each(("pass", ""), ("def f():", " "), ("class A:", " "), ("if a:", " "))
  for code in modules {
    lines = code.lines().map(line => "{indent}{line}")
    (before, last) = (lines[..lines.size - 1].join(""), lines[lines.size - 1])
    for labelled in ["{last}  # axes x: hour", "# Axes x: beach, hour\n\n{last}"] {
      expect findings_for("{header}\n{before}\n{labelled}") fails labels.BadLabel { line: 7, .. }
    }
  }
}

test "a label is still used for what may be an array from another file" {
  code = each(
    "from tides import x",
    "from numpy_tides import x",
    "from .numpy import x",
    "from tides.numpy import numpy as x",
    "import tides; x = tides.today",
    "from tides import today; x = today",
    "import x\nx = load()",
  )
  expect verdict_on("x", "{code}  # axes x: hour") == "labelled (hour)"
}

test "setattr leaves every variable as assigning the attribute does" {
  place = each(
    "HERE",
    "if a: HERE",
    "for same in [energy]:\n z = energy\n HERE",
    "def f(self, same): HERE",
    "class A: HERE",
  )
  for owner in ["energy", "same", "self", "saved", "saved['energy']"] {
    for name in ["shape", "unit"] {
      code = "import builtins\nsaved = \{}\nw = -tide\n{place}\nx = energy.sum(0)\ny = tide"
      assigned = findings_for(code.replace("HERE", "{owner}.{name} = -1"))
      for function in ["setattr", "builtins.setattr"] {
        called = findings_for(code.replace("HERE", "{function}({owner}, '{name}', -1)"))
        for title in ["w", "x", "y", "z"] {
          expect verdict_in(called, title) == verdict_in(assigned, title)
        }
      }
    }
  }
}

test "code that runs later may reshape an array that's loaded after it" {
  reshape = each("setattr(energy, 'shape', -1)", "energy.resize(9)")
  later = each("def f(): {reshape}", "f = lambda: {reshape}", "f = ({reshape} for _ in range(1))")
  expect verdict_on("y", "{later}\nenergy = load()  # axes: hour\nrun(f)\ny = energy") == "unknown"
}

test "only Python's own setattr reshapes an array" {
  code = each(
    "def setattr(a, b, c): pass\nsetattr(energy, 'shape', -1)",
    "log(energy, 'shape', -1)",
    "getattr(energy, 'shape', -1)",
  )
  expect verdict_on("y", "{code}\ny = tide") == "(hour=24)"
}
