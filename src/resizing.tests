// Arrays that change behind their names, as they do when they're reshaped in place.
import server/scenarios { CommandResult }
import ./helpers { findings_for, problem_in, verdict_in, verdict_on }
import ./main { report_on }

test "a variable that may be changed from elsewhere is unknown" {
  code = each(
    "def flip():\n global energy\n energy = energy.T\nflip()",
    "from helpers import *",
    "energy.resize(3, 576)",
    "same = energy\nsame.shape = (-1, 24)",
    "[energy := row for row in energy]",
    "for same in [energy]: same.shape = -1",
    "saved['energy'].resize(9)",
    "def flatten(): energy.shape = -1\nflatten()",
    "def flatten(given): given.resize(9)\nflatten(energy)",
    "class Flat: energy.shape = -1",
    "energy = np.array(1.5)\nenergy.shape = 1",
  )
  expect verdict_on("y", "{code}\ny = energy") == "unknown"
}

test "other things may have a shape or be resized" {
  code =
    each("small = image.resize(9)", "def f(self): self.shape = 9", "def f(self): self.resize(9)")
  expect verdict_on("y", "{code}\ny = tide") == "(hour=24)"
}

test "a reshape in a function doesn't hide a disagreement" {
  expect problem_in("def flatten(a): a.shape = -1\nx = tide + weights") is not none
}

test "code that runs later may reshape an array that's loaded after it" {
  reshape = each("setattr(energy, 'shape', -1)", "energy.resize(9)")
  later = each("def f(): {reshape}", "f = lambda: {reshape}", "f = ({reshape} for _ in range(1))")
  expect verdict_on("y", "{later}\nenergy = load()  # axes: hour\nrun(f)\ny = energy") == "unknown"
}

test "setattr leaves every variable as assigning the attribute does" {
  place = each(
    "HERE",
    "if a: HERE",
    "for same in [energy]:\n z = energy\n HERE",
    "def f(self, same): HERE",
    "class A: HERE",
  )
  for owner in ["energy", "same", "self", "saved", "saved['energy']"] {
    for name in ["shape", "unit"] {
      code = "import builtins\nsaved = \{}\nw = -tide\n{place}\nx = energy.sum(0)\ny = tide"
      assigned = findings_for(code.replace("HERE", "{owner}.{name} = -1"))
      for function in ["setattr", "builtins.setattr"] {
        called = findings_for(code.replace("HERE", "{function}({owner}, '{name}', -1)"))
        for title in ["w", "x", "y", "z"] {
          expect verdict_in(called, title) == verdict_in(assigned, title)
        }
      }
    }
  }
}

test "only Python's own setattr reshapes an array" {
  code = each(
    "def setattr(a, b, c): pass\nsetattr(energy, 'shape', -1)",
    "log(energy, 'shape', -1)",
    "getattr(energy, 'shape', -1)",
  )
  expect verdict_on("y", "{code}\ny = tide") == "(hour=24)"
}

test "setting an array's shape by setattr makes later rows unknown" with scenarios {
  code = """
    setattr(energy, "shape", (24, -1, 24))
    total = energy.sum(axis=0)
    """
  expected = """
    surf.py
      2  energy        (beach, hour=24, direction=24)  labelled
      3  tide          (hour=24)                       labelled
      4  weights       (direction=24)                  labelled
      5  (expression)  ?                               unknown: no rule for setattr() on line 5
      6  total         ?                               unknown: an array is reshaped in place on line 5

    0 checked, 3 labelled, 2 unknown. No disagreement found, but what's unknown isn't checked.

    """
  expect report_on(code) == CommandResult { exit_code: 3, stdout: expected }
}
