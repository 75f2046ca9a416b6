// Branches, loops and exceptions, and what holds where their paths meet.
import server/scenarios { CommandResult }
import ./helpers { axes_of, findings_for, problem_in, verdict_on }
import ./main { report_on }

// --- Branches ---

test "after a branch, a shape is known if every path agrees" {
  expect verdict_on("y", "if a: x = tide\nelif b: x = -tide\nelse: x = tide[1:]\ny = x") == "(hour)"
  expect verdict_on("y", "if a: x = tide\ny = x") == "(hour=24)"
  expect verdict_on("y", "if a: tide = weights\nelse: tide = -weights\ny = tide")
    == "(direction=24)"
  expect verdict_on("y", "if a: tide = weights\ny = tide") == "unknown"
  expect verdict_on("y", "if a: tide = weights\nelse: y = tide") == "(hour=24)"
  expect verdict_on("y", "if a:\n tide = weights\n raise Error\ny = tide") == "(hour=24)"
  expect axes_of("tide if a else -tide") == "(hour=24)"
  expect axes_of("tide if a else weights") == "unknown"
}

test "an axis's number that depends on a branch is unknown" {
  expect verdict_on("y", "n = 1\nif a: n = 2\ny = energy.sum(n)") == "unknown"
}

test "a variable that a path leaves unset is unknown where it may have another value" {
  maybe = each("if a: x = w", "while a: x = w", "a and (x := w)")
  expect verdict_on("y", "x, w = tide, weights\nclass A:\n {maybe}\n y = x") == "unknown"
  star = "from m import *\nw = f()  # axes: direction\n"
  expect verdict_on("y", "{star}{maybe}\ny = x") == "unknown"
  expect verdict_on("y", "{star}def g():\n {maybe}\n y = x") == "(direction)"
}

// --- Labels after paths meet ---

test "a label doesn't hide a branch that has other axes" {
  branches = "if a: r = energy.sum(axis=2)\nelse: r = energy.sum(axis=1)\n"
  code = "{branches}y = {each("r", "gain * r", "f() if b else r")}  # axes: beach, hour"
  expect verdict_on("y", code) == "labelled (beach, hour)"
  expect findings_for(code).outcome() == :some_unknown
  expect findings_for("t = 0\nwhile a: t += tide  # axes: hour").outcome() == :all_known
}

test "a label doesn't hide a wrong sum because another path is unknown" {
  code = each(
    "x = cached() if a else energy.sum(axis=1)  # axes: beach, hour",
    "t = None\nif a: t = energy.sum(axis=1)\nx = t  # axes: beach, hour",
    "for x in [energy.sum(axis=2), energy.sum(axis=1)]: pass  # axes: beach, hour",
  )
  expect findings_for(code).outcome() == :some_unknown
}

// Each of these gives r one of two values.
table Fork    | code: Str {
  branch      | "r = OTHER\nif a: r = ONE"
  repeat      | "r = OTHER\nwhile a: r = ONE"
  attempt     | "r = ONE\ntry: r = OTHER\nexcept E: pass"
  conditional | "r = ONE if a else OTHER"
  packed      | "if a: p = (ONE,)\nelse: p = (OTHER,)\nr = p[0]"
  listed      | "for r in (OTHER, ONE): pass"
}

// Each of these takes r to be by hour.
table Reliance | code: Str {
  label        | "y = r  # axes: hour"
  arithmetic   | "y = r / 2  # axes: hour"
  function     | "y = np.cumsum(r.T, 0)  # axes: hour"
  joined       | "y = f() if b else r  # axes: hour"
  store        | "tide[:] = r  # axes: hour"
  annotation   | "r: Array  # axes: hour"
  argument     | "def g(x): pass  # axes: hour\ny = g(r)  # axes: ()"
  default      | "def g(x=r): pass  # axes: hour"
  result       | "def g():  # axes return: hour\n return r"
}

// Whether the last statement disagrees, or has something that's listed as unknown.
fn doubts_its_end(code: Str) -> Bool {
  found = findings_for(code)
  found.first is not none or found.verdicts.any((site, verdict) => {
    site.span.line == 4 + code.lines().size and verdict is :unknown(_)
  })
}

test "no label passes a value that has other axes on some path" {
  set_time_limit(120s)
  fork = each(Fork.all)
  for one in ["weights", "weights * gain()", "energy[..., 0]"] {
    for other in ["tide", "None", "0", "load()"] {
      start = fork.code.replace("ONE", one).replace("OTHER", other)
      for reliance in Reliance.all { expect doubts_its_end("{start}\n{reliance.code}") }
    }
  }
}

test "a label passes a value whose paths either have its axes or have none" {
  fork = each(Fork.branch, Fork.repeat, Fork.attempt, Fork.conditional, Fork.listed)
  start = fork.code.replace("ONE", "tide").replace("OTHER", each("tide[1:]", "None", "0", "load()"))
  for reliance in [Reliance.label, :arithmetic, :joined, :annotation, :default, :result] {
    expect not doubts_its_end("{start}\n{reliance.code}")
  }
}

test "a label that may be false on one path is used, and listed" with scenarios {
  code = """
    factor = tide
    if ready:
        factor = weights
    scaled = factor * 2  # axes: hour
    """
  expected = """
    surf.py
      2  energy        (beach, hour=24, direction=24)  labelled
      3  tide          (hour=24)                       labelled
      4  weights       (direction=24)                  labelled
      5  factor        (hour=24)                       checked
      7  factor        (direction=24)                  checked
      8  scaled        (hour)                          labelled
      8  (expression)  ?                               unknown: the label may not be true on every path

    2 checked, 4 labelled, 1 unknown. No disagreement found, but what's unknown isn't checked.

    """
  expect report_on(code) == CommandResult { exit_code: 3, stdout: expected }
}

// --- Loops ---

test "a loop takes the items along the first axis" {
  expect verdict_on("row", "for row in energy: pass") == "(hour=24, direction=24)"
  expect verdict_on("y", "for h in range(n): y = energy[:, h]") == "(beach, direction=24)"
  expect verdict_on("y", "for h, row in enumerate(energy[0]): y = row * tide[h]")
    == "(direction=24)"
  expect verdict_on("y", "for b, row in enumerate(energy): y = row[b]") == "disagrees"
  expect verdict_on("y", "for t, y in zip(tide, energy[0]): pass") == "(direction=24)"
  expect problem_in("for t, w in zip(tide, weights): pass") == "1: hour is lined up with direction"
}

test "zip compares the axes that it walks, however they're wrapped" {
  wrappers = ["X", "enumerate(X)", "zip(X)", "zip(range(9), enumerate(X))"]
  for one in wrappers {
    for other in wrappers {
      code = "z = {one.replace("X", "tide")}\nprint(zip(z, {other}))"
      expect problem_in(code.replace("X", "weights")) is not none
      expect findings_for(code.replace("X", "tide[1:]")).outcome() == :all_known
    }
  }
}

test "a shape that a loop changes is unknown, even earlier in the loop" {
  expect verdict_on("y", "while a:\n y = energy\n energy = energy.T") == "unknown"
  expect verdict_on("y", "while a:\n y = energy\n energy = energy * 2") != "unknown"
  expect verdict_on("y", "p = q = tide\nwhile a:\n y = p\n p = q\n q = weights") == "unknown"
  jump = each("break", "continue")
  expect verdict_on("y", "x = tide\nwhile a:\n if b:\n  x = weights\n  {jump}\ny = x") == "unknown"
}

test "a disagreement in a loop's first turn isn't forgotten" {
  code = "for n in range(9):\n tide = tide + weights"
  expect verdict_on("tide", code) == "disagrees" and problem_in(code) is not none
}

test "loops inside loops don't take exponential time" {
  var code = ""
  for depth in 0..60 {
    code.add("{" ".repeat(depth)}n = 0\n{" ".repeat(depth)}while a:\n")
  }

  for depth in reverse 0..60 { code.add("{" ".repeat(depth + 1)}n += 1\n") }
  expect verdict_on("n", code) == "()"
}

// --- Exceptions and suppress ---

test "an exception may leave a variable with any value that it had" {
  steps = "\n x = weights\n risky()\n x = tide\n"
  rest = each("except E: y = x", "except* E: pass\ny = x", "finally: y = x")
  expect verdict_on("y", "x = tide\ntry:{steps}{rest}") == "unknown"
  expect verdict_on("y", "x = tide\nwith suppress(E):{steps}y = x") == "unknown"
  expect verdict_on("y", "x = tide\nwith open(f):{steps}y = x") == "(hour=24)"
}

// Each of these has a with on MANAGER, and then reads into y what the block may have changed.
const managed_blocks: List<Text> = [
  "x = tide\nwith MANAGER(E):\n risky()\n x = weights\ny = x",
  "x = tide\nwith open(f) as g, MANAGER(*errors):\n risky()\n x = weights\ny = x",
  "def f():\n x = tide\n with MANAGER(E):\n  risky()\n  x = weights\n y = x",
  "x = weights\nif a:\n x = tide\n with MANAGER(E): raise E\ny = x",
]

test "suppress swallows an exception, however it got its name" {
  (naming, name) = each(
    ("from contextlib import suppress as quiet", "quiet"),
    ("import contextlib as c", "c.suppress"),
    ("suppress = load()", "suppress"),
    ("pass", "load().suppress"),
    ("import contextlib\nquiet = contextlib.suppress", "quiet"),
    ("from contextlib import suppress as hush\nquiet = hush", "quiet"),
    ("try: from contextlib import suppress as quiet\nexcept E: quiet = load()", "quiet"),
    ("from contextlib import suppress as quiet\nif a: from other import quiet", "quiet"),
  )
  for block in managed_blocks {
    expect verdict_on("y", "{naming}\n{block.replace("MANAGER", name)}") == "unknown"
  }
}

test "no other with swallows one, even if its name once meant suppress" {
  (naming, name) =
    each(("from other import quiet", "quiet"), ("quiet = load()", "quiet"), ("pass", "log.quiet"))
  for block in managed_blocks {
    // A function may see any value that the name has had.
    if block.starts_with("def") and name == "quiet" { continue }
    code = "from contextlib import suppress as quiet\n{naming}\n{block.replace("MANAGER", name)}"
    expect verdict_on("y", code) == "(direction=24)"
  }
}

test "suppress may have another name" with scenarios {
  code = """
    from contextlib import suppress as quiet
    factor = tide
    with quiet(OSError):
        refresh()
        factor = weights
    scaled = factor * weights
    """
  expected = """
    surf.py
       2  energy   (beach, hour=24, direction=24)  labelled
       3  tide     (hour=24)                       labelled
       4  weights  (direction=24)                  labelled
       6  factor   (hour=24)                       checked
       9  factor   (direction=24)                  checked
      10  scaled   ?                               unknown: the axes differ from one path to another

    2 checked, 3 labelled, 1 unknown. No disagreement found, but what's unknown isn't checked.

    """
  expect report_on(code) == CommandResult { exit_code: 3, stdout: expected }
}

test "bool, suppress and setattr are known, though they have no shape" with scenarios {
  code = """
    import builtins, contextlib
    kind = bool
    wet = tide[tide.astype(kind)]
    factor = tide
    with contextlib.suppress(OSError):
        factor = weights
    scaled = factor * 2
    builtins.setattr(energy, "shape", -1)
    doubled = tide * 2
    """
  expected = """
    surf.py
       2  energy        (beach, hour=24, direction=24)  labelled
       3  tide          (hour=24)                       labelled
       4  weights       (direction=24)                  labelled
       6  kind          ?                               unknown: bool has no label
       7  wet           (hour)                          checked
       8  factor        (hour=24)                       checked
      10  factor        (direction=24)                  checked
      11  scaled        ?                               unknown: the axes differ from one path to another
      12  (expression)  ?                               unknown: no rule for builtins.setattr() on line 12
      13  doubled       ?                               unknown: an array is reshaped in place on line 12

    3 checked, 3 labelled, 4 unknown. No disagreement found, but what's unknown isn't checked.

    """
  expect report_on(code) == CommandResult { exit_code: 3, stdout: expected }
}
