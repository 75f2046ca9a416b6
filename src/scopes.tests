// Which value a name has where it's read.
import ./helpers { findings_for, problem_in, verdict_on }

// --- Setting a name ---

test "every way of setting a name replaces its axes" {
  code = each(
    "with f() as tide: pass",
    "for tide in f(): pass",
    "match f():\n case [tide] if a: pass",
    "match f():\n case \{**tide}: pass",
    "try: f()\nexcept E as tide: pass",
    "from other import tide",
  )
  expect verdict_on("y", "{code}\ny = tide") == "unknown"
}

test "a name that's set inside an expression is followed" {
  expect verdict_on("y", "if (x := tide * 2).any(): y = x") == "(hour=24)"
  expect verdict_on("y", "a and (tide := weights)\ny = tide") == "unknown"
}

test "two := in a formatted string each get a verdict" {
  expect findings_for(`print(f"{(x := load())} {(x := tide)}")`).outcome() == :some_unknown
}

// --- Functions and classes ---

test "a function sees every value that an outer variable takes" {
  expect verdict_on("y", "def f(): y = late\nlate = tide") == "(hour=24)"
  expect verdict_on("y", "def f(): y = tide\ntide = weights") == "unknown"
  expect verdict_on("y", "def f(): tide = weights\ny = tide") == "(hour=24)"
  expect verdict_on("y", "class A:\n tide = weights\n def f(self): y = tide") == "(hour=24)"
}

test "the file's variable doesn't stand in for a function's own" {
  code = "def f():\n for row in energy:\n  if a: y = row - tide\n  tide = row"
  expect problem_in(code) is none
  expect verdict_on("y", code) == "(hour=24, direction=24)"
}

test "a class in a function may read the file's variable, and not the function's" {
  code = "def f():\n tide = weights\n class A:\n  y = tide\n  tide = 0"
  expect verdict_on("y", code) == "unknown"
  expect verdict_on("y", code.replace("tide", "fresh")) == "(direction=24)"
}

test "a class's variable doesn't stand in where Python reads the file's" {
  code = each("y = [tide * weights for _ in range(3)]", "del tide\n y = tide * weights")
  expect findings_for("class A:\n tide = weights\n {code}").outcome() != :all_known
}

// --- Comprehensions, lambdas and generators ---

test "a comprehension or a lambda has its own names" {
  expect problem_in("x = [row * tide for row in energy]") is not none
  code = each(
    "[tide * weights for tide in energy]",
    "\{k: tide * weights for k, tide in pairs}",
    "lambda tide, *, k: tide * weights",
  )
  expect problem_in("x = {code}") is none
  expect verdict_on("y", "x = {code}\ny = tide") == "(hour=24)"
}

test "a lambda or a generator doesn't pass if a variable that it reads changes later" {
  late = each("lambda: x * tide", "(x * tide for _ in range(3))")
  expect findings_for("x = tide\nf = {late}\nx = weights").outcome() == :some_unknown
  expect findings_for("x = weights\nx = tide\nf = {late}\nx = -x").outcome() == :all_known
  expect findings_for("x = tide\nf = (t for t in x)\nx = weights").outcome() == :all_known
}
