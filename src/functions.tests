// The file's own functions, and calls of them.
import server/scenarios { CommandResult }
import ./helpers { findings_for, problem_in, verdict_on }
import ./main { report_on }

// --- Plain functions ---

const by_hour = """
  # axes return: beach, hour
  def by_hour(spectrum,  # axes: beach, hour, direction
              gain=1):
      return spectrum.sum(axis=2)

  """

test "a function is checked from its labels" {
  expect verdict_on("return", by_hour) == "confirmed (beach, hour)"
  expect problem_in(by_hour.replace("axis=2", "axis=1")) == "4: return doesn't match its label"
  expect verdict_on("y", "def f(x):  # axes: hour\n y = x * tide") == "(hour=24)"
  expect verdict_on("y", "def f(tide):\n y = tide") == "unknown"
  expect verdict_on("y", "def f(*tide):\n y = tide") == "not an array"
}

test "a return can't get round its function's label" {
  code = "def f():  # axes return: hour\n return g()"
  expect verdict_on("return", code) == "labelled (hour)"
  expect problem_in("{code}  # axes: direction") == "2: return doesn't match its label"
}

test "a call is checked against the function's labels" {
  expect verdict_on("x", "{by_hour}x = by_hour(energy, gain=g)") == "(beach, hour)"
  expect problem_in("{by_hour}by_hour(spectrum=energy.swapaxes(1, 2))")
    == "5: the argument spectrum doesn't match its label"
  expect problem_in("def main(): by_hour(tide)\n{by_hour}") is not none
}

test "a default that's an array is checked against its parameter's label" {
  parameters = each("a, x=DEFAULT, b=tide", "a=tide, /, *, b, x=DEFAULT")
  code = "def f({parameters}): pass  # axes x: direction"
  expect problem_in(code.replace("DEFAULT", "tide"))
    == "1: the default of x doesn't match its label"
  expect problem_in(code.replace("DEFAULT", each("weights", "None", "0"))) is none
}

test "a call that can't be checked gives an unknown shape" {
  call = each("by_hour(mystery)", "by_hour(energy, 1, 2)", "by_hour(*many)")
  expect verdict_on("x", "{by_hour}x = {call}") == "unknown"
  expect verdict_on("(expression)", "{by_hour}by_hour(mystery)") == "unknown"
  changed =
    each(("def", "@cached\ndef"), ("def", "async def"), ("return spectrum", "yield spectrum"))
  expect verdict_on("x", "{by_hour.replace(changed.0, changed.1)}x = by_hour(energy)") == "unknown"
}

test "a method's arguments aren't compared" {
  expect problem_in("class A:\n @wrap\n def f(x): pass  # axes: hour\nA.f(weights)") is none
}

// --- Decorated functions, async ones and generators ---

// Each of these makes a call of by_hour give something other than what its body returns.
table Wrapping | plain: Str        | wrapped: Str {
  decorator    | "def"             | "@njit\ndef"
  decorators   | "def"             | "@a.cache(9)\n@njit\ndef"
  coroutine    | "def"             | "async def"
  generator    | "return spectrum" | "yield spectrum"
  manager      | "def"             | "@contextmanager\nasync def"
}

fn Wrapping.definition(self) -> Text { by_hour.replace(@plain, @wrapped) }

test "however a function is wrapped, its arguments are compared as a plain one's are" {
  wrapping = each(Wrapping.all)
  for call in [
    "by_hour(X)",
    "x = by_hour(gain=2, spectrum=X)  # axes: beach, hour",
    "def g(): by_hour(X, 2)",
  ] {
    for argument in ["energy", "energy.T", "tide * f()", "f()", "energy if a else energy.T", "3"] {
      code = call.replace("X", argument)
      (plain, wrapped) = (findings_for(by_hour + code), findings_for(wrapping.definition() + code))
      expect wrapped.first?.problem == plain.first?.problem
      if plain.outcome() != :all_known { expect wrapped.outcome() == plain.outcome() }
    }
  }
}

test "a wrapped function's arguments aren't compared if they don't fit its parameters" {
  call = each("f(weights)", "f(weights, 1, 2)", "f(weights, 1, z=2)", "f(*[weights], 1)")
  code = "@wrap\ndef f(x, y): pass  # axes x: hour\nout = {call}"
  expect problem_in(code) is none and verdict_on("out", code) == "unknown"
}

test "a decorator may make any object of a function" {
  code = "@wrap\ndef f(): pass\nf.shape = 9\nf['tide'] = tide\ny = tide"
  expect findings_for(code).outcome() == :all_known
}

test "a decorated function's arguments are compared with its labels" with scenarios {
  code = """
    from numba import njit
    # axes return: beach
    @njit
    def daily(heights):  # axes: beach, hour
        return heights.mean(axis=1)
    right = daily(energy.sum(axis=2))
    out = daily(energy.sum(axis=1))  # axes: beach
    """
  expected = """
    surf.py
       2  energy         (beach, hour=24, direction=24)  labelled
       3  tide           (hour=24)                       labelled
       4  weights        (direction=24)                  labelled
       8  daily.return   (beach)                         labelled
       8  daily.heights  (beach, hour)                   labelled
       9  daily.return   (beach)                         checked, matches its label
      10  right          ?                               unknown: no rule for daily() on line 10
      11  out            ?                               DISAGREES

    surf.py:11:7: axes disagree: the argument heights doesn't match its label
        out = daily(energy.sum(axis=1))  # axes: beach
              ^^^^^^^^^^^^^^^^^^^^^^^^^
        found:  beach  direction=24
        label:  beach  hour

    1 checked, 5 labelled, 1 unknown. The axes disagree.

    """
  expect report_on(code) == CommandResult { exit_code: 1, stdout: expected }
}

// --- Labels on * and ** parameters ---

// Each of these has a label on a parameter that gathers arguments.
const gathering: List<Text> = [
  "def f(*rest): pass  # axes rest: member, hour",
  "def f(**rest): pass  # axes rest: member, hour",
  "def f(x=0, *rest, y=0): pass  # axes rest: hour",
  "def f(x=0, *others, **rest): pass  # axes rest: ()",
  "def f(x=0, *rest, **others): pass  # axes x: ()  # axes rest: hour",
]

test "no call passes if the function has a label on a * or ** parameter" {
  set_time_limit(120s)
  definition = each("", "@wrap\n", "async ") + each(gathering)
  for arguments in ["", "1", "1, 2, 3", "z=1", "tide, tide", "z=weights", "*[1]", "**\{}"] {
    code = "# axes return: hour\n{definition}\n"
    expect verdict_on("y", "{code}y = f({arguments})") == "unknown"
    expect verdict_on("(expression)", "{code}print(f({arguments}))") == "unknown"
  }
}

test "a label on a * or ** parameter doesn't hide a disagreement in another argument" {
  definition = each("", "@wrap\n") + "def f(x, {each("*", "**")}rest): pass"
  code = "# axes x: hour\n# axes rest: member, hour\n{definition}\nf(weights)"
  expect findings_for(code).first?.problem == "the argument x doesn't match its label"
}

test "a * or ** parameter with no label doesn't stop a call from being checked" {
  code = "def f(x, *rest, **more): pass  # axes x: hour  # axes return: hour\ny = f(tide)"
  expect verdict_on("y", code) == "(hour)"
}

test "a call of a function that labels *members isn't checked" with scenarios {
  code = """
    # axes return: hour=24
    def blend(*members):  # axes: member, hour=24
        return np.mean(members, axis=0)
    surf = blend(weights, weights) * tide
    """
  expected = """
    surf.py
      2  energy         (beach, hour=24, direction=24)  labelled
      3  tide           (hour=24)                       labelled
      4  weights        (direction=24)                  labelled
      6  blend.return   (hour=24)                       labelled
      6  blend.members  (member, hour=24)               labelled
      7  blend.return   (hour=24)                       checked, matches its label
      8  surf           ?                               unknown: the axes of the argument members on line 8 aren't known

    1 checked, 5 labelled, 1 unknown. No disagreement found, but what's unknown isn't checked.

    """
  expect report_on(code) == CommandResult { exit_code: 3, stdout: expected }
}
