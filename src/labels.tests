// Which comments are labels, what each is for, and which are refused. checker.tests compares them
// with values.
import server/scenarios { CommandResult }
import ./helpers { findings_for, verdict_on }
import ./main { loading, report_on, run_on }
import ./syntax { Syntax }

// --- Writing and placing a label ---

fn labels_in(source: Str) -> List<Text> {
  read(Syntax.parse(source)).shapes.map((site, shape) => "{site.title} {axes.describe(shape)}")
}

test "a label gives names, and perhaps lengths" {
  expect labels_in("e = f()  # axes: beach, hour = 24, 1") == ["e (beach, hour=24, 1)"]
  expect labels_in("e = f()  #Axes : (marée,)  # noqa") == ["e (marée)"]
  expect labels_in("e = f()  # axes: ()") == ["e ()"]
}

test "a label goes above its statement, or on any of its lines" {
  expect labels_in("# axes: hour\n\ne = f()") == ["e (hour)"]
  expect labels_in("e = f(\n  1,\n)  # axes: hour\ng = 1") == ["e (hour)"]
}

test "where a statement sets several variables, a label says which" {
  expect labels_in("# axes b: hour\n# axes a: beach\na, b = f()") == ["b (hour)", "a (beach)"]
  expect labels_in("(a,  # axes: beach\n b) = f()") == ["a (beach)"]
}

test "a label beside a parameter isn't for self, or for the result" {
  expect labels_in("def run(self, e):  # axes: hour\n pass") == ["e (hour)"]
  expect labels_in("# axes return: ()\n@wrap\ndef run(e): pass") == ["return ()"]
}

test "a label is used wherever it may be written" {
  code = each(
    "x = f()",
    "x: Array",
    "x: Array = f()",
    "x += f()",
    "a, *x = f()",
    "a = x = f()",
    "f(x := g())",
    "for x in f(): pass",
    "with f() as x: pass",
    "from a import x",
    "try: pass\nexcept E as x: pass",
    "match a:\n case [*x]: pass",
    "def f(a, *, x): pass",
    "def f(*x): pass",
    "def f(**x): pass",
    "class A: x = f()",
    "raise E\nx = f()",
    "def f():\n async def g(x): pass",
  )
  expect verdict_on("x", "{code}  # axes x: depth") == "labelled (depth)"
}

test "other comments and strings aren't labels" {
  expect labels_in("e = '# axes: hour'  # the axes: see above\n# axes are in order: a, b") == []
}

test "a label that can't be read is refused" {
  list =
    each("", "beach hour", "beach,, hour", "24", "hour=", "hour=-1", "(hour", "a={"9".repeat(30)}")
  expect labels_in("\ne = f()  # axes: {list}") fails BadLabel { line: 2, .. }
}

test "a label that has no clear owner is refused" {
  source = each(
    "e = f()\n# axes: hour",
    "e = f()\nprint(e)  # axes: hour",
    "\na, b = f()  # axes: hour",
    "\ne = f()  # axes other: hour",
    "\ne = f(); e = g()  # axes e: hour",
    "# axes: hour\ne = f()  # axes: hour",
  )
  expect labels_in(source) fails BadLabel { line: 2, .. }
}

// --- Comments that are nearly labels ---

const energy = "energy = load()  # axes: beach, hour, direction"

test "a label with a slip in it is refused" {
  comment = each(
    "axis: beach, hour",
    "Axis: depth",
    "axis hourly: beach, hour=24",
    "axis: ()",
    "axs: hour",
    "axes beach, hour",
    "axes (depth, time)",
    "axes hour",
    "axes = beach, hour",
    "axes hourly beach, hour",
    "axes hourly, daily: beach, hour",
    "axes of hourly: beach, hour",
    "axes\u{a0}hourly: beach, hour",
    "axes\u{ff1a}beach, hour",
    ": axes: beach, hour",
    "in metres, axes: beach, hour",
    "noqa: E501 axes: hour",
    "noqa  # axis: hour",
  )
  expect labels_in("{energy}\nhourly = f()  # {comment}") fails BadLabel { line: 2, .. }
}

test "no one slip in the word axes hides a label" {
  (word, letter) = ("axes", each("a", "i", "x", "z"))
  for at in 0..=4 {
    var slips: List<Text> = ["{word[..at]}{letter}{word[at..]}"]
    if at < 4 {
      slips.extend(["{word[..at]}{word[at + 1..]}", "{word[..at]}{letter}{word[at + 1..]}"])
    }

    if at < 3 {
      slips.push("{word[..at]}{word[at + 1..at + 2]}{word[at..at + 1]}{word[at + 2..]}")
    }

    for slip in slips.filter(slip => slip != word) {
      expect labels_in("x = f()  # {slip}: hour\n{energy}") fails BadLabel { line: 1, .. }
    }
  }
}

test "ordinary comments about axes are left alone" {
  comment = each(
    "",
    "axes",
    "axis 0: beach",
    "axis=1",
    "axis: 1",
    "axis: the one to sum over",
    "axis labels",
    "axes = fig.subplots()",
    "axes are in order: beach, hour",
    "sum over axis: hour",
    "taxes: included",
    "by: hour",
  )
  expect labels_in("{energy}\nhourly = f()  # {comment}").size == 1
}

// --- Lines that are commented out ---

// What's read from a file that has this line at HERE, or why it's refused.
fn reading_with(line: Str, file: Str) -> Text {
  labels_in(file.replace("HERE", line)).join("; ") catch e { "{e}" }
}

// Each of these puts a line where a label could be used, or would be refused.
const places: List<Text> = [
  "HERE\nx = f()",
  "HERE\nx = f()  # axes: depth",
  "HERE\nprint(x)",
  "x = f()\nHERE",
  "x = f(\nHERE\n)",
  "if a:\n    HERE\n    x = f()",
  "@wrap\n\t\x0cHERE\ndef f(x): pass",
  "x = f() \\\n  HERE",
  "HERE\nprint(x)  # axs: hour",
]

test "a line that's commented out is read as a blank one, whatever label it had" {
  code = each("", "old = f()  ", "    return old  ", "def g(old):", "old = '#'  # metres  ")
  for label in [
    "# axes: hour",
    "## axes x: hour  # noqa",
    "#axes: ()",
    "# axes: hour,",
    "# axes: not an axis",
    "# axis: hour",
  ] {
    for file in places {
      expect reading_with("# {code}{label}", file) == reading_with("#", file)
    }
  }
}

test "on a line with no code, the first comment is read as if it were the only one" {
  comment = each("axes: hour", "axis: hour", "axes: ?", "Tide in metres")
  for line in [
    "## {comment}",
    "###{comment}",
    "# {comment}  # noqa",
    "# {comment}  # axes: beach",
  ] {
    for file in places {
      expect reading_with(line, file) == reading_with("# {comment}", file)
    }
  }
}

test "on a line with code, any comment may be the label" {
  code = each("x = f()", "x = f(\n)", "x = '''\n# text'''", "x = '''\n'''")
  comment = each("# metres  # axes: hour", "# # axes: hour", "## axes: hour  # noqa")
  expect labels_in("{code}  {comment}") == ["x (hour)"]
}

test "a commented-out line doesn't label the next statement" with scenarios {
  code = """
    # facing = np.load("by_hour.npy")  # axes: hour=24
    facing = np.load("by_direction.npy")
    surf = energy.sum(axis=2) * facing
    """
  expected = """
    surf.py
      2  energy   (beach, hour=24, direction=24)  labelled
      3  tide     (hour=24)                       labelled
      4  weights  (direction=24)                  labelled
      6  facing   ?                               unknown: no rule for numpy.load() on line 6
      7  surf     ?                               unknown: no rule for numpy.load() on line 6

    0 checked, 3 labelled, 2 unknown. No disagreement found, but what's unknown isn't checked.

    """
  expect report_on(code) == CommandResult { exit_code: 3, stdout: expected }
}

test "commented-out lines don't fail a correct file" with scenarios {
  code = """
    # hourly = energy.sum(axis=2)  # axes: beach, hour
    daily = energy.sum(axis=(1, 2))
    # # axes: beach, hour
    # hourly = energy.sum(axis=2)
    print(tide)
    # def mean_height(heights):  # axes: beach, hour
    #     return heights.mean(axis=1)
    ## axes: direction=24  # noqa
    facing = np.load("facing.npy")
    wind = np.load("wind.npy")  # knots  # axes: (hour=24,)
    from tides import today  # axes: hour=24
    gusts = wind * today
    # peak = energy.max(axis=1)  # axis: beach, direction
    """
  expected = """
    surf.py
       2  energy   (beach, hour=24, direction=24)  labelled
       3  tide     (hour=24)                       labelled
       4  weights  (direction=24)                  labelled
       6  daily    (beach)                         checked
      13  facing   (direction=24)                  labelled
      14  wind     (hour=24)                       labelled
      15  today    (hour=24)                       labelled
      16  gusts    (hour=24)                       checked

    2 checked, 6 labelled, 0 unknown. No disagreement found.

    """
  expect report_on(code) == CommandResult { exit_code: 0, stdout: expected }
}

// --- Labels that are wrapped ---

test "a label is read whole on one line, and refused if it's wrapped after any comma" {
  (opening, closing) = each(("", ""), ("(", ")"), ("(", ",)"))
  items: List<Text> = ["beach", "hour=24", "1", "direction"]
  for start in ["x = f()  # axes: ", "# axes x: ", "x = f()  # metres  # Axes:"] {
    end = if start.starts_with("#") { "\nx = f()" } else { "" }
    expect labels_in("\n{start}{opening}{items.join(", ")}{closing}{end}")
      == ["x (beach, hour=24, 1, direction)"]
    for at in 0..items.size {
      for comma in [",", " , ", ",\u{a0}", ",  # noqa"] {
        (first, second) = (items[..at].join(", "), items[at..].join(", "))
        expect labels_in(
          "\n{start}{opening}{first}{comma}\n#   {second}{closing}{end}"
        ) fails BadLabel { line: 2, .. }
      }
    }
  }
}

test "a label with a slip in it is still refused if it's wrapped" {
  comment = each("axis: beach, hour,", "axes beach, hour,", "in metres, axes: beach,")
  expect labels_in("{energy}\nx = f()  # {comment}\n# direction") fails BadLabel { line: 2, .. }
}

test "a label that's wrapped after a comma is refused" with scenarios {
  code = """
    swell = np.load("swell.npy")  # axes: beach, hour=24,
                                  #       direction=24
    surf = swell * tide
    """
  stderr = "axischeck: surf.py:5: this label ends with a comma. Keep a label on one line\n"
  expect report_on(code) == CommandResult { exit_code: 2, stderr }
}

// --- Labels for modules ---

// Each of these makes x a module, or something of NumPy's, in its last line.
const modules: List<Text> = [
  "import x",
  "import x.part",
  "import numpy as x",
  "import os, scipy.signal as x",
  "from numpy import sum as x",
  "from numpy import pi as x",
  "from numpy.linalg import det, norm as x",
  "x = np",
  "w, x = tide, np",
  "print(x := np)",
  "for x in [np]: pass",
  "import x\nx: Module",
]

test "a label for a module is refused at its own line, however the module got its name" {
  (header, indent) = each(("pass", ""), ("def f():", " "), ("class A:", " "), ("if a:", " "))
  for code in modules {
    lines = code.lines().map(line => "{indent}{line}")
    (before, last) = (lines[..lines.size - 1].join(""), lines[lines.size - 1])
    for labelled in ["{last}  # axes x: hour", "# Axes x: beach, hour\n\n{last}"] {
      expect findings_for("{header}\n{before}\n{labelled}") fails BadLabel { line: 7, .. }
    }
  }
}

test "a label is still used for what may be an array from another file" {
  code = each(
    "from tides import x",
    "from numpy_tides import x",
    "from .numpy import x",
    "from tides.numpy import numpy as x",
    "import tides; x = tides.today",
    "from tides import today; x = today",
    "import x\nx = load()",
  )
  expect verdict_on("x", "{code}  # axes x: hour") == "labelled (hour)"
}

test "a heading doesn't make an array of np" with scenarios {
  code = """
    # Axes: beach, hour, direction

    {loading}
    hourly = np.sum(energy, axis=1)  # axes: beach, hour
    surf = hourly * tide

    """
  message = "this label is for np, which is a module or comes from NumPy. Move it, or reword it"
  expect run_on([("surf.py", code)], "surf.py")
    == CommandResult { exit_code: 2, stderr: "axischeck: surf.py:1: {message}\n" }
}
