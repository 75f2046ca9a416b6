// Runs the checker on a few lines of Python, which go through the real parser.
import ./axes
import ./checker
import ./findings { Findings }
import ./syntax { Syntax }

const inputs = """
  # axes energy: beach, hour=24, direction=24
  # axes tide: hour=24
  # axes weights: direction=24
  import numpy as np; from data import energy, tide, weights
  """

// The code under test starts on line 5.
pub fn findings_for(code: Str) -> Findings { checker.check(Syntax.parse("{inputs}\n{code}")) }

// The verdict on the last thing in the code that has this title.
pub fn verdict_on(title: Str, code: Str) -> Text { verdict_in(findings_for(code), title) }

pub fn verdict_in(all: Findings, title: Str) -> Text {
  found = all.verdicts.entry_list().filter(entry => entry.key.title == title)
  last = found.max_by(entry => entry.key.span.line) else return "missing"
  match last.value {
    :checked(shape) => axes.describe(shape)
    :confirmed(shape) => "confirmed {axes.describe(shape)}"
    :labelled(shape) => "labelled {axes.describe(shape)}"
    :disagrees => "disagrees"
    :unknown(_) => "unknown"
    :not_array => "not an array"
  }
}

pub fn axes_of(expression: Str) -> Text { verdict_on("x", "x = {expression}") }

// The first disagreement, with its line counted from the start of `code`.
pub fn problem_in(code: Str) -> Text? {
  first = try findings_for(code).first
  "{first.span.line - 4}: {first.problem}"
}

// The axes of energy. `line` is an array with just this axis, and `before` has the indexes that
// lead up to it.
pub table Name | line: Str         | before: Str | text: Str {
  beach        | "energy[:, 0, 0]" | ""          | "beach"
  hour         | "tide"            | ":, "       | "hour=24"
  direction    | "weights"         | "..., "     | "direction=24"
}
