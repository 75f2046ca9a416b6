// Makes a position in every way, passes it along, and uses it on every axis. What's expected comes
// from the tables alone.
import server/scenarios { CommandResult }
import ./findings { Outcome }
import ./helpers { Name, findings_for, problem_in, verdict_in, verdict_on }
import ./main { report_on }

// --- A position only fits its own axis ---

// Each of these sets p, from an array LINE or from the axis of energy that has the number AXIS.
table Source   | has_axis: Bool | code: Str {
  length       | true           | "p = len(LINE)"
  shape        | true           | "p = energy.shape[AXIS]"
  size         | true           | "p = LINE.size"
  last_length  | true           | "*_, p = energy.shape[:AXIS + 1]"
  first_length | true           | "p, *_ = energy.shape[AXIS:]"
  counter      | true           | "for p, _ in enumerate(LINE, 1): pass"
  zipped       | true           | "for p, _ in enumerate(zip(range(9), LINE)): pass"
  inside_zip   | true           | "for (p, _), _ in zip(enumerate(LINE), LINE): pass"
  range        | true           | "for p in range(len(LINE)): pass"
  stepped      | true           | "for p in range(len(tide) - 9, LINE.size - 1, 2): pass"
  either_range | true           | "r = range(9) if a else range(len(LINE))\nfor p in r: pass"
  argmax       | true           | "p = LINE.argmax()"
  argmin       | true           | "p = np.argmin(LINE, axis=0)"
  nanargmax    | true           | "p = np.nanargmax(a=LINE)"
  nanargmin    | true           | "p = np.nanargmin(LINE)"
  written      | false          | "p = 3"
  plain_range  | false          | "for p in range(24): pass"
  from_start   | false          | "for p in range(LINE.argmax(), 24): pass"
  labelled     | false          | "p = load()  # axes: ()"
  flat_argmax  | false          | "p = (LINE[:, None] * tide).argmax()"
  flat_size    | false          | "p = (LINE[:, None] * tide).size"
  count        | false          | "p = np.count_nonzero(LINE)"
}

table Route   | keeps_axis: Bool | code: Str {
  assign      | true             | "q = p\np = q"
  unpack      | true             | "pair = 0, p\n_, p = pair"
  label       | true             | "p = p  # axes: ()"
  convert     | true             | "p = int(p)"
  add         | true             | "p = 1 + p + 2"
  subtract    | true             | "step = 2\np = p - step"
  in_place    | true             | "p += 1\np -= 2"
  branch      | true             | "if a: p = 0"
  choose      | true             | "p = 0 if a else p"
  repeat      | true             | "q = 0\nwhile a: q = p\np = q"
  either_pair | true             | "_, p = (0, int(p)) if a else (0, p % 2)"
  halve       | false            | "p = p // 3"
  wrap        | false            | "p %= 12"
  negate      | false            | "p = -p"
  mirror      | false            | "p = 23 - p"
  double      | false            | "p = p + p"
  add_length  | false            | "p = len(weights) // 2 + p"
}

// Each of these puts p in energy's brackets, after the indexes LEAD.
table Use | code: Str {
  read    | "x = energy[LEADp]"
  spread  | "x = energy[None, LEADp, None]"
  keyed   | "key = (None, p) if a else (None, p)\nx = energy[LEADkey[1]]"
  start   | "x = energy[LEADp:]"
  stop    | "x = energy[LEAD:p:2]"
  one     | "x = energy[LEADp:p + 1]"
  store   | "energy[LEADp] = 0"
  update  | "energy[LEAD:p] *= 2"
}

fn Source.on(self, name: Name) -> Text {
  @code
    .replace("LINE", name.line)
    .replace("AXIS + 1", "{Int(name) + 1}")
    .replace("AXIS", "{Int(name)}")
}

fn Use.on(self, name: Name) -> Text { @code.replace("LEAD", name.before) }

// What's said of the last thing that the code sets.
fn last_verdict(code: Str) -> Text {
  found = findings_for(code)
  last = found.verdicts.keys().max_by(site => site.span.line) else panic("the code sets something")
  verdict_in(found, last.title)
}

fn try_position(source: Source, origin: Name, routes: [Route], use: Use, target: Name) {
  code = ([source.on(origin)] + routes.map(route => Text(route.code)) + [use.on(target)]).join("\n")
  if source.has_axis and routes.all(route => route.keeps_axis) and origin != target {
    expect problem_in(code)
      == "{code.lines().size}: a position along {origin.name} is used on {target.text}"
    expect last_verdict(code) == "disagrees"
  } else {
    expect findings_for(code).outcome() == :all_known
    if source != :written {
      expect last_verdict(code) == last_verdict("{Source.plain_range.code}\n{use.on(target)}")
    }
  }
}

test "a position only fits its own axis, wherever it comes from" {
  source = each(Source.all)
  for origin in Name.all {
    for target in Name.all { try_position(source, origin, [], :read, target) }
  }
}

test "a position only fits its own axis, however it's passed along and used" {
  route = each(Route.all)
  for use in Use.all {
    for target in Name.all { try_position(:argmax, :hour, [route], use, target) }
  }
}

type Routes = List<Route> where it.size <= 4

test "a position only fits its own axis, in any mix of those" (
  source: Source,
  origin: Name,
  routes: Routes,
  use: Use,
  target: Name,
) {
  try_position(source, origin, routes, use, target)
}

test "an hour's counter isn't a direction" with scenarios {
  code = """
    for h, t in enumerate(tide):
        energy[:, :, h] *= t
    """
  expected = """
    surf.py
      2  energy           (beach, hour=24, direction=24)  labelled
      3  tide             (hour=24)                       labelled
      4  weights          (direction=24)                  labelled
      5  h                ()                              checked
      5  t                ()                              checked
      6  energy[:, :, h]  ?                               DISAGREES

    surf.py:6:5: axes disagree: a position along hour is used on direction=24
        energy[:, :, h] *= t
        ^^^^^^^^^^^^^^^
        array:  beach  hour=24  direction=24

    2 checked, 3 labelled, 0 unknown. The axes disagree.

    """
  expect report_on(code) == CommandResult { exit_code: 1, stdout: expected }
}

test "positions pass on their own axes, and those with no axis pass on any" with scenarios {
  code = """
    for h in range(1, len(tide) - 1):
        change = energy[:, h + 1] - energy[:, h - 1]
        coarse = energy[:, :, h // 3]
    for k in range(24):
        by_hour = energy[:, k]
        by_direction = energy[:, :, k]
    high = tide.argmax()
    before = energy[:, :high, int(weights.argmin())]
    """
  expected = """
    surf.py
       2  energy        (beach, hour=24, direction=24)  labelled
       3  tide          (hour=24)                       labelled
       4  weights       (direction=24)                  labelled
       5  h             ()                              checked
       6  change        (beach, direction=24)           checked
       7  coarse        (beach, hour=24)                checked
       8  k             ()                              checked
       9  by_hour       (beach, direction=24)           checked
      10  by_direction  (beach, hour=24)                checked
      11  high          ()                              checked
      12  before        (beach, hour)                   checked

    8 checked, 3 labelled, 0 unknown. No disagreement found.

    """
  expect report_on(code) == CommandResult { exit_code: 0, stdout: expected }
}

test "a direction doesn't bound a slice of hours" with scenarios {
  code = """
    peak = int(np.nanargmax(energy.sum(axis=(0, 1))))
    swell = energy[:, peak - 1:peak + 2]
    total = swell.sum(axis=2)
    """
  expected = """
    surf.py
      2  energy   (beach, hour=24, direction=24)  labelled
      3  tide     (hour=24)                       labelled
      4  weights  (direction=24)                  labelled
      5  peak     ()                              checked
      6  swell    ?                               DISAGREES
      7  total    ?                               unknown: the axes disagree on line 6

    surf.py:6:9: axes disagree: a position along direction is used on hour=24
        swell = energy[:, peak - 1:peak + 2]
                ^^^^^^^^^^^^^^^^^^^^^^^^^^^^
        array:  beach  hour=24  direction=24

    1 checked, 3 labelled, 1 unknown. The axes disagree.

    """
  expect report_on(code) == CommandResult { exit_code: 1, stdout: expected }
}

test "the leftmost index that doesn't fit is the one that's shown" {
  start = "b, h, d = energy.shape\nx = "
  expect problem_in("{start}energy[:, d, 99]") == "2: a position along direction is used on hour=24"
  expect problem_in("{start}energy[:, 99, h]") == "2: hour=24 has no item 99"
  expect problem_in("{start}tide[d:b]") == "2: a position along direction is used on hour=24"
  expect problem_in("{start}tide[h:b]") == "2: a position along beach is used on hour=24"
  expect problem_in("{start}energy[:, h if a else d, b]")
    == "2: a position along beach is used on direction=24"
}

test "the leftmost position on a wrong axis is shown" with scenarios {
  code = """
    n_beach, n_hour, n_dir = energy.shape
    best = 0
    for h in range(n_hour):
        if tide[h] > tide[best]:
            best = h
    energy[:, n_dir - 1, best] = 0
    """
  expected = """
    surf.py
       2  energy                      (beach, hour=24, direction=24)  labelled
       3  tide                        (hour=24)                       labelled
       4  weights                     (direction=24)                  labelled
       5  n_beach                     ()                              checked
       5  n_hour                      ()                              checked
       5  n_dir                       ()                              checked
       6  best                        ()                              checked
       7  h                           ()                              checked
       9  best                        ()                              checked
      10  energy[:, n_dir - 1, best]  ?                               DISAGREES

    surf.py:10:1: axes disagree: a position along direction is used on hour=24
        energy[:, n_dir - 1, best] = 0
        ^^^^^^^^^^^^^^^^^^^^^^^^^^
        array:  beach  hour=24  direction=24

    6 checked, 3 labelled, 0 unknown. The axes disagree.

    """
  expect report_on(code) == CommandResult { exit_code: 1, stdout: expected }
}

test "a step, an axis with no name and a parameter take any position" {
  code = each(
    "x = weights[::len(tide)]",
    "x = weights[None][tide.argmax()]",
    "def f(p):  # axes: ()\n x = weights[p]\nf(tide.argmax())",
  )
  expect problem_in(code) is none and verdict_on("x", code) != "unknown"
}

// --- Where paths meet ---

const either = "p = tide.argmax() if b else weights.argmax()"

test "indexing by a position whose paths give it different axes is unknown" {
  (route, use) = (each(Route.all.filter(one => one.keeps_axis)), each(Use.all))
  expect last_verdict("{either}\n{route.code}\n{use.on(:hour)}") == "unknown"
}

test "a label doesn't hide that a position's paths give it different axes" {
  code = "{either}\nx = energy[:, p]  # axes: beach, direction"
  expect verdict_on("(expression)", code) == "unknown"
}

test "a position keeps its axis where another path gives something else" {
  other = each("None", "np.nan", "tide[0]", "load()")
  start = "p = {other}\nfor h in range(len(tide)):\n if a: p = h\n"
  expect problem_in("{start}x = energy[:, :, :p]")
    == "4: a position along hour is used on direction=24"
  expect problem_in("{start}x = energy[:, :, p]  # axes: beach, hour") is not none
  expect verdict_on("x", "{start}x = energy[:, :p]") == "(beach, hour, direction=24)"
  expect verdict_on("x", "{start}x = energy[:, p]") == "unknown"
}

table Other | code: Str {
  nothing   | "None"
  fraction  | "1.5"
  flag      | "False"
  item      | "tide[0]"
  unknown   | "load()"
}

// Each of these leaves p as it was, or else sets it to OTHER.
table Fork    | code: Str {
  branch      | "if a: p = OTHER"
  repeat      | "while a: p = OTHER"
  attempt     | "try: p = OTHER\nexcept E: pass"
  conditional | "p = OTHER if a else p"
  listed      | "for p in [p, OTHER]: pass"
  named       | "a and (p := OTHER)"
}

fn try_fork(fork: Fork, other: Other, routes: [Route], use: Use, target: Name) {
  steps = [fork.code.replace("OTHER", other.code)] + routes.map(route => Text(route.code))
  rest = "{steps.join("\n")}\n{use.on(target)}"
  code = "p = tide.argmax()\n{rest}"
  if routes.all(route => route.keeps_axis) and target != :hour {
    expect problem_in(code) == "{code.lines().size}: a position along hour is used on {target.text}"
  } else {
    expect problem_in(code) is none
    expect last_verdict(code) == last_verdict("{Source.plain_range.code}\n{rest}")
  }
}

test "no other path hides a position's axis" {
  (fork, other) = (each(Fork.all), each(Other.all))
  for use in Use.all {
    for target in [Name.hour, :direction] { try_fork(fork, other, [], use, target) }
  }
}

test "no other path hides a position's axis, however it's passed along" (
  fork: Fork,
  other: Other,
  routes: Routes,
  use: Use,
  target: Name,
) {
  try_fork(fork, other, routes, use, target)
}

test "a position has the axes that its paths give it" with scenarios {
  code = """
    either = tide.argmax() if tide[0] > 0 else weights.argmax()
    doubtful = energy[:, either]
    start = tide.argmax() if tide[0] > 0 else 0
    right = energy[:, start]
    wrong = weights[start]
    """
  expected = """
    surf.py
      2  energy    (beach, hour=24, direction=24)  labelled
      3  tide      (hour=24)                       labelled
      4  weights   (direction=24)                  labelled
      5  either    ()                              checked
      6  doubtful  ?                               unknown: the axes differ from one path to another
      7  start     ()                              checked
      8  right     (beach, direction=24)           checked
      9  wrong     ?                               DISAGREES

    surf.py:9:9: axes disagree: a position along hour is used on direction=24
        wrong = weights[start]
                ^^^^^^^^^^^^^^
        array:  direction=24

    3 checked, 3 labelled, 1 unknown. The axes disagree.

    """
  expect report_on(code) == CommandResult { exit_code: 1, stdout: expected }
}

// --- Comprehensions, lambdas and generators ---

test "a comprehension's counter isn't used on another axis" {
  code =
    "x = np.array([energy[:, :, h] * t for h, t in enumerate(tide)])  # axes: hour, beach, hour"
  expect problem_in(code) == "1: a position along hour is used on direction=24"
}

test "a comprehension finds the mix-ups that a loop does" {
  clause = each(
    "for p in range(len(LINE))",
    "for p, _ in enumerate(LINE)",
    "for _, p in enumerate(LINE)",
    "for [_, (p, _)] in zip(range(9), enumerate(LINE))",
    "for p, *_ in zip(range(len(LINE)), range(len(tide)), LINE)",
    "for *_, p in zip(LINE, range(len(tide)), range(len(LINE)))",
  )
  for origin in Name.all {
    header = clause.replace("LINE", origin.line)
    for item in ["energy[:, p]", "energy[:, :, p + 1:]"] {
      expected = problem_in("{header}: print({item})")
      expect problem_in("print([{item} {header}])") == expected
      expect problem_in("print(0 for _ in range(3) {header} if {item}.any())") == expected
    }
  }
}

test "a lambda's positions are checked when they change after it's written" {
  expect findings_for("f = lambda: weights[:h]\nh = tide.argmax()\nf()").outcome() == :some_unknown
  code = "for h in range(24): f = lambda: tide[h]\nfor h in range(len(tide)): pass"
  expect findings_for(code).outcome() == :all_known
}

test "deferred code is doubted just if a later position doesn't fit an axis that it indexes" {
  before = each("for p in range(24): pass", "p = tide.argmax()")
  (late, is_index) = each(
    ("lambda: energy[:, p]", true),
    ("lambda: energy[0, :p + 1, 3]", true),
    ("lambda: tide[p:p + 1]", true),
    ("(tide[q] for _ in range(3) for q in range(p))", true),
    ("lambda: tide[p]\ng = lambda: p + 1", true),
    ("lambda: p * tide[0]", false),
    ("(p * t for t in tide[1:])", false),
  )
  for name in Name.all {
    found = findings_for("{before}\nf = {late}\np = {name.line}.argmax()")
    expect found.outcome()
      == if is_index and name != :hour { Outcome.some_unknown } else { Outcome.all_known }
  }
}
