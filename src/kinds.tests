// Makes a mask or an array of positions in every way, passes it along, and uses it on every axis.
// What's expected comes from the tables alone.
import server/scenarios { CommandResult }
import ./findings { Outcome }
import ./helpers { Name, findings_for, problem_in, verdict_on }
import ./main { report_on }

// --- Masks ---

// Each of these is a mask along the axis of LINE.
const masks: List<Text> = [
  "LINE > 0",
  "0 != LINE",
  "np.isnan(LINE)",
  "np.isfinite(LINE)",
  "np.isclose(LINE, 0)",
  "np.less_equal(0, LINE)",
  "np.logical_not(LINE)",
  "np.logical_or(LINE, 1)",
  "LINE[None].any(axis=0)",
  "np.all(LINE[:, None], 1)",
  "LINE.astype(bool)",
  "LINE.astype('bool')",
  "np.asarray(LINE, np.bool_)",
  "np.ones(len(LINE), dtype=bool)",
  "np.full(LINE.shape, 0, bool)",
  "np.zeros_like(LINE, dtype=bool)",
  "(LINE > 0) & (LINE < 9)",
  "(LINE > 0) | (LINE < 9) ^ ~(LINE < 5)",
]

// Each of these is by hour, and isn't known to be a mask or positions.
const others: List<Text> = [
  "tide",
  "~tide",
  "(tide > 0) & tide",
  "(tide > 0) | (tide[0] > 0)",
  "(tide > 0) * 2",
  "(tide > 0) + (tide < 0)",
  "(tide > 0).astype(float)",
  "(tide > 0).astype(chosen)",
  "np.array(tide > 0, dtype=int)",
  "np.greater(tide, 0, dtype=float)",
  "(tide > 0).cumsum()",
  "tide.reshape(-1)",
  "(tide > 0)[None].sum(0)",
  "np.where(tide > 0, 1, 0)",
  "np.zeros_like(tide)",
  "tide > 0 if a else tide",
  "tide > 0 if a else tide.astype(int)",
  "tide.argsort().astype(float)",
  "np.zeros_like(tide.argsort())",
  "np.sort(tide.argsort())",
  "np.count_nonzero(energy[0], axis=1)",
  "np.asarray(tide, dtype=int)",
  "tide + tide.argmax()",
  "load()  # axes: hour=24",
]

// Each of these leaves p with the same items, along the axis NAME, which is TEXT in full.
table Route   | code: Str {
  assign      | "q = p\np = q"
  unpack      | "pair = 0, p\n_, p = pair"
  label       | "p = p  # axes: NAME"
  annotation  | "p: Array  # axes: TEXT"
  reverse     | "p = p[::-1]"
  row         | "for p in p[None]: pass"
  duplicate   | "p = np.copy(p.copy())"
  convert     | "p = np.ascontiguousarray(np.asarray(np.array(p)))"
  turn        | "p = p[None].T.transpose(1, 0)[0]"
  move        | "p = np.moveaxis(np.expand_dims(p, 0), 0, 1).swapaxes(0, 1).squeeze(0)"
  reshape     | "p = np.reshape(p.reshape(1, -1, 1), p.shape)"
  stretch     | "p = np.broadcast_to(p, p.shape)"
  pick        | "p = np.take_along_axis(p.take(p.argsort(), 0), p.argsort(), 0)"
  store       | "p[:3] = 1"
  update      | "p[0] += 1"
  branch      | "if a: p = p.copy()"
  repeat      | "while a: p = p[:]"
  either_pair | "_, p = (p, p) if a else (p * 2, p)"
}

type Routes = List<Route> where it.size <= 4

fn passed_along(source: Str, origin: Name, routes: [Route]) -> Text {
  steps = [Text("p = {source}")] + routes.map(route => Text(route.code))
  steps.join("\n")
    .replace("LINE", origin.line)
    .replace("NAME", origin.name)
    .replace("TEXT", origin.text)
}

fn try_mask(source: Str, origin: Name, routes: [Route], target: Name) {
  code = "{passed_along(source, origin, routes)}\nx = energy[{target.before}p]"
  if origin == target {
    left = Name.all.map(name => Text(if name == target { name.name } else { name.text }))
    expect verdict_on("x", code) == "({left.join(", ")})"
  } else {
    expect problem_in(code)
      == "{code.lines().size}: a mask along {origin.text} is used on {target.text}"
  }
}

test "a mask only fits its own axis, wherever it comes from" {
  source = each(masks)
  for origin in Name.all {
    for target in Name.all { try_mask(source, origin, [], target) }
  }
}

test "a mask only fits its own axis, however it's passed along" {
  route = each(Route.all)
  for target in Name.all { try_mask("LINE > 0", :hour, [route], target) }
}

test "a mask only fits its own axis, in any mix of those" (
  source: u8,
  origin: Name,
  routes: Routes,
  target: Name,
) {
  try_mask(masks[Int(source) % masks.size], origin, routes, target)
}

test "any other array is unknown in brackets" {
  source = each(others)
  for target in Name.all {
    expect verdict_on("x", "p = {source}\nx = energy[{target.before}p]") == "unknown"
  }
}

test "what isn't known to be a mask or positions stays unknown" with scenarios {
  code = """
    picked = np.load("picked.npy")  # axes: hour=24
    loaded = energy[:, picked]
    as_mask = energy[:, picked.astype(bool)]
    as_positions = weights[picked.astype(int)]
    single = energy[:, (tide > 0)[0]]
    either = tide > 0 if tide[0] > 1 else tide * 2
    doubtful = energy[:, either]
    """
  expected = """
    surf.py
       2  energy        (beach, hour=24, direction=24)  labelled
       3  tide          (hour=24)                       labelled
       4  weights       (direction=24)                  labelled
       5  picked        (hour=24)                       labelled
       6  loaded        ?                               unknown: no rule for this indexing on line 6
       7  as_mask       (beach, hour, direction=24)     checked
       8  as_positions  (hour=24)                       checked
       9  single        ?                               unknown: no rule for this indexing on line 9
      10  either        (hour=24)                       checked
      11  doubtful      ?                               unknown: no rule for this indexing on line 11

    3 checked, 4 labelled, 3 unknown. No disagreement found, but what's unknown isn't checked.

    """
  expect report_on(code) == CommandResult { exit_code: 3, stdout: expected }
}

test "a mask stays one when it's combined in place" {
  code = "p = tide > 0\np {each("&=", "|=", "^=")} {each("tide < 9", "tide", "True")}"
  expect verdict_on("x", "{code}\nx = tide[p]") == "(hour)"
}

test "a mask lasts through a store, and picks where to store" with scenarios {
  code = """
    day = np.zeros(len(tide), dtype=bool)
    day[6:18] = True
    day &= tide > 0
    energy[:, day] = weights
    energy[:, :, weights > 0] *= tide[day]
    """
  expected = """
    surf.py
      2  energy                     (beach, hour=24, direction=24)  labelled
      3  tide                       (hour=24)                       labelled
      4  weights                    (direction=24)                  labelled
      5  day                        (hour=24)                       checked
      6  day[6:18]                  (hour=12)                       checked
      7  day                        (hour=24)                       checked
      8  energy[:, day]             (beach, hour, direction=24)     checked
      9  energy[:, :, weights > 0]  ?                               DISAGREES

    surf.py:9:1: axes disagree: direction is lined up with hour
        energy[:, :, weights > 0] *= tide[day]
        ^^^^^^^^^^^^^^^^^^^^^^^^^^^^^^^^^^^^^^
        array:  beach  hour=24  direction
        array:                  hour

    4 checked, 3 labelled, 0 unknown. The axes disagree.

    """
  expect report_on(code) == CommandResult { exit_code: 1, stdout: expected }
}

test "bool is only a type if it's Python's own" {
  expect verdict_on("x", "kind = bool\nx = tide[tide.astype(kind)]") == "(hour)"
  expect verdict_on("x", "def f(bool): x = tide[tide.astype(bool)]") == "unknown"
  expect verdict_on("x", "x = tide[tide.astype(bool if a else float)]") == "unknown"
}

// --- Arrays of positions ---

// Each of these is an array of positions, with the same one axis as LINE.
table Source | has_axis: Bool | code: Str {
  argsort    | true           | "LINE.argsort()"
  reversed   | true           | "np.argsort(-LINE, axis=0, kind='stable')"
  argmax     | true           | "(LINE[:, None] - LINE).argmax(axis=1)"
  argmin     | true           | "np.argmin(LINE[:, None] - LINE, -2)"
  nanargmax  | true           | "np.nanargmax(np.outer(LINE, LINE), 0, keepdims=True)[0]"
  nanargmin  | true           | "np.nanargmin(np.outer(LINE, LINE), axis=-1)"
  arange     | true           | "np.arange(len(LINE))"
  of_size    | true           | "np.arange(LINE.size)"
  converted  | false          | "LINE.astype(int)"
  narrow     | false          | "np.astype(LINE, np.int32)"
  counted    | false          | "(LINE > 0).astype(int)"
  rounded    | false          | "LINE.argsort().astype(float).astype('int64')"
  unnamed    | false          | "LINE[None].argmax(axis=0)"
}

table Change | keeps_axis: Bool | code: Str {
  same       | true             | "pass"
  add        | true             | "p = 1 + p + 2"
  subtract   | true             | "step = 2\np = p - step"
  in_place   | true             | "p += 1\np -= 2"
  convert    | true             | "p = np.array(p.astype(int), dtype=np.intp)"
  choose     | true             | "p = p % 2 if a else p"
  select     | true             | "p = p[p.argsort()]"
  halve      | false            | "p = p // 3"
  wrap       | false            | "p %= 12"
  negate     | false            | "p = -p"
  mirror     | false            | "p = 23 - p"
  double     | false            | "p = p + p"
  add_length | false            | "p = p + len(p)"
}

// Each of these uses p in energy's brackets, after the indexes LEAD, and then sets x. `left` is
// what takes the place of the axis that's indexed.
table Use | left: Str | code: Str {
  whole   | "TEXT"    | "x = energy[LEADp]"
  part    | "NAME=1"  | "x = energy[LEADp[:1]]"
  item    | ""        | "x = energy[LEADp[0]]"
  looped  | ""        | "for q in p: x = energy[LEADq]"
  zipped  | ""        | "for i, (q, _) in enumerate(zip(p, p)): x = energy[LEADq + 1]"
  bound   | "TARGET"  | "x = energy[LEAD:p[-1]]"
  store   | "TEXT"    | "energy[LEADp] = x = energy[LEADp] * 2"
}

fn Use.shape(self, origin: Name, target: Name) -> Text {
  left =
    @left.replace("TEXT", origin.text).replace("NAME", origin.name).replace("TARGET", target.name)
  names = Name.all.map(name => if name == target { copy left } else { Text(name.text) })
  "({names.filter(name => not name.is_empty()).join(", ")})"
}

fn try_positions(
  source: Source,
  origin: Name,
  routes: [Route],
  change: Change,
  use: Use,
  target: Name,
) {
  start = "{passed_along(source.code, origin, routes)}\n{change.code}"
  code = "{start}\n{use.code.replace("LEAD", target.before)}"
  if source.has_axis and change.keeps_axis and origin != target {
    expect problem_in(code)
      == "{code.lines().size}: a position along {origin.name} is used on {target.text}"
  } else {
    expect verdict_on("x", code) == use.shape(origin, target)
    expect findings_for(code).outcome() == :all_known
  }
}

test "positions only fit their own axis, wherever they come from" {
  source = each(Source.all)
  for origin in Name.all {
    for target in Name.all { try_positions(source, origin, [], :same, :whole, target) }
  }
}

test "positions only fit their own axis, however they're passed along" {
  route = each(Route.all)
  for target in Name.all {
    try_positions(:argsort, :hour, [route], :same, :whole, target)
  }
}

test "positions only fit their own axis, however they're changed and used" {
  change = each(Change.all)
  for use in Use.all {
    for target in [Name.hour, :direction] {
      try_positions(:argsort, :hour, [], change, use, target)
    }
  }
}

test "positions only fit their own axis, in any mix of those" (
  source: Source,
  origin: Name,
  routes: Routes,
  change: Change,
  use: Use,
  target: Name,
) {
  try_positions(source, origin, routes, change, use, target)
}

test "positions pick out peaks and orderings" with scenarios {
  code = """
    peak = energy.argmax(axis=2)
    facing = weights[peak]
    beside = weights[(peak + 1) % 24]
    order = np.argsort(-tide)
    top = energy[:, order[:3]]
    best = energy[:, order[0]]
    hs = energy.sum(axis=2)
    highest = hs[np.arange(len(hs)), hs.argmax(axis=1)]
    strongest = np.take_along_axis(energy, peak[..., None], axis=2)
    some = energy[:, [0, 6, 12]]
    """
  expected = """
    surf.py
       2  energy     (beach, hour=24, direction=24)  labelled
       3  tide       (hour=24)                       labelled
       4  weights    (direction=24)                  labelled
       5  peak       (beach, hour=24)                checked
       6  facing     (beach, hour=24)                checked
       7  beside     (beach, hour=24)                checked
       8  order      (hour=24)                       checked
       9  top        (beach, hour=3, direction=24)   checked
      10  best       (beach, direction=24)           checked
      11  hs         (beach, hour=24)                checked
      12  highest    (beach)                         checked
      13  strongest  (beach, hour=24, 1)             checked
      14  some       (beach, hour=3, direction=24)   checked

    10 checked, 3 labelled, 0 unknown. No disagreement found.

    """
  expect report_on(code) == CommandResult { exit_code: 0, stdout: expected }
}

test "positions along one axis don't fit another" with scenarios {
  code = """
    peak = energy.argmax(axis=2)
    level = tide[peak.T - 1]
    for h in np.flatnonzero(tide > 0):
        energy[:, :, h] = 0
    taken = np.take(energy, tide.argsort(), axis=2)
    along = np.take_along_axis(energy, peak[..., None], axis=1)
    late = energy[:, [0, 24]]
    """
  expected = """
    surf.py
       2  energy           (beach, hour=24, direction=24)  labelled
       3  tide             (hour=24)                       labelled
       4  weights          (direction=24)                  labelled
       5  peak             (beach, hour=24)                checked
       6  level            ?                               DISAGREES
       7  h                ()                              checked
       8  energy[:, :, h]  ?                               DISAGREES
       9  taken            ?                               DISAGREES
      10  along            ?                               DISAGREES
      11  late             ?                               DISAGREES

    surf.py:6:9: axes disagree: a position along direction is used on hour=24
        level = tide[peak.T - 1]
                ^^^^^^^^^^^^^^^^
        array:  hour=24

    2 checked, 3 labelled, 0 unknown. The axes disagree.

    """
  expect report_on(code) == CommandResult { exit_code: 1, stdout: expected }
}

test "a position's axis isn't lost on the way to a label or to astype" {
  route = each(
    "q = p[k]  # axes: ()",
    "q = int(p[k])  # axes: ()",
    "q = p[k]  # axes: hour\nq = q.astype(int)",
    "q = tide.argmax().astype(int)",
    "q = np.array(tide.argmax())[None].astype(int)",
    "q = tide.argmax(keepdims=True).astype(int)",
    "q = tide.argmax().reshape(1)",
    "q = p.reshape(4, 6)",
    "q, *_ = p, weights.argsort(), None",
    "for q in p if a else None: pass",
  )
  expect problem_in("p = tide.argsort()\n{route}\nx = weights[q]")
      ?.ends_with("a position along hour is used on direction=24")
    == true
}

test "argmax over several axes gives no array of positions" {
  expect verdict_on("x", "x = tide[energy.argmax(keepdims=True)]") == "unknown"
}

// --- Where paths meet ---

test "paths whose arrays hold different things still keep their shapes" {
  code = each(
    "x = tide > 0 if a else tide",
    "x, _ = (tide > 0, 1) if a else (tide, 1)",
    "for _, x in enumerate(energy[..., 0] > 0) if a else enumerate(energy[..., 0]): pass",
  )
  expect verdict_on("x", code) == "(hour=24)"
  expect findings_for(code).outcome() == :all_known
}

test "no other path hides the axis of an array of positions" {
  other = each("None", "tide", "tide > 0", "load()", "energy", "0")
  for route in [
    "p", "p + 1", "p[:3]", "p[0]", "p[k]", "p.T.copy()", "np.asarray(p)", "p.astype(int)",
    "p.reshape(-1, 1)",
  ] {
    code = "p = tide.argsort() if a else {other}\nq = {route}\nx = energy[:, "
    expect problem_in("{code}:, q]  # axes: beach, hour")
      == "3: a position along hour is used on direction=24"
    expect problem_in("{code}q]") is none
    if route != "p.astype(int)" { expect verdict_on("x", "{code}q]") == "unknown" }
  }
}

test "indexing by positions whose paths give them different axes is unknown, even with a label" {
  code = "p = energy.argmax(1)[:, 0] if a else energy.argmax(2)[:, 0]\nx = tide[p{each("", "[:]", " + 1")}]"
  expect verdict_on("x", code) == "unknown"
  expect verdict_on("(expression)", "{code}  # axes: beach") == "unknown"
}

// --- Comprehensions, lambdas and generators ---

test "a comprehension compares the positions that it unpacks" {
  expect problem_in("print([weights[h] for i, h in enumerate(tide.argsort())])")
    == "1: a position along hour is used on direction=24"
}

test "deferred code is doubted just if the positions that it indexes by may stop fitting" {
  (late, is_index) = each(
    ("lambda: energy[:, p]", true),
    ("lambda: tide[p[0]]", true),
    ("(tide[q] for _ in range(3) for q in p)", true),
    ("lambda: tide.take(p, 0)", true),
    ("lambda: np.take(energy, p + 1, axis=-2)", true),
    ("lambda: np.take_along_axis(tide, p, 0)", true),
    ("lambda: p * tide[0]", false),
    ("lambda: p.take([0], 0)", false),
  )
  for (later, fits) in [
    ("(-tide).argsort()", true),
    ("tide.astype(int)", true),
    ("energy[0].argmax(1)", false),
    ("tide > 0", false),
    ("tide", false),
  ] {
    expect findings_for("p = tide.argsort()\nf = {late}\np = {later}").outcome()
      == if is_index and not fits { Outcome.some_unknown } else { Outcome.all_known }
  }
}

test "deferred code is doubted just if the mask that it indexes by may stop being one" {
  start = "m = tide > 0\nfor h in range(3): f = lambda: "
  expect findings_for("{start}tide[m]\nm = tide").outcome() == :some_unknown
  expect findings_for("{start}tide[m]\nm = ~m").outcome() == :all_known
  expect findings_for("{start}tide * m\nm = tide").outcome() == :all_known
  expect findings_for("{start}tide[tide > h]\nh = weights.argmax()").outcome() == :all_known
}
