// Makes a mask in every way, passes it along, and uses it on every axis. What's expected comes from
// the tables alone.
import ./helpers { findings_for, problem_in, verdict_on }

// `line` is an array with just this axis, and `before` has the indexes that lead up to it.
table Name  | line: Str         | before: Str | text: Str {
  beach     | "energy[:, 0, 0]" | ""          | "beach"
  hour      | "tide"            | ":, "       | "hour=24"
  direction | "weights"         | "..., "     | "direction=24"
}

// Each of these is a mask along the axis of LINE.
const masks: List<Text> = [
  "LINE > 0",
  "0 != LINE",
  "np.isnan(LINE)",
  "np.isfinite(LINE)",
  "np.isclose(LINE, 0)",
  "np.less_equal(0, LINE)",
  "np.logical_not(LINE)",
  "np.logical_or(LINE, 1)",
  "LINE[None].any(axis=0)",
  "np.all(LINE[:, None], 1)",
  "LINE.astype(bool)",
  "LINE.astype('bool')",
  "np.asarray(LINE, np.bool_)",
  "np.ones(len(LINE), dtype=bool)",
  "np.full(LINE.shape, 0, bool)",
  "np.zeros_like(LINE, dtype=bool)",
  "(LINE > 0) & (LINE < 9)",
  "(LINE > 0) | (LINE < 9) ^ ~(LINE < 5)",
]

// Each of these is by hour, and isn't known to be a mask.
const others: List<Text> = [
  "tide",
  "~tide",
  "(tide > 0) & tide",
  "(tide > 0) | (tide[0] > 0)",
  "(tide > 0) * 2",
  "(tide > 0) + (tide < 0)",
  "(tide > 0).astype(float)",
  "(tide > 0).astype(chosen)",
  "np.array(tide > 0, dtype=int)",
  "np.greater(tide, 0, dtype=float)",
  "(tide > 0).cumsum()",
  "(tide > 0)[None].sum(0)",
  "np.where(tide > 0, 1, 0)",
  "np.zeros_like(tide)",
  "tide > 0 if a else tide",
  "load()  # axes: hour=24",
]

// Each of these leaves p with the same items, along the axis NAME, which is TEXT in full.
table Route   | code: Str {
  assign      | "q = p\np = q"
  unpack      | "pair = 0, p\n_, p = pair"
  label       | "p = p  # axes: NAME"
  annotation  | "p: Array  # axes: TEXT"
  reverse     | "p = p[::-1]"
  row         | "for p in p[None]: pass"
  duplicate   | "p = np.copy(p.copy())"
  convert     | "p = np.ascontiguousarray(np.asarray(np.array(p)))"
  turn        | "p = p[None].T.transpose(1, 0)[0]"
  move        | "p = np.moveaxis(np.expand_dims(p, 0), 0, 1).swapaxes(0, 1).squeeze(0)"
  stretch     | "p = np.broadcast_to(p, p.shape)"
  store       | "p[:3] = 1"
  update      | "p[0] += 1"
  branch      | "if a: p = p.copy()"
  repeat      | "while a: p = p[:]"
  either_pair | "_, p = (p, p) if a else (p * 2, p)"
}

type Routes = List<Route> where it.size <= 4

fn passed_along(source: Str, origin: Name, routes: [Route]) -> Text {
  steps = [Text("p = {source}")] + routes.map(route => Text(route.code))
  steps.join("\n")
    .replace("LINE", origin.line)
    .replace("NAME", origin.name)
    .replace("TEXT", origin.text)
}

fn try_mask(source: Str, origin: Name, routes: [Route], target: Name) {
  code = "{passed_along(source, origin, routes)}\nx = energy[{target.before}p]"
  if origin == target {
    left = Name.all.map(name => Text(if name == target { name.name } else { name.text }))
    expect verdict_on("x", code) == "({left.join(", ")})"
  } else {
    expect problem_in(code)
      == "{code.lines().size}: a mask along {origin.text} is used on {target.text}"
  }
}

test "a mask only fits its own axis, wherever it comes from" {
  source = each(masks)
  for origin in Name.all {
    for target in Name.all { try_mask(source, origin, [], target) }
  }
}

test "a mask only fits its own axis, however it's passed along" {
  route = each(Route.all)
  for target in Name.all { try_mask("LINE > 0", :hour, [route], target) }
}

test "a mask only fits its own axis, in any mix of those" (
  source: u8,
  origin: Name,
  routes: Routes,
  target: Name,
) {
  try_mask(masks[Int(source) % masks.size], origin, routes, target)
}

test "any other array is unknown in brackets" {
  source = each(others)
  for target in Name.all {
    expect verdict_on("x", "p = {source}\nx = energy[{target.before}p]") == "unknown"
  }
}

test "a mask stays one when it's combined in place" {
  code = "p = tide > 0\np {each("&=", "|=", "^=")} {each("tide < 9", "tide", "True")}"
  expect verdict_on("x", "{code}\nx = tide[p]") == "(hour)"
}

test "bool is only a type if it's Python's own" {
  expect verdict_on("x", "kind = bool\nx = tide[tide.astype(kind)]") == "(hour)"
  expect verdict_on("x", "def f(bool): x = tide[tide.astype(bool)]") == "unknown"
  expect verdict_on("x", "x = tide[tide.astype(bool if a else float)]") == "unknown"
}

test "paths whose arrays hold different things still keep their shapes" {
  code = each(
    "x = tide > 0 if a else tide",
    "x, _ = (tide > 0, 1) if a else (tide, 1)",
    "for _, x in enumerate(energy[..., 0] > 0) if a else enumerate(energy[..., 0]): pass",
  )
  expect verdict_on("x", code) == "(hour=24)"
  expect findings_for(code).outcome() == :all_known
}
