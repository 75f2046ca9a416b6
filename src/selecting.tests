import server/scenarios { CommandResult }
import ./helpers { axes_of, findings_for, problem_in, verdict_in, verdict_on }
import ./main { report_on }

// --- Masks and lists ---

test "a mask leaves one axis, named for those that it covers" {
  expect axes_of("energy[:, tide > 0]") == "(beach, hour, direction=24)"
  expect axes_of("energy[energy > 0]") == "(beach_hour_direction)"
  expect axes_of("energy[..., energy[0] > 0]  # axes: beach, hour_direction")
    == "confirmed (beach, hour_direction)"
  expect axes_of("energy[:1][(tide > 0)[None]]") == "(beach_hour, direction=24)"
}

test "masks pick out hours and directions" with scenarios {
  code = """
    day = tide > 0
    onshore = ~np.isnan(weights) & (weights > 0.5)
    lit = energy[:, day]
    useful = lit[..., onshore].sum(axis=2)  # axes: beach, hour
    surf = useful * tide[day]
    energy[energy < 0] = 0
    hs = energy.sum(axis=2)
    big = energy[hs > 2]
    typical = hs[hs > 2].mean()
    """
  expected = """
    surf.py
       2  energy              (beach, hour=24, direction=24)  labelled
       3  tide                (hour=24)                       labelled
       4  weights             (direction=24)                  labelled
       5  day                 (hour=24)                       checked
       6  onshore             (direction=24)                  checked
       7  lit                 (beach, hour, direction=24)     checked
       8  useful              (beach, hour)                   checked, matches its label
       9  surf                (beach, hour)                   checked
      10  energy[energy < 0]  (beach_hour_direction)          checked
      11  hs                  (beach, hour=24)                checked
      12  big                 (beach_hour, direction=24)      checked
      13  typical             ()                              checked

    9 checked, 3 labelled, 0 unknown. No disagreement found.

    """
  expect report_on(code) == CommandResult { exit_code: 0, stdout: expected }
}

test "a mask never stretches" {
  expect problem_in("x = tide[tide[:1] > 0]") == "1: a mask along hour=1 is used on hour=24"
  expect problem_in("x = tide[tide[:6] > 0]") == "1: a mask along hour=6 is used on hour=24"
  expect problem_in("x = energy[0][(tide > 0)[:, None]]")
    == "1: a mask along 1 is used on direction=24"
  expect problem_in("x = tide[None][tide > 0]") == "1: a mask along hour=24 is used on 1"
  expect problem_in("x = tide[energy > 0]") == "1: the code gives 3 axes, which doesn't fit"
}

test "a mask has to fit the axes that it covers" with scenarios {
  code = """
    lit = energy[:, :, tide > 0]  # axes: beach, hour, direction
    early = tide[tide[:6] > 0]
    hs = energy.sum(axis=2)
    hs[hs.T > 2] = 0
    stretched = hs[(tide > 0)[None, :]]
    mixed = energy[:, tide > 0, tide.argmax()]
    """
  expected = """
    surf.py
       2  energy        (beach, hour=24, direction=24)  labelled
       3  tide          (hour=24)                       labelled
       4  weights       (direction=24)                  labelled
       5  lit           ?                               DISAGREES
       6  early         ?                               DISAGREES
       7  hs            (beach, hour=24)                checked
       8  hs[hs.T > 2]  ?                               DISAGREES
       9  stretched     ?                               DISAGREES
      10  mixed         ?                               DISAGREES

    surf.py:5:7: axes disagree: a mask along hour=24 is used on direction=24
        lit = energy[:, :, tide > 0]  # axes: beach, hour, direction
              ^^^^^^^^^^^^^^^^^^^^^^
        array:  beach  hour=24  direction=24

    1 checked, 3 labelled, 0 unknown. The axes disagree.

    """
  expect report_on(code) == CommandResult { exit_code: 1, stdout: expected }
}

test "a mask is compared even where the result would be unknown" {
  code = each(
    "x = tide[None][1:, weights > 0]",
    "x = energy[len(energy) if a else None, weights > 0]",
    "x = energy[len(energy) if a else len(tide), weights > 0]",
  )
  expect problem_in(code) == "1: a mask along direction=24 is used on hour=24"
}

test "a selection along an axis with no name is unknown" {
  expect axes_of("tide[None][{each("(tide > 0)[None]", "tide.argsort()", "[0]")}]") == "unknown"
}

test "what's stored under a mask has to fit what it selects" {
  expect verdict_on("tide[tide > 0]", "tide[tide > 0] = tide[tide < 0]") == "(hour)"
  expect problem_in("energy[:, tide > 0, 0] = weights") == "1: hour is lined up with direction=24"
  expect problem_in("energy[0, :, weights > 0] += energy[0]") is not none
}

test "a written list gives its axis its own length" {
  expect verdict_on("x", "noon = 12\nx = tide[[0, noon, -24]]") == "(hour=3)"
  expect axes_of("energy[[99]]") == "(beach=1, hour=24, direction=24)"
  expect axes_of("tide[[]]") == "(hour=0)"
  expect problem_in("x = tide[[0, -25, 24]]") == "1: hour=24 has no item -25"
  expect verdict_on("x", "hours = [0, 1]\nx = tide[hours]") == "unknown"
}

// --- Where the selected axes go ---

test "a selection goes first if a slice parts it from a number" with scenarios {
  code = """
    onshore = weights > 0
    first = energy[0, :, onshore]
    also = energy[0][:, onshore]
    together = energy[:, 0, onshore]
    total = first + also
    """
  expected = """
    surf.py
      2  energy    (beach, hour=24, direction=24)  labelled
      3  tide      (hour=24)                       labelled
      4  weights   (direction=24)                  labelled
      5  onshore   (direction=24)                  checked
      6  first     (direction, hour=24)            checked
      7  also      (hour=24, direction)            checked
      8  together  (beach, direction)              checked
      9  total     ?                               DISAGREES

    surf.py:9:9: axes disagree: hour=24 is lined up with direction
        total = first + also
                ^^^^^^^^^^^^
        array:  direction  hour=24
        array:  hour=24    direction

    4 checked, 3 labelled, 0 unknown. The axes disagree.

    """
  expect report_on(code) == CommandResult { exit_code: 1, stdout: expected }
}

// The rest compares `energy[...]` with a model that's written from the rules in README.md, and
// calls none of the checker's.
type Sort = number | array | list | other

// `covers` has the axes that a key is right on, with ? for any, and `leaves` those that it makes.
table Key      | code: Str                   | sort: Sort | covers: Str      | leaves: Str {
  zero         | "0"                         | :number    | "?"              | ""
  past_end     | "24"                        | :number    | "?"              | ""
  one_hour     | "tide.argmax()"             | :number    | "hour"           | ""
  whole        | ":"                         | :other     | "?"              | ""
  new_axis     | "None"                      | :other     | ""               | "1"
  ellipsis     | "..."                       | :other     | ""               | ""
  beach_mask   | "energy[:, 0, 0] > 0"       | :array     | "beach"          | "beach"
  hour_mask    | "tide > 0"                  | :array     | "hour"           | "hour"
  compass_mask | "weights > 0"               | :array     | "direction"      | "direction"
  wide_mask    | "energy[0] > 0"             | :array     | "hour direction" | "hour_direction"
  hours        | "tide.argsort()"            | :array     | "hour"           | "hour=24"
  directions   | "energy.argmax(2)"          | :array     | "direction"      | "beach hour=24"
  column       | "tide.astype(int)[:, None]" | :array     | "?"              | "hour=24 1"
  pair         | "[0, 1]"                    | :list      | "?"              | ""
  late_pair    | "[0, 24]"                   | :list      | "?"              | ""
}

type Answer = known(List<Text>) | unknown | disagrees(Text)

const whole: List<Text> = ["beach", "hour=24", "direction=24"]

fn name_of(axis: Str) -> Str { axis.cut('=').0 }

fn misfit(key: Key, wanted: Str, axis: Str) -> Text? {
  if key is :past_end | :late_pair and axis != "beach" { return "{axis} has no item 24" }
  if wanted == "?" or wanted == name_of(axis) { return none }
  if not key.name.ends_with("mask") { return "a position along {wanted} is used on {axis}" }
  "a mask along {wanted}{if wanted == "beach" { "" } else { "=24" }} is used on {axis}"
}

fn lined_up(shapes: [List<Text>]) -> Answer {
  var met = List<Text>()
  for shape in shapes {
    for back, axis in shape.reversed() {
      if back == met.size { met.push("1") }
      if met[back] is "1" or met[back] == name_of(axis) { met[back] = axis }
      if axis != "1" and name_of(axis) != name_of(met[back]) {
        return :disagrees("{met[back]} is lined up with {axis}")
      }
    }
  }

  :known(met.reversed())
}

fn modelled(keys: [Key]) -> Answer {
  count = keys.sum(key => key.covers.words().count())
  if count > 3 {
    return :disagrees("the code gives {count} axes, which doesn't fit")
  }

  if keys.count(key => key == :ellipsis) > 1 { return :unknown }

  // A * stands for each run of arrays, lists and numbers.
  var left = List<Text>(), selections = List<List<Text>>(), next = 0
  for at, key in keys {
    start = next
    for wanted in key.covers.words() {
      if misfit(key, wanted, whole[next]) is some(problem) { return :disagrees(problem) }
      next += 1
    }

    if key == :ellipsis { next += 3 - count }
    leaves = key.leaves.words().map(axis => Text(axis))
    match key.sort {
      :other => left.extend(whole[start..next] + leaves)
      :array => selections.push(leaves)
      :list => selections.push(["{name_of(whole[start])}=2"])
      :number => {}
    }

    if key.sort != :other and (at == 0 or keys[at - 1].sort == :other) { left.push("*") }
  }

  left.extend(whole[next..])
  if selections.size > 1 and keys.any(key => key.sort == :list) { return :unknown }
  met = lined_up(selections)
  :known(selected) = met else return met
  if left.count(axis => axis == "*") > 1 { left = [Text("*")] + left.filter(axis => axis != "*") }
  :known(left.flat_map(axis => if axis == "*" { copy selected } else { [copy axis] }))
}

fn python_for(keys: [Key]) -> Text { "energy[{keys.map(key => key.code).join(", ")}]" }

fn compare(selections: [List<Key>]) {
  lines = List.filled_by(selections.size, at => "x{at} = {python_for(selections[at])}")
  found = findings_for(lines.join("\n"))
  for at, keys in selections {
    expected: Text = match modelled(keys) {
      :known(shape) => "({shape.join(", ")})"
      :unknown => "unknown"
      :disagrees(_) => "disagrees"
    }

    expect "{lines[at]}: {verdict_in(found, "x{at}")}" == "{lines[at]}: {expected}"
  }
}

test "any three keys give what the model does" {
  (first, second) = (each(Key.all), each(Key.all))
  var selections: List<List<Key>> = [[first], [first, second]]
  for third in Key.all { selections.push([first, second, third]) }
  compare(selections)
}

test "the selected axes go where the model puts them, whatever comes between the keys" {
  beach = each(Key.zero, Key.whole, Key.ellipsis, Key.beach_mask, Key.column)
  hour = each(Key.zero, Key.whole, Key.ellipsis, Key.hour_mask, Key.hours, Key.pair)
  gaps: List<List<Key>> = [[], [:new_axis], [:ellipsis]]
  var selections = List<List<Key>>()
  for direction in [Key.zero, :whole, :directions] {
    for one in gaps {
      for two in gaps {
        for three in gaps {
          selections.push(one + [beach] + two + [hour] + three + [direction])
        }
      }
    }
  }

  compare(selections)
}

type Keys = List<Key> where 1 <= it.size <= 5

test "the misfit that's shown is the model's" (keys: Keys) {
  expected: Text? = if modelled(keys) is :disagrees(problem) { "1: {problem}" } else { none }
  expect problem_in("x = {python_for(keys)}") == expected
}
