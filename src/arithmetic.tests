// Operators and `+=`, on known and unknown operands.
import ./helpers { axes_of, problem_in, verdict_on }

// --- The rules, given values ---

const by_hour: Value = plain([:named("hour", 24)])
const by_direction: Value = plain([:named("direction", 24)])
const mystery: Value = values.unknown("a mystery")

test "numbers stretch along any axes" {
  expect combine([:integer(2), by_hour, :flag(true)], 1) == by_hour
  expect combine([:integer(2), :integer(3)], 1) == plain([])
}

test "anything else makes the result unknown" {
  expect combine([by_hour, mystery], 1)
    == :unknown(Doubt { reason: "a mystery", last_axes: [:named("hour", 24)] }, :anonymous)
  expect combine([by_hour, :list([:integer(1)])], 1) is :unknown(..)
}

test "known operands are compared even beside an unknown one" {
  expect combine([by_hour, mystery, by_direction], 1) fails axes.Clash { .. }
}

test "+= replaces a number, but can't add axes to an array" {
  expect update(:integer(0), by_hour, 1) == by_hour
  table_by_hour: Value = plain([:named("beach", none), :named("hour", 24)])
  expect update(by_hour, table_by_hour, 1) fails axes.RanksDiffer {}
}

// --- Known operands ---

test "axes are followed through arithmetic" {
  expect axes_of("-energy * weights / 2.5 > 1") == "(beach, hour=24, direction=24)"
  expect verdict_on("b", "a = tide + 1\nb = c = a ** 2") == "(hour=24)"
  expect verdict_on("b", "a, b = tide, weights") == "(direction=24)"
  expect verdict_on("b", "a, *b = tide, weights") == "not an array"
}

test "24 hours don't match 24 directions" {
  expect axes_of("energy * tide") == "disagrees"
  expect problem_in("x = energy * tide") == "1: direction=24 is lined up with hour=24"
}

test "+= keeps an array's axes" {
  expect verdict_on("energy", "energy += weights") == "(beach, hour=24, direction=24)"
  expect problem_in("weights += energy") == "1: the numbers of axes differ"
  expect verdict_on("energy", "energy @= weights") == "unknown"
}

test "a string that's formatted with an array doesn't get its axes" {
  expect problem_in("print('tide %s' % tide + ', weights %s' % weights)") is none
}

// --- Unknown operands ---

test "an unknown factor doesn't hide a mix-up" {
  expect problem_in("x = energy * gain() * tide  # axes: beach, hour, direction")
    == "1: direction=24 is lined up with hour=24"
  expect problem_in("x = energy.sum(axis=1) * gain()  # axes: beach, hour")
    == "1: x doesn't match its label"
}

table Factor | code: Str {
  energy     | "energy"
  tide       | "tide"
  column     | "tide[:, None]"
  weights    | "weights"
  number     | "2"
}

type Factors = List<Factor> where 1 <= it.size <= 4

// Each of these needs what's put in it to be by hour and direction.
table Demand | code: Str {
  label      | "x = HERE  # axes: hour, direction"
  function   | "x = np.sqrt(-HERE) + energy[0]  # axes: hour, direction"
  variable   | "x = HERE\ny = x  # axes: hour, direction"
  store      | "energy[0] = HERE  # axes: hour, direction"
  update     | "energy[0] += HERE  # axes: hour, direction"
  argument   | "def f(x): pass  # axes: hour, direction\nf(HERE)"
  default    | "def f(x=HERE): pass  # axes: hour, direction"
  result     | "def f():  # axes return: hour, direction\n return HERE"
}

// The unknown factor may have any axes, so the product is right just if the rest can stretch.
test "an unknown factor neither hides a mix-up nor makes one" (factors: Factors, place: u8) {
  var codes = factors.map(factor => factor.code)
  codes.insert(Int(place) % (codes.size + 1), "gain()")
  is_wrong = factors.any(factor => factor is :energy | :tide)
  for demand in Demand.all {
    expect (problem_in(demand.code.replace("HERE", codes.join(" * "))) is not none) == is_wrong
  }
}

test "the last axes of an unknown value are forgotten when they may have changed" {
  change = each("x = x.T", "x = x[0]", "x = f(x)", "x.shape = 9", "if a: x = f()")
  expect problem_in("x = tide * gain()\n{change}\ny = x * weights") is none
}
