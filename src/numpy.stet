// The rules for the functions and methods in catalog.stet, and for an array's attributes. Any other
// gives an unknown shape, and so does a known one with an unlisted argument, such as `out=`.
part taking

import ./arithmetic
import ./axes { Axis }
import ./brackets
import ./catalog { Entry, Family, Items }
import ./einsum
import ./kinds { Kind }
import ./positions { Along }
import ./products
import ./reshaping
import ./slicing
import ./values { Value, plain }

const integer_types = """
  int int_ intc intp int8 int16 int32 int64 uint uintc uintp uint8 uint16 uint32 uint64
  """

const constants = "numpy.pi numpy.e numpy.inf numpy.nan math.pi math.tau math.e math.inf math.nan"

// The value that has this full name.
pub fn resolve(path: Str) -> Value {
  if path == "numpy.newaxis" { return :nothing }
  if constants.words().has(path) { plain([]) } else { :imported(path) }
}

pub fn attribute(owner: Value, name: Str, line: Size) -> Value {
  claim if owner is :unknown(..) { result is :unknown(..) }
  claim if owner is :array(shape, _) and name == "T" {
    result is :array(turned, _) and turned == shape.reversed()
  }

  match (owner, name) {
    (:imported(path), _) => resolve("{path}.{name}")
    (:array(shape, kind), "T") => :array(shape.reversed(), kind)
    (:array(shape, _), "real" | "imag") => plain(shape)
    (:array(shape, _), "shape") => :tuple(shape.map(axis => Value.length(axis)))
    (:array(shape, _), "ndim") => :integer(shape.size)
    (:array([only], _), "size") => :size(only)
    (:array(_, _), "size") => values.position(:any_axis)
    (:unknown(doubt, _), "T") => values.unknown_from([owner], ".T", line).placed(doubt.along)
    else => values.unknown_from([owner], ".{name}", line)
  }
}

pub data Arguments { positional: List<Value>, named: Map<Text, Value> }

// Every argument, with the items of a list or a tuple in its place.
pub fn Arguments.all(self) -> List<Value> {
  (@positional + @named.values()).flat_map(value => value.spread())
}

const save_options = "file fname allow_pickle fmt delimiter newline header footer comments encoding"

// NumPy makes one array of whatever it's given to save, which lines up the arrays in a list.
fn Arguments.are_saved_whole(self) -> Bool {
  named = @named.filter((name, _) => not save_options.words().has(name)).values()
  (@positional[min(1, @positional.size)..] + named).all(
    value => value.shape() is not none or value is :text(_)
  )
}

// Makes one tuple of the later arguments, as `*operands` does.
fn Arguments.gather_from(edit self, first: Size) {
  gathered = @positional.split_off(first)
  @positional.push(:tuple(gathered))
}

// Gives each argument to its parameter. Returns none if one of them has no place.
pub fn Arguments.by_parameter(self, parameters: [Str]) -> Map<Text, Value>? {
  claim if result is some(given) {
    (every name, _ in @named { given.get(name) == @named.get(name) })
      and @positional.size <= parameters.size
      and every at, value in @positional { given.get(parameters[at]) == value }
  }

  if @positional.size > (parameters.find("*") else parameters.size) { return none }
  var given = copy @named
  if given.any((name, _) => not parameters.has(name)) { return none }
  for at, value in @positional {
    if given.put(parameters[at], value) is not none { return none }
  }

  given
}

pub fn call_method(owner: Value, name: Str, take arguments: Arguments, line: Size) -> Value {
  path = "numpy.{name}"
  entry = catalog.find(path) else panic("only a known method is called")
  if entry.method is :gathering | :gathering_only and arguments.positional.size > 1 {
    arguments.gather_from(0)
  }

  arguments.positional.insert(0, owner)
  if owner is :array(_, _) {
    if entry.method is :gathering_only and arguments.positional.size == 1 {
      return unknown_call(path, arguments, line)
    }

    return call(path, arguments, line)
  }

  // It may be an array of positions on some path.
  unknown = values.unknown_from([owner], ".{name}()", line)
  given = arguments.by_parameter(entry.family.names()) else return unknown
  Call { given, line }.with_kind(entry, unknown)
}

pub fn call(path: Str, take arguments: Arguments, line: Size) -> Value {
  claim if succeeds and not catalog.is_function(path) { result is :unknown(..) }

  // No known shape comes from an unknown argument that shapes it, by name or by position.
  claim if succeeds
      and result is not :unknown(..)
      and catalog.find(path) is some(Entry { family, .. }) {
    every name in shaping(family) {
      not ((old arguments).named.get(name) is some(value) and has_unknown(value))
    }
  }

  claim if succeeds
      and result is not :unknown(..)
      and catalog.find(path) is some(Entry { family, .. })
      and family is not (:print | :save | :einsum | :zip) {
    every at, value in (old arguments).positional {
      family.names().get(at) is some(name)
        and every wanted in shaping(family) { wanted != name or not has_unknown(value) }
    }
  }

  entry = catalog.find(path) else return unknown_call(path, arguments, line)
  match entry.family.passing {
    :one_each => {}
    :all_gathered => arguments.gather_from(0)
    :rest_gathered => if arguments.positional.size > 1 { arguments.gather_from(1) }
    :saved if not arguments.are_saved_whole() =>
      return values.unknown_from(arguments.all(), "saving what isn't one array", line)
    :ignored | :saved => arguments = Arguments { positional: [], named: Map() }
  }

  given =
    arguments.by_parameter(entry.family.names()) else return unknown_call(path, arguments, line)
  known = Call { given, line }
  known.with_kind(entry, known.result(entry.family) else unknown_call(path, arguments, line))
}

fn unknown_call(path: Str, arguments: Arguments, line: Size) -> Value {
  claim result is :unknown(..)

  values.unknown_from(arguments.all(), "this call of {path.trim_prefix("builtins.")}", line)
}

// A call of a known function. Each of its methods returns none if it lacks what it needs to know.
type Call { given: Map<Text, Value>, line: Size }

// The parameters that a result's axes depend on. The results in the last row aren't arrays.
table shaping(family: Family) -> List<Text> {
  :unary or :to_number                         => ["x"]
  :binary                                      => ["x1", "x2"]
  :choose                                      => ["condition", "x", "y"]
  :clip                                        => ["a", "a_min", "a_max", "min", "max"]
  :convert or :contiguous or :round or :length => ["a"]
  :reduce or :norm                             => ["a", "axis", "keepdims"]
  :quantile                                    => ["a", "q", "axis", "keepdims"]
  :accumulate or :sort or :flip or :roll or :expand or :squeeze => ["a", "axis"]
  :difference                                  => ["a", "n", "axis"]
  :transpose                                   => ["a", "axes"]
  :swap_axes                                   => ["a", "axis1", "axis2"]
  :move_axes                                   => ["a", "source", "destination"]
  :reshape                                     => ["a", "shape", "newshape"]
  :create                                      => ["shape"]
  :create_full                                 => ["shape", "fill_value"]
  :stretch                                     => ["array", "shape"]
  :average                                     => ["a", "axis", "weights", "keepdims"]
  :integrate                                   => ["y", "x", "dx", "axis"]
  :dot or :matrix_product or :outer            => ["a", "b"]
  :contract                                    => ["a", "b", "axes"]
  :einsum                                      => ["subscripts", "operands"]
  :concatenate                                 => ["arrays", "axis"]
  :stack                                       => ["arrays", "axis"]
  :count_along                                 => ["stop"]
  :find or :find_flat                          => ["a"]
  :pick                                        => ["a", "indices", "axis"]
  :pick_along                                  => ["arr", "indices", "axis"]
  :range or :enumerate or :zip or :print or :save => []
}

// Whether a value is unknown, or is a tuple or a list with an unknown item, as `axis=(0, n)` may
// be.
spec fn has_unknown(value: Value) -> Bool {
  value is :unknown(..)
    or (value is :tuple(items) | :list(items) and any item in items { item is :unknown(..) })
}

fn Call.result(self, family: Family) -> Value? {
  // An unknown array, axis number or the like never gives a known shape.
  claim if succeeds and result is some(value) and value is not :unknown(..) {
    every name in shaping(family) { not (@given.get(name) is some(given) and has_unknown(given)) }
  }

  match family {
    :unary => @combine(["x"])
    :binary => @combine(["x1", "x2"])
    :choose if @given.size == 1 => :tuple(try @found("condition"))
    :choose => @combine(["condition", "x", "y"])
    :clip => @combine(["a", "a_min", "a_max", "min", "max"].filter(name => @has(name)))
    :convert | :round => @combine(["a"])
    :contiguous => if @is_number("a") { plain([:blank]) } else { @combine(["a"]) }
    :to_number => if (try @shape("x")).all(axis => axis.is_single()) { plain([]) } else { none }
    :reduce | :norm => plain(try @reduced())
    :quantile => if @is_number("q") { plain(try @reduced()) } else { none }
    :accumulate => plain(try @accumulated())
    :sort => plain(try @unchanged(try @integers_or("axis", [-1])))
    :flip => plain(try @unchanged(try @picked_or_all()))
    :roll => plain(try @unchanged(try @picked_or_all()))
    :difference => plain(try @differenced())
    :transpose => plain(try @transposed())
    :swap_axes =>
      plain(reshaping.swap_axes(try @shape("a"), try @integer("axis1"), try @integer("axis2")))
    :move_axes => plain(
      reshaping.move_axes(try @shape("a"), try @integers("source"), try @integers("destination"))
    )
    :expand => plain(reshaping.add_blanks(try @shape("a"), try @integers("axis")))
    :squeeze => plain(try @squeezed())
    :reshape => plain(try @reshaped())
    :length => :length(try (try @shape("a")).first())
    :create => plain(try @new_shape())
    :create_full => plain(axes.fill(try @new_shape(), try @shape("fill_value")))
    :stretch => plain(axes.fill(try @new_shape(), try @shape("array")))
    :average => plain(try @averaged())
    :integrate => plain(try @integrated())
    :dot => plain(products.dot(try @shape("a"), try @shape("b")))
    :matrix_product => plain(products.matrix_product(try @shape("a"), try @shape("b")))
    :outer => plain(try @outer())
    :contract => plain(try @contracted())
    :einsum => plain(try @einsum())
    :concatenate => plain(try @concatenated())
    :stack => @stacked()
    :count_along => {
      :length(axis) | :size(axis) = try @given.get("stop") else return none
      :array([axis], :positions(positions.along(axis)))
    }
    :find => :tuple(try @found("a"))
    :find_flat => if @found("a") is some([only]) { only } else { none }
    :pick => @taken()
    :pick_along => @taken_along()
    :range => {
      // A lone argument is the stop.
      stop: read Value? = @given.get(if @has("stop") { "stop" } else { "start" })
      :sequence(:blank, values.position(stop?.along() else :any_axis))
    }
    :enumerate => {
      items = try @given.get("iterable")
      counter = values.position(positions.along(items.walked()))
      :sequence(items.walked(), :tuple([counter, items.item(@line)]))
    }
    :zip => @zipped()
    :print | :save => :nothing
  }
}

// A rule's result, with the kind of items that the function or its dtype gives.
fn Call.with_kind(self, entry: Entry, take value: Value) -> Value {
  if @kind(entry, value is :array([], _)) is some(kind) { value.holding(kind) } else { value }
}

fn Call.kind(self, entry: Entry, is_single: Bool) -> Kind? {
  match entry.items {
    :extremes if is_single => :positions(@along_picked(try @picked_or_all()) else :any_axis)
    :extremes => :positions(try @along_picked(try @picked_or_all()))
    :order => :positions(try @along_picked(try @integers_or("axis", [-1])))
    :whole => :positions((try @given.get("x")).along())
    :count if is_single => :positions(:any_axis)
    _ if @has("dtype") => @converted(entry.items, try @given["dtype"].type_name())
    :bools => :bools
    :kept | :cast => (try @given.get(entry.family.names()[0])).kind()
    :anything | :count => none
  }
}

// The axis that a position counts along, if the function works along just one.
fn Call.along_picked(self, picked: [Int]) -> Along? {
  [number] = picked else return none
  positions.along(try @axis_of("a", number))
}

fn Call.converted(self, items: Items, dtype: Str) -> Kind? {
  if dtype is "bool" | "bool_" { return :bools }
  if not integer_types.words().has(dtype) or items is not (:kept | :cast) { return none }

  // A copy keeps the positions that it has, but only astype makes new ones.
  had = (try @given.get("a")).kind()
  if items is :cast or had is :positions(_) { :positions(had.along()) } else { :plain(had.along()) }
}

// An argument of None counts as left out.
fn Call.has(self, name: Str) -> Bool { @given.get(name) is some(value) and value is not :nothing }

fn Call.shape(self, name: Str) -> List<Axis>? { (try @given.get(name)).shape() }

fn Call.axis_of(self, name: Str, number: Int) -> Axis? {
  shape = try @shape(name)
  at = reshaping.position_of(number, shape.size) catch _ { return none }
  shape[at]
}

fn Call.is_number(self, name: Str) -> Bool { @shape(name) is some([]) }

fn Call.shapes(self, name: Str) -> List<List<Axis>>? {
  :tuple(items) | :list(items) = try @given.get(name) else return none
  shapes = items.filter_map(item => item.shape())
  if shapes.size == items.size and not shapes.is_empty() { shapes } else { none }
}

fn Call.new_shape(self) -> List<Axis>? { (try @given.get("shape")).as_axes() }

fn Call.integer(self, name: Str) -> Int? { (try @given.get(name)).as_integer() }

fn Call.integers(self, name: Str) -> List<Int>? { (try @given.get(name)).as_integers() }

fn Call.integers_or(self, name: Str, default: [Int]) -> List<Int>? {
  if @given.has(name) { @integers(name) } else { copy default }
}

fn Call.picked_or_all(self) -> List<Int>? {
  if @has("axis") { @integers("axis") } else { List.filled_by((try @shape("a")).size, at => at) }
}

fn Call.combine(self, names: [Str]) -> Value? {
  var operands = List<Value>()
  for name in names { operands.push(try @given.get(name)) }
  arithmetic.combine(operands, @line)
}

fn Call.reduced(self) -> List<Axis>? {
  // `axis=n` removes exactly that axis, unless keepdims asks to keep it.
  claim if @given.get("a") is some(:array(shape, _))
      and @given.get("axis") is some(:integer(number))
      and -shape.size <= number < shape.size {
    at = reshaping.place_of(number, shape.size)
    match @given.get("keepdims") {
      none | some(:flag(false)) => succeeds and result is some(left) and left == shape.without(at)
      some(:flag(true)) => succeeds
        and result is some(left)
        and left == shape.with_item_at(at, shape[at].with_length(1))
      else => true
    }
  }

  keep = match @given.get("keepdims") {
    none => false
    some(:flag(flag)) => flag
    some(:integer(number)) => number != 0
    else => return none
  }

  reshaping.sum_over(try @shape("a"), try @picked_or_all(), keep)
}

// For a function that works along some axes and keeps them, which only have to exist.
fn Call.unchanged(self, picked: [Int]) -> List<Axis>? {
  shape = try @shape("a")
  _ = reshaping.axes_at(shape, picked)
  shape
}

// With no axis, NumPy flattens the array first.
fn Call.accumulated(self) -> List<Axis>? {
  [number] = try @picked_or_all() else return none
  @unchanged([number])
}

fn Call.differenced(self) -> List<Axis>? {
  var shape = try @shape("a")
  [number] = try @integers_or("axis", [-1]) else return none
  [times] = try @integers_or("n", [1]) else return none
  edit axis = shape[reshaping.position_of(number, shape.size)]
  if axis is :blank or times < 0 { return none }
  axis = axis.with_length(axis.length().map(length => Size(max(length - times, 0))))
  shape
}

fn Call.transposed(self) -> List<Axis>? {
  shape = try @shape("a")
  if @has("axes") { reshaping.transpose(shape, try @integers("axes")) } else { shape.reversed() }
}

// With no axis, what's removed depends on every length, so all of them have to be known.
fn Call.squeezed(self) -> List<Axis>? {
  shape = try @shape("a")
  if @has("axis") { return reshaping.squeeze(shape, try @integers("axis")) }
  if shape.any(axis => axis.length() is none) { return none }
  shape.filter(axis => not axis.is_single())
}

// Older versions of NumPy call the shape `newshape`.
fn Call.reshaped(self) -> List<Axis>? {
  // There's an axis for each length that the code gives, and it's single just where that's 1.
  claim every name, value in @given {
    if result is some(made) and name is "shape" | "newshape" {
      items = if value is :tuple(all) | :list(all) { all } else { [value] }
      made.size == items.size and every at, item in items {
        axes.has_length_one(made[at])
          == (item is :integer(1)
            or (item is :length(axis) | :size(axis) and axes.has_length_one(axis)))
      }
    }
  }

  if @given.has("shape") and @given.has("newshape") { return none }
  wanted = try @given.get(if @given.has("shape") { "shape" } else { "newshape" })
  reshaping.reshape(try @shape("a"), try wanted.as_lengths())
}

// Weights have either all of the array's axes, or just those that are averaged.
fn Call.averaged(self) -> List<Axis>? {
  if @has("weights") {
    (shape, weights) = (try @shape("a"), try @shape("weights"))
    weighted = if weights.size == shape.size {
      shape
    } else {
      reshaping.axes_at(shape, try @picked_or_all())
    }

    _ = axes.identify_all(weighted, weights)
  }

  @reduced()
}

fn Call.integrated(self) -> List<Axis>? {
  var shape = try @shape("y")
  numbers = try @integers_or("axis", [-1])
  if @has("dx") and not @is_number("dx") { return none }
  if @has("x") {
    points = try @shape("x")
    if points.size == 1 {
      _ = axes.identify_all(reshaping.axes_at(shape, numbers), points)
    } else {
      shape = axes.identify_all(shape, axes.broadcast(shape, points))
    }
  }

  reshaping.sum_over(shape, numbers, keep: false)
}

// NumPy flattens an array that has more axes than one.
fn Call.outer(self) -> List<Axis>? {
  ([left], [right]) = (try @shape("a"), try @shape("b")) else return none
  [left, right]
}

// `axes=n` pairs the last n axes of one array with the first n of the other.
fn Call.contracted(self) -> List<Axis>? {
  (left, right) = (try @shape("a"), try @shape("b"))
  match @given.get("axes") else :integer(2) {
    :integer(count) if 0 <= count <= left.size => products.contract(
      left,
      right,
      List.filled_by(count, at => at - count),
      List.filled_by(count, at => at),
    )
    :tuple([one, other]) | :list([one, other]) =>
      products.contract(left, right, try one.as_integers(), try other.as_integers())
    else => none
  }
}

fn Call.einsum(self) -> List<Axis>? {
  :text(subscripts) = try @given.get("subscripts") else return none
  einsum.apply(try einsum.parse(subscripts), try @shapes("operands"))
}

fn Call.concatenated(self) -> List<Axis>? {
  shapes = try @shapes("arrays")
  [number] = try @integers_or("axis", [0]) else return none
  products.concatenate(shapes, number)
}

// The arrays can be compared, though the result can't be named.
fn Call.stacked(self) -> Value? {
  shapes = try @shapes("arrays")
  var common = shapes[0]
  for shape in shapes[1..] { common = axes.identify_all(common, shape) }
  values.unknown("the axis that stack adds on line {@line} has no name")
}

// Where a mask is true, as an array of positions for each of its axes.
fn Call.found(self, name: Str) -> List<Value>? {
  :array(shape, :bools) = try @given.get(name) else return none
  if shape.is_empty() { return none }
  selected = try slicing.masked(shape)
  shape.map(axis => Value.array([selected], :positions(positions.along(axis))))
}

// Arrays that are walked side by side have to begin with the same axis.
fn Call.zipped(self) -> Value? {
  operands = (try @given.get("operands")).spread()
  var walked = Axis.blank
  for operand in operands { walked = axes.stretch(walked, operand.walked()) }
  :sequence(walked, :tuple(operands.map(operand => operand.item(@line))))
}
