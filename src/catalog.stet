// The functions that the checker knows. To add one that works as another does, add its name to
// `entries`. A new family also needs a rule in numpy.stet's `Call.result`, and a row in `shaping`.

// All that's known of some functions, which the checker treats alike.
pub data Entry {
  names: Str,  // One with no dot in it is NumPy's.
  family: Family,
  items: Items = :anything,
  method: Method = :absent,
}

// What the result's items are. A dtype overrules the first four.
pub type Items =
  | anything
  | bools
  | kept      // It only copies, picks or moves items, so a mask or a position lasts through it.
  | cast      // They're kept too, but a dtype of whole numbers makes positions of any array.
  | extremes  // They're positions along `axis`, which is every axis if it's left out.
  | order     // They're positions along `axis`, which is the last if it's left out.
  | whole     // It's a whole number, which keeps the axis of a position.
  | count     // If it's a single number, it's a whole one with no axis.

// How an array's method of the same name takes its arguments.
pub type Method =
  | absent          // The checker knows no such method.
  | same            // `x.f(...)` is `np.f(x, ...)`.
  | gathering       // Several arguments also stand for one tuple, as in `x.transpose(1, 0)`.
  | gathering_only  // They do, and that tuple can't be passed by name.

const entries: List<Entry> = [
  Entry { names: "abs absolute fabs negative sign sqrt cbrt square reciprocal", family: :unary },
  Entry { names: "exp expm1 log log2 log10 log1p sin cos tan arcsin arccos", family: :unary },
  Entry { names: "arctan sinh cosh tanh deg2rad rad2deg radians degrees floor", family: :unary },
  Entry { names: "ceil rint trunc real imag angle nan_to_num builtins.abs", family: :unary },
  Entry { names: "isnan isinf isfinite logical_not", family: :unary, items: :bools },
  Entry { names: "conj", family: :unary, method: :same },
  Entry { names: "copy", family: :unary, items: :kept, method: :same },
  Entry { names: "add subtract multiply divide true_divide floor_divide power", family: :binary },
  Entry { names: "mod remainder maximum minimum fmax fmin hypot arctan2", family: :binary },
  Entry { names: "isclose logical_and logical_or logical_xor", family: :binary, items: :bools },
  Entry { names: "greater greater_equal less less_equal equal", family: :binary, items: :bools },
  Entry { names: "not_equal", family: :binary, items: :bools },
  Entry { names: "where", family: :choose },
  Entry { names: "clip", family: :clip, method: :same },
  Entry { names: "array asarray", family: :convert, items: :kept },
  Entry { names: "astype", family: :convert, items: :cast, method: :same },
  Entry { names: "zeros_like ones_like empty_like", family: :convert },
  Entry { names: "ascontiguousarray", family: :contiguous, items: :kept },
  Entry { names: "round", family: :round, method: :same },
  Entry { names: "around", family: :round },
  Entry { names: "builtins.round", family: :round, items: :count },
  Entry { names: "builtins.float math.sqrt math.exp math.sin math.cos", family: :to_number },
  Entry { names: "math.radians", family: :to_number },
  Entry { names: "builtins.int", family: :to_number, items: :whole },
  Entry { names: "sum mean prod min max std var ptp", family: :reduce, method: :same },
  Entry { names: "amin amax median nansum nanmean nanprod nanmin nanmax nanstd", family: :reduce },
  Entry { names: "nanvar nanmedian", family: :reduce },
  Entry { names: "any all", family: :reduce, items: :bools, method: :same },
  Entry { names: "argmin argmax", family: :reduce, items: :extremes, method: :same },
  Entry { names: "count_nonzero", family: :reduce, items: :count },
  Entry { names: "nanargmin nanargmax", family: :reduce, items: :extremes },
  Entry { names: "numpy.linalg.norm", family: :norm },
  Entry { names: "quantile percentile nanquantile nanpercentile", family: :quantile },
  Entry { names: "cumsum cumprod", family: :accumulate, method: :same },
  Entry { names: "nancumsum nancumprod", family: :accumulate },
  Entry { names: "sort", family: :sort },
  Entry { names: "argsort", family: :sort, items: :order, method: :same },
  Entry { names: "flip", family: :flip },
  Entry { names: "roll", family: :roll },
  Entry { names: "diff", family: :difference },
  Entry { names: "transpose", family: :transpose, items: :kept, method: :gathering },
  Entry { names: "swapaxes", family: :swap_axes, items: :kept, method: :same },
  Entry { names: "moveaxis", family: :move_axes, items: :kept },
  Entry { names: "expand_dims", family: :expand, items: :kept },
  Entry { names: "squeeze", family: :squeeze, items: :kept, method: :same },
  Entry { names: "reshape", family: :reshape, items: :kept, method: :gathering_only },
  Entry { names: "builtins.len", family: :length },
  Entry { names: "zeros ones empty", family: :create },
  Entry { names: "full", family: :create_full },
  Entry { names: "broadcast_to", family: :stretch, items: :kept },
  Entry { names: "average", family: :average },
  Entry { names: "trapz trapezoid", family: :integrate },
  Entry { names: "dot", family: :dot, method: :same },
  Entry { names: "matmul", family: :matrix_product },
  Entry { names: "outer", family: :outer },
  Entry { names: "tensordot", family: :contract },
  Entry { names: "einsum", family: :einsum },
  Entry { names: "concatenate", family: :concatenate },
  Entry { names: "stack", family: :stack },
  Entry { names: "arange", family: :count_along },
  Entry { names: "nonzero", family: :find, method: :same },
  Entry { names: "flatnonzero", family: :find_flat },
  Entry { names: "take", family: :pick, items: :kept, method: :same },
  Entry { names: "take_along_axis", family: :pick_along, items: :kept },
  Entry { names: "builtins.range", family: :range },
  Entry { names: "builtins.enumerate", family: :enumerate },
  Entry { names: "builtins.zip", family: :zip },
  Entry { names: "builtins.print", family: :print },
  Entry { names: "save savez savez_compressed savetxt", family: :save },
]

// Functions that share their parameters, and the rule for their result's axes. As in Python,
// parameters after a * are only passed by name.
pub table Family | parameters: Str                  | passing: Passing = :one_each {
  unary          | "x * dtype"
  binary         | "x1 x2 * dtype"
  choose         | "condition x y"
  clip           | "a a_min a_max * min max"
  convert        | "a dtype * copy order"
  contiguous     | "a dtype"
  round          | "a decimals"
  to_number      | "x"
  reduce         | "a axis * keepdims dtype ddof"
  norm           | "a ord axis keepdims"
  quantile       | "a q axis * keepdims method"
  accumulate     | "a axis dtype"
  sort           | "a axis kind"
  flip           | "a axis"
  roll           | "a shift axis"
  difference     | "a n axis"
  transpose      | "a axes"
  swap_axes      | "a axis1 axis2"
  move_axes      | "a source destination"
  expand         | "a axis"
  squeeze        | "a axis"
  reshape        | "a shape * newshape"
  length         | "a"
  create         | "shape dtype"
  create_full    | "shape fill_value dtype"
  stretch        | "array shape"
  average        | "a axis weights * keepdims"
  integrate      | "y x dx axis"
  dot            | "a b"
  matrix_product | "a b"
  outer          | "a b"
  contract       | "a b axes"
  einsum         | "subscripts operands * optimize" | :rest_gathered
  concatenate    | "arrays axis"
  stack          | "arrays axis"
  count_along    | "stop"
  find           | "a"
  find_flat      | "a"
  pick           | "a indices axis"
  pick_along     | "arr indices axis"
  range          | "start stop step"
  enumerate      | "iterable start"
  zip            | "operands * strict"              | :all_gathered
  print          | ""                               | :ignored
  save           | ""                               | :saved
}

pub fn Family.names(self) -> List<Str> { @parameters.words().list() }

// How a call's arguments reach the parameters.
pub type Passing =
  | one_each
  | all_gathered   // Those that have no name make one tuple.
  | rest_gathered  // Those after the first do, if there are any.
  | ignored        // It takes any, and doesn't combine one with another.
  | saved          // They're ignored too, so long as each is one array already.

const by_path: Map<Text, Entry> = entries_by_path()

fn entries_by_path() -> Map<Text, Entry> {
  var found = Map<Text, Entry>()
  for entry in entries {
    for name in entry.names.words() {
      found[if name.has('.') { Text(name) } else { "numpy.{name}" }] = entry
    }
  }

  found
}

// Looks a function up by its full name, such as numpy.sum.
pub fn find(path: Str) -> read Entry? { by_path.get(path) }

pub fn is_function(path: Str) -> Bool { by_path.has(path) }

pub fn is_method(name: Str) -> Bool {
  find("numpy.{name}") is some(entry) and entry.method != :absent
}
