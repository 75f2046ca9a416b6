// A Python file as a small tree. syntax.py reads it with the ast and tokenize modules, and knows
// nothing about axes.

// Lines count from 1 and columns from 0, in characters.
pub data Span { line: Size, column: Size, end_line: Size, end_column: Size }

pub fn Span.start(self) -> (Size, Size) { (@line, @column) }

pub data Expr { span: Span, form: Form }

pub type Form =
  | variable(Text)
  | integer(Int)
  | number  // Any other number.
  | flag(Bool)
  | text(Text)
  | nothing
  | ellipsis
  | tuple(List<Expr>)
  | list(List<Expr>)
  | slice(Expr, Expr, Expr)  // A part that's left out is `nothing`.
  | attribute(Expr, Text)
  | subscript(Expr, Expr)
  | unary(Operator, Expr)
  | chain(Expr, List<Step>)  // Such as `a * b + c`. It's flat, so that a long sum isn't deep.
  | call(Expr, List<Argument>)
  | starred_call(List<Expr>)  // The function, and then arguments of which some have a * or **.
  | either(Expr, Expr, Expr)  // A condition, and the two values that it chooses between.
  | named(Site, Expr)  // As in `(total := a + b)`.
  | enclosed(List<Local>, List<Expr>)  // A comprehension.
  | deferred(List<Local>, List<Expr>)  // A lambda or a generator expression, which runs later.
  | collection(List<Expr>)  // A dict, a set, or a list that has a * in it.
  | not_array(List<Expr>)  // A formatted string or the like, with the expressions in it.
  | input(Text)  // A parameter, or an attribute that's only declared.
  | unfamiliar(Text, List<Expr>)

pub type Operator = add | subtract | negate | bitwise | compare | matrix_product | other

// The span runs from the start of the chain.
pub data Step { operator: Operator, operand: Expr, span: Span }

// Names that only exist inside an expression, with what they loop over, if it's a comprehension.
pub data Local { names: Names, items: Expr? }

pub type Names = single(Text) | several(List<Names>) | starred(Names)

pub data Argument { keyword: Text?, value: Expr }

// Something that's given a value, and so can have a label. `statement` is the line where its
// statement begins, and `scope` names the functions and classes around it, as in "Model.run.".
// `number` tells apart those in a formatted string, which all have its span.
pub data Site { title: Text, span: Span, statement: Size, role: Role, scope: Text, number: Size }

// A `result` stands for all that a function returns, and a `receiver` is a method's self or cls. A
// `library` is set by a plain `import`, or imported from NumPy.
pub type Role = ordinary | result | receiver | library

pub type Target = single(Site, Expr) | several(List<Target>) | starred(Target)

pub type Statement =
  | assign(List<Target>, Expr)
  | update(Site, Expr, Operator, Expr)  // As in `total += energy`.
  | evaluate(Expr)
  | bring_in(Site, Text)           // An import, with the full name of what it imports.
  | bring_in_all                   // `from module import *`
  | choice(List<List<Statement>>)  // Exactly one of the blocks runs.
  | repeat(Span, List<Statement>)  // The block runs any number of times.
  | for_each(Target, Expr, List<Statement>)
  | attempt(List<Statement>)  // The block may stop anywhere, and the code after it still runs.
  | managed(List<Callee>, List<Statement>)  // A `with`, and what its header calls.
  | define(Text, Signature?)  // It's none for a class.
  | declare(Site)  // An annotation with no value, as in `tide: Array`.
  | default(Site, Expr)  // A parameter's default.
  | delete(Text)
  | give_back(Site, Expr)
  | leave  // A return, a raise, a break or a continue.

// The last name before a call's parentheses.
pub type Callee = variable(Text) | attribute(Text)

pub data Signature {
  parameters: List<Text>,  // As in Python, those after "*" are only passed by name.
  required: List<Text>,    // Those with no default.
  sites: List<Site>,
  gathering: List<Site>,  // Its * and ** parameters, which the lists above leave out.
  result: Site,
  is_plain: Bool,  // False if it's decorated, async or a generator, so a call may give anything.
}

// The file, a function or a class, with those that are defined directly inside it. A function's
// body begins by setting its parameters.
pub data Scope {
  body: List<Statement>,
  inner: List<Scope>,
  result: Site?,
  is_class: Bool,
  own_names: List<Text>,  // Those that a function sets, and so never reads from outside.
  declared: List<Site>,   // Its annotations that have no value.
}

// `statement` is the line where the statement that it's in begins, or else the next one.
pub data Comment {
  line: Size,
  statement: Size?,
  text: Text,
  is_alone: Bool,  // Whether its line has no code.
}

pub data Module {
  lines: List<Text>,
  top: Scope,
  sites: List<Site>,
  comments: List<Comment>,
  shared_names: List<Text>,  // Those in any `global` or `nonlocal` statement.
} where Set.of(sites).size == sites.size, "two sites would share a label and a verdict"

pub data NotPython { line: Size?, message: Text }

pub port Syntax {
  parse(source: [u8]) readonly -> Module fails NotPython
}
