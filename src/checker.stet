// Follows the axes through a file's statements.
part expressions, flow, functions, resizing

import ./arithmetic
import ./axes { Axis, Clash, RanksDiffer }
import ./brackets
import ./catalog
import ./findings { Disagreement, Findings, Verdict }
import ./gaps { Gaps }
import ./kinds { Kind }
import ./labels { Labels }
import ./misfits { Misfit }
import ./numpy
import ./reshaping { BadAxis }
import ./slicing { Unaligned }
import ./syntax { Expr, Module, Names, Operator, Scope, Signature, Site, Span, Statement, Target }
import ./values { Doubt, Value }
import ./variables { Changes, Variables }

const max_axes = 64  // NumPy's own limit. Without it, each product could double their number.

type Checker {
  labels: Labels,
  shared_names: Set<Text>,
  findings: Findings = Findings(),
  gaps: Gaps = Gaps(),
  variables: Variables = Variables(),
  outer: List<Variables> = [],       // Those of the scopes around this one, with the file's first.
  locals: List<(Text, Value)> = [],  // Those of the comprehensions and lambdas around this code.
  result: Site? = none,              // That of the function that's being checked.
  is_class: Bool = false,
  own_names: Set<Text> = Set(),
  declared: Map<Text, List<Site>> = Map(),  // This scope's labelled bare annotations, in order.
  enclosure: Enclosure = :statement,
  deferred_reads: Set<Text> = Set(),  // The variables that this lambda or generator has read.
  loops: Map<Span, Changes> = Map(),  // What each loop has been seen to change.
  reshaped_inside: Size? = none,      // A line where a function, a lambda or the like reshapes.
  current: Current = Current {},
}

// What the expression that's being checked is inside. A lambda's or a generator's may run later.
type Enclosure = statement | comprehension | deferred(Span)

// What has come up so far in the statement that's being checked.
type Current {
  has_disagreed: Bool = false,
  dropped: Span? = none,  // The expression whose value isn't kept.
}

pub fn check(module: Module) -> Findings {
  var checker = Checker { labels: labels.read(module), shared_names: Set.of(module.shared_names) }
  checker.run_scope(module.top)

  // That code may run at any time, and any variable may be the same array.
  if checker.reshaped_inside is some(line) { checker.findings.distrust(reshaped_on(line)) }

  checker.gaps.finish_file(edit checker.findings)
  checker.findings
}

// Returns false if the block never reaches its end.
fn Checker.run(edit self, block: [Statement]) -> Bool {
  var goes_on = true
  for statement in block {
    if not @run_statement(statement) { goes_on = false }
    @finish_statement()
  }

  goes_on
}

fn Checker.run_statement(edit self, statement: Statement) -> Bool {
  match statement {
    :assign(targets, expr) => {
      value = @evaluate(expr)
      for target in targets { @assign(target, value, expr.span) }
    }
    :update(site, place, operator, expr) => @update(site, place, operator, expr)
    :evaluate(expr) => {
      @current.dropped = expr.span
      _ = @evaluate(expr)
    }
    :bring_in(site, path) => {
      imported = numpy.resolve(path)
      @variables.set(
        site.title,
        if @labels.has(site) { @record(site, imported, site.span) } else { imported },
      )
    }
    :bring_in_all => {
      @variables.forget_where(
        "an import * may have replaced it",
        value => value is not :imported(_),
      )
      @variables.set_open(true)
    }
    :choice(blocks) => return @run_choice(blocks)
    :repeat(span, body) => @run_loop(span, none, body)
    :for_each(target, items, body) => {
      item = @evaluate(items).item(items.span.line)
      @run_loop(items.span, (copy target, item), body)
    }
    :attempt(body) => @run_attempt(body)
    :managed(called, body) => return @run_managed(called, body)
    :define(name, some(signature)) => @variables.set(name, :function(signature))
    :define(name, none) => @variables.set(name, :not_array)
    :declare(site) => @declare(site)
    :default(site, expr) => @check_default(site, expr)
    :delete(name) => if @is_class {
      @variables.set(name, values.unknown("{name} was deleted, so it may be an outer variable"))
    }
    :give_back(site, expr) => @give_back(site, expr)
    :leave => return false
  }

  true
}

fn Checker.finish_statement(edit self) {
  @current = Current {}
  @gaps.finish_statement(edit @findings)
}

fn Checker.assign(edit self, target: Target, value: Value, span: Span) {
  match target {
    :single(site, place) => @store(site, place, value, span)
    :starred(inner) => {
      @gaps.note_lost(value)
      @assign(inner, :not_array, span)
    }
    :several(targets) => {
      star = targets.find_where(inner => inner is :starred(_))
      for at, item in value.unpacked(targets.size, star, span.line) {
        @assign(targets[at], item, span)
      }
    }
  }
}

fn Checker.store(edit self, site: Site, place: Expr, value: Value, span: Span) {
  match place.form {
    :variable(name) => @variables.set(name, @record(site, value, span))
    :subscript(owner_expr, key_expr) => {
      (owner, key) = (@evaluate(owner_expr), @evaluate(key_expr))
      if owner.is_object() {
        @gaps.note_lost(@record(site, value, span))
      } else {
        @store_part(site, owner, @subscript(owner, key, place.span), place.span, value, span)
      }
    }
    :attribute(owner_expr, name) => {
      owner = @evaluate(owner_expr)
      @note_attribute_set(owner, name, span.line)
      if name is "real" | "imag" | "flat" and not owner.is_object() {
        @store_part(site, owner, numpy.attribute(owner, name, span.line), place.span, value, span)
      } else {
        @gaps.note_lost(@record(site, value, span))
      }
    }
    else => panic("Python only assigns to a name, a subscript or an attribute")
  }
}

// An annotation doesn't replace what its variable holds, so its label is compared with that.
fn Checker.declare(edit self, site: Site) {
  var declared = values.unknown("{site.title} has no label"), kind: Kind? = none
  if copy @variables.get(site.title) is some(had) {
    if had.is_module() { @labels.refuse_for_module(site) }
    if had.has_axes() {
      @check_in_place(site, had, site.span)
      kind = had.kind()
    }

    declared = declared.or_else(had)
  }

  held = @record(site, declared, site.span)
  @variables.set(site.title, if kind is some(kept) { held.holding(kept) } else { held })
}

// Stores a value in `part`, which belongs to something that is or may be an array.
fn Checker.store_part(
  edit self,
  site: Site,
  owner: Value,
  part: Value,
  place: Span,
  value: Value,
  span: Span,
) {
  if part is :array(shape, _) {
    @check_in_place(site, part, place)
    stored = @apply(place, [part, value], () => arithmetic.overwrite(shape, value, place.line))
    _ = @record(site, stored, span)
    return
  }

  // An array would stretch the value, so its axes say nothing of the part's. But the owner may be a
  // dict, so a label is still compared with them.
  _ = @result_of(place, [value], part)
  _ = @record(
    site,
    if @labels.has(site) and owner is not :array(_, _) { value } else { part },
    span,
  )
}

// An array that's changed in place keeps its axes, so a label can't give it others.
fn Checker.check_in_place(edit self, site: Site, target: Value, span: Span) {
  label = copy @labels.get(site) else return
  _ = @matches_label(span, site.title, target, label)
}

fn Checker.update(edit self, site: Site, place: Expr, operator: Operator, expr: Expr) {
  span = Span { ..place.span, end_line: expr.span.end_line, end_column: expr.span.end_column }
  operands = [@evaluate(place), @evaluate(expr)]
  if operands[0].has_axes() and operator != :matrix_product {
    @check_in_place(site, operands[0], span)
  }

  updated = @apply(span, operands, () => match operator {
    :matrix_product => values.unknown_from(operands, "@=", span.line)
    // NumPy changes an array in place, so a mask stays one whatever it's combined with.
    :bitwise if operands[0].is_mask() =>
      arithmetic.update(operands[0], operands[1], span.line).holding(:bools)
    else => arithmetic.with_kind(
      arithmetic.update(operands[0], operands[1], span.line),
      operator,
      operands,
    )
  })

  @store(site, place, updated, span)
}

// Gives the site its verdict, and returns what it holds from here on.
fn Checker.record(edit self, site: Site, value: Value, span: Span) -> Value {
  is_bound = value.has_axes() and not @labels.has(site)
  @record_against(
    site,
    value,
    span,
    if is_bound { @declared_label(site) } else { @labels.get(site) },
  )
}

// The label on the nearest bare annotation of this variable, above the site.
fn Checker.declared_label(self, site: Site) -> [Axis]? {
  all = try @declared.get(site.title)
  above = all.partition_point(one => one.span.start() < site.span.start())
  @labels.get(try all[..above].last())
}

fn Checker.record_against(
  edit self,
  site: Site,
  value: Value,
  span: Span,
  take label: List<Axis>?,
) -> Value {
  if value.is_module() { @labels.refuse_for_module(site) }
  var verdict = findings.judge(value, label) catch _ {
    @disagree_with_label(span, site.title, value, label else [])
    Verdict.disagrees
  }

  if verdict is :unknown(_) | :labelled(_) {
    @gaps.cover()
    if @current.has_disagreed { verdict = :disagrees }
  }

  if verdict is :labelled(shape) { @check_paths(span, value, shape) }
  @findings.add_verdict(site, verdict)
  match verdict {
    :confirmed([]) => value
    :labelled([]) => values.position(value.along())
    :confirmed(shape) | :labelled(shape) => :array(shape, value.kind())
    :disagrees => after_disagreement(span)
    :checked(_) | :unknown(..) | :not_array => value
  }
}

// Not every path may really be taken, so a label that's wrong on one is used but isn't trusted.
fn Checker.check_paths(edit self, span: Span, value: Value, label: [Axis]) {
  if value.may_break(label) { @gaps.note(span, "the label may not be true on every path") }
}

// Applies a rule to its operands. Where it finds a disagreement the result is unknown, so that one
// mistake isn't reported again wherever its result is used.
fn Checker.apply(
  edit self,
  span: Span,
  operands: [Value],
  rule: fn() -> Value fails Clash | RanksDiffer | BadAxis | Misfit | Unaligned,
) -> Value {
  @apply_showing(span, operands, operands, rule)
}

// A disagreement is explained by the axes of `shown`, unless it's between selections.
fn Checker.apply_showing(
  edit self,
  span: Span,
  operands: [Value],
  shown: [Value],
  rule: fn() -> Value fails Clash | RanksDiffer | BadAxis | Misfit | Unaligned,
) -> Value {
  value = rule() catch failure {
    problem = match failure {
      Clash(clash) | Unaligned(Unaligned { clash, .. }) =>
        "{clash.left.text()} is lined up with {clash.right.text()}"
      RanksDiffer(_) => "the numbers of axes differ"
      BadAxis(bad) => bad.message()
      Misfit(misfit) => misfit.message()
    }

    involved = match failure {
      Unaligned(selections) => selections.shapes.map(shape => values.plain(shape))
      else => copy shown
    }

    arrays = involved.filter(operand => not operand.known_axes().is_empty())
    shapes = arrays.map(array => captioned("array", array))
    @disagree(Disagreement { span, problem, shapes })
    return after_disagreement(span)
  }

  if value is :array(shape, _) and shape.size > max_axes {
    return @result_of(span, operands, values.unfamiliar("more than {max_axes} axes", span.line))
  }

  @result_of(span, operands, value)
}

// Every operation's result passes through here, so that one which couldn't be checked is listed.
fn Checker.result_of(edit self, span: Span, operands: [Value], take value: Value) -> Value {
  if value is :unknown(Doubt { reason, .. }, _) and not @current.has_disagreed {
    @gaps.note_operation(span, operands, reason)
  }

  value
}

fn Checker.disagree(edit self, take found: Disagreement) {
  @current.has_disagreed = true
  @findings.add_disagreement(found)
}

fn Checker.disagree_with_label(edit self, span: Span, title: Str, value: Value, label: [Axis]) {
  shapes: List<(Text, List<Axis>)> = [captioned("found", value), ("label", label)]
  @disagree(Disagreement { span, problem: "{title} doesn't match its label", shapes })
}

fn captioned(caption: Str, value: Value) -> (Text, List<Axis>) {
  (if value is :unknown(..) { "ends with" } else { caption }, value.known_axes())
}

fn after_disagreement(span: Span) -> Value {
  values.unknown("the axes disagree on line {span.line}")
}
