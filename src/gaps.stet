// What couldn't be checked. A variable's verdict usually shows that, and this module decides when
// the report needs a row of its own for it, titled `(expression)`. There are three such times:
// - A statement ends with a gap that no variable's verdict has covered.
// - A variable changes after a lambda or a generator was checked with it.
// - The file would pass, although values that may be arrays were used in an unknown way.
import ./findings { Findings }
import ./syntax { Site, Span }
import ./values { Value }

// Some code that couldn't be checked, and why.
type Gap { span: Span, reason: Text }

// Gaps that have no known axes in them. Listing them all would bury the variables, but one is
// enough to stop a file from passing.
type MinorGaps {
  between_unknowns: Gap? = none,  // Unknown values met each other.
  on_one_unknown: Gap? = none,    // One value that could hold arrays was used in an unknown way.
}

pub type Gaps {
  pending: Gap? = none,                     // This statement's latest, which is to be listed.
  pending_minor: MinorGaps = MinorGaps {},  // This statement's latest of each sort.
  first_minor: MinorGaps = MinorGaps {},    // The first of each sort that a statement ended with.
  has_lost_array: Bool = false,
}

pub fn Gaps.new() -> Gaps { Gaps {} }

// Notes that some known axes, or a label's, couldn't be checked here.
pub fn Gaps.note(edit self, span: Span, reason: Str) { @pending = Gap { span, reason } }

// Notes an operation whose result is unknown. Its operands decide how much that matters.
pub fn Gaps.note_operation(edit self, span: Span, operands: [Value], reason: Str) {
  if operands.any(operand => operand.holds_axes()) {
    @note(span, reason)
  } else if operands.count(operand => operand is :unknown(..) | :imported(_)) > 1 {
    @pending_minor.between_unknowns = Gap { span, reason }
  } else if operands.any(operand => operand is :unknown(..) or operand.is_object()) {
    @pending_minor.on_one_unknown = Gap { span, reason }
  }
}

// Notes that a value was put in a dict, an attribute or the like, where its axes aren't followed.
pub fn Gaps.note_lost(edit self, value: Value) {
  if value.holds_axes() { @has_lost_array = true }
}

// A variable that's unknown, or labelled on trust, stands for its statement's gaps so far.
pub fn Gaps.cover(edit self) {
  @pending = none
  @pending_minor = MinorGaps {}
}

pub fn Gaps.finish_statement(edit self, edit found: Findings) {
  if @pending.take() is some(gap) { gap.list(edit found) }

  minor = replace(edit @pending_minor, MinorGaps {})
  edit first = @first_minor
  if first.between_unknowns is none { first.between_unknowns = minor.between_unknowns }
  if first.on_one_unknown is none { first.on_one_unknown = minor.on_one_unknown }
}

// Lists a lambda or a generator that was checked with an earlier value of this variable.
pub fn list_outdated(code: Span, name: Str, edit found: Findings) {
  Gap { span: code, reason: "this may run after {name} has changed" }.list(edit found)
}

pub fn Gaps.finish_file(self, edit found: Findings) {
  if found.outcome() != :all_known { return }
  if @first_minor.between_unknowns is some(gap) {
    gap.list(edit found)
  } else if @has_lost_array and @first_minor.on_one_unknown is some(gap) {
    // Once an array is lost, a single value may hold several.
    gap.list(edit found)
  }
}

fn Gap.list(self, edit found: Findings) {
  site = Site {
    title: "(expression)",
    span: @span,
    statement: @span.line,
    role: :ordinary,
    scope: "",
    number: 0,
  }

  found.add_verdict(site, :unknown(@reason))
}
