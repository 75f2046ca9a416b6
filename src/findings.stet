// What was found in one file: a verdict on each variable, and the first disagreement.
import ./axes { Axis }
import ./syntax { Site, Span }
import ./values { Value }

pub type Verdict =
  | checked(List<Axis>)    // The axes follow from labels, by known rules.
  | confirmed(List<Axis>)  // They do, and they match the variable's own label.
  | labelled(List<Axis>)   // Only its label says so.
  | disagrees
  | unknown(Text)
  | not_array

// Fails if the value's axes aren't those of its label.
pub fn judge(value: Value, label: List<Axis>?) -> Verdict {
  // An unknown shape is never reported as checked, with or without a label.
  claim if value is :unknown(..) {
    if label is none { succeeds and result is :unknown(_) } else { fails or result is :labelled(_) }
  }

  claim if value is :array(shape, _) and label is none { succeeds and result == :checked(shape) }

  // Only an array or a number is called checked, and a label is never dropped.
  claim if succeeds and result is :checked(_) | :confirmed(_) { values.is_numeric(value) }
  claim if label is some(wanted) {
    if values.is_numeric(value) {
      succeeds == axes.all_agree(values.axes_in(value), wanted)
        and if succeeds {
          result is :confirmed(shape)
            and axes.fits_in(wanted, shape)
            and axes.all_agree(wanted, shape)
        }
    } else {
      // Any other value takes the label's axes, unless it's known to end with others.
      known = values.axes_in(value)
      (if axes.fits_in(known, wanted) { succeeds })
        and if succeeds {
          result == :labelled(wanted)
            and known.size <= wanted.size
            and every back in 0..known.size {
              not axes.names_differ(axes.from_end(wanted, back), axes.from_end(known, back))
            }
        }
    }
  }

  if value.shape() is some(shape) {
    wanted = label else return :checked(shape)
    return :confirmed(axes.identify_all(shape, wanted))
  }

  if label is some(wanted) {
    _ = axes.fill(wanted, value.known_axes())
    return :labelled(wanted)
  }

  match value {
    :unknown(doubt, _) => :unknown(doubt.reason)
    :imported(path) => :unknown("{path} has no label")
    else => :not_array
  }
}

// `shapes` are the axes of the arrays that were involved, each with a caption.
pub data Disagreement { span: Span, problem: Text, shapes: List<(Text, List<Axis>)> }

pub spec fn starts_no_later(one: Span, other: Span) -> Bool {
  one.line < other.line or (one.line == other.line and one.column <= other.column)
}

pub type Findings {
  pub readonly verdicts: Map<Site, Verdict> = Map(),
  pub readonly first: Disagreement? = none,
}

pub fn Findings.new() -> Findings { Findings {} }

// A loop is checked several times, each time assuming less. So the last verdict stands, unless an
// earlier one found a disagreement.
pub fn Findings.add_verdict(edit self, site: Site, take verdict: Verdict) {
  claim @first == old @first
  claim @verdicts.get(site)
    == if (old @verdicts).get(site) == :disagrees { Verdict.disagrees } else { old verdict }
  claim every other: Site {
    other == site or @verdicts.get(other) == (old @verdicts).get(other)
  }

  if @verdicts.get(site) is not some(:disagrees) { @verdicts[site] = verdict }
}

// Takes back every verdict that calls a shape checked.
pub fn Findings.distrust(edit self, reason: Str) {
  claim @first == old @first
  claim every _, verdict in @verdicts { verdict is not (:checked(_) | :confirmed(_)) }

  for _, edit verdict in @verdicts {
    if verdict is :checked(_) | :confirmed(_) { verdict = :unknown(reason) }
  }
}

// Code isn't checked strictly from top to bottom, so this keeps whichever starts first.
pub fn Findings.add_disagreement(edit self, take found: Disagreement) {
  claim @first == old found or @first == old @first
  claim @first is some(kept) and starts_no_later(kept.span, old found.span)
  claim if old @first is some(had) {
    @first is some(kept) and starts_no_later(kept.span, had.span)
  }

  if @first is some(had)
      and (had.span.line, had.span.column) <= (found.span.line, found.span.column) {
    return
  }

  @first = found
}

// With several files, the outcome that's latest in this table wins.
pub table Outcome | exit_code: u8 {
  all_known       | 0
  some_unknown    | 3
  disagreement    | 1
  trouble         | 2
}

// The outcome for two files. It only passes if both do, and never hides a disagreement behind a 3.
pub fn Outcome.and_also(self, other: Outcome) -> Outcome {
  claim result == self or result == other
  claim (result.exit_code == 0) == (self == :all_known and other == :all_known)
  claim if self == :disagreement or other == :disagreement { result.exit_code is 1 | 2 }

  if Int(other) > Int(self) { other } else { self }
}

pub fn Findings.outcome(self) -> Outcome {
  claim (result == :disagreement) == (@first is not none)
  claim (result.exit_code == 0)
    == (@first is none and every _, verdict in @verdicts { verdict is not :unknown(_) })

  if @first is not none { return :disagreement }
  if @verdicts.any((_, verdict) => verdict is :unknown(_)) { :some_unknown } else { :all_known }
}
