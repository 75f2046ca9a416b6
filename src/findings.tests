const hour: Axis = :named("hour", none)

test "a label is compared with known axes, and trusted otherwise" {
  expect judge(values.plain([hour]), [:named("hour", 24)]) == :confirmed([:named("hour", 24)])
  expect judge(values.plain([hour]), [:named("direction", none)]) fails axes.Clash { .. }
  expect judge(values.unknown("why"), [hour]) == :labelled([hour])
  expect judge(:imported("tides.height"), none) == :unknown("tides.height has no label")
  expect judge(:text("Bondi"), none) == :not_array
}

test "the earliest disagreement is kept, in whatever order they're found" {
  var findings = Findings()
  expect findings.outcome() == :all_known
  for (line, column) in [(7, 0), (3, 9), (3, 4), (5, 0)] {
    span = Span { line, column, end_line: line, end_column: 20 }
    findings.add_disagreement(Disagreement { span, problem: "{line}:{column}", shapes: [] })
  }

  expect findings.first?.problem == "3:4" and findings.outcome() == :disagreement
}
