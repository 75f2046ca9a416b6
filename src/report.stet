// Writes out what was found in one file.
import printf
import unicode
import ./axes { describe }
import ./findings { Disagreement, Findings, Verdict }
import ./syntax { Span }

pub fn write(file: Str, lines: [Text], found: Findings) -> Text {
  name = printf.replace_control_chars(file)
  entries =
    found.verdicts.entry_list().sorted_by(entry => (entry.key.span.line, entry.key.span.column))
  rows = entries.map(
    entry => ["  {entry.key.span.line}", entry.key.scope + entry.key.title] + cells(entry.value)
  )

  var report = "{name}\n{unicode.format_table(rows, [:right])}"
  if found.first is some(first) { report.add("\n{explain(name, lines, first)}") }
  report + "\n{summary(found)}\n"
}

// The cells for a variable's axes, and for how far they can be relied on.
fn cells(verdict: Verdict) -> List<Text> {
  match verdict {
    :checked(shape) => [describe(shape), "checked"]
    :confirmed(shape) => [describe(shape), "checked, matches its label"]
    :labelled(shape) => [describe(shape), "labelled"]
    :disagrees => ["?", "DISAGREES"]
    :unknown(reason) => ["?", "unknown: {reason}"]
    :not_array => ["-", "not an array"]
  }
}

fn explain(file: Str, lines: [Text], first: Disagreement) -> Text {
  heading = "{file}:{first.span.line}:{first.span.column + 1}: axes disagree: {first.problem}"

  // Shapes are lined up at their last axes, as NumPy lines them up.
  rank = first.shapes.map(((_, shape)) => shape.size).max() else 0
  rows = first.shapes.map(((caption, shape)) => {
    names = if shape.is_empty() { [Text("()")] } else { shape.map(axis => axis.text()) }
    ["    {caption}:"] + List.filled(max(rank - names.size, 0), Text("")) + names
  })

  excerpt = underline(lines[first.span.line - 1], first.span)
  "{printf.replace_control_chars(heading)}\n{excerpt}{unicode.format_table(rows, [])}"
}

// The first line of a span, without its indentation, and carets below the span.
fn underline(line: Str, span: Span) -> Text {
  chars = printf.replace_control_chars(line.replace("\t", " ").replace("\x0c", " ")).char_list()
  indent = chars.find_where(char => char != ' ') else 0
  end = if span.end_line == span.line { span.end_column } else { chars.size }
  margin = " ".repeat(unicode.display_width(text_of(chars[indent..span.column])))
  carets = "^".repeat(unicode.display_width(text_of(chars[span.column..end])))
  "    {text_of(chars[indent..])}\n    {margin}{carets}\n"
}

fn text_of(chars: [Char]) -> Text {
  var text = ""
  for char in chars { text.push_char(char) }
  text
}

fn summary(found: Findings) -> Text {
  verdicts = found.verdicts.values()
  checked = verdicts.count(verdict => verdict is :checked(_) | :confirmed(_))
  labelled = verdicts.count(verdict => verdict is :labelled(_))
  unknown = verdicts.count(verdict => verdict is :unknown(_))
  counts = "{checked} checked, {labelled} labelled, {unknown} unknown."
  if found.first is not none { return "{counts} The axes disagree." }
  if unknown > 0 {
    return "{counts} No disagreement found, but what's unknown isn't checked."
  }

  "{counts} No disagreement found."
}
