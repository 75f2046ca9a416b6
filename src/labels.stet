// The comments that name axes, such as `# axes: beach, hour=24` and `# axes energy: beach, hour`.
part slips

import unicode
import ./axes { Axis }
import ./syntax { Comment, Module, Site }

pub type Labels { shapes: Map<Site, List<Axis>> = Map(), lines: Map<Site, Size> = Map() }

pub fn Labels.has(self, site: Site) -> Bool { @shapes.has(site) }

pub fn Labels.get(self, site: Site) -> [Axis]? { @shapes.get(site) }

// Fails if the site has a label, which would hide the module's functions from the checker.
pub fn Labels.refuse_for_module(self, site: Site) {
  line = @lines.get(site) else return
  fail refusal(
    line,
    "this label is for {site.title}, which is a module or comes from NumPy. Move it, or reword it",
  )
}

pub data BadLabel { line: Size, message: Text }

type Label { variable: Text?, shape: List<Axis> }

// Gives every label in the file to the site that it describes, or fails.
pub fn read(module: Module) -> Labels {
  var sites_by_statement = Map<Size, List<Site>>(), labels = Labels {}
  for site in module.sites {
    sites_by_statement.get_or_insert(site.statement, []).push(site)
  }

  var others = List<(Text, Size)>()
  for comment in module.comments {
    for part in parts_to_read(comment) {
      label = parse(part, comment.line) else {
        others.push((part, comment.line))
        continue
      }

      statement = comment.statement else fail refusal(comment.line, "no code follows this label")
      site = site_for(label, comment.line, sites_by_statement.get(statement) else [])
      if labels.has(site) {
        fail refusal(comment.line, "{site.title} already has a label")
      }

      labels.shapes[site] = label.shape
      labels.lines[site] = comment.line
      if site.role == :library { labels.refuse_for_module(site) }
    }
  }

  names = Set.of(labels.shapes.values().flat_map(shape => names_in(shape)))
  if others.first_where(((text, _)) => is_miswritten(text, names)) is some((_, line)) {
    fail refusal(line, "this looks like a label. Begin it with axes: or axes NAME:, or reword it")
  }

  labels
}

// A label may share its comment with others, as in `# axes: hour  # noqa`. But a line with no code
// may have been commented out, along with its label, so there only the first counts.
fn parts_to_read(comment: Comment) -> List<Str> {
  parts = comment.text.split('#').filter(part => not part.is_empty())
  if comment.is_alone { copy parts.first_items(1) } else { parts }
}

fn names_in(shape: [Axis]) -> List<Text> {
  shape.filter_map(axis => axis.title().map(name => Text(name)))
}

fn refusal(line: Size, take message: Text) -> BadLabel { BadLabel { line, message } }

// Returns none for an ordinary comment.
fn parse(comment: Str, line: Size) -> Label? {
  (heading, rest) = unicode.trim(comment).cut(':')
  list = unicode.trim(try rest)
  words = heading.words().list()
  if not (1 <= words.size <= 2 and words[0].equals_no_case_ascii("axes")) { return none }
  if list.is_empty() {
    fail refusal(line, "this label has no axes. For a single number, write ()")
  }

  if list.ends_with(",") {
    fail refusal(line, "this label ends with a comma. Keep a label on one line")
  }

  Label { variable: words.get(1).map(word => Text(word)), shape: parse_axes(list, line) }
}

fn parse_axes(list: Str, line: Size) -> List<Axis> {
  inside = if list.strip_prefix("(")?.strip_suffix(")") is some(inner) { inner } else { list }
  items = unicode.trim(inside).trim_suffix(",")
  if items.is_empty() { [] } else { items.split(',').map(item => parse_axis(item, line)) }
}

fn parse_axis(item: Str, line: Size) -> Axis {
  text = unicode.trim(item)
  if text == "1" { return :blank }
  (before, digits) = text.cut('=')
  name = unicode.trim(before)
  if is_name(name) {
    written = digits else return :named(name, none)
    if unicode.trim(written).parse_digits(10) is some(number) and Size.of(number) is some(length) {
      return :named(name, length)
    }
  }

  fail refusal(line, "\"{text}\" isn't an axis. Write one as hour, hour=24 or 1")
}

fn is_name(text: Str) -> Bool {
  not text.is_empty()
    and not text[0].is_digit()
    and text.chars.all(char => char == '_' or char.is_digit() or unicode.is_letter(char))
}

// A label with no variable's name needs a statement, or else a line, that sets just one thing.
fn site_for(label: Label, line: Size, sites: [Site]) -> Site {
  claim if succeeds {
    sites.has(result) and (label.variable is none or label.variable == result.title)
  }

  fitting = sites.filter(site => {
    if label.variable is some(name) {
      site.title == name
    } else {
      site.role is :ordinary | :library
    }
  })

  if fitting is [only] { return only }
  if fitting.filter(site => site.span.line == line) is [only] { return only }

  fail refusal(line, match label.variable {
    some(name) if fitting.is_empty() => "this label's statement doesn't set {name}"
    some(name) => "this label's statement sets {name} more than once"
    none if fitting.is_empty() => "this label's statement doesn't set a variable"
    none => "say which variable this label is for, as in # axes {fitting[0].title}: ..."
  })
}
