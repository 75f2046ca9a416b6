// These tests call the real Python code.

test "an assignment becomes a tree, with columns in characters" {
  module = Syntax.parse("é = a + 1\n")
  [:assign([:single(site, _)], value)] = module.top.body else panic("expected one assignment")
  expect site.title == "é" and module.sites == [site]
  expect value.span == Span { line: 1, column: 4, end_line: 1, end_column: 9 }
  :chain(first, [step]) = value.form else panic("expected one step")
  expect first.form == :variable("a") and step.operator == :add
  expect step.operand.form == :integer(1)
}

test "a comment belongs to the statement that it's in, or else to the next" {
  source = "# one\nx = [  # two\n  '# not this',\n]  # three\n@wrap  # four\ndef f(): pass\n# five"
  comments = Syntax.parse(source).comments
  expect comments.map(comment => comment.line) == [1, 2, 4, 5, 7]
  expect comments.map(comment => comment.statement) == [2, 2, 2, 5, none]
}

test "the source's own encoding and line ends are followed" {
  source = concat(["# coding: latin-1\r\nx = 1  # caf", [0xe9], "\ry = 2"])
  expect Syntax.parse(source).lines == ["# coding: latin-1", "x = 1  # café", "y = 2"]
  expect Syntax.parse("\u{feff}x = 1").lines == ["x = 1"]
}

test "a last line that looks like a comment needs no line end" {
  expect Syntax.parse("x = '''\n# a heading'''").sites.size == 1
}

test "a file is read the same with or without its last line end" {
  start = each("", "if a:\n ", "@wrap\ndef f(): ")
  source =
    start + each("x = 1", "x = 1  # one", "x = 1\n# one", "x = 1 \\\n # one", "x = '''\n#'''")
  (bare, ended) = (Syntax.parse(source), Syntax.parse(source + "\n"))
  expect bare.top == ended.top and bare.comments == ended.comments
}

test "constants that Stet can't hold are still read" {
  expect Syntax.parse(`x = 99999999999999999999, "\ud800", b"\xff", "\d"`).top.body.size == 1
}

test "what isn't Python is refused" {
  expect Syntax.parse("x = 1\ny = = 2\n") fails NotPython { line: some(2), .. }
  expect Syntax.parse(concat(["x = 1\n\n'", [0xff], "'"])) fails NotPython { .. }
  expect Syntax.parse(each("x\0", "# coding: runes", "# coding: hex", "(")) fails NotPython { .. }
}

test "a long sum is read" {
  expect Syntax.parse("x = a{" + a".repeat(each(200, 2000))}").top.body.size == 1
}

test "code of any depth is read, or else refused as too deep" {
  (opening, closing) = each(("f(", ")"), ("(a + ", ")"), ("[", "]"), ("-", ""), ("", ".T"))
  for depth in 1..=190 {
    _ = Syntax.parse("x = {opening.repeat(depth)}a{closing.repeat(depth)}") catch e {
      expect depth >= 79 and e.message == "the code is nested too deeply"
    }
  }
}

const nested: List<Text> = [
  "if a:",
  "    # one",
  "    @wrap",
  "    def f(x):  # two",
  "        y = x",
  "        # three",
  "        return y",
  "    z = 1",
  "w = 2  # four",
]

// What's read from `nested`, with these lines put in before the one at `at`.
fn read_with(at: Size, lines: Str) -> (Scope, List<Comment>) {
  module = Syntax.parse("{nested[..at].join("\n")}\n{lines}{nested[at..].join("\n")}\n")
  (module.top, module.comments)
}

test "a backslash that leads to no code is read as a blank line, at any place and indentation" {
  indent = each("", "  ", "    ", "      ", "          ", "\t", " \x0c ")
  for at in 0..=nested.size {
    for rest in ["\n", "   \n", " # five\n"] {
      expect read_with(at, "{indent}\\\n{rest}") == read_with(at, "\n{rest}")
      expect read_with(at, "{indent}\\\n \\\n{rest}") == read_with(at, "\n\n{rest}")
    }
  }
}

test "code that follows a backslash in the margin has its own indentation" {
  at = each(0..nested.size)
  expect read_with(at, "\\\n") == read_with(at, "\n")
}

test "indentation that Python refuses is still refused" {
  expect Syntax.parse("if a:\n    x = 1\n{each("  ", "  \\\n", "\t")}y = 2\n") fails NotPython {
    ..,
  }
}
