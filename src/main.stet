// axischeck FILE...
//
// Prints the axes of each variable in the Python files, and the first place where they disagree.
import cli
import io
import system
import ./checker
import ./findings { Outcome }
import ./labels { BadLabel }
import ./report
import ./syntax { NotPython, Syntax }

// Follows named axes through NumPy code. Label its inputs in comments, as in
// `energy = load()  # axes: beach, hour, direction`. Exits with 1 if axes disagree, 2 if a file
// can't be checked, and 3 if nothing disagrees but some shapes are unknown.
data Options { files: Files }

type Files = List<cli.File> where it.size > 0

Options is cli.Cli { files as "FILE" }

fn check_file(file: cli.File) -> (Text, Outcome) {
  module = Syntax.parse(io.read(file.path()))
  found = checker.check(module)
  (report.write("{file.setting()}", module.lines, found), found.outcome())
}

fn report_trouble(message: Str) -> u8 {
  io.report(Outcome.trouble.exit_code, "axischeck: {system.unquoted_line(message)}")
}

fn main() -> u8 {
  options = cli.read<Options>("axischeck") catch e { return cli.report(e) }
  var worst = Outcome.all_known, separator = ""
  for file in options.files {
    (text, outcome) = check_file(file) catch failure {
      name = "{file.setting()}"
      _ = report_trouble(match failure {
        io.Error(e) => e.unquoted()
        NotPython { line: some(line), message } => "{name}:{line}: {message}"
        NotPython { line: none, message } => "{name}: {message}"
        BadLabel { line, message } => "{name}:{line}: {message}"
      })

      worst = :trouble
      continue
    }

    io.write_stdout(separator + text) catch e { return report_trouble("output was lost: {e}") }
    separator = "\n"
    worst = worst.and_also(outcome)
  }

  worst.exit_code
}
