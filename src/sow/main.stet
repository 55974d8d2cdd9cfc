// sow [--effort N] [FILE]
//
// Reads a garden from the named JSON file, or from standard input if there's none, and prints its
// sowing plan.
import cli
import io
import sowing { Effort }
import system
import sowing/garden { Garden }
import sowing/report

// Chooses sowing dates that keep related plants from flowering together.
data Options {
  file: cli.File?,                         // the garden, as JSON (default: standard input)
  effort: Effort = sowing.default_effort,  // how long to search each group of relatives
}

Options is cli.Cli { file as "FILE" }

fn report_for(source: [u8], effort: Effort) -> Text {
  garden = Garden.from_json(source)
  report.text(garden, sowing.plan(garden, effort))
}

fn read_input(file: cli.File?) -> List<u8> { io.reader_or_stdin(file?.path()).read_all() }

// Prints the message on standard error, with any control characters escaped, and returns the code.
fn report_error(exit_code: u8, message: Str) -> u8 {
  io.report(exit_code, "sow: {system.unquoted_line(message)}")
}

fn main() -> u8 {
  options = cli.read<Options>("sow") catch e { return cli.report(e) }
  source = read_input(options.file) catch e { return report_error(2, "{e}") }
  text = report_for(source, options.effort) catch e { return report_error(1, "{e}") }
  io.with_stdout(add => add(text)) catch e {
    return report_error(3, "the output is incomplete: {e}")
  }

  0
}
