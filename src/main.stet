// timber [--json] [FILE]
//
// Reads a sale from the named file, or from standard input, and prints its revision.
import cli
import io
import json
import system
import ./report
import ./sale { Sale }
import ./timber

// Revises a standing timber contract after beetle surveys.
data Options {
  file: cli.File?,  // the sale, as JSON
  as_json: Bool,    // print the revision as JSON
}

Options is cli.Cli { file as "FILE", as_json as "--json" }

fn report_error(exit_code: u8, message: Str) -> u8 {
  io.report(exit_code, "timber: {system.unquoted_line(message)}")
}

fn main() -> u8 {
  options = cli.read<Options>("timber") catch e { return cli.report(e) }
  input = io.reader_or_stdin(options.file?.path()).read_all() catch e {
    return report_error(2, "{e}")
  }

  revision = timber.revise(Sale.from_json(input)) catch e { return report_error(1, "{e}") }
  output = if options.as_json {
    json.pretty(json.encode(revision)) + "\n"
  } else {
    report.render(revision)
  }

  io.with_stdout(add => add(output)) catch e {
    return report_error(3, "the output is incomplete: {e}")
  }

  0
}
