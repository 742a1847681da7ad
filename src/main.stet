// care-fee [--json] [FILE]
//
// Reads a resident's facts as JSON, and prints the month's statement.
must not panic

import cli
import io
import json
import ./facts
import ./fee
import ./wording

// Works out a care home resident's monthly fee from the facts in a JSON file, or on standard input.
data Options {
  file: cli.File?,
  json: Bool,  // print the statement as JSON
}

Options is cli.Cli { file as "FILE" }

fn main() -> u8 {
  options = cli.read<Options>("care-fee", prints_help: false) catch e {
    if e.reason != :help { return cli.report(e) }
    return print(e.help.map(line => "{line}\n").join(""))
  }

  source = io.reader_or_stdin(options.file?.path()).read_all() catch e {
    return io.report(2, "care-fee: {e}")
  }

  entered = facts.from_json(source) catch e { return io.report(1, "care-fee: {e}") }
  statement = fee.calculate(entered)
  print(if options.json { "{json.encode(statement)}\n" } else { wording.render(statement) })
}

// Returns the exit code. The help is printed here too, so that all lost output has the same code.
fn print(output: Str) -> u8 {
  io.write_stdout(output) catch e { return io.report(3, "care-fee: output was lost: {e}") }

  0
}
