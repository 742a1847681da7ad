// care-fee [--json] [FILE]
//
// Reads a resident's facts as JSON, and prints the month's statement.
must not panic

import cli
import fee
import io
import json
import fee/facts
import fee/wording

// Works out a care home resident's monthly fee from the facts in a JSON file, or on standard input.
data Options {
  file: cli.File?,
  json: Bool,  // print the statement as JSON
}

Options is cli.Cli { file as "FILE" }

spec fn asked_for_help() -> Bool {
  any cli.read<Options> failed stop { stop.reason == :help }
}

spec fn input_was_unreadable() -> Bool { io.reader_or_stdin failed or io.Reader.read_all failed }

fn main() -> u8 {
  // The exit code says what happened.
  claim (result == 0) == (io.write_stdout returned _)
  claim (result == 1) == (facts.from_json failed)
  claim (result == 2)
    == ((cli.read<Options> failed and not asked_for_help()) or input_was_unreadable())
  claim (result == 3) == (io.write_stdout failed)
  claim result <= 3

  // Unless it's asked for help, all that it prints is one statement for the facts that it read.
  claim io.write_stdout.calls.size <= 1
  claim never uses Stdout except [io.write_stdout, cli.read, cli.report]
  claim before facts.from_json(parsed) {
    any io.Reader.read_all returned input { parsed == input }
  }

  claim before io.write_stdout(printed) {
    asked_for_help() or any cli.read<Options> returned chosen {
      any facts.from_json returned given {
        if chosen.json {
          printed == json.encode(fee.calculate(given)).bytes + ['\n']
        } else {
          printed == wording.render(fee.calculate(given)).bytes
        }
      }
    }
  }

  options = cli.read<Options>("care-fee", prints_help: false) catch e {
    if e.reason != :help { return cli.report(e) }
    return print(e.help.map(line => "{line}\n").join(""))
  }

  source = io.reader_or_stdin(options.file?.path()).read_all() catch e {
    return io.report(2, "care-fee: {e}")
  }

  entered = facts.from_json(source) catch e { return io.report(1, "care-fee: {e}") }
  statement = fee.calculate(entered)
  print(if options.json { "{json.encode(statement)}\n" } else { wording.render(statement) })
}

// Returns the exit code. The help is printed here too, so that all lost output has the same code.
fn print(output: Str) -> u8 {
  io.write_stdout(output) catch e { return io.report(3, "care-fee: output was lost: {e}") }

  0
}
