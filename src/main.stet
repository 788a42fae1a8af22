// The command that drives the library: it reads one record, and answers one question.
import cli
import io
import json
import system
import time { Date }
import ./calendar { Hours }
import ./machine { Fault, Machine }
import ./record { Record }
import ./report

// Says which parts of a machine are still covered, by whom and until when.
data Options {
  file: cli.FileOrDash,  // the machine's record in JSON, or - for standard input
  part: Text?,  // show only this part and what's inside it
  reported: Date,  // the day the fault was reported, as YYYY-MM-DD
  hours: Hours?,  // what the hour meter showed that day, in place of the last recorded reading
  as_json: Bool,  // answer in JSON
}

Options is cli.Cli {
  file as "FILE", part as "PART", reported as "--reported DATE", as_json as "--json"
}

fn respond(source: [u8], options: Options) -> Text {
  fault = Fault { reported: options.reported, part: options.part, hours: options.hours }
  answer = Machine(Record.from_json(source)).coverage(fault)
  if options.as_json { json.pretty(json.encode(answer)) + "\n" } else { report.text(answer) }
}

fn report_error(exit_code: u8, message: Str) -> u8 {
  io.report(exit_code, "warranty: {system.unquoted_line(message)}")
}

fn main() -> u8 {
  options = cli.read<Options>("warranty") catch e { return cli.report(e) }
  source = io.reader_or_stdin(options.file.path()).read_all() catch e {
    return report_error(2, "{e}")
  }

  output = respond(source, options) catch e { return report_error(1, "{e}") }
  io.with_stdout(add => add(output)) catch e {
    return report_error(3, "the output is incomplete: {e}")
  }

  0
}
