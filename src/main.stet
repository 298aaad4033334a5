// flood-desk BILL RULES
//
// Reads amendments, votes and cutoffs from standard input, and keeps writing the voting list,
// notices to sponsors and the current bill to standard output.
import cli
import io
import json
import system
import ./bill
import ./chamber { Rules }
import ./desk { Desk }
import ./worker { Worker }

// Checks and groups amendments to a bill, and keeps a voting list ready. Events are read from
// standard input, and reports are written to standard output, each as a line of JSON.
data Options {
  bill: cli.File,   // the original bill, with a line for each numbered passage
  rules: cli.File,  // the chamber's rules, in JSON
}

Options is cli.Cli { bill as "BILL", rules as "RULES" }

table Exit     | code: u8 {
  unfinished   | 1
  cannot_start | 2
  stopped      | 3
}

fn report(exit: Exit, message: Str) -> u8 {
  io.report(exit.code, "flood-desk: {system.unquoted_line(message)}")
}

fn main() -> u8 {
  options = cli.read<Options>("flood-desk") catch e { return cli.report(e) }
  passages = bill.parse(io.read_text(options.bill.path())) catch e {
    return report(:cannot_start, "can't read the bill: {e}")
  }

  rules = json.decode_strict<Rules>(io.read(options.rules.path())) catch e {
    return report(:cannot_start, "can't read the rules: {e}")
  }

  var worker = Worker(Desk(passages), rules)
  worker.run() catch e { return report(:stopped, "stopped early: {e}") }
  if worker.bad_lines == 0 { return 0 }
  report(:unfinished, "{worker.bad_lines.with_noun("line", "lines")} of input couldn't be used")
}
