// flood-desk BILL RULES --checker PROGRAM [--jobs N] [--timeout DURATION] [--journal FOLDER]
//
// Reads amendments, votes, keeps and cutoffs from standard input, and keeps writing the voting
// list, notices to sponsors and the current bill to standard output.
import cli
import io
import json
import system
import ./bill
import ./chamber { Rules }
import ./checker { Checker }
import ./desk { Desk }
import ./passages { Passage }
import ./worker { Worker }

// Checks and groups amendments to a bill, and keeps a voting list ready. Events are read from
// standard input, and reports are written to standard output, each as a line of JSON.
data Options {
  bill: cli.File,          // the original bill, with a line for each numbered passage
  rules: cli.File,         // the chamber's rules, in JSON
  checker: cli.Setting,    // the program that checks one amendment's drafting
  jobs: Jobs = 8,          // how many checks to run at once
  timeout: Timeout = 30s,  // how long a check may take before it's tried again
  journal: cli.File?,      // save the sitting here, and carry on from what's there
}

type Jobs = Int where it >= 1
type Timeout = Duration where it > 0s, "has to be more than 0s"

Options is cli.Cli {
  bill as "BILL"
  rules as "RULES"
  checker as "--checker PROGRAM"
  timeout as "--timeout DURATION"
  journal as "--journal FOLDER"
}

table Exit     | code: u8 {
  unfinished   | 1
  cannot_start | 2
  stopped      | 3
}

fn report(exit: Exit, message: Str) -> u8 {
  io.report(exit.code, "flood-desk: {system.unquoted_line(message)}")
}

fn read_bill(file: Path) -> (Text, Map<Int, Passage>) {
  text = io.read_text(file)
  passages = bill.parse(text)
  (text, passages)
}

pub fn main() -> u8 {
  options = cli.read<Options>("flood-desk") catch e { return cli.report(e) }
  (bill_text, passages) = read_bill(options.bill.path()) catch e {
    return report(:cannot_start, "can't read the bill: {e}")
  }

  rules = json.decode_strict<Rules>(io.read(options.rules.path())) catch e {
    return report(:cannot_start, "can't read the rules: {e}")
  }

  checking = checker.Options {
    program: options.checker,
    jobs: options.jobs,
    timeout: options.timeout,
  }

  var worker = Worker(Desk(passages), rules, Checker(checking))
  if options.journal is some(folder) {
    worker.resume(folder.path(), bill_text) catch e {
      return report(:cannot_start, "can't use the journal: {e}")
    }
  }

  worker.run() catch e { return report(:stopped, "stopped early: {e}") }
  report_leftovers(worker.bad_lines, worker.desk.being_checked().size)
}

fn report_leftovers(bad_lines: Int, being_checked: Int) -> u8 {
  var problems = List<Text>()
  if bad_lines > 0 {
    problems.push("{bad_lines.with_noun("line", "lines")} of input couldn't be used")
  }

  if being_checked > 0 {
    problems.push("{being_checked.with_noun("amendment", "amendments")} couldn't be checked")
  }

  if problems.is_empty() { 0 } else { report(:unfinished, problems.join(", and ")) }
}
