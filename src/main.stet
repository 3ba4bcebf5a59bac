// armcheck RUNBOOK CELL
//
// Reads both files, passes them through the layers, and prints the report.
import cli
import io
import system
import model/cell { Cell }
import model/runbook { Step }
import parsing/cell_file
import parsing/runbook_file
import reporting/report
import sweep/review

// Checks that each attached tool stays clear of every keep-out volume, all along each move of a
// robot arm's runbook. Exits with 0 if every step is approved, and with 1 if any is rejected.
data Options {
  runbook: cli.File,  // the steps, one on each line
  cell: cli.File,     // the margin, the keep-out volumes and the tools, in JSON
}

Options is cli.Cli { runbook as "RUNBOOK", cell as "CELL" }

// The ways that a run can fail. Each one holds the message for the user.
type Failure = bad_input(Text) | write_failed(Text)

fn read_cell(path: Path) -> Cell {
  source = io.read(path) catch e { fail Failure.bad_input("{e.unquoted()}") }
  cell_file.parse(source) catch e {
    place = if e.path.is_empty() { "" } else { "{e.path}: " }
    fail Failure.bad_input("{path}: {place}{e.reason}")
  }
}

fn read_steps(path: Path, cell: Cell) -> List<Step> {
  source = io.read_text(path) catch e { fail Failure.bad_input("{e.unquoted()}") }
  runbook_file.parse(source, cell.tools) catch e { fail Failure.bad_input("{path}: {e.message()}") }
}

// Prints the report, and returns whether every step is approved.
fn run(options: Options) -> Bool {
  claim if succeeds {
    any review.check_runbook(_, _) returned verdicts {
      result == verdicts.all(verdict => verdict.is_approved())
    }
  }

  cell = read_cell(options.cell.path())
  verdicts = review.check_runbook(cell, read_steps(options.runbook.path(), cell))
  io.write_stdout(report.render(cell.margin, verdicts)) catch e {
    fail Failure.write_failed("the report is incomplete: {e.text()}")
  }

  verdicts.all(verdict => verdict.is_approved())
}

// Prints the message on standard error, with any control characters escaped, and returns the code.
fn report_error(exit_code: u8, message: Str) -> u8 {
  io.report(exit_code, "armcheck: {system.unquoted_line(message)}")
}

fn main() -> u8 {
  options = cli.read<Options>("armcheck") catch e { return cli.report(e) }
  is_approved = run(options) catch failure {
    return match failure {
      :bad_input(message) => report_error(2, message)
      :write_failed(message) => report_error(3, message)
    }
  }

  if is_approved { 0 } else { 1 }
}
