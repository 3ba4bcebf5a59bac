// armcheck [--without VOLUME]... RUNBOOK CELL
//
// Reads both files, passes them through the layers, and prints the report.
import cli
import io
import system
import model/cell { Cell }
import model/runbook { Step }
import model/setup { Setup }
import parsing/cell_file
import parsing/runbook_file
import reporting/report
import sweep/review

// Checks that each attached tool stays clear of every keep-out volume, all along each move of a
// robot arm's runbook. Exits with 0 if every step is approved, and with 1 if any is rejected.
data Options {
  runbook: cli.File,           // the steps, one on each line
  cell: cli.File,              // the margin, the keep-out volumes and the tools, in JSON
  without: List<cli.AnyText>,  // leave this volume out of the cell, for this run
}

Options is cli.Cli {
  runbook as "RUNBOOK", cell as "CELL", without as "--without VOLUME"
}

fn Options.names_to_leave_out(self) -> List<Text> {
  claim result.size == @without.size
  claim every index, name in @without { result[index] == name.text() }

  @without.map(name => name.text())
}

// The ways that a run can fail. Each one holds the message for the user.
type Failure = bad_input(Text) | write_failed(Text)

fn read_cell(path: Path) -> Cell {
  source = io.read(path) catch e { fail Failure.bad_input("{e.unquoted()}") }
  cell_file.parse(source) catch e {
    place = if e.path.is_empty() { "" } else { "{e.path}: " }
    fail Failure.bad_input("{path}: {place}{e.reason}")
  }
}

fn set_up(take whole: Cell, names: [Text]) -> Setup {
  setup.leave_out(whole, names) catch e { fail Failure.bad_input(e.message()) }
}

fn read_steps(path: Path, cell: Cell) -> List<Step> {
  source = io.read_text(path) catch e { fail Failure.bad_input("{e.unquoted()}") }
  runbook_file.parse(source, cell.tools) catch e { fail Failure.bad_input("{path}: {e.message()}") }
}

// Prints the report, and returns whether every step is approved.
fn run(options: Options) -> Bool {
  // What's checked is what the two files hold, less the volumes that are named. The report and the
  // answer both come from that.
  claim if succeeds {
    any io.read(cell_path, _) returned cell_source {
      any io.read_text(runbook_path, _) returned runbook_source {
        cell_path == options.cell.path()
          and runbook_path == options.runbook.path()
          and cell_file.parse(cell_source) returns whole
          and setup.leave_out(whole, options.names_to_leave_out()) returns this_run
          and runbook_file.parse(runbook_source, whole.tools) returns steps
          and any review.check_runbook(checked_cell, checked_steps) returned verdicts {
            identical(checked_cell, this_run.cell)
              and identical(checked_steps, steps)
              and io.printed() == report.render(whole.margin, verdicts, this_run.left_out).bytes
              and result == verdicts.all(verdict => verdict.is_approved())
          }
      }
    }
  }

  // No report, or part of one, comes from checking the tools against nothing.
  claim before review.check_runbook(checked_cell, _) { checked_cell.volumes.size >= 1 }
  claim io.printed() == "".bytes or review.check_runbook returned _

  // Nor does one come from a runbook that has a zero byte, since that may have replaced a step.
  claim before io.write_stdout(_) {
    any io.read_text(path, _) returned source {
      path == options.runbook.path() and not source.has(0)
    }
  }

  // It only gives up for a reason, and prints no report on input that it can't use.
  claim (fails :bad_input(_))
    == (io.read failed _
      or io.read_text failed _
      or cell_file.parse failed _
      or setup.leave_out failed _
      or runbook_file.parse failed _)
  claim (fails :write_failed(_)) == (io.write_stdout failed _)
  claim if fails :bad_input(_) { io.write_stdout never called and io.printed() == "".bytes }

  Setup { cell, left_out } = set_up(read_cell(options.cell.path()), options.names_to_leave_out())
  verdicts = review.check_runbook(cell, read_steps(options.runbook.path(), cell))
  io.write_stdout(report.render(cell.margin, verdicts, left_out)) catch e {
    fail Failure.write_failed("the report is incomplete: {e.text()}")
  }

  verdicts.all(verdict => verdict.is_approved())
}

// Prints the message on standard error, with any control characters escaped, and returns the code.
fn report_error(exit_code: u8, message: Str) -> u8 {
  io.report(exit_code, "armcheck: {system.unquoted_line(message)}")
}

fn main() -> u8 {
  // The files and the names are those on the command line, and they're checked once.
  claim before run(options) {
    any cli.read<Options>(_, _, _, _, _) returned given { identical(options, given) }
  }

  claim cli.read<Options> called
  claim run.calls.size == if cli.read<Options> returned _ { 1 } else { 0 }

  // The exit code is 0 just when every step is approved, and 1 just when one is rejected.
  claim (result == 0) == (run returned true)
  claim (result == 1) == (run returned false)
  claim (result == 3) == (run failed :write_failed(_))
  claim result <= 3

  // Only --help can end the program early, and nothing else is printed on standard output.
  claim never uses Exit except [cli.read]
  claim never uses Stdout except [cli.read, cli.report, run]

  options = cli.read<Options>("armcheck") catch e { return cli.report(e) }
  is_approved = run(options) catch failure {
    return match failure {
      :bad_input(message) => report_error(2, message)
      :write_failed(message) => report_error(3, message)
    }
  }

  if is_approved { 0 } else { 1 }
}
