// The files that several subjects' tests share, and the results that they expect.
import parsing/cell_file
import parsing/runbook_file
import reporting/report
import server/scenarios { CommandResult }
import sweep/review

pub const example_cell: Str = embed "../../examples/cell.json"
pub const example_runbook: Str = embed "../../examples/inspection.runbook"
pub const probing_runbook: Str = embed "../../examples/probing.runbook"
pub const half_turn_runbook: Str = embed "../../examples/half_turn.runbook"

// Returns a cell with the given volumes, and one tool, which is a ball at the flange.
pub fn cell_with_ball(volumes: Str) -> Text {
  ball =
    `{"mount": {"at": [0, 0, 0]}, "parts": [{"shape": "sphere", "radius": 20, "at": [0, 0, 0]}]}`
  "\{\"margin\": 25, \"volumes\": {volumes}, \"tools\": \{\"ball\": {ball}}}"
}

pub const move_with_ball = "10 at 0 0 0 rpy 0 0 0 attach ball\n20 at 1000 0 0 rpy 0 0 0\n"
pub const move_without_tools = "10 at 0 0 0 rpy 0 0 0\n20 at 1000 0 0 rpy 0 0 0\n"

pub const one_wall = `{"wall": {"shape": "box", "size": [10, 500, 500], "at": [500, 0, 0]}}`

// Returns a cell with the given volumes and three tools. The probe's tip is 650 mm along the
// flange's z axis, the torch's is off to one side and turned, and the camera has none.
pub fn cell_with_tips(volumes: Str) -> Text {
  probe = `{"mount": {"at": [0, 0, 50]}, "tip": {"at": [0, 0, 600]}, "parts": [`
    + `{"shape": "cylinder", "radius": 30, "length": 100, "at": [0, 0, 50]},`
    + `{"shape": "cylinder", "radius": 5, "length": 500, "at": [0, 0, 350]}]}`
  torch = `{"mount": {"at": [0, 0, 100], "rpy": [0, 0, 90]},`
    + `"tip": {"at": [100, 0, 200], "rpy": [0, 90, 0]},`
    + `"parts": [{"shape": "sphere", "radius": 10, "at": [100, 0, 200]}]}`
  camera =
    `{"mount": {"at": [-90, 0, 0]}, "parts": [{"shape": "sphere", "radius": 40, "at": [0, 0, 0]}]}`
  tools = "\"probe\": {probe}, \"torch\": {torch}, \"camera\": {camera}"
  "\{\"margin\": 25, \"volumes\": {volumes}, \"tools\": \{{tools}}}"
}

pub fn refusal(message: Str) -> CommandResult {
  CommandResult { exit_code: 2, stderr: "armcheck: {message}\n" }
}

// The result of a run that reports these lines, with a margin of 25.
pub fn reported(
  exit_code: u8,
  step_lines: [Str],
  summary: Str,
  left_out: [Str] = [],
) -> CommandResult {
  var heading = "Tools must stay more than 25 mm from every keep-out volume.\n"
  for name in left_out { heading.add("Left out of this check: {name}\n") }
  CommandResult { exit_code, stdout: "{heading}\n{step_lines.join("\n")}\n\n{summary}\n" }
}

// Checks two files without running main, for tests that need exact figures or very many runs.
pub fn verdicts_on(runbook: Str, cell_json: Str) -> List<review.Verdict> {
  cell = cell_file.parse(cell_json)
  review.check_runbook(cell, runbook_file.parse(runbook, cell.tools))
}

pub fn says_half_turn(verdict: review.Verdict) -> Bool {
  report.render(0.0, [verdict]).lines()[2].ends_with("; a half turn, checked both ways around")
}
