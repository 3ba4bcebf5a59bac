// The command line and the exit codes. The program's other rules are tested in end_to_end/, which
// has a file for each subject.
import server/scenarios { CommandResult, run_command, start_command, write_file }
import ./end_to_end/fixtures { example_cell, example_runbook, cell_with_ball, refusal }

// Runs `scene` on a simulated machine, where `run_command` runs the real main.
pub fn with_files(runbook: Str, cell: Str, scene: fn()) {
  scenarios.run(main, autostart: false, files: [("runbook", runbook), ("cell", cell)], scene)
}

test "help prints the usage and checks nothing, even when files are named" with scenarios {
  with_files(example_runbook, each(example_cell, cell_with_ball("\{}")), () => {
    usage = run_command("--help").stdout
    expect usage.contains("usage") and not usage.contains("Step ")
    expect usage.contains("--without VOLUME")
    expect run_command(each("-h", "runbook cell -h", "runbook cell --help", "-h runbook absent"))
      == CommandResult { exit_code: 0, stdout: usage }
    expect run_command("--without lamb -h") == CommandResult { exit_code: 0, stdout: usage }
  })
}

test "input that can't be used gives exit code 2, and no report" with scenarios {
  with_files(example_runbook + "70 attach drill\n", example_cell, () => {
    write_file("cut", example_cell[..16])
    write_file("negative", example_cell.replace("25", "-25"))
    expect run_command("runbook cell")
      == refusal("runbook: line 8: the cell has no tool named 'drill'")
    expect run_command("runbook negative") == refusal("negative: margin: must be from 0 to 1000000")
    expect run_command("runbook cut").stderr.starts_with("armcheck: cut: must be JSON")
    expect run_command(each("absent cell", "runbook absent"))
      == refusal("absent: no such file or folder")
    expect run_command("runbook").exit_code == 2
  })
}

test "a report that's lost doesn't pass the runbook" with scenarios {
  with_files("1 at 0 0 0 rpy 0 0 0", example_cell, () => {
    process = start_command("runbook cell")
    process.close_output()
    expect process.wait_for_exit(1m) == 3
  })
}
