// How a runbook's text is read, and when it's refused.
import server/scenarios { CommandResult, run_command, write_file }
import ../main { with_files }
import ./fixtures { example_cell, refusal }

test "a runbook that isn't UTF-8 is refused, and not read in part" with scenarios {
  with_files("", example_cell, () => {
    write_file("runbook", concat(["1 at 0 0 0 rpy 0 0 0 # 90", [0xb0], "\n2 attach probe\n"]))
    result = run_command("runbook cell")
    expect result.exit_code == 2 and result.stdout.is_empty()
  })
}

fn refused_as_damaged(line_number: Int) -> CommandResult {
  refusal("runbook: line {line_number}: there is a zero byte, so the file may be damaged")
}

test "zero bytes that begin in a comment can't swallow a step" with scenarios {
  whole = """
    1 at 600 0 1150 rpy 0 90 -60 attach probe # ready
    2 at 600 0 1150 rpy 0 90 60 # swing
    3 detach probe
    """

  lost = "ready\n2 at 600 0 1150 rpy 0 90 60 # "
  with_files(whole, example_cell, () => {
    expect run_command("runbook cell").exit_code == 1
    write_file("runbook", whole.replace(lost, "\u{0}".repeat(lost.size)))
    expect run_command("runbook cell") == refused_as_damaged(1)
  })
}

test "a zero byte comes after a mistake on an earlier line, and before any other" with scenarios {
  runbook = "# Weekly\tinspection, 90° first\r\n1 at 600 0 1150 rpy 0 90 -60 attach probe\r\n"
    + "2 attach drill # \u{0}\r\n3 attach drill\r\n"
  with_files(runbook, example_cell, () => {
    expect run_command("runbook cell") == refused_as_damaged(3)
    write_file("runbook", "1 at 600 0 1150 rpy 0 90 -60 attach drill\n# \u{0}\u{0}\u{0}\u{0}")
    expect run_command("runbook cell")
      == refusal("runbook: line 1: the cell has no tool named 'drill'")
  })
}

test "a runbook that isn't UTF-8 is refused for that, even after a zero byte" with scenarios {
  with_files("", example_cell, () => {
    write_file("runbook", concat(["1 at 0 0 0 rpy 0 0 0 # \u{0}\n2 attach probe # 90", [0xb0]]))
    expect run_command("runbook cell") == refusal("runbook: it isn't UTF-8 text")
  })
}
