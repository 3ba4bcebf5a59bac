// How a runbook's text is read, and when it's refused.
import server/scenarios { CommandResult, run_command, write_file }
import ../main { with_files }
import ./fixtures { example_cell, refusal }

test "line endings may be mixed, and step numbers are reported as they're written" with scenarios {
  runbook = "\u{feff}# Weekly check\r\n010 at 0 0 0 rpy 0 0 0 attach ball\r"
    + "4.2\tat 1e3 0 0 rpy 0 0 0 # Through the sheet.\n\u{c}\n"
    + "12a at 1000 0 223 rpy 0 0 0\r\n10 at 0 0 223 rpy 0 0 0 detach ball"
  cell = `{"margin": 12.5,`
    + `"volumes": {"sheet": {"shape": "box", "size": [0.5, 400, 400], "at": [500, 0, 0]}},`
    + `"tools": {"ball": {"mount": {"at": [0, 0, 0]},`
    + `"parts": [{"shape": "sphere", "radius": 10, "at": [0, 0, 0]}]}}}`
  stdout = """
    Tools must stay more than 12.5 mm from every keep-out volume.

    Step 010: approved, carrying no tool
    Step 4.2: REJECTED, carrying ball
      ball and sheet: contact begins at 47.7% of the move, smallest clearance 0.00 mm
    Step 12a: approved, carrying ball
    Step 10: approved, carrying ball

    Runbook REJECTED: 3 of 4 steps approved.

    """

  with_files(runbook, cell, () => {
    expect run_command("runbook cell") == CommandResult { exit_code: 1, stdout }
  })
}

const probe_cell = `{"margin": 25,`
  + `"volumes": {"lamp": {"shape": "sphere", "radius": 50, "at": [0, 5000, 0]}},`
  + `"tools": {"probe": {"mount": {"at": [0, 0, 0]}, "tip": {"at": [0, 0, 600]},`
  + `"parts": [{"shape": "sphere", "radius": 10, "at": [0, 0, 600]}]}}}`

fn expect_refusal(later_lines: Str, message: Str) {
  with_files("1 at 0 0 0 rpy 0 0 0 attach probe\n{later_lines}", probe_cell, () => {
    expect run_command("runbook cell") == refusal("runbook: {message}")
  })
}

test "a tip's move that isn't whole is refused for that, before its bad number" with scenarios {
  expect_refusal(
    "2 tip probe by x 0 0 rpy 0 0\n",
    "line 2: 'tip TOOL' needs 'at X Y Z rpy ROLL PITCH YAW' or 'by X Y Z [rpy ROLL PITCH YAW]'",
  )
}

test "a line's first bad number comes before the rest of its mistakes" with scenarios {
  expect_refusal(
    "2 at 0 0 1,5 rpy 0 1000001 0 attach drill\n",
    "line 2: expected a number from -1000000 to 1000000, but found '1,5'",
  )
}

test "the earliest line's mistake comes first, and blank lines and comments count" with scenarios {
  expect_refusal(
    "\n# Reseat it.\n2 detach probe attach probe\n2 detach probe\n",
    "line 4: 'probe' is changed twice in one step",
  )
}

test "a line separator in a comment can't hide a step" with scenarios {
  expect_refusal(
    "2 at 0 100 0 rpy 0 0 0 # Nearer.\u{2028}3 at 0 5000 -600 rpy 0 0 0\n",
    "line 2: a comment has an unusual line break, which could hide a step",
  )
}

test "a runbook that isn't UTF-8 is refused, and not read in part" with scenarios {
  with_files("", example_cell, () => {
    write_file("runbook", concat(["1 at 0 0 0 rpy 0 0 0 # 90", [0xb0], "\n2 attach probe\n"]))
    result = run_command("runbook cell")
    expect result.exit_code == 2 and result.stdout.is_empty()
  })
}

fn refused_as_damaged(line_number: Int) -> CommandResult {
  refusal("runbook: line {line_number}: there is a zero byte, so the file may be damaged")
}

test "zero bytes that begin in a comment can't swallow a step" with scenarios {
  whole = """
    1 at 600 0 1150 rpy 0 90 -60 attach probe # ready
    2 at 600 0 1150 rpy 0 90 60 # swing
    3 detach probe
    """

  lost = "ready\n2 at 600 0 1150 rpy 0 90 60 # "
  with_files(whole, example_cell, () => {
    expect run_command("runbook cell").exit_code == 1
    write_file("runbook", whole.replace(lost, "\u{0}".repeat(lost.size)))
    expect run_command("runbook cell") == refused_as_damaged(1)
  })
}

test "a zero byte comes after a mistake on an earlier line, and before any other" with scenarios {
  runbook = "# Weekly\tinspection, 90° first\r\n1 at 600 0 1150 rpy 0 90 -60 attach probe\r\n"
    + "2 attach drill # \u{0}\r\n3 attach drill\r\n"
  with_files(runbook, example_cell, () => {
    expect run_command("runbook cell") == refused_as_damaged(3)
    write_file("runbook", "1 at 600 0 1150 rpy 0 90 -60 attach drill\n# \u{0}\u{0}\u{0}\u{0}")
    expect run_command("runbook cell")
      == refusal("runbook: line 1: the cell has no tool named 'drill'")
  })
}

test "a runbook that isn't UTF-8 is refused for that, even after a zero byte" with scenarios {
  with_files("", example_cell, () => {
    write_file("runbook", concat(["1 at 0 0 0 rpy 0 0 0 # \u{0}\n2 attach probe # 90", [0xb0]]))
    expect run_command("runbook cell") == refusal("runbook: it isn't UTF-8 text")
  })
}
