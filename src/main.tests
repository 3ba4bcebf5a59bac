// These tests run the real main on a simulated machine.
import random
import server/scenarios { CommandResult, run_command, start_command, write_file }
import ./plain_sweep

const example_cell: Str = embed "../examples/cell.json"
const example_runbook: Str = embed "../examples/inspection.runbook"
const probing_runbook: Str = embed "../examples/probing.runbook"

fn with_files(runbook: Str, cell: Str, scene: fn()) {
  scenarios.run(main, autostart: false, files: [("runbook", runbook), ("cell", cell)], scene)
}

// Step 20's contact begins 12.51 degrees short of the column, where 600 sin(angle) = 100 + 25 + 5.
// In step 50, the camera's top is at a height of 1270, and the lamp's bottom at 1280.
test "the example" with scenarios {
  stdout = """
    Tools must stay more than 25 mm from every keep-out volume.

    Step 10: approved, carrying no tool
    Step 20: REJECTED, carrying probe
      probe and column: contact begins at 39.6% of the move, smallest clearance 0.00 mm
    Step 30: approved, carrying probe
    Step 40: approved, carrying probe, camera
    Step 50: REJECTED, carrying probe, camera
      camera and lamp: contact begins at 28.0% of the move, smallest clearance 10.00 mm
    Step 60: approved, carrying camera

    Runbook REJECTED: 4 of 6 steps approved.

    """

  with_files(example_runbook, example_cell, () => {
    expect run_command("runbook cell") == CommandResult { exit_code: 1, stdout }
  })
}

fn refusal(message: Str) -> CommandResult {
  CommandResult { exit_code: 2, stderr: "armcheck: {message}\n" }
}

test "input that can't be used gives exit code 2, and no report" with scenarios {
  with_files(example_runbook + "70 attach drill\n", example_cell, () => {
    write_file("cut", example_cell[..16])
    write_file("negative", example_cell.replace("25", "-25"))
    expect run_command("runbook cell")
      == refusal("runbook: line 8: the cell has no tool named 'drill'")
    expect run_command("runbook negative") == refusal("negative: margin: must be from 0 to 1000000")
    expect run_command("runbook cut").stderr.starts_with("armcheck: cut: must be JSON")
    expect run_command(each("absent cell", "runbook absent"))
      == refusal("absent: no such file or folder")
    expect run_command("runbook").exit_code == 2
  })
}

// Returns a cell with the given volumes, and one tool, which is a ball at the flange.
fn cell_with_tip(volumes: Str) -> Text {
  tip =
    `{"mount": {"at": [0, 0, 0]}, "parts": [{"shape": "sphere", "radius": 20, "at": [0, 0, 0]}]}`
  "\{\"margin\": 25, \"volumes\": {volumes}, \"tools\": \{\"tip\": {tip}}}"
}

const move_with_tip = "10 at 0 0 0 rpy 0 0 0 attach tip\n20 at 1000 0 0 rpy 0 0 0\n"
const move_without_tools = "10 at 0 0 0 rpy 0 0 0\n20 at 1000 0 0 rpy 0 0 0\n"

test "a cell with no keep-out volume is refused, whatever the runbook holds" with scenarios {
  runbook = each(move_with_tip, move_without_tools, example_runbook, "", "not a step")
  cells: List<Text> = [
    cell_with_tip("\{}"),
    "\{\n  \"tools\": \{},\n  \"volumes\": \{\n  },\n  \"margin\": 0\n}\n",
  ]

  with_files(runbook, each(cells), () => {
    name = each("cell", "./cell")
    expect run_command("runbook {name}")
      == refusal("{name}: volumes: must have at least one keep-out volume")
  })
}

// The result of a run that reports these lines, with a margin of 25.
fn reported(exit_code: u8, step_lines: [Str], summary: Str) -> CommandResult {
  heading = "Tools must stay more than 25 mm from every keep-out volume."
  CommandResult { exit_code, stdout: "{heading}\n\n{step_lines.join("\n")}\n\n{summary}\n" }
}

test "one volume is enough, however far it is from the arm" with scenarios {
  cell = cell_with_tip(`{"far post": {"shape": "sphere", "radius": 1, "at": [0, 900000, 0]}}`)
  lines = ["Step 10: approved, carrying no tool", "Step 20: approved, carrying tip"]
  with_files(move_with_tip, cell, () => {
    expect run_command("runbook cell")
      == reported(0, lines, "Runbook approved: 2 of 2 steps approved.")
  })
}

const one_wall = `{"wall": {"shape": "box", "size": [10, 500, 500], "at": [500, 0, 0]}}`

test "a cell may have no tools, and a runbook may attach none" with scenarios {
  cell = each("\{\"margin\": 25, \"volumes\": {one_wall}, \"tools\": \{}}", cell_with_tip(one_wall))
  lines = ["Step 10: approved, carrying no tool", "Step 20: approved, carrying no tool"]
  with_files(move_without_tools, cell, () => {
    expect run_command("runbook cell")
      == reported(0, lines, "Runbook approved: 2 of 2 steps approved.")
  })
}

test "a tool that's mounted exactly at the margin rejects its step" with scenarios {
  lines = [
    "Step 10: REJECTED, carrying no tool",
    "  tip and wall: contact begins as the tool is mounted, smallest clearance 25.00 mm",
  ]

  with_files("10 at 450 0 0 rpy 0 0 0 attach tip\n", cell_with_tip(one_wall), () => {
    expect run_command("runbook cell")
      == reported(1, lines, "Runbook REJECTED: 0 of 1 step approved.")
  })
}

test "a half turn is rejected if only the other way around is blocked" with scenarios {
  cell = cell_with_tip(`{"lamp": {"shape": "sphere", "radius": 30, "at": [0, -500, 0]}}`)
    .replace(`"mount": {"at": [0, 0, 0]}`, `"mount": {"at": [500, 0, 0]}`)
  lines = [
    "Step 10: approved, carrying no tool",
    "Step 20: REJECTED, carrying tip; a half turn, checked both ways around",
    "  tip and lamp: contact begins at 45.2% of the move, smallest clearance 0.00 mm",
  ]

  with_files("10 at 0 0 0 rpy 0 0 0 attach tip\n20 at 0 0 0 rpy 0 0 180\n", cell, () => {
    expect run_command("runbook cell")
      == reported(1, lines, "Runbook REJECTED: 1 of 2 steps approved.")
  })
}

test "help prints the usage and checks nothing, even when files are named" with scenarios {
  with_files(example_runbook, each(example_cell, cell_with_tip("\{}")), () => {
    usage = run_command("--help").stdout
    expect usage.contains("usage") and not usage.contains("Step ")
    expect usage.contains("--without VOLUME")
    expect run_command(each("-h", "runbook cell -h", "runbook cell --help", "-h runbook absent"))
      == CommandResult { exit_code: 0, stdout: usage }
    expect run_command("--without lamb -h") == CommandResult { exit_code: 0, stdout: usage }
  })
}

test "a runbook that isn't UTF-8 is refused, and not read in part" with scenarios {
  with_files("", example_cell, () => {
    write_file("runbook", concat(["1 at 0 0 0 rpy 0 0 0 # 90", [0xb0], "\n2 attach probe\n"]))
    result = run_command("runbook cell")
    expect result.exit_code == 2 and result.stdout.is_empty()
  })
}

fn refused_as_damaged(line_number: Int) -> CommandResult {
  refusal("runbook: line {line_number}: there is a zero byte, so the file may be damaged")
}

test "zero bytes that begin in a comment can't swallow a step" with scenarios {
  whole = """
    1 at 600 0 1150 rpy 0 90 -60 attach probe # ready
    2 at 600 0 1150 rpy 0 90 60 # swing
    3 detach probe
    """

  lost = "ready\n2 at 600 0 1150 rpy 0 90 60 # "
  with_files(whole, example_cell, () => {
    expect run_command("runbook cell").exit_code == 1
    write_file("runbook", whole.replace(lost, "\u{0}".repeat(lost.size)))
    expect run_command("runbook cell") == refused_as_damaged(1)
  })
}

test "a zero byte comes after a mistake on an earlier line, and before any other" with scenarios {
  runbook = "# Weekly\tinspection, 90° first\r\n1 at 600 0 1150 rpy 0 90 -60 attach probe\r\n"
    + "2 attach drill # \u{0}\r\n3 attach drill\r\n"
  with_files(runbook, example_cell, () => {
    expect run_command("runbook cell") == refused_as_damaged(3)
    write_file("runbook", "1 at 600 0 1150 rpy 0 90 -60 attach drill\n# \u{0}\u{0}\u{0}\u{0}")
    expect run_command("runbook cell")
      == refusal("runbook: line 1: the cell has no tool named 'drill'")
  })
}

test "a runbook that isn't UTF-8 is refused for that, even after a zero byte" with scenarios {
  with_files("", example_cell, () => {
    write_file("runbook", concat(["1 at 0 0 0 rpy 0 0 0 # \u{0}\n2 attach probe # 90", [0xb0]]))
    expect run_command("runbook cell") == refusal("runbook: it isn't UTF-8 text")
  })
}

test "a report that's lost doesn't pass the runbook" with scenarios {
  with_files("1 at 0 0 0 rpy 0 0 0", example_cell, () => {
    process = start_command("runbook cell")
    process.close_output()
    expect process.wait_for_exit(1m) == 3
  })
}

// A rail along x, with a wall across it at x = 500. The low tool runs into the wall, and comes
// within the margin from x = 450 to 550. The high tool passes over it.
const rail_cell = """
  \{
    "margin": 30,
    "volumes": \{"wall": \{"shape": "box", "size": [20, 400, 400], "at": [500, 0, 0]}},
    "tools": \{
      "low": \{"mount": \{"at": [0, 0, 0]}, "parts": [\{"shape": "sphere", "radius": 10, "at": [0, 0, 0]}]},
      "high": \{"mount": \{"at": [0, 0, 241]}, "parts": [\{"shape": "sphere", "radius": 10, "at": [0, 0, 0]}]}
    }
  }
  """

table Stop | x: Int {
  far_left | 0
  left     | 200
  right    | 1000
}

data RailStep { stop: Stop, changes_low: Bool, changes_high: Bool }
type RailSteps = List<RailStep> where 1 <= it.size <= 12

test "the report matches a plain model of a rail" (steps: RailSteps) with scenarios {
  var runbook = "", stdout = "Tools must stay more than 30 mm from every keep-out volume.\n\n"
  var carried = List<Text>(), x = steps[0].stop.x, approved = 0
  for index, step in steps {
    number = (index * 7 + 5) % 13  // These differ, and aren't in order.
    is_blocked = carried.has("low") and (x < 500) != (step.stop.x < 500)
    outcome = if is_blocked { "REJECTED" } else { "approved" }
    tools = if carried.is_empty() { "no tool" } else { carried.join(", ") }
    stdout.add("Step {number}: {outcome}, carrying {tools}\n")
    if is_blocked {
      percent = F64((x - 500).abs() - 50) * 100.0 / F64((x - step.stop.x).abs())
      onset = "contact begins at {(percent - 0.001).to_fixed(1)}% of the move"
      stdout.add("  low and wall: {onset}, smallest clearance 0.00 mm\n")
    } else {
      approved += 1
    }

    x = step.stop.x
    runbook.add("\n{number} at {x} 0 0 rpy 0 0 0")
    for (tool, is_changed) in [("low", step.changes_low), ("high", step.changes_high)] {
      if not is_changed { continue }
      runbook.add(if carried.has(tool) { " detach {tool}" } else { " attach {tool}" })
      if carried.find(tool) is some(at) { carried.remove(at) } else { carried.push(tool) }
    }
  }

  (word, exit_code) = if approved == steps.size { ("approved", 0) } else { ("REJECTED", 1) }
  stdout.add("\nRunbook {word}: {approved} of {steps.size.with_noun("step", "steps")} approved.\n")
  with_files(runbook, rail_cell, () => {
    expect run_command("runbook cell") == CommandResult { exit_code, stdout }
  })
}

test "a runbook can't end by mounting a tool inside a volume" with scenarios {
  with_files("1 at 500 0 0 rpy 0 0 0 attach low", rail_cell, () => {
    result = run_command("runbook cell")
    expect result.exit_code == 1
    expect result.stdout.lines()[2..4] == [
      "Step 1: REJECTED, carrying no tool",
      "  low and wall: contact begins as the tool is mounted, smallest clearance 0.00 mm",
    ]
  })
}

test "the example of moves at a tip" with scenarios {
  lines = [
    "Step 10: approved, carrying no tool",
    "Step 20: approved, carrying probe; guided by the tip of probe",
    "Step 30: approved, carrying probe; guided by the tip of probe",
    "Step 40: approved, carrying probe; guided by the tip of probe",
  ]

  with_files(probing_runbook, example_cell, () => {
    expect run_command("runbook cell")
      == reported(0, lines, "Runbook approved: 4 of 4 steps approved.")
  })
}

// Returns a cell with the given volumes and three tools. The probe's tip is 650 mm along the
// flange's z axis, the torch's is off to one side and turned, and the camera has none.
fn cell_with_guides(volumes: Str) -> Text {
  probe = `{"mount": {"at": [0, 0, 50]}, "tip": {"at": [0, 0, 600]}, "parts": [`
    + `{"shape": "cylinder", "radius": 30, "length": 100, "at": [0, 0, 50]},`
    + `{"shape": "cylinder", "radius": 5, "length": 500, "at": [0, 0, 350]}]}`
  torch = `{"mount": {"at": [0, 0, 100], "rpy": [0, 0, 90]},`
    + `"tip": {"at": [100, 0, 200], "rpy": [0, 90, 0]},`
    + `"parts": [{"shape": "sphere", "radius": 10, "at": [100, 0, 200]}]}`
  camera =
    `{"mount": {"at": [-90, 0, 0]}, "parts": [{"shape": "sphere", "radius": 40, "at": [0, 0, 0]}]}`
  tools = "\"probe\": {probe}, \"torch\": {torch}, \"camera\": {camera}"
  "\{\"margin\": 25, \"volumes\": {volumes}, \"tools\": \{{tools}}}"
}

test "a tip's path differs from the flange's between the same two poses" with scenarios {
  volumes = `{"hose": {"shape": "cylinder", "radius": 20, "length": 1000,`
    + `"at": [1120, 0, 380], "rpy": [90, 0, 0]},`
    + `"lamp": {"shape": "sphere", "radius": 70, "at": [450, 0, 1050]}}`
  runbook = """
    10 at 350 0 500 rpy 0 90 0 attach probe
    20 tip probe at 1000 0 500 rpy 0 180 0  # The probe swings upright about its still tip.
    30 at 350 0 500 rpy 0 90 0 attach camera  # The same two poses, but the flange travels straight.
    40 tip probe at 1000 0 500 rpy 0 180 0  # As step 20, but the camera rides along.
    """

  lines = [
    "Step 10: approved, carrying no tool",
    "Step 20: approved, carrying probe; guided by the tip of probe",
    "Step 30: REJECTED, carrying probe",
    "  probe and hose: contact begins at 21.2% of the move, smallest clearance 0.00 mm",
    "Step 40: REJECTED, carrying probe, camera; guided by the tip of probe",
    "  camera and lamp: contact begins at 36.0% of the move, smallest clearance 11.62 mm",
  ]

  with_files(runbook, cell_with_guides(volumes), () => {
    expect run_command("runbook cell")
      == reported(1, lines, "Runbook REJECTED: 2 of 4 steps approved.")
  })
}

test "a half turn about a tip has to be clear both ways around" with scenarios {
  volumes = `{"post": {"shape": "sphere", "radius": 50, "at": [1000, -670, 500]}}`
  runbook = """
    10 at 350 0 500 rpy 0 90 0 attach probe
    20 tip probe at 1000 0 500 rpy 0 90 180  # A half turn about the tip.
    30 tip probe by 0 0 0 rpy 180 0 0  # And another, back to the pose of step 10.
    40 tip probe at 1000 0 500 rpy 0 90 -179  # The shorter way keeps off the post.
    """

  lines = [
    "Step 10: approved, carrying no tool",
    "Step 20: REJECTED, carrying probe; guided by the tip of probe; a half turn, checked both ways around",
    "  probe and post: contact begins at 47.0% of the move, smallest clearance 19.25 mm",
    "Step 30: REJECTED, carrying probe; guided by the tip of probe; a half turn, checked both ways around",
    "  probe and post: contact begins at 47.0% of the move, smallest clearance 19.25 mm",
    "Step 40: approved, carrying probe; guided by the tip of probe",
  ]

  with_files(runbook, cell_with_guides(volumes), () => {
    expect run_command("runbook cell")
      == reported(1, lines, "Runbook REJECTED: 2 of 4 steps approved.")
  })
}

test "a turn of exactly 179.99 degrees has to be clear both ways around" with scenarios {
  runbook = "1 at 600 0 1150 rpy 0 90 50 attach probe\n2 at 600 0 1150 rpy 0 90 229.99\n"
  lines = [
    "Step 1: approved, carrying no tool",
    "Step 2: REJECTED, carrying probe; a half turn, checked both ways around",
    "  probe and column: contact begins at 20.8% of the move, smallest clearance 0.00 mm",
  ]

  with_files(runbook, example_cell, () => {
    expect run_command("runbook cell")
      == reported(1, lines, "Runbook REJECTED: 1 of 2 steps approved.")
  })
}

test "so does a turn of 180.01 degrees, but not one of 179.989" with scenarios {
  runbook = """
    1 at 600 0 1150 rpy 0 90 -58 attach probe
    2 at 600 0 1150 rpy 0 90 122.01  # The shorter way is 179.99 back.
    3 at 600 0 1150 rpy 0 90 301.999  # 179.989 on is no half turn.
    """

  lines = [
    "Step 1: approved, carrying no tool",
    "Step 2: REJECTED, carrying probe; a half turn, checked both ways around",
    "  probe and column: contact begins at 25.3% of the move, smallest clearance 0.00 mm",
    "Step 3: approved, carrying probe",
  ]

  with_files(runbook, example_cell, () => {
    expect run_command("runbook cell")
      == reported(1, lines, "Runbook REJECTED: 2 of 3 steps approved.")
  })
}

test "a turn of exactly 179.99 degrees about a tip has to be clear both ways too" with scenarios {
  runbook = "1 at 1500 -640 1150 rpy 0 90 97 attach probe\n2 tip probe by 0 0 0 rpy -179.99 0 0\n"
  lines = [
    "Step 1: approved, carrying no tool",
    "Step 2: REJECTED, carrying probe; guided by the tip of probe; a half turn, checked both ways around",
    "  probe and column: contact begins at 33.1% of the move, smallest clearance 0.00 mm",
  ]

  with_files(runbook, example_cell, () => {
    expect run_command("runbook cell")
      == reported(1, lines, "Runbook REJECTED: 1 of 2 steps approved.")
  })
}

test "a half turn's line says so, and a pose on the way picks the direction" with scenarios {
  runbook = """
    1 at 600 0 1150 rpy 0 90 90 attach probe
    2 at 600 0 1150 rpy 0 90 269.995
    3 at 600 0 1150 rpy 0 90 180  # A pose on the way picks the direction.
    4 at 600 0 1150 rpy 0 90 90
    """

  lines = [
    "Step 1: approved, carrying no tool",
    "Step 2: REJECTED, carrying probe; a half turn, checked both ways around",
    "  probe and column: contact begins at 43.0% of the move, smallest clearance 0.00 mm",
    "Step 3: approved, carrying probe",
    "Step 4: approved, carrying probe",
  ]

  with_files(runbook, example_cell, () => {
    expect run_command("runbook cell")
      == reported(1, lines, "Runbook REJECTED: 3 of 4 steps approved.")
  })
}

test "an approved half turn says so too, but only if it carries a tool" with scenarios {
  runbook = """
    1 at -600 -600 1500 rpy 0 180 0
    2 at -600 -600 1500 rpy 0 180 180 attach probe  # A half turn, but nothing is carried yet.
    3 tip probe by 0 0 0 rpy 0 0 180 attach camera
    4 tip probe by 0 0 0 rpy 0 0 270  # Back by 90°.
    5 at -600 -600 1500 rpy 0 180 270 detach probe detach camera
    6 at -600 -600 1500 rpy 0 180 90
    """

  lines = [
    "Step 1: approved, carrying no tool",
    "Step 2: approved, carrying no tool",
    "Step 3: approved, carrying probe; guided by the tip of probe; a half turn, checked both ways around",
    "Step 4: approved, carrying probe, camera; guided by the tip of probe",
    "Step 5: approved, carrying probe, camera; a half turn, checked both ways around",
    "Step 6: approved, carrying no tool",
  ]

  with_files(runbook, example_cell, () => {
    expect run_command("runbook cell")
      == reported(0, lines, "Runbook approved: 6 of 6 steps approved.")
  })
}

test "after a tip's move, tools are changed where the flange ends up" with scenarios {
  volumes = `{"clamp": {"shape": "sphere", "radius": 50, "at": [410, -200, -300]},`
    + `"pipe": {"shape": "sphere", "radius": 20, "at": [500, -365, 0]}}`
  runbook = """
    10 at 0 0 0 rpy 0 0 0 attach torch
    20 tip torch at 500 0 0 rpy 0 90 90  # The flange ends at 500 -100 -300, unturned.
    30 attach camera
    40 detach camera
    50 tip torch by 0 0 -320 detach torch  # Backs out along the tip's own axis, the cell's y.
    60 attach torch
    """

  lines = [
    "Step 10: approved, carrying no tool",
    "Step 20: approved, carrying torch; guided by the tip of torch",
    "Step 30: REJECTED, carrying torch",
    "  camera and clamp: contact begins as the tool is mounted, smallest clearance 10.00 mm",
    "Step 40: REJECTED, carrying torch, camera",
    "  camera and clamp: contact begins at 0.0% of the move, smallest clearance 10.00 mm",
    "Step 50: REJECTED, carrying torch; guided by the tip of torch",
    "  torch and pipe: contact begins at 96.9% of the move, smallest clearance 15.00 mm",
    "Step 60: REJECTED, carrying no tool",
    "  torch and pipe: contact begins as the tool is mounted, smallest clearance 15.00 mm",
  ]

  with_files(runbook, cell_with_guides(volumes), () => {
    expect run_command("runbook cell")
      == reported(1, lines, "Runbook REJECTED: 2 of 6 steps approved.")
  })
}

test "each tip's line begins where the step before left that tip" with scenarios {
  volumes = `{"pipe": {"shape": "sphere", "radius": 20, "at": [-200, 460, 300]}}`
  runbook = """
    10 at 0 0 0 rpy 0 0 0 attach probe attach torch
    20 tip torch by 0 200 0 rpy 0 0 90  # The shift is along the axes from before the turn.
    30 tip torch by 0 0 320
    40 tip probe by 0 0 -100  # This line begins wherever step 30 left the probe's tip.
    50 at 0 0 0 rpy 0 0 0
    """

  lines = [
    "Step 10: approved, carrying no tool",
    "Step 20: approved, carrying probe, torch; guided by the tip of torch",
    "Step 30: REJECTED, carrying probe, torch; guided by the tip of torch",
    "  torch and pipe: contact begins at 95.3% of the move, smallest clearance 10.00 mm",
    "Step 40: REJECTED, carrying probe, torch; guided by the tip of probe",
    "  torch and pipe: contact begins at 0.0% of the move, smallest clearance 10.00 mm",
    "Step 50: approved, carrying probe, torch",
  ]

  with_files(runbook, cell_with_guides(volumes), () => {
    expect run_command("runbook cell")
      == reported(1, lines, "Runbook REJECTED: 3 of 5 steps approved.")
  })
}

test "a probe tilts about its tip just above a table" with scenarios {
  volumes = `{"table": {"shape": "box", "size": [800, 800, 100], "at": [1000, 0, 420]}}`
  runbook = """
    10 at 600 0 1500 rpy 0 180 0 attach probe attach camera
    20 tip probe at 1000 0 600 rpy 0 180 0
    30 tip probe by 0 0 100  # Down to 30 mm above the table.
    40 tip probe by 0 0 0 rpy 0 40 0
    50 tip probe by 0 0 0 rpy 0 -80 0  # With the flange on a straight line, this would gouge the table.
    60 tip probe by 0 0 -200 detach probe
    70 at 600 0 1500 rpy 0 180 0 detach camera
    """

  lines = [
    "Step 10: approved, carrying no tool",
    "Step 20: approved, carrying probe, camera; guided by the tip of probe",
    "Step 30: approved, carrying probe, camera; guided by the tip of probe",
    "Step 40: approved, carrying probe, camera; guided by the tip of probe",
    "Step 50: approved, carrying probe, camera; guided by the tip of probe",
    "Step 60: approved, carrying probe, camera; guided by the tip of probe",
    "Step 70: approved, carrying camera",
  ]

  with_files(runbook, cell_with_guides(volumes), () => {
    expect run_command("runbook cell")
      == reported(0, lines, "Runbook approved: 7 of 7 steps approved.")
  })
}

test "a step that can't be guided by its tip gets exit code 2, and no report" with scenarios {
  (rest, message) = each(
    ("\n20 tip probe at 0 0 900 rpy 0 0 0 attach probe", "line 2: 'probe' isn't attached"),
    ("attach probe attach camera\n20 tip camera by 0 0 100", "line 2: 'camera' has no tip"),
    (
      "attach probe\n20 tip probe by 600000 0 0\n30 tip probe by 600000 0 0",
      "line 3: the flange would end out of range",
    ),
  )

  cell = cell_with_guides(`{"lamp": {"shape": "sphere", "radius": 50, "at": [0, 5000, 0]}}`)
  with_files("10 at 0 0 0 rpy 0 0 0 {rest}\n", cell, () => {
    expect run_command("runbook cell") == refusal("runbook: {message}")
  })
}

// The result of a run that leaves out these volumes and reports these lines, with a margin of 25.
fn reported_without(
  left_out: [Str],
  exit_code: u8,
  step_lines: [Str],
  summary: Str,
) -> CommandResult {
  var heading = "Tools must stay more than 25 mm from every keep-out volume.\n"
  for name in left_out { heading.add("Left out of this check: {name}\n") }
  CommandResult { exit_code, stdout: "{heading}\n{step_lines.join("\n")}\n\n{summary}\n" }
}

test "a volume that's left out rejects no step, and the others still do" with scenarios {
  lines = [
    "Step 10: approved, carrying no tool",
    "Step 20: REJECTED, carrying probe",
    "  probe and column: contact begins at 39.6% of the move, smallest clearance 0.00 mm",
    "Step 30: approved, carrying probe",
    "Step 40: approved, carrying probe, camera",
    "Step 50: approved, carrying probe, camera",
    "Step 60: approved, carrying camera",
  ]

  summary = "Runbook REJECTED: 5 of 6 steps approved, with 1 volume left out."
  with_files(example_runbook, example_cell, () => {
    command = each(
      "runbook cell --without lamp",
      "runbook --without lamp cell",
      "--without=lamp runbook cell",
    )
    expect run_command(command) == reported_without(["lamp"], 1, lines, summary)
  })
}

test "a runbook is approved once all that's in its way is left out" with scenarios {
  lines = [
    "Step 10: approved, carrying no tool",
    "Step 20: approved, carrying probe",
    "Step 30: approved, carrying probe",
    "Step 40: approved, carrying probe, camera",
    "Step 50: approved, carrying probe, camera",
    "Step 60: approved, carrying camera",
  ]

  summary = "Runbook approved: 6 of 6 steps approved, with 2 volumes left out."
  with_files(example_runbook, example_cell, () => {
    expect run_command("--without lamp --without column runbook cell")
      == reported_without(["column", "lamp"], 0, lines, summary)
  })
}

const guarded_cell = `{"margin": 25, "volumes": {`
  + `"side guard": {"shape": "sphere", "radius": 10, "at": [0, 30, 0]},`
  + `"side": {"shape": "sphere", "radius": 10, "at": [500, 0, 0]},`
  + `"guard": {"shape": "sphere", "radius": 10, "at": [0, -40, 0]},`
  + `"crane": {"shape": "sphere", "radius": 10, "at": [0, 0, 9000]}},`
  + `"tools": {"probe": {"mount": {"at": [0, 0, 0]}, "tip": {"at": [500, 0, 0]},`
  + `"parts": [{"shape": "sphere", "radius": 10, "at": [0, 0, 0]}]}}}`

test "a name with a space is one name, and naming it twice is as naming it once" with scenarios {
  lines = [
    "Step 1: REJECTED, carrying no tool",
    "  probe and guard: contact begins as the tool is mounted, smallest clearance 20.00 mm",
    "Step 2: REJECTED, carrying probe",
    "  probe and guard: contact begins at 0.0% of the move, smallest clearance 20.00 mm",
    "  probe and side: contact begins at 45.5% of the move, smallest clearance 0.00 mm",
  ]

  summary = "Runbook REJECTED: 0 of 2 steps approved, with 1 volume left out."
  with_files("1 at 0 0 0 rpy 0 0 0 attach probe\n2 at 1000 0 0 rpy 0 0 0\n", guarded_cell, () => {
    expect run_command("runbook cell --without 'side guard' --without 'side guard'")
      == reported_without(["side guard"], 1, lines, summary)
  })
}

test "volumes that are left out are listed in the cell's order, near a tool or not" with scenarios {
  runbook = "1 at 0 0 0 rpy 0 0 0 attach probe\n2 tip probe by 0 0 0 rpy 0 0 90 detach probe\n"
  lines = [
    "Step 1: approved, carrying no tool",
    "Step 2: approved, carrying probe; guided by the tip of probe",
  ]

  summary = "Runbook approved: 2 of 2 steps approved, with 3 volumes left out."
  with_files(runbook, guarded_cell, () => {
    expect run_command("--without crane runbook cell --without 'side guard' --without guard")
      == reported_without(["side guard", "guard", "crane"], 0, lines, summary)
  })
}

test "a name is taken as it is, even if it looks like an option" with scenarios {
  name = each("-north", "--help", "--", "a,b", "a=b", " lamp ", "Lämpchen", "../x")
  with_files(example_runbook, example_cell.replace(`"lamp"`, "\"{name}\""), () => {
    expect run_command("--without '{name}' runbook cell").stdout.lines()[1..3]
      == ["Left out of this check: {name}", ""]
  })
}

test "the first unknown volume is refused, before any mistake in the runbook" with scenarios {
  with_files(
    each(example_runbook, "10 at 600 0 1150 rpy 0 90 -60 attach drill\n"),
    example_cell,
    () => {
      files = each("runbook cell", "absent cell")
      expect run_command("{files} --without lamp --without Column --without lamb")
        == refusal("the cell has no volume named 'Column'")
      expect run_command("{files} --without probe")
        == refusal("the cell has no volume named 'probe'")
      expect run_command("{files} --without ''") == refusal("the cell has no volume named ''")
    },
  )
}

test "a mistake in the cell file comes first, even in a volume that's left out" with scenarios {
  with_files(example_runbook, example_cell.replace(`"radius": 120`, `"radius": 0`), () => {
    write_file("bare", cell_with_tip("\{}"))
    name = each("lamp", "lamb")
    expect run_command("runbook cell --without {name}")
      == refusal("cell: volumes.lamp.radius: must be above 0, and at most 1000000")
    expect run_command("runbook bare --without {name}")
      == refusal("bare: volumes: must have at least one keep-out volume")
  })
}

test "--without needs a name" with scenarios {
  with_files(example_runbook, example_cell, () => {
    result = run_command(
      each(
        "runbook cell --without",
        "--without lamp runbook cell --without",
        "--without runbook cell",
        "runbook cell --without --without lamp",
      )
    )

    expect result.exit_code == 2 and result.stdout.is_empty()
  })
}

test "leaving out every volume is refused, whatever the runbook holds" with scenarios {
  refused = refusal("every volume is left out, but the cell must have at least one keep-out volume")
  with_files(each(example_runbook, move_with_tip, move_without_tools, ""), example_cell, () => {
    write_file("walled", cell_with_tip(one_wall))
    expect run_command("runbook cell --without lamp --without press --without column") == refused
    expect run_command("runbook walled --without wall --without wall") == refused
  })
}

const samples = 200

// Checks `contacts` against the clearance of each of `tools` at evenly spaced poses of the move.
fn expect_contacts(
  cell: plain_sweep.Cell,
  tools: [Text],
  move: plain_sweep.Move,
  contacts: [review.Contact],
) {
  expect contacts.all(contact => tools.has(contact.tool))
  for tool_name in tools {
    tool = cell.tools[tool_name]
    for volume_name, volume in cell.volumes {
      found =
        contacts.first_where(contact => contact.tool == tool_name and contact.volume == volume_name)
      var least = F64.infinity()
      for sample in 0..=samples {
        fraction = F64(sample) / F64(samples)
        clearance = move.clearance_at(fraction, tool, volume)
        if fraction < (found?.begins else 2.0) { expect clearance > cell.margin }
        least = min(least, clearance)
      }

      contact = found else continue
      between_samples = move.max_travel(tool) / F64(2 * samples)
      expect move.clearance_at(contact.begins, tool, volume) <= cell.margin + 0.00002
      expect least - between_samples - 0.002 <= contact.clearance <= least + 0.002
    }
  }
}

fn says_half_turn(verdict: review.Verdict) -> Bool {
  report.render(0.0, [verdict]).lines()[2].ends_with("; a half turn, checked both ways around")
}

test "the verdicts on random files match a plain model of the sweep" (seed: u32) {
  var rng = random.new(seed)
  model = plain_sweep.random_cell(edit rng)
  places = List.filled_by(5, _ => plain_sweep.random_place(edit rng, 400))
  changes = ["attach camera", "attach probe", "detach camera", "detach probe attach camera", ""]
  carried: List<List<Text>> = [[], ["camera"], ["camera", "probe"], ["probe"], ["camera"]]
  mounted: List<List<Text>> = [["camera"], ["probe"], [], ["camera"], []]
  var runbook = ""
  for index, place in places {
    runbook.add("{index} {place.in_runbook()} {changes[index]}\n")
  }

  cell = cell_file.parse(model.json())
  verdicts = review.check_runbook(cell, runbook_file.parse(runbook, cell.tools))
  expect verdicts.map(verdict => verdict.tools) == carried
  for index, verdict in verdicts {
    (from, to) = (places[max(index - 1, 0)], places[index])
    move = plain_sweep.Move(from, to)
    expect says_half_turn(verdict) == (move.is_half_turn() and not carried[index].is_empty())
    expect_contacts(model, carried[index], move, verdict.contacts)
    expect_contacts(model, mounted[index], plain_sweep.Move(to, to), verdict.mounting_contacts)
  }
}

test "the verdicts on random runbooks with tips match the plain model too" (seed: u32) {
  var rng = random.new(seed)
  model = plain_sweep.random_cell(edit rng)
  changes = ["attach probe", "detach camera", "attach camera detach probe", "attach probe", ""]
  carried: List<List<Text>> = [
    ["camera"],
    ["camera", "probe"],
    ["probe"],
    ["camera"],
    ["camera", "probe"],
  ]
  mounted: List<List<Text>> = [["probe"], [], ["camera"], ["probe"], []]
  var flange = plain_sweep.random_place(edit rng, 400)
  var runbook = "9 {flange.in_runbook()} attach camera\n"
  var expected = List<(Text?, plain_sweep.Move, plain_sweep.Move)>()
  for index, tools in carried {
    start = flange
    written = plain_sweep.random_place(edit rng, 400)
    guide: Text? = if rng.chance(0.8) { tools[rng.below(tools.size)] } else { none }
    move = if guide is some(name) {
      tip = model.tools[name].mount.placing(model.tools[name].tip)
      from = start.placing(tip)
      (words, to) = match rng.below(3) {
        0 => (written.in_runbook(), written)
        1 => (written.in_runbook("by"), from.placing(written))
        else => (written.in_runbook("by").cut_text(" rpy").0, from.placing(written.without_turn()))
      }

      runbook.add("{index} tip {name} {words} {changes[index]}\n")
      flange = to.placing(tip.reversed())
      plain_sweep.Move.guided(from, to, tip)
    } else {
      runbook.add("{index} {written.in_runbook()} {changes[index]}\n")
      flange = written
      plain_sweep.Move(start, flange)
    }

    expected.push((guide, move, plain_sweep.Move(flange, flange)))
  }

  cell = cell_file.parse(model.json())
  verdicts = review.check_runbook(cell, runbook_file.parse(runbook, cell.tools))
  expect verdicts[1..].map(verdict => verdict.tools) == carried
  for index, (guide, move, standing) in expected {
    verdict = verdicts[index + 1]
    expect verdict.guide == guide
    expect says_half_turn(verdict) == move.is_half_turn()
    expect_contacts(model, carried[index], move, verdict.contacts)
    expect_contacts(model, mounted[index], standing, verdict.mounting_contacts)
  }
}

// Turns at and around the limits of the half-turn rule, in ten-thousandths of a degree. `way` is 1
// if the shorter way is the one that's written, and -1 if it's back.
table Turn    | fine_angle: Int | way: Int | is_half_turn: Bool {
  well_short  | 1_790_000       | 1        | false
  just_short  | 1_799_899       | 1        | false
  least_half  | 1_799_900       | 1        | true
  nearly_half | 1_799_999       | 1        | true
  half        | 1_800_000       | 1        | true
  most_half   | 1_800_100       | -1       | true
  just_past   | 1_800_101       | -1       | false
  well_past   | 2_000_000       | -1       | false
}

test "from any pose, just a turn of 179.99 degrees or more has to be clear both ways" (seed: u32) {
  var rng = random.new(seed)
  for turn in Turn.all {
    for side in [1, -1] {
      sign = if rng.chance(0.5) { 1 } else { -1 }
      (runbook, model) = plain_sweep.random_roll(edit rng, turn.fine_angle * sign, side * sign)
      cell = cell_file.parse(model.json())
      verdict = review.check_runbook(cell, runbook_file.parse(runbook, cell.tools))[2]
      expect verdict.is_approved() == (side != turn.way and not turn.is_half_turn)
      expect says_half_turn(verdict) == turn.is_half_turn
    }
  }
}

// Returns what `report` becomes if the volumes in `left_out` are gone. It works on the words alone.
fn less_volumes(report: Str, left_out: [Text]) -> CommandResult {
  lines = report.lines()
  kept = lines[2..lines.size - 2].filter(
    line => not left_out.any(name => line.contains(" and {name}: contact begins "))
  )
  var stdout = "{lines[0]}\n", steps = 0, approved = 0
  for name in left_out { stdout.add("Left out of this check: {name}\n") }
  stdout.add("\n")
  for index, line in kept {
    is_step = line.starts_with("Step ")
    is_clear = is_step and (index + 1 == kept.size or kept[index + 1].starts_with("Step "))
    stdout.add(line.replace("REJECTED", if is_clear { "approved" } else { "REJECTED" }) + "\n")
    if is_step { steps += 1 }
    if is_clear { approved += 1 }
  }

  (word, exit_code) = if approved == steps { ("approved", 0) } else { ("REJECTED", 1) }
  count = if left_out.size == 1 { "1 volume" } else { "{left_out.size} volumes" }
  stdout.add("\nRunbook {word}: {approved} of {steps} steps approved, with {count} left out.\n")
  CommandResult { exit_code, stdout }
}

test "on random files, the report loses just the contacts of what's left out" (seed: u32)
    with scenarios {
  var rng = random.new(seed)
  var model = plain_sweep.random_cell(edit rng)
  model.volumes["guard"] = plain_sweep.random_body(edit rng, false, 400)
  model.volumes["twin"] = model.volumes["press"]  // Their contacts tie.
  var runbook = ""
  for index, changes in ["attach probe", "attach camera", "detach probe"] {
    runbook.add("{index} {plain_sweep.random_place(edit rng, 400).in_runbook()} {changes}\n")
  }

  var names = model.volumes.keys()
  rng.shuffle(edit names)
  names.truncate(rng.between(1, 3))
  options = names.map(name => "--without {name}").join(" ")
  left_out = model.volumes.keys().filter(name => names.has(name))
  with_files(runbook, model.json(), () => {
    expect run_command("runbook cell {options}")
      == less_volumes(run_command("runbook cell").stdout, left_out)
  })
}
