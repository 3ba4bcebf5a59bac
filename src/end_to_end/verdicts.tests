// Which steps are approved, and what the report says of their tools and contacts.
import server/scenarios { CommandResult, run_command }
import ../main { with_files }
import ./fixtures { example_cell, example_runbook, cell_with_ball, one_wall, reported }

// Step 20's contact begins 12.51 degrees short of the column, where 600 sin(angle) = 100 + 25 + 5.
// In step 50, the camera's top is at a height of 1270, and the lamp's bottom at 1280.
test "the example" with scenarios {
  stdout = """
    Tools must stay more than 25 mm from every keep-out volume.

    Step 10: approved, carrying no tool
    Step 20: REJECTED, carrying probe
      probe and column: contact begins at 39.6% of the move, smallest clearance 0.00 mm
    Step 30: approved, carrying probe
    Step 40: approved, carrying probe, camera
    Step 50: REJECTED, carrying probe, camera
      camera and lamp: contact begins at 28.0% of the move, smallest clearance 10.00 mm
    Step 60: approved, carrying camera

    Runbook REJECTED: 4 of 6 steps approved.

    """

  with_files(example_runbook, example_cell, () => {
    expect run_command("runbook cell") == CommandResult { exit_code: 1, stdout }
  })
}

test "a tool that's mounted exactly at the margin rejects its step" with scenarios {
  lines = [
    "Step 10: REJECTED, carrying no tool",
    "  ball and wall: contact begins as the tool is mounted, smallest clearance 25.00 mm",
  ]

  with_files("10 at 450 0 0 rpy 0 0 0 attach ball\n", cell_with_ball(one_wall), () => {
    expect run_command("runbook cell")
      == reported(1, lines, "Runbook REJECTED: 0 of 1 step approved.")
  })
}

test "contacts that tie are in the order of attaching, and then in the cell's" with scenarios {
  runbook = """
    1 at 0 0 500 rpy 0 0 0 attach brush attach gauge
    2 detach brush
    3 attach brush
    4 at 0 0 0 rpy 0 0 0
    5 at 1000 0 0 rpy 0 0 0 attach camera  # Four contacts tie, and a fifth comes from the mounting.
    """

  cell = `{"margin": 25, "volumes": {`
    + `"pipe": {"shape": "sphere", "radius": 10, "at": [0, 35, 0]},`
    + `"clamp": {"shape": "sphere", "radius": 10, "at": [0, -30, 0]},`
    + `"post": {"shape": "sphere", "radius": 10, "at": [1000, 0, 140]}},`
    + `"tools": {"brush": {"mount": {"at": [0, 0, 0]},`
    + `"parts": [{"shape": "sphere", "radius": 10, "at": [0, 0, 0]}]},`
    + `"gauge": {"mount": {"at": [0, 0, 0]},`
    + `"parts": [{"shape": "sphere", "radius": 5, "at": [0, 0, 0]}]},`
    + `"camera": {"mount": {"at": [0, 0, 100]},`
    + `"parts": [{"shape": "sphere", "radius": 10, "at": [0, 0, 0]}]}}}`
  lines = [
    "Step 1: approved, carrying no tool",
    "Step 2: approved, carrying brush, gauge",
    "Step 3: approved, carrying gauge",
    "Step 4: REJECTED, carrying gauge, brush",
    "  brush and clamp: contact begins at 93.3% of the move, smallest clearance 10.00 mm",
    "  brush and pipe: contact begins at 94.3% of the move, smallest clearance 15.00 mm",
    "  gauge and clamp: contact begins at 94.7% of the move, smallest clearance 15.00 mm",
    "  gauge and pipe: contact begins at 96.1% of the move, smallest clearance 20.00 mm",
    "Step 5: REJECTED, carrying gauge, brush",
    "  gauge and pipe: contact begins at 0.0% of the move, smallest clearance 20.00 mm",
    "  gauge and clamp: contact begins at 0.0% of the move, smallest clearance 15.00 mm",
    "  brush and pipe: contact begins at 0.0% of the move, smallest clearance 15.00 mm",
    "  brush and clamp: contact begins at 0.0% of the move, smallest clearance 10.00 mm",
    "  camera and post: contact begins as the tool is mounted, smallest clearance 20.00 mm",
  ]

  with_files(runbook, cell, () => {
    expect run_command("runbook cell")
      == reported(1, lines, "Runbook REJECTED: 3 of 5 steps approved.")
  })
}

test "a turn goes the shorter way around, however its angles are written" with scenarios {
  runbook = """
    1 at 0 0 0 rpy 0 0 0 attach ball
    2 at 0 0 0 rpy 0 0 360  # No turn.
    3 at 0 0 0 rpy 0 0 -10
    4 at 0 0 0 rpy 0 0 200  # Back by 150 degrees, and not on by 210.
    """

  cell = `{"margin": 25, "volumes": {`
    + `"post": {"shape": "sphere", "radius": 10, "at": [0, 500, 0]},`
    + `"lamp": {"shape": "sphere", "radius": 10, "at": [0, -500, 0]}},`
    + `"tools": {"ball": {"mount": {"at": [500, 0, 0]},`
    + `"parts": [{"shape": "sphere", "radius": 10, "at": [0, 0, 0]}]}}}`
  lines = [
    "Step 1: approved, carrying no tool",
    "Step 2: approved, carrying ball",
    "Step 3: approved, carrying ball",
    "Step 4: REJECTED, carrying ball",
    "  ball and lamp: contact begins at 49.9% of the move, smallest clearance 0.00 mm",
  ]

  with_files(runbook, cell, () => {
    expect run_command("runbook cell")
      == reported(1, lines, "Runbook REJECTED: 3 of 4 steps approved.")
  })
}

// A rail along x, with a wall across it at x = 500. The low tool runs into the wall, and comes
// within the margin from x = 450 to 550. The high tool passes over it.
const rail_cell = """
  \{
    "margin": 30,
    "volumes": \{"wall": \{"shape": "box", "size": [20, 400, 400], "at": [500, 0, 0]}},
    "tools": \{
      "low": \{"mount": \{"at": [0, 0, 0]}, "parts": [\{"shape": "sphere", "radius": 10, "at": [0, 0, 0]}]},
      "high": \{"mount": \{"at": [0, 0, 241]}, "parts": [\{"shape": "sphere", "radius": 10, "at": [0, 0, 0]}]}
    }
  }
  """

table Stop | x: Int {
  far_left | 0
  left     | 200
  right    | 1000
}

data RailStep { stop: Stop, changes_low: Bool, changes_high: Bool }
type RailSteps = List<RailStep> where 1 <= it.size <= 12

test "the report matches a plain model of a rail" (steps: RailSteps) with scenarios {
  var runbook = "", stdout = "Tools must stay more than 30 mm from every keep-out volume.\n\n"
  var carried = List<Text>(), x = steps[0].stop.x, approved = 0
  for index, step in steps {
    number = (index * 7 + 5) % 13  // These differ, and aren't in order.
    is_blocked = carried.has("low") and (x < 500) != (step.stop.x < 500)
    outcome = if is_blocked { "REJECTED" } else { "approved" }
    tools = if carried.is_empty() { "no tool" } else { carried.join(", ") }
    stdout.add("Step {number}: {outcome}, carrying {tools}\n")
    if is_blocked {
      percent = F64((x - 500).abs() - 50) * 100.0 / F64((x - step.stop.x).abs())
      onset = "contact begins at {(percent - 0.001).to_fixed(1)}% of the move"
      stdout.add("  low and wall: {onset}, smallest clearance 0.00 mm\n")
    } else {
      approved += 1
    }

    x = step.stop.x
    runbook.add("\n{number} at {x} 0 0 rpy 0 0 0")
    for (tool, is_changed) in [("low", step.changes_low), ("high", step.changes_high)] {
      if not is_changed { continue }
      runbook.add(if carried.has(tool) { " detach {tool}" } else { " attach {tool}" })
      if carried.find(tool) is some(at) { carried.remove(at) } else { carried.push(tool) }
    }
  }

  (word, exit_code) = if approved == steps.size { ("approved", 0) } else { ("REJECTED", 1) }
  stdout.add("\nRunbook {word}: {approved} of {steps.size.with_noun("step", "steps")} approved.\n")
  with_files(runbook, rail_cell, () => {
    expect run_command("runbook cell") == CommandResult { exit_code, stdout }
  })
}

test "a runbook can't end by mounting a tool inside a volume" with scenarios {
  with_files("1 at 500 0 0 rpy 0 0 0 attach low", rail_cell, () => {
    result = run_command("runbook cell")
    expect result.exit_code == 1
    expect result.stdout.lines()[2..4] == [
      "Step 1: REJECTED, carrying no tool",
      "  low and wall: contact begins as the tool is mounted, smallest clearance 0.00 mm",
    ]
  })
}
