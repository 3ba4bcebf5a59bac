// What a cell has to hold.
import server/scenarios { run_command }
import ../main { with_files }
import ./fixtures {
  example_runbook, cell_with_ball, move_with_ball, move_without_tools, one_wall, refusal, reported,
}

test "a cell with no keep-out volume is refused, whatever the runbook holds" with scenarios {
  runbook = each(move_with_ball, move_without_tools, example_runbook, "", "not a step")
  cells: List<Text> = [
    cell_with_ball("\{}"),
    "\{\n  \"tools\": \{},\n  \"volumes\": \{\n  },\n  \"margin\": 0\n}\n",
  ]

  with_files(runbook, each(cells), () => {
    name = each("cell", "./cell")
    expect run_command("runbook {name}")
      == refusal("{name}: volumes: must have at least one keep-out volume")
  })
}

test "one volume is enough, however far it is from the arm" with scenarios {
  cell = cell_with_ball(`{"far post": {"shape": "sphere", "radius": 1, "at": [0, 900000, 0]}}`)
  lines = ["Step 10: approved, carrying no tool", "Step 20: approved, carrying ball"]
  with_files(move_with_ball, cell, () => {
    expect run_command("runbook cell")
      == reported(0, lines, "Runbook approved: 2 of 2 steps approved.")
  })
}

test "a cell may have no tools, and a runbook may attach none" with scenarios {
  cell =
    each("\{\"margin\": 25, \"volumes\": {one_wall}, \"tools\": \{}}", cell_with_ball(one_wall))
  lines = ["Step 10: approved, carrying no tool", "Step 20: approved, carrying no tool"]
  with_files(move_without_tools, cell, () => {
    expect run_command("runbook cell")
      == reported(0, lines, "Runbook approved: 2 of 2 steps approved.")
  })
}
