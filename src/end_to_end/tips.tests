// Steps that a tool's tip guides. Half turns about a tip are in half_turns.tests.
import server/scenarios { run_command }
import ../main { with_files }
import ./fixtures { example_cell, probing_runbook, cell_with_tips, refusal, reported }

test "the example of moves at a tip" with scenarios {
  lines = [
    "Step 10: approved, carrying no tool",
    "Step 20: approved, carrying probe; guided by the tip of probe",
    "Step 30: approved, carrying probe; guided by the tip of probe",
    "Step 40: approved, carrying probe; guided by the tip of probe",
  ]

  with_files(probing_runbook, example_cell, () => {
    expect run_command("runbook cell")
      == reported(0, lines, "Runbook approved: 4 of 4 steps approved.")
  })
}

test "a tip's path differs from the flange's between the same two poses" with scenarios {
  volumes = `{"hose": {"shape": "cylinder", "radius": 20, "length": 1000,`
    + `"at": [1120, 0, 380], "rpy": [90, 0, 0]},`
    + `"lamp": {"shape": "sphere", "radius": 70, "at": [450, 0, 1050]}}`
  runbook = """
    10 at 350 0 500 rpy 0 90 0 attach probe
    20 tip probe at 1000 0 500 rpy 0 180 0  # The probe swings upright about its still tip.
    30 at 350 0 500 rpy 0 90 0 attach camera  # The same two poses, but the flange travels straight.
    40 tip probe at 1000 0 500 rpy 0 180 0  # As step 20, but the camera rides along.
    """

  lines = [
    "Step 10: approved, carrying no tool",
    "Step 20: approved, carrying probe; guided by the tip of probe",
    "Step 30: REJECTED, carrying probe",
    "  probe and hose: contact begins at 21.2% of the move, smallest clearance 0.00 mm",
    "Step 40: REJECTED, carrying probe, camera; guided by the tip of probe",
    "  camera and lamp: contact begins at 36.0% of the move, smallest clearance 11.62 mm",
  ]

  with_files(runbook, cell_with_tips(volumes), () => {
    expect run_command("runbook cell")
      == reported(1, lines, "Runbook REJECTED: 2 of 4 steps approved.")
  })
}

test "after a tip's move, tools are changed where the flange ends up" with scenarios {
  volumes = `{"clamp": {"shape": "sphere", "radius": 50, "at": [410, -200, -300]},`
    + `"pipe": {"shape": "sphere", "radius": 20, "at": [500, -365, 0]}}`
  runbook = """
    10 at 0 0 0 rpy 0 0 0 attach torch
    20 tip torch at 500 0 0 rpy 0 90 90  # The flange ends at 500 -100 -300, unturned.
    30 attach camera
    40 detach camera
    50 tip torch by 0 0 -320 detach torch  # Backs out along the tip's own axis, the cell's y.
    60 attach torch
    """

  lines = [
    "Step 10: approved, carrying no tool",
    "Step 20: approved, carrying torch; guided by the tip of torch",
    "Step 30: REJECTED, carrying torch",
    "  camera and clamp: contact begins as the tool is mounted, smallest clearance 10.00 mm",
    "Step 40: REJECTED, carrying torch, camera",
    "  camera and clamp: contact begins at 0.0% of the move, smallest clearance 10.00 mm",
    "Step 50: REJECTED, carrying torch; guided by the tip of torch",
    "  torch and pipe: contact begins at 96.9% of the move, smallest clearance 15.00 mm",
    "Step 60: REJECTED, carrying no tool",
    "  torch and pipe: contact begins as the tool is mounted, smallest clearance 15.00 mm",
  ]

  with_files(runbook, cell_with_tips(volumes), () => {
    expect run_command("runbook cell")
      == reported(1, lines, "Runbook REJECTED: 2 of 6 steps approved.")
  })
}

test "each tip's line begins where the step before left that tip" with scenarios {
  volumes = `{"pipe": {"shape": "sphere", "radius": 20, "at": [-200, 460, 300]}}`
  runbook = """
    10 at 0 0 0 rpy 0 0 0 attach probe attach torch
    20 tip torch by 0 200 0 rpy 0 0 90  # The shift is along the axes from before the turn.
    30 tip torch by 0 0 320
    40 tip probe by 0 0 -100  # This line begins wherever step 30 left the probe's tip.
    50 at 0 0 0 rpy 0 0 0
    """

  lines = [
    "Step 10: approved, carrying no tool",
    "Step 20: approved, carrying probe, torch; guided by the tip of torch",
    "Step 30: REJECTED, carrying probe, torch; guided by the tip of torch",
    "  torch and pipe: contact begins at 95.3% of the move, smallest clearance 10.00 mm",
    "Step 40: REJECTED, carrying probe, torch; guided by the tip of probe",
    "  torch and pipe: contact begins at 0.0% of the move, smallest clearance 10.00 mm",
    "Step 50: approved, carrying probe, torch",
  ]

  with_files(runbook, cell_with_tips(volumes), () => {
    expect run_command("runbook cell")
      == reported(1, lines, "Runbook REJECTED: 3 of 5 steps approved.")
  })
}

test "a probe tilts about its tip just above a table" with scenarios {
  volumes = `{"table": {"shape": "box", "size": [800, 800, 100], "at": [1000, 0, 420]}}`
  runbook = """
    10 at 600 0 1500 rpy 0 180 0 attach probe attach camera
    20 tip probe at 1000 0 600 rpy 0 180 0
    30 tip probe by 0 0 100  # Down to 30 mm above the table.
    40 tip probe by 0 0 0 rpy 0 40 0
    50 tip probe by 0 0 0 rpy 0 -80 0  # With the flange on a straight line, this would gouge the table.
    60 tip probe by 0 0 -200 detach probe
    70 at 600 0 1500 rpy 0 180 0 detach camera
    """

  lines = [
    "Step 10: approved, carrying no tool",
    "Step 20: approved, carrying probe, camera; guided by the tip of probe",
    "Step 30: approved, carrying probe, camera; guided by the tip of probe",
    "Step 40: approved, carrying probe, camera; guided by the tip of probe",
    "Step 50: approved, carrying probe, camera; guided by the tip of probe",
    "Step 60: approved, carrying probe, camera; guided by the tip of probe",
    "Step 70: approved, carrying camera",
  ]

  with_files(runbook, cell_with_tips(volumes), () => {
    expect run_command("runbook cell")
      == reported(0, lines, "Runbook approved: 7 of 7 steps approved.")
  })
}

test "a step that can't be guided by its tip gets exit code 2, and no report" with scenarios {
  (rest, message) = each(
    ("\n20 tip probe at 0 0 900 rpy 0 0 0 attach probe", "line 2: 'probe' isn't attached"),
    ("attach probe attach camera\n20 tip camera by 0 0 100", "line 2: 'camera' has no tip"),
    (
      "attach probe\n20 tip probe by 600000 0 0\n30 tip probe by 600000 0 0",
      "line 3: the flange would end out of range",
    ),
  )

  cell = cell_with_tips(`{"lamp": {"shape": "sphere", "radius": 50, "at": [0, 5000, 0]}}`)
  with_files("10 at 0 0 0 rpy 0 0 0 {rest}\n", cell, () => {
    expect run_command("runbook cell") == refusal("runbook: {message}")
  })
}
