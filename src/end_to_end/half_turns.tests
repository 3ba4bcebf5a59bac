// Turns of 179.99 degrees or more, which have to be clear both ways around.
import random
import server/scenarios { run_command }
import ../main { with_files }
import ./file_text { cell_json }
import ./random_models { random_roll }
import ./fixtures {
  example_cell, half_turn_runbook, cell_with_ball, cell_with_tips, reported, says_half_turn,
  verdicts_on,
}

test "a half turn is rejected if only the other way around is blocked" with scenarios {
  cell = cell_with_ball(`{"lamp": {"shape": "sphere", "radius": 30, "at": [0, -500, 0]}}`)
    .replace(`"mount": {"at": [0, 0, 0]}`, `"mount": {"at": [500, 0, 0]}`)
  lines = [
    "Step 10: approved, carrying no tool",
    "Step 20: REJECTED, carrying ball; a half turn, checked both ways around",
    "  ball and lamp: contact begins at 45.2% of the move, smallest clearance 0.00 mm",
  ]

  with_files("10 at 0 0 0 rpy 0 0 0 attach ball\n20 at 0 0 0 rpy 0 0 180\n", cell, () => {
    expect run_command("runbook cell")
      == reported(1, lines, "Runbook REJECTED: 1 of 2 steps approved.")
  })
}

test "a half turn about a tip has to be clear both ways around" with scenarios {
  volumes = `{"post": {"shape": "sphere", "radius": 50, "at": [1000, -670, 500]}}`
  runbook = """
    10 at 350 0 500 rpy 0 90 0 attach probe
    20 tip probe at 1000 0 500 rpy 0 90 180  # A half turn about the tip.
    30 tip probe by 0 0 0 rpy 180 0 0  # And another, back to the pose of step 10.
    40 tip probe at 1000 0 500 rpy 0 90 -179  # The shorter way keeps off the post.
    """

  lines = [
    "Step 10: approved, carrying no tool",
    "Step 20: REJECTED, carrying probe; guided by the tip of probe; a half turn, checked both ways around",
    "  probe and post: contact begins at 47.0% of the move, smallest clearance 19.25 mm",
    "Step 30: REJECTED, carrying probe; guided by the tip of probe; a half turn, checked both ways around",
    "  probe and post: contact begins at 47.0% of the move, smallest clearance 19.25 mm",
    "Step 40: approved, carrying probe; guided by the tip of probe",
  ]

  with_files(runbook, cell_with_tips(volumes), () => {
    expect run_command("runbook cell")
      == reported(1, lines, "Runbook REJECTED: 2 of 4 steps approved.")
  })
}

test "a half turn's line says so, and a pose on the way picks the direction" with scenarios {
  lines = [
    "Step 1: approved, carrying no tool",
    "Step 2: REJECTED, carrying probe; a half turn, checked both ways around",
    "  probe and column: contact begins at 43.0% of the move, smallest clearance 0.00 mm",
    "Step 3: approved, carrying probe",
    "Step 4: approved, carrying probe",
  ]

  with_files(half_turn_runbook, example_cell, () => {
    expect run_command("runbook cell")
      == reported(1, lines, "Runbook REJECTED: 3 of 4 steps approved.")
  })
}

test "an approved half turn says so too, but only if it carries a tool" with scenarios {
  runbook = """
    1 at -600 -600 1500 rpy 0 180 0
    2 at -600 -600 1500 rpy 0 180 180 attach probe  # A half turn, but nothing is carried yet.
    3 tip probe by 0 0 0 rpy 0 0 180 attach camera
    4 tip probe by 0 0 0 rpy 0 0 270  # Back by 90°.
    5 at -600 -600 1500 rpy 0 180 270 detach probe detach camera
    6 at -600 -600 1500 rpy 0 180 90
    """

  lines = [
    "Step 1: approved, carrying no tool",
    "Step 2: approved, carrying no tool",
    "Step 3: approved, carrying probe; guided by the tip of probe; a half turn, checked both ways around",
    "Step 4: approved, carrying probe, camera; guided by the tip of probe",
    "Step 5: approved, carrying probe, camera; a half turn, checked both ways around",
    "Step 6: approved, carrying no tool",
  ]

  with_files(runbook, example_cell, () => {
    expect run_command("runbook cell")
      == reported(0, lines, "Runbook approved: 6 of 6 steps approved.")
  })
}

test "a turn of exactly 179.99 degrees has to be clear both ways around" with scenarios {
  runbook = "1 at 600 0 1150 rpy 0 90 50 attach probe\n2 at 600 0 1150 rpy 0 90 229.99\n"
  lines = [
    "Step 1: approved, carrying no tool",
    "Step 2: REJECTED, carrying probe; a half turn, checked both ways around",
    "  probe and column: contact begins at 20.8% of the move, smallest clearance 0.00 mm",
  ]

  with_files(runbook, example_cell, () => {
    expect run_command("runbook cell")
      == reported(1, lines, "Runbook REJECTED: 1 of 2 steps approved.")
  })
}

test "a turn of 180.01 degrees has to be clear both ways, but not one of 179.989" with scenarios {
  runbook = """
    1 at 600 0 1150 rpy 0 90 -58 attach probe
    2 at 600 0 1150 rpy 0 90 122.01  # The shorter way is 179.99 back.
    3 at 600 0 1150 rpy 0 90 301.999  # 179.989 on is no half turn.
    """

  lines = [
    "Step 1: approved, carrying no tool",
    "Step 2: REJECTED, carrying probe; a half turn, checked both ways around",
    "  probe and column: contact begins at 25.3% of the move, smallest clearance 0.00 mm",
    "Step 3: approved, carrying probe",
  ]

  with_files(runbook, example_cell, () => {
    expect run_command("runbook cell")
      == reported(1, lines, "Runbook REJECTED: 2 of 3 steps approved.")
  })
}

test "a turn of exactly 179.99 degrees about a tip has to be clear both ways too" with scenarios {
  runbook = "1 at 1500 -640 1150 rpy 0 90 97 attach probe\n2 tip probe by 0 0 0 rpy -179.99 0 0\n"
  lines = [
    "Step 1: approved, carrying no tool",
    "Step 2: REJECTED, carrying probe; guided by the tip of probe; a half turn, checked both ways around",
    "  probe and column: contact begins at 33.1% of the move, smallest clearance 0.00 mm",
  ]

  with_files(runbook, example_cell, () => {
    expect run_command("runbook cell")
      == reported(1, lines, "Runbook REJECTED: 1 of 2 steps approved.")
  })
}

// Turns at and around the limits of the half-turn rule, in ten-thousandths of a degree. `way` is 1
// if the shorter way is the one that's written, and -1 if it's back.
table Turn    | fine_angle: Int | way: Int | is_half_turn: Bool {
  well_short  | 1_790_000       | 1        | false
  just_short  | 1_799_899       | 1        | false
  least_half  | 1_799_900       | 1        | true
  nearly_half | 1_799_999       | 1        | true
  half        | 1_800_000       | 1        | true
  most_half   | 1_800_100       | -1       | true
  just_past   | 1_800_101       | -1       | false
  well_past   | 2_000_000       | -1       | false
}

test "from any pose, just a turn of 179.99 degrees or more has to be clear both ways" (seed: u32) {
  var rng = random.new(seed)
  for turn in Turn.all {
    for side in [1, -1] {
      sign = if rng.chance(0.5) { 1 } else { -1 }
      (runbook, model) = random_roll(edit rng, turn.fine_angle * sign, side * sign)
      verdict = verdicts_on(runbook, cell_json(model))[2]
      expect verdict.is_approved() == (side != turn.way and not turn.is_half_turn)
      expect says_half_turn(verdict) == turn.is_half_turn
    }
  }
}
