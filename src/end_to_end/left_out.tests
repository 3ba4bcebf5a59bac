// Volumes that --without leaves out.
import random
import server/scenarios { CommandResult, run_command, write_file }
import ../main { with_files }
import ./file_text { cell_json, pose_words }
import ./random_models { random_body, random_cell, random_place }
import ./fixtures {
  example_cell, example_runbook, cell_with_ball, move_with_ball, move_without_tools, one_wall,
  refusal, reported,
}

test "a volume that's left out rejects no step, and the others still do" with scenarios {
  lines = [
    "Step 10: approved, carrying no tool",
    "Step 20: REJECTED, carrying probe",
    "  probe and column: contact begins at 39.6% of the move, smallest clearance 0.00 mm",
    "Step 30: approved, carrying probe",
    "Step 40: approved, carrying probe, camera",
    "Step 50: approved, carrying probe, camera",
    "Step 60: approved, carrying camera",
  ]

  summary = "Runbook REJECTED: 5 of 6 steps approved, with 1 volume left out."
  with_files(example_runbook, example_cell, () => {
    command = each(
      "runbook cell --without lamp",
      "runbook --without lamp cell",
      "--without=lamp runbook cell",
    )
    expect run_command(command) == reported(1, lines, summary, left_out: ["lamp"])
  })
}

test "a runbook is approved once all that's in its way is left out" with scenarios {
  lines = [
    "Step 10: approved, carrying no tool",
    "Step 20: approved, carrying probe",
    "Step 30: approved, carrying probe",
    "Step 40: approved, carrying probe, camera",
    "Step 50: approved, carrying probe, camera",
    "Step 60: approved, carrying camera",
  ]

  summary = "Runbook approved: 6 of 6 steps approved, with 2 volumes left out."
  with_files(example_runbook, example_cell, () => {
    expect run_command("--without lamp --without column runbook cell")
      == reported(0, lines, summary, left_out: ["column", "lamp"])
  })
}

const guarded_cell = `{"margin": 25, "volumes": {`
  + `"side guard": {"shape": "sphere", "radius": 10, "at": [0, 30, 0]},`
  + `"side": {"shape": "sphere", "radius": 10, "at": [500, 0, 0]},`
  + `"guard": {"shape": "sphere", "radius": 10, "at": [0, -40, 0]},`
  + `"crane": {"shape": "sphere", "radius": 10, "at": [0, 0, 9000]}},`
  + `"tools": {"probe": {"mount": {"at": [0, 0, 0]}, "tip": {"at": [500, 0, 0]},`
  + `"parts": [{"shape": "sphere", "radius": 10, "at": [0, 0, 0]}]}}}`

test "a name with a space is one name, and naming it twice is as naming it once" with scenarios {
  lines = [
    "Step 1: REJECTED, carrying no tool",
    "  probe and guard: contact begins as the tool is mounted, smallest clearance 20.00 mm",
    "Step 2: REJECTED, carrying probe",
    "  probe and guard: contact begins at 0.0% of the move, smallest clearance 20.00 mm",
    "  probe and side: contact begins at 45.5% of the move, smallest clearance 0.00 mm",
  ]

  summary = "Runbook REJECTED: 0 of 2 steps approved, with 1 volume left out."
  with_files("1 at 0 0 0 rpy 0 0 0 attach probe\n2 at 1000 0 0 rpy 0 0 0\n", guarded_cell, () => {
    expect run_command("runbook cell --without 'side guard' --without 'side guard'")
      == reported(1, lines, summary, left_out: ["side guard"])
  })
}

test "volumes that are left out are listed in the cell's order, near a tool or not" with scenarios {
  runbook = "1 at 0 0 0 rpy 0 0 0 attach probe\n2 tip probe by 0 0 0 rpy 0 0 90 detach probe\n"
  lines = [
    "Step 1: approved, carrying no tool",
    "Step 2: approved, carrying probe; guided by the tip of probe",
  ]

  summary = "Runbook approved: 2 of 2 steps approved, with 3 volumes left out."
  with_files(runbook, guarded_cell, () => {
    expect run_command("--without crane runbook cell --without 'side guard' --without guard")
      == reported(0, lines, summary, left_out: ["side guard", "guard", "crane"])
  })
}

test "a name is taken as it is, even if it looks like an option" with scenarios {
  name = each("-north", "--help", "--", "a,b", "a=b", " lamp ", "Lämpchen", "../x")
  with_files(example_runbook, example_cell.replace(`"lamp"`, "\"{name}\""), () => {
    expect run_command("--without '{name}' runbook cell").stdout.lines()[1..3]
      == ["Left out of this check: {name}", ""]
  })
}

test "a control character in a name is matched as it is, and replaced in the report"
    with scenarios {
  cell = `{"margin": 0, "volumes": {"crate\nStep 3: approved":`
    + `{"shape": "box", "size": [100, 100, 100], "at": [500, 0, 0], "rpy": [0, 0, 45]},`
    + `"side\tguard": {"shape": "sphere", "radius": 10, "at": [200, 0, 0]}},`
    + `"tools": {"ball": {"mount": {"at": [0, 0, 0]},`
    + `"parts": [{"shape": "sphere", "radius": 10, "at": [0, 0, 0]}]}}}`
  stdout = """
    Tools must stay more than 0 mm from every keep-out volume.
    Left out of this check: side\u{fffd}guard

    Step 1: approved, carrying no tool
    Step 2: REJECTED, carrying ball
      ball and crate\u{fffd}Step 3: approved: contact begins at 41.9% of the move, smallest clearance 0.00 mm

    Runbook REJECTED: 1 of 2 steps approved, with 1 volume left out.

    """

  with_files("1 at 0 0 0 rpy 0 0 0 attach ball\n2 at 1000 0 0 rpy 0 0 0\n", cell, () => {
    expect run_command("runbook cell --without 'side\tguard'")
      == CommandResult { exit_code: 1, stdout }
  })
}

test "the first unknown volume is refused, before any mistake in the runbook" with scenarios {
  with_files(
    each(example_runbook, "10 at 600 0 1150 rpy 0 90 -60 attach drill\n"),
    example_cell,
    () => {
      files = each("runbook cell", "absent cell")
      expect run_command("{files} --without lamp --without Column --without lamb")
        == refusal("the cell has no volume named 'Column'")
      expect run_command("{files} --without probe")
        == refusal("the cell has no volume named 'probe'")
      expect run_command("{files} --without ''") == refusal("the cell has no volume named ''")
    },
  )
}

test "a mistake in the cell file comes first, even in a volume that's left out" with scenarios {
  with_files(example_runbook, example_cell.replace(`"radius": 120`, `"radius": 0`), () => {
    write_file("bare", cell_with_ball("\{}"))
    name = each("lamp", "lamb")
    expect run_command("runbook cell --without {name}")
      == refusal("cell: volumes.lamp.radius: must be above 0, and at most 1000000")
    expect run_command("runbook bare --without {name}")
      == refusal("bare: volumes: must have at least one keep-out volume")
  })
}

test "--without needs a name" with scenarios {
  with_files(example_runbook, example_cell, () => {
    result = run_command(
      each(
        "runbook cell --without",
        "--without lamp runbook cell --without",
        "--without runbook cell",
        "runbook cell --without --without lamp",
      )
    )

    expect result.exit_code == 2 and result.stdout.is_empty()
  })
}

test "leaving out every volume is refused, whatever the runbook holds" with scenarios {
  refused = refusal("every volume is left out, but the cell must have at least one keep-out volume")
  with_files(each(example_runbook, move_with_ball, move_without_tools, ""), example_cell, () => {
    write_file("walled", cell_with_ball(one_wall))
    expect run_command("runbook cell --without lamp --without press --without column") == refused
    expect run_command("runbook walled --without wall --without wall") == refused
  })
}

// Returns what `report` becomes if the volumes in `left_out` are gone. It works on the words alone.
fn less_volumes(report: Str, left_out: [Text]) -> CommandResult {
  lines = report.lines()
  kept = lines[2..lines.size - 2].filter(
    line => not left_out.any(name => line.contains(" and {name}: contact begins "))
  )
  var stdout = "{lines[0]}\n", steps = 0, approved = 0
  for name in left_out { stdout.add("Left out of this check: {name}\n") }
  stdout.add("\n")
  for index, line in kept {
    is_step = line.starts_with("Step ")
    is_clear = is_step and (index + 1 == kept.size or kept[index + 1].starts_with("Step "))
    stdout.add(line.replace("REJECTED", if is_clear { "approved" } else { "REJECTED" }) + "\n")
    if is_step { steps += 1 }
    if is_clear { approved += 1 }
  }

  (word, exit_code) = if approved == steps { ("approved", 0) } else { ("REJECTED", 1) }
  count = if left_out.size == 1 { "1 volume" } else { "{left_out.size} volumes" }
  stdout.add("\nRunbook {word}: {approved} of {steps} steps approved, with {count} left out.\n")
  CommandResult { exit_code, stdout }
}

test "on random files, the report loses just the contacts of what's left out" (seed: u32)
    with scenarios {
  var rng = random.new(seed)
  var model = random_cell(edit rng)
  model.volumes["guard"] = random_body(edit rng, false, 400)
  model.volumes["twin"] = model.volumes["press"]  // Their contacts tie.
  var runbook = ""
  for index, changes in ["attach probe", "attach camera", "detach probe"] {
    runbook.add("{index} {pose_words(random_place(edit rng, 400))} {changes}\n")
  }

  var names = model.volumes.keys()
  rng.shuffle(edit names)
  names.truncate(rng.between(1, 3))
  options = names.map(name => "--without {name}").join(" ")
  left_out = model.volumes.keys().filter(name => names.has(name))
  with_files(runbook, cell_json(model), () => {
    expect run_command("runbook cell {options}")
      == less_volumes(run_command("runbook cell").stdout, left_out)
  })
}
