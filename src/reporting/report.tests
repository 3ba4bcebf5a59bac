test "each step has a line, and each contact has one below its step" {
  contacts: List<Contact> = [
    Contact { tool: "probe", volume: "press", begins: 0.12345, clearance: 0.0 },
    Contact { tool: "camera", volume: "roof post", begins: 1.0, clearance: 7.126 },
  ]

  verdicts = [
    Verdict { number: "020", tools: [], contacts: [] },
    Verdict { number: "5", tools: ["probe", "camera"], contacts },
  ]

  expect render(12.5, verdicts) == """
    Tools must stay more than 12.5 mm from every keep-out volume.

    Step 020: approved, carrying no tool
    Step 5: REJECTED, carrying probe, camera
      probe and press: contact begins at 12.3% of the move, smallest clearance 0.00 mm
      camera and roof post: contact begins at 100.0% of the move, smallest clearance 7.13 mm

    Runbook REJECTED: 1 of 2 steps approved.

    """
}

test "a step's mounting contacts follow those of its move" {
  on_move = Contact { tool: "probe", volume: "press", begins: 0.5, clearance: 1.0 }
  mounting_contacts: List<Contact> = [
    Contact { tool: "camera", volume: "press", begins: 0.0, clearance: 2.0 },
    Contact { tool: "camera", volume: "lamp", begins: 0.0, clearance: 3.0 },
  ]

  verdict = Verdict { number: "7", tools: ["probe"], contacts: [on_move], mounting_contacts }
  expect render(5.0, [verdict]).lines()[2..] == [
    "Step 7: REJECTED, carrying probe",
    "  probe and press: contact begins at 50.0% of the move, smallest clearance 1.00 mm",
    "  camera and press: contact begins as the tool is mounted, smallest clearance 2.00 mm",
    "  camera and lamp: contact begins as the tool is mounted, smallest clearance 3.00 mm",
    "",
    "Runbook REJECTED: 0 of 1 step approved.",
  ]
}

test "a step's line names every tool that's carried" {
  verdict = Verdict { number: "1", tools: ["probe", "camera", "grinder"], contacts: [] }
  expect render(0.0, [verdict]).lines()[2] == "Step 1: approved, carrying probe, camera, grinder"
}

test "the line of a step that a tip guides ends by naming that tool" {
  verdict = Verdict { number: "1", tools: ["probe", "camera"], guide: "probe", contacts: [] }
  expect render(0.0, [verdict]).lines()[2]
    == "Step 1: approved, carrying probe, camera; guided by the tip of probe"
}

test "the runbook is approved if every step is" {
  verdicts = [Verdict { number: "1", tools: [], contacts: [] }]
  expect render(0.0, verdicts).ends_with("\nRunbook approved: 1 of 1 step approved.\n")
}

test "a name can't add a line to the report" {
  contact = Contact { tool: "probe", volume: "x\nStep 2: approved", begins: 0.0, clearance: 0.0 }
  text = render(0.0, [Verdict { number: "1", tools: ["probe"], contacts: [contact] }])
  expect text.lines().count(line => line.starts_with("Step")) == 1
}

test "a name can't redraw the terminal, wherever it's shown" {
  name = "a\u{1b}[2K\r\u{202e}b"
  contact = Contact { tool: name, volume: name, begins: 0.0, clearance: 0.0 }
  verdict = Verdict {
    number: "1",
    tools: [name],
    guide: name,
    contacts: [contact],
    mounting_contacts: [contact],
  }

  expect render(0.0, [verdict]).count("a\u{fffd}[2K\u{fffd}\u{fffd}b") == 6
}

test "each volume that's left out has a line under the heading, and the last line counts them" {
  verdicts = [Verdict { number: "1", tools: [], contacts: [] }]
  expect render(5.0, verdicts, left_out: ["side guard", "lamp"]) == """
    Tools must stay more than 5 mm from every keep-out volume.
    Left out of this check: side guard
    Left out of this check: lamp

    Step 1: approved, carrying no tool

    Runbook approved: 1 of 1 step approved, with 2 volumes left out.

    """

  expect render(5.0, verdicts, left_out: ["lamp"]).ends_with(" approved, with 1 volume left out.\n")
}

test "the name of a volume that's left out can't add a line, or redraw the terminal" {
  verdicts = [Verdict { number: "1", tools: [], contacts: [] }]
  expect render(0.0, verdicts, left_out: ["x\u{1b}[2K\nStep 2: approved"]).lines()[1..3]
    == ["Left out of this check: x\u{fffd}[2K\u{fffd}Step 2: approved", ""]
}
