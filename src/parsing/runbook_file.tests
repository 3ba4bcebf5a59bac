import model/samples { ball, tool }
import model/solids { pose }

const probe = Tool {
  ..tool("probe", [ball(1.0)], pose([0.0, 0.0, 50.0])),
  tip: pose([0.0, 0.0, 600.0]),
}

const tools: List<Tool> = [probe, tool("camera", [ball(1.0)])]

test "poses and tool changes are read, and a step without a pose stays where it is" {
  source = """
    # Weekly check
    010 at 1 -2 3.5 rpy 10 20 30 attach camera

    4.2\tattach probe detach camera  # swap
    12a at 0 0 1e3 rpy 0 0 0
    """

  first = pose([1.0, -2.0, 3.5], [10.0, 20.0, 30.0])
  expect parse(source, tools) == [
    Step { number: "010", pose: first, attaches: [1] },
    Step { number: "4.2", pose: first, attaches: [0], detaches: [1] },
    Step { number: "12a", pose: pose([0.0, 0.0, 1000.0]) },
  ]
}

test "no step is lost to a byte-order mark or a kind of line ending" {
  ending = each("\n", "\r\n", "\r")
  source = "\u{feff}1 at 0 0 0 rpy 0 0 0 # start{ending}2 attach probe{ending}3 detach probe"
  expect parse(source, tools).map(step => step.number) == ["1", "2", "3"]
}

test "a runbook may begin with two byte-order marks, but not with three" {
  step = "1 at 0 0 0 rpy 0 0 0"
  expect parse("\u{feff}\u{feff}{step}", tools) == parse(step, tools)
  expect mistake_in("\u{feff}\u{feff}\u{feff}{step}")
    == "line 1: expected a step number, but found '\u{feff}1'"
}

test "a comment can't hide a step behind a line break that only some editors show" {
  line_break = each("\u{b}", "\u{c}", "\u{85}", "\u{2028}", "\u{2029}")
  expect problem("2 detach probe # done{line_break}3 attach camera")
    == "line 2: a comment has an unusual line break, which could hide a step"
  expect problem("# done{line_break}2 attach camera").starts_with("line 2: a comment has")
  expect problem("2 detach probe{line_break}3 attach camera").starts_with("line 2: ")
}

test "a page break can't join a step to an unfinished one before it" {
  expect problem("2 at 0 0 0 rpy 0 0\u{c}3 attach camera")
    == "line 2: a step has an unusual line break, which could hide another step"
  expect problem("\u{c}2 detach probe\u{c}\n3 attach probe \u{c}# done") == "nothing"
}

// Whether or not an editor starts a new line there, it mustn't show other steps than are checked.
test "a runbook with an unusual line break anywhere is refused, or reads the same either way" {
  source =
    "1 at 1 2 3 rpy 4 5 6 attach probe # first\n2 attach camera detach probe \n 3 detach camera"
  line_break = each("\u{b}", "\u{c}", "\u{85}", "\u{2028}", "\u{2029}")
  for at in 0..source.size {
    for after in [source[at..], source[at + 1..]] {
      steps = parse("{source[..at]}{line_break}{after}", tools) catch _ { continue }
      expect parse("{source[..at]}\n{after}", tools) == steps
      expect parse("{source[..at]} {after}", tools) == steps
    }
  }
}

test "any other text may be in a comment, and a page break may be outside one" {
  expect problem("2 detach probe #\t90° … #3 — 点検\n\u{c}\n3 attach probe") == "nothing"
}

table Ending | text: Str {
  lf         | "\n"
  cr_lf      | "\r\n"
  cr         | "\r"
  blank_line | " \n\t\r\n"
  comment    | "#1 attach drill\r# at 0 0 0 # \n"
}

type Coordinate = Int where -1_000_000 <= it <= 1_000_000
data WrittenStep { x: Coordinate?, changes_probe: Bool, changes_camera: Bool, ending: Ending }

// The claims on `parse` only cover the runbooks that it accepts.
test "any well-formed runbook is accepted, and reads back" (written: List<WrittenStep>) {
  var source = "0 at 0 0 0 rpy 0 0 0\n", is_attached = [false, false]
  var expected: List<Step> = [Step { number: "0", pose: pose([0.0; 3]) }]
  for index, line in written {
    if line.x is none and not line.changes_probe and not line.changes_camera { continue }
    var step = Step { number: "{written.size - index}.a", pose: expected[expected.size - 1].pose }
    source.add(step.number)
    if line.x is some(x) {
      source.add(" at {x} 1000000 -1000000 rpy 0 {x} 0")
      step.pose = pose([F64(x), 1e6, -1e6], [0.0, F64(x), 0.0])
    }

    for id, is_changed in [line.changes_probe, line.changes_camera] {
      if not is_changed { continue }
      source.add("\t{if is_attached[id] { "detach" } else { "attach" }}  {tools[id].name}")
      if is_attached[id] { step.detaches.push(id) } else { step.attaches.push(id) }
      is_attached[id] = not is_attached[id]
    }

    source.add(line.ending.text)
    expected.push(step)
  }

  expect parse(source, tools) == expected
}

// Each line is well formed up to the damage, so that's always the first mistake.
test "zeros over any stretch of a runbook are refused, on the line where they begin" (
  endings: [Ending; 3],
) {
  [a, b, c] = endings
  source = "{each("", "\u{feff}")}1 at 1 2 3 rpy 4 5 6 attach probe{a.text}"
    + "2 tip probe by 0 0 1 # 90°\u{1b}{b.text}\u{c}3 detach probe{c.text}"
  for from in 0..=source.size {
    for length in [0, 1, 2, 9, 40, source.size] {
      before = source.slice(0, from) else continue
      after = source.slice(min(from + length, source.size), source.size) else continue
      line_number = 1 + before.count("\n") + before.count("\r") - before.count("\r\n")
      expect mistake_in(before + "\u{0}".repeat(max(length, 1)) + after)
        == "line {line_number}: there is a zero byte, so the file may be damaged"
    }
  }
}

test "a zero byte comes before any other mistake on its line" {
  line = each("x", "2", "1 detach probe", "2 attach drill", "2\u{b}3", "# \u{2028}", "2 at 0")
  expect problem(each("\u{0}{line}", "{line} \u{0}", "{line} # \u{0}"))
    == "line 2: there is a zero byte, so the file may be damaged"
}

test "a comment may hold any other control character that doesn't break its line" {
  code = each(1..=0x9f)
  if code is 0xa..=0xd | 0x85 { return }
  expect problem("2 detach probe # a{Char(u8(code))}b") == "nothing"
}

test "a runbook needs steps, and a pose to start from" {
  expect parse(each("", "# nothing\n\n"), tools) fails :no_steps
  expect parse("\n1 attach probe", tools) fails :on_line(2, :no_first_pose)
}

fn mistake_in(source: Str) -> Text {
  _ = parse(source, tools) catch e { return e.message() }
  "nothing"
}

// Returns what's wrong with a step that comes after the probe is mounted.
fn problem(line: Str) -> Text { mistake_in("1 at 0 0 0 rpy 0 0 0 attach probe\n{line}") }

test "a line that isn't wholly understood is refused" {
  expect problem("at 0 0 0 rpy 0 0 0") == "line 2: expected a step number, but found 'at'"
  expect problem("1 detach probe") == "line 2: there's already a step 1"
  expect problem("2") == "line 2: a step needs a pose or a tool change"
  expect problem(each("2 at 0 0 0", "2 at 0 0 0 rpy 0 0", "2 at 0 0 0 0 0 0 attach camera"))
    == "line 2: a pose is written as 'at X Y Z rpy ROLL PITCH YAW'"
  expect problem("2 at 0 0 0 rpy 0 0 0 5").starts_with("line 2: unexpected '5'")
  expect problem("2 detach probe at 0 0 0 rpy 0 0 0").starts_with("line 2: unexpected 'at'")
  expect problem("2 attach") == "line 2: 'attach' and 'detach' need a tool's name"
}

test "a step number has only digits, letters and dots, and begins with a digit" {
  word = each("2,", "2:", "2-1", "-2", ".5", "a2", "2é", "2\u{1b}")
  expect problem("{word} detach probe") == "line 2: expected a step number, but found '{word}'"
  expect problem("{each("0", "9", "01", "1.", "2.B.iv")} detach probe") == "nothing"
}

test "a number has to be finite and in range" {
  word = each("1,5", "NaN", "inf", "1e999", "-1000000.1")
  expect problem(each("2 at 0 {word} 0 rpy 0 0 0", "2 at 0 0 0 rpy 0 0 {word}"))
    == "line 2: expected a number from -1000000 to 1000000, but found '{word}'"
}

test "a tool change has to be possible" {
  expect problem("2 attach drill") == "line 2: the cell has no tool named 'drill'"
  expect problem("2 attach probe") == "line 2: 'probe' is already attached"
  expect problem("2 detach camera") == "line 2: 'camera' isn't attached"
  expect problem("2 detach probe attach probe") == "line 2: 'probe' is changed twice in one step"
  expect problem("2 detach probe\n3 attach probe") == "nothing"
}

const probe_guide = Guide { tool: 0, pivot: solids.vector([0.0, 0.0, 650.0]) }

test "a tip is moved to a pose, and guides its own step alone" {
  source = """
    1 at 0 0 0 rpy 0 0 0 attach probe
    2 tip probe at 1 2 1000 rpy 0 0 0
    3 attach camera
    4 tip probe at 0 0 0 rpy 0 0 0 detach probe detach camera
    """

  raised = pose([1.0, 2.0, 350.0])
  expect parse(source, tools)[1..] == [
    Step { number: "2", pose: raised, guide: probe_guide },
    Step { number: "3", pose: raised, attaches: [1] },
    Step { number: "4", pose: pose([0.0, 0.0, -650.0]), guide: probe_guide, detaches: [0, 1] },
  ]
}

test "a tip is moved by a shift, from wherever the step before left it" {
  source = """
    1 at 10 20 30 rpy 0 0 0 attach probe
    2 tip probe by 1 2 -100 attach camera
    3 detach camera
    4 tip probe by 0 0 0 rpy 0 0 90 detach probe
    """

  steps = parse(source, tools)
  expect steps[1]
    == Step { number: "2", pose: pose([11.0, 22.0, -70.0]), guide: probe_guide, attaches: [1] }
  expect steps[3].guide == probe_guide and steps[3].detaches == [0]
  expect (
    steps[3].pose.transform_point(solids.vector([5.0, 0.0, 0.0]))
      - solids.vector([11.0, 27.0, -70.0])
  ).length() < 1e-9
}

test "'by' is only allowed after 'tip TOOL'" {
  expect problem("2 {each("", "at 0 0 0 rpy 0 0 0", "tip probe by 0 0 0")} by 0 0 1")
    .starts_with("line 2: unexpected 'by'")
}

test "a tool with a tip may be named by any of the runbook's own words" {
  name = each("tip", "at", "by", "rpy", "attach", "detach")
  source = "1 at 0 0 0 rpy 0 0 0 attach {name}\n2 tip {name} by 0 0 5 detach {name}"
  expect parse(source, [Tool { ..probe, name }])[1]
    == Step { number: "2", pose: pose([0.0, 0.0, 5.0]), guide: probe_guide, detaches: [0] }
}

test "each number in a tip's move has to be finite and in range" {
  word = each("1,5", "NaN", "inf", "1e999", "-1000000.1")
  move = each(
    "at # 0 0 rpy 0 0 0",
    "at 0 0 0 rpy 0 # 0",
    "by 0 0 #",
    "by 0 # 0 rpy 0 0 0",
    "by 0 0 0 rpy # 0 0",
  )
  expect problem("2 tip probe {move.replace("#", word)}")
    == "line 2: expected a number from -1000000 to 1000000, but found '{word}'"
}

test "a tip has to be on a tool that's attached during the move" {
  move = each("at 0 0 0 rpy 0 0 0", "by 0 0 1")
  expect problem("2 tip drill {move}") == "line 2: the cell has no tool named 'drill'"
  expect problem("2 attach camera\n3 tip camera {move}") == "line 3: 'camera' has no tip"
  expect problem("2 tip camera {move}") == "line 2: 'camera' isn't attached"
  expect problem("2 detach probe\n3 tip probe {move} {each("", "attach probe")}")
    == "line 3: 'probe' isn't attached"
  expect parse("1 tip probe {move} attach probe", tools) fails :on_line(1, :not_attached("probe"))
}

test "a tip's move has to be whole, and to come before the tool changes" {
  rest = each(
    "",
    "probe",
    "probe detach probe",
    "probe at 0 0 0",
    "probe at 0 0 0 rpy 0 0",
    "probe to 0 0 0 rpy 0 0 0",
    "probe by",
    "probe by 0 0",
    "probe by 0 0 0 rpy",
    "probe by 0 0 0 rpy 0 0",
  )
  expect problem("2 tip {rest}").starts_with("line 2: 'tip TOOL' needs 'at X Y Z")
  whole = each("at 0 0 0 rpy 0 0 0", "by 0 0 0", "by 0 0 0 rpy 0 0 0")
  expect problem("2 tip probe {whole} 5").starts_with("line 2: unexpected '5'")
  expect problem("2 {each("attach camera", "at 0 0 0 rpy 0 0 0")} tip probe at 0 0 0 rpy 0 0 0")
    .starts_with("line 2: unexpected 'tip'")
}

test "the flange has to end in range, on each axis and at each side" {
  (before, after) = each(("", "0 0 rpy 0 -90 0"), ("0", "0 rpy 90 0 0"), ("0 0", "rpy 180 0 0"))
  expect problem("2 tip probe at {before} 999350 {after}") == "nothing"
  expect problem("2 tip probe at {before} 999350.00001 {after}")
    == "line 2: the flange would end out of range"
  expect problem("2 tip probe at 0 0 -999350 rpy 0 0 0") == "nothing"
  expect problem("2 tip probe at 0 0 -999350.00001 rpy 0 0 0")
    == "line 2: the flange would end out of range"
}

test "a flange at the limit isn't refused for rounding, or because its tip is beyond" (
  yaw: Coordinate,
) {
  start = "2 at 1000000 -1000000 1000000 rpy {yaw / 7} {yaw / 3} {yaw}"
  expect problem("{start}\n3 tip probe by 0 0 0\n4 tip probe by 0 0 0 rpy 0 0 {yaw}") == "nothing"
}
