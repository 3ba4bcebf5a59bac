import model/solids { pose }

const sample = """
  \{
    "margin": 25,
    "volumes": \{
      "press": \{"shape": "box", "size": [1, 2, 3], "at": [4, 5, 6], "rpy": [0, 0, 30]},
      "roof post": \{"shape": "cylinder", "radius": 7, "length": 8, "at": [9, 0, 0], "rpy": [5, 0, 0]}
    },
    "tools": \{
      "probe": \{
        "mount": \{"at": [0, 0, 50], "rpy": [0, 45, 0]},
        "parts": [\{"shape": "sphere", "radius": 2.5, "at": [0, 0, -600]}]
      }
    }
  }
  """

test "every field reaches the cell" {
  press = Solid { shape: :box(vec3(1.0, 2.0, 3.0)), pose: pose([4.0, 5.0, 6.0], [0.0, 0.0, 30.0]) }
  post = Solid { shape: :cylinder(7.0, 8.0), pose: pose([9.0, 0.0, 0.0], [5.0, 0.0, 0.0]) }
  ball = Solid { shape: :sphere(2.5), pose: pose([0.0, 0.0, -600.0]) }
  expect parse(sample) == Cell {
    margin: 25.0,
    volumes: [Volume { name: "press", solid: press }, Volume { name: "roof post", solid: post }],
    tools: [Tool { name: "probe", mount: pose([0.0, 0.0, 50.0], [0.0, 45.0, 0.0]), parts: [ball] }],
  }
}

test "each tool keeps all of its parts, in order" {
  source = `{"margin": 1, "volumes": {"lamp": {"shape": "sphere", "radius": 1, "at": [0, 0, 0]}},`
    + `"tools": {"grinder": {"mount": {"at": [0, 0, 0]}, "parts": [`
    + `{"shape": "box", "size": [1, 2, 3], "at": [0, 0, 10]},`
    + `{"shape": "cylinder", "radius": 4, "length": 5, "at": [0, 0, 20]},`
    + `{"shape": "sphere", "radius": 6, "at": [0, 0, 30]}]}}}`
  expect parse(source).tools[0].parts == [
    Solid { shape: :box(vec3(1.0, 2.0, 3.0)), pose: pose([0.0, 0.0, 10.0]) },
    Solid { shape: :cylinder(4.0, 5.0), pose: pose([0.0, 0.0, 20.0]) },
    Solid { shape: :sphere(6.0), pose: pose([0.0, 0.0, 30.0]) },
  ]
}

// Returns what's wrong with the sample once `right` is replaced by `wrong`.
fn problem(right: Str, wrong: Str) -> Text {
  _ = parse(sample.replace(right, wrong)) catch e { return "{e.path}: {e.reason}" }
  "nothing"
}

test "a margin may be 0" { expect problem("25", "0") == "nothing" }

test "a number that's out of range is refused" {
  expect problem("25", "-1") == "margin: must be from 0 to 1000000"
  expect problem("25", "1e999") == "margin: is out of range"
  expect problem("25", `"NaN"`) == "margin: must be a finite number"
  expect problem("[1, 2, 3]", "[1, 0, 3]")
    == "volumes.press.size: must each be above 0, and at most 1000000"
  expect problem("[4, 5, 6]", "[4, 5, 1000001]")
    == "volumes.press.at: must each be from -1000000 to 1000000"
  expect problem("7", "-7") == "volumes.roof post.radius: must be above 0, and at most 1000000"
}

test "each size has to be above 0, and at most 1000000" {
  (right, field, path) = each(
    (`"size": [1`, `"size": [`, "volumes.press.size"),
    (`"radius": 7`, `"radius": `, "volumes.roof post.radius"),
    (`"length": 8`, `"length": `, "volumes.roof post.length"),
    (`"radius": 2.5`, `"radius": `, "tools.probe.parts[0].radius"),
  )

  expect problem(right, field + each("0", "-1", "1000000.1")).starts_with("{path}: must ")
  expect problem(right, field + each("0.001", "1000000")) == "nothing"
}

test "the margin, and each position and angle, is at most 1000000" {
  expect problem("25", "1000000") == "nothing"
  expect problem("25", "1000000.1") == "margin: must be from 0 to 1000000"
  right = each(
    "[4, 5, 6]",
    "[0, 0, 30]",
    "[9, 0, 0]",
    "[5, 0, 0]",
    "[0, 0, 50]",
    "[0, 45, 0]",
    "[0, 0, -600]",
  )
  expect problem(right, "[-1000000, 0, 1000000]") == "nothing"
  expect problem(right, each("[-1000000.1, 0, 0]", "[0, 1000000.1, 0]"))
    .ends_with(": must each be from -1000000 to 1000000")
}

// A default for any of these would leave a solid out, or put it in the wrong place.
test "only rpy may be left out" {
  (field, path) = each(
    (`"shape": "box", `, "volumes.press.shape"),
    (`"size": [1, 2, 3], `, "volumes.press.size"),
    (`"radius": 7, `, "volumes.roof post.radius"),
    (`"length": 8, `, "volumes.roof post.length"),
    (`"at": [9, 0, 0], `, "volumes.roof post.at"),
    (`"mount": {"at": [0, 0, 50], "rpy": [0, 45, 0]},`, "tools.probe.mount"),
    (`"at": [0, 0, 50], `, "tools.probe.mount.at"),
    (`"radius": 2.5, `, "tools.probe.parts[0].radius"),
    (`, "at": [0, 0, -600]`, "tools.probe.parts[0].at"),
  )

  expect problem(field, "") == "{path}: is needed"
  expect problem(sample, `{"margin": 1, "tools": {}}`) == "volumes: is needed"
  expect problem(sample, `{"margin": 1, "volumes": {}}`) == "tools: is needed"
}

test "anything that's missing is refused" {
  expect problem(`"margin": 25,`, "") == "margin: is needed"
  expect problem(`"at": [4, 5, 6],`, "") == "volumes.press.at: is needed"
  expect problem("[4, 5, 6]", "[4, 5]") == "volumes.press.at: has the wrong number of items"
  expect problem(`{"shape": "sphere", "radius": 2.5, "at": [0, 0, -600]}`, "")
    == "tools.probe.parts: must have at least one shape"
}

test "a name that's repeated, misspelled or unusable is refused" {
  expect problem("roof post", "press") == "volumes.press: appears twice"
  expect problem("roof post", " ") == "volumes. : its name can't be blank"
  expect problem("probe", "long probe") == "tools.long probe: its name must be one word, without #"
  expect problem("probe", each("", "probe#2")).ends_with("its name must be one word, without #")
  expect problem("box", "cone") == "volumes.press.shape: must be box, cylinder or sphere"
  expect problem("rpy", "ryp").contains("ryp isn't allowed here. Did you mean rpy?")
}

test "a field that's given twice is refused, and so is anything after the cell" {
  expect problem(`"margin": 25,`, `"margin": 25, "margin": 0,`) == "margin: appears twice"
  expect problem(`"tools"`, `"volumes": {}, "tools"`) == "volumes: appears twice"
  expect problem(`"size"`, `"at": [0, 0, 0], "size"`) == "volumes.press.at: appears twice"
  expect parse(sample + sample) fails json.Error { .. }
}

test "empty volumes don't hide another mistake in the file" {
  expect problem(`"volumes"`, `"volumes": {}, "volumes"`) == "volumes: appears twice"
  expect problem(`"volumes"`, `"volumes": {}, "zones"`).starts_with("zones: ")
  expect problem(sample, `{"volumes": {}, "margin": -1, "tools": {}}`)
    == "margin: must be from 0 to 1000000"
}

fn with_tip(tip: Str) -> Text { sample.replace(`"parts"`, `"tip": ` + tip + `, "parts"`) }

test "a tool may have a tip, whose rpy may be left out" {
  expect parse(sample).tools[0].tip is none
  expect parse(with_tip(`{"at": [1, 2, 3]}`)).tools[0].tip == pose([1.0, 2.0, 3.0])
  expect parse(with_tip(`{"at": [1, 2, -1000000], "rpy": [4, 5, 6]}`)).tools[0].tip
    == pose([1.0, 2.0, -1e6], [4.0, 5.0, 6.0])
}

test "a mistake in a tip is refused like the same one in a mount" {
  wrong = each(
    "null",
    "[0, 0, 600]",
    `{}`,
    `{"rpy": [0, 0, 0]}`,
    `{"at": [0, 0]}`,
    `{"at": [0, 0, 1000000.1]}`,
    `{"at": [0, 0, 0], "rpy": [-1000000.1, 0, 0]}`,
    `{"at": [0, 0, 0], "rpy": null}`,
    `{"at": [0, 0, 0], "at": [0, 0, 1]}`,
    `{"at": [0, 0, 0], "radius": 5}`,
  )

  // The spaces keep the mistake in the same column, which some messages give.
  right = `{"at": [0, 0, 50], "rpy": [0, 45, 0]}`
  in_mount = problem(right, wrong)
  in_tip = problem("\"mount\": {right}", "\"tip\":   {wrong}, \"mount\": {right}")
  expect in_mount.starts_with("tools.probe.mount")
  expect in_tip == in_mount.replace("mount", "tip")
}

test "a tool can't have two tips" {
  expect problem(sample, with_tip(`{"at": [0, 0, 1]}, "tip": {"at": [0, 0, 2]}`))
    == "tools.probe.tip: appears twice"
}

test "zeros over any stretch of a cell file are refused, even inside a name or after the end" {
  for from in 0..=sample.size {
    for length in [0, 1, 9, 40, sample.size] {
      after = sample[min(from + length, sample.size)..]
      expect parse(sample[..from] + "\u{0}".repeat(max(length, 1)) + after) fails _
    }
  }
}
