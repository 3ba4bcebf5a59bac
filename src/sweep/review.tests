import random
import kinematics/tips
import model/runbook { Guide }
import model/samples { ball, step, tool }
import model/solids { Pose, pose }

fn post(name: Str, position: [F64; 3]) -> Volume { Volume { name, solid: ball(10.0, position) } }

fn summary(contacts: [Contact]) -> List<Text> {
  contacts.map(
    contact => "{contact.tool} {contact.volume} {contact.begins.to_fixed(3)} {contact.clearance.to_fixed(2)}"
  )
}

// A ball at the flange, and a post in its way, halfway from x = 0 to x = 1000.
const blocked = Cell {
  margin: 30.0,
  volumes: [post("post", [500.0, 0.0, 0.0])],
  tools: [tool("ball", [ball(10.0)])],
}

test "only the moves that carry a tool through a volume are rejected" {
  verdicts = check_runbook(blocked, [
    step(0.0),
    step(1000.0, attaches: [0]),
    step(0.0),
    step(100.0),
    step(1000.0, detaches: [0]),
    step(0.0),
  ])

  expect verdicts.map(verdict => verdict.is_approved()) == [true, true, false, true, false, true]
  expect verdicts[2].tools == ["ball"]
  expect summary(verdicts[2].contacts) == ["ball post 0.450 0.00"]
}

test "a tool that isn't attached is neither listed nor checked" {
  cell = Cell { ..blocked, tools: [tool("mast", [ball(10.0, [0.0, 0.0, 300.0])])] + blocked.tools }
  verdicts = check_runbook(cell, [
    step(0.0, attaches: [0, 1]),
    step(100.0, detaches: [1]),
    step(500.0),
    step(1000.0, attaches: [1], detaches: [0]),
    step(900.0),
  ])

  expect verdicts.map(verdict => verdict.tools)
    == [[], ["mast", "ball"], ["mast"], ["mast"], ["ball"]]
  expect verdicts.all(verdict => verdict.is_approved())
}

test "each tool is checked against each volume, and contacts come earliest first" {
  cell = Cell {
    margin: 30.0,
    volumes: [
      post("far", [900.0, 0.0, 0.0]),
      post("aside", [500.0, 400.0, 0.0]),
      post("high", [200.0, 0.0, 340.0]),
    ],
    tools: [tool("ball", [ball(10.0)]), tool("mast", [ball(10.0, [0.0, 0.0, 300.0])])],
  }

  verdicts = check_runbook(cell, [step(0.0, attaches: [0, 1]), step(1000.0)])
  expect summary(verdicts[1].contacts) == ["mast high 0.170 20.00", "ball far 0.850 0.00"]
}

test "a part is placed through its tool's mount, and then through the flange" {
  // The mount turns the part from x to y and adds 100, and the flange turns that to -x.
  mount = pose([0.0, 100.0, 0.0], [0.0, 0.0, 90.0])
  cell = Cell {
    margin: 30.0,
    volumes: [post("post", [-345.0, 0.0, 0.0])],
    tools: [tool("elbow", [ball(10.0, [200.0, 0.0, 0.0])], mount)],
  }

  verdicts = check_runbook(cell, [step(0.0, 90.0, attaches: [0]), step(0.0, 90.0)])
  expect summary(verdicts[1].contacts) == ["elbow post 0.000 25.00"]
}

test "the first contact and the smallest clearance may come from different parts" {
  fork = tool("fork", [
    ball(10.0, [0.0, 25.0, 0.0]),
    ball(10.0, [200.0, 40.0, 0.0]),
    ball(10.0, [0.0, 45.0, 0.0]),
  ])
  steps = [step(0.0, attaches: [0]), step(1000.0)]
  verdicts = check_runbook(Cell { ..blocked, tools: [fork] }, steps)
  expect summary(verdicts[1].contacts) == ["fork post 0.270 5.00"]
}

test "a half turn is rejected if either way around is blocked" {
  cell = Cell {
    margin: 0.0,
    volumes: [post("post", [0.0, each(500.0, -500.0), 0.0])],
    tools: [tool("arm", [ball(10.0, [500.0, 0.0, 0.0])])],
  }

  verdicts = check_runbook(cell, [step(0.0, attaches: [0]), step(0.0, 180.0)])
  expect summary(verdicts[1].contacts) == ["arm post 0.487 0.00"]
}

// One way around, the first prong strikes the post after 84.3 degrees. The other way, the second
// comes within the margin after only 33.4 degrees, and passes 20 mm above it.
test "a half turn's first contact and smallest clearance may come from different ways around" {
  side = each(1.0, -1.0)
  cell = Cell {
    margin: 30.0,
    volumes: [post("post", [0.0, 500.0 * side, 0.0])],
    tools: [
      tool("fork", [ball(10.0, [500.0, 0.0, 0.0]), ball(10.0, [-300.0, 400.0 * side, 40.0])]),
    ],
  }

  verdicts = check_runbook(cell, [step(0.0, attaches: [0]), step(0.0, 180.0)])
  expect summary(verdicts[1].contacts) == ["fork post 0.186 0.00"]
}

// The arm turns by 90 degrees about a tip at x = 500, and then back with its flange on a line.
// Halfway, that's at (250, -250) instead of (146.4, -353.6), and puts the tip at (603.6, 103.6).
test "every tool follows the path of the tip that guides its step" {
  cell = Cell {
    margin: 30.0,
    volumes: [
      post("by the arc", [146.45, -353.55, 40.0]),
      post("by the tip", [603.55, 103.55, 40.0]),
    ],
    tools: [tool("camera", [ball(10.0)]), tool("probe", [ball(10.0, [500.0, 0.0, 0.0])])],
  }

  swing = Step {
    number: "2",
    pose: pose([500.0, -500.0, 0.0], [0.0, 0.0, 90.0]),
    guide: Guide { tool: 1, pivot: solids.vector([500.0, 0.0, 0.0]) },
  }

  verdicts = check_runbook(cell, [step(0.0, attaches: [0, 1]), swing, step(0.0)])
  expect verdicts.map(verdict => verdict.guide) == [none, "probe", none]
  expect summary(verdicts[1].contacts) == ["camera by the arc 0.462 20.00"]
  expect verdicts[2].contacts.map(
    contact => (contact.tool, contact.volume, contact.clearance.to_fixed(2))
  ) == [("probe", "by the tip", "20.00")]
}

test "a tool that's mounted inside the margin rejects its step, and the move away" {
  verdicts = check_runbook(blocked, [step(0.0), step(540.0, attaches: [0]), step(1000.0)])
  expect verdicts.map(verdict => verdict.is_approved()) == [true, false, false]
  expect verdicts[1].contacts.is_empty()
  expect summary(verdicts[1].mounting_contacts) == ["ball post 0.000 20.00"]
  expect summary(verdicts[2].contacts) == ["ball post 0.000 20.00"]
}

test "a tool that touches a volume is rejected, however many whole turns its yaw has" {
  wall = Solid { shape: :box(solids.vector([1000.0; 3])), pose: pose([1_000_000.0, 510.0, 0.0]) }
  cell = Cell {
    margin: 0.0,
    volumes: [Volume { name: "wall", solid: wall }],
    tools: [tool("arm", [ball(10.0, [1_000_000.0, 0.0, 0.0])])],
  }

  verdicts = check_runbook(cell, [step(0.0, 360.0 * each(0.0, 2718.0, 2763.0), attaches: [0])])
  expect summary(verdicts[0].mounting_contacts) == ["arm wall 0.000 0.00"]
}

// Returns a random pose with whole millimeters and right angles, up to the largest that a file
// allows, and where it puts `point`. A quarter turn only swaps two coordinates, so that's exact.
fn random_exact_pose(edit rng: random.Rng, point: [F64; 3]) -> (Pose, [F64; 3]) {
  var position = [0.0; 3], angles = [0.0; 3], placed = point
  for axis in 0..3 {
    quarters = rng.between(-11_111, 11_111)
    angles[axis] = F64(quarters * 90)
    (a, b) = ((axis + 1) % 3, (axis + 2) % 3)
    for _ in 0..quarters.floor_mod(4) {
      placed.swap(a, b)
      placed[a] = -placed[a]
    }
  }

  for axis in 0..3 {
    position[axis] = F64(rng.between(-1_000_000, 1_000_000))
    placed[axis] += position[axis]
  }

  (pose(position, angles), placed)
}

test "rounding doesn't decide a verdict, at the largest positions and angles" (seed: u32) {
  var rng = random.new(seed)
  (part, from_mount) = random_exact_pose(edit rng, [0.0; 3])
  (mount, from_flange) = random_exact_pose(edit rng, from_mount)
  (flange, center) = random_exact_pose(edit rng, from_flange)
  tools = [tool("arm", [Solid { shape: :sphere(10.0), pose: part }], mount)]
  for (gap, is_clear) in [(25.0, false), (25.0001, true)] {
    var beside = copy center
    beside[rng.below(3)] += 20.0 + gap
    cell = Cell { margin: 25.0, volumes: [post("post", beside)], tools: copy tools }
    steps = [Step { number: "1", pose: flange, attaches: [0] }, Step { number: "2", pose: flange }]
    expect check_runbook(cell, steps).all(verdict => verdict.is_approved() == is_clear)
  }
}

test "nor does rounding decide one for a ball that turns about a distant tip" (seed: u32) {
  var rng = random.new(seed)
  (from_mount, _) = random_exact_pose(edit rng, [0.0; 3])
  (mount, _) = random_exact_pose(edit rng, [0.0; 3])
  (target, center) = random_exact_pose(edit rng, [0.0; 3])
  tip = mount.times(from_mount)
  start = tips.flange_for(tip, target)
  end = tips.flange_for(tip, tips.shifted(start, tip, pose([0.0; 3], [30.0, 40.0, 50.0])))
  tools = [tool("arm", [Solid { shape: :sphere(10.0), pose: from_mount }], mount)]
  steps = [
    Step { number: "1", pose: start, attaches: [0] },
    Step { number: "2", pose: end, guide: Guide { tool: 0, pivot: tip.at } },
  ]

  for (gap, is_clear) in [(25.0, false), (25.0001, true)] {
    var beside = copy center
    beside[rng.below(3)] += 20.0 + gap
    cell = Cell { margin: 25.0, volumes: [post("post", beside)], tools: copy tools }
    expect check_runbook(cell, steps).all(verdict => verdict.is_approved() == is_clear)
  }
}
