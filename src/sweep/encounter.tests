import random
import model/plain
import model/samples { ball }
import model/solids { Pose, pose }

fn block(size: [F64; 3], position: [F64; 3]) -> Solid {
  Solid { shape: :box(solids.vector(size)), pose: pose(position) }
}

fn moving_to(end: Pose, part: Solid, volume: Solid) -> Encounter {
  Encounter { path: move_path.between(Pose.identity(), end)[0], part, volume }
}

fn Encounter.has_contact_at(self, margin: F64, expected: F64) -> Bool {
  @first_contact(margin) is some(tick) and expected - 0.0001 <= fraction(tick) <= expected
}

test "a grain that crosses a foil is caught, though both ends are clear" {
  foil = block([0.001, 100.0, 100.0], [61_803.0, 0.0, 0.0])
  crossing = moving_to(pose([100_000.0, 0.0, 0.0]), ball(0.001), foil)
  expect crossing.has_contact_at(0.0, 0.61803)
}

test "contact begins at the margin" {
  wall = block([100.0, 500.0, 500.0], [550.0, 0.0, 0.0])
  expect moving_to(pose([1000.0, 0.0, 0.0]), ball(20.0), wall).has_contact_at(30.0, 0.45)
}

test "a swing is caught where the straight line between its ends is clear" {
  post = ball(10.0, [500.0, 0.0, 0.0])
  start = pose([0.0; 3], [0.0, 0.0, -60.0])
  swing = Encounter {
    path: move_path.between(start, start.inverse())[0],
    part: ball(10.0, [500.0, 0.0, 0.0]),
    volume: post,
  }

  // The centers are 50 mm apart when the angle between them is this.
  degrees = 2.0 * F64(0.05).asin().to_degrees()
  expect swing.has_contact_at(30.0, (60.0 - degrees) / 120.0)
}

test "a swing is clear where only the straight line between its ends is blocked" {
  post = ball(10.0, [250.0, 250.0, 0.0])
  swing = moving_to(pose([0.0; 3], [0.0, 0.0, 90.0]), ball(10.0, [500.0, 0.0, 0.0]), post)
  expect swing.first_contact(30.0) is none
}

test "sliding along a wall is clear just outside the margin, but not at it" {
  wall = block([5000.0, 100.0, 500.0], [0.0, 85.0, 0.0])
  slide = moving_to(pose([2000.0, 0.0, 0.0]), block([20.0; 3], [0.0; 3]), wall)
  expect slide.first_contact(24.99) is none
  expect slide.first_contact(25.0) == 0
}

// The part starts 0.0005 mm outside the wall's margin and swings away from it. It's only back there
// after 120 of its 160 degrees.
test "a near miss isn't taken for the start of a later contact" {
  wall = block([5000.0, 100.0, 500.0], [0.0, 164.9995, 0.0])
  part = ball(10.0, [F64(187_500).sqrt(), 250.0, 0.0])
  swing = moving_to(pose([0.0; 3], [0.0, 0.0, 160.0]), part, wall)
  expect swing.first_contact(25.0) is some(tick) and fraction(tick).is_near(0.75, 0.0001)
}

test "a shallow approach is followed all the way to the margin" {
  wall = block([5000.0, 100.0, 500.0], [0.0, 85.1, 0.0])
  drift = moving_to(pose([1000.0, 0.2, 0.0]), ball(10.0), wall)
  expect drift.has_contact_at(25.0, 0.5)
}

test "a contact at the very end counts, and so does one without moving" {
  (part, post) = (ball(10.0), ball(10.0, [100.0, 0.0, 0.0]))
  expect moving_to(pose([80.0, 0.0, 0.0]), part, post).has_contact_at(0.0, 1.0)
  expect moving_to(Pose.identity(), part, post).first_contact(81.0) == 0
  expect moving_to(Pose.identity(), part, post).first_contact(79.0) is none
}

fn random_encounter(edit rng: random.Rng) -> Encounter {
  paths = move_path.between(plain.random_pose(edit rng, 300.0), plain.random_pose(edit rng, 300.0))
  Encounter {
    path: paths[rng.below(paths.size)],
    part: plain.random_solid(edit rng, 900.0, 200.0),
    volume: plain.random_solid(edit rng, 900.0, 200.0),
  }
}

fn Encounter.plain_clearance(self, tick: Tick) -> F64 {
  plain.distance(@part_at(tick), @volume, 30)
}

test "no sampled pose is inside the margin before the first contact" (seed: u32) {
  var rng = random.new(seed)
  encounter = random_encounter(edit rng)
  margin = each(0.0, 120.0)
  contact = encounter.first_contact(margin)
  if contact is some(tick) { expect encounter.clearance_at(tick) <= margin + 0.00002 }
  if contact == 0 { return }
  for sample in 0..=100 {
    expect encounter.plain_clearance((contact else last_tick) * sample / 100) > margin
  }
}

test "a span's bound holds all through it" (seed: u32) {
  var rng = random.new(seed)
  encounter = random_encounter(edit rng)
  width = last_tick >> rng.below(6)
  from = rng.between(0, last_tick - width)
  bound = encounter.clearance_bound(from, from + width, F64.infinity())
  for sample in 0..=20 {
    expect encounter.plain_clearance(from + width * sample / 20) >= bound
  }
}

// Random solids seldom only just meet, so this one is placed to touch the part at a known pose.
test "a volume that a part touches on its way is never missed" (seed: u32) {
  var rng = random.new(seed)
  (size, reach) = each((1.0, 500.0), (900.0, 500.0), (10.0, 100_000.0))
  (start, end) = (plain.random_pose(edit rng, reach), plain.random_pose(edit rng, reach))
  path = move_path.between(start, end, plain.random_pose(edit rng, each(0.0, reach)).at)[0]
  part = plain.random_solid(edit rng, size, reach)
  tick = rng.between(0, last_tick)
  placed = part.placed(path.pose_at(fraction(tick)))
  var volume = plain.random_solid(edit rng, size, reach)
  volume.pose.at += plain.closest_point(placed, volume.pose.at)
    - plain.closest_point(volume, placed.pose.at)

  touching = Encounter { path, part, volume }
  expect touching.first_contact(0.0) is some(first) and first <= tick
  expect touching.smallest_clearance() <= 0.002
  for halvings in 0..8 {
    (from, to) =
      (max(tick - (last_tick >> halvings), 0), min(tick + (last_tick >> halvings), last_tick))
    expect touching.bound_from_cell(from, to, 0.0) <= 0.0
    expect touching.bound_from_flange(from, to, 0.0) <= 0.0
  }
}

test "the smallest clearance may be at either end or between them" {
  part = ball(10.0)
  for x in [-30.0, 1030.0] {
    passing = moving_to(pose([1000.0, 0.0, 0.0]), part, ball(10.0, [x, 40.0, 0.0]))
    expect passing.smallest_clearance().is_near(30.0, 0.002)
  }

  passing = moving_to(pose([1000.0, 0.0, 0.0]), part, ball(10.0, [618.0, 40.0, 0.0]))
  expect passing.smallest_clearance().is_near(20.0, 0.002)
}

test "the smallest clearance of a swing is at the top of its arc" {
  wall = block([5000.0, 100.0, 500.0], [0.0, 575.0, 0.0])
  swing = moving_to(pose([0.0; 3], [0.0, 0.0, 130.0]), ball(10.0, [500.0, 0.0, 0.0]), wall)
  expect swing.smallest_clearance().is_near(15.0, 0.002)
}

test "the smallest clearance is 0 for a part that goes through a volume" {
  foil = block([0.001, 100.0, 100.0], [618.0, 0.0, 0.0])
  crossing = moving_to(pose([1000.0, 0.0, 0.0]), ball(0.001), foil)
  expect crossing.smallest_clearance() <= 0.001
}

test "no sample is below the smallest clearance, and the nearest one is close to it" (seed: u32) {
  var rng = random.new(seed)
  encounter = random_encounter(edit rng)
  smallest = encounter.smallest_clearance()
  var sampled = F64.infinity()
  for sample in 0..=200 {
    sampled = min(sampled, encounter.clearance_at(last_tick * sample / 200))
  }

  expect smallest <= sampled + 0.002
  expect smallest >= sampled - encounter.path.max_travel(encounter.part, 1.0 / 400.0) - 0.002
}

test "the two searches agree on which margins can be kept" (seed: u32) {
  var rng = random.new(seed)
  encounter = random_encounter(edit rng)
  smallest = encounter.smallest_clearance()
  expect encounter.first_contact(smallest) is not none
  if smallest > 0.003 { expect encounter.first_contact(smallest - 0.003) is none }
}

// With only one of the two bounds, these would take billions of spans.
test "a steady clearance is settled quickly, whichever of the two is round" {
  round = Solid { shape: :cylinder(50.0, 500.0), pose: Pose.identity() }
  flat = block([20.0, 1_000_000.0, 20.0], [70.0, 0.0, 0.0])
  (part, volume) = each((round, flat), (flat, round))
  circling = moving_to(pose([0.0; 3], [0.0, 0.0, 170.0]), part, volume)
  expect circling.smallest_clearance().is_near(10.0, 0.002)
  expect circling.first_contact(9.998) is none
}

// Bounds that measured the turning from the flange, a kilometer away, would be far too loose here.
test "a ball at a still pivot is settled in one span, and so is one that circles it" {
  pivot = [1_000_000.0, 0.0, 0.0]
  end = pose([1_000_000.0, -1_000_000.0, 0.0], [0.0, 0.0, 90.0])
  path = move_path.between(Pose.identity(), end, solids.vector(pivot))[0]
  (centered, beside) = (ball(10.0, pivot), ball(10.0, [1_000_000.0, 50.0, 0.0]))
  (part, volume) = each((centered, beside), (beside, centered))
  expect Encounter { path, part, volume }.is_span_clear(0, last_tick, 29.999)
}
