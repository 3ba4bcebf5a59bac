import random
import vectors { vec3 }
import model/plain
import model/samples { ball }
import model/solids { pose }

fn Bounds.is_about(self, expected: F64) -> Bool {
  @at_least.is_near(expected, 0.0001) and @at_most.is_near(expected, 0.0001)
}

fn cube(position: [F64; 3], angles: [F64; 3] = [0.0; 3]) -> Solid {
  Solid { shape: :box(vec3(2.0, 2.0, 2.0)), pose: pose(position, angles) }
}

fn rod(position: [F64; 3], angles: [F64; 3] = [0.0; 3]) -> Solid {
  Solid { shape: :cylinder(1.0, 100.0), pose: pose(position, angles) }
}

test "distances that are known from geometry" {
  here = [0.0; 3]
  expect between(cube(here), cube([5.0, 0.5, 0.0])).is_about(3.0)
  expect between(cube(here), cube([5.0, 6.0, 0.0])).is_about(5.0)
  expect between(cube(here), cube([5.0, 0.0, 0.0], [0.0, 0.0, 45.0])).is_about(4.0 - F64(2).sqrt())
  expect between(rod(here), rod([3.0, 4.0, 20.0])).is_about(3.0)
  expect between(rod(here), rod([7.0, 10.0, 20.0], [90.0, 0.0, 0.0])).is_about(5.0)
  expect between(rod(here), ball(1.0, [0.0, 4.0, 54.0])).is_about(4.0)
  expect between(ball(1.0, here), ball(1.0, [3.0, 4.0, 0.0])).is_about(3.0)
}

test "solids that touch, cross or hold each other are 0 apart" {
  here = [0.0; 3]
  room = Solid { shape: :box(vec3(500.0, 500.0, 500.0)), pose: pose([9.0, 8.0, 7.0]) }
  expect between(cube(here), cube(here)).is_about(0.0)
  expect between(cube(here), cube([2.0, 0.0, 0.0])).is_about(0.0)
  expect between(rod(here), rod([0.5, 30.0, 30.0], [90.0, 0.0, 0.0])).is_about(0.0)
  expect between(each(cube(here), rod(here), ball(1.0, here)), room).is_about(0.0)
}

test "a hull includes what lies between its two ends" {
  (first, last) = (cube([-50.0, 0.0, 0.0]), cube([50.0, 0.0, 0.0]))
  expect from_hull(first, last, ball(1.0, [7.0, 10.0, 0.0]), F64.infinity()).is_about(8.0)
  expect from_hull(first, last, ball(1.0, [7.0, 0.0, 0.0]), F64.infinity()).is_about(0.0)
}

test "the bounds meet, and agree with the plain measure" (seed: u32) {
  var rng = random.new(seed)
  for size in [10.0, 2_000.0, 1_000_000.0] {
    a = plain.random_solid(edit rng, size, size / 4.0)
    b = plain.random_solid(edit rng, size, size / 4.0)
    bounds = between(a, b)
    expect bounds.at_most - bounds.at_least < 0.0002
    expect bounds.at_least <= plain.distance(a, b, 200) + 1e-7
  }
}

// Approvals rest on a search that stops early, which `between` never does.
test "a hull's lower bound holds however early the search stops" (seed: u32) {
  var rng = random.new(seed)
  first = plain.random_solid(edit rng, 900.0, 600.0)
  last = Solid { ..first, pose: plain.random_pose(edit rng, 600.0) }
  obstacle = plain.random_solid(edit rng, 900.0, 600.0)
  nearer_end = min(plain.distance(first, obstacle, 200), plain.distance(last, obstacle, 200))
  full = from_hull(first, last, obstacle, F64.infinity())
  for enough in [0.0, 25.0, full.at_most * 0.9] {
    expect from_hull(first, last, obstacle, enough).at_least <= min(nearer_end, full.at_most) + 1e-7
  }
}

test "the distance to a sphere is what the closed formula gives" (seed: u32) {
  var rng = random.new(seed)
  solid = plain.random_solid(edit rng, 2_000.0, 500.0)
  center = plain.random_pose(edit rng, 500.0).at
  expected = max((plain.closest_point(solid, center) - center).length() - 1.0, 0.0)
  expect between(solid, ball(1.0, [center.x, center.y, center.z])).is_about(expected)
}

// Starts from a face, an edge or a corner of one solid, and stands the other one just off it.
fn solids_apart(edit rng: random.Rng, size: F64, gap: F64) -> (Solid, Solid) {
  a = plain.random_solid(edit rng, size, size / 4.0)
  var b = plain.random_solid(edit rng, size, size / 4.0)
  loop {
    outside = a.pose.at + plain.random_pose(edit rng, size).at
    on_a = plain.closest_point(a, outside)
    if (outside - on_a).length() < size / 100.0 { continue }
    normal = (outside - on_a).normalize_or_zero()
    b.pose.at += on_a + normal * (gap + b.shape.padding()) - b.farthest_point(-normal)
    return (a, b)
  }
}

test "a gap of a known width is measured, however narrow" (seed: u32) {
  var rng = random.new(seed)
  for gap in [0.001, 0.1, 25.0] {
    (a, b) = solids_apart(edit rng, each(10.0, 2_000.0), gap)
    expect between(a, b).is_about(gap)
  }
}

// At this size, rounding can stall the search a few thousandths of a millimeter early.
test "a narrow gap between solids a kilometer long is never overstated" (seed: u32) {
  var rng = random.new(seed)
  for gap in [0.001, 0.1, 25.0] {
    (a, b) = solids_apart(edit rng, 1_000_000.0, gap)
    bounds = between(a, b)
    expect gap - 0.005 <= bounds.at_least <= gap + 1e-7
    expect bounds.at_most.is_near(gap, 0.005)
  }
}
