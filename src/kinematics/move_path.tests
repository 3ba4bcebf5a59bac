import random
import vectors { vec3 }
import model/plain
import model/samples { is_same_pose }
import model/solids { pose }

fn yawed(degrees: F64) -> Pose { pose([0.0; 3], [0.0, 0.0, degrees]) }

test "position and orientation change at an even rate" {
  paths = between(yawed(0.0), pose([100.0, 0.0, 40.0], [0.0, 0.0, 120.0]))
  expect paths.size == 1
  expect is_same_pose(paths[0].pose_at(0.25), pose([25.0, 0.0, 10.0], [0.0, 0.0, 30.0]))
}

test "a turn goes the shorter way around" {
  expect is_same_pose(between(yawed(170.0), yawed(-170.0))[0].pose_at(0.5), yawed(180.0))
  expect is_same_pose(between(yawed(0.0), yawed(340.0))[0].pose_at(0.5), yawed(-10.0))
  expect is_same_pose(between(yawed(0.0), yawed(360.0))[0].pose_at(0.5), yawed(0.0))
}

test "a half turn may go either way" {
  paths = between(yawed(0.0), yawed(each(180.0, -180.0)))
  expect paths.any(path => is_same_pose(path.pose_at(0.5), yawed(90.0)))
  expect paths.any(path => is_same_pose(path.pose_at(0.5), yawed(-90.0)))
  expect between(yawed(0.0), yawed(179.995)).size == 2
  expect between(yawed(0.0), yawed(179.98)).size == 1
  expect between(yawed(0.0), yawed(each(179.9901, 180.0099))).size == 2
  expect between(yawed(0.0), yawed(each(179.9899, 180.0101))).size == 1
}

test "179.99 degrees is a half turn about any axis, and 179.9899 isn't" (seed: u32) {
  var rng = random.new(seed)
  start = plain.random_pose(edit rng, 900.0)
  axis = plain.random_pose(edit rng, 0.0).turn.rotate(vec3(0.0, 0.0, 1.0))
  for (degrees, ways) in [(179.9899, 1), (179.99, 2), (180.0, 2), (180.01, 2), (180.0101, 1)] {
    turn = space.Quat.from_rotation_vector(axis * degrees.to_radians()).times(start.turn)
    expect between(start, Pose { ..start, turn }).size == ways
  }
}

test "a path joins its two poses, as spherical interpolation does" (seed: u32) {
  var rng = random.new(seed)
  (start, end) = (plain.random_pose(edit rng, 900.0), plain.random_pose(edit rng, 900.0))
  paths = between(start, end)
  for path in paths {
    expect is_same_pose(path.pose_at(0.0), start) and is_same_pose(path.pose_at(1.0), end)
  }

  fraction = rng.float()
  blended = Pose { turn: start.turn.slerp(end.turn, fraction), at: start.at.mix(end.at, fraction) }
  expect paths.any(path => is_same_pose(path.pose_at(fraction), blended))
}

test "the flange swings around a pivot that stands still" {
  pivot = vec3(650.0, 0.0, 0.0)
  paths = between(yawed(0.0), pose([650.0, -650.0, 0.0], [0.0, 0.0, 90.0]), pivot)
  side = 650.0 / F64(2).sqrt()
  expect paths.size == 1
  expect is_same_pose(paths[0].pose_at(0.5), pose([650.0 - side, -side, 0.0], [0.0, 0.0, 45.0]))
}

test "a pivot stays on its line, whichever way around the flange turns" (seed: u32) {
  var rng = random.new(seed)
  (start, end) = (plain.random_pose(edit rng, 900.0), plain.random_pose(edit rng, 900.0))
  pivot = plain.random_pose(edit rng, 900.0).at
  fraction = rng.float()
  on_line = start.transform_point(pivot).mix(end.transform_point(pivot), fraction)
  (paths, unguided) = (between(start, end, pivot), between(start, end))
  expect paths.size == unguided.size
  for index, path in paths {
    expect is_same_pose(path.pose_at(0.0), start) and is_same_pose(path.pose_at(1.0), end)
    expect (path.pose_at(fraction).transform_point(pivot) - on_line).length() < 1e-9
    expect path.pose_at(fraction).turn == unguided[index].pose_at(fraction).turn
  }
}

test "no point of a part bulges or travels more than its bound" (seed: u32) {
  var rng = random.new(seed)
  part = plain.random_solid(edit rng, 600.0, 300.0)
  point = part.farthest_point(plain.random_pose(edit rng, 1.0).at)
  from = rng.float()
  share = (1.0 - from) * rng.float()
  (start, end) = (plain.random_pose(edit rng, 900.0), plain.random_pose(edit rng, 900.0))
  for path in between(start, end, plain.random_pose(edit rng, each(0.0, 900.0)).at) {
    first = path.pose_at(from).transform_point(point)
    last = path.pose_at(from + share).transform_point(point)
    for along in [0.1, 0.5, 0.8, 1.0] {
      actual = path.pose_at(from + share * along).transform_point(point)
      expect (actual - first.mix(last, along)).length() <= path.max_bulge(part, share) + 1e-9
      expect (actual - first).length() <= path.max_travel(part, share) + 1e-9
    }
  }
}

test "no point of a fixed solid seems to bulge more than its bound" (seed: u32) {
  var rng = random.new(seed)
  solid = plain.random_solid(edit rng, 600.0, 300.0)
  point = solid.farthest_point(plain.random_pose(edit rng, 1.0).at)
  from = rng.float()
  share = (1.0 - from) * rng.float()
  (start, end) = (plain.random_pose(edit rng, 900.0), plain.random_pose(edit rng, 900.0))
  for path in between(start, end, plain.random_pose(edit rng, each(0.0, 900.0)).at) {
    first = path.pose_at(from).inverse().transform_point(point)
    last = path.pose_at(from + share).inverse().transform_point(point)
    for along in [0.1, 0.5, 0.8] {
      seen = path.pose_at(from + share * along).inverse().transform_point(point)
      expect (seen - first.mix(last, along)).length()
        <= path.max_apparent_bulge(solid, share) + 1e-9
    }
  }
}
