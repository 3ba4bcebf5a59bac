import random
import vectors { vec3 }
import model/plain
import model/solids { pose }

fn is_near(a: Pose, b: Pose, distance: F64) -> Bool {
  [vec3(1000.0, 0.0, 0.0), vec3(0.0, 1000.0, 0.0), vec3(0.0, 0.0, 1000.0)].all(
    point => (a.transform_point(point) - b.transform_point(point)).length() < distance
  )
}

test "the flange stands back from the tip, along the tool" {
  flange = flange_for(pose([0.0, 0.0, 650.0]), pose([1000.0, 0.0, 500.0], [0.0, 90.0, 0.0]))
  expect is_near(flange, pose([350.0, 0.0, 500.0], [0.0, 90.0, 0.0]), 1e-9)
}

test "the tip ends at its target, with rounding well below what the sweep allows for" (seed: u32) {
  var rng = random.new(seed)
  (tip, target) = (plain.random_pose(edit rng, 2e6), plain.random_pose(edit rng, 1e6))
  expect is_near(flange_for(tip, target).times(tip), target, 1e-7)
}
