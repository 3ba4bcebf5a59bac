import random
import vectors { vec3 }
import model/plain
import model/samples { is_same_pose }
import model/solids { pose }

test "the flange stands back from the tip, along the tool" {
  flange = flange_for(pose([0.0, 0.0, 650.0]), pose([1000.0, 0.0, 500.0], [0.0, 90.0, 0.0]))
  expect is_same_pose(flange, pose([350.0, 0.0, 500.0], [0.0, 90.0, 0.0]))
}

test "the tip ends at its target, with rounding well below what the sweep allows for" (seed: u32) {
  var rng = random.new(seed)
  (tip, target) = (plain.random_pose(edit rng, 2e6), plain.random_pose(edit rng, 1e6))
  expect is_same_pose(flange_for(tip, target).times(tip), target, tolerance: 1e-7)
}

test "a shift is along the tip's own axes from before the turn, which is about them too" {
  flange = pose([350.0, 0.0, 500.0], [0.0, 90.0, 0.0])
  target = shifted(flange, pose([0.0, 0.0, 650.0]), pose([10.0, 0.0, -100.0], [0.0, 0.0, 90.0]))
  expect is_same_pose(target, pose([900.0, 0.0, 490.0], [90.0, 0.0, 90.0]))
}

test "a tip doesn't drift, however many shifts take it around and back" {
  tip = pose([100.0, -30.0, 650.0], [10.0, 20.0, 30.0])
  start = pose([1000.0, 2000.0, 500.0], [40.0, 50.0, 60.0])
  var flange = start
  for _ in 0..360 * 100 {
    flange = flange_for(tip, shifted(flange, tip, pose([5.0, 0.0, 0.0], [0.0, 1.0, 0.0])))
  }

  expect is_same_pose(flange, start, tolerance: 1e-7)
  expect flange.turn.rotate(vec3(1e6, 0.0, 0.0)).length().is_near(1e6, 1e-8)
}
